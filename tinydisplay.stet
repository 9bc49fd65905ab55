// Draws into a monochrome display's vertical eight-pixel bytes, and picks the cheapest update
// windows to send over a slow, shared wire.

pub module

// A panic would stop the sound, so each index, sum and conversion has to be proved safe.
must only panic explicitly

import ./areas
import ./canvas
import ./display
import ./font
import ./panel
import ./updater
import ./wire

pub type Panel = panel.Panel
pub type Width = panel.Width
pub type RowCount = panel.RowCount
pub type WindowCost = panel.WindowCost

pub type Canvas = canvas.Canvas
pub type Coordinate = canvas.Coordinate
pub type Length = canvas.Length
pub type Rect = canvas.Rect
pub type Ink = canvas.Ink
pub type Meter = canvas.Meter
pub type Direction = canvas.Direction

pub type Updater = updater.Updater
pub type UrgentArea = areas.UrgentArea
pub type Rest = areas.Rest
pub type BadAreas = areas.BadAreas
pub type Display = display.Display
pub type Window = wire.Window
pub type BadStream = wire.BadStream

// Calls visit with each window of a stream, as a driver needs to if its display has other commands.
pub fn each_window<E>(stream: [u8], visit: fn(Window) fails E) fails BadStream | E {
  wire.each_window(stream, visit)
}

// The pixels that `Canvas.text` moves right by, for centering text or lining up its end.
pub fn text_width(text: Str) -> Int {
  claim result == utf8_chars(text).size * font.advance

  text.char_count() * font.advance
}
