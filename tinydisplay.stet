// Draws into a monochrome display's vertical eight-pixel bytes, and picks the cheapest update
// windows to send over a slow, shared wire.

pub module

import ./canvas
import ./panel

pub type Length = canvas.Length

pub type Coordinate = canvas.Coordinate

pub type RowCount = panel.RowCount

pub type Width = panel.Width

pub type Panel = panel.Panel

pub type Canvas = canvas.Canvas
pub type Ink = canvas.Ink
pub type Rect = canvas.Rect
