// A simulated display, for the far end of the wire.

import ./canvas { Canvas }
import ./panel { Panel }
import ./wire { BadStream, Window, each_window }

pub type Display { pub readonly screen: Canvas }

// Returns a display that has just been switched on. Like a real one, it shows whatever its memory
// happens to hold, so a program that takes it to be dark is found out.
pub fn Display.new(panel: Panel) -> Display {
  var screen = Canvas.new(panel)
  for row in 0..panel.rows {
    screen.overwrite(row, 0, List.filled_by(panel.width, column => u8.wrap(0xa5 + column * 59)))
  }

  Display { screen }
}

// Carries out a stream of commands, and returns what it cost in bytes of the wire. A stream that's
// refused changes nothing.
pub fn Display.receive(edit self, stream: [u8]) -> Int fails BadStream {
  panel = @screen.panel
  var cost = 0, offset: Size = 0
  each_window(stream, window => {
    if not is_on_screen(window, panel) { fail BadStream.off_screen(offset) }
    cost += panel.window_cost + window.bytes.size
    offset += window.stream_size()
  })

  each_window(stream, window => @screen.overwrite(window.row, window.column, window.bytes))
  cost
}

fn is_on_screen(window: Window, panel: Panel) -> Bool {
  window.row < panel.rows and window.column + window.bytes.size <= panel.width
}
