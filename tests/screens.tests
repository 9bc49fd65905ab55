// A display of 128 by 64 pixels and some areas of it, for other tests.

import tinydisplay { Canvas, Display, Panel, Rect, Rest, Updater, UrgentArea, each_window }

pub const panel = Panel { width: 128, rows: 8 }
pub const top_row = Rect { x: 0, y: 0, width: 128, height: 8 }
pub const left_readout = Rect { x: 0, y: 56, width: 24, height: 8 }
pub const right_readout = Rect { x: 60, y: 56, width: 24, height: 8 }
pub const light = Rect { x: 120, y: 56, width: 8, height: 8 }

// A playhead that has moved this many times.
pub fn playhead(moves: Int) -> Rect { Rect { ..top_row, x: moves % 100, width: 1 } }

// A window's row, first column and last column.
pub type Sent = (Int, Int, Int)
pub const all_of_left: Sent = (7, 0, 23)
pub const all_of_right: Sent = (7, 60, 83)

// A canvas and its updater, with a display that gets every stream.
pub data Screen { canvas: Canvas, updater: Updater, display: Display }

pub fn switched_on() -> Screen {
  Screen { canvas: Canvas.new(panel), updater: Updater.new(panel), display: Display.new(panel) }
}

// A screen that has sent a dark canvas.
pub fn settled() -> Screen {
  var screen = switched_on()
  _ = screen.tick(9999)
  screen
}

// A screen that was settled, and then had these areas marked.
pub fn marked(areas: [Rect]) -> Screen {
  var screen = settled()
  screen.updater.mark_urgent(areas)
  screen
}

pub fn Screen.mark_with_rests(edit self, areas: [(Rect, Rest)]) {
  @updater.mark_urgent_with_rests(areas.map(((rect, rest)) => UrgentArea { rect, rest }))
}

// Gives each byte of these areas a new value.
pub fn Screen.change(edit self, areas: [Rect]) {
  for area in areas {
    for row in area.y / 8..(area.y + area.height).ceil_div(8) {
      for x in area.x..area.x + area.width {
        @canvas.overwrite(row, x, [@canvas.bytes[row * panel.width + x] +% 1])
      }
    }
  }
}

// Sends a tick's stream to the display, and returns its windows in reading order.
pub fn Screen.tick(edit self, allowance: Size) -> List<Sent> {
  stream = copy @updater.tick(@canvas, allowance)
  cost = @display.receive(stream)
  expect cost == stream.size and cost <= allowance

  var windows = List<Sent>()
  each_window(stream, window => {
    windows.push((window.row, window.column, window.column + window.bytes.size - 1))
  })

  windows.sorted()
}

// Whether the display has each byte of an area as it's drawn.
pub fn Screen.shows(self, area: Rect) -> Bool {
  for row in area.y / 8..(area.y + area.height).ceil_div(8) {
    start = row * panel.width + area.x
    end = start + area.width
    if @display.screen.bytes[start..end] != @canvas.bytes[start..end] { return false }
  }

  true
}
