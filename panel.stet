// The size of a display, how its memory is laid out, and what it charges for an update window.
//
// A row is a band eight pixels high, with one byte for each column. Bit 0 is the top pixel. Rows
// follow each other from the top, so the byte of a row and a column is at row * width + column.

// A display command has one byte for a column and one for a row, which sets these limits.
pub type Width = Int where 1 <= it <= 256
pub type RowCount = Int where 1 <= it <= 256

// The bytes that open a window. wire.stet has the format.
pub const header_size = 3

// The time that it takes to open a window, in bytes of the wire. That's its header, and whatever
// else the wire needs for each window, such as the display's address. The upper limit only keeps
// sums from overflowing.
pub type WindowCost = Int where header_size <= it < 1 << 31

// The common 128 by 64 display is Panel { width: 128, rows: 8 }.
pub data Panel { width: Width, rows: RowCount, window_cost: WindowCost = header_size }

// The height in pixels.
pub fn Panel.height(self) -> Int { @rows * 8 }

// The number of bytes in the display's memory.
pub fn Panel.size(self) -> Size { @width * @rows }

// The position of the first byte in the same row as this one.
internal spec fn Panel.start_of_row(self, at: Int) -> Int {
  opaque

  claim if at >= 0 { 0 <= result <= at < result + @width }
  claim if 0 <= at < @size() { result + @width <= @size() }

  at - at % @width
}

proof fn rows_are_apart(panel: Panel, a: Int, b: Int) {
  about panel.start_of_row(a), panel.start_of_row(b)
  claim if a >= 0 and b >= 0 and panel.start_of_row(a) < panel.start_of_row(b) {
    panel.start_of_row(a) + panel.width <= panel.start_of_row(b)
  }
}

// The most ticks that any change can take to reach the display, however busy the screen is, if
// each has at least this allowance. Returns none if that can't pay for a window of one byte.
// This is with no urgent areas, and `Updater.longest_wait` allows for them.
pub fn Panel.longest_wait(self, allowance: Size) -> Int? {
  claim (result is none) == (allowance <= @window_cost)

  if allowance <= @window_cost { return none }

  // Picture the rows laid end to end along a track, each followed by a window's cost of spare
  // length. A tick that runs out has got at least as far along it as its allowance, less the cost
  // of the window that it began with.
  (@rows * (@width + @window_cost)).ceil_div(allowance - @window_cost)
}
