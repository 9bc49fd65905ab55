// A quick way to draw narrow rectangles, such as upright meters and their frames, with one word for
// each row.

part of canvas

const tile_width = 8
const tile_height = 56

// Multiplying a byte by this repeats it through a word.
const each_byte: u64 = 0x0101_0101_0101_0101

// An area that's wholly on the screen, and so small that each of its rows fits in a word, as does
// each of its columns.
data Tile {
  start: Size,                   // The byte at its top left.
  shift: Int where 0 <= it < 8,  // The bit of that byte which is its top pixel.
  width: Int where 1 <= it <= tile_width,
  height: Int where 1 <= it <= tile_height,
}

inline fn Canvas.tile(self, area: Rect) -> Tile? {
  if not (1 <= area.width <= tile_width and 1 <= area.height <= tile_height) { return none }
  if area.x < 0 or area.y < 0 or area.x + area.width > @panel.width { return none }

  // A word may run on into the next row, but not off the end of the canvas.
  last_row = (area.y + area.height - 1) >> 3
  if last_row * @panel.width + area.x + tile_width > @bytes.size { return none }

  start = (area.y >> 3) * @panel.width + area.x
  Tile { start, shift: area.y & 7, width: area.width, height: area.height }
}

// A column that has the pixels from..to, counting down from the tile's top.
inline fn Tile.column(self, from: Int, to: Int) -> u64 {
  require 0 <= from <= to <= @height

  ((u64(1) << to) - (u64(1) << from)) << @shift
}

// Paints the pixels of `column` all the way across, and those of `sides` at the left and right too.
inline fn Canvas.paint_tile(edit self, tile: Tile, column: u64, ink: Ink, sides: u64 = 0) {
  across = each_byte >> (64 - 8 * tile.width)
  at_sides = 1 | (u64(1) << (8 * tile.width - 8))
  width = @panel.width
  var at: Int = tile.start, column_left = column, sides_left = sides
  for _ in 0..(tile.shift + tile.height + 7) >> 3 {
    pixels = ((column_left & 0xff) * across) | ((sides_left & 0xff) * at_sides)
    @bytes.store_le64(at, painted(@bytes.load_le64(at), pixels, ink))
    (at, column_left, sides_left) = (at + width, column_left >> 8, sides_left >> 8)
  }
}

// Does what `paint` does to eight bytes. Its callers are inlined, so the ink is usually a constant.
inline fn painted(word: u64, pixels: u64, ink: Ink) -> u64 {
  match ink {
    :on => word | pixels
    :off => word & ~pixels
    :invert => word ^ pixels
  }
}
