// A quick way to draw narrow rectangles, such as upright meters and their frames, with one word for
// each row.

part of canvas

const tile_width = 8
const tile_height = 56

// Multiplying a byte by this repeats it through a word.
const each_byte: u64 = 0x0101_0101_0101_0101

// An area that's wholly on the screen, and so small that each of its rows fits in a word, as does
// each of its columns.
data Tile {
  start: Size,                   // The byte at its top left.
  shift: Int where 0 <= it < 8,  // The bit of that byte which is its top pixel.
  width: Int where 1 <= it <= tile_width,
  height: Int where 1 <= it <= tile_height,
  area: ProofOnly<Rect>,
}

// The tile is its area, on this panel.
spec fn Tile.is_on(self, panel: Panel) -> Bool {
  (@width, @height, @shift) == (@area.width, @area.height, @area.y % 8)
    and @area.x >= 0
    and @area.y >= 0
    and @area.x + @width <= panel.width
    and @start == @area.y / 8 * panel.width + @area.x
    and (@area.y + @height - 1) / 8 * panel.width + @area.x + tile_width <= panel.size()
}

inline fn Canvas.tile(self, area: Rect) -> Tile? {
  claim if result is some(tile) { tile.area == area and tile.is_on(@panel) }

  if not (1 <= area.width <= tile_width and 1 <= area.height <= tile_height) { return none }
  if area.x < 0 or area.y < 0 or area.x + area.width > @panel.width { return none }

  // A word may run on into the next row, but not off the end of the canvas.
  last_row = (area.y + area.height - 1) >> 3
  if last_row * @panel.width + area.x + tile_width > @bytes.size { return none }

  start = (area.y >> 3) * @panel.width + area.x
  Tile { start, shift: area.y & 7, width: area.width, height: area.height, area: proof_only(area) }
}

// A column that has the pixels from..to, counting down from the tile's top.
inline fn Tile.column(self, from: Int, to: Int) -> u64 {
  require 0 <= from <= to <= @height
  claim every k in 0..64 { has_bit(result, k) == (from <= k - @shift < to) }

  ((u64(1) << to) - (u64(1) << from)) << @shift
}

// The pixels that `paint_tile` paints.
spec fn Tile.has_pixel(self, column: u64, sides: u64, x: Int, y: Int) -> Bool {
  (across, down) = (x - @area.x, y - @area.y / 8 * 8)
  0 <= across < @width
    and down < (@shift + @height + 7) / 8 * 8
    and (has_bit(column, down) or has_bit(sides, down) and (across == 0 or across == @width - 1))
}

// Paints the pixels of `column` all the way across, and those of `sides` at the left and right too.
inline fn Canvas.paint_tile(edit self, tile: Tile, column: u64, ink: Ink, sides: u64 = 0) {
  proved require tile.is_on(@panel)
  claim is_drawn(old self, self, ink, (x, y) => tile.has_pixel(column, sides, x, y))
  claim never panics

  across = each_byte >> (64 - 8 * tile.width)
  at_sides = 1 | (u64(1) << (8 * tile.width - 8))
  width = @panel.width
  var at: Int = tile.start, column_left = column, sides_left = sides
  for done in 0..(tile.shift + tile.height + 7) >> 3 {
    spec row = tile.area.y / 8 + done

    invariant at == row * width + tile.area.x
    invariant is_drawn(
      old self,
      self,
      ink,
      (x, y) => y < row * 8 and tile.has_pixel(column, sides, x, y),
    )

    spec before = @bytes
    pixels = ((column_left & 0xff) * across) | ((sides_left & 0xff) * at_sides)
    @bytes.store_le64(at, painted(@bytes.load_le64(at), pixels, ink))
    proof tile_row_is_painted(
      @panel, before, @bytes, ink, tile, row, column_left, sides_left, pixels,
    )
    proof byte_is_taken(column_left, column, done)
    proof byte_is_taken(sides_left, sides, done)
    (at, column_left, sides_left) = (at + width, column_left >> 8, sides_left >> 8)
  }
}

// Does what `paint` does to eight bytes. Its callers are inlined, so the ink is usually a constant.
inline fn painted(word: u64, pixels: u64, ink: Ink) -> u64 {
  claim every k in 0..8 {
    byte_of(result, k) == inked_byte(byte_of(word, k), byte_of(pixels, k), ink)
  }

  match ink {
    :on => word | pixels
    :off => word & ~pixels
    :invert => word ^ pixels
  }
}
