// The buffer that a program draws in. It has the display's own layout, so nothing is converted
// before it's sent, and a shape is drawn up to eight pixels at a time.

part block
part line
part meter
part proofs/blocks, proofs/lettering
part proofs/measuring, proofs/painting
part proofs/tracing
part scope
part shapes
part text
part tile
part waveform

import ./dividing { Divisor, Stride }
import ./font
import ./panel { Panel }

// A position in pixels, from the top left corner. It may be off the screen, since drawing is
// clipped. The ranges keep sums and products of these numbers from overflowing.
pub type Coordinate = Int where -(1 << 31) <= it < 1 << 31
pub type Length = Int where 0 <= it < 1 << 31

pub data Rect { x: Coordinate, y: Coordinate, width: Length, height: Length }

// What drawing does to each pixel of a shape. Every ink clears some bits and then flips some, so
// that drawing needs no branch on it.
pub table Ink | clears: u8 | flips: u8 {
  on          | 0xff       | 0xff
  off         | 0xff       | 0x00
  invert      | 0x00       | 0xff
}

pub type Canvas { pub readonly panel: Panel, pub readonly bytes: List<u8> }
  where bytes.size == panel.size()

// Returns a dark canvas. Nothing that's done with it afterward allocates.
pub fn Canvas.new(panel: Panel) -> Canvas {
  claim result.panel == panel and every byte in result.bytes { byte == 0 }
  claim never panics

  Canvas { panel, bytes: List.filled(panel.size(), u8(0)) }
}

// A pixel that's off the screen isn't lit.
pub fn Canvas.is_lit(self, x: Int, y: Int) -> Bool {
  claim result
    == (0 <= x < @panel.width and 0 <= y < @panel.rows * 8 and has_pixel(@panel, @bytes, x, y))
  claim never panics

  0 <= x < @panel.width
    and 0 <= y < @panel.height()
    and (@bytes[(y / 8) * @panel.width + x] >> (y % 8)) & 1 == 1
}

// Returns a line of text for each line of pixels, with # for a lit one and a dot for a dark one.
pub fn Canvas.picture(self) -> Text {
  var picture = ""
  for y in 0..@panel.height() {
    if y > 0 { picture.push('\n') }
    for x in 0..@panel.width {
      picture.push(if @is_lit(x, y) { '#' } else { '.' })
    }
  }

  picture
}

pub fn Canvas.clear(edit self) {
  claim @panel == old @panel and every byte in @bytes { byte == 0 }
  claim never panics
  claim never allocates

  @bytes.fill(0)
}

pub fn Canvas.pixel(edit self, x: Coordinate, y: Coordinate, ink: Ink = :on) {
  claim is_drawn(old self, self, ink, (at_x, at_y) => at_x == x and at_y == y)
  claim never panics
  claim never allocates

  if 0 <= x < @panel.width and 0 <= y < @panel.height() {
    paint(edit @bytes[(y / 8) * @panel.width + x], u8(1) << (y % 8), ink)
  }
}

pub fn Canvas.fill(edit self, area: Rect, ink: Ink = :on) {
  claim is_drawn(old self, self, ink, (x, y) => is_in_area(area, x, y))
  claim never panics
  claim never allocates

  @fill_between(area.x, area.y, area.x + area.width, area.y + area.height, ink)
}

// Draws the outermost pixels of the area, each of them once, so that :invert gets the corners
// right.
pub inline fn Canvas.outline(edit self, area: Rect, ink: Ink = :on) {
  claim is_drawn(old self, self, ink, (x, y) => is_in_outline(area, x, y))
  claim never panics
  claim never allocates

  tile = @tile(area) else return @any_outline(area, ink)
  ends = tile.column(0, 1) | tile.column(tile.height - 1, tile.height)
  @paint_tile(tile, ends, ink, sides: tile.column(0, tile.height))
}

fn Canvas.any_outline(edit self, area: Rect, ink: Ink) {
  claim is_drawn(old self, self, ink, (x, y) => is_in_outline(area, x, y))

  if area.width <= 2 or area.height <= 2 { return @fill(area, ink) }

  right = area.x + area.width
  bottom = area.y + area.height
  @fill_between(area.x, area.y, right, area.y + 1, ink)
  @fill_between(area.x, bottom - 1, right, bottom, ink)
  @fill_between(area.x, area.y + 1, area.x + 1, bottom - 1, ink)
  @fill_between(right - 1, area.y + 1, right, bottom - 1, ink)
}

// Replaces some neighboring bytes of a row.
pub fn Canvas.overwrite(edit self, row: Size, column: Size, bytes: [u8]) {
  require row < @panel.rows, column + bytes.size <= @panel.width
  claim never panics
  claim never allocates

  start = row * @panel.width + column
  @bytes[start..start + bytes.size].copy_from(bytes)
}

// Paints the pixels in left..right and top..bottom that are on the screen.
simd fn Canvas.fill_between(edit self, left: Int, top: Int, right: Int, bottom: Int, ink: Ink) {
  claim is_drawn(old self, self, ink, (x, y) => left <= x < right and top <= y < bottom)

  from_x = max(left, 0)
  to_x = min(right, @panel.width)
  from_y = max(top, 0)
  to_y = min(bottom, @panel.height())
  if from_x >= to_x or from_y >= to_y { return }

  for row in from_y / 8..(to_y + 7) / 8 {
    invariant is_drawn(
      old self,
      self,
      ink,
      (x, y) => left <= x < right and top <= y < min(bottom, row * 8),
    )

    spec before = @bytes
    pixels = bits_between(max(from_y - row * 8, 0), min(to_y - row * 8, 8))
    start = row * @panel.width
    for edit byte in @bytes[start + from_x..start + to_x] { paint(edit byte, pixels, ink) }
    proof run_has_pixels(@panel, before, @bytes, ink, row, from_x, to_x - from_x, _ => pixels)
  }
}

inline fn bits_between(from: Int, to: Int) -> u8 {
  require 0 <= from < to <= 8
  claim every k in 0..8 { has_bit(result, k) == (from <= k < to) }

  u8((1 << to) - (1 << from))
}

inline fn paint(edit byte: u8, pixels: u8, ink: Ink) {
  claim byte == inked_byte(old byte, pixels, ink)

  byte = (byte & ~(pixels & ink.clears)) ^ (pixels & ink.flips)
}
