// Text, and other pictures that are eight pixels high.

part of canvas

// Draws a picture eight pixels high, such as an icon, from a byte for each column. It needn't line
// up with a row.
pub fn Canvas.strip(edit self, x: Coordinate, y: Coordinate, columns: [u8], ink: Ink = :on) {
  claim never allocates

  @paint_strip(x, y, columns, ink)
}

// Draws one line of text with its top left corner at x and y, and returns the x after it. Each
// character takes 6 by 8 pixels, and one that isn't printable ASCII is drawn as a box.
pub fn Canvas.text(edit self, x: Coordinate, y: Coordinate, text: Str, ink: Ink = :on) -> Int {
  claim never allocates

  var left: Int = x
  for character in text.chars {
    @paint_glyph(left, y, character, ink)
    left += font.advance
  }

  left
}

// Draws a number as `text` would, without the allocation that making a Text of it takes.
pub fn Canvas.number(edit self, x: Coordinate, y: Coordinate, value: Int, ink: Ink = :on) -> Int {
  claim never allocates

  var left: Int = x
  value.write_digits(10, digit => {
    @paint_glyph(left, y, Char(digit), ink)
    left += font.advance
  })

  left
}

inline fn Canvas.paint_glyph(edit self, x: Int, y: Coordinate, character: Char, ink: Ink) {
  glyph = font.glyph(character)
  if 0 <= x <= @panel.width - font.advance {
    // The number of columns is a constant here, so the loops over them are unrolled.
    @paint_columns(x, y, glyph[..font.advance - 1], ink)
  } else {
    @paint_strip(x, y, glyph, ink)
  }
}

fn Canvas.paint_strip(edit self, x: Int, y: Coordinate, columns: [u8], ink: Ink) {
  if x >= @panel.width or x <= -columns.size { return }

  left = max(x, 0)
  @paint_columns(left, y, columns[left - x..min(columns.size, @panel.width - x)], ink)
}

inline fn Canvas.paint_columns(edit self, x: Size, y: Coordinate, columns: [u8], ink: Ink) {
  require x + columns.size <= @panel.width

  row = y >> 3
  shift = y & 7
  if 0 <= row < @panel.rows {
    edit upper = @bytes[row * @panel.width + x..][..columns.size]
    for at, column in columns { paint(edit upper[at], column <<% shift, ink) }
  }

  if shift > 0 and 0 <= row + 1 < @panel.rows {
    edit lower = @bytes[(row + 1) * @panel.width + x..][..columns.size]
    for at, column in columns { paint(edit lower[at], column >> (8 - shift), ink) }
  }
}
