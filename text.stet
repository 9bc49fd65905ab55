// Text, and other pictures that are eight pixels high.

part of canvas

// Draws a picture eight pixels high, such as an icon, from a byte for each column. It needn't line
// up with a row.
pub fn Canvas.strip(edit self, x: Coordinate, y: Coordinate, columns: [u8], ink: Ink = :on) {
  claim never allocates

  @paint_strip(x, y, columns, ink)
}

// Draws one line of text with its top left corner at x and y, and returns the x after it. Each
// character takes 6 by 8 pixels, and one that isn't printable ASCII is drawn as a box.
pub fn Canvas.text(edit self, x: Coordinate, y: Coordinate, text: Str, ink: Ink = :on) -> Int {
  claim never allocates

  var left: Int = x
  for character in text.chars {
    @paint_strip(left, y, font.glyph(character), ink)
    left += font.advance
  }

  left
}

// Draws a number as `text` would, without the allocation that making a Text of it takes.
pub fn Canvas.number(edit self, x: Coordinate, y: Coordinate, value: Int, ink: Ink = :on) -> Int {
  claim never allocates

  var left: Int = x
  value.write_digits(10, digit => {
    @paint_strip(left, y, font.glyph(Char(digit)), ink)
    left += font.advance
  })

  left
}

inline fn Canvas.paint_strip(edit self, x: Int, y: Coordinate, columns: [u8], ink: Ink) {
  width = @panel.width
  if x >= width or x <= -columns.size { return }

  left = max(x, 0)
  visible = columns[left - x..min(columns.size, width - x)]
  row = y >> 3
  shift = y & 7
  if 0 <= row < @panel.rows {
    edit upper = @bytes[row * width + left..][..visible.size]
    for at, column in visible { paint(edit upper[at], column <<% shift, ink) }
  }

  if shift > 0 and 0 <= row + 1 < @panel.rows {
    edit lower = @bytes[(row + 1) * width + left..][..visible.size]
    for at, column in visible { paint(edit lower[at], column >> (8 - shift), ink) }
  }
}
