// Text, and other pictures that are eight pixels high.

part of canvas

// Draws a picture eight pixels high, such as an icon, from a byte for each column. It needn't line
// up with a row.
pub fn Canvas.strip(edit self, x: Coordinate, y: Coordinate, columns: [u8], ink: Ink = :on) {
  claim is_drawn(old self, self, ink, (at_x, at_y) => is_in_strip(columns, at_x - x, at_y - y))
  claim never panics
  claim never allocates

  @paint_strip(x, y, columns, ink)
}

// Draws one line of text with its top left corner at x and y, and returns the x after it. Each
// character takes 6 by 8 pixels, and one that isn't printable ASCII is drawn as a box.
pub inline fn Canvas.text(
  edit self,
  x: Coordinate,
  y: Coordinate,
  text: Str,
  ink: Ink = :on,
) -> Int {
  spec codes = utf8_chars(text)
  claim is_drawn(old self, self, ink, (at_x, at_y) => is_in_text(codes, at_x - x, at_y - y))
  claim result == x + codes.size * font.advance
  claim never panics
  claim never allocates

  // A text has no more characters than bytes.
  if not @has_room(x, y, text.size) { return @any_text(x, y, text, ink) }

  for at, byte in text.bytes {
    invariant is_drawn(
      old self,
      self,
      ink,
      (at_x, at_y) => is_in_text(codes[..at], at_x - x, at_y - y),
    )

    left = x + at * font.advance
    if byte >= 128 { return @any_text(left, y, text[at..], ink) }
    proof ascii_is_next(text, codes, at)
    @paint_word(left, y, font.word(byte), ink)
  }

  x + text.size * font.advance
}

// Draws a number as `text` would, without the allocation that making a Text of it takes.
pub inline fn Canvas.number(
  edit self,
  x: Coordinate,
  y: Coordinate,
  value: Int,
  ink: Ink = :on,
) -> Int {
  claim never panics
  claim never allocates

  var rest = if value < 0 { u64(-(value + 1)) + 1 } else { u64(value) }
  digits = (rest | 1).ilog10() + 1
  count = digits + Int(value < 0)
  if not @has_room(x, y, count) { return @any_number(x, y, value, ink) }

  if value < 0 { @paint_word(x, y, font.word('-'), ink) }
  end = x + count * font.advance
  for place in 0..digits {
    @paint_word(end - (place + 1) * font.advance, y, font.word('0' + u8(rest % 10)), ink)
    rest /= 10
  }

  end
}

// Whether this many characters would be wholly on the screen.
inline fn Canvas.has_room(self, x: Coordinate, y: Coordinate, characters: Size) -> Bool {
  0 <= x and x + characters * font.advance <= @panel.width and 0 <= y <= @panel.height() - 8
}

// Paints a glyph that's wholly on the screen, from a word with a byte for each of its columns.
inline fn Canvas.paint_word(edit self, x: Int, y: Length, glyph: u64, ink: Ink) {
  proved require 0 <= x <= @panel.width - 5 and y <= @panel.height() - 8
  claim is_drawn(old self, self, ink, (at_x, at_y) => is_in_glyph(glyph, at_x - x, at_y - y))
  claim never panics

  at = (y >> 3) * @panel.width + x
  shift = y & 7
  in_upper = u64(u8(0xff) >> shift) * each_byte
  paint_five(edit @bytes[at..at + 5], (glyph & in_upper) <<% shift, ink)
  proof word_is_split(glyph, shift)
  proof upper_row_is_painted(@panel, old @bytes, @bytes, ink, x, y, columns_of(glyph))
  if shift > 0 {
    spec before = @bytes
    below = at + @panel.width
    paint_five(edit @bytes[below..below + 5], (glyph & ~in_upper) >> (8 - shift), ink)
    proof lower_row_is_painted(@panel, before, @bytes, ink, x, y, columns_of(glyph))
  }
}

// A whole word would overlap the next glyph's, which would then have to wait for it to be stored.
inline fn paint_five(edit bytes: [u8], pixels: u64, ink: Ink) {
  require bytes.size == 5
  claim every k in 0..5 {
    bytes[k] == inked_byte((old bytes)[k], byte_of(pixels, k), ink)
  }

  bytes.store_le32(0, u32.wrap(painted(bytes.load_le32(0), pixels, ink)))
  bytes[4] = u8.wrap(painted(bytes[4], pixels >> 32, ink))
}

// The slower way, which clips, and decodes UTF-8.
fn Canvas.any_text(edit self, x: Coordinate, y: Coordinate, text: Str, ink: Ink) -> Int {
  spec codes = utf8_chars(text)
  claim is_drawn(old self, self, ink, (at_x, at_y) => is_in_text(codes, at_x - x, at_y - y))
  claim result == x + codes.size * font.advance

  var left: Int = x
  for character in text.chars {
    spec done = (left - x) / font.advance

    invariant left == x + done * font.advance
      and 0 <= done <= codes.size
      and utf8_chars(_rest) == codes[done..]
    invariant is_drawn(
      old self,
      self,
      ink,
      (at_x, at_y) => at_x < left and is_in_text(codes, at_x - x, at_y - y),
    )

    @paint_glyph(left, y, character, ink)
    left += font.advance
  }

  left
}

fn Canvas.any_number(edit self, x: Coordinate, y: Coordinate, value: Int, ink: Ink) -> Int {
  var left: Int = x
  value.write_digits(10, digit => {
    @paint_glyph(left, y, Char(digit), ink)
    left += font.advance
  })

  left
}

inline fn Canvas.paint_glyph(edit self, x: Int, y: Coordinate, character: Char, ink: Ink) {
  spec word = glyph_for(Int(character))
  claim is_drawn(old self, self, ink, (at_x, at_y) => is_in_glyph(word, at_x - x, at_y - y))

  glyph = font.glyph(character)
  if 0 <= x <= @panel.width - font.advance {
    // The number of columns is a constant here, so the loops over them are unrolled.
    @paint_columns(x, y, glyph[..font.advance - 1], ink)
  } else {
    @paint_strip(x, y, glyph, ink)
  }

  proof strip_is_glyph(@panel, old @bytes, @bytes, ink, x, y, glyph, word)
}

fn Canvas.paint_strip(edit self, x: Int, y: Coordinate, columns: [u8], ink: Ink) {
  claim is_drawn(old self, self, ink, (at_x, at_y) => is_in_strip(columns, at_x - x, at_y - y))

  if x >= @panel.width or x <= -columns.size { return }

  left = max(x, 0)
  @paint_columns(left, y, columns[left - x..min(columns.size, @panel.width - x)], ink)
}

inline fn Canvas.paint_columns(edit self, x: Size, y: Coordinate, columns: [u8], ink: Ink) {
  require x + columns.size <= @panel.width
  claim is_drawn(old self, self, ink, (at_x, at_y) => is_in_strip(columns, at_x - x, at_y - y))

  row = y >> 3
  shift = y & 7
  if 0 <= row < @panel.rows {
    edit upper = @bytes[row * @panel.width + x..][..columns.size]
    for at, column in columns { paint(edit upper[at], column <<% shift, ink) }
    proof upper_row_is_painted(@panel, old @bytes, @bytes, ink, x, y, columns)
  }

  if shift > 0 and 0 <= row + 1 < @panel.rows {
    spec before = @bytes
    edit lower = @bytes[(row + 1) * @panel.width + x..][..columns.size]
    for at, column in columns { paint(edit lower[at], column >> (8 - shift), ink) }
    proof lower_row_is_painted(@panel, before, @bytes, ink, x, y, columns)
  }
}
