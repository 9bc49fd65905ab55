// Why a glyph or a strip that straddles two rows has the right pixels.

part of canvas

// What a column leaves in the row of its top pixel, and in the row below.
spec fn upper_part(column: u8, shift: Int) -> u8 {
  opaque

  if 0 <= shift < 8 { column <<% shift } else { 0 }
}

spec fn lower_part(column: u8, shift: Int) -> u8 {
  opaque

  if 0 < shift < 8 { column >> (8 - shift) } else { 0 }
}

proof fn upper_row_is_painted(
  panel: Panel,
  before: [u8],
  after: [u8],
  ink: Ink,
  left: Int,
  top: Int,
  columns: [u8],
) {
  spec row = top >> 3
  spec shift = top & 7

  require before.size == panel.size(), 0 <= left, left + columns.size <= panel.width
  require is_run_painted(
    before,
    after,
    ink,
    row * panel.width + left,
    columns.size,
    k => upper_part(columns.get(k) else 0, shift),
  )

  claim is_painted(
    panel,
    before,
    after,
    ink,
    (x, y) => y < row * 8 + 8 and is_in_strip(columns, x - left, y - top),
  )
}

proof fn lower_row_is_painted(
  panel: Panel,
  before: [u8],
  after: [u8],
  ink: Ink,
  left: Int,
  top: Int,
  columns: [u8],
) {
  spec row = (top >> 3) + 1
  spec shift = top & 7

  require before.size == panel.size(), 0 <= left, left + columns.size <= panel.width
  require is_run_painted(
    before,
    after,
    ink,
    row * panel.width + left,
    columns.size,
    k => lower_part(columns.get(k) else 0, shift),
  )

  claim is_painted(
    panel,
    before,
    after,
    ink,
    (x, y) => y >= row * 8 and is_in_strip(columns, x - left, y - top),
  )
}

spec fn columns_of(glyph: u64) -> [u8] {
  opaque

  claim result.size == 5 and every k in 0..5 { result[k] == byte_of(glyph, k) }

  [byte_of(glyph, 0), byte_of(glyph, 1), byte_of(glyph, 2), byte_of(glyph, 3), byte_of(glyph, 4)]
}

// A strip with a glyph's columns, and perhaps a blank one, has that glyph's pixels.
proof fn strip_is_glyph(
  panel: Panel,
  before: [u8],
  after: [u8],
  ink: Ink,
  left: Int,
  top: Int,
  columns: [u8],
  glyph: u64,
) {
  require columns == columns_of(glyph) or columns == columns_of(glyph) + [0]
  require is_painted(panel, before, after, ink, (x, y) => is_in_strip(columns, x - left, y - top))
  claim is_painted(panel, before, after, ink, (x, y) => is_in_glyph(glyph, x - left, y - top))
}

// Masking a word first keeps each of its bytes from being shifted into the next.
proof fn word_is_split(glyph: u64, shift: Int) {
  require 0 <= shift < 8

  spec in_upper = u64(u8(0xff) >> shift) *% each_byte
  claim every k in 0..5 {
    byte_of((glyph & in_upper) <<% shift, k) == upper_part(byte_of(glyph, k), shift)
  }

  claim every k in 0..5 {
    shift == 0
      or byte_of((glyph & ~in_upper) >> (8 - shift), k) == lower_part(byte_of(glyph, k), shift)
  }
}

// An ASCII byte is a character by itself.
proof fn ascii_is_next(text: [u8], codes: [Int], at: Int) {
  require 0 <= at < text.size,
    at <= codes.size,
    text[at] < 128,
    utf8_chars(text[at..]) == codes[at..]
  claim at < codes.size and codes[at] == text[at] and utf8_chars(text[at + 1..]) == codes[at + 1..]
}
