// A font of 5 by 8 pixels. font.txt shows the printable ASCII characters in order, 16 to a band,
// and then the box that stands for any other character. It's turned into columns at build time.

// A glyph's columns, the last of which is the blank one between characters.
pub const advance = 6
pub type Glyph = [u8; advance]

const glyph_count = 96
const sheet: [u8] = embed "font.txt"
const glyphs: [Glyph; glyph_count] = read_sheet()

pub inline fn glyph(character: Char) -> Glyph {
  code = Int(character)
  glyphs[if 32 <= code < 127 { code - 32 } else { glyph_count - 1 }]
}

fn read_sheet() -> [Glyph; glyph_count] {
  lines = sheet.lines()
  var columns = [[u8(0); advance]; glyph_count]
  for index in 0..glyph_count {
    for y in 0..8 {
      line = lines[index / 16 * 9 + y]
      for x in 0..advance - 1 {
        if line[index % 16 * advance + x] == '#' { columns[index][x] |= u8(1) << y }
      }
    }
  }

  columns
}
