// A font of 5 by 8 pixels. font.txt shows the printable ASCII characters in order, 16 to a band,
// and then the box that stands for any other character. It's turned into columns at build time.

// A glyph's columns, the last of which is the blank one between characters.
pub const advance = 6
pub type Glyph = [u8; advance]

const glyph_count = 96
const sheet: [u8] = embed "font.txt"

// For each ASCII character, a byte for each column, with the first column lowest.
const words: [u64; 128] = read_sheet() else panic("font.txt is too short for its glyphs")

pub inline fn word(ascii: u8) -> u64 {
  require ascii < 128

  words[ascii]
}

pub inline fn glyph(character: Char) -> Glyph {
  columns = words[min(Int(character), 127)].le_bytes()
  [columns[0], columns[1], columns[2], columns[3], columns[4], 0]
}

fn read_sheet() -> [u64; 128]? {
  lines = sheet.lines()
  var glyphs = [u64(0); 128]
  for code in 0..128 {
    index = if 32 <= code < 127 { code - 32 } else { glyph_count - 1 }
    for y in 0..8 {
      line = try lines.get(index / 16 * 9 + y)
      for x in 0..advance - 1 {
        dot = try line.get(index % 16 * advance + x)
        if dot == '#' { glyphs[code] |= u64(1) << (8 * x + y) }
      }
    }
  }

  glyphs
}
