import ./plain_drawing { Near, speckled, with_shape }

test "text between two rows, with a descender and a character that the font lacks" {
  var canvas = Canvas.new(Panel { width: 24, rows: 2 })
  expect canvas.text(1, 3, "Ag1é") == 25
  expect canvas.picture().lines()[2..12].join("\n") == """
    ........................
    ..###..........#...#####
    .#...#........##...#...#
    .#...#..####...#...#...#
    .#####.#...#...#...#...#
    .#...#.#...#...#...#...#
    .#...#..####...#...#...#
    .#...#.....#..###..#####
    ........###.............
    ........................
    """
}

test "each printable character has a glyph of its own, and the others share the box" {
  box = font.glyph('é')
  printable = List.filled_by(95, index => font.glyph(Char(u8(32 + index))))
  expect printable.all(glyph => glyph != box and printable.count(other => other == glyph) == 1)
  expect font.glyph('\n') == box and font.glyph(Char(u8(127))) == box
}

fn is_in_strip(columns: [u8], x: Int, y: Int) -> Bool {
  0 <= x < columns.size and 0 <= y < 8 and (columns[x] >> y) & 1 == 1
}

test "a strip matches plain drawing" (
  seed: u8,
  left: Near,
  top: Near,
  columns: List<u8>,
  ink: Ink,
) {
  var canvas = speckled(seed)
  expected = with_shape(canvas, ink, (x, y) => is_in_strip(columns, x - left, y - top))
  canvas.strip(left, top, columns, ink)
  expect canvas.bytes == expected
}

fn expect_plain_text(left: Coordinate, top: Coordinate, text: Str, ink: Ink) {
  var canvas = speckled(0), columns = List<u8>()
  for character in text.chars { columns.extend(font.glyph(character)) }
  expected = with_shape(canvas, ink, (x, y) => is_in_strip(columns, x - left, y - top))
  expect canvas.text(left, top, text, ink) == left + columns.size
  expect canvas.bytes == expected
}

test "text is clipped at every edge" {
  ink = each(Ink.all)
  for left in -19..=22 {
    for top in [-8, -7, -1, 0, 3, 8, 16, 17, 23, 24] { expect_plain_text(left, top, "W_g", ink) }
  }
}

test "any text matches plain drawing" (left: Coordinate, top: Coordinate, text: Text, ink: Ink) {
  expect_plain_text(left, top, text, ink)
}

test "a number looks like its text" (value: Int, ink: Ink) {
  var by_number = Canvas.new(Panel { width: 128, rows: 2 }), by_text = copy by_number
  expect by_number.number(1, 2, value, ink) == by_text.text(1, 2, "{value}", ink)
  expect by_number.bytes == by_text.bytes
}
