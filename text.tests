import random
import ./plain_drawing { Near, any_area, any_canvas, speckled, with_shape }

test "text between two rows, with a descender and a character that the font lacks" {
  var canvas = Canvas.new(Panel { width: 24, rows: 2 })
  expect canvas.text(1, 3, "Ag1é") == 25
  expect canvas.picture().lines()[2..12].join("\n") == """
    ........................
    ..###..........#...#####
    .#...#........##...#...#
    .#...#..####...#...#...#
    .#####.#...#...#...#...#
    .#...#.#...#...#...#...#
    .#...#..####...#...#...#
    .#...#.....#..###..#####
    ........###.............
    ........................
    """
}

test "each printable character has a glyph of its own, and the others share the box" {
  box = font.glyph('é')
  printable = List.filled_by(95, index => font.glyph(Char(u8(32 + index))))
  expect printable.all(glyph => glyph != box and printable.count(other => other == glyph) == 1)
  expect font.glyph('\n') == box and font.glyph(Char(u8(127))) == box
}

fn is_in_strip(columns: [u8], x: Int, y: Int) -> Bool {
  0 <= x < columns.size and 0 <= y < 8 and (columns[x] >> y) & 1 == 1
}

test "a strip matches plain drawing" (
  seed: u8,
  left: Near,
  top: Near,
  columns: List<u8>,
  ink: Ink,
) {
  var canvas = speckled(seed)
  expected = with_shape(canvas, ink, (x, y) => is_in_strip(columns, x - left, y - top))
  canvas.strip(left, top, columns, ink)
  expect canvas.bytes == expected
}

fn expect_plain_text(take canvas: Canvas, left: Coordinate, top: Coordinate, text: Str, ink: Ink) {
  var columns = List<u8>()
  for character in text.chars { columns.extend(font.glyph(character)) }
  expected = with_shape(canvas, ink, (x, y) => is_in_strip(columns, x - left, y - top))
  expect canvas.text(left, top, text, ink) == left + columns.size
  expect canvas.bytes == expected
}

test "text is clipped at every edge" {
  ink = each(Ink.all)
  for left in -19..=22 {
    for top in [-8, -7, -1, 0, 3, 8, 16, 17, 23, 24] {
      expect_plain_text(speckled(0), left, top, "W_g", ink)
    }
  }
}

test "any text matches plain drawing" (left: Coordinate, top: Coordinate, text: Text, ink: Ink) {
  expect_plain_text(speckled(0), left, top, text, ink)
}

test "text matches plain drawing on any panel" (seed: u32, ink: Ink) {
  var rng = random.new(Int(seed)), text = ""
  canvas = any_canvas(edit rng)
  area = any_area(canvas.panel, edit rng)
  for _ in 0..area.width / font.advance { text.push_char(Char(u8(rng.below(130)))) }
  expect_plain_text(canvas, area.x, area.y, text, ink)
}

test "a number looks like its text" (value: Int, ink: Ink) {
  var by_number = Canvas.new(Panel { width: 128, rows: 2 }), by_text = copy by_number
  expect by_number.number(1, 2, value, ink) == by_text.text(1, 2, "{value}", ink)
  expect by_number.bytes == by_text.bytes
}

test "a number of each length looks like its text, up to every edge and past it" {
  power = Int(10).pow(each(0..=18))
  blank = Canvas.new(Panel { width: 60, rows: 2 })
  for value in [power - 1, power, -power, 1_234_567_890_987_654_321 / power] {
    for x in [-1, 0, 5, 6, 11, 12, 13, 36, 52, 53, 54, 55, 56] {
      for y in [-1, 0, 3, 8, 9] {
        var by_number = copy blank, by_text = copy blank
        expect by_number.number(x, y, value) == by_text.text(x, y, "{value}")
        expect by_number.bytes == by_text.bytes
      }
    }
  }
}

test "the lowest and highest numbers look like their text" {
  value = each(Int.min_value(), Int.max_value())
  var by_number = Canvas.new(Panel { width: 120, rows: 1 }), by_text = copy by_number
  expect by_number.number(0, 0, value) == by_text.text(0, 0, "{value}")
  expect by_number.bytes == by_text.bytes
}
