import random
import ./plain_drawing { Near, NearRect, any_area, any_canvas, is_inside, speckled, with_shape }

test "a byte holds eight pixels of a column, with the top one in bit 0" {
  var canvas = Canvas.new(Panel { width: 3, rows: 2 })
  canvas.pixel(0, 0)
  canvas.pixel(1, 7)
  canvas.pixel(2, 9)
  expect canvas.bytes == [0x01, 0x80, 0, 0, 0, 0x02]
  expect canvas.is_lit(2, 9) and not canvas.is_lit(2, 8) and not canvas.is_lit(3, 7)

  canvas.clear()
  expect canvas.bytes == [0, 0, 0, 0, 0, 0]
}

test "an outline, and a rectangle that inverts part of it" {
  var canvas = Canvas.new(Panel { width: 8, rows: 1 })
  canvas.outline(Rect { x: 0, y: 0, width: 6, height: 5 })
  canvas.fill(Rect { x: 4, y: 3, width: 99, height: 4 }, :invert)
  expect canvas.picture() == """
    ######..
    #....#..
    #....#..
    #...#.##
    ####..##
    ....####
    ....####
    ........
    """
}

test "a pixel changes alone" (seed: u8, at_x: Near, at_y: Near, ink: Ink) {
  var canvas = speckled(seed)
  expected = with_shape(canvas, ink, (x, y) => x == at_x and y == at_y)
  canvas.pixel(at_x, at_y, ink)
  expect canvas.bytes == expected
}

fn expect_plain_rectangles(background: Canvas, area: Rect, ink: Ink) {
  var canvas = copy background
  filled = with_shape(canvas, ink, (x, y) => is_inside(area, x, y))
  canvas.fill(area, ink)
  expect canvas.bytes == filled

  canvas = copy background
  outlined = with_shape(canvas, ink, (x, y) => {
    is_inside(area, x, y) and not (is_inside(area, x - 1, y - 1) and is_inside(area, x + 1, y + 1))
  })

  canvas.outline(area, ink)
  expect canvas.bytes == outlined
}

test "rectangles match plain drawing" (seed: u8, area: NearRect, ink: Ink) {
  expect_plain_rectangles(speckled(seed), area.rect(), ink)
}

test "rectangles of any size are clipped" (area: Rect, ink: Ink) {
  expect_plain_rectangles(speckled(0), area, ink)
}

test "rectangles match plain drawing on any panel" (seed: u32, ink: Ink) {
  var rng = random.new(Int(seed))
  canvas = any_canvas(edit rng)
  expect_plain_rectangles(canvas, any_area(canvas.panel, edit rng), ink)
}

test "narrow outlines match plain drawing at the end of the canvas, and at the greatest heights" {
  canvas = Canvas.new(Panel { width: 10, rows: 8 })
  (width, ink) = (each(1, 2, 3, 8, 9), each(Ink.on, Ink.invert))
  for x in [0, 2, 3, 10 - width] {
    for (y, height) in [(7, 56), (7, 57), (8, 56), (9, 56), (55, 1), (55, 2)] {
      expect_plain_rectangles(canvas, Rect { x, y, width, height }, ink)
    }
  }
}
