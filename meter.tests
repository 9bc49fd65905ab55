import random
import ./plain_drawing { NearRect, any_area, any_canvas, is_inside, speckled, with_shape }

test "a meter in each direction, with its peak" {
  var canvas = Canvas.new(Panel { width: 14, rows: 1 })
  meter = Meter { level: 30, full_scale: 80, peak: 70 }
  canvas.meter(Rect { x: 0, y: 0, width: 2, height: 8 }, meter)
  canvas.meter(Rect { x: 3, y: 0, width: 2, height: 8 }, Meter { ..meter, direction: :down })
  canvas.meter(Rect { x: 6, y: 0, width: 8, height: 2 }, Meter { ..meter, direction: :right })
  canvas.meter(Rect { x: 6, y: 6, width: 8, height: 2 }, Meter { ..meter, direction: :left })
  expect canvas.picture() == """
    ...##.###...#.
    ##.##.###...#.
    ...##.........
    ..............
    ..............
    ##............
    ##.##..#...###
    ##.....#...###
    """
}

test bar_length {
  -5, 100, 10                                => 0
  99, 100, 10                                => 9
  100, 100, 10                               => 10
  Int.max_value(), 100, 10                   => 10
  Int.max_value() - 1, Int.max_value(), 1000 => 999
  (1 << 32) - 1, (1 << 32) - 1, 0x7fff_ffff  => 0x7fff_ffff
  (1 << 32) - 1, 1 << 32, 0x7fff_ffff        => 0x7fff_fffe
}

type Level = Int where -5 <= it <= 40

fn expect_plain_meter(
  take canvas: Canvas,
  area: Rect,
  level: Level,
  peak: Level,
  direction: Direction,
  ink: Ink,
) {
  expected = with_shape(canvas, ink, (x, y) => {
    // The pixel is the nth of `length`, counting from 1.
    (nth, length) = match direction {
      :up => (area.y + area.height - y, area.height)
      :down => (y - area.y + 1, area.height)
      :left => (area.x + area.width - x, area.width)
      :right => (x - area.x + 1, area.width)
    }

    is_peak = nth * 33 <= peak * length and (nth == length or (nth + 1) * 33 > peak * length)
    is_inside(area, x, y) and (nth * 33 <= level * length or is_peak)
  })

  canvas.meter(area, Meter { level, full_scale: 33, peak, direction }, ink)
  expect canvas.bytes == expected
}

test "a meter matches plain drawing" (
  near: NearRect,
  level: Level,
  peak: Level,
  direction: Direction,
  ink: Ink,
) {
  expect_plain_meter(speckled(0), near.rect(), level, peak, direction, ink)
}

test "a meter matches plain drawing on any panel" (seed: u32, direction: Direction, ink: Ink) {
  var rng = random.new(Int(seed))
  canvas = any_canvas(edit rng)
  area = any_area(canvas.panel, edit rng)
  expect_plain_meter(canvas, area, rng.below(40) - 3, rng.below(40) - 3, direction, ink)
}

test "a meter of any size and level stays in its area" (area: Rect, meter: Meter) {
  var canvas = speckled(0)
  expected = with_shape(canvas, :on, (x, y) => is_inside(area, x, y))
  canvas.meter(area, meter, :invert)
  canvas.fill(area)
  expect canvas.bytes == expected
}
