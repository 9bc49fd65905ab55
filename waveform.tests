import random
import ./plain_drawing { NearRect, any_area, any_canvas, is_inside, speckled, with_shape }

fn scope(width: Int, samples: [i16]) -> Text {
  var canvas = Canvas.new(Panel { width, rows: 1 })
  canvas.waveform(Rect { x: 0, y: 0, width, height: 7 }, samples)
  canvas.picture().lines()[..7].join("\n")
}

test "a few samples are joined by straight lines" {
  expect scope(13, [0, 32767, 0, -32768, 0]) == """
    ...#.........
    ..#.#........
    .#...#.......
    #.....#.....#
    .......#...#.
    ........#.#..
    .........#...
    """
}

test "a square wave has no breaks" {
  expect scope(6, [32767, 32767, -32768, -32768, 32767, 32767]) == """
    ##..##
    ..#.#.
    ..#.#.
    ..#.#.
    ..#.#.
    ..#.#.
    ..##..
    """
}

test "a click of one sample shows, wherever it is" {
  for click in 0..100 {
    expect scope(7, List.filled_by(100, at => if at == click { i16(32767) } else { 0 }))[..7]
      .has('#')
  }
}

test "a click reaches the top, even with fewer samples than columns" {
  count = each(3, 32, 64, 96, 127)
  for click in 0..count {
    var canvas = Canvas.new(Panel { width: 128, rows: 8 })
    samples = List.filled_by(count, at => if at == click { i16(32767) } else { 0 })
    canvas.waveform(Rect { x: 0, y: 0, width: 128, height: 64 }, samples)
    expect canvas.bytes[..128].any(byte => byte & 1 == 1)
  }
}

test "a peak that falls between two columns keeps its height" {
  expect scope(6, [-32768, 32767, -32768]) == """
    ..##..
    ..#.#.
    ..#.#.
    ..#.#.
    .#..#.
    .#...#
    #....#
    """
}

// The values that a column shows.
fn plain_values(samples: [i16], column: Int, width: Int) -> List<Int> {
  if samples.size >= width {
    return samples[column * samples.size / width..(column + 1) * samples.size / width].map(
      s => Int(s)
    )
  }

  place = column * (samples.size - 1)
  at = place / (width - 1)
  for near in [at, at + 1] {
    if 2 * (near * (width - 1) - place).abs() <= samples.size - 1 { return [Int(samples[near])] }
  }

  beyond = place - at * (width - 1)
  [Int(samples[at]) + (Int(samples[at + 1]) - Int(samples[at])) * beyond / (width - 1)]
}

// A column's line covers its own values, and reaches to within a pixel of the last one before it.
fn is_on_line(area: Rect, samples: [i16], x: Int, y: Int) -> Bool {
  if samples.is_empty() or not is_inside(area, x, y) { return false }

  column = x - area.x
  ys = plain_values(samples, column, area.width).map(value => plain_y(area, value))
  var reaches_up = ys.any(own => own <= y), reaches_down = ys.any(own => own >= y)
  if column > 0 and plain_values(samples, column - 1, area.width).last() is some(value) {
    reaches_up = reaches_up or plain_y(area, value) < y
    reaches_down = reaches_down or plain_y(area, value) > y
  }

  reaches_up and reaches_down
}

fn plain_y(area: Rect, value: Int) -> Int { area.y + (32767 - value) * area.height / 65536 }

fn expect_plain_waveform(take canvas: Canvas, area: Rect, samples: [i16], ink: Ink) {
  expected = with_shape(canvas, ink, (x, y) => is_on_line(area, samples, x, y))
  canvas.waveform(area, samples, ink)
  expect canvas.bytes == expected
}

test "a waveform matches plain drawing" (area: NearRect, seed: u16, ink: Ink) {
  var rng = random.new(Int(seed))
  count = rng.below([4, 60, 900][rng.below(3)])
  swing = [2000, 32768][rng.below(2)]
  expect_plain_waveform(
    speckled(0),
    area.rect(),
    List.filled_by(count, _ => i16(rng.below(2 * swing) - swing)),
    ink,
  )
}

test "a waveform matches plain drawing on any panel" (seed: u32, ink: Ink) {
  set_time_limit(120s)
  var rng = random.new(Int(seed))
  canvas = any_canvas(edit rng)
  area = any_area(canvas.panel, edit rng)
  share = [0, 1, rng.below(18), rng.below(40)][rng.below(4)]
  count = area.width * share + rng.below(area.width + 1) * min(rng.below(4), 1)
  swing = [2000, 32768][rng.below(2)]
  var value = 0
  samples = List.filled_by(count, _ => {
    value = (value + rng.below(2 * swing) - swing).clamp(-32768, 32767)
    i16(value)
  })

  expect_plain_waveform(canvas, area, samples, ink)
}

test "a waveform of any size is clipped" (area: Rect, samples: List<i16>, ink: Ink) {
  expect_plain_waveform(speckled(0), area, samples, ink)
}

test "the middle of the largest waveform" {
  area = Rect { x: -(1 << 30), y: -(1 << 30), width: (1 << 31) - 1, height: (1 << 31) - 1 }
  expect_plain_waveform(speckled(0), area, [32767, -1, -32768], :invert)
}
