// Ticks as they would be done with no thought for speed, a byte at a time. The real updater has to
// return exactly the same streams.

import random
import tinydisplay { Canvas, Panel, Rect, Updater }

// `sent` has none for a byte that the display may have lost.
type PlainUpdater { panel: Panel, sent: List<u8?>, cursor: Int = 0 }

// Each window is the positions of its first byte and its last.
type Plan { windows: List<(Int, Int)>, first_unsent: Int? }

fn PlainUpdater.new(panel: Panel) -> PlainUpdater {
  PlainUpdater { panel, sent: List<u8?>.filled(panel.size(), none) }
}

// Goes once round from `start`, and takes each change until one can't be paid for.
fn PlainUpdater.plan(self, canvas: Canvas, start: Int, allowance: Int) -> Plan {
  var windows = List<(Int, Int)>(), budget = allowance
  for step in 0..@sent.size {
    at = (start + step) % @sent.size
    if @sent[at] == canvas.bytes[at] { continue }

    (first, last) = windows.last() else (at, at)
    joins = at / @panel.width == last / @panel.width and 0 <= at - last - 1 <= @panel.window_cost
    budget -= if joins { at - last } else { @panel.window_cost + 1 }
    if budget < 0 { return Plan { windows, first_unsent: at } }
    if joins { windows[windows.size - 1] = (first, at) } else { windows.push((at, at)) }
  }

  Plan { windows, first_unsent: none }
}

fn PlainUpdater.tick(edit self, canvas: Canvas, allowance: Int) -> List<u8> {
  var plan = @plan(canvas, 0, allowance), stream = List<u8>()
  if plan.first_unsent is not none { plan = @plan(canvas, @cursor, allowance) }
  for (first, last) in plan.windows {
    stream.extend([u8(first / @panel.width), u8(first % @panel.width), u8(last % @panel.width)])
    for at in first..=last {
      stream.push(canvas.bytes[at])
      @sent[at] = canvas.bytes[at]
    }
  }

  @cursor = plan.first_unsent else 0
  stream
}

fn scribble(edit canvas: Canvas, edit rng: random.Rng) {
  (width, height) = (canvas.panel.width, canvas.panel.height())
  for _ in 0..rng.below([1, 4, 30, 300][rng.below(4)]) {
    canvas.pixel(rng.below(width), rng.below(height), :invert)
  }

  if rng.below(4) == 0 {
    (x, y) = (rng.below(width) - 20, rng.below(height))
    canvas.fill(Rect { x, y, width: rng.below(300), height: rng.below(20) }, :invert)
  }
}

fn expect_plain_streams(panel: Panel, ticks: Int, edit rng: random.Rng) {
  var canvas = Canvas.new(panel), updater = Updater.new(panel), plain = PlainUpdater.new(panel)
  for _ in 0..ticks {
    scribble(edit canvas, edit rng)
    if rng.below(12) == 0 {
      updater.resend_all()
      plain.sent.fill(none)
    }

    allowance = rng.below(panel.window_cost * [2, 6, 40, 200, 100_000][rng.below(5)])
    expect updater.tick(canvas, allowance) == plain.tick(canvas, allowance)
  }
}

test "every stream is the plain updater's" (seed: u32) {
  set_time_limit(120s)
  var rng = random.new(Int(seed))
  panel = Panel {
    width: [1, 63, 64, 65, 128, 192, 256, 1 + rng.below(256), 1 + rng.below(40)][rng.below(9)],
    rows: 1 + rng.below(9),
    window_cost: [3, 3, 8, 3 + rng.below(70), 62, 63, 64, 130, (1 << 31) - 1][rng.below(9)],
  }

  expect_plain_streams(panel, 16, edit rng)
}

test "every stream of a tall panel is the plain updater's" {
  set_time_limit(120s)
  (width, rows) = each((2, 256), (9, 64), (9, 65), (70, 100), (130, 33), (256, 16), (256, 17))
  var rng = random.new(width + rows)
  expect_plain_streams(Panel { width, rows, window_cost: each(3, 70) }, 60, edit rng)
}
