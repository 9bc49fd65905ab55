import ./canvas { Meter }
import ./display { Display }

const two_rows = Panel { width: 16, rows: 2 }

// An updater that has sent a dark canvas.
fn settled(panel: Panel) -> Updater {
  var updater = Updater.new(panel)
  _ = updater.tick(Canvas.new(panel), 9999).size
  updater
}

// A canvas in which each of these bytes holds its own position plus one.
fn changed_at(panel: Panel, positions: [Int]) -> Canvas {
  var canvas = Canvas.new(panel)
  for at in positions {
    canvas.overwrite(at / panel.width, at % panel.width, [u8(at + 1)])
  }

  canvas
}

fn first_tick(panel: Panel, positions: [Int], allowance: Size) -> List<u8> {
  var updater = settled(panel)
  copy updater.tick(changed_at(panel, positions), allowance)
}

test "nothing is sent when nothing has changed" { expect first_tick(two_rows, [], 99) == [] }

test "a gap is resent only if that's no dearer than another window" {
  expect first_tick(two_rows, [1, 4], 99) == [0, 1, 4, 2, 0, 0, 5]
  expect first_tick(two_rows, [1, 5], 99) == [0, 1, 5, 2, 0, 0, 0, 6]
  expect first_tick(two_rows, [1, 6], 99) == [0, 1, 1, 2, 0, 6, 6, 7]
  expect first_tick(Panel { ..two_rows, window_cost: 4 }, [1, 6], 99) == [0, 1, 6, 2, 0, 0, 0, 0, 7]
}

test "a window stays in its row" {
  expect first_tick(two_rows, [15, 16], 99) == [0, 15, 15, 16, 1, 0, 0, 17]
}

test "a window that's cut short by the allowance ends on a change" {
  expect first_tick(two_rows, [0, 1, 4], 7) == [0, 0, 1, 1, 2]
  expect first_tick(two_rows, [0, 1, 4], 8) == [0, 0, 4, 1, 2, 0, 0, 5]
}

test "a change waits through allowances that can't pay for a window" {
  var updater = settled(two_rows)
  canvas = changed_at(two_rows, [20])
  for allowance in 0..=3 { expect updater.tick(canvas, allowance) == [] }
  expect not updater.is_settled(canvas)
  expect updater.tick(canvas, 4) == [1, 4, 4, 21]
  expect updater.is_settled(canvas)
}

test "a tick carries on where the last one ran out, and then goes round" {
  var updater = settled(two_rows)
  expect updater.tick(changed_at(two_rows, [8, 9, 10]), 5) == [0, 8, 9, 9, 10]
  canvas = changed_at(two_rows, [0, 1, 8, 9, 10, 31])
  expect updater.tick(canvas, 12) == [0, 10, 10, 11, 1, 15, 15, 32, 0, 0, 0, 1]
}

test "the cursor doesn't split a window when everything fits" {
  var updater = settled(two_rows)
  expect updater.tick(changed_at(two_rows, [8, 9, 10]), 5) == [0, 8, 9, 9, 10]
  expect updater.tick(changed_at(two_rows, [8, 10]), 5) == [0, 9, 10, 0, 11]
}

test "a change that's undone before its turn is never sent" {
  var updater = settled(two_rows)
  expect updater.tick(changed_at(two_rows, [0, 20]), 4) == [0, 0, 0, 1]
  expect updater.tick(changed_at(two_rows, [0]), 99) == []
}

test "a new updater sends every byte, even of a dark canvas" {
  var updater = Updater.new(two_rows), display = Display.new(two_rows)
  canvas = Canvas.new(two_rows)
  for cost in [13, 13, 13, 8] {
    expect not updater.is_settled(canvas)
    expect display.receive(updater.tick(canvas, 13)) == cost
  }

  expect updater.is_settled(canvas) and display.screen.bytes == canvas.bytes
}

test "a first frame of text, a waveform and a meter is settled in four ticks" {
  panel = Panel { width: 48, rows: 2 }
  var canvas = Canvas.new(panel), updater = Updater.new(panel), display = Display.new(panel)
  _ = canvas.text(0, 0, "VCO 1")
  canvas.waveform(Rect { x: 0, y: 9, width: 40, height: 7 }, [0, 32767, 0, -32768, 0])
  canvas.meter(Rect { x: 44, y: 0, width: 4, height: 16 }, Meter { level: 60, full_scale: 100 })
  for cost in [32, 32, 32, 15] {
    expect not updater.is_settled(canvas)
    expect display.receive(updater.tick(canvas, 32)) == cost
  }

  expect updater.is_settled(canvas) and display.screen.bytes == canvas.bytes
}

test "resending starts at the cursor, and sends each byte once" {
  panel = Panel { width: 4, rows: 2 }
  var updater = settled(panel)
  canvas = changed_at(panel, [1, 2])
  expect updater.tick(canvas, 4) == [0, 1, 1, 2]
  updater.resend_all()
  expect updater.tick(canvas, 10) == [0, 2, 3, 3, 0, 1, 0, 1, 0, 0]
  expect updater.tick(canvas, 9) == [1, 2, 3, 0, 0, 0, 0, 0, 0]
  expect updater.tick(canvas, 9) == [0, 1, 1, 2]
  expect updater.is_settled(canvas)
}

test "resending on every tick doesn't starve the last row" {
  var updater = Updater.new(two_rows), display = Display.new(two_rows)
  canvas = changed_at(two_rows, [31])
  for _ in 0..4 {
    updater.resend_all()
    _ = display.receive(updater.tick(canvas, 13))
  }

  expect display.screen.bytes == canvas.bytes
}
