// The spec's rules, with no urgent areas. referee.tests has the checks of each tick.

import random
import tinydisplay { Canvas, Display, Panel, Rect, Updater }
import ./layouts { any_panel, mixed_widths }
import ./referee { Referee }

fn promised_wait(panel: Panel, allowance: Size) -> Int {
  panel.longest_wait(allowance) else panic("the allowance is too small")
}

fn Referee.settle(edit self, allowance: Size) {
  for _ in 0..promised_wait(@canvas.panel, allowance) {
    if @wrong_bytes().is_empty() { break }
    @tick(allowance)
  }

  expect @display.screen.bytes == @canvas.bytes
  expect @updater.tick(@canvas, allowance).is_empty()
}

test "every pattern of changes on a small display, from every place in the round" {
  set_time_limit(120s)
  panel = each(Panel { width: 8, rows: 1 }, Panel { width: 3, rows: 2 })
  start = each(0..panel.size())
  var ready = Referee.new(panel)

  // A tick with no allowance leaves the updater waiting at this byte.
  ready.flip(start)
  ready.tick(0)
  ready.flip(start)
  for pattern in 0..1 << panel.size() {
    for allowance in 3..=12 {
      var referee = copy ready
      for at in 0..panel.size() {
        if (pattern >> at) & 1 == 1 { referee.flip(at) }
      }

      referee.tick(allowance)
    }
  }
}

test "the rules hold as the drawing and the allowance vary, and the display catches up" (
  seed: u32,
) {
  var rng = random.new(Int(seed))
  panel = any_panel(mixed_widths, edit rng)
  var referee = Referee.new(panel)
  for _ in 0..12 {
    for _ in 0..rng.below([3, 12, 80][rng.below(3)]) { referee.flip(rng.below(panel.size())) }
    referee.tick(rng.below(panel.window_cost * [2, 6, 40][rng.below(3)]))
  }

  referee.settle(panel.window_cost + 1 + rng.below(30))
}

test "a meter that changes on every tick keeps nothing waiting too long" (seed: u32) {
  set_time_limit(120s)
  var rng = random.new(Int(seed))
  panel = Panel { width: 1 + rng.below(24), rows: 1 + rng.below(4), window_cost: 3 + rng.below(3) }
  meter = Rect {
    x: rng.below(panel.width),
    y: rng.below(panel.height()),
    width: 1 + rng.below(24),
    height: 1 + rng.below(32),
  }

  least = panel.window_cost + 1 + rng.below(12)
  limit = promised_wait(panel, least)
  var referee = Referee.new(panel)
  for _ in 0..limit + 10 {
    referee.canvas.fill(meter, :invert)
    referee.flip(rng.below(panel.size()))
    referee.tick(least + rng.below(2))
    expect referee.waited.all(ticks => ticks < limit)
  }
}

test "no byte is sent twice while a change waits, even if every other byte is always wrong" {
  panel = Panel { width: 9, rows: 3 }
  allowance = each(4, 5, 8, 11, 12, 13, 30)
  limit = promised_wait(panel, allowance)
  var referee = Referee.new(panel), times_sent = List.filled(panel.size(), 0)
  for tick in 1..=3 * limit {
    for row in 0..3 { referee.canvas.overwrite(row, 0, [u8(tick); 9]) }
    referee.tick(allowance)
    for at, ticks in referee.waited { times_sent[at] += Int(ticks == 0) }
    expect referee.waited.all(ticks => ticks < limit)
    expect times_sent.all(a => times_sent.all(b => a - b <= 1))
  }
}

test "after lost streams and resets, resending brings the display right in time" (seed: u32) {
  var rng = random.new(Int(seed))
  panel = any_panel(mixed_widths, edit rng)
  var canvas = Canvas.new(panel), updater = Updater.new(panel), display = Display.new(panel)
  for _ in 0..20 {
    canvas.pixel(rng.below(panel.width), rng.below(panel.height()), :invert)
    allowance = rng.below(100)
    stream = copy updater.tick(canvas, allowance)
    match rng.below(8) {
      0 => updater.resend_all()
      1 => {
        display = Display.new(panel)
        updater.resend_all()
      }
      else => expect display.receive(stream) <= allowance
    }

    if updater.is_settled(canvas) { expect display.screen.bytes == canvas.bytes }
  }

  steady = panel.window_cost + 1 + rng.below(30)
  for _ in 0..promised_wait(panel, steady) {
    expect display.receive(updater.tick(canvas, steady)) <= steady
  }

  expect updater.is_settled(canvas) and display.screen.bytes == canvas.bytes
}

test "the largest display, with the longest stream that a tick can have" {
  panel = Panel { width: 256, rows: 256 }
  var canvas = Canvas.new(panel), updater = Updater.new(panel), display = Display.new(panel)
  expect display.receive(updater.tick(canvas, 1 << 56)) == 256 * 259
  canvas.fill(Rect { x: 0, y: 0, width: 256, height: 2048 })
  expect display.receive(updater.tick(canvas, 103)) == 103
  canvas.fill(Rect { x: 0, y: 0, width: 256, height: 1 }, :off)
  expect display.receive(updater.tick(canvas, 256 * 259 - 1)) == 256 * 259 - 1
  expect display.receive(updater.tick(canvas, 99)) == 7
  expect display.screen.bytes == canvas.bytes
}

test "the longest wait on a common display" {
  panel = Panel { width: 128, rows: 8 }
  expect panel.longest_wait(64) == 18
  expect panel.longest_wait(4) == 1048
  expect panel.longest_wait(3) is none
}
