// The rules for urgent areas, on random screens. referee.tests has the checks of each tick.

import random
import tinydisplay { Canvas, Display, Panel, Rect, Updater, UrgentArea }
import ./layouts { any_areas, any_panel, narrow_widths, varied, with_any_rests }
import ./referee { Referee }

test "every pattern of changes among narrow areas, at every allowance" {
  set_time_limit(120s)
  panel = Panel { width: 4, rows: 2 }
  var ready = Referee.new(panel)
  columns: List<Int> = each([1], [1, 2], [0, 3, 1, 2])
  rest = each(0, 1)
  ready.mark(columns.map(x => UrgentArea { rect: Rect { x, y: 0, width: 1, height: 16 }, rest }))
  for pattern in 0..1 << panel.size() {
    for allowance in 3..=13 {
      var referee = copy ready

      // The fourth tick may be one on which ordinary changes go first.
      for _ in 0..4 {
        for at in 0..panel.size() {
          if (pattern >> at) & 1 == 1 { referee.change(at) }
        }

        referee.tick(allowance)
      }
    }
  }
}

test "the rules hold as the areas, drawing and allowance vary, and the display catches up" (
  seed: u32,
) {
  set_time_limit(120s)
  var rng = random.new(Int(seed))
  panel = any_panel(narrow_widths, edit rng)
  var referee = Referee.new(panel)
  longest_rest = each(0, 6)
  var areas = List<UrgentArea>()
  for tick in 0..30 {
    if tick % 10 == 0 {
      areas = with_any_rests(any_areas(panel, edit rng), longest_rest, edit rng)
      referee.mark(areas)
    } else if rng.below(3) == 0 {
      referee.mark(varied(areas, edit rng))
    }

    for _ in 0..rng.below([3, 12, 80][rng.below(3)]) { referee.change(rng.below(panel.size())) }
    referee.tick(rng.below(panel.window_cost * [2, 5, 12][rng.below(3)]))
  }

  steady = panel.window_cost + 1 + rng.below(30)
  for _ in 0..(referee.updater.longest_wait(steady) else panic("it can send")) {
    referee.tick(steady)
  }

  expect referee.wrong_bytes() == []
}

test "however busy the areas and the ordinary bytes are, nothing waits longer than is stated" (
  seed: u32,
) {
  set_time_limit(120s)
  var rng = random.new(Int(seed))
  panel = Panel { width: 1 + rng.below(12), rows: 1 + rng.below(3), window_cost: 3 + rng.below(3) }
  var referee = Referee.new(panel)
  referee.mark(with_any_rests(any_areas(panel, edit rng), each(0, 30), edit rng))
  least = panel.window_cost + 1 + rng.below(12)
  limit = referee.updater.longest_wait(least) else panic("it can send")
  (sparseness, spread) = (1 + rng.below(2), [1, 1, 9][rng.below(3)])
  for _ in 0..limit + 20 {
    for at in 0..panel.size() {
      if rng.below(sparseness) == 0 { referee.change(at) }
    }

    referee.tick(least + rng.below(spread))
    expect referee.waited.all(ticks => ticks < limit)
  }
}

// Lists that come round in a cycle can keep step with the updater's turns, as random ones wouldn't.
test "however the list changes, and however busy the screen is, no change waits for good" (
  seed: u32,
) {
  set_time_limit(120s)
  var rng = random.new(Int(seed))
  panel = Panel { width: 1 + rng.below(8), rows: 1 + rng.below(2), window_cost: 3 + rng.below(2) }
  var referee = Referee.new(panel)
  longest_rest = [0, 5][rng.below(2)]
  lists = List.filled_by(2 + rng.below(3), _ => {
    with_any_rests(any_areas(panel, edit rng), longest_rest, edit rng)
  })

  (period, empties_first) = ([1, 1, 2, 5][rng.below(4)], rng.below(3) == 0)
  allowance = panel.window_cost + 1 + rng.below(6)
  stated =
    referee.updater.longest_wait_with_any_areas(allowance, longest_rest) else panic("it can send")

  // The stated wait allows for lists that are kept far longer than these.
  limit = min(stated, longest_rest + 20 * panel.size())
  for tick in 0..limit + 20 {
    if tick % period == 0 {
      if empties_first { referee.mark([]) }
      referee.mark(lists[tick / period % lists.size])
    }

    for at in 0..panel.size() { referee.change(at) }
    referee.tick(allowance)
    expect referee.waited.all(ticks => ticks < limit)
  }
}

test "the largest display, with eight areas that split its windows" {
  set_time_limit(120s)
  panel = Panel { width: 256, rows: 256, window_cost: each(3, (1 << 31) - 1) }
  var canvas = Canvas.new(panel), updater = Updater.new(panel), display = Display.new(panel)
  updater.mark_urgent(List.filled_by(8, nth => Rect {
    x: 1 + 30 * nth,
    y: 0,
    width: 1,
    height: 2048,
  }))

  // This is a byte less than the whole display costs.
  allowance = 256 * (256 + panel.window_cost) - 1
  for tick in 1..=4 {
    for row in 0..256 { canvas.overwrite(row, 0, [u8(tick); 256]) }
    cost = display.receive(updater.tick(canvas, allowance))
    expect allowance - panel.window_cost <= cost <= allowance
  }

  for _ in 0..(updater.longest_wait(allowance) else panic("it can send")) {
    expect display.receive(updater.tick(canvas, allowance)) <= allowance
  }

  expect updater.is_settled(canvas) and display.screen.bytes == canvas.bytes
}

test "the largest display, with eight resting areas that split every row" {
  set_time_limit(120s)
  panel = Panel { width: 256, rows: 256, window_cost: each(3, (1 << 31) - 1) }
  var canvas = Canvas.new(panel), updater = Updater.new(panel), display = Display.new(panel)
  stripes = List.filled_by(8, nth => Rect { x: 1 + 30 * nth, y: 0, width: 1, height: 2048 })
  updater.mark_urgent_with_rests(stripes.map(rect => UrgentArea { rect, rest: 1 }))
  _ = display.receive(updater.tick(canvas, 1 << 56))
  for row in 0..256 { canvas.overwrite(row, 0, [1; 256]) }
  around_stripes = 248 + 9 * panel.window_cost
  expect display.receive(updater.tick(canvas, 1 << 56)) == 256 * around_stripes
  (apart, joined) = (8 * (1 + panel.window_cost), 211 + panel.window_cost)
  expect display.receive(updater.tick(canvas, 1 << 56)) == 256 * min(apart, joined)
  expect updater.is_settled(canvas) and display.screen.bytes == canvas.bytes
}
