// Checks the rules for urgent areas from outside, on random screens. A Referee sees only the
// canvas, the areas and the simulated display, and knows nothing of how the updater decides.

import random
import tinydisplay { Canvas, Display, Panel, Rect, Updater, UrgentArea }
import ./layouts { any_areas, any_panel, bytes_of, narrow_widths, varied, with_any_rests }

// The positions of an area's bytes, its rest, and the ticks that are left of one that's under way.
type Watched { bytes: List<Int>, rest: Int, rest_left: Int = 0 }

type Referee {
  canvas: Canvas,
  updater: Updater,
  display: Display,
  areas: List<Watched> = [],
  waited: List<Int>,  // For each byte, the ticks for which it has been wrong without a break.
}

// Starts with a display that's up to date.
fn Referee.new(panel: Panel) -> Referee {
  var updater = Updater.new(panel), display = Display.new(panel)
  canvas = Canvas.new(panel)
  _ = display.receive(updater.tick(canvas, 1 << 40))
  Referee { canvas, updater, display, waited: List.filled(panel.size(), 0) }
}

fn Referee.mark(edit self, areas: [UrgentArea]) {
  @updater.mark_urgent_with_rests(areas)
  @areas = areas.map(area => {
    marked = Watched { bytes: bytes_of(area.rect, @canvas.panel), rest: area.rest }
    @areas.first_where(earlier => Watched { ..earlier, rest_left: 0 } == marked) else marked
  })
}

// Makes a byte differ from what the display has.
fn Referee.change(edit self, at: Int) {
  width = @canvas.panel.width
  @canvas.overwrite(at / width, at % width, [~@display.screen.bytes[at]])
}

fn Referee.wrong_bytes(self) -> List<Int> {
  List
    .filled_by(@waited.size, at => at)
    .filter(at => @display.screen.bytes[at] != @canvas.bytes[at])
}

// The least that any windows could cost that have these positions, and none of the `barred` ones.
// For each position it tries every window that ends there, and makes no use of a rule about gaps.
fn cheapest_cost(panel: Panel, positions: [Int], barred: [Int]) -> Int {
  var best: List<Int> = [0]
  for last, end in positions {
    earliest = max(end - end % panel.width, (barred.last_where(at => at < end) else -1) + 1)
    var least = Int.max_value()
    for first in reverse 0..last + 1 {
      if positions[first] < earliest { break }
      least = min(least, best[first] + panel.window_cost + end - positions[first] + 1)
    }

    best.push(least)
  }

  best[positions.size]
}

// Runs a tick, and checks all that can be said of one.
fn Referee.tick(edit self, allowance: Size) {
  panel = @canvas.panel
  wrong_before = @wrong_bytes()
  cost = @display.receive(@updater.tick(@canvas, allowance))
  wrong = @wrong_bytes()
  expect cost <= allowance
  expect wrong.all(at => wrong_before.has(at))
  expect cost == cheapest_cost(panel, wrong_before.filter(at => not wrong.has(at)), wrong)
  expect @updater.is_settled(@canvas) == wrong.is_empty()

  resting = wrong_before.filter(at => @areas.any(area => area.rest_left > 0 and area.bytes.has(at)))
  due = wrong_before.filter(at => not resting.has(at))
  expect resting.all(at => wrong.has(at))
  expect (wrong == resting) == (cheapest_cost(panel, due, resting) <= allowance)

  var waiting_to_go_whole = 0
  for edit area in @areas {
    changes = area.bytes.filter(at => due.has(at))
    unsent = changes.count(at => wrong.has(at))
    if cheapest_cost(panel, changes, []) <= allowance {
      expect unsent == 0 or unsent == changes.size
      waiting_to_go_whole += unsent
    }

    is_finished = unsent == 0 and not changes.is_empty()
    area.rest_left = if is_finished { area.rest } else { max(area.rest_left - 1, 0) }
  }

  expect wrong.size == resting.size + waiting_to_go_whole or allowance - cost <= panel.window_cost

  for at, edit ticks in @waited {
    ticks = if wrong.has(at) { ticks + 1 } else { 0 }
  }
}

test "every pattern of changes among narrow areas, at every allowance" {
  set_time_limit(120s)
  panel = Panel { width: 4, rows: 2 }
  var ready = Referee.new(panel)
  columns: List<Int> = each([1], [1, 2], [0, 3, 1, 2])
  rest = each(0, 1)
  ready.mark(columns.map(x => UrgentArea { rect: Rect { x, y: 0, width: 1, height: 16 }, rest }))
  for pattern in 0..1 << panel.size() {
    for allowance in 3..=13 {
      var referee = copy ready

      // The fourth tick may be one on which ordinary changes go first.
      for _ in 0..4 {
        for at in 0..panel.size() {
          if (pattern >> at) & 1 == 1 { referee.change(at) }
        }

        referee.tick(allowance)
      }
    }
  }
}

test "the rules hold as the areas, drawing and allowance vary, and the display catches up" (
  seed: u32,
) {
  set_time_limit(120s)
  var rng = random.new(Int(seed))
  panel = any_panel(narrow_widths, edit rng)
  var referee = Referee.new(panel)
  longest_rest = each(0, 6)
  var areas = List<UrgentArea>()
  for tick in 0..30 {
    if tick % 10 == 0 {
      areas = with_any_rests(any_areas(panel, edit rng), longest_rest, edit rng)
      referee.mark(areas)
    } else if rng.below(3) == 0 {
      referee.mark(varied(areas, edit rng))
    }

    for _ in 0..rng.below([3, 12, 80][rng.below(3)]) { referee.change(rng.below(panel.size())) }
    referee.tick(rng.below(panel.window_cost * [2, 5, 12][rng.below(3)]))
  }

  steady = panel.window_cost + 1 + rng.below(30)
  for _ in 0..(referee.updater.longest_wait(steady) else panic("it can send")) {
    referee.tick(steady)
  }

  expect referee.wrong_bytes() == []
}

test "however busy the areas and the rest are, nothing waits longer than is stated" (seed: u32) {
  set_time_limit(120s)
  var rng = random.new(Int(seed))
  panel = Panel { width: 1 + rng.below(12), rows: 1 + rng.below(3), window_cost: 3 + rng.below(3) }
  var referee = Referee.new(panel)
  referee.mark(with_any_rests(any_areas(panel, edit rng), each(0, 30), edit rng))
  least = panel.window_cost + 1 + rng.below(12)
  limit = referee.updater.longest_wait(least) else panic("it can send")
  (sparseness, spread) = (1 + rng.below(2), [1, 1, 9][rng.below(3)])
  for _ in 0..limit + 20 {
    for at in 0..panel.size() {
      if rng.below(sparseness) == 0 { referee.change(at) }
    }

    referee.tick(least + rng.below(spread))
    expect referee.waited.all(ticks => ticks < limit)
  }
}

// Lists that come round in a cycle can keep step with the updater's turns, as random ones wouldn't.
test "however the list changes, and however busy the screen is, no change waits for good" (
  seed: u32,
) {
  set_time_limit(120s)
  var rng = random.new(Int(seed))
  panel = Panel { width: 1 + rng.below(8), rows: 1 + rng.below(2), window_cost: 3 + rng.below(2) }
  var referee = Referee.new(panel)
  longest_rest = [0, 5][rng.below(2)]
  lists = List.filled_by(2 + rng.below(3), _ => {
    with_any_rests(any_areas(panel, edit rng), longest_rest, edit rng)
  })

  (period, empties_first) = ([1, 1, 2, 5][rng.below(4)], rng.below(3) == 0)
  allowance = panel.window_cost + 1 + rng.below(6)
  stated =
    referee.updater.longest_wait_with_any_areas(allowance, longest_rest) else panic("it can send")

  // The stated wait allows for lists that are kept far longer than these.
  limit = min(stated, longest_rest + 20 * panel.size())
  for tick in 0..limit + 20 {
    if tick % period == 0 {
      if empties_first { referee.mark([]) }
      referee.mark(lists[tick / period % lists.size])
    }

    for at in 0..panel.size() { referee.change(at) }
    referee.tick(allowance)
    expect referee.waited.all(ticks => ticks < limit)
  }
}

test "the largest display, with eight areas that split its windows" {
  set_time_limit(120s)
  panel = Panel { width: 256, rows: 256, window_cost: each(3, (1 << 31) - 1) }
  var canvas = Canvas.new(panel), updater = Updater.new(panel), display = Display.new(panel)
  updater.mark_urgent(List.filled_by(8, nth => Rect {
    x: 1 + 30 * nth,
    y: 0,
    width: 1,
    height: 2048,
  }))

  // This is a byte less than the whole display costs.
  allowance = 256 * (256 + panel.window_cost) - 1
  for tick in 1..=4 {
    for row in 0..256 { canvas.overwrite(row, 0, [u8(tick); 256]) }
    cost = display.receive(updater.tick(canvas, allowance))
    expect allowance - panel.window_cost <= cost <= allowance
  }

  for _ in 0..(updater.longest_wait(allowance) else panic("it can send")) {
    expect display.receive(updater.tick(canvas, allowance)) <= allowance
  }

  expect updater.is_settled(canvas) and display.screen.bytes == canvas.bytes
}

test "the largest display, with eight resting areas that split every row" {
  set_time_limit(120s)
  panel = Panel { width: 256, rows: 256, window_cost: each(3, (1 << 31) - 1) }
  var canvas = Canvas.new(panel), updater = Updater.new(panel), display = Display.new(panel)
  stripes = List.filled_by(8, nth => Rect { x: 1 + 30 * nth, y: 0, width: 1, height: 2048 })
  updater.mark_urgent_with_rests(stripes.map(rect => UrgentArea { rect, rest: 1 }))
  _ = display.receive(updater.tick(canvas, 1 << 56))
  for row in 0..256 { canvas.overwrite(row, 0, [1; 256]) }
  around_stripes = 248 + 9 * panel.window_cost
  expect display.receive(updater.tick(canvas, 1 << 56)) == 256 * around_stripes
  (apart, joined) = (8 * (1 + panel.window_cost), 211 + panel.window_cost)
  expect display.receive(updater.tick(canvas, 1 << 56)) == 256 * min(apart, joined)
  expect updater.is_settled(canvas) and display.screen.bytes == canvas.bytes
}
