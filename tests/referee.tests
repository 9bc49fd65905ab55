// Checks the rules of each tick from outside, for other tests. A Referee sees only the canvas, the
// areas, the streams and the simulated display, and knows nothing of how the updater decides.

import tinydisplay { Canvas, Display, Panel, Updater, UrgentArea, each_window }
import ./layouts { bytes_of }

// The positions of an area's bytes, its rest, and the ticks that are left of one that's under way.
type Watched { bytes: List<Int>, rest: Int, rest_left: Int = 0 }

pub type Referee {
  pub canvas: Canvas,
  pub updater: Updater,
  pub readonly display: Display,
  areas: List<Watched> = [],
  // For each byte, the ticks for which it has been wrong without a break.
  pub readonly waited: List<Int>,
}

// Starts with a display that's up to date.
pub fn Referee.new(panel: Panel) -> Referee {
  var updater = Updater.new(panel), display = Display.new(panel)
  canvas = Canvas.new(panel)
  _ = display.receive(updater.tick(canvas, 1 << 40))
  Referee { canvas, updater, display, waited: List.filled(panel.size(), 0) }
}

pub fn Referee.mark(edit self, areas: [UrgentArea]) {
  @updater.mark_urgent_with_rests(areas)
  @areas = areas.map(area => {
    marked = Watched { bytes: bytes_of(area.rect, @canvas.panel), rest: area.rest }
    @areas.first_where(earlier => Watched { ..earlier, rest_left: 0 } == marked) else marked
  })
}

// Inverts one pixel of a byte, so a second call undoes the first.
pub fn Referee.flip(edit self, at: Int) {
  @canvas.pixel(at % @canvas.panel.width, at / @canvas.panel.width * 8 + at % 8, :invert)
}

// Makes a byte differ from what the display has.
pub fn Referee.change(edit self, at: Int) {
  width = @canvas.panel.width
  @canvas.overwrite(at / width, at % width, [~@display.screen.bytes[at]])
}

fn Referee.is_wrong(self, at: Int) -> Bool { @display.screen.bytes[at] != @canvas.bytes[at] }

pub fn Referee.wrong_bytes(self) -> List<Int> {
  List.filled_by(@waited.size, at => at).filter(at => @is_wrong(at))
}

// What was seen of one tick. Each list has the positions of some bytes, in order.
type Seen {
  allowance: Int,
  cost: Int,
  wrong_before: List<Int>,
  resting: List<Int>,  // Those that were wrong in an area that was resting.
  wrong_after: List<Int>,
}

// The changes that the tick was free to send.
fn Seen.due(self) -> List<Int> { @wrong_before.filter(at => not @resting.has(at)) }

// Runs a tick, and checks all that can be said of one.
pub fn Referee.tick(edit self, allowance: Size) {
  wrong_before = @wrong_bytes()
  resting = wrong_before.filter(at => @areas.any(area => area.rest_left > 0 and area.bytes.has(at)))
  stream = copy @updater.tick(@canvas, allowance)
  @check_windows(stream)
  cost = @display.receive(stream)
  expect stream.size <= cost <= allowance

  seen = Seen { allowance, cost, wrong_before, resting, wrong_after: @wrong_bytes() }
  expect seen.wrong_after.all(at => seen.wrong_before.has(at))
  expect seen.resting.all(at => @is_wrong(at))
  expect @updater.is_settled(@canvas) == seen.wrong_after.is_empty()
  @check_cheapest(seen)
  @check_what_waits(seen)
  @count_tick(seen)
}

// All that's about to be sent is up to date, and no unchanged stretch is dearer than a window.
fn Referee.check_windows(self, stream: [u8]) {
  panel = @canvas.panel
  each_window(stream, window => {
    var unchanged = 0
    for offset, byte in window.bytes {
      at = Int(window.row) * panel.width + window.column + offset
      expect byte == @canvas.bytes[at]
      unchanged = if @is_wrong(at) { 0 } else { unchanged + 1 }
      expect unchanged <= panel.window_cost
    }
  })
}

// No windows would send just the same changes for less. With no areas, nor would any that send
// more.
fn Referee.check_cheapest(self, seen: Seen) {
  mended = seen.wrong_before.filter(at => not @is_wrong(at))
  expect seen.cost == cheapest_cost(@canvas.panel, mended, barred: seen.wrong_after)
  if @areas.is_empty() { expect seen.cost == cheapest_cost(@canvas.panel, mended) }
}

// A tick only stops short if it has to, and never splits an area that it could pay for.
fn Referee.check_what_waits(self, seen: Seen) {
  (panel, due) = (@canvas.panel, seen.due())
  could_send_all = cheapest_cost(panel, due, barred: seen.resting) <= seen.allowance
  expect (seen.wrong_after == seen.resting) == could_send_all

  var held_back = seen.resting.size
  for area in @areas {
    changes = area.bytes.filter(at => due.has(at))
    if cheapest_cost(panel, changes) <= seen.allowance {
      unsent = changes.count(at => @is_wrong(at))
      expect unsent == 0 or unsent == changes.size
      held_back += unsent
    }
  }

  expect seen.wrong_after.size == held_back or seen.allowance - seen.cost <= panel.window_cost
}

// Brings each area's rest and each byte's wait up to date.
fn Referee.count_tick(edit self, seen: Seen) {
  due = seen.due()
  for edit area in @areas {
    changes = area.bytes.filter(at => due.has(at))
    is_finished = not changes.is_empty() and not changes.any(at => seen.wrong_after.has(at))
    area.rest_left = if is_finished { area.rest } else { max(area.rest_left - 1, 0) }
  }

  for at, edit ticks in @waited {
    ticks = if seen.wrong_after.has(at) { ticks + 1 } else { 0 }
  }
}

// The least that any windows could cost that have these positions, and none of the `barred` ones.
// For each position it tries every window that ends there, and makes no use of a rule about gaps.
fn cheapest_cost(panel: Panel, positions: [Int], barred: [Int] = []) -> Int {
  var best: List<Int> = [0]
  for last, end in positions {
    earliest = max(end - end % panel.width, (barred.last_where(at => at < end) else -1) + 1)
    var least = Int.max_value()
    for first in reverse 0..last + 1 {
      if positions[first] < earliest { break }
      least = min(least, best[first] + panel.window_cost + end - positions[first] + 1)
    }

    best.push(least)
  }

  best[positions.size]
}
