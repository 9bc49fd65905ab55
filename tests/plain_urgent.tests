// Ticks with urgent areas, as they would be done with no thought for speed. This picks a set of
// changes, and works out their cost afresh after each pick. The real updater has to agree exactly.

import random
import tinydisplay { Canvas, Panel, Updater, UrgentArea }
import ./layouts { any_areas, any_panel, bytes_of, narrow_widths, varied, with_any_rests }

// These are from the rules, and not imported, so that a slip in the updater's own would show.
const ticks_before_ordinary_leads = 3
const ticks_before_sweep_leads = 4
const ticks_before_sweep_overtakes_areas = 7

type Tick {
  panel: Panel,
  allowance: Int,
  all_or_none: Set<Int> = Set(),  // The changes of the areas that the allowance could pay for.
  resting: Set<Int> = Set(),      // The changes of the areas that are resting.
  picked: Set<Int> = Set(),
}

// Each window is the positions of its first byte and its last.
fn Tick.windows(self) -> List<(Int, Int)> {
  var windows = List<(Int, Int)>()
  for at in @picked.keys().sorted() {
    if windows.last() is some((first, last))
        and last / @panel.width == at / @panel.width
        and at - last - 1 <= @panel.window_cost
        and not @all_or_none.any(other => last < other < at)
        and not @resting.any(other => last < other < at) {
      windows[windows.size - 1] = (first, at)
    } else {
      windows.push((at, at))
    }
  }

  windows
}

// Picks all of these changes if they fit, and returns whether they did.
fn Tick.pick(edit self, changes: [Int]) -> Bool {
  var tried = copy self
  tried.picked.extend(changes)
  cost = tried.windows().sum(((first, last)) => @panel.window_cost + last + 1 - first)
  if cost <= @allowance { self = tried }
  cost <= @allowance
}

fn Tick.unsent(self, changes: [Int]) -> List<Int> {
  windows = @windows()
  changes.filter(at => not windows.any(((first, last)) => first <= at <= last))
}

// Serves each queue of changes in order, and starts again whenever one goes whole.
fn Tick.serve(edit self, queues: [List<Int>]) {
  for queue in queues {
    if @unsent(queue).any(at => @all_or_none.has(at)) {
      if @pick(queue) { return @serve(queues) }
    } else {
      for at in queue {
        if not @pick([at]) { break }
      }
    }
  }
}

// Picks every change if they all fit. Otherwise the queues go in this order, though the urgent ones
// are also tried all together.
fn Tick.choose(edit self, ahead: List<Int>, urgent: List<List<Int>>, ordinary: List<Int>) {
  all_urgent = urgent.flat_map(queue => queue)
  if @pick(all_urgent + ordinary) { return }
  for queue in urgent {
    var alone = Tick { panel: @panel, allowance: @allowance, resting: @resting }
    if alone.pick(queue) { @all_or_none.extend(queue) }
  }

  @serve([ahead])
  _ = @pick(all_urgent)
  @serve([ahead] + urgent + [ordinary])
}

// An area's bytes, or the ordinary ones. `rests_until` is the number of its rest's last tick.
type Part { bytes: List<Int>, cursor: Int = 0, rest: Int = 0, rests_until: Int = 0 }

fn Part.is_same_area(self, other: Part) -> Bool { @bytes == other.bytes and @rest == other.rest }

fn Part.has_any(self, positions: [Int]) -> Bool { positions.any(at => @bytes.has(at)) }

fn Part.overlaps(self, other: Part) -> Bool { @has_any(other.bytes) }

// Its changes in reading order, from its cursor and round.
fn Part.queue(self, changes: [Int]) -> List<Int> {
  changes.filter(at => @bytes.has(at)).sorted_by(at => (at < @cursor, at))
}

// It carries on from its first change that wasn't sent, or else starts again from the top.
fn Part.carry_on(edit self, unsent: [Int]) { @cursor = @queue(unsent).first() else 0 }

type Leader = area | ordinary | sweep

// `sent` has none for a byte that the display may have lost.
type PlainUpdater {
  panel: Panel,
  sent: List<u8?>,
  areas: List<Part> = [],
  ordinary: Part = Part { bytes: [] },
  cursors: List<Int> = [],  // Those of the last list that had any areas, until the next tick.
  turn: Int = 0,  // The area after the one that last had its turn.
  streak: Int = 0,  // The ticks running on which an area led, and ordinary changes had to wait.
  now: Int = 0,
  sweep: List<Int> = [],  // The positions that the sweep has yet to pass, in order.
  stopped_for: Int = 0,
}

fn PlainUpdater.positions(self) -> List<Int> { List.filled_by(@sent.size, at => at) }

fn PlainUpdater.mark(edit self, given: [UrgentArea]) {
  var parts = given
    .map(area => Part { bytes: bytes_of(area.rect, @panel), rest: area.rest })
    .filter(area => not area.bytes.is_empty())
  @ordinary.bytes = @positions().filter(at => not parts.any(area => area.bytes.has(at)))
  if parts == @areas.map(area => Part { bytes: area.bytes, rest: area.rest }) { return }

  @hand_over_rests(edit parts)
  @hand_over_cursors(edit parts)
  @hand_over_turn(parts)
  if not @areas.is_empty() { @renew_sweep() }
  @areas = parts
}

fn PlainUpdater.hand_over_rests(self, edit parts: [Part]) {
  for edit part in parts {
    part.rests_until = @areas.first_where(area => area.is_same_area(part))?.rests_until else 0
  }
}

// An area takes the cursor of an old one that it overlaps, or else of the one that had its place.
fn PlainUpdater.hand_over_cursors(edit self, edit parts: [Part]) {
  if not @areas.is_empty() { @cursors = @areas.map(area => area.cursor) }
  for nth, edit part in parts {
    overlapped = @areas.first_where(area => area.overlaps(part))
    part.cursor = overlapped?.cursor else @cursors.get(nth) else 0
  }
}

// The turns go on after the area that overlaps the last to have one, or else from the same place.
fn PlainUpdater.hand_over_turn(edit self, parts: [Part]) {
  if @areas.get(@turn - 1) is some(last)
      and parts.find_where(part => part.overlaps(last)) is some(nth) {
    @turn = nth + 1
  } else if not parts.is_empty() {
    @turn = min(@turn, parts.size)
  }
}

// The sweep has a whole lap to go, from where it is or else from the ordinary cursor.
fn PlainUpdater.renew_sweep(edit self) {
  start = @sweep.first() else @ordinary.cursor
  @sweep = @positions().sorted_by(at => (at < start, at))
}

fn PlainUpdater.resend_all(edit self) {
  @sent.fill(none)
  for edit area in @areas { area.rests_until = 0 }
}

fn PlainUpdater.is_resting(self, at: Int) -> Bool {
  @areas.any(area => @now <= area.rests_until and area.bytes.has(at))
}

fn PlainUpdater.tick(edit self, canvas: Canvas, allowance: Int) -> List<u8> {
  @now += 1
  stale = @positions().filter(at => @sent[at] != canvas.bytes[at])
  resting = Set.of(stale.filter(at => @is_resting(at)))
  changes = stale.filter(at => not resting.has(at))
  if @areas.is_empty() and @sweep.first() is some(at) { @ordinary.cursor = at }
  if allowance <= @panel.window_cost {
    // With no areas, even such a tick moves the cursor up to the next change.
    if @areas.is_empty() { @move_up_to(changes) }
    return []
  }

  @cursors.clear()
  line = @waiting_areas(changes)
  leader = @leader(line, changes)
  urgent = line.map(nth => @areas[nth].queue(changes))
  var tick = Tick { panel: @panel, allowance, resting }
  tick.choose(@ahead_of_areas(leader, changes), urgent, @ordinary.queue(changes))
  unsent = tick.unsent(changes)
  stream = @write(tick, unsent, canvas)

  @count_streak(leader, unsent)
  @pass_turn(leader, line, unsent)
  @start_rests(changes, unsent)
  @move_up_to(unsent)
  stream
}

// The areas that have changes, in the order of their turns.
fn PlainUpdater.waiting_areas(self, changes: [Int]) -> List<Int> {
  List
    .filled_by(@areas.size, nth => (@turn + nth) % @areas.size)
    .filter(nth => @areas[nth].has_any(changes))
}

fn PlainUpdater.leader(self, line: [Int], changes: [Int]) -> Leader {
  if @areas.is_empty() { return :ordinary }
  if line.is_empty() {
    return if @stopped_for >= ticks_before_sweep_leads { :sweep } else { :ordinary }
  }

  if @stopped_for >= ticks_before_sweep_overtakes_areas { return :sweep }
  is_overdue = @streak == ticks_before_ordinary_leads and @ordinary.has_any(changes)
  if is_overdue { :ordinary } else { :area }
}

// The changes that go before the areas have their turns.
fn PlainUpdater.ahead_of_areas(self, leader: Leader, changes: [Int]) -> List<Int> {
  match leader {
    :area => []
    :ordinary => @ordinary.queue(changes)
    :sweep => {
      part = @areas.first_where(area => area.bytes.has(@sweep[0])) else @ordinary
      Part { ..part, cursor: @sweep[0] }.queue(changes)
    }
  }
}

fn PlainUpdater.count_streak(edit self, leader: Leader, unsent: [Int]) {
  if leader is :ordinary or not @ordinary.has_any(unsent) {
    @streak = 0
  } else if leader is :area {
    @streak += 1
  }
}

// The first area in line has had its turn if it led, or if all of it was sent anyway.
fn PlainUpdater.pass_turn(edit self, leader: Leader, line: [Int], unsent: [Int]) {
  if not @areas.any(area => area.has_any(unsent)) {
    @turn = 0
  } else if leader is :area or not @areas[line[0]].has_any(unsent) {
    @turn = line[0] + 1
  }
}

fn PlainUpdater.start_rests(edit self, changes: [Int], unsent: [Int]) {
  for edit area in @areas {
    if area.has_any(changes) and not area.has_any(unsent) { area.rests_until = @now + area.rest }
  }
}

// Each cursor, and the sweep, stops at the first change that it comes to.
fn PlainUpdater.move_up_to(edit self, unsent: [Int]) {
  @ordinary.carry_on(unsent)
  for edit area in @areas { area.carry_on(unsent) }

  passed = @sweep.find_where(at => unsent.has(at)) else @sweep.size
  @stopped_for = if passed == 0 and not @sweep.is_empty() { @stopped_for + 1 } else { 0 }
  @sweep.remove_range(0, passed)
}

fn PlainUpdater.write(edit self, tick: Tick, unsent: [Int], canvas: Canvas) -> List<u8> {
  // With no areas, a tick that runs out has its windows in order from the cursor.
  start = if @areas.is_empty() and not unsent.is_empty() { @ordinary.cursor } else { 0 }
  var stream = List<u8>()
  for (first, last) in tick.windows().sorted_by(((first, _)) => (first < start, first)) {
    stream.extend([u8(first / @panel.width), u8(first % @panel.width), u8(last % @panel.width)])
    for at in first..=last {
      stream.push(canvas.bytes[at])
      @sent[at] = canvas.bytes[at]
    }
  }

  stream
}

test "every stream is the plain updater's, as areas come and go" (seed: u32) {
  set_time_limit(120s)
  var rng = random.new(Int(seed))
  panel = any_panel(narrow_widths, edit rng)
  longest_rest = each(0, 4)
  var canvas = Canvas.new(panel), updater = Updater.new(panel)
  var areas = with_any_rests(any_areas(panel, edit rng), longest_rest, edit rng)
  var plain = PlainUpdater { panel, sent: List<u8?>.filled(panel.size(), none) }
  steadiness = [2, 15][rng.below(2)]
  for _ in 0..40 {
    for _ in 0..rng.below([3, 12, 80][rng.below(3)]) {
      canvas.pixel(rng.below(panel.width), rng.below(panel.height()), :invert)
    }

    if rng.below(steadiness) == 0 {
      areas = with_any_rests(any_areas(panel, edit rng), longest_rest, edit rng)
    }

    rects = areas.map(area => area.rect)
    if rng.below(15) == 0 { areas = with_any_rests(rects, longest_rest, edit rng) }
    given = if rng.below(steadiness) == 0 { varied(areas, edit rng) } else { copy areas }
    if longest_rest == 0 {
      updater.mark_urgent(given.map(area => area.rect))
    } else {
      updater.mark_urgent_with_rests(given)
    }

    plain.mark(given)
    if rng.below(15) == 0 {
      updater.resend_all()
      plain.resend_all()
    }

    allowance = rng.below(panel.window_cost * [2, 5, 5, 12][rng.below(4)])
    expect updater.tick(canvas, allowance) == plain.tick(canvas, allowance)
  }
}
