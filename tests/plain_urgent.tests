// Ticks with urgent areas, as they would be done with no thought for speed. This picks a set of
// changes, and works out their cost afresh after each pick. The real updater has to agree exactly.

import random
import tinydisplay { Canvas, Panel, Updater, UrgentArea }
import ./layouts { any_areas, any_panel, bytes_of, narrow_widths, varied, with_any_rests }

type Tick {
  panel: Panel,
  allowance: Int,
  all_or_none: Set<Int> = Set(),  // The changes of the areas that the allowance could pay for.
  resting: Set<Int> = Set(),      // The changes of the areas that are resting.
  picked: Set<Int> = Set(),
}

// Each window is the positions of its first byte and its last.
fn Tick.windows(self) -> List<(Int, Int)> {
  var windows = List<(Int, Int)>()
  for at in @picked.keys().sorted() {
    if windows.last() is some((first, last))
        and last / @panel.width == at / @panel.width
        and at - last - 1 <= @panel.window_cost
        and not @all_or_none.any(other => last < other < at)
        and not @resting.any(other => last < other < at) {
      windows[windows.size - 1] = (first, at)
    } else {
      windows.push((at, at))
    }
  }

  windows
}

// Picks all of these changes if they fit, and returns whether they did.
fn Tick.pick(edit self, changes: [Int]) -> Bool {
  var tried = copy self
  tried.picked.extend(changes)
  cost = tried.windows().sum(((first, last)) => @panel.window_cost + last + 1 - first)
  if cost <= @allowance { self = tried }
  cost <= @allowance
}

fn Tick.unsent(self, changes: [Int]) -> List<Int> {
  windows = @windows()
  changes.filter(at => not windows.any(((first, last)) => first <= at <= last))
}

// Serves each queue of changes in order, and starts again whenever one goes whole.
fn Tick.serve(edit self, queues: [List<Int>]) {
  for queue in queues {
    if @unsent(queue).any(at => @all_or_none.has(at)) {
      if @pick(queue) { return @serve(queues) }
    } else {
      for at in queue {
        if not @pick([at]) { break }
      }
    }
  }
}

// An area's bytes, or the ordinary ones. `rests_until` is the number of its rest's last tick.
type Part { bytes: List<Int>, cursor: Int = 0, rest: Int = 0, rests_until: Int = 0 }

fn Part.overlaps(self, other: Part) -> Bool { @bytes.any(at => other.bytes.has(at)) }

// Its changes in reading order, from its cursor and round.
fn Part.queue(self, changes: [Int]) -> List<Int> {
  changes.filter(at => @bytes.has(at)).sorted_by(at => (at < @cursor, at))
}

// `sent` has none for a byte that the display may have lost.
type PlainUpdater {
  panel: Panel,
  sent: List<u8?>,
  areas: List<Part> = [],
  ordinary: Part = Part { bytes: [] },
  cursors: List<Int> = [],  // Those of the last list that had any areas, until the next tick.
  turn: Int = 0,
  streak: Int = 0,
  now: Int = 0,
  lap: List<Int> = [],  // The positions that the sweep has yet to pass, in order.
  stopped_for: Int = 0,
}

fn PlainUpdater.mark(edit self, given: [UrgentArea]) {
  var parts = given
    .map(area => Part { bytes: bytes_of(area.rect, @panel), rest: area.rest })
    .filter(area => not area.bytes.is_empty())
  @ordinary.bytes =
    List.filled_by(@sent.size, at => at).filter(at => not parts.any(area => area.bytes.has(at)))
  if parts == @areas.map(area => Part { bytes: area.bytes, rest: area.rest }) { return }
  if not @areas.is_empty() { @cursors = @areas.map(area => area.cursor) }
  for nth, edit part in parts {
    same = @areas.first_where(area => area.bytes == part.bytes and area.rest == part.rest)
    part.rests_until = same?.rests_until else 0
    part.cursor =
      @areas.first_where(area => area.overlaps(part))?.cursor else @cursors.get(nth) else 0
  }

  if @areas.get(@turn - 1) is some(led)
      and parts.find_where(part => part.overlaps(led)) is some(nth) {
    @turn = nth + 1
  }

  if not @areas.is_empty() {
    start = @lap.first() else @ordinary.cursor
    @lap = List.filled_by(@sent.size, step => (start + step) % @sent.size)
  }

  if not parts.is_empty() { @turn = min(@turn, parts.size) }
  @areas = parts
}

fn PlainUpdater.resend_all(edit self) {
  @sent.fill(none)
  for edit area in @areas { area.rests_until = 0 }
}

fn PlainUpdater.is_resting(self, at: Int) -> Bool {
  @areas.any(area => @now <= area.rests_until and area.bytes.has(at))
}

fn PlainUpdater.sweep_up_to(edit self, unsent: [Int]) {
  passed = @lap.find_where(at => unsent.has(at)) else @lap.size
  @stopped_for = if passed == 0 and not @lap.is_empty() { @stopped_for + 1 } else { 0 }
  @lap.remove_range(0, passed)
}

fn PlainUpdater.choose(edit self, changes: [Int], resting: [Int], allowance: Int) -> Tick {
  empty = Tick { panel: @panel, allowance, resting: Set.of(resting) }
  line = List
    .filled_by(@areas.size, nth => (@turn + nth) % @areas.size)
    .filter(area => not @areas[area].queue(changes).is_empty())
  urgent = line.map(area => @areas[area].queue(changes))
  (all_urgent, ordinary) = (urgent.flat_map(queue => queue), @ordinary.queue(changes))
  var ahead: List<Int> = if @streak == 3 { ordinary } else { [] }
  is_swept = @stopped_for >= if line.is_empty() { 4 } else { 7 }
  if is_swept {
    part = @areas.first_where(area => area.bytes.has(@lap[0])) else @ordinary
    ahead = Part { ..part, cursor: @lap[0] }.queue(changes)
  }

  var tick = copy empty
  if not tick.pick(changes) {
    for queue in urgent {
      var alone = copy empty
      if alone.pick(queue) { tick.all_or_none.extend(queue) }
    }

    tick.serve([ahead])
    _ = tick.pick(all_urgent)
    tick.serve([ahead] + urgent + [ordinary])
  }

  has_area_led = not is_swept and ahead.is_empty() and not line.is_empty()
  is_behind =
    (has_area_led or is_swept and not @areas.is_empty()) and not tick.unsent(ordinary).is_empty()
  @streak = if is_behind { @streak + Int(has_area_led) } else { 0 }
  if tick.unsent(all_urgent).is_empty() {
    @turn = 0
  } else if has_area_led or tick.unsent(urgent[0]).is_empty() {
    @turn = line[0] + 1
  }

  tick
}

fn PlainUpdater.tick(edit self, canvas: Canvas, allowance: Int) -> List<u8> {
  @now += 1
  stale = List.filled_by(@sent.size, at => at).filter(at => @sent[at] != canvas.bytes[at])
  changes = stale.filter(at => not @is_resting(at))
  if @areas.is_empty() and @lap.first() is some(at) { @ordinary.cursor = at }
  if allowance <= @panel.window_cost {
    // With no areas, even such a tick moves the cursor up to the next change.
    if @areas.is_empty() {
      @ordinary.cursor = @ordinary.queue(changes).first() else 0
      @sweep_up_to(changes)
    }

    return []
  }

  @cursors.clear()
  tick = @choose(changes, stale.filter(at => @is_resting(at)), allowance)

  // With no areas, a tick that runs out has its windows in order from the cursor.
  start = if @areas.is_empty() and not tick.unsent(changes).is_empty() {
    @ordinary.cursor
  } else {
    0
  }

  windows = tick.windows().sorted_by(((first, _)) => (first < start, first))
  @ordinary.cursor = tick.unsent(@ordinary.queue(changes)).first() else 0
  @sweep_up_to(tick.unsent(changes))
  for edit area in @areas {
    queue = area.queue(changes)
    unsent = tick.unsent(queue)
    area.cursor = unsent.first() else 0
    if unsent.is_empty() and not queue.is_empty() { area.rests_until = @now + area.rest }
  }

  var stream = List<u8>()
  for (first, last) in windows {
    stream.extend([u8(first / @panel.width), u8(first % @panel.width), u8(last % @panel.width)])
    for at in first..=last {
      stream.push(canvas.bytes[at])
      @sent[at] = canvas.bytes[at]
    }
  }

  stream
}

test "every stream is the plain updater's, as areas come and go" (seed: u32) {
  set_time_limit(120s)
  var rng = random.new(Int(seed))
  panel = any_panel(narrow_widths, edit rng)
  longest_rest = each(0, 4)
  var canvas = Canvas.new(panel), updater = Updater.new(panel)
  var areas = with_any_rests(any_areas(panel, edit rng), longest_rest, edit rng)
  var plain = PlainUpdater { panel, sent: List<u8?>.filled(panel.size(), none) }
  steadiness = [2, 15][rng.below(2)]
  for _ in 0..40 {
    for _ in 0..rng.below([3, 12, 80][rng.below(3)]) {
      canvas.pixel(rng.below(panel.width), rng.below(panel.height()), :invert)
    }

    if rng.below(steadiness) == 0 {
      areas = with_any_rests(any_areas(panel, edit rng), longest_rest, edit rng)
    }

    rects = areas.map(area => area.rect)
    if rng.below(15) == 0 { areas = with_any_rests(rects, longest_rest, edit rng) }
    given = if rng.below(steadiness) == 0 { varied(areas, edit rng) } else { copy areas }
    if longest_rest == 0 {
      updater.mark_urgent(given.map(area => area.rect))
    } else {
      updater.mark_urgent_with_rests(given)
    }

    plain.mark(given)
    if rng.below(15) == 0 {
      updater.resend_all()
      plain.resend_all()
    }

    allowance = rng.below(panel.window_cost * [2, 5, 5, 12][rng.below(4)])
    expect updater.tick(canvas, allowance) == plain.tick(canvas, allowance)
  }
}
