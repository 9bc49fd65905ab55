// Sending by turns, which plans a tick's windows a zone at a time, in the order that turns.stet
// gives. A tick goes this way if there are urgent areas, and one was given a rest or the changes
// don't all fit. one_pass.stet has the other way, which is faster.
//
// Here a change that's chosen later may lengthen a window at either end, or join two, so nothing is
// written until they've all been chosen.

part proofs/adding, proofs/writing

import ./areas { Areas, Zone, area_is_solid, max_areas, ordinary, zone_is_known }
import ./meaning { Patch, delivered, is_valid, patches, wire_cost }
import ./panel { Panel }
import ./rests { Rests }
import ./rules { Job, cover_cost, is_in, is_open }
import ./shadow { Shadow }
import ./wire { Span, write_window }

// A byte's mark is one of these, or else it's a change that's in no window, and its mark is its
// zone.
const unchanged: u8 = 254
const in_window: u8 = 255

pub type Plan {
  pub readonly panel: Panel,
  allowance: Size = 0,
  cost: Size = 0,
  marks: List<u8>,
  saved_marks: List<u8>,  // For taking back areas that turn out not to fit.
  all_or_none: [Bool; max_areas] = [false; max_areas],
  rests: Rests,
  pub readonly job: ProofOnly<Job>,
} where marks.size == panel.size(), saved_marks.size == marks.size

// Whether a byte is a change that's in no window. One whose area is resting doesn't count.
pub spec fn Plan.is_waiting(self, at: Int) -> Bool {
  @job.is_stale(at) and @mark(at) != in_window and not @job.rests.is_resting(@job.areas.zone(at))
}

pub spec fn Plan.waits_in(self, zone: Int) -> Bool {
  any at in 0..@marks.size { @is_waiting(at) and @job.areas.zone(at) == zone }
}

// The windows so far waste nothing, fit the allowance, and have no part of an area that goes whole
// without the others, nor any change of one that's resting.
pub spec fn Plan.is_ready(self) -> Bool {
  opaque

  claim if result { @job.is_consistent() and @job.panel == @panel }

  @is_sound() and @cost <= @allowance and every zone in 0..max_areas { @is_unsplit(zone) }
}

pub spec fn Plan.spent(self) -> Int { @cost }

// What's left of the allowance can't pay for a window of one byte.
pub spec fn Plan.is_spent(self) -> Bool { @job.allowance - @cost <= @panel.window_cost }

// It's the same tick's plan, with more in it or the same.
pub spec fn Plan.extends(self, earlier: Plan) -> Bool {
  @panel == earlier.panel and identical(@job, earlier.job) and every at in 0..@marks.size {
    if @is_waiting(at) { earlier.is_waiting(at) }
  }
}

// Each of a zone's changes that's still waiting is at least this far from a cursor.
pub spec fn Plan.has_cleared(self, zone: Int, cursor: Int, distance: Int) -> Bool {
  every at in 0..@marks.size {
    if @is_waiting(at) and @job.areas.zone(at) == zone {
      @job.areas.distance(cursor, at) >= distance
    }
  }
}

pub fn Plan.new(areas: Areas) -> Plan {
  claim result.panel == areas.panel

  panel = areas.panel
  marks = List.filled(panel.size(), unchanged)
  no_rests = Rests.new()
  spec job = Job { panel, wanted: [], stale: [], allowance: 0, areas, rests: no_rests }
  Plan { panel, marks, saved_marks: marks, rests: no_rests, job: proof_only(job) }
}

// No plan's stream is longer than one that has a window for every second byte of each row.
pub fn longest_stream(panel: Panel) -> Size { 2 * (panel.size() + panel.rows) }

// Starts a tick, with no windows. Each byte that differs from what was sent is a change.
pub fn Plan.start(
  edit self,
  areas: Areas,
  rests: Rests,
  wanted: [u8],
  sent: [u8],
  allowance: Size,
) {
  require areas.panel == @panel, wanted.size == @panel.size(), sent.size == @panel.size()
  spec stale = range_list(0, wanted.size).map(at => wanted.get(at) != sent.get(at))
  spec job = Job { panel: areas.panel, wanted, stale, allowance, areas, rests }
  claim identical(@job, job) and @is_ready() and @spent() == 0
  claim every zone in 0..max_areas { @waits_in(zone) == job.is_due(zone) }
  claim never panics

  mark_changes(edit @marks, areas.zones, wanted, sent)
  (@allowance, @cost, @rests, @job) = (allowance, 0, rests, proof_only(job))
  for zone in 0..max_areas {
    @all_or_none[zone] = rests.is_resting(zone) or zone < areas.count and @fits_alone(zone)
  }

  proof fresh_plan_is_ready(self)
}

simd fn mark_changes(edit marks: [u8], zones: [u8], wanted: [u8], sent: [u8]) {
  require zones.size == marks.size, wanted.size == marks.size, sent.size == marks.size
  claim every at in 0..marks.size {
    marks[at] == if wanted[at] != sent[at] { zones[at] } else { unchanged }
  }

  for at in 0..marks.size {
    zone = zones[at]
    marks[at] = if wanted[at] != sent[at] { zone } else { unchanged }
  }
}

// Whether the whole allowance could pay for an area's changes, if there were no others.
fn Plan.fits_alone(self, zone: Zone) -> Bool {
  proved require @is_fresh() and zone != ordinary
  claim result == (@job.need(zone, 0, @marks.size) <= @allowance)
  claim never panics

  lone_cost = @panel.window_cost + 1
  var cost = 0, from: Size = 0
  while @find_mark(u8(zone), from, @marks.size) is some(at) {
    invariant cost == @job.need(zone, 0, from) and cost <= @allowance

    proof next_change_is_priced(@job, zone, from, at)
    is_first_in_row = from <= @row_start(at)
    cost += if is_first_in_row { lone_cost } else { min(at + 1 - from, lone_cost) }
    if cost > @allowance { return false }
    from = at + 1
  }

  true
}

inline fn Plan.find_mark(self, mark: u8, from: Size, to: Size) -> Size? {
  proved require from <= to <= @marks.size
  claim if result is some(at) { from <= at < to and @mark(at) == mark }
  claim every passed in from..(result else to) { @mark(passed) != mark }

  // Changes tend to come in runs, so this saves most of the searches.
  if from < to and @marks[from] == mark { return from }
  from + try @marks[from..to].find(mark)
}

inline fn Plan.row_start(self, at: Size) -> Size {
  claim result == @panel.start_of_row(at)

  at - at % @panel.width
}

// Whether this tick has to send all of a zone's changes, or none.
pub fn Plan.is_all_or_none(self, zone: Int) -> Bool {
  claim if @is_ready() { result == @job.is_all_or_none(zone) }

  0 <= zone < max_areas and @all_or_none[zone]
}

pub fn Plan.has_waiting(self, zone: Zone) -> Bool {
  proved require @is_ready()
  claim result == @waits_in(zone)

  @next_waiting(zone, 0) is not none
}

// A zone's first waiting change from a cursor on, going round if need be.
pub fn Plan.next_waiting(self, zone: Zone, cursor: Size) -> Size? {
  proved require @is_ready() and cursor < @panel.size()
  claim if result is some(at) {
    at < @panel.size() and @is_waiting(at) and @job.areas.zone(at) == zone
  }

  claim every at in 0..@panel.size() {
    if @is_waiting(at) and @job.areas.zone(at) == zone { not rules.is_passed(at, cursor, result) }
  }

  if @rests.is_resting(zone) { return none }
  proof marks_show_waiting(self, zone)
  @find_mark(u8(zone), cursor, @marks.size) else @find_mark(u8(zone), 0, cursor)
}

// Adds a zone's changes in reading order from a cursor, until one can't be paid for.
pub fn Plan.add_in_order(edit self, zone: Zone, cursor: Size) {
  proved require @is_ready() and not @job.is_all_or_none(zone) and cursor < @panel.size()
  claim @is_ready() and @extends(old self) and @spent() >= (old self).spent()
  claim @is_spent() or not @waits_in(zone)
  claim @has_cleared(zone, cursor, @job.allowance - (old self).spent() - @panel.window_cost)
  claim never panics

  if @add_between(zone, cursor, @marks.size, @allowance) {
    _ = @add_between(zone, 0, cursor, @allowance)
  }

  proof grown_plan_is_ready(old self, self, zone, zone + 1)
  proof marks_show_waiting(self, zone)
}

// Adds every waiting change of the zones from..to, or none if they don't all fit. Returns whether
// they did.
pub fn Plan.add_whole(edit self, from: Zone, to: Zone) -> Bool {
  proved require @is_ready()
  claim @is_ready() and @extends(old self)
  claim if result {
    every zone in from..to { not @waits_in(zone) }
  } else {
    @spent() == (old self).spent()
  }

  claim if (old self).spent() == 0 and to == from + 1 and @job.is_all_or_none(from) { result }
  claim never panics

  @saved_marks.copy_from(@marks)
  saved_cost = @cost

  // The cost is only judged at the end, since it falls when a change joins two windows that had to
  // keep clear of it.
  for zone in from..to {
    invariant @is_sound() and @has_grown(old self, from, to) and @saved_marks == old @marks
    invariant every at in 0..@marks.size {
      not (from <= @mark(at) < zone) or @rests.is_resting(@mark(at))
    }

    invariant if zone == from { @cost == saved_cost }

    if not @rests.is_resting(zone) { _ = @add_between(zone, 0, @marks.size, limit: none) }
  }

  fits = @cost <= @allowance
  if not fits {
    @marks.copy_from(@saved_marks)
    @cost = saved_cost
  }

  proof grown_plan_is_ready(old self, self, from, if fits { to } else { from })
  prove every zone in from..to { not (fits and @waits_in(zone)) } by {
    marks_show_waiting(self, zone)
  }

  fits
}

// Adds a zone's changes in from..to, and returns false at one that would take the cost past a
// limit.
fn Plan.add_between(edit self, zone: Zone, from: Size, to: Size, limit: Size?) -> Bool {
  proved require @is_sound() and from <= to <= @marks.size and not @job.rests.is_resting(zone)
  spec job = old @job
  spec origin = job.areas.on_track(zone, from) - old @cost - job.panel.window_cost
  claim @is_sound() and @has_grown(old self, zone, zone + 1) and @saved_marks == old @saved_marks
  claim job.is_all_or_none(zone) or @cost >= old @cost
  claim if limit is some(most) { @cost <= max(most, old @cost) }
  claim if result {
    (every at in from..to { @mark(at) != zone })
      and @cost <= old @cost + job.need(zone, from, to)
      and (to < @marks.size or @cost + @panel.window_cost <= job.areas.on_track(zone, to) - origin)
  } else {
    limit is some(most)
      and most - @cost <= @panel.window_cost
      and most <= job.areas.on_track(zone, to) - origin
      and every at in from..to {
        @mark(at) != zone or most <= job.areas.on_track(zone, at) - origin
      }
  }

  claim never panics

  var next = from, gap_end = from
  while @find_mark(u8(zone), next, to) is some(at) {
    invariant from <= next <= to and @is_sound() and @has_grown(old self, zone, zone + 1)
    invariant every passed in from..next { @mark(passed) != zone }
    invariant @cost <= old @cost + job.need(zone, from, next)
    invariant @draft().is_gap_after(next - 1, gap_end)
      or every passed in next..gap_end { @mark(passed) == in_window }
    decreases to - next

    gap_end = @gap_end(at, max(gap_end, at + 1))
    gap_start = @gap_start(at)
    addition = @addition(at, gap_start, gap_end)
    proof addition_is_cheap(@draft(), zone, from, next, at, gap_start, gap_end, addition)
    if limit is some(most) and @cost + addition.price > most {
      prove every later in at..to + 1 { most <= job.areas.on_track(zone, later) - origin } by {
        rules.need_is_within_track(job, zone, from, at)
      }

      return false
    }

    spec before = @draft()
    proof addition_has_its_price(before, at, gap_start, gap_end, addition)
    @marks[addition.from..addition.to].fill(in_window)
    @cost += addition.price
    next = at + 1
    proof addition_is_sound(before, @draft(), at, gap_start, gap_end, addition)
  }

  proof rules.need_grows(job, zone, from, next, to)
  proof rules.need_is_within_track(job, zone, from, to)
  true
}

// The bytes that have to go in a window for a change to be sent, and what that adds to the cost.
data Addition { from: Size, to: Size, price: Int }

// A change joins the window on each side, if there's one just across the gap there.
inline fn Plan.addition(self, at: Size, gap_start: Size, gap_end: Size) -> Addition {
  proved require @is_sound() and at < @marks.size and gap_start <= at < gap_end
  claim @draft().is_addition(at, gap_start, gap_end, result)

  row_start = @row_start(at)
  joins_left = gap_start > row_start and @marks[gap_start - 1] == in_window
  joins_right = gap_end < row_start + @panel.width and @marks[gap_end] == in_window
  from = if joins_left { gap_start } else { at }
  to = if joins_right { gap_end } else { at + 1 }
  new_windows = 1 - Int(joins_left) - Int(joins_right)
  Addition { from, to, price: to - from + new_windows * @panel.window_cost }
}

// The start of the longest gap that could be resent just before a byte.
inline fn Plan.gap_start(self, at: Size) -> Size {
  proved require @is_sound() and at < @marks.size
  claim @draft().is_gap_start(at, result)

  furthest = max(at - @panel.window_cost, @row_start(at))
  var start = at
  while start > furthest and @may_carry(start - 1) { start -= 1 }
  start
}

// The end of the longest one just after it, which is known to reach as far as `known`.
inline fn Plan.gap_end(self, at: Size, known: Size) -> Size {
  proved require @is_sound() and at < @marks.size and @draft().is_gap_after(at, known)
  claim @draft().is_gap_end(at, result)

  furthest = min(at + 1 + @panel.window_cost, @row_start(at) + @panel.width)
  var end = known
  while end < furthest and @may_carry(end) { end += 1 }
  end
}

// Whether a byte that's in no window may be carried along by one.
inline fn Plan.may_carry(self, at: Size) -> Bool {
  proved require @is_sound() and at < @marks.size
  claim result == @draft().may_carry(at)

  @marks[at] != in_window and not @is_all_or_none(@marks[at])
}

// A stream has just the plan's windows, with the bytes that are wanted, and costs what it has
// spent.
pub spec fn Plan.is_written(self, stream: [u8]) -> Bool {
  wire_cost(@panel, patches(stream)) == @cost and every at in 0..@marks.size {
    delivered(@panel, patches(stream), at)
      == if @mark(at) == in_window { @job.wanted.get(at) } else { none }
  }
}

// Writes the windows in reading order, records them as sent, and returns the stream's size.
pub fn Plan.write(self, edit stream: [u8], edit sent: Shadow, wanted: [u8]) -> Size {
  require wanted.size == @panel.size(), sent.bytes.size == @panel.size()
  proved require @is_ready() and wanted == @job.wanted
  proved require stream.size >= longest_stream(@panel) + wire.chunk_size
  claim result <= stream.size and result <= @job.allowance and sent.bytes.size == wanted.size
  claim @is_written(stream[..result]) and @job.is_thrifty(stream[..result])
  claim every at in 0..wanted.size {
    sent.belief(at) == (delivered(@panel, patches(stream[..result]), at) else (old sent).belief(at))
  }

  claim never panics

  var size: Size = 0, end: Size = 0
  proof writing_starts(@draft(), stream[..0])
  while @find_mark(in_window, end, @marks.size) is some(start) {
    invariant every at in 0..wanted.size {
      sent.belief(at)
        == if at < end and @mark(at) == in_window { wanted.get(at) } else { (old sent).belief(at) }
    }

    decreases wanted.size - end

    spec written = end
    end = @window_end(start)
    (row, column) = (u8(start / @panel.width), u8(start % @panel.width))
    spec patch = Patch { row, column, bytes: wanted[start..end] }
    proof window_is_written(@draft(), stream[..size], written, start, end, patch)
    size = write_window(edit stream, size, Span { row, column, start, count: end - start }, wanted)
    sent.record(start, end, wanted)
  }

  proof writing_ends(self, end, stream[..size])
  size
}

inline fn Plan.window_end(self, start: Size) -> Size {
  proved require @is_sound() and @mark(start) == in_window
  claim @draft().is_run(start, result)

  row_end = @row_start(start) + @panel.width
  var end = start + 1
  while end < row_end and @marks[end] == in_window { end += 1 }
  end
}
