// One tick's windows, chosen a zone at a time.
//
// planner.stet writes each window as it comes to it. Here a change that's chosen later may lengthen
// a window at either end, or join two, so nothing is written until they've all been chosen.

import ./areas { Areas, Zone, max_areas }
import ./panel { Panel }
import ./shadow { Shadow }
import ./wire { Span, write_window }

// A byte's mark is one of these, or else it's a change that's waiting, and its mark is its zone.
const unchanged: u8 = 254
const in_window: u8 = 255

pub type Plan {
  pub readonly panel: Panel,
  allowance: Size = 0,
  cost: Size = 0,
  marks: List<u8>,
  saved_marks: List<u8>,  // For taking back areas that turn out not to fit.
  goes_whole: [Bool; max_areas] = [false; max_areas],
} where marks.size == panel.size(), saved_marks.size == marks.size

pub fn Plan.new(panel: Panel) -> Plan {
  marks = List.filled(panel.size(), unchanged)
  Plan { panel, marks, saved_marks: marks }
}

// No plan's stream is longer than one that has a window for every second byte of each row.
pub fn longest_stream(panel: Panel) -> Size { 2 * (panel.size() + panel.rows) }

// Starts a tick, with no windows. Each byte that differs from what was sent is waiting.
pub fn Plan.start(edit self, areas: Areas, wanted: [u8], sent: [u8], allowance: Size) {
  require areas.panel == @panel, wanted.size == @panel.size(), sent.size == @panel.size()

  mark_changes(edit @marks, areas.zones, wanted, sent)
  (@allowance, @cost) = (allowance, 0)
  for zone in 0..max_areas { @goes_whole[zone] = zone >= areas.count or @fits_alone(zone) }
}

simd fn mark_changes(edit marks: [u8], zones: [u8], wanted: [u8], sent: [u8]) {
  require zones.size == marks.size, wanted.size == marks.size, sent.size == marks.size

  for at in 0..marks.size {
    zone = zones[at]
    marks[at] = if wanted[at] != sent[at] { zone } else { unchanged }
  }
}

// Whether the whole allowance could pay for an area's changes, if there were no others.
fn Plan.fits_alone(self, zone: Zone) -> Bool {
  lone_cost = @panel.window_cost + 1
  var cost = 0, from: Size = 0
  while @find_mark(u8(zone), from, @marks.size) is some(at) {
    is_first_in_row = from <= @row_start(at)
    cost += if is_first_in_row { lone_cost } else { min(at + 1 - from, lone_cost) }
    if cost > @allowance { return false }
    from = at + 1
  }

  true
}

inline fn Plan.find_mark(self, mark: u8, from: Size, to: Size) -> Size? {
  // Changes tend to come in runs, so this saves most of the searches.
  if from < to and @marks[from] == mark { return from }
  from + try @marks[from..to].find(mark)
}

inline fn Plan.row_start(self, at: Size) -> Size { at - at % @panel.width }

// Whether this tick has to send all of a zone's changes, or none.
pub fn Plan.is_all_or_none(self, zone: Int) -> Bool { 0 <= zone < max_areas and @goes_whole[zone] }

pub fn Plan.has_waiting(self, zone: Zone) -> Bool { @marks.find(u8(zone)) is not none }

// A zone's first waiting change from a cursor on, going round if need be.
pub fn Plan.next_waiting(self, zone: Zone, cursor: Size) -> Size? {
  @find_mark(u8(zone), cursor, @marks.size) else @find_mark(u8(zone), 0, cursor)
}

// Adds a zone's changes in reading order from a cursor, until one can't be paid for.
pub fn Plan.add_in_order(edit self, zone: Zone, cursor: Size) {
  if @add_between(zone, cursor, @marks.size, @allowance) {
    _ = @add_between(zone, 0, cursor, @allowance)
  }
}

// Adds every change of the zones from..to, or none if they don't all fit. Returns whether they did.
pub fn Plan.add_whole(edit self, from: Zone, to: Zone) -> Bool {
  @saved_marks.copy_from(@marks)
  saved_cost = @cost

  // The cost is only judged at the end, since it falls when a change joins two windows that had to
  // keep clear of it.
  for zone in from..to { _ = @add_between(zone, 0, @marks.size, limit: none) }
  if @cost <= @allowance { return true }

  @marks.copy_from(@saved_marks)
  @cost = saved_cost
  false
}

// Adds a zone's changes in from..to, and returns false at one that would take the cost past a
// limit.
fn Plan.add_between(edit self, zone: Zone, from: Size, to: Size, limit: Size?) -> Bool {
  var next = from, gap_end = from
  while @find_mark(u8(zone), next, to) is some(at) {
    next = at + 1
    gap_end = @gap_end(at, max(gap_end, next))
    addition = @addition(at, @gap_start(at), gap_end)
    if limit is some(most) and @cost + addition.price > most { return false }

    @marks[addition.from..addition.to].fill(in_window)
    @cost += addition.price
  }

  true
}

// The bytes that have to go in a window for a change to be sent, and what that adds to the cost.
data Addition { from: Size, to: Size, price: Int }

// A change joins the window on each side, if there's one just across the gap there.
inline fn Plan.addition(self, at: Size, gap_start: Size, gap_end: Size) -> Addition {
  row_start = @row_start(at)
  joins_left = gap_start > row_start and @marks[gap_start - 1] == in_window
  joins_right = gap_end < row_start + @panel.width and @marks[gap_end] == in_window
  from = if joins_left { gap_start } else { at }
  to = if joins_right { gap_end } else { at + 1 }
  new_windows = 1 - Int(joins_left) - Int(joins_right)
  Addition { from, to, price: to - from + new_windows * @panel.window_cost }
}

// The start of the longest gap that could be resent just before a byte.
inline fn Plan.gap_start(self, at: Size) -> Size {
  furthest = max(at - @panel.window_cost, @row_start(at))
  var start = at
  while start > furthest and @may_carry(start - 1) { start -= 1 }
  start
}

// The end of the longest one just after it, which is known to reach as far as `known`.
inline fn Plan.gap_end(self, at: Size, known: Size) -> Size {
  furthest = min(at + 1 + @panel.window_cost, @row_start(at) + @panel.width)
  var end = known
  while end < furthest and @may_carry(end) { end += 1 }
  end
}

// Whether a byte that's in no window may be carried along by one.
inline fn Plan.may_carry(self, at: Size) -> Bool {
  @marks[at] != in_window and not @is_all_or_none(@marks[at])
}

// Writes the windows in reading order, records them as sent, and returns the stream's size.
pub fn Plan.write(self, edit stream: [u8], edit sent: Shadow, wanted: [u8]) -> Size {
  require wanted.size == @panel.size(), sent.bytes.size == @panel.size()

  var size: Size = 0, end: Size = 0
  while @find_mark(in_window, end, @marks.size) is some(start) {
    end = @window_end(start)
    (row, column) = (u8(start / @panel.width), u8(start % @panel.width))
    size = write_window(edit stream, size, Span { row, column, start, count: end - start }, wanted)
    sent.record(start, end, wanted)
  }

  size
}

inline fn Plan.window_end(self, start: Size) -> Size {
  row_end = @row_start(start) + @panel.width
  var end = start + 1
  while end < row_end and @marks[end] == in_window { end += 1 }
  end
}
