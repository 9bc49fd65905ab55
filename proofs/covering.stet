// Windows as the set of bytes that they cover, and why a neat cover is the cheapest one that has
// just its changes.

part of rules

pub spec fn Job.is_consistent(self) -> Bool {
  @areas.panel == @panel
    and @wanted.size == @panel.size()
    and @stale.size == @wanted.size
    and @allowance >= 0
}

pub spec fn is_in(cover: [Bool], at: Int) -> Bool { 0 <= at < cover.size and cover[at] }

// Whether a window has the byte before this one, in the same row.
pub spec fn is_open(panel: Panel, cover: [Bool], at: Int) -> Bool {
  panel.start_of_row(at) < at and is_in(cover, at - 1)
}

// What it costs to send the bytes that are covered before a position.
pub spec fn cover_cost(panel: Panel, cover: [Bool], end: Int) -> Int {
  opaque

  decreases max(end, 0)
  claim 0 <= result <= max(end, 0) << 31

  if end <= 0 { return 0 }
  earlier = cover_cost(panel, cover, end - 1)
  if not is_in(cover, end - 1) { return earlier }
  earlier + if is_open(panel, cover, end - 1) { 1 } else { panel.window_cost + 1 }
}

pub proof fn gap_costs_nothing(panel: Panel, cover: [Bool], from: Int, to: Int) {
  require 0 <= from <= to, every at in from..to { not is_in(cover, at) }
  decreases to - from
  claim cover_cost(panel, cover, to) == cover_cost(panel, cover, from)

  if from < to { gap_costs_nothing(panel, cover, from, to - 1) }
}

pub proof fn run_costs_a_window(panel: Panel, cover: [Bool], from: Int, to: Int) {
  require 0 <= from < to <= panel.start_of_row(from) + panel.width, not is_open(panel, cover, from)
  require every at in from..to { is_in(cover, at) }
  decreases to - from
  claim cover_cost(panel, cover, to)
    == cover_cost(panel, cover, from) + panel.window_cost + to - from

  if from + 1 < to { run_costs_a_window(panel, cover, from, to - 1) }
}

// A cover has gained the bytes from..to, which are in one row.
pub spec fn has_gained(panel: Panel, before: [Bool], after: [Bool], from: Int, to: Int) -> Bool {
  0 <= from <= to <= panel.start_of_row(from) + panel.width
    and to <= after.size == before.size
    and every at in 0..after.size { after[at] == (before[at] or from <= at < to) }
}

pub proof fn gain_has_a_price(
  panel: Panel,
  before: [Bool],
  after: [Bool],
  from: Int,
  to: Int,
  end: Int,
) {
  require has_gained(panel, before, after, from, to), from < to, 0 <= end
  require every at in from..to { not is_in(before, at) }
  decreases end

  spec opened = if from < end and not is_open(panel, before, from) { panel.window_cost } else { 0 }
  spec saved = if to < end and is_in(before, to) and is_open(panel, after, to) {
    panel.window_cost
  } else {
    0
  }

  claim cover_cost(panel, after, end)
    == cover_cost(panel, before, end) + max(min(end, to) - from, 0) + opened - saved

  if end > 0 { gain_has_a_price(panel, before, after, from, to, end - 1) }
}

proof fn gain_costs_at_most_a_window(
  panel: Panel,
  before: [Bool],
  after: [Bool],
  from: Int,
  to: Int,
  end: Int,
) {
  require has_gained(panel, before, after, from, to), 0 <= end
  decreases end
  claim cover_cost(panel, after, end)
    <= cover_cost(panel, before, end)
      + if from < end { min(end, to) - from + panel.window_cost } else { 0 }

  if end > 0 {
    gain_costs_at_most_a_window(panel, before, after, from, to, end - 1)
  }
}

spec fn cover_of(panel: Panel, windows: [Patch]) -> [Bool] {
  range_list(0, panel.size()).map(at => delivered(panel, windows, at) is not none)
}

proof fn windows_pay_for_cover(panel: Panel, windows: [Patch]) {
  require every patch in windows { patch.fits(panel) }
  decreases windows.size
  claim cover_cost(panel, cover_of(panel, windows), panel.size()) <= wire_cost(panel, windows)

  if windows.last() is some(last) {
    earlier = windows[..windows.size - 1]
    windows_pay_for_cover(panel, earlier)
    (from, to) = (last.start(panel), last.start(panel) + last.bytes.size)
    gain_costs_at_most_a_window(
      panel,
      cover_of(panel, earlier),
      cover_of(panel, windows),
      from,
      to,
      panel.size(),
    )
  } else {
    gap_costs_nothing(panel, cover_of(panel, windows), 0, panel.size())
  }
}

// The unchanged bytes between this one and the change before it in its row. If there's no such
// change within a window's cost, it's more than that.
pub spec fn Job.gap(self, at: Int) -> Int {
  opaque

  decreases max(at, 0)
  claim result >= 0

  if at <= 0 or @panel.start_of_row(at) == at { return @panel.window_cost + 1 }
  if @is_stale(at - 1) { 0 } else { @gap(at - 1) + 1 }
}

pub proof fn gap_follows_a_change(job: Job, at: Int) {
  require 0 <= at
  decreases at

  spec change = at - job.gap(at) - 1
  claim every passed in max(change + 1, job.panel.start_of_row(at))..at { not job.is_stale(passed) }
  claim job.gap(at) > job.panel.window_cost
    or change >= job.panel.start_of_row(at) and job.is_stale(change)

  if at > 0 { gap_follows_a_change(job, at - 1) }
}

// An unchanged byte is only covered in the middle of a window, and soon after a change.
pub spec fn Job.is_tight_at(self, cover: [Bool], at: Int) -> Bool {
  if is_in(cover, at) and not @is_stale(at) {
    @gap(at) < @panel.window_cost
      and is_open(@panel, cover, at)
      and is_in(cover, at + 1)
      and at + 1 < @panel.start_of_row(at) + @panel.width
  } else {
    true
  }
}

// The change before this byte is covered, and is near enough to share a window with it.
pub spec fn Job.is_in_reach(self, cover: [Bool], at: Int) -> Bool {
  @gap(at) <= @panel.window_cost and is_in(cover, at - @gap(at) - 1)
}

pub spec fn Job.is_neat_at(self, cover: [Bool], at: Int) -> Bool {
  opaque

  @is_tight_at(cover, at)
    and not (is_in(cover, at) and @is_in_reach(cover, at) and not is_open(@panel, cover, at))
}

// Going along the display, a neat cover is only ever dearer than another by part of a gap, which
// the other is about to pay a window for.
proof fn neat_cover_keeps_ahead(job: Job, neat: [Bool], other: [Bool], end: Int) {
  require 0 <= end, every at in 0..end { job.is_neat_at(neat, at) }
  require every at in 0..end {
    if job.is_stale(at) { is_in(neat, at) == is_in(other, at) }
  }

  decreases end

  spec panel = job.panel
  spec lead = cover_cost(panel, other, end) - cover_cost(panel, neat, end)
  claim if is_open(panel, neat, end) == is_open(panel, other, end) {
    lead >= 0
  } else if is_open(panel, neat, end) {
    lead >= -job.gap(end) and job.gap(end) <= panel.window_cost and is_in(neat, end)
  } else {
    lead >= if job.is_in_reach(neat, end) { job.gap(end) } else { panel.window_cost }
  }

  if end > 0 {
    neat_cover_keeps_ahead(job, neat, other, end - 1)
    unfold job.is_neat_at(neat, end - 1)
    unfold job.is_neat_at(neat, end - 2)
  }
}

pub proof fn neat_stream_is_cheapest(job: Job, cover: [Bool], stream: [u8]) {
  spec panel = job.panel

  require job.is_consistent(), cover.size == panel.size()
  require every at in 0..cover.size { job.is_neat_at(cover, at) }
  require every at in 0..cover.size {
    cover[at] == (delivered(panel, patches(stream), at) is not none)
  }

  require wire_cost(panel, patches(stream)) == cover_cost(panel, cover, cover.size)

  claim job.is_cheapest(stream)

  prove every others: List<Patch> {
    if job.sends_the_same(others, stream) {
      wire_cost(panel, patches(stream)) <= wire_cost(panel, others)
    }
  } by {
    windows_pay_for_cover(panel, others)
    neat_cover_keeps_ahead(job, cover, cover_of(panel, others), cover.size)
  }
}

pub proof fn allowed_stream_is_thrifty(job: Job, stream: [u8]) {
  require job.allows(stream)
  claim job.is_thrifty(stream)

  prove every others: List<Patch> {
    if job.sends_the_same(others, stream) {
      wire_cost(job.panel, patches(stream)) <= wire_cost(job.panel, others)
    }
  } by {
    allowed_stream_is_cheapest(job, stream, others)
  }
}
