// Why a plan's stream has just its windows, costs what the plan says, and keeps the rules.

part of plan

// The bytes start..end are in one window, which ends there.
spec fn Draft.is_run(self, start: Int, end: Int) -> Bool {
  start < end <= @row_end(start)
    and (end == @row_end(start) or not @has(end))
    and every at in start..end { @has(at) }
}

spec fn Draft.is_delivered_to(self, end: Int, stream: [u8]) -> Bool {
  every at in 0..@marks.size {
    delivered(@job.panel, patches(stream), at)
      == if at < end and @has(at) { @job.wanted.get(at) } else { none }
  }
}

// The most bytes that a stream can have before a window that starts here.
spec fn room_before(panel: Panel, at: Int) -> Int {
  opaque

  2 * (at + at / panel.width)
}

// A stream has the windows before `end`, which isn't in the middle of one.
spec fn Draft.is_written_to(self, end: Int, stream: [u8]) -> Bool {
  opaque

  panel = @job.panel
  is_valid(panel, stream)
    and stream.size <= wire_cost(panel, patches(stream)) == cover_cost(panel, @cover(), end)
    and stream.size <= room_before(panel, end) + (if is_open(panel, @cover(), end) { 2 } else { 0 })
    and not (is_open(panel, @cover(), end) and @has(end))
    and @is_delivered_to(end, stream)
    and every patch in patches(stream) { @job.is_tight(patch) }
}

proof fn room_grows(panel: Panel, from: Int, to: Int) {
  require 0 <= from <= to

  spec new_row = if to >= panel.start_of_row(from) + panel.width { 2 } else { 0 }
  claim room_before(panel, from) + 2 * (to - from) + new_row <= room_before(panel, to)
}

proof fn writing_starts(draft: Draft, stream: [u8]) {
  require stream.size == 0
  claim draft.is_written_to(0, stream)
}

proof fn run_is_tight(draft: Draft, start: Int, end: Int, patch: Patch) {
  spec job = draft.job

  require draft.is_sound(),
    0 <= start,
    draft.is_run(start, end),
    not is_open(job.panel, draft.cover(), start)
  require patch.start(job.panel) == start, patch.bytes.size == end - start

  claim job.is_tight(patch)

  prove draft.is_tight()
  prove draft.is_tight_at(start) and draft.is_tight_at(end - 1)
  prove every at in start..end {
    job.has_stale(max(at - job.panel.window_cost, start), at + 1)
  } by {
    rules.gap_follows_a_change(job, at)
  }
}

proof fn window_is_written(
  draft: Draft,
  stream: [u8],
  written: Int,
  start: Int,
  end: Int,
  patch: Patch,
) {
  spec panel = draft.job.panel

  require draft.is_sound(), draft.is_written_to(written, stream), draft.is_run(start, end)
  require 0 <= written <= start,
    end <= draft.marks.size,
    every at in written..start { not draft.has(at) }
  require patch.row == start / panel.width, patch.column == start % panel.width
  require patch.bytes == draft.job.wanted[start..end]

  spec longer = stream + patch.encoded()
  claim draft.is_written_to(end, longer) and patch.fits(panel)
  claim longer.size <= longest_stream(panel)

  prove patch.start(panel) == start and patch.fits(panel) by { unfold panel.start_of_row(start) }
  unfold draft.is_written_to(written, stream)
  prove draft.has(start) and draft.has(end - 1) and not is_open(panel, draft.cover(), start)
  meaning.patch_is_appended(stream, patch)
  run_is_tight(draft, start, end, patch)
  rules.gap_costs_nothing(panel, draft.cover(), written, start)
  rules.run_costs_a_window(panel, draft.cover(), start, end)
  room_grows(panel, written, start)
  room_grows(panel, start, end)
  room_grows(panel, start, panel.size())
  prove room_before(panel, panel.size()) == longest_stream(panel)
  prove draft.is_delivered_to(end, longer)
  unfold draft.is_written_to(end, longer)
}

// A window that had any of these bytes would have to run on through the last one.
proof fn unchanged_tail_is_left_out(draft: Draft, from: Int, to: Int) {
  require draft.is_tight(), 0 <= from <= to <= draft.marks.size, not draft.has(to - 1)
  require every at in from..to { not draft.job.is_stale(at) }
  decreases to - from
  claim every at in from..to { not draft.has(at) }

  if from + 1 < to { unchanged_tail_is_left_out(draft, from + 1, to) }
}

proof fn sound_draft_is_neat(draft: Draft, at: Int) {
  require draft.is_sound(), 0 <= at < draft.marks.size
  claim draft.job.is_neat_at(draft.cover(), at)

  (job, cover) = (draft.job, draft.cover())
  prove draft.is_tight() and draft.is_joined() and draft.is_marked()
  prove draft.is_tight_at(at)
  if is_in(cover, at) and job.is_in_reach(cover, at) and not is_open(job.panel, cover, at) {
    from = at - job.gap(at)
    rules.gap_follows_a_change(job, at)
    unchanged_tail_is_left_out(draft, from, at)
  }
}

proof fn writing_ends(plan: Plan, end: Int, stream: [u8]) {
  spec draft = plan.draft()

  require plan.is_ready(), draft.is_written_to(end, stream), 0 <= end <= plan.marks.size
  require every at in end..plan.marks.size { not draft.has(at) }

  claim plan.is_written(stream)
    and plan.job.is_thrifty(stream)
    and stream.size <= plan.job.allowance

  unfold plan.is_ready()
  rules.gap_costs_nothing(plan.panel, draft.cover(), end, plan.marks.size)
  prove every at in 0..plan.marks.size { plan.job.is_neat_at(draft.cover(), at) } by {
    sound_draft_is_neat(draft, at)
  }

  rules.neat_stream_is_cheapest(plan.job, draft.cover(), stream)
}

pub proof fn written_areas_are_whole(plan: Plan, stream: [u8]) {
  spec job = plan.job

  require plan.is_ready(), plan.is_written(stream)

  claim job.keeps_areas_whole(stream)
}

pub proof fn written_rests_are_kept(plan: Plan, stream: [u8]) {
  spec job = plan.job

  require plan.is_ready(), plan.is_written(stream)

  claim job.keeps_rests(stream)
}

pub proof fn written_area_is_finished(plan: Plan, stream: [u8], zone: Int) {
  spec job = plan.job

  require plan.is_ready(), plan.is_written(stream)

  claim job.finishes(stream, zone) == (job.is_due(zone) and not plan.waits_in(zone))

  written_rests_are_kept(plan, stream)
}
