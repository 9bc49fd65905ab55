// What's true of a plan at each step, and why adding a change keeps it so.

part of plan

// A plan, as these proofs see it.
spec data Draft { job: Job, marks: List<u8>, cost: Int }

spec fn Plan.draft(self) -> Draft { Draft { job: @job, marks: @marks, cost: @cost } }
spec fn Plan.mark(self, at: Int) -> u8 { @marks.get(at) else unchanged }
spec fn Draft.mark(self, at: Int) -> u8 { @marks.get(at) else unchanged }
spec fn Draft.has(self, at: Int) -> Bool { @mark(at) == in_window }

spec fn Draft.may_carry(self, at: Int) -> Bool {
  not @has(at) and not @job.is_all_or_none(@mark(at))
}

spec fn Draft.row_start(self, at: Int) -> Int { @job.panel.start_of_row(at) }
spec fn Draft.row_end(self, at: Int) -> Int { @row_start(at) + @job.panel.width }

spec fn Draft.cover(self) -> [Bool] {
  opaque

  claim result.size == @marks.size and every at in 0..result.size { result[at] == @has(at) }

  @marks.map(mark => mark == in_window)
}

spec fn first_mark(job: Job, at: Int) -> Int {
  if job.is_stale(at) { job.areas.zone(at) } else { Int(unchanged) }
}

spec fn Draft.is_marked(self) -> Bool {
  @job.is_consistent()
    and @marks.size == @job.wanted.size
    and every at in 0..@marks.size { @has(at) or @mark(at) == first_mark(@job, at) }
}

spec fn Draft.is_tight(self) -> Bool {
  opaque

  every at in 0..@marks.size { @is_tight_at(at) }
}

spec fn Draft.is_tight_at(self, at: Int) -> Bool {
  opaque

  @job.is_tight_at(@cover(), at)
}

// The bytes from..to lie between two windows, and could be resent for no more than a window costs.
spec fn Draft.could_join(self, from: Int, to: Int) -> Bool {
  opaque

  @row_start(to) < from < to <= from + @job.panel.window_cost
    and @has(from - 1)
    and @has(to)
    and every at in from..to { @may_carry(at) }
}

spec fn Draft.is_joined(self) -> Bool {
  opaque

  every to in 0..@marks.size {
    every from in 0..to { not @could_join(from, to) }
  }
}

spec fn Draft.is_sound(self) -> Bool {
  opaque

  claim if result { @job.is_consistent() and @marks.size == @job.wanted.size }

  @is_marked()
    and @is_tight()
    and @is_joined()
    and @cost == cover_cost(@job.panel, @cover(), @marks.size)
}

spec fn Plan.has_job(self) -> Bool {
  @job.is_consistent()
    and @job.panel == @panel
    and @job.allowance == @allowance
    and @job.rests == @rests
}

spec fn Plan.is_fresh(self) -> Bool {
  @has_job() and @cost == 0 and every at in 0..@marks.size { @mark(at) == first_mark(@job, at) }
}

spec fn Plan.is_measured(self) -> Bool {
  every zone in 0..max_areas { @all_or_none[zone] == @job.is_all_or_none(zone) }
}

spec fn Plan.is_sound(self) -> Bool { @has_job() and @is_measured() and @draft().is_sound() }

spec fn Plan.is_unsplit(self, zone: Int) -> Bool {
  opaque

  not @job.is_all_or_none(zone)
    or not @job.rests.is_resting(zone) and (every at in 0..@marks.size { @mark(at) != zone })
    or every at in 0..@marks.size {
      if @job.is_change_of(zone, at) { @mark(at) != in_window }
    }
}

// Windows have only grown, and not into a resting area's changes, nor those of one that goes whole
// unless it's one of from..to.
spec fn Plan.has_grown(self, earlier: Plan, from: Int, to: Int) -> Bool {
  @panel == earlier.panel and identical(@job, earlier.job) and every at in 0..@marks.size {
    @mark(at) == earlier.mark(at)
      or @mark(at) == in_window
        and not @job.rests.is_resting(earlier.mark(at))
        and (from <= earlier.mark(at) < to or not @job.is_all_or_none(earlier.mark(at)))
  }
}

proof fn next_change_is_priced(job: Job, zone: Int, from: Int, at: Int) {
  require job.is_consistent(), zone != ordinary, 0 <= from <= at, job.is_change_of(zone, at)
  require from == 0 or job.is_change_of(zone, from - 1)
  require every passed in from..at { not job.is_change_of(zone, passed) }

  spec alone = job.panel.window_cost + 1
  claim job.need(zone, 0, at + 1)
    == job.need(zone, 0, from)
      + if from <= job.panel.start_of_row(at) { alone } else { min(at + 1 - from, alone) }
  claim job.need(zone, 0, at + 1) <= job.need(zone, 0, job.wanted.size)

  rules.need_grows(job, zone, 0, from, at)
  rules.low_price_is_a_distance(job, zone, 0, at)
  if from > job.panel.start_of_row(at) {
    area_is_solid(job.areas, from - 1, at)
    rules.price_is_within_distance(job, zone, from - 1, at)
  }
}

proof fn fresh_plan_is_ready(plan: Plan) {
  require plan.is_fresh(), plan.is_measured()
  claim plan.is_ready()

  draft = plan.draft()
  prove every at in 0..plan.marks.size { not draft.has(at) }

  rules.gap_costs_nothing(plan.panel, draft.cover(), 0, plan.marks.size)
  prove draft.is_tight()
}

proof fn marks_show_waiting(plan: Plan, zone: Zone) {
  require plan.is_sound() or plan.is_ready()
  claim every at in 0..plan.marks.size {
    (plan.mark(at) == zone and not plan.job.rests.is_resting(zone))
      == (plan.is_waiting(at) and plan.job.areas.zone(at) == zone)
  }
}

proof fn grown_plan_is_ready(before: Plan, after: Plan, from: Int, to: Int) {
  require before.is_ready(),
    after.is_sound(),
    after.has_grown(before, from, to),
    after.cost <= after.allowance
  require every at in 0..after.marks.size {
    not (from <= after.mark(at) < to and after.job.is_all_or_none(after.mark(at)))
      or after.job.rests.is_resting(after.mark(at))
  }

  claim after.is_ready() and after.extends(before)

  prove every zone in 0..max_areas { after.is_unsplit(zone) } by { prove before.is_unsplit(zone) }
}

// The bytes after `at` and before `end` could be resent.
spec fn Draft.is_gap_after(self, at: Int, end: Int) -> Bool {
  at < end <= min(at + 1 + @job.panel.window_cost, @row_end(at))
    and every passed in at + 1..end { @may_carry(passed) }
}

spec fn Draft.is_gap_end(self, at: Int, end: Int) -> Bool {
  @is_gap_after(at, end)
    and (end == min(at + 1 + @job.panel.window_cost, @row_end(at)) or not @may_carry(end))
}

spec fn Draft.is_gap_start(self, at: Int, start: Int) -> Bool {
  furthest = max(at - @job.panel.window_cost, @row_start(at))
  furthest <= start <= at
    and (start == furthest or not @may_carry(start - 1))
    and every passed in start..at { @may_carry(passed) }
}

spec fn Draft.is_addition(self, at: Int, start: Int, end: Int, addition: Addition) -> Bool {
  joins_left = start > @row_start(at) and @has(start - 1)
  joins_right = end < @row_end(at) and @has(end)
  toll = @job.panel.window_cost
  addition.from == (if joins_left { start } else { at })
    and addition.to == (if joins_right { end } else { at + 1 })
    and addition.price
      == addition.to
        - addition.from
        + (if joins_left { 0 } else { toll })
        - (if joins_right { toll } else { 0 })
}

// An addition is for the waiting change at `at`, which has the gaps start..at and at + 1..end.
spec fn Draft.may_add(self, at: Int, start: Int, end: Int, addition: Addition) -> Bool {
  @is_sound()
    and @job.is_stale(at)
    and not @has(at)
    and @is_gap_start(at, start)
    and @is_gap_end(at, end)
    and @is_addition(at, start, end, addition)
}

spec fn Draft.has_added(self, before: Draft, addition: Addition) -> Bool {
  identical(@job, before.job)
    and @cost == before.cost + addition.price
    and @marks.size == before.marks.size
    and every at in 0..@marks.size {
      @mark(at) == if addition.from <= at < addition.to { in_window } else { before.mark(at) }
    }
}

// A change costs no more than it would if only its own zone's changes were being sent.
proof fn addition_is_cheap(
  draft: Draft,
  zone: Zone,
  from: Int,
  next: Int,
  at: Int,
  start: Int,
  end: Int,
  addition: Addition,
) {
  spec job = draft.job

  require draft.is_sound(), 0 <= from <= next <= at, draft.mark(at) == zone
  require every passed in from..at { draft.mark(passed) != zone }
  require draft.is_gap_start(at, start),
    draft.is_gap_end(at, end),
    draft.is_addition(at, start, end, addition)

  claim job.is_stale(at) and addition.price <= job.price(zone, from, at)
  claim job.is_all_or_none(zone) or addition.price > 0
  claim job.need(zone, from, next) <= job.need(zone, from, at)
  claim job.need(zone, from, at + 1) == job.need(zone, from, at) + job.price(zone, from, at)

  prove end >= draft.marks.size or not draft.could_join(start, end)
  rules.low_price_is_a_distance(job, zone, from, at)
}

proof fn addition_has_its_price(draft: Draft, at: Int, start: Int, end: Int, addition: Addition) {
  require draft.may_add(at, start, end, addition)
  claim draft.cost + addition.price
    == cover_cost(draft.job.panel, draft.cover_with(addition), draft.marks.size)

  rules.gain_has_a_price(
    draft.job.panel,
    draft.cover(),
    draft.cover_with(addition),
    addition.from,
    addition.to,
    draft.marks.size,
  )
}

spec fn Draft.cover_with(self, addition: Addition) -> [Bool] {
  range_list(0, @marks.size).map(at => @has(at) or addition.from <= at < addition.to)
}

proof fn addition_is_tight(
  before: Draft,
  after: Draft,
  at: Int,
  start: Int,
  end: Int,
  addition: Addition,
) {
  require before.may_add(at, start, end, addition), after.has_added(before, addition)
  claim after.is_tight()

  prove before.is_tight()
  prove addition.from == at or before.job.is_stale(start - 1) by {
    prove start == 0 or before.is_tight_at(start - 1)
    unfold before.is_tight_at(start - 1)
  }

  prove every other in 0..after.marks.size { after.is_tight_at(other) } by {
    rules.gap_follows_a_change(before.job, other)
  }
}

proof fn addition_is_joined(
  before: Draft,
  after: Draft,
  at: Int,
  start: Int,
  end: Int,
  addition: Addition,
) {
  require before.may_add(at, start, end, addition), after.has_added(before, addition)
  claim after.is_joined()

  prove every to in 0..after.marks.size {
    every from in 0..to { not after.could_join(from, to) }
  } by {
    prove not before.could_join(from, to)
  }
}

proof fn addition_is_sound(
  before: Draft,
  after: Draft,
  at: Int,
  start: Int,
  end: Int,
  addition: Addition,
) {
  require before.may_add(at, start, end, addition), after.has_added(before, addition)
  claim after.is_sound()

  addition_has_its_price(before, at, start, end, addition)
  addition_is_tight(before, after, at, start, end, addition)
  addition_is_joined(before, after, at, start, end, addition)
  prove after.cover() == before.cover_with(addition)
}
