// How a round starts, goes back to the top and stops.

part of one_pass

// The round starts at the first change from the cursor on, or else at the top.
spec fn Round.starts_from(self, cursor: Int) -> Bool {
  opaque

  @layout.is_shown(cursor)
    and if cursor <= @start {
      has_none(@layout.changed, cursor, @start)
    } else {
      @start == 0 and has_none(@layout.changed, cursor, @layout.size())
    }
}

// The round is ready for its next group, with this much of the allowance left.
spec fn Round.is_ready(self, now: Progress, budget: Int) -> Bool {
  opaque

  @has_reached(now) and @is_between_groups(now) and budget == @job.allowance - @spent(now)
}

// Looking for the next group from this place is the same as looking from where the round has got
// to.
spec fn Round.is_level(self, now: Progress, place: Int) -> Bool {
  has_none(@firsts, now.here, place) and has_none(@firsts, place, now.here)
}

// The places first..=last are the next group.
spec fn Round.is_due(self, now: Progress, first: Int, last: Int) -> Bool {
  opaque

  is_next(@firsts, now.here, first) and is_next(@lasts, first, last)
}

// A group ends in its own row, so a search for its end stays within the grid.
proof fn group_ends(round: Round, first: Int) {
  require round.is_sound(), round.layout.is_changed(first)

  spec row_end = round.layout.row_start(round.layout.row(first) + 1)
  claim not has_none(round.lasts, first, row_end)
  claim row_end <= min(first + 256, round.layout.size())

  if has_none(round.lasts, first, row_end) {
    grid.within_group(round.layout, first, row_end, round.layout.reach())
  }
}

proof fn all_groups_end(round: Round) {
  require round.is_sound()
  claim every_group_ends(round.firsts, round.lasts)

  prove every first in 0..round.firsts.size * 64 {
    if has_place(round.firsts, first) {
      not has_none(round.lasts, first, min(first + 256, round.firsts.size * 64))
    }
  } by {
    group_ends(round, first)
  }
}

proof fn group_is_window(round: Round, now: Progress, first: Int, last: Int) {
  require round.has_reached(now), round.is_due(now, first, last)
  claim round.is_window(first, last) and not round.is_joined(last + 1)
  claim is_next(round.firsts, now.here, first)

  group_ends(round, first)
}

// All that `write_window` needs, to write the places first..=last after the stream so far.
spec fn Round.can_write(self, now: Progress, first: Int, last: Int) -> Bool {
  patch = @patch(first, last)
  start = @layout.position(first)
  count = last + 1 - first
  @layout.is_shown(first)
    and 0 <= start < start + count <= @job.wanted.size
    and patch.row == @layout.row(first)
    and patch.column == @layout.column(first)
    and patch.column + count <= 256
    and patch.bytes == @job.wanted[start..start + count]
    and now.stream.size + header_size + count <= longest_stream(@job.panel)
}

proof fn window_can_be_written(round: Round, now: Progress, first: Int, last: Int) {
  require round.may_send(now, first, last)
  claim round.can_write(now, first, last)

  layout = round.layout
  window_has_patch(round, first, last)
  window_is_on_track(round, now, first, last)
  grid.track_is_in_order(layout, min(last, round.start), max(last, round.start), header_size)
}

proof fn group_is_sent(round: Round, now: Progress, budget: Int, first: Int, last: Int) {
  require round.is_ready(now, budget + round.job.panel.window_cost), round.is_due(now, first, last)
  require last - first < budget
  claim round.can_write(now, first, last) and has_none(round.firsts, first + 1, last + 1)
  claim round.is_ready(round.after(now, first, last), budget - (last + 1 - first))

  group_is_window(round, now, first, last)
  window_can_be_written(round, now, first, last)
  window_is_sent(round, now, first, last)
  prove has_none(round.firsts, first + 1, last + 1) by { window_is_in_group(round, first, last) }
}

// A group that the budget can't pay for shows that everything together doesn't fit.
proof fn group_is_too_dear(round: Round, now: Progress, budget: Int, first: Int, last: Int) {
  require round.is_ready(now, budget + round.job.panel.window_cost), round.is_due(now, first, last)
  require last - first >= budget
  claim round.layout.cost() > round.job.allowance

  group_is_window(round, now, first, last)
  gap_is_empty(round, now, first)
  window_is_in_group(round, first, last)
  grid.next_place_joins(round.layout, 0, round.layout.reach())
}

proof fn place_is_on_track(layout: Grid, place: Int) {
  require layout.is_shown(place)
  claim on_track(layout.panel, layout.position(place))
    == layout.on_track(place, layout.panel.window_cost)
}

proof fn round_stops(round: Round, now: Progress, cursor: Int, next: Int) {
  spec toll = round.job.panel.window_cost

  require round.has_reached(now),
    round.starts_from(cursor),
    is_next(round.layout.changed, now.here, next)
  require not now.has_wrapped or next < round.start
  require round.job.allowance - toll <= round.spent(now)
  require round.job.allowance - toll
    <= round.spent(now) + round.layout.on_track(next, toll) - round.frontier(now, toll)

  claim stops_at(round.layout, round.job, now.stream, cursor, next)

  layout = round.layout
  (from, to) = (layout.position(cursor), layout.position(next))
  unfold round.has_reached(now)
  unfold round.starts_from(cursor)
  change_is_shown(round, next)
  grid.positions_are_in_order(layout, next, cursor)
  prove every at in 0..round.job.wanted.size {
    round.job.is_right_at(now.stream, at, is_passed(at, from, to))
  } by {
    place = layout.place(at)
    prove layout.is_changed(place) == round.job.is_stale(at)

    prove round.job.is_right_at(now.stream, at, round.has_passed(now, place))
  }

  prove round.job.may_stop(now.stream, from, to) by {
    grid.track_is_in_order(layout, cursor, max(cursor, round.start), toll)
    place_is_on_track(layout, cursor)
  }
}

proof fn group_waits(round: Round, now: Progress, budget: Int, first: Int, last: Int, cursor: Int) {
  require round.is_ready(now, budget + round.job.panel.window_cost), round.is_due(now, first, last)
  require budget <= 0, round.layout.cost() <= round.job.allowance or round.starts_from(cursor)
  claim stops_at(round.layout, round.job, now.stream, cursor, first)

  group_is_too_dear(round, now, budget, first, last)
  gap_is_empty(round, now, first)
  next_change_is_beyond(round, now, first, round.job.panel.window_cost)
  round_stops(round, now, cursor, first)
}

proof fn group_has_changes(round: Round, now: Progress, budget: Int, first: Int, last: Int) {
  require round.is_ready(now, budget), round.is_due(now, first, last)
  claim round.layout.is_changed(first) and round.layout.is_changed(last)

  group_is_window(round, now, first, last)
}

// A group is sent as far as `cut`, which is the last change that the budget reaches.
proof fn group_is_cut(
  round: Round,
  now: Progress,
  budget: Int,
  first: Int,
  last: Int,
  cut: Int,
  cursor: Int,
) {
  require round.is_ready(now, budget + round.job.panel.window_cost), round.is_due(now, first, last)
  require round.layout.cost() <= round.job.allowance or round.starts_from(cursor)
  require first <= cut < first + budget <= last
  require round.layout.is_changed(cut), has_none(round.layout.changed, cut + 1, first + budget)

  spec next = cut + 1 + round.layout.ahead(cut + 1)
  spec done = round.after(now, first, cut)
  claim round.can_write(now, first, cut) and is_next(round.layout.changed, first + budget, next)
  claim stops_at(round.layout, round.job, done.stream, cursor, next)

  layout = round.layout

  group_is_window(round, now, first, last)
  group_is_too_dear(round, now, budget, first, last)
  window_can_be_written(round, now, first, cut)
  window_is_sent(round, now, first, cut)
  window_is_in_group(round, first, last)
  grid.joined_place_is_bridged(layout, cut + 1, layout.reach())
  prove layout.behind(cut + 1) == 1
  if now.has_wrapped { round_falls_short(round, done) }

  round_stops(round, done, cursor, next)
}

// The round has got to the bottom of the display.
proof fn round_ends_or_wraps(round: Round, now: Progress, budget: Int) {
  require round.is_ready(now, budget), has_none(round.firsts, now.here, round.layout.size())

  spec next = Progress { ..now, here: 0, has_wrapped: true }
  claim if round.layout.cost() <= round.job.allowance {
    sends_all(round.job, now.stream)
  } else {
    not now.has_wrapped and round.is_ready(next, budget)
  }

  layout = round.layout
  toll = layout.panel.window_cost
  unfold round.has_reached(now)
  gap_is_empty(round, now, layout.size())
  prove not now.has_wrapped
  prove every at in 0..round.job.wanted.size {
    round.job.is_right_at(now.stream, at, layout.place(at) >= round.start)
  }

  unfold round.has_good_windows(now)
  if layout.cost() > round.job.allowance {
    latest = if round.is_fresh(now) { now.here } else { now.here - 1 }
    change_is_shown(round, latest)
    grid.track_is_in_order(layout, round.start, latest, toll)
    prove round.is_paid(next) and round.is_on_track(next)
    prove round.has_served(next)
    prove round.has_good_windows(next)
  }
}
