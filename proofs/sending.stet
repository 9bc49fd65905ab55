// Why sending the next window keeps what proofs/round.stet says of a round.

part of one_pass

// The places first..=last are the next window, and the allowance can pay for them.
spec fn Round.may_send(self, now: Progress, first: Int, last: Int) -> Bool {
  @has_reached(now)
    and @is_between_groups(now)
    and is_next(@firsts, now.here, first)
    and @is_window(first, last)
    and @spent(now) + @job.panel.window_cost + last + 1 - first <= @job.allowance
}

// Nothing needs sending before the next group's start.
proof fn gap_is_empty(round: Round, now: Progress, to: Int) {
  require round.has_reached(now), round.is_between_groups(now)
  require now.here <= to, has_none(round.firsts, now.here, to)
  claim has_none(round.layout.changed, now.here, to)
  claim round.cost_before(to) == round.cost_before(now.here)
  claim if round.is_joined(to) { to == round.start and now.here == to and not now.has_wrapped }
  claim if round.is_joined(now.here) { to == now.here }
  claim if now.has_wrapped { to < round.start }

  if not round.is_joined(now.here) {
    grid.between_groups(round.layout, now.here, to, round.layout.reach())
  }
}

// The next change is beyond the last window's toll.
proof fn next_change_is_beyond(round: Round, now: Progress, next: Int, toll: Int) {
  require round.has_reached(now), round.is_between_groups(now)
  require now.here <= next, round.layout.is_changed(next), 0 <= toll <= round.job.panel.window_cost
  claim round.frontier(now, toll) <= round.layout.on_track(next, toll)

  layout = round.layout
  if round.is_fresh(now) {
    grid.track_is_in_order(layout, now.here, next, toll)
  } else {
    change_is_shown(round, now.here - 1)
    if layout.row(now.here - 1) == layout.row(next) and next - now.here < layout.reach() {
      grid.close_changes_are_joined(layout, now.here - 1, next, layout.reach())
    }
  }
}

proof fn window_is_added(round: Round, now: Progress, first: Int, last: Int) {
  require round.has_reached(now), round.is_window(first, last)

  spec next = round.after(now, first, last)
  claim is_whole(next.stream)
    and patches(next.stream) == patches(now.stream) + [round.patch(first, last)]
  claim round.spent(next) == round.spent(now) + round.job.panel.window_cost + last + 1 - first
  claim next.stream.size == now.stream.size + header_size + last + 1 - first

  window_has_patch(round, first, last)
  meaning.patch_is_appended(now.stream, round.patch(first, last))
}

proof fn window_is_paid(round: Round, now: Progress, first: Int, last: Int) {
  require round.may_send(now, first, last)
  claim round.is_paid(round.after(now, first, last))

  unfold round.has_reached(now)
  gap_is_empty(round, now, first)
  window_is_in_group(round, first, last)
  window_is_added(round, now, first, last)
  unfold round.layout.cost_before(first + 1, round.layout.reach())
}

// Everything together costs more than the allowance, so a round ends well short of its start.
proof fn round_falls_short(round: Round, now: Progress) {
  require round.is_sound(), round.is_paid(now), now.has_wrapped, round.start > 0

  spec last = now.here - 1
  spec toll = round.job.panel.window_cost

  require round.layout.is_changed(last)

  claim now.here < round.start
  claim round.layout.row(last) < round.layout.row(round.start) or round.start - last > toll + 1

  layout = round.layout

  if layout.row(last) == layout.row(round.start) and round.start - last <= layout.reach() {
    grid.close_changes_are_joined(layout, last, round.start, layout.reach())
    grid.within_group(layout, last, round.start - 1, layout.reach())
  }
}

proof fn window_is_on_track(round: Round, now: Progress, first: Int, last: Int) {
  require round.may_send(now, first, last)
  claim round.is_on_track(round.after(now, first, last))

  layout = round.layout
  toll = round.job.panel.window_cost
  unfold round.has_reached(now)
  window_is_in_group(round, first, last)
  window_is_added(round, now, first, last)
  next_change_is_beyond(round, now, first, toll)
  next_change_is_beyond(round, now, first, header_size)
  grid.track_is_in_order(layout, first, last, toll)
  grid.track_is_in_order(layout, first, last, header_size)
  if now.has_wrapped {
    window_is_paid(round, now, first, last)
    round_falls_short(round, round.after(now, first, last))
    grid.track_is_in_order(layout, last, round.start, toll)
  }
}

proof fn window_is_served(round: Round, now: Progress, first: Int, last: Int) {
  require round.may_send(now, first, last)

  spec next = round.after(now, first, last)
  claim round.has_served(next)

  layout = round.layout
  unfold round.has_reached(now)
  gap_is_empty(round, now, first)
  window_has_patch(round, first, last)
  window_is_added(round, now, first, last)
  change_is_shown(round, last)
  prove every at in 0..round.job.wanted.size {
    round.job.is_right_at(next.stream, at, round.has_passed(next, layout.place(at)))
  } by {
    place = layout.place(at)
    grid.positions_are_in_order(layout, place, first)
    prove layout.is_changed(place) == round.job.is_stale(at)

    prove round.job.is_right_at(now.stream, at, round.has_passed(now, place))
  }
}

proof fn window_is_good(round: Round, now: Progress, first: Int, last: Int) {
  require round.may_send(now, first, last)

  spec next = round.after(now, first, last)
  claim round.has_good_windows(next)

  layout = round.layout
  toll = layout.panel.window_cost
  patch = round.patch(first, last)
  window_is_in_group(round, first, last)
  window_has_patch(round, first, last)
  window_is_added(round, now, first, last)
  window_is_tight(round, first, last)
  window_is_on_track(round, now, first, last)
  next_change_is_beyond(round, now, first, toll)

  prove track_end(layout.panel, patch) == round.frontier(next, toll)

  later_window_is_good(round, now, next, patch)
}

proof fn later_window_is_good(round: Round, now: Progress, next: Progress, patch: Patch) {
  spec panel = round.job.panel
  spec origin = round.layout.on_track(round.start, panel.window_cost)

  require round.has_good_windows(now), next.has_wrapped == now.has_wrapped
  require is_whole(next.stream), patches(next.stream) == patches(now.stream) + [patch]
  require patch.fits(panel), round.job.is_tight(patch), round.spent(next) <= round.job.allowance
  require round.frontier(now, panel.window_cost) <= track_start(panel, patch)
  require round.frontier(next, panel.window_cost) == track_end(panel, patch)
  require if now.has_wrapped {
    track_end(panel, patch) <= origin
  } else {
    origin <= track_start(panel, patch)
  }

  claim round.has_good_windows(next)

  unfold round.has_good_windows(now)
  prove are_apart(panel, patches(next.stream))
}

proof fn window_is_sent(round: Round, now: Progress, first: Int, last: Int) {
  require round.may_send(now, first, last)

  spec next = round.after(now, first, last)
  claim round.has_reached(next)
  claim round.spent(next) == round.spent(now) + round.job.panel.window_cost + last + 1 - first

  window_is_added(round, now, first, last)
  window_is_paid(round, now, first, last)
  window_is_on_track(round, now, first, last)
  window_is_served(round, now, first, last)
  window_is_good(round, now, first, last)
}
