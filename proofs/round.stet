// What's true partway through a tick's round of the display, and why each window keeps it so.

part of one_pass

// What stays the same during a round. It begins at `start`, which may be inside a group.
spec data Round { job: Job, layout: Grid, firsts: List<u64>, lasts: List<u64>, start: Int }

// Every change from the start up to `here` has been sent, after going back to the top if need be.
spec data Progress { here: Int, has_wrapped: Bool, stream: List<u8> }

spec fn Round.is_sound(self) -> Bool {
  @layout.panel == @job.panel
    and @layout.fits_panel()
    and @job.wanted.size == @job.panel.size()
    and @job.allowance >= 0
    and shows_job(@layout, @job)
    and @has_ends()
    and (@start == 0 or @layout.is_changed(@start) and @layout.cost() > @job.allowance)
}

spec fn Round.has_ends(self) -> Bool {
  opaque

  @layout.has_lasts(@lasts, @layout.reach())
    and @firsts.size == @layout.changed.size
    and every place in 0..@layout.size() {
      has_place(@firsts, place)
        == (@layout.is_changed(place) and (place == @start or not @is_joined(place)))
    }
}

spec fn Round.is_joined(self, place: Int) -> Bool { @layout.is_joined(place, @layout.reach()) }
spec fn Round.cost_before(self, place: Int) -> Int { @layout.cost_before(place, @layout.reach()) }
spec fn Round.spent(self, now: Progress) -> Int { wire_cost(@job.panel, patches(now.stream)) }

// Whether nothing has been sent since the start, or since going back to the top.
spec fn Round.is_fresh(self, now: Progress) -> Bool {
  now.here == if now.has_wrapped { 0 } else { @start }
}

// How far the windows reach along a track that has this toll for each of them.
spec fn Round.frontier(self, now: Progress, toll: Int) -> Int {
  if @is_fresh(now) {
    @layout.on_track(now.here, toll)
  } else {
    @layout.on_track(now.here - 1, toll) + 1 + toll
  }
}

spec fn Round.traveled(self, now: Progress, toll: Int) -> Int {
  @frontier(now, toll)
    - @layout.on_track(@start, toll)
    + if now.has_wrapped { @layout.track_length(toll) } else { 0 }
}

// What's been spent is what the groups cost so far, and a window more if the start splits one.
spec fn Round.is_paid(self, now: Progress) -> Bool {
  is_split = @is_joined(@start) and (now.has_wrapped or now.here > @start)
  @spent(now) <= @job.allowance
    and @spent(now)
      == @cost_before(now.here)
        - @cost_before(@start)
        + (if now.has_wrapped { @layout.cost() } else { 0 })
        + (if is_split { @job.panel.window_cost } else { 0 })
}

spec fn Round.is_on_track(self, now: Progress) -> Bool {
  toll = @job.panel.window_cost
  0 <= now.here <= @layout.size()
    and (@is_fresh(now) or @layout.is_changed(now.here - 1))
    and now.stream.size <= @spent(now) <= @traveled(now, toll)
    and now.stream.size <= @traveled(now, header_size)
    and if now.has_wrapped {
      now.here < @start and @frontier(now, toll) <= @layout.on_track(@start, toll)
    } else {
      now.here >= @start
    }
}

spec fn Round.has_passed(self, now: Progress, place: Int) -> Bool {
  if now.has_wrapped { @start <= place or place < now.here } else { @start <= place < now.here }
}

spec fn Round.has_served(self, now: Progress) -> Bool {
  opaque

  every at in 0..@job.wanted.size {
    @job.is_right_at(now.stream, at, @has_passed(now, @layout.place(at)))
  }
}

// A window is on the part of the track that has been traveled.
spec fn Round.is_behind(self, now: Progress, patch: Patch) -> Bool {
  toll = @job.panel.window_cost
  is_late_enough = track_start(@job.panel, patch) >= @layout.on_track(@start, toll)
  is_early_enough = track_end(@job.panel, patch) <= @frontier(now, toll)
  if now.has_wrapped {
    is_late_enough or is_early_enough
  } else {
    is_late_enough and is_early_enough
  }
}

spec fn Round.has_good_windows(self, now: Progress) -> Bool {
  opaque

  @job.allows(now.stream) and every patch in patches(now.stream) { @is_behind(now, patch) }
}

spec fn Round.has_reached(self, now: Progress) -> Bool {
  opaque

  @is_sound()
    and @is_paid(now)
    and @is_on_track(now)
    and @has_served(now)
    and @has_good_windows(now)
}

// The round isn't in the middle of a group.
spec fn Round.is_between_groups(self, now: Progress) -> Bool {
  @is_fresh(now) or not @is_joined(now.here)
}

// The window for the places first..=last.
spec fn Round.patch(self, first: Int, last: Int) -> Patch {
  opaque

  from = @layout.position(first).clamp(0, @job.wanted.size)
  to = (from + last + 1 - first).clamp(from, @job.wanted.size)
  Patch {
    row: u8.wrap(@layout.row(first)),
    column: u8.wrap(@layout.column(first)),
    bytes: @job.wanted[from..to],
  }
}

spec fn Round.after(self, now: Progress, first: Int, last: Int) -> Progress {
  Progress { ..now, here: last + 1, stream: now.stream + @patch(first, last).encoded() }
}

// The places first..=last are all of a group, or begin it and end on a change.
spec fn Round.is_window(self, first: Int, last: Int) -> Bool {
  first <= last
    and @layout.is_changed(first)
    and @layout.is_changed(last)
    and has_none(@lasts, first, last)
}

proof fn change_is_shown(round: Round, place: Int) {
  require round.is_sound(), round.layout.is_changed(place)
  claim round.layout.is_shown(place) and round.job.is_stale(round.layout.position(place))
  claim 0 <= round.layout.position(place) < round.job.wanted.size
}

proof fn window_is_in_group(round: Round, first: Int, last: Int) {
  require round.is_sound(), round.is_window(first, last)
  claim every place in first + 1..last + 1 { round.is_joined(place) }
  claim round.layout.row(last) == round.layout.row(first)
  claim round.cost_before(last + 1) == round.cost_before(first + 1) + last - first

  grid.within_group(round.layout, first, last, round.layout.reach())
}

proof fn window_has_patch(round: Round, first: Int, last: Int) {
  require round.is_sound(), round.is_window(first, last)

  spec patch = round.patch(first, last)
  spec start = round.layout.position(first)
  claim patch.row == round.layout.row(first) and patch.column == round.layout.column(first)
  claim 0 <= start
    and start + last - first < round.job.wanted.size
    and patch.bytes == round.job.wanted[start..start + last + 1 - first]
  claim patch.bytes.size == last + 1 - first and patch.fits(round.job.panel)
  claim patch.start(round.job.panel) == start
    and round.layout.position(last) == start + last - first

  window_is_in_group(round, first, last)
  change_is_shown(round, last)
}

proof fn window_is_tight(round: Round, first: Int, last: Int) {
  require round.is_sound(), round.is_window(first, last)
  claim round.job.is_tight(round.patch(first, last))

  layout = round.layout
  start = layout.position(first)
  window_is_in_group(round, first, last)
  change_is_shown(round, first)
  change_is_shown(round, last)
  prove every at in start..start + last + 1 - first {
    round.job.has_stale(max(at - layout.panel.window_cost, start), at + 1)
  } by {
    next = first + at - start + 1
    if next <= last { grid.joined_place_is_bridged(layout, next, layout.reach()) }
  }
}
