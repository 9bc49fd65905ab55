// Why tight windows that are apart are the cheapest. They cost just what they take up of the track,
// and any windows that have the same stale bytes take up all of that too.

part of rules

spec fn takes_up(panel: Panel, windows: [Patch], spot: Int) -> Bool {
  any patch in windows { track_start(panel, patch) <= spot < track_end(panel, patch) }
}

// How much some windows take up of the track, before a spot.
spec fn taken(panel: Panel, windows: [Patch], end: Int) -> Int {
  decreases max(end, 0)
  claim windows.size > 0 or result == 0

  if end <= 0 {
    0
  } else {
    taken(panel, windows, end - 1) + Int(takes_up(panel, windows, end - 1))
  }
}

proof fn window_takes_its_share(panel: Panel, windows: [Patch], patch: Patch, end: Int) {
  require end >= 0
  decreases end

  spec from = track_start(panel, patch)
  spec to = track_end(panel, patch)
  spec most = taken(panel, windows, end) + max(min(end, to) - from, 0)
  claim taken(panel, windows + [patch], end) <= most
  claim if every spot in from..to { not takes_up(panel, windows, spot) } {
    taken(panel, windows + [patch], end) == most
  }

  if end > 0 { window_takes_its_share(panel, windows, patch, end - 1) }
}

proof fn windows_pay_for_track(panel: Panel, windows: [Patch]) {
  require every patch in windows { patch.fits(panel) }
  decreases windows.size

  spec total = taken(panel, windows, track_length(panel))
  claim total <= wire_cost(panel, windows)
  claim if are_apart(panel, windows) { total == wire_cost(panel, windows) }

  if windows.last() is some(last) {
    earlier = windows[..windows.size - 1]
    prove windows == earlier + [last]
    windows_pay_for_track(panel, earlier)
    window_takes_its_share(panel, earlier, last, track_length(panel))
  }
}

spec fn has_byte(panel: Panel, patch: Patch, at: Int) -> Bool {
  0 <= at - patch.start(panel) < patch.bytes.size
}

proof fn some_window_delivers(panel: Panel, windows: [Patch], at: Int) {
  decreases windows.size
  claim (delivered(panel, windows, at) is not none)
    == any patch in windows { has_byte(panel, patch, at) }

  if windows.size > 0 { some_window_delivers(panel, windows[..windows.size - 1], at) }
}

proof fn rival_takes_spot(job: Job, stream: [u8], others: [Patch], patch: Patch, spot: Int) {
  require job.is_rival(others, stream),
    patches(stream).has(patch),
    patch.fits(job.panel),
    job.is_tight(patch)
  require track_start(job.panel, patch) <= spot < track_end(job.panel, patch)
  claim takes_up(job.panel, others, spot)

  panel = job.panel
  start = patch.start(panel)
  at = start + spot - track_start(panel, patch)
  (from, to) = (max(at - panel.window_cost, start), min(at + 1, start + patch.bytes.size))
  prove every stale in from..to {
    if job.is_stale(stale) { takes_up(panel, others, spot) }
  } by {
    some_window_delivers(panel, patches(stream), stale)
  }
}

pub proof fn allowed_stream_is_cheapest(job: Job, stream: [u8], others: [Patch]) {
  require job.allows(stream), job.is_rival(others, stream)
  claim wire_cost(job.panel, patches(stream)) <= wire_cost(job.panel, others)

  panel = job.panel
  prove every spot in 0..track_length(panel) {
    if takes_up(panel, patches(stream), spot) { takes_up(panel, others, spot) }
  } by {
    if patches(stream)
          .first_where(patch => track_start(panel, patch) <= spot < track_end(panel, patch))
        is some(found) {
      rival_takes_spot(job, stream, others, found, spot)
    }
  }

  windows_pay_for_track(panel, patches(stream))
  windows_pay_for_track(panel, others)
}
