// The spec's rules for one tick's stream, as claims state them. None of this runs.

part proofs/cheapest, proofs/covering, proofs/needs

import ./areas { Areas, ordinary }
import ./meaning { Patch, delivered, is_valid, patches, wire_cost }
import ./panel { Panel }
import ./rests { Rests }

// What a tick is given. A byte is stale if the display isn't known to have what's wanted there.
pub spec data Job {
  panel: Panel,
  wanted: List<u8>,
  stale: List<Bool>,
  allowance: Int,
  areas: Areas,
  rests: Rests,
}

pub spec fn Job.is_stale(self, at: Int) -> Bool { 0 <= at < @stale.size and @stale[at] }

// The display accepts the stream, the allowance pays for it, and it wastes nothing.
pub spec fn Job.allows(self, stream: [u8]) -> Bool {
  is_valid(@panel, stream)
    and wire_cost(@panel, patches(stream)) <= @allowance
    and (every patch in patches(stream) { @is_tight(patch) })
    and are_apart(@panel, patches(stream))
}

// A window starts and ends on a stale byte, and has no gap that's dearer than another window.
pub spec fn Job.is_tight(self, patch: Patch) -> Bool {
  opaque

  start = patch.start(@panel)
  end = start + patch.bytes.size
  start < end
    and @is_stale(start)
    and @is_stale(end - 1)
    and every at in start..end { @has_stale(max(at - @panel.window_cost, start), at + 1) }
}

pub spec fn Job.has_stale(self, from: Int, to: Int) -> Bool {
  any at in from..to { @is_stale(at) }
}

// Picture the rows laid end to end along a track, each followed by a window's cost of spare length.
// A window takes up its own bytes and that much after them, which is just what it costs.
pub spec fn track_length(panel: Panel) -> Int { panel.rows * (panel.width + panel.window_cost) }

pub spec fn track_start(panel: Panel, patch: Patch) -> Int {
  Int(patch.row) * (panel.width + panel.window_cost) + patch.column
}

pub spec fn track_end(panel: Panel, patch: Patch) -> Int {
  track_start(panel, patch) + patch.bytes.size + panel.window_cost
}

// No two windows overlap, or are so close that resending the gap would be cheaper.
pub spec fn are_apart(panel: Panel, windows: [Patch]) -> Bool {
  opaque

  every j in 0..windows.size {
    every i in 0..j {
      track_end(panel, windows[i]) <= track_start(panel, windows[j])
        or track_end(panel, windows[j]) <= track_start(panel, windows[i])
    }
  }
}

// Where a byte is on the track.
pub spec fn on_track(panel: Panel, at: Int) -> Int {
  opaque

  at + at / panel.width * panel.window_cost
}

// How far it is along the track from one byte to another, going round if need be.
pub spec fn track_distance(panel: Panel, from: Int, to: Int) -> Int {
  on_track(panel, to) - on_track(panel, from) + if to < from { track_length(panel) } else { 0 }
}

// Whether a byte is in from..to, going round if need be. With no end, every byte is.
pub spec fn is_passed(at: Int, from: Int, to: Int?) -> Bool {
  end = to else return true
  if from <= end { from <= at < end } else { from <= at or at < end }
}

// The stream has every stale byte in from..to, as it's wanted, and no byte outside that range.
pub spec fn Job.is_sent(self, stream: [u8], from: Int, to: Int?) -> Bool {
  every at in 0..@wanted.size { @is_right_at(stream, at, is_passed(at, from, to)) }
}

// The same, of one byte. It's due if it's in that range.
pub spec fn Job.is_right_at(self, stream: [u8], at: Int, is_due: Bool) -> Bool {
  match delivered(@panel, patches(stream), at) {
    some(byte) => is_due and @wanted.get(at) == byte
    none => not (is_due and @is_stale(at))
  }
}

// Each byte that the stream has is as it's wanted.
pub spec fn Job.is_faithful(self, stream: [u8]) -> Bool {
  every at in 0..@wanted.size {
    (delivered(@panel, patches(stream), at) else @wanted[at]) == @wanted[at]
  }
}

// What's left of the allowance can't pay for a window of one byte.
pub spec fn Job.is_spent(self, stream: [u8]) -> Bool {
  @allowance - wire_cost(@panel, patches(stream)) <= @panel.window_cost
}

// A tick that stops at `to` has too little left for another window, and has got a long way.
pub spec fn Job.may_stop(self, stream: [u8], from: Int, to: Int) -> Bool {
  @is_stale(to)
    and @is_spent(stream)
    and track_distance(@panel, from, to) >= @allowance - @panel.window_cost
}

pub proof fn distance_is_within_a_lap(panel: Panel, from: Int, to: Int) {
  require 0 <= from < panel.size(), 0 <= to < panel.size()
  claim 0 <= track_distance(panel, from, to) < track_length(panel)
}

// Some other windows fit the display, and have every stale byte that the stream has.
pub spec fn Job.is_rival(self, others: [Patch], stream: [u8]) -> Bool {
  (every patch in others { patch.fits(@panel) }) and every at in 0..@stale.size {
    if @is_stale(at) and delivered(@panel, patches(stream), at) is not none {
      delivered(@panel, others, at) is not none
    }
  }
}

// Some windows fit the display, and have just the stale bytes that the stream has.
pub spec fn Job.sends_the_same(self, others: [Patch], stream: [u8]) -> Bool {
  (every patch in others { patch.fits(@panel) }) and every at in 0..@stale.size {
    if @is_stale(at) {
      (delivered(@panel, others, at) is none) == (delivered(@panel, patches(stream), at) is none)
    }
  }
}

// The display accepts the stream, the allowance pays for it, and no windows would send just the
// same changes for less. Unlike `allows`, this lets two windows keep clear of a change between
// them.
pub spec fn Job.is_thrifty(self, stream: [u8]) -> Bool {
  is_valid(@panel, stream)
    and wire_cost(@panel, patches(stream)) <= @allowance
    and (every patch in patches(stream) { @is_tight(patch) })
    and @is_cheapest(stream)
}

pub spec fn Job.is_cheapest(self, stream: [u8]) -> Bool {
  opaque

  every others: List<Patch> {
    if @sends_the_same(others, stream) {
      wire_cost(@panel, patches(stream)) <= wire_cost(@panel, others)
    }
  }
}

pub spec fn Job.is_change_of(self, zone: Int, at: Int) -> Bool {
  @is_stale(at) and @areas.zone(at) == zone
}

// Some windows have all of a zone's changes.
pub spec fn Job.has_all_of(self, windows: [Patch], zone: Int) -> Bool {
  every at in 0..@stale.size {
    if @is_change_of(zone, at) { delivered(@panel, windows, at) is not none }
  }
}

pub spec fn Job.has_none_of(self, windows: [Patch], zone: Int) -> Bool {
  every at in 0..@stale.size {
    if @is_change_of(zone, at) { delivered(@panel, windows, at) is none }
  }
}

// Some windows fit the display, and the allowance would pay for them.
pub spec fn Job.can_afford(self, windows: [Patch]) -> Bool {
  (every patch in windows { patch.fits(@panel) }) and wire_cost(@panel, windows) <= @allowance
}

// What it costs to send a zone's changes in from..end, if nothing else is sent.
pub spec fn Job.need(self, zone: Int, from: Int, end: Int) -> Int {
  opaque

  decreases max(end - from, 0)
  claim result >= 0 and (end > from or result == 0)

  if end <= from { return 0 }
  @need(zone, from, end - 1)
    + if @is_change_of(zone, end - 1) { @price(zone, from, end - 1) } else { 0 }
}

// What one of those adds: the bytes since the change before it, or else a window of its own.
pub spec fn Job.price(self, zone: Int, from: Int, at: Int) -> Int {
  opaque

  decreases max(at - from, 0)
  claim 1 <= result <= @panel.window_cost + 1

  alone = @panel.window_cost + 1
  if at <= from or @areas.zone(at - 1) != zone or @areas.is_at_edge(at - 1) { return alone }
  if @is_stale(at - 1) { 1 } else { min(@price(zone, from, at - 1) + 1, alone) }
}

// A zone is an urgent area, and the whole allowance could pay for its changes alone.
pub spec fn Job.goes_whole(self, zone: Int) -> Bool {
  0 <= zone < @areas.count and @need(zone, 0, @wanted.size) <= @allowance
}

// The stream has all of each such area's changes, or none.
pub spec fn Job.keeps_areas_whole(self, stream: [u8]) -> Bool {
  opaque

  every zone in 0..@areas.count {
    if @goes_whole(zone) {
      @has_all_of(patches(stream), zone) or @has_none_of(patches(stream), zone)
    }
  }
}

// The tick mustn't send just some of a zone's changes.
pub spec fn Job.is_all_or_none(self, zone: Int) -> Bool {
  @goes_whole(zone) or @rests.is_resting(zone)
}

// The stream has no change of an area that's resting.
pub spec fn Job.keeps_rests(self, stream: [u8]) -> Bool {
  every at in 0..@stale.size {
    if @is_stale(at) and @rests.is_resting(@areas.zone(at)) {
      delivered(@panel, patches(stream), at) is none
    }
  }
}

// A zone has changes, and isn't resting.
pub spec fn Job.is_due(self, zone: Int) -> Bool {
  not @rests.is_resting(zone) and any at in 0..@stale.size { @is_change_of(zone, at) }
}

// The stream has some of a zone's changes, and leaves none out.
pub spec fn Job.finishes(self, stream: [u8], zone: Int) -> Bool {
  opaque

  @has_all_of(patches(stream), zone) and not @has_none_of(patches(stream), zone)
}

// Each area that the stream finishes starts its rest, and any other rest is a tick nearer its end.
pub spec fn Job.leaves_rests(self, stream: [u8], after: Rests) -> Bool {
  every zone in 0..@areas.count {
    after.ticks_left(zone)
      == if @finishes(stream, zone) {
        @areas.rest(zone)
      } else {
        max(@rests.ticks_left(zone) - 1, 0)
      }
  }
}
