// The rests that are under way.
//
// An area's rest starts after a tick that sends some of its changes and leaves none waiting. Every
// later tick counts toward it, even one that's idle or too small to send anything.

import ./areas { Area, Areas, Rest, Zone, max_areas }

// For each area, the ticks that still have to pass before it may be sent.
pub type Rests { left: [Rest; max_areas] = [0; max_areas] }

pub spec fn Rests.suit(self, areas: Areas) -> Bool {
  every zone in 0..max_areas { @ticks_left(zone) <= areas.rest(zone) }
}

pub spec fn Rests.are_a_tick_after(self, earlier: Rests) -> Bool {
  every zone in 0..max_areas { @ticks_left(zone) == max(earlier.ticks_left(zone) - 1, 0) }
}

pub inline fn Rests.new() -> Rests { Rests {} }

pub inline fn Rests.ticks_left(self, zone: Int) -> Rest { @left.get(zone) else 0 }

pub inline fn Rests.is_resting(self, zone: Int) -> Bool { @ticks_left(zone) > 0 }

pub fn Rests.start(edit self, zone: Zone, rest: Rest) {
  proved require zone < max_areas

  @left[zone] = rest
}

// The areas whose rests a tick could start, which are those that were given one and have changes
// waiting as it begins.
pub inline fn could_start(areas: Areas, has_waiting: pure fn(Zone) -> Bool) -> [Bool; max_areas] {
  var candidates = [false; max_areas]
  for zone in 0..areas.count {
    candidates[zone] = areas.list[zone].rest > 0 and has_waiting(zone)
  }

  candidates
}

// Starts a rest for each of those that has none waiting as the tick ends.
pub inline fn Rests.start_finished(
  edit self,
  areas: Areas,
  candidates: [Bool; max_areas],
  has_waiting: pure fn(Zone) -> Bool,
) {
  for zone in 0..areas.count {
    if candidates[zone] and not has_waiting(zone) { @start(zone, areas.list[zone].rest) }
  }
}

// Carries on with a new list. Only an area with the same bytes and the same rest keeps its own.
pub fn Rests.follow(edit self, before: [Area; max_areas], areas: Areas) {
  left = @left
  for zone, area in areas.list {
    @left[zone] = if before.find(area) is some(earlier) { left[earlier] } else { 0 }
  }
}

pub inline fn Rests.count_tick(edit self) {
  claim @are_a_tick_after(old self)

  for edit ticks in @left { ticks = max(ticks - 1, 0) }
}
