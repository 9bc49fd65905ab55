// The rests that are under way.

import ./areas { Area, Areas, Rest, Zone, max_areas }

// For each area, the ticks that still have to pass before it may be sent.
pub type Rests { left: [Rest; max_areas] = [0; max_areas] }

pub spec fn Rests.suit(self, areas: Areas) -> Bool {
  every zone in 0..max_areas { @ticks_left(zone) <= areas.rest(zone) }
}

pub inline fn Rests.new() -> Rests { Rests {} }

pub inline fn Rests.ticks_left(self, zone: Int) -> Rest { @left.get(zone) else 0 }

pub inline fn Rests.is_resting(self, zone: Int) -> Bool { @ticks_left(zone) > 0 }

pub fn Rests.start(edit self, zone: Zone, rest: Rest) {
  proved require zone < max_areas

  @left[zone] = rest
}

// Carries on with a new list. Only an area with the same bytes and the same rest keeps its own.
pub fn Rests.follow(edit self, before: [Area; max_areas], areas: Areas) {
  left = @left
  for zone, area in areas.list {
    @left[zone] = if before.find(area) is some(earlier) { left[earlier] } else { 0 }
  }
}

pub inline fn Rests.count_tick(edit self) {
  claim every zone in 0..max_areas { @ticks_left(zone) == max((old self).ticks_left(zone) - 1, 0) }

  for edit ticks in @left { ticks = max(ticks - 1, 0) }
}
