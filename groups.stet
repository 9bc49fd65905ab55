// What a group is, and what the groups cost. Two neighboring changes of a row are in the same group
// if they're at most `reach` places apart. None of this runs.

part of grid

// Further than any reach.
const far = 1 << 32

// The distance back to the nearest change before a place, in its row.
pub spec fn Grid.behind(self, place: Int) -> Int {
  opaque

  decreases max(place, 0)
  claim result >= 1

  if place <= 0 or @column(place) == 0 { return far }
  if @is_changed(place - 1) { 1 } else { @behind(place - 1) + 1 }
}

// The distance to the nearest change at or after a place, in its row.
pub spec fn Grid.ahead(self, place: Int) -> Int {
  opaque

  decreases max(@size() - place, 0)
  claim result >= 0

  if @is_changed(place) { return 0 }
  if place >= @size() or @column(place + 1) == 0 { far } else { @ahead(place + 1) + 1 }
}

// Whether a place is in the same group as the place before it.
pub spec fn Grid.is_joined(self, place: Int, reach: Int) -> Bool {
  opaque

  @behind(place) + @ahead(place) <= min(reach, far - 1)
}

pub spec fn Grid.is_first(self, place: Int, reach: Int) -> Bool {
  @is_changed(place) and not @is_joined(place, reach)
}

pub spec fn Grid.is_last(self, place: Int, reach: Int) -> Bool {
  @is_changed(place) and not @is_joined(place + 1, reach)
}

pub spec fn Grid.has_firsts(self, firsts: [u64], reach: Int) -> Bool {
  every place in 0..@size() { has_place(firsts, place) == @is_first(place, reach) }
}

pub spec fn Grid.has_lasts(self, lasts: [u64], reach: Int) -> Bool {
  every place in 0..@size() { has_place(lasts, place) == @is_last(place, reach) }
}

// The reach at which a gap costs as much as a window.
pub spec fn Grid.reach(self) -> Int { @panel.window_cost + 1 }

// What it costs to send all that the groups have before a place.
pub spec fn Grid.cost_before(self, place: Int, reach: Int) -> Int {
  opaque

  decreases max(place, 0)
  claim result >= 0 and (place > 0 or result == 0)

  if place <= 0 { return 0 }
  earlier = @cost_before(place - 1, reach)
  if @is_joined(place - 1, reach) { return earlier + 1 }
  if @is_changed(place - 1) { earlier + @panel.window_cost + 1 } else { earlier }
}

// What it costs to send every change.
pub spec fn Grid.cost(self) -> Int { @cost_before(@size(), @reach()) }
