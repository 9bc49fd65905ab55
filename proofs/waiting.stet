// Why the stated waits are long enough, wherever a change stands in the turns.

part of waits

// The ticks in which an area leads often enough for a lap of its track.
pub spec fn area_wait(areas: Areas, zone: Int, gain: Int) -> Int {
  opaque

  turns = areas.on_track(zone, areas.zones.size).ceil_div(max(gain, 1)) * areas.count
  ticks = turns + turns.ceil_div(patience)
  ticks + ticks.ceil_div(shortest_stop)
}

pub spec fn is_long_enough(areas: Areas, gain: Int, wait: Int) -> Bool {
  ticks = areas.on_track(ordinary, areas.zones.size).ceil_div(max(gain, 1)) * (patience + 1)
  ticks + ticks.ceil_div(shortest_stop) <= wait
    and every zone in 0..areas.count { areas.rest(zone) + area_wait(areas, zone, gain) <= wait }
}

pub proof fn lap_takes_longer(distance: Int, length: Int, gain: Int) {
  require 0 <= distance < length, gain > 0
  claim 0 <= distance / gain < length.ceil_div(gain)
}

pub proof fn quotient_falls(before: Int, after: Int, gain: Int) {
  require 0 <= after <= before, gain > 0
  claim 0 <= after / gain <= before / gain - Int(after <= before - gain)
}

pub proof fn standing_is_within_wait(
  turns: Turns,
  sweep: Sweep,
  areas: Areas,
  cursor: Int,
  at: Int,
  gain: Int,
  wait: Int,
) {
  require turns.suits(areas), gain > 0, is_long_enough(areas, gain, wait)
  require 0 <= cursor < areas.panel.size(), 0 <= at < areas.panel.size()

  spec zone = areas.zone(at)
  spec ticks = sweep.stretched(turns.standing(areas, cursor, at).ticks_left(gain))
  claim 1 <= ticks <= wait
  claim zone == ordinary or ticks <= area_wait(areas, zone, gain)

  zone_is_known(areas, at)
  distance_is_within_a_lap(areas, turns.cursor_of(zone, cursor), at)
  lap_takes_longer(
    turns.standing(areas, cursor, at).distance,
    areas.on_track(zone, areas.zones.size),
    gain,
  )
  prove zone == ordinary or area_wait(areas, zone, gain) <= wait
}

// What `longest_for_any_list` returns.
pub spec fn any_list_wait(panel: Panel, gain: Int) -> Int {
  opaque

  claim result >= 0

  turns = (panel.size() * (panel.window_cost + 1)).ceil_div(max(gain, 1)) * max_areas
  ticks = turns + turns.ceil_div(patience)
  ticks + ticks.ceil_div(shortest_stop)
}

pub proof fn standing_is_within_any_wait(
  turns: Turns,
  sweep: Sweep,
  areas: Areas,
  cursor: Int,
  at: Int,
  gain: Int,
) {
  require turns.suits(areas), gain > 0, areas.count > 0
  require 0 <= cursor < areas.panel.size(), 0 <= at < areas.panel.size()

  spec standing = turns.standing(areas, cursor, at)
  claim 1 <= sweep.stretched(standing.ticks_left(gain)) <= any_list_wait(areas.panel, gain)

  zone = areas.zone(at)
  distance_is_within_a_lap(areas, turns.cursor_of(zone, cursor), at)
  track_is_within_windows(areas, zone, areas.zones.size)
  lap_takes_longer(standing.distance, areas.panel.size() * (areas.panel.window_cost + 1), gain)
}
