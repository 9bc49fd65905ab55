// The two waits that an updater states: one for a list of areas that's kept, and one that holds
// however the list changes.

part proofs/waiting

import ./areas {
  Areas, Rest, distance_is_within_a_lap, max_areas, ordinary, track_is_within_windows,
  zone_is_known,
}
import ./panel { Panel }
import ./sweep { Sweep, shortest_stop, with_sweep }
import ./turns { Turns, patience }

// The most ticks that any change can take to arrive, if each has at least this allowance.
pub fn longest_wait(areas: Areas, allowance: Size) -> Int? {
  claim (result is none) == (allowance <= areas.panel.window_cost)
  claim if areas.count == 0 { result == areas.panel.longest_wait(allowance) }
  claim if areas.count > 0 and result is some(wait) {
    is_long_enough(areas, allowance - areas.panel.window_cost, wait)
  }

  claim never panics

  gain = allowance - areas.panel.window_cost
  if areas.count == 0 or gain <= 0 { return areas.panel.longest_wait(allowance) }

  // Each time that a zone leads, its cursor gets at least `gain` further along its track. An
  // area's change may first have to sit out a rest, but no other can start while it waits.
  var longest = with_sweep(areas.track_length(ordinary).ceil_div(gain) * (patience + 1))
  for zone in 0..areas.count {
    invariant every earlier in 0..zone {
      areas.rest(earlier) + area_wait(areas, earlier, gain) <= longest
    }

    leads = areas.track_length(zone).ceil_div(gain)
    longest = max(longest, areas.list[zone].rest + ticks_for_turns(leads * areas.count))
  }

  longest
}

// How long the areas can take to have this many turns, with other changes going first in between.
fn ticks_for_turns(turns: Size) -> Int { with_sweep(turns + turns.ceil_div(patience)) }

// Like `longest_wait`, but however the list changes.
pub fn longest_wait_with_any_areas(panel: Panel, allowance: Size, longest_rest: Rest) -> Int? {
  claim (result is none) == (allowance <= panel.window_cost)
  claim never panics

  // At worst a change sits out a rest, and nearly has its turn with no areas, and then with one
  // list. The list after that starts the sweep.
  with_no_areas = try panel.longest_wait(allowance)
  with_one_list = longest_for_any_list(panel, allowance - panel.window_cost)
  longest_rest + with_no_areas + with_one_list + sweep.longest_lap(panel)
}

// No list's own wait is longer than this, apart from its rests. It allows a window for each byte.
fn longest_for_any_list(panel: Panel, gain: Size) -> Int {
  proved require gain > 0
  claim result == any_list_wait(panel, gain)

  ticks_for_turns((panel.size() * (panel.window_cost + 1)).ceil_div(gain) * max_areas)
}
