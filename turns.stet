// Which zones go first, on a tick that can't pay for every change.

import ./areas { Areas, Zone, max_areas, ordinary }
import ./plan { Plan }

// Ordinary changes go first after they've waited behind urgent ones for this many ticks running.
const patience = 3

pub type Turns {
  next_area: Zone = 0,  // The areas go in order from this one, and round.
  times_passed_over: Int where 0 <= it <= patience = 0,
  cursors: [Size; max_areas] = [0; max_areas],  // Where each area's next piece starts.
}

pub inline fn Turns.new() -> Turns { Turns {} }

// Ordinary changes keep their count, or a list that changed on every frame would starve them.
pub fn Turns.restart_areas(edit self) { self = Turns { times_passed_over: @times_passed_over } }

// Fills a plan that has just been started. Ordinary changes carry on from the cursor.
pub fn Turns.share(edit self, edit plan: Plan, areas: Areas, cursor: Size) {
  first = @first_waiting(plan, areas)
  is_overdue = @times_passed_over == patience and plan.has_waiting(ordinary)
  leader = if is_overdue { ordinary } else { first else ordinary }
  _ = @serve(edit plan, leader, cursor)
  add_areas_together(edit plan, areas)

  // An area that goes whole is no longer in any window's way, so earlier zones get another chance.
  while @serve_in_turn(edit plan, areas, leader, cursor) {}

  @move_on(plan, areas, leader, first)
}

fn Turns.nth_area(self, areas: Areas, nth: Size) -> Zone {
  if @next_area + nth < areas.count { @next_area + nth } else { @next_area + nth - areas.count }
}

fn Turns.first_waiting(self, plan: Plan, areas: Areas) -> Zone? {
  for nth in 0..areas.count {
    zone = @nth_area(areas, nth)
    if plan.has_waiting(zone) { return zone }
  }

  none
}

// Adds what it can of a zone's changes, and returns whether it added an area whole.
fn Turns.serve(self, edit plan: Plan, zone: Zone, cursor: Size) -> Bool {
  if plan.is_all_or_none(zone) {
    return plan.has_waiting(zone) and plan.add_whole(zone, zone + 1)
  }

  plan.add_in_order(zone, if zone == ordinary { cursor } else { @cursors[zone] })
  false
}

// Narrow areas side by side may all fit in one window, when none would fit without the others.
fn add_areas_together(edit plan: Plan, areas: Areas) {
  for zone in 0..areas.count {
    if not plan.is_all_or_none(zone) { return }
  }

  _ = plan.add_whole(0, areas.count)
}

// Serves each zone, unless an area is added whole. Then it stops there, and returns true.
fn Turns.serve_in_turn(self, edit plan: Plan, areas: Areas, leader: Zone, cursor: Size) -> Bool {
  if @serve(edit plan, leader, cursor) { return true }
  for nth in 0..areas.count {
    if @serve(edit plan, @nth_area(areas, nth), cursor) { return true }
  }

  @serve(edit plan, ordinary, cursor)
}

// Gets ready for the next tick. `first` is the area that was first in line on this one.
fn Turns.move_on(edit self, plan: Plan, areas: Areas, leader: Zone, first: Zone?) {
  is_passed_over = leader != ordinary and plan.has_waiting(ordinary)
  @times_passed_over = if is_passed_over { @times_passed_over + 1 } else { 0 }

  // An area keeps its turn if ordinary changes kept it waiting. Otherwise one of four busy areas
  // would lose every turn to them.
  if @first_waiting(plan, areas) is none {
    @next_area = 0
  } else if first is some(zone) and (zone == leader or not plan.has_waiting(zone)) {
    @next_area = zone + 1
  }

  for zone in 0..areas.count {
    @cursors[zone] = plan.next_waiting(zone, @cursors[zone]) else 0
  }
}

// The most ticks that any change can take to arrive, if each has at least this allowance.
pub fn longest_wait(areas: Areas, allowance: Size) -> Int? {
  gain = allowance - areas.panel.window_cost
  if areas.count == 0 or gain <= 0 { return areas.panel.longest_wait(allowance) }

  // Each time that a zone leads, its cursor gets at least `gain` further along its track.
  var longest = areas.track_length(ordinary).ceil_div(gain) * (patience + 1)
  for zone in 0..areas.count {
    turns = areas.track_length(zone).ceil_div(gain) * areas.count
    longest = max(longest, turns + turns.ceil_div(patience))
  }

  longest
}
