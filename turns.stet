// Which zones go first, on a tick that's sent by turns. That's one with urgent areas, if any was
// given a rest or the changes don't all fit. A resting area has nothing waiting, so it's passed
// over.

part proofs/sharing

import ./areas { Area, Areas, Zone, max_areas, ordinary, zone_is_known }
import ./plan { Plan }
import ./rules { is_passed }
import ./sweep { Sweep }

// Ordinary changes go first after they've waited behind urgent ones for this many ticks running.
pub const patience = 3

pub type Turns {
  last_area: Zone? = none,  // The last one to have its turn, or none if the turns start again.
  times_passed_over: Int where 0 <= it <= patience = 0,
  cursors: [Size; max_areas] = [0; max_areas],  // Where each area's next piece starts.
}

pub spec fn Turns.suits(self, areas: Areas) -> Bool {
  (@last_area else -1) < (if areas.count == 0 { max_areas } else { areas.count })
    and every cursor in @cursors { cursor < areas.panel.size() }
}

pub inline fn Turns.new() -> Turns { Turns {} }

// Carries on with a new list. An area takes over from an old one that it overlaps, or else from
// the one that had its place in the order. An empty list is skipped, as another may follow at once.
pub fn Turns.follow(edit self, before: [Area; max_areas], areas: Areas) {
  proved require @last_area != ordinary and every cursor in @cursors { cursor < areas.panel.size() }
  claim @suits(areas)
  claim never panics

  if areas.count == 0 { return }
  if @last_area is some(last) {
    overlapping = areas.list.find_where(area => area.meets(before[last]))
    @last_area = min(overlapping else last, areas.count - 1)
  }

  cursors = replace(edit @cursors, [0; max_areas])
  for zone in 0..areas.count {
    @cursors[zone] = cursors[before.find_where(area => area.meets(areas.list[zone])) else zone]
  }
}

// Who goes first on a tick: the first area in line, ordinary changes, or the change that the sweep
// is at.
type Leader = area | ordinary | sweep

// A zone, and where to start in it if it goes in pieces.
data Start { zone: Zone, at: Size }

// One tick's order.
data Lineup {
  leader: Leader,
  start: Start,       // This is the leader's.
  first_area: Zone?,  // The first in line of the areas that are waiting, whether or not it leads.
}

// Fills a plan that has just been started. Ordinary changes carry on from the cursor, and it
// returns where they stop.
pub fn Turns.share(edit self, edit plan: Plan, areas: Areas, cursor: Size, sweep: Sweep) -> Size {
  proved require @can_fill(plan, areas, cursor) and plan.spent() == 0 and sweep.suits(areas.panel)
  proved require plan.job.allowance > areas.panel.window_cost
  spec gain = (old plan).job.allowance - areas.panel.window_cost
  claim @can_fill(plan, areas, result) and plan.extends(old plan)
  claim every zone in 0..max_areas + 1 { is_served(plan, zone) }
  claim every at in 0..areas.panel.size() {
    if plan.is_waiting(at) {
      (before, after) = ((old self).standing(areas, cursor, at), @standing(areas, result, at))
      after.is_ahead_of(before, gain)
        or after.is_level_with(before)
          and sweep.leads(is_area_waiting: false)
          and not plan.is_waiting(sweep.at)
    }
  }

  claim if sweep.leads(is_area_waiting: true) { not plan.is_waiting(sweep.at) }

  claim never panics
  claim terminates

  lineup = @line_up(plan, areas, cursor, sweep)
  _ = serve(edit plan, lineup.start)
  prove if lineup.leader is :sweep { not plan.is_waiting(sweep.at) }
  add_areas_together(edit plan, areas)

  // An area that goes whole is no longer in any window's way, so earlier zones get another chance.
  spec led = plan
  for pass in 0..max_areas + 1 {
    invariant plan.is_ready() and plan.extends(led) and waiting_areas(plan) <= max_areas - pass

    if not @serve_in_turn(edit plan, areas, lineup.start, cursor) { break }
  }

  @move_on(plan, areas, lineup)
  new_cursor = next_cursor(plan, ordinary, cursor)
  prove every at in 0..areas.panel.size() {
    if plan.is_waiting(at) {
      (before, after) = ((old self).standing(areas, cursor, at), @standing(areas, new_cursor, at))
      if lineup.leader is :sweep {
        after.is_level_with(before)
      } else {
        after.is_ahead_of(before, gain)
      }
    }
  } by {
    zone_is_known(areas, at)
    prove plan.waits_in(areas.zone(at)) and (old plan).waits_in(areas.zone(at))
    cursor_gets_closer(
      plan,
      areas,
      (old self).cursor_of(areas.zone(at), cursor),
      @cursor_of(areas.zone(at), new_cursor),
      at,
      gain,
    )
  }

  new_cursor
}

inline fn Turns.line_up(self, plan: Plan, areas: Areas, cursor: Size, sweep: Sweep) -> Lineup {
  proved require @can_fill(plan, areas, cursor) and sweep.suits(areas.panel)

  first_area = @first_waiting(plan, areas)
  is_overdue = @times_passed_over == patience and plan.has_waiting(ordinary)
  if sweep.leads(is_area_waiting: first_area is not none) {
    Lineup {
      leader: :sweep,
      start: Start { zone: areas.zones[sweep.at], at: sweep.at },
      first_area,
    }
  } else if first_area is some(zone) and not is_overdue {
    Lineup { leader: :area, start: @start_of(zone, cursor), first_area }
  } else {
    Lineup { leader: :ordinary, start: @start_of(ordinary, cursor), first_area }
  }
}

// The line starts just after the last area to have its turn, and goes round.
fn Turns.nth_area(self, areas: Areas, nth: Size) -> Zone {
  proved require @suits(areas) and nth < areas.count

  front = if @last_area is some(last) { last + 1 } else { 0 }
  if front + nth < areas.count { front + nth } else { front + nth - areas.count }
}

fn Turns.first_waiting(self, plan: Plan, areas: Areas) -> Zone? {
  proved require @suits(areas) and plan.is_ready()
  claim if result is some(first) { first < areas.count and plan.waits_in(first) }
  claim every zone in 0..areas.count {
    if plan.waits_in(zone) {
      result is some(first) and @rank(areas, first) <= @rank(areas, zone)
    }
  }

  for nth in 0..areas.count {
    invariant every earlier in 0..areas.count {
      @rank(areas, earlier) >= nth or not plan.waits_in(earlier)
    }

    zone = @nth_area(areas, nth)
    if plan.has_waiting(zone) { return zone }
  }

  none
}

pub fn Turns.cursor_of(self, zone: Zone, ordinary_cursor: Size) -> Size {
  if zone == ordinary { ordinary_cursor } else { @cursors[zone] }
}

fn Turns.start_of(self, zone: Zone, ordinary_cursor: Size) -> Start {
  Start { zone, at: @cursor_of(zone, ordinary_cursor) }
}

// Adds what it can of a zone's changes, and returns whether it added an area whole.
fn serve(edit plan: Plan, start: Start) -> Bool {
  proved require plan.is_ready() and start.at < plan.panel.size()
  spec zone = start.zone
  claim plan.is_ready() and plan.extends(old plan) and is_served(plan, zone)
  claim if result {
    zone != ordinary and (old plan).waits_in(zone) and not plan.waits_in(zone)
  } else {
    plan.spent() >= (old plan).spent()
  }

  claim if (old plan).spent() == 0 {
    plan.has_cleared(zone, start.at, plan.job.allowance - plan.panel.window_cost)
  }

  claim never panics

  if plan.is_all_or_none(start.zone) {
    return plan.has_waiting(start.zone) and plan.add_whole(start.zone, start.zone + 1)
  }

  plan.add_in_order(start.zone, start.at)
  false
}

// Narrow areas side by side may all fit in one window, when none would fit without the others.
fn add_areas_together(edit plan: Plan, areas: Areas) {
  proved require plan.is_ready()
  claim plan.is_ready() and plan.extends(old plan)
  claim never panics

  for zone in 0..areas.count {
    if not plan.is_all_or_none(zone) { return }
  }

  _ = plan.add_whole(0, areas.count)
}

// Serves each zone, unless an area is added whole. Then it stops there, and returns true.
fn Turns.serve_in_turn(self, edit plan: Plan, areas: Areas, first: Start, cursor: Size) -> Bool {
  proved require @can_fill(plan, areas, cursor) and first.at < plan.panel.size()
  claim plan.is_ready() and plan.extends(old plan)
  claim if result {
    any zone in 0..max_areas { (old plan).waits_in(zone) and not plan.waits_in(zone) }
  }

  claim if result { waiting_areas(plan) < waiting_areas(old plan) } by {
    fewer_areas_wait(old plan, plan)
  }

  claim result or every zone in 0..max_areas + 1 { is_served(plan, zone) }
  claim never panics

  if serve(edit plan, first) { return true }
  for nth in 0..areas.count {
    invariant every zone in 0..areas.count { @rank(areas, zone) >= nth or is_served(plan, zone) }

    if serve(edit plan, @start_of(@nth_area(areas, nth), cursor)) { return true }
  }

  serve(edit plan, @start_of(ordinary, cursor))
}

// Gets ready for the next tick, once this one's plan is full.
fn Turns.move_on(edit self, plan: Plan, areas: Areas, lineup: Lineup) {
  proved require @can_fill(plan, areas, 0) and (lineup.first_area else -1) < areas.count
  proved require lineup.leader is not :area
    or @times_passed_over < patience
    or not plan.waits_in(ordinary)
  claim @suits(areas)
  claim @times_passed_over
    == if lineup.leader is not :ordinary and plan.waits_in(ordinary) {
      old @times_passed_over + Int(lineup.leader is :area)
    } else {
      0
    }

  claim if lineup.first_area is some(zone)
      and (any other in 0..areas.count { plan.waits_in(other) }) {
    if lineup.leader is :area or not plan.waits_in(zone) {
      @last_area == zone
    } else {
      @last_area == old @last_area
    }
  }

  claim every zone in 0..areas.count {
    is_next_cursor(plan, zone, (old @cursors)[zone], @cursors[zone])
  }

  claim never panics

  if lineup.leader is :ordinary or not plan.has_waiting(ordinary) {
    @times_passed_over = 0
  } else if lineup.leader is :area {
    @times_passed_over += 1
  }

  // An area keeps its turn if ordinary changes or the sweep kept it waiting. Otherwise one of four
  // busy areas would lose every turn to them.
  if @first_waiting(plan, areas) is none {
    @last_area = none
  } else if lineup.first_area is some(zone)
      and (lineup.leader is :area or not plan.has_waiting(zone)) {
    @last_area = zone
  }

  for zone in 0..areas.count { @cursors[zone] = next_cursor(plan, zone, @cursors[zone]) }
}

// A zone carries on from its first change that had to wait, or else starts again from the top.
fn next_cursor(plan: Plan, zone: Zone, cursor: Size) -> Size {
  proved require plan.is_ready() and cursor < plan.panel.size()
  claim result < plan.panel.size() and is_next_cursor(plan, zone, cursor, result)

  plan.next_waiting(zone, cursor) else 0
}
