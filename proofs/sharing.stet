// Why each tick brings a waiting change's turn closer.

part of turns

spec fn Turns.can_fill(self, plan: Plan, areas: Areas, cursor: Int) -> Bool {
  @suits(areas)
    and plan.is_ready()
    and identical(plan.job.areas, areas)
    and cursor < areas.panel.size()
}

// The number of areas that are ahead of this one in line.
spec fn Turns.rank(self, areas: Areas, zone: Int) -> Int {
  front = (@last_area else -1) + 1
  zone - front + if zone < front { areas.count } else { 0 }
}

// How near a byte is to its turn.
pub spec data Standing {
  is_urgent: Bool,
  area_count: Int,
  distance: Int,  // This is from its zone's cursor.
  rank: Int,
  times_passed_over: Int,
}

pub spec fn Turns.standing(self, areas: Areas, cursor: Int, at: Int) -> Standing {
  zone = areas.zone(at)
  Standing {
    is_urgent: zone != ordinary,
    area_count: areas.count,
    distance: areas.distance(if zone < max_areas { @cursors[zone] } else { cursor }, at),
    rank: @rank(areas, zone),
    times_passed_over: @times_passed_over,
  }
}

// A tick has taken the cursor `gain` closer, or brought the zone closer to leading.
pub spec fn Standing.is_ahead_of(self, earlier: Standing, gain: Int) -> Bool {
  has_led = @distance <= earlier.distance - gain
  (count, earlier_count) = (@times_passed_over, earlier.times_passed_over)
  @is_urgent == earlier.is_urgent
    and @area_count == earlier.area_count
    and 0 <= @distance <= earlier.distance
    and 0 <= count <= earlier_count + 1
    and 0 <= earlier_count <= patience
    and if @is_urgent {
      0 <= @rank < @area_count
        and 0 <= earlier.rank
        and (has_led
          or @rank < earlier.rank
          or @rank == earlier.rank and earlier_count - count == patience)
    } else {
      has_led or count > earlier_count
    }
}

// A tick that the sweep led has cost it nothing.
pub spec fn Standing.is_level_with(self, earlier: Standing) -> Bool {
  (count, earlier_count) = (@times_passed_over, earlier.times_passed_over)
  @is_urgent == earlier.is_urgent
    and @area_count == earlier.area_count
    and 0 <= @distance <= earlier.distance
    and 0 <= count <= earlier_count <= patience
    and if @is_urgent { 0 <= @rank <= earlier.rank < @area_count } else { count == earlier_count }
}

// The most ticks of the usual turns that it can still take, if each gains at least this much.
pub spec fn Standing.ticks_left(self, gain: Int) -> Int {
  earlier_leads = @distance / max(gain, 1)
  if not @is_urgent {
    return (earlier_leads + 1) * (patience + 1) - @times_passed_over
  }

  earlier_turns = earlier_leads * @area_count + @rank
  earlier_turns + (earlier_turns + @times_passed_over) / patience + 1
}

// Nothing more of a zone is owed on this tick.
pub spec fn is_served(plan: Plan, zone: Int) -> Bool {
  plan.job.is_all_or_none(zone) or plan.is_spent() or not plan.waits_in(zone)
}

spec fn waiting_areas(plan: Plan) -> Int {
  opaque

  claim 0 <= result <= max_areas

  range_list(0, max_areas).count(zone => plan.waits_in(zone))
}

proof fn fewer_areas_wait(before: Plan, after: Plan) {
  require after.extends(before)
  require any zone in 0..max_areas { before.waits_in(zone) and not after.waits_in(zone) }
  claim waiting_areas(after) < waiting_areas(before)

  prove every zone in 0..max_areas { before.waits_in(zone) or not after.waits_in(zone) }
}

// If any of a zone's changes are waiting, its cursor has moved to the first one.
spec fn is_next_cursor(plan: Plan, zone: Int, from: Int, to: Int) -> Bool {
  opaque

  every at in 0..plan.panel.size() {
    if plan.is_waiting(at) and plan.job.areas.zone(at) == zone {
      plan.is_waiting(to) and plan.job.areas.zone(to) == zone and not is_passed(at, from, to)
    }
  }
}

proof fn cursor_gets_closer(plan: Plan, areas: Areas, from: Size, to: Size, at: Size, gain: Int) {
  require identical(plan.job.areas, areas), plan.panel == areas.panel
  require max(at, max(from, to)) < areas.panel.size()
  require plan.is_waiting(at), is_next_cursor(plan, areas.zone(at), from, to)
  claim 0 <= areas.distance(to, at) <= areas.distance(from, at)
  claim if plan.has_cleared(areas.zone(at), from, gain) {
    areas.distance(to, at) <= areas.distance(from, at) - gain
  }
}

pub proof fn better_standing_waits_less(before: Standing, after: Standing, gain: Int) {
  require gain > 0, after.is_ahead_of(before, gain)
  claim after.ticks_left(gain) < before.ticks_left(gain)
}

pub proof fn level_standing_waits_no_more(before: Standing, after: Standing, gain: Int) {
  require gain > 0, after.is_level_with(before)
  claim after.ticks_left(gain) <= before.ticks_left(gain)
}
