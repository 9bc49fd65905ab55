// Why `longest_wait_with_any_areas` is long enough.
//
// A change goes through up to four stages: a rest, a wait with no areas, a wait with one list, and
// the sweep. A tick brings it closer to the end of its stage, and a new list can only move it on to
// a later one.

part of updater

// The most ticks that a change at a position could still wait, whatever is marked from now on.
internal spec fn Updater.ticks_left_with_any_areas(self, at: Int, allowance: Int) -> Int {
  opaque

  if @rest_left(at) > 0 { return @rest_left(at) + wait_after_rest(@panel, allowance) }
  if @sweep.will_reach(@panel, at) { return @sweep.ticks_left(@panel, at) }
  with_one_list = waits.any_list_wait(@panel, allowance - @panel.window_cost)
  @ticks_left(at, allowance)
    + (if @areas.count == 0 { with_one_list } else { 0 })
    + sweep.longest_lap(@panel)
}

spec fn wait_after_rest(panel: Panel, allowance: Int) -> Int {
  gain = allowance - panel.window_cost
  rules.track_length(panel).ceil_div(max(gain, 1))
    + waits.any_list_wait(panel, gain)
    + sweep.longest_lap(panel)
}

// What marking does to the waits. It starts no rest, and if it replaces a list that had areas, the
// sweep will reach every byte.
internal spec fn has_relisted(before: Updater, after: Updater) -> Bool {
  identical(after, before) or every at in 0..before.panel.size() {
    (after.rest_left(at) == 0 or after.rest_left(at) == before.rest_left(at))
      and if before.areas.count == 0 {
        after.sweep == before.sweep and after.areas.count > 0
      } else {
        after.sweep.will_reach(before.panel, at)
          and (not before.sweep.is_under_way()
            or after.sweep.at == before.sweep.at and after.sweep.waited == before.sweep.waited)
      }
  }
}

proof fn stages_are_bounded(updater: Updater, at: Int, least: Size) {
  spec panel = updater.panel

  require 0 <= at < panel.size(), least > panel.window_cost

  spec gain = least - panel.window_cost
  claim 1
    <= updater.ticks_left_with_any_areas(at, least)
    <= updater.rest_left(at) + wait_after_rest(panel, least)
  claim if updater.rest_left(at) == 0 {
    1 <= updater.ticks_left(at, least)
      and (updater.areas.count == 0
        or updater.ticks_left(at, least) <= waits.any_list_wait(panel, gain))
  }

  waits.lap_takes_longer(updater.distance_to(at), rules.track_length(panel), gain)
  if updater.areas.count > 0 {
    waits.standing_is_within_any_wait(
      updater.turns,
      updater.sweep,
      updater.areas,
      updater.turn(),
      at,
      gain,
    )
  }
}

internal proof fn any_wait_is_long_enough(updater: Updater, at: Int, least: Size, rest: Rest) {
  require 0 <= at < updater.panel.size(), least > updater.panel.window_cost
  require every area in updater.areas.list { area.rest <= rest }
  claim updater.longest_wait_with_any_areas(least, rest) is some(wait)
    and 1 <= updater.ticks_left_with_any_areas(at, least) <= wait

  stages_are_bounded(updater, at, least)
}

internal proof fn relisting_adds_no_wait(before: Updater, after: Updater, at: Int, least: Size) {
  require 0 <= at < before.panel.size(), least > before.panel.window_cost
  require after.panel == before.panel, has_relisted(before, after)
  claim after.ticks_left_with_any_areas(at, least) <= before.ticks_left_with_any_areas(at, least)

  stages_are_bounded(before, at, least)
  stages_are_bounded(after, at, least)
}

internal proof fn resending_adds_no_wait_with_any_areas(
  before: Updater,
  after: Updater,
  at: Int,
  least: Size,
) {
  require 0 <= at < before.panel.size(), least > before.panel.window_cost
  require after.panel == before.panel
  require identical(after, Updater { ..before, sent: after.sent, rests: Rests.new() })
  claim after.ticks_left_with_any_areas(at, least) <= before.ticks_left_with_any_areas(at, least)

  stages_are_bounded(after, at, least)
  resending_adds_no_wait(before, after, at, least)
}

internal proof fn tick_counts_down_with_any_areas(
  before: Updater,
  after: Updater,
  job: Job,
  at: Int,
  least: Size,
) {
  require has_progressed(before, after, job), job.panel.window_cost < least <= job.allowance
  require identical(before.areas, job.areas), identical(after.areas, job.areas)
  require job.is_consistent(), 0 <= at < job.wanted.size
  claim after.belief(at) == job.wanted[at]
    or 1 <= after.ticks_left_with_any_areas(at, least) < before.ticks_left_with_any_areas(at, least)

  stages_are_bounded(after, at, least)
  tick_counts_down(before, after, job, at, least)
}
