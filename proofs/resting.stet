// Why an area that the display has just caught up with is resting, and doesn't change while it is.

part of proved

spec fn zone_of(marked: Areas, area: UrgentArea) -> Int {
  range_list(0, marked.count)
      .find_where(zone => marked.is_zone_of(zone, area.rect) and marked.rest(zone) == area.rest)
    else -1
}

fn send_to_area(
  edit updater: Updater,
  edit display: Display,
  canvas: Canvas,
  allowance: Size,
  _area: Rect,
  zone: ProofOnly<Int>,
) {
  proved require is_in_step(updater, display) and canvas.panel == updater.panel
  proved require 0 <= zone < updater.areas.count and updater.areas.is_zone_of(zone, _area)
  spec job = (old updater).job(canvas, allowance)
  spec before = old display.screen
  spec owed_nothing = owes_nothing(old updater)
  claim succeeds and is_in_step(updater, display) and updater.panel == canvas.panel
  claim identical(updater.areas, job.areas)
  claim if job.rests.is_resting(zone) {
    agree_in(_area, display.screen, before)
      and updater.rests.ticks_left(zone) == job.rests.ticks_left(zone) - 1
  }

  claim if owed_nothing
      and agree_in(_area, display.screen, canvas)
      and not agree_in(_area, before, canvas) {
    updater.rests.ticks_left(zone) == job.areas.rest(zone)
  }

  claim never panics except [Display.receive]

  stream = updater.tick(canvas, allowance)
  _ = display.receive(stream)
  proof area_is_updated(job, stream, before, display.screen, canvas, zone, _area)
  proof unfold job.finishes(stream, zone)
  prove if owed_nothing and agree_in(_area, display.screen, canvas) {
    job.has_all_of(patches(stream), zone)
  }
}

fn mark_around_area(
  edit updater: Updater,
  lists: [List<UrgentArea>],
  _area: UrgentArea,
  zone: ProofOnly<Int>,
) -> ProofOnly<Int> {
  proved require is_zone_for(updater.areas, zone, _area) and every list in lists { list.has(_area) }
  proved require any at in 0..updater.panel.size() { covers(updater.panel, _area.rect, at) }
  claim is_zone_for(updater.areas, result, _area) and updater.panel == old updater.panel
  claim updater.rests.ticks_left(result) == (old updater).rests.ticks_left(zone)
  claim every at in 0..updater.panel.size() { updater.belief(at) == (old updater).belief(at) }
  claim never panics

  spec var now = zone
  for list in lists {
    invariant is_zone_for(updater.areas, now, _area) and updater.panel == old updater.panel
    invariant updater.rests.ticks_left(now) == (old updater).rests.ticks_left(zone)

    spec before = updater.areas
    updater.mark_urgent_with_rests(list) catch _ { continue }
    prove updater.areas.has(_area)
    proof areas.same_area_is_found(
      before,
      now,
      updater.areas,
      zone_of(updater.areas, _area),
      _area.rect,
    )
    spec now = zone_of(updater.areas, _area)
  }

  proof_only(now)
}

spec fn is_zone_for(marked: Areas, zone: Int, area: UrgentArea) -> Bool {
  0 <= zone < marked.count and marked.is_zone_of(zone, area.rect) and marked.rest(zone) == area.rest
}
