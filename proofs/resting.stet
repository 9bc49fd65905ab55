// Why an area that the display has just caught up with is resting, and doesn't change while it is.

part of proved

spec fn zone_of(marked: Areas, area: UrgentArea) -> Int {
  range_list(0, marked.count)
      .find_where(zone => marked.is_zone_of(zone, area.rect) and marked.rest(zone) == area.rest)
    else -1
}

fn send_to_area(
  edit updater: Updater,
  edit display: Display,
  canvas: Canvas,
  allowance: Size,
  _area: Rect,
  zone: ProofOnly<Int>,
) {
  proved require is_in_step(updater, display) and canvas.panel == updater.panel
  proved require 0 <= zone < updater.areas.count and updater.areas.is_zone_of(zone, _area)
  spec job = (old updater).job(canvas, allowance)
  spec before = old display.screen
  spec owed_nothing = owes_nothing(old updater)
  claim succeeds and is_in_step(updater, display) and updater.panel == canvas.panel
  claim identical(updater.areas, job.areas)
  claim if job.rests.is_resting(zone) {
    agree_in(_area, display.screen, before)
      and updater.rests.ticks_left(zone) == job.rests.ticks_left(zone) - 1
  }

  claim if owed_nothing
      and agree_in(_area, display.screen, canvas)
      and not agree_in(_area, before, canvas) {
    updater.rests.ticks_left(zone) == job.areas.rest(zone)
  }

  claim never panics except [Display.receive]

  stream = updater.tick(canvas, allowance)
  _ = display.receive(stream)
  proof area_is_updated(job, stream, before, display.screen, canvas, zone, _area)
  proof unfold job.finishes(stream, zone)
  prove if owed_nothing and agree_in(_area, display.screen, canvas) {
    job.has_all_of(patches(stream), zone)
  }
}
