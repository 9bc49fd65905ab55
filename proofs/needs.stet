// What a zone's changes need is no more than their stretch of its track, and no more than any
// windows that have them would cost.

part of rules

pub proof fn need_grows(job: Job, zone: Int, from: Int, middle: Int, end: Int) {
  require from <= middle <= end
  decreases end - middle
  claim job.need(zone, from, middle) <= job.need(zone, from, end)
  claim if every at in middle..end { not job.is_change_of(zone, at) } {
    job.need(zone, from, middle) == job.need(zone, from, end)
  }

  if middle < end { need_grows(job, zone, from, middle, end - 1) }
}

pub proof fn low_price_is_a_distance(job: Job, zone: Int, from: Int, at: Int) {
  require job.is_consistent(), 0 <= from <= at
  decreases at - from

  spec change = at - job.price(zone, from, at)
  claim if job.price(zone, from, at) <= job.panel.window_cost {
    max(from, job.panel.start_of_row(at)) <= change
      and job.is_change_of(zone, change)
      and job.areas.zone(at) == zone
      and every passed in change + 1..at { not job.is_stale(passed) }
  }

  if from < at { low_price_is_a_distance(job, zone, from, at - 1) }
}

pub proof fn price_is_within_distance(job: Job, zone: Int, change: Int, at: Int) {
  require job.is_consistent(), job.is_stale(change), job.panel.start_of_row(at) <= change < at
  require every passed in change..at + 1 { job.areas.zone(passed) == zone }
  decreases at - change
  claim job.price(zone, 0, at) <= at - change

  if change + 1 < at { price_is_within_distance(job, zone, change, at - 1) }
}

pub proof fn need_is_within_track(job: Job, zone: Int, from: Int, at: Int) {
  require job.is_consistent(), 0 <= from <= at
  decreases at - from
  claim job.need(zone, from, at) + job.price(zone, from, at)
    <= job.areas.on_track(zone, at) - job.areas.on_track(zone, from) + job.panel.window_cost + 1

  if from < at { need_is_within_track(job, zone, from, at - 1) }
}

// A cover that's open on its way to a byte of the area has already paid most of that byte's price.
proof fn cover_pays_for_need(job: Job, zone: Int, cover: [Bool], end: Int, ahead: Int) {
  require job.is_consistent(), zone != ordinary, 0 <= end <= ahead
  require every at in 0..end {
    if job.is_change_of(zone, at) { is_in(cover, at) }
  }

  decreases end

  spec panel = job.panel
  spec spare = cover_cost(panel, cover, end) - job.need(zone, 0, end)
  spec is_on_its_way = job.areas.zone(ahead) == zone and panel.start_of_row(ahead) < end
  claim spare >= 0
  claim if is_on_its_way and is_in(cover, end - 1) { spare >= job.price(zone, 0, end) - 1 }

  if end > 0 {
    cover_pays_for_need(job, zone, cover, end - 1, ahead)
    cover_pays_for_need(job, zone, cover, end - 1, end - 1)
    if is_on_its_way and job.areas.zone(end - 1) == zone {
      areas.area_is_solid(job.areas, end - 1, ahead)
    }
  }
}

pub proof fn affordable_area_goes_whole(job: Job, zone: Int, windows: [Patch]) {
  require job.is_consistent(), 0 <= zone < job.areas.count
  require job.can_afford(windows), job.has_all_of(windows, zone)
  claim job.goes_whole(zone)

  windows_pay_for_cover(job.panel, windows)
  cover_pays_for_need(job, zone, cover_of(job.panel, windows), job.wanted.size, job.wanted.size)
}
