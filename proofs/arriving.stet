// Why a stream that has all of an area's changes, or none, leaves the area all new or all old.

part of proved

spec fn is_updated(job: Job, stream: [u8], before: Canvas, after: Canvas) -> Bool {
  every at in 0..job.wanted.size {
    is_left = job.is_stale(at) and delivered(job.panel, patches(stream), at) is none
    after.bytes.get(at) == if is_left { before.bytes.get(at) } else { job.wanted.get(at) }
  }
}

proof fn area_is_updated(
  job: Job,
  stream: [u8],
  before: Canvas,
  after: Canvas,
  wanted: Canvas,
  zone: Int,
  area: Rect,
) {
  require job.is_consistent(), before.panel == after.panel == job.panel, wanted.bytes == job.wanted
  require is_updated(job, stream, before, after), job.areas.is_zone_of(zone, area)
  require every at in 0..job.wanted.size { job.is_stale(at) or before.bytes[at] == job.wanted[at] }
  claim if job.has_all_of(patches(stream), zone) { agree_in(area, after, wanted) }
  claim if job.has_none_of(patches(stream), zone) { agree_in(area, after, before) }
}
