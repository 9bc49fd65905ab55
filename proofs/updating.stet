// Why moving the cursor records just what the windows delivered, and brings each change closer.

part of updater

// The bytes that the cursor passed are now known to be as they're wanted, and the rest are as they
// were.
spec fn has_moved(before: Updater, after: Updater, wanted: [u8], is_finished: Bool) -> Bool {
  every at in 0..wanted.size {
    after.belief(at)
      == if is_finished or is_passed(at, before.turn(), after.turn()) {
        wanted.get(at)
      } else {
        before.belief(at)
      }
  }
}

proof fn idle_tick_is_right(
  before: Updater,
  after: Updater,
  canvas: Canvas,
  allowance: Size,
  stream: [u8],
) {
  require canvas.panel == before.panel, after.panel == before.panel
  require after.is_settled(canvas), before.is_settled(canvas), stream.size == 0

  spec job = before.job(canvas, allowance)
  claim job.allows(stream)
    and has_recorded(before, after, stream)
    and has_progressed(before, after, job)

  prove patches(stream).size == 0
  unfold rules.are_apart(job.panel, patches(stream))
}

proof fn tick_is_right(before: Updater, after: Updater, job: Job, stream: [u8], is_finished: Bool) {
  require before.panel == job.panel, after.panel == job.panel, job.wanted.size == job.panel.size()
  require has_moved(before, after, job.wanted, is_finished)
  require every at in 0..job.wanted.size {
    job.is_stale(at) == (before.belief(at) != job.wanted[at])
  }

  require if is_finished {
    job.is_sent(stream, 0, none)
  } else {
    job.is_sent(stream, before.turn(), after.turn())
      and job.may_stop(stream, before.turn(), after.turn())
  }

  claim has_recorded(before, after, stream) and has_progressed(before, after, job)

  (from, to) = (before.turn(), after.turn())
  prove every at in 0..job.wanted.size {
    job.is_served(stream, at, is_finished or is_passed(at, from, to))
  }

  rules.distance_is_within_a_lap(job.panel, from, to)
}
