// Why moving the cursor records just what the windows delivered, and brings each change closer.

part of updater

// `sent` has what's known of the display, and differs from what's wanted everywhere else.
spec fn is_spoiled(before: Updater, sent: [u8], wanted: [u8]) -> Bool {
  sent.size == wanted.size
    and every at in 0..wanted.size { sent[at] == (before.belief(at) else ~wanted[at]) }
}

// The bytes that the cursor passed are now known to be as they're wanted, and the rest are as they
// were.
spec fn has_moved(before: Updater, after: Updater, wanted: [u8], is_finished: Bool) -> Bool {
  every at in 0..wanted.size {
    after.belief(at)
      == if is_finished or is_passed(at, before.turn(), after.turn()) {
        wanted.get(at)
      } else {
        before.belief(at)
      }
  }
}

proof fn idle_tick_is_right(
  before: Updater,
  after: Updater,
  canvas: Canvas,
  allowance: Size,
  stream: [u8],
) {
  require canvas.panel == before.panel, after.panel == before.panel, after.unknown == before.unknown
  require is_spoiled(before, after.sent, canvas.bytes), after.sent == canvas.bytes, stream.size == 0

  spec job = before.job(canvas, allowance)
  claim job.allows(stream)
    and has_recorded(before, after, stream)
    and has_progressed(before, after, job)

  prove 0 <= before.turn() < before.sent.size
  prove before.belief(before.turn()) is not none
  prove before.unknown == 0
  prove patches(stream).size == 0
  unfold rules.are_apart(job.panel, patches(stream))
}

proof fn tick_is_right(
  before: Updater,
  spoiled: Updater,
  after: Updater,
  job: Job,
  stream: [u8],
  is_finished: Bool,
) {
  require before.panel == job.panel, spoiled.panel == job.panel, after.panel == job.panel
  require spoiled.turn() == before.turn(), spoiled.unknown == before.unknown
  require is_spoiled(before, spoiled.sent, job.wanted),
    has_moved(spoiled, after, job.wanted, is_finished)
  require every at in 0..job.wanted.size {
    job.is_stale(at) == (job.wanted[at] != spoiled.sent[at])
  }

  require if is_finished {
    job.is_sent(stream, 0, none)
  } else {
    job.is_sent(stream, before.turn(), after.turn())
      and job.may_stop(stream, before.turn(), after.turn())
  }

  claim has_recorded(before, after, stream) and has_progressed(before, after, job)

  (from, to) = (before.turn(), after.turn())
  prove every at in 0..job.wanted.size {
    job.is_served(stream, at, is_finished or is_passed(at, from, to))
  }

  rules.distance_is_within_a_lap(job.panel, from, to)
}
