// Why moving the cursor records just what the windows delivered, and brings each change closer.

part of updater

spec fn Updater.suits_one_pass(self, allowance: Int) -> Bool {
  @areas.count == 0 or not @areas.has_rests() and @changes.grid().cost() <= allowance
}

// The bytes that the cursor passed are now known to be as they're wanted, and the others are as
// they were.
spec fn knows_passed_bytes(
  before: Updater,
  after: Updater,
  from: Int,
  wanted: [u8],
  is_finished: Bool,
) -> Bool {
  every at in 0..wanted.size {
    after.belief(at)
      == if is_finished or is_passed(at, from, after.cursor) {
        wanted.get(at)
      } else {
        before.belief(at)
      }
  }
}

proof fn pass_is_right(before: Updater, after: Updater, job: Job, stream: [u8], is_finished: Bool) {
  require before.panel == job.panel, after.panel == job.panel, job.wanted.size == job.panel.size()
  require job.is_consistent(), job.allows(stream), is_finished or job.areas.count == 0
  require knows_passed_bytes(before, after, before.turn(), job.wanted, is_finished)
  require is_finished or after.turn() == after.cursor
  require is_finished or after.turn() == before.turn() or every at in 0..job.wanted.size {
    is_passed(at, before.turn(), after.turn()) or after.sweep.is_closer(before.sweep, job.panel, at)
  }

  require every at in 0..job.wanted.size { before.rest_left(at) == after.rest_left(at) == 0 }
  require every at in 0..job.wanted.size {
    job.is_stale(at) == (before.belief(at) != job.wanted[at])
  }

  require if is_finished {
    job.is_sent(stream, 0, none)
  } else {
    job.is_sent(stream, before.turn(), after.turn())
      and job.may_stop(stream, before.turn(), after.turn())
  }

  claim has_recorded(before, after, stream) and has_progressed(before, after, job)
  claim job.is_faithful(stream) and job.is_thrifty(stream) and job.keeps_areas_whole(stream)

  (from, to) = (before.turn(), after.turn())

  rules.allowed_stream_is_thrifty(job, stream)
  rules.distance_is_within_a_lap(job.panel, from, to)
}

internal proof fn wait_is_long_enough(updater: Updater, at: Int, least: Size) {
  require 0 <= at < updater.panel.size(), least > updater.panel.window_cost
  claim updater.longest_wait(least) is some(wait) and 1 <= updater.ticks_left(at, least) <= wait

  gain = least - updater.panel.window_cost
  if updater.areas.count == 0 {
    waits.lap_takes_longer(updater.distance_to(at), rules.track_length(updater.panel), gain)
  } else if updater.longest_wait(least) is some(wait) {
    waits.standing_is_within_wait(
      updater.turns,
      updater.sweep,
      updater.areas,
      updater.turn(),
      at,
      gain,
      wait,
    )
  }
}

internal proof fn tick_counts_down(
  before: Updater,
  after: Updater,
  job: Job,
  at: Int,
  least: Size,
) {
  require has_progressed(before, after, job), job.panel.window_cost < least <= job.allowance
  require identical(before.areas, job.areas), identical(after.areas, job.areas)
  require job.is_consistent(), 0 <= at < job.wanted.size
  claim after.belief(at) == job.wanted[at]
    or after.ticks_left(at, least) < before.ticks_left(at, least)

  gain = least - job.panel.window_cost
  if after.belief(at) != job.wanted[at] {
    if job.areas.count == 0 {
      waits.quotient_falls(before.distance_to(at), after.distance_to(at), gain)
    } else if before.rest_left(at) > 0 {
      if after.longest_wait(least) is some(wait) {
        waits.standing_is_within_wait(
          after.turns,
          after.sweep,
          after.areas,
          after.turn(),
          at,
          gain,
          wait,
        )
      }
    } else if after.standing(at).is_ahead_of(before.standing(at), gain) {
      turns.better_standing_waits_less(before.standing(at), after.standing(at), gain)
    } else {
      turns.level_standing_waits_no_more(before.standing(at), after.standing(at), gain)
    }
  }
}

internal proof fn resending_adds_no_wait(before: Updater, after: Updater, at: Int, least: Size) {
  require 0 <= at < before.panel.size(), least > before.panel.window_cost
  require after.panel == before.panel
  require identical(after, Updater { ..before, sent: after.sent, rests: Rests.new() })
  claim after.ticks_left(at, least) <= before.ticks_left(at, least)

  gain = least - before.panel.window_cost
  if before.rest_left(at) > 0 and after.longest_wait(least) is some(wait) {
    waits.standing_is_within_wait(
      after.turns,
      after.sweep,
      after.areas,
      after.turn(),
      at,
      gain,
      wait,
    )
  }
}
