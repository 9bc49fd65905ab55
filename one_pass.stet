// Sending in one pass, which writes each window as it comes to it. A tick goes this way if there
// are no urgent areas, or if none was given a rest and every change fits. plan.stet has the other
// way.
//
// Between two changes in a row, the only choice is to resend the gap or to open another window, and
// no such choice affects another. So taking the cheaper of the two at each gap gives the cheapest
// windows overall. A tie is resent, which makes for fewer windows.

part proofs/round, proofs/sending, proofs/stopping

import ./changes { Changes, Place, every_group_ends, page_size }
import ./grid { Grid, has_none, has_place, is_next }
import ./meaning { Patch, delivered, is_whole, patches, wire_cost }
import ./panel { Panel, Width, header_size }
import ./rules { Job, are_apart, is_passed, on_track, track_end, track_start }
import ./wire { Span, chunk_size, write_window }

// The size of a tick's stream and, if its allowance ran out, the first change that has to wait.
pub data Written { size: Size, first_unsent: Place? }

// No stream is longer than one that sends each row whole, with one row split at the cursor.
pub fn longest_stream(panel: Panel) -> Size { panel.size() + (panel.rows + 1) * header_size }

// The changes are just the job's stale bytes.
pub spec fn shows_job(layout: Grid, job: Job) -> Bool {
  opaque

  every place in 0..layout.size() {
    layout.is_changed(place) == (layout.is_shown(place) and job.is_stale(layout.position(place)))
  }
}

// A stream keeps the rules, and sends every change.
pub spec fn sends_all(job: Job, stream: [u8]) -> Bool {
  opaque

  job.allows(stream) and job.is_sent(stream, 0, none)
}

// A stream keeps the rules, and sends the changes from the cursor up to the one that has to wait.
pub spec fn stops_at(layout: Grid, job: Job, stream: [u8], cursor: Int, unsent: Int) -> Bool {
  opaque

  (from, to) = (layout.position(cursor), layout.position(unsent))
  layout.is_shown(unsent)
    and job.allows(stream)
    and job.is_sent(stream, from, to)
    and job.may_stop(stream, from, to)
}

// Goes once round the display, and writes windows of `wanted` for as long as the allowance lasts.
pub inline fn write_windows(
  edit stream: [u8],
  edit changes: Changes,
  wanted: [u8],
  cursor: Place,
  allowance: Size,
  job: ProofOnly<Job>,
) -> Written {
  spec layout = (old changes).grid()
  proved require job.panel == layout.panel and job.wanted == wanted and job.allowance == allowance
  proved require wanted.size == job.panel.size()
    and shows_job(layout, job)
    and layout.is_shown(cursor)
  proved require stream.size >= longest_stream(job.panel) + chunk_size
  claim identical(changes.grid(), layout)
  claim result.size <= allowance
  claim if layout.cost() <= allowance { result.first_unsent is none }
  claim result.size <= stream.size and match result.first_unsent {
    none => sends_all(job, stream[..result.size])
    some(unsent) => stops_at(layout, job, stream[..result.size], cursor, unsent)
  }

  claim never panics

  // If everything fits then nothing has to wait its turn, and starting at the cursor might cut a
  // window in two.
  everything_fits = changes.group() <= allowance
  var from: Place = 0
  if cursor > 0 and not everything_fits and changes.first_from(cursor) is some(change) {
    changes.start_group_at(change)
    from = change
  }

  // Cutting a window in two never makes it cheaper. So a tick that goes round from the cursor runs
  // out before it gets back there.
  window_cost = changes.panel.window_cost
  var budget: Int = allowance, size: Size = 0
  spec round = Round { job, layout, firsts: changes.firsts, lasts: changes.lasts, start: from }
  spec var now = Progress { here: from, has_wrapped: false, stream: [] }
  prove round.has_ends()
  prove everything_fits or round.starts_from(cursor)
  proof all_groups_end(round)
  for pass in 0..changes.page_count() + 1 {
    invariant from < layout.size() and 0 <= budget <= allowance - size
    invariant from / page_size + (if now.has_wrapped { changes.page_count() } else { 0 })
      == round.start / page_size + pass
    invariant round.is_ready(now, budget) and size <= stream.size and now.stream == stream[..size]
    invariant round.is_level(now, from)

    var groups = changes.groups_from(from)
    while groups.next() is some((first, count)) {
      invariant round.is_ready(now, budget) and size <= stream.size and now.stream == stream[..size]
      invariant round.is_level(now, groups.from)
        and groups.from <= (from / page_size + 1) * page_size

      spec last = first + count - 1
      budget -= window_cost
      if count > budget {
        proof group_is_too_dear(round, now, budget, first, last)
        if budget <= 0 {
          proof group_waits(round, now, budget, first, last, cursor)
          return Written { size, first_unsent: first }
        }

        proof group_has_changes(round, now, budget + window_cost, first, last)
        shortened = changes.last_before(first + budget) - first + 1
        proof group_is_cut(round, now, budget, first, last, first + shortened - 1, cursor)
        size = write_window(edit stream, size, span(changes, first, shortened), wanted)
        return Written { size, first_unsent: changes.first_from(first + budget) }
      }

      proof group_is_sent(round, now, budget, first, last)
      spec now = round.after(now, first, last)
      budget -= count
      size = write_window(edit stream, size, span(changes, first, count), wanted)
    }

    next_page = from / page_size + 1
    proof if next_page == changes.page_count() { round_ends_or_wraps(round, now, budget) }
    if next_page == changes.page_count() and everything_fits {
      return Written { size, first_unsent: none }
    }

    from = if next_page < changes.page_count() { next_page * page_size } else { 0 }
    spec now = if from == 0 { Progress { ..now, here: 0, has_wrapped: true } } else { now }
  }

  // This many pages would take the round past its own start, which the allowance can't pay for.
  prove now.has_wrapped and from > round.start
  never
}

inline fn span(changes: Changes, first: Place, count: Width) -> Span {
  Span {
    row: changes.row(first),
    column: changes.column(first),
    start: changes.position(first),
    count,
  }
}
