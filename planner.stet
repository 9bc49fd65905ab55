// Picks one tick's windows.
//
// Between two changes in a row, the only choice is to resend the gap or to open another window, and
// no such choice affects another. So taking the cheaper of the two at each gap gives the cheapest
// windows overall. A tie is resent, which makes for fewer windows.

part proofs/round, proofs/sending

import ./changes { Changes, Place, page_size }
import ./grid { Grid, has_none, has_place, is_next }
import ./meaning { Patch, delivered, is_whole, patches, wire_cost }
import ./panel { Width, header_size }
import ./rules { Job, are_apart, track_end, track_start }
import ./wire { Span, write_window }

// The size of a tick's stream and, if its allowance ran out, the first change that has to wait.
pub data Written { size: Size, first_unsent: Place? }

// The changes are just the job's stale bytes.
pub spec fn shows_job(layout: Grid, job: Job) -> Bool {
  opaque

  every place in 0..layout.size() {
    layout.is_changed(place) == (layout.is_shown(place) and job.is_stale(layout.position(place)))
  }
}

// Goes once round the display, and writes windows of `wanted` for as long as the allowance lasts.
pub inline fn write_windows(
  edit stream: [u8],
  edit changes: Changes,
  wanted: [u8],
  cursor: Place,
  allowance: Size,
) -> Written {
  claim result.size <= allowance

  // If everything fits then nothing has to wait its turn, and starting at the cursor might cut a
  // window in two.
  everything_fits = changes.group() <= allowance
  var from: Place = 0
  if cursor > 0 and not everything_fits and changes.first_from(cursor) is some(change) {
    changes.start_group_at(change)
    from = change
  }

  // Cutting a window in two never makes it cheaper. So a tick that goes round from the cursor runs
  // out before it gets back there.
  window_cost = changes.panel.window_cost
  var budget: Int = allowance, size: Size = 0
  for _ in 0..changes.page_count() + 1 {
    var groups = changes.groups_from(from)
    while groups.next() is some((first, count)) {
      invariant 0 <= budget <= allowance - size

      budget -= window_cost
      if count > budget {
        if budget <= 0 { return Written { size, first_unsent: first } }

        shortened = changes.last_before(first + budget) - first + 1
        size = write_window(edit stream, size, span(changes, first, shortened), wanted)
        return Written { size, first_unsent: changes.first_from(first + budget) }
      }

      budget -= count
      size = write_window(edit stream, size, span(changes, first, count), wanted)
    }

    next_page = from / page_size + 1
    if next_page == changes.page_count() and everything_fits {
      return Written { size, first_unsent: none }
    }

    from = if next_page < changes.page_count() { next_page * page_size } else { 0 }
  }

  panic("the groups cost less than was worked out")
}

inline fn span(changes: Changes, first: Place, count: Width) -> Span {
  Span {
    row: changes.row(first),
    column: changes.column(first),
    start: changes.position(first),
    count,
  }
}
