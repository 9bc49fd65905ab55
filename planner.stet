// Picks one tick's windows.
//
// Between two changes in a row, the only choice is to resend the gap or to open another window, and
// no such choice affects another. So taking the cheaper of the two at each gap gives the cheapest
// windows overall. A tie is resent, which makes for fewer windows.

import ./changes { Changes, Place, page_size }
import ./panel { Width }
import ./wire { Span }

// Goes once round the display, and calls `send` with each window. If the allowance runs out, it
// returns the first change that wasn't sent.
pub inline fn plan(
  edit changes: Changes,
  cursor: Place,
  allowance: Size,
  send: fn(Span),
) -> Place? {
  // If everything fits then nothing has to wait its turn, and starting at the cursor might cut a
  // window in two.
  everything_fits = changes.group() <= allowance
  var from: Place = 0
  if cursor > 0 and not everything_fits and changes.first_from(cursor) is some(change) {
    changes.start_group_at(change)
    from = change
  }

  // Cutting a window in two never makes it cheaper. So a tick that goes round from the cursor runs
  // out before it gets back there.
  window_cost = changes.panel.window_cost
  var budget: Int = allowance
  for _ in 0..changes.page_count() + 1 {
    var groups = changes.groups_from(from)
    while groups.next() is some((first, count)) {
      budget -= window_cost
      if count > budget {
        if budget <= 0 { return first }
        send(span(changes, first, changes.last_before(first + budget) - first + 1))
        return changes.first_from(first + budget)
      }

      budget -= count
      send(span(changes, first, count))
    }

    next_page = from / page_size + 1
    if next_page == changes.page_count() and everything_fits { return none }
    from = if next_page < changes.page_count() { next_page * page_size } else { 0 }
  }

  panic("the groups cost less than was worked out")
}

inline fn span(changes: Changes, first: Place, count: Width) -> Span {
  Span {
    row: changes.row(first),
    column: changes.column(first),
    start: changes.position(first),
    count,
  }
}
