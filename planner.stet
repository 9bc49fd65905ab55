// Picks one tick's windows.
//
// Between two changes in a row, the only choice is to resend the gap or to open another window, and
// no such choice affects another. So taking the cheaper of the two at each gap gives the cheapest
// windows overall. A tie is resent, which makes for fewer windows.

import ./changes { Changes }
import ./panel { Panel }

// A window. Its bytes are start..end of the display's memory.
pub data Span { row: Size, column: Size, start: Size, end: Size }

// Goes once round the display from a starting point, for as long as its budget lasts.
pub type Planner {
  panel: Panel,
  pub readonly budget: Size,
  pub readonly first_unsent: Size? = none,  // This is set if the budget runs out.
  at: Size,
  to: Size,
  then_to: Size,  // After at..to, it still has 0..then_to to do.
  row: Size = 0,
  row_end: Size = 0,
}

pub inline fn Planner.new(panel: Panel, start: Size, allowance: Size) -> Planner {
  Planner { panel, budget: allowance, at: start, to: panel.size(), then_to: start }
}

// Returns the next window, and pays for it.
pub inline fn Planner.next(edit self, changes: Changes) -> Span? {
  claim if result is some(span) {
    span.start < span.end
      and @budget == old @budget - (old @panel.window_cost + span.end - span.start)
  }

  start = try @next_change(changes)
  if @budget <= @panel.window_cost {
    @first_unsent = start
    return none
  }

  // Dividing is slow, so it's only done on entering a row.
  if start >= @row_end {
    @row = start / @panel.width
    @row_end = (@row + 1) * @panel.width
  }

  limit = min(min(@row_end, @to), start + @budget - @panel.window_cost)
  @at = changes.group_end(start, limit, max_gap: @panel.window_cost)
  @budget -= @panel.window_cost + @at - start
  Span { row: @row, column: start - (@row_end - @panel.width), start, end: @at }
}

inline fn Planner.next_change(edit self, changes: Changes) -> Size? {
  if changes.first(@at, @to) is some(at) { return at }

  (@at, @to, @then_to, @row_end) = (0, @then_to, 0, 0)
  changes.first(0, @to)
}

// Whether the allowance is enough for all of the changes.
pub fn is_enough(panel: Panel, changes: Changes, allowance: Size) -> Bool {
  var planner = Planner.new(panel, 0, allowance)
  while planner.next(changes) is not none { decreases planner.budget }

  planner.first_unsent is none
}
