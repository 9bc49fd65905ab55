// What follows from the definition of a group.

part of grid

pub proof fn behind_is_nearest(grid: Grid, place: Int) {
  require 0 <= place
  decreases place

  spec nearest = place - grid.behind(place)
  spec row_start = place - grid.column(place)
  claim every passed in max(nearest + 1, row_start)..place { not grid.is_changed(passed) }
  claim grid.behind(place) >= far or nearest >= row_start and grid.is_changed(nearest)

  if grid.column(place) > 0 { behind_is_nearest(grid, place - 1) }
}

pub proof fn ahead_is_nearest(grid: Grid, place: Int) {
  require 0 <= place
  decreases max(grid.size() - place, 0)

  spec nearest = place + grid.ahead(place)
  spec row_end = place - grid.column(place) + grid.row_size()
  claim every passed in place..min(nearest, row_end) { not grid.is_changed(passed) }
  claim grid.ahead(place) >= far or nearest < row_end and grid.is_changed(nearest)

  if place < grid.size() and grid.column(place + 1) > 0 { ahead_is_nearest(grid, place + 1) }
}

// A group only starts or ends at a change, and never runs into the next row.
pub proof fn next_place_joins(grid: Grid, place: Int, reach: Int) {
  require 0 <= place
  claim grid.is_changed(place) or grid.is_joined(place + 1, reach) == grid.is_joined(place, reach)
  claim if grid.is_joined(place, reach) { grid.column(place) > 0 }
  claim if grid.is_joined(place + 1, reach) { grid.row(place + 1) == grid.row(place) }
}

// A place in a group is between two changes that are close enough.
pub proof fn joined_place_is_bridged(grid: Grid, place: Int, reach: Int) {
  require 0 <= place, grid.is_joined(place, reach)

  spec before = place - grid.behind(place)
  spec after = place + grid.ahead(place)
  claim grid.is_changed(before) and grid.is_changed(after) and after - before <= reach
  claim grid.row(before) == grid.row(place) and grid.row(after) == grid.row(place)
  claim every passed in before + 1..after { not grid.is_changed(passed) }

  behind_is_nearest(grid, place)
  ahead_is_nearest(grid, place)
}

pub proof fn close_changes_are_joined(grid: Grid, before: Int, after: Int, reach: Int) {
  require grid.is_changed(before), grid.is_changed(after), grid.row(before) == grid.row(after)
  require after - before <= reach < far
  claim every place in before + 1..after + 1 { grid.is_joined(place, reach) } by {
    prove grid.row(place) == grid.row(before)
    behind_is_nearest(grid, place)
    ahead_is_nearest(grid, place)
  }
}

// Between one group and the next, there's nothing to send.
pub proof fn between_groups(grid: Grid, from: Int, to: Int, reach: Int) {
  require 0 <= from <= to, not grid.is_joined(from, reach)
  require every place in from..to { not grid.is_first(place, reach) }
  decreases to - from
  claim every place in from..to { not grid.is_changed(place) }
  claim not grid.is_joined(to, reach)
  claim grid.cost_before(to, reach) == grid.cost_before(from, reach)

  if from < to { between_groups(grid, from, to - 1, reach) }
}

// A group runs on in its row until its last change, and each of those places costs a byte.
pub proof fn within_group(grid: Grid, first: Int, last: Int, reach: Int) {
  require first <= last, grid.is_changed(first)
  require every place in first..last { not grid.is_last(place, reach) }
  decreases last - first
  claim every place in first + 1..last + 1 { grid.is_joined(place, reach) }
  claim grid.row(last) == grid.row(first)
  claim grid.cost_before(last + 1, reach) == grid.cost_before(first + 1, reach) + last - first

  if first < last {
    within_group(grid, first, last - 1, reach)
    next_place_joins(grid, last - 1, reach)
  }
}

pub proof fn cost_grows(grid: Grid, from: Int, to: Int, reach: Int) {
  require 0 <= from <= to
  decreases to - from
  claim grid.cost_before(from, reach) <= grid.cost_before(to, reach)

  if from < to { cost_grows(grid, from, to - 1, reach) }
}
