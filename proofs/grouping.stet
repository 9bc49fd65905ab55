// Why the ends that are found a word at a time are those of the grid's groups, at the right cost.

part of changes

// These are the ends of the groups in one word of a grid.
spec fn are_ends(layout: Grid, index: Int, firsts: u64, lasts: u64, reach: Int) -> Bool {
  opaque

  every place in index * 64..index * 64 + 64 {
    has_bit(firsts, place - index * 64) == layout.is_first(place, reach)
      and has_bit(lasts, place - index * 64) == layout.is_last(place, reach)
  }
}

// A word of the grid if it's in this row, and otherwise 0.
spec fn word_in_row(layout: Grid, index: Int, row: Int) -> u64 {
  if layout.row(index * 64) == row { layout.changed.get(index) else 0 } else { 0 }
}

spec fn has_change(layout: Grid, row: Int, from: Int, to: Int) -> Bool {
  any place in from..to { layout.is_changed(place) and layout.row(place) == row }
}

proof fn bits_are_changes(layout: Grid, index: Int, row: Int, from: Int, to: Int) {
  spec word = word_in_row(layout, index, row)
  spec start = index * 64
  claim has_any(word, from, to)
    == has_change(layout, row, start + max(from, 0), start + min(to, 64))

  unfold has_any(word, from, to)
}

proof fn change_is_reached(layout: Grid, place: Int, reach: Int) {
  require layout.is_changed(place), 1 <= reach < 64
  claim layout.is_joined(place, reach)
    == has_change(layout, layout.row(place), place - reach, place)
  claim layout.is_joined(place + 1, reach)
    == has_change(layout, layout.row(place), place + 1, place + 1 + reach)

  if layout.is_joined(place, reach) { grid.joined_place_is_bridged(layout, place, reach) }
  if layout.is_joined(place + 1, reach) { grid.joined_place_is_bridged(layout, place + 1, reach) }
  prove every other in place - reach..place {
    if layout.is_changed(other) and layout.row(other) == layout.row(place) {
      layout.is_joined(place, reach)
    }
  } by {
    grid.close_changes_are_joined(layout, other, place, reach)
  }

  prove every other in place + 1..place + 1 + reach {
    if layout.is_changed(other) and layout.row(other) == layout.row(place) {
      layout.is_joined(place + 1, reach)
    }
  } by {
    grid.close_changes_are_joined(layout, place, other, reach)
  }
}

proof fn word_has_ends(layout: Grid, index: Int, firsts: u64, lasts: u64, reach: Int) {
  require 0 <= index < layout.changed.size, 1 <= reach < 64

  spec row = layout.row(index * 64)
  spec word = word_in_row(layout, index, row)

  require are_firsts(firsts, word, word_in_row(layout, index - 1, row), reach)
  require are_lasts(lasts, word, word_in_row(layout, index + 1, row), reach)

  claim are_ends(layout, index, firsts, lasts, reach)

  start = index * 64
  prove every place in start..start + 64 {
    has_bit(firsts, place - start) == layout.is_first(place, reach)
  } by {
    k = place - start
    if layout.is_changed(place) { change_is_reached(layout, place, reach) }
    bits_are_changes(layout, index, row, k - reach, k)
    bits_are_changes(layout, index - 1, row, k + 64 - reach, k + 64)
  }

  prove every place in start..start + 64 {
    has_bit(lasts, place - start) == layout.is_last(place, reach)
  } by {
    k = place - start
    if layout.is_changed(place) { change_is_reached(layout, place, reach) }
    bits_are_changes(layout, index, row, k + 1, k + 1 + reach)
    bits_are_changes(layout, index + 1, row, 0, k + reach - 63)
  }
}

// A bit for each of a word's first places that's joined to the one before it.
spec fn joined_bits(layout: Grid, start: Int, count: Int, reach: Int) -> u64 {
  opaque

  require 0 <= count <= 64
  decreases count
  claim every k in 0..64 {
    has_bit(result, k) == (k < count and layout.is_joined(start + k, reach))
  }

  if count == 0 { return 0 }
  lower = joined_bits(layout, start, count - 1, reach)
  is_joined = layout.is_joined(start + count - 1, reach)
  proof set_bit_if(lower, count - 1, is_joined)
  lower | if is_joined { u64(1) <<% (count - 1) } else { 0 }
}

proof fn borrows_run_through_groups(word: u64, joined: u64) {
  require joined & (~word <<% 1) == (joined & ~word) <<% 1
  claim ((word <<% 1) & ~joined) -% ((word & ~joined) | (joined & 1)) == word | joined by bits
}

proof fn subtracting_fills(word: u64, joined: u64, firsts: u64, lasts: u64) {
  require every k in 0..64 {
    has_bit(firsts, k) == (has_bit(word, k) and not has_bit(joined, k))
  }

  require every k in 0..63 {
    has_bit(lasts, k) == (has_bit(word, k) and not has_bit(joined, k + 1))
  }

  require every k in 0..63 {
    has_bit(word, k) or has_bit(joined, k + 1) == has_bit(joined, k)
  }

  require word != 0 or not has_bit(joined, 0)
  claim filled_in(firsts, lasts, word) == word | joined

  if word != 0 {
    lowest_bit(word)
    prove every k in 0..word.trailing_zeros() + 1 { has_bit(joined, k) == has_bit(joined, 0) }
  }

  prove u64(word != 0 and not has_bit(firsts, word.trailing_zeros())) == joined & 1
  same_bits(firsts, word & ~joined)
  same_bits(lasts <<% 1, (word <<% 1) & ~joined)
  same_bits(joined & (~word <<% 1), (joined & ~word) <<% 1)
  borrows_run_through_groups(word, joined)
}

proof fn word_has_cost(layout: Grid, index: Int, firsts: u64, lasts: u64, reach: Int) {
  require 0 <= index < layout.changed.size,
    1 <= reach < 64,
    are_ends(layout, index, firsts, lasts, reach)

  spec start = index * 64
  spec word = layout.changed[index]
  spec covered = filled_in(firsts, lasts, word)
  claim layout.cost_before(start + 64, reach)
    == layout.cost_before(start, reach)
      + firsts.count_ones() * layout.panel.window_cost
      + covered.count_ones()

  joined = joined_bits(layout, start, 64, reach)
  prove every k in 0..64 { has_bit(word, k) == layout.is_changed(start + k) }
  prove every k in 0..64 {
    has_bit(firsts, k) == layout.is_first(start + k, reach)
      and has_bit(lasts, k) == layout.is_last(start + k, reach)
  } by {
    unfold are_ends(layout, index, firsts, lasts, reach)
  }

  prove every k in 0..63 {
    has_bit(word, k) or has_bit(joined, k + 1) == has_bit(joined, k)
  } by {
    grid.next_place_joins(layout, start + k, reach)
  }

  prove if layout.is_joined(start, reach) { word != 0 } by {
    grid.joined_place_is_bridged(layout, start, reach)
  }

  subtracting_fills(word, joined, firsts, lasts)

  bits_have_cost(layout, start, 64, firsts, covered, reach)
}

proof fn bits_have_cost(
  layout: Grid,
  start: Int,
  count: Int,
  firsts: u64,
  covered: u64,
  reach: Int,
) {
  require start >= 0, count >= 0
  require every k in 0..count { has_bit(firsts, k) == layout.is_first(start + k, reach) }
  require every k in 0..count {
    has_bit(covered, k) == (layout.is_changed(start + k) or layout.is_joined(start + k, reach))
  }

  decreases count
  claim layout.cost_before(start + count, reach)
    == layout.cost_before(start, reach)
      + ones_below(firsts, count) * layout.panel.window_cost
      + ones_below(covered, count)

  if count > 0 {
    bits_have_cost(layout, start, count - 1, firsts, covered, reach)
  }
}

// What the windows in a tally cost.
spec fn tally_cost(panel: Panel, tally: u64) -> Int {
  Int(tally >> 32) * panel.window_cost + Int(u32.wrap(tally))
}

// A tally has counted the groups of this many words.
spec fn is_tally(layout: Grid, tally: u64, words: Int, reach: Int) -> Bool {
  opaque

  tally >> 32 <= words * 64
    and u32.wrap(tally) <= words * 64
    and tally_cost(layout.panel, tally) == layout.cost_before(words * 64, reach)
}

spec fn Ends.tally(self, lane: Int) -> u64 {
  require 0 <= lane < lanes

  u64.wrap(u64(@firsts[lane].count_ones()) << 32) | u64(@covered[lane].count_ones())
}

spec fn total(tallies: Words) -> u64 {
  tallies[0]
    +% tallies[1]
    +% tallies[2]
    +% tallies[3]
    +% tallies[4]
    +% tallies[5]
    +% tallies[6]
    +% tallies[7]
}

// These are eight words of the grid, from `8 * at` on.
spec fn Rows.are_from(self, layout: Grid, at: Int) -> Bool {
  layout.fits_panel()
    and 0 <= at < layout.changed.size / lanes
    and 1 <= @reach < 64
    and @words_in_row * 64 == layout.row_size()
    and every k in 0..lanes { @own[k] == layout.changed[at * lanes + k] }
}

proof fn lane_has_ends(layout: Grid, at: Int, rows: Rows, ends: Ends, k: Int) {
  require rows.are_from(layout, at),
    0 <= k < lanes,
    ends.are_right(rows.own, k, rows.reach, rows.words_in_row)
  claim are_ends(layout, at * lanes + k, ends.firsts[k], ends.lasts[k], rows.reach)

  index = at * lanes + k
  row = layout.row(index * 64)
  prove word_before(rows.own, k, rows.words_in_row) == word_in_row(layout, index - 1, row) by {
    cases layout.row_shift, k
  }

  prove word_after(rows.own, k, rows.words_in_row) == word_in_row(layout, index + 1, row)

  word_has_ends(layout, index, ends.firsts[k], ends.lasts[k], rows.reach)
}

proof fn lane_is_tallied(layout: Grid, at: Int, rows: Rows, ends: Ends, k: Int, tally: u64) {
  require rows.are_from(layout, at),
    0 <= k < lanes,
    ends.are_right(rows.own, k, rows.reach, rows.words_in_row)

  spec index = at * lanes + k
  spec sum = tally +% ends.tally(k)

  require is_tally(layout, tally, index, rows.reach)

  claim is_tally(layout, sum, index + 1, rows.reach)

  lane_has_ends(layout, at, rows, ends, k)
  word_has_cost(layout, index, ends.firsts[k], ends.lasts[k], rows.reach)
  unfold is_tally(layout, tally, index, rows.reach)
  prove sum >> 32 == (tally >> 32) + ends.firsts[k].count_ones()
  prove u32.wrap(sum) == u32.wrap(tally) + ends.covered[k].count_ones()
}

// A tally with the first lanes added to it.
spec fn with_lanes(tally: u64, ends: Ends, count: Int) -> u64 {
  require 0 <= count <= lanes

  if count == 0 { tally } else { with_lanes(tally, ends, count - 1) +% ends.tally(count - 1) }
}

proof fn lanes_are_tallied(layout: Grid, at: Int, rows: Rows, ends: Ends, was: Words, now: Words) {
  require rows.are_from(layout, at), is_tally(layout, total(was), at * lanes, rows.reach)
  require every k in 0..lanes { ends.are_right(rows.own, k, rows.reach, rows.words_in_row) }
  require every k in 0..lanes { now[k] == was[k] +% ends.tally(k) }
  claim is_tally(layout, total(now), (at + 1) * lanes, rows.reach)

  prove every k in 0..lanes + 1 {
    is_tally(layout, with_lanes(total(was), ends, k), at * lanes + k, rows.reach)
  } by {
    if k > 0 {
      lane_is_tallied(layout, at, rows, ends, k - 1, with_lanes(total(was), ends, k - 1))
    }
  }

  prove total(now) == with_lanes(total(was), ends, lanes) by {
    unfold with_lanes(total(was), ends, lanes) 9
  }
}

proof fn words_have_ends(layout: Grid, firsts: [u64], lasts: [u64], reach: Int) {
  require firsts.size == layout.changed.size, lasts.size >= firsts.size
  require every index in 0..firsts.size {
    are_ends(layout, index, firsts[index], lasts[index], reach)
  }

  claim layout.has_firsts(firsts, reach) and layout.has_lasts(lasts, reach)
}
