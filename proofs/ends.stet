// Why `find_ends` finds the first and last change of each group.

part of changes

// The words on either side of a lane, or 0 past the end of its row.
spec fn word_before(own: Words, lane: Int, words_in_row: u64) -> u64 {
  require 0 <= lane < lanes, words_in_row > 0

  if u64(lane) & (words_in_row - 1) != 0 { own[(lane + lanes - 1) % lanes] } else { 0 }
}

spec fn word_after(own: Words, lane: Int, words_in_row: u64) -> u64 {
  require 0 <= lane < lanes, words_in_row > 0

  if u64(lane + 1) & (words_in_row - 1) != 0 { own[(lane + 1) % lanes] } else { 0 }
}

// `firsts` has the changes of a word that no earlier change reaches.
spec fn are_firsts(firsts: u64, word: u64, previous: u64, reach: Int) -> Bool {
  opaque

  every k in 0..64 {
    has_bit(firsts, k)
      == (has_bit(word, k)
        and not has_any(word, k - reach, k)
        and not has_any(previous, k + 64 - reach, k + 64))
  }
}

// `lasts` has those that no later change reaches.
spec fn are_lasts(lasts: u64, word: u64, next: u64, reach: Int) -> Bool {
  opaque

  every k in 0..64 {
    has_bit(lasts, k)
      == (has_bit(word, k)
        and not has_any(word, k + 1, k + 1 + reach)
        and not has_any(next, 0, k + reach - 63))
  }
}

// The subtraction that fills in a word's groups. It borrows if the lowest change isn't a first.
spec fn filled_in(firsts: u64, lasts: u64, word: u64) -> u64 {
  opaque

  (lasts <<% 1) -% (firsts | u64(word != 0 and not has_bit(firsts, word.trailing_zeros())))
}

proof fn firsts_are_found(word: u64, previous: u64, after: u64, left: u64, reach: Int) {
  require is_spread(after, word, -reach, 0), is_spread(left, previous, 64 - reach, 64)

  spec firsts = word & ~(after | left)
  claim are_firsts(firsts, word, previous, reach)
  claim (word & left != 0) == (word != 0 and not has_bit(firsts, word.trailing_zeros()))

  unfold is_spread(after, word, -reach, 0)
  unfold is_spread(left, previous, 64 - reach, 64)
}

proof fn lasts_are_found(word: u64, next: u64, before: u64, right: u64, reach: Int) {
  require 1 <= reach < 64, is_spread(before, word, 1, 1 + reach), right == next <<% (64 - reach)

  spec lasts = word & ~(before | right | (0 -% right))
  claim are_lasts(lasts, word, next, reach)

  prove every k in 0..64 {
    has_bit(lasts, k)
      == (has_bit(word, k) and not has_bit(before, k) and not has_any(next, 0, k + reach - 63))
  } by {
    prove has_bit(lasts, k)
      == (has_bit(word, k)
        and not has_bit(before, k)
        and next.trailing_zeros() >= k + reach - 63) by bits
    if next != 0 { lowest_bit(next) }
  }
}

spec fn Ends.are_right(self, own: Words, lane: Int, reach: Int, words_in_row: u64) -> Bool {
  require 0 <= lane < lanes, words_in_row > 0

  are_firsts(@firsts[lane], own[lane], word_before(own, lane, words_in_row), reach)
    and are_lasts(@lasts[lane], own[lane], word_after(own, lane, words_in_row), reach)
    and @covered[lane] == filled_in(@firsts[lane], @lasts[lane], own[lane])
}

// The arguments of `find_ends`.
spec data Rows { own: Words, reach: Int, words_in_row: u64 } where words_in_row > 0

// Each change has been spread over this many places.
spec fn Rows.are_spread(self, after: Words, before: Words, left: Words, spread: Int) -> Bool {
  every k in 0..lanes { @is_lane_spread(k, after[k], before[k], left[k], spread) }
}

spec fn Rows.is_lane_spread(self, k: Int, after: u64, before: u64, left: u64, spread: Int) -> Bool {
  require 0 <= k < lanes

  is_spread(after, @own[k], -spread, 0)
    and is_spread(before, @own[k], 1, 1 + spread)
    and is_spread(left, word_before(@own, k, @words_in_row), 64 - @reach, 64 - @reach + spread)
}

proof fn spreading_starts(rows: Rows, after: Words, before: Words, left: Words) {
  require 1 <= rows.reach < 64
  require every k in 0..lanes {
    after[k] == rows.own[k] <<% 1 and before[k] == rows.own[k] >> 1
  }

  require every k in 0..lanes {
    left[k] == word_before(rows.own, k, rows.words_in_row) >> (64 - rows.reach)
  }

  claim rows.are_spread(after, before, left, 1)
}

proof fn spreading_goes_on(
  rows: Rows,
  was: (Words, Words, Words),
  now: (Words, Words, Words),
  spread: Int,
  step: Int,
) {
  require 0 <= step <= spread < rows.reach < 64, rows.are_spread(was.0, was.1, was.2, spread)
  require every k in 0..lanes { now.0[k] == was.0[k] | (was.0[k] <<% step) }
  require every k in 0..lanes { now.1[k] == was.1[k] | (was.1[k] >> step) }
  require every k in 0..lanes { now.2[k] == was.2[k] | (was.2[k] >> step) }
  claim rows.are_spread(now.0, now.1, now.2, spread + step)

  prove every k in 0..lanes {
    rows.is_lane_spread(k, now.0[k], now.1[k], now.2[k], spread + step)
  } by {
    previous = word_before(rows.own, k, rows.words_in_row)
    spreads_up(was.0[k], rows.own[k], -spread, 0, step)
    spreads_down(was.1[k], rows.own[k], 1, 1 + spread, step)
    spreads_down(was.2[k], previous, 64 - rows.reach, 64 - rows.reach + spread, step)
  }
}
