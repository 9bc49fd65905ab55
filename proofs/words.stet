// Facts about the bits of one word.

part of changes

proof fn lowest_bit(word: u64) {
  require word != 0
  claim has_bit(word, word.trailing_zeros())
  claim every k in 0..word.trailing_zeros() { not has_bit(word, k) }
}

proof fn highest_bit(word: u64) {
  require word != 0
  claim has_bit(word, 63 - word.leading_zeros())
  claim every k in 64 - word.leading_zeros()..64 { not has_bit(word, k) }
}

proof fn same_bits(a: u64, b: u64) {
  require every k in 0..64 { has_bit(a, k) == has_bit(b, k) }
  claim a == b
}

// Whether a word has any of the bits from..to. The range may run past its ends.
spec fn has_any(word: u64, from: Int, to: Int) -> Bool {
  opaque

  any k in from..to { has_bit(word, k) }
}

proof fn ranges_join(word: u64, from: Int, end: Int, later: Int, to: Int) {
  require from <= later <= end <= to
  claim has_any(word, from, to) == (has_any(word, from, end) or has_any(word, later, to))

  unfold has_any(word, from, to)
  unfold has_any(word, from, end)
  unfold has_any(word, later, to)
}

// Bit k of `spread` says whether `word` has any of the bits k + from..k + to.
spec fn is_spread(spread: u64, word: u64, from: Int, to: Int) -> Bool {
  opaque

  every k in 0..64 { has_bit(spread, k) == has_any(word, k + from, k + to) }
}

proof fn shift_is_spread(word: u64, shift: Int) {
  require 0 <= shift < 64
  claim is_spread(word >> shift, word, shift, shift + 1)
  claim is_spread(word <<% shift, word, -shift, 1 - shift)

  prove every k in 0..64 {
    has_bit(word >> shift, k) == has_any(word, k + shift, k + shift + 1)
  } by {
    prove has_bit(word >> shift, k) == has_bit(word, k + shift)
    unfold has_any(word, k + shift, k + shift + 1)
  }

  prove every k in 0..64 {
    has_bit(word <<% shift, k) == has_any(word, k - shift, k + 1 - shift)
  } by {
    prove has_bit(word <<% shift, k) == has_bit(word, k - shift)
    unfold has_any(word, k - shift, k + 1 - shift)
  }

  unfold is_spread(word >> shift, word, shift, shift + 1)
  unfold is_spread(word <<% shift, word, -shift, 1 - shift)
}

proof fn spreads_down(spread: u64, word: u64, from: Int, to: Int, step: Int) {
  require is_spread(spread, word, from, to), 0 <= step <= to - from, step < 64, from >= 0
  claim is_spread(spread | (spread >> step), word, from, to + step)

  unfold is_spread(spread, word, from, to)
  prove every k in 0..64 {
    has_bit(spread | (spread >> step), k) == has_any(word, k + from, k + to + step)
  } by {
    prove has_bit(spread | (spread >> step), k) == (has_bit(spread, k) or has_bit(spread, k + step))
    ranges_join(word, k + from, k + to, k + step + from, k + step + to)
    if k + step >= 64 { unfold has_any(word, k + step + from, k + step + to) }
  }

  unfold is_spread(spread | (spread >> step), word, from, to + step)
}

proof fn spreads_up(spread: u64, word: u64, from: Int, to: Int, step: Int) {
  require is_spread(spread, word, from, to), 0 <= step <= to - from, step < 64, to <= 0
  claim is_spread(spread | (spread <<% step), word, from - step, to)

  unfold is_spread(spread, word, from, to)
  prove every k in 0..64 {
    has_bit(spread | (spread <<% step), k) == has_any(word, k + from - step, k + to)
  } by {
    prove has_bit(spread | (spread <<% step), k)
      == (has_bit(spread, k) or has_bit(spread, k - step))
    ranges_join(word, k - step + from, k - step + to, k + from, k + to)
    if k < step { unfold has_any(word, k - step + from, k - step + to) }
  }

  unfold is_spread(spread | (spread <<% step), word, from - step, to)
}

// The number of a word's bits that are set, below a position.
spec fn ones_below(word: u64, end: Int) -> Int {
  decreases max(end, 0)

  if end <= 0 { 0 } else { ones_below(word, end - 1) + Int(has_bit(word, end - 1)) }
}

proof fn ones_are_counted(word: u64, end: Int) {
  require 0 <= end < 64
  decreases end
  claim word.count_ones() == ones_below(word, end) + (word >> end).count_ones()

  if end > 0 {
    ones_are_counted(word, end - 1)
    low_bit_is_counted(word >> (end - 1))
    prove (word >> (end - 1)) >> 1 == word >> end
  }
}

proof fn low_bit_is_counted(word: u64) {
  claim word.count_ones() == (word >> 1).count_ones() + Int(word & 1 == 1) by bits
}

proof fn all_ones_are_counted(word: u64) {
  claim word.count_ones() == ones_below(word, 64)

  ones_are_counted(word, 63)
  prove (word >> 63).count_ones() == Int(has_bit(word, 63)) by bits
}
