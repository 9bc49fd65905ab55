// Facts about the bits of one word.

part of changes

proof fn lowest_bit(word: u64) {
  require word != 0
  claim has_bit(word, word.trailing_zeros())
  claim every k in 0..word.trailing_zeros() { not has_bit(word, k) }
}

proof fn highest_bit(word: u64) {
  require word != 0
  claim has_bit(word, 63 - word.leading_zeros())
  claim every k in 64 - word.leading_zeros()..64 { not has_bit(word, k) }
}

proof fn same_bits(a: u64, b: u64) {
  require every k in 0..64 { has_bit(a, k) == has_bit(b, k) }
  claim a == b
}

// Whether a word has any of the bits from..to. The range may run past its ends.
spec fn has_any(word: u64, from: Int, to: Int) -> Bool {
  opaque

  any k in from..to { has_bit(word, k) }
}

// Bit k of `spread` says whether `word` has any of the bits k + from..k + to.
spec fn is_spread(spread: u64, word: u64, from: Int, to: Int) -> Bool {
  opaque

  every k in 0..64 { has_bit(spread, k) == has_any(word, k + from, k + to) }
}

proof fn spreads_down(spread: u64, word: u64, from: Int, to: Int, step: Int) {
  require is_spread(spread, word, from, to), 0 <= step <= to - from, step < 64, from >= 0
  claim is_spread(spread | (spread >> step), word, from, to + step)
}

proof fn spreads_up(spread: u64, word: u64, from: Int, to: Int, step: Int) {
  require is_spread(spread, word, from, to), 0 <= step <= to - from, step < 64, to <= 0
  claim is_spread(spread | (spread <<% step), word, from - step, to)

  prove every k in 0..64 {
    has_bit(spread | (spread <<% step), k) == has_any(word, k + from - step, k + to)
  }
}

// The number of a word's bits that are set, below a position.
spec fn ones_below(word: u64, end: Int) -> Int {
  decreases max(end, 0)

  if end <= 0 { 0 } else { ones_below(word, end - 1) + Int(has_bit(word, end - 1)) }
}
