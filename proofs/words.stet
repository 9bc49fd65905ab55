// Facts about the bits of one word.

part of changes

proof fn lowest_bit(word: u64) {
  require word != 0
  claim has_bit(word, word.trailing_zeros())
  claim every k in 0..word.trailing_zeros() { not has_bit(word, k) }
}

proof fn highest_bit(word: u64) {
  require word != 0
  claim has_bit(word, 63 - word.leading_zeros())
  claim every k in 64 - word.leading_zeros()..64 { not has_bit(word, k) }
}
