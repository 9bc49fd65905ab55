// Why `Groups` visits each group of its page once, and in order.

part of changes

// The bits of a word that are at or after a place.
spec fn remaining(words: [u64], index: Int, from: Int) -> u64 {
  opaque

  require from >= 0
  claim every k in 0..64 {
    has_bit(result, k) == (index * 64 + k >= from and has_place(words, index * 64 + k))
  }

  if index < from / 64 or index >= words.size { return 0 }
  if index > from / 64 { words[index] } else { words[index] & ~((u64(1) <<% (from % 64)) -% 1) }
}

// `words_left` and `bits_left` have just what remains of a page.
spec fn is_page_at(
  firsts: [u64],
  first_word: Int,
  words_left: u64,
  bits_left: u64,
  from: Int,
) -> Bool {
  opaque

  index = first_word + words_left.trailing_zeros()
  0 <= first_word * 64 <= from
    and (every k in 0..64 {
      has_bit(words_left, k) == (remaining(firsts, first_word + k, from) != 0)
    })
    and (words_left == 0
      or index < firsts.size and firsts[index] & bits_left == remaining(firsts, index, from))
}

proof fn mask_keeps_the_rest(firsts: [u64], index: Int, rest: u64, from: Int) {
  require from >= 0, remaining(firsts, index, from) != 0
  require if rest == 0 { index * 64 >= from } else { rest == remaining(firsts, index, from) }
  claim 0 <= index < firsts.size
    and firsts[index] & (rest -% u64(rest == 0)) == remaining(firsts, index, from)
}

proof fn page_starts(firsts: [u64], occupied: u64, rest: u64, from: Int) {
  spec first_word = from / page_size * page_words
  spec is_spent = u64(rest == 0)

  require 0 <= from < firsts.size * 64, rest == remaining(firsts, from / 64, from)
  require every k in 0..64 {
    has_bit(occupied, k) == (first_word + k < firsts.size and firsts[first_word + k] != 0)
  }

  spec words_left = occupied & (~is_spent <<% (from / 64 % page_words))
  claim is_page_at(firsts, first_word, words_left, rest -% is_spent, from)

  prove every k in 0..64 {
    has_bit(words_left, k) == (remaining(firsts, first_word + k, from) != 0)
  }

  if words_left != 0 {
    index = first_word + words_left.trailing_zeros()
    mask_keeps_the_rest(firsts, index, rest, from)
  }
}

// No group starts before the first of the words that are left.
proof fn spent_words_are_empty(
  firsts: [u64],
  first_word: Int,
  words_left: u64,
  bits_left: u64,
  from: Int,
) {
  require is_page_at(firsts, first_word, words_left, bits_left, from)
  claim every place in from..(first_word + words_left.trailing_zeros()) * 64 {
    not has_place(firsts, place)
  }
}

proof fn page_goes_on(firsts: [u64], first_word: Int, words_left: u64, bits_left: u64, from: Int) {
  spec index = first_word + words_left.trailing_zeros()

  require is_page_at(firsts, first_word, words_left, bits_left, from),
    words_left != 0,
    0 <= index < firsts.size

  spec word = firsts[index] & bits_left
  spec first = index * 64 + word.trailing_zeros()
  spec rest = word & (word -% 1)
  spec is_spent = u64(rest == 0)
  spec words_after = words_left & (words_left -% is_spent)
  claim word != 0 and from <= first and has_place(firsts, first)
  claim every place in from..first { not has_place(firsts, place) }
  claim is_page_at(firsts, first_word, words_after, rest -% is_spent, first + 1)

  spent_words_are_empty(firsts, first_word, words_left, bits_left, from)
  lowest_bit(words_left)
  prove word == remaining(firsts, index, from) and word != 0
  prove from <= first and has_place(firsts, first)
  prove every place in max(from, index * 64)..first { not has_place(firsts, place) }

  prove every k in 0..64 {
    has_bit(rest, k) == (has_bit(word, k) and k > word.trailing_zeros())
  }

  same_bits(rest, remaining(firsts, index, first + 1))
  prove every k in 0..64 {
    has_bit(words_after, k) == (remaining(firsts, first_word + k, first + 1) != 0)
  } by {
    lowest_bit_goes(words_left, is_spent, k)
    if first_word + k != index {
      unfold remaining(firsts, first_word + k, from)
      unfold remaining(firsts, first_word + k, first + 1)
    }
  }

  if words_after != 0 {
    lowest_bit(words_after)
    next = first_word + words_after.trailing_zeros()
    mask_keeps_the_rest(firsts, next, rest, first + 1)
  }
}

proof fn lowest_bit_goes(word: u64, is_spent: u64, k: Int) {
  require is_spent <= 1, 0 <= k < 64
  claim has_bit(word & (word -% is_spent), k)
    == (has_bit(word, k) and (is_spent == 0 or k != word.trailing_zeros()))
}

// Two words, shifted together, have the 64 places from `first` on.
proof fn places_are_read(words: [u64], index: Int, shift: Int, ahead: u64) {
  require 0 <= index < words.size - 1, 0 <= shift < 64
  require ahead == (words[index] >> shift) | ((words[index + 1] <<% 1) <<% (63 - shift))

  spec first = index * 64 + shift
  claim every place in first..first + 64 {
    has_place(words, place) == has_bit(ahead, place - first)
  }
}
