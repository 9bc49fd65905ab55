// Which bytes of the display are out of date, as one bit each, and the searches that group them.

import masks

// Byte n is bit n % 64 of word n / 64. The last word is always zero, so that 64 bits can be read
// from any position.
pub type Changes { words: List<u64>, pub readonly size: Size } where words.size == size / 64 + 2

pub fn Changes.new(size: Size) -> Changes {
  Changes { words: List.filled(size / 64 + 2, u64(0)), size }
}

// Marks just the bytes that differ.
pub fn Changes.compare(edit self, wanted: [u8], sent: [u8]) {
  require wanted.size == @size, sent.size == @size

  mark_differences(wanted, sent, edit @words)
}

simd fn mark_differences(wanted: [u8], sent: [u8], edit words: [u64]) {
  require sent.size == wanted.size, words.size > wanted.size / 64

  whole_words = wanted.size / 64
  for index in 0..whole_words {
    words[index] = masks.bitmask_x64(k => wanted[index * 64 + k] != sent[index * 64 + k])
  }

  var rest = u64(0)
  for k in 0..wanted.size % 64 {
    if wanted[whole_words * 64 + k] != sent[whole_words * 64 + k] { rest |= u64(1) << k }
  }

  words[whole_words] = rest
}

// Also marks the bytes in from..to, whether or not they differ.
pub fn Changes.mark(edit self, from: Size, to: Size) {
  require from <= to <= @size

  var at = from
  while at < to {
    count = min(to - at, 64 - at % 64)
    @words[at / 64] |= low_bits(count) <<% (at % 64)
    at += count
  }
}

// Returns the position of the first change in from..to.
pub inline fn Changes.first(self, from: Size, to: Size) -> Size? {
  require to <= @size
  claim if result is some(at) { from <= at < to }

  var at = from
  while at < to {
    bits = @words[at / 64] >> (at % 64)
    if bits != 0 {
      found = at + bits.trailing_zeros()
      return if found < to { found } else { none }
    }

    at = (at / 64 + 1) * 64
  }

  none
}

// Returns the end of the group that begins with the change at start. That's just after its last
// change before the limit. A group goes on across as many as max_gap unchanged bytes at a time.
pub inline fn Changes.group_end(self, start: Size, limit: Size, max_gap: Size) -> Size {
  require start < limit <= @size
  claim start < result <= limit

  var end = start + 1
  while end < limit {
    // This passes over all the gaps in the next 64 bytes at once, so that scattered changes take no
    // longer than a solid run.
    step = (~within_reach(@bits_from(end, limit), max_gap)).trailing_zeros()
    end += step
    if step + max_gap < 64 { break }

    // The gap that stopped it runs past those 64 bytes, so it may still be short enough.
    next = @first(end, min(end + max_gap + 1, limit)) else break
    end = next + 1
  }

  end
}

// Returns the bits of the first 64 bytes in from..to.
inline fn Changes.bits_from(self, from: Size, to: Size) -> u64 {
  require from < to <= @size
  claim if to - from < 64 { result < u64(1) << (to - from) }

  shift = from % 64
  bits = (@words[from / 64] >> shift) | ((@words[from / 64 + 1] <<% 1) <<% (63 - shift))
  bits & low_bits(min(to - from, 64))
}

inline fn low_bits(count: Int) -> u64 {
  require 1 <= count <= 64

  u64.max_value() >> (64 - count)
}

// Sets each bit that has a set bit at most `distance` places above it.
inline fn within_reach(bits: u64, distance: Size) -> u64 {
  claim every top in 0..64 {
    if bits < u64(1) << top { result < u64(1) << top }
  }

  var reached = bits, covered = 1
  wanted = min(distance + 1, 64)
  while covered < wanted {
    invariant every top in 0..64 {
      if bits < u64(1) << top { reached < u64(1) << top }
    }

    shift = min(covered, wanted - covered)
    reached |= reached >> shift
    covered += shift
  }

  reached
}
