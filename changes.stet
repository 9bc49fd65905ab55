// Which bytes of the display are out of date, and where each group of them starts and ends.
//
// Each of those is a set of places, with a bit for each. A row takes 64, 128 or 256 places, even if
// it has fewer bytes, so that no word is shared by two rows and finding a row needs no division.

part proofs/comparing, proofs/ends, proofs/grouping, proofs/joining, proofs/paging, proofs/words

import masks
import ./grid { Grid, has_none, has_place, is_next }
import ./panel { Panel, Width }

pub type Place = Int where 0 <= it < 1 << 16

// The words that are worked on at once. They always make up whole rows.
const lanes = 8

// A page has 64 words, so that one more word can say which of them to visit.
const page_words = 64
pub const page_size = page_words * 64

// The longest gap that fits between two changes in one word.
const widest_gap = 62

pub type Changes {
  pub readonly panel: Panel,
  row_shift: Int where 6 <= it <= 8,  // A row takes 1 << row_shift places.
  changed: List<u64>,
  pub readonly firsts: List<u64>,  // The first change of each group.
  // This has a spare word, so that 64 bits can be read from any place.
  pub readonly lasts: List<u64>,
} where firsts.size == changed.size, lasts.size == changed.size + 1, changed.size <= 1024
  claim Grid { panel: @panel, row_shift: @row_shift, changed: @changed }.fits_panel()
  claim Grid { panel: @panel, row_shift: @row_shift, changed: @changed }.is_tidy()

pub spec fn Changes.grid(self) -> Grid {
  Grid { panel: @panel, row_shift: @row_shift, changed: @changed }
}

pub fn Changes.new(panel: Panel) -> Changes {
  claim result.panel == panel

  row_shift = max((panel.width - 1).bit_width(), 6)
  words = (panel.rows << (row_shift - 6)).round_up(lanes)
  Changes {
    panel,
    row_shift,
    changed: List.filled(words, u64(0)),
    firsts: List.filled(words, u64(0)),
    lasts: List.filled(words + 1, u64(0)),
  }
}

pub inline fn Changes.page_count(self) -> Size { (@changed.size + page_words - 1) / page_words }

pub inline fn Changes.row(self, place: Place) -> u8 {
  proved require place < @grid().size()
  claim result == @grid().row(place)

  u8(place >> @row_shift)
}

pub inline fn Changes.column(self, place: Place) -> u8 {
  claim result == @grid().column(place)

  u8(place & ((1 << @row_shift) - 1))
}

// The position of a place's byte in the display's memory.
pub inline fn Changes.position(self, place: Place) -> Size {
  proved require @grid().is_shown(place)
  claim result == @grid().position(place) and result < @panel.size()

  Int(@row(place)) * @panel.width + @column(place)
}

// The place of the byte at a position.
pub inline fn Changes.place(self, at: Size) -> Place {
  proved require at < @panel.size()
  claim result == @grid().place(at)

  proof unfold @grid().place(at)
  ((at / @panel.width) << @row_shift) + at % @panel.width
}

// Marks just the bytes that differ, and returns whether there are any.
pub inline fn Changes.compare(edit self, wanted: [u8], sent: [u8]) -> Bool {
  require wanted.size == sent.size
  proved require wanted.size == @panel.size()
  claim @grid().marks(wanted, sent)
  claim result or wanted == sent
  claim never panics

  if @panel.width != 1 << @row_shift { return @compare_short_rows(wanted, sent) }

  prove wanted.size == @grid().row_start(@panel.rows)

  var any = u64(0)
  for index, edit word in @changed[..wanted.size / 64] {
    invariant every place in 0..index * 64 {
      has_place(@changed, place) == (wanted[place] != sent[place])
    }

    invariant every rest in index..@changed.size { @changed[rest] == (old @changed)[rest] }
    invariant if any == 0 {
      every at in 0..index * 64 { wanted[at] == sent[at] }
    }

    word = differences(wanted, sent, index * 64)
    any |= word
  }

  any != 0
}

// Compares rows that have fewer bytes than places.
simd fn Changes.compare_short_rows(edit self, wanted: [u8], sent: [u8]) -> Bool {
  require wanted.size == sent.size
  proved require wanted.size == @panel.size()
  claim @grid().marks(wanted, sent)
  claim result or wanted == sent
  claim never panics

  // A narrow panel has far more places than bytes, so this is much quicker when nothing has
  // changed.
  if wanted == sent {
    @changed.fill(0)
    return false
  }

  spec layout = @grid()
  prove every index in 0..@changed.size {
    layout.is_shown(index * 64) or is_marked(layout, index, @changed[index], wanted, sent)
  } by {
    spare_word_is_marked(layout, index, wanted, sent)
  }

  for column in 0..@panel.width by 64 {
    invariant column % 64 == 0
    invariant every index in 0..@changed.size {
      is_pending(layout, index, column, 0)
        or is_marked(layout, index, @changed[index], wanted, sent)
    }

    in_row = u64.max_value() >> max(column + 64 - @panel.width, 0)
    for row in 0..@panel.rows {
      invariant every index in 0..@changed.size {
        is_pending(layout, index, column, row)
          or is_marked(layout, index, @changed[index], wanted, sent)
      }

      prove row * @panel.width + @panel.width <= wanted.size
      word = differences_to_end(wanted, sent, row * @panel.width + column)
      proof short_word_is_marked(layout, row, column, word, in_row, wanted, sent)
      @changed[((row << @row_shift) + column) / 64] = word & in_row
    }
  }

  proof all_words_are_marked(layout, @changed, wanted, sent)
  true
}

inline fn differences(wanted: [u8], sent: [u8], at: Size) -> u64 {
  require wanted.size == sent.size, at + 64 <= sent.size
  claim every k in 0..64 { has_bit(result, k) == (wanted[at + k] != sent[at + k]) }

  masks.bitmask_x64(k => wanted[at + k] != sent[at + k])
}

// Like `differences`, but there may be fewer than 64 bytes left.
inline fn differences_to_end(wanted: [u8], sent: [u8], at: Size) -> u64 {
  require wanted.size == sent.size, at < sent.size
  claim has_differences(result, wanted, sent, at)

  if sent.size >= 64 {
    from = min(at, sent.size - 64)
    return differences(wanted, sent, from) >> (at - from)
  }

  var word = u64(0)
  for k in 0..sent.size - at { word |= u64(wanted[at + k] != sent[at + k]) << k }
  word
}

// Groups the changes of each row, across gaps that are no longer than a window's cost. Returns what
// it would cost to send a window for each group.
pub inline fn Changes.group(edit self) -> Int {
  spec layout = (old self).grid()
  claim identical(@grid(), layout)
  claim layout.has_firsts(@firsts, layout.reach()) and layout.has_lasts(@lasts, layout.reach())
  claim result == layout.cost()
  claim never panics

  reach = min(@panel.window_cost, widest_gap) + 1
  var tallies = [u64(0); lanes]
  for at in 0..@changed.size / lanes {
    invariant is_tally(layout, total(tallies), at * lanes, reach)

    var own = [u64(0); lanes]
    for k in 0..lanes { own[k] = @changed[at * lanes + k] }

    ends = find_ends(own, reach, words_in_row: u64(1) << (@row_shift - 6))
    spec rows = Rows { own, reach, words_in_row: u64(1) <<% (@row_shift - 6) }
    prove every k in 0..lanes {
      are_ends(layout, at * lanes + k, ends.firsts[k], ends.lasts[k], reach)
    } by {
      lane_has_ends(layout, at, rows, ends, k)
    }

    for k in 0..lanes { @firsts[at * lanes + k] = ends.firsts[k] }
    for k in 0..lanes { @lasts[at * lanes + k] = ends.lasts[k] }

    // A tally has the windows in its high half and their bytes in its low half. Neither can pass
    // 1 << 16, so these sums don't wrap.
    spec earlier = tallies
    for k in 0..lanes {
      tallies[k] =
        tallies[k] +% ((u64(ends.firsts[k].count_ones()) << 32) | u64(ends.covered[k].count_ones()))
    }

    proof lanes_are_tallied(layout, at, rows, ends, earlier, tallies)
  }

  var tally = u64(0)
  for k in 0..lanes { tally = tally +% tallies[k] }
  proof words_have_ends(layout, @firsts, @lasts, reach)
  cost = Int(tally >> 32) * @panel.window_cost + Int(u32.wrap(tally))
  if @panel.window_cost > widest_gap { cost - @join_across_long_gaps() } else { cost }
}

type Words = [u64; lanes]

// The first and last change of each group, and all of the places that the groups cover.
data Ends { firsts: Words = [0; lanes], lasts: Words = [0; lanes], covered: Words = [0; lanes] }

// Finds the groups of some whole rows. Changes are grouped if they're at most `reach` places apart.
inline fn find_ends(own: Words, reach: Int, words_in_row: u64) -> Ends {
  require 1 <= reach <= widest_gap + 1, words_in_row > 0
  claim every k in 0..lanes { result.are_right(own, k, reach, words_in_row) }

  // These are the changes in the words on either side, in the same row, that can reach this one.
  var left = [u64(0); lanes], right = [u64(0); lanes]
  for k in 0..lanes { left[k] = own[(k + lanes - 1) % lanes] }
  for k in 0..lanes { right[k] = own[(k + 1) % lanes] }
  for k in 0..lanes {
    left[k] = if u64(k) & (words_in_row - 1) != 0 { left[k] >> (64 - reach) } else { 0 }
    right[k] = if u64(k + 1) & (words_in_row - 1) != 0 { right[k] <<% (64 - reach) } else { 0 }
  }

  // Each change is spread over the places that it reaches, twice as far in each pass.
  var after = [u64(0); lanes], before = [u64(0); lanes], spread = 1
  for k in 0..lanes { (after[k], before[k]) = (own[k] <<% 1, own[k] >> 1) }

  spec rows = Rows { own, reach, words_in_row }
  proof spreading_starts(rows, after, before, left)
  while spread < reach {
    // Each change has been spread over `spread` places, on both sides.
    invariant 1 <= spread <= reach and rows.are_spread(after, before, left, spread)

    step = min(spread, reach - spread)
    spec earlier = (after, before, left)
    for k in 0..lanes {
      after[k] |= after[k] <<% step
      before[k] |= before[k] >> step
      left[k] |= left[k] >> step
    }

    proof spreading_goes_on(rows, earlier, (after, before, left), spread, step)
    spread += step
  }

  var ends = Ends {}
  for k in 0..lanes {
    invariant every done in 0..k { ends.are_right(own, done, reach, words_in_row) }

    proof firsts_are_found(own[k], word_before(own, k, words_in_row), after[k], left[k], reach)
    proof lasts_are_found(own[k], word_after(own, k, words_in_row), before[k], right[k], reach)

    // A word and its negation have every bit from its lowest up, so `right` needs no passes.
    ends.firsts[k] = own[k] & ~(after[k] | left[k])
    ends.lasts[k] = own[k] & ~(before[k] | right[k] | (0 -% right[k]))

    // Subtracting fills in each group. One that comes from the word before starts at bit 0.
    ends.covered[k] = (ends.lasts[k] <<% 1) -% (ends.firsts[k] | u64(own[k] & left[k] != 0))
  }

  ends
}

// Joins groups across the gaps that are too long for `find_ends`, and returns what that saves.
fn Changes.join_across_long_gaps(edit self) -> Int {
  spec layout = (old self).grid()
  proved require @panel.window_cost > widest_gap
  proved require layout.has_firsts(@firsts, short_reach) and layout.has_lasts(@lasts, short_reach)
  claim identical(@grid(), layout)
  claim layout.has_firsts(@firsts, layout.reach()) and layout.has_lasts(@lasts, layout.reach())
  claim result == layout.cost_before(layout.size(), short_reach) - layout.cost()
  claim 0 <= result <= 1 << 41  // An importer needs this, to prove that a tick never panics.
  claim never panics

  var saved = 0, previous: Place? = none
  for index, word in @changed {
    invariant is_previous(layout, previous else -1, index * 64)
    invariant is_joined_to(layout, previous else -1, @firsts, @lasts, saved)
    invariant 0 <= saved <= index << 31

    if word == 0 { continue }

    first = index * 64 + word.trailing_zeros()
    proof lowest_bit(word)
    proof highest_bit(word)
    spec earlier = (@firsts[..], @lasts[..], saved)
    if previous is some(last) and @row(last) == @row(first) {
      gap = first - last - 1
      if widest_gap < gap <= @panel.window_cost {
        @firsts[first / 64] &= ~bit(first)
        @lasts[last / 64] &= ~bit(last)
        saved += @panel.window_cost - gap
      }
    }

    proof joining_goes_on(
      layout,
      previous else -1,
      first,
      index * 64 + 63 - word.leading_zeros(),
      earlier,
      (@firsts, @lasts, saved),
    )
    previous = index * 64 + 63 - word.leading_zeros()
  }

  proof joining_ends(layout, previous else -1, @firsts, @lasts, saved)
  saved
}

inline fn bit(place: Place) -> u64 { u64(1) << (place % 64) }

// Returns the first change at or after a place.
pub inline fn Changes.first_from(self, place: Place) -> Place? {
  proved require place < @grid().size()
  claim if result is some(found) { place <= found and @grid().is_changed(found) }
  claim every passed in place..(result else @grid().size()) { not @grid().is_changed(passed) }

  first_bit(@changed, place)
}

inline fn first_bit(words: [u64], from: Place) -> Place? {
  require words.size <= 1025
  proved require from < words.size * 64
  proved require words.size <= 1024 or not has_none(words, from, 1 << 16)
  claim if result is some(found) { from <= found and has_place(words, found) }
  claim every passed in from..(result else words.size * 64) { not has_place(words, passed) }

  var index = from / 64, word = words[from / 64] & ~(bit(from) - 1)
  while word == 0 {
    invariant from / 64 <= index < words.size
    invariant every k in 0..64 {
      has_bit(word, k) == (has_bit(words[index], k) and index * 64 + k >= from)
    }

    invariant every passed in from..index * 64 { not has_place(words, passed) }

    index += 1
    if index >= words.size { return none }
    word = words[index]
  }

  index * 64 + word.trailing_zeros()
}

// Returns the last change before a place. There has to be one.
pub inline fn Changes.last_before(self, place: Place) -> Place {
  proved require place < @grid().size() and not has_none(@changed, 0, place)
  claim result < place and @grid().is_changed(result)
  claim every passed in result + 1..place { not @grid().is_changed(passed) }

  var index = place / 64, word = @changed[place / 64] & (bit(place) - 1)
  while word == 0 {
    invariant every k in 0..64 {
      has_bit(word, k) == (has_bit(@changed[index], k) and index * 64 + k < place)
    }

    invariant every passed in index * 64 + 64..place { not has_place(@changed, passed) }

    index -= 1
    word = @changed[index]
  }

  proof highest_bit(word)
  index * 64 + 63 - word.leading_zeros()
}

// Has a group start at this change, though the one that it's in still runs to the same end.
pub inline fn Changes.start_group_at(edit self, place: Place) {
  proved require place < @grid().size()
  claim identical(@grid(), (old self).grid()) and @lasts == old @lasts
  claim every other in 0..@grid().size() {
    has_place(@firsts, other) == (other == place or has_place(old @firsts, other))
  }

  @firsts[place / 64] |= bit(place)
}

// Goes through the groups of one page, with no branch on which words they're in.
pub type Groups {
  pub readonly firsts: [u64],
  pub readonly lasts: [u64],
  pub readonly first_word: Int where 0 <= it <= 1024 - page_words,
  words_left: u64,  // A bit for each word of the page in which a group is still to start.
  bits_left: u64,  // The bits of the first of those words that haven't been passed.
  pub readonly from: ProofOnly<Int>,  // The groups that start before this place have been passed.
} where lasts.size == firsts.size + 1, firsts.size <= 1024
  claim is_page_at(@firsts, @first_word, @words_left, @bits_left, @from)

// Each group ends within a row's length of its start.
pub spec fn every_group_ends(firsts: [u64], lasts: [u64]) -> Bool {
  opaque

  every first in 0..firsts.size * 64 {
    if has_place(firsts, first) {
      not has_none(lasts, first, min(first + 256, firsts.size * 64))
    }
  }
}

// The groups that start between a place and the end of its page.
pub inline fn Changes.groups_from(self, from: Place) -> Groups {
  proved require from < @grid().size()
  claim result.firsts == @firsts and result.lasts == @lasts
  claim result.from == from and result.first_word == from / page_size * page_words

  first_word = from / page_size * page_words
  page = @firsts[first_word..].first_items(page_words)
  var occupied = u64(0), at = 0
  while at + lanes <= page.size {
    invariant at % lanes == 0 and 0 <= at <= page.size

    var found = u64(0)
    for k in 0..lanes {
      found |= if page[at + k] != 0 { u64(1) << k } else { 0 }
    }

    prove every k in 0..64 { has_bit(found, k) == (k < lanes and page[at + k] != 0) }

    occupied |= found <<% at
    at += lanes
  }

  rest = @firsts[from / 64] & ~(bit(from) - 1)
  is_spent = u64(rest == 0)
  proof page_starts(@firsts, occupied, rest, from)
  Groups {
    firsts: @firsts,
    lasts: @lasts,
    first_word,
    words_left: occupied & (~is_spent <<% (from / 64 % page_words)),
    bits_left: rest -% is_spent,
    from: proof_only(from),
  }
}

// Returns the next group's first place, and its number of bytes.
pub inline fn Groups.next(edit self) -> (Place, Width)? {
  spec page_end = (old @first_word + page_words) * 64
  proved require every_group_ends(@firsts, @lasts)
  claim never panics
  claim @firsts == old @firsts and @lasts == old @lasts and @first_word == old @first_word
  claim if result is some((first, count)) {
    old @from <= first < page_end
      and @from == first + 1
      and is_next(@firsts, old @from, first)
      and is_next(@lasts, first, first + count - 1)
  } else {
    has_none(@firsts, old @from, page_end)
  }

  if @words_left == 0 { return none }
  proof page_goes_on(@firsts, @first_word, @words_left, @bits_left, @from)

  // When a word is spent, `bits_left` wraps to all ones, and `words_left` loses its lowest bit.
  index = @first_word + @words_left.trailing_zeros()
  word = @firsts[index] & @bits_left
  rest = masks.clear_first_set_bit(word)
  is_spent = u64(rest == 0)
  @bits_left = rest -% is_spent
  @words_left &= @words_left - is_spent

  shift = word.trailing_zeros() & 63
  first = index * 64 + shift
  @from = proof_only(first + 1)
  ahead = (@lasts[index] >> shift) | ((@lasts[index + 1] <<% 1) <<% (63 - shift))
  prove not has_none(@lasts, first, min(first + 256, @firsts.size * 64))

  proof places_are_read(@lasts, index, shift, ahead)
  if ahead != 0 { return (first, ahead.trailing_zeros() + 1) }

  last = first_bit(@lasts, first) else never
  (first, last - first + 1)
}
