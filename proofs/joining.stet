// Why joining across long gaps turns the groups that `find_ends` can find into the right ones.

part of changes

const short_reach = widest_gap + 1

// The groups are right as far as the change at `previous`, which is -1 at first. After that they're
// still the short ones.
spec fn is_joined_to(layout: Grid, previous: Int, firsts: [u64], lasts: [u64], saved: Int) -> Bool {
  opaque

  reach = layout.reach()
  saved == layout.cost_before(previous + 1, short_reach) - layout.cost_before(previous + 1, reach)
    and every place in 0..layout.size() {
      has_place(firsts, place)
          == layout.is_first(place, if place <= previous { reach } else { short_reach })
        and has_place(lasts, place)
          == layout.is_last(place, if place < previous { reach } else { short_reach })
    }
}

// This is the last change before a place, or -1 if there's none.
spec fn is_previous(layout: Grid, previous: Int, place: Int) -> Bool {
  previous < place
    and (previous == -1 or layout.is_changed(previous))
    and every passed in previous + 1..place { not layout.is_changed(passed) }
}

spec fn is_crossed(layout: Grid, previous: Int, next: Int, reach: Int) -> Bool {
  previous >= 0 and layout.row(previous) == layout.row(next) and next - previous <= reach
}

spec fn without(words: [u64], place: Int) -> [u64] {
  opaque

  require 0 <= place < words.size * 64
  claim every other in 0..words.size * 64 {
    has_place(result, other) == (has_place(words, other) and other != place)
  }

  word = words[place / 64] & ~(u64(1) <<% (place % 64))
  prove every k in 0..64 {
    has_bit(word, k) == (has_bit(words[place / 64], k) and k != place % 64)
  }

  words.with_item_at(place / 64, word)
}

// The gap between two neighboring changes is resent, or else the second opens a window.
proof fn gap_has_cost(layout: Grid, previous: Int, next: Int, reach: Int) {
  require is_previous(layout, previous, next), layout.is_changed(next), reach <= 1 << 31

  spec crosses = is_crossed(layout, previous, next, reach)
  claim layout.is_joined(previous + 1, reach) == crosses
    and layout.is_joined(next, reach) == crosses
  claim layout.cost_before(next + 1, reach) - layout.cost_before(previous + 1, reach)
    == if crosses { next - previous } else { layout.panel.window_cost + 1 }

  if crosses {
    grid.close_changes_are_joined(layout, previous, next, reach)
    grid.within_group(layout, previous, next, reach)
  } else {
    if layout.is_joined(previous + 1, reach) {
      grid.joined_place_is_bridged(layout, previous + 1, reach)
    }

    grid.between_groups(layout, previous + 1, next, reach)
  }
}

proof fn joining_goes_on(
  layout: Grid,
  previous: Int,
  first: Int,
  last: Int,
  was: ([u64], [u64], Int),
  now: ([u64], [u64], Int),
) {
  require layout.panel.window_cost > widest_gap,
    was.0.size == layout.changed.size,
    was.1.size > was.0.size
  require is_previous(layout, previous, first), is_joined_to(layout, previous, was.0, was.1, was.2)
  require layout.is_changed(first), layout.is_changed(last), first <= last, first / 64 == last / 64
  require if is_crossed(layout, previous, first, layout.reach())
      and first - previous > short_reach {
    now.0 == without(was.0, first)
      and now.1 == without(was.1, previous)
      and now.2 == was.2 + layout.reach() - (first - previous)
  } else {
    now == was
  }

  claim is_joined_to(layout, last, now.0, now.1, now.2)

  reach = layout.reach()
  gap_has_cost(layout, previous, first, reach)
  gap_has_cost(layout, previous, first, short_reach)

  // The changes of one word are all in one group, either way.
  grid.close_changes_are_joined(layout, first, last, reach)
  grid.close_changes_are_joined(layout, first, last, short_reach)
  grid.within_group(layout, first, last, reach)
  grid.within_group(layout, first, last, short_reach)
}

proof fn joining_ends(layout: Grid, previous: Int, firsts: [u64], lasts: [u64], saved: Int) {
  require is_previous(layout, previous, layout.size()),
    is_joined_to(layout, previous, firsts, lasts, saved)

  spec reach = layout.reach()
  claim layout.has_firsts(firsts, reach) and layout.has_lasts(lasts, reach)
  claim saved
    == layout.cost_before(layout.size(), short_reach) - layout.cost_before(layout.size(), reach)

  if layout.is_joined(previous + 1, reach) {
    grid.joined_place_is_bridged(layout, previous + 1, reach)
  }

  if layout.is_joined(previous + 1, short_reach) {
    grid.joined_place_is_bridged(layout, previous + 1, short_reach)
  }

  grid.between_groups(layout, previous + 1, layout.size(), reach)
  grid.between_groups(layout, previous + 1, layout.size(), short_reach)
}
