import random

fn changes_at(panel: Panel, is_changed: [Bool]) -> Changes {
  var changes = Changes.new(panel)

  // What an earlier comparison found mustn't be left behind.
  _ = changes.compare(is_changed.map(_ => u8(1)), is_changed.map(_ => u8(0)))
  _ = changes.group()
  wanted = is_changed.map(changed => if changed { u8(0x87) } else { 7 })
  expect changes.compare(wanted, is_changed.map(_ => u8(7))) == is_changed.has(true)
  changes
}

// The position of each group's first byte, and its number of bytes.
fn plain_groups(panel: Panel, is_changed: [Bool]) -> List<(Int, Int)> {
  var groups = List<(Int, Int)>()
  for at, changed in is_changed {
    if not changed { continue }
    if groups.last() is some((start, count))
        and start / panel.width == at / panel.width
        and at - (start + count) <= panel.window_cost {
      groups[groups.size - 1] = (start, at + 1 - start)
    } else {
      groups.push((at, 1))
    }
  }

  groups
}

// Returns the groups, and checks the cost that was given for them.
fn found_groups(panel: Panel, is_changed: [Bool]) -> List<(Int, Int)> {
  var changes = changes_at(panel, is_changed), found = List<(Int, Int)>()
  cost = changes.group()
  for page in 0..changes.page_count() {
    var groups = changes.groups_from(page * page_size)
    while groups.next() is some((first, count)) { found.push((changes.position(first), count)) }
  }

  expect cost == found.sum(((_, count)) => panel.window_cost + count)
  found
}

test "the searches match plain ones, for dense changes and sparse ones" (seed: u16) {
  var rng = random.new(Int(seed))
  width = 1 + rng.below(256)
  window_cost = 3 + rng.below([8, 140][rng.below(2)])
  panel = Panel { width, rows: 1 + rng.below(min(800 / width, 256)), window_cost }
  one_in = [1, 2, 5, 20, 70][rng.below(5)]
  is_changed = List.filled_by(panel.size(), _ => rng.below(one_in) == 0)
  expect found_groups(panel, is_changed) == plain_groups(panel, is_changed)

  changes = changes_at(panel, is_changed)
  for at in 0..panel.size() {
    place = ((at / width) << changes.row_shift) + at % width
    first = is_changed[at..].find(true).map(offset => at + offset)
    expect changes.first_from(place).map(found => changes.position(found)) == first
    if is_changed[..at].find_last(true) is some(last) {
      expect changes.position(changes.last_before(place)) == last
    }
  }
}

test "the longest gap is crossed and one more byte isn't, wherever it lies in a word" {
  max_gap = each(3, 31, 61, 62, 63, 64, 65, 130)
  for run in 1..=min(130, 254 - max_gap) {
    for gap in [max_gap, max_gap + 1] {
      size = run + gap + 1
      panel = Panel { width: size, rows: 1, window_cost: max_gap }
      groups = found_groups(panel, List.filled_by(size, at => at < run or at == size - 1))
      if gap == max_gap {
        expect groups == [(0, size)]
      } else {
        expect groups == [(0, run), (size - 1, 1)]
      }
    }
  }
}
