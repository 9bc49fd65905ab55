import random

fn changes_at(is_changed: [Bool]) -> Changes {
  var changes = Changes.new(is_changed.size)

  // What an earlier comparison found mustn't be left behind.
  changes.compare(is_changed.map(_ => u8(1)), is_changed.map(_ => u8(0)))
  changes.compare(
    is_changed.map(changed => if changed { u8(0x87) } else { 7 }),
    is_changed.map(_ => u8(7)),
  )

  changes
}

fn plain_group_end(is_changed: [Bool], start: Int, limit: Int, max_gap: Int) -> Int {
  var end = start + 1
  for at in start + 1..limit {
    if is_changed[at] and at - end <= max_gap { end = at + 1 }
  }

  end
}

test "the searches match plain ones, for dense changes and sparse ones" (seed: u16) {
  var rng = random.new(Int(seed))
  size = 1 + rng.below(400)
  one_in = [1, 2, 5, 20, 70][rng.below(5)]
  is_changed = List.filled_by(size, _ => rng.below(one_in) == 0)
  changes = changes_at(is_changed)
  for start in 0..size {
    limit = start + 1 + rng.below(size - start)
    first = is_changed[start..limit].find(true).map(offset => start + offset)
    expect changes.first(start, limit) == first

    max_gap = rng.below([8, 140][rng.below(2)])
    if is_changed[start] {
      expect changes.group_end(start, limit, max_gap)
        == plain_group_end(is_changed, start, limit, max_gap)
    }
  }
}

test "the longest gap is crossed and one more byte isn't, wherever it lies in a word" {
  max_gap = each(0, 3, 31, 62, 63, 64, 65, 130)
  for run in 1..=130 {
    for gap in [max_gap, max_gap + 1] {
      size = run + gap + 1
      changes = changes_at(List.filled_by(size, at => at < run or at == size - 1))
      expect changes.group_end(0, size, max_gap) == if gap == max_gap { size } else { run }
    }
  }
}

type Position = Int where 0 <= it <= 200

test "marking a range leaves the other bytes as they were" (from: Position, other: Position) {
  to = max(from, other)
  var changes = changes_at(List.filled_by(200, at => at % 7 == 0))
  changes.mark(from, to)
  for at in 0..200 {
    expect (changes.first(at, at + 1) is not none) == (at % 7 == 0 or from <= at < to)
  }
}
