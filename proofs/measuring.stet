// Why the vector code measures each column as the line defines it.

part of canvas

// The runs of this length that start at each of 64 samples.
spec data Runs { line: Line, at: Int, length: Int }

// Each lane has the depths of its run's extremes, unless that run goes past the block.
spec fn Runs.are_in(self, top: Block, bottom: Block) -> Bool {
  opaque

  @length >= 1 and every k in 0..lanes + 1 - @length { @is_in(k, top[k], bottom[k]) }
}

spec fn Runs.is_in(self, k: Int, top: u8, bottom: u8) -> Bool {
  top == @line.depth(@line.highest(@at + k, @at + k + @length))
    and bottom == @line.depth(@line.lowest(@at + k, @at + k + @length))
}

proof fn samples_are_runs(line: Line, at: Int, own: Block) {
  require every k in 0..lanes { own[k] == line.depth(line.sample(at + k)) }

  spec runs = Runs { line, at, length: 1 }
  claim runs.are_in(own, own)
}

proof fn depths_join(line: Line, from: Int, end: Int, later: Int, to: Int) {
  require from <= later <= end <= to, from < end, later < to
  claim line.y(line.highest(from, to))
    == min(line.y(line.highest(from, end)), line.y(line.highest(later, to)))
  claim line.y(line.lowest(from, to))
    == max(line.y(line.lowest(from, end)), line.y(line.lowest(later, to)))

  runs_join(line, from, end, later, to)
}

proof fn runs_get_longer(
  runs: Runs,
  n: Int,
  top: Block,
  bottom: Block,
  new_top: Block,
  new_bottom: Block,
) {
  require 0 <= n <= runs.length, runs.are_in(top, bottom)
  require every k in 0..lanes - n { new_top[k] == min(top[k], top[k + n]) }
  require every k in 0..lanes - n { new_bottom[k] == max(bottom[k], bottom[k + n]) }

  spec longer = Runs { ..runs, length: runs.length + n }
  claim longer.are_in(new_top, new_bottom)

  prove every k in 0..lanes + 1 - longer.length { longer.is_in(k, new_top[k], new_bottom[k]) } by {
    from = runs.at + k
    depths_join(runs.line, from, from + runs.length, from + n, from + longer.length)
  }
}

// The depths that a column takes from a block, given the low bytes of where its share starts and
// ends.
spec fn picked(
  own: Block,
  top: Block,
  bottom: Block,
  start: u8,
  end: u8,
  at: Size,
) -> (u8, u8, u8) {
  opaque

  head = Int((start -% u8.wrap(at)) % lanes)
  last = Int((end -% 1 -% u8.wrap(at)) % lanes)
  (min(top[head], own[last]), max(bottom[head], own[last]), own[last])
}

proof fn share_is_in_block(line: Line, stride: Stride, first: Int, column: Int) {
  require line.has_shares(), 0 <= first <= column < line.area.width <= 256
  require every other in 0..257 {
    other * stride.fixed_point / 65536 == other * line.samples.size / line.area.width
  }

  require column < first + (lanes << 16) / stride.fixed_point

  spec run = min(stride.fixed_point / 65536, max_short_share - 1)
  claim line.start(first) == first * stride.fixed_point / 65536
  claim line.start(column) == column * stride.fixed_point / 65536
  claim line.start(column + 1) == (column + 1) * stride.fixed_point / 65536
  claim line.start(first) <= line.start(column)
  claim line.start(column + 1) <= min(line.start(first) + lanes, line.samples.size)
  claim run <= line.start(column + 1) - line.start(column) <= run + 1

  prove every other in 0..257 { line.start(other) == other * stride.fixed_point / 65536 }
}

proof fn column_is_picked(
  runs: Runs,
  own: Block,
  top: Block,
  bottom: Block,
  start: u8,
  end: u8,
  column: Int,
) {
  spec line = runs.line
  spec from = line.start(column)
  spec to = line.start(column + 1)

  require line.has_shares(), runs.are_in(top, bottom), 0 <= runs.at <= 1 << 16
  require every k in 0..lanes { own[k] == line.depth(line.sample(runs.at + k)) }
  require runs.at <= from, to <= runs.at + lanes, runs.length <= to - from <= runs.length + 1
  require start == from % 256, end == to % 256

  spec depths = picked(own, top, bottom, start, end, runs.at)
  claim depths.0 == line.depth(line.high(column))
    and depths.1 == line.depth(line.low(column))
    and depths.2 == line.depth(line.last(column))

  unfold runs.are_in(top, bottom)
  (head, last) = (from - runs.at, to - 1 - runs.at)
  prove (start -% u8.wrap(runs.at)) % lanes == head
  prove (end -% 1 -% u8.wrap(runs.at)) % lanes == last
  depths_join(line, from, from + runs.length, to - 1, to)
}

// The two samples on either side of a column are among the 33 that were loaded.
proof fn column_is_in_half(
  first: Int,
  k: Int,
  step: Int,
  parts: Int,
  size: Int,
  at: Int,
  whole: Int,
) {
  spec place = (first + k) * step

  require first >= 0, 0 <= k < half, first + k <= parts, 0 <= step < parts, step < size
  require at == min(first * step / parts, size - 1 - half),
    whole == min(place / parts, at + half - 1)

  claim at <= whole < at + half and 0 <= place - whole * parts <= parts
}

// Moving by a share of the distance, up or down, rounds as signed division does.
proof fn distance_is_shared(before: i16, after: i16, part: u16, parts: Divisor, moved: i16) {
  require part <= parts.value <= 256
  require moved
    == i16.wrap(parts.share_of(u16.wrap(max(before, after) -% min(before, after)), part))
  claim (if after < before { before -% moved } else { before +% moved })
    == part_way(before, after, part, parts.value)

  rise = Int(after) - Int(before)
  distance = max(rise, -rise)
  share = distance * part / parts.value
  prove rise * part / parts.value == if rise < 0 { -share } else { share }
}

proof fn value_is_between(line: Line, column: Int, whole: Int, part: Int, before: i16, after: i16) {
  spec step = line.samples.size - 1
  spec parts = line.area.width - 1

  require 0 <= step < parts,
    0 <= column <= parts,
    0 <= part <= parts,
    column * step == whole * parts + part
  require whole > step or before == line.sample(whole),
    whole >= step or after == line.sample(whole + 1)

  claim part_way(before, after, snapped(part, step, parts), parts) == line.between(column)
}
