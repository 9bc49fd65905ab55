// Why a block of columns that has been measured is painted with just the line's pixels.

part of canvas

// A value's depth, on a line that's drawn as a scope.
spec fn Line.depth(self, value: i16) -> Int { @y(value) - (@area.y >> 3) * 8 }

// A lane has the depths of a column.
spec fn Depths.has_column(self, k: Int, line: Line, column: Int) -> Bool {
  0 <= k < lanes
    and @top[k] == line.depth(line.high(column))
    and @bottom[k] == line.depth(line.low(column))
    and @last[k] == line.depth(line.last(column))
}

spec fn Depths.has_columns(self, line: Line, first: Int, count: Int) -> Bool {
  every k in 0..count { @has_column(k, line, first + k) }
}

// The depth that a block's first column joins.
spec fn Line.depth_before(self, first: Int) -> Int {
  @depth(if first > 0 { @last(first - 1) } else { @sample(0) })
}

proof fn depths_are_exact(scope: Scope, samples: [i16]) {
  spec line = scope.line(samples)
  claim every value: i16 { scope.depth(value) == line.depth(value) } by {
    prove u16.wrap(value) ^ 0x7fff == 32767 - Int(value)
  }
}

proof fn column_is_in_order(line: Line, column: Int) {
  require 0 <= column < line.area.width

  spec top = line.y(line.high(column))
  spec bottom = line.y(line.low(column))
  claim top <= bottom and (column > 0 or top <= line.y(line.sample(0)) <= bottom)
}

// The bits of a row's byte that are at the depths top..end.
spec fn span_bits(top: u8, end: u8, above: u8) -> u8 {
  opaque

  claim if top <= end {
    every k in 0..8 { has_bit(result, k) == (top <= above + k < end) }
  }

  claim top != end or result == 0

  (from, to) = (min(top.saturating_sub(above), 8), min(end.saturating_sub(above), 8))
  prove every k in 0..8 {
    has_bit(bits_from[Int(from)] ^ bits_from[Int(to)], k) == ((from <= k) != (to <= k))
  } by {
    cases from, to
  }

  bits_from[Int(from % 16)] ^ bits_from[Int(to % 16)]
}

spec fn is_in_spans(top: Block, end: Block, k: Int, depth: Int) -> Bool {
  0 <= k < lanes and top[k] <= depth < end[k]
}
