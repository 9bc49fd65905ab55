// Facts about a waveform's line, which both ways of drawing it use.

part of canvas

// Every column has a share, and together they have all of the samples.
proof fn share_is_inside(line: Line, column: Int) {
  require line.has_shares(), 0 <= column < line.area.width
  claim 0 <= line.start(column) < line.start(column + 1) <= line.samples.size

  unfold line.start(column)
  unfold line.start(column + 1)
  prove (column + 1) * line.samples.size <= line.area.width * line.samples.size
}

// Two runs of samples that meet or overlap have the extremes of the run that they make up.
proof fn runs_join(line: Line, from: Int, end: Int, later: Int, to: Int) {
  require from <= later <= end <= to, from < end, later < to
  claim line.highest(from, to) == max(line.highest(from, end), line.highest(later, to))
  claim line.lowest(from, to) == min(line.lowest(from, end), line.lowest(later, to))

  extremes_are_samples(line, from, to)
  extremes_are_samples(line, from, end)
  extremes_are_samples(line, later, to)
}

proof fn extremes_are_samples(line: Line, from: Int, to: Int) {
  require from < to
  decreases to - from
  claim any at in from..to { line.sample(at) == line.highest(from, to) }
  claim any at in from..to { line.sample(at) == line.lowest(from, to) }

  unfold line.highest(from, to)
  unfold line.lowest(from, to)
  if to > from + 1 { extremes_are_samples(line, from, to - 1) }
}

spec fn Stretch.is_of(self, share: [i16]) -> Bool {
  share.last() == @last
    and share.has(@low)
    and share.has(@high)
    and every sample in share { @low <= sample <= @high }
}

spec fn Stretch.is_column(self, line: Line, column: Int) -> Bool {
  @low == line.low(column) and @high == line.high(column) and @last == line.last(column)
}

proof fn share_is_column(line: Line, column: Int, stretch: Stretch) {
  spec from = line.start(column)
  spec to = line.start(column + 1)

  require line.has_shares(),
    0 <= from < to <= line.samples.size,
    stretch.is_of(line.samples[from..to])

  claim stretch.is_column(line, column)

  extremes_are_samples(line, from, to)
  prove every at in from..to { stretch.low <= line.sample(at) <= stretch.high }
  prove every k in 0..to - from { line.samples[from..to][k] == line.sample(from + k) }
  unfold line.high(column)
  unfold line.low(column)
  unfold line.last(column)
}

spec fn Position.is_at(self, column: Int, count: Int, parts: Int) -> Bool {
  @column == column and @count == count and @parts == parts
}

spec fn Position.is_on(self, line: Line, column: Int) -> Bool {
  if line.has_shares() {
    @is_at(column, line.samples.size, line.area.width)
  } else {
    @is_at(column, line.samples.size - 1, line.area.width - 1)
  }
}

proof fn position_is_quotient(position: Position) {
  require position.column <= position.parts

  spec place = position.column * position.count
  claim position.whole == place / position.parts and position.part == place % position.parts
  claim position.whole + Int(position.part > 0) <= position.count
    and position.whole_step <= position.count

  prove place <= position.parts * position.count
}

proof fn position_is_start(line: Line, position: Position, column: Int) {
  require position.is_at(column, line.samples.size, line.area.width),
    0 <= column <= line.area.width,
    line.area.width > 0
  claim position.whole == line.start(column)

  position_is_quotient(position)
  unfold line.start(column)
}

proof fn part_is_smaller(rise: Int, part: Int, parts: Int) {
  require 0 <= part <= parts, parts > 0
  claim min(rise, 0) <= rise * part / parts <= max(rise, 0)
}
