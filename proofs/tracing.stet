// Facts about a waveform's line, which both ways of drawing it use.

part of canvas

// Two runs of samples that meet or overlap have the extremes of the run that they make up.
proof fn runs_join(line: Line, from: Int, end: Int, later: Int, to: Int) {
  require from <= later <= end <= to, from < end, later < to
  claim line.highest(from, to) == max(line.highest(from, end), line.highest(later, to))
  claim line.lowest(from, to) == min(line.lowest(from, end), line.lowest(later, to))
}

spec fn Stretch.is_of(self, share: [i16]) -> Bool {
  share.last() == @last
    and share.has(@low)
    and share.has(@high)
    and every sample in share { @low <= sample <= @high }
}

spec fn Stretch.is_column(self, line: Line, column: Int) -> Bool {
  @low == line.low(column) and @high == line.high(column) and @last == line.last(column)
}

proof fn share_is_column(line: Line, column: Int, stretch: Stretch) {
  spec from = line.start(column)
  spec to = line.start(column + 1)

  require line.has_shares(),
    0 <= from < to <= line.samples.size,
    stretch.is_of(line.samples[from..to])

  claim stretch.is_column(line, column)
}

spec fn Position.is_at(self, column: Int, count: Int, parts: Int) -> Bool {
  @column == column and @count == count and @parts == parts
}

spec fn Position.is_on(self, line: Line, column: Int) -> Bool {
  if line.has_shares() {
    @is_at(column, line.samples.size, line.area.width)
  } else {
    @is_at(column, line.samples.size - 1, line.area.width - 1)
  }
}

proof fn position_is_quotient(position: Position) {
  require position.column <= position.parts

  spec place = position.column * position.count
  claim position.whole == place / position.parts and position.part == place % position.parts
  claim position.whole + Int(position.part > 0) <= position.count
    and position.whole_step <= position.count
}

proof fn position_is_start(line: Line, position: Position, column: Int) {
  require position.is_at(column, line.samples.size, line.area.width),
    0 <= column <= line.area.width,
    line.area.width > 0
  claim position.whole == line.start(column)
}

spec fn Line.shows(self, column: Int, at: Int) -> Bool {
  0 <= column < @area.width
    and is_over(column, @area.width, at, @samples.size)
    and @low(column) <= @sample(at) <= @high(column)
}

// The column whose share has a sample.
spec fn owning_column(line: Line, at: Int) -> Int {
  opaque

  require line.has_shares(), line.area.width > 0, 0 <= at < line.samples.size
  claim line.shows(result, at)

  column = ((at + 1) * line.area.width - 1) / line.samples.size
  prove line.start(column) <= at < line.start(column + 1)
  column
}

// The column that's nearest to a sample, where there are more columns than samples.
spec fn nearest_column(line: Line, at: Int) -> Int {
  opaque

  require not line.has_shares(), 0 <= at < line.samples.size
  claim line.shows(result, at)

  (step, parts) = (line.samples.size - 1, line.area.width - 1)
  column = if step == 0 { 0 } else { (2 * at * parts + step) / (2 * step) }
  beyond = column * step - at * parts
  prove 0 <= column <= parts and -step <= 2 * beyond <= step
  prove is_over(column, line.area.width, at, line.samples.size)
  proof if beyond >= 0 {
    value_is_between(line, column, at, beyond, line.sample(at), line.sample(at + 1))
  } else {
    value_is_between(line, column, at - 1, beyond + parts, line.sample(at - 1), line.sample(at))
  }

  prove line.between(column) == line.sample(at)
  column
}
