// Facts about a waveform's line, which both ways of drawing it use.

part of canvas

// Two runs of samples that meet or overlap have the extremes of the run that they make up.
proof fn runs_join(line: Line, from: Int, end: Int, later: Int, to: Int) {
  require from <= later <= end <= to, from < end, later < to
  claim line.highest(from, to) == max(line.highest(from, end), line.highest(later, to))
  claim line.lowest(from, to) == min(line.lowest(from, end), line.lowest(later, to))
}

spec fn Stretch.is_of(self, share: [i16]) -> Bool {
  share.last() == @last
    and share.has(@low)
    and share.has(@high)
    and every sample in share { @low <= sample <= @high }
}

spec fn Stretch.is_column(self, line: Line, column: Int) -> Bool {
  @low == line.low(column) and @high == line.high(column) and @last == line.last(column)
}

proof fn share_is_column(line: Line, column: Int, stretch: Stretch) {
  spec from = line.start(column)
  spec to = line.start(column + 1)

  require line.has_shares(),
    0 <= from < to <= line.samples.size,
    stretch.is_of(line.samples[from..to])

  claim stretch.is_column(line, column)
}

spec fn Position.is_at(self, column: Int, count: Int, parts: Int) -> Bool {
  @column == column and @count == count and @parts == parts
}

spec fn Position.is_on(self, line: Line, column: Int) -> Bool {
  if line.has_shares() {
    @is_at(column, line.samples.size, line.area.width)
  } else {
    @is_at(column, line.samples.size - 1, line.area.width - 1)
  }
}

proof fn position_is_quotient(position: Position) {
  require position.column <= position.parts

  spec place = position.column * position.count
  claim position.whole == place / position.parts and position.part == place % position.parts
  claim position.whole + Int(position.part > 0) <= position.count
    and position.whole_step <= position.count
}

proof fn position_is_start(line: Line, position: Position, column: Int) {
  require position.is_at(column, line.samples.size, line.area.width),
    0 <= column <= line.area.width,
    line.area.width > 0
  claim position.whole == line.start(column)
}
