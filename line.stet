// Which pixels a waveform should change, for claims to use. None of this runs.

part of canvas

spec data Line { area: Rect, samples: List<i16> }

spec fn is_in_waveform(area: Rect, samples: [i16], x: Int, y: Int) -> Bool {
  samples.size > 0 and Line { area, samples }.has(x, y)
}

spec fn Line.has(self, x: Int, y: Int) -> Bool {
  is_in_area(@area, x, y) and @top(x - @area.x) <= y <= @bottom(x - @area.x)
}

// A column covers its own values, and reaches to within a pixel of the last one before it.
spec fn Line.top(self, column: Int) -> Int {
  own = @y(@high(column))
  if column > 0 { min(own, @y(@last(column - 1)) + 1) } else { own }
}

spec fn Line.bottom(self, column: Int) -> Int {
  own = @y(@low(column))
  if column > 0 { max(own, @y(@last(column - 1)) - 1) } else { own }
}

spec fn Line.y(self, value: i16) -> Int {
  opaque

  claim @area.y <= result < @area.y + max(@area.height, 1)

  @area.y + (32767 - Int(value)) * @area.height / 65536
}

// Whether each column has a share of the samples, and isn't between two of them.
spec fn Line.has_shares(self) -> Bool { @samples.size >= @area.width }

spec fn Line.high(self, column: Int) -> i16 {
  opaque

  if @has_shares() { @highest(@start(column), @start(column + 1)) } else { @between(column) }
}

spec fn Line.low(self, column: Int) -> i16 {
  opaque

  if @has_shares() { @lowest(@start(column), @start(column + 1)) } else { @between(column) }
}

spec fn Line.last(self, column: Int) -> i16 {
  opaque

  if @has_shares() { @sample(@start(column + 1) - 1) } else { @between(column) }
}

spec fn Line.sample(self, at: Int) -> i16 { @samples.get(at) else 0 }

// The first sample of a column's share.
spec fn Line.start(self, column: Int) -> Int {
  opaque

  column * @samples.size / max(@area.width, 1)
}

spec fn Line.highest(self, from: Int, to: Int) -> i16 {
  opaque

  decreases max(to - from, 0)
  claim every at in from..to { @sample(at) <= result }

  if to <= from + 1 { @sample(from) } else { max(@highest(from, to - 1), @sample(to - 1)) }
}

spec fn Line.lowest(self, from: Int, to: Int) -> i16 {
  opaque

  decreases max(to - from, 0)
  claim every at in from..to { @sample(at) >= result }

  if to <= from + 1 { @sample(from) } else { min(@lowest(from, to - 1), @sample(to - 1)) }
}

// A column's value, on the straight line between the samples on either side of it. If one of them
// is within half a column, it's that sample.
spec fn Line.between(self, column: Int) -> i16 {
  opaque

  (step, parts) = (@samples.size - 1, max(@area.width - 1, 1))
  (whole, part) = (column * step / parts, column * step % parts)
  part_way(@sample(whole), @sample(whole + 1), snapped(part, step, parts), parts)
}

// Two samples are `parts` apart, and two columns are `step` apart.
spec fn snapped(part: Int, step: Int, parts: Int) -> Int {
  if 2 * part <= step { 0 } else if 2 * (parts - part) <= step { parts } else { part }
}

spec fn part_way(before: i16, after: i16, part: Int, parts: Int) -> i16 {
  require parts > 0

  i16.wrap(Int(before) + (Int(after) - Int(before)) * part / parts)
}

// What follows is what a viewer relies on, whatever rule the columns follow.

// Every sample is on the line, at its own height and its own place, so no peak is ever lost.
pub proof fn no_sample_is_missed(area: Rect, samples: [i16], at: Int) {
  require area.width > 0, area.height > 0, 0 <= at < samples.size

  spec y = area.y + (32767 - Int(samples[at])) * area.height / 65536
  claim any column in 0..area.width {
    is_over(column, area.width, at, samples.size)
      and is_in_waveform(area, samples, area.x + column, y)
  }

  line = Line { area, samples }
  own = if line.has_shares() { owning_column(line, at) } else { nearest_column(line, at) }
  prove line.top(own) <= y <= line.bottom(own)
}

// The line is unbroken. A column's pixels are one run, which touches the run before it.
pub proof fn line_is_unbroken(area: Rect, samples: [i16], x: Int) {
  require area.height > 0, samples.size > 0, area.x < x < area.x + area.width

  claim any y in area.y..area.y + area.height {
    is_in_waveform(area, samples, x - 1, y)
      and any near in y - 1..y + 2 { is_in_waveform(area, samples, x, near) }
  }

  (line, column) = (Line { area, samples }, x - area.x)
  left_at = line.y(line.last(column - 1))
  prove is_in_waveform(area, samples, x - 1, left_at)
  prove is_in_waveform(area, samples, x, left_at.clamp(line.top(column), line.bottom(column)))
}

// Whether a column touches a sample's part of the width, if each sample has an equal one.
spec fn is_over(column: Int, width: Int, at: Int, count: Int) -> Bool {
  column * count <= (at + 1) * width and at * width <= (column + 1) * count
}
