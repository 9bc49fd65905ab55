// Waveforms.

part of canvas

// What a column shows of the signal: its extremes, and where it leaves off.
data Stretch { low: i16, high: i16, last: i16 }

// Draws the samples as an unbroken line across the area, whose top is the highest i16 and whose
// bottom is the lowest. With more samples than columns, each column covers all of its share, so
// that even a click of one sample shows. With fewer, each is shown in its nearest column, and the
// line runs straight from one to the next.
pub fn Canvas.waveform(edit self, area: Rect, samples: [i16], ink: Ink = :on) {
  claim is_drawn(old self, self, ink, (x, y) => is_in_waveform(area, samples, x, y))
  claim never panics
  claim never allocates

  if samples.is_empty() { return }

  if Scope.of(area) is some(scope) {
    @scope(scope, samples, ink)
  } else {
    @waveform_by_columns(area, samples, ink)
  }
}

fn Canvas.waveform_by_columns(edit self, area: Rect, samples: [i16], ink: Ink) {
  require samples.size > 0
  claim is_drawn(old self, self, ink, (x, y) => is_in_waveform(area, samples, x, y))
  claim never panics

  // One hidden column on the left is needed, for the first one on the screen to join.
  first = max(-area.x - 1, 0)
  end = min(area.width, @panel.width - area.x)
  if first >= end or area.height == 0 { return }

  // Each call is inlined with its own constant, so neither loop has a branch on it.
  if samples.size >= area.width {
    @trace(area, samples, first, end, ink, has_shares: true)
  } else {
    @trace(area, samples, first, end, ink, has_shares: false)
  }
}

// Draws the area's columns first..end, each joined to the one before.
inline fn Canvas.trace(
  edit self,
  area: Rect,
  samples: [i16],
  first: Length,
  end: Length,
  ink: Ink,
  has_shares: Bool,
) {
  spec line = Line { area, samples }
  proved require samples.size > 0 and area.height > 0 and has_shares == line.has_shares()
  proved require first < end <= min(area.width, @panel.width - area.x)
    and (first == 0 or area.x + first < 0)
  claim is_drawn(old self, self, ink, (x, y) => x < area.x + end and line.has(x, y))
  claim never panics

  // With fewer samples than columns, the first is on the first column, and the last on the last.
  var position = if has_shares {
    Position.new(first, samples.size, area.width)
  } else {
    Position.new(first, samples.size - 1, area.width - 1)
  }

  var previous_y = 0
  for column in first..end {
    invariant position.is_on(line, column)
    invariant column == first or previous_y == line.y(line.last(column - 1))
    invariant is_drawn(old self, self, ink, (x, y) => x < area.x + column and line.has(x, y))

    stretch = if has_shares {
      position.next_share(samples, proof_only(line))
    } else {
      position.next_between(samples, proof_only(line))
    }

    prove every value: i16 { y_of(value, area) == line.y(value) }
    var top = y_of(stretch.high, area), bottom = y_of(stretch.low, area)
    if column > first {
      top = min(top, previous_y + 1)
      bottom = max(bottom, previous_y - 1)
    }

    @paint_column(area.x + column, top, bottom, ink)
    previous_y = y_of(stretch.last, area)
  }
}

// Paints the pixels in top..=bottom that are on the screen.
inline fn Canvas.paint_column(edit self, x: Int, top: Int, bottom: Int, ink: Ink) {
  require x < @panel.width
  claim is_drawn(old self, self, ink, (at_x, y) => at_x == x and top <= y <= bottom)
  claim never panics

  first_y = max(top, 0)
  last_y = min(bottom, @panel.height() - 1)
  if x < 0 or first_y > last_y { return }

  var pixels = u8(0xff) <<% (first_y % 8)
  for row in first_y / 8..last_y / 8 {
    invariant every k in 0..8 { has_bit(pixels, k) == (row * 8 + k >= first_y) }
    invariant is_drawn(old self, self, ink, (at_x, y) => at_x == x and top <= y < row * 8)

    spec before = @bytes
    paint(edit @bytes[row * @panel.width + x], pixels, ink)
    proof run_has_pixels(@panel, before, @bytes, ink, row, x, 1, _ => pixels)
    pixels = 0xff
  }

  spec before = @bytes
  lowest = pixels & (u8(0xff) >> (7 - last_y % 8))
  prove every k in 0..8 {
    has_bit(lowest, k) == (has_bit(pixels, k) and k <= last_y % 8)
  }

  paint(edit @bytes[last_y / 8 * @panel.width + x], lowest, ink)
  proof run_has_pixels(@panel, before, @bytes, ink, last_y / 8, x, 1, _ => lowest)
}

inline fn y_of(sample: i16, area: Rect) -> Int {
  area.y + (((32767 - Int(sample)) * area.height) >> 16)
}

inline fn extremes(share: [i16]) -> Stretch {
  require share.size > 0
  claim result.is_of(share)

  last = share[share.size - 1]
  var low = last, high = last
  for sample in share[..share.size - 1] {
    low = min(low, sample)
    high = max(high, sample)
  }

  Stretch { low, high, last }
}

inline fn interpolate(samples: [i16], position: Position) -> i16 {
  proved require position.part < position.parts
    and position.whole + Int(position.part > 0) < samples.size
  spec part = snapped(position.part, position.part_step, position.parts)
  spec next = samples.get(position.whole + 1) else 0
  claim result == part_way(samples[position.whole], next, part, position.parts)
  claim never panics

  // A sample within half a column is shown as it is, or the columns would step over its peak.
  before = samples[position.whole]
  if 2 * position.part <= position.part_step { return before }

  after = samples[position.whole + 1]
  if 2 * (position.parts - position.part) <= position.part_step { return after }

  rise = Int(after) - Int(before)
  i16(Int(before) + rise * position.part / position.parts)
}

// A place among the samples, which is whole + part / parts. It moves on without dividing.
type Position {
  whole: Size,
  part: Length,
  parts: Length,
  whole_step: Size,
  part_step: Length,
  column: ProofOnly<Size>,
  count: ProofOnly<Size>,
}
  claim @part < @parts and @whole * @parts + @part == @column * @count
  claim @part_step < @parts and @whole_step * @parts + @part_step == @count

// Returns where a column starts, if `count` samples are spread over `parts` columns.
inline fn Position.new(column: Length, count: Size, parts: Length) -> Position {
  require column <= parts, parts > 0
  claim result.is_at(column, count, parts)

  whole_step = count / parts
  part_step = count % parts
  Position {
    whole: column * whole_step + column * part_step / parts,
    part: column * part_step % parts,
    parts,
    whole_step,
    part_step,
    column: proof_only(column),
    count: proof_only(count),
  }
}

inline fn Position.advance(edit self) {
  proved require @column <= @parts and @count <= 1 << 48
  claim @is_at(old @column + 1, old @count, old @parts)
  claim never panics

  part = @part + @part_step
  carries = part >= @parts
  @whole += @whole_step + Int(carries)
  @part = if carries { part - @parts } else { part }
  @column = proof_only(@column + 1)
}

// Returns what a column shows of its share of the samples, and moves on to the next column.
inline fn Position.next_share(edit self, samples: [i16], line: ProofOnly<Line>) -> Stretch {
  proved require line.samples == samples and line.has_shares()
  proved require @column < line.area.width and @is_on(line, @column)
  claim result.is_column(line, old @column) and @is_on(line, old @column + 1)
  claim never panics

  spec column = @column
  start = @whole
  @advance()
  proof position_is_start(line, self, column + 1)
  stretch = extremes(samples[start..@whole])
  proof share_is_column(line, column, stretch)
  stretch
}

// Returns the value of a column that's between two samples, and moves on to the next column.
inline fn Position.next_between(edit self, samples: [i16], line: ProofOnly<Line>) -> Stretch {
  proved require line.samples == samples and not line.has_shares()
  proved require @column < line.area.width and @is_on(line, @column)
  claim result.is_column(line, old @column) and @is_on(line, old @column + 1)
  claim never panics

  proof position_is_quotient(self)
  value = interpolate(samples, self)
  prove value == line.between(@column)
  @advance()
  Stretch { low: value, high: value, last: value }
}
