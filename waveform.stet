// Waveforms.

part of canvas

// What a column shows of the signal: its extremes, and where it leaves off.
data Stretch { low: i16, high: i16, last: i16 }

// Draws the samples as an unbroken line across the area, whose top is the highest i16 and whose
// bottom is the lowest. With more samples than columns, each column covers all of its share, so
// that even a click of one sample shows. With fewer, the line runs straight from one to the next.
pub fn Canvas.waveform(edit self, area: Rect, samples: [i16], ink: Ink = :on) {
  claim never allocates

  if samples.is_empty() { return }

  if Scope.of(area) is some(scope) {
    @scope(scope, samples, ink)
  } else {
    @waveform_by_columns(area, samples, ink)
  }
}

fn Canvas.waveform_by_columns(edit self, area: Rect, samples: [i16], ink: Ink) {
  require samples.size > 0

  // One hidden column on the left is needed, for the first one on the screen to join.
  first = max(-area.x - 1, 0)
  end = min(area.width, @panel.width - area.x)
  if first >= end or area.height == 0 { return }

  if samples.size >= area.width {
    var position = Position.new(first, samples.size, area.width)
    @trace(area, first, end, ink, () => {
      start = position.whole
      position.advance()
      extremes(samples[start..position.whole])
    })
  } else {
    // The first sample is on the first column, and the last on the last.
    var position = Position.new(first, samples.size - 1, area.width - 1)
    @trace(area, first, end, ink, () => {
      value = interpolate(samples, position)
      position.advance()
      Stretch { low: value, high: value, last: value }
    })
  }
}

// Draws the area's columns first..end, each joined to the one before.
inline fn Canvas.trace(
  edit self,
  area: Rect,
  first: Int,
  end: Int,
  ink: Ink,
  next: fn() -> Stretch,
) {
  var previous_y = 0
  for column in first..end {
    stretch = next()
    var top = y_of(stretch.high, area), bottom = y_of(stretch.low, area)
    if column > first {
      top = min(top, previous_y + 1)
      bottom = max(bottom, previous_y - 1)
    }

    @paint_column(area.x + column, top, bottom, ink)
    previous_y = y_of(stretch.last, area)
  }
}

// Paints the pixels in top..=bottom that are on the screen.
inline fn Canvas.paint_column(edit self, x: Int, top: Int, bottom: Int, ink: Ink) {
  require x < @panel.width

  first_y = max(top, 0)
  last_y = min(bottom, @panel.height() - 1)
  if x < 0 or first_y > last_y { return }

  var pixels = u8(0xff) <<% (first_y % 8)
  for row in first_y / 8..last_y / 8 {
    paint(edit @bytes[row * @panel.width + x], pixels, ink)
    pixels = 0xff
  }

  paint(edit @bytes[last_y / 8 * @panel.width + x], pixels & (u8(0xff) >> (7 - last_y % 8)), ink)
}

inline fn y_of(sample: i16, area: Rect) -> Int {
  area.y + (((32767 - Int(sample)) * area.height) >> 16)
}

inline fn extremes(share: [i16]) -> Stretch {
  require share.size > 0

  last = share[share.size - 1]
  var low = last, high = last
  for sample in share[..share.size - 1] {
    low = min(low, sample)
    high = max(high, sample)
  }

  Stretch { low, high, last }
}

inline fn interpolate(samples: [i16], position: Position) -> i16 {
  before = samples[position.whole]
  if position.part == 0 { return before }

  rise = Int(samples[position.whole + 1]) - Int(before)
  i16(Int(before) + rise * position.part / position.parts)
}

// A place among the samples, which is whole + part / parts. It moves on without dividing.
type Position { whole: Size, part: Length, parts: Length, whole_step: Size, part_step: Length }

// Returns where a column starts, if `count` samples are spread over `parts` columns.
inline fn Position.new(column: Length, count: Size, parts: Length) -> Position {
  require column <= parts, parts > 0

  whole_step = count / parts
  part_step = count % parts
  Position {
    whole: column * whole_step + column * part_step / parts,
    part: column * part_step % parts,
    parts,
    whole_step,
    part_step,
  }
}

inline fn Position.advance(edit self) {
  part = @part + @part_step
  carries = part >= @parts
  @whole += @whole_step + Int(carries)
  @part = if carries { part - @parts } else { part }
}
