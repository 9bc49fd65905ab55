// Waveforms.

part of canvas

// What a column shows of the signal: its extremes, and where it leaves off.
data Stretch { low: i16, high: i16, last: i16 }

// Draws the samples as an unbroken line across the area, whose top is the highest i16 and whose
// bottom is the lowest. With more samples than columns, each column covers all of its share, so
// that even a click of one sample shows. With fewer, the line runs straight from one to the next.
pub fn Canvas.waveform(edit self, area: Rect, samples: [i16], ink: Ink = :on) {
  claim never allocates

  if samples.is_empty() or area.width == 0 or area.height == 0 { return }

  // One hidden column on the left is needed, for the first one on the screen to join.
  first = max(-area.x - 1, 0)
  end = min(area.width, @panel.width - area.x)
  var previous_y = 0
  for column in first..end {
    stretch = if samples.size >= area.width {
      share_of(samples, column, area.width)
    } else {
      between_samples(samples, column, area.width)
    }

    var top = y_of(stretch.high, area), bottom = y_of(stretch.low, area)
    if column > first {
      top = min(top, previous_y + 1)
      bottom = max(bottom, previous_y - 1)
    }

    @fill_between(area.x + column, top, area.x + column + 1, bottom + 1, ink)
    previous_y = y_of(stretch.last, area)
  }
}

inline fn y_of(sample: i16, area: Rect) -> Int {
  area.y + (((32767 - Int(sample)) * area.height) >> 16)
}

inline fn share_of(samples: [i16], column: Length, width: Length) -> Stretch {
  require column < width <= samples.size

  share =
    samples[share_start(column, samples.size, width)..share_start(column + 1, samples.size, width)]
  var low = share[0], high = share[0]
  for sample in share {
    low = min(low, sample)
    high = max(high, sample)
  }

  Stretch { low, high, last: share[share.size - 1] }
}

// This is column * count / width, without the product that could overflow.
inline fn share_start(column: Length, count: Size, width: Length) -> Size {
  require width > 0, column <= width

  column * (count / width) + column * (count % width) / width
}

// The first sample is on the first column, and the last on the last.
inline fn between_samples(samples: [i16], column: Length, width: Length) -> Stretch {
  require column < width, 0 < samples.size < width

  steps = width - 1
  position = column * (samples.size - 1)
  before = Int(samples[position / steps])
  after = Int(samples[position.ceil_div(steps)])
  value = i16(before + (after - before) * (position % steps) / steps)
  Stretch { low: value, high: value, last: value }
}
