// Bar meters.

part of canvas

// The way that a meter's bar grows.
pub type Direction = up | down | left | right

// A level at or below 0 shows nothing, and one at or above full_scale fills the meter. If the peak
// is beyond the bar, a line marks where a bar of that level would end.
pub data Meter { level: Int, full_scale: Int, peak: Int = 0, direction: Direction = :up }
  where full_scale > 0

pub inline fn Canvas.meter(edit self, area: Rect, meter: Meter, ink: Ink = :on) {
  claim is_drawn(old self, self, ink, (x, y) => is_in_meter(area, meter, x, y))
  claim never panics
  claim never allocates

  length = match meter.direction {
    :up | :down => area.height
    :left | :right => area.width
  }

  bar = bar_length(meter.level, meter.full_scale, length)
  peak = bar_length(meter.peak, meter.full_scale, length)
  if meter.direction is :up | :down and @tile(area) is some(tile) {
    below_peak = max(peak - 1, 0)
    column = if meter.direction is :up {
      tile.column(length - bar, length) | tile.column(length - peak, length - below_peak)
    } else {
      tile.column(0, bar) | tile.column(below_peak, peak)
    }

    @paint_tile(tile, column, ink)
  } else {
    @any_meter(area, meter.direction, bar, peak, ink)
  }
}

fn Canvas.any_meter(
  edit self,
  area: Rect,
  direction: Direction,
  bar: Length,
  peak: Length,
  ink: Ink,
) {
  @fill_along(area, direction, 0, bar, ink)
  if peak > bar { @fill_along(area, direction, peak - 1, peak, ink) }
}

// This rounds down, so that a full bar always means that the level has reached full scale.
inline fn bar_length(level: Int, full_scale: Int, length: Length) -> Length {
  require full_scale > 0
  claim result == filled_length(level, full_scale, length)
  claim result <= length
  claim if level <= 0 { result == 0 }
  claim if length > 0 { (result == length) == (level >= full_scale) }

  // Only a huge scale needs a product of more than 64 bits.
  shown = level.clamp(0, full_scale)
  if full_scale < 1 << 32 {
    length * shown / full_scale
  } else {
    length.mul_div(shown, full_scale, :floor) else never
  }
}

// Paints the part of an area that's from..to pixels from the edge where a bar starts.
fn Canvas.fill_along(
  edit self,
  area: Rect,
  direction: Direction,
  from: Length,
  to: Length,
  ink: Ink,
) {
  right = area.x + area.width
  bottom = area.y + area.height
  match direction {
    :up => @fill_between(area.x, bottom - to, right, bottom - from, ink)
    :down => @fill_between(area.x, area.y + from, right, area.y + to, ink)
    :left => @fill_between(right - to, area.y, right - from, bottom, ink)
    :right => @fill_between(area.x + from, area.y, area.x + to, bottom, ink)
  }
}
