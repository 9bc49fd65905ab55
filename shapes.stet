// Which pixels each drawing call should change, for claims to use. None of this runs.

part of canvas

// Whether a pixel is lit, in a panel's bytes.
spec fn has_pixel(panel: Panel, bytes: [u8], x: Int, y: Int) -> Bool {
  opaque

  has_bit(bytes.get(y / 8 * panel.width + x) else 0, y % 8)
}

// Whether a pixel is lit after drawing.
spec fn inked(was_lit: Bool, is_in_shape: Bool, ink: Ink) -> Bool {
  match ink {
    :on => was_lit or is_in_shape
    :off => was_lit and not is_in_shape
    :invert => was_lit != is_in_shape
  }
}

// Each pixel of a shape that's on the screen has had the ink once, and no other has changed.
spec fn is_painted(
  panel: Panel,
  before: [u8],
  after: [u8],
  ink: Ink,
  shape: fn(Int, Int) -> Bool,
) -> Bool {
  every x in 0..panel.width {
    every y in 0..panel.rows * 8 {
      has_pixel(panel, after, x, y) == inked(has_pixel(panel, before, x, y), shape(x, y), ink)
    }
  }
}

spec fn is_drawn(before: Canvas, after: Canvas, ink: Ink, shape: fn(Int, Int) -> Bool) -> Bool {
  after.panel == before.panel and is_painted(before.panel, before.bytes, after.bytes, ink, shape)
}

spec fn is_in_area(area: Rect, x: Int, y: Int) -> Bool {
  area.x <= x < area.x + area.width and area.y <= y < area.y + area.height
}

spec fn is_in_outline(area: Rect, x: Int, y: Int) -> Bool {
  is_in_area(area, x, y) and not (is_in_area(area, x - 1, y - 1) and is_in_area(area, x + 1, y + 1))
}

// The pixels that a level fills, of a meter this long.
spec fn filled_length(level: Int, full_scale: Int, length: Int) -> Int {
  opaque

  require full_scale > 0

  length * min(max(level, 0), full_scale) / full_scale
}

spec fn is_in_meter(area: Rect, meter: Meter, x: Int, y: Int) -> Bool {
  // The pixel is the nth of `length`, counting from 1.
  (nth, length) = match meter.direction {
    :up => (area.y + area.height - y, area.height)
    :down => (y - area.y + 1, area.height)
    :left => (area.x + area.width - x, area.width)
    :right => (x - area.x + 1, area.width)
  }

  is_in_area(area, x, y)
    and (nth <= filled_length(meter.level, meter.full_scale, length)
      or nth == filled_length(meter.peak, meter.full_scale, length))
}

// These three take a position from the shape's top left corner.
spec fn is_in_strip(columns: [u8], x: Int, y: Int) -> Bool {
  0 <= x < columns.size and 0 <= y < 8 and has_bit(columns[x], y)
}

spec fn is_in_glyph(glyph: u64, x: Int, y: Int) -> Bool {
  opaque

  claim if result { 0 <= x < font.advance - 1 and 0 <= y < 8 }

  0 <= x < font.advance - 1 and 0 <= y < 8 and has_bit(byte_of(glyph, x), y)
}

spec fn is_in_text(codes: [Int], x: Int, y: Int) -> Bool {
  0 <= x < codes.size * font.advance
    and is_in_glyph(glyph_for(codes[x / font.advance]), x % font.advance, y)
}

// The font's last glyph is the box.
spec fn glyph_for(code: Int) -> u64 {
  opaque

  font.word(u8(code.clamp(0, 127)))
}
