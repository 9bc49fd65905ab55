// Drawing as it would be done with no thought for speed: ask about each pixel in turn. The tests
// compare the real drawing with this.

import random
import ./canvas { Canvas, Ink, Rect }
import ./panel { Panel }

// These reach past every edge of the canvas that `speckled` makes.
pub type Near = Int where -12 <= it <= 30
pub type Short = Int where 0 <= it <= 45
pub data NearRect { x: Near, y: Near, width: Short, height: Short }

pub fn NearRect.rect(self) -> Rect { Rect { x: @x, y: @y, width: @width, height: @height } }

// A canvas with about half of its pixels lit, on which a stray mark in any ink is likely to show.
pub fn speckled(seed: u8) -> Canvas {
  var canvas = Canvas.new(Panel { width: 21, rows: 3 }), rng = random.new(Int(seed))
  for y in 0..24 {
    for x in 0..21 {
      if rng.below(2) == 1 { canvas.pixel(x, y) }
    }
  }

  canvas
}

// A canvas of random bytes, which may be as wide as any, or else over 256 pixels high.
pub fn any_canvas(edit rng: random.Rng) -> Canvas {
  width = [64, 128, 256, 1 + rng.below(256), 1 + rng.below(24)][rng.below(5)]
  var canvas = Canvas.new(Panel { width, rows: 1 + rng.below(min(768 / width, 40)) })
  for row in 0..canvas.panel.rows { canvas.overwrite(row, 0, rng.bytes(width)) }
  canvas
}

// An area that's usually on the panel, and often touches or passes its edges.
pub fn any_area(panel: Panel, edit rng: random.Rng) -> Rect {
  (x, width) = any_extent(panel.width, edit rng)
  (y, height) = any_extent(panel.height(), edit rng)
  Rect { x, y, width, height }
}

fn any_extent(size: Int, edit rng: random.Rng) -> (Int, Int) {
  start = [0, rng.below(size), rng.below(size), rng.below(size + 20) - 15][rng.below(4)]
  rest = max(size - start, 0)
  (start, [rest, rng.below(rest + 1), rng.below(12), rng.below(rest + 20)][rng.below(4)])
}

// The bytes that the canvas should have after a shape is drawn on it.
pub fn with_shape(canvas: Canvas, ink: Ink, is_in_shape: fn(Int, Int) -> Bool) -> List<u8> {
  var bytes = copy canvas.bytes
  for at, edit byte in bytes {
    for bit in 0..8 {
      if not is_in_shape(at % canvas.panel.width, at / canvas.panel.width * 8 + bit) { continue }
      match ink {
        :on => byte |= u8(1) << bit
        :off => byte &= ~(u8(1) << bit)
        :invert => byte ^= u8(1) << bit
      }
    }
  }

  bytes
}

pub fn is_inside(area: Rect, x: Int, y: Int) -> Bool {
  area.x <= x < area.x + area.width and area.y <= y < area.y + area.height
}
