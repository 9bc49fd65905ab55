// Random panels and urgent areas, for other tests.

import random
import tinydisplay { Canvas, Panel, Rect, UrgentArea }

// Most of these are so narrow that areas crowd each other.
pub const narrow_widths = [1, 2, 5, 7, 12, 20, 65]

// Changes are found 64 bytes at a time, so these include the widths on each side of that.
pub const mixed_widths = [1, 2, 7, 20, 63, 64, 65, 90]

pub fn any_panel(widths: [Int], edit rng: random.Rng) -> Panel {
  Panel {
    width: widths[rng.below(widths.size)],
    rows: 1 + rng.below(3),
    window_cost: [3, 3, 4, 9, 70][rng.below(5)],
  }
}

// The positions of the bytes that hold an area's pixels.
pub fn bytes_of(area: Rect, panel: Panel) -> List<Int> {
  var canvas = Canvas.new(panel)
  canvas.fill(area)
  List.filled_by(panel.size(), at => at).filter(at => canvas.bytes[at] != 0)
}

// Up to eight areas that share no byte. Many are narrow enough to lie in a gap that could be
// resent.
pub fn any_areas(panel: Panel, edit rng: random.Rng) -> List<Rect> {
  var areas = List<Rect>(), taken = List<Int>()
  for _ in 0..rng.below(16) {
    area = Rect {
      x: rng.below(panel.width + 1) - 1,
      y: rng.below(panel.height() + 4) - 4,
      width: 1 + rng.below([1, 3, panel.width][rng.below(3)]),
      height: rng.below(20),
    }

    bytes = bytes_of(area, panel)
    if areas.size < 8 and not bytes.any(at => taken.has(at)) {
      areas.push(area)
      taken.extend(bytes)
    }
  }

  areas
}

// Gives each area a rest of up to this many ticks.
pub fn with_any_rests(rects: [Rect], longest: Int, edit rng: random.Rng) -> List<UrgentArea> {
  rects.map(rect => UrgentArea { rect, rest: rng.below(longest + 1) })
}

// The same areas in any order, but a few may be left out, narrower or given a shorter rest.
pub fn varied(areas: [UrgentArea], edit rng: random.Rng) -> List<UrgentArea> {
  var list = List<UrgentArea>()
  for area in areas {
    match rng.below(10) {
      0 => {}
      1 => list.push(UrgentArea { ..area, rect: Rect { ..area.rect, width: area.rect.width / 2 } })
      2 => list.push(UrgentArea { ..area, rest: area.rest / 2 })
      else => list.push(area)
    }
  }

  rng.shuffle(edit list)
  list
}
