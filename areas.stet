// The urgent areas, and which bytes they cover.
//
// They divide the display into zones. Each area is a zone, and so is all the rest, which is
// ordinary.

import ./canvas { Rect }
import ./panel { Panel }

pub const max_areas = 8

// An area's zone is its position among the areas that cover any bytes.
pub type Zone = Int where 0 <= it <= max_areas
pub const ordinary = max_areas

// The length of a list that's too long, or the positions in it of two areas that share a byte.
pub type BadAreas = too_many(Size) | overlapping(Size, Size)

BadAreas is Shown {
  fn text(self) -> Text {
    match self {
      :too_many(count) => "there are {count} urgent areas, and the limit is {max_areas}"
      :overlapping(first, second) => "urgent areas {first} and {second} share a byte"
    }
  }
}

type Edge = Int where 0 <= it <= 256

// The bytes in columns left..right of rows top..bottom.
pub data Area { top: Edge = 0, bottom: Edge = 0, left: Edge = 0, right: Edge = 0 }

// The bytes that hold any of a rectangle's pixels, or none if no pixel is on the screen.
fn covered_by(rect: Rect, panel: Panel) -> Area? {
  (left, right) = (max(rect.x, 0), min(rect.x + rect.width, panel.width))
  (top, bottom) = (max(rect.y, 0), min(rect.y + rect.height, panel.height()))
  if left >= right or top >= bottom { return none }
  Area { top: top / 8, bottom: (bottom + 7) / 8, left, right }
}

fn share_a_byte(first: Rect, second: Rect, panel: Panel) -> Bool {
  covered_by(first, panel) is some(a)
    and covered_by(second, panel) is some(b)
    and max(a.top, b.top) < min(a.bottom, b.bottom)
    and max(a.left, b.left) < min(a.right, b.right)
}

fn check(rects: [Rect], panel: Panel) fails BadAreas {
  if rects.size > max_areas { fail :too_many(rects.size) }
  for second in 0..rects.size {
    for first in 0..second {
      if share_a_byte(rects[first], rects[second], panel) { fail :overlapping(first, second) }
    }
  }
}

pub type Areas {
  pub readonly panel: Panel,
  pub readonly count: Int where 0 <= it <= max_areas,
  pub readonly list: [Area; max_areas],  // Those from `count` on are empty.
  pub readonly zones: List<u8>,          // The zone of each byte of the display.
} where zones.size == panel.size()

pub fn Areas.new(panel: Panel) -> Areas {
  Areas {
    panel,
    count: 0,
    list: [Area {}; max_areas],
    zones: List.filled(panel.size(), u8(ordinary)),
  }
}

// Returns whether the new areas differ from the old ones. A list that's refused changes nothing.
pub fn Areas.replace(edit self, rects: [Rect]) -> Bool fails BadAreas {
  check(rects, @panel)

  var list = [Area {}; max_areas], count = 0
  for rect in rects {
    list[count] = covered_by(rect, @panel) else continue
    count += 1
  }

  if list == @list { return false }

  (@list, @count) = (list, count)
  @zones.fill(u8(ordinary))
  for zone in 0..count { fill_area(edit @zones, @panel, list[zone], u8(zone)) }
  true
}

fn fill_area(edit zones: [u8], panel: Panel, area: Area, zone: u8) {
  for row in area.top..area.bottom {
    start = row * panel.width
    zones[start + area.left..start + area.right].fill(zone)
  }
}

// Picture a zone's bytes laid out along a track, with a window's cost of spare length wherever a
// window may have to end. This is the track's length.
pub fn Areas.track_length(self, zone: Zone) -> Size {
  var length = 0
  for at, own in @zones {
    if own != zone { continue }
    is_at_edge = (at + 1) % @panel.width == 0 or @zones.get(at + 1) != own
    length += if is_at_edge { 1 + @panel.window_cost } else { 1 }
  }

  length
}
