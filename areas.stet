// The urgent areas, and which bytes they cover.
//
// They divide the display into zones. Each area is a zone, and the bytes outside them make up one
// more, which is called ordinary.

part proofs/zoning

import ./canvas { Rect }
import ./panel { Panel }

pub const max_areas = 8

// An area's zone is its position among the areas that cover any bytes.
pub type Zone = Int where 0 <= it <= max_areas
pub const ordinary = max_areas

// The ticks for which an area's changes are held back, after it's brought up to date.
pub type Rest = Int where 0 <= it <= 10_000

pub data UrgentArea { rect: Rect, rest: Rest = 0 }

// The length of a list that's too long, or the positions in it of two areas that share a byte.
pub type BadAreas = too_many(Size) | overlapping(Size, Size)

BadAreas is Shown {
  fn text(self) -> Text {
    match self {
      :too_many(count) => "there are {count} urgent areas, and the limit is {max_areas}"
      :overlapping(first, second) => "urgent areas {first} and {second} share a byte"
    }
  }
}

// Whether the byte at a position holds one of a rectangle's pixels.
pub spec fn covers(panel: Panel, rect: Rect, at: Int) -> Bool {
  opaque

  (row, x) = (at / panel.width, at % panel.width)
  rect.x <= x < rect.x + rect.width
    and any y in row * 8..row * 8 + 8 { rect.y <= y < rect.y + rect.height }
}

pub spec fn overlap(panel: Panel, first: Rect, second: Rect) -> Bool {
  opaque

  any at in 0..panel.size() { covers(panel, first, at) and covers(panel, second, at) }
}

pub spec fn is_good_list(panel: Panel, given: [UrgentArea]) -> Bool {
  given.size <= 8 and every second in 0..given.size {
    every first in 0..second { not overlap(panel, given[first].rect, given[second].rect) }
  }
}

type Edge = Int where 0 <= it <= 256

// The bytes in columns left..right of rows top..bottom, and how long they rest.
pub data Area { top: Edge = 0, bottom: Edge = 0, left: Edge = 0, right: Edge = 0, rest: Rest = 0 }

pub fn Area.meets(self, other: Area) -> Bool {
  max(@top, other.top) < min(@bottom, other.bottom)
    and max(@left, other.left) < min(@right, other.right)
}

// The bytes that hold any of a rectangle's pixels, or none if no pixel is on the screen.
fn covered_by(rect: Rect, panel: Panel) -> Area? {
  claim if result is some(area) { area.is_on(panel) }

  (left, right) = (max(rect.x, 0), min(rect.x + rect.width, panel.width))
  (top, bottom) = (max(rect.y, 0), min(rect.y + rect.height, panel.height()))
  if left >= right or top >= bottom { return none }
  Area { top: top / 8, bottom: (bottom + 7) / 8, left, right }
}

fn UrgentArea.on(self, panel: Panel) -> Area? {
  Area { ..(try covered_by(@rect, panel)), rest: @rest }
}

fn share_a_byte(first: Rect, second: Rect, panel: Panel) -> Bool {
  claim result == overlap(panel, first, second)

  proof overlap_is_of_areas(panel, first, second)
  covered_by(first, panel) is some(a) and covered_by(second, panel) is some(b) and a.meets(b)
}

fn check(given: [UrgentArea], panel: Panel) fails BadAreas {
  claim succeeds == is_good_list(panel, given)

  if given.size > max_areas { fail :too_many(given.size) }
  for second in 0..given.size {
    for first in 0..second {
      if share_a_byte(given[first].rect, given[second].rect, panel) {
        fail :overlapping(first, second)
      }
    }
  }
}

pub type Areas {
  pub readonly panel: Panel,
  pub readonly count: Int where 0 <= it <= max_areas,
  pub readonly list: [Area; max_areas],  // Those from `count` on are empty.
  pub readonly zones: List<u8>,          // The zone of each byte of the display.
} where zones.size == panel.size()
  claim is_list(@panel, @list, @count) and is_zoned(@panel, @list, @count, @zones)

pub spec fn Areas.zone(self, at: Int) -> Int { Int(@zones.get(at) else u8(ordinary)) }

pub spec fn Areas.rest(self, zone: Int) -> Int { @list.get(zone)?.rest else 0 }

// Its rectangle covers no byte, or else just the bytes of one area, which has its rest.
pub spec fn Areas.has(self, urgent: UrgentArea) -> Bool {
  (every at in 0..@zones.size { not covers(@panel, urgent.rect, at) }) or any zone in 0..@count {
    @is_zone_of(zone, urgent.rect) and @rest(zone) == urgent.rest
  }
}

pub spec fn Areas.is_zone_of(self, zone: Int, rect: Rect) -> Bool {
  opaque

  every at in 0..@zones.size { (@zone(at) == zone) == covers(@panel, rect, at) }
}

pub spec fn Areas.are_made_from(self, given: [UrgentArea]) -> Bool {
  @list[..@count] == given.filter_map(urgent => urgent.on(@panel))
}

pub fn Areas.new(panel: Panel) -> Areas {
  claim result.panel == panel and result.count == 0

  Areas {
    panel,
    count: 0,
    list: [Area {}; max_areas],
    zones: List.filled(panel.size(), u8(ordinary)),
  }
}

pub inline fn Areas.has_rests(self) -> Bool { @list.any(area => area.rest > 0) }

// Returns whether the new areas differ from the old ones. A list that's refused changes nothing.
pub fn Areas.replace(edit self, given: [UrgentArea]) -> Bool fails BadAreas {
  claim succeeds == is_good_list(@panel, given) and @panel == old @panel
  claim if succeeds {
    @count <= given.size and every urgent in given { @has(urgent) }
  }

  claim if succeeds {
    @are_made_from(given) and result != (old self).are_made_from(given)
  }

  claim if fails or not result { identical(self, old self) }
  claim never panics

  check(given, @panel)
  (list, count) = list_areas(given, @panel)
  is_new = list != @list
  if is_new {
    (@list, @count) = (list, count)
    fill_zones(edit @zones, @panel, list, count)
  }

  prove @count == count
  prove every urgent in given { @has(urgent) } by { listed_rect_is_marked(self, urgent) }
  is_new
}

// The areas that cover any bytes, and how many there are.
fn list_areas(given: [UrgentArea], panel: Panel) -> ([Area; max_areas], Zone) {
  require given.size <= max_areas
  proved require is_good_list(panel, given)
  claim is_list(panel, result.0, result.1) and result.1 <= given.size
  claim result.0[..result.1] == given.filter_map(urgent => urgent.on(panel))
  claim every urgent in given { is_listed(panel, result.0, result.1, urgent) }
  claim never panics

  var list = [Area {}; max_areas], count: Zone = 0
  for done, urgent in given {
    invariant list[..count] == given[..done].filter_map(earlier => earlier.on(panel))

    area = urgent.on(panel) else continue
    prove every later in done + 1..given.size {
      not area.meets(covered_by(given[later].rect, panel) else Area {})
    } by {
      overlap_is_of_areas(panel, urgent.rect, given[later].rect)
    }

    list[count] = area
    count += 1
  }

  (list, count)
}

fn fill_zones(edit zones: [u8], panel: Panel, list: [Area; max_areas], count: Zone) {
  proved require zones.size == panel.size() and is_list(panel, list, count)
  claim is_zoned(panel, list, count, zones)
  claim never panics

  zones.fill(u8(ordinary))
  for zone in 0..count { fill_area(edit zones, panel, list[zone], u8(zone)) }
}

fn fill_area(edit zones: [u8], panel: Panel, area: Area, zone: u8) {
  proved require zones.size == panel.size() and area.is_on(panel)
  claim every at in 0..zones.size {
    zones[at] == if area.has(panel, at) { zone } else { (old zones)[at] }
  }

  claim never panics

  for row in area.top..area.bottom {
    start = row * panel.width
    zones[start + area.left..start + area.right].fill(zone)
  }
}

// Picture a zone's bytes laid out along a track, with a window's cost of spare length wherever a
// window may have to end. This is how much of the track comes before a position.
pub spec fn Areas.on_track(self, zone: Int, at: Int) -> Int {
  opaque

  decreases max(at, 0)
  claim result >= 0 and (at > 0 or result == 0)

  if at <= 0 { return 0 }
  earlier = @on_track(zone, at - 1)
  if @zone(at - 1) != zone { return earlier }
  earlier + if @is_at_edge(at - 1) { 1 + @panel.window_cost } else { 1 }
}

pub spec fn Areas.is_at_edge(self, at: Int) -> Bool {
  at + 1 == @panel.start_of_row(at) + @panel.width or @zone(at + 1) != @zone(at)
}

// How far it is from a cursor to a byte along that byte's track, going round if need be.
pub spec fn Areas.distance(self, cursor: Int, at: Int) -> Int {
  zone = @zone(at)
  @on_track(zone, at)
    - @on_track(zone, cursor)
    + if at < cursor { @on_track(zone, @zones.size) } else { 0 }
}

pub fn Areas.track_length(self, zone: Zone) -> Size {
  claim result == @on_track(zone, @zones.size) and result <= 1 << 47
  claim never panics

  var length = 0
  for at, own in @zones {
    invariant length == @on_track(zone, at) and 0 <= length <= at << 31

    if own != zone { continue }
    is_at_edge = at % @panel.width == @panel.width - 1 or @zones.get(at + 1) != own
    length += if is_at_edge { 1 + @panel.window_cost } else { 1 }
  }

  length
}
