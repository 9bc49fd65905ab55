// Why each area's zone is just the bytes that its rectangle covers, and what follows for its track.

part of areas

spec fn Area.has(self, panel: Panel, at: Int) -> Bool {
  opaque

  @top <= at / panel.width < @bottom and @left <= at % panel.width < @right
}

spec fn Area.is_on(self, panel: Panel) -> Bool {
  @top < @bottom <= panel.rows and @left < @right <= panel.width
}

// The first `count` areas are on the screen and apart, and the others are empty.
spec fn is_list(panel: Panel, list: [Area; max_areas], count: Int) -> Bool {
  (every zone in 0..max_areas {
    if zone < count { list[zone].is_on(panel) } else { list[zone] == Area {} }
  })
    and every second in 0..max_areas {
      every first in 0..second { not list[first].meets(list[second]) }
    }
}

spec fn is_listed(panel: Panel, list: [Area; max_areas], count: Zone, urgent: UrgentArea) -> Bool {
  if urgent.on(panel) is some(area) {
    any zone in 0..count { list[zone] == area }
  } else {
    true
  }
}

spec fn is_zoned(panel: Panel, list: [Area; max_areas], count: Zone, zones: [u8]) -> Bool {
  opaque

  every at in 0..zones.size {
    (zones[at] < count or zones[at] == ordinary)
      and every zone in 0..count { (zones[at] == zone) == list[zone].has(panel, at) }
  }
}

proof fn overlap_is_of_areas(panel: Panel, first: Rect, second: Rect) {
  spec a = covered_by(first, panel) else Area {}
  spec b = covered_by(second, panel) else Area {}
  claim overlap(panel, first, second) == a.meets(b)

  prove every at in 0..panel.size() {
    (covers(panel, first, at) and covers(panel, second, at))
      == (a.has(panel, at) and b.has(panel, at))
  }

  if a.meets(b) {
    row = max(a.top, b.top)
    corner = row * panel.width + max(a.left, b.left)
    prove a.has(panel, corner) and b.has(panel, corner)
  }
}

proof fn listed_rect_is_marked(areas: Areas, urgent: UrgentArea) {
  require is_listed(areas.panel, areas.list, areas.count, urgent)
  claim areas.has(urgent)
}

pub proof fn zone_is_known(areas: Areas, at: Int) {
  claim 0 <= areas.zone(at) < areas.count or areas.zone(at) == ordinary
}

// An area has no holes.
pub proof fn area_is_solid(areas: Areas, first: Int, last: Int) {
  require 0 <= first <= last, areas.zone(first) == areas.zone(last), areas.zone(first) != ordinary
  require areas.panel.start_of_row(first) == areas.panel.start_of_row(last)
  claim every at in first..last { areas.zone(at) == areas.zone(first) } by {
    panel = areas.panel
    area = areas.list[areas.zone(first)]
    prove area.has(panel, first) and area.has(panel, last)
  }
}

pub proof fn distance_is_within_a_lap(areas: Areas, cursor: Int, at: Int) {
  require 0 <= cursor <= areas.zones.size, 0 <= at < areas.zones.size
  claim 0 <= areas.distance(cursor, at) < areas.on_track(areas.zone(at), areas.zones.size)
}

pub proof fn track_is_within_windows(areas: Areas, zone: Int, at: Int) {
  require 0 <= at
  decreases at
  claim areas.on_track(zone, at) <= at * (areas.panel.window_cost + 1)

  if at > 0 { track_is_within_windows(areas, zone, at - 1) }
}

proof fn corners_are_inside(area: Area, panel: Panel) {
  require area.is_on(panel)

  spec first = area.top * panel.width + area.left
  spec last = (area.bottom - 1) * panel.width + area.right - 1
  claim 0 <= first <= last < panel.size()
  claim first / panel.width == area.top and first % panel.width == area.left
  claim last / panel.width == area.bottom - 1 and last % panel.width == area.right - 1
}

// An area that has the same bytes and the same rest in two lists is found by comparing its edges.
pub proof fn same_area_is_found(before: Areas, from: Int, after: Areas, to: Int, rect: Rect) {
  require before.panel == after.panel, 0 <= from < before.count, 0 <= to < after.count
  require before.is_zone_of(from, rect), after.is_zone_of(to, rect)
  require before.rest(from) == after.rest(to)
  claim before.list.find(after.list[to]) == from

  (panel, a, b) = (before.panel, before.list[from], after.list[to])

  // Each has the other's corners, so their edges are the same.
  corners_are_inside(a, panel)
  corners_are_inside(b, panel)
  prove b.has(panel, a.top * panel.width + a.left)
    and b.has(panel, (a.bottom - 1) * panel.width + a.right - 1)
  prove a.has(panel, b.top * panel.width + b.left)
    and a.has(panel, (b.bottom - 1) * panel.width + b.right - 1)
}
