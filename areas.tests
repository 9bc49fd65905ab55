import random
import ./tests/layouts { bytes_of }

const small = Panel { width: 6, rows: 3 }

fn any_rect(edit rng: random.Rng) -> Rect {
  Rect { x: rng.below(10) - 3, y: rng.below(34) - 8, width: rng.below(5), height: rng.below(12) }
}

fn Areas.mark(edit self, rects: [Rect]) -> Bool { @replace(rects.map(rect => UrgentArea { rect })) }

test "areas cover the bytes that hold their pixels, and are refused if they share one" (seed: u32) {
  var rng = random.new(Int(seed)), areas = Areas.new(small)
  rects = List.filled_by(rng.below(max_areas + 1), _ => any_rect(edit rng))
  var zones = List.filled(small.size(), u8(ordinary))
  for zone, bytes in rects
      .map(rect => bytes_of(rect, small))
      .filter(drawn => not drawn.is_empty()) {
    if bytes.any(at => zones[at] != ordinary) {
      expect areas.mark(rects) fails :overlapping(_, _)
      expect areas == Areas.new(small)
      return
    }

    for at in bytes { zones[at] = u8(zone) }
  }

  _ = areas.mark(rects)
  expect areas.zones == zones
}

test "a list is only new if it covers other bytes, or the same ones in another order" {
  (a, b) = (Rect { x: 0, y: 0, width: 2, height: 8 }, Rect { x: 2, y: 0, width: 2, height: 9 })
  var areas = Areas.new(small)
  expect not areas.mark([Rect { ..a, y: 3, height: 0 }])
  expect areas.mark([a, b])
  expect not areas.mark([a, b])
  expect not areas.mark([Rect { ..a, height: 1 }, Rect { ..a, x: 6 }, b])
  expect areas.mark([b, a])
  expect areas.mark([])
  expect areas == Areas.new(small)
}

test "a rest is part of the list, unless its area covers no byte" {
  dot = UrgentArea { rect: Rect { x: 0, y: 0, width: 1, height: 1 }, rest: 3 }
  nothing = UrgentArea { rect: Rect { ..dot.rect, width: 0 }, rest: 9 }
  var areas = Areas.new(small)
  expect areas.replace([nothing, dot]) and areas.list[0].rest == 3
  expect not areas.replace([dot, UrgentArea { ..nothing, rest: 1 }])
  expect areas.replace([UrgentArea { ..dot, rest: 0 }])
  expect not areas.mark([dot.rect])
}

test "the largest and furthest rectangles are clipped" {
  (least, most) = (-(1 << 31), (1 << 31) - 1)
  var areas = Areas.new(small)
  _ = areas.mark([
    Rect { x: least, y: least, width: most, height: most },
    Rect { x: most, y: most, width: most, height: most },
    Rect { x: -9, y: -9, width: most, height: most },
  ])
  expect areas.count == 1 and areas.zones.all(zone => zone == 0)
}

test "a refusal gives its reason" {
  (dot, nothing) =
    (Rect { x: 0, y: 0, width: 1, height: 1 }, Rect { x: 0, y: 0, width: 0, height: 0 })
  var areas = Areas.new(small)
  expect areas.mark([nothing; 9]) fails :too_many(9)
  expect areas.mark([nothing, dot, Rect { ..dot, y: 7 }]) fails :overlapping(1, 2)
  expect "{BadAreas.too_many(9)}" == "there are 9 urgent areas, and the limit is 8"
  expect "{BadAreas.overlapping(1, 2)}" == "urgent areas 1 and 2 share a byte"
}
