import ./canvas { Rect }

const two_rows = Panel { width: 16, rows: 2 }

fn columns(from: Int, to: Int, rows: Int = 1) -> Rect {
  Rect { x: from, y: 0, width: to - from, height: 8 * rows }
}

// A plan with a change waiting at each of these positions.
fn started(rects: [Rect], positions: [Int], allowance: Size, resting: [Zone] = []) -> Plan {
  var marked = Areas.new(two_rows), plan = Plan.new(marked), under_way = Rests.new()
  _ = marked.replace(rects.map(rect => areas.UrgentArea { rect }))
  for zone in resting { under_way.start(zone, 1) }
  plan.start(marked, under_way, List.filled_by(32, at => u8(positions.has(at))), [0; 32], allowance)
  plan
}

// The first and last position of each window that the plan writes.
fn Plan.windows(self) -> List<(Int, Int)> {
  var stream = [u8(0); 200], sent = Shadow.new(32), windows = List<(Int, Int)>()
  size = @write(edit stream, edit sent, [1; 32])
  expect size == @cost
  wire.each_window(stream[..size], window => {
    first = Int(window.row) * 16 + window.column
    windows.push((first, first + window.bytes.size - 1))
  })

  windows
}

test "an area goes whole just if the allowance could pay for its changes alone" {
  expect started([columns(2, 12, 2)], [0, 2, 4, 11, 18], 14).is_all_or_none(0)
  expect not started([columns(2, 12, 2)], [0, 2, 4, 11, 18], 13).is_all_or_none(0)
}

test "a later change lengthens a window at either end, but not into another row" {
  var plan = started([columns(10, 12)], [1, 6, 10, 11, 15, 16], 99)
  expect plan.add_whole(0, 1) and plan.windows() == [(10, 11)]
  plan.add_in_order(ordinary, 0)
  expect plan.windows() == [(1, 1), (6, 15), (16, 16)]
}

test "changes are added from the cursor and round, until one can't be paid for" {
  var plan = started([], [0, 1, 2, 20, 21], 10)
  plan.add_in_order(ordinary, 21)
  expect plan.windows() == [(0, 2), (21, 21)]
  expect plan.next_waiting(ordinary, 21) == 20
}

test "a gap between two areas carries an ordinary change along" {
  var plan = started([columns(3, 4), columns(5, 6)], [3, 4, 5], 6)
  expect plan.add_whole(0, 2) and plan.windows() == [(3, 5)]
  expect not plan.has_waiting(ordinary)
}

test "windows keep clear of an area that doesn't fit" {
  var plan = started([columns(4, 5, 2)], [3, 4, 5, 20], 9)
  plan.add_in_order(ordinary, 0)
  expect not plan.add_whole(0, 1)
  expect plan.windows() == [(3, 3), (5, 5)]
}

test "an area fits if what its last row saves pays for its first" {
  var plan = started([columns(4, 5, 2)], [4, 19, 20, 21], 10)
  plan.add_in_order(ordinary, 0)
  expect plan.add_whole(0, 1)
  expect plan.windows() == [(4, 4), (19, 21)]
}

test "windows keep clear of a resting area's changes, however much is left" {
  var plan = started([columns(4, 5), columns(9, 10)], [3, 4, 5, 9], 99, resting: [0])
  expect not plan.has_waiting(0) and plan.add_whole(0, 2)
  plan.add_in_order(ordinary, 0)
  expect plan.windows() == [(3, 3), (5, 9)]
}

test "a gap may have a resting area's unchanged bytes" {
  var plan = started([columns(4, 5, 2)], [3, 5, 20], 99, resting: [0])
  plan.add_in_order(ordinary, 0)
  expect plan.windows() == [(3, 5)]
}
