import ./areas { UrgentArea }
import ./canvas { Rect }
import ./panel { Panel }

test "each rest lasts for its own number of ticks, and ordinary changes have none" {
  var rests = Rests.new()
  rests.start(0, 1)
  rests.start(7, 2)
  for resting in [(true, true), (false, true), (false, false), (false, false)] {
    expect (rests.is_resting(0), rests.is_resting(7)) == resting
    expect not rests.is_resting(areas.ordinary)
    rests.count_tick()
  }
}

test "a rest only starts for an area that had changes waiting, and has none left" {
  (had_waiting, has_waiting) = (each(false, true), each(false, true))
  var marked = Areas.new(Panel { width: 1, rows: 1 }), rests = Rests.new()
  _ = marked.replace([UrgentArea { rect: Rect { x: 0, y: 0, width: 1, height: 8 }, rest: 3 }])
  rests.start_finished(marked, could_start(marked, _ => had_waiting), _ => has_waiting)
  expect rests.ticks_left(0) == if had_waiting and not has_waiting { 3 } else { 0 }
}
