test "each rest lasts for its own number of ticks, and ordinary changes have none" {
  var rests = Rests.new()
  rests.start(0, 1)
  rests.start(7, 2)
  for resting in [(true, true), (false, true), (false, false), (false, false)] {
    expect (rests.is_resting(0), rests.is_resting(7)) == resting
    expect not rests.is_resting(areas.ordinary)
    rests.count_tick()
  }
}
