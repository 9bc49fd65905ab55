test "bytes that are owed can be sent in any order, and count as changes until then" {
  wanted: [u8; 5] = [0, 1, 2, 3, 255]
  var shadow = Shadow.new(5)
  shadow.record(3, 4, wanted)
  shadow.record(1, 2, wanted)
  shadow.spoil_owed(wanted)
  expect shadow.bytes == [255, 1, 253, 3, 0]
  expect not shadow.matches(shadow.bytes)

  shadow.record(0, 5, wanted)
  expect shadow.matches(wanted)
  shadow.forget_all()
  expect not shadow.matches(wanted)
}
