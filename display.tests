const small = Panel { width: 4, rows: 2, window_cost: 5 }

test "a window replaces its bytes, and costs them and the charge for opening it" {
  var display = Display.new(small)
  expect display.receive([0, 0, 3, 1, 2, 3, 4, 1, 0, 3, 5, 6, 7, 8]) == 18
  expect display.receive([1, 2, 2, 9]) == 6
  expect display.receive([]) == 0
  expect display.screen.bytes == [1, 2, 3, 4, 5, 6, 9, 8]
}

test "a new display isn't dark" {
  expect Display.new(small).screen.bytes.all(byte => byte != 0)
}

test "a bad stream is refused whole, with the place of its fault" {
  var display = Display.new(small)
  expect display.receive([0, 0, 0, 9, 1, 0]) fails :truncated(4)
  expect display.receive([0, 0, 0, 9, 1, 0, 1, 9]) fails :truncated(4)
  expect display.receive([0, 0, 0, 9, 1, 1, 0]) fails :backward(4)
  expect display.receive([0, 0, 0, 9, 2, 0, 0, 9]) fails :off_screen(4)
  expect display.receive([0, 0, 0, 9, 0, 3, 4, 9, 9]) fails :off_screen(4)
  expect display.screen.bytes == Display.new(small).screen.bytes
}

type SmallByte = u8 where it <= 4

test "any stream is either paid for or changes nothing" (bytes: List<SmallByte>) {
  stream = bytes.map(byte => u8(byte))
  var display = Display.new(small)
  cost = display.receive(stream) catch _ {
    expect display.screen.bytes == Display.new(small).screen.bytes
    return
  }

  expect cost >= stream.size
}
