// What ticks send when urgent areas have rests, on a display of 128 by 64 pixels.

import tinydisplay { Rect, Rest, UrgentArea }
import ./screens {
  Screen, Sent, all_of_left, all_of_right, left_readout, light, playhead, right_readout, settled,
  switched_on, top_row,
}

const dot = Rect { ..top_row, x: 10, width: 1 }

// A screen that was settled, and then had these areas marked with these rests.
fn with_rests(areas: [(Rect, Rest)]) -> Screen {
  var screen = settled()
  screen.mark_with_rests(areas)
  screen
}

// A screen that has just sent the left readout, which has changed again since.
fn resting(rest: Rest) -> Screen {
  var screen = with_rests([(left_readout, rest)])
  screen.change([left_readout])
  expect screen.tick(27) == [all_of_left]
  screen.change([left_readout])
  screen
}

test "a busy area is sent as it's drawn after each rest, even if the list is given again" {
  marks_again = each(false, true)
  var screen = with_rests([(left_readout, 3)])
  for tick in 1..=9 {
    if marks_again { screen.mark_with_rests([(left_readout, 3)]) }
    screen.change([left_readout])
    sent = screen.tick(1000)
    if tick is 1 | 5 | 9 {
      expect sent == [all_of_left] and screen.shows(left_readout)
    } else {
      expect sent == []
    }
  }
}

test "ordinary changes have the wire while an area rests" {
  var screen = with_rests([(left_readout, 2)])
  screen.change([top_row])
  for sent in [all_of_left, (0, 0, 23), (0, 24, 47), all_of_left, (0, 48, 71)] {
    screen.change([left_readout])
    expect screen.tick(27) == [sent]
  }
}

test "an area that's given no rest goes on every tick" {
  var screen = settled()
  screen.updater.mark_urgent_with_rests([
    UrgentArea { rect: left_readout, rest: 3 },
    UrgentArea { rect: right_readout },
  ])
  for tick in 1..=5 {
    screen.change([left_readout, right_readout])
    sent: List<Sent> = if tick is 1 | 5 { [all_of_left, all_of_right] } else { [all_of_right] }
    expect screen.tick(64) == sent
  }
}

test "ticks that are idle or too small count toward a rest" {
  var screen = with_rests([(left_readout, 3)])
  screen.change([left_readout])
  expect screen.tick(64) == [all_of_left]
  for allowance in [64, 0, 3] { expect screen.tick(allowance) == [] }
  screen.change([left_readout])
  expect screen.tick(64) == [all_of_left]
}

test "an area that goes in pieces only rests after the last" {
  var screen = with_rests([(left_readout, 2)])
  screen.change([left_readout])
  for sent in [(7, 0, 12), (7, 13, 23)] { expect screen.tick(16) == [sent] }
  screen.change([left_readout])
  for _ in 3..=4 { expect screen.tick(16) == [] }
  expect screen.tick(16) == [(7, 0, 12)]
}

test "an area whose last piece is undone doesn't rest" {
  var screen = with_rests([(left_readout, 3)])
  screen.change([left_readout])
  expect screen.tick(16) == [(7, 0, 12)]
  screen.canvas.fill(Rect { ..left_readout, x: 13, width: 11 }, :off)
  expect screen.tick(16) == []
  screen.canvas.fill(left_readout)
  expect screen.tick(27) == [all_of_left]
}

test "going dark starts a rest" {
  var screen = with_rests([(light, 3)])
  for tick in 1..=9 {
    screen.canvas.fill(light, if tick == 5 { :off } else { :on })
    sent: List<Sent> = if tick is 1 | 5 | 9 { [(7, 120, 127)] } else { [] }
    expect screen.tick(64) == sent
  }
}

test "a change that's undone during a rest is never sent, and starts no other rest" {
  var screen = with_rests([(left_readout, 3)])
  screen.change([left_readout])
  expect screen.tick(64) == [all_of_left]
  as_sent = copy screen.canvas
  screen.change([left_readout])
  expect screen.tick(64) == []
  screen.canvas = as_sent
  for _ in 3..=5 { expect screen.tick(64) == [] }
  screen.change([left_readout, left_readout])
  expect screen.tick(64) == [all_of_left]
}

test "resending everything ends a rest" {
  var screen = resting(3)
  screen.updater.resend_all()
  expect screen.tick(27) == [all_of_left]
}

test "a busy area keeps its rests beside a moving playhead, wherever it comes in the list" {
  swaps = each(false, true)
  var screen = settled()
  for tick in 1..=9 {
    var areas: List<(Rect, Rest)> = [(left_readout, 3), (playhead(tick - 1), 0)]
    if swaps and tick % 2 == 0 { areas.reverse() }
    screen.mark_with_rests(areas)
    screen.change([left_readout])
    sent = screen.tick(32)
    if tick is 1 | 5 | 9 {
      expect sent == [all_of_left] and screen.shows(left_readout)
    } else {
      expect sent == []
    }
  }
}

test "a new list keeps the rest of an area that has the same bytes and the same rest" {
  var screen = resting(3)
  screen.mark_with_rests([
    (each(left_readout, Rect { ..left_readout, y: 60, height: 1 }), 3),
    (light, 0),
  ])
  for _ in 0..3 { expect screen.tick(27) == [] }
  expect screen.tick(27) == [all_of_left]
}

test "a new list ends a rest if it gives the area another rest or other bytes, or leaves it out" {
  var screen = resting(3)
  areas: List<(Rect, Rest)> = each(
    [(left_readout, 2)],
    [(left_readout, 4)],
    [(Rect { ..left_readout, width: 25 }, 3)],
    [(right_readout, 3)],
  )
  screen.mark_with_rests(areas)
  expect screen.tick(27) == [all_of_left]
}

test "emptying the list ends a rest, even if the area is marked again at once" {
  var screen = resting(3)
  screen.mark_with_rests([])
  screen.mark_with_rests([(left_readout, 3)])
  expect screen.tick(27) == [all_of_left]
}

test "marking a plain rectangle takes its rest away" {
  var screen = resting(3)
  screen.updater.mark_urgent([left_readout])
  for _ in 0..2 {
    expect screen.tick(27) == [all_of_left]
    screen.change([left_readout])
  }
}

test "a list that's refused doesn't end a rest" {
  var screen = resting(3)
  nine = List.filled_by(9, x => Rect { ..top_row, x, width: 1 })
  expect screen.updater.mark_urgent(nine) fails :too_many(9)
  expect screen.mark_with_rests(nine.map(rect => (rect, 1))) fails :too_many(9)
  expect screen.mark_with_rests([(left_readout, 1), (left_readout, 2)]) fails :overlapping(0, 1)
  expect screen.tick(27) == []
}

test "sending bytes that were only owed starts a rest" {
  var screen = switched_on()
  screen.mark_with_rests([(left_readout, 1)])
  expect screen.tick(9999).size == 8
  screen.change([left_readout])
  expect screen.tick(9999) == []
  expect screen.tick(9999) == [all_of_left]
}

test "no window carries along a resting area's change, though that would be cheaper" {
  var screen = with_rests([(dot, 1)])
  around = Rect { ..top_row, x: 9, width: 3 }
  screen.change([around])
  expect screen.tick(99) == [(0, 9, 11)]
  screen.change([around])
  expect screen.tick(99) == [(0, 9, 9), (0, 11, 11)]
  expect screen.tick(99) == [(0, 10, 10)]
}

test "resending a resting area's unchanged byte doesn't affect its rest" {
  var screen = with_rests([(dot, 2)])
  screen.change([dot])
  expect screen.tick(64) == [(0, 10, 10)]
  screen.change([Rect { ..dot, x: 9 }, Rect { ..dot, x: 11 }])
  expect screen.tick(64) == [(0, 9, 11)]
  screen.change([dot])
  expect screen.tick(64) == []
  expect screen.tick(64) == [(0, 10, 10)]
}

test "the longest rest is kept in full, and the updater isn't settled until it's over" {
  set_time_limit(120s)
  expect Rest.of(-1) is none and Rest.of(10_001) is none
  var screen = resting(10_000)
  for tick in 1..=10_000 {
    expect screen.tick(if tick % 100 == 0 { 64 } else { 0 }) == []
  }

  expect not screen.updater.is_settled(screen.canvas)
  expect screen.tick(64) == [all_of_left]
  expect screen.updater.is_settled(screen.canvas)
}

test "the stated wait allows for a rest" {
  (rest, wait) = each((0, 85), (3, 85), (100, 103), (10_000, 10_003))
  screen = with_rests([(left_readout, rest)])
  expect screen.updater.longest_wait(64) == wait
  expect screen.updater.longest_wait(3) is none
}
