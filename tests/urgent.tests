// What ticks send when areas are marked urgent, on a display of 128 by 64 pixels.

import random
import tinydisplay { Rect }
import ./screens {
  all_of_left, all_of_right, left_readout, marked, right_readout, settled, switched_on, top_row,
}

test "an area goes first, and ordinary changes get what's left" {
  var screen = marked([left_readout])
  screen.change([left_readout, top_row])
  expect screen.tick(40) == [(0, 0, 9), all_of_left]
}

test "an area's bytes go first when they're owed, and only once" {
  var screen = switched_on()
  screen.updater.mark_urgent([left_readout])
  expect screen.tick(27) == [all_of_left]
  expect screen.tick(27) == [(0, 0, 23)]
  screen.updater.resend_all()
  expect screen.tick(40) == [(0, 24, 33), all_of_left]
  screen.updater.mark_urgent([])
  others = screen.tick(9999)
  expect others.first_items(2) == [(0, 0, 23), (0, 34, 127)] and others.last() == (7, 24, 127)
}

test "areas that don't all fit take turns, even if the list is given again" {
  var screen = marked([left_readout, right_readout])
  screen.change([left_readout, right_readout, top_row])
  expect screen.tick(40) == [(0, 0, 9), all_of_left]
  screen.change([left_readout])
  screen.updater.mark_urgent([left_readout, right_readout])
  expect screen.tick(40) == [(0, 10, 19), all_of_right]
}

test "the turns start again once no area is waiting, though ordinary changes are" {
  var screen = marked([left_readout, right_readout])
  screen.change([left_readout, top_row])
  expect screen.tick(27) == [all_of_left]
  for sent in [all_of_left, all_of_right] {
    screen.change([left_readout, right_readout])
    expect screen.tick(27) == [sent]
  }
}

test "ordinary changes go first on every fourth tick, not counting those that are too small" {
  small_ticks = each(0, 1, 3)
  var screen = marked([left_readout])
  screen.change([top_row])
  for sent in [
    all_of_left,
    all_of_left,
    all_of_left,
    (0, 0, 23),
    all_of_left,
    all_of_left,
    all_of_left,
    (0, 24, 47),
  ] {
    for _ in 0..small_ticks { expect screen.tick(3) == [] }
    screen.change([left_readout])
    for _ in 0..small_ticks { expect screen.tick(3) == [] }
    expect screen.tick(27) == [sent]
  }
}

test "an area that costs more than the allowance goes in pieces" {
  var screen = marked([left_readout])
  screen.change([left_readout, top_row])
  for sent in [(7, 0, 12), (7, 13, 23), (0, 0, 12)] { expect screen.tick(16) == [sent] }
}

test "urgent and ordinary changes share a window" {
  var screen = marked([left_readout])
  screen.change([left_readout, Rect { ..left_readout, x: 26, width: 102 }])
  expect screen.tick(40) == [(7, 0, 36)]
}

test "no window carries along a part of an area that's waiting to go whole" {
  needle = Rect { x: 10, y: 4, width: 1, height: 8 }
  var screen = marked([left_readout, needle])
  screen.change([
    left_readout,
    needle,
    Rect { ..top_row, x: 9, width: 1 },
    Rect { ..top_row, x: 11, width: 1 },
  ])
  expect screen.tick(33) == [(0, 9, 9), all_of_left]
  expect screen.tick(33) == [(0, 10, 11), (1, 10, 10)]
  expect screen.updater.is_settled(screen.canvas)
}

test "a list that's refused leaves the old one" {
  var screen = marked([left_readout])
  nine = List.filled_by(9, x => Rect { ..top_row, x, width: 1 })
  expect screen.updater.mark_urgent(nine) fails :too_many(9)
  expect screen.updater.mark_urgent([
    Rect { ..left_readout, y: 2 },
    Rect { ..left_readout, y: 11 },
  ]) fails :overlapping(0, 1)
  screen.change([left_readout, top_row])
  expect screen.tick(40) == [(0, 0, 9), all_of_left]
}

test "an area only covers what's on the screen" {
  var screen = marked([
    Rect { ..left_readout, x: 200 },
    Rect { ..left_readout, width: 0 },
    Rect { x: -6, y: 60, width: 30, height: 20 },
  ])
  screen.change([left_readout, top_row])
  expect screen.tick(40) == [(0, 0, 9), all_of_left]
}

test "an area doesn't lose its turn to ordinary changes" {
  areas = [0, 30, 60, 90].map(x => Rect { ..left_readout, x })
  var screen = marked(areas)
  for (row, x) in [(7, 0), (7, 30), (7, 60), (0, 0), (7, 90), (7, 0)] {
    screen.change(areas + [top_row])
    expect screen.tick(27) == [(row, x, x + 23)]
  }
}

test "a busy area's pieces go round it" {
  var screen = marked([left_readout])
  for x in [0, 8, 16, 0] {
    screen.change([left_readout])
    expect screen.tick(11) == [(7, x, x + 7)]
  }
}

test "a list that changes on every tick doesn't starve ordinary changes" {
  var screen = settled()
  for tick, sent in [all_of_left, all_of_right, all_of_left, (0, 0, 23)] {
    screen.updater.mark_urgent(
      if tick % 2 == 0 { [left_readout, right_readout] } else { [right_readout, left_readout] }
    )
    screen.change([left_readout, right_readout, top_row])
    expect screen.tick(27) == [sent]
  }
}

test "areas all go if they fit together, though they wouldn't one at a time" {
  areas = [8, 11, 9, 10].map(x => Rect { ..left_readout, x, width: 1 })
  var screen = marked(areas)
  screen.change(areas + [top_row])
  expect screen.tick(8) == [(7, 8, 11)]
}

// This touches two rows.
const raised_readout = Rect { x: 0, y: 52, width: 24, height: 8 }

test "a readout beside a noisy scope is right after every tick" {
  set_time_limit(120s)
  var screen = marked([raised_readout]), rng = random.new(1)
  for tick in 0..4000 {
    noise = List.filled_by(108, _ => i16(rng.below(65_536) - 32_768))
    screen.canvas.clear()
    screen.canvas.waveform(Rect { x: 0, y: 10, width: 108, height: 38 }, noise)
    _ = screen.canvas.number(raised_readout.x, raised_readout.y, 1000 + tick / 97 * 1237 % 9000)
    _ = screen.tick(64)
    expect screen.shows(raised_readout)
  }
}

test "the stated wait allows for the areas that are marked" {
  var screen = marked([raised_readout])
  expect screen.updater.longest_wait(64) == 85
  expect screen.updater.longest_wait(3) is none
  screen.updater.mark_urgent([])
  expect screen.updater.longest_wait(64) == 18
  expect screen.updater.longest_wait(3) is none
  screen.updater.mark_urgent([Rect { ..left_readout, width: 0 }])
  expect screen.updater.longest_wait(64) == 18
}
