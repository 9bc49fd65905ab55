// What arrives while the list of urgent areas keeps changing, on a display of 128 by 64 pixels.

import tinydisplay { BadAreas, Rect }
import ./screens {
  Screen, all_of_left, all_of_right, left_readout, light, marked, playhead, right_readout, settled,
  top_row,
}

const scope = Rect { x: 0, y: 8, width: 108, height: 48 }
const waveform = Rect { ..scope, height: 40 }
const word = Rect { x: 0, y: 48, width: 24, height: 8 }

// Fills a rectangle of a settled screen once, and returns the tick on which the last of it arrives.
// `prepare` is called before each tick, with its number.
fn arrival(lasting: Rect, allowance: Size, prepare: fn(edit Screen, Int) fails BadAreas) -> Int {
  var screen = settled()
  screen.canvas.fill(lasting)
  for tick in 1..=250 {
    prepare(edit screen, tick)
    _ = screen.tick(allowance)
    if screen.shows(lasting) { return tick }
  }

  panic("it never arrived")
}

test "a light comes on beside a busy readout and a moving playhead" {
  tick = arrival(light, 32, (edit screen, now) => {
    screen.updater.mark_urgent([left_readout, light, playhead(now - 1)])
    screen.change([left_readout])
  })

  expect tick <= 20
}

test "a light comes on though the list is emptied before each tick" {
  tick = arrival(light, 32, (edit screen, _) => {
    screen.updater.mark_urgent([])
    screen.updater.mark_urgent([left_readout, light])
    screen.change([left_readout])
  })

  expect tick <= 20
}

test "a light comes on though a busy readout's rest keeps changing" {
  tick = arrival(light, 32, (edit screen, now) => {
    screen.mark_with_rests([(left_readout, if now % 2 == 1 { 3 } else { 4 }), (light, 0)])
    screen.change([left_readout])
  })

  expect tick <= 20
}

test "a light comes on though it's only marked on every other tick" {
  parity = each(0, 1)
  tick = arrival(light, 27, (edit screen, now) => {
    screen.change([left_readout, top_row])
    if now % 2 == parity {
      screen.updater.mark_urgent([left_readout, light])
    } else {
      screen.updater.mark_urgent([left_readout])
    }
  })

  expect tick <= 100
}

test "the bottom of a busy scope arrives beside a playhead" {
  moves = each(false, true)
  tick = arrival(word, 32, (edit screen, now) => {
    screen.updater.mark_urgent([scope, playhead(if moves { (now - 1) / 8 } else { 0 })])
    screen.change([waveform])
  })

  expect if moves { tick <= 50 } else { tick == 20 }
}

test "the bottom of a busy scope arrives though the list is often emptied" {
  tick = arrival(word, 32, (edit screen, now) => {
    if now % 8 == 1 {
      screen.updater.mark_urgent([])
      screen.updater.mark_urgent([scope])
    }

    screen.change([waveform])
  })

  expect tick <= 200
}

test "the bottom of a busy scope arrives though its width keeps changing" {
  tick = arrival(word, 32, (edit screen, now) => {
    screen.updater.mark_urgent([Rect { ..scope, width: if now % 2 == 1 { 108 } else { 109 } }])
    screen.change([waveform])
  })

  expect tick <= 200
}

test "busy areas go on taking turns when they swap places in the list" {
  var screen = settled()
  for tick in 0..6 {
    if tick % 2 == 0 {
      screen.updater.mark_urgent([left_readout, right_readout])
    } else {
      screen.updater.mark_urgent([right_readout, playhead(tick), left_readout])
    }

    screen.change([left_readout, right_readout])
    expect screen.tick(27) == [if tick % 2 == 0 { all_of_left } else { all_of_right }]
  }
}

test "an area's pieces carry on when it moves in the list and on the screen" {
  var screen = marked([left_readout])
  screen.change([left_readout])
  expect screen.tick(11) == [(7, 0, 7)]
  screen.updater.mark_urgent([light, Rect { ..left_readout, x: 1 }])
  screen.change([left_readout])
  expect screen.tick(11) == [(7, 8, 15)]
}

test "an area's pieces carry on across an emptied list" {
  var screen = marked([left_readout])
  screen.change([left_readout])
  expect screen.tick(11) == [(7, 0, 7)]
  screen.updater.mark_urgent([])
  screen.updater.mark_urgent([left_readout])
  screen.change([left_readout])
  expect screen.tick(11) == [(7, 8, 15)]
}

// The sweep reaches the light at the end of the first tick.
test "a change that the sweep has waited at for seven ticks goes first on the next" {
  var screen = marked([left_readout, light])
  screen.change([light])
  for tick in 1..=10 {
    if tick % 2 == 0 {
      screen.updater.mark_urgent([left_readout, light])
    } else {
      screen.updater.mark_urgent([left_readout])
    }

    screen.change([left_readout])
    expect screen.tick(27).has((7, 120, 127)) == (tick == 9)
  }
}

test "a readout that changes now and then is never late, though a playhead moves on a busy screen" {
  period = each(4..=12)
  var screen = settled()
  for tick in 0..40 {
    screen.updater.mark_urgent([left_readout, playhead(tick)])
    screen.change([waveform])
    if tick % period == 0 { screen.change([left_readout]) }
    expect screen.tick(27).has(all_of_left) == (tick % period == 0)
  }
}

test "once a new list has been kept for a while, a busy area has three ticks in four again" {
  var screen = marked([right_readout])
  screen.updater.mark_urgent([left_readout])
  var times_sent = 0
  for tick in 0..120 {
    screen.change([left_readout, top_row])
    if screen.tick(27) == [all_of_left] and tick >= 80 { times_sent += 1 }
  }

  expect times_sent == 30
}

test "the wait that's stated for any areas" {
  updater = marked([left_readout].first_items(each(0, 1))).updater
  expect updater.longest_wait_with_any_areas(64, longest_rest: 0) == 9118
  expect updater.longest_wait_with_any_areas(32, longest_rest: 0) == 10_123
  expect updater.longest_wait_with_any_areas(64, longest_rest: 10_000) == 19_118
  expect updater.longest_wait_with_any_areas(3, longest_rest: 0) is none
}
