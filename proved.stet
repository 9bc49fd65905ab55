// This file is only here for its proofs. `tick` returns a part of its updater, so it can't have
// claims of its own, and they're made of calls to it instead.

import ./canvas { Canvas }
import ./display { Display }
import ./meaning { Patch, is_whole, patches, wire_cost }
import ./panel { Panel }
import ./rules
import ./tinydisplay { each_window }
import ./updater { Updater, has_progressed }

pub fn stream_size(edit updater: Updater, canvas: Canvas, allowance: Size) -> Size {
  require canvas.panel == updater.panel
  claim result <= allowance
  claim never allocates
  claim never panics
  claim terminates

  updater.tick(canvas, allowance).size
}

// The wire isn't wasted.
pub fn next_stream(edit updater: Updater, canvas: Canvas, allowance: Size) -> List<u8> {
  require canvas.panel == updater.panel
  spec job = (old updater).job(canvas, allowance)

  // Unchanged bytes are only resent when that's no dearer than another window.
  claim every patch in patches(result) { job.is_tight(patch) }

  // No other windows would send the same changes for less.
  claim every others: List<Patch> {
    if job.is_rival(others, result) {
      wire_cost(job.panel, patches(result)) <= wire_cost(job.panel, others)
    }
  } by {
    rules.allowed_stream_is_cheapest(job, result, others)
  }

  // A change only waits if what's left of the allowance can't pay for a window of one byte.
  claim updater.panel == canvas.panel and (updater.is_settled(canvas) or job.is_spent(result))

  copy updater.tick(canvas, allowance)
}

// What `each_window` does depends on its visitor, so this calls the public one as a driver would.
pub fn last_row(stream: [u8]) -> u8? {
  claim never allocates
  claim never panics
  claim terminates

  var row: u8? = none
  each_window(stream, window => row = window.row)
  row
}

// A driver is given just the stream's windows, in order.
pub fn windows_of(stream: [u8]) -> List<(u8, u8, List<u8>)> {
  claim succeeds == is_whole(stream)
  claim if succeeds { as_patches(result) == patches(stream) }

  var windows = List<(u8, u8, List<u8>)>()
  spec var offset = 0
  each_window(stream, window => {
    proof meaning.one_window_further(stream, offset, offset + window.stream_size())
    windows.push((window.row, window.column, copy window.bytes))
    spec offset += window.stream_size()
  })

  windows
}

spec fn as_patches(windows: [(u8, u8, List<u8>)]) -> [Patch] {
  windows.map(((row, column, bytes)) => Patch { row, column, bytes })
}

// Wherever the updater knows what the display has, it's right.
spec fn is_in_step(updater: Updater, display: Display) -> Bool {
  updater.panel == display.screen.panel and every at in 0..updater.panel.size() {
    updater.belief(at) is none or updater.belief(at) == display.screen.bytes[at]
  }
}

// A new updater is in step with any display.
pub fn switch_on(display: Display) -> Updater {
  claim is_in_step(result, display)

  Updater.new(display.screen.panel)
}

// So is one that has been told to resend, whatever was lost before.
pub fn recover(edit updater: Updater, _display: Display) {
  proved require updater.panel == _display.screen.panel
  claim is_in_step(updater, _display)

  updater.resend_all()
}

// Gives one tick's stream to the display, and returns what the display charged for it.
pub fn send(edit updater: Updater, edit display: Display, canvas: Canvas, allowance: Size) -> Int {
  require canvas.panel == updater.panel
  proved require is_in_step(updater, display)

  // No tick exceeds its allowance, and the display never refuses a stream.
  claim succeeds and result <= allowance
  claim never panics except [Display.receive]
  claim terminates
  claim is_in_step(updater, display) and updater.panel == canvas.panel
  claim has_progressed(old updater, updater, (old updater).job(canvas, allowance))

  display.receive(updater.tick(canvas, allowance))
}

// What's on the canvas at a tick, the tick's allowance, and whether `resend_all` comes first.
pub data Frame { canvas: Canvas, allowance: Size, resends: Bool }

// Nothing is starved. Whatever is drawn, each byte matches its canvas after one of any
// `longest_wait` ticks in a row.
pub fn has_its_turn(
  edit updater: Updater,
  edit display: Display,
  frames: [Frame],
  least: Size,
  at: Size,
) -> Bool {
  spec panel = old updater.panel
  proved require is_in_step(updater, display) and at < panel.size()
  proved require every frame in frames { frame.canvas.panel == panel and frame.allowance >= least }
  proved require panel.longest_wait(least) == frames.size
  claim succeeds and result
  claim never panics except [Display.receive]

  for done, frame in frames {
    // The cursor was less than a lap from the byte, and each tick has brought it closer.
    invariant updater.distance_to(at)
      < rules.track_length(panel) - done * (least - panel.window_cost)

    if frame.resends { updater.resend_all() }
    _ = send(edit updater, edit display, frame.canvas, frame.allowance)
    if display.screen.bytes[at] == frame.canvas.bytes[at] { return true }
  }

  false
}

// Once drawing stops, the display matches the canvas within `longest_wait` ticks, and stays so.
pub fn catch_up(
  edit updater: Updater,
  edit display: Display,
  canvas: Canvas,
  allowances: [Size],
  _least: Size,
) {
  spec panel = canvas.panel
  proved require is_in_step(updater, display) and updater.panel == panel
  proved require every allowance in allowances { allowance >= _least }
  proved require panel.longest_wait(_least) is some(wait) and allowances.size >= wait
  claim succeeds and display.screen.bytes == canvas.bytes
  claim updater.panel == panel and updater.is_settled(canvas)
  claim never panics except [Display.receive]

  for done, allowance in allowances {
    invariant every at in 0..panel.size() {
      updater.belief(at) == canvas.bytes[at]
        or updater.distance_to(at) < rules.track_length(panel) - done * (_least - panel.window_cost)
    }

    _ = send(edit updater, edit display, canvas, allowance)
  }

  proof wait_covers_a_lap(panel, _least, allowances.size)
}

// An updater only says that it's settled if the display matches.
pub proof fn settled_display_matches(updater: Updater, display: Display, canvas: Canvas) {
  require is_in_step(updater, display), canvas.panel == updater.panel, updater.is_settled(canvas)
  claim display.screen.bytes == canvas.bytes
}

// Once an updater is settled, the wire is quiet.
pub fn idle(edit updater: Updater, canvas: Canvas, allowance: Size) -> Size {
  require canvas.panel == updater.panel, updater.is_settled(canvas)
  claim result == 0

  spec job = updater.job(canvas, allowance)
  stream = updater.tick(canvas, allowance)
  proof if stream.size > 0 { unfold job.is_tight(patches(stream)[0]) }
  stream.size
}

proof fn wait_covers_a_lap(panel: Panel, allowance: Size, ticks: Int) {
  require panel.longest_wait(allowance) is some(wait) and ticks >= wait
  claim ticks * (allowance - panel.window_cost) >= rules.track_length(panel)
}
