// The rules about ticks and the display, with the claims that prove each. None of this runs.
//
// `tick` returns a part of its updater, so it can't have claims of its own, and they're made of
// calls to it instead.

part proofs/arriving, proofs/playing, proofs/resting

import ./areas { Areas, Rest, UrgentArea, covers }
import ./canvas { Canvas, Rect }
import ./display { Display }
import ./meaning { Patch, delivered, is_whole, patches, wire_cost }
import ./rules { Job }
import ./tinydisplay { each_window }
import ./updater {
  Updater, any_wait_is_long_enough, has_progressed, has_relisted, relisting_adds_no_wait,
  resending_adds_no_wait, resending_adds_no_wait_with_any_areas, tick_counts_down,
  tick_counts_down_with_any_areas, wait_is_long_enough,
}

// --- The updater's record of the display is right ---

// Wherever the updater knows what the display has, it's right.
spec fn is_in_step(updater: Updater, display: Display) -> Bool {
  updater.panel == display.screen.panel and every at in 0..updater.panel.size() {
    updater.belief(at) is none or updater.belief(at) == display.screen.bytes[at]
  }
}

// A new updater is in step with any display.
pub fn switch_on(display: Display) -> Updater {
  claim is_in_step(result, display)

  Updater.new(display.screen.panel)
}

// So is one that has been told to resend, whatever was lost before.
pub fn recover(edit updater: Updater, _display: Display) {
  proved require updater.panel == _display.screen.panel
  claim is_in_step(updater, _display)

  updater.resend_all()
}

// Marking keeps it so, whether or not the list is refused.
pub fn marking_stays_in_step(edit updater: Updater, _display: Display, urgent: [Rect]) {
  proved require is_in_step(updater, _display)
  claim is_in_step(updater, _display)

  updater.mark_urgent(urgent)
}

// --- No tick exceeds its allowance, or stalls the sound ---

// Gives one tick's stream to the display, and returns what the display charged for it.
pub fn send(edit updater: Updater, edit display: Display, canvas: Canvas, allowance: Size) -> Int {
  require canvas.panel == updater.panel
  proved require is_in_step(updater, display)

  // No tick exceeds its allowance, and the display never refuses a stream.
  claim succeeds and result <= allowance
  claim never panics except [Display.receive]
  claim terminates
  claim is_in_step(updater, display) and updater.panel == canvas.panel
  claim has_progressed(old updater, updater, (old updater).job(canvas, allowance))

  display.receive(updater.tick(canvas, allowance))
}

// A stream is never longer than its allowance, and making it can't stall or stop the sound.
pub fn tick_fits_and_never_stalls(edit updater: Updater, canvas: Canvas, allowance: Size) -> Size {
  require canvas.panel == updater.panel
  claim result <= allowance
  claim never allocates
  claim never panics
  claim terminates

  updater.tick(canvas, allowance).size
}

// --- The wire isn't wasted ---

pub fn next_stream(edit updater: Updater, canvas: Canvas, allowance: Size) -> List<u8> {
  require canvas.panel == updater.panel
  spec job = (old updater).job(canvas, allowance)

  // Unchanged bytes are only resent when that's no dearer than another window.
  claim every patch in patches(result) { job.is_tight(patch) }

  // No other windows would send just the same changes for less.
  claim job.is_cheapest(result)

  // With no urgent areas, nor would any that send more.
  claim every others: List<Patch> {
    if job.areas.count == 0 and job.is_rival(others, result) {
      wire_cost(job.panel, patches(result)) <= wire_cost(job.panel, others)
    }
  } by {
    rules.allowed_stream_is_cheapest(job, result, others)
  }

  // A change only waits if what's left of the allowance can't pay for a window of one byte, or its
  // area is resting or waiting to go whole.
  claim updater.panel == canvas.panel
    and (updater.only_holds_back_areas(job) or job.is_spent(result))

  copy updater.tick(canvas, allowance)
}

// --- Nothing is starved ---

// What's on the canvas at a tick, the tick's allowance, and whether `resend_all` comes first.
pub data Frame { canvas: Canvas, allowance: Size, resends: Bool }

// A frame, and the lists that are given before it, one after another. Any of them may be refused.
pub data Scene { lists: List<List<UrgentArea>>, frame: Frame }

// Nothing is starved while the list of areas is kept. Whatever is drawn, each byte matches its
// canvas after one of any `longest_wait` ticks in a row.
pub fn has_its_turn(
  edit updater: Updater,
  edit display: Display,
  frames: [Frame],
  least: Size,
  at: Size,
) -> Bool {
  spec panel = old updater.panel
  proved require is_in_step(updater, display) and at < panel.size()
  proved require every frame in frames { frame.canvas.panel == panel and frame.allowance >= least }
  proved require updater.longest_wait(least) == frames.size
  claim succeeds and result
  claim never panics except [Display.receive]

  proof wait_is_long_enough(updater, at, least)
  for done, frame in frames {
    // Each tick brings the byte's turn closer.
    invariant 1 <= updater.ticks_left(at, least) <= frames.size - done

    spec earlier = updater
    if frame.resends { updater.resend_all() }
    proof if frame.resends { resending_adds_no_wait(earlier, updater, at, least) }
    spec before = updater
    _ = send(edit updater, edit display, frame.canvas, frame.allowance)
    if display.screen.bytes[at] == frame.canvas.bytes[at] { return true }
    proof tick_counts_down(before, updater, before.job(frame.canvas, frame.allowance), at, least)
  }

  false
}

// Nothing is starved by a list that changes, either. Each byte matches its canvas after one of any
// `longest_wait_with_any_areas` ticks in a row, whatever is marked before each. The only rest that
// matters is one that's under way at the start.
pub fn has_its_turn_with_any_areas(
  edit updater: Updater,
  edit display: Display,
  scenes: [Scene],
  least: Size,
  _longest_rest: Rest,
  at: Size,
) -> Bool {
  spec panel = old updater.panel
  proved require is_in_step(updater, display) and at < panel.size()
  proved require every scene in scenes {
    scene.frame.canvas.panel == panel and scene.frame.allowance >= least
  }

  proved require every area in updater.areas.list { area.rest <= _longest_rest }
  proved require updater.longest_wait_with_any_areas(least, _longest_rest) == scenes.size
  claim succeeds and result
  claim never panics except [Display.receive]

  proof any_wait_is_long_enough(updater, at, least, _longest_rest)
  for done, scene in scenes {
    invariant 1 <= updater.ticks_left_with_any_areas(at, least) <= scenes.size - done

    play(edit updater, edit display, scene, least)
    if display.screen.bytes[at] == scene.frame.canvas.bytes[at] { return true }
  }

  false
}

// --- Once drawing stops, the display catches up and the wire goes quiet ---

// While the list of areas is kept, the display matches the canvas within `longest_wait` ticks, and
// stays so.
pub fn catch_up(
  edit updater: Updater,
  edit display: Display,
  canvas: Canvas,
  allowances: [Size],
  _least: Size,
) {
  spec panel = canvas.panel
  proved require is_in_step(updater, display) and updater.panel == panel
  proved require every allowance in allowances { allowance >= _least }
  proved require updater.longest_wait(_least) is some(wait) and allowances.size >= wait
  claim succeeds and display.screen.bytes == canvas.bytes
  claim updater.panel == panel and updater.is_settled(canvas)
  claim never panics except [Display.receive]

  for done, allowance in allowances {
    invariant every at in 0..panel.size() {
      updater.belief(at) == canvas.bytes[at]
        or 1 <= updater.ticks_left(at, _least) <= allowances.size - done
    }

    spec before = updater
    _ = send(edit updater, edit display, canvas, allowance)
    prove every at in 0..panel.size() {
      updater.belief(at) == canvas.bytes[at]
        or 1 <= updater.ticks_left(at, _least) < before.ticks_left(at, _least)
    } by {
      tick_counts_down(before, updater, before.job(canvas, allowance), at, _least)
      wait_is_long_enough(updater, at, _least)
    }
  }
}

// However the list changes, it matches within `longest_wait_with_any_areas` ticks.
pub fn catch_up_with_any_areas(
  edit updater: Updater,
  edit display: Display,
  _canvas: Canvas,
  scenes: [Scene],
  least: Size,
  _longest_rest: Rest,
) {
  spec panel = _canvas.panel
  proved require is_in_step(updater, display) and updater.panel == panel
  proved require every scene in scenes {
    scene.frame.canvas == _canvas and scene.frame.allowance >= least and not scene.frame.resends
  }

  proved require every area in updater.areas.list { area.rest <= _longest_rest }
  proved require updater.longest_wait_with_any_areas(least, _longest_rest) is some(wait)
    and scenes.size >= wait
  claim succeeds and display.screen.bytes == _canvas.bytes
  claim updater.panel == panel and updater.is_settled(_canvas)
  claim never panics except [Display.receive]

  prove every at in 0..panel.size() {
    1 <= updater.ticks_left_with_any_areas(at, least) <= scenes.size
  } by {
    any_wait_is_long_enough(updater, at, least, _longest_rest)
  }

  for done, scene in scenes {
    invariant every at in 0..panel.size() {
      updater.belief(at) == _canvas.bytes[at]
        or 1 <= updater.ticks_left_with_any_areas(at, least) <= scenes.size - done
    }

    play(edit updater, edit display, scene, least)
  }
}

// An updater only says that it's settled if the display matches.
pub proof fn settled_display_matches(updater: Updater, display: Display, canvas: Canvas) {
  require is_in_step(updater, display), canvas.panel == updater.panel, updater.is_settled(canvas)
  claim display.screen.bytes == canvas.bytes
}

// Once an updater is settled, the wire is quiet.
pub fn idle(edit updater: Updater, canvas: Canvas, allowance: Size) -> Size {
  require canvas.panel == updater.panel, updater.is_settled(canvas)
  claim result == 0

  spec job = updater.job(canvas, allowance)
  stream = updater.tick(canvas, allowance)
  proof if stream.size > 0 { unfold job.is_tight(patches(stream)[0]) }
  stream.size
}

// --- An urgent area arrives whole ---

// A tick that could pay for an urgent area's changes never leaves them half sent. `mark_urgent`
// claims that the updater has each area that it was given.
pub fn arrive_whole(
  edit updater: Updater,
  edit display: Display,
  canvas: Canvas,
  allowance: Size,
  _area: UrgentArea,
) {
  require canvas.panel == updater.panel
  proved require is_in_step(updater, display) and updater.areas.has(_area)
  spec job = (old updater).job(canvas, allowance)
  claim succeeds and updater.areas.has(_area)
  claim every windows: List<Patch> {
    if job.can_afford(windows) and have_changes_in(_area.rect, job, windows) {
      agree_in(_area.rect, display.screen, canvas)
        or agree_in(_area.rect, display.screen, old display.screen)
    }
  }

  stream = updater.tick(canvas, allowance)
  _ = display.receive(stream)
  prove every windows: List<Patch> {
    every zone in 0..job.areas.count {
      if job.can_afford(windows)
          and have_changes_in(_area.rect, job, windows)
          and job.areas.is_zone_of(zone, _area.rect) {
        agree_in(_area.rect, display.screen, canvas)
          or agree_in(_area.rect, display.screen, old display.screen)
      }
    }
  } by {
    rules.affordable_area_goes_whole(job, zone, windows)
    area_is_updated(job, stream, old display.screen, display.screen, canvas, zone, _area.rect)
  }
}

spec fn have_changes_in(area: Rect, job: Job, windows: [Patch]) -> Bool {
  every at in 0..job.panel.size() {
    if covers(job.panel, area, at) and job.is_stale(at) {
      delivered(job.panel, windows, at) is not none
    }
  }
}

spec fn agree_in(area: Rect, a: Canvas, b: Canvas) -> Bool {
  every at in 0..a.bytes.size {
    if covers(a.panel, area, at) { a.bytes[at] == b.bytes.get(at) }
  }
}

// --- A resting area is left alone ---

// No tick sends a change of an area that's resting. A rest starts just when a tick finishes its
// area, and every tick counts toward it.
pub fn keep_rests(edit updater: Updater, canvas: Canvas, allowance: Size) -> List<u8> {
  require canvas.panel == updater.panel
  spec job = (old updater).job(canvas, allowance)
  claim job.keeps_rests(result) and job.leaves_rests(result, updater.rests)

  copy updater.tick(canvas, allowance)
}

// A readout stays still for long enough to be read. If a tick brings an area up to date, the
// display goes on showing that for the whole of its rest, whatever is drawn, however much is
// allowed, and whatever else is marked.
pub fn stay_still(
  edit updater: Updater,
  edit display: Display,
  canvas: Canvas,
  allowance: Size,
  later: [Scene],
  area: UrgentArea,
) -> ProofOnly<Bool> {
  spec panel = canvas.panel
  proved require is_in_step(updater, display) and updater.panel == panel and owes_nothing(updater)
  proved require updater.areas.has(area) and not agree_in(area.rect, display.screen, canvas)
  proved require later.size <= area.rest
  proved require every scene in later {
    scene.frame.canvas.panel == panel
      and not scene.frame.resends
      and every list in scene.lists { list.has(area) }
  }

  claim succeeds and if result { agree_in(area.rect, display.screen, canvas) }
  claim never panics except [Display.receive]

  spec var zone = zone_of(updater.areas, area)
  send_to_area(edit updater, edit display, canvas, allowance, area.rect, proof_only(zone))
  spec is_up_to_date = agree_in(area.rect, display.screen, canvas)
  for done, scene in later {
    invariant if is_up_to_date {
      updater.rests.ticks_left(zone) == area.rest - done
        and agree_in(area.rect, display.screen, canvas)
    }

    moved = mark_around_area(edit updater, scene.lists, area, proof_only(zone))
    spec zone = moved
    send_to_area(
      edit updater,
      edit display,
      scene.frame.canvas,
      scene.frame.allowance,
      area.rect,
      proof_only(zone),
    )
  }

  proof_only(is_up_to_date)
}

// No byte is still owed from the start, or from a resend. Such a byte counts as a change even if
// the display happens to have it, so an area could look up to date before its last piece was sent.
spec fn owes_nothing(updater: Updater) -> Bool {
  every at in 0..updater.panel.size() { updater.belief(at) is not none }
}

// --- Giving the same list again does nothing ---

// Marking the same rectangles doesn't alter the updater, even after a tick.
pub fn mark_again(
  edit updater: Updater,
  canvas: Canvas,
  allowance: Size,
  urgent: [Rect],
) -> ProofOnly<Bool> {
  require canvas.panel == updater.panel
  claim if succeeds { result }

  updater.mark_urgent(urgent)
  _ = updater.tick(canvas, allowance).size
  spec before = updater
  updater.mark_urgent(urgent)
  proof_only(identical(updater, before))
}

// Nor does giving the same areas with the same rests.
pub fn mark_rests_again(
  edit updater: Updater,
  canvas: Canvas,
  allowance: Size,
  urgent: [UrgentArea],
) -> ProofOnly<Bool> {
  require canvas.panel == updater.panel
  claim if succeeds { result }

  updater.mark_urgent_with_rests(urgent)
  _ = updater.tick(canvas, allowance).size
  spec before = updater
  updater.mark_urgent_with_rests(urgent)
  proof_only(identical(updater, before))
}

// --- A driver gets just a stream's windows, and isn't stalled ---

// A driver is given just the stream's windows, in order.
pub fn windows_of(stream: [u8]) -> List<(u8, u8, List<u8>)> {
  claim succeeds == is_whole(stream)
  claim if succeeds { as_patches(result) == patches(stream) }

  var windows = List<(u8, u8, List<u8>)>()
  spec var offset = 0
  each_window(stream, window => {
    proof meaning.one_window_further(stream, offset, offset + window.stream_size())
    windows.push((window.row, window.column, copy window.bytes))
    spec offset += window.stream_size()
  })

  windows
}

spec fn as_patches(windows: [(u8, u8, List<u8>)]) -> [Patch] {
  windows.map(((row, column, bytes)) => Patch { row, column, bytes })
}

// What `each_window` does depends on its visitor, so this calls the public one as a driver would.
pub fn each_window_never_stalls(stream: [u8]) -> u8? {
  claim never allocates
  claim never panics
  claim terminates

  var row: u8? = none
  each_window(stream, window => row = window.row)
  row
}
