// Remembers what was sent, and sends what has changed since.
//
// A cursor goes round the display in reading order, and each tick carries on from where the last
// one ran out. So a byte is never sent twice while another change waits. With urgent areas marked,
// that's so of the ordinary changes, and turns.stet decides what goes ahead of them.

part proofs/updating

import ./areas { Areas, BadAreas, ordinary }
import ./canvas { Canvas, Rect }
import ./changes { Changes, Place }
import ./grid
import ./meaning { delivered, patches, wire_cost }
import ./panel { Panel }
import ./plan { Plan }
import ./planner { sends_all, shows_job, stops_at, write_windows }
import ./rules { Job, is_passed, track_distance }
import ./shadow { Shadow }
import ./turns { Turns }
import ./wire

pub type Updater {
  pub readonly panel: Panel,
  sent: Shadow,
  cursor: Place,
  areas: Areas,
  turns: Turns,
  changes: Changes,  // This, the plan and the stream are worked out anew on each tick.
  plan: Plan,
  stream: List<u8>,
} where sent.bytes.size == panel.size()
  claim @changes.panel == @panel and @changes.grid().is_shown(@cursor)
  claim @stream.size == stream_capacity(@panel)

fn stream_capacity(panel: Panel) -> Size {
  max(planner.longest_stream(panel), plan.longest_stream(panel)) + wire.chunk_size
}

// The position of the byte whose turn is next.
spec fn Updater.turn(self) -> Int { @changes.grid().position(@cursor) }

// What the updater takes the display to have at a position, or none if it doesn't know.
internal spec fn Updater.belief(self, at: Int) -> u8? { @sent.belief(at) }

// How far the cursor has to go along the track, before it's this byte's turn.
internal spec fn Updater.distance_to(self, at: Int) -> Int {
  claim if 0 <= at < @panel.size() { 0 <= result < rules.track_length(@panel) } by {
    grid.position_is_inside(@changes.grid(), @cursor)
    rules.distance_is_within_a_lap(@panel, @turn(), at)
  }

  track_distance(@panel, @turn(), at)
}

// What a tick would have to do.
internal spec fn Updater.job(self, canvas: Canvas, allowance: Int) -> Job {
  stale = range_list(0, canvas.bytes.size).map(at => @belief(at) != canvas.bytes.get(at))
  Job { panel: @panel, wanted: canvas.bytes, stale, allowance, areas: @areas }
}

// What's recorded as sent is just what the stream leaves on the display.
internal spec fn has_recorded(before: Updater, after: Updater, stream: [u8]) -> Bool {
  every at in 0..before.panel.size() {
    after.belief(at) == (delivered(before.panel, patches(stream), at) else before.belief(at))
  }
}

// Each byte is up to date, or else it was stale before and the cursor has got closer to it, by at
// least the allowance less a window's cost.
internal spec fn has_progressed(before: Updater, after: Updater, job: Job) -> Bool {
  gain = max(job.allowance - job.panel.window_cost, 0)
  every at in 0..job.wanted.size {
    after.belief(at) == job.wanted[at]
      or job.is_stale(at) and after.distance_to(at) <= before.distance_to(at) - gain
  }
}

// Returns an updater that knows nothing of what the display holds, so its first ticks send every
// byte. Nothing that's done with it afterward allocates.
pub fn Updater.new(panel: Panel) -> Updater {
  claim result.panel == panel and every at in 0..panel.size() { result.belief(at) is none }
  claim never panics

  Updater {
    panel,
    sent: Shadow.new(panel.size()),
    cursor: 0,
    areas: Areas.new(panel),
    turns: Turns.new(),
    changes: Changes.new(panel),
    plan: Plan.new(panel),
    stream: List.filled(stream_capacity(panel), u8(0)),
  }
}

// Replaces the list of urgent areas, whose changes go first, and go whole if a tick can pay for
// that. If there are more than eight, or two share a byte, it fails and the old list stays. Giving
// the same list again does nothing.
pub fn Updater.mark_urgent(edit self, areas: [Rect]) fails BadAreas {
  if @areas.replace(areas) { @turns.restart_areas() }
}

// The most ticks that any change can take to reach the display, while the same areas are marked and
// each tick has at least this allowance. Returns none if that can't pay for a window of one byte.
pub fn Updater.longest_wait(self, allowance: Size) -> Int? { turns.longest_wait(@areas, allowance) }

// Returns the commands that bring the display closer to the canvas, at a cost of at most
// `allowance` bytes of the wire. They count as sent, so send them all before the next tick's.
pub fn Updater.tick(edit self, canvas: Canvas, allowance: Size) -> edit [u8] {
  require canvas.panel == @panel

  size = @write_stream(canvas, allowance)
  @stream[..size]
}

// Does a tick's work, and returns the size of its stream.
simd fn Updater.write_stream(edit self, canvas: Canvas, allowance: Size) -> Size {
  require canvas.panel == @panel
  spec job = (old self).job(canvas, allowance)
  claim result <= allowance and result <= @stream.size and @panel == old @panel
  claim job.allows(@stream[..result])
  claim @is_settled(canvas) or job.is_spent(@stream[..result])
  claim has_recorded(old self, self, @stream[..result]) and has_progressed(old self, self, job)
  claim never panics
  claim never allocates
  claim terminates

  // A tick that's too small to send anything neither counts nor uses up a turn.
  can_send = allowance > @panel.window_cost
  if @areas.count > 0 and not can_send { return 0 }

  wanted = canvas.bytes[..]
  @sent.spoil_owed(wanted)
  prove every at in 0..wanted.size { job.is_stale(at) == (wanted[at] != @sent.bytes[at]) }
  has_changes = @changes.compare(wanted, @sent.bytes)
  if has_changes and @areas.count > 0 and not fits(edit @changes, allowance) {
    return @write_by_turns(wanted, allowance)
  }

  // Nothing will wait behind an urgent area, since there are none or everything fits.
  if can_send { @turns = Turns.new() }
  if not has_changes {
    @cursor = 0
    proof idle_tick_is_right(old self, self, canvas, allowance, @stream[..0])
    return 0
  }

  written = write_windows(edit @stream, edit @changes, wanted, @cursor, allowance, proof_only(job))
  @move_cursor(written.first_unsent, wanted)
  proof tick_is_right(old self, self, job, @stream[..written.size], written.first_unsent is none)
  written.size
}

simd fn fits(edit changes: Changes, allowance: Size) -> Bool { changes.group() <= allowance }

// Shares out an allowance that can't pay for every change, and returns the size of the stream.
fn Updater.write_by_turns(edit self, wanted: [u8], allowance: Size) -> Size {
  cursor = @changes.position(@cursor)
  @plan.start(@areas, wanted, @sent.bytes, allowance)
  @turns.share(edit @plan, @areas, cursor)
  @cursor = @changes.place(@plan.next_waiting(ordinary, cursor) else 0)
  @plan.write(edit @stream, edit @sent, wanted)
}

// The display now has every byte that the cursor passes. With nothing left unsent, that's all of
// them.
inline fn Updater.move_cursor(edit self, first_unsent: Place?, wanted: [u8]) {
  require wanted.size == @panel.size()
  proved require if first_unsent is some(unsent) { @changes.grid().is_shown(unsent) }
  claim identical(self, Updater { ..old self, sent: @sent, cursor: first_unsent else 0 })
  claim has_moved(old self, self, wanted, first_unsent is none)

  unsent = first_unsent else {
    @sent.record(0, wanted.size, wanted)
    @cursor = 0
    return
  }

  (from, to) = (@changes.position(@cursor), @changes.position(unsent))
  if from <= to {
    @sent.record(from, to, wanted)
  } else {
    @sent.record(from, wanted.size, wanted)
    @sent.record(0, to, wanted)
  }

  @cursor = unsent
}

// Has the next ticks send every byte again. Call it if the display was reset, or a stream was lost.
pub fn Updater.resend_all(edit self) {
  claim @panel == old @panel
  claim every at in 0..@panel.size() {
    @belief(at) is none and @distance_to(at) == (old self).distance_to(at)
  }

  claim never panics
  claim never allocates

  // The cursor stays where it is, or frequent calls would starve the bottom of the display.
  @sent.forget_all()
}

// Whether the display will match the canvas without another tick.
pub fn Updater.is_settled(self, canvas: Canvas) -> Bool {
  require canvas.panel == @panel
  claim result == every at in 0..@panel.size() { @belief(at) == canvas.bytes[at] }
  claim never panics
  claim never allocates

  @sent.matches(canvas.bytes)
}
