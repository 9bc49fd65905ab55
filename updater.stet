// Remembers what was sent, and sends what has changed since.
//
// A cursor goes round the display in reading order, and each tick carries on from where the last
// one ran out. So a byte is never sent twice while another change waits. With urgent areas marked,
// that's so of the ordinary changes, and turns.stet decides what goes ahead of them. After the
// list of areas has changed, sweep.stet makes sure that nothing was missed.

part proofs/relisting, proofs/updating

import ./areas { Areas, BadAreas, Rest, UrgentArea, is_good_list, max_areas, zone_is_known }
import ./canvas { Canvas, Rect }
import ./changes { Changes }
import ./meaning { delivered, patches, wire_cost }
import ./one_pass { sends_all, shows_job, stops_at, write_windows }
import ./panel { Panel }
import ./plan { Plan }
import ./rests { Rests }
import ./rules { Job, is_passed, track_distance }
import ./shadow { Shadow }
import ./sweep { Sweep }
import ./turns { Turns }
import ./waits
import ./wire

pub type Updater {
  pub readonly panel: Panel,
  sent: Shadow,
  cursor: Size,  // The position from which ordinary changes carry on.
  internal readonly areas: Areas,
  turns: Turns,
  sweep: Sweep,
  internal readonly rests: Rests,
  changes: Changes,  // This, the plan and the stream are worked out anew on each tick.
  plan: Plan,
  stream: List<u8>,
} where sent.bytes.size == panel.size()
  claim @changes.panel == @panel and @cursor < @panel.size()
  claim @areas.panel == @panel and @plan.panel == @panel and @turns.suits(@areas)
  claim @rests.suit(@areas) and @sweep.suits(@panel)
  claim @stream.size == stream_capacity(@panel)

fn stream_capacity(panel: Panel) -> Size {
  max(one_pass.longest_stream(panel), plan.longest_stream(panel)) + wire.chunk_size
}

// The position of the byte whose turn is next.
spec fn Updater.turn(self) -> Int {
  if @areas.count == 0 and @sweep.is_under_way() { @sweep.at } else { @cursor }
}

// What the updater takes the display to have at a position, or none if it doesn't know.
internal spec fn Updater.belief(self, at: Int) -> u8? { @sent.belief(at) }

// How far the cursor has to go along the track, before it's this byte's turn.
internal spec fn Updater.distance_to(self, at: Int) -> Int {
  claim if 0 <= at < @panel.size() { 0 <= result < rules.track_length(@panel) } by {
    rules.distance_is_within_a_lap(@panel, @turn(), at)
  }

  track_distance(@panel, @turn(), at)
}

// The most ticks that a change at a position could still wait, if each has at least this allowance.
internal spec fn Updater.ticks_left(self, at: Int, allowance: Int) -> Int {
  opaque

  gain = max(allowance - @panel.window_cost, 1)
  zone = @areas.zone(at)
  if @rests.is_resting(zone) {
    return @rests.ticks_left(zone) + waits.area_wait(@areas, zone, gain)
  }

  if @areas.count == 0 {
    @distance_to(at) / gain + 1
  } else {
    @sweep.stretched(@standing(at).ticks_left(gain))
  }
}

spec fn Updater.rest_left(self, at: Int) -> Int { @rests.ticks_left(@areas.zone(at)) }

spec fn Updater.standing(self, at: Int) -> turns.Standing { @turns.standing(@areas, @cursor, at) }

// A tick has brought a byte nearer to its turn, or else it was one of the sweep's.
spec fn has_gained(before: Updater, after: Updater, at: Int, gain: Int) -> Bool {
  after.standing(at).is_ahead_of(before.standing(at), gain)
      and after.sweep.waited <= before.sweep.waited + 1
    or after.standing(at).is_level_with(before.standing(at))
      and before.sweep.waited >= sweep.shortest_stop
      and after.sweep.waited == 0
}

// What a tick would have to do.
internal spec fn Updater.job(self, canvas: Canvas, allowance: Int) -> Job {
  stale = range_list(0, canvas.bytes.size).map(at => @belief(at) != canvas.bytes.get(at))
  Job { panel: @panel, wanted: canvas.bytes, stale, allowance, areas: @areas, rests: @rests }
}

// What's recorded as sent is just what the stream leaves on the display.
internal spec fn has_recorded(before: Updater, after: Updater, stream: [u8]) -> Bool {
  every at in 0..before.panel.size() {
    after.belief(at) == (delivered(before.panel, patches(stream), at) else before.belief(at))
  }
}

// Each byte is up to date, or else it was stale before and its turn has got closer. With no areas,
// the cursor is closer to it by at least the allowance less a window's cost.
internal spec fn has_progressed(before: Updater, after: Updater, job: Job) -> Bool {
  gain = max(job.allowance - job.panel.window_cost, 0)
  every at in 0..job.wanted.size {
    after.belief(at) == job.wanted[at]
      or job.is_stale(at)
        and after.rest_left(at) == max(before.rest_left(at) - 1, 0)
        and if job.areas.count == 0 {
          after.distance_to(at) <= before.distance_to(at) - gain
        } else {
          gain == 0 or before.rest_left(at) > 0 or has_gained(before, after, at, gain)
        }
        and (gain == 0
          or before.rest_left(at) > 0
          or after.sweep.is_closer(before.sweep, job.panel, at))
  }
}

// Any change that's still waiting is in an area that has to go whole, or is resting.
internal spec fn Updater.only_holds_back_areas(self, job: Job) -> Bool {
  every at in 0..job.wanted.size {
    @belief(at) == job.wanted[at] or job.is_all_or_none(job.areas.zone(at))
  }
}

// Returns an updater that knows nothing of what the display holds, so its first ticks send every
// byte. Nothing that's done with it afterward allocates.
pub fn Updater.new(panel: Panel) -> Updater {
  claim result.panel == panel and every at in 0..panel.size() { result.belief(at) is none }
  claim result.areas.count == 0
  claim never panics

  no_areas = Areas.new(panel)
  Updater {
    panel,
    sent: Shadow.new(panel.size()),
    cursor: 0,
    areas: no_areas,
    turns: Turns.new(),
    sweep: Sweep.new(),
    rests: Rests.new(),
    changes: Changes.new(panel),
    plan: Plan.new(no_areas),
    stream: List.filled(stream_capacity(panel), u8(0)),
  }
}

// Replaces the list of urgent areas, whose changes go first, and go whole if a tick can pay for
// that. If there are more than eight, or two share a byte, it fails and the old list stays. Giving
// the same list again does nothing. Each area has a rest of 0.
pub fn Updater.mark_urgent(edit self, areas: [Rect]) fails BadAreas {
  spec given = areas.map(rect => UrgentArea { rect })
  claim succeeds == is_good_list(@panel, given)
  claim if succeeds {
    @areas.count <= given.size and every area in given { @areas.has(area) }
  }

  claim if succeeds { @areas.are_made_from(given) }
  claim if fails or (old @areas).are_made_from(given) { identical(self, old self) }

  // Marking makes no change, and loses none.
  claim @panel == old @panel
    and every at in 0..@panel.size() { @belief(at) == (old self).belief(at) }
  claim never panics
  claim never allocates

  if areas.size > max_areas { fail :too_many(areas.size) }
  var list = [UrgentArea { rect: Rect { x: 0, y: 0, width: 0, height: 0 } }; max_areas]
  for nth, rect in areas { list[nth] = UrgentArea { rect } }
  @mark_urgent_with_rests(list[..areas.size])
}

// Like `mark_urgent`, but each area may have a rest. Once a tick has sent the last of an area's
// changes, that many ticks send no more of them. A rest that's under way goes on if the new
// list has its area with the same bytes and the same rest, and otherwise it ends.
pub fn Updater.mark_urgent_with_rests(edit self, areas: [UrgentArea]) fails BadAreas {
  claim succeeds == is_good_list(@panel, areas)
  claim if succeeds {
    @areas.count <= areas.size and every area in areas { @areas.has(area) }
  }

  claim if succeeds { @areas.are_made_from(areas) }
  claim if fails or (old @areas).are_made_from(areas) { identical(self, old self) }
  claim has_relisted(old self, self)
  claim every zone in 0..@areas.count {
    earlier = (old @areas).list.find(@areas.list[zone])
    @rests.ticks_left(zone) == if earlier is some(same) { (old @rests).ticks_left(same) } else { 0 }
  }

  claim @panel == old @panel
    and every at in 0..@panel.size() { @belief(at) == (old self).belief(at) }
  claim never panics
  claim never allocates

  (before, had_areas) = (@areas.list, @areas.count > 0)
  if @areas.replace(areas) {
    @turns.follow(before, @areas)
    if had_areas { @sweep.renew(@panel, @cursor) }
    @rests.follow(before, @areas)
  }
}

// The most ticks that any change can take to reach the display, while the same areas are marked and
// each tick has at least this allowance. Returns none if that can't pay for a window of one byte.
pub fn Updater.longest_wait(self, allowance: Size) -> Int? {
  claim (result is none) == (allowance <= @panel.window_cost)
  claim if @areas.count == 0 { result == @panel.longest_wait(allowance) }
  claim never panics
  claim never allocates

  waits.longest_wait(@areas, allowance)
}

// The same, however often the list of areas changes, if no area's rest is longer than this one. It
// doesn't depend on what's marked now.
pub fn Updater.longest_wait_with_any_areas(self, allowance: Size, longest_rest: Rest) -> Int? {
  claim (result is none) == (allowance <= @panel.window_cost)
  claim never panics
  claim never allocates

  waits.longest_wait_with_any_areas(@panel, allowance, longest_rest)
}

// Returns the commands that bring the display closer to the canvas, at a cost of at most
// `allowance` bytes of the wire. They count as sent, so send them all before the next tick's.
pub fn Updater.tick(edit self, canvas: Canvas, allowance: Size) -> edit [u8] {
  require canvas.panel == @panel

  size = @write_stream(canvas, allowance)
  @stream[..size]
}

// Does a tick's work, and returns the size of its stream.
simd fn Updater.write_stream(edit self, canvas: Canvas, allowance: Size) -> Size {
  require canvas.panel == @panel
  spec job = (old self).job(canvas, allowance)
  claim result <= allowance and result <= @stream.size and @panel == old @panel
  claim job.is_faithful(@stream[..result])
  claim job.is_thrifty(@stream[..result]) and job.keeps_areas_whole(@stream[..result])
  claim job.keeps_rests(@stream[..result]) and job.leaves_rests(@stream[..result], @rests)
  claim @areas.count > 0 or job.allows(@stream[..result])
  claim @only_holds_back_areas(job) or job.is_spent(@stream[..result])
  claim has_recorded(old self, self, @stream[..result]) and has_progressed(old self, self, job)
  claim never panics
  claim never allocates
  claim terminates

  way = @choose_way(canvas, allowance)

  // Every tick counts toward the rests, but it still holds back an area whose rest it ends.
  // One that goes in one pass has no rests to count, and is a little faster for not trying.
  resting = @rests
  if way is not :one_pass { @rests.count_tick() }
  prove @job(canvas, allowance).stale == job.stale
  match way {
    :skip => 0
    :idle => {
      @restart_turns(allowance)
      (@cursor, @sweep) = (0, Sweep.new())
      0
    }
    :one_pass => {
      @restart_turns(allowance)
      @write_in_one_pass(canvas, allowance)
    }
    :by_turns => @write_by_turns(canvas, allowance, resting)
  }
}

// What a tick does. It's idle if nothing has changed. one_pass.stet and plan.stet have the two ways
// of sending.
type Way = skip | idle | one_pass | by_turns

// Finds the changes, unless the tick is skipped, and decides how to send them.
inline fn Updater.choose_way(edit self, canvas: Canvas, allowance: Size) -> Way {
  proved require canvas.panel == @panel
  spec job = (old self).job(canvas, allowance)
  claim identical(self, Updater { ..old self, sent: @sent, changes: @changes })
  claim every at in 0..@panel.size() { @belief(at) == (old self).belief(at) }
  claim result is :skip
    or @changes.grid().marks(canvas.bytes, @sent.bytes)
      and every at in 0..@panel.size() { job.is_stale(at) == (canvas.bytes[at] != @sent.bytes[at]) }

  claim match result {
    :skip => @areas.count > 0 and allowance <= @panel.window_cost
    :idle => canvas.bytes == @sent.bytes
    :one_pass => @suits_one_pass(allowance)
    :by_turns => @areas.count > 0 and allowance > @panel.window_cost
  }

  // A tick that's too small to send anything mustn't use up an area's turn. With no areas it makes
  // its pass all the same, which moves the cursor and the sweep up to the next change.
  if @areas.count > 0 and allowance <= @panel.window_cost { return :skip }

  @sent.spoil_owed(canvas.bytes)
  if not @changes.compare(canvas.bytes, @sent.bytes) { return :idle }
  if @areas.count == 0 { return :one_pass }
  if @areas.has_rests() or not fits(edit @changes, allowance) { :by_turns } else { :one_pass }
}

// The turns start again after a tick that leaves no area waiting. One that's too small to send
// anything doesn't count.
inline fn Updater.restart_turns(edit self, allowance: Size) {
  if allowance > @panel.window_cost { @turns = Turns.new() }
}

simd fn fits(edit changes: Changes, allowance: Size) -> Bool {
  claim identical(changes.grid(), (old changes).grid())
    and result == (changes.grid().cost() <= allowance)
  claim never panics

  changes.group() <= allowance
}

// Sends changes in reading order for as long as the allowance lasts, and returns the stream's size.
inline fn Updater.write_in_one_pass(edit self, canvas: Canvas, allowance: Size) -> Size {
  proved require canvas.panel == @panel and @suits_one_pass(allowance)
  spec job = (old self).job(canvas, allowance)
  proved require shows_job(@changes.grid(), job)
  claim identical(self, Updater {
    ..old self,
    sent: @sent,
    cursor: @cursor,
    sweep: @sweep,
    changes: @changes,
    stream: @stream,
  })

  claim result <= allowance and result <= @stream.size
  claim job.is_faithful(@stream[..result]) and job.allows(@stream[..result])
  claim job.is_thrifty(@stream[..result]) and job.keeps_areas_whole(@stream[..result])
  claim @only_holds_back_areas(job) or job.is_spent(@stream[..result])
  claim has_recorded(old self, self, @stream[..result]) and has_progressed(old self, self, job)
  claim never panics

  // A pass stops at the first change that has to wait, just as the sweep does. So it starts from
  // the sweep if there is one, and takes that along.
  wanted = canvas.bytes[..]
  from = if @sweep.is_under_way() { @sweep.at } else { @cursor }

  // Windows are found among the changes' places, but every cursor is a position.
  written = write_windows(
    edit @stream,
    edit @changes,
    wanted,
    @changes.place(from),
    allowance,
    proof_only(job),
  )
  unsent = written.first_unsent.map(place => @changes.position(place))
  @sent.record_pass(from, unsent, wanted)
  @cursor = unsent else 0
  if @sweep.is_under_way() { @sweep.move_to(@panel, unsent) }

  proof pass_is_right(old self, self, job, @stream[..written.size], unsent is none)
  written.size
}

// Shares out the allowance among the zones, and returns the stream's size. `resting` has the rests
// as they were before this tick was counted. Busy ticks take up to 5% longer if it isn't inline.
inline fn Updater.write_by_turns(
  edit self,
  canvas: Canvas,
  allowance: Size,
  resting: Rests,
) -> Size {
  require canvas.panel == @panel
  proved require resting.suit(@areas) and @rests.are_a_tick_after(resting)
  spec before = Updater { ..old self, rests: resting }
  spec job = before.job(canvas, allowance)
  proved require @areas.count > 0 and allowance > @panel.window_cost
  proved require every at in 0..@panel.size() {
    job.is_stale(at) == (canvas.bytes[at] != @sent.bytes[at])
  }

  claim result <= allowance and result <= @stream.size and @panel == old @panel
  claim job.is_faithful(@stream[..result])
  claim job.is_thrifty(@stream[..result]) and job.keeps_areas_whole(@stream[..result])
  claim job.keeps_rests(@stream[..result]) and job.leaves_rests(@stream[..result], @rests)
  claim @only_holds_back_areas(job) or job.is_spent(@stream[..result])
  claim has_recorded(before, self, @stream[..result]) and has_progressed(before, self, job)
  claim never panics

  @plan.start(@areas, resting, canvas.bytes, @sent.bytes, allowance)
  prove @plan.job.stale == job.stale
  @fill_plan()
  size = @plan.write(edit @stream, edit @sent, canvas.bytes)
  prove every at in 0..@panel.size() {
    @plan.is_waiting(at)
      == (@belief(at) != canvas.bytes[at] and not job.rests.is_resting(@areas.zone(at)))
  }

  prove every at in 0..@panel.size() {
    not @plan.is_waiting(at) or @plan.is_spent() or job.is_all_or_none(@areas.zone(at))
  } by {
    prove turns.is_served(@plan, @areas.zone(at))
  }

  proof plan.written_areas_are_whole(@plan, @stream[..size])
  proof plan.written_rests_are_kept(@plan, @stream[..size])
  prove every zone in 0..@areas.count {
    job.finishes(@stream[..size], zone) == (job.is_due(zone) and not @plan.waits_in(zone))
  } by {
    plan.written_area_is_finished(@plan, @stream[..size], zone)
  }

  size
}

// Fills a plan that has just been started, and starts a rest for each area that it finishes.
inline fn Updater.fill_plan(edit self) {
  proved require @plan.is_ready() and @plan.spent() == 0 and identical(@plan.job.areas, @areas)
  proved require @plan.job.allowance > @panel.window_cost
  spec gain = (old @plan).job.allowance - (old @panel).window_cost
  claim identical(self, Updater {
    ..old self,
    plan: @plan,
    turns: @turns,
    sweep: @sweep,
    cursor: @cursor,
    rests: @rests,
  })

  claim @plan.is_ready() and @plan.extends(old @plan)
  claim every zone in 0..max_areas + 1 { turns.is_served(@plan, zone) }
  claim every at in 0..@panel.size() {
    if @plan.is_waiting(at) {
      has_gained(old self, self, at, gain) and @sweep.is_closer(old @sweep, @panel, at)
    }
  }

  claim every zone in 0..@areas.count {
    is_finished = (old @plan).waits_in(zone) and not @plan.waits_in(zone)
    @rests.ticks_left(zone)
      == if is_finished { @areas.rest(zone) } else { (old @rests).ticks_left(zone) }
  }

  claim never panics

  candidates = rests.could_start(@areas, zone => @plan.has_waiting(zone))
  @cursor = @turns.share(edit @plan, @areas, @cursor, @sweep)
  if @sweep.is_under_way() { @sweep.move_to(@panel, @sweep.next_stop(@plan)) }
  @rests.start_finished(@areas, candidates, zone => @plan.has_waiting(zone))
}

// Has the next ticks send every byte again, and ends every rest. Call it if the display was reset,
// or a stream was lost.
pub fn Updater.resend_all(edit self) {
  claim @panel == old @panel
  claim every at in 0..@panel.size() {
    @belief(at) is none and @distance_to(at) == (old self).distance_to(at)
  }

  claim identical(self, Updater { ..old self, sent: @sent, rests: Rests.new() })

  claim never panics
  claim never allocates

  // The cursor stays where it is, or frequent calls would starve the bottom of the display.
  @sent.forget_all()
  @rests = Rests.new()
}

// Whether the display will match the canvas without another tick.
pub fn Updater.is_settled(self, canvas: Canvas) -> Bool {
  require canvas.panel == @panel
  claim result == every at in 0..@panel.size() { @belief(at) == canvas.bytes[at] }
  claim never panics
  claim never allocates

  @sent.matches(canvas.bytes)
}
