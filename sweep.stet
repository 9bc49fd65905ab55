// The sweep is a lap of the whole display, which keeps a changing list of areas from starving
// anything.
//
// Each zone's cursor only stops for that zone's changes. So a byte that moves between zones could
// miss its turn in all of them. The sweep stops at every change that's waiting, whatever its zone,
// and has it go first if the usual turns don't send it soon.

part proofs/sweeping

import ./areas { max_areas }
import ./panel { Panel }
import ./plan { Plan }
import ./rules { is_passed }

// The ticks for which the sweep waits at a change. It waits for longer while any area is waiting,
// so that it never delays one which only changes now and then.
pub const shortest_stop = 4
pub const longest_stop = 7

pub type Sweep {
  pub readonly at: Size = 0,  // The position that it has reached.
  bytes_left: Size = 0,       // This is 0 when there's no lap under way.
  pub readonly waited: Int where 0 <= it <= longest_stop = 0,
}

pub inline fn Sweep.new() -> Sweep { Sweep {} }

pub inline fn Sweep.is_under_way(self) -> Bool { @bytes_left > 0 }

// Starts a lap at the cursor, or carries on for a whole lap more if one is under way.
pub fn Sweep.renew(edit self, panel: Panel, cursor: Size) {
  if not @is_under_way() { self = Sweep { at: cursor } }
  @bytes_left = panel.size()
}

// Whether the change that it has reached goes first on this tick.
pub fn Sweep.leads(self, is_area_waiting: Bool) -> Bool {
  @is_under_way() and @waited >= if is_area_waiting { longest_stop } else { shortest_stop }
}

// The first waiting change of any zone from here on, going round if need be.
pub fn Sweep.next_stop(self, plan: Plan) -> Size? {
  proved require plan.is_ready() and @suits(plan.panel)
  claim if result is some(at) { at < plan.panel.size() and plan.is_waiting(at) }
  claim every at in 0..plan.panel.size() {
    if plan.is_waiting(at) { not is_passed(at, @at, result) }
  }

  claim never panics

  var nearest: Size? = none
  for zone in 0..max_areas + 1 {
    invariant if nearest is some(at) { at < plan.panel.size() and plan.is_waiting(at) }
    invariant every at in 0..plan.panel.size() {
      if plan.is_waiting(at) and plan.job.areas.zone(at) < zone { not is_passed(at, @at, nearest) }
    }

    at = plan.next_waiting(zone, @at) else continue
    if @bytes_to(plan.panel, at) <= @bytes_to(plan.panel, nearest else at) { nearest = at }
  }

  nearest
}

// Ends a tick, by moving up to the first change that's still waiting.
pub fn Sweep.move_to(edit self, panel: Panel, waiting: Size?) {
  proved require @suits(panel)

  if waiting == @at {
    @waited = min(@waited + 1, longest_stop)
  } else if waiting is some(at) and @bytes_to(panel, at) < @bytes_left {
    self = Sweep { at, bytes_left: @bytes_left - @bytes_to(panel, at) }
  } else {
    self = Sweep.new()
  }
}

// How far it is to a position, going round if need be.
pub fn Sweep.bytes_to(self, panel: Panel, at: Size) -> Int {
  at - @at + if at < @at { panel.size() } else { 0 }
}

// How long some ticks of the usual turns can take, with the sweep's own among them.
pub fn with_sweep(ticks: Size) -> Int { ticks + ticks.ceil_div(shortest_stop) }

// The most ticks that a lap can take, which is if it has to stop at every byte.
pub fn longest_lap(panel: Panel) -> Int { panel.size() * (longest_stop + 1) }
