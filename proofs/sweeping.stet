// How long the sweep can take to reach a change.

part of sweep

pub spec fn Sweep.suits(self, panel: Panel) -> Bool { @at < panel.size() }

// A position is in the part of the lap that's still to come.
pub spec fn Sweep.will_reach(self, panel: Panel, at: Int) -> Bool {
  @distance(panel, at) < @bytes_left
}

pub spec fn Sweep.distance(self, panel: Panel, at: Int) -> Int {
  at - @at + if at < @at { panel.size() } else { 0 }
}

// The most ticks that a change there can still wait.
pub spec fn Sweep.ticks_left(self, panel: Panel, at: Int) -> Int {
  (@distance(panel, at) + 1) * (longest_stop + 1) - @waited
}

// If it was on its way to a position, it still is, and will get there sooner.
pub spec fn Sweep.is_closer(self, earlier: Sweep, panel: Panel, at: Int) -> Bool {
  if earlier.will_reach(panel, at) {
    @will_reach(panel, at) and @ticks_left(panel, at) < earlier.ticks_left(panel, at)
  } else {
    true
  }
}

// How long some ticks of the usual turns can take from now, with the sweep's own among them.
pub spec fn Sweep.stretched(self, ticks: Int) -> Int {
  ticks + (ticks - 1 + min(@waited, shortest_stop)) / shortest_stop
}
