// This file is only here for its proof. `tick` returns a part of its updater, so it can't have
// claims of its own, and they're made of a call to it instead.

import ./canvas { Canvas }
import ./updater { Updater }

pub fn stream_size(edit updater: Updater, canvas: Canvas, allowance: Size) -> Size {
  require canvas.panel == updater.panel
  claim result <= allowance
  claim never allocates
  claim terminates

  updater.tick(canvas, allowance).size
}
