// This file is only here for its proof. `tick` returns a part of its updater, so it can't have
// claims of its own, and they're made of a call to it instead.

import ./canvas { Canvas }
import ./tinydisplay { each_window }
import ./updater { Updater }

pub fn stream_size(edit updater: Updater, canvas: Canvas, allowance: Size) -> Size {
  require canvas.panel == updater.panel
  claim result <= allowance
  claim never allocates
  claim terminates

  updater.tick(canvas, allowance).size
}

// What `each_window` does depends on its visitor, so this calls the public one as a driver would.
pub fn last_row(stream: [u8]) -> u8? {
  claim never allocates
  claim never panics
  claim terminates

  var row: u8? = none
  each_window(stream, window => row = window.row)
  row
}
