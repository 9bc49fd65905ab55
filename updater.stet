// Remembers what was sent, and sends what has changed since.
//
// A cursor goes round the display in reading order, and each tick carries on from where the last
// one ran out. So a byte is never sent twice while another change waits.

import ./canvas { Canvas }
import ./changes { Changes }
import ./panel { Panel, header_size }
import ./planner { Planner, is_enough }
import ./wire

pub type Updater {
  pub readonly panel: Panel,
  sent: List<u8>,  // What the display holds, once it has had every stream so far.
  cursor: Size,
  unknown: Size,  // `sent` can't be trusted for this many bytes, from the cursor onward and round.
  changes: Changes,  // This and the stream are worked out anew on each tick.
  stream: List<u8>,
}
  where sent.size == panel.size(),
    changes.size == sent.size,
    cursor < sent.size,
    unknown <= sent.size

// Returns an updater that knows nothing of what the display holds, so its first ticks send every
// byte. Nothing that's done with it afterward allocates.
pub fn Updater.new(panel: Panel) -> Updater {
  Updater {
    panel,
    sent: List.filled(panel.size(), u8(0)),
    cursor: 0,
    unknown: panel.size(),
    changes: Changes.new(panel.size()),

    // No stream is longer than one that sends each row whole, with one row split at the cursor.
    stream: List.filled(panel.size() + (panel.rows + 1) * header_size, u8(0)),
  }
}

// Returns the commands that bring the display closer to the canvas, at a cost of at most
// `allowance` bytes of the wire. They count as sent, so send them all before the next tick's.
pub fn Updater.tick(edit self, canvas: Canvas, allowance: Size) -> edit [u8] {
  require canvas.panel == @panel

  size = @write_stream(canvas, allowance)
  @stream[..size]
}

// Does a tick's work, and returns the size of its stream.
fn Updater.write_stream(edit self, canvas: Canvas, allowance: Size) -> Size {
  require canvas.panel == @panel
  claim result <= allowance
  claim never allocates
  claim terminates

  @find_changes(canvas)

  // If everything fits then nothing has to wait its turn, and starting at the cursor might cut a
  // window in two.
  start = if @cursor > 0 and is_enough(@panel, @changes, allowance) { 0 } else { @cursor }

  var planner = Planner.new(@panel, start, allowance), size: Size = 0
  while planner.next(@changes) is some(span) {
    invariant size + planner.budget <= allowance
    decreases planner.budget

    bytes = canvas.bytes[span.start..span.end]
    @sent[span.start..span.end].copy_from(bytes)
    size = wire.write_window(edit @stream, size, span.row, span.column, bytes)
  }

  @move_cursor(planner.first_unsent)
  size
}

fn Updater.find_changes(edit self, canvas: Canvas) {
  require canvas.panel == @panel

  @changes.compare(canvas.bytes, @sent)
  if @unknown > 0 {
    before_end = min(@unknown, @sent.size - @cursor)
    @changes.mark(@cursor, @cursor + before_end)
    @changes.mark(0, @unknown - before_end)
  }
}

// Every byte that the cursor passes is now known. With nothing left unsent, it has passed them all.
fn Updater.move_cursor(edit self, first_unsent: Size?) {
  if first_unsent is some(at) {
    passed = if at >= @cursor { at - @cursor } else { at + @sent.size - @cursor }
    @unknown = max(@unknown - passed, 0)
    @cursor = at
  } else {
    @unknown = 0
    @cursor = 0
  }
}

// Has the next ticks send every byte again. Call it if the display was reset, or a stream was lost.
pub fn Updater.resend_all(edit self) {
  claim never allocates

  // The cursor stays where it is, or frequent calls would starve the bottom of the display.
  @unknown = @sent.size
}

// Whether the display will match the canvas without another tick.
pub fn Updater.is_settled(self, canvas: Canvas) -> Bool {
  require canvas.panel == @panel
  claim never allocates

  @unknown == 0 and @sent == canvas.bytes
}
