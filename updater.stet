// Decides what to send on each tick.
//
// **Cheapest.** Between two changes in a row, the only choice is to resend the gap or to open
// another window, and no such choice affects another. So taking the cheaper of the two at each gap
// gives the cheapest windows overall. A tie is resent, which makes for fewer windows.
//
// **Fair.** A cursor goes round the display in reading order, and each tick carries on from where
// the last one ran out. So a byte is never sent twice while another change waits.

import ./canvas { Canvas }
import ./changes { Changes }
import ./panel { Panel, header_size }
import ./wire

pub type Updater {
  pub readonly panel: Panel,
  sent: List<u8>,  // What the display holds, once it has had every stream so far.
  cursor: Size,
  unknown: Size,  // `sent` can't be trusted for this many bytes, from the cursor onward and round.
  changes: Changes,  // This and the stream are worked out anew on each tick.
  stream: List<u8>,
}
  where sent.size == panel.size(),
    changes.size == sent.size,
    cursor < sent.size,
    unknown <= sent.size

// A window. Its bytes are start..end of the display's memory.
data Span { row: Size, column: Size, start: Size, end: Size }

// Returns an updater that knows nothing of what the display holds, so its first ticks send every
// byte. Nothing that's done with it afterward allocates.
pub fn Updater.new(panel: Panel) -> Updater {
  Updater {
    panel,
    sent: List.filled(panel.size(), u8(0)),
    cursor: 0,
    unknown: panel.size(),
    changes: Changes.new(panel.size()),

    // No stream is longer than one that sends each row whole, with one row split at the cursor.
    stream: List.filled(panel.size() + (panel.rows + 1) * header_size, u8(0)),
  }
}

// Returns the commands that bring the display closer to the canvas, at a cost of at most
// `allowance` bytes of the wire. They count as sent, so send them all before the next tick's.
pub fn Updater.tick(edit self, canvas: Canvas, allowance: Size) -> edit [u8] {
  require canvas.panel == @panel

  size = @write_stream(canvas, allowance)
  @stream[..size]
}

// Does a tick's work, and returns the size of its stream.
fn Updater.write_stream(edit self, canvas: Canvas, allowance: Size) -> Size {
  require canvas.panel == @panel
  claim never allocates

  @find_changes(canvas)
  edit sent = @sent[..]
  edit stream = @stream[..]
  var size: Size = 0
  first_unsent = plan(@changes, @panel, @cursor, allowance, span => {
    bytes = canvas.bytes[span.start..span.end]
    sent[span.start..span.end].copy_from(bytes)
    size = wire.write_window(edit stream, size, span.row, span.column, bytes)
  })

  @move_cursor(first_unsent)
  size
}

fn Updater.find_changes(edit self, canvas: Canvas) {
  require canvas.panel == @panel

  @changes.compare(canvas.bytes, @sent)
  if @unknown > 0 {
    before_end = min(@unknown, @sent.size - @cursor)
    @changes.mark(@cursor, @cursor + before_end)
    @changes.mark(0, @unknown - before_end)
  }
}

// Every byte that the cursor passes is now known. With nothing left unsent, it has passed them all.
fn Updater.move_cursor(edit self, first_unsent: Size?) {
  if first_unsent is some(at) {
    passed = if at >= @cursor { at - @cursor } else { at + @sent.size - @cursor }
    @unknown = max(@unknown - passed, 0)
    @cursor = at
  } else {
    @unknown = 0
    @cursor = 0
  }
}

// Has the next ticks send every byte again. Call it if the display was reset, or a stream was lost.
pub fn Updater.resend_all(edit self) {
  claim never allocates

  // The cursor stays where it is, or frequent calls would starve the bottom of the display.
  @unknown = @sent.size
}

// Whether the display will match the canvas without another tick.
pub fn Updater.is_settled(self, canvas: Canvas) -> Bool {
  require canvas.panel == @panel
  claim never allocates

  @unknown == 0 and @sent == canvas.bytes
}

// Calls send with each of a tick's windows, and returns the first change that has to wait.
inline fn plan(
  changes: Changes,
  panel: Panel,
  cursor: Size,
  allowance: Size,
  send: fn(Span),
) -> Size? {
  // If everything fits then nothing has to wait its turn, and starting at the cursor might cut a
  // window in two.
  var trial = allowance
  starts_at_top = cursor == 0 or sweep(changes, panel, 0, changes.size, edit trial, _ => {}) is none
  start = if starts_at_top { 0 } else { cursor }

  var budget = allowance
  sweep(changes, panel, start, changes.size, edit budget, send)
    else sweep(changes, panel, 0, start, edit budget, send)
}

// Calls send with the cheapest windows for the changes in from..to, for as long as the budget
// lasts. Returns the first change that it couldn't pay for.
inline fn sweep(
  changes: Changes,
  panel: Panel,
  from: Size,
  to: Size,
  edit budget: Size,
  send: fn(Span),
) -> Size? {
  var at = from, row: Size = 0, row_end: Size = 0
  loop {
    decreases to - at

    start = try changes.first(at, to)
    if budget <= panel.window_cost { return start }

    // Dividing is slow, so it's only done on entering a row.
    if start >= row_end {
      row = start / panel.width
      row_end = (row + 1) * panel.width
    }

    limit = min(min(row_end, to), start + budget - panel.window_cost)
    at = changes.group_end(start, limit, max_gap: panel.window_cost)
    send(Span { row, column: start - (row_end - panel.width), start, end: at })
    budget -= panel.window_cost + at - start
  }
}
