// A simulated display, for the far end of the wire.

import ./canvas { Canvas }
import ./meaning { Patch, delivered, is_valid, is_whole, patches, wire_cost }
import ./panel { Panel }
import ./wire { BadStream, Window, read_window }

pub type Display { pub readonly screen: Canvas }

// Returns a display that has just been switched on. Like a real one, it shows whatever its memory
// happens to hold, so a program that takes it to be dark is found out.
pub fn Display.new(panel: Panel) -> Display {
  var screen = Canvas.new(panel)
  for row in 0..panel.rows {
    screen.overwrite(row, 0, List.filled_by(panel.width, column => u8.wrap(0xa5 + column * 59)))
  }

  Display { screen }
}

// Carries out a stream of commands, and returns what it cost in bytes of the wire. A stream that's
// refused changes nothing.
pub fn Display.receive(edit self, stream: [u8]) -> Int fails BadStream {
  claim @screen.panel == old @screen.panel
  claim succeeds == is_valid(@screen.panel, stream)
  claim if fails { @screen.bytes == old @screen.bytes }
  claim if succeeds { result == wire_cost(@screen.panel, patches(stream)) }
  claim if succeeds { is_outcome(@screen, old @screen, patches(stream)) }

  panel = @screen.panel
  var cost = 0, offset: Size = 0
  while offset < stream.size {
    invariant offset <= stream.size and is_valid(panel, stream[..offset])
    invariant is_whole(stream) == is_whole(stream[offset..])
    invariant cost == wire_cost(panel, patches(stream[..offset]))

    window = read_window(stream, offset)
    proof meaning.streams_join(stream[..offset], stream[offset..])
    proof meaning.one_window_further(stream, offset, offset + window.stream_size())
    if not is_on_screen(window, panel) { fail BadStream.off_screen(offset) }
    cost = cost.checked_add(panel.window_cost + window.bytes.size)
      else panic("only a stream of many gigabytes can cost this much")
    offset += window.stream_size()
  }

  @carry_out(stream)
  cost
}

fn Display.carry_out(edit self, stream: [u8]) fails BadStream {
  proved require is_valid(@screen.panel, stream)
  claim succeeds and is_outcome(@screen, old @screen, patches(stream))
  claim never panics

  spec before = @screen
  var offset: Size = 0
  while offset < stream.size {
    invariant is_whole(stream[offset..])
    invariant is_outcome(@screen, before, patches(stream[..offset]))

    window = read_window(stream, offset)
    proof meaning.streams_join(stream[..offset], stream[offset..])
    proof meaning.one_window_further(stream, offset, offset + window.stream_size())
    @screen.overwrite(window.row, window.column, window.bytes)
    offset += window.stream_size()
  }
}

// Each byte is the last one that the windows wrote there, or else is as it was.
pub spec fn is_outcome(after: Canvas, before: Canvas, windows: [Patch]) -> Bool {
  after.panel == before.panel and every at in 0..before.bytes.size {
    after.bytes[at] == (delivered(before.panel, windows, at) else before.bytes[at])
  }
}

fn is_on_screen(window: Window, panel: Panel) -> Bool {
  window.row < panel.rows and window.column + window.bytes.size <= panel.width
}
