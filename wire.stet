// The display's commands. A stream is a series of windows, each of which replaces some neighboring
// bytes of one row:
//
//   1 byte    the row
//   1 byte    the first column
//   1 byte    the last column
//   then      a byte for each of those columns

import ./meaning { Patch, first_size }
import ./panel { Width, header_size }

pub data Window { row: u8, column: u8, bytes: [u8] }

// Each case has the offset in the stream of the window that's at fault.
pub type BadStream = truncated(Size) | backward(Size) | off_screen(Size)

BadStream is Shown {
  fn text(self) -> Text {
    match self {
      :truncated(offset) => "the window at byte {offset} is incomplete"
      :backward(offset) => "the window at byte {offset} ends before it starts"
      :off_screen(offset) => "the window at byte {offset} doesn't fit on the display"
    }
  }
}

// The number of bytes that the window has in a stream.
pub fn Window.stream_size(self) -> Size { header_size + @bytes.size }

// A window that's to be written. Its bytes begin at `start` in the display's memory.
pub data Span { row: u8, column: u8, start: Size, count: Width }

// A shorter window is copied as this many bytes, which takes no branch on its size. So a stream's
// buffer needs this much to spare.
pub const chunk_size = 64

// Writes a window at an offset in a stream, and returns the offset of the next one.
pub inline fn write_window(edit stream: [u8], offset: Size, span: Span, memory: [u8]) -> Size {
  proved require span.start + span.count <= memory.size and span.column + span.count <= 256
  proved require offset + header_size + max(span.count, chunk_size) <= stream.size
  spec patch = Patch {
    row: span.row,
    column: span.column,
    bytes: memory[span.start..span.start + span.count],
  }

  claim result == offset + header_size + span.count
  claim stream[..result] == (old stream)[..offset] + patch.encoded()
  claim never panics

  (start, count) = (span.start, span.count)
  edit window = stream[offset..offset + header_size + chunk_size]
  window[0] = span.row
  window[1] = span.column
  window[2] = u8(span.column + count - 1)
  if count <= chunk_size and start + chunk_size <= memory.size {
    window[header_size..].copy_from(memory[start..start + chunk_size])
  } else {
    stream[offset + header_size..][..count].copy_from(memory[start..start + count])
  }

  offset + header_size + count
}

// Reads the window that starts at an offset. The next one is `stream_size()` further on.
pub fn read_window(stream: [u8], offset: Size) -> Window fails BadStream {
  claim never allocates
  claim succeeds == (offset <= stream.size and first_size(stream[offset..]) > 0)
  claim if succeeds {
    result.row == stream[offset]
      and result.column == stream[offset + 1]
      and result.bytes == stream[offset + 3..offset + first_size(stream[offset..])]
  }

  start = offset + header_size
  [row, first, last] = stream.slice(offset, start) else fail :truncated(offset)
  if last < first { fail :backward(offset) }
  bytes = stream.slice(start, start + Int(last - first) + 1) else fail :truncated(offset)
  Window { row, column: first, bytes }
}

// Calls visit with each window in turn, up to the first one that is malformed. Its claims are in
// proved.stet, since a `never allocates` here would also cover each visitor in this project.
pub fn each_window<E>(stream: [u8], visit: fn(Window) fails E) fails BadStream | E {
  var offset: Size = 0
  while offset < stream.size {
    window = read_window(stream, offset)
    visit(window)
    offset += window.stream_size()
  }
}
