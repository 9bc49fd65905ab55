// What a stream means, for claims to use: which windows it has, what they cost, and what they leave
// on the display. None of this runs, and it shares no code with the stream's writer or its reader.

import ./panel { Panel }

// A window, as a proof sees it.
pub spec data Patch { row: u8, column: u8, bytes: List<u8> }

// The number of bytes in a stream's first window, with its header, or 0 if that isn't a whole one.
pub spec fn first_size(stream: [u8]) -> Int {
  claim result == 0 or 4 <= result <= stream.size

  if stream.size < 3 or stream[2] < stream[1] { return 0 }
  size = 4 + Int(stream[2]) - Int(stream[1])
  if size <= stream.size { size } else { 0 }
}

pub spec fn first_patch(stream: [u8]) -> Patch {
  require first_size(stream) > 0

  Patch { row: stream[0], column: stream[1], bytes: stream[3..first_size(stream)] }
}

// Whether a stream is made of whole windows.
pub spec fn is_whole(stream: [u8]) -> Bool {
  decreases stream.size

  if first_size(stream) == 0 { stream.size == 0 } else { is_whole(stream[first_size(stream)..]) }
}

// A stream's windows, up to the first one that is malformed.
pub spec fn patches(stream: [u8]) -> [Patch] {
  decreases stream.size

  if first_size(stream) == 0 { return [] }
  [first_patch(stream)] + patches(stream[first_size(stream)..])
}

pub spec fn Patch.fits(self, panel: Panel) -> Bool {
  @row < panel.rows and @column + @bytes.size <= panel.width
}

// The position of its first byte in the display's memory.
pub spec fn Patch.start(self, panel: Panel) -> Int { Int(@row) * panel.width + @column }

// Its bytes in a stream.
pub spec fn Patch.encoded(self) -> [u8] {
  [@row, @column, u8.wrap(Int(@column) + @bytes.size - 1)] + @bytes
}

// Whether a display accepts a stream.
pub spec fn is_valid(panel: Panel, stream: [u8]) -> Bool {
  is_whole(stream) and every patch in patches(stream) { patch.fits(panel) }
}

// What some windows take of the wire.
pub spec fn wire_cost(panel: Panel, windows: [Patch]) -> Int {
  windows.sum(patch => panel.window_cost + patch.bytes.size)
}

// The byte that some windows leave at a position, or none if they don't write there.
pub spec fn delivered(panel: Panel, windows: [Patch], at: Int) -> u8? {
  last = windows.last() else return none
  offset = at - last.start(panel)
  if 0 <= offset < last.bytes.size { return last.bytes[offset] }
  delivered(panel, windows[..windows.size - 1], at)
}

// Joining two streams joins their windows.
pub proof fn streams_join(front: [u8], back: [u8]) {
  require is_whole(front)
  decreases front.size
  claim is_whole(front + back) == is_whole(back)
  claim patches(front + back) == patches(front) + patches(back)

  size = first_size(front)
  if size > 0 { streams_join(front[size..], back) }
}

// The step of a loop that reads or writes a stream: it has got one window further.
pub proof fn one_window_further(stream: [u8], offset: Int, end: Int) {
  require 0 <= offset < end <= stream.size, is_whole(stream[..offset])
  require end == offset + first_size(stream[offset..])
  claim is_whole(stream[..end])
  claim patches(stream[..end]) == patches(stream[..offset]) + [first_patch(stream[offset..])]

  window = stream[offset..end]
  streams_join(stream[..offset], window)
}

pub proof fn patch_is_appended(stream: [u8], patch: Patch) {
  require is_whole(stream), patch.bytes.size > 0, patch.column + patch.bytes.size <= 256

  spec longer = stream + patch.encoded()
  claim is_whole(longer) and patches(longer) == patches(stream) + [patch]
}
