// Drawing on 64 neighboring bytes of a row at once.

part of canvas

const lanes = 64
type LaneCount = Int where 0 <= it <= lanes

// A byte for each of 64 columns. In a `simd fn`, a loop over one becomes a vector instruction.
type Block = [u8; lanes]

// Paints the block of bytes that starts at `at`. It may run past the end of its row, or of the
// canvas, so long as it has no pixels there.
inline fn paint_block(edit bytes: [u8], at: Size, pixels: Block, ink: Ink) {
  proved require at <= bytes.size
  claim is_run_painted(old bytes, bytes, ink, at, lanes, k => pixels.get(k) else 0)

  if at + lanes <= bytes.size {
    var block = [u8(0); lanes]
    for k in 0..lanes { block[k] = bytes[at + k] }
    for k in 0..lanes { paint(edit block[k], pixels[k], ink) }
    for k in 0..lanes { bytes[at + k] = block[k] }
  } else {
    paint_last_bytes(edit bytes[at..], pixels, ink)
  }
}

simd fn paint_last_bytes(edit bytes: [u8], take pixels: Block, ink: Ink) {
  require bytes.size <= lanes
  claim every k in 0..bytes.size { bytes[k] == inked_byte((old bytes)[k], pixels[k], ink) }

  for k, edit byte in bytes { paint(edit byte, pixels[k], ink) }
}
