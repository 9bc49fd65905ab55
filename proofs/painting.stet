// How painting bytes and words changes pixels.

part of canvas

spec fn inked_byte(byte: u8, pixels: u8, ink: Ink) -> u8 {
  opaque

  claim every k in 0..8 {
    has_bit(result, k) == inked(has_bit(byte, k), has_bit(pixels, k), ink)
  }

  claim pixels != 0 or result == byte

  match ink {
    :on => byte | pixels
    :off => byte & ~pixels
    :invert => byte ^ pixels
  }
}

// Just `count` bytes from `start` on have been painted, each with its own pixels.
spec fn is_run_painted(
  before: [u8],
  after: [u8],
  ink: Ink,
  start: Int,
  count: Int,
  pixels: fn(Int) -> u8,
) -> Bool {
  after.size == before.size and every at in 0..before.size {
    after[at]
      == if start <= at < start + count {
        inked_byte(before[at], pixels(at - start), ink)
      } else {
        before[at]
      }
  }
}

proof fn run_has_pixels(
  panel: Panel,
  before: [u8],
  after: [u8],
  ink: Ink,
  row: Int,
  left: Int,
  count: Int,
  pixels: fn(Int) -> u8,
) {
  require before.size == panel.size(), 0 <= left, left + count <= panel.width
  require is_run_painted(before, after, ink, row * panel.width + left, count, pixels)
  claim is_painted(panel, before, after, ink, (x, y) => {
    left <= x < left + count
      and row * 8 <= y < row * 8 + 8
      and has_bit(pixels(x - left), y - row * 8)
  })
}

// `rest` is what's left of a word once its first bytes are shifted out.
spec fn is_rest(rest: u64, word: u64, taken: Int) -> Bool {
  every k in 0..64 { has_bit(rest, k) == has_bit(word, k + 8 * taken) }
}

proof fn byte_is_taken(rest: u64, word: u64, taken: Int) {
  require taken >= 0, is_rest(rest, word, taken)
  claim is_rest(rest >> 8, word, taken + 1)
}

// A byte of a tile's row.
spec fn tile_byte(width: Int, column: u64, sides: u64, across: Int) -> u8 {
  claim every k in 0..8 {
    has_bit(result, k)
      == (has_bit(column, k) or has_bit(sides, k) and (across == 0 or across == width - 1))
  }

  u8.wrap(column) | if across == 0 or across == width - 1 { u8.wrap(sides) } else { 0 }
}

spec fn tile_word(width: Int, column: u64, sides: u64) -> u64 {
  require 1 <= width <= tile_width

  ((column & 0xff) *% (each_byte >> (64 - 8 * width)))
    | ((sides & 0xff) *% (1 | (u64(1) <<% (8 * width - 8))))
}

proof fn tile_word_has_bytes(width: Int, column: u64, sides: u64, k: Int) {
  require 1 <= width <= tile_width, 0 <= k < 8
  claim byte_of(tile_word(width, column, sides), k)
    == if k < width { tile_byte(width, column, sides, k) } else { 0 }
}

// The word may run past the end of its row, but it has no pixels there.
proof fn tile_row_is_painted(
  panel: Panel,
  before: [u8],
  after: [u8],
  ink: Ink,
  tile: Tile,
  row: Int,
  column: u64,
  sides: u64,
  pixels: u64,
) {
  spec left = tile.area.x
  spec start = row * panel.width + left

  require tile.is_on(panel),
    before.size == panel.size(),
    after.size == before.size,
    0 <= start <= before.size - 8
  require pixels == tile_word(tile.width, column, sides)
  require has_le64(after, start, painted(before.load_le64(start), pixels, ink))
  require every at in 0..before.size { start <= at < start + 8 or after[at] == before[at] }

  claim is_painted(panel, before, after, ink, (x, y) => {
    left <= x < left + tile.width
      and row * 8 <= y < row * 8 + 8
      and (has_bit(column, y - row * 8)
        or has_bit(sides, y - row * 8) and (x == left or x == left + tile.width - 1))
  })

  word = painted(before.load_le64(start), pixels, ink)
  loaded_word_has_bytes(before, start)
  prove every k in 0..8 { after[start + k] == byte_of(word, k) }
  prove every at in start..start + 8 {
    after[at]
      == if at < start + tile.width {
        inked_byte(before[at], tile_byte(tile.width, column, sides, at - start), ink)
      } else {
        before[at]
      }
  } by {
    tile_word_has_bytes(tile.width, column, sides, at - start)
  }

  run_has_pixels(
    panel,
    before,
    after,
    ink,
    row,
    left,
    tile.width,
    k => tile_byte(tile.width, column, sides, k),
  )
}
