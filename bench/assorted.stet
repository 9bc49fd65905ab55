// Draws and ticks at random on panels of every shape, and prints a digest for each panel, so that
// two builds can be compared. It aims at the places where the vector code changes its course.

import random
import tinydisplay { Canvas, Direction, Ink, Meter, Panel, Rect, Updater, UrgentArea }

const panel_count = 1024

// Each panel has this many frames with no urgent areas, as many with some, and as many with rests.
const frames_each = 40

fn any_of(choices: [Int], edit rng: random.Rng) -> Int { choices[rng.below(choices.size)] }

// Each width comes up four times. Most panels are short, but some have more than one page.
fn nth_panel(nth: Int, edit rng: random.Rng) -> Panel {
  rows = if nth % 97 == 0 { 256 } else { 1 + rng.below(any_of([2, 9, 9, 70], edit rng)) }
  costs = [3, 3, 3 + rng.below(70), 62, 63, 64, 130, (1 << 31) - 1]
  Panel { width: 1 + nth % 256, rows, window_cost: any_of(costs, edit rng) }
}

// A start and a length that often touch or pass an edge.
fn any_extent(size: Int, edit rng: random.Rng) -> (Int, Int) {
  starts = [0, rng.below(size), rng.below(size + 20) - 15]
  start = any_of(starts, edit rng)
  room = max(size - start, 0)
  lengths = [room, rng.below(room + 1), rng.below(12), rng.below(260), 247 + rng.below(11)]
  (start, any_of(lengths, edit rng))
}

fn any_area(panel: Panel, edit rng: random.Rng) -> Rect {
  (x, width) = any_extent(panel.width, edit rng)
  (y, height) = any_extent(panel.height(), edit rng)
  Rect { x, y, width, height }
}

// Up to eight areas, side by side.
fn any_urgent(panel: Panel, longest_rest: Int, edit rng: random.Rng) -> List<UrgentArea> {
  count = 1 + rng.below(8)
  share = panel.width.ceil_div(count)
  List.filled_by(count, nth => {
    rect = Rect { ..any_area(panel, edit rng), x: nth * share, width: 1 + rng.below(share) }
    UrgentArea { rect, rest: rng.below(longest_rest + 1) }
  })
}

// A sound that's smooth in some stretches, and jumps between the extremes in others.
fn any_sound(edit rng: random.Rng) -> List<i16> {
  var value = 0
  List.filled_by(1 << 15, at => {
    swing = if at / 3000 % 2 == 0 { 2000 } else { 50_000 }
    value = (value + rng.below(2 * swing) - swing).clamp(-32768, 32767)
    i16(value)
  })
}

fn scribble(edit canvas: Canvas, sound: [i16], edit rng: random.Rng) {
  area = any_area(canvas.panel, edit rng)
  ink = Ink.all[rng.below(3)]
  match rng.below(9) {
    0 => canvas.fill(area, ink)
    1 => canvas.outline(area, ink)
    2 => {
      (level, peak, direction) = (rng.below(40), rng.below(40), Direction.all[rng.below(4)])
      canvas.meter(area, Meter { level, full_scale: 33, peak, direction }, ink)
    }
    3 => _ = canvas.number(canvas.text(area.x, area.y, "Hz", ink), area.y, rng.below(999) - 99, ink)
    4 => for _ in 0..area.width {
      canvas.pixel(rng.below(canvas.panel.width), rng.below(canvas.panel.height()), ink)
    }
    else => {
      share = rng.below(any_of([1, 18, 18, 80], edit rng))
      count = area.width * share + rng.below(area.width + 1) * min(rng.below(4), 1)
      canvas.waveform(area, sound[rng.below(sound.size - count)..][..count], ink)
    }
  }
}

fn absorb(edit digest: u64, bytes: [u8]) {
  for byte in bytes { digest = (digest ^ u64(byte)) *% 0x100_0000_01b3 }
}

fn main() {
  var rng = random.new(1)
  sound = any_sound(edit rng)
  for nth in 0..panel_count {
    panel = nth_panel(nth, edit rng)
    var canvas = Canvas.new(panel), updater = Updater.new(panel), drawn = u64(1), sent = u64(1)
    for frame in 0..3 * frames_each {
      if frame >= frames_each and frame % 10 == 0 {
        longest_rest = if frame < 2 * frames_each { 0 } else { 3 }
        updater.mark_urgent_with_rests(any_urgent(panel, longest_rest, edit rng))
      }

      for _ in 0..rng.below(4) { scribble(edit canvas, sound, edit rng) }
      if rng.below(20) == 0 { updater.resend_all() }
      allowance = rng.below(panel.window_cost * any_of([2, 6, 40, 200, 100_000], edit rng))
      absorb(edit drawn, canvas.bytes)
      absorb(edit sent, updater.tick(canvas, allowance))
    }

    shape = "{panel.width} by {panel.height()}, at {panel.window_cost} a window"
    Console.print("{shape}: drew {drawn.hex(16)}, sent {sent.hex(16)}")
  }
}
