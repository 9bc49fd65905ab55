// A synthesizer's screen: a title, a scope, two busy level meters and a cutoff setting. It's worked
// out from the tick's number, so every run is the same.

import math { tau }
import tinydisplay { Canvas, Meter, Panel, Rect, text_width }

pub const panel = Panel { width: 128, rows: 8 }
pub const block_size = 256

// The cutoff's number and its unit, which is up to seven characters.
pub const readout = Rect { x: 0, y: 56, width: 42, height: 8 }

// The number changes on every tick, which is faster than anyone can read.
pub const readout_rest = 3

// The sound of one tick: a sawtooth, through a filter that opens and closes.
pub fn sound(tick: Int) -> List<i16> {
  harmonics = F64(cutoff_hz(tick)) / 220.0
  List.filled_by(block_size, at => {
    phase = 2.0 * tau * F64(at) / F64(block_size)
    var sum = 0.0
    for n in 1..=16 {
      sum += (F64(n) * phase).sin() / F64(n) / (1.0 + (F64(n) / harmonics).powi(4))
    }

    i16((sum * 18_000.0).to_int_clamped(-32768, 32767))
  })
}

fn cutoff_hz(tick: Int) -> Int { 300 + 20 * (100 - (tick % 200 - 100).abs()) }

// Each frame is drawn from nothing. Only the bytes that come out different are sent.
pub fn draw(edit canvas: Canvas, tick: Int, samples: [i16]) {
  canvas.clear()
  _ = canvas.text(2, 1, "Saw bass")
  _ = canvas.text(127 - text_width("A3"), 1, "A3")
  canvas.fill(Rect { x: 0, y: 0, width: 128, height: 9 }, :invert)

  canvas.waveform(Rect { x: 0, y: 12, width: 108, height: 41 }, samples)
  for channel in 0..2 {
    x = 112 + 9 * channel
    level = 95 - (tick + 5 * channel) % 12 * 6
    canvas.outline(Rect { x, y: 11, width: 7, height: 53 })
    canvas.meter(
      Rect { x: x + 2, y: 13, width: 3, height: 49 },
      Meter { level, full_scale: 100, peak: 95 },
    )
  }

  cutoff = cutoff_hz(tick)
  after_number = canvas.number(readout.x, readout.y, cutoff)
  _ = canvas.text(after_number, readout.y, " Hz")
  canvas.outline(Rect { x: 46, y: 56, width: 62, height: 7 })
  canvas.meter(
    Rect { x: 48, y: 58, width: 58, height: 3 },
    Meter { level: cutoff, full_scale: 2300, direction: :right },
  )
}
