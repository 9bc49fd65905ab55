// Plays a synthesizer's two screens for millions of frames, as an ordinary caller would, and prints
// a digest of what was sent, so that two builds can be compared. The one argument is the number of
// frames.

import math { tau }
import random
import tinydisplay { Canvas, Meter, Panel, Rect, Updater, each_window, text_width }

const usual_frames = 5_000_000
const stretch_frames = 200
const sound_size = 8192
const full_scale = 1000
const titles: List<Text> = ["Warm pad", "Pulse lead", "Snare noise"]

type Motion = everything | meters | nothing

// What the screens show. The scope has `count` samples of a sound, from `offset` on.
type Scene {
  sound: Size = 0,
  offset: Size = 0,
  count: Size = 64,
  cutoff: Int = 440,
  levels: [Int; 4] = [0; 4],
  peaks: [Int; 4] = [0; 4],
}

// A smooth sound, a square one and a noisy one. They're made once, to keep that out of the timing.
fn make_sounds(edit rng: random.Rng) -> List<List<i16>> {
  smooth = List.filled_by(sound_size, at => {
    phase = tau * F64(at) / 171.0
    i16((24_000.0 * phase.sin() + 6000.0 * (2.7 * phase).sin()).to_int_clamped(-32768, 32767))
  })

  square = List.filled_by(sound_size, at => if at % 118 < 59 { i16(26_000) } else { -26_000 })
  noisy = List.filled_by(sound_size, _ => i16(rng.below(60_000) - 30_000))
  [smooth, square, noisy]
}

// Half of the sounds have a power of two for their number of samples.
fn Scene.next_sound(edit self, edit rng: random.Rng) {
  @sound = (@sound + 1) % titles.size
  @count = if rng.below(2) == 0 { 64 << rng.below(5) } else { 64 + rng.below(961) }
}

fn Scene.move(edit self, motion: Motion, edit rng: random.Rng) {
  if motion is :nothing { return }

  for channel in 0..4 {
    @levels[channel] = (3 * @levels[channel] + rng.below(full_scale + 200)) / 4
    @peaks[channel] = max(@peaks[channel] - 5, @levels[channel])
  }

  if motion is :everything {
    @offset = (@offset + 7 + rng.below(16)) % (sound_size - 1024)
    @cutoff = 200 + (@cutoff - 187) % 9000
  }
}

fn Scene.draw(self, edit canvas: Canvas, sound: [i16]) {
  width = canvas.panel.width
  canvas.clear()
  _ = canvas.text(2, 1, titles[@sound])
  _ = canvas.text(width - 1 - text_width("CH 1"), 1, "CH 1")
  canvas.fill(Rect { x: 0, y: 0, width, height: 10 }, :invert)

  scope = Rect { x: 0, y: 12, width: width - 20, height: 40 }
  canvas.waveform(scope, sound[@offset..@offset + @count])
  for channel in 0..4 {
    x = width - 20 + 5 * channel
    canvas.outline(Rect { x, y: 12, width: 5, height: 40 })
    canvas.meter(
      Rect { x: x + 1, y: 13, width: 3, height: 38 },
      Meter { level: @levels[channel], full_scale, peak: @peaks[channel] },
    )
  }

  _ = canvas.text(canvas.number(canvas.text(0, 56, "Cut "), 56, @cutoff), 56, "Hz")
  _ = canvas.number(canvas.text(62, 54, "N "), 54, @count)
  _ = canvas.number(canvas.text(102, 56, "Q "), 56, 20 + @cutoff / 128)
}

// A screen, with a driver that copies each window to the display's memory.
type Screen { canvas: Canvas, updater: Updater, memory: List<u8>, sent: Int = 0, digest: u64 = 0 }

fn Screen.new(panel: Panel) -> Screen {
  memory = List.filled(panel.size(), u8(0))
  Screen { canvas: Canvas.new(panel), updater: Updater.new(panel), memory }
}

fn Screen.tick(edit self, allowance: Size) {
  width = @canvas.panel.width
  stream = @updater.tick(@canvas, allowance)
  @sent += stream.size
  each_window(stream, window => {
    start = Int(window.row) * width + window.column
    end = start + window.bytes.size
    @memory[start..end].copy_from(window.bytes)
    @digest = @digest *% 31 +% u64(end * 256 + window.bytes[0])
  })
}

fn play(frames: Int) -> List<Screen> {
  var rng = random.new(1), scene = Scene {}
  sounds = make_sounds(edit rng)
  var screens: List<Screen> = [
    Screen(Panel { width: 128, rows: 8 }),
    Screen(Panel { width: 256, rows: 8, window_cost: 8 }),
  ]

  for frame in 0..frames {
    if frame % (3 * stretch_frames) == 0 { scene.next_sound(edit rng) }
    scene.move(Motion.all[frame / stretch_frames % 3], edit rng)
    edit screen = screens[Int(frame % 10 == 9)]
    scene.draw(edit screen.canvas, sounds[scene.sound])
    for _ in 0..1 + rng.below(8) { screen.tick(16 + rng.below(241)) }
  }

  screens
}

fn read_frames() -> Int? {
  match Env.args() {
    [] => usual_frames
    [word] => word.to_int()
    else => none
  }
}

fn main() -> u8 {
  frames = read_frames() else {
    Log.line("usage: load [FRAMES]")
    return 2
  }

  for screen in play(frames) {
    Console.print("{screen.sent} bytes, with the digest {screen.digest.hex(16)}")
  }

  0
}
