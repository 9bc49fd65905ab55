// Times drawing and ticking. It has to be an optimized build for the figures to mean anything.

import tinydisplay { Canvas, Length, Panel, Rect, Rest, Updater, UrgentArea }
import extra/timing
import ../demo/synth

const largest = Panel { width: 256, rows: 256 }
const tiny = Panel { width: 8, rows: 1 }
const odd = Panel { width: 84, rows: 6 }
const thin = Panel { width: 2, rows: 256 }

// Two canvases that differ in every nth byte.
fn differing(panel: Panel, nth: Int) -> List<Canvas> {
  var changed = Canvas.new(panel)
  for x in 0..panel.width by nth {
    changed.fill(Rect { x, y: 0, width: 1, height: panel.height() })
  }

  [Canvas.new(panel), changed]
}

// Canvases in which every byte has a value that it hasn't had for 250 frames. With just two, half
// of the bytes that had to wait would be right again on the next tick.
fn ever_new(panel: Panel) -> List<Canvas> {
  List.filled_by(256, value => {
    var frame = Canvas.new(panel)
    for row in 0..panel.rows { frame.overwrite(row, 0, List.filled(panel.width, u8(value))) }
    frame
  })
}

// Eight areas of a panel's full height, evenly spaced.
fn stripes(panel: Panel, width: Length) -> List<Rect> {
  var areas = List<Rect>()
  for nth in 0..8 {
    areas.push(Rect { x: nth * panel.width / 8, y: 0, width, height: panel.height() })
  }

  areas
}

// Shows the frames in turn, with a tick for each.
type Player { name: Text, frames: List<Canvas>, allowance: Size, updater: Updater, next: Size = 0 }

fn Player.new(
  name: Str,
  take frames: List<Canvas>,
  allowance: Size,
  urgent: [Rect] = [],
  rest: Rest = 0,
) -> Player {
  var updater = Updater.new(frames[0].panel)
  updater.mark_urgent_with_rests(urgent.map(rect => UrgentArea { rect, rest }))
  Player { name, frames, allowance, updater }
}

fn Player.tick(edit self) -> Size {
  @next = if @next + 1 < @frames.size { @next + 1 } else { 0 }
  @updater.tick(@frames[@next], @allowance).size
}

fn main() {
  var canvas = Canvas.new(synth.panel)
  sounds = List.filled_by(200, tick => synth.sound(tick))
  frames = List.filled_by(200, tick => {
    synth.draw(edit canvas, tick, sounds[tick])
    copy canvas
  })

  var players: List<Player> = [
    Player("tick, nothing changed", [copy canvas], 64),
    Player("tick, demo, 64 bytes", frames, 64),
    Player("tick, demo, 16 bytes", frames, 16),
    Player("tick, every byte", differing(synth.panel, 1), 1 << 20),
    Player("tick, every 2nd byte", differing(synth.panel, 2), 1 << 20),
    Player("tick, every 5th byte", differing(synth.panel, 5), 1 << 20),
    Player("tick, largest panel, 64 bytes", differing(largest, 5), 64),
    Player("tick, largest panel, every 5th byte", differing(largest, 5), 1 << 20),
    Player("tick, 8 by 8 pixels", differing(tiny, 5), 64),
    Player("tick, 84 by 48 pixels", differing(odd, 5), 64),
    Player("tick, 84 by 48, nothing changed", [Canvas.new(odd)], 64),
    Player("tick, 2 by 2048 pixels", differing(thin, 5), 64),
    Player("tick, 2 by 2048, nothing changed", [Canvas.new(thin)], 64),
    Player("tick, windows cost 100", differing(Panel { ..synth.panel, window_cost: 100 }, 70), 600),
    Player("urgent readout, nothing changed", [copy canvas], 64, [synth.readout]),
    Player("urgent readout, demo, 64 bytes", frames, 64, [synth.readout]),
    Player("urgent readout, demo, 16 bytes", frames, 16, [synth.readout]),
    Player("8 areas, 64 bytes", differing(synth.panel, 1), 64, stripes(synth.panel, 2)),
    Player("8 areas, 1000 bytes", differing(synth.panel, 1), 1000, stripes(synth.panel, 15)),
    Player("8 areas, largest panel, 64 bytes", differing(largest, 1), 64, stripes(largest, 31)),
    Player("8 areas, largest panel, 40 KB", differing(largest, 1), 40_000, stripes(largest, 31)),
    Player("resting readout, demo, 64 bytes", frames, 64, [synth.readout], rest: 3),
    Player("resting readout, every byte", differing(synth.panel, 1), 1 << 20, [synth.readout], 2),
    Player(
      "8 resting areas, largest panel",
      differing(largest, 1),
      1 << 20,
      stripes(largest, 2),
      2,
    ),
  ]

  for allowance in [64, 150, 300, 600, 1000] {
    name = "8 areas, all new, {allowance} bytes"
    players.push(Player(name, ever_new(synth.panel), allowance, stripes(synth.panel, 15)))
  }

  scope = Rect { x: 0, y: 0, width: 128, height: 64 }
  ticks = timing.inputs(List.filled_by(200, tick => tick))
  waves = [32, 256, 48_000].map(count => {
    (count, timing.inputs([List.filled_by(count, at => sounds[50][at * 256 / count])]))
  })

  report = timing.run((edit bench) => {
    bench.time("draw the demo's frame", ticks, tick => {
      synth.draw(edit canvas, tick, sounds[tick])
      canvas.bytes[tick]
    })

    bench.time(
      "draw 21 characters",
      ticks,
      tick => canvas.text(0, tick % 56, "The quick brown fox j", :invert),
    )
    for (count, inputs) in waves {
      bench.time("draw {count} samples", inputs, samples => {
        canvas.waveform(scope, samples, :invert)
        canvas.bytes[0]
      })
    }

    for panel in [tiny, odd] {
      var other = Canvas.new(panel)
      for (x, count) in [(0, 5), (0, 256), (-3, 256)] {
        area = Rect { x, y: 0, width: panel.width, height: panel.height() }
        bench.time("draw {count} samples at {x}, {panel.width} wide", ticks, tick => {
          other.waveform(area, sounds[tick][..count], :invert)
          other.bytes[0]
        })
      }
    }

    bench.time(
      "draw clipped text",
      ticks,
      tick => canvas.text(-3, tick % 56, "The quick brown fox j", :invert),
    )
    for edit player in players {
      name = copy player.name
      bench.time(name, ticks, _ => player.tick())
    }

    var beside_playhead = Player("", frames, 64)
    bench.time("mark a moving playhead and tick, demo", ticks, tick => {
      playhead = Rect { x: tick % 100, y: 16, width: 1, height: 8 }
      beside_playhead.updater.mark_urgent([synth.readout, playhead]) catch e { panic("{e}") }
      beside_playhead.tick()
    })

    for panel in [synth.panel, largest] {
      var updater = Updater.new(panel)
      dark = Canvas.new(panel)
      bench.time("tick, resending {panel.size()} bytes", ticks, _ => {
        if updater.is_settled(dark) { updater.resend_all() }
        updater.tick(dark, 64).size
      })
    }
  })

  Console.print(report.text())
}
