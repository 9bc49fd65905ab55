// Plays a synthesizer's screen over a slow wire, and prints what the display at the far end shows.
// The one argument is each tick's allowance in bytes, which is 64 if it's left out.

import tinydisplay { Canvas, Display, Updater, UrgentArea }
import ./synth

const playing_ticks = 70

fn main() -> u8 {
  allowance = read_allowance() else {
    Log.line("usage: demo [ALLOWANCE], which is more than {synth.panel.window_cost} bytes")
    return 2
  }

  var canvas = Canvas.new(synth.panel), updater = Updater.new(synth.panel)
  var display = Display.new(synth.panel)

  // The readout now goes ahead of the scope and the meters, and leaves them the wire for a few
  // ticks after each update.
  updater.mark_urgent_with_rests([UrgentArea { rect: synth.readout, rest: synth.readout_rest }])

  var tick = 0, total_cost = 0, highest_cost = 0, readout_delay = 0, longest_delay = 0
  while tick < playing_ticks or not updater.is_settled(canvas) {
    if tick < playing_ticks { synth.draw(edit canvas, tick, synth.sound(tick)) }
    cost = display.receive(updater.tick(canvas, allowance))
    total_cost += cost
    highest_cost = max(highest_cost, cost)
    readout_delay = if shows_readout(display.screen, canvas) { 0 } else { readout_delay + 1 }
    longest_delay = max(longest_delay, readout_delay)
    tick += 1
    if tick == 10 { show("After 10 ticks:", display.screen) }
  }

  show("Drawing stopped after {playing_ticks} ticks. After {tick}:", display.screen)
  Console.print("The display matches the canvas: {display.screen.bytes == canvas.bytes}")
  Console.print("The dearest tick cost {highest_cost} of its {allowance} bytes.")
  whole_frames = playing_ticks * synth.panel.rows * (synth.panel.width + synth.panel.window_cost)
  Console.print(
    "In all {total_cost} bytes were sent. Whole frames would have taken {whole_frames}."
  )

  // An area is never half sent if the allowance pays for a window across each row that it touches.
  // The readout lies in one row.
  keeps_whole = synth.panel.window_cost + synth.readout.width
  delay = longest_delay.with_noun("tick", "ticks")
  Console.print("The cutoff's readout is marked urgent, with a rest of {synth.readout_rest} ticks.")
  Console.print("It was behind for at most {delay} running.")
  Console.print("An allowance of {keeps_whole} bytes or more always keeps it whole.")
  0
}

fn shows_readout(screen: Canvas, canvas: Canvas) -> Bool {
  start = synth.readout.y / 8 * synth.panel.width + synth.readout.x
  end = start + synth.readout.width
  screen.bytes[start..end] == canvas.bytes[start..end]
}

fn read_allowance() -> Size? {
  allowance = match Env.args() {
    [] => 64
    [word] => try Size.of(try word.to_int())
    else => return none
  }

  if allowance > synth.panel.window_cost { allowance } else { none }
}

// Each character stands for two pixels, one above the other.
fn show(title: Str, screen: Canvas) {
  Console.print(title)
  for y in 0..screen.panel.height() by 2 {
    var line = ""
    for x in 0..screen.panel.width {
      line.add(half_blocks(screen.is_lit(x, y), screen.is_lit(x, y + 1)))
    }

    Console.print(line)
  }

  Console.print("")
}

table half_blocks(upper: Bool, lower: Bool) -> Str {
  true  | true  => "█"
  true  | false => "▀"
  false | true  => "▄"
  false | false => " "
}
