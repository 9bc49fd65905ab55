#!/bin/sh
# Another project can prove that its use of this package never stops the sound. That takes a real
# importer, since a claim that's proved of a caller in this folder may not be provable there.
# README.md's examples are then run in the same project.
set -eu

package=$PWD
scratch=$(mktemp -d)
trap 'rm -rf "$scratch"' EXIT

stet new "$scratch/synth" tool empty
cd "$scratch/synth"
stet add "$package" synth/tinydisplay
cat > src/main.stet <<'END'
import synth/tinydisplay { Canvas, Meter, Panel, Rect, Updater, UrgentArea, each_window }

fn draw(edit canvas: Canvas, area: Rect, meter: Meter, text: Str, samples: [i16]) {
  claim canvas.panel == old canvas.panel
  claim never allocates
  claim never panics

  canvas.clear()
  canvas.pixel(area.x, area.y)
  canvas.fill(area)
  canvas.outline(area)
  canvas.meter(area, meter)
  canvas.strip(area.x, area.y, text)
  canvas.waveform(area, samples)
  _ = canvas.text(area.x, area.y, text)
  _ = canvas.number(area.x, area.y, meter.level)
}

fn mark(edit updater: Updater, areas: [Rect], with_rests: [UrgentArea]) -> Int? {
  claim updater.panel == old updater.panel
  claim never allocates
  claim never panics
  claim terminates

  updater.mark_urgent(areas) catch _ { return none }
  updater.mark_urgent_with_rests(with_rests) catch _ { return none }
  _ = try updater.longest_wait_with_any_areas(64, longest_rest: 3)
  updater.longest_wait(64)
}

fn send(edit updater: Updater, canvas: Canvas, edit wire: [u8; 64]) {
  require canvas.panel == updater.panel
  claim never allocates
  claim never panics
  claim terminates

  if updater.is_settled(canvas) { updater.resend_all() }
  stream = updater.tick(canvas, 64)
  wire[..stream.size].copy_from(stream)
  each_window(stream, window => wire[0] = window.row)
}

fn main() {
  panel = Panel { width: 128, rows: 8 }
  var canvas = Canvas.new(panel), updater = Updater.new(panel), wire = [u8(0); 64]
  area = Rect { x: 0, y: 0, width: 64, height: 32 }
  draw(edit canvas, area, Meter { level: 1, full_scale: 2 }, "VCO", [0, 1])
  _ = mark(edit updater, [area], [UrgentArea { rect: area, rest: 3 }])
  send(edit updater, canvas, edit wire)
  Console.print("{wire[0]}")
}
END
stet prove

# Prints the nth block of a language in README.md.
block() {
  awk -v fence='```'"$1" -v nth="$2" '
    /^```/ { is_inside = $0 == fence && ++seen == nth; next }
    is_inside' "$package/README.md"
}

# Each example runs as it's shown, and prints the text that follows it.
examples=$(grep -c '^```stet$' "$package/README.md")
for nth in $(seq "$examples"); do
  block stet "$nth" > src/main.stet
  stet run src/main.stet > "$scratch/printed.txt"
  block text "$nth" | diff - "$scratch/printed.txt"
done
