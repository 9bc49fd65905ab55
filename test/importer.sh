#!/bin/sh
# Another project can prove that its use of this package never stops the sound. That takes a real
# importer, since a claim that's proved of a caller in this folder may not be provable there.
set -eu

package=$PWD
scratch=$(mktemp -d)
trap 'rm -rf "$scratch"' EXIT

stet new "$scratch/synth" tool empty
cd "$scratch/synth"
stet add "$package" synth/tinydisplay
cat > src/main.stet <<'END'
import synth/tinydisplay { Canvas, Panel, Updater }

fn send(edit updater: Updater, canvas: Canvas, edit wire: [u8; 64]) {
  require canvas.panel == updater.panel
  claim never panics

  stream = updater.tick(canvas, 64)
  wire[..stream.size].copy_from(stream)
}

fn main() {
  panel = Panel { width: 128, rows: 8 }
  var updater = Updater.new(panel), wire = [u8(0); 64]
  send(edit updater, Canvas.new(panel), edit wire)
  Console.print("{wire[0]}")
}
END
stet prove
