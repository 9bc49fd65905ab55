# Reviews

## 2027-01-08, at 06f945c
One bug was found. Below, the panel is 128 by 64 pixels, a window costs 3, and the updater was first
settled by one large tick. A rectangle is (x, y, width, height), and t counts ticks from 0.

### Bug: while one urgent area keeps moving, a busy one starves others for good
**A warning light never comes on.** Fill the light, (120, 56, 8, 8), once. Then, for each t:
1. Call `mark_urgent` with a readout (0, 56, 24, 8), the light, and a playhead (t % 100, 0, 1, 8), in
   that order. Nothing need be drawn in the playhead.
2. Fill the readout with `:invert`.
3. Tick with 32 bytes.

The light should arrive. SPEC.md says that "a busy meter never starves other changes", and rule 3 of
NOTES.md that a busy urgent area "never starves another change, or a part of itself". Only the stated
wait is limited to a list that stays the same.

After 10,000 ticks, the light was still dark on the display. It arrives on the second tick if the
playhead stays still, and on the first if nothing is marked.

**An area starves a part of itself too, even if the list changes less often.** Draw "CLIP" at x 0,
y 48, once. For each t, mark (0, 8, 108, 48) and (t / 8 % 100, 0, 1, 8), redraw (0, 8, 108, 40) with a
waveform of new noise, and tick with 32 bytes. In 10,000 ticks nothing was sent of rows 4 to 6, which
hold the bottom of the scope and the word. The word arrives on the 15th tick if the second area stays
still, or nothing is marked. At 16 bytes, a move on every 30th tick is enough to keep it from arriving.

### For the owner to decide
Each was tried, and is as the tickets, README.md or NOTES.md describe it.
- **A light with a rest can miss a long warning,** since going dark starts a rest too. With a rest of
  100 and an otherwise idle wire, light it at t 0, and again from t 110 to 189. The display shows it lit
  from 0 to 100, and dark for all of the second warning.
- **An urgent light with no rest can miss every blink.** Mark it first, and then a busy readout, and
  keep an ordinary row busy. Light it just when t % 4 is 3. It never showed in 4,000 ticks of 64
  bytes, since those are the ticks on which ordinary changes go first.
- **Moving one area ends the others' rests.** Beside the playhead above, a busy readout with a rest of
  3 is sent on every tick.
- **One byte too few defeats a rest.** If all of that readout changes on every tick, beside a busy
  row, and its rest is 10, it's in 91 of 1,000 ticks of 27 bytes. It's in 750 of 1,000 ticks of 26.
- **A negative allowance or width panics,** in the caller. So a program that subtracts the wire's other
  traffic from its budget has to stop at 0 itself.

### Tried, with nothing found
All but the demo and the benchmark ran from a separate project that imports the package.
- 600,000 random ticks of an optimized build, against a new referee: the allowance, the cheapest
  windows, whole areas, rests, who leads, and that no area is held back when it would fit. They had
  new, repeated and refused lists, resends, and the least and greatest rests, costs and allowances.
- 40,000 random drawing calls against a model that works a pixel at a time, with every ink, extreme
  positions and numbers, and control and non-ASCII characters.
- The ticket's seven cases, the end of a rest of 10,000, malformed streams, README.md's examples, the
  benchmark, and the demo with edge and bad arguments.
- The largest panel, with eight areas and a resend before each tick, which took under 2 ms a tick.
