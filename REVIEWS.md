# Reviews
Nothing below is still open. The starving bug is fixed, an area keeps its rest when others move, and
README.md has the slower tick. The owner settled the other points as things stood.

## 2027-01-08, at 06f945c
One bug was found. Below, the panel is 128 by 64 pixels, a window costs 3, and the updater was first
settled by one large tick. A rectangle is (x, y, width, height), and t counts ticks from 0.

### Bug: while one urgent area keeps moving, a busy one starves others for good
**A warning light never comes on.** Fill the light, (120, 56, 8, 8), once. Then, for each t:
1. Call `mark_urgent` with a readout (0, 56, 24, 8), the light, and a playhead (t % 100, 0, 1, 8), in
   that order. Nothing need be drawn in the playhead.
2. Fill the readout with `:invert`.
3. Tick with 32 bytes.

The light should arrive. SPEC.md says that "a busy meter never starves other changes", and rule 3 of
NOTES.md that a busy urgent area "never starves another change, or a part of itself". Only the stated
wait is limited to a list that stays the same.

After 10,000 ticks, the light was still dark on the display. It arrives on the second tick if the
playhead stays still, and on the first if nothing is marked.

**An area starves a part of itself too, even if the list changes less often.** Draw "CLIP" at x 0,
y 48, once. For each t, mark (0, 8, 108, 48) and (t / 8 % 100, 0, 1, 8), redraw (0, 8, 108, 40) with a
waveform of new noise, and tick with 32 bytes. In 10,000 ticks nothing was sent of rows 4 to 6, which
hold the bottom of the scope and the word. The word arrives on the 15th tick if the second area stays
still, or nothing is marked. At 16 bytes, a move on every 30th tick is enough to keep it from arriving.

### For the owner to decide
Each was tried, and is as the tickets, README.md or NOTES.md describe it.
- **A light with a rest can miss a long warning,** since going dark starts a rest too. With a rest of
  100 and an otherwise idle wire, light it at t 0, and again from t 110 to 189. The display shows it lit
  from 0 to 100, and dark for all of the second warning.
- **An urgent light with no rest can miss every blink.** Mark it first, and then a busy readout, and
  keep an ordinary row busy. Light it just when t % 4 is 3. It never showed in 4,000 ticks of 64
  bytes, since those are the ticks on which ordinary changes go first.
- **Moving one area ends the others' rests.** Beside the playhead above, a busy readout with a rest of
  3 is sent on every tick.
- **One byte too few defeats a rest.** If all of that readout changes on every tick, beside a busy
  row, and its rest is 10, it's in 91 of 1,000 ticks of 27 bytes. It's in 750 of 1,000 ticks of 26.
- **A negative allowance or width panics,** in the caller. So a program that subtracts the wire's other
  traffic from its budget has to stop at 0 itself.

### Tried, with nothing found
All but the demo and the benchmark ran from a separate project that imports the package.
- 600,000 random ticks of an optimized build, against a new referee: the allowance, the cheapest
  windows, whole areas, rests, who leads, and that no area is held back when it would fit. They had
  new, repeated and refused lists, resends, and the least and greatest rests, costs and allowances.
- 40,000 random drawing calls against a model that works a pixel at a time, with every ink, extreme
  positions and numbers, and control and non-ASCII characters.
- The ticket's seven cases, the end of a rest of 10,000, malformed streams, README.md's examples, the
  benchmark, and the demo with edge and bad arguments.
- The largest panel, with eight areas and a resend before each tick, which took under 2 ms a tick.

## 2027-01-08, at de5315e
A second review of the same code, which looked where the first didn't. It found no separate bug. The
one above is still open, and it reaches further than that review says. The setting is as above.

### The same bug, with no area that moves
In each case a lasting change should arrive, by SPEC.md and rule 3 of NOTES.md, and none of it had
after 10,000 ticks. The readout and the light are those above. A fix should be tried on all four.
1. **A program that clears its list and marks the same areas again.** Fill the light once. For each t,
   call `mark_urgent([])` and then `mark_urgent([readout, light])`, invert the readout, and tick with
   32 bytes. Every tick has the same two areas, yet the light stays dark. Without the first call, it
   arrives on the second tick.
2. **The same habit with one area, at an ordinary frame rate.** When t % 8 is 0, call `mark_urgent([])`,
   mark (0, 8, 108, 48), clear the canvas, and draw "CLIP" at x 0, y 48 and a waveform of 256 new random
   samples in (0, 8, 108, 40). Tick with 32 bytes for each t. The word never shows. Without the first
   call, it arrives on the 20th tick.
3. **A change that's urgent on some ticks and ordinary on the others.** Fill the light once. Mark the
   readout and the light when t is odd, and just the readout when it's even. Give every byte of the
   readout and of row 0 the value 1 + t % 251, and tick with 27 bytes. The light stays dark, though it
   arrives on the second tick if it's always marked, and on the 24th if it never is.
4. **A list in which only a rest changes.** As in 1, but make one call for each t, which gives the
   readout a rest of 3 + t % 2 and the light none. The light stays dark.

### For the owner to decide
- **Eight busy areas can take two or three times what README.md says,** which is 3 to 8 µs a tick. Mark
  (16 * n, 0, 15, 64) for n from 0 to 7, and give every byte a new value before each tick. Allowances
  of 150 to 1,000 bytes took about 15 µs, where bench/main.stet's two alternating frames took 7.4 µs
  with the same areas. The slowest single tick that a search of layouts found took 24 µs, or 30 µs if
  a window costs 100. That matters to someone who budgets the sound's time by the table.
- **Resending now and then, in case a stream was lost, cuts a long rest short,** as documented. A busy
  readout with a rest of 100 is in 10 of 1,000 ticks of 32 bytes, but in 100 of them if `resend_all` is
  called on every tenth.

### Tried, with nothing found
- The ticket's second rule, against the package as it was before rests (227b503). With every rest 0, a
  million random ticks gave the same streams, and the waits that were sampled agreed. The benchmark's
  ticks take the same time, to within a few percent or about 1 ns.
- Uneven allowances, with ticks too small to send anything among them, which the proved wait leaves
  out. In ten million ticks with a steady list, rests and resends, no byte went past the stated wait,
  counting just the ticks that could send.
- Ten million more with a list that keeps changing. No byte that stayed outside every area was starved.
- A release as a C library, with a driver and a display written in C. In 1.2 million ticks, with 4,500
  lost streams or resets that were each followed by `resend_all`, it always settled on the right
  picture, kept to its allowance, and allocated nothing after it was made.
- Copying an updater while it's in use, and ticking from two canvases in turn.
- Every glyph, by eye, and a waveform of 28.8 million samples in areas up to 2^31 - 1 pixels wide.
- A search for slow ticks on the largest panel, whose worst took 1.7 ms.
- A `--min` build, which gives the same answers, and `must not panic` in a file that draws all but a
  waveform. The demo builds for aarch64 and Wasm, but neither build was run.
