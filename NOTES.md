# Notes

## Open questions about the spec
- **Can a window cover several rows?** The spec only speaks of resending bytes "within a row", so
  here a window lies in one row, and "cheapest" means the cheapest set of such windows.
- **What does a window cost?** The spec gives no number and no command format. Here a window has a
  three-byte header, and the caller can set a higher cost, which counts against the allowance too.
- **What if the allowance can't pay for one window of one byte?** Then two of the spec's rules clash.
  The allowance wins: that tick sends nothing, and the changes wait for a larger one. A window isn't
  split over two ticks, since another device may use the wire between them.
- **Is a blink that's never seen "starved"?** Here it isn't, since only a byte that differs at its
  turn is sent. But while the wire is behind, a steady blink can fall in step with the turns, and
  stay hidden for good. On a busy screen of 128 by 64 pixels at 32 bytes a tick, that happens to a
  light that's on for 9 ticks and off for 9. The alternative is to remember each missed change and
  send it late, which takes more of the wire and shows something that's out of date.

## Rules that must always hold
1. No tick takes more of the wire than its allowance.
2. Once drawing stops, the display ends up matching the buffer exactly, and the wire goes quiet.
3. A busy meter never starves another change: one that lasts is sent within a known number of ticks.
4. The wire isn't wasted. Unchanged bytes are resent only when that's no dearer than another window,
   and no other windows would send the same changes for less.
5. Drawing changes just the pixels that it should, even when a shape hangs off the screen.
6. Drawing and ticking never allocate memory or panic, so they can't stall or stop the sound.

## Other rules
- A panel's height is a multiple of eight pixels.
- A window that the allowance cuts short is sent as far as it goes, though the rest then needs a
  window of its own. An allowance that isn't used doesn't carry over.
- A byte is sent as it is when its turn comes, so a change that's undone before then is never seen.
  While the wire is behind, the display can show parts of different frames.
- Positions, lengths and a window's cost have to fit in 32 bits with a sign.
- Text is one line. Any character that isn't printable ASCII, even a newline, is drawn as a box.
- A meter rounds down, shows nothing at or below 0, and stays full above its full scale.
- A waveform's top is 32767 and its bottom is -32768. With no samples, nothing is drawn. With fewer
  samples than columns, each is moved to its nearest column, or shown in both if two are as near.
- The simulated display starts with junk on it. It refuses a malformed stream whole.
