# Notes

## Open questions about the spec
None.

## Rules that must always hold
1. No tick takes more of the wire than its allowance, whatever is marked.
2. Once drawing stops, the display ends up matching the buffer exactly, and the wire goes quiet.
3. A busy meter or urgent area never starves another change, or a part of itself. One that lasts is
   sent within a stated wait, which allows for rests, however the list of areas changes.
4. The wire isn't wasted. Unchanged bytes are resent only when that's no dearer than another window,
   and no other windows would send just the same changes for less.
5. Drawing changes just the pixels that it should, even when a shape hangs off the screen.
6. Drawing, marking and ticking never allocate memory or panic, so they can't stall or stop the sound.
7. A tick that could pay for an urgent area's changes never leaves them half sent.
8. No tick sends a change of an area that's resting, however the other areas change.

## Other rules
These are the ones that neither SPEC.md nor README.md gives.

### Sending
- A byte is sent as it is when its turn comes. So the display can show parts of different frames, and
  a blink that's undone before its turn is never sent, which doesn't count as starving.
- A window that the allowance cuts short is sent as far as it goes, though what's left then needs a
  window of its own. An allowance that isn't used doesn't carry over.
- A gap that's resent takes along any change in it, unless that change's area is resting or waiting to
  go whole. It may have a resting area's unchanged bytes, which doesn't affect that area's rest.
- The simulated display starts with junk on it. It refuses a malformed stream whole.

### Urgent areas
- An area that covers no byte counts toward the limit of eight, and has no other effect.
- An area that's resting or has no changes isn't waiting, and is passed over. The turns start again
  from the first area when a tick leaves none waiting.
- If ordinary changes or the sweep go first, a tick only uses up an area's turn by sending all of it.
- An area that goes in pieces carries on in reading order from its last piece. When it follows
  another, it takes what's left before the areas after it do.
- A byte that was only owed, or a change that went along in a gap, can start a rest like any other.
  An area whose last pieces are undone before they're sent doesn't rest.

### Changing the list
- An area takes over its turn and its pieces from an old one that it overlaps, or else from the one
  that had its place in the order, even if the list was emptied in between.
- The count of three ticks, after which ordinary changes go first, carries on in a new list. A tick on
  which the sweep goes first doesn't add to it.
- A sweep starts at the ordinary changes' cursor, goes in reading order, and stops at each change that's
  waiting, urgent or not. After four ticks there, that change goes first on a tick with no area
  waiting, and after seven it does on any tick. A tick with no areas starts from the sweep.

### Drawing
- Positions, lengths and a window's cost have to fit in 32 bits with a sign.
- Text is one line. Any character that isn't printable ASCII, even a newline, is drawn as a box.
- A meter rounds down, shows nothing at or below 0, and stays full above its full scale.
- A waveform's top is 32767 and its bottom is -32768. With no samples, nothing is drawn. With fewer
  samples than columns, each is moved to its nearest column, or shown in both if two are as near.
