# Notes

## Open questions about the spec
None.

## Rules that must always hold
1. No tick takes more of the wire than its allowance, whatever is marked.
2. Once drawing stops, the display ends up matching the buffer exactly, and the wire goes quiet.
3. A busy meter or urgent area never starves another change, or a part of itself. One that lasts is
   sent within a stated wait, which allows for rests, however the list of areas changes.
4. The wire isn't wasted. Unchanged bytes are resent only when that's no dearer than another window,
   and no other windows would send just the same changes for less.
5. Drawing changes just the pixels that it should, even when a shape hangs off the screen.
6. Drawing, marking and ticking never allocate memory or panic, so they can't stall or stop the sound.
7. A tick that could pay for an urgent area's changes never leaves them half sent.
8. No tick sends a change of an area that's resting, however the other areas change.

## Other rules
- A window lies in one row. Its header is three bytes, and the caller may raise its cost.
- An allowance that can't pay for a window of one byte sends nothing.
- A blink that's undone before its turn isn't starved, and is never sent late. A light that matters
  should be marked urgent.
- A panel's height is a multiple of eight pixels.
- A window that the allowance cuts short is sent as far as it goes, though the rest then needs a
  window of its own. An allowance that isn't used doesn't carry over.
- A byte is sent as it is when its turn comes. While the wire is behind, the display can show parts
  of different frames.
- An area that covers no byte counts toward the limit of eight, and has no other effect. Two lists are
  the same if their other areas cover the same bytes, in the same order, with the same rests.
- A rest is 0 to 10,000 ticks, and every tick counts. It starts after a tick that sends some of an
  area's changes and leaves none waiting, even if they were only owed, or went along in a gap. An area
  whose last pieces are undone before they're sent doesn't rest.
- The areas' turns start again from the first one when a tick leaves no area waiting. An area that's
  resting or has no changes is passed over, and doesn't count as waiting. A tick on which ordinary
  changes go first only uses up an area's turn if it sends all of that area too.
- A new list restarts neither the turns, nor an area's pieces, nor the count of three ticks. An area
  takes over from an old one that it overlaps, or else from the one that had its place in the order,
  even if the list was emptied in between.
- Replacing a list that had areas starts a sweep at the ordinary changes' cursor. It goes round the
  display in reading order and stops at each change that's waiting, urgent or not. After four ticks
  there, that change goes first on a tick with no area waiting, and after seven it does on any tick.
  Such a tick doesn't add to the count of three, and only uses up an area's turn if it sends all of
  that area. A tick with no areas starts from the sweep.
- The sweep ends a lap after it was last started or renewed by such a list, or when a tick leaves
  nothing waiting.
- An area that goes in pieces carries on in reading order from its last piece. When it follows
  another, it takes what's left before the areas after it do.
- A change in a gap that's resent goes early, unless its area is resting or waiting to go whole. A
  resting area's unchanged bytes may be resent in a gap, which doesn't affect its rest.
- Positions, lengths and a window's cost have to fit in 32 bits with a sign.
- Text is one line. Any character that isn't printable ASCII, even a newline, is drawn as a box.
- A meter rounds down, shows nothing at or below 0, and stays full above its full scale.
- A waveform's top is 32767 and its bottom is -32768. With no samples, nothing is drawn. With fewer
  samples than columns, each is moved to its nearest column, or shown in both if two are as near.
- The simulated display starts with junk on it. It refuses a malformed stream whole.
