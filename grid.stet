// A set of changes as proofs see it: a grid of places, some of which are marked. None of this runs.

part groups, proofs/groups

import ./panel { Panel }

// Whether a set of places has this one.
pub spec fn has_place(words: [u64], place: Int) -> Bool {
  0 <= place < words.size * 64 and has_bit(words[place / 64], place % 64)
}

// Whether it has none of the places from..to.
pub spec fn has_none(words: [u64], from: Int, to: Int) -> Bool {
  every place in from..to { not has_place(words, place) }
}

// Whether `found` is the first place that it has, from `from` on.
pub spec fn is_next(words: [u64], from: Int, found: Int) -> Bool {
  from <= found and has_place(words, found) and has_none(words, from, found)
}

pub spec data Grid { panel: Panel, row_shift: Int, changed: List<u64> }

pub spec fn Grid.size(self) -> Int { @changed.size * 64 }
pub spec fn Grid.is_changed(self, place: Int) -> Bool { has_place(@changed, place) }

// The places in a row.
pub spec fn Grid.row_size(self) -> Int {
  if @row_shift == 6 { 64 } else if @row_shift == 7 { 128 } else { 256 }
}

// These spell out each case, since dividing by a constant is far easier on the prover.
pub spec fn Grid.row(self, place: Int) -> Int {
  if @row_shift == 6 { place / 64 } else if @row_shift == 7 { place / 128 } else { place / 256 }
}

pub spec fn Grid.row_start(self, row: Int) -> Int {
  if @row_shift == 6 { row * 64 } else if @row_shift == 7 { row * 128 } else { row * 256 }
}

pub spec fn Grid.column(self, place: Int) -> Int { place - @row_start(@row(place)) }

// Whether the display has a byte for this place.
pub spec fn Grid.is_shown(self, place: Int) -> Bool {
  place >= 0 and @row(place) < @panel.rows and @column(place) < @panel.width
}

// The position of that byte in the display's memory.
pub spec fn Grid.position(self, place: Int) -> Int { @row(place) * @panel.width + @column(place) }

// There's a place for each of the panel's bytes, in whole vectors of eight words, and a byte can
// hold the row of any place.
pub spec fn Grid.fits_panel(self) -> Bool {
  6 <= @row_shift <= 8
    and @panel.width <= @row_size()
    and @changed.size % 8 == 0
    and @row_start(@panel.rows) <= @size() <= @row_start(256)
}

// No spare place is marked.
pub spec fn Grid.is_tidy(self) -> Bool {
  every place in 0..@size() {
    if @is_changed(place) { @is_shown(place) }
  }
}

// Just the bytes that differ are marked.
pub spec fn Grid.marks(self, wanted: [u8], sent: [u8]) -> Bool {
  every place in 0..@size() { @is_changed(place) == @differs(place, wanted, sent) }
}

pub spec fn Grid.differs(self, place: Int, wanted: [u8], sent: [u8]) -> Bool {
  at = @position(place)
  @is_shown(place) and 0 <= at < wanted.size and at < sent.size and wanted[at] != sent[at]
}

// The place of a byte.
pub spec fn Grid.place(self, at: Int) -> Int {
  opaque

  claim if @fits_panel() and 0 <= at < @panel.size() {
    @is_shown(result) and result < @size() and @position(result) == at
  }

  @row_start(at / @panel.width) + at % @panel.width
}

// Where a place is when the rows are laid end to end, with this much spare length after each.
pub spec fn Grid.on_track(self, place: Int, toll: Int) -> Int {
  opaque

  claim place != 0 or result == 0

  @row(place) * (@panel.width + toll) + @column(place)
}

pub spec fn Grid.track_length(self, toll: Int) -> Int {
  opaque

  @panel.rows * (@panel.width + toll)
}

pub proof fn position_is_inside(grid: Grid, place: Int) {
  require grid.fits_panel(), grid.is_shown(place)
  claim place < grid.size()
  claim 0 <= grid.position(place) < grid.panel.size()
}

pub proof fn positions_are_in_order(grid: Grid, a: Int, b: Int) {
  require grid.fits_panel(), grid.is_shown(a), grid.is_shown(b)
  claim (grid.position(a) < grid.position(b)) == (a < b)
}

pub proof fn track_is_in_order(grid: Grid, a: Int, b: Int, toll: Int) {
  require grid.is_shown(a), grid.is_shown(b), a <= b, toll >= 0

  spec distance = grid.on_track(b, toll) - grid.on_track(a, toll)
  claim if grid.row(a) == grid.row(b) { distance == b - a } else { distance > toll }
  claim 0 <= grid.on_track(a, toll) and grid.on_track(b, toll) + toll < grid.track_length(toll)
}
