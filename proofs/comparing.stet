// Why comparing short rows marks just the bytes that differ.

part of changes

// A word has a bit for each byte that differs, from `at` on.
spec fn has_differences(word: u64, wanted: [u8], sent: [u8], at: Int) -> Bool {
  require wanted.size == sent.size, at >= 0

  every k in 0..64 {
    has_bit(word, k) == (at + k < sent.size and wanted[at + k] != sent[at + k])
  }
}

// This is the word that belongs at an index.
spec fn is_marked(layout: Grid, index: Int, word: u64, wanted: [u8], sent: [u8]) -> Bool {
  opaque

  every place in index * 64..index * 64 + 64 {
    has_bit(word, place - index * 64) == layout.differs(place, wanted, sent)
  }
}

// A word is still to be compared, when the loops have got to this column and row.
spec fn is_pending(layout: Grid, index: Int, column: Int, row: Int) -> Bool {
  place = index * 64
  layout.is_shown(place)
    and (layout.column(place) > column
      or layout.column(place) == column and layout.row(place) >= row)
}

proof fn spare_word_is_marked(layout: Grid, index: Int, wanted: [u8], sent: [u8]) {
  require layout.fits_panel(), layout.is_tidy(), 0 <= index < layout.changed.size
  claim layout.is_shown(index * 64) or is_marked(layout, index, layout.changed[index], wanted, sent)
}

proof fn short_word_is_marked(
  layout: Grid,
  row: Int,
  column: Int,
  word: u64,
  in_row: u64,
  wanted: [u8],
  sent: [u8],
) {
  require layout.fits_panel(), wanted.size == sent.size
  require 0 <= row < layout.panel.rows, 0 <= column < layout.panel.width, column % 64 == 0
  require has_differences(word, wanted, sent, row * layout.panel.width + column)
  require in_row == u64.max_value() >> max(column + 64 - layout.panel.width, 0)
  claim is_marked(layout, (layout.row_start(row) + column) / 64, word & in_row, wanted, sent)
}

proof fn all_words_are_marked(layout: Grid, words: [u64], wanted: [u8], sent: [u8]) {
  require every index in 0..words.size { is_marked(layout, index, words[index], wanted, sent) }

  spec marked = Grid { ..layout, changed: words }
  claim marked.marks(wanted, sent) and marked.is_tidy()
}
