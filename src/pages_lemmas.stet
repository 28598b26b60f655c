// Steps in the proofs of src/pages.stet.
part of pages

// A column is empty until a spot reaches it.
proof fn nothing_beyond(column: Int, count: Int, pieces: [Piece], spots: [Spot]) {
  require 0 <= count <= spots.size
    and layout.are_stacked(spots)
    and column >= column_count(spots[..count])
  decreases count
  claim placed_in(column, count, pieces, spots) == [] and depth_in(column, count, spots) == 0

  if count > 0 { nothing_beyond(column, count - 1, pieces, spots) }
}

// The aid that was placed for the piece `first` is on the pages, in time for the piece `at`.
proof fn aid_is_printed(
  first: Int,
  at: Int,
  pages: [Page],
  pieces: [Piece],
  spots: [Spot],
  format: Format,
) {
  require 0 <= first <= at < pieces.size and pieces.size == spots.size
  require layout.are_stacked(spots) and shows(pages, pieces, spots, format)
  claim if pieces[first] is :word(word)
      and spots[first].has_aid
      and layout.spread_at(spots[first].column, format)
        == layout.spread_at(spots[at].column, format) {
    is_aided_by(spots[at].column, word, pages, format)
  }

  columns_rise(first, at, spots)
  (spot, width) = (spots[first], format.columns_per_page)
  if pieces[first] is :word(word) and spot.has_aid {
    page = pages[spot.column / width]
    column = page.columns[spot.column % width]
    aid_is_placed(first, spots.size, word, pieces, spots)
    mark_is_a_run(word, spot, column.runs)
  }
}

proof fn columns_rise(from: Int, to: Int, spots: [Spot]) {
  require 0 <= from <= to < spots.size and layout.are_stacked(spots)
  decreases to
  claim spots[from].column <= spots[to].column

  if from < to { columns_rise(from, to - 1, spots) }
}

spec fn mark_for(word: Word, spot: Spot) -> Mark {
  :aided(word.characters.join(""), word.reading, spot.row, spot.cells)
}

proof fn aid_is_placed(at: Int, count: Int, word: Word, pieces: [Piece], spots: [Spot]) {
  require 0 <= at < count <= pieces.size and pieces.size == spots.size
  require pieces[at] == :word(word) and spots[at].has_aid
  decreases count
  claim placed_in(spots[at].column, count, pieces, spots).has(mark_for(word, spots[at]))

  if at < count - 1 { aid_is_placed(at, count - 1, word, pieces, spots) }
}

proof fn mark_is_a_run(word: Word, spot: Spot, runs: [Run]) {
  decreases runs.size
  claim if printed(runs).has(mark_for(word, spot)) { has_aid_for(word, runs) }

  if not runs.is_empty() { mark_is_a_run(word, spot, runs[..runs.size - 1]) }
}
