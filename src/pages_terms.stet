// The terms in which src/pages.stet makes its claims. None of this runs.
part of pages

// How many characters of the text these pieces stand for.
spec fn length_of(pieces: [Piece]) -> Int { pieces.sum(piece => layout.characters_of(piece).size) }

// Whether this is the piece for the text at `start`: the word that was found there, with its
// reading, or else one character that's in no such word.
spec fn stands_for(piece: Piece, start: Int, characters: [Str], unfamiliar: [Appearance]) -> Bool {
  is_plain = every found in unfamiliar { not (found.start <= start < found.end) }
  match piece {
    :word(word) => any found in unfamiliar {
      found.start == start
        and found.end == start + word.characters.size
        and found.reading == word.reading
        and found.every_time == word.every_time
        and every at, character in word.characters { characters.get(start + at) == character }
    }
    :character(text) => is_plain and text != "\n" and characters.get(start) == text
    :paragraph_end => is_plain and characters.get(start) == "\n"
  }
}

spec fn is_cut_up_to(
  end: Int,
  pieces: [Piece],
  characters: [Str],
  unfamiliar: [Appearance],
) -> Bool {
  length_of(pieces) == end and every at, piece in pieces {
    stands_for(piece, length_of(pieces[..at]), characters, unfamiliar)
  }
}

spec fn is_cut(pieces: [Piece], characters: [Str], unfamiliar: [Appearance]) -> Bool {
  is_cut_up_to(characters.size, pieces, characters, unfamiliar)
}

// What a reader meets on the way down a column: text without an aid, a byte at a time since runs
// join it up, or a word with its aid.
spec type Mark = plain(u8) | aided(text: List<u8>, aid: Text, row: Int, cells: Int)

spec fn marks_of(text: [u8], aid: Text?, row: Int, cells: Int) -> [Mark] {
  if aid is some(reading) {
    [:aided(text, reading, row, cells)]
  } else {
    text.map(byte => Mark.plain(byte))
  }
}

spec fn printed(runs: [Run]) -> [Mark] {
  run = runs.last() else return []
  printed(runs[..runs.size - 1]) + marks_of(run.text.bytes, run.aid, run.row, run.cells)
}

spec fn intended(piece: Piece, spot: Spot) -> [Mark] {
  aid: Text? = if spot.has_aid and piece is :word(word) { word.reading } else { none }
  marks_of(layout.characters_of(piece).join(""), aid, spot.row, spot.cells)
}

// What the first `count` spots put in a column.
spec fn placed_in(column: Int, count: Int, pieces: [Piece], spots: [Spot]) -> [Mark] {
  if count <= 0 or count > pieces.size or count > spots.size { return [] }
  (piece, spot) = (pieces[count - 1], spots[count - 1])
  placed_in(column, count - 1, pieces, spots)
    + if spot.column == column { intended(piece, spot) } else { [] }
}

// How far down a column the first `count` spots reach.
spec fn depth_in(column: Int, count: Int, spots: [Spot]) -> Int {
  if count <= 0 or count > spots.size { return 0 }
  spot = spots[count - 1]
  if spot.column == column { spot.row + spot.cells } else { depth_in(column, count - 1, spots) }
}

spec fn depth_of(runs: [Run]) -> Int {
  if runs.last() is some(run) { run.row + run.cells } else { 0 }
}

// Whether the first run is at the top, and each other starts where the one above it ends.
spec fn is_stacked(runs: [Run]) -> Bool {
  every at in 0..runs.size { runs[at].row == depth_of(runs[..at]) }
}

// Whether a column has just what the first `count` spots put in the one with this number.
spec fn is_as_placed(
  column: Column,
  number: Int,
  count: Int,
  pieces: [Piece],
  spots: [Spot],
) -> Bool {
  printed(column.runs) == placed_in(number, count, pieces, spots)
    and is_stacked(column.runs)
    and depth_of(column.runs) == depth_in(number, count, spots)
}

spec fn column_count(spots: [Spot]) -> Int {
  if spots.last() is some(last) { last.column + 1 } else { 0 }
}

// Whether the pages have each piece, and its aid if it has one, in the column that its spot names,
// and have nothing else.
spec fn shows(pages: [Page], pieces: [Piece], spots: [Spot], format: Format) -> Bool {
  width = format.columns_per_page
  pages.size == column_count(spots).ceil_div(width) and every at, page in pages {
    page.number == format.first_page + at
      and page.spread == page.number / 2
      and page.columns.size == min(width, column_count(spots) - at * width)
      and every across, column in page.columns {
        is_as_placed(column, at * width + across, spots.size, pieces, spots)
          and page.spread == layout.spread_at(at * width + across, format)
      }
  }
}

spec fn has_aid_for(word: Word, runs: [Run]) -> Bool {
  any run in runs {
    run.text == word.characters.join("") and run.aid == word.reading
  }
}

// Whether the column with this number, or an earlier one on its spread, has the word with its aid.
spec fn is_aided_by(number: Int, word: Word, pages: [Page], format: Format) -> Bool {
  width = format.columns_per_page
  pages.get(number / width) is some(own) and any earlier in 0..number + 1 {
    pages.get(earlier / width) is some(page)
      and page.spread == own.spread
      and page.columns.get(earlier % width) is some(column)
      and has_aid_for(word, column.runs)
  }
}
