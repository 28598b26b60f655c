// Makes an edition's pages from its sources. They're made afresh each time, so no edit can leave an
// aid where an older layout put it.
import json { Json }
import ./japanese
import ./layout { Format, Piece, Punctuation, Spot, Word }
import ./words { Appearance, Entry, Glossary, Settlement }

pub const max_pages = 10_000

// All that an edition's pages depend on.
pub data Sources {
  text: Text,
  glossary: List<Entry>,
  settlements: List<Settlement>,
  learned: Set<Text>,
  format: Format,
  punctuation: Punctuation,
}

// One word with its aid, or else a stretch of text that has none. It starts `row` cells from the
// top of its column. A paragraph's newline stays in `text`, and takes no cell.
pub data Run is Json { text: Text, aid: Text?, row: Int, cells: Int }

pub data Column is Json { runs: List<Run> }

// The columns are in reading order, from right to left.
pub data Page is Json { number: Int, spread: Int, columns: List<Column> }

pub type Refusal = open_questions(Int) | too_long(paragraph: Int) | too_many_pages

pub fn without_aids(pages: [Page]) -> Text {
  var text = ""
  for page in pages {
    for column in page.columns {
      for run in column.runs { text.add(run.text) }
    }
  }

  text
}

pub fn typeset(sources: Sources) -> List<Page> {
  claim if succeeds { without_aids(result) == sources.text }

  // So all that's proved of the pieces and their spots is true of the pages.
  claim if succeeds {
    all = pieces_of(sources)
    shows(result, all, layout.place(all, sources.format, sources.punctuation), sources.format)
  }

  // Wherever a reader meets an unfamiliar word, that spread has it with its aid, no later on.
  claim if succeeds {
    all = pieces_of(sources)
    placed = layout.place(all, sources.format, sources.punctuation)
    every at, piece in all {
      if piece is :word(word) { is_aided_by(placed[at].column, word, result, sources.format) }
    }
  }

  pieces = pieces_of(sources)
  spots = layout.place(pieces, sources.format, sources.punctuation) catch e {
    fail Refusal.too_long(paragraph: 1 + pieces[..e.piece].count(piece => piece is :paragraph_end))
  }

  pages = paginate(gather(pieces, spots), sources.format)
  prove every at, piece in pieces {
    if piece is :word(word) { is_aided_by(spots[at].column, word, pages, sources.format) }
  } by {
    prove every first in 0..at + 1 {
      if pieces[first] is :word(word)
          and pieces[first] == piece
          and spots[first].has_aid
          and layout.spread_at(spots[first].column, sources.format)
            == layout.spread_at(spots[at].column, sources.format) {
        is_aided_by(spots[at].column, word, pages, sources.format)
      }
    } by {
      aid_is_printed(first, at, pages, pieces, spots, sources.format)
    }
  }

  if without_aids(pages) != sources.text { panic("the pages don't hold the text") }
  pages
}

fn pieces_of(sources: Sources) -> List<Piece> {
  // A kanji that the reader hasn't learned is never set as plain text, which could have no aid.
  claim if succeeds {
    every piece in result {
      if piece is :character(text) { not words.is_unlearned(text, sources.learned) }
    }
  }

  claim if succeeds {
    characters = japanese.characters(sources.text)
    unfamiliar = words.find_unfamiliar(
      characters,
      Glossary(sources.glossary),
      sources.settlements,
      sources.learned,
    )
    is_cut(result, characters, unfamiliar)
  }

  all = japanese.characters(sources.text)
  glossary = Glossary(sources.glossary)
  cut_into_pieces(all, words.find_unfamiliar(all, glossary, sources.settlements, sources.learned))
}

// How many characters of the text these pieces stand for.
spec fn length_of(pieces: [Piece]) -> Int { pieces.sum(piece => layout.characters_of(piece).size) }

// Whether this is the piece for the text at `start`: the word that was found there, with its
// reading, or else one character that's in no such word.
spec fn stands_for(piece: Piece, start: Int, characters: [Str], unfamiliar: [Appearance]) -> Bool {
  is_plain = every found in unfamiliar { not (found.start <= start < found.end) }
  match piece {
    :word(word) => any found in unfamiliar {
      found.start == start
        and found.end == start + word.characters.size
        and found.reading == word.reading
        and every at, character in word.characters { characters.get(start + at) == character }
    }
    :character(text) => is_plain and text != "\n" and characters.get(start) == text
    :paragraph_end => is_plain and characters.get(start) == "\n"
  }
}

spec fn is_cut_up_to(
  end: Int,
  pieces: [Piece],
  characters: [Str],
  unfamiliar: [Appearance],
) -> Bool {
  length_of(pieces) == end and every at, piece in pieces {
    stands_for(piece, length_of(pieces[..at]), characters, unfamiliar)
  }
}

spec fn is_cut(pieces: [Piece], characters: [Str], unfamiliar: [Appearance]) -> Bool {
  is_cut_up_to(characters.size, pieces, characters, unfamiliar)
}

fn cut_into_pieces(characters: [Str], unfamiliar: [Appearance]) -> List<Piece> {
  proved require words.are_in_order(unfamiliar, characters.size)
  claim fails == unfamiliar.any(each => each.reading is none)
  claim if succeeds { is_cut(result, characters, unfamiliar) }

  var pieces = List<Piece>(), done: Size = 0
  for index, Appearance { start, end, reading: found, .. } in unfamiliar {
    invariant done == if index == 0 { 0 } else { unfamiliar[index - 1].end }
    invariant is_cut_up_to(done, pieces, characters, unfamiliar)

    reading = found else fail Refusal.open_questions(unfamiliar.count(each => each.reading is none))
    for at in done..start {
      invariant is_cut_up_to(at, pieces, characters, unfamiliar)

      pieces.push(plain_piece(characters[at]))
    }

    pieces.push(:word(Word { characters: characters[start..end].map(each => Text(each)), reading }))
    done = end
  }

  for at in done..characters.size {
    invariant is_cut_up_to(at, pieces, characters, unfamiliar)

    pieces.push(plain_piece(characters[at]))
  }

  pieces
}

fn plain_piece(character: Str) -> Piece {
  if character == "\n" { :paragraph_end } else { :character(character) }
}

// What a reader meets on the way down a column: text without an aid, a byte at a time since runs
// join it up, or a word with its aid.
spec type Mark = plain(u8) | aided(text: List<u8>, aid: Text, row: Int, cells: Int)

spec fn marks_of(text: [u8], aid: Text?, row: Int, cells: Int) -> [Mark] {
  if aid is some(reading) {
    [:aided(text, reading, row, cells)]
  } else {
    text.map(byte => Mark.plain(byte))
  }
}

spec fn printed(runs: [Run]) -> [Mark] {
  run = runs.last() else return []
  printed(runs[..runs.size - 1]) + marks_of(run.text.bytes, run.aid, run.row, run.cells)
}

spec fn intended(piece: Piece, spot: Spot) -> [Mark] {
  aid: Text? = if spot.has_aid and piece is :word(word) { word.reading } else { none }
  marks_of(layout.characters_of(piece).join(""), aid, spot.row, spot.cells)
}

// What the first `count` spots put in a column.
spec fn placed_in(column: Int, count: Int, pieces: [Piece], spots: [Spot]) -> [Mark] {
  if count <= 0 or count > pieces.size or count > spots.size { return [] }
  (piece, spot) = (pieces[count - 1], spots[count - 1])
  placed_in(column, count - 1, pieces, spots)
    + if spot.column == column { intended(piece, spot) } else { [] }
}

// How far down a column the first `count` spots reach.
spec fn depth_in(column: Int, count: Int, spots: [Spot]) -> Int {
  if count <= 0 or count > spots.size { return 0 }
  spot = spots[count - 1]
  if spot.column == column { spot.row + spot.cells } else { depth_in(column, count - 1, spots) }
}

spec fn depth_of(runs: [Run]) -> Int {
  if runs.last() is some(run) { run.row + run.cells } else { 0 }
}

// Whether the first run is at the top, and each other starts where the one above it ends.
spec fn is_stacked(runs: [Run]) -> Bool {
  every at in 0..runs.size { runs[at].row == depth_of(runs[..at]) }
}

// Whether a column has just what the first `count` spots put in the one with this number.
spec fn holds(column: Column, number: Int, count: Int, pieces: [Piece], spots: [Spot]) -> Bool {
  printed(column.runs) == placed_in(number, count, pieces, spots)
    and is_stacked(column.runs)
    and depth_of(column.runs) == depth_in(number, count, spots)
}

spec fn column_count(spots: [Spot]) -> Int {
  if spots.last() is some(last) { last.column + 1 } else { 0 }
}

// Whether the pages have each piece, and its aid if it has one, in the column that its spot names,
// and have nothing else.
spec fn shows(pages: [Page], pieces: [Piece], spots: [Spot], format: Format) -> Bool {
  width = format.columns_per_page
  pages.size == column_count(spots).ceil_div(width) and every at, page in pages {
    page.number == format.first_page + at
      and page.spread == page.number / 2
      and page.columns.size == min(width, column_count(spots) - at * width)
      and every across, column in page.columns {
        holds(column, at * width + across, spots.size, pieces, spots)
          and page.spread == layout.spread_at(at * width + across, format)
      }
  }
}

spec fn has_aid_for(word: Word, runs: [Run]) -> Bool {
  any run in runs {
    run.text == word.characters.join("") and run.aid == word.reading
  }
}

// Whether the column with this number, or an earlier one on its spread, has the word with its aid.
spec fn is_aided_by(number: Int, word: Word, pages: [Page], format: Format) -> Bool {
  width = format.columns_per_page
  pages.get(number / width) is some(own) and any earlier in 0..number + 1 {
    pages.get(earlier / width) is some(page)
      and page.spread == own.spread
      and page.columns.get(earlier % width) is some(column)
      and has_aid_for(word, column.runs)
  }
}

proof fn aid_is_printed(
  first: Int,
  at: Int,
  pages: [Page],
  pieces: [Piece],
  spots: [Spot],
  format: Format,
) {
  require 0 <= first <= at < pieces.size and pieces.size == spots.size
  require layout.are_stacked(spots) and shows(pages, pieces, spots, format)
  claim if pieces[first] is :word(word)
      and spots[first].has_aid
      and layout.spread_at(spots[first].column, format)
        == layout.spread_at(spots[at].column, format) {
    is_aided_by(spots[at].column, word, pages, format)
  }

  columns_rise(first, at, spots)
  (spot, width) = (spots[first], format.columns_per_page)
  if pieces[first] is :word(word) and spot.has_aid {
    page = pages[spot.column / width]
    column = page.columns[spot.column % width]
    aid_is_placed(first, spots.size, word, pieces, spots)
    mark_is_a_run(word, spot, column.runs)
  }
}

proof fn columns_rise(from: Int, to: Int, spots: [Spot]) {
  require 0 <= from <= to < spots.size and layout.are_stacked(spots)
  decreases to
  claim spots[from].column <= spots[to].column

  if from < to { columns_rise(from, to - 1, spots) }
}

spec fn mark_for(word: Word, spot: Spot) -> Mark {
  :aided(word.characters.join(""), word.reading, spot.row, spot.cells)
}

proof fn aid_is_placed(at: Int, count: Int, word: Word, pieces: [Piece], spots: [Spot]) {
  require 0 <= at < count <= pieces.size and pieces.size == spots.size
  require pieces[at] == :word(word) and spots[at].has_aid
  decreases count
  claim placed_in(spots[at].column, count, pieces, spots).has(mark_for(word, spots[at]))

  if at < count - 1 { aid_is_placed(at, count - 1, word, pieces, spots) }
}

proof fn mark_is_a_run(word: Word, spot: Spot, runs: [Run]) {
  decreases runs.size
  claim if printed(runs).has(mark_for(word, spot)) { has_aid_for(word, runs) }

  if not runs.is_empty() { mark_is_a_run(word, spot, runs[..runs.size - 1]) }
}

fn gather(pieces: [Piece], spots: [Spot]) -> List<Column> {
  proved require pieces.size == spots.size and layout.are_stacked(spots)
  claim result.size == column_count(spots)
  claim every number, column in result { holds(column, number, spots.size, pieces, spots) }

  var columns = List<Column>()
  for at, spot in spots {
    invariant every number, column in columns { holds(column, number, at, pieces, spots) }

    proof nothing_beyond(columns.size, at, pieces, spots)
    if spot.column == columns.size { columns.push(Column { runs: [] }) }
    columns[spot.column].add(pieces[at], spot)
  }

  columns
}

proof fn nothing_beyond(column: Int, count: Int, pieces: [Piece], spots: [Spot]) {
  require 0 <= count <= spots.size
    and layout.are_stacked(spots)
    and column >= column_count(spots[..count])
  decreases count
  claim placed_in(column, count, pieces, spots) == [] and depth_in(column, count, spots) == 0

  if count > 0 { nothing_beyond(column, count - 1, pieces, spots) }
}

fn paginate(take columns: List<Column>, format: Format) -> List<Page> {
  spec width = format.columns_per_page
  claim fails == ((old columns).size > max_pages * width)
  claim if succeeds {
    result.size == (old columns).size.ceil_div(width) and every at, page in result {
      page.number == format.first_page + at
        and page.spread == page.number / 2
        and page.columns == (old columns)[at * width..min(at * width + width, (old columns).size)]
    }
  }

  count = columns.size.ceil_div(format.columns_per_page)
  if count > max_pages { fail Refusal.too_many_pages }

  var pages = List<Page>()
  for at in 0..count {
    invariant every k in at * width..columns.size { columns[k] == (old columns)[k] }

    start = at * format.columns_per_page
    number = format.page_of(start)
    var page = Page { number, spread: layout.spread_of(number), columns: [] }
    for index in start..min(start + format.columns_per_page, columns.size) {
      invariant page.columns == (old columns)[start..index]

      page.columns.push(replace(edit columns[index], Column { runs: [] }))
    }

    pages.push(page)
  }

  pages
}

fn Column.add(edit self, piece: Piece, spot: Spot) {
  claim printed(@runs) == printed(old @runs) + intended(piece, spot)
  claim if is_stacked(old @runs) and spot.row == depth_of(old @runs) {
    is_stacked(@runs) and depth_of(@runs) == spot.row + spot.cells
  }

  text: Text = match piece {
    :character(character) => character
    :word(word) => word.characters.join("")
    :paragraph_end => "\n"
  }

  aid: Text? = if piece is :word(word) and spot.has_aid { word.reading } else { none }
  if aid is none and @runs.last() is some(Run { aid: none, .. }) {
    edit run = @runs[@runs.size - 1]
    run.text.add(text)
    run.cells += spot.cells
  } else {
    @runs.push(Run { text, aid, row: spot.row, cells: spot.cells })
  }
}
