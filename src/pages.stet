// Makes an edition's pages from its sources. They're made afresh each time, so no edit can leave an
// aid where an older layout put it.
part pages_terms, pages_lemmas

import json { Json }
import ./glossaries { Entry, Glossary }
import ./holds { Hold }
import ./japanese
import ./layout { Format, Piece, Punctuation, Spot, Word }
import ./settlements { Settlement }
import ./unfamiliar { find_unfamiliar }
import ./vocabulary { Line, Vocabulary }
import ./words { Appearance }

pub const max_pages = 10_000

// All that an edition's pages depend on.
pub data Sources {
  text: Text,
  glossary: List<Entry>,
  settlements: List<Settlement>,
  holds: List<Hold>,
  grade: Int,
  learned: Set<Text>,
  house_lines: List<Line>,
  own_lines: List<Line>,
  format: Format,
  punctuation: Punctuation,
}

// One word with its aid, or else a stretch of text that has none. It starts `row` cells from the
// top of its column. A paragraph's newline stays in `text`, and takes no cell.
pub data Run is Json { text: Text, aid: Text?, row: Int, cells: Int }

pub data Column is Json { runs: List<Run> }

// The columns are in reading order, from right to left.
pub data Page is Json { number: Int, spread: Int, columns: List<Column> }

pub type Refusal = open_questions(Int) | too_long(paragraph: Int) | too_many_pages

pub fn without_aids(pages: [Page]) -> Text {
  var text = ""
  for page in pages {
    for column in page.columns {
      for run in column.runs { text.add(run.text) }
    }
  }

  text
}

pub fn typeset(sources: Sources) -> List<Page> {
  claim if succeeds { without_aids(result) == sources.text }

  // So all that's proved of the pieces and their spots is true of the pages.
  claim if succeeds {
    all = pieces_of(sources)
    shows(result, all, layout.place(all, sources.format, sources.punctuation), sources.format)
  }

  // Wherever a reader meets an unfamiliar word, that spread has it with its aid, no later on.
  claim if succeeds {
    all = pieces_of(sources)
    placed = layout.place(all, sources.format, sources.punctuation)
    every at, piece in all {
      if piece is :word(word) { is_aided_by(placed[at].column, word, result, sources.format) }
    }
  }

  pieces = pieces_of(sources)
  spots = layout.place(pieces, sources.format, sources.punctuation) catch e {
    fail Refusal.too_long(paragraph: 1 + pieces[..e.piece].count(piece => piece is :paragraph_end))
  }

  pages = paginate(gather(pieces, spots), sources.format)
  prove every at, piece in pieces {
    if piece is :word(word) { is_aided_by(spots[at].column, word, pages, sources.format) }
  } by {
    prove every first in 0..at + 1 {
      if pieces[first] is :word(word)
          and pieces[first] == piece
          and spots[first].has_aid
          and layout.spread_at(spots[first].column, sources.format)
            == layout.spread_at(spots[at].column, sources.format) {
        is_aided_by(spots[at].column, word, pages, sources.format)
      }
    } by {
      aid_is_printed(first, at, pages, pieces, spots, sources.format)
    }
  }

  if without_aids(pages) != sources.text { panic("the pages don't hold the text") }
  pages
}

// `characters` are those of the sources' text, and `glossary` is made from their entries.
pub fn Sources.unfamiliar_words(self, characters: [Str], glossary: Glossary) -> List<Appearance> {
  vocabulary = Vocabulary(@house_lines, @own_lines, @grade)
  find_unfamiliar(characters, glossary, @settlements, @holds, @learned, vocabulary)
}

fn pieces_of(sources: Sources) -> List<Piece> {
  spec characters = japanese.characters(sources.text)
  spec glossary = Glossary(sources.glossary)
  spec every_word =
    words.find_all(characters, glossary, sources.settlements, sources.holds, sources.learned)
  spec vocabulary = Vocabulary(sources.house_lines, sources.own_lines, sources.grade)

  // A kanji that the reader hasn't learned is never set as plain text, which could have no aid,
  // unless a known line has its word's spelling and reading.
  claim if succeeds {
    every at, piece in result {
      if piece is :character(text) and words.is_unlearned(text, sources.learned) {
        any word in every_word {
          word.start <= length_of(result[..at]) < word.end
            and vocabulary.is_known(characters[word.start..word.end], word.reading)
        }
      }
    }
  }

  // Nor is any part of a word whose reading is hard.
  claim if succeeds {
    every at, piece in result {
      every word in every_word {
        if word.start <= length_of(result[..at]) < word.end
            and vocabulary.is_hard(characters[word.start..word.end], word.reading) {
          piece is :word(_)
        }
      }
    }
  }

  claim if succeeds {
    is_cut(result, characters, sources.unfamiliar_words(characters, glossary))
  }

  all = japanese.characters(sources.text)
  cut_into_pieces(all, sources.unfamiliar_words(all, Glossary(sources.glossary)))
}

fn cut_into_pieces(characters: [Str], unfamiliar: [Appearance]) -> List<Piece> {
  proved require words.are_in_order(unfamiliar, characters.size)
  claim fails == unfamiliar.any(each => each.reading is none)
  claim if succeeds { is_cut(result, characters, unfamiliar) }

  var pieces = List<Piece>(), done: Size = 0
  for index, Appearance { start, end, reading: found, every_time, .. } in unfamiliar {
    invariant done == if index == 0 { 0 } else { unfamiliar[index - 1].end }
    invariant is_cut_up_to(done, pieces, characters, unfamiliar)

    reading = found else fail Refusal.open_questions(unfamiliar.count(each => each.reading is none))
    for at in done..start {
      invariant is_cut_up_to(at, pieces, characters, unfamiliar)

      pieces.push(plain_piece(characters[at]))
    }

    spelled = characters[start..end].map(each => Text(each))
    pieces.push(:word(Word { characters: spelled, reading, every_time }))
    done = end
  }

  for at in done..characters.size {
    invariant is_cut_up_to(at, pieces, characters, unfamiliar)

    pieces.push(plain_piece(characters[at]))
  }

  pieces
}

fn plain_piece(character: Str) -> Piece {
  if character == "\n" { :paragraph_end } else { :character(character) }
}

// Puts each piece in the column that its spot names.
fn gather(pieces: [Piece], spots: [Spot]) -> List<Column> {
  proved require pieces.size == spots.size and layout.are_stacked(spots)
  claim result.size == column_count(spots)
  claim every number, column in result { is_as_placed(column, number, spots.size, pieces, spots) }

  var columns = List<Column>()
  for at, spot in spots {
    invariant every number, column in columns { is_as_placed(column, number, at, pieces, spots) }

    proof nothing_beyond(columns.size, at, pieces, spots)
    if spot.column == columns.size { columns.push(Column { runs: [] }) }
    columns[spot.column].add(pieces[at], spot)
  }

  columns
}

fn paginate(take columns: List<Column>, format: Format) -> List<Page> {
  spec width = format.columns_per_page
  claim fails == ((old columns).size > max_pages * width)
  claim if succeeds {
    result.size == (old columns).size.ceil_div(width) and every at, page in result {
      page.number == format.first_page + at
        and page.spread == page.number / 2
        and page.columns == (old columns)[at * width..min(at * width + width, (old columns).size)]
    }
  }

  count = columns.size.ceil_div(format.columns_per_page)
  if count > max_pages { fail Refusal.too_many_pages }

  var pages = List<Page>()
  for at in 0..count {
    invariant every k in at * width..columns.size { columns[k] == (old columns)[k] }

    start = at * format.columns_per_page
    number = format.page_of(start)
    var page = Page { number, spread: layout.spread_of(number), columns: [] }
    for index in start..min(start + format.columns_per_page, columns.size) {
      invariant page.columns == (old columns)[start..index]

      page.columns.push(replace(edit columns[index], Column { runs: [] }))
    }

    pages.push(page)
  }

  pages
}

fn Column.add(edit self, piece: Piece, spot: Spot) {
  claim printed(@runs) == printed(old @runs) + intended(piece, spot)
  claim if is_stacked(old @runs) and spot.row == depth_of(old @runs) {
    is_stacked(@runs) and depth_of(@runs) == spot.row + spot.cells
  }

  text: Text = match piece {
    :character(character) => character
    :word(word) => word.characters.join("")
    :paragraph_end => "\n"
  }

  aid: Text? = if piece is :word(word) and spot.has_aid { word.reading } else { none }
  if aid is none and @runs.last() is some(Run { aid: none, .. }) {
    edit run = @runs[@runs.size - 1]
    run.text.add(text)
    run.cells += spot.cells
  } else {
    @runs.push(Run { text, aid, row: spot.row, cells: spot.cells })
  }
}
