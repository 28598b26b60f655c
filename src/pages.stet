// Makes an edition's pages from its sources. They're made afresh each time, so no edit can leave an
// aid where an older layout put it.
import json { Json }
import ./japanese
import ./layout { Format, Piece, Punctuation, Spot, Word }
import ./words { Appearance, Entry, Glossary, Settlement }

pub const max_pages = 10_000

// All that an edition's pages depend on.
pub data Sources {
  text: Text,
  glossary: List<Entry>,
  settlements: List<Settlement>,
  learned: Set<Text>,
  format: Format,
  punctuation: Punctuation,
}

// One word with its aid, or else a stretch of text that has none. It starts `row` cells from the
// top of its column. A paragraph's newline stays in `text`, and takes no cell.
pub data Run is Json { text: Text, aid: Text?, row: Int, cells: Int }

pub data Column is Json { runs: List<Run> }

// The columns are in reading order, from right to left.
pub data Page is Json { number: Int, spread: Int, columns: List<Column> }

pub type Refusal = open_questions(Int) | too_long(paragraph: Int) | too_many_pages

pub fn without_aids(pages: [Page]) -> Text {
  var text = ""
  for page in pages {
    for column in page.columns {
      for run in column.runs { text.add(run.text) }
    }
  }

  text
}

pub fn typeset(sources: Sources) -> List<Page> {
  claim if succeeds { without_aids(result) == sources.text }

  characters = japanese.characters(sources.text)
  glossary = Glossary(sources.glossary)
  unfamiliar = words.find_unfamiliar(characters, glossary, sources.settlements, sources.learned)
  pieces = cut_into_pieces(characters, unfamiliar)
  spots = layout.place(pieces, sources.format, sources.punctuation) catch e {
    fail Refusal.too_long(paragraph: 1 + pieces[..e.piece].count(piece => piece is :paragraph_end))
  }

  pages = gather(pieces, spots, sources.format)
  if without_aids(pages) != sources.text { panic("the pages don't hold the text") }
  pages
}

fn cut_into_pieces(characters: [Str], unfamiliar: [Appearance]) -> List<Piece> {
  claim fails == unfamiliar.any(each => each.reading is none)

  var pieces = List<Piece>(), done: Size = 0
  for Appearance { start, end, reading: found, .. } in unfamiliar {
    reading = found else fail Refusal.open_questions(unfamiliar.count(each => each.reading is none))
    for character in characters[done..start] { pieces.push(plain_piece(character)) }
    pieces.push(:word(Word { characters: characters[start..end].map(each => Text(each)), reading }))
    done = end
  }

  for character in characters[done..] { pieces.push(plain_piece(character)) }
  pieces
}

fn plain_piece(character: Str) -> Piece {
  if character == "\n" { :paragraph_end } else { :character(character) }
}

fn gather(pieces: [Piece], spots: [Spot], format: Format) -> List<Page> {
  var pages = List<Page>(), column = Column { runs: [] }
  for at, spot in spots {
    column.add(pieces[at], spot)
    if spots.get(at + 1)?.column == spot.column { continue }

    number = format.page_of(spot.column)
    if pages.last()?.number != number {
      if pages.size == max_pages { fail Refusal.too_many_pages }
      pages.push(Page { number, spread: layout.spread_of(number), columns: [] })
    }

    pages[pages.size - 1].columns.push(replace(edit column, Column { runs: [] }))
  }

  pages
}

fn Column.add(edit self, piece: Piece, spot: Spot) {
  text: Text = match piece {
    :character(character) => character
    :word(word) => word.characters.join("")
    :paragraph_end => "\n"
  }

  aid: Text? = if piece is :word(word) and spot.has_aid { word.reading } else { none }
  if aid is none and @runs.last() is some(Run { aid: none, .. }) {
    edit run = @runs[@runs.size - 1]
    run.text.add(text)
    run.cells += spot.cells
  } else {
    @runs.push(Run { text, aid, row: spot.row, cells: spot.cells })
  }
}
