// Makes an edition's pages from its sources. They're made afresh each time, so no edit can leave an
// aid where an older layout put it.
import json { Json }
import ./japanese
import ./layout { Format, Piece, Punctuation, Spot, Word }
import ./words { Appearance, Entry, Glossary, Settlement }

pub const max_pages = 10_000

// All that an edition's pages depend on.
pub data Sources {
  text: Text,
  glossary: List<Entry>,
  settlements: List<Settlement>,
  learned: Set<Text>,
  format: Format,
  punctuation: Punctuation,
}

// One word with its aid, or else a stretch of text that has none. It starts `row` cells from the
// top of its column. A paragraph's newline stays in `text`, and takes no cell.
pub data Run is Json { text: Text, aid: Text?, row: Int, cells: Int }

pub data Column is Json { runs: List<Run> }

// The columns are in reading order, from right to left.
pub data Page is Json { number: Int, spread: Int, columns: List<Column> }

pub type Refusal = open_questions(Int) | too_long(paragraph: Int) | too_many_pages

pub fn without_aids(pages: [Page]) -> Text {
  var text = ""
  for page in pages {
    for column in page.columns {
      for run in column.runs { text.add(run.text) }
    }
  }

  text
}

pub fn typeset(sources: Sources) -> List<Page> {
  claim if succeeds { without_aids(result) == sources.text }

  pieces = pieces_of(sources)
  spots = layout.place(pieces, sources.format, sources.punctuation) catch e {
    fail Refusal.too_long(paragraph: 1 + pieces[..e.piece].count(piece => piece is :paragraph_end))
  }

  pages = gather(pieces, spots, sources.format)
  if without_aids(pages) != sources.text { panic("the pages don't hold the text") }
  pages
}

fn pieces_of(sources: Sources) -> List<Piece> {
  // A kanji that the reader hasn't learned is never set as plain text, which could have no aid.
  claim if succeeds {
    every piece in result {
      if piece is :character(text) { not words.is_unlearned(text, sources.learned) }
    }
  }

  claim if succeeds {
    characters = japanese.characters(sources.text)
    unfamiliar = words.find_unfamiliar(
      characters,
      Glossary(sources.glossary),
      sources.settlements,
      sources.learned,
    )
    is_cut(result, characters, unfamiliar)
  }

  all = japanese.characters(sources.text)
  glossary = Glossary(sources.glossary)
  cut_into_pieces(all, words.find_unfamiliar(all, glossary, sources.settlements, sources.learned))
}

// How many characters of the text these pieces stand for.
spec fn length_of(pieces: [Piece]) -> Int { pieces.sum(piece => layout.characters_of(piece).size) }

// Whether this is the piece for the text at `start`: the word that was found there, with its
// reading, or else one character that's in no such word.
spec fn stands_for(piece: Piece, start: Int, characters: [Str], unfamiliar: [Appearance]) -> Bool {
  is_plain = every found in unfamiliar { not (found.start <= start < found.end) }
  match piece {
    :word(word) => any found in unfamiliar {
      found.start == start
        and found.end == start + word.characters.size
        and found.reading == word.reading
        and every at, character in word.characters { characters.get(start + at) == character }
    }
    :character(text) => is_plain and text != "\n" and characters.get(start) == text
    :paragraph_end => is_plain and characters.get(start) == "\n"
  }
}

spec fn is_cut_up_to(
  end: Int,
  pieces: [Piece],
  characters: [Str],
  unfamiliar: [Appearance],
) -> Bool {
  length_of(pieces) == end and every at, piece in pieces {
    stands_for(piece, length_of(pieces[..at]), characters, unfamiliar)
  }
}

spec fn is_cut(pieces: [Piece], characters: [Str], unfamiliar: [Appearance]) -> Bool {
  is_cut_up_to(characters.size, pieces, characters, unfamiliar)
}

fn cut_into_pieces(characters: [Str], unfamiliar: [Appearance]) -> List<Piece> {
  proved require words.are_in_order(unfamiliar, characters.size)
  claim fails == unfamiliar.any(each => each.reading is none)
  claim if succeeds { is_cut(result, characters, unfamiliar) }

  var pieces = List<Piece>(), done: Size = 0
  for index, Appearance { start, end, reading: found, .. } in unfamiliar {
    invariant done == if index == 0 { 0 } else { unfamiliar[index - 1].end }
    invariant is_cut_up_to(done, pieces, characters, unfamiliar)

    reading = found else fail Refusal.open_questions(unfamiliar.count(each => each.reading is none))
    for at in done..start {
      invariant is_cut_up_to(at, pieces, characters, unfamiliar)

      pieces.push(plain_piece(characters[at]))
    }

    pieces.push(:word(Word { characters: characters[start..end].map(each => Text(each)), reading }))
    done = end
  }

  for at in done..characters.size {
    invariant is_cut_up_to(at, pieces, characters, unfamiliar)

    pieces.push(plain_piece(characters[at]))
  }

  pieces
}

fn plain_piece(character: Str) -> Piece {
  if character == "\n" { :paragraph_end } else { :character(character) }
}

fn gather(pieces: [Piece], spots: [Spot], format: Format) -> List<Page> {
  var pages = List<Page>(), column = Column { runs: [] }
  for at, spot in spots {
    column.add(pieces[at], spot)
    if spots.get(at + 1)?.column == spot.column { continue }

    number = format.page_of(spot.column)
    if pages.last()?.number != number {
      if pages.size == max_pages { fail Refusal.too_many_pages }
      pages.push(Page { number, spread: layout.spread_of(number), columns: [] })
    }

    pages[pages.size - 1].columns.push(replace(edit column, Column { runs: [] }))
  }

  pages
}

fn Column.add(edit self, piece: Piece, spot: Spot) {
  text: Text = match piece {
    :character(character) => character
    :word(word) => word.characters.join("")
    :paragraph_end => "\n"
  }

  aid: Text? = if piece is :word(word) and spot.has_aid { word.reading } else { none }
  if aid is none and @runs.last() is some(Run { aid: none, .. }) {
    edit run = @runs[@runs.size - 1]
    run.text.add(text)
    run.cells += spot.cells
  } else {
    @runs.push(Run { text, aid, row: spot.row, cells: spot.cells })
  }
}
