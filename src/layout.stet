// Breaks a text into columns, and decides which words get their aids.
//
// The two depend on each other: an aid can make its word longer, which moves a break, which changes
// what comes first on a spread. So both are decided in one pass, in reading order, and a piece's
// aid is only decided once its column is known.
import json { Json }

pub type ColumnHeight = Int where 2 <= it <= 100
pub type ColumnCount = Int where 1 <= it <= 100
pub type PageNumber = Int where 1 <= it <= 10_000

pub data Format is Json {
  column_height: ColumnHeight,  // In cells, each of which holds one character.
  columns_per_page: ColumnCount,
  first_page: PageNumber,
}

// The page of a column. Columns are counted from 0, through the whole book.
pub fn Format.page_of(self, column: Size) -> Int { @first_page + column / @columns_per_page }

// Page 1 stands alone, and then each even page faces the odd one after it.
pub fn spread_of(page: Int) -> Int {
  claim if page >= 0 { page == 2 * result or page == 2 * result + 1 }

  page / 2
}

// The editor's rules about characters at the ends of a column.
pub data Punctuation {
  not_at_start: Set<Text> = Set(),
  not_at_end: Set<Text> = Set(),
  may_hang: Set<Text> = Set(),  // One of these may take an extra cell below a full column.
}

// A word that the reader can't read yet. The same kanji with another reading are another word.
// With `every_time`, it has its aid at every appearance, and not just the first on a spread.
pub data Word { characters: List<Text>, reading: Text, every_time: Bool = false }

// What the layout never divides.
pub type Piece = character(Text) | word(Word) | paragraph_end

// Where a piece goes. `row` counts cells from the top of the column.
pub data Spot { column: Size, row: Size, cells: Size, has_aid: Bool }

// The piece at this index overflows a column, along with those that it can't be parted from.
pub data TooLong { piece: Size }

// An aid's letters are half size, and never reach over a neighbor. So a long aid stretches its
// word.
fn Piece.cells(self, has_aid: Bool) -> Size {
  match self {
    :character(_) => 1
    :word(word) => if has_aid {
      max(word.characters.size, word.reading.char_count().ceil_div(2))
    } else {
      word.characters.size
    }
    :paragraph_end => 0
  }
}

// What comes before this piece on its spread is the words in `seen`, and then the pieces in
// `since`.
fn Piece.needs_aid(self, seen: Set<Word>, since: [Piece]) -> Bool {
  self is :word(word) and (word.every_time or not (seen.has(word) or since.has(self)))
}

fn Piece.starts_with(self, marks: Set<Text>) -> Bool {
  match self {
    :character(text) => marks.has(text)
    :word(word) => word.characters.first() is some(first) and marks.has(first)
    :paragraph_end => false
  }
}

fn Piece.ends_with(self, marks: Set<Text>) -> Bool {
  match self {
    :character(text) => marks.has(text)
    :word(word) => word.characters.last() is some(last) and marks.has(last)
    :paragraph_end => false
  }
}

// Whether a column may end between two pieces of a paragraph.
fn Punctuation.allows_break(self, before: Piece, after: Piece) -> Bool {
  after is not :paragraph_end
    and not before.ends_with(@not_at_end)
    and not after.starts_with(@not_at_start)
}

// The last row that a piece may reach. A paragraph's end takes no room, so it can follow anything.
fn lowest_end(piece: Piece, format: Format, punctuation: Punctuation) -> Int {
  hangs = piece is :paragraph_end or (piece is :character(text) and punctuation.may_hang.has(text))
  if hangs { format.column_height + 1 } else { format.column_height }
}

pub spec fn spread_at(column: Int, format: Format) -> Int {
  (format.first_page + column / format.columns_per_page) / 2
}

// The characters of the text that a piece stands for.
pub spec fn characters_of(piece: Piece) -> [Text] {
  match piece {
    :character(text) => [text]
    :word(word) => word.characters
    :paragraph_end => ["\n"]
  }
}

// Whether a spot holds all of its piece, and all of the aid at two letters to a cell.
spec fn has_room(piece: Piece, spot: Spot) -> Bool {
  match piece {
    :character(_) => spot.cells == 1
    :word(word) => spot.cells >= word.characters.size
      and (not spot.has_aid or 2 * spot.cells >= word.reading.char_count())
    :paragraph_end => spot.cells == 0
  }
}

spec fn is_in_column(piece: Piece, spot: Spot, format: Format, punctuation: Punctuation) -> Bool {
  spot.row + spot.cells <= format.column_height
    or piece is :paragraph_end
    or (piece is :character(text)
      and punctuation.may_hang.has(text)
      and spot.row == format.column_height)
}

// Whether `next` is straight below `spot`, or else at the top of the next column after a fair
// break. The rules are about the characters on each side of it, whether or not they're in a word.
spec fn follows(
  piece: Piece,
  spot: Spot,
  next_piece: Piece,
  next: Spot,
  punctuation: Punctuation,
) -> Bool {
  is_below = next.column == spot.column and next.row == spot.row + spot.cells
  is_on_top = next.column == spot.column + 1 and next.row == 0
  is_forbidden = (characters_of(piece).last() is some(last) and punctuation.not_at_end.has(last))
    or (characters_of(next_piece).first() is some(first) and punctuation.not_at_start.has(first))

  if piece is :paragraph_end { is_on_top } else { is_below or (is_on_top and not is_forbidden) }
}

// Whether the spots start at the top of the first column, and leave no gaps.
pub spec fn are_stacked(spots: [Spot]) -> Bool {
  every at, spot in spots {
    if at == 0 {
      spot.column == 0 and spot.row == 0
    } else {
      above = spots[at - 1]
      (spot.column == above.column and spot.row == above.row + above.cells)
        or (spot.column == above.column + 1 and spot.row == 0)
    }
  }
}

// Returns a spot for each piece.
pub fn place(pieces: [Piece], format: Format, punctuation: Punctuation) -> List<Spot> {
  claim if succeeds { result.size == pieces.size and are_stacked(result) }

  // A reader never meets a word without an aid, unless it had one earlier on the same spread.
  claim if succeeds {
    every i in 0..pieces.size {
      if pieces[i] is :word(_) and not result[i].has_aid {
        any j in 0..i {
          pieces[j] == pieces[i]
            and result[j].has_aid
            and spread_at(result[j].column, format) == spread_at(result[i].column, format)
        }
      }
    }
  }

  // A word that's to have its aid every time does.
  claim if succeeds {
    every i in 0..pieces.size {
      if pieces[i] is :word(word) and word.every_time { result[i].has_aid }
    }
  }

  // Only a word has an aid, and any other has it only at its first appearance on the spread.
  claim if succeeds {
    every i in 0..pieces.size {
      if result[i].has_aid {
        pieces[i] is :word(word)
          and (word.every_time or every j in 0..i {
            pieces[j] != pieces[i]
              or spread_at(result[j].column, format) != spread_at(result[i].column, format)
          })
      }
    }
  }

  // A word and its aid are whole in one column, and nothing overflows one.
  claim if succeeds {
    every i in 0..pieces.size {
      has_room(pieces[i], result[i]) and is_in_column(pieces[i], result[i], format, punctuation)
    }
  }

  claim if succeeds {
    every i in 1..pieces.size {
      follows(pieces[i - 1], result[i - 1], pieces[i], result[i], punctuation)
    }
  }

  var spots = List<Spot>(), column: Size = 0, row: Size = 0
  var seen = Set<Word>()  // The words on this spread so far.
  for at, piece in pieces {
    invariant spots.size == at
    invariant if at > 0 {
      spots[at - 1].column == column and spots[at - 1].row + spots[at - 1].cells == row
    }

    invariant every j in 0..at {
      spread_at(spots[j].column, format) <= spread_at(column, format)
    }

    invariant every j in 0..at {
      if pieces[j] is :word(word)
          and spread_at(spots[j].column, format) == spread_at(column, format) {
        seen.has(word)
      }
    }

    invariant every word in seen {
      any j in 0..at {
        pieces[j] == :word(word)
          and spots[j].has_aid
          and spread_at(spots[j].column, format) == spread_at(column, format)
      }
    }

    starts_column = at > 0
      and (pieces[at - 1] is :paragraph_end
        or (punctuation.allows_break(pieces[at - 1], piece)
          and not next_group_fits(pieces[at..], row, seen, format, punctuation)))

    if starts_column {
      if spread_of(format.page_of(column + 1)) != spread_of(format.page_of(column)) { seen.clear() }
      column += 1
      row = 0
    }

    has_aid = piece.needs_aid(seen, [])
    cells = piece.cells(has_aid)
    if row + cells > lowest_end(piece, format, punctuation) { fail TooLong { piece: at } }
    if piece is :word(word) { seen.add(word) }
    spots.push(Spot { column, row, cells, has_aid })
    row += cells
  }

  spots
}

// Whether the pieces up to the next possible break fit in a column that's filled down to `row`.
fn next_group_fits(
  pieces: [Piece],
  row: Size,
  seen: Set<Word>,
  format: Format,
  punctuation: Punctuation,
) -> Bool {
  var end = row
  for at, piece in pieces {
    if piece is :paragraph_end { break }
    if at > 0 and punctuation.allows_break(pieces[at - 1], piece) { break }
    end += piece.cells(piece.needs_aid(seen, pieces[..at]))
    if end > lowest_end(piece, format, punctuation) { return false }
  }

  true
}
