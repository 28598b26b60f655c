// Gives released pages other numbers. Their columns stay as they are, and so do their aids, which
// were placed for the spreads of the release.
import json { Json }
import ./japanese
import ./layout { PageNumber }
import ./pages { Column, Page }

// This borrows its columns, since copying a long book's takes as long as sending them.
pub data MovedPage is Json { number: Int, spread: Int, columns: [Column] }

// The page with this new number may have an unfamiliar word whose aid is on another spread.
pub data LostAid { page: Int }

// Whether these have the released columns, page for page, and are numbered on from `first_page`.
pub spec fn are_moved(moved: [MovedPage], released: [Page], first_page: Int) -> Bool {
  moved.size == released.size and every at, page in moved {
    page.number == first_page + at
      and page.spread == page.number / 2
      and page.columns == released[at].columns
  }
}

pub fn renumber(released: [Page], first_page: PageNumber) -> List<MovedPage> {
  claim if succeeds { are_moved(result, released, first_page) }

  // A page that's parted from the one it faced can do without that one's aids.
  claim if succeeds {
    every at in 1..released.size {
      if released[at - 1].spread == released[at].spread
          and result[at - 1].spread != result[at].spread {
        not may_rely_on(released[at], released[at - 1])
      }
    }
  }

  // A move by an even number of pages is never refused, and the same pages face each other.
  spec is_even_move = every at, page in released {
    page.number == released[0].number + at
      and page.number >= 1
      and page.spread == page.number / 2
      and page.number % 2 == (first_page + at) % 2
  }

  claim if is_even_move {
    succeeds and every at in 1..released.size {
      (result[at - 1].spread == result[at].spread)
        == (released[at - 1].spread == released[at].spread)
    }
  }

  // An even page starts a spread, so it can't rely on the page before it.
  for at in 1..released.size {
    (before, page) = (released[at - 1], released[at])
    is_parted = before.spread == page.spread and (first_page + at) % 2 == 0
    if is_parted and may_rely_on(page, before) { fail LostAid { page: first_page + at } }
  }

  List.filled_by(released.size, at => {
    number = first_page + at
    MovedPage { number, spread: layout.spread_of(number), columns: released[at].columns }
  })
}

// Whether a page may have a word whose only aid is on the page that it faces. A release doesn't say
// where an unaided word starts and ends, and a settlement can divide a run of kanji anywhere. So
// this looks for the word's characters in all of the text that has no aid.
fn may_rely_on(page: Page, facing: Page) -> Bool {
  own = aided_words(page)
  var spellings = Spellings {}
  for word in aided_words(facing) {
    if not own.has(word) { spellings.add(word.0) }
  }

  page.columns.any(column => column.runs.any(run => run.aid is none and spellings.are_in(run.text)))
}

// Each is a spelling and its reading.
fn aided_words(page: Page) -> Set<(Str, Str)> {
  var words = Set<(Str, Str)>()
  for column in page.columns {
    for run in column.runs {
      if run.aid is some(reading) { words.add((run.text, reading)) }
    }
  }

  words
}

// A page may have thousands of words, so they're all looked for at once. This has each one's first
// character, its first two, and so on, and says whether that's a whole spelling.
type Spellings { beginnings: Map<Str, Bool> = Map() }

fn Spellings.add(edit self, spelling: Str) {
  from spelling

  var end = 0
  for character in japanese.characters(spelling) {
    end += character.size
    _ = @beginnings.get_or_insert(spelling[..end], false)
  }

  @beginnings[spelling] = true
}

fn Spellings.are_in(self, text: Str) -> Bool {
  characters = japanese.characters(text)
  var start = 0
  for at, first in characters {
    var end = start
    for character in characters[at..] {
      end += character.size
      is_whole = @beginnings.get(text[start..end]) else break
      if is_whole { return true }
    }

    start += first.size
  }

  false
}
