// Gives released pages other numbers. Their columns stay as they are, and so do their aids, which
// were placed for the spreads of the release.
import ./japanese
import ./layout { PageNumber }
import ./pages { Page }

// The page with this new number may have an unfamiliar word whose aid is on another spread.
pub data LostAid { page: Int }

pub fn renumber(released: [Page], first_page: PageNumber) -> List<Page> {
  // An even page starts a spread, so it can't rely on the page before it.
  for at in 1..released.size {
    (before, page) = (released[at - 1], released[at])
    is_parted = before.spread == page.spread and (first_page + at) % 2 == 0
    if is_parted and may_rely_on(page, before) { fail LostAid { page: first_page + at } }
  }

  List.filled_by(released.size, at => {
    number = first_page + at
    Page { number, spread: layout.spread_of(number), columns: released[at].columns }
  })
}

// Whether a page may have a word whose only aid is on the page that it faces. A release doesn't say
// where an unaided word starts and ends, and a settlement can divide a run of kanji anywhere. So
// this looks for the word's characters in all of the text that has no aid.
fn may_rely_on(page: Page, facing: Page) -> Bool {
  var spellings = Spellings {}
  for (spelling, _) in aided_words(facing).difference(aided_words(page)) { spellings.add(spelling) }

  page.columns.any(column => column.runs.any(run => run.aid is none and spellings.are_in(run.text)))
}

// Each is a spelling and its reading.
fn aided_words(page: Page) -> Set<(Text, Text)> {
  var words = Set<(Text, Text)>()
  for column in page.columns {
    for run in column.runs {
      if run.aid is some(reading) { words.add((run.text, reading)) }
    }
  }

  words
}

// A page may have thousands of words, so they're all looked for at once. `beginnings` has each
// one's first character, its first two, and so on.
type Spellings { whole: Set<Text> = Set(), beginnings: Set<Text> = Set() }

fn Spellings.add(edit self, spelling: Str) {
  @whole.add(spelling)
  var part = ""
  for character in japanese.characters(spelling) {
    part.add(character)
    @beginnings.add(part)
  }
}

fn Spellings.are_in(self, text: Str) -> Bool {
  characters = japanese.characters(text)
  for start in 0..characters.size {
    var part = ""
    for character in characters[start..] {
      part.add(character)
      if not @beginnings.has(part) { break }
      if @whole.has(part) { return true }
    }
  }

  false
}
