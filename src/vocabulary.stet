// The lines by which editors say in which grade a word and its reading become known, and what they
// make of each word in an edition.
import json { Json }
import ./japanese { Reading, Spelling }

pub type KnownFrom = Int where 0 <= it <= 12

// A field that was left out stays none, so that a line is shown as it was sent.
pub data Line is Json {
  word: Spelling,
  reading: Reading,
  known_from: KnownFrom? = none,
  every_time: Bool? = none,
}

// A word and its reading.
type Term = (Text, Text)

fn Line.term(self) -> Term { (@word, @reading) }

pub type Lines = List<Line>
  where it.size <= 50_000, "must have at most 50,000 lines",
    Set.of(it.map(line => line.term())).size == it.size,
    "must have no two lines with the same word and reading"

// What the lines that are in force say to the readers of one grade.
pub type Vocabulary {
  hard: Set<Term>,
  known: Set<Term>,
  hard_spellings: Set<Text>,
  every_time: Set<Term>,
}

// `own` is the book's lines.
pub fn Vocabulary.new(house: [Line], own: [Line], grade: Int) -> Vocabulary {
  replaced = Set.of(own.map(line => line.term()))
  var hard = Set<Term>()
  var known = Set<Term>()
  var hard_spellings = Set<Text>()
  var every_time = Set<Term>()
  for line in house.filter(each => not replaced.has(each.term())) + own {
    if line.known_from is some(first) and first <= grade {
      known.add(line.term())
    } else {
      hard.add(line.term())
      hard_spellings.add(line.word)
      if line.every_time == true { every_time.add(line.term()) }
    }
  }

  Vocabulary { hard, known, hard_spellings, every_time }
}

pub spec fn Vocabulary.is_known(self, word: [Str], reading: Text?) -> Bool {
  any term in @known { term.0 == word.join("") and term.1 == reading }
}

pub fn Vocabulary.is_unfamiliar(
  self,
  word: [Str],
  reading: Text?,
  has_unlearned_kanji: Bool,
) -> Bool {
  spelling = word.join("")
  if reading is some(sound) {
    term: Term = (spelling, sound)
    if @hard.has(term) { return true }
    if @known.has(term) { return false }
  }

  has_unlearned_kanji or @has_hard_part(word) or (reading is none and @hard_spellings.has(spelling))
}

pub fn Vocabulary.aids_every_time(self, word: [Str], reading: Text?) -> Bool {
  reading is some(sound) and @every_time.has((word.join(""), sound))
}

// Whether a word contains a shorter hard spelling of two or more characters. A run of kanji may be
// as long as the book, so this tries no part that's longer than a line's word can be.
fn Vocabulary.has_hard_part(self, word: [Str]) -> Bool {
  if @hard_spellings.is_empty() { return false }

  for start in 0..word.size {
    var part = ""
    for at in start..min(start + japanese.longest_spelling, word.size) {
      part.add(word[at])
      if 2 <= at + 1 - start < word.size and @hard_spellings.has(part) { return true }
    }
  }

  false
}
