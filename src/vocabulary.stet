// The lines by which editors say in which grade a word and its reading become known, and what they
// make of each word in an edition.
import json { Json }
import ./japanese { Reading, Spelling }

pub type KnownFrom = Int where 0 <= it <= 12

// A field that was left out stays none, so that a line is shown as it was sent.
pub data Line is Json {
  word: Spelling,
  reading: Reading,
  known_from: KnownFrom? = none,
  every_time: Bool? = none,
}

// A word and its reading.
type Term = (Text, Text)

fn Line.term(self) -> Term { (@word, @reading) }

pub type Lines = List<Line>
  where it.size <= 50_000, "must have at most 50,000 lines",
    Set.of(it.map(line => line.term())).size == it.size,
    "must have no two lines with the same word and reading"

spec fn Line.is_for(self, term: Term) -> Bool { @word == term.0 and @reading == term.1 }

spec fn Line.is_hard_in(self, grade: Int) -> Bool {
  if @known_from is some(first) { grade < first } else { true }
}

spec fn Line.is_replaced_by(self, own: [Line]) -> Bool {
  any line in own { line.word == @word and line.reading == @reading }
}

fn lines_in_force(house: [Line], own: [Line]) -> List<Line> {
  claim every line in own { result.has(line) }
  claim every line in house { result.has(line) or line.is_replaced_by(own) }
  claim every line in result {
    own.has(line) or (house.has(line) and not line.is_replaced_by(own))
  }

  replaced = Set.of(own.map(line => line.term()))
  house.filter(line => not replaced.has(line.term())) + own
}

// What the lines that are in force say to the readers of one grade.
pub type Vocabulary {
  hard: Set<Term> = Set(),
  known: Set<Term> = Set(),
  hard_spellings: Set<Text> = Set(),
  every_time: Set<Term> = Set(),
  hard_in_hiragana: Set<Term> = Set(),
  every_time_in_hiragana: Set<Term> = Set(),
}
  claim every term in @hard { @hard_spellings.has(term.0) }
  claim every term in @every_time { @hard_spellings.has(term.0) }
  claim are_in_hiragana(@hard_in_hiragana, @hard)
  claim are_in_hiragana(@every_time_in_hiragana, @every_time)

// Whether `copies` has each of `terms` with its reading in hiragana, and nothing else.
spec fn are_in_hiragana(copies: Set<Term>, terms: Set<Term>) -> Bool {
  (every term in terms { copies.has((term.0, japanese.in_hiragana(term.1))) })
    and every other in copies {
      any term in terms {
        term.0 == other.0 and japanese.in_hiragana(term.1) == other.1
      }
    }
}

// Whether the sets have what these lines say to this grade, and nothing else.
spec fn Vocabulary.agrees_with(self, lines: [Line], grade: Int) -> Bool {
  (every line in lines {
    if line.is_hard_in(grade) {
      @hard.has(line.term())
        and @hard_spellings.has(line.word)
        and (line.every_time != true or @every_time.has(line.term()))
    } else {
      @known.has(line.term())
    }
  })
    and (every term in @hard {
      any line in lines { line.is_for(term) and line.is_hard_in(grade) }
    })
    and (every term in @known {
      any line in lines { line.is_for(term) and not line.is_hard_in(grade) }
    })
    and (every word in @hard_spellings {
      any line in lines { line.word == word and line.is_hard_in(grade) }
    })
    and every term in @every_time {
      any line in lines {
        line.is_for(term) and line.is_hard_in(grade) and line.every_time == true
      }
    }
}

// `own` is the book's lines.
pub fn Vocabulary.new(house: [Line], own: [Line], grade: Int) -> Vocabulary {
  claim result.agrees_with(lines_in_force(house, own), grade)
  claim if house.is_empty() and own.is_empty() { result.is_empty() }

  var vocabulary = Vocabulary {}
  lines = lines_in_force(house, own)
  for at, line in lines {
    invariant vocabulary.agrees_with(lines[..at], grade)

    if line.known_from is some(first) and first <= grade {
      vocabulary.known.add(line.term())
    } else {
      in_hiragana: Term = (line.word, japanese.in_hiragana(line.reading))
      vocabulary.hard.add(line.term())
      vocabulary.hard_in_hiragana.add(in_hiragana)
      vocabulary.hard_spellings.add(line.word)
      if line.every_time == true {
        vocabulary.every_time.add(line.term())
        vocabulary.every_time_in_hiragana.add(in_hiragana)
      }
    }
  }

  vocabulary
}

spec fn is_among(terms: Set<Term>, word: [Str], reading: Text?) -> Bool {
  any term in terms { term.0 == word.join("") and term.1 == reading }
}

// Whether one of `terms` speaks for a word. If there's no line for its very reading, one may differ
// from that by hiragana for katakana.
spec fn Vocabulary.is_covered_by(self, terms: Set<Term>, word: [Str], reading: Text?) -> Bool {
  if is_among(@hard, word, reading) or @is_known(word, reading) {
    return is_among(terms, word, reading)
  }

  reading is some(sound) and any term in terms {
    term.0 == word.join("") and japanese.in_hiragana(term.1) == japanese.in_hiragana(sound)
  }
}

pub spec fn Vocabulary.is_hard(self, word: [Str], reading: Text?) -> Bool {
  @is_covered_by(@hard, word, reading)
}

pub spec fn Vocabulary.is_known(self, word: [Str], reading: Text?) -> Bool {
  is_among(@known, word, reading)
}

pub spec fn Vocabulary.is_empty(self) -> Bool {
  @hard.is_empty() and @known.is_empty() and @hard_spellings.is_empty() and @every_time.is_empty()
}

spec fn Vocabulary.is_hard_spelling(self, word: [Str]) -> Bool {
  any spelling in @hard_spellings { spelling == word.join("") }
}

pub spec fn Vocabulary.contains_hard_spelling(self, word: [Str]) -> Bool {
  any start in 0..word.size {
    any end in start + 1..word.size + 1 {
      end - start <= 32 and @is_hard_spelling(word[start..end])
    }
  }
}

spec fn Vocabulary.is_hard_part(self, word: [Str], start: Int, end: Int, shortest: Int) -> Bool {
  0 <= start
    and end <= word.size
    and shortest <= end - start <= 32
    and end - start < word.size
    and @is_hard_spelling(word[start..end])
}

// A line that covers a word and its reading decides alone, and a word without one has three ways to
// be unfamiliar.
pub spec fn Vocabulary.makes_unfamiliar(
  self,
  word: [Str],
  reading: Text?,
  has_unlearned_kanji: Bool,
  is_held: Bool,
) -> Bool {
  if @is_hard(word, reading) or @is_known(word, reading) { return @is_hard(word, reading) }
  shortest = if is_held and reading is none { 1 } else { 2 }
  has_unlearned_kanji
    or (any start in 0..word.size {
      any end in 0..word.size + 1 { @is_hard_part(word, start, end, shortest) }
    })
    or (reading is none and @is_hard_spelling(word))
}

pub fn Vocabulary.is_unfamiliar(
  self,
  word: [Str],
  reading: Text?,
  has_unlearned_kanji: Bool,
  is_held: Bool,
) -> Bool {
  claim result == @makes_unfamiliar(word, reading, has_unlearned_kanji, is_held)
  claim if is_held and reading is none and @contains_hard_spelling(word) { result }

  spelling = word.join("")
  is_hard_spelling = @hard_spellings.has(spelling)
  if reading is some(sound) {
    term: Term = (spelling, sound)
    if @hard.has(term) { return true }
    if @known.has(term) { return false }
    if is_hard_spelling and @hard_in_hiragana.has((spelling, japanese.in_hiragana(sound))) {
      return true
    }
  }

  // A hard 角 leaves 三角 alone, unless an edit may have dropped a settlement of that very 角.
  shortest = if is_held and reading is none { 1 } else { 2 }
  has_unlearned_kanji or @has_hard_part(word, shortest) or (reading is none and is_hard_spelling)
}

pub fn Vocabulary.aids_every_time(self, word: [Str], reading: Text?) -> Bool {
  claim result == @is_covered_by(@every_time, word, reading)

  sound = reading else return false
  spelling = word.join("")
  if not @hard_spellings.has(spelling) { return false }

  term: Term = (spelling, sound)
  if @hard.has(term) or @known.has(term) { return @every_time.has(term) }
  @every_time_in_hiragana.has((spelling, japanese.in_hiragana(sound)))
}

// Whether a word contains a shorter hard spelling of `shortest` or more characters. A run of kanji
// may be as long as the book, so this tries no part that's longer than a line's word can be.
fn Vocabulary.has_hard_part(self, word: [Str], shortest: Int) -> Bool {
  require shortest >= 1
  claim result == any start in 0..word.size {
    any end in 0..word.size + 1 { @is_hard_part(word, start, end, shortest) }
  }

  if @hard_spellings.is_empty() { return false }

  for start in 0..word.size {
    var part = ""
    for at in start..min(start + japanese.longest_spelling, word.size) {
      invariant part == word[start..at].join("")
      invariant every end in 0..at + 1 { not @is_hard_part(word, start, end, shortest) }

      part.add(word[at])
      if shortest <= at + 1 - start < word.size and @hard_spellings.has(part) {
        prove @is_hard_part(word, start, at + 1, shortest)
        return true
      }
    }
  }

  false
}
