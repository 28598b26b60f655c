// The lines by which editors say in which grade a word and its reading become known, and what they
// make of each word in an edition.
part vocabulary_terms

import json { Json }
import ./japanese { Reading, Spelling }
import ./words { Appearance }

pub type KnownFrom = Int where 0 <= it <= 12

// A field that was left out stays none, so that a line is shown as it was sent.
pub data Line is Json {
  word: Spelling,
  reading: Reading,
  known_from: KnownFrom? = none,
  every_time: Bool? = none,
}

// A word and its reading.
type Term = (Text, Text)

fn Line.term(self) -> Term { (@word, @reading) }

pub type Lines = List<Line>
  where it.size <= 50_000, "must have at most 50,000 lines",
    Set.of(it.map(line => line.term())).size == it.size,
    "must have no two lines with the same word and reading"

fn lines_in_force(house: [Line], own: [Line]) -> List<Line> {
  claim every line in own { result.has(line) }
  claim every line in house { result.has(line) or line.is_replaced_by(own) }
  claim every line in result {
    own.has(line) or (house.has(line) and not line.is_replaced_by(own))
  }

  replaced = Set.of(own.map(line => line.term()))
  house.filter(line => not replaced.has(line.term())) + own
}

// When a word has its aid. Each case asks for more than the one before it.
pub type Aid = not_needed | once_a_spread | every_time

// What a line asks for in an edition for this grade. It's known there if that's `not_needed`, and
// otherwise it's hard.
fn Line.aid_for(self, grade: Int) -> Aid {
  if @known_from is some(first) and first <= grade { return :not_needed }
  if @every_time == true { :every_time } else { :once_a_spread }
}

// What the lines that are in force say to the readers of one grade. `by_term` has it all, and the
// other two are indexes of its hard lines.
pub type Vocabulary {
  // What each line asks for, by its word and its very reading.
  by_term: Map<Term, Aid> = Map(),

  // The most that any hard line asks for, by its word and its reading in hiragana.
  by_sound: Map<Term, Aid> = Map(),

  // The words of the hard lines, whatever their readings.
  hard_spellings: Set<Text> = Set(),
}
  claim indexes_sounds(@by_sound, @by_term)
  claim every term, aid in @by_term { aid is :not_needed or @hard_spellings.has(term.0) }

// `own` is the book's lines.
pub fn Vocabulary.new(house: [Line], own: [Line], grade: Int) -> Vocabulary {
  claim result.agrees_with(lines_in_force(house, own), grade)
  claim if house.is_empty() and own.is_empty() { result.is_empty() }

  var vocabulary = Vocabulary {}
  lines = lines_in_force(house, own)
  for at, line in lines {
    invariant vocabulary.agrees_with(lines[..at], grade)

    aid = line.aid_for(grade)
    ask_for(aid, line.term(), edit vocabulary.by_term)
    if aid is not :not_needed {
      ask_for(aid, (line.word, japanese.in_hiragana(line.reading)), edit vocabulary.by_sound)
      vocabulary.hard_spellings.add(line.word)
    }
  }

  vocabulary
}

// Where two lines have the same key, the one that asks for more wins.
fn ask_for(aid: Aid, take key: Term, edit aids: Map<Term, Aid>) {
  edit most = aids.get_or_insert(key, aid)
  if Int(aid) > Int(most) { most = aid }
}

// Returns what the line that decides a word asks for, or none if no line does. That's the line for
// its very reading, or else a hard one that differs only by hiragana for katakana.
fn Vocabulary.decision(self, spelling: Str, reading: Text?) -> Aid? {
  sound = try reading
  if @by_term.get((spelling, sound)) is some(aid) { return aid }

  // Putting every word's reading in hiragana would slow a long book.
  if not @hard_spellings.has(spelling) { return none }
  @by_sound.get((spelling, japanese.in_hiragana(sound)))
}

// `spelled` is the word's characters.
pub fn Vocabulary.aid_for(self, word: Appearance, spelled: [Str]) -> Aid {
  claim (result is not :not_needed) == @makes_unfamiliar(word, spelled)
  claim (result is :every_time) == @aids_every_time(spelled, word.reading)
  claim if word.is_held and word.reading is none and @contains_hard_spelling(spelled) {
    result is not :not_needed
  }

  spelling = spelled.join("")
  if @decision(spelling, word.reading) is some(aid) { return aid }

  is_unfamiliar = word.has_unlearned_kanji
    or @has_hard_part(spelled, shortest_hard_part(word))
    or (word.reading is none and @hard_spellings.has(spelling))
  if is_unfamiliar { :once_a_spread } else { :not_needed }
}

// How many characters a hard spelling needs, to make a longer word unfamiliar. A hard 角 leaves
// 三角 alone, unless an edit may have dropped a settlement of that very 角.
fn shortest_hard_part(word: Appearance) -> Int {
  may_have_lost_settlement = word.is_held and word.reading is none
  if may_have_lost_settlement { 1 } else { 2 }
}

// Whether a word contains a shorter hard spelling of `shortest` or more characters. A run of kanji
// may be as long as the book, so this tries no part that's longer than a line's word can be.
fn Vocabulary.has_hard_part(self, word: [Str], shortest: Int) -> Bool {
  require shortest >= 1
  claim result == any start in 0..word.size {
    any end in 0..word.size + 1 { @is_hard_part(word, start, end, shortest) }
  }

  if @hard_spellings.is_empty() { return false }

  for start in 0..word.size {
    var part = ""
    for at in start..min(start + japanese.longest_spelling, word.size) {
      invariant part == word[start..at].join("")
      invariant every end in 0..at + 1 { not @is_hard_part(word, start, end, shortest) }

      part.add(word[at])
      if shortest <= at + 1 - start < word.size and @hard_spellings.has(part) {
        prove @is_hard_part(word, start, at + 1, shortest)
        return true
      }
    }
  }

  false
}
