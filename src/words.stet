// Finds the words that a reader hasn't learned, and how each is read.
//
// A word is a whole run of kanji, unless a proofreader has settled part of the run. It's never put
// together from shorter entries, since 火 (ひ) and 山 (やま) would make 火山 (かざん) wrong.
import json { Json }
import ./japanese { Reading, Spelling }

pub type Ending = Text
  where it.char_count() <= 8 and it.chars.all(c => japanese.is_hiragana(c)),
    "must be at most 8 hiragana"

pub type Readings = List<Reading> where 1 <= it.size <= 32, "must have 1 to 32 readings"

// An editor's readings for a word. `followed_by` tells apart such words as 生きる and 生まれる.
pub data Entry is Json { word: Spelling, followed_by: Ending = "", readings: Readings }

pub type Ordinal = Int where 1 <= it <= 1_000_000

// A proofreader's reading for the word at one place. `position` counts a paragraph's characters.
pub data Settlement is Json {
  paragraph: Ordinal,
  position: Ordinal,
  word: Spelling,
  reading: Reading,
}

// The readings for each word with its ending, such as 生き.
pub type Glossary { readings: Map<Text, Set<Text>> }

pub fn Glossary.new(entries: [Entry]) -> Glossary {
  var readings = Map<Text, Set<Text>>()
  for entry in entries {
    edit known = readings.get_or_insert("{entry.word}{entry.followed_by}", Set())
    for reading in entry.readings { known.add(reading) }
  }

  Glossary { readings }
}

// Returns the readings of `word` from the entry that matches most of the characters after it.
pub fn Glossary.candidates(self, word: Str, after: [Str]) -> List<Text> {
  var key: Text = word, best: Text = word
  for character in after.first_items(8) {
    if not character.chars.all(c => japanese.is_hiragana(c)) { break }
    key.add(character)
    if @readings.has(key) { best = key }
  }

  if @readings.get(best) is some(found) { found.keys() } else { [] }
}

// A settlement decides. Without one, there's a reading only if the glossary leaves no choice.
fn choose_reading(settled: Text?, candidates: [Text]) -> Text? {
  claim if settled is not none { result == settled }
  claim if settled is none { (result is not none) == (candidates.size == 1) }
  claim if settled is none and result is some(reading) { candidates.has(reading) }

  if settled is not none { return settled }
  if candidates.size == 1 { candidates[0] } else { none }
}

// A variant shape of a kanji counts as one that hasn't been learned.
fn is_unfamiliar(word: [Str], learned: Set<Text>) -> Bool {
  word.any(
    character => character.chars.any(c => japanese.is_kanji(c)) and not learned.has(character)
  )
}

// One appearance of an unfamiliar word, which is at `start..end` among the text's characters.
pub data Appearance {
  start: Size,
  end: Size,
  paragraph: Int,
  position: Int,
  reading: Text?,  // This is none while it's an open question.
  is_settled: Bool,
}

// Returns the unfamiliar words in order. The settlements have to be for this text.
pub fn find_unfamiliar(
  characters: [Str],
  glossary: Glossary,
  settlements: [Settlement],
  learned: Set<Text>,
) -> List<Appearance> {
  by_place = Map.of(settlements, each => ((Int(each.paragraph), Int(each.position)), each))
  var found = List<Appearance>(), paragraph = 1, paragraph_start = 0, start: Size = 0
  while start < characters.size {
    var end: Size = start + 1
    if characters[start] == "\n" {
      paragraph += 1
      paragraph_start = end
    } else if japanese.is_part_of_word(characters[start]) {
      position = start - paragraph_start + 1
      settlement = by_place.get((paragraph, position))
      if settlement is some(settled) {
        end = start + japanese.characters(settled.word).size
      } else {
        while end < characters.size
            and japanese.is_part_of_word(characters[end])
            and not by_place.has((paragraph, end - paragraph_start + 1)) {
          end += 1
        }
      }

      word = characters[start..end]
      if is_unfamiliar(word, learned) {
        candidates = glossary.candidates(word.join(""), characters[end..])
        reading = choose_reading(settlement?.reading, candidates)
        is_settled = settlement is not none
        found.push(Appearance { start, end, paragraph, position, reading, is_settled })
      }
    }

    start = end
  }

  found
}
