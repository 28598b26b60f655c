// The readings that an editor gives for a book's words.
import json { Json }
import unicode
import ./japanese { Reading, Spelling }

pub type Ending = Text
  where it.char_count() <= 8 and it.chars.all(c => japanese.is_hiragana(c)),
    "must be at most 8 hiragana"

pub type Readings = List<Reading> where 1 <= it.size <= 32, "must have 1 to 32 readings"

// An editor's readings for a word. `followed_by` tells apart such words as 生きる and 生まれる.
pub data Entry is Json { word: Spelling, followed_by: Ending = "", readings: Readings }

// The readings for each word with its ending, such as 生き.
pub type Glossary { readings: Map<Text, Set<Text>> }

pub fn Glossary.new(entries: [Entry]) -> Glossary {
  var readings = Map<Text, Set<Text>>()
  for entry in entries {
    edit known = readings.get_or_insert("{entry.word}{entry.followed_by}", Set())
    for reading in entry.readings { known.add(reading) }
  }

  Glossary { readings }
}

pub fn Glossary.is_within_limit(self) -> Bool { @readings.all((_, pooled) => pooled.size <= 32) }

// Returns the readings of `word` from the entry that matches most of the characters after it.
pub fn Glossary.candidates(self, word: [Str], after: [Str]) -> List<Text> {
  var key = word.join(""), best = key
  for character in after.first_items(8) {
    kana = unicode.nfc(character)  // The text may have が as か and a voicing mark.
    if not kana.chars.all(c => japanese.is_hiragana(c)) { break }
    key.add(kana)
    if @readings.has(key) { best = key }
  }

  if @readings.get(best) is some(found) { found.keys() } else { [] }
}
