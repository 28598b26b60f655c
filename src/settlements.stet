// Keeps a proofreader's settlements on the words that they were made for.
import json { Json }
import ./japanese { Reading, Spelling }
import ./paragraphs { Comparison }
import ./places { Ordinal, Place }

// A proofreader's reading for the word at one place. `position` counts a paragraph's characters.
pub data Settlement is Json {
  paragraph: Ordinal,
  position: Ordinal,
  word: Spelling,
  reading: Reading,
}

// The settlement at this index names a word that isn't at its place, or overlaps an earlier one.
pub data Misplaced { index: Int }

// Adds `new` to a text's settlements. One that overlaps an older settlement replaces it.
pub fn add(text: Str, existing: [Settlement], new: [Settlement]) -> List<Settlement> {
  paragraphs = text.split('\n').map(paragraph => japanese.characters(paragraph))
  var taken = Set<Place>()
  for index, settlement in new {
    if not is_at_its_place(settlement, paragraphs) { fail Misplaced { index } }
    for place in places_of(settlement) {
      if taken.has(place) { fail Misplaced { index } }
      taken.add(place)
    }
  }

  existing.filter(settlement => not places_of(settlement).any(place => taken.has(place))) + new
}

fn is_at_its_place(settlement: Settlement, paragraphs: [List<Str>]) -> Bool {
  paragraph = paragraphs.get(settlement.paragraph - 1) else return false
  word = japanese.characters(settlement.word)
  start = settlement.position - 1
  start + word.size <= paragraph.size and paragraph[start..start + word.size] == word
}

// The place of each of the word's characters.
fn places_of(settlement: Settlement) -> List<Place> {
  length = japanese.characters(settlement.word).size
  List.filled_by(length, at => (Int(settlement.paragraph), settlement.position + at))
}

pub data Carried { kept: List<Settlement>, dropped: List<Settlement> }

// Moves settlements from one text to its next revision. Any edit of a paragraph may change how its
// words are read, so only an unchanged paragraph keeps them.
pub fn carry_over(settlements: [Settlement], texts: Comparison) -> Carried {
  // A settlement that's kept has only moved, and to a paragraph with the very same text.
  claim every moved in result.kept {
    any original in settlements {
      Settlement { ..moved, paragraph: original.paragraph } == original
        and texts.after.get(moved.paragraph - 1) is some(paragraph)
        and texts.before.get(original.paragraph - 1) == paragraph
    }
  }

  // Each of the others is reported, and approving the same text again drops none.
  claim result.kept.size + result.dropped.size == settlements.size
  claim if texts.after == texts.before { result.kept == settlements }

  var kept = List<Settlement>(), dropped = List<Settlement>()
  for settlement in settlements {
    match texts.moves[settlement.paragraph - 1] {
      some(index) => kept.push(Settlement { ..settlement, paragraph: Ordinal(index + 1) })
      none => dropped.push(settlement)
    }
  }

  Carried { kept, dropped }
}
