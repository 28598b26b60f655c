// Keeps a proofreader's settlements on the words that they were made for.
import json { Json }
import ./japanese { Reading, Spelling }
import ./places { Ordinal, Place }

// A proofreader's reading for the word at one place. `position` counts a paragraph's characters.
pub data Settlement is Json {
  paragraph: Ordinal,
  position: Ordinal,
  word: Spelling,
  reading: Reading,
}

// The settlement at this index names a word that isn't at its place, or overlaps an earlier one.
pub data Misplaced { index: Int }

// Adds `new` to a text's settlements. One that overlaps an older settlement replaces it.
pub fn add(text: Str, existing: [Settlement], new: [Settlement]) -> List<Settlement> {
  paragraphs = text.split('\n').map(paragraph => japanese.characters(paragraph))
  var taken = Set<Place>()
  for index, settlement in new {
    if not is_at_its_place(settlement, paragraphs) { fail Misplaced { index } }
    for place in places_of(settlement) {
      if taken.has(place) { fail Misplaced { index } }
      taken.add(place)
    }
  }

  existing.filter(settlement => not places_of(settlement).any(place => taken.has(place))) + new
}

fn is_at_its_place(settlement: Settlement, paragraphs: [List<Str>]) -> Bool {
  paragraph = paragraphs.get(settlement.paragraph - 1) else return false
  word = japanese.characters(settlement.word)
  start = settlement.position - 1
  start + word.size <= paragraph.size and paragraph[start..start + word.size] == word
}

// The place of each of the word's characters.
fn places_of(settlement: Settlement) -> List<Place> {
  length = japanese.characters(settlement.word).size
  List.filled_by(length, at => (Int(settlement.paragraph), settlement.position + at))
}

pub data Carried { kept: List<Settlement>, dropped: List<Settlement> }

// Moves settlements from one text to its next revision. Any edit of a paragraph may change how its
// words are read, so only an unchanged paragraph keeps them.
pub fn carry_over(settlements: [Settlement], old_text: Str, new_text: Str) -> Carried {
  // A settlement that's kept has only moved, and to a paragraph with the very same text.
  claim every moved in result.kept {
    any original in settlements {
      Settlement { ..moved, paragraph: original.paragraph } == original
        and new_text.parts('\n').get(moved.paragraph - 1) is some(paragraph)
        and old_text.parts('\n').get(original.paragraph - 1) == paragraph
    }
  }

  // Each of the others is reported, and approving the same text again drops none.
  claim result.kept.size + result.dropped.size == settlements.size
  claim if new_text == old_text { result.kept == settlements }

  moves = match_paragraphs(old_text.split('\n').list(), new_text.split('\n').list())
  var kept = List<Settlement>(), dropped = List<Settlement>()
  for settlement in settlements {
    match moves[settlement.paragraph - 1] {
      some(index) => kept.push(Settlement { ..settlement, paragraph: Ordinal(index + 1) })
      none => dropped.push(settlement)
    }
  }

  Carried { kept, dropped }
}

// Returns the new index of each old paragraph that's unchanged. Between the first edit and the
// last, a paragraph that's repeated has none, since there's no telling which copy became which.
pub fn match_paragraphs(before: [Str], after: [Str]) -> List<Int?> {
  claim result.size == before.size
  claim every at, move in result {
    if move is some(index) { after.get(index) == before[at] }
  }

  claim if before == after {
    every at, move in result { move == at }
  }

  // Two paragraphs never become one, which would pool their settlements.
  claim every later in 0..result.size {
    every at in 0..later { result[at] is none or result[at] != result[later] }
  }

  (head, tail) = untouched_ends(before, after)
  only_before = only_indexes(before[head..before.size - tail])
  only_after = only_indexes(after[head..after.size - tail])
  List.filled_by(before.size, at => {
    if at < head { return some(at) }
    if at >= before.size - tail { return some(at + after.size - before.size) }
    if not only_before.has(before[at]) { return none }
    only_after.get(before[at]).map(index => head + index)
  })
}

// How many paragraphs come before the first edit, and how many after the last.
fn untouched_ends(before: [Str], after: [Str]) -> (Size, Size) {
  claim result.0 + result.1 <= min(before.size, after.size)
  claim every at in 0..result.0 { before[at] == after[at] }
  claim every at in before.size - result.1..before.size {
    before[at] == after[at + after.size - before.size]
  }

  claim if before == after { result.0 == before.size }

  shorter = min(before.size, after.size)
  var head = 0, tail = 0
  while head < shorter and before[head] == after[head] { head += 1 }
  while head + tail < shorter and before[before.size - 1 - tail] == after[after.size - 1 - tail] {
    tail += 1
  }

  // A copy of a changed paragraph may be the one that was really cut, added or moved. So where such
  // copies stand next to the edits, they count as part of them.
  changed = Set.of(before[head..before.size - tail] + after[head..after.size - tail])
  while head > 0 and changed.has(before[head - 1]) { head -= 1 }
  while tail > 0 and changed.has(before[before.size - tail]) { tail -= 1 }

  (head, tail)
}

// The index of each paragraph that appears just once.
fn only_indexes(paragraphs: [Str]) -> Map<Text, Int> {
  claim every paragraph, at in result {
    paragraphs.get(at) == paragraph
      and every other in 0..paragraphs.size { other == at or paragraphs[other] != paragraph }
  }

  var counts = Map<Text, Int>(), indexes = Map<Text, Int>()
  for at, paragraph in paragraphs {
    invariant every first in 0..at { counts.get(paragraphs[first]) is some(count) and count >= 1 }
    invariant every _, count in counts { count >= 1 }
    invariant every second in 0..at {
      every first in 0..second {
        paragraphs[first] != paragraphs[second] or counts.get(paragraphs[first]) != 1
      }
    }

    counts.increment(paragraph)
  }

  for at, paragraph in paragraphs {
    if counts.get(paragraph) == 1 { indexes[paragraph] = at }
  }

  indexes
}
