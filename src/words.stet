// Finds a text's words, and how each is read. src/unfamiliar.stet picks out those that need an aid.
//
// A word is a whole run of kanji, unless a proofreader has settled part of the run. Only a whole
// run is looked up, since the entries 火 (ひ) and 山 (やま) would make 火山 (かざん) wrong.
part words_terms

import ./glossaries { Glossary }
import ./holds { Hold, is_in_held_run, mark_held }
import ./japanese { can_be_in_word }
import ./places { is_in_word, paragraph_at, Place, position_at }
import ./settlements { Settlement }

// One appearance of a word, which is at `start..end` among the text's characters.
pub data Appearance {
  start: Size,
  end: Size,
  paragraph: Int,
  position: Int,
  reading: Text?,  // An unfamiliar word is an open question while this is none.
  is_settled: Bool,
  is_held: Bool,
  has_unlearned_kanji: Bool,
  every_time: Bool = false,  // Whether it has its aid even as a repeat. A vocabulary says so.
}

// Returns every word in order, whether or not it's familiar. The settlements and holds have to be
// for this text.
pub fn find_all(
  characters: [Str],
  glossary: Glossary,
  settlements: [Settlement],
  holds: [Hold],
  learned: Set<Text>,
) -> List<Appearance> {
  claim are_in_order(result, characters.size)
  claim misses_no_word_before(characters.size, result, characters)

  claim every word in result {
    word.is_whole(characters, settlements)
      and word.is_at_its_place(characters)
      and word.has_unlearned_kanji == word.has_unreadable(characters, learned)
      and word.is_held == is_in_held_run(characters, word.start, holds)
  }

  claim every word in result {
    if word.is_settled { word.is_read_as_settled(characters, settlements) }
  }

  claim every word in result {
    if not word.is_settled {
      candidates = glossary.candidates(characters[word.start..word.end], characters[word.end..])
      word.is_read_from(candidates, characters, holds)
        and has_no_settlement(word.start, word.end, characters, settlements)
    }
  }

  // Where two words touch, neither has a reading that a proofreader didn't give it.
  claim every first in result {
    every second in result {
      if first.end == second.start { first.is_settled_or_open() and second.is_settled_or_open() }
    }
  }

  unreadable = mark_unreadable(characters, learned)
  by_place = Map.of(settlements, each => ((Int(each.paragraph), Int(each.position)), each))
  held = mark_held(characters, holds)
  var found = List<Appearance>(), start: Size = 0, place: Place = (1, 1)
  while start < characters.size {
    invariant place == (paragraph_at(characters, start), position_at(characters, start))
    invariant is_boundary(characters, settlements, start)
    invariant misses_no_word_before(start, found, characters)

    if not can_be_in_word(characters[start]) {
      (start, place) = (start + 1, places.after(place, characters[start]))
      continue
    }

    (paragraph, position) = place
    settlement = by_place.get(place)
    end = match settlement {
      some(settled) => end_of_settled(characters, start, settled.word)
      none => end_of_unsettled(characters, start, place, by_place)
    }

    // A word has no newline, so its characters' places follow on from its first.
    prove every at in start..end + 1 {
      paragraph_at(characters, at) == paragraph
        and position_at(characters, at) == position + at - start
    } by {
      places.stays_in_paragraph(characters, start, at)
    }

    prove is_boundary(characters, settlements, end)
    prove if settlement is none { has_no_settlement(start, end, characters, settlements) }
    candidates = glossary.candidates(characters[start..end], characters[end..])
    waits = must_wait(characters, start, end, is_held: held[start])
    found.push(Appearance {
      start,
      end,
      paragraph,
      position,
      reading: choose_reading(settlement?.reading, waits, candidates),
      is_settled: settlement is not none,
      is_held: held[start],
      has_unlearned_kanji: unreadable[start..end].has(true),
    })

    (start, place) = (end, (paragraph, position + (end - start)))
  }

  found
}

// A reading must never land on other characters, so this doesn't take the settlement on trust.
fn end_of_settled(characters: [Str], start: Size, word: Str) -> Size {
  claim start < result <= characters.size and characters[start..result].join("") == word
  claim every at in start..result { is_in_word(characters, at) }

  end = start + japanese.characters(word).size
  found = characters[start..end]
  if found.is_empty() or found.join("") != word or not found.all(each => can_be_in_word(each)) {
    panic("a settlement isn't at its word")
  }

  end
}

// A word that isn't settled ends with its run of kanji, or where the next settlement starts.
fn end_of_unsettled(
  characters: [Str],
  start: Size,
  place: Place,
  by_place: Map<Place, Settlement>,
) -> Size {
  require start < characters.size
  claim start < result <= characters.size
  claim every at in start + 1..result {
    is_in_word(characters, at) and not by_place.has((place.0, place.1 + at - start))
  }

  claim not is_in_word(characters, result) or by_place.has((place.0, place.1 + result - start))

  var end: Size = start + 1
  while end < characters.size
      and can_be_in_word(characters[end])
      and not by_place.has((place.0, place.1 + (end - start))) {
    end += 1
  }

  end
}

// Whether only a settlement may give the word at `start..end` its reading.
fn must_wait(characters: [Str], start: Size, end: Size, is_held: Bool) -> Bool {
  (before, after) = (characters.get(start - 1), characters.get(end))
  is_part_of_run = (before is some(left) and can_be_in_word(left))
    or (after is some(right) and can_be_in_word(right))
  may_be_counter = before is some(left) and japanese.leads_to_counter(left)
  is_held or is_part_of_run or may_be_counter
}

// A settlement decides. Without one, there's a reading only if the word needn't wait for one, and
// the glossary leaves no choice.
fn choose_reading(settled: Text?, waits: Bool, candidates: [Text]) -> Text? {
  claim if settled is not none { result == settled }
  claim if settled is none { (result is not none) == (not waits and candidates.size == 1) }

  claim if settled is none and result is some(reading) { candidates.has(reading) }

  if settled is not none { return settled }
  if not waits and candidates.size == 1 { candidates[0] } else { none }
}

// Says of each character whether it's an unlearned kanji, or repeats one.
fn mark_unreadable(characters: [Str], learned: Set<Text>) -> List<Bool> {
  claim result.size == characters.size
  claim every at in 0..characters.size { result[at] == is_unreadable(characters, at, learned) }

  var marks = List<Bool>()
  for character in characters {
    repeats = character != "\n" and japanese.is_repeat_mark(character) and marks.last() == true
    marks.push(repeats or is_unlearned(character, learned))
  }

  marks
}

// A variant shape of a kanji counts as one that hasn't been learned. The newline is named for the
// proofs, as in `can_be_in_word`.
pub fn is_unlearned(character: Str, learned: Set<Text>) -> Bool {
  character != "\n"
    and character.chars.any(c => japanese.is_kanji(c))
    and not learned.has(character)
}
