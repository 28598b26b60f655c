// Finds the words that a reader hasn't learned, and how each is read.
//
// A word is a whole run of kanji, unless a proofreader has settled part of the run. Only a whole
// run is looked up, since the entries 火 (ひ) and 山 (やま) would make 火山 (かざん) wrong.
part words_terms

import ./glossaries { Glossary }
import ./holds { Hold, is_in_held_run, mark_held }
import ./japanese { can_be_in_word }
import ./places { is_in_word, paragraph_at, position_at }
import ./settlements { Settlement }
import ./vocabulary { Vocabulary }

// A settlement decides. Without one, there's a reading only if the word needn't wait for one, and
// the glossary leaves no choice.
fn choose_reading(settled: Text?, must_wait: Bool, candidates: [Text]) -> Text? {
  claim if settled is not none { result == settled }
  claim if settled is none {
    (result is not none) == (not must_wait and candidates.size == 1)
  }

  claim if settled is none and result is some(reading) { candidates.has(reading) }

  if settled is not none { return settled }
  if not must_wait and candidates.size == 1 { candidates[0] } else { none }
}

// A variant shape of a kanji counts as one that hasn't been learned. The newline is named for the
// proofs, as in `can_be_in_word`.
pub fn is_unlearned(character: Str, learned: Set<Text>) -> Bool {
  character != "\n"
    and character.chars.any(c => japanese.is_kanji(c))
    and not learned.has(character)
}

// One appearance of a word, which is at `start..end` among the text's characters.
pub data Appearance {
  start: Size,
  end: Size,
  paragraph: Int,
  position: Int,
  reading: Text?,  // An unfamiliar word is an open question while this is none.
  is_settled: Bool,
  is_held: Bool,
  has_unlearned_kanji: Bool,
  every_time: Bool = false,  // Whether it has its aid even as a repeat. A vocabulary says so.
}

// Returns the unfamiliar words in order. The settlements and holds have to be for this text.
pub fn find_unfamiliar(
  characters: [Str],
  glossary: Glossary,
  settlements: [Settlement],
  holds: [Hold],
  learned: Set<Text>,
  vocabulary: Vocabulary,
) -> List<Appearance> {
  claim are_in_order(result, characters.size)

  // These are just the text's words that the vocabulary finds unfamiliar, each as it was found.
  spec all = find_all(characters, glossary, settlements, holds, learned)
  claim every word in all {
    if vocabulary.makes_unfamiliar(
      characters[word.start..word.end],
      word.reading,
      word.has_unlearned_kanji,
      word.is_held,
    ) {
      any listed in result { listed.is_same_as(word) }
    }
  }

  claim every listed in result {
    spelled = characters[listed.start..listed.end]
    (any word in all { listed.is_same_as(word) })
      and vocabulary.makes_unfamiliar(
        spelled, listed.reading, listed.has_unlearned_kanji, listed.is_held,
      )
      and listed.every_time == vocabulary.aids_every_time(spelled, listed.reading)
  }

  // No word whose reading is hard is missed, however easy its kanji.
  claim every word in all {
    if vocabulary.is_hard(characters[word.start..word.end], word.reading) {
      any listed in result { listed.is_same_as(word) }
    }
  }

  // Nor is a held word that has no reading, if a hard word may be anywhere in it.
  claim every word in all {
    if word.reading is none
        and word.is_held
        and vocabulary.contains_hard_spelling(characters[word.start..word.end]) {
      any listed in result { listed.is_same_as(word) }
    }
  }

  // Without any lines, the kanji alone decide.
  claim if vocabulary.is_empty() {
    (every listed in result { listed.has_unlearned_kanji and not listed.every_time })
      and every word in all {
        not word.has_unlearned_kanji or any listed in result { listed.is_same_as(word) }
      }
  }

  // No kanji that the reader hasn't learned is missed, and nor is a mark that repeats one, unless
  // a known line has its word's spelling and reading.
  claim every at in 0..characters.size {
    if is_unlearned(characters[at], learned) or is_unreadable(characters, at, learned) {
      any word in all {
        word.start <= at < word.end
          and (result.any(each => each.is_same_as(word))
            or vocabulary.is_known(characters[word.start..word.end], word.reading))
      }
    }
  }

  var found = List<Appearance>()
  for word in find_all(characters, glossary, settlements, holds, learned) {
    spelled = characters[word.start..word.end]
    if vocabulary.is_unfamiliar(spelled, word.reading, word.has_unlearned_kanji, word.is_held) {
      every_time = vocabulary.aids_every_time(spelled, word.reading)
      found.push(Appearance { ..word, every_time })
    }
  }

  found
}

// Returns every word in order, whether or not it's familiar.
pub fn find_all(
  characters: [Str],
  glossary: Glossary,
  settlements: [Settlement],
  holds: [Hold],
  learned: Set<Text>,
) -> List<Appearance> {
  claim are_in_order(result, characters.size)
  claim misses_no_word_before(characters.size, result, characters)

  claim every word in result {
    word.is_whole(characters, settlements)
      and word.is_at_its_place(characters)
      and word.has_unlearned_kanji == word.has_unreadable(characters, learned)
      and word.is_held == is_in_held_run(characters, word.start, holds)
  }

  claim every word in result {
    if word.is_settled {
      word.is_read_as_settled(characters, settlements)
    } else {
      candidates = glossary.candidates(characters[word.start..word.end], characters[word.end..])
      word.is_read_from(candidates, characters, holds)
        and has_no_settlement(word.start, word.end, characters, settlements)
    }
  }

  // Where two words touch, neither has a reading that a proofreader didn't give it.
  claim every first in result {
    every second in result {
      if first.end == second.start { first.is_settled_or_open() and second.is_settled_or_open() }
    }
  }

  unreadable = mark_unreadable(characters, learned)
  by_place = Map.of(settlements, each => ((Int(each.paragraph), Int(each.position)), each))
  held = mark_held(characters, holds)
  var found = List<Appearance>(), paragraph = 1, paragraph_start = 0, start: Size = 0
  while start < characters.size {
    invariant paragraph == paragraph_at(characters, start)
    invariant start - paragraph_start + 1 == position_at(characters, start)
    invariant is_boundary(characters, settlements, start)
    invariant misses_no_word_before(start, found, characters)

    var end: Size = start + 1
    if characters[start] == "\n" {
      paragraph += 1
      paragraph_start = end
    } else if can_be_in_word(characters[start]) {
      position = start - paragraph_start + 1
      settlement = by_place.get((paragraph, position))
      if settlement is some(settled) {
        end = end_of_settled(characters, start, settled.word)
      } else {
        while end < characters.size
            and can_be_in_word(characters[end])
            and not by_place.has((paragraph, end - paragraph_start + 1)) {
          invariant start < end <= characters.size
          invariant every at in start..end {
            is_in_word(characters, at)
              and every each in settlements { not starts_at(each, characters, at) }
          }

          invariant paragraph == paragraph_at(characters, end)
          invariant end - paragraph_start + 1 == position_at(characters, end)

          end += 1
        }
      }

      prove every at in start..end + 1 {
        paragraph == paragraph_at(characters, at)
          and at - paragraph_start + 1 == position_at(characters, at)
      } by {
        places.stays_in_paragraph(characters, start, at)
      }

      prove is_boundary(characters, settlements, end)
      candidates = glossary.candidates(characters[start..end], characters[end..])
      is_part_of_run = (start > 0 and can_be_in_word(characters[start - 1]))
        or (end < characters.size and can_be_in_word(characters[end]))
      must_wait = held[start]
        or is_part_of_run
        or (start > 0 and japanese.leads_to_counter(characters[start - 1]))
      found.push(Appearance {
        start,
        end,
        paragraph,
        position,
        reading: choose_reading(settlement?.reading, must_wait, candidates),
        is_settled: settlement is not none,
        is_held: held[start],
        has_unlearned_kanji: unreadable[start..end].has(true),
      })
    }

    start = end
  }

  found
}

// Says of each character whether it's an unlearned kanji, or repeats one.
fn mark_unreadable(characters: [Str], learned: Set<Text>) -> List<Bool> {
  claim result.size == characters.size
  claim every at in 0..characters.size { result[at] == is_unreadable(characters, at, learned) }

  var marks = List<Bool>()
  for character in characters {
    repeats = character != "\n" and japanese.is_repeat_mark(character) and marks.last() == true
    marks.push(repeats or is_unlearned(character, learned))
  }

  marks
}

// A reading must never land on other characters, so this doesn't take the settlement on trust.
fn end_of_settled(characters: [Str], start: Size, word: Str) -> Size {
  claim start < result <= characters.size and characters[start..result].join("") == word
  claim every at in start..result { is_in_word(characters, at) }

  end = start + japanese.characters(word).size
  found = characters[start..end]
  if found.is_empty() or found.join("") != word or not found.all(each => can_be_in_word(each)) {
    panic("a settlement isn't at its word")
  }

  end
}
