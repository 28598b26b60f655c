// The terms in which src/words.stet makes its claims. None of this runs.
part of words

// Whether one of `others` is this very appearance, and differs at most in what a vocabulary adds.
pub spec fn Appearance.is_among(self, others: [Appearance]) -> Bool {
  any other in others { Appearance { ..other, every_time: @every_time } == self }
}

spec fn starts_at(settlement: Settlement, characters: [Str], at: Int) -> Bool {
  settlement.paragraph == paragraph_at(characters, at)
    and settlement.position == position_at(characters, at)
}

// Whether the character at `at` is a kanji that hasn't been learned, or a mark that repeats one.
pub spec fn is_unreadable(characters: [Str], at: Int, learned: Set<Text>) -> Bool {
  at < characters.size and any kanji in 0..at + 1 {
    is_unlearned(characters[kanji], learned) and every mark in kanji + 1..at + 1 {
      characters[mark] != "\n" and japanese.is_repeat_mark(characters[mark])
    }
  }
}

// Whether a word may start or end just before `at`. Only a settlement divides a run of kanji.
spec fn is_boundary(characters: [Str], settlements: [Settlement], at: Int) -> Bool {
  not is_in_word(characters, at - 1)
    or not is_in_word(characters, at)
    or any settlement in settlements {
      starts_at(settlement, characters, at) or any start in 0..at {
        starts_at(settlement, characters, start)
          and at <= characters.size
          and characters[start..at].join("") == settlement.word
      }
    }
}

// Whether only a settlement may give this word its reading: it's held, it's only part of its run,
// or it may count something.
spec fn needs_settlement(word: Appearance, characters: [Str], holds: [Hold]) -> Bool {
  is_in_held_run(characters, word.start, holds)
    or is_in_word(characters, word.start - 1)
    or is_in_word(characters, word.end)
    or (characters.get(word.start - 1) is some(before) and japanese.leads_to_counter(before))
}

// Whether the words are within a text of this size, in order, and don't overlap.
pub spec fn are_in_order(found: [Appearance], size: Int) -> Bool {
  every j in 0..found.size {
    found[j].start < found[j].end <= size and every i in 0..j { found[i].end <= found[j].start }
  }
}

// Whether each character before `end` that can be in a word is in one of those that were found.
spec fn misses_no_word_before(end: Int, found: [Appearance], characters: [Str]) -> Bool {
  every at in 0..end {
    if is_in_word(characters, at) {
      any word in found { word.start <= at < word.end }
    }
  }
}

spec fn Appearance.is_whole(self, characters: [Str], settlements: [Settlement]) -> Bool {
  (every at in @start..@end { is_in_word(characters, at) })
    and is_boundary(characters, settlements, @start)
    and is_boundary(characters, settlements, @end)
}

spec fn Appearance.is_at_its_place(self, characters: [Str]) -> Bool {
  @paragraph == paragraph_at(characters, @start) and @position == position_at(characters, @start)
}

spec fn Appearance.has_unreadable(self, characters: [Str], learned: Set<Text>) -> Bool {
  any at in @start..@end { is_unreadable(characters, at, learned) }
}

// Whether it has the reading that was given for those very characters, at that place.
spec fn Appearance.is_read_as_settled(self, characters: [Str], settlements: [Settlement]) -> Bool {
  @start <= @end <= characters.size and any settlement in settlements {
    starts_at(settlement, characters, @start)
      and characters[@start..@end].join("") == settlement.word
      and @reading == settlement.reading
  }
}

// Whether it has the only candidate as its reading, or none if there's no such thing or it needs a
// settlement.
spec fn Appearance.is_read_from(
  self,
  candidates: [Text],
  characters: [Str],
  holds: [Hold],
) -> Bool {
  is_open = needs_settlement(self, characters, holds) or candidates.size != 1
  if @reading is some(reading) { not is_open and candidates == [reading] } else { is_open }
}

// Whether no settlement starts in `start..end`.
spec fn has_no_settlement(
  start: Int,
  end: Int,
  characters: [Str],
  settlements: [Settlement],
) -> Bool {
  every at in start..end {
    every settlement in settlements { not starts_at(settlement, characters, at) }
  }
}

spec fn Appearance.is_settled_or_open(self) -> Bool { @is_settled or @reading is none }
