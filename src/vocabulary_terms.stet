// The terms in which src/vocabulary.stet makes its claims. None of this runs.
part of vocabulary

spec fn Line.is_for(self, term: Term) -> Bool { @word == term.0 and @reading == term.1 }

spec fn Line.is_hard_in(self, grade: Int) -> Bool {
  if @known_from is some(first) { grade < first } else { true }
}

spec fn Line.is_replaced_by(self, own: [Line]) -> Bool {
  any line in own { line.word == @word and line.reading == @reading }
}

spec fn Line.asks_for(self, aid: Aid, grade: Int) -> Bool {
  match aid {
    :not_needed => not @is_hard_in(grade)
    :once_a_spread => @is_hard_in(grade) and @every_time != true
    :every_time => @is_hard_in(grade) and @every_time == true
  }
}

// Whether `by_sound` has each hard term with its reading in hiragana, and nothing else. It says
// `every_time` where any of those terms does.
spec fn indexes_sounds(by_sound: Map<Term, Aid>, by_term: Map<Term, Aid>) -> Bool {
  (every term, aid in by_term {
    if aid is not :not_needed {
      by_sound.get((term.0, japanese.in_hiragana(term.1))) is some(most)
        and (most == aid or most is :every_time)
    }
  })
    and every sound, most in by_sound {
      most is not :not_needed and any term, aid in by_term {
        aid == most and term.0 == sound.0 and japanese.in_hiragana(term.1) == sound.1
      }
    }
}

// Whether it has what these lines say to this grade, and nothing else.
spec fn Vocabulary.agrees_with(self, lines: [Line], grade: Int) -> Bool {
  (every line in lines {
    @by_term.get(line.term()) is some(aid)
      and if line.is_hard_in(grade) {
        aid is not :not_needed
          and @hard_spellings.has(line.word)
          and (line.every_time != true or aid is :every_time)
      }
  })
    and (every term, aid in @by_term {
      any line in lines { line.is_for(term) and line.asks_for(aid, grade) }
    })
    and every word in @hard_spellings {
      any line in lines { line.word == word and line.is_hard_in(grade) }
    }
}

pub spec fn Vocabulary.is_empty(self) -> Bool { @by_term.is_empty() and @hard_spellings.is_empty() }

spec fn is_exactly(term: Term, word: [Str], reading: Text?) -> Bool {
  term.0 == word.join("") and term.1 == reading
}

// Whether a hard line's term speaks for a word. If there's no line for its very reading, the term
// may differ from that by hiragana for katakana.
spec fn Vocabulary.is_covered_by(self, term: Term, word: [Str], reading: Text?) -> Bool {
  if any other, _ in @by_term { is_exactly(other, word, reading) } {
    return is_exactly(term, word, reading)
  }

  reading is some(sound)
    and term.0 == word.join("")
    and japanese.in_hiragana(term.1) == japanese.in_hiragana(sound)
}

pub spec fn Vocabulary.is_hard(self, word: [Str], reading: Text?) -> Bool {
  any term, aid in @by_term {
    aid is not :not_needed and @is_covered_by(term, word, reading)
  }
}

pub spec fn Vocabulary.aids_every_time(self, word: [Str], reading: Text?) -> Bool {
  any term, aid in @by_term { aid is :every_time and @is_covered_by(term, word, reading) }
}

pub spec fn Vocabulary.is_known(self, word: [Str], reading: Text?) -> Bool {
  any term, aid in @by_term { aid is :not_needed and is_exactly(term, word, reading) }
}

spec fn Vocabulary.is_hard_spelling(self, word: [Str]) -> Bool {
  any spelling in @hard_spellings { spelling == word.join("") }
}

pub spec fn Vocabulary.contains_hard_spelling(self, word: [Str]) -> Bool {
  any start in 0..word.size {
    any end in start + 1..word.size + 1 {
      end - start <= 32 and @is_hard_spelling(word[start..end])
    }
  }
}

spec fn Vocabulary.is_hard_part(self, word: [Str], start: Int, end: Int, shortest: Int) -> Bool {
  0 <= start
    and end <= word.size
    and shortest <= end - start <= 32
    and end - start < word.size
    and @is_hard_spelling(word[start..end])
}

// A line that covers a word and its reading decides alone, and a word without one has three ways to
// be unfamiliar.
pub spec fn Vocabulary.makes_unfamiliar(self, word: Appearance, spelled: [Str]) -> Bool {
  if @is_hard(spelled, word.reading) { return true }
  if @is_known(spelled, word.reading) { return false }
  shortest = if word.is_held and word.reading is none { 1 } else { 2 }
  word.has_unlearned_kanji
    or (any start in 0..spelled.size {
      any end in 0..spelled.size + 1 { @is_hard_part(spelled, start, end, shortest) }
    })
    or (word.reading is none and @is_hard_spelling(spelled))
}
