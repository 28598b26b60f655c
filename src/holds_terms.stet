// The terms in which src/holds.stet makes its claims. None of this runs.
part of holds

spec fn Hold.covers(self, place: Place) -> Bool {
  place.0 == @paragraph and @position <= place.1 < @position + @length
}

spec fn is_held(place: Place, holds: [Hold]) -> Bool {
  any hold in holds { hold.covers(place) }
}

// Whether a hold covers a character in `start..end` that's in the same run of kanji as `at`.
spec fn is_held_by(start: Int, end: Int, characters: [Str], at: Int, holds: [Hold]) -> Bool {
  any other in start..end {
    is_held((paragraph_at(characters, other), position_at(characters, other)), holds)
      and every between in min(at, other)..max(at, other) + 1 { is_in_word(characters, between) }
  }
}

pub spec fn is_in_held_run(characters: [Str], at: Int, holds: [Hold]) -> Bool {
  is_held_by(0, characters.size, characters, at, holds)
}
