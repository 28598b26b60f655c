// Keeps a word waiting for a proofreader once an edit has dropped its settlement. The glossary's
// reading may be the very one that was corrected.
part holds_terms

import ./japanese { can_be_in_word }
import ./paragraphs { Comparison }
import ./places { is_in_word, Ordinal, paragraph_at, Place, position_at }
import ./settlements { Settlement }

// A run of kanji whose words get their readings only from settlements.
pub data Hold { paragraph: Ordinal, position: Ordinal, length: Ordinal }

// Returns the holds for a text's next revision. `holds` and `dropped` are placed in the old text.
pub fn carry_over(holds: [Hold], dropped: [Settlement], texts: Comparison) -> List<Hold> {
  if holds.is_empty() and dropped.is_empty() { return [] }

  var carried = List<Hold>(), lost = List<Hold>()
  for hold in holds {
    match texts.moves[hold.paragraph - 1] {
      some(index) => carried.push(Hold { ..hold, paragraph: Ordinal(index + 1) })
      none => lost.push(hold)
    }
  }

  spellings = spellings_to_hold(lost, dropped, kanji_runs_in(texts.before))
  unchanged = Set.of(texts.moves.filter_map(move => move))
  for KanjiRun { hold, spelling } in kanji_runs_in(texts.after) {
    if spellings.has(spelling) and not unchanged.has(hold.paragraph - 1) { carried.push(hold) }
  }

  carried
}

// Each dropped settlement's word, and each of the old text's runs that has lost a hold or a
// settlement.
fn spellings_to_hold(lost: [Hold], dropped: [Settlement], runs: [KanjiRun]) -> Set<Text> {
  var spellings = Set<Text>(), starts = Set<Place>()
  for hold in lost { starts.add((hold.paragraph, hold.position)) }
  for settlement in dropped {
    spellings.add(settlement.word)
    starts.add((settlement.paragraph, settlement.position))
  }

  for KanjiRun { hold, spelling } in runs {
    for position in hold.position..hold.position + hold.length {
      if starts.has((hold.paragraph, position)) {
        spellings.add(spelling)
        break
      }
    }
  }

  spellings
}

// A whole run of kanji, and the hold that would cover it.
data KanjiRun { hold: Hold, spelling: Text }

fn kanji_runs_in(paragraphs: [Str]) -> List<KanjiRun> {
  var runs = List<KanjiRun>()
  for index, paragraph in paragraphs {
    var position = 1
    for chunk in japanese.characters(paragraph).chunks_by(each => japanese.is_part_of_word(each)) {
      if japanese.is_part_of_word(chunk[0]) {
        hold = Hold { paragraph: index + 1, position, length: chunk.size }
        runs.push(KanjiRun { hold, spelling: chunk.join("") })
      }

      position += chunk.size
    }
  }

  runs
}

// Says of each character whether it's in a run of kanji that's held.
//
// A hold that was saved when fewer characters counted as kanji may cover just part of its run, and
// still holds all of it. So this takes two passes: one carries each hold on to the end of its run,
// and the other carries it back to the start.
pub fn mark_held(characters: [Str], holds: [Hold]) -> List<Bool> {
  claim result.size == characters.size
  claim every at in 0..characters.size { result[at] == is_in_held_run(characters, at, holds) }

  if holds.is_empty() { return List.filled(characters.size, false) }

  var marks = mark_onward(characters, holds)
  for next in reverse 0..marks.size {
    invariant every at in 0..next { marks[at] == is_held_by(0, at + 1, characters, at, holds) }
    invariant every at in next..marks.size { marks[at] == is_in_held_run(characters, at, holds) }

    if marks.get(next + 1) == true and can_be_in_word(characters[next]) { marks[next] = true }
  }

  marks
}

// Says of each character whether a hold covers it, or an earlier one in its run.
fn mark_onward(characters: [Str], holds: [Hold]) -> List<Bool> {
  claim result.size == characters.size
  claim every at in 0..characters.size {
    result[at] == is_held_by(0, at + 1, characters, at, holds)
  }

  covered = covered_places(holds)
  var marks = List<Bool>(), place: Place = (1, 1)
  for next, character in characters {
    invariant place == (paragraph_at(characters, next), position_at(characters, next))
    invariant every at in 0..next { marks[at] == is_held_by(0, at + 1, characters, at, holds) }

    is_reached = marks.last() == true or covered.has(place)
    marks.push(is_reached and can_be_in_word(character))
    place = places.after(place, character)
  }

  marks
}

// The place of each character that a hold covers.
fn covered_places(holds: [Hold]) -> Set<Place> {
  claim every place: Place { result.has(place) == is_held(place, holds) }

  var covered = Set<Place>()
  for index, hold in holds {
    for position in hold.position..hold.position + hold.length {
      invariant every place: Place {
        covered.has(place)
          == (is_held(place, holds[..index]) or (hold.covers(place) and place.1 < position))
      }

      covered.add((hold.paragraph, position))
    }
  }

  covered
}
