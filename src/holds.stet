// Keeps a word waiting for a proofreader once an edit has dropped its settlement. The glossary's
// reading may be the very one that was corrected.
import ./japanese
import ./settlements
import ./words { Hold, Ordinal, Settlement }

// Returns the holds for a text's next revision. `holds` and `dropped` are placed in the old text.
pub fn carry_over(
  holds: [Hold],
  dropped: [Settlement],
  old_text: Str,
  new_text: Str,
) -> List<Hold> {
  if holds.is_empty() and dropped.is_empty() { return [] }

  (before, after) = (old_text.split('\n').list(), new_text.split('\n').list())
  moves = settlements.match_paragraphs(before, after)
  var carried = List<Hold>(), lost = List<Hold>()
  for hold in holds {
    match moves[hold.paragraph - 1] {
      some(index) => carried.push(Hold { ..hold, paragraph: Ordinal(index + 1) })
      none => lost.push(hold)
    }
  }

  spellings = spellings_to_hold(lost, dropped, runs_in(before))
  unchanged = Set.of(moves.filter_map(move => move))
  for Run { place, spelling } in runs_in(after) {
    if spellings.has(spelling) and not unchanged.has(place.paragraph - 1) { carried.push(place) }
  }

  carried
}

// Each dropped settlement's word, and each of the old text's runs that has lost a hold or a
// settlement.
fn spellings_to_hold(lost: [Hold], dropped: [Settlement], runs: [Run]) -> Set<Text> {
  var spellings = Set<Text>(), starts = Set<(Int, Int)>()
  for hold in lost { starts.add((hold.paragraph, hold.position)) }
  for settlement in dropped {
    spellings.add(settlement.word)
    starts.add((settlement.paragraph, settlement.position))
  }

  for Run { place, spelling } in runs {
    for position in place.position..place.position + place.length {
      if starts.has((place.paragraph, position)) {
        spellings.add(spelling)
        break
      }
    }
  }

  spellings
}

// A whole run of kanji, and the hold that would cover it.
data Run { place: Hold, spelling: Text }

fn runs_in(paragraphs: [Str]) -> List<Run> {
  var runs = List<Run>()
  for index, paragraph in paragraphs {
    var position = 1
    for chunk in japanese.characters(paragraph).chunks_by(each => japanese.is_part_of_word(each)) {
      if japanese.is_part_of_word(chunk[0]) {
        place = Hold { paragraph: index + 1, position, length: chunk.size }
        runs.push(Run { place, spelling: chunk.join("") })
      }

      position += chunk.size
    }
  }

  runs
}
