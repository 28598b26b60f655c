// Works out where an edit moved each paragraph that it didn't change. Settlements and holds move
// with their paragraphs.

// The paragraphs of a text and of its next revision.
pub type Comparison {
  pub readonly before: List<Str>,
  pub readonly after: List<Str>,
  pub readonly moves: List<Int?>,  // For each of `before`, its index in `after`.
}
  claim @moves == match_paragraphs(@before, @after)

pub fn Comparison.new(old_text: Str, new_text: Str) -> Comparison {
  claim result.before == old_text.parts('\n') and result.after == new_text.parts('\n')

  (before, after) = (old_text.split('\n').list(), new_text.split('\n').list())
  Comparison { moves: match_paragraphs(before, after), before, after }
}

// Returns the new index of each old paragraph that's unchanged. Between the first edit and the
// last, a paragraph that's repeated has none, since there's no telling which copy became which.
fn match_paragraphs(before: [Str], after: [Str]) -> List<Int?> {
  claim result.size == before.size
  claim every at, move in result {
    if move is some(index) { after.get(index) == before[at] }
  }

  claim if before == after {
    every at, move in result { move == at }
  }

  // Two paragraphs never become one, which would pool their settlements.
  claim every later in 0..result.size {
    every at in 0..later { result[at] is none or result[at] != result[later] }
  }

  (head, tail) = untouched_ends(before, after)
  only_before = only_indexes(before[head..before.size - tail])
  only_after = only_indexes(after[head..after.size - tail])
  List.filled_by(before.size, at => {
    if at < head { return some(at) }
    if at >= before.size - tail { return some(at + after.size - before.size) }
    if not only_before.has(before[at]) { return none }
    only_after.get(before[at]).map(index => head + index)
  })
}

// How many paragraphs come before the first edit, and how many after the last.
fn untouched_ends(before: [Str], after: [Str]) -> (Size, Size) {
  claim result.0 + result.1 <= min(before.size, after.size)
  claim every at in 0..result.0 { before[at] == after[at] }
  claim every at in before.size - result.1..before.size {
    before[at] == after[at + after.size - before.size]
  }

  claim if before == after { result.0 == before.size }

  shorter = min(before.size, after.size)
  var head = 0, tail = 0
  while head < shorter and before[head] == after[head] { head += 1 }
  while head + tail < shorter and before[before.size - 1 - tail] == after[after.size - 1 - tail] {
    tail += 1
  }

  // A copy of a changed paragraph may be the one that was really cut, added or moved. So where such
  // copies stand next to the edits, they count as part of them.
  changed = Set.of(before[head..before.size - tail] + after[head..after.size - tail])
  while head > 0 and changed.has(before[head - 1]) { head -= 1 }
  while tail > 0 and changed.has(before[before.size - tail]) { tail -= 1 }

  (head, tail)
}

// The index of each paragraph that appears just once.
fn only_indexes(paragraphs: [Str]) -> Map<Text, Int> {
  claim every paragraph, at in result {
    paragraphs.get(at) == paragraph
      and every other in 0..paragraphs.size { other == at or paragraphs[other] != paragraph }
  }

  var counts = Map<Text, Int>(), indexes = Map<Text, Int>()
  for at, paragraph in paragraphs {
    invariant every first in 0..at { counts.get(paragraphs[first]) is some(count) and count >= 1 }
    invariant every _, count in counts { count >= 1 }
    invariant every second in 0..at {
      every first in 0..second {
        paragraphs[first] != paragraphs[second] or counts.get(paragraphs[first]) != 1
      }
    }

    counts.increment(paragraph)
  }

  for at, paragraph in paragraphs {
    if counts.get(paragraph) == 1 { indexes[paragraph] = at }
  }

  indexes
}
