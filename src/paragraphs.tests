test "a repeated paragraph is followed only outside the edits" {
  expect match_paragraphs(["a", "a", "b", "a"], ["a", "a", "c", "d", "a"])
    == [some(0), some(1), none, some(4)]
  expect match_paragraphs(["b", "a", "a", "c"], ["d", "a", "e"]).all(index => index is none)
  expect match_paragraphs(["b", "a", "c"], ["d", "a", "a", "e"]).all(index => index is none)
}

test "a copy that's next to the edits is among them, and one beyond another paragraph isn't" {
  expect match_paragraphs(["a", "b", "a", "c", "a"], ["a", "b", "a"])
    == [some(0), some(1), none, none, none]
}

// Drawn paragraphs are these, so that they often repeat.
pub type Line = a | b | c | d

test "paragraphs are matched one to one, and only with their equals" (
  from: List<Line>,
  to: List<Line>,
) {
  (before, after) = (from.map(line => line.name), to.map(line => line.name))
  moves = match_paragraphs(before, after)
  for old_index, move in moves {
    if move is some(index) {
      expect after[index] == before[old_index] and moves.find(move) == old_index
    }
  }

  expect match_paragraphs(before, before) == List.filled_by(before.size, index => some(index))
}
