import ./japanese { Spelling }

fn at(paragraph: Ordinal, position: Ordinal, word: Spelling) -> Settlement {
  Settlement { paragraph, position, word, reading: "よみ" }
}

test "a settlement has to name the word at its place" {
  text = "あ\n𠮷の今日"
  expect add(text, [], [at(2, 1, "𠮷"), at(2, 3, "今日")]).size == 2

  wrong = each(at(1, 3, "今日"), at(2, 2, "今日"), at(2, 4, "日本"), at(2, 9, "日"), at(3, 1, "𠮷"))
  expect add(text, [], [at(2, 1, "𠮷"), wrong]) fails Misplaced { index: 1 }
}

test "a settlement replaces the older ones that it overlaps" {
  older = [at(1, 1, "今日"), at(1, 3, "本"), at(1, 4, "屋")]
  expect add("今日本屋", older, [at(1, 2, "日本")]) == [at(1, 4, "屋"), at(1, 2, "日本")]
  expect add("今日本屋", [], [at(1, 1, "今日"), at(1, 2, "日本")]) fails Misplaced { index: 1 }
}

test "a settlement follows its paragraph, unless that's edited" {
  carried =
    carry_over([at(1, 1, "方"), at(2, 1, "今日")], "方へ\n今日は\nあ", "い\nう\n今日は\n方が")
  expect carried == Carried { kept: [at(3, 1, "今日")], dropped: [at(1, 1, "方")] }
}

test "a repeated paragraph is followed only outside the edits" {
  expect match_paragraphs(["a", "a", "b", "a"], ["a", "a", "c", "d", "a"])
    == [some(0), some(1), none, some(4)]
  expect match_paragraphs(["b", "a", "a", "c"], ["d", "a", "e"]).all(index => index is none)
  expect match_paragraphs(["b", "a", "c"], ["d", "a", "a", "e"]).all(index => index is none)
}

type Line = a | b | c | d

test "paragraphs are matched one to one, and only with their equals" (
  from: List<Line>,
  to: List<Line>,
) {
  (before, after) = (from.map(line => line.name), to.map(line => line.name))
  moves = match_paragraphs(before, after)
  for old_index, move in moves {
    if move is some(index) {
      expect after[index] == before[old_index] and moves.find(move) == old_index
    }
  }

  expect match_paragraphs(before, before) == List.filled_by(before.size, index => some(index))
}
