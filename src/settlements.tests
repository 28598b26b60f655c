import ./helpers { settled }
import ./paragraphs { Line }

test "a settlement has to name the word at its place" {
  text = "あ\n𠮷の今日"
  expect add(text, [], [settled(2, 1, "𠮷"), settled(2, 3, "今日")]).size == 2

  wrong = each(
    settled(1, 3, "今日"),
    settled(2, 2, "今日"),
    settled(2, 4, "日本"),
    settled(2, 9, "日"),
    settled(3, 1, "𠮷"),
  )
  expect add(text, [], [settled(2, 1, "𠮷"), wrong]) fails Misplaced { index: 1 }
}

test "a settlement replaces the older ones that it overlaps" {
  older = [settled(1, 1, "今日"), settled(1, 3, "本"), settled(1, 4, "屋")]
  expect add("今日本屋", older, [settled(1, 2, "日本")])
    == [settled(1, 4, "屋"), settled(1, 2, "日本")]
  expect add("今日本屋", [], [settled(1, 1, "今日"), settled(1, 2, "日本")]) fails Misplaced {
    index: 1,
  }
}

test "a settlement follows its paragraph, unless that's edited" {
  texts = Comparison("方へ\n今日は\nあ", "い\nう\n今日は\n方が")
  carried = carry_over([settled(1, 1, "方"), settled(2, 1, "今日")], texts)
  expect carried == Carried { kept: [settled(3, 1, "今日")], dropped: [settled(1, 1, "方")] }
}

// A paragraph as the editor knows it. `origin` is its number before the edit, if it was there.
data Paragraph { line: Line, origin: Int? }

fn text_of(paragraphs: [Paragraph]) -> Text {
  paragraphs.map(paragraph => "山{paragraph.line.name}").join("\n")
}

type Change = cut | paste | move_down

// Cuts the paragraphs in `start..end`, pastes copies of them at `to`, or moves them down to there.
fn edited(all: [Paragraph], change: Change, start: Int, end: Int, to: Int) -> List<Paragraph> {
  match change {
    :cut => all[..start] + all[end..]
    :paste =>
      all[..to] + all[start..end].map(each => Paragraph { ..each, origin: none }) + all[to..]
    :move_down => all[..start] + all[end..max(end, to)] + all[start..end] + all[max(end, to)..]
  }
}

type Lines = List<Line> where 1 <= it.size <= 8

// This knows which paragraph became which, though `carry_over` is given only the two texts.
test "a settlement stays with the very paragraph that it was made for, or is dropped" (
  lines: Lines,
  change: Change,
) {
  before = List.filled_by(lines.size, index => Paragraph { line: lines[index], origin: index + 1 })
  for end in 1..=before.size {
    for start in 0..end {
      for to in 0..=before.size {
        after = edited(before, change, start, end, to)
        (old_text, new_text) = (text_of(before), text_of(after))
        if new_text == old_text { continue }  // Nobody could see this edit.

        texts = Comparison(old_text, new_text)
        for origin in 1..=before.size {
          kept = carry_over([settled(origin, 1, "山")], texts).kept
          for settlement in kept { expect after[settlement.paragraph - 1].origin == origin }

          is_unique =
            [before, after].all(all => all.count(each => each.line == lines[origin - 1]) == 1)
          if is_unique { expect kept.size == 1 }
        }
      }
    }
  }
}
