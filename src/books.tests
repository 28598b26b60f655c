import ./japanese { Reading }

type Start = Int where 0 <= it <= 24
type Count = Int where 1 <= it <= 32

// Each entry is for 山 or 川, with or without an ending, and has some of 56 readings.
type Drawn = List<(Bool, Bool, Start, Count)> where it.size <= 12

fn reading(number: Int) -> Reading { "や".repeat(number / 8 + 1) + "ま".repeat(number % 8) }

test "a glossary is taken exactly when no word would have over 32 candidates" (drawn: Drawn) {
  entries = drawn.map(((is_mountain, has_ending, start, count)) => Entry {
    word: if is_mountain { "山" } else { "川" },
    followed_by: if has_ending { "の" } else { "" },
    readings: List.filled_by(count, at => reading(start + at)),
  })

  glossary = Glossary(entries)
  is_within_limit = ["山", "川"].all(word => {
    ["の", "へ"].all(next => glossary.candidates([word], [next]).size <= 32)
  })

  body = json.object()
    .put("revision", 1)
    .put("title", "山")
    .put("text", "山")
    .put("glossary", entries)
    .finish()
  expect (json.try_decode<NewBook>(body) is not none) == is_within_limit
  expect (json.try_decode<Edit>(body) is not none) == is_within_limit
}
