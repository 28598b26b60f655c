fn kanji(at: Int) -> Text { "{Char.of(u32(0x4e00 + at)) else panic("it's a kanji")}" }

test "a vocabulary has at most 50,000 lines" {
  too_many =
    List.filled_by(50_001, at => Line { word: kanji(at / 250) + kanji(at % 250), reading: "よみ" })
  expect json.try_decode<Lines>(json.encode(too_many[..50_000])) is not none
  expect json.try_decode<Lines>(json.encode(too_many)) is none
}
