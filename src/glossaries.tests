test "an ending matches a kana whose voicing mark is a code point of its own" {
  rises = Glossary([
    Entry { word: "上", readings: ["うえ"] },
    Entry { word: "上", followed_by: "がる", readings: ["あ"] },
    Entry { word: "上", followed_by: "か", readings: ["かみ"] },
  ])

  expect rises.candidates(["上"], [each("が", "か\u{3099}"), "る"]) == ["あ"]
  expect rises.candidates(["上"], [each("が", "か\u{3099}"), "ら"]) == ["うえ"]
}
