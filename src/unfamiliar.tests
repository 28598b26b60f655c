import ./helpers { settled }
import ./vocabulary { Line }
import ./words { found_in }

test "a word is unfamiliar if any of its kanji is" {
  expect found_in("山の学校", learned: "山学") == "学校=がっこう"
  expect found_in("山の学校", learned: "学校") == "山=やま"
  expect found_in("人々", learned: "人") == "" and found_in("人々") == "人々=ひとびと"
  expect found_in("山\u{e0100}", learned: "山") == "山\u{e0100}=?"
}

test "a word's own line decides it, whatever it contains" {
  lines = [
    Line { word: "学校", reading: "がっこう" },
    Line { word: "学校山", reading: "まなびやま", known_from: 2 },
  ]

  for (reading, found) in [("まなびやま", ""), ("がっこうやま", "学校山=がっこうやま")] {
    whole = settled(1, 1, "学校山", reading)
    expect found_in("学校山", each("", "学校山"), [whole], lines) == found
  }
}

test "a line supplies no reading" {
  expect found_in("川", lines: [Line { word: "川", reading: "かわ", known_from: each(2, 3) }])
    == "川=?"
}

test "a hard spelling is found anywhere in a run, however long either is" {
  lines = [Line { word: "火" + "川".repeat(each(1, 31)), reading: "よみ" }]
  run = "山".repeat(each(0, 1, 40)) + lines[0].word + "山".repeat(each(0, 1, 40))
  expect found_in(run, learned: "山火川", lines: lines) == "{run}=?"
  expect found_in(run.replace("火", "火の"), learned: "山火川", lines: lines) == ""
}

test "a variation selector is part of its character, in a line as in the text" {
  variant = "山\u{e0100}"
  chosen = [settled(1, 1, variant, "やま")]
  plain = Line { word: "山", reading: "やま", known_from: 0 }
  expect found_in(variant, "山", chosen, [plain]) == "{variant}=やま"
  expect found_in(variant, "山", chosen, [Line { ..plain, word: variant }]) == ""

  // This is two code points, but a single character.
  mark = "〆\u{e0100}"
  expect found_in("{mark}山", learned: "山", lines: [Line { word: mark, reading: "しめ" }]) == ""
}

test "each part of a divided run is judged alone, even if that splits a hard word" {
  lines = [
    Line { word: "学校", reading: "がっこう" },
    Line { word: "人", reading: "ひと", known_from: 0 },
  ]
  half = settled(1, 1, "学", "がっ")
  expect found_in("学校", "学校", [half], lines) == ""

  person = settled(1, 1, "人", "ひと")
  expect found_in("人々", "", [person], lines) == "々=?"
}

test "a hard spelling of one character counts only in a held word that has no reading" {
  lines = [Line { word: "生", reading: "なま" }]
  holds = [Hold { paragraph: 1, position: 1, length: 3 }]
  expect found_in("毎生日と毎生日", "毎日生", [], lines, holds) == "毎生日=?"

  first = settled(1, 1, "毎", "まい")
  expect found_in("毎生日", "毎日生", [first], lines, holds) == "生日=?"
  expect found_in("毎生日", "毎日生", [first], lines) == ""
  expect found_in("毎生日", "毎日生", [Settlement { ..first, word: "毎生日" }], lines, holds) == ""
}
