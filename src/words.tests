import sim
import tasks
import ./glossaries { Entry }
import ./helpers { set_of, settled }
import ./vocabulary { Line }

const entries: List<Entry> = [
  Entry { word: "山", readings: ["やま"] },
  Entry { word: "火", readings: ["ひ"] },
  Entry { word: "学校", readings: ["がっこう"] },
  Entry { word: "人々", readings: ["ひとびと"] },
  Entry { word: "今日", readings: ["きょう", "こんにち"] },
  Entry { word: "生", readings: ["なま"] },
  Entry { word: "生", followed_by: "き", readings: ["い"] },
  Entry { word: "生", followed_by: "まれ", readings: ["う"] },
  Entry { word: "方", readings: ["かた"] },
  Entry { word: "方", readings: ["ほう"] },
]

// Lists the unfamiliar words, each with its reading or a ?.
fn found_in(
  text: Str,
  learned: Str = "",
  settlements: [Settlement] = [],
  lines: [Line] = [],
  holds: [Hold] = [],
) -> Text {
  characters = japanese.characters(text)
  known = set_of(learned)
  find_unfamiliar(
    characters,
    Glossary(entries),
    settlements,
    holds,
    known,
    Vocabulary(lines, [], 2),
  )
    .map(each => "{characters[each.start..each.end].join("")}={each.reading else "?"}")
    .join(" ")
}

test "a word is unfamiliar if any of its kanji is" {
  expect found_in("山の学校", learned: "山学") == "学校=がっこう"
  expect found_in("山の学校", learned: "学校") == "山=やま"
  expect found_in("人々", learned: "人") == "" and found_in("人々") == "人々=ひとびと"
  expect found_in("山\u{e0100}", learned: "山") == "山\u{e0100}=?"
}

test "an ambiguous or missing reading is left open" {
  expect found_in("今日、川の方へ") == "今日=? 川=? 方=?"
}

test "a word is left open only if the digit or the full-size ケ is directly before it" {
  for before in "0123456789０１２３４５６７８９ケ".chars { expect found_in("{before}山") == "山=?" }
  for before in ["３\u{200b}", "３\u{200d}", "３\n", "３の", "ｹ", "ケ\u{3099}", "/", ":"] {
    expect found_in("{before}山") == "山=やま"
  }

  expect found_in("火ケ山と火３") == "火=ひ 山=? 火=ひ"

  fire = settled(1, 2, "火", "か")
  expect found_in("３火と山", settlements: [fire]) == "火=か 山=やま"
  expect found_in("３火山", settlements: [fire]) == "火=か 山=?"
}

test "a compound isn't guessed from its parts" { expect found_in("火山") == "火山=?" }

test "the entry with the longest matching ending wins" {
  expect found_in("生きる、生まれる、生まで、生") == "生=い 生=う 生=なま 生=なま"
}

test "a settlement applies to one place, even against the glossary" {
  settlements = [settled(2, 2, "今日", "きょう"), settled(2, 5, "山", "さん")]

  expect found_in("「今日の山\n「今日の山", settlements: settlements)
    == "今日=? 山=やま 今日=きょう 山=さん"
}

test "a settlement divides a run of kanji, and the rest is left open" {
  daily = settled(1, 1, "毎日", "まいにち")
  expect found_in("毎日学校へ", settlements: [daily]) == "毎日=まいにち 学校=?"

  school = settled(1, 2, "校", "こう")
  expect found_in("学校", settlements: [school]) == "学=? 校=こう"
  expect found_in("火校山と山", settlements: [school]) == "火=? 校=こう 山=? 山=やま"
}

test "a stale settlement is never put on other characters" {
  sim.allow_panics(1)
  stale = settled(1, 1, "山", "さん")
  expect tasks.isolated(() => found_in("火の山", settlements: [stale])) fails tasks.StopReport {
    ..,
  }
}

test "a word whose kanji are learned is divided and read like any other" {
  characters = japanese.characters("山と川と学校")
  found = find_all(characters, Glossary(entries), [], [], Set.of(["山", "川", "学"]))
  expect found.map(word => (word.position, word.reading else "?", word.has_unlearned_kanji))
    == [(1, "やま", false), (3, "?", false), (5, "がっこう", true)]
}

test "a word's own line decides it, whatever it contains" {
  lines = [
    Line { word: "学校", reading: "がっこう" },
    Line { word: "学校山", reading: "まなびやま", known_from: 2 },
  ]

  for (reading, found) in [("まなびやま", ""), ("がっこうやま", "学校山=がっこうやま")] {
    whole = settled(1, 1, "学校山", reading)
    expect found_in("学校山", each("", "学校山"), [whole], lines) == found
  }
}

test "a line supplies no reading" {
  expect found_in("川", lines: [Line { word: "川", reading: "かわ", known_from: each(2, 3) }])
    == "川=?"
}

test "a hard spelling is found anywhere in a run, however long either is" {
  lines = [Line { word: "火" + "川".repeat(each(1, 31)), reading: "よみ" }]
  run = "山".repeat(each(0, 1, 40)) + lines[0].word + "山".repeat(each(0, 1, 40))
  expect found_in(run, learned: "山火川", lines: lines) == "{run}=?"
  expect found_in(run.replace("火", "火の"), learned: "山火川", lines: lines) == ""
}

test "a variation selector is part of its character, in a line as in the text" {
  variant = "山\u{e0100}"
  chosen = [settled(1, 1, variant, "やま")]
  plain = Line { word: "山", reading: "やま", known_from: 0 }
  expect found_in(variant, "山", chosen, [plain]) == "{variant}=やま"
  expect found_in(variant, "山", chosen, [Line { ..plain, word: variant }]) == ""

  // This is two code points, but a single character.
  mark = "〆\u{e0100}"
  expect found_in("{mark}山", learned: "山", lines: [Line { word: mark, reading: "しめ" }]) == ""
}

test "each part of a divided run is judged alone, even if that splits a hard word" {
  lines = [
    Line { word: "学校", reading: "がっこう" },
    Line { word: "人", reading: "ひと", known_from: 0 },
  ]
  half = settled(1, 1, "学", "がっ")
  expect found_in("学校", "学校", [half], lines) == ""

  person = settled(1, 1, "人", "ひと")
  expect found_in("人々", "", [person], lines) == "々=?"
}

test "a hard spelling of one character counts only in a held word that has no reading" {
  lines = [Line { word: "生", reading: "なま" }]
  holds = [Hold { paragraph: 1, position: 1, length: 3 }]
  expect found_in("毎生日と毎生日", "毎日生", [], lines, holds) == "毎生日=?"

  first = settled(1, 1, "毎", "まい")
  expect found_in("毎生日", "毎日生", [first], lines, holds) == "生日=?"
  expect found_in("毎生日", "毎日生", [first], lines) == ""
  expect found_in("毎生日", "毎日生", [Settlement { ..first, word: "毎生日" }], lines, holds) == ""
}

test "a hold on any part of a run holds all of it, and no other" {
  holds = [Hold { paragraph: 2, position: each(3, 4), length: 1 }]
  expect found_in("山の学校\n山の学校の山", holds: holds)
    == "山=やま 学校=がっこう 山=やま 学校=? 山=やま"
}
