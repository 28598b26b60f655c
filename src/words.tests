import sim
import tasks
import ./glossaries { Entry }
import ./helpers { set_of, settled }
import ./unfamiliar { find_unfamiliar }
import ./vocabulary { Line, Vocabulary }

const entries: List<Entry> = [
  Entry { word: "山", readings: ["やま"] },
  Entry { word: "火", readings: ["ひ"] },
  Entry { word: "学校", readings: ["がっこう"] },
  Entry { word: "人々", readings: ["ひとびと"] },
  Entry { word: "今日", readings: ["きょう", "こんにち"] },
  Entry { word: "生", readings: ["なま"] },
  Entry { word: "生", followed_by: "き", readings: ["い"] },
  Entry { word: "生", followed_by: "まれ", readings: ["う"] },
  Entry { word: "方", readings: ["かた"] },
  Entry { word: "方", readings: ["ほう"] },
]

// Lists the unfamiliar words, each with its reading or a ?.
pub fn found_in(
  text: Str,
  learned: Str = "",
  settlements: [Settlement] = [],
  lines: [Line] = [],
  holds: [Hold] = [],
) -> Text {
  characters = japanese.characters(text)
  known = set_of(learned)
  find_unfamiliar(
    characters,
    Glossary(entries),
    settlements,
    holds,
    known,
    Vocabulary(lines, [], 2),
  )
    .map(each => "{characters[each.start..each.end].join("")}={each.reading else "?"}")
    .join(" ")
}

test "an ambiguous or missing reading is left open" {
  expect found_in("今日、川の方へ") == "今日=? 川=? 方=?"
}

test "a word is left open only if the digit or the full-size ケ is directly before it" {
  for before in "0123456789０１２３４５６７８９ケ".chars { expect found_in("{before}山") == "山=?" }
  for before in ["３\u{200b}", "３\u{200d}", "３\n", "３の", "ｹ", "ケ\u{3099}", "/", ":"] {
    expect found_in("{before}山") == "山=やま"
  }

  expect found_in("火ケ山と火３") == "火=ひ 山=? 火=ひ"

  fire = settled(1, 2, "火", "か")
  expect found_in("３火と山", settlements: [fire]) == "火=か 山=やま"
  expect found_in("３火山", settlements: [fire]) == "火=か 山=?"
}

test "a compound isn't guessed from its parts" { expect found_in("火山") == "火山=?" }

test "the entry with the longest matching ending wins" {
  expect found_in("生きる、生まれる、生まで、生") == "生=い 生=う 生=なま 生=なま"
}

test "a settlement applies to one place, even against the glossary" {
  settlements = [settled(2, 2, "今日", "きょう"), settled(2, 5, "山", "さん")]

  expect found_in("「今日の山\n「今日の山", settlements: settlements)
    == "今日=? 山=やま 今日=きょう 山=さん"
}

test "a settlement divides a run of kanji, and the rest is left open" {
  daily = settled(1, 1, "毎日", "まいにち")
  expect found_in("毎日学校へ", settlements: [daily]) == "毎日=まいにち 学校=?"

  school = settled(1, 2, "校", "こう")
  expect found_in("学校", settlements: [school]) == "学=? 校=こう"
  expect found_in("火校山と山", settlements: [school]) == "火=? 校=こう 山=? 山=やま"
}

test "a stale settlement is never put on other characters" {
  sim.allow_panics(1)
  stale = settled(1, 1, "山", "さん")
  expect tasks.isolated(() => found_in("火の山", settlements: [stale])) fails tasks.StopReport {
    ..,
  }
}

test "a word whose kanji are learned is divided and read like any other" {
  characters = japanese.characters("山と川と学校")
  found = find_all(characters, Glossary(entries), [], [], Set.of(["山", "川", "学"]))
  expect found.map(word => (word.position, word.reading else "?", word.has_unlearned_kanji))
    == [(1, "やま", false), (3, "?", false), (5, "がっこう", true)]
}

test "a hold on any part of a run holds all of it, and no other" {
  holds = [Hold { paragraph: 2, position: each(3, 4), length: 1 }]
  expect found_in("山の学校\n山の学校の山", holds: holds)
    == "山=やま 学校=がっこう 山=やま 学校=? 山=やま"
}
