// Which words wait for a proofreader, and how their readings are settled.
import json
import server/scenarios
import ../helpers { settled }
import ../japanese { Reading, Spelling }
import ../vocabulary { Line }
import ./requests { hire_team, shown, with_server }
import ./samples { first_grade_kanji, glossary_of }

with scenarios

test "a proofreader settles each appearance of an ambiguous word" {
  with_server(() => {
    team = hire_team()
    book = team.approved_book("今日の山\n今日は")
    edition = team.put_edition(book, height: 4, first_page: 2)
    open = team.proofreader.get("{edition}/words?open=true")
    expect open.int_at("total") == 2 and open.int_at("words.1.paragraph") == 2
    expect open.json_at("words.0.candidates") == `["きょう","こんにち"]`
    expect open.text_at("words.1.context") == "今日の山\n【今日】は"

    expect team.settle(book, [settled(1, 1, "今日", "きょう")]).status() == 200
    expect team.pages(edition).text_at("error") == "open_questions"
    expect team.settle(book, [settled(2, 1, "今日", "こんにち")]).int_at("total") == 2
    expect shown(team.pages(edition)) == "今日(きょう)の山(やま)\n|今日(こんにち)は"

    // With the same reading, the second is a repeat.
    expect team.settle(book, [settled(2, 1, "今日", "きょう")]).int_at("total") == 2
    expect shown(team.pages(edition)) == "今日(きょう)の山(やま)\n|今日は"

    second = team.proofreader.get("{edition}/words?skip=1&limit=1")
    expect second.int_at("total") == 3 and second.int_at("words.size") == 1
    expect second.text_at("words.0.reading") == "やま"
    expect team.proofreader.get("{edition}/words?skip=9").int_at("words.size") == 0

    expect team.settle(book, [settled(3, 1, "今日", "きょう")]).text_at("error") == "misplaced"
    in_latin =
      `{"revision":1,"settlements":[{"paragraph":1,"position":1,"word":"今日","reading":"kyou"}]}`
    expect team.proofreader.post("{book}/settlements", in_latin).status() == 400
  })
}

test "an edit reopens only the readings in the paragraphs that it changes" {
  with_server(() => {
    team = hire_team()
    book = team.approved_book("今日の山\n今日は")
    edition = team.put_edition(book, height: 4, first_page: 2)
    expect team.settle(book, [settled(1, 1, "今日", "きょう")]).status() == 200
    expect team.settle(book, [settled(2, 1, "今日", "こんにち")]).status() == 200

    expect team.revise(book, 1, "今日も\n\n今日の山").status() == 200
    expect team.approve(book, 2).text_at("dropped_settlements.0.reading") == "こんにち"
    listed = team.proofreader.get("{edition}/words")
    expect listed.text_at("words.1.reading") == "きょう" and listed.int_at("words.1.paragraph") == 3
    expect team.proofreader.get("{edition}/words?open=true").int_at("total") == 1

    expect team.settle(book, [settled(1, 1, "今日", "きょう")], revision: 1).text_at("error")
      == "stale_revision"
  })
}

test "cutting one copy of a repeated line doesn't give its reading to the other" {
  with_server(() => {
    team = hire_team()
    book = team.approved_book("今日は\nあめだ\n今日は\nとあいさつした")
    edition = team.put_edition(book, height: 4, first_page: 2)
    expect team.settle(book, [settled(1, 1, "今日", "きょう")]).status() == 200
    expect team.settle(book, [settled(3, 1, "今日", "こんにち")]).status() == 200

    expect team.revise(book, 1, "今日は\nとあいさつした").status() == 200
    expect team.approve(book, 2).int_at("dropped_settlements.size") == 2
    expect team.pages(edition).text_at("error") == "open_questions"
  })
}

test "a word after a digit or a full-size ケ waits for a proofreader" {
  with_server(() => {
    team = hire_team()
    book =
      team.approved_book("３日と5日と３ケ月とその日", glossary_of([("日", "ひ"), ("月", "つき")]))
    edition = team.put_edition(book, height: 20, columns: 4)
    expect team.open_words(edition) == "日(1,2) 日(1,5) 月(1,9)"
    expect team.pages(edition).text_at("error") == "open_questions"
    team.set_list(1, "日月")
    expect team.pages(team.put_edition(book, height: 4, first_page: 2, grade: 1)).status() == 200

    expect team.settle(book, [settled(1, 2, "日", "か")]).status() == 200
    expect team.settle(book, [settled(1, 5, "日", "か")]).status() == 200
    expect team.settle(book, [settled(1, 9, "月", "げつ")]).status() == 200
    expect shown(team.pages(edition)) == "３日(か)と5日と３ケ月(げつ)とその日(ひ)"
  })
}

test "once part of a run is settled, the rest waits for a proofreader" {
  with_server(() => {
    team = hire_team()
    team.set_list(1, first_grade_kanji)
    readings: List<(Spelling, Reading)> = [("山", "やま"), ("富士", "ふじ")]
    book = team.approved_book("富士山と山", glossary_of(readings))
    edition = team.put_edition(book, height: 20, columns: 4, grade: 1)
    expect team.settle(book, [settled(1, 1, "富士", "ふじ")]).status() == 200
    team.expect_waiting(edition, "山(1,3)")
    expect team.editor.get("{edition}/words?open=true").json_at("words.0.candidates") == `["やま"]`
    expect team.settle(book, [settled(1, 3, "山", "さん")]).status() == 200
    expect shown(team.pages(edition)) == "富士(ふじ)山(さん)と山(やま)"

    second = team.approved_book("富士山と山", glossary_of(readings))
    its_edition = team.put_edition(second, height: 20, columns: 4, grade: 1)
    expect team.settle(second, [settled(1, 3, "山", "さん")]).status() == 200
    team.expect_waiting(its_edition, "富士(1,1)")
  })
}

test "a familiar part of a run needn't wait, and what's left of a replaced settlement does" {
  with_server(() => {
    team = hire_team()
    team.set_list(1, first_grade_kanji)
    book = team.approved_book("火山と湖学校", glossary_of([("山", "やま")]))
    edition = team.put_edition(book, height: 20, columns: 4, grade: 1)
    expect team.settle(book, [settled(1, 1, "火山", "かざん")]).status() == 200
    expect team.settle(book, [settled(1, 4, "湖", "みずうみ")]).status() == 200
    expect team.open_words(edition) == ""
    expect shown(team.pages(edition)) == "火山(かざん)と湖(みずうみ)学校"

    expect team.settle(book, [settled(1, 1, "火", "か")]).status() == 200
    team.expect_waiting(edition, "山(1,2)")
  })
}

test "a private-use character is a kanji, and one word with those beside it" {
  gaiji = each("\u{e000}", "\u{f0000}", "\u{10fffd}")
  with_server(() => {
    team = hire_team()
    team.set_list(1, first_grade_kanji)
    (name, text) = ("{gaiji}田", "{gaiji}田さんと田")
    book = team.approved_book(text, glossary_of([("田", "た")]))
    edition = team.put_edition(book, height: 20, columns: 4, grade: 1)
    team.expect_waiting(edition, "{name}(1,1)")
    open = team.proofreader.get("{edition}/words?open=true")
    expect open.json_at("words.0.candidates") == "[]" and open.text_at("words.0.reason") == "kanji"

    expect team.settle(book, [settled(1, 1, name, "よしだ")]).status() == 200
    listed_book = team.approved_book(text, glossary_of([("田", "た"), (name, "よしだ")]))
    listed = team.put_edition(listed_book, height: 20, columns: 4, grade: 1)
    for path in [edition, listed] {
      proof = team.pages(path)
      expect shown(proof) == "{name}(よしだ)さんと田(た)"
      expect proof.text_at("pages.0.columns.0.runs.0.text") == name
    }

    team.set_list(1, first_grade_kanji + name)
    for path in [edition, listed] { expect shown(team.pages(path)) == text }

    line = json.encode(Line { word: name, reading: "よしだ" })
    expect team.set_house_lines([line]).status() == 200
    expect shown(team.pages(edition)) == "{name}(よしだ)さんと田"
  })
}

test "a word after か or ツ takes the glossary's reading, unless that has a second" {
  with_server(() => {
    team = hire_team()
    readings: List<(Spelling, Reading)> = [("月", "つき"), ("三", "さん"), ("星", "ほし")]
    book = team.approved_book("３か月と三ツ星", glossary_of(readings))
    edition = team.put_edition(book, height: 10)
    expect shown(team.pages(edition)) == "３か月(つき)と三(さん)ツ星(ほし)"

    change = `{"revision":1,"glossary":` + glossary_of(readings + [("月", "げつ")]) + "}"
    expect team.editor.patch(book, change).status() == 200
    expect team.approve(book, 2).status() == 200
    team.expect_waiting(edition, "月(1,3)")
  })
}
