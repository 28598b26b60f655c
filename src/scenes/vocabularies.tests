// What the vocabularies make of an edition's words and pages.
import json
import tasks
import server/scenarios { anonymous, kill, start }
import ../helpers { settled }
import ../pages { Page }
import ./requests { hire_team, released, shown, Team, vocabulary_at, with_server }
import ./samples { first_grade_kanji, glossary_of, house_lines, today_line }

with scenarios

const graded_glossary = `[{"word":"今日","readings":["きょう"]},{"word":"一日","readings":["いちにち","ついたち"]},{"word":"角","readings":["かど","つの"]},{"word":"友達","readings":["ともだち"]},{"word":"〆切","readings":["しめきり"]},{"word":"山","readings":["やま"]},{"word":"湖","readings":["みずうみ"]},{"word":"歳","readings":["さい"]}]`

const outing = "今日は友達と山へ。今日が〆切。"

// Returns a team whose house has its lines, and the lists of grades 1 and 2.
fn hire_graded_team() -> Team {
  team = hire_team()
  team.set_list(1, "一三日山学校")
  team.set_list(2, "今角切友")
  expect team.set_house_lines(house_lines).status() == 200
  team
}

fn Team.shown_to(self, book: Str, grade: Int) -> Text {
  shown(@pages(@put_edition(book, height: 20, columns: 4, grade: grade)))
}

test "a line makes a word unfamiliar or familiar, whatever its kanji" {
  with_server(() => {
    team = hire_graded_team()
    book = team.approved_book(outing, graded_glossary)
    expect team.shown_to(book, 1) == "今日(きょう)は友達(ともだち)と山へ。今日が〆切(しめきり)。"
    expect team.reasons(team.put_edition(book, height: 20, columns: 4, grade: 1))
      == "今日(1,kanji) 友達(4,kanji) 今日(10,kanji) 〆切(13,kanji)"

    expect team.shown_to(book, 2) == "今日(きょう)は友達と山へ。今日が〆切(しめきり)。"
    expect team.reasons(team.put_edition(book, height: 20, columns: 4, grade: 2))
      == "今日(1,vocabulary) 今日(10,vocabulary) 〆切(13,vocabulary)"

    for grade in [3, 12] {
      expect team.shown_to(book, grade) == "今日は友達と山へ。今日が〆切(しめきり)。"
    }
  })
}

test "a word with a hard spelling is open until its reading says which word it is" {
  with_server(() => {
    team = hire_graded_team()
    book = team.approved_book("一日と一日と角と三角", graded_glossary)
    expect team.shown_to(book, 4) == "一日と一日と角と三角"
    expect team.open_words(team.put_edition(book, height: 20, columns: 4, grade: 3))
      == "一日(1,1) 一日(1,4)"
    edition = team.put_edition(book, height: 20, columns: 4, grade: 2)
    expect team.open_words(edition) == "一日(1,1) 一日(1,4) 角(1,7)"
    expect team.pages(edition).text_at("error") == "open_questions"

    expect team.settle(book, [settled(1, 1, "一日", "いちにち")]).status() == 200
    expect team.settle(book, [settled(1, 4, "一日", "ついたち")]).status() == 200
    expect team.settle(book, [settled(1, 7, "角", "かど")]).status() == 200
    expect team.reasons(edition) == "一日(4,vocabulary)"
    expect shown(team.pages(edition)) == "一日と一日(ついたち)と角と三角"
  })
}

test "a run that contains a hard spelling is open until it's divided" {
  with_server(() => {
    team = hire_graded_team()
    book = team.approved_book("今日学校へ。", graded_glossary)
    expect team.shown_to(book, 3) == "今日学校へ。"
    edition = team.put_edition(book, height: 20, columns: 4, grade: 2)
    expect team.open_words(edition) == "今日学校(1,1)"
    expect team.reasons(edition) == "今日学校(1,vocabulary)"
    expect team.proofreader.get("{edition}/words").json_at("words.0.candidates") == "[]"

    expect team.settle(book, [settled(1, 1, "今日", "きょう")]).status() == 200
    expect team.open_words(edition) == ""
    expect shown(team.pages(edition)) == "今日(きょう)学校へ。"
  })
}

test "a known line doesn't cover another reading, or a word that waits for one" {
  with_server(() => {
    team = hire_graded_team()
    book = team.approved_book("友達といく。", graded_glossary)
    edition = team.put_edition(book, height: 20, columns: 4, grade: 2)
    expect shown(team.pages(edition)) == "友達といく。"
    expect team.settle(book, [settled(1, 1, "友達", "とも")]).status() == 200
    expect shown(team.pages(edition)) == "友達(とも)といく。"

    expect team.rewrite(book, "友達とゆく。").status() == 200
    expect team.open_words(edition) == "友達(1,1)" and team.reasons(edition) == "友達(1,kanji)"
    expect team.settle(book, [settled(1, 1, "友達", "ともだち")]).status() == 200
    expect shown(team.pages(edition)) == "友達とゆく。"

    age = team.approved_book("７歳", graded_glossary, [
      `{"word":"歳","reading":"さい","known_from":1}`,
    ])
    expect team.open_words(team.put_edition(age, height: 20, columns: 4, grade: 2)) == "歳(1,2)"
    expect team.settle(age, [settled(1, 2, "歳", "さい")]).status() == 200
    expect team.shown_to(age, 2) == "７歳"
  })
}

test "a book's approved lines replace the house's, in that book alone" {
  with_server(() => {
    team = hire_graded_team()
    (book, other) =
      (team.approved_book(outing, graded_glossary), team.approved_book(outing, graded_glossary))
    lines = [
      `{"word":"今日","reading":"きょう","known_from":2}`,
      `{"word":"友達","reading":"ともだち","known_from":5}`,
    ]

    by_house = "今日(きょう)は友達と山へ。今日が〆切(しめきり)。"
    expect team.draft_lines(book, lines).status() == 200
    expect team.editor.get(book).json_at("vocabulary") == "[{lines.join(",")}]"
    expect team.shown_to(book, 2) == by_house

    expect team.approve(book, 2).status() == 200
    expect team.shown_to(book, 2) == "今日は友達(ともだち)と山へ。今日が〆切(しめきり)。"
    expect team.shown_to(other, 2) == by_house

    expect team.editor.patch(book, `{"revision":2,"title":"川"}`).status() == 200
    expect team.editor.get(book).json_at("vocabulary") == "[{lines.join(",")}]"

    // A line that's replaced doesn't make its spelling hard either.
    expect team.shown_to(team.approved_book("今日学校へ。", graded_glossary, lines), 2)
      == "今日学校へ。"
  })
}

test "a hard line with every_time gives its word an aid, and room for it, at every appearance" {
  with_server(() => {
    team = hire_graded_team()
    book = team.approved_book("湖と湖と湖", graded_glossary)
    edition = team.put_edition(book, height: 5, columns: 4, grade: 2)
    expect shown(team.pages(edition)) == "湖(みずうみ)と湖と|湖"

    name = `{"word":"湖","reading":"みずうみ","known_from":3,"every_time":true}`
    expect team.draft_lines(book, [name]).status() == 200
    expect team.approve(book, 2).status() == 200
    proof = team.pages(edition)
    expect shown(proof) == "湖(みずうみ)と湖(みずうみ)|と湖(みずうみ)"
    columns = json.decode<Page>(proof.json_at("pages.0")).columns
    expect columns.map(column => column.runs.map(run => run.cells)) == [[2, 1, 2], [1, 2]]
    expect shown(team.pages(team.put_edition(book, height: 5, columns: 4, grade: 3)))
      == "湖と湖と湖"
  })
}

test "a change of either vocabulary keeps every settlement and hold" {
  with_server(() => {
    team = hire_graded_team()
    book = team.approved_book("山へ\n湖へ", graded_glossary)
    edition = team.put_edition(book, height: 20, columns: 4, grade: 2)
    expect team.settle(book, [settled(1, 1, "山", "さん")]).status() == 200
    expect team.settle(book, [settled(2, 1, "湖", "うみ")]).status() == 200
    expect team.rewrite(book, "山に\n湖へ").status() == 200
    expect team.open_words(edition) == ""

    lines = [`{"word":"山","reading":"やま"}`, `{"word":"湖","reading":"うみ","known_from":0}`]
    expect team.set_house_lines(lines).status() == 200
    expect team.reasons(edition) == "山(1,vocabulary)" and team.open_words(edition) == "山(1,1)"

    expect team.draft_lines(book, [`{"word":"湖","reading":"うみ"}`]).status() == 200
    expect team.approve(book, 3).json_at("dropped_settlements") == "[]"
    expect team.open_words(edition) == "山(1,1)"
    expect team.editor.get("{edition}/words").text_at("words.1.reading") == "うみ"
  })
}

test "every_time counts only on the line that decides a word" {
  with_server(() => {
    team = hire_graded_team()
    today = `{"word":"今日","reading":"きょう","every_time":true}`
    expect team.set_house_lines([today]).status() == 200

    book = team.approved_book("今日と今日と今日中と今日中と今日と今日", graded_glossary)
    for position in [7, 11] {
      expect team.settle(book, [settled(1, position, "今日中", "きょうじゅう")]).status() == 200
    }

    for position in [15, 18] {
      expect team.settle(book, [settled(1, position, "今日", "こんにち")]).status() == 200
    }

    expect team.shown_to(book, 1)
      == "今日(きょう)と今日(きょう)と今日中(きょうじゅう)と今日中と今日(こんにち)と今日"

    replaced =
      team.approved_book("今日と今日", graded_glossary, [`{"word":"今日","reading":"きょう"}`])
    expect team.shown_to(replaced, 1) == "今日(きょう)と今日"
  })
}

test "the house's lines shift only the pages that they change, and no release" {
  with_server(() => {
    team = hire_graded_team()
    book = team.approved_book("山へ。", graded_glossary)
    edition = team.put_edition(book, height: 20, columns: 4, grade: 2)
    first = team.pages(edition)
    expect team.inspect(edition, first).status() == 204
    expect team.release(edition, first).status() == 201

    expect team.set_house_lines(house_lines).int_at("revision") == 3
    expect team.pages(edition).text_at("fingerprint") == first.text_at("fingerprint")

    with_lake = house_lines[..] + [`{"word":"湖","reading":"みずうみ"}`]
    expect team.set_house_lines(with_lake).status() == 200
    expect team.pages(edition).text_at("pages.0.status") == "inspected"

    expect team.set_house_lines(with_lake + [`{"word":"山","reading":"やま"}`]).status() == 200
    for _ in 0..2 {
      second = team.pages(edition)
      expect shown(second) == "山(やま)へ。" and second.text_at("pages.0.status") == "shifted"
      for (proof, code) in [(first, "stale_proof"), (second, "not_inspected")] {
        refusal = team.release(edition, proof)
        expect refusal.status() == 409 and refusal.text_at("error") == code
      }

      expect shown(anonymous().get("{released(edition)}/1")) == "山へ。"
      kill()
      start([])
    }
  })
}

test "a hard line covers its reading in the other kana, unless that has a line of its own" {
  with_server(() => {
    team = hire_team()
    team.set_list(1, first_grade_kanji)
    book = team.approved_book("今日と今日", glossary_of([("今日", "キョウ")]), [today_line])
    edition = team.put_edition(book, height: 20, columns: 4, grade: 1)
    expect team.reasons(edition) == "今日(1,vocabulary) 今日(4,vocabulary)"
    expect shown(team.pages(edition)) == "今日(キョウ)と今日"

    always = `{"word":"今日","reading":"きょう","every_time":true}`
    cases: List<(List<Str>, Str)> = [
      ([always], "今日(キョウ)と今日(キョウ)"),
      ([always, `{"word":"今日","reading":"キょう"}`], "今日(キョウ)と今日(キョウ)"),
      ([always, `{"word":"今日","reading":"キョウ"}`], "今日(キョウ)と今日"),
      ([always, `{"word":"今日","reading":"キョウ","known_from":1}`], "今日と今日"),
      ([today_line, `{"word":"今日","reading":"キョウ","known_from":1}`], "今日と今日"),
      ([`{"word":"今日","reading":"キョー"}`], "今日と今日"),
    ]

    for (lines, expected) in cases {
      other_book = team.approved_book("今日と今日", glossary_of([("今日", "キョウ")]), lines)
      other = team.put_edition(other_book, height: 20, columns: 4, grade: 1)
      expect shown(team.pages(other)) == expected
    }
  })
}

test "a known line doesn't cover its reading in the other kana" {
  with_server(() => {
    team = hire_team()
    team.set_list(1, first_grade_kanji)
    known = `{"word":"友達","reading":"ともだち","known_from":1}`
    book = team.approved_book("友達と", glossary_of([("友達", "トモダチ")]), [known])
    edition = team.put_edition(book, height: 20, columns: 4, grade: 1)
    expect shown(team.pages(edition)) == "友達(トモダチ)と"
    expect team.reasons(edition) == "友達(1,kanji)"
  })
}

test "a release that races the house's lines has only pages that were inspected" {
  with_server(() => {
    team = hire_graded_team()
    book = team.approved_book("山と湖", graded_glossary)
    edition = team.put_edition(book, height: 20, columns: 4, grade: 2)
    proof = team.pages(edition)
    expect team.inspect(edition, proof).status() == 204

    lines = [`{"word":"山","reading":"やま"}`, `{"word":"湖","reading":"みずうみ","known_from":0}`]
    statuses = simulate(only: [], () => tasks.map_index(3, i => {
      if i == 2 {
        team.release(edition, proof).status()
      } else {
        team.editor.put("/vocabulary", vocabulary_at(2, [lines[i]])).status()
      }
    }))

    expect statuses[..2].sorted() == [200, 409]
    accepted = if statuses[0] == 200 { 0 } else { 1 }
    expect team.editor.get("/vocabulary").body == vocabulary_at(3, [lines[accepted]])
    expect shown(team.pages(edition)) == ["山(やま)と湖(みずうみ)", "山と湖"][accepted]

    latest = anonymous().get(released(edition))
    if statuses[2] == 201 {
      expect shown(latest) == "山と湖(みずうみ)"
    } else {
      expect statuses[2] == 409 and latest.status() == 404
    }
  })
}
