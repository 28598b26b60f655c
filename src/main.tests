// These tests run the real server on a simulated network, disk and clock.
import json
import tasks
import server/scenarios { Reply, TestClient, anonymous, kill, start }
import ./helpers { settled }
import ./pages { Page }
import ./vocabulary { Line }
import ./scenes/requests { hire, hire_team, released, shown, Team, vocabulary_at, with_server }
import ./scenes/samples { first_grade_kanji, glossary_of, house_lines, today_line }

test "a release that races the house's lines has only pages that were inspected" with scenarios {
  with_server(() => {
    team = hire_graded_team()
    book = team.approved_book("山と湖", graded_glossary)
    edition = team.put_edition(book, height: 20, columns: 4, grade: 2)
    proof = team.pages(edition)
    expect team.inspect(edition, proof).status() == 204

    lines = [`{"word":"山","reading":"やま"}`, `{"word":"湖","reading":"みずうみ","known_from":0}`]
    statuses = simulate(only: [], () => tasks.map_index(3, i => {
      if i == 2 {
        team.release(edition, proof).status()
      } else {
        team.editor.put("/vocabulary", vocabulary_at(2, [lines[i]])).status()
      }
    }))

    expect statuses[..2].sorted() == [200, 409]
    accepted = if statuses[0] == 200 { 0 } else { 1 }
    expect team.editor.get("/vocabulary").body == vocabulary_at(3, [lines[accepted]])
    expect shown(team.pages(edition)) == ["山(やま)と湖(みずうみ)", "山と湖"][accepted]

    latest = anonymous().get(released(edition))
    if statuses[2] == 201 {
      expect shown(latest) == "山と湖(みずうみ)"
    } else {
      expect statuses[2] == 409 and latest.status() == 404
    }
  })
}

test "only an editor replaces the house's vocabulary, and staff read it as it was sent"
    with scenarios {
  with_server(() => {
    team = hire_team()
    expect team.publisher.get("/vocabulary").body == vocabulary_at(1, [])
    saved = team.set_house_lines(house_lines)
    expect saved.status() == 200 and saved.body == vocabulary_at(2, house_lines)

    expect team.proofreader.put("/vocabulary", vocabulary_at(2, [])).status() == 403
    expect team.publisher.get("/vocabulary").body == vocabulary_at(2, house_lines)
    expect anonymous().get("/vocabulary").status() == 401

    others = [
      `{"word":"角","reading":"つの","known_from":0,"every_time":false}`,
      `{"word":"角","reading":"かど","known_from":12,"every_time":true}`,
    ]

    expect team.set_house_lines(others).status() == 200
    expect team.publisher.get("/vocabulary").body == vocabulary_at(3, others)
  })
}

// Sends back a vocabulary as it was `fetched`, with one more line at its start.
fn add_house_line(editor: TestClient, fetched: Str, line: Str) -> Reply {
  editor.put("/vocabulary", fetched.replace("[", "[{line},").replace(",]", "]"))
}

test "of two editors who each add a line to what they fetched, the second is refused"
    with scenarios {
  with_server(() => {
    (first, second) = (hire("eri", "editor"), hire("emi", "editor"))
    fetched = first.get("/vocabulary").body
    expect add_house_line(first, fetched, house_lines[0]).status() == 200
    expect add_house_line(second, fetched, house_lines[1]).status() == 409
    expect first.get("/vocabulary").json_at("vocabulary") == "[{house_lines[0]}]"
  })
}

const lake_line = `{"word":"湖","reading":"みずうみ"}`

test "the house's vocabulary is replaced only by naming its current revision" with scenarios {
  with_server(() => {
    (first, second) = (hire("eri", "editor"), hire("emi", "editor"))
    expect first.get("/vocabulary").body == vocabulary_at(1, [])
    saved = first.put("/vocabulary", vocabulary_at(1, [today_line]))
    expect saved.status() == 200 and saved.body == vocabulary_at(2, [today_line])

    for stale in [1, 3, 0, -1] {
      refusal = second.put("/vocabulary", vocabulary_at(stale, [lake_line]))
      expect refusal.status() == 409 and refusal.text_at("error") == "stale_revision"
      expect second.get("/vocabulary").body == saved.body
    }

    for unnamed in [`{"vocabulary":[`, `{"revision":null,"vocabulary":[`] {
      expect second.put("/vocabulary", unnamed + lake_line + "]}").status() == 400
      expect second.get("/vocabulary").body == saved.body
    }

    kill()
    start([])
    expect second.get("/vocabulary").body == saved.body
    both = second.put("/vocabulary", vocabulary_at(2, [today_line, lake_line]))
    expect both.status() == 200 and both.body == vocabulary_at(3, [today_line, lake_line])

    (editors, lines) = ([first, second], [today_line, lake_line])
    statuses = simulate(only: [], () => tasks.map_index(2, i => {
      editors[i].put("/vocabulary", vocabulary_at(3, [lines[i]])).status()
    }))

    expect statuses.sorted() == [200, 409]
    expect first.get("/vocabulary").body
      == vocabulary_at(4, [if statuses[0] == 200 { today_line } else { lake_line }])
  })
}

// In each shift, every one of three editors takes a turn, all at the same time.
type Turn = fetch | add_line | rest
type Shift = work([Turn; 3]) | crash
type Shifts = List<Shift> where 4 <= it.size <= 10

test "however editors take turns, the house has just the lines that were accepted" (shifts: Shifts)
    with scenarios {
  set_time_limit(2m)
  with_server(() => {
    editors = ["eri", "emi", "ema"].map(name => hire(name, "editor"))
    var copies = editors.map(editor => editor.get("/vocabulary").body), accepted = List<Text>()
    for at, shift in shifts {
      :work(turns) = shift else {
        kill()
        start([])
        continue
      }

      current = editors[0].get("/vocabulary").body
      lines = List.filled_by(3, i => json.encode(Line {
        word: "山",
        reading: "や".repeat(3 * at + i + 1),
      }))

      replies = tasks.map_index(3, i => {
        if turns[i] is :add_line {
          add_house_line(editors[i], copies[i], lines[i])
        } else {
          editors[i].get("/vocabulary")
        }
      })

      // Of those who started from the current lines, one is accepted.
      expected = accepted.size
        + if [0, 1, 2].any(i => turns[i] is :add_line and copies[i] == current) { 1 } else { 0 }
      for i, reply in replies {
        if turns[i] is :add_line and reply.status() == 200 { accepted.insert(0, lines[i]) }
        if turns[i] is not :rest and reply.status() != 409 { copies[i] = reply.body }
      }

      expect editors[0].get("/vocabulary").json_at("vocabulary") == "[{accepted.join(",")}]"
      expect accepted.size == expected
    }
  })
}

// Each of these spoils a vocabulary that has the house's lines before it.
const bad_lines = [
  `{"word":"山","reading":"やま","known_from":13}`,
  `{"word":"山","reading":"やま","known_from":-1}`,
  `{"word":"食べる","reading":"たべる"}`,
  `{"word":"山","reading":"yama"}`,
  `{"word":"山"}`,
  `{"word":"山","reading":"やま","every_time":1}`,
  `{"word":"今日","reading":"きょう","known_from":2}`,
]

test "a bad or repeated line leaves the house's vocabulary as it was" with scenarios {
  with_server(() => {
    team = hire_team()
    expect team.set_house_lines(house_lines).status() == 200
    for body in bad_lines.map(line => vocabulary_at(2, house_lines + [line]))
        + ["\{}", `{"revision":2}`] {
      expect team.editor.put("/vocabulary", body).status() == 400
      expect team.editor.get("/vocabulary").body == vocabulary_at(2, house_lines)
    }
  })
}

test "a book's own lines are drafted and approved as its glossary is" with scenarios {
  with_server(() => {
    team = hire_team()
    bare = team.editor.post("/books", `{"title":"山","text":"山"}`).text_at("id")
    expect team.editor.get("/books/{bare}").json_at("vocabulary") == "[]"

    (first, second) = ("[{house_lines[0]}]", "[{house_lines.join(",")}]")
    book = team.draft("山", lines: house_lines[..1])
    expect team.approve(book, 1).status() == 200
    expect team.draft_lines(book, house_lines).int_at("revision") == 2
    expect team.editor.patch(book, `{"revision":2,"title":"川"}`).status() == 200
    expect team.editor.get(book).json_at("vocabulary") == second
    expect team.editor.get("{book}/approved").json_at("vocabulary") == first

    expect team.approve(book, 3).status() == 200
    expect team.draft_lines(book, []).status() == 200
    expect team.editor.get(book).json_at("vocabulary") == "[]"
    expect team.editor.get("{book}/approved").json_at("vocabulary") == second
    expect team.editor.get("/vocabulary").body == vocabulary_at(1, [])
  })
}

test "a book with a bad or repeated line isn't saved" with scenarios {
  with_server(() => {
    team = hire_team()
    book = team.draft("山")
    for line in bad_lines {
      lines = house_lines[..] + [line]
      expect team.draft_lines(book, lines).status() == 400
      body = `{"title":"山","text":"山","vocabulary":[` + lines.join(",") + "]}"
      expect team.editor.post("/books", body).status() == 400
    }

    books = team.editor.get("/books")
    expect books.int_at("books.size") == 1 and books.int_at("books.0.revision") == 1
  })
}

const graded_glossary = `[{"word":"今日","readings":["きょう"]},{"word":"一日","readings":["いちにち","ついたち"]},{"word":"角","readings":["かど","つの"]},{"word":"友達","readings":["ともだち"]},{"word":"〆切","readings":["しめきり"]},{"word":"山","readings":["やま"]},{"word":"湖","readings":["みずうみ"]},{"word":"歳","readings":["さい"]}]`

// Returns a team whose house has its lines, and the lists of grades 1 and 2.
fn hire_graded_team() -> Team {
  team = hire_team()
  team.set_list(1, "一三日山学校")
  team.set_list(2, "今角切友")
  expect team.set_house_lines(house_lines).status() == 200
  team
}

fn Team.shown_to(self, book: Str, grade: Int) -> Text {
  shown(@pages(@put_edition(book, height: 20, columns: 4, grade: grade)))
}

const outing = "今日は友達と山へ。今日が〆切。"

test "a line makes a word unfamiliar or familiar, whatever its kanji" with scenarios {
  with_server(() => {
    team = hire_graded_team()
    book = team.approved_book(outing, graded_glossary)
    expect team.shown_to(book, 1) == "今日(きょう)は友達(ともだち)と山へ。今日が〆切(しめきり)。"
    expect team.reasons(team.put_edition(book, height: 20, columns: 4, grade: 1))
      == "今日(1,kanji) 友達(4,kanji) 今日(10,kanji) 〆切(13,kanji)"

    expect team.shown_to(book, 2) == "今日(きょう)は友達と山へ。今日が〆切(しめきり)。"
    expect team.reasons(team.put_edition(book, height: 20, columns: 4, grade: 2))
      == "今日(1,vocabulary) 今日(10,vocabulary) 〆切(13,vocabulary)"

    for grade in [3, 12] {
      expect team.shown_to(book, grade) == "今日は友達と山へ。今日が〆切(しめきり)。"
    }
  })
}

test "a word with a hard spelling is open until its reading says which word it is" with scenarios {
  with_server(() => {
    team = hire_graded_team()
    book = team.approved_book("一日と一日と角と三角", graded_glossary)
    expect team.shown_to(book, 4) == "一日と一日と角と三角"
    expect team.open_words(team.put_edition(book, height: 20, columns: 4, grade: 3))
      == "一日(1,1) 一日(1,4)"
    edition = team.put_edition(book, height: 20, columns: 4, grade: 2)
    expect team.open_words(edition) == "一日(1,1) 一日(1,4) 角(1,7)"
    expect team.pages(edition).text_at("error") == "open_questions"

    expect team.settle(book, [settled(1, 1, "一日", "いちにち")]).status() == 200
    expect team.settle(book, [settled(1, 4, "一日", "ついたち")]).status() == 200
    expect team.settle(book, [settled(1, 7, "角", "かど")]).status() == 200
    expect team.reasons(edition) == "一日(4,vocabulary)"
    expect shown(team.pages(edition)) == "一日と一日(ついたち)と角と三角"
  })
}

test "a run that contains a hard spelling is open until it's divided" with scenarios {
  with_server(() => {
    team = hire_graded_team()
    book = team.approved_book("今日学校へ。", graded_glossary)
    expect team.shown_to(book, 3) == "今日学校へ。"
    edition = team.put_edition(book, height: 20, columns: 4, grade: 2)
    expect team.open_words(edition) == "今日学校(1,1)"
    expect team.reasons(edition) == "今日学校(1,vocabulary)"
    expect team.proofreader.get("{edition}/words").json_at("words.0.candidates") == "[]"

    expect team.settle(book, [settled(1, 1, "今日", "きょう")]).status() == 200
    expect team.open_words(edition) == ""
    expect shown(team.pages(edition)) == "今日(きょう)学校へ。"
  })
}

test "a known line doesn't cover another reading, or a word that waits for one" with scenarios {
  with_server(() => {
    team = hire_graded_team()
    book = team.approved_book("友達といく。", graded_glossary)
    edition = team.put_edition(book, height: 20, columns: 4, grade: 2)
    expect shown(team.pages(edition)) == "友達といく。"
    expect team.settle(book, [settled(1, 1, "友達", "とも")]).status() == 200
    expect shown(team.pages(edition)) == "友達(とも)といく。"

    expect team.rewrite(book, "友達とゆく。").status() == 200
    expect team.open_words(edition) == "友達(1,1)" and team.reasons(edition) == "友達(1,kanji)"
    expect team.settle(book, [settled(1, 1, "友達", "ともだち")]).status() == 200
    expect shown(team.pages(edition)) == "友達とゆく。"

    age = team.approved_book("７歳", graded_glossary, [
      `{"word":"歳","reading":"さい","known_from":1}`,
    ])
    expect team.open_words(team.put_edition(age, height: 20, columns: 4, grade: 2)) == "歳(1,2)"
    expect team.settle(age, [settled(1, 2, "歳", "さい")]).status() == 200
    expect team.shown_to(age, 2) == "７歳"
  })
}

test "a book's approved lines replace the house's, in that book alone" with scenarios {
  with_server(() => {
    team = hire_graded_team()
    (book, other) =
      (team.approved_book(outing, graded_glossary), team.approved_book(outing, graded_glossary))
    lines = [
      `{"word":"今日","reading":"きょう","known_from":2}`,
      `{"word":"友達","reading":"ともだち","known_from":5}`,
    ]

    by_house = "今日(きょう)は友達と山へ。今日が〆切(しめきり)。"
    expect team.draft_lines(book, lines).status() == 200
    expect team.editor.get(book).json_at("vocabulary") == "[{lines.join(",")}]"
    expect team.shown_to(book, 2) == by_house

    expect team.approve(book, 2).status() == 200
    expect team.shown_to(book, 2) == "今日は友達(ともだち)と山へ。今日が〆切(しめきり)。"
    expect team.shown_to(other, 2) == by_house

    expect team.editor.patch(book, `{"revision":2,"title":"川"}`).status() == 200
    expect team.editor.get(book).json_at("vocabulary") == "[{lines.join(",")}]"

    // A line that's replaced doesn't make its spelling hard either.
    expect team.shown_to(team.approved_book("今日学校へ。", graded_glossary, lines), 2)
      == "今日学校へ。"
  })
}

test "a hard line with every_time gives its word an aid, and room for it, at every appearance"
    with scenarios {
  with_server(() => {
    team = hire_graded_team()
    book = team.approved_book("湖と湖と湖", graded_glossary)
    edition = team.put_edition(book, height: 5, columns: 4, grade: 2)
    expect shown(team.pages(edition)) == "湖(みずうみ)と湖と|湖"

    name = `{"word":"湖","reading":"みずうみ","known_from":3,"every_time":true}`
    expect team.draft_lines(book, [name]).status() == 200
    expect team.approve(book, 2).status() == 200
    proof = team.pages(edition)
    expect shown(proof) == "湖(みずうみ)と湖(みずうみ)|と湖(みずうみ)"
    columns = json.decode<Page>(proof.json_at("pages.0")).columns
    expect columns.map(column => column.runs.map(run => run.cells)) == [[2, 1, 2], [1, 2]]
    expect shown(team.pages(team.put_edition(book, height: 5, columns: 4, grade: 3)))
      == "湖と湖と湖"
  })
}

test "a change of either vocabulary keeps every settlement and hold" with scenarios {
  with_server(() => {
    team = hire_graded_team()
    book = team.approved_book("山へ\n湖へ", graded_glossary)
    edition = team.put_edition(book, height: 20, columns: 4, grade: 2)
    expect team.settle(book, [settled(1, 1, "山", "さん")]).status() == 200
    expect team.settle(book, [settled(2, 1, "湖", "うみ")]).status() == 200
    expect team.rewrite(book, "山に\n湖へ").status() == 200
    expect team.open_words(edition) == ""

    lines = [`{"word":"山","reading":"やま"}`, `{"word":"湖","reading":"うみ","known_from":0}`]
    expect team.set_house_lines(lines).status() == 200
    expect team.reasons(edition) == "山(1,vocabulary)" and team.open_words(edition) == "山(1,1)"

    expect team.draft_lines(book, [`{"word":"湖","reading":"うみ"}`]).status() == 200
    expect team.approve(book, 3).json_at("dropped_settlements") == "[]"
    expect team.open_words(edition) == "山(1,1)"
    expect team.editor.get("{edition}/words").text_at("words.1.reading") == "うみ"
  })
}

test "every_time counts only on the line that decides a word" with scenarios {
  with_server(() => {
    team = hire_graded_team()
    today = `{"word":"今日","reading":"きょう","every_time":true}`
    expect team.set_house_lines([today]).status() == 200

    book = team.approved_book("今日と今日と今日中と今日中と今日と今日", graded_glossary)
    for position in [7, 11] {
      expect team.settle(book, [settled(1, position, "今日中", "きょうじゅう")]).status() == 200
    }

    for position in [15, 18] {
      expect team.settle(book, [settled(1, position, "今日", "こんにち")]).status() == 200
    }

    expect team.shown_to(book, 1)
      == "今日(きょう)と今日(きょう)と今日中(きょうじゅう)と今日中と今日(こんにち)と今日"

    replaced =
      team.approved_book("今日と今日", graded_glossary, [`{"word":"今日","reading":"きょう"}`])
    expect team.shown_to(replaced, 1) == "今日(きょう)と今日"
  })
}

test "the house's lines shift only the pages that they change, and no release" with scenarios {
  with_server(() => {
    team = hire_graded_team()
    book = team.approved_book("山へ。", graded_glossary)
    edition = team.put_edition(book, height: 20, columns: 4, grade: 2)
    first = team.pages(edition)
    expect team.inspect(edition, first).status() == 204
    expect team.release(edition, first).status() == 201

    expect team.set_house_lines(house_lines).int_at("revision") == 3
    expect team.pages(edition).text_at("fingerprint") == first.text_at("fingerprint")

    with_lake = house_lines[..] + [`{"word":"湖","reading":"みずうみ"}`]
    expect team.set_house_lines(with_lake).status() == 200
    expect team.pages(edition).text_at("pages.0.status") == "inspected"

    expect team.set_house_lines(with_lake + [`{"word":"山","reading":"やま"}`]).status() == 200
    for _ in 0..2 {
      second = team.pages(edition)
      expect shown(second) == "山(やま)へ。" and second.text_at("pages.0.status") == "shifted"
      for (proof, code) in [(first, "stale_proof"), (second, "not_inspected")] {
        refusal = team.release(edition, proof)
        expect refusal.status() == 409 and refusal.text_at("error") == code
      }

      expect shown(anonymous().get("{released(edition)}/1")) == "山へ。"
      kill()
      start([])
    }
  })
}

test "a hard line covers its reading in the other kana, unless that has a line of its own"
    with scenarios {
  with_server(() => {
    team = hire_team()
    team.set_list(1, first_grade_kanji)
    book = team.approved_book("今日と今日", glossary_of([("今日", "キョウ")]), [today_line])
    edition = team.put_edition(book, height: 20, columns: 4, grade: 1)
    expect team.reasons(edition) == "今日(1,vocabulary) 今日(4,vocabulary)"
    expect shown(team.pages(edition)) == "今日(キョウ)と今日"

    always = `{"word":"今日","reading":"きょう","every_time":true}`
    cases: List<(List<Str>, Str)> = [
      ([always], "今日(キョウ)と今日(キョウ)"),
      ([always, `{"word":"今日","reading":"キょう"}`], "今日(キョウ)と今日(キョウ)"),
      ([always, `{"word":"今日","reading":"キョウ"}`], "今日(キョウ)と今日"),
      ([always, `{"word":"今日","reading":"キョウ","known_from":1}`], "今日と今日"),
      ([today_line, `{"word":"今日","reading":"キョウ","known_from":1}`], "今日と今日"),
      ([`{"word":"今日","reading":"キョー"}`], "今日と今日"),
    ]

    for (lines, expected) in cases {
      other_book = team.approved_book("今日と今日", glossary_of([("今日", "キョウ")]), lines)
      other = team.put_edition(other_book, height: 20, columns: 4, grade: 1)
      expect shown(team.pages(other)) == expected
    }
  })
}

test "a known line doesn't cover its reading in the other kana" with scenarios {
  with_server(() => {
    team = hire_team()
    team.set_list(1, first_grade_kanji)
    known = `{"word":"友達","reading":"ともだち","known_from":1}`
    book = team.approved_book("友達と", glossary_of([("友達", "トモダチ")]), [known])
    edition = team.put_edition(book, height: 20, columns: 4, grade: 1)
    expect shown(team.pages(edition)) == "友達(トモダチ)と"
    expect team.reasons(edition) == "友達(1,kanji)"
  })
}
