// These tests run the real server on a simulated network, disk and clock.
import json { Json }
import tasks
import server/access_test { Customer }
import server/request_search
import server/scenarios { Reply, TestClient, anonymous, as_user }
import ./pages { Page }

fn with_server(scenario: fn()) {
  scenarios.run(main, settings: ["ADMIN_NAME=root", "ADMIN_PASSWORD=root password"], scenario)
}

fn log_in(name: Str) -> TestClient {
  as_user(name)
    .with_login(anonymous().post("/login", "name={name}&password={name}+password", :form))
}

fn add_account(admin: TestClient, name: Str, role: Str) -> Reply {
  body = json.object().put("name", name).put("password", "{name} password").put("role", role)
  admin.post("/staff", body.finish())
}

fn hire(name: Str, role: Str) -> TestClient {
  expect add_account(log_in("root"), name, role).status() == 201
  log_in(name)
}

test "only an editor sets a grade's list, and only to kanji" with scenarios {
  with_server(() => {
    editor = hire("eri", "editor")
    expect editor.put("/grades/1", `{"kanji":"山川"}`).text_at("kanji") == "山川"
    expect editor.get("/grades").json_at("grades") == `[{"grade":1,"kanji":"山川"}]`
    expect editor.put("/grades/1", `{"kanji":"山、川"}`).status() == 400
    expect editor.put("/grades/13", `{"kanji":"山"}`).status() == 404
    expect hire("pia", "publisher").put("/grades/1", `{"kanji":"山"}`).status() == 403
    expect anonymous().put("/grades/1", `{"kanji":"山"}`).status() == 401
  })
}

data Team { editor: TestClient, proofreader: TestClient, publisher: TestClient }

fn hire_team(name: Str = "kodama") -> Team {
  Team {
    editor: hire("{name}_editor", "editor"),
    proofreader: hire("{name}_proofreader", "proofreader"),
    publisher: hire("{name}_publisher", "publisher"),
  }
}

const glossary = `[{"word":"山","readings":["やま"]},{"word":"湖","readings":["みずうみ"]},{"word":"今日","readings":["きょう","こんにち"]},{"word":"生","followed_by":"き","readings":["い"]}]`

// Returns the path of a new book.
fn Team.draft(self, text: Str, title: Str = "山の本") -> Text {
  body = `{"title":`
    + json.quote(title)
    + `,"text":`
    + json.quote(text)
    + `,"glossary":`
    + glossary
    + "}"
  "/books/{@editor.post("/books", body).text_at("id")}"
}

fn Team.revise(self, book: Str, revision: Int, text: Str) -> Reply {
  @editor.patch(book, json.object().put("revision", revision).put("text", text).finish())
}

fn Team.approve(self, book: Str, revision: Int) -> Reply {
  @proofreader.put("{book}/approved", json.object().put("revision", revision).finish())
}

test "an edit changes the approved text only once a proofreader approves it" with scenarios {
  with_server(() => {
    team = hire_team()
    book = team.draft("山だ。")
    expect team.editor.get("{book}/approved").text_at("error") == "not_approved"
    expect team.approve(book, 1).int_at("approved_revision") == 1

    expect team.revise(book, 1, "湖だ。").int_at("revision") == 2
    expect team.editor.get(book).text_at("text") == "湖だ。"
    expect team.editor.get(book).int_at("glossary.size") == 4
    expect team.editor.get("{book}/approved").text_at("text") == "山だ。"
    expect team.editor.get("/books").int_at("books.0.approved_revision") == 1

    expect team.approve(book, 1).text_at("error") == "stale_revision"
    expect team.approve(book, 2).status() == 200
    expect team.editor.get("{book}/approved").text_at("text") == "湖だ。"
    expect team.editor.get("/books/missing/approved").status() == 404
  })
}

test "a text that's blank or has a control character is refused" with scenarios {
  with_server(() => {
    team = hire_team()
    book = team.draft("山だ。")
    for text in ["", "\n", "山\r\n", "山\t", "山\u{2028}"] {
      expect team.revise(book, 1, text).status() == 400
    }
  })
}

test "of two edits to the same revision, only one is saved" with scenarios {
  with_server(() => {
    team = hire_team()
    book = team.draft("山だ。")
    statuses =
      simulate(only: [], () => tasks.map_index(2, i => team.revise(book, 1, "{i}").status()))
    expect statuses.sorted() == [200, 409]
    expect team.editor.get(book).text_at("text") == if statuses[0] == 200 { "0" } else { "1" }
  })
}

// Returns the path of an edition whose pages each have one column of four cells, from page 2.
fn Team.add_edition(self, book: Str, grade: Int = 0) -> Text {
  path = "{book}/editions/grade-{grade}"
  settings = json.object().put("grade", grade).put("column_height", 4).put("columns_per_page", 1)
  expect @editor.put(path, settings.put("first_page", 2).finish()).status() == 200
  path
}

// Returns the paths of a new book with an approved text, and of its edition for grade 0.
fn Team.set_up(self, text: Str) -> (Text, Text) {
  book = @draft(text)
  expect @approve(book, 1).status() == 200
  (book, @add_edition(book))
}

// Shows a reply's pages with a | between columns, and each aid in brackets.
fn shown(reply: Reply) -> Text {
  columns = json.decode<List<Page>>(reply.json_at("pages")).flat_map(page => page.columns)
  columns
    .map(
      column => column.runs.map(run => run.text + (run.aid.map(aid => "({aid})") else "")).join("")
    )
    .join("|")
}

fn Team.pages(self, edition: Str) -> Reply { @proofreader.get("{edition}/pages") }

test "each edition aids what its readers haven't learned by their grade" with scenarios {
  with_server(() => {
    team = hire_team()
    expect team.editor.put("/grades/1", `{"kanji":"山"}`).status() == 200
    expect team.editor.put("/grades/3", `{"kanji":"湖"}`).status() == 200
    (book, youngest) = team.set_up("山と湖。")
    expect shown(team.pages(youngest)) == "山(やま)と湖(みずうみ)。"
    expect shown(team.pages(team.add_edition(book, 1))) == "山と湖(みずうみ)。"
    expect shown(team.pages(team.add_edition(book, 2))) == "山と湖(みずうみ)。"
    expect shown(team.pages(team.add_edition(book, 3))) == "山と湖。"
    expect team.editor.get("{book}/editions").int_at("editions.size") == 4
  })
}

test "an edit moves the aids along with the breaks, once it's approved" with scenarios {
  with_server(() => {
    team = hire_team()
    (book, edition) = team.set_up("山のうえの、山へ")
    expect team.revise(book, 1, "山のずっとうえの、山へ").status() == 200
    expect shown(team.pages(edition)) == "山(やま)のうえ|の、山へ"
    expect team.approve(book, 2).status() == 200
    expect shown(team.pages(edition)) == "山(やま)のずっ|とうえの、|山(やま)へ"
  })
}

test "an editor's punctuation rules replace the usual ones" with scenarios {
  with_server(() => {
    team = hire_team()
    (_, edition) = team.set_up("「わーーーっ」")
    expect team.pages(edition).text_at("error") == "too_long"

    loose = `{"grade":0,"column_height":3,"columns_per_page":1,"punctuation":{"not_at_start":"」"}}`
    expect team.editor.put(edition, loose).status() == 200
    expect shown(team.pages(edition)) == "「わー|ーー|っ」"
  })
}

test "a mark that's listed just before a half-width voicing mark still counts" with scenarios {
  with_server(() => {
    team = hire_team()
    (_, edition) = team.set_up("ｱｲｶﾞ･ｴ")
    half =
      `{"grade":0,"column_height":3,"columns_per_page":1,"punctuation":{"not_at_start":"､･ﾞﾟ"}}`
    expect team.editor.put(edition, half).status() == 200
    expect shown(team.pages(edition)) == "ｱｲ|ｶﾞ･ｴ"
  })
}

test "an edition has no pages until its text is approved and its readings are known"
    with scenarios {
  with_server(() => {
    team = hire_team()
    book = team.draft("今日の山")
    edition = team.add_edition(book)
    expect team.pages(edition).text_at("error") == "not_approved"
    expect team.approve(book, 1).status() == 200
    expect team.pages(edition).text_at("error") == "open_questions"
    expect team.pages("{book}/editions/missing").status() == 404
  })
}

// Settles the reading of a 今日 at the start of a paragraph.
fn Team.settle(self, book: Str, revision: Int, paragraph: Int, reading: Str) -> Reply {
  one = json.object()
    .put("paragraph", paragraph)
    .put("position", 1)
    .put("word", "今日")
    .put("reading", reading)
  @proofreader.post(
    "{book}/settlements",
    "\{\"revision\":{revision},\"settlements\":[{one.finish()}]}",
  )
}

test "a proofreader settles each appearance of an ambiguous word" with scenarios {
  with_server(() => {
    team = hire_team()
    (book, edition) = team.set_up("今日の山\n今日は")
    open = team.proofreader.get("{edition}/words?open=true")
    expect open.int_at("total") == 2 and open.int_at("words.1.paragraph") == 2
    expect open.json_at("words.0.candidates") == `["きょう","こんにち"]`
    expect open.text_at("words.1.context") == "今日の山\n【今日】は"

    expect team.settle(book, 1, 1, "きょう").status() == 200
    expect team.pages(edition).text_at("error") == "open_questions"
    expect team.settle(book, 1, 2, "こんにち").int_at("total") == 2
    expect shown(team.pages(edition)) == "今日(きょう)の山(やま)\n|今日(こんにち)は"

    // With the same reading, the second is a repeat.
    expect team.settle(book, 1, 2, "きょう").int_at("total") == 2
    expect shown(team.pages(edition)) == "今日(きょう)の山(やま)\n|今日は"

    second = team.proofreader.get("{edition}/words?skip=1&limit=1")
    expect second.int_at("total") == 3 and second.int_at("words.size") == 1
    expect second.text_at("words.0.reading") == "やま"
    expect team.proofreader.get("{edition}/words?skip=9").int_at("words.size") == 0

    expect team.settle(book, 1, 3, "きょう").text_at("error") == "misplaced"
    expect team.settle(book, 1, 1, "kyou").status() == 400
  })
}

test "an edit reopens only the readings in the paragraphs that it changes" with scenarios {
  with_server(() => {
    team = hire_team()
    (book, edition) = team.set_up("今日の山\n今日は")
    expect team.settle(book, 1, 1, "きょう").status() == 200
    expect team.settle(book, 1, 2, "こんにち").status() == 200

    expect team.revise(book, 1, "今日も\n\n今日の山").status() == 200
    expect team.approve(book, 2).text_at("dropped_settlements.0.reading") == "こんにち"
    listed = team.proofreader.get("{edition}/words")
    expect listed.text_at("words.1.reading") == "きょう" and listed.int_at("words.1.paragraph") == 3
    expect team.proofreader.get("{edition}/words?open=true").int_at("total") == 1

    expect team.settle(book, 1, 1, "きょう").text_at("error") == "stale_revision"
  })
}

data SeenPage { number: Int, fingerprint: Text }
data Seen is Json { pages: List<SeenPage> }

// Signs off every page in `proof`, which is a reply from `pages`.
fn Team.inspect(self, edition: Str, proof: Reply) -> Reply {
  @proofreader.post("{edition}/inspections", json.encode(json.decode<Seen>(proof.body)))
}

fn Team.awaiting(self, edition: Str) -> Text { @pages(edition).json_at("awaiting") }

test "only the pages that an edit changes have to be inspected again" with scenarios {
  with_server(() => {
    team = hire_team()
    (book, edition) = team.set_up("山だ\nああ\n山へ\nいい\n")
    first = team.pages(edition)
    expect first.json_at("awaiting") == "[2,3,4,5]"
      and first.text_at("pages.0.status") == "uninspected"
    expect team.inspect(edition, first).status() == 204
    expect team.awaiting(edition) == "[]"

    expect team.revise(book, 1, "山だ\nああ\n山を\nいい\n").status() == 200
    expect team.approve(book, 2).status() == 200
    shifted = team.proofreader.get("{edition}/pages?awaiting=true")
    expect shown(shifted) == "山(やま)を\n" and shifted.text_at("pages.0.status") == "shifted"

    expect team.inspect(edition, first).text_at("error") == "stale_page"
    expect team.inspect(edition, shifted).status() == 204
    expect team.awaiting(edition) == "[]"

    // The book loses its last page, and what's left is otherwise the same.
    expect team.revise(book, 2, "山だ\nああ\n山を\n").status() == 200
    expect team.approve(book, 3).status() == 200
    expect team.awaiting(edition) == "[4]"
  })
}

test "a change of a reading, a grade's list or the format shifts pages too" with scenarios {
  with_server(() => {
    team = hire_team()
    (book, _) = team.set_up("今日\n山")
    edition = team.add_edition(book, 1)
    expect team.settle(book, 1, 1, "きょう").status() == 200
    expect team.inspect(edition, team.pages(edition)).status() == 204

    expect team.settle(book, 1, 1, "こんにち").status() == 200
    expect team.awaiting(edition) == "[2]"
    expect team.editor.put("/grades/1", `{"kanji":"山"}`).status() == 200
    expect team.awaiting(edition) == "[2,3]"

    expect team.inspect(edition, team.pages(edition)).status() == 204
    taller = `{"grade":1,"column_height":9,"columns_per_page":1,"first_page":2}`
    expect team.editor.put(edition, taller).status() == 200
    expect team.awaiting(edition) == "[2,3]"
  })
}

fn Team.release(self, edition: Str, proof: Reply) -> Reply {
  body = json.object().put("fingerprint", proof.text_at("fingerprint")).finish()
  @publisher.post("{edition}/releases", body)
}

// The public path of an edition's latest release.
fn released(edition: Str) -> Text {
  edition.replace("/books", "/releases").replace("/editions", "")
}

test "a release waits for every page's inspection, and then stays as it was" with scenarios {
  with_server(() => {
    team = hire_team()
    (book, edition) = team.set_up("山だ\n湖だ")
    first = team.pages(edition)
    expect team.release(edition, first).text_at("error") == "not_inspected"
    expect anonymous().get(released(edition)).status() == 404

    expect team.inspect(edition, first).status() == 204
    expect team.release(edition, first).int_at("number") == 1
    expect team.release(edition, first).text_at("error") == "already_released"

    expect team.revise(book, 1, "山だ\n湖へ").status() == 200
    expect team.approve(book, 2).status() == 200
    second = team.pages(edition)
    expect team.release(edition, first).text_at("error") == "stale_proof"
    expect team.release(edition, second).text_at("error") == "not_inspected"
    expect shown(anonymous().get(released(edition))) == "山(やま)だ\n|湖(みずうみ)だ"

    expect team.inspect(edition, second).status() == 204
    expect team.release(edition, second).int_at("revision") == 2
    expect shown(anonymous().get(released(edition))) == "山(やま)だ\n|湖(みずうみ)へ"
    expect shown(anonymous().get("{released(edition)}/1")) == "山(やま)だ\n|湖(みずうみ)だ"
    expect anonymous().get("/releases").int_at("releases.size") == 2
  })
}

test "a release that races an approval or another release is made at most once, of the right text"
    with scenarios {
  with_server(() => {
    team = hire_team()
    (book, edition) = team.set_up("山だ")
    proof = team.pages(edition)
    expect team.inspect(edition, proof).status() == 204
    expect team.revise(book, 1, "湖だ").status() == 200

    statuses = simulate(only: [], () => tasks.map_index(3, i => {
      if i == 1 { team.approve(book, 2).status() } else { team.release(edition, proof).status() }
    }))

    latest = anonymous().get(released(edition))
    if statuses.has(201) {
      expect statuses.sorted() == [200, 201, 409]
      expect shown(latest) == "山(やま)だ" and latest.int_at("revision") == 1
    } else {
      expect statuses == [409, 200, 409] and latest.status() == 404
    }
  })
}

test "whatever fails, an acknowledged release is kept, and a retry doesn't make a second"
    with scenarios {
  with_server(() => {
    team = hire_team()
    (_, edition) = team.set_up("山だ")
    proof = team.pages(edition)
    expect team.inspect(edition, proof).status() == 204

    reply = simulate(() => team.release(edition, proof))
    was_saved = anonymous().get(released(edition)).status() == 200
    if reply.end is :status(201) { expect was_saved }
    expect team.release(edition, proof).status() == if was_saved { 409 } else { 201 }
    expect anonymous().get("/releases").int_at("releases.size") == 1
    expect shown(anonymous().get(released(edition))) == "山(やま)だ"
  })
}

test "staff change their own passwords, and the admin shuts out one who leaves" with scenarios {
  with_server(() => {
    admin = log_in("root")
    id = add_account(admin, "eri", "editor").text_at("id")
    change = `{"old_password":"eri password","password":"only eri knows this"}`
    editor = as_user("eri").with_login(log_in("eri").post("/password", change))
    expect editor.get("/books").status() == 200
    expect anonymous().post("/login", "name=eri&password=eri+password", :form).status() == 401

    expect admin.delete("/staff/{id}").status() == 204
    expect editor.get("/books").status() == 401
    expect admin.get("/staff").contains(`"role":"editor","is_disabled":true`)
  })
}

// Takes a book all the way to its release. The next two tests find each route by themselves, and
// copy the requests that are made here.
fn set_up_house(name: Str) -> Customer {
  (admin, team) = (log_in("root"), hire_team(name))
  expect team.editor.put("/grades/1", `{"kanji":"山"}`).status() == 200
  book = team.draft("山の{name}", title: name)
  expect team.revise(book, 1, "今日の山\n{name}").status() == 200
  expect team.editor.patch(book, `{"revision":2,"glossary":` + glossary + "}").status() == 200
  expect team.approve(book, 3).status() == 200
  expect team.settle(book, 3, 1, "きょう").status() == 200
  edition = team.add_edition(book)
  proof = team.pages(edition)
  expect team.inspect(edition, proof).status() == 204
  expect team.release(edition, proof).status() == 201

  expect add_account(admin, "{name}_spare", "editor").status() == 201
  change = json.object()
    .put("old_password", "{name}_spare password")
    .put("password", "a new password for {name}")
  expect log_in("{name}_spare").post("/password", change.finish()).status() == 200

  own = "/login /logout /password"
  edits = "/grades/:grade /books /books/:id /books/:id/editions/:name"
  checks = "/books/:id/approved /books/:id/settlements /books/:id/editions/:name/inspections"
  Customer {
    people: [team.editor, team.proofreader, team.publisher],
    staff: [admin],
    staff_only: ["/staff/*"],
    refused: [
      (team.editor, "POST PUT PATCH DELETE /* except {own} {edits}"),
      (team.proofreader, "POST PUT PATCH DELETE /* except {own} {checks}"),
      (team.publisher, "POST PUT PATCH DELETE /* except {own} /books/:id/editions/:name/releases"),
      (admin, "POST PUT PATCH DELETE /* except {own} /staff/*"),
    ],
  }
}

// All staff work for one house, and share its books.
test "each role can do only its own job, and a stranger sees only releases" with scenarios {
  set_time_limit(5m)
  access_test.run(with_server, set_up_house, [:shared("/*"), :shared_reply("GET /releases/*")])
}

test "no sequence of requests breaks a rule" (seed: request_search.Seed) with scenarios {
  set_time_limit(5m)
  request_search.run(with_server, seed, set_up_house)
}
