// The tests in this folder run the real server on a simulated network, disk and clock, and each
// file has one subject. This one has the requests that they share, in the order of a book's life.
import json { Json }
import server/scenarios { Reply, TestClient, anonymous, as_user }
import ../main
import ../pages { Page }
import ../settlements { Settlement }
import ../state { PunctuationRules }
import ./samples { usual_glossary }

pub fn with_server(scenario: fn()) {
  scenarios.run(main.main, settings: ["ADMIN_NAME=root", "ADMIN_PASSWORD=root password"], scenario)
}

pub fn log_in(name: Str) -> TestClient {
  as_user(name)
    .with_login(anonymous().post("/login", "name={name}&password={name}+password", :form))
}

pub fn add_account(admin: TestClient, name: Str, role: Str) -> Reply {
  body = json.object().put("name", name).put("password", "{name} password").put("role", role)
  admin.post("/staff", body.finish())
}

pub fn hire(name: Str, role: Str) -> TestClient {
  expect add_account(log_in("root"), name, role).status() == 201
  log_in(name)
}

data ListedAccount is Json { id: Text, name: Text }

pub fn id_of(name: Str, admin: TestClient) -> Text {
  staff = json.decode<List<ListedAccount>>(admin.get("/staff").json_at("staff"))
  staff.first_where(each => each.name == name)?.id else panic("there's no such account")
}

pub data Team { editor: TestClient, proofreader: TestClient, publisher: TestClient }

pub fn hire_team(name: Str = "kodama") -> Team {
  Team {
    editor: hire("{name}_editor", "editor"),
    proofreader: hire("{name}_proofreader", "proofreader"),
    publisher: hire("{name}_publisher", "publisher"),
  }
}

pub fn Team.set_list(self, grade: Int, kanji: Str) {
  expect @editor.put("/grades/{grade}", json.object().put("kanji", kanji).finish()).status() == 200
}

pub fn vocabulary_at(revision: Int, lines: [Str]) -> Text {
  "\{\"revision\":{revision},\"vocabulary\":[{lines.join(",")}]}"
}

pub fn Team.set_house_lines(self, lines: [Str]) -> Reply {
  @editor.put("/vocabulary", vocabulary_at(@editor.get("/vocabulary").int_at("revision"), lines))
}

// Drafts a book's own lines, and leaves the rest of it as it is.
pub fn Team.draft_lines(self, book: Str, lines: [Str]) -> Reply {
  @editor.patch(book, vocabulary_at(@editor.get(book).int_at("revision"), lines))
}

// Returns the path of a new book.
pub fn Team.draft(
  self,
  text: Str,
  glossary: Str = usual_glossary,
  lines: [Str] = [],
  title: Str = "山の本",
) -> Text {
  body = `{"title":`
    + json.quote(title)
    + `,"text":`
    + json.quote(text)
    + `,"glossary":`
    + glossary
    + `,"vocabulary":[`
    + lines.join(",")
    + "]}"
  "/books/{@editor.post("/books", body).text_at("id")}"
}

pub fn Team.revise(self, book: Str, revision: Int, text: Str) -> Reply {
  @editor.patch(book, json.object().put("revision", revision).put("text", text).finish())
}

pub fn Team.approve(self, book: Str, revision: Int) -> Reply {
  @proofreader.put("{book}/approved", json.object().put("revision", revision).finish())
}

// Returns the path of a new book whose first revision is approved.
pub fn Team.approved_book(
  self,
  text: Str,
  glossary: Str = usual_glossary,
  lines: [Str] = [],
) -> Text {
  book = @draft(text, glossary, lines)
  expect @approve(book, 1).status() == 200
  book
}

// Has a new text drafted and approved, and returns the approval's reply.
pub fn Team.rewrite(self, book: Str, text: Str) -> Reply {
  @approve(book, @revise(book, @editor.get(book).int_at("revision"), text).int_at("revision"))
}

data Settings is Json {
  grade: Int,
  column_height: Int,
  columns_per_page: Int,
  first_page: Int?,
  punctuation: PunctuationRules?,
}

// Adds or replaces an edition, and returns its path. Its name is that of its grade, unless one is
// given. Any other setting that's none is left out of the request.
pub fn Team.put_edition(
  self,
  book: Str,
  height: Int,
  columns: Int = 1,
  first_page: Int? = none,
  grade: Int = 0,
  name: Text? = none,
  punctuation: PunctuationRules? = none,
) -> Text {
  path = "{book}/editions/{name else "grade-{grade}"}"
  settings = Settings {
    grade,
    column_height: height,
    columns_per_page: columns,
    first_page,
    punctuation,
  }

  expect @editor.put(path, json.encode(settings)).status() == 200
  path
}

data Settling is Json { revision: Int, settlements: List<Settlement> }

// The request names the approved revision, unless it's given another.
pub fn Team.settle(self, book: Str, settlements: [Settlement], revision: Int? = none) -> Reply {
  body = Settling {
    revision: revision else @proofreader.get("{book}/approved").int_at("revision"),
    settlements: copy settlements,
  }

  @proofreader.post("{book}/settlements", json.encode(body))
}

pub data ListedWord is Json {
  paragraph: Int,
  position: Int,
  word: Text,
  reading: Text?,
  is_settled: Bool,
  reason: Text,
}

pub fn Team.words(self, edition: Str, query: Str = "") -> List<ListedWord> {
  json.decode<List<ListedWord>>(@proofreader.get("{edition}/words{query}").json_at("words"))
}

// Shows each open word with its paragraph and position.
pub fn Team.open_words(self, edition: Str) -> Text {
  @words(edition, "?open=true")
    .map(each => "{each.word}({each.paragraph},{each.position})")
    .join(" ")
}

// Shows each listed word with its position and its reason.
pub fn Team.reasons(self, edition: Str) -> Text {
  @words(edition).map(each => "{each.word}({each.position},{each.reason})").join(" ")
}

// `open` is the words that keep the edition from having pages, as `open_words` shows them.
pub fn Team.expect_waiting(self, edition: Str, open: Str) {
  expect @open_words(edition) == open
  refusal = @pages(edition)
  expect refusal.status() == 409 and refusal.text_at("error") == "open_questions"
}

pub fn Team.pages(self, edition: Str) -> Reply { @proofreader.get("{edition}/pages") }

// Shows a reply's pages with a | between columns, and each aid in brackets.
pub fn shown(reply: Reply) -> Text {
  columns = json.decode<List<Page>>(reply.json_at("pages")).flat_map(page => page.columns)
  columns
    .map(
      column => column.runs.map(run => run.text + (run.aid.map(aid => "({aid})") else "")).join("")
    )
    .join("|")
}

// Each page's number and spread.
pub fn numbers(reply: Reply) -> List<(Int, Int)> {
  json.decode<List<Page>>(reply.json_at("pages")).map(page => (page.number, page.spread))
}

pub data SeenPage { number: Int, fingerprint: Text }
pub data Seen is Json { pages: List<SeenPage> }

// Signs off every page in `proof`, which is a reply from `pages`.
pub fn Team.inspect(self, edition: Str, proof: Reply) -> Reply {
  @proofreader.post("{edition}/inspections", json.encode(json.decode<Seen>(proof.body)))
}

pub fn Team.release(self, edition: Str, proof: Reply) -> Reply {
  body = json.object().put("fingerprint", proof.text_at("fingerprint")).finish()
  @publisher.post("{edition}/releases", body)
}

// The public path of an edition's latest release.
pub fn released(edition: Str) -> Text {
  edition.replace("/books", "/releases").replace("/editions", "")
}

// Inspects and releases an edition, and returns the public path of its latest release.
pub fn Team.publish(self, edition: Str) -> Text {
  proof = @pages(edition)
  expect @inspect(edition, proof).status() == 204
  expect @release(edition, proof).status() == 201
  released(edition)
}

pub fn read_from(release: Str, first_page: Int) -> Reply {
  anonymous().get("{release}?first_page={first_page}")
}
