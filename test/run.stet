// Takes the longest book through the built server, from its draft to its release, and reads that
// back after a crash, with its own page numbers and with others. Every other character is a word
// with the longest reading, and the book has as many settlements, glossary entries and readings as
// it may. Two edits then hold every word.
// Another book, as long, is released with both vocabularies full.
import exec
import json { Json }
import settings
import web

data Login is Json { name: Text, password: Text }
data Account is Json { name: Text, password: Text, role: Text }
data Session is Json { token: Text }
data Entry { word: Text, readings: List<Text> }
data NewBook is Json { title: Text, text: Text, glossary: List<Entry> }
data Edit is Json { revision: Int, title: Text, text: Text, glossary: List<Entry> }
data Line { word: Text, reading: Text, known_from: Int, every_time: Bool }
data Vocabulary is Json { revision: Int, vocabulary: List<Line> }
data Book is Json { id: Text }
data Settlement { paragraph: Int, position: Int, word: Text, reading: Text }
data NewSettlements is Json { revision: Int, settlements: List<Settlement> }
data SeenPage { number: Int, fingerprint: Text }
data Proof is Json { fingerprint: Text, pages: List<SeenPage> }
data Seen is Json { pages: List<SeenPage> }
data Run { text: Text, aid: Text? }
data Column { runs: List<Run> }
data Page { number: Int, spread: Int, columns: List<Column> }
data Release is Json { pages: List<Page> }
data WordList is Json { total: Int }

const admin = Login { name: "root", password: "a long password" }

// Starts the server, and waits until it says that it's ready.
fn start() -> exec.Child {
  program = settings.program("PROGRAM") else panic("PROGRAM isn't set")
  options = exec.Start {
    output: :pipe,
    error: :inherit,
    env: [
      exec.Variable { name: "ADMIN_NAME", value: admin.name },
      exec.Variable { name: "ADMIN_PASSWORD", value: admin.password },
    ],
    overrides: exec.any_environment(),
  }

  :started(server) = exec.start(program, options) else panic("the server didn't start")
  if Exec.stream(server, :output)?.next() is none { panic("the server didn't start") }
  server
}

fn log_in(url: Url, login: Login) -> web.Client {
  session = web.Client { site: web.site(url) }.post_json<Session>("/login", json.encode(login))
  web.Client { site: web.site(url), auth: web.bearer_from_secret(copy session.token, url) }
}

fn hire(url: Url, role: Str) -> web.Client {
  account = Account { name: "the_{role}", password: "another long password", role }
  send(log_in(url, admin), "POST", "/staff", json.encode(account))
  log_in(url, Login { name: account.name, password: account.password })
}

fn send(client: web.Client, method: Str, path: Url, body: Str) {
  _ = client.request(path, web.Request {
    method,
    body: :bytes("application/json", body.bytes),
    max_body: 100 << 20,
  })
}

fn get_large<T: Json + Owned>(client: web.Client, path: Url) -> T {
  json.decode<T>(client.request(path, web.Request { max_body: 100 << 20 }).body)
}

fn kanji(at: Int) -> Text { "{Char.of(u32(0x4e00 + at)) else panic("it's a kanji")}" }

// These have as many readings as an entry may.
fn full_entries(count: Int) -> List<Entry> {
  readings =
    "あいうえおかきくけこさしすせそたちつてとなにぬねのはひふへほまみ".chars.map(c => "{c}")
  List.filled_by(count, at => Entry { word: kanji(at / 1_000) + kanji(at % 1_000), readings })
}

fn longest_book() -> NewBook {
  words = List.filled_by(1_000, at => kanji(at))
  NewBook {
    title: "長い本",
    text: List.filled_by(250_000, at => "{words[at % words.size]}の").join(""),
    glossary: words.map(word => Entry { word, readings: ["あ".repeat(32)] }) + full_entries(49_000),
  }
}

const settled_reading = "い".repeat(32)

fn settle_most(proofreader: web.Client, id: Str, book: NewBook) {
  all = List.filled_by(100_000, at => Settlement {
    paragraph: 1,
    position: 2 * at + 1,
    word: book.glossary[at % 1_000].word,
    reading: settled_reading,
  })

  for batch in all.chunks(5_000) {
    body = json.encode(NewSettlements { revision: 1, settlements: copy batch })
    send(proofreader, "POST", "/books/{id}/settlements", body)
  }
}

// Changes the last letter of the book's one paragraph, and has that approved.
fn reword(editor: web.Client, proofreader: web.Client, id: Str, book: NewBook, revision: Int) {
  text = book.text.trim_suffix("の") + "{revision}"
  send(
    editor,
    "PATCH",
    "/books/{id}",
    json.object().put("revision", revision).put("text", text).finish(),
  )
  approval = json.object().put("revision", revision + 1).finish()
  send(proofreader, "PUT", "/books/{id}/approved", approval)
}

fn inspect_and_release(proofreader: web.Client, publisher: web.Client, id: Str) {
  proof = get_large<Proof>(proofreader, "/books/{id}/editions/all/pages")
  seen = json.encode(Seen { pages: proof.pages })
  send(proofreader, "POST", "/books/{id}/editions/all/inspections", seen)
  chosen = json.object().put("fingerprint", proof.fingerprint).finish()
  send(publisher, "POST", "/books/{id}/editions/all/releases", chosen)
}

// Returns 50,000 hard lines: one for `word`, and others as long as a line can be that start with
// it.
fn full_vocabulary(word: Str, kana: Str, every_time: Bool) -> List<Line> {
  List.filled_by(50_000, at => Line {
    word: if at == 0 { word } else { word.repeat(30) + kanji(at / 1_000) + kanji(at % 1_000) },
    reading: kana.repeat(32),
    known_from: 2,
    every_time,
  })
}

// The readers have learned every kanji here, so only the vocabularies give any aid. The first half
// of the text is one run, all of which has to be searched for a hard spelling. The book's own lines
// are in the other kana from its glossary.
fn release_graded_book(editor: web.Client, proofreader: web.Client, publisher: web.Client) {
  send(editor, "PUT", "/grades/1", `{"kanji":"山川"}`)
  house = Vocabulary { revision: 1, vocabulary: full_vocabulary("山", "あ", every_time: false) }
  send(editor, "PUT", "/vocabulary", json.encode(house))
  if get_large<Vocabulary>(editor, "/vocabulary") != (Vocabulary { ..house, revision: 2 }) {
    panic("the lines aren't as sent")
  }

  book = NewBook {
    title: "学年の本",
    text: "山".repeat(250_000) + "の山の川".repeat(62_500),
    glossary: ["山", "川"].map(word => Entry { word, readings: ["あ".repeat(32)] })[..]
      + full_entries(49_998),
  }

  id = editor.post_json<Book>("/books", json.encode(book)).id
  own = Vocabulary { revision: 1, vocabulary: full_vocabulary("川", "ア", every_time: true) }
  send(editor, "PATCH", "/books/{id}", json.encode(own))
  send(proofreader, "PUT", "/books/{id}/approved", `{"revision":2}`)
  format = `{"grade":1,"column_height":100,"columns_per_page":5}`
  send(editor, "PUT", "/books/{id}/editions/all", format)
  inspect_and_release(proofreader, publisher, id)

  pages = get_large<Release>(editor, "/releases/{id}/all").pages
  if runs_of(pages).map(run => run.text).join("") != book.text { panic("the text has changed") }
  if count_aided("川", pages) != 62_500 { panic("the book's word lacks its aid every time") }

  // The run fills 500 pages, and 501 ends their last spread.
  for spread in pages[501..pages.size - 1].chunks(2) {
    if count_aided("山", spread) != 1 { panic("the house's word isn't aided once a spread") }
  }
}

fn runs_of(pages: [Page]) -> List<Run> {
  pages.flat_map(page => page.columns.flat_map(column => column.runs))
}

fn count_aided(word: Str, pages: [Page]) -> Int {
  runs_of(pages).count(run => run.text == word and run.aid is not none)
}

// No word comes twice on a spread of this book, so each needs its aid.
fn check_release(release: Release, book: NewBook) {
  runs = runs_of(release.pages)
  if runs.map(run => run.text).join("") != book.text { panic("the text has changed") }
  if runs.count(run => run.aid is not none) != 250_000 { panic("a word has lost its aid") }
  if runs.count(run => run.aid == settled_reading) != 100_000 { panic("a settlement was lost") }
}

// The move to page 10,000 parts every spread, so each has to be searched for a lost aid.
fn check_renumbered(moved: Release, release: Release) {
  expected = release.pages.map(page => {
    number = page.number + 9_999
    Page { number, spread: number / 2, columns: page.columns }
  })

  if moved.pages != expected { panic("the pages aren't just renumbered") }
}

fn main() {
  url = settings.url("URL") else panic("URL isn't set")
  var server = start()
  editor = hire(url, "editor")
  proofreader = hire(url, "proofreader")
  publisher = hire(url, "publisher")

  book = longest_book()
  id = editor.post_json<Book>("/books", json.encode(book)).id
  send(proofreader, "PUT", "/books/{id}/approved", `{"revision":1}`)
  settle_most(proofreader, id, book)
  change = Edit { revision: 1, title: "とても長い本", text: book.text, glossary: book.glossary }
  send(editor, "PATCH", "/books/{id}", json.encode(change))
  send(proofreader, "PUT", "/books/{id}/approved", `{"revision":2}`)
  format = `{"grade":0,"column_height":100,"columns_per_page":5}`
  send(editor, "PUT", "/books/{id}/editions/all", format)

  _ = get_large<json.RawJson>(editor, "/books/{id}")
  _ = get_large<json.RawJson>(proofreader, "/books/{id}/editions/all/words?limit=5000")
  inspect_and_release(proofreader, publisher, id)
  release_graded_book(editor, proofreader, publisher)

  // The first drops every settlement, and the second passes on every hold.
  for revision in [2, 3] { reword(editor, proofreader, id, book, revision) }

  _ = exec.stop(server, :kill, 0s)
  server = start()
  open = get_large<WordList>(proofreader, "/books/{id}/editions/all/words?open=true")
  if open.total != 250_000 { panic("a word isn't held") }
  printer = web.Client { site: web.site(url) }
  release = get_large<Release>(printer, "/releases/{id}/all")
  check_release(release, book)
  check_renumbered(get_large<Release>(printer, "/releases/{id}/all?first_page=10000"), release)
  if exec.stop(server, :term, 10s) is not :exited(0) { panic("the server didn't stop cleanly") }
}
