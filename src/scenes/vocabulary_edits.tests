// Changing the house's vocabulary or a book's own.
import json
import tasks
import server/scenarios { Reply, TestClient, anonymous, kill, start }
import ../vocabulary { Line }
import ./requests { hire, hire_team, vocabulary_at, with_server }
import ./samples { house_lines, today_line }

with scenarios

const lake_line = `{"word":"湖","reading":"みずうみ"}`

// Each of these spoils a vocabulary that has the house's lines before it.
const bad_lines = [
  `{"word":"山","reading":"やま","known_from":13}`,
  `{"word":"山","reading":"やま","known_from":-1}`,
  `{"word":"食べる","reading":"たべる"}`,
  `{"word":"山","reading":"yama"}`,
  `{"word":"山"}`,
  `{"word":"山","reading":"やま","every_time":1}`,
  `{"word":"今日","reading":"きょう","known_from":2}`,
]

// Sends back a vocabulary as it was `fetched`, with one more line at its start.
fn add_house_line(editor: TestClient, fetched: Str, line: Str) -> Reply {
  editor.put("/vocabulary", fetched.replace("[", "[{line},").replace(",]", "]"))
}

test "only an editor replaces the house's vocabulary, and staff read it as it was sent" {
  with_server(() => {
    team = hire_team()
    expect team.publisher.get("/vocabulary").body == vocabulary_at(1, [])
    saved = team.set_house_lines(house_lines)
    expect saved.status() == 200 and saved.body == vocabulary_at(2, house_lines)

    expect team.proofreader.put("/vocabulary", vocabulary_at(2, [])).status() == 403
    expect team.publisher.get("/vocabulary").body == vocabulary_at(2, house_lines)
    expect anonymous().get("/vocabulary").status() == 401

    others = [
      `{"word":"角","reading":"つの","known_from":0,"every_time":false}`,
      `{"word":"角","reading":"かど","known_from":12,"every_time":true}`,
    ]

    expect team.set_house_lines(others).status() == 200
    expect team.publisher.get("/vocabulary").body == vocabulary_at(3, others)
  })
}

test "of two editors who each add a line to what they fetched, the second is refused" {
  with_server(() => {
    (first, second) = (hire("eri", "editor"), hire("emi", "editor"))
    fetched = first.get("/vocabulary").body
    expect add_house_line(first, fetched, house_lines[0]).status() == 200
    expect add_house_line(second, fetched, house_lines[1]).status() == 409
    expect first.get("/vocabulary").json_at("vocabulary") == "[{house_lines[0]}]"
  })
}

test "the house's vocabulary is replaced only by naming its current revision" {
  with_server(() => {
    (first, second) = (hire("eri", "editor"), hire("emi", "editor"))
    expect first.get("/vocabulary").body == vocabulary_at(1, [])
    saved = first.put("/vocabulary", vocabulary_at(1, [today_line]))
    expect saved.status() == 200 and saved.body == vocabulary_at(2, [today_line])

    for stale in [1, 3, 0, -1] {
      refusal = second.put("/vocabulary", vocabulary_at(stale, [lake_line]))
      expect refusal.status() == 409 and refusal.text_at("error") == "stale_revision"
      expect second.get("/vocabulary").body == saved.body
    }

    for unnamed in [`{"vocabulary":[`, `{"revision":null,"vocabulary":[`] {
      expect second.put("/vocabulary", unnamed + lake_line + "]}").status() == 400
      expect second.get("/vocabulary").body == saved.body
    }

    kill()
    start([])
    expect second.get("/vocabulary").body == saved.body
    both = second.put("/vocabulary", vocabulary_at(2, [today_line, lake_line]))
    expect both.status() == 200 and both.body == vocabulary_at(3, [today_line, lake_line])

    (editors, lines) = ([first, second], [today_line, lake_line])
    statuses = simulate(only: [], () => tasks.map_index(2, i => {
      editors[i].put("/vocabulary", vocabulary_at(3, [lines[i]])).status()
    }))

    expect statuses.sorted() == [200, 409]
    expect first.get("/vocabulary").body
      == vocabulary_at(4, [if statuses[0] == 200 { today_line } else { lake_line }])
  })
}

// In each shift, every one of three editors takes a turn, all at the same time.
type Turn = fetch | add_line | rest

type Shift = work([Turn; 3]) | crash
type Shifts = List<Shift> where 4 <= it.size <= 10

test "however editors take turns, the house has just the lines that were accepted" (
  shifts: Shifts,
) {
  set_time_limit(2m)
  with_server(() => {
    editors = ["eri", "emi", "ema"].map(name => hire(name, "editor"))
    var copies = editors.map(editor => editor.get("/vocabulary").body), accepted = List<Text>()
    for at, shift in shifts {
      :work(turns) = shift else {
        kill()
        start([])
        continue
      }

      current = editors[0].get("/vocabulary").body
      lines = List.filled_by(3, i => json.encode(Line {
        word: "山",
        reading: "や".repeat(3 * at + i + 1),
      }))

      replies = tasks.map_index(3, i => {
        if turns[i] is :add_line {
          add_house_line(editors[i], copies[i], lines[i])
        } else {
          editors[i].get("/vocabulary")
        }
      })

      // Of those who started from the current lines, one is accepted.
      expected = accepted.size
        + if [0, 1, 2].any(i => turns[i] is :add_line and copies[i] == current) { 1 } else { 0 }
      for i, reply in replies {
        if turns[i] is :add_line and reply.status() == 200 { accepted.insert(0, lines[i]) }
        if turns[i] is not :rest and reply.status() != 409 { copies[i] = reply.body }
      }

      expect editors[0].get("/vocabulary").json_at("vocabulary") == "[{accepted.join(",")}]"
      expect accepted.size == expected
    }
  })
}

test "a bad or repeated line leaves the house's vocabulary as it was" {
  with_server(() => {
    team = hire_team()
    expect team.set_house_lines(house_lines).status() == 200
    for body in bad_lines.map(line => vocabulary_at(2, house_lines + [line]))
        + ["\{}", `{"revision":2}`] {
      expect team.editor.put("/vocabulary", body).status() == 400
      expect team.editor.get("/vocabulary").body == vocabulary_at(2, house_lines)
    }
  })
}

test "a bad line is refused before a stale revision is, and a null field is left out" {
  with_server(() => {
    editor = hire("eri", "editor")
    bad = `{"word":"山","reading":"やま","known_from":13}`
    expect editor.put("/vocabulary", vocabulary_at(7, [bad])).status() == 400

    plain = `{"word":"山","reading":"やま"}`
    stale = editor.put("/vocabulary", vocabulary_at(7, [plain]))
    expect stale.status() == 409 and stale.text_at("error") == "stale_revision"

    with_nulls = `{"word":"山","reading":"やま","known_from":null,"every_time":null}`
    saved = editor.put("/vocabulary", vocabulary_at(1, [with_nulls]))
    expect saved.status() == 200 and saved.body == vocabulary_at(2, [plain])
    expect editor.get("/vocabulary").body == saved.body
  })
}

test "a book's own lines are drafted and approved as its glossary is" {
  with_server(() => {
    team = hire_team()
    bare = team.editor.post("/books", `{"title":"山","text":"山"}`).text_at("id")
    expect team.editor.get("/books/{bare}").json_at("vocabulary") == "[]"

    (first, second) = ("[{house_lines[0]}]", "[{house_lines.join(",")}]")
    book = team.draft("山", lines: house_lines[..1])
    expect team.approve(book, 1).status() == 200
    expect team.draft_lines(book, house_lines).int_at("revision") == 2
    expect team.editor.patch(book, `{"revision":2,"title":"川"}`).status() == 200
    expect team.editor.get(book).json_at("vocabulary") == second
    expect team.editor.get("{book}/approved").json_at("vocabulary") == first

    expect team.approve(book, 3).status() == 200
    expect team.draft_lines(book, []).status() == 200
    expect team.editor.get(book).json_at("vocabulary") == "[]"
    expect team.editor.get("{book}/approved").json_at("vocabulary") == second
    expect team.editor.get("/vocabulary").body == vocabulary_at(1, [])
  })
}

test "a book with a bad or repeated line isn't saved" {
  with_server(() => {
    team = hire_team()
    book = team.draft("山")
    for line in bad_lines {
      lines = house_lines[..] + [line]
      expect team.draft_lines(book, lines).status() == 400
      body = `{"title":"山","text":"山","vocabulary":[` + lines.join(",") + "]}"
      expect team.editor.post("/books", body).status() == 400
    }

    books = team.editor.get("/books")
    expect books.int_at("books.size") == 1 and books.int_at("books.0.revision") == 1
  })
}
