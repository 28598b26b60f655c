// Starts the server on stores that earlier builds wrote.
import json
import server/scenarios { anonymous, start }
import ../glossaries { Entry }
import ../helpers { settled }
import ../main
import ./requests { add_account, log_in, numbers, read_from, released, shown, Team, vocabulary_at }
import ./samples { today_line }

with scenarios

// The store of a server from before there were holds, whose usual rules had fewer marks. It has two
// books, each with an edition named old, for which no rules were given. The second's 湖 was settled
// as うみ and then edited, and it was released after that.
const data_before_holds = embed "../../test/data_before_holds/"

// The store of a server from before the house's vocabulary had revisions, or private-use characters
// were kanji. It has `today_line`, `first_grade_kanji` and four books, each with an edition named
// old:
// - 富士山と山, with only 富士 settled, and 山へ。, both released.
// - 毎日生でたべた。, released after an edit had dropped the settlement of its hard 生.
// - One whose 田 is settled as だ, and whose 湖 is held. Each comes after U+E000.
const data_before_revisions = embed "../../test/data_before_revisions/"

fn start_on(files: [(Str, [u8])]) {
  for (name, bytes) in files { scenarios.write_file("data/{name}", bytes) }
  start(["ADMIN_NAME=heir", "ADMIN_PASSWORD=heir password"])
}

// Returns an editor and a proofreader for that data, and the paths of its books.
fn open_data_before_revisions() -> (Team, List<Text>) {
  start_on(data_before_revisions)
  for role in ["editor", "proofreader"] {
    expect add_account(log_in("heir"), "new_{role}", role).status() == 201
  }

  (editor, proofreader) = (log_in("new_editor"), log_in("new_proofreader"))
  books = editor.get("/books")
  paths = List.filled_by(4, at => "/books/{books.text_at("books.{at}.id")}")
  (Team { editor, proofreader, publisher: editor }, paths)
}

test "older data keeps its punctuation rules and its releases, and holds nothing" {
  scenarios.run(main.main, autostart: false, () => {
    start_on(data_before_holds)
    expect add_account(log_in("heir"), "eri", "editor").status() == 201
    editor = log_in("eri")
    team = Team { editor, proofreader: editor, publisher: editor }
    books = editor.get("/books")
    quoted = "/books/{books.text_at("books.0.id")}/editions/old"
    lake = "/books/{books.text_at("books.1.id")}/editions/old"

    expect shown(team.pages(quoted)) == "\u{301d}あいう|\u{301f}と"
    expect editor.put(quoted, `{"grade":0,"column_height":4,"columns_per_page":4}`).status() == 200
    expect shown(team.pages(quoted)) == "\u{301d}あい|う\u{301f}と"

    expect team.open_words(lake) == "日(1,2)"
    expect shown(anonymous().get(released(lake))) == "３日(ひ)に湖(みずうみ)へゆく。"
    expect numbers(read_from(released(lake), 40)) == [(40, 20)]
  })
}

test "older data has empty vocabularies, and its inspections stay valid" {
  scenarios.run(main.main, autostart: false, () => {
    start_on(data_before_holds)
    expect add_account(log_in("heir"), "pia", "proofreader").status() == 201
    proofreader = log_in("pia")
    team = Team { editor: proofreader, proofreader, publisher: proofreader }
    lake = "/books/{proofreader.get("/books").text_at("books.1.id")}"
    for path in ["/vocabulary", lake, "{lake}/approved"] {
      expect proofreader.get(path).json_at("vocabulary") == "[]"
    }

    // This gives 日 the reading that it had when the page was inspected.
    expect team.settle(lake, [settled(1, 2, "日", "ひ")]).status() == 200
    expect team.pages("{lake}/editions/old").text_at("pages.0.status") == "inspected"
  })
}

test "older data has its lines at revision 1, and keeps its releases and inspections" {
  scenarios.run(main.main, autostart: false, () => {
    (team, books) = open_data_before_revisions()
    [fuji, mountain, raw, _] = books.map(book => "{book}/editions/old") else panic("there are four")
    expect team.editor.get("/vocabulary").body == vocabulary_at(1, [today_line])

    team.expect_waiting(fuji, "山(1,3)")
    expect shown(anonymous().get(released(fuji))) == "富士(ふじ)山(やま)と山"
    team.expect_waiting(raw, "毎日生(1,1)")
    expect shown(anonymous().get(released(raw))) == "毎日生でたべた。"

    proof = team.pages(mountain)
    expect proof.text_at("pages.0.status") == "inspected"
    expect team.editor.put("/vocabulary", vocabulary_at(1, [today_line])).int_at("revision") == 2
    expect team.pages(mountain).body == proof.body
  })
}

test "an older settlement or hold still counts, when a private-use character joins its run" {
  scenarios.run(main.main, autostart: false, () => {
    (team, books) = open_data_before_revisions()
    (book, edition) = (books[3], "{books[3]}/editions/old")
    entries =
      ["\u{e000}", "\u{e000}田", "\u{e000}湖"].map(word => Entry { word, readings: ["よし"] })
    change = json.object().put("revision", 2).put("glossary", entries).finish()
    expect team.editor.patch(book, change).status() == 200
    expect team.approve(book, 3).json_at("dropped_settlements") == "[]"
    team.expect_waiting(edition, "\u{e000}(1,1) \u{e000}湖(2,1)")
    expect team.editor.get("{edition}/words").text_at("words.1.reading") == "だ"

    expect team.rewrite(book, "\u{e000}田くん\n\u{e000}湖を").status() == 200
    team.expect_waiting(edition, "\u{e000}田(1,1) \u{e000}湖(2,1)")
  })
}
