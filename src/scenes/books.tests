// Drafting a book, and approving it.
import json
import tasks
import server/scenarios { anonymous }
import ../glossaries { Entry }
import ./requests { hire_team, with_server }

with scenarios

test "an edit changes the approved text only once a proofreader approves it" {
  with_server(() => {
    team = hire_team()
    book = team.draft("山だ。")
    expect team.editor.get("{book}/approved").text_at("error") == "not_approved"
    expect team.approve(book, 1).int_at("approved_revision") == 1

    expect team.revise(book, 1, "湖だ。").int_at("revision") == 2
    expect team.editor.get(book).text_at("text") == "湖だ。"
    expect team.editor.get(book).int_at("glossary.size") == 4
    expect team.editor.get("{book}/approved").text_at("text") == "山だ。"
    expect team.editor.get("/books").int_at("books.0.approved_revision") == 1

    expect team.approve(book, 1).text_at("error") == "stale_revision"
    expect team.approve(book, 2).status() == 200
    expect team.editor.get("{book}/approved").text_at("text") == "湖だ。"
    expect team.editor.get("/books/missing/approved").status() == 404
  })
}

test "a text that's blank or has a control character is refused" {
  with_server(() => {
    team = hire_team()
    book = team.draft("山だ。")
    for text in ["", "\n", "山\r\n", "山\t", "山\u{2028}"] {
      expect team.revise(book, 1, text).status() == 400
    }
  })
}

test "a word can't get more than 32 readings by having several entries" {
  with_server(() => {
    team = hire_team()
    entries = List.filled_by(33, at => Entry {
      word: "山",
      readings: ["や".repeat(at / 6 + 1) + "ま".repeat(at % 6)],
    })

    book = team.draft("山だ。")
    change = json.object().put("revision", 1).put("glossary", entries).finish()
    expect team.editor.patch(book, change).status() == 400
  })
}

test "of two edits to the same revision, only one is saved" {
  with_server(() => {
    team = hire_team()
    book = team.draft("山だ。")
    statuses =
      simulate(only: [], () => tasks.map_index(2, i => team.revise(book, 1, "{i}").status()))
    expect statuses.sorted() == [200, 409]
    expect team.editor.get(book).text_at("text") == if statuses[0] == 200 { "0" } else { "1" }
  })
}

test "the books and the releases are listed a few at a time" {
  with_server(() => {
    team = hire_team()
    for _ in 0..3 {
      _ = team.publish(team.put_edition(team.approved_book("あ"), height: 10))
    }

    for (client, list, id) in [(team.editor, "books", "id"), (anonymous(), "releases", "book")] {
      all = client.get("/{list}?limit=200")
      expect all.status() == 200 and all.int_at("{list}.size") == 3

      first = client.get("/{list}?limit=2")
      rest = client.get("/{list}?limit=2&from={first.text_at("next").percent_encode()}")
      expect first.int_at("{list}.size") == 2 and rest.int_at("{list}.size") == 1
      expect rest.text_at("{list}.0.{id}") == all.text_at("{list}.2.{id}")
      expect not rest.body.contains(`"next"`)

      for limit in [0, 201] { expect client.get("/{list}?limit={limit}").status() == 400 }
    }
  })
}
