// The words that wait again once an edit has dropped their settlements.
import server/scenarios { anonymous, kill, start }
import ../helpers { settled }
import ../japanese { Reading, Spelling }
import ./requests { hire_team, released, shown, Team, with_server }
import ./samples { first_grade_kanji, glossary_of, usual_glossary }

with scenarios

// Returns a book in which the first 湖 is settled against the glossary, and its edition.
fn Team.book_with_settled_lake(self) -> (Text, Text) {
  book = @approved_book("あの湖へいく。\n湖はひろい。", glossary_of([("湖", "みずうみ")]))
  edition = @put_edition(book, height: 20, columns: 4)
  expect @settle(book, [settled(1, 3, "湖", "うみ")]).status() == 200
  (book, edition)
}

// Returns a book with one run that's settled as two words, and its edition.
fn Team.book_with_divided_run(self) -> (Text, Text) {
  book =
    @approved_book("毎日神社へいく。", glossary_of([("毎日", "まいにち"), ("神社", "じんじゃ")]))
  edition = @put_edition(book, height: 20, columns: 4)
  expect @settle(book, [settled(1, 1, "毎日", "まいにち")]).status() == 200
  expect @settle(book, [settled(1, 3, "神社", "やしろ")]).status() == 200
  (book, edition)
}

test "a word whose settlement is dropped waits for a proofreader, through later edits too" {
  with_server(() => {
    team = hire_team()
    (book, edition) = team.book_with_settled_lake()
    expect team.rewrite(book, "あの湖へゆく。\n湖はひろい。").json_at("dropped_settlements")
      == `[{"paragraph":1,"position":3,"word":"湖","reading":"うみ"}]`
    refusal = team.pages(edition)
    expect refusal.status() == 409 and refusal.text_at("error") == "open_questions"
    expect team.open_words(edition) == "湖(1,3)"
    listed = team.proofreader.get("{edition}/words")
    expect listed.json_at("words.0.candidates") == `["みずうみ"]`
    expect listed.text_at("words.1.reading") == "みずうみ"

    kill()
    start([])
    expect team.rewrite(book, "むかし。\nその湖へゆく。\n湖はひろい。")
        .json_at("dropped_settlements")
      == "[]"
    expect team.open_words(edition) == "湖(2,3)"
    expect team.settle(book, [settled(2, 3, "湖", "うみ")]).status() == 200
    expect shown(team.pages(edition)) == "むかし。\n|その湖(うみ)へゆく。\n|湖(みずうみ)はひろい。"
  })
}

test "approving a revision again lists no dropped settlement, and its word still waits" {
  with_server(() => {
    team = hire_team()
    book = team.approved_book("湖へ", glossary_of([("湖", "みずうみ")]))
    edition = team.put_edition(book, height: 10)
    expect team.settle(book, [settled(1, 1, "湖", "うみ")]).status() == 200
    expect team.rewrite(book, "湖だ").json_at("dropped_settlements")
      == `[{"paragraph":1,"position":1,"word":"湖","reading":"うみ"}]`

    again = team.approve(book, 2)
    expect again.status() == 200 and again.json_at("dropped_settlements") == "[]"
    team.expect_waiting(edition, "湖(1,1)")
  })
}

test "cutting a settled word holds nothing in the paragraphs that are left" {
  with_server(() => {
    team = hire_team()
    (book, edition) = team.book_with_settled_lake()
    expect team.rewrite(book, "湖はひろい。").int_at("dropped_settlements.size") == 1
    expect team.open_words(edition) == ""
    expect shown(team.pages(edition)) == "湖(みずうみ)はひろい。"
  })
}

test "the rest of a held run waits too, once part of it is settled" {
  with_server(() => {
    team = hire_team()
    (book, edition) = team.book_with_divided_run()
    expect team.rewrite(book, "毎日神社へゆく。").status() == 200
    expect team.open_words(edition) == "毎日神社(1,1)"
    expect team.settle(book, [settled(1, 1, "毎日", "まいにち")]).status() == 200
    expect team.open_words(edition) == "神社(1,3)"
  })
}

test "settled words wait when an edit makes each a run of its own" {
  with_server(() => {
    team = hire_team()
    (book, edition) = team.book_with_divided_run()
    expect team.rewrite(book, "毎日、神社へゆく。").status() == 200
    expect team.open_words(edition) == "毎日(1,1) 神社(1,4)"
  })
}

test "a held word stops each edition that doesn't know it, whatever the glossary becomes" {
  with_server(() => {
    team = hire_team()
    (book, edition) = team.book_with_settled_lake()
    proof = team.pages(edition)
    expect team.inspect(edition, proof).status() == 204
    expect team.release(edition, proof).status() == 201

    expect team.rewrite(book, "あの湖へゆく。\n湖はひろい。").status() == 200
    expect team.editor.patch(book, `{"revision":2,"glossary":` + usual_glossary + "}").status()
      == 200
    expect team.approve(book, 3).status() == 200
    expect team.release(edition, proof).text_at("error") == "open_questions"
    expect shown(anonymous().get(released(edition))) == shown(proof)

    team.set_list(2, "湖")
    expect team.open_words(team.put_edition(book, height: 4, first_page: 2, grade: 1)) == "湖(1,3)"
    expect team.pages(team.put_edition(book, height: 4, first_page: 2, grade: 2)).status() == 200
  })
}

test "a hard word of one kanji waits after an edit, though the rest of its run is familiar" {
  with_server(() => {
    team = hire_team()
    team.set_list(1, first_grade_kanji)
    lines = [`{"word":"生","reading":"なま"}`, `{"word":"角","reading":"つの"}`]
    book = team.approved_book("毎日生でたべる三角。", glossary_of([("生", "なま")]), lines)
    edition = team.put_edition(book, height: 20, columns: 4, grade: 1)
    expect shown(team.pages(edition)) == "毎日生でたべる三角。"
    expect team.settle(book, [settled(1, 3, "生", "なま")]).status() == 200
    expect shown(team.pages(edition)) == "毎日生(なま)でたべる三角。"

    expect team.rewrite(book, "毎日生でたべた三角。").status() == 200
    team.expect_waiting(edition, "毎日生(1,1)")
    expect team.reasons(edition) == "毎日生(1,vocabulary)"
    kill()
    start([])
    team.expect_waiting(edition, "毎日生(1,1)")
    expect team.rewrite(book, "毎日生でたべたい三角。").status() == 200
    team.expect_waiting(edition, "毎日生(1,1)")

    expect team.settle(book, [settled(1, 3, "生", "なま")]).status() == 200
    expect team.open_words(edition) == ""
    expect shown(team.pages(edition)) == "毎日生(なま)でたべたい三角。"
  })
}

// A stretch of text, and the word at its start that a proofreader may correct. Each run of kanji
// has a kana after it, so no edit of whole stretches respells one.
table Stretch | text: Str | word: Str {
  lake        | "湖へ"    | "湖"
  mountain    | "山の"    | "山"
  two_words   | "山湖の"  | "山"
  letter      | "あ"      | ""
  newline     | "\n"      | ""
}

// A stretch as the editor knows it, wherever it's moved.
data Followed { stretch: Stretch, is_corrected: Bool = false }

// A u8 is the index of a stretch or a paragraph, and wraps round if it's past the end.
type Rewording =
  | insert(u8, Stretch)
  | delete(u8)
  | cut_paragraph(u8)
  | paste_paragraph(u8, u8)
  | move_paragraph(u8, u8)

fn reworded(all: [Followed], change: Rewording) -> List<Followed> {
  var paragraphs = all.split_where(each => each.stretch is :newline).map(each => copy each)
  count = paragraphs.size
  match change {
    :insert(place, stretch) => {
      at = place % (all.size + 1)
      return all[..at] + [Followed { stretch }] + all[at..]
    }
    :delete(place) => return all[..place % all.size] + all[place % all.size + 1..]
    :cut_paragraph(from) => _ = paragraphs.remove(from % count)
    :paste_paragraph(from, to) => {
      pasted = paragraphs[from % count].map(each => Followed { stretch: each.stretch })
      paragraphs.insert(to % (count + 1), pasted)
    }
    :move_paragraph(from, to) => paragraphs.insert(to % count, paragraphs.remove(from % count))
  }

  paragraphs.join([Followed { stretch: :newline }])
}

fn text_of(all: [Followed]) -> Text { all.map(each => each.stretch.text).join("") }

// The paragraph and position of each corrected word, and the word.
fn corrections(all: [Followed]) -> List<((Int, Int), Str)> {
  List.filled_by(all.size, at => at).filter(at => all[at].is_corrected).map(at => {
    above = text_of(all[..at])
    lines = above.split('\n').list()
    ((lines.size, lines[lines.size - 1].char_count() + 1), all[at].stretch.word)
  })
}

type Stretches = List<(Stretch, Bool)> where 4 <= it.size <= 12
type Rewordings = List<Rewording> where 1 <= it.size <= 8

// This knows which word became which, though the server is given only the texts.
test "no series of edits puts the glossary's reading back on a corrected word" (
  stretches: Stretches,
  changes: Rewordings,
) {
  set_time_limit(2m)
  with_server(() => {
    team = hire_team()
    var all = [Followed { stretch: :lake, is_corrected: true }]
      + stretches.map(((stretch, is_chosen)) => Followed {
        stretch,
        is_corrected: is_chosen and stretch.word != "",
      })

    readings: List<(Spelling, Reading)> = [("湖", "みずうみ"), ("山", "やま"), ("山湖", "さんこ")]
    book = team.approved_book(text_of(all), glossary_of(readings))
    edition = team.put_edition(book, height: 20, columns: 4)
    for (place, word) in corrections(all) {
      expect team.settle(book, [settled(place.0, place.1, word, "よみ")]).status() == 200
    }

    for change in changes {
      next = reworded(all, change)

      // A blank text is refused, and nobody could see an edit that leaves the text as it was.
      if text_of(next).is_blank() or text_of(next) == text_of(all) { continue }

      all = next
      expect team.rewrite(book, text_of(all)).status() == 200
      listed = team.words(edition)
      for (place, _) in corrections(all) {
        expect listed.first_where(each => (each.paragraph, each.position) == place) is some(word)
          and word.reading == if word.is_settled { some("よみ") } else { none }
      }
    }
  })
}
