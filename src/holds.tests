import ./glossaries { Glossary }
import ./helpers { Choice, set_of, settle_drawn, settled }
import ./model { Book, DrawnLines, Phrase, Year }
import ./unfamiliar { find_unfamiliar }
import ./vocabulary { Vocabulary }

fn held(paragraph: Ordinal, position: Ordinal, length: Ordinal) -> Hold {
  Hold { paragraph, position, length }
}

test "a dropped settlement holds the runs that are spelled like its word or its whole run" {
  texts = Comparison("毎日神社へ\n神社", "神社と毎日と毎日神社と神社前\n神社\nあ神社")
  expect carry_over([], [settled(1, 3, "神社")], texts)
    == [held(1, 1, 2), held(1, 7, 4), held(3, 2, 2)]
}

test "a hold moves with its paragraph, and passes on as its whole run" {
  expect carry_over([held(1, 1, 4)], [], Comparison("毎日神社へ\n山", "あ\n毎日神社へ\n毎日神社"))
    == [held(2, 1, 4)]
  expect carry_over([held(1, 1, 4)], [], Comparison("毎日神社へ", "神社と毎日神社"))
    == [held(1, 4, 4)]
}

test "a run that's longer than any word can be is held whole" {
  long = "山".repeat(40)
  expect carry_over([], [settled(1, 40, "山")], Comparison(long, "あ{long}")) == [held(1, 2, 40)]
}

test "a word that's respelled or cut starts afresh" {
  texts = Comparison("山へ", each("山\u{e0100}へ", "火山へ", "へ"))
  expect carry_over([held(1, 1, 1)], [], texts).is_empty()
}

type Paragraph = List<Phrase> where it.size <= 4
type Paragraphs = List<Paragraph> where 1 <= it.size <= 5

// Each revision has the proofreader's choices, and then picks the paragraphs of its new text.
type Revisions = List<(List<Choice>, List<u8>)> where it.size <= 6

fn characters_of(paragraphs: [List<Phrase>]) -> List<Text> {
  model.characters_of(paragraphs.join([Phrase.newline]))
}

// Unlike the server's drawn histories, this leaves questions open from one edit to the next.
test "the held characters are the model's" (paragraphs: Paragraphs, revisions: Revisions) {
  var book = Book.of(characters_of(paragraphs.map(paragraph => copy paragraph[..])))
  var all = List<Settlement>(), holds = List<Hold>()
  for (choices, picks) in revisions {
    all = settle_drawn(edit book, choices.first_items(4), all)

    // Half of the picks have a letter put before them, which changes the paragraph.
    picked = picks.first_items(6).map(pick => {
      List.filled(pick % 2, Phrase.letter) + paragraphs[pick / 2 % paragraphs.size]
    })

    next = book.revised(characters_of(picked))
    (old_text, new_text) = (book.text(), next.text())
    texts = Comparison(old_text, new_text)
    carried = settlements.carry_over(all, texts)
    holds = carry_over(holds, carried.dropped, texts)
    (book, all) = (next, carried.kept)

    covered = holds.flat_map(hold => {
      List.filled_by(hold.length, at => (Int(hold.paragraph), hold.position + at))
    })

    expected = List.filled_by(book.cells.size, at => at).filter(at => book.cells[at].is_held)
    expect covered.sorted() == expected.map(at => book.place(at))
  }
}

type Phrases = List<Phrase> where 4 <= it.size <= 16
type Choices = List<Choice> where 2 <= it.size <= 8

// Each edit puts a letter before every paragraph, and so keeps every run of kanji.
test "an unfamiliar word that was settled is in an open question after any edits that keep its run" (
  phrases: Phrases,
  choices: Choices,
  grade: Year,
  lines: DrawnLines,
) {
  learned = set_of(each("山学", "山湖学校生今日時月"))
  (glossary, vocabulary) = (Glossary(model.glossary), Vocabulary(model.lines_of(lines), [], grade))
  var book = Book.of(model.characters_of(phrases))
  var all = settle_drawn(edit book, choices)
  var text = book.text(), holds = List<Hold>()
  aided = find_unfamiliar(japanese.characters(text), glossary, all, holds, learned, vocabulary)
    .filter(word => word.is_settled)
  for letters in 1..=2 {
    next = "あ" + text.replace("\n", "\nあ")
    texts = Comparison(text, next)
    carried = settlements.carry_over(all, texts)
    holds = carry_over(holds, carried.dropped, texts)
    (text, all) = (next, carried.kept)

    open = find_unfamiliar(japanese.characters(text), glossary, all, holds, learned, vocabulary)
      .filter(word => word.reading is none)
    for word in aided {
      expect open.any(run => {
        offset = word.position + letters - run.position
        run.paragraph == word.paragraph and 0 <= offset < run.end - run.start
      })
    }
  }
}
