import ./helpers { Choice, settle_drawn }
import ./layout { Format }
import ./model { Book, DrawnLines, Phrase, Readers, Sound, Year }
import ./pages { Column, Run }

// Reads pages from page 2, with a | between columns, a space between runs, and each aid after a :.
fn from_page_2(written: [Str]) -> List<Page> {
  List.filled_by(written.size, at => Page {
    number: 2 + at,
    spread: 1 + at / 2,
    columns: written[at].split('|').map(column => Column {
      runs: column.split(' ').map(run => {
        (text, aid) = run.cut(':')
        Run { text, aid, row: 0, cells: 1 }
      }),
    }),
  })
}

fn as_pages(moved: [MovedPage]) -> List<Page> {
  moved.map(page => Page { number: page.number, spread: page.spread, columns: copy page.columns })
}

test "pages get their new numbers and spreads, and keep their columns" {
  released = from_page_2(["湖:みずうみ へ|湖だ", "山:やま へ", "湖:みずうみ だ"])
  moved = as_pages(renumber(released, 9_999))
  expect moved.map(page => (page.number, page.spread))
    == [(9_999, 4_999), (10_000, 5_000), (10_001, 5_000)]
  expect moved.map(page => page.columns) == released.map(page => page.columns)
  expect as_pages(renumber(released, 2)) == released
  expect renumber([], 1).is_empty()
}

test "a page isn't parted from the facing one that has its word's aid" {
  released = from_page_2(["あ", "い", "う|湖:みずうみ へ", "え|あの湖だ"])
  expect renumber(released, 1) fails LostAid { page: 4 }
  expect renumber(released, 41) fails LostAid { page: 44 }
  expect renumber(released, 40).size == 4
}

test "a word may be part of a longer run, or have another reading's aid beside it" {
  second = each("あの学校", "山学校", "学校山", "学学校", "学校:まなびや と学校")
  expect renumber(from_page_2(["学校:がっこう", second]), 1) fails LostAid { page: 2 }
}

test "what can't be the facing page's word doesn't stop a move" {
  second = each("学と校", "学|校", "学校\u{e0100}", "学校山:やま", "学校:がっこう と山学校")
  expect renumber(from_page_2(["学校:がっこう", second]), 1).size == 2
}

test "a word that was on another spread doesn't stop a move" {
  expect renumber(from_page_2(["角", "角:かど", "三角"]), 1).size == 3
}

type Phrases = List<Phrase> where 2 <= it.size <= 16
type Choices = List<Choice> where it.size <= 6

test "a move is as in the model, and never leaves a reader without an aid" (
  phrases: Phrases,
  choices: Choices,
  sound: Sound,
  grade: Year,
  lines: DrawnLines,
  wanted: PageNumber,
) {
  learned = each("", "山学", "山湖学校生今日時月")
  readers = Readers { grade, learned, house_lines: each([], model.lines_of(lines)), own_lines: [] }
  var book = Book.of(model.characters_of(phrases + phrases.reversed()))
  _ = settle_drawn(edit book, choices)
  _ = book.settle_open(model.glossary, readers, sound)
  units = book.units(model.glossary, readers)

  for (columns_per_page, first_page) in [(1, 1), (1, 2), (2, 1), (2, 2)] {
    format = Format { column_height: 5, columns_per_page, first_page }
    released = model.pages_of(units, format, :free)
    for first in [1, 2, wanted] {
      if model.renumbered(released, first) is some(expected) {
        moved = as_pages(renumber(released, first))
        expect moved == expected and model.are_aided(units, moved)
      } else {
        expect renumber(released, first) fails LostAid { .. }
      }
    }
  }
}
