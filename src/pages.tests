import ./helpers { Choice, Few, set_of, settle_drawn, settled }
import ./model { Book, DrawnLines, Phrase, Readers, Rules, Sound, Year }
import ./settlements

fn sources_for(text: Str, format: Format, learned: Set<Text> = Set()) -> Sources {
  Sources {
    text,
    glossary: [
      Entry { word: "山", readings: ["やま"] },
      Entry { word: "湖", readings: ["みずうみ"] },
      Entry { word: "学校", readings: ["がっこう"] },
      Entry { word: "生", followed_by: "き", readings: ["い"] },
      Entry { word: "生", followed_by: "ま", readings: ["う"] },
    ],
    settlements: [],
    holds: [],
    grade: 1,
    learned,
    house_lines: [],
    own_lines: [],
    format,
    punctuation: Punctuation {
      not_at_start: Set.of(["。", "」"]),
      not_at_end: Set.of(["「"]),
      may_hang: Set.of(["。"]),
    },
  }
}

const small = Format { column_height: 4, columns_per_page: 2, first_page: 1 }

test "pages hold columns of runs" {
  expect json.encode(typeset(sources_for("湖と湖だ。\n山\n湖", small)))
    == [
      `[{"number":1,"spread":0,"columns":[`,
      `{"runs":[{"text":"湖","aid":"みずうみ","row":0,"cells":2},{"text":"と湖","row":2,"cells":2}]},`,
      `{"runs":[{"text":"だ。\n","row":0,"cells":2}]}]},`,
      `{"number":2,"spread":1,"columns":[`,
      `{"runs":[{"text":"山","aid":"やま","row":0,"cells":1},{"text":"\n","row":1,"cells":0}]},`,
      `{"runs":[{"text":"湖","aid":"みずうみ","row":0,"cells":2}]}]}]`,
    ].join("")
}

test "there are no pages while an unfamiliar word has no reading" {
  expect typeset(sources_for("川と山と川", small)) fails :open_questions(2)
  expect typeset(sources_for("川と山と川", small, Set.of(["川"]))).size == 1
}

test "what outgrows a column is refused, with its paragraph" {
  expect typeset(sources_for("山\n\n「「湖」", small)) fails :too_long(3)
}

fn column_texts(sources: Sources) -> List<Text> {
  typeset(sources)
    .flat_map(page => page.columns.map(column => column.runs.map(run => run.text).join("")))
}

test "a rule's character counts at the start of an unfamiliar word" {
  var months = sources_for("あれは３ヶ月だ", small)
  months.settlements = [settled(1, 5, "ヶ月", "かげつ")]
  expect column_texts(months) == ["あれは３", "ヶ月だ"]
  months.punctuation.not_at_start.add("ヶ")
  expect column_texts(months) == ["あれは", "３ヶ月だ"]
}

test "a rule's character counts at the end of an unfamiliar word" {
  var school = sources_for("あの学校だ", small)
  school.punctuation.not_at_end.add("学")
  expect column_texts(school) == ["あの学校", "だ"]
  school.punctuation.not_at_end.add("校")
  expect column_texts(school) == ["あの", "学校だ"]
}

test "a settlement doesn't leave 々 at the top of a column" {
  var rain = sources_for("あすは時々雨", small)
  rain.punctuation.not_at_start.add("々")
  rain.settlements = [settled(1, 4, "時", "とき"), settled(1, 5, "々雨", "どきあめ")]

  expect column_texts(rain) == ["あすは", "時々雨"]
}

test "a 々 that's settled by itself has its aid, unless the kanji that it repeats is learned" {
  var people = sources_for("人々が", small)
  people.settlements = [settled(1, 1, "人", "ひと"), settled(1, 2, "々", "びと")]

  expect typeset(people)[0].columns[0].runs.filter_map(run => run.aid) == ["ひと", "びと"]
  expect typeset(Sources { ..people, settlements: [people.settlements[0]] }) fails :open_questions(
    1
  )

  people.learned.add("人")
  expect typeset(people)[0].columns[0].runs.all(run => run.aid is none)
}

test "an edition has at most 10,000 pages" {
  expect typeset(sources_for("\n".repeat(20_000), small)).size == 10_000
  expect typeset(sources_for("\n".repeat(20_001), small)) fails :too_many_pages
}

test "any text comes back from its pages" (text: Text, format: Format) {
  learned = Set.of(japanese.characters(text).map(character => "{character}"))
  sources = Sources { ..sources_for(text, format, learned), punctuation: Punctuation {} }
  expect without_aids(typeset(sources)) == text
}

fn expect_as_in_model(
  book: Book,
  all: [Settlement],
  holds: [Hold],
  readers: Readers,
  format: Format,
  rules: Rules,
) {
  sources = Sources {
    text: book.text(),
    glossary: model.glossary,
    settlements: all,
    holds,
    grade: readers.grade,
    learned: set_of(readers.learned),
    house_lines: readers.house_lines,
    own_lines: readers.own_lines,
    format,
    punctuation: Punctuation {
      not_at_start: set_of(rules.not_at_start),
      not_at_end: set_of(rules.not_at_end),
      may_hang: set_of(rules.may_hang),
    },
  }

  expected = model.pages_of(book.units(model.glossary, readers), format, rules) catch refusal {
    expect typeset(sources) fails found and found == refusal
    return
  }

  expect typeset(sources) == expected
}

type Phrases = List<Phrase> where it.size <= 40
type Choices = List<Choice> where it.size <= 8
type Places = List<(u8, Bool)> where it.size <= 8

test "the pages are the model's" (
  phrases: Phrases,
  copies: Few,
  choices: Choices,
  held: Places,
  sound: Sound,
  rules: Rules,
  columns: Few,
  first_page: Few,
  grade: Year,
  house: DrawnLines,
  own: DrawnLines,
) {
  learned = each("", "山学", "学校生", "時月日", "山湖学校生今日時月\u{e000}")
  (house_lines, own_lines) = each(([], []), (model.lines_of(house), model.lines_of(own)))
  readers = Readers { grade, learned, house_lines, own_lines }
  var book = Book.of(model.characters_of(List.filled(copies, copy phrases).flat_map(part => part)))
  var all = settle_drawn(edit book, choices)
  var holds = List<Hold>()
  for (place, is_whole) in held {
    holds.push(book.hold(place % (book.cells.size + 1), is_whole) else continue)
  }

  format = Format { column_height: 7, columns_per_page: columns, first_page }
  expect_as_in_model(book, all, holds, readers, format, rules)

  all = settlements.add(book.text(), all, book.settle_open(model.glossary, readers, sound))
  for column_height in [2, 3, 4, 7] {
    expect_as_in_model(book, all, holds, readers, Format { ..format, column_height }, rules)
  }
}
