fn sources_for(text: Str, format: Format, learned: Set<Text> = Set()) -> Sources {
  Sources {
    text,
    glossary: [
      Entry { word: "山", readings: ["やま"] },
      Entry { word: "湖", readings: ["みずうみ"] },
      Entry { word: "学校", readings: ["がっこう"] },
      Entry { word: "生", followed_by: "き", readings: ["い"] },
      Entry { word: "生", followed_by: "ま", readings: ["う"] },
    ],
    settlements: [],
    learned,
    format,
    punctuation: Punctuation {
      not_at_start: Set.of(["。", "」"]),
      not_at_end: Set.of(["「"]),
      may_hang: Set.of(["。"]),
    },
  }
}

const small = Format { column_height: 4, columns_per_page: 2, first_page: 1 }

test "pages hold columns of runs" {
  expect json.encode(typeset(sources_for("湖と湖だ。\n山\n湖", small)))
    == [
      `[{"number":1,"spread":0,"columns":[`,
      `{"runs":[{"text":"湖","aid":"みずうみ","row":0,"cells":2},{"text":"と湖","row":2,"cells":2}]},`,
      `{"runs":[{"text":"だ。\n","row":0,"cells":2}]}]},`,
      `{"number":2,"spread":1,"columns":[`,
      `{"runs":[{"text":"山","aid":"やま","row":0,"cells":1},{"text":"\n","row":1,"cells":0}]},`,
      `{"runs":[{"text":"湖","aid":"みずうみ","row":0,"cells":2}]}]}]`,
    ].join("")
}

test "there are no pages while an unfamiliar word has no reading" {
  expect typeset(sources_for("川と山と川", small)) fails :open_questions(2)
  expect typeset(sources_for("川と山と川", small, Set.of(["川"]))).size == 1
}

test "what outgrows a column is refused, with its paragraph" {
  expect typeset(sources_for("山\n\n「「湖」", small)) fails :too_long(3)
}

fn column_texts(sources: Sources) -> List<Text> {
  typeset(sources)
    .flat_map(page => page.columns.map(column => column.runs.map(run => run.text).join("")))
}

test "a rule's character counts at the start of an unfamiliar word" {
  var months = sources_for("あれは３ヶ月だ", small)
  months.glossary.push(Entry { word: "ヶ月", readings: ["かげつ"] })
  expect column_texts(months) == ["あれは３", "ヶ月だ"]
  months.punctuation.not_at_start.add("ヶ")
  expect column_texts(months) == ["あれは", "３ヶ月だ"]
}

test "a rule's character counts at the end of an unfamiliar word" {
  var school = sources_for("あの学校だ", small)
  school.punctuation.not_at_end.add("学")
  expect column_texts(school) == ["あの学校", "だ"]
  school.punctuation.not_at_end.add("校")
  expect column_texts(school) == ["あの", "学校だ"]
}

test "a settlement doesn't leave 々 at the top of a column" {
  var rain = sources_for("あすは時々雨", small)
  rain.punctuation.not_at_start.add("々")
  rain.settlements = [
    Settlement { paragraph: 1, position: 4, word: "時", reading: "とき" },
    Settlement { paragraph: 1, position: 5, word: "々雨", reading: "どきあめ" },
  ]

  expect column_texts(rain) == ["あすは", "時々雨"]
}

test "an edition has at most 10,000 pages" {
  expect typeset(sources_for("\n".repeat(20_000), small)).size == 10_000
  expect typeset(sources_for("\n".repeat(20_001), small)) fails :too_many_pages
}

test "any text comes back from its pages" (text: Text, format: Format) {
  learned = Set.of(japanese.characters(text).map(character => "{character}"))
  sources = Sources { ..sources_for(text, format, learned), punctuation: Punctuation {} }
  expect without_aids(typeset(sources)) == text
}

// The rest is a slow model, written from the spec, which calls nothing of the layout's. It tries
// every length for each column, and takes the longest that keeps the rules.

table Phrase | kanji: Str | reading: Str | kana: Str {
  mountain   | "山"       | "やま"       | "の"
  lake       | "湖"       | "みずうみ"   | "。"
  school     | "学校"     | "がっこう"   | "」"
  lives      | "生"       | "い"         | "き"
  is_born    | "生"       | "う"         | "ま"
  letter     | ""         | ""           | "あ"
  stop       | ""         | ""           | "。"
  opening    | ""         | ""           | "「"
  newline    | ""         | ""           | "\n"
}

// A character, or an unfamiliar word if it has a reading.
data Unit { text: Text, reading: Text = "" }

fn model_units(phrases: [Phrase], learned: Set<Text>) -> List<Unit> {
  var units = List<Unit>()
  for phrase in phrases {
    if phrase.kanji.chars.all(c => learned.has("{c}")) {
      for c in phrase.kanji.chars { units.push(Unit { text: "{c}" }) }
    } else {
      units.push(Unit { text: phrase.kanji, reading: phrase.reading })
    }

    units.push(Unit { text: phrase.kana })
  }

  units
}

// Shows the units in `start..end` as a column, with its length. Its spread begins at
// `spread_start`.
fn model_column(units: [Unit], spread_start: Int, start: Int, end: Int) -> (Text, Int) {
  var shown = "", cells = 0
  for at in start..end {
    unit = units[at]
    var length: Int = if unit.text == "\n" { 0 } else { unit.text.char_count() }
    if unit.reading != "" and not units[spread_start..at].has(unit) {
      while 2 * length < unit.reading.char_count() { length += 1 }
      shown.add("[{cells}:{unit.text}={unit.reading}]")
    } else {
      shown.add(unit.text)
    }

    cells += length
  }

  (shown, cells)
}

// Returns each column with its page and spread, or none if the text can't be laid out.
fn model(units: [Unit], format: Format) -> List<Text>? {
  var columns = List<Text>(), start = 0, spread_start = 0
  var page: Int = format.first_page, spread = page / 2, columns_on_page = 0
  while start < units.size {
    var longest: Int? = none
    for end in start + 1..=units.size {
      (shown, cells) = model_column(units, spread_start, start, end)
      hangs = shown.trim_suffix("\n").ends_with("。") and cells == format.column_height + 1
      (last, next) = (units[end - 1].text, units.get(end)?.text else "")
      may_end = last == "\n" or next == "" or (last != "「" and next is not "。" | "」" | "\n")
      if may_end and (cells <= format.column_height or hangs) { longest = end }
      if last == "\n" { break }
    }

    end = try longest
    (shown, cells) = model_column(units, spread_start, start, end)
    columns.push("{spread} {page} {cells} {shown}")
    start = end
    columns_on_page += 1
    if columns_on_page == format.columns_per_page {
      page += 1
      columns_on_page = 0
      if page % 2 == 0 {
        spread += 1
        spread_start = start
      }
    }
  }

  columns
}

fn shown_columns(pages: [Page]) -> List<Text> {
  pages.flat_map(page => page.columns.map(column => {
    runs = column.runs.map(run => {
      if run.aid is some(aid) { "[{run.row}:{run.text}={aid}]" } else { run.text }
    })

    "{page.spread} {page.number} {column.runs.sum(run => run.cells)} {runs.join("")}"
  }))
}

type Phrases = List<Phrase> where it.size <= 40
type Few = Int where 1 <= it <= 3

test "the pages are the model's" (phrases: Phrases, copies: Few, columns: Few, first_page: Few) {
  learned = Set.of(each("", "山学", "学校生").char_list().map(c => "{c}"))
  format = Format { column_height: each(2, 3, 4, 7), columns_per_page: columns, first_page }
  story = List.filled(copies, copy phrases).flat_map(part => part)
  sources =
    sources_for(story.map(phrase => "{phrase.kanji}{phrase.kana}").join(""), format, learned)
  match model(model_units(story, learned), format) {
    some(expected) => expect shown_columns(typeset(sources)) == expected
    none => expect typeset(sources) fails :too_long(_)
  }
}
