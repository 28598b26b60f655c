// A slow model of a book and its pages, written from SPEC.md, README.md and NOTES.md. It shares
// types with the real code, and calls none of it.
import ./glossaries { Entry }
import ./holds { Hold }
import ./layout { Format }
import ./pages { Column, Page, Refusal, Run }
import ./settlements { Settlement }
import ./vocabulary { Line }

// Generated texts are made of these. Some end in a kanji, so that runs form which no entry has.
pub table Phrase | text: Str {
  mountain       | "山の"
  lake           | "湖。"
  school         | "学校」"
  hill_school    | "山学校へ"
  lives          | "生き"
  is_born        | "生まれ"
  raw            | "生ま"
  today          | "今日は"
  sometimes      | "時々"
  months         | "３ヶ月の"
  digit          | "5"
  wide_digit     | "３"
  full_size_ke   | "ケ"
  voiced_ke      | "ケ\u{3099}"
  again          | "々"
  bare_mountain  | "山"
  bare_life      | "生"
  variant        | "山\u{e0100}の"
  rare           | "𠮷の"
  private        | "\u{e000}"
  late_private   | "\u{10fffd}の"
  letter         | "あ"
  voiced         | "き\u{3099}"
  stop           | "。"
  opening        | "「"
  newline        | "\n"
}

// A selector or a voicing mark belongs to the character before it.
pub fn characters_of(phrases: [Phrase]) -> List<Text> {
  var characters = List<Text>()
  for phrase in phrases {
    for c in phrase.text.chars {
      if c is not '\u{e0100}' | '\u{3099}' { characters.push("") }
      characters[characters.size - 1].push_char(c)
    }
  }

  characters
}

fn is_kanji(character: Str) -> Bool {
  character.chars.any(c => "山湖学校生今日時月𠮷\u{e000}\u{10fffd}".contains("{c}"))
}

fn is_in_words(character: Str) -> Bool { is_kanji(character) or character is "々" | "ヶ" }

fn is_listed(character: Str, list: Str) -> Bool { list.chars.any(c => "{c}" == character) }

pub const glossary: List<Entry> = [
  Entry { word: "山", readings: ["やま"] },
  Entry { word: "山", readings: ["やま"] },
  Entry { word: "山\u{e0100}", readings: ["やま"] },
  Entry { word: "湖", readings: ["みずうみ"] },
  Entry { word: "学校", readings: ["がっこう"] },
  Entry { word: "生", followed_by: "まれ", readings: ["う"] },
  Entry { word: "生", readings: ["なま"] },
  Entry { word: "生", followed_by: "き", readings: ["い"] },
  Entry { word: "生", followed_by: "ぎ", readings: ["は"] },
  Entry { word: "生", followed_by: "ま", readings: ["な", "は"] },
  Entry { word: "今日", readings: ["きょう"] },
  Entry { word: "今日", readings: ["こんにち"] },
  Entry { word: "時々", readings: ["ときどき"] },
  Entry { word: "ヶ月", readings: ["かげつ"] },
  Entry { word: "月", readings: ["つき"] },
]

pub table Rules | not_at_start: Str | not_at_end: Str | may_hang: Str {
  plain         | "。」"            | "「"            | "。"
  in_words      | "。」々ヶ"        | "「校"          | "。々"
  hanging       | ""                | "山"            | "。」湖"
  free          | ""                | ""              | ""
}

pub table Sound | text: Str {
  short         | "ひ"
  usual         | "やま"
  katakana      | "ヤマ"
  long          | "こんにちは"
}

// Generated lines are for these. Some have the glossary's reading, and some one that's settled.
pub table Term   | word: Str     | reading: Str {
  mountain       | "山"          | "やま"
  other_mountain | "山"          | "ひ"
  in_katakana    | "山"          | "ヤマ"
  in_both_kana   | "山"          | "ヤま"
  variant        | "山\u{e0100}" | "やま"
  lake           | "湖"          | "みずうみ"
  school         | "学校"        | "がっこう"
  other_school   | "学校"        | "ガッコウ"
  drawn_out      | "学校"        | "ガッコー"
  lives          | "生"          | "い"
  raw            | "生"          | "なま"
  today          | "今日"        | "やま"
  other_today    | "今日"        | "こんにちは"
  sometimes      | "時々"        | "ときどき"
  again          | "々"          | "ひ"
  months         | "ヶ月"        | "やま"
  joined         | "山生"        | "やま"
  three          | "山学校"      | "ひ"
}

pub type Year = Int where 0 <= it <= 3

// For each Term in turn: whether it has a line, and that line's `known_from` and `every_time`.
pub type DrawnLines = [(Bool, Year?, Bool?); Term.all.size]

pub fn lines_of(drawn: DrawnLines) -> List<Line> {
  var lines = List<Line>()
  for term in Term.all {
    (has_line, known_from, every_time) = drawn[Int(term)]
    if has_line {
      lines.push(Line { word: term.word, reading: term.reading, known_from, every_time })
    }
  }

  lines
}

// A settlement or a hold is kept on each character that it covers, so the model has no places to
// keep right.
pub data Settled { serial: Int, sound: Sound }
pub data Cell { character: Text, settled: Settled? = none, is_held: Bool = false }
pub data Book { cells: List<Cell> = [], settled_so_far: Int = 0 }

pub fn Book.of(characters: [Text]) -> Book {
  Book { cells: characters.map(character => Cell { character }) }
}

fn text_of(cells: [Cell]) -> Text { cells.map(cell => cell.character).join("") }

pub fn Book.text(self) -> Text { text_of(@cells) }

// The paragraph and the position of a cell.
pub fn Book.place(self, at: Int) -> (Int, Int) {
  last_break = @cells[..at].find_last_where(cell => cell.character == "\n") else -1
  (1 + @cells[..at].count(cell => cell.character == "\n"), at - last_break)
}

// Settles up to `length` characters, from the first at or after `from` that can be in a word.
// Returns what a proofreader would send for that.
pub fn Book.settle(edit self, from: Int, length: Int, sound: Sound) -> Settlement? {
  start = from + try @cells[from..].find_where(cell => is_in_words(cell.character))
  var end = start
  while end < min(start + length, @cells.size) and is_in_words(@cells[end].character) { end += 1 }

  replaced = @cells[start..end].map(cell => cell.settled)
  for edit cell in @cells {
    if replaced.has(cell.settled) { cell.settled = none }
  }

  @settled_so_far += 1
  for at in start..end {
    @cells[at].settled = Settled { serial: @settled_so_far, sound }
  }

  (paragraph, position) = @place(start)
  Settlement { paragraph, position, word: text_of(@cells[start..end]), reading: sound.text }
}

// Holds the run of the first character at or after `from` that can be in a word. Returns a hold
// that covers all of it, or else just that character, as an older one may.
pub fn Book.hold(edit self, from: Int, is_whole: Bool) -> Hold? {
  inside = from + try @cells[from..].find_where(cell => is_in_words(cell.character))
  var start = inside, end = inside
  while start > 0 and is_in_words(@cells[start - 1].character) { start -= 1 }
  while end < @cells.size and is_in_words(@cells[end].character) { end += 1 }
  for at in start..end { @cells[at].is_held = true }

  if not is_whole { (start, end) = (inside, inside + 1) }
  (paragraph, position) = @place(start)
  Hold { paragraph, position, length: end - start }
}

fn Book.paragraphs(self) -> List<List<Cell>> {
  @cells.split_where(cell => cell.character == "\n").map(paragraph => copy paragraph)
}

// Each settled word of a paragraph, and each whole run that's held or has one.
fn spellings_to_hold(paragraph: [Cell]) -> List<Text> {
  words = paragraph.chunks_by(cell => cell.settled).filter(word => word[0].settled is not none)
  runs = paragraph
    .chunks_by(cell => is_in_words(cell.character))
    .filter(run => run.any(cell => cell.is_held or cell.settled is not none))
  words.map(word => text_of(word)) + runs.map(run => text_of(run))
}

fn with_holds(paragraph: [Cell], spellings: [Text]) -> List<Cell> {
  paragraph
    .chunks_by(cell => is_in_words(cell.character))
    .flat_map(run => run.map(cell => Cell { ..cell, is_held: spellings.has(text_of(run)) }))
}

fn is_once_in_each(paragraph: [Cell], before: [List<Cell>], after: [List<Cell>]) -> Bool {
  before.count(other => text_of(other) == text_of(paragraph)) == 1
    and after.count(other => text_of(other) == text_of(paragraph)) == 1
}

// A paragraph keeps its settlements and holds if it's before the first change or after the last, or
// if it's between them just once in each text. The changes take in any copies of their paragraphs
// that are next to them. What the other old paragraphs had is held in the other new ones.
pub fn Book.revised(self, characters: [Text]) -> Book {
  var before = @paragraphs(), after = Book.of(characters).paragraphs()
  var head = List<List<Cell>>(), tail = List<List<Cell>>()
  while before.first() is some(a) and after.first() is some(b) and text_of(a) == text_of(b) {
    head.push(before.remove(0))
    _ = after.remove(0)
  }

  while before.last() is some(a) and after.last() is some(b) and text_of(a) == text_of(b) {
    tail.insert(0, before.remove(before.size - 1))
    _ = after.pop()
  }

  changed = (before + after).map(paragraph => text_of(paragraph))
  while head.last() is some(above) and changed.has(text_of(above)) {
    before.insert(0, above)
    after.insert(0, Book.of(above.map(cell => cell.character)).cells)
    _ = head.pop()
  }

  while tail.first() is some(below) and changed.has(text_of(below)) {
    before.push(below)
    after.push(Book.of(below.map(cell => cell.character)).cells)
    _ = tail.remove(0)
  }

  lost = before
    .filter(paragraph => not is_once_in_each(paragraph, before, after))
    .flat_map(paragraph => spellings_to_hold(paragraph))
  between = after.map(paragraph => {
    same = before.filter(other => text_of(other) == text_of(paragraph))
    if is_once_in_each(paragraph, before, after) { same[0] } else { with_holds(paragraph, lost) }
  })

  Book { ..self, cells: (head + between + tail).join([Cell { character: "\n" }]) }
}

// An unfamiliar word, or else one character. It starts at the cell `start`.
pub data Unit {
  start: Int,
  characters: List<Text>,
  is_word: Bool = false,
  reading: Text? = none,
  by_kanji: Bool = false,
  every_time: Bool = false,
}

pub fn Unit.text(self) -> Text { @characters.join("") }

fn look_up(entries: [Entry], word: Str, after: [Cell]) -> Text? {
  matching = entries.filter(entry => {
    ending = text_of(after.first_items(entry.followed_by.char_count()))
    entry.word == word and ending.replace("き\u{3099}", "ぎ") == entry.followed_by
  })

  longest = try matching.map(entry => entry.followed_by.size).max()
  readings =
    matching.filter(entry => entry.followed_by.size == longest).flat_map(entry => entry.readings)
  if readings.all(reading => reading == readings[0]) { readings[0] } else { none }
}

// The character at a cell, or for 々 the one that it repeats.
fn Book.meaning(self, at: Int) -> Text {
  @cells[..at + 1].last_where(cell => cell.character != "々")?.character else "々"
}

const digits_and_ke = "0123456789０１２３４５６７８９ケ"

// What an edition's readers know.
pub data Readers { grade: Int, learned: Text, house_lines: List<Line>, own_lines: List<Line> }

fn Readers.line_for(self, word: Str, reading: Text?) -> Line? {
  (@own_lines + @house_lines).first_where(line => line.word == word and line.reading == reading)
}

fn Readers.find_hard(self, line: Line) -> Bool { @grade < (line.known_from else 13) }

// These are all the katakana in the drawn readings.
fn in_hiragana(reading: Str) -> Text {
  var text = "{reading}"
  for pair in ["ヤや", "マま", "ガが", "ッっ", "コこ", "ウう"] {
    text = text.replace(pair[..3], pair[3..])
  }

  text
}

// The hard lines in force for a word whose readings are this one, if the kind of kana is ignored.
fn Readers.hard_in_any_kana(self, word: Str, reading: Text?) -> List<Line> {
  sound = reading else return []
  (@own_lines + @house_lines).filter(line => {
    line.word == word
      and in_hiragana(line.reading) == in_hiragana(sound)
      and @line_for(word, line.reading) == line
      and @find_hard(line)
  })
}

fn Readers.have_hard_spelling(self, word: Str) -> Bool {
  (@own_lines + @house_lines).any(line => {
    line.word == word and @line_for(word, line.reading) == line and @find_hard(line)
  })
}

fn Readers.have_hard_part(self, run: [Cell], shortest: Int) -> Bool {
  for length in shortest..run.size {
    for start in 0..=run.size - length {
      if @have_hard_spelling(text_of(run[start..start + length])) { return true }
    }
  }

  false
}

// Whether a word at `start..end` has more of its run on either side.
fn Book.is_part_of_run(self, start: Int, end: Int) -> Bool {
  [start - 1, end].any(at => @cells.get(at) is some(cell) and is_in_words(cell.character))
}

pub fn Book.units(self, entries: [Entry], readers: Readers) -> List<Unit> {
  var units = List<Unit>(), start = 0
  for run in @cells.chunks_by(cell => (is_in_words(cell.character), cell.settled)) {
    characters = run.map(cell => cell.character)
    reading: Text? = match run[0].settled {
      some(settled) => settled.sound.text
      none if run[0].is_held or @is_part_of_run(start, start + run.size) => none
      none if start > 0 and is_listed(@cells[start - 1].character, digits_and_ke) => none
      none => look_up(entries, text_of(run), @cells[start + run.size..])
    }

    by_kanji = List
      .filled_by(run.size, at => @meaning(start + at))
      .any(character => is_kanji(character) and not is_listed(character, readers.learned))
    line = readers.line_for(text_of(run), reading)
    alike = readers.hard_in_any_kana(text_of(run), reading)
    is_unfamiliar = match line {
      some(deciding) => readers.find_hard(deciding)
      none => by_kanji
        or not alike.is_empty()
        or readers.have_hard_part(
          run,
          shortest: if run[0].is_held and reading is none { 1 } else { 2 },
        )
        or (reading is none and readers.have_hard_spelling(text_of(run)))
    }

    if is_unfamiliar {
      every_time = match line {
        some(deciding) => deciding.every_time == true
        none => alike.any(each => each.every_time == true)
      }

      units.push(Unit { start, characters, is_word: true, reading, by_kanji, every_time })
    } else {
      for at, character in characters {
        units.push(Unit { start: start + at, characters: [character] })
      }
    }

    start += run.size
  }

  units
}

// Settles every open question, a few characters at a time, and returns what was sent.
pub fn Book.settle_open(
  edit self,
  entries: [Entry],
  readers: Readers,
  sound: Sound,
) -> List<Settlement> {
  var sent = List<Settlement>()
  loop {
    units = @units(entries, readers)
    open = units.first_where(unit => unit.is_word and unit.reading is none) else return sent
    sent.push(@settle(open.start, min(open.characters.size, 2), sound) else panic("it's a word"))
  }
}

// The units in `start..end` as a column, on a spread that begins at `spread_start`.
fn column_of(units: [Unit], spread_start: Int, start: Int, end: Int) -> Column {
  var runs = List<Run>(), row = 0
  for at in start..end {
    unit = units[at]
    is_repeat = units[spread_start..at].any(earlier => {
      earlier.characters == unit.characters and earlier.reading == unit.reading
    })

    aid = if is_repeat and not unit.every_time { none } else { unit.reading }
    var cells: Int = if unit.text() == "\n" { 0 } else { unit.characters.size }
    while 2 * cells < (aid?.char_count() else 0) { cells += 1 }
    if aid is none and runs.last() is some(Run { aid: none, .. }) {
      runs[runs.size - 1].text.add(unit.text())
      runs[runs.size - 1].cells += cells
    } else {
      runs.push(Run { text: unit.text(), aid, row, cells })
    }

    row += cells
  }

  Column { runs }
}

// Tries every length for the column at `start`, and returns the end of the longest that keeps the
// rules.
fn longest_column(units: [Unit], spread_start: Int, start: Int, height: Int, rules: Rules) -> Int? {
  var longest: Int? = none
  for end in start + 1..=min(units.size, start + height + 2) {
    cells = column_of(units, spread_start, start, end).runs.sum(run => run.cells)
    lowest = units[start..end].last_where(unit => unit.text() != "\n")
    hangs = lowest is some(mark) and not mark.is_word and is_listed(mark.text(), rules.may_hang)

    last = units[end - 1].characters.last() else panic("a unit has a character")
    next: Text = units.get(end)?.characters.first() else ""
    is_forbidden = is_listed(last, rules.not_at_end) or is_listed(next, rules.not_at_start)
    may_end = last == "\n" or next == "" or (next != "\n" and not is_forbidden)
    if may_end and cells <= height + (if hangs { 1 } else { 0 }) { longest = end }
    if last == "\n" { break }
  }

  longest
}

pub fn pages_of(units: [Unit], format: Format, rules: Rules) -> List<Page> fails Refusal {
  open = units.count(unit => unit.is_word and unit.reading is none)
  if open > 0 { fail Refusal.open_questions(open) }

  var all = List<Page>(), start = 0, spread_start = 0, spread = format.first_page / 2
  while start < units.size {
    number = format.first_page + all.size
    if number % 2 == 0 and start > 0 { (spread, spread_start) = (spread + 1, start) }

    var columns = List<Column>()
    while start < units.size and columns.size < format.columns_per_page {
      end = longest_column(units, spread_start, start, format.column_height, rules)
        else fail Refusal.too_long(paragraph: 1 + units[..start].count(unit => unit.text() == "\n"))

      columns.push(column_of(units, spread_start, start, end))
      start = end
    }

    all.push(Page { number, spread, columns })
  }

  all
}

fn runs_of(page: Page) -> List<Run> { page.columns.flat_map(column => column.runs) }

// Whether a run has a word's characters together. A selector would make the last one another.
fn has_characters(run: Run, word: Str) -> Bool {
  "{run.text}.".split_text(word).list()[1..].any(after => not after.starts_with("\u{e0100}"))
}

// Returns none if the move is refused.
pub fn renumbered(released: [Page], first_page: Int) -> List<Page>? {
  if (first_page - released[0].number) % 2 != 0 {
    for spread in released.chunks_by(page => page.spread) {
      [first, second] = spread else continue
      for word in runs_of(first).filter(run => run.aid is not none) {
        if runs_of(second).any(run => run.text == word.text and run.aid == word.aid) { continue }
        if runs_of(second).any(run => run.aid is none and has_characters(run, word.text)) {
          return none
        }
      }
    }
  }

  released.map(page => {
    number = page.number - released[0].number + first_page
    Page { number, spread: number / 2, columns: page.columns }
  })
}

// Reads these pages, whose text is that of the units, and returns whether each unfamiliar word has
// had its aid on the spread by the time that it's met.
pub fn are_aided(units: [Unit], all: [Page]) -> Bool {
  var next = 0
  for spread in all.chunks_by(page => page.number / 2) {
    var taught = List<(Text, Text?)>()
    for run in spread.flat_map(page => runs_of(page)) {
      if run.aid is not none { taught.push((run.text, run.aid)) }
      var text = ""
      while text != run.text {
        unit = units[next]
        if unit.is_word and not taught.has((unit.text(), unit.reading)) { return false }
        text.add(unit.text())
        next += 1
      }
    }
  }

  next == units.size
}
