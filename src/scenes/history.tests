// Follows a drawn history of one book with two editions, on the server and in the model.
import json { Json }
import server/scenarios { Reply, anonymous, kill, start }
import ../glossaries { Entry }
import ../helpers { Few }
import ../layout { Format, PageNumber }
import ../model { Book, DrawnLines, Phrase, Readers, Rules, Sound, Unit, Year }
import ../pages { Page }
import ../state { PunctuationRules }
import ../vocabulary { Line }
import ./requests { hire_team, ListedWord, read_from, released, Seen, Team, with_server }

with scenarios

type Which = first | second
type Height = Int where 3 <= it <= 8

data Setting { grade: Year, height: Height, columns: Few, first_page: Few, rules: Rules }

fn Setting.format(self) -> Format {
  Format { column_height: @height, columns_per_page: @columns, first_page: @first_page }
}

table Kanji | text: Str {
  empty     | ""
  easy      | "山学"
  school    | "学校生"
  calendar  | "時月今日"
  most      | "山湖学校生今日時月\u{e000}"
}

// A u8 is a place in the text or a page's index, and wraps round if it's past the end.
type Edit =
  | insert(u8, Phrase)
  | delete(u8, Few)
  | repeat_paragraph(u8)
  | move_paragraph(u8)
  | cut_ending
  | drop_entry(u8)
  | set_own_lines(DrawnLines)

type Step =
  | draft(Edit)
  | draft_and_approve(Edit)
  | settle(u8, Few, Sound)
  | set_list(Few, Kanji)
  | set_house_lines(DrawnLines)
  | set_edition(Which, Setting)
  | heighten(Which)
  | inspect(Which, u8)
  | inspect_all(Which)
  | release(Which)
  | crash

data Draft { revision: Int, characters: List<Text>, entries: List<Entry>, lines: List<Line> = [] }

fn Draft.edited(self, change: Edit) -> Draft {
  var characters = copy @characters, entries = copy @entries, lines = copy @lines
  var paragraphs = characters.split_where(each => each == "\n").map(each => copy each)
  match change {
    :insert(place, phrase) => {
      at = place % (characters.size + 1)
      characters = characters[..at] + model.characters_of([phrase]) + characters[at..]
    }
    :delete(place, length) => {
      at = place % characters.size
      characters.remove_range(at, min(at + length, characters.size))
    }
    :repeat_paragraph(place) => characters += ["\n"] + paragraphs[place % paragraphs.size]
    :move_paragraph(place) => {
      paragraphs.insert(0, paragraphs.remove(place % paragraphs.size))
      characters = paragraphs.join(["\n"])
    }
    :cut_ending =>
      characters.truncate((characters.find_last_where(each => each == "\n") else -1) + 1)
    :drop_entry(index) => if not entries.is_empty() { _ = entries.remove(index % entries.size) }
    :set_own_lines(drawn) => lines = model.lines_of(drawn)
  }

  Draft { revision: @revision + 1, characters, entries, lines }
}

// All that a proofreader saw of a page. The model keeps this itself, and no fingerprint.
data Sight { page: Page, height: Int, columns: Int, is_last: Bool }

data Released { revision: Int, grade: Int, format: Format, pages: List<Page> }

data ModelEdition {
  path: Text = "",  // This is known once the server has the edition.
  setting: Setting,
  seen: Map<Int, Sight> = Map(),
  releases: List<Released> = [],
}

data House {
  team: Team,
  path: Text,
  draft: Draft,
  approved: Draft,
  book: Book = Book {},
  lists: List<Kanji> = [:empty, :empty, :empty],
  lines: List<Line> = [],
  editions: List<ModelEdition> = [],
}

fn House.readers(self, edition: ModelEdition) -> Readers {
  grade = edition.setting.grade
  learned = @lists[..grade].map(list => list.text).join("")
  Readers { grade, learned, house_lines: @lines, own_lines: @approved.lines }
}

fn House.units(self, edition: ModelEdition) -> List<Unit> {
  @book.units(@approved.entries, @readers(edition))
}

fn House.sights(self, edition: ModelEdition) -> List<Sight> {
  Setting { height, columns, rules, .. } = edition.setting
  all = model.pages_of(@units(edition), edition.setting.format(), rules)
  all.map(page => Sight { page, height, columns, is_last: page == all.last() })
}

fn ModelEdition.status(self, sight: Sight) -> Str {
  seen = @seen.get(sight.page.number) else return "uninspected"
  if seen == sight { "inspected" } else { "shifted" }
}

data Revision is Json { revision: Int, text: Text, glossary: List<Entry>, vocabulary: List<Line> }

fn House.revise(edit self, draft: Draft) {
  text = draft.characters.join("")
  body = Revision {
    revision: @draft.revision,
    text,
    glossary: draft.entries,
    vocabulary: draft.lines,
  }

  is_blank = text.chars.all(c => c == '\n')
  expect @team.editor.patch(@path, json.encode(body)).status() == if is_blank { 400 } else { 200 }
  if not is_blank { @draft = draft }
}

fn House.approve(edit self) {
  expect @team.approve(@path, @draft.revision).status() == 200
  @book = @book.revised(@draft.characters)
  @approved = @draft
}

fn House.set_edition(edit self, which: Which, setting: Setting) {
  Setting { grade, height, columns, first_page, rules } = setting
  punctuation = PunctuationRules {
    not_at_start: rules.not_at_start,
    not_at_end: rules.not_at_end,
    may_hang: rules.may_hang,
  }

  @editions[Int(which)].path =
    @team.put_edition(@path, height, columns, first_page, grade, which.name, punctuation)
  @editions[Int(which)].setting = setting
}

// Signs off one page, or all of them.
fn House.inspect(edit self, which: Which, only: u8?) {
  var sights = @sights(@editions[Int(which)]) catch _ { return }
  edit edition = @editions[Int(which)]
  var seen = json.decode<Seen>(@team.pages(edition.path).body)
  if only is some(index) {
    at = index % sights.size
    (sights, seen.pages) = ([sights[at]], [seen.pages[at]])
  }

  expect @team.proofreader.post("{edition.path}/inspections", json.encode(seen)).status() == 204
  for sight in sights { edition.seen[sight.page.number] = sight }
}

fn House.release(edit self, which: Which) {
  sights = @sights(@editions[Int(which)]) catch _ { return }
  edit edition = @editions[Int(which)]
  release = Released {
    revision: @approved.revision,
    grade: edition.setting.grade,
    format: edition.setting.format(),
    pages: sights.map(sight => sight.page),
  }

  reply = @team.release(edition.path, @team.pages(edition.path))
  if sights.any(sight => edition.status(sight) != "inspected") {
    expect reply.text_at("error") == "not_inspected"
  } else if edition.releases.last() == release {
    expect reply.text_at("error") == "already_released"
  } else {
    edition.releases.push(release)
    expect reply.int_at("number") == edition.releases.size
  }
}

fn House.take_step(edit self, step: Step) {
  match step {
    :draft(change) => @revise(@draft.edited(change))
    :draft_and_approve(change) => {
      @revise(@draft.edited(change))
      @approve()
    }
    :settle(place, length, sound) => {
      if @book.settle(place % @book.cells.size, length, sound) is some(one) {
        expect @team.settle(@path, [one], @approved.revision).status() == 200
      }
    }
    :set_list(grade, list) => {
      @team.set_list(grade, list.text)
      @lists[grade - 1] = list
    }
    :set_house_lines(drawn) => {
      @lines = model.lines_of(drawn)
      expect @team.set_house_lines(@lines.map(line => json.encode(line)).map(line => line[..]))
          .status()
        == 200
    }
    :set_edition(which, setting) => @set_edition(which, setting)
    :heighten(which) => {
      setting = @editions[Int(which)].setting
      @set_edition(which, Setting { ..setting, height: min(setting.height + 1, 8) })
    }
    :inspect(which, index) => @inspect(which, index)
    :inspect_all(which) => @inspect(which, none)
    :release(which) => @release(which)
    :crash => {
      kill()
      start([])
    }
  }
}

data PageStatus is Json { status: Text }
Released is Json

fn House.expect_words(self, edition: ModelEdition) {
  expected = @units(edition).filter(unit => unit.is_word).map(unit => {
    (paragraph, position) = @book.place(unit.start)
    is_settled = @book.cells[unit.start].settled is not none
    ListedWord {
      paragraph,
      position,
      word: unit.text(),
      reading: unit.reading,
      is_settled,
      reason: if unit.by_kanji { "kanji" } else { "vocabulary" },
    }
  })

  expect @team.words(edition.path, "?limit=5000") == expected
}

fn House.expect_pages(self, edition: ModelEdition) {
  proof = @team.pages(edition.path)
  sights = @sights(edition) catch refusal {
    expect proof.text_at("error") == match refusal {
      :open_questions(_) => "open_questions"
      :too_long(_) => "too_long"
      :too_many_pages => "too_many_pages"
    }

    return
  }

  expect json.decode<List<Page>>(proof.json_at("pages")) == sights.map(sight => sight.page)
  statuses = json.decode<List<PageStatus>>(proof.json_at("pages")).map(page => page.status)
  expect statuses == sights.map(sight => "{edition.status(sight)}")

  awaiting = sights.filter(sight => edition.status(sight) != "inspected")
  expect json.decode<List<Int>>(proof.json_at("awaiting"))
    == awaiting.map(sight => sight.page.number)
}

fn Released.expect_moved(self, reply: Reply, first_page: PageNumber) {
  if model.renumbered(@pages, first_page) is some(moved) {
    format = Format { ..@format, first_page }
    expect json.decode<Released>(reply.body) == Released { ..self, format, pages: moved }
  } else {
    expect reply.text_at("error") == "lost_aid"
  }
}

// Compares both editions with the model, before and after their open questions are settled.
fn House.compare(edit self, sound: Sound) {
  for at in 0..@editions.size {
    @expect_words(@editions[at])
    @expect_pages(@editions[at])
    answers = @book.settle_open(@approved.entries, @readers(@editions[at]), sound)
    if not answers.is_empty() {
      expect @team.settle(@path, answers, @approved.revision).status() == 200
      @expect_pages(@editions[at])
    }
  }
}

// This fills several spreads, and has a repeated paragraph.
const story: List<Phrase> = [
  :today,
  :mountain,
  :lake,
  :newline,
  :mountain,
  :opening,
  :school,
  :lives,
  :mountain,
  :sometimes,
  :letter,
  :lake,
  :newline,
  :today,
  :mountain,
  :lake,
  :newline,
  :months,
  :variant,
  :is_born,
  :mountain,
  :lake,
  :newline,
  :raw,
  :letter,
  :mountain,
]

// Returns a house whose editions have both been inspected and released.
fn open_house() -> House {
  team = hire_team()
  draft = Draft { revision: 1, characters: ["山"], entries: [] }
  var house = House { team, path: team.draft("山"), draft, approved: draft }
  house.revise(Draft {
    revision: 2,
    characters: model.characters_of(story),
    entries: model.glossary,
  })

  house.approve()
  for which, setting in [
    Setting { grade: 0, height: 4, columns: 1, first_page: 1, rules: :plain },
    Setting { grade: 2, height: 6, columns: 2, first_page: 2, rules: :in_words },
  ] {
    house.editions.push(ModelEdition { setting })
    house.set_edition(Which.all[which], setting)
  }

  house.compare(:usual)
  for which in Which.all {
    house.inspect(which, none)
    house.release(which)
  }

  expect house.editions.all(edition => edition.releases.size == 1)
  house
}

type Steps = List<(Step, Sound)> where 8 <= it.size <= 24

test "through any history, the words, pages, statuses and releases are the model's" (steps: Steps) {
  set_time_limit(5m)
  with_server(() => {
    var house = open_house()
    for (step, sound) in steps {
      house.take_step(step)
      house.compare(sound)
    }

    for which in Which.all {
      house.release(which)
      house.inspect(which, none)
      house.release(which)
      edition = house.editions[Int(which)]
      for at, release in edition.releases {
        path = "{released(edition.path)}/{at + 1}"
        for first_page in [40, 41] {
          release.expect_moved(read_from(path, first_page), first_page)
        }

        expect json.decode<Released>(anonymous().get(path).body) == release
      }
    }
  })
}
