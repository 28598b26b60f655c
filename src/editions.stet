// The routes for a book's editions, and the gathering of what each one is made from.
import error
import json { Json }
import unicode
import server/http { Request, Response, SignedIn }
import server/verbs { Verbs }
import ./access { Editor }
import ./books
import ./japanese
import ./layout { Format, Punctuation }
import ./pages { Page, Sources }
import ./state { database, Edition, house_key, State }

pub fn add_routes(edit router: http.Router<Text>) {
  router.read("GET /books/:id/editions", list)

  // allow(mass-assignment): an editor chooses every setting of an edition
  router.write("PUT /books/:id/editions/:name", put)
}

// Returns what an edition is made from, as things stand.
pub fn sources(state: State, id: Str, name: Str) -> Sources {
  claim if succeeds {
    state.approved.row(id) is some(approved)
      and result.text == approved.text
      and result.glossary == approved.glossary
      and result.settlements == (state.settlements.row(id) else [])
      and result.holds == (state.holds.row(id) else [])
      and result.house_lines == (state.vocabulary.row(house_key) else [])
      and result.own_lines == approved.vocabulary
      and state.editions.row((id, name)) is some(settings)
      and result.grade == settings.grade
      and result.format.column_height == settings.column_height
      and result.format.columns_per_page == settings.columns_per_page
      and result.format.first_page == settings.first_page
  }

  edition = error.found(state.editions.get((id, name)))
  manuscript = books.approved_manuscript(state, id)
  Edition { grade, column_height, columns_per_page, first_page, punctuation } = edition
  Sources {
    text: manuscript.text,
    glossary: manuscript.glossary,
    settlements: state.settlements_of(id),
    holds: state.holds_of(id),
    grade,
    learned: character_set(state.grades.all().through(grade).values().join("")),
    house_lines: state.house_lines(),
    own_lines: manuscript.vocabulary,
    format: Format { column_height, columns_per_page, first_page },
    punctuation: Punctuation {
      not_at_start: mark_set(punctuation.not_at_start),
      not_at_end: mark_set(punctuation.not_at_end),
      may_hang: mark_set(punctuation.may_hang),
    },
  }
}

fn character_set(text: Str) -> Set<Text> {
  var set = Set<Text>()
  for character in japanese.characters(text) { set.add(character) }
  set
}

// Lists of marks often have the half-width ﾞ and ﾟ. Those join whatever is listed before them into
// one character, and that mark has to count by itself too. A text may have a mark such as ゞ as one
// code point or as two.
fn mark_set(marks: Str) -> Set<Text> {
  var set = character_set(marks)
  for spelling in [
    marks.replace("ﾞ", "").replace("ﾟ", ""),
    unicode.nfc(marks),
    unicode.nfd(marks),
  ] {
    set.add_all(character_set(spelling))
  }

  set
}

// Fails with a 409 that says what to mend, if the edition can't be laid out.
pub fn typeset(from: Sources) -> List<Page> {
  pages.typeset(from) catch refusal {
    fail match refusal {
      :open_questions(count) =>
        error.conflict("readings to settle: {count}", code: "open_questions")
      :too_long(paragraph) => error.conflict(
        "paragraph {paragraph} has something that can't be broken, and is longer than a column",
        code: "too_long",
      )
      :too_many_pages =>
        error.conflict("it needs over {pages.max_pages} pages", code: "too_many_pages")
    }
  }
}

data EditionView is Json { name: Text, settings: Edition }
data EditionList is Json { editions: List<EditionView> }

fn list(_: SignedIn<Text>, request: Request, id: Str) -> EditionList {
  database.read(request, state => {
    if not state.drafts.has(id) { fail error.not_found() }
    rows = state.editions.all().under(id).to_list()
    EditionList { editions: rows.map((((_, name), settings)) => EditionView { name, settings }) }
  })
}

type EditionName = Text
  where 1 <= it.size <= 64 and it.chars.all(c => c is 'a'..='z' | '0'..='9' | '-')

fn put(
  editor: Editor,
  request: Request,
  id: Str,
  name: EditionName,
  settings: Edition,
) -> Response {
  database.write(request, editor.caller, (state, _) => {
    if not state.drafts.has(id) { fail error.not_found() }
    state.editions.put((id, name), settings)
    http.json_of(200, EditionView { name, settings })
  })
}
