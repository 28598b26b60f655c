// The routes for a book's manuscript, which editors draft and a proofreader approves.
import error
import json { Json }
import server/http { Created, Reply, Request, Response, SignedIn }
import server/verbs { Verbs }
import ./access { Editor, Proofreader }
import ./glossaries { Entry, Glossary }
import ./holds
import ./paging { Paging }
import ./paragraphs { Comparison }
import ./revisions
import ./settlements { Settlement }
import ./state { BookText, database, Entries, Manuscript, State, Title }
import ./vocabulary { Line, Lines }

pub fn add_routes(edit router: http.Router<Text>) {
  router.read("GET /books", list)

  // allow(mass-assignment): an editor chooses every field of a vocabulary's line
  router.write("POST /books", create)
  router.read("GET /books/:id", show_draft)

  // allow(mass-assignment): an editor chooses every field of a vocabulary's line
  router.write("PATCH /books/:id", revise)
  router.read("GET /books/:id/approved", show_approved)
  router.write("PUT /books/:id/approved", approve)
}

// Fails with 404 if there's no such book, and with 409 if nothing of it has been approved.
pub fn approved_manuscript(state: State, id: Str) -> Manuscript {
  if not state.drafts.has(id) { fail error.not_found() }
  state.approved.get(id) else fail error.conflict("no text has been approved", code: "not_approved")
}

data BookSummary is Json { id: Text, title: Text, revision: Int, approved_revision: Int? }

fn summary(state: State, id: Str, draft: Manuscript) -> BookSummary {
  approved_revision = state.approved.read(id, approved => approved.revision)
  BookSummary { id, title: draft.title, revision: draft.revision, approved_revision }
}

data BookList is Json { books: List<BookSummary>, next: Text? }

fn list(_: SignedIn<Text>, request: Request, paging: Paging) -> BookList {
  database.read(request, state => {
    page =
      state.drafts.all().page(paging.from, paging.limit, (id, draft) => summary(state, id, draft))
    BookList { books: page.items, next: page.next }
  })
}

data ManuscriptView is Json {
  revision: Int,
  title: Text,
  text: Text,
  glossary: List<Entry>,
  vocabulary: List<Line>,
}

fn view(manuscript: Manuscript) -> ManuscriptView {
  Manuscript { revision, title, text, glossary, vocabulary } = manuscript
  ManuscriptView { revision, title, text, glossary, vocabulary }
}

fn show_draft(_: SignedIn<Text>, request: Request, id: Str) -> ManuscriptView {
  database.read(request, state => view(error.found(state.drafts.get(id))))
}

fn show_approved(_: SignedIn<Text>, request: Request, id: Str) -> ManuscriptView {
  database.read(request, state => view(approved_manuscript(state, id)))
}

// The stored type doesn't have this limit, since a saved glossary may be over it.
type NewEntries = Entries
  where Glossary(it).is_within_limit(), "must have at most 32 readings for a word and its ending"

data NewBook is Json {
  title: Title,
  text: BookText,
  glossary: NewEntries = [],
  vocabulary: Lines = [],
}

fn create(editor: Editor, request: Request, new: NewBook) -> Response {
  database.write(request, editor.caller, (state, tx) => {
    id = tx.new_id()
    NewBook { title, text, glossary, vocabulary } = new
    draft = Manuscript { revision: 1, title, text, glossary, vocabulary }
    state.drafts.insert(id, draft)
    Created(summary(state, id, draft)).respond()
  })
}

// `revision` is the one that the editor started from. What's left out stays as it is.
data Edit is Json {
  revision: Int,
  title: Title?,
  text: BookText?,
  glossary: NewEntries?,
  vocabulary: Lines?,
}

fn revise(editor: Editor, request: Request, id: Str, change: Edit) -> Response {
  database.write(request, editor.caller, (state, _) => {
    current = error.found(state.drafts.get(id))
    revisions.require_current(current.revision, seen: change.revision)
    draft = Manuscript {
      revision: current.revision + 1,
      title: change.title else current.title,
      text: change.text else current.text,
      glossary: change.glossary else current.glossary,
      vocabulary: change.vocabulary else current.vocabulary,
    }

    state.drafts.put(id, draft)
    http.json_of(200, summary(state, id, draft))
  })
}

data Approval is Json { revision: Int }

// A dropped settlement has the place that it had in the text that was approved before.
data Approved is Json { approved_revision: Int, dropped_settlements: List<Settlement> }

fn approve(proofreader: Proofreader, request: Request, id: Str, approval: Approval) -> Response {
  database.write(request, proofreader.caller, (state, _) => {
    draft = error.found(state.drafts.get(id))
    revisions.require_current(draft.revision, seen: approval.revision)
    old_text = state.approved.read(id, approved => approved.text) else ""
    texts = Comparison(old_text, draft.text)
    carried = settlements.carry_over(state.settlements_of(id), texts)
    held = holds.carry_over(state.holds_of(id), carried.dropped, texts)
    state.approved.put(id, draft)
    state.settlements.put(id, carried.kept)
    state.holds.put(id, held)
    http.json_of(200, Approved {
      approved_revision: draft.revision,
      dropped_settlements: carried.dropped,
    })
  })
}
