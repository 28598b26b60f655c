// The routes by which a publisher releases an edition, and anyone reads what's been released.
import error
import format { Flat }
import json { Json }
import server/http { Anyone, Created, Reply, Request, Response }
import server/verbs { Verbs }
import ./access { Publisher }
import ./books
import ./editions
import ./fingerprints { Fingerprint }
import ./layout { Format, PageNumber }
import ./pages { Page }
import ./paging { Paging }
import ./proofs { Proof }
import ./renumbering { MovedPage }
import ./state { database, Release, ReleaseKey, State }

pub fn add_routes(edit router: http.Router<Text>) {
  router.write("POST /books/:id/editions/:name/releases", create)
  router.read("GET /releases", list)
  router.read("GET /releases/:id/:name", show_latest)
  router.read("GET /releases/:id/:name/:number", show)
}

// A list leaves out the pages.
data ReleaseView is Json {
  book: Text,
  edition: Text,
  number: Int,
  title: Text,
  revision: Int,
  grade: Int,
  format: Format,
  released_at: Moment,
}

data WithPages<Pages> { summary: Flat<ReleaseView>, pages: Pages }

WithPages<Pages: Json> is Json
type AsReleased = WithPages<Frozen<List<Page>>>

fn summary(key: ReleaseKey, release: Release) -> ReleaseView {
  (book, edition, number) = key
  Release { title, revision, grade, format, at, .. } = release
  ReleaseView { book, edition, number, title, revision, grade, format, released_at: at }
}

// An edition's releases are numbered from 1, so this is 0 if it has none.
fn latest_number(state: State, id: Str, name: Str) -> Int { state.releases.count_under((id, name)) }

// `fingerprint` is that of the proof which the publisher means to release.
data NewRelease is Json { fingerprint: Fingerprint }

// The pages are made before the change, since other writers would have to wait for that.
fn create(publisher: Publisher, request: Request, id: Str, name: Str, new: NewRelease) -> Response {
  proof = database.read(request, state => proofs.current(state, id, name))
  database.write(request, publisher.caller, (state, tx) => {
    if new.fingerprint != proof.fingerprint { fail stale_proof() }
    Created(add(edit state, proof, id, name, tx.user_id, tx.now)).respond()
  })
}

fn stale_proof() -> error.Error {
  error.conflict("the edition isn't as it was seen", code: "stale_proof")
}

fn add(edit state: State, proof: Proof, id: Str, name: Str, by: Str, at: Moment) -> ReleaseView {
  // What's saved is the proof's pages, which are typeset from the edition's sources as they are
  // now.
  claim if succeeds {
    proof.sources == editions.sources(old state, id, name)
      and state.releases.row((id, name, result.number)) is some(release)
      and release.pages == proof.pages
      and release.format == proof.sources.format
  }

  claim if succeeds {
    every index in 0..proof.pages.size { proof.is_inspected(index, old state, id, name) }
  }

  if not proof.is_current(state, id, name) { fail stale_proof() }

  awaiting = proof.awaiting(state, id, name)
  if not awaiting.is_empty() {
    fail error.conflict("pages to inspect: {awaiting.size}", code: "not_inspected")
  }

  latest = latest_number(state, id, name)
  if state.releases.read((id, name, latest), last => last.fingerprint) == proof.fingerprint {
    fail error.conflict("this is already release {latest}", code: "already_released")
  }

  key: ReleaseKey = (id, name, latest + 1)
  release = Release {
    title: books.approved_manuscript(state, id).title,
    revision: proof.revision,
    grade: proof.sources.grade,
    format: proof.sources.format,
    pages: proof.pages,
    fingerprint: proof.fingerprint,
    by,
    at,
  }

  view = summary(key, release)
  state.releases.insert(key, release)
  view
}

data ReleaseList is Json { releases: List<ReleaseView>, next: Text? }

fn list(_: Anyone, request: Request, paging: Paging) -> ReleaseList {
  database.read(request, state => {
    page = state.releases.all().page(paging.from, paging.limit, (key, each) => summary(key, each))
    ReleaseList { releases: page.items, next: page.next }
  })
}

// An empty `first_page` is refused, and isn't taken as left out.
data Numbering { first_page: PageNumber? }
Numbering is http.Query { null_is_none = false }

fn as_released_or_renumbered(state: State, key: ReleaseKey, numbering: Numbering) -> Response {
  view = error.found(with_pages(state, key))
  first_page = numbering.first_page else return http.json_of(200, view)
  http.json_of(200, renumbered(view, first_page))
}

fn renumbered(release: AsReleased, first_page: PageNumber) -> WithPages<List<MovedPage>> {
  claim if succeeds {
    renumbering.are_moved(result.pages, release.pages, first_page)
  }

  // Of the other fields, only `first_page` differs.
  claim if succeeds {
    (was, now) = (release.summary.value, result.summary.value)
    now.format == Format { ..was.format, first_page }
      and ReleaseView { ..now, format: was.format } == was
  }

  view = release.summary.value
  moved = renumbering.renumber(release.pages, first_page) catch lost {
    parity: Literal = if view.format.first_page % 2 == 0 { "even" } else { "odd" }
    fail error.bad_request(
      "first_page must be {parity} for this release, or a word on page {lost.page} could have no aid on its spread",
      code: "lost_aid",
    )
  }

  shown = ReleaseView { ..view, format: Format { ..view.format, first_page } }
  WithPages { summary: Flat(shown), pages: moved }
}

fn with_pages(state: State, key: ReleaseKey) -> AsReleased? {
  claim match state.releases.row(key) {
    some(release) => result is some(view)
      and view.pages == release.pages
      and view.summary.value.format == release.format
    none => result is none
  }

  state.releases.read(key, release => WithPages {
    summary: Flat(summary(key, release)),
    pages: release.pages,
  })
}

fn show_latest(_: Anyone, request: Request, id: Str, name: Str, numbering: Numbering) -> Response {
  database.read(
    request,
    state => as_released_or_renumbered(
      state,
      (id, name, latest_number(state, id, name)),
      numbering,
    ),
  )
}

fn show(
  _: Anyone,
  request: Request,
  id: Str,
  name: Str,
  number: Int,
  numbering: Numbering,
) -> Response {
  database.read(request, state => as_released_or_renumbered(state, (id, name, number), numbering))
}
