// The routes by which a proofreader sees an edition's pages, and signs off each one.
import error
import json { Json }
import server/http { Request, Response, SignedIn }
import server/verbs { Verbs }
import ./access { Proofreader }
import ./books
import ./editions
import ./fingerprints { Fingerprint }
import ./pages { Column, Page, Sources }
import ./state { database, Inspection, State }

pub fn add_routes(edit router: http.Router<Text>) {
  router.read("GET /books/:id/editions/:name/pages", show)
  router.write("POST /books/:id/editions/:name/inspections", inspect)
}

// An edition as it stands at one moment.
pub type Proof {
  pub readonly sources: Sources,
  pub readonly revision: Int,
  // A release shares these, and so needn't copy a whole book.
  pub readonly pages: Frozen<List<Page>>,
  page_prints: List<Fingerprint>,
  pub readonly fingerprint: Fingerprint,
}
  // No code can make a proof of any pages but those that its sources are typeset to.
  claim pages.typeset(@sources) returns laid_out and @pages == laid_out
  claim @page_prints == fingerprints.of_pages(@pages, @sources.format)

pub fn current(state: State, id: Str, name: Str) -> Proof {
  claim if succeeds { result.sources == editions.sources(state, id, name) }

  sources = editions.sources(state, id, name)
  revision = books.approved_manuscript(state, id).revision
  all = editions.typeset(sources)
  page_prints = fingerprints.of_pages(all, sources.format)
  fingerprint = fingerprints.of_edition(revision, sources.grade, page_prints)
  Proof { sources, revision, pages: Frozen.of(all), page_prints, fingerprint }
}

// Whether `current` would still return this proof. That's much quicker to tell than to make one.
pub fn Proof.is_current(self, state: State, id: Str, name: Str) -> Bool {
  editions.sources(state, id, name) == @sources
    and books.approved_manuscript(state, id).revision == @revision
}

// A page is `shifted` if it has changed since it was last inspected.
type Status = uninspected | shifted | inspected

fn status(last: Inspection?, fingerprint: Fingerprint) -> Status {
  inspection = last else return :uninspected
  if inspection.fingerprint == fingerprint { :inspected } else { :shifted }
}

// Whether the page at this index was last signed off with the fingerprint that it has now.
pub spec fn Proof.is_inspected(self, at: Int, state: State, id: Str, name: Str) -> Bool {
  @pages.get(at) is some(page)
    and state.inspections.row((id, name, page.number)) is some(last)
    and @page_prints.get(at) == last.fingerprint
}

// The numbers of the pages that a proofreader has yet to inspect as they are in this proof.
pub fn Proof.awaiting(self, state: State, id: Str, name: Str) -> List<Int> {
  claim every at, page in @pages {
    @is_inspected(at, state, id, name) or result.has(page.number)
  }

  var numbers = List<Int>()
  for at, page in @pages {
    last = state.inspections.get((id, name, page.number))
    if status(last, @page_prints[at]) is not :inspected { numbers.push(page.number) }
  }

  numbers
}

data PageFilter is http.Query { awaiting: Bool = false }

data PageView { number: Int, spread: Int, status: Status, fingerprint: Text, columns: List<Column> }

data ProofView is Json {
  revision: Int,
  fingerprint: Text,
  awaiting: List<Int>,
  pages: List<PageView>,
}

fn show(_: SignedIn<Text>, request: Request, id: Str, name: Str, filter: PageFilter) -> ProofView {
  database.read(request, state => current(state, id, name).view(state, id, name, filter))
}

spec fn Proof.is_shown_by(self, at: Int, view: PageView, state: State, id: Str, name: Str) -> Bool {
  @pages.get(at) is some(page)
    and view.number == page.number
    and view.spread == page.spread
    and view.columns == page.columns
    and @page_prints.get(at) == view.fingerprint
    and (view.status is :inspected) == @is_inspected(at, state, id, name)
    and (view.status is :uninspected) == (state.inspections.row((id, name, page.number)) is none)
}

fn Proof.view(self, state: State, id: Str, name: Str, filter: PageFilter) -> ProofView {
  // The proofreader is shown the very pages of the proof, each with its true status.
  claim filter.awaiting
    or (result.pages.size == @pages.size
      and every at, view in result.pages { @is_shown_by(at, view, state, id, name) })

  // Asking for less shows no other page, and hides none that's still to be inspected.
  claim every view in result.pages {
    any at in 0..@pages.size { @is_shown_by(at, view, state, id, name) }
  }

  claim every at in 0..@pages.size {
    @is_inspected(at, state, id, name)
      or any view in result.pages { @is_shown_by(at, view, state, id, name) }
  }

  awaiting = @awaiting(state, id, name)
  var views = List<PageView>()
  for at, Page { number, spread, columns } in @pages {
    fingerprint = @page_prints[at]
    page_status = status(state.inspections.get((id, name, number)), fingerprint)
    if filter.awaiting and page_status is :inspected { continue }
    views.push(PageView { number, spread, status: page_status, fingerprint, columns })
  }

  ProofView { revision: @revision, fingerprint: @fingerprint, awaiting, pages: views }
}

data SeenPage { number: Int, fingerprint: Fingerprint }
type SeenPages = List<SeenPage> where 1 <= it.size <= pages.max_pages, "must have 1 to 10,000 pages"
data NewInspections is Json { pages: SeenPages }

// An edit may be saved between the read and the write. That's safe, since the pages that it shifts
// no longer have the fingerprints that are saved here.
fn inspect(
  proofreader: Proofreader,
  request: Request,
  id: Str,
  name: Str,
  seen: NewInspections,
) -> Response {
  database.read(request, state => {
    proof = current(state, id, name)
    for page in seen.pages {
      at = page.number.checked_sub(proof.sources.format.first_page)
      if at is not some(index) or proof.page_prints.get(index) != page.fingerprint {
        fail error.conflict("page {page.number} isn't as it was seen", code: "stale_page")
      }
    }
  })

  database.write(request, proofreader.caller, (state, tx) => {
    for SeenPage { number, fingerprint } in seen.pages {
      state.inspections.put((id, name, number), Inspection {
        fingerprint,
        by: tx.user_id,
        at: tx.now,
      })
    }

    http.empty(204)
  })
}
