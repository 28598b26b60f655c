// The routes by which a proofreader goes through an edition's words, and settles their readings.
import error
import json { Json }
import server/http { Request, Response, SignedIn }
import server/verbs { Verbs }
import ./access { Proofreader }
import ./books
import ./editions
import ./glossaries { Glossary }
import ./japanese
import ./revisions
import ./settlements { Settlement }
import ./state { database }
import ./words { Appearance }

pub fn add_routes(edit router: http.Router<Text>) {
  router.read("GET /books/:id/editions/:name/words", list_words)

  // allow(mass-assignment): a proofreader chooses every field of a settlement
  router.write("POST /books/:id/settlements", settle)
}

type WordLimit = Int where 1 <= it <= 5_000
data WordFilter is http.Query { open: Bool = false, skip: Size = 0, limit: WordLimit = 200 }

// Why a word is unfamiliar. It's `kanji` whenever those alone would make it so.
type Reason = kanji | vocabulary

data WordView is Json {
  paragraph: Int,
  position: Int,
  word: Text,
  reading: Text?,
  is_settled: Bool,
  reason: Reason,
  candidates: List<Text>,
  context: Text,
}

data WordList is Json { revision: Int, total: Int, words: List<WordView> }

// How many characters are shown on each side of a word.
const context_size = 12

fn view(found: Appearance, characters: [Str], glossary: Glossary) -> WordView {
  Appearance { start, end, paragraph, position, reading, is_settled, .. } = found
  word = characters[start..end].join("")
  before = characters[..start].last_items(context_size).join("")
  after = characters[end..].first_items(context_size).join("")
  candidates = glossary.candidates(characters[start..end], characters[end..])
  WordView {
    paragraph,
    position,
    word,
    reading,
    is_settled,
    reason: if found.has_unlearned_kanji { :kanji } else { :vocabulary },
    candidates,
    context: "{before}【{word}】{after}",
  }
}

// This lists every appearance, and not only those with an aid, since a word that's wrongly taken
// for a repeat has no aid to show it on the page.
fn list_words(
  _: SignedIn<Text>,
  request: Request,
  id: Str,
  name: Str,
  filter: WordFilter,
) -> WordList {
  database.read(request, state => {
    sources = editions.sources(state, id, name)
    characters = japanese.characters(sources.text)
    glossary = Glossary(sources.glossary)
    var found = sources.unfamiliar_words(characters, glossary)
    if filter.open { found.retain(each => each.reading is none) }

    listed = found[min(filter.skip, found.size)..].first_items(filter.limit)
    WordList {
      revision: books.approved_manuscript(state, id).revision,
      total: found.size,
      words: listed.map(each => view(each, characters, glossary)),
    }
  })
}

type Batch = List<Settlement> where 1 <= it.size <= 5_000, "must have 1 to 5,000 settlements"

// `revision` is that of the approved text, which the places refer to.
data NewSettlements is Json { revision: Int, settlements: Batch }
data Settled is Json { total: Int }

fn settle(proofreader: Proofreader, request: Request, id: Str, new: NewSettlements) -> Response {
  database.write(request, proofreader.caller, (state, _) => {
    manuscript = books.approved_manuscript(state, id)
    revisions.require_current(manuscript.revision, seen: new.revision)
    all = settlements.add(manuscript.text, state.settlements_of(id), new.settlements) catch e {
      fail error.bad_request(
        "settlements[{e.index}] names a word that isn't at that place, or overlaps an earlier one",
        code: "misplaced",
      )
    }

    state.settlements.put(id, all)
    http.json_of(200, Settled { total: all.size })
  })
}
