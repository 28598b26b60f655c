// These tests break each rule in `State.rules` on purpose. The routes never do, so nothing else
// would notice if a rule were weakened or removed.
import server/members
import ./helpers { settled }
import ./pages { Column, Run }

// Returns the roles that may make this edit to `before`.
fn roles_allowed(before: State, make_edit: fn(edit State)) -> List<Role> {
  var after = copy before
  make_edit(edit after)
  Role.all.filter(role => {
    var tx = saved_state.fake_tx("someone", Moment.epoch(), role.number)
    saved_state.run_rules(before, after, edit tx)
    tx.broken_rule is none
  })
}

const first = Manuscript { revision: 1, title: "山", text: "山だ。", glossary: [] }
const second = Manuscript { revision: 2, title: "山", text: "川だ。", glossary: [] }
const key: EditionKey = ("book", "first")
const edition = Edition { grade: 1, column_height: 10, columns_per_page: 5 }

// A book whose first revision is approved, and whose second is waiting.
fn with_book() -> State {
  var state = State {}
  state.drafts.put("book", second)
  state.approved.put("book", first)
  state
}

test "only an editor edits" {
  expect roles_allowed(with_book(), state => state.grades.put(1, "山")) == [:editor]
  expect roles_allowed(with_book(), state => _ = state.replace_house_lines(1, [])) == [:editor]
  expect roles_allowed(with_book(), state => state.vocabulary_revision += 1) == [:editor]
  expect roles_allowed(with_book(), state => state.drafts.put("book", first)) == [:editor]
  expect roles_allowed(with_book(), state => state.editions.put(key, edition)) == [:editor]
}

test "the house's lines change only with their next revision" {
  expect roles_allowed(with_book(), state => state.vocabulary.put(house_key, [])).is_empty()
  expect roles_allowed(with_book(), state => state.vocabulary_revision += each(-1, 2)).is_empty()
}

test "only a proofreader approves, settles and inspects" {
  expect roles_allowed(with_book(), state => state.approved.put("book", second)) == [:proofreader]
  expect roles_allowed(with_book(), state => state.settlements.put("book", [])) == [:proofreader]
  expect roles_allowed(with_book(), state => state.holds.put("book", [])) == [:proofreader]

  seen = Inspection { fingerprint: "0".repeat(32), by: "someone", at: Moment.epoch() }
  expect roles_allowed(with_book(), state => state.inspections.put(("book", "first", 1), seen))
    == [:proofreader]
}

test "an admin who makes a change isn't disabled when it ends" {
  var setup = saved_state.fake_tx("", Moment.epoch())
  ids = ["root", "aki"].map(
    name => members.add_account(edit setup, name, members.no_password(), database).id
  )
  members.disable(edit setup, ids[1], members.allowed_by_app(), database)

  allowed = ids.filter(id => {
    var tx = saved_state.fake_tx(id, Moment.epoch(), Role.admin.number)
    tx.members = copy setup.members
    saved_state.run_rules(State {}, State {}, edit tx)
    tx.broken_rule is none
  })

  expect allowed == [ids[0]]
}

test "what's approved is the editor's draft" {
  altered = Manuscript { ..second, text: "海だ。" }
  expect roles_allowed(with_book(), state => state.approved.put("book", altered)).is_empty()
}

fn with_text(text: BookText) -> State {
  var state = with_book()
  state.approved.put("book", Manuscript { ..first, text })
  state
}

fn may_settle(before: State, all: [Settlement]) -> List<Role> {
  roles_allowed(before, state => state.settlements.put("book", copy all))
}

test "a settlement names the word at its place, and overlaps no other" {
  book = with_text("山だ\n葛\u{e0100}の今日本")
  fitting = [
    settled(2, 5, "本"),
    settled(1, 1, "山"),
    settled(2, 3, "今日"),
    settled(2, 1, "葛\u{e0100}"),
  ]
  expect may_settle(book, fitting) == [:proofreader]

  for stale in [
    settled(1, 1, "川"),
    settled(1, 2, "山"),
    settled(1, 9, "山"),
    settled(3, 1, "山"),
    settled(2, 1, "葛"),
    settled(2, 5, "本屋"),
  ] {
    expect may_settle(book, [settled(2, 3, "今日"), stale]).is_empty()
  }

  expect may_settle(book, [settled(2, 4, "日本"), settled(1, 1, "山"), settled(2, 3, "今日")])
    .is_empty()
  expect may_settle(book, [settled(1, 1, "山"), settled(1, 1, "山")]).is_empty()
  expect may_settle(State {}, [settled(1, 1, "山")]).is_empty()
}

test "a text can't be approved under a settlement for the one before" {
  var book = with_book()
  book.settlements.put("book", [settled(1, 1, "山")])
  expect roles_allowed(book, state => state.approved.put("book", second)).is_empty()
  expect roles_allowed(book, state => {
    state.approved.put("book", second)
    state.settlements.put("book", [])
  }) == [:proofreader]
}

test "a book has at most 100,000 settlements" {
  too_many = List.filled_by(100_001, index => settled(1, index + 1, "山"))
  long = with_text("山".repeat(100_001))
  expect may_settle(long, too_many[..100_000]) == [:proofreader]
  expect may_settle(long, too_many).is_empty()
}

const release_key: ReleaseKey = ("book", "first", 1)

fn release_of(text: Str, aid: Text? = none) -> Release {
  column = Column { runs: [Run { text, aid, row: 0, cells: 3 }] }
  Release {
    title: "山",
    revision: 1,
    grade: 1,
    format: Format { column_height: 10, columns_per_page: 5, first_page: 1 },
    pages: Frozen.of([Page { number: 1, spread: 0, columns: [column] }]),
    fingerprint: "0".repeat(32),
    by: "someone",
    at: Moment.epoch(),
  }
}

fn with_inspected(release: Release) -> State {
  var state = with_book()
  fingerprint = fingerprints.of_pages(release.pages, release.format)[0]
  state.inspections.put(("book", "first", 1), Inspection {
    fingerprint,
    by: "someone",
    at: Moment.epoch(),
  })

  state
}

fn may_release(before: State, release: Release) -> List<Role> {
  roles_allowed(before, state => state.releases.put(release_key, release))
}

test "only a publisher releases" {
  expect may_release(with_inspected(release_of("山だ。")), release_of("山だ。")) == [:publisher]
}

test "a release without its aids is the approved text" {
  expect may_release(with_inspected(release_of("川だ。")), release_of("川だ。")).is_empty()
}

test "each page of a release was inspected as it stands" {
  expect may_release(with_book(), release_of("山だ。")).is_empty()
  expect may_release(with_inspected(release_of("山だ。")), release_of("山だ。", "さん")).is_empty()
}

test "a release never changes" {
  var released = with_inspected(release_of("山だ。"))
  released.releases.put(release_key, release_of("山だ。"))
  expect may_release(released, Release { ..release_of("山だ。"), title: "川" }).is_empty()
  expect roles_allowed(released, state => state.releases.remove(release_key)).is_empty()
}
