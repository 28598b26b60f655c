// The stored data, and the rules that every change to it follows.
import json { Json }
import server/saved_state { Tx }
import server/store
import ./access { Role }
import ./fingerprints { Fingerprint }
import ./glossaries { Entry }
import ./holds { Hold }
import ./japanese
import ./layout { ColumnCount, ColumnHeight, Format, PageNumber }
import ./pages { Page }
import ./settlements { Settlement }
import ./vocabulary { Lines }

// The years of school, from the first of elementary school to the last of high school.
pub type Grade = Int where 1 <= it <= 12

pub type KanjiList = Text
  where it.char_count() <= 10_000 and it.chars.all(c => japanese.is_kanji(c)),
    "must be at most 10,000 kanji, with nothing between them"

pub type Title = Text
  where not it.is_blank() and it.char_count() <= 200, "must be 1 to 200 characters"

pub type BookText = Text
  where not it.is_blank() and it.char_count() <= 500_000, "must be 1 to 500,000 characters",
    it.chars.all(c => c == '\n' or not japanese.is_control(c)),
    "must have no control character or line break but \\n"

pub type Entries = List<Entry> where it.size <= 50_000, "must have at most 50,000 entries"

// What an editor supplies for a book. Each edit adds 1 to `revision`.
pub data Manuscript {
  revision: Int,
  title: Title,
  text: BookText,
  glossary: Entries,
  vocabulary: Lines = [],
}

pub type Marks = Text where it.char_count() <= 1_000, "must be at most 1,000 characters"

// The defaults are the usual strict rules of Japanese typesetting.
pub data PunctuationRules is Json {
  not_at_start: Marks = "、。，．・：；？！ー〜～…‥」』）］\u{ff5d}〉》】〕”’々ゝゞヽヾぁぃぅぇぉっゃゅょゎァィゥェォッャュョヮ\u{301f}‼⁉〻ヵヶ!?)｡､｣･ｰｧｨｩｪｫｯｬｭｮ",
  not_at_end: Marks = "「『（［\u{ff5b}〈《【〔“‘\u{301d}(｢",
  may_hang: Marks = "、。，．",
}

// The last grade whose list the readers know, or 0 if they know no kanji.
pub type ReadersGrade = Int where 0 <= it <= 12

pub data Edition is Json {
  grade: ReadersGrade,
  column_height: ColumnHeight,
  columns_per_page: ColumnCount,
  first_page: PageNumber = 1,
  punctuation: PunctuationRules = PunctuationRules {},
}

// A book's id, and the name of one of its editions.
pub type EditionKey = (Text, Text)

// An edition's key, and the number of one of its pages.
pub type PageKey = (Text, Text, Int)

// The last time that a proofreader signed off a page, and what it then was.
pub data Inspection { fingerprint: Fingerprint, by: Text, at: Moment }

// An edition's key, and the number of one of its releases.
pub type ReleaseKey = (Text, Text, Int)

// This keeps its pages, so that no later change to the sources or to the layout's code can alter
// it.
pub data Release {
  title: Text,
  revision: Int,
  grade: Int,
  format: Format,
  pages: Frozen<List<Page>>,
  fingerprint: Fingerprint,
  by: Text,
  at: Moment,
}

// The house's vocabulary is a table's only row, since every change copies what isn't in a table.
pub const house_key = "house"

pub type State {
  pub grades: store.Table<Int, KanjiList> = store.Table(),  // The kanji that each grade learns.

  // Other modules can change these only by `replace_house_lines`.
  pub readonly vocabulary: store.Table<Text, Lines> = store.Table(),
  pub readonly vocabulary_revision: Int = 1,

  // These are by the book's id. Editions are made only from the approved manuscript.
  pub drafts: store.Table<Text, Manuscript> = store.Table(),
  pub approved: store.Table<Text, Manuscript> = store.Table(),
  pub settlements: store.Table<Text, List<Settlement>> = store.Table(),  // For the approved text.
  pub holds: store.Table<Text, List<Hold>> = store.Table(),              // For the approved text.

  pub editions: store.Table<EditionKey, Edition> = store.Table(),
  pub inspections: store.Table<PageKey, Inspection> = store.Table(),
  pub releases: store.Table<ReleaseKey, Release> = store.Table(),
}

pub State is store.Tables

pub fn State.house_lines(self) -> Lines { @vocabulary.get(house_key) else [] }

// Returns false if the editor had `seen` any revision but the current one.
pub fn State.replace_house_lines(edit self, seen: Int, lines: Lines) -> Bool {
  claim result == (seen == old @vocabulary_revision)
  claim if result {
    @vocabulary.row(house_key) == lines and @vocabulary_revision == seen + 1
  } else {
    identical(self, old self)
  }

  if seen != @vocabulary_revision { return false }
  @vocabulary.put(house_key, lines)
  @vocabulary_revision += 1
  true
}

pub fn State.settlements_of(self, id: Str) -> List<Settlement> { @settlements.get(id) else [] }

pub fn State.holds_of(self, id: Str) -> List<Hold> { @holds.get(id) else [] }

// This works the fingerprints out again, from the very pages that are being saved.
fn State.has_inspected(self, key: ReleaseKey, release: Release) -> Bool {
  (id, name, _) = key
  for at, fingerprint in fingerprints.of_pages(release.pages, release.format) {
    inspection = @inspections.get((id, name, release.pages[at].number))
    if inspection?.fingerprint != fingerprint { return false }
  }

  true
}

// Whether each of a book's settlements names the word at its place in the approved text, and none
// overlaps another. This shares nothing with src/settlements.stet, whose work it checks.
fn State.settlements_fit(self, id: Str) -> Bool {
  all = @settlements_of(id).sorted_by(each => (Int(each.paragraph), Int(each.position)))
  if all.is_empty() { return true }

  text = @approved.read(id, approved => approved.text) else return false
  paragraphs = text.split('\n').list()
  for group in all.chunks_by(each => each.paragraph) {
    characters = japanese.characters(paragraphs.get(group[0].paragraph - 1) else return false)
    var end = 0
    for Settlement { position, word, .. } in group {
      (start, spelled) = (position - 1, japanese.characters(word))
      if start < end { return false }
      end = start + spelled.size
      if end > characters.size or characters[start..end] != spelled { return false }
    }
  }

  true
}

pub const database = saved_state.Database<State>.new()

pub State is saved_state.Stored {
  keeps_members = true

  // This runs after every change, whichever route made it. If a rule is broken, nothing is saved.
  fn rules(before: State, after: State, edit tx: Tx) {
    // A new table won't compile until it's listed here.
    State {
      grades,
      vocabulary,
      vocabulary_revision,
      drafts,
      approved,
      settlements,
      holds,
      editions,
      inspections,
      releases,
    } = after

    is_editor = tx.role == Role.editor.number
    editors_edit = grades.all_changes(before.grades, (_, _, _) => is_editor)
      and vocabulary.all_changes(before.vocabulary, (_, _, _) => is_editor)
      and (is_editor or vocabulary_revision == before.vocabulary_revision)
      and drafts.all_changes(before.drafts, (_, _, _) => is_editor)
      and editions.all_changes(before.editions, (_, _, _) => is_editor)
    tx.guard_rule("only an editor edits", editors_edit)

    is_revised = vocabulary_revision - 1 == before.vocabulary_revision
    revises_lines = vocabulary.all_changes(before.vocabulary, (_, _, _) => is_revised)
      and (is_revised or vocabulary_revision == before.vocabulary_revision)
    tx.guard_rule("the house's lines change only with their next revision", revises_lines)

    is_proofreader = tx.role == Role.proofreader.number
    proofreaders_check = approved.all_changes(before.approved, (_, _, _) => is_proofreader)
      and settlements.all_changes(before.settlements, (_, _, _) => is_proofreader)
      and holds.all_changes(before.holds, (_, _, _) => is_proofreader)
      and inspections.all_changes(before.inspections, (_, _, _) => is_proofreader)
    tx.guard_rule("only a proofreader approves, settles and inspects", proofreaders_check)

    is_publisher = tx.role == Role.publisher.number
    publishers_release = releases.all_changes(before.releases, (_, _, _) => is_publisher)
    tx.guard_rule("only a publisher releases", publishers_release)

    // Only an admin disables accounts, so this leaves at least the one who did it.
    tx.guard_rule(
      "an admin who makes a change isn't disabled when it ends",
      tx.role != Role.admin.number or tx.members.get(tx.caller_id)?.disabled != true,
    )

    releases_stay = releases.all_old_rows(before.releases, _ => false)
    kept_releases_stay = tx.keeps_rule("a release never changes", releases_stay)
    proved require kept_releases_stay

    has_approved_text = releases.all_changes(before.releases, ((id, _, _), _, new) => {
      new is some(release) and approved.get(id)?.text == pages.without_aids(release.pages)
    })

    tx.guard_rule("a release without its aids is the approved text", has_approved_text)

    is_inspected = releases.all_changes(before.releases, (key, _, new) => {
      new is some(release) and after.has_inspected(key, release)
    })

    tx.guard_rule("each page of a release was inspected as it stands", is_inspected)

    approves_draft =
      approved.all_changes(before.approved, (id, _, new) => new == before.drafts.get(id))
    kept_approves_draft = tx.keeps_rule("what's approved is the editor's draft", approves_draft)
    proved require kept_approves_draft

    settlements_fit = settlements.all_changes(
      before.settlements,
      (id, _, _) => after.settlements_fit(id),
    ) and approved.all_changes(before.approved, (id, _, _) => after.settlements_fit(id))
    tx.guard_rule("each settlement names the word at its place", settlements_fit)

    tx.guard_rule(
      "a book has at most 100,000 settlements",
      settlements.all_new_values(before.settlements, all => all.size, size => size <= 100_000),
      message: "A book can have at most 100,000 settlements.",
    )
  }
}
