// The stored data, and the rules that every change to it follows.
import server/saved_state { Tx }
import server/store
import ./access { Role }
import ./japanese

// The years of school, from the first of elementary school to the last of high school.
pub type Grade = Int where 1 <= it <= 12

pub type KanjiList = Text
  where it.char_count() <= 10_000 and it.chars.all(c => japanese.is_kanji(c)),
    "must be at most 10,000 kanji, with nothing between them"

pub type State {
  pub grades: store.Table<Int, KanjiList> = store.Table(),  // The kanji that each grade learns.
}

pub State is store.Tables

pub const database = saved_state.Database<State>.new()

pub State is saved_state.Stored {
  keeps_members = true

  // This runs after every change, whichever route made it. If a rule is broken, nothing is saved.
  fn rules(before: State, after: State, edit tx: Tx) {
    State { grades } = after  // A new table won't compile until it's listed here.

    is_editor = tx.role == Role.editor.number
    editors_edit = grades.all_changes(before.grades, (_, _, _) => is_editor)
    tx.guard_rule("only an editor edits", editors_edit)
  }
}
