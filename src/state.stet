// The stored data, and the rules that every change to it has to follow.
import error
import server/rules
import server/saved_state
import server/store
import ./dictionary { Dictionary }
import ./entries { Entry }
import ./rejection { Rejection }

pub type State { pub readonly dictionary: Dictionary = Dictionary() }
pub State is store.Tables

pub const database = saved_state.Database<State>.new()

pub fn State.new() -> State { State {} }

pub State is saved_state.Stored {
  // This runs after every change, and nothing is saved if a rule is broken.
  fn rules(before: State, after: State, edit tx: saved_state.Tx) {
    revisions_rise = after.dictionary.entries.all_changes(
      before.dictionary.entries,
      (_, was, now) => {
        now is some(entry) and entry.revision > (was?.revision else 0)
      },
    )
    tx.guard_rule("each change to an entry raises its revision", revisions_rise)
  }
}

// Saves an editor's entry, and returns its new revision.
pub fn State.put(edit self, entry: Entry) -> Size {
  @dictionary.put(entry)
  @dictionary.revision(entry.id)
}

// Runs `apply` on a draft of the State, and waits until its edits are on disk. If it fails, they're
// discarded.
pub fn save<T: Copy + Owned>(apply: pure fn(edit State) -> T fails Rejection uses nothing) -> T
    fails Rejection {
  database.change(rules.no_caller(), (state, _) => apply(edit state)) catch error.Error(failure) {
    Log.line("can't save a change: {failure}")
    fail Rejection.down
  }
}
