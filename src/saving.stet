// The ways to save a change to the State.
import error
import system
import server/rules
import server/saved_state
import ./entries { Audience }
import ./marks
import ./rejection { Rejection }
import ./state { database, State }

// A batch has limits of its own (batch_limits.stet), which PREVIEW can check too.
pub const store_options: saved_state.Options = saved_state.Options {
  max_change_bytes: system.no_limit,
}

// A change is given the time at which it gets its turn.
pub type Change<T: Copy + Owned> = pure fn(edit State, Moment) -> T fails Rejection uses nothing

// Runs `apply` on a draft of the State, and waits until its edits are on disk. If it fails, they're
// discarded. Any steps that it adds are saved together with the key that marks them.
pub fn save<T: Copy + Owned>(apply: Change<T>) -> T fails Rejection { run_change(:save, apply) }

// Like `save`, but it may use the store's reserve when the disk or memory is full.
pub fn save_urgently<T: Copy + Owned>(apply: Change<T>) -> T fails Rejection {
  run_change(:save_urgently, apply)
}

// Like `save`, but it saves nothing. Long work that's run this way takes its turn among the
// changes, so it doesn't compete with a withdrawal for memory, and apps are sent their steps
// meanwhile.
pub fn try_out<T: Copy + Owned>(apply: Change<T>) -> T fails Rejection {
  run_change(:discard, apply)
}

type Ending = save | save_urgently | discard

fn run_change<T: Copy + Owned>(ending: Ending, apply: Change<T>) -> T fails Rejection {
  database.change(rules.no_caller(), (state, tx) => {
    match ending {
      :save => {}
      :save_urgently => tx.allow_when_full()
      :discard => tx.rollback()
    }

    // After the clock is set back, `tx.now` repeats the last change's time, and that may be hidden.
    answer = apply(edit state, Clock.now())
    state.cover_feeds(Random.bytes(marks.key_size))
    answer
  }) catch error.Error(failure) {
    Log.line("can't save a change: {failure}")
    fail Rejection.down
  }
}

// Returns whether the disk has room outside its reserve. The store doesn't say, so this finds out
// by saving a change that leaves the State as it was.
pub fn try_a_write() -> Bool {
  save((state, _) => state.rewrite_keys()) catch _ { return false }
  true
}

// Data from before there were marks has no keys until its next change, so this makes an empty one.
pub fn prepare_marks() fails Rejection {
  is_ready = Audience.all.all(audience => database.state().can_mark(audience))
  if not is_ready {
    save_urgently((_, _) => {})
  }
}
