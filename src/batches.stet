// A batch that an editor has open. It belongs to one connection, and ends with it.
import ./batch_limits { max_edits, max_sent_bytes, max_steps_per_feed }
import ./budget
import ./differences { Difference }
import ./entries { Audience, Edit, Edits, EntryId }
import ./rejection { Rejection }
import ./room
import ./saving { save_urgently, try_a_write, try_out }
import ./state { database }

pub type Batch {
  edits: Edits = [],
  edited_ids: Set<EntryId> = Set(),
  sent_bytes: Size = 0,
  only_takes_away: Bool = true,  // As of when each edit was held.
  is_spoiled: Bool = false,
  loans: room.BatchLoans,
}

pub fn Batch.new() -> Batch { Batch { loans: room.BatchLoans() } }

pub fn Batch.check_unspoiled(self) {
  if @is_spoiled { fail Rejection.spoiled }
}

// Holds the edit on a line, and returns how many are held. Any failure spoils the batch, so an
// editor who doesn't wait for replies can't commit it with an edit missing.
pub fn Batch.hold(edit self, line: [u8], parse: fn([u8]) -> Edit fails Rejection) -> Size {
  @check_unspoiled()
  @add(parse(line), line.size) catch rejection {
    self = Batch { loans: room.BatchLoans(), is_spoiled: true }
    fail rejection
  }

  @edits.size
}

fn Batch.add(edit self, take change: Edit, bytes: Size) {
  if @edits.size >= max_edits { fail Rejection.invalid("a batch may have {max_edits} edits") }
  if bytes > max_sent_bytes - @sent_bytes {
    fail Rejection.invalid("a batch may have {max_sent_bytes} bytes")
  }

  if not @edited_ids.add(change.id()) {
    fail Rejection.invalid("the batch already edits {change.id()}")
  }

  @sent_bytes += bytes
  @only_takes_away = @only_takes_away and database.state().dictionary.only_loses_by(change)
  @edits.push(Frozen.of(change))

  if not @loans.add_edit(budget.batch_kind(@only_takes_away, @sent_bytes)) {
    Log.line("memory is full, so a batch is spoiled")
    fail Rejection.down
  }
}

pub fn Batch.preview(self, audience: Audience) -> Difference {
  @check_unspoiled()
  room.unless_stopped(() => try_out((state, _) => state.preview(@edits, audience)))
}

// Saves all of the edits as one change, and returns how many there were.
pub fn Batch.commit(self) -> Size {
  @check_unspoiled()
  if @edits.is_empty() { return 0 }
  only_takes_away = @edits.all(change => database.state().dictionary.only_loses_by(change))
  room.unless_stopped(() => {
    if only_takes_away {
      save_urgently((state, now) => state.apply_batch(@edits, now))
    } else {
      save_if_room(@edits)
    }
  })

  @edits.size
}

// Saves a batch that adds something, unless that would use up what's kept for withdrawals. The
// store alone would let it use the disk's reserve if it removed anything too.
fn save_if_room(edits: Edits) {
  has_disk = try_a_write()
  most_steps = room.steps_that_fit(Audience.all.size * max_steps_per_feed)
  room.save_addition((state, now) => {
    before = state.step_count()
    state.apply_batch(edits, now)
    if not has_disk or state.step_count() - before > most_steps { fail Rejection.down }
  })
}
