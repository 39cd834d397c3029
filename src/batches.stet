// A batch that an editor has open. It belongs to one connection, and ends with it.
import ./differences { Difference }
import ./entries { Audience, Edit, Edits, EntryId }
import ./rejection { Rejection }
import ./state { database, save }

const max_edits = 25_000
const max_bytes = 20_000_000

pub type Batch {
  edits: Edits = [],
  ids: Set<EntryId> = Set(),
  bytes: Size = 0,  // The size of the edits' lines, without their endings.
  is_spoiled: Bool = false,
}

pub fn Batch.new() -> Batch { Batch {} }

pub fn Batch.check_unspoiled(self) {
  if @is_spoiled { fail Rejection.spoiled }
}

// Holds the edit on a line, and returns how many are held. Any failure spoils the batch, so an
// editor who doesn't wait for replies can't commit it with an edit missing.
pub fn Batch.hold(edit self, line: [u8], parse: fn([u8]) -> Edit fails Rejection) -> Size {
  @check_unspoiled()
  @add(parse(line), line.size) catch rejection {
    self = Batch { is_spoiled: true }
    fail rejection
  }

  @edits.size
}

fn Batch.add(edit self, take change: Edit, bytes: Size) {
  if @edits.size >= max_edits { fail Rejection.invalid("a batch may have {max_edits} edits") }
  if bytes > max_bytes - @bytes { fail Rejection.invalid("a batch may have {max_bytes} bytes") }
  if @ids.has(change.id()) {
    fail Rejection.invalid("the batch already edits {change.id()}")
  }

  @bytes += bytes
  @ids.add(change.id())
  @edits.push(Frozen.of(change))
}

pub fn Batch.preview(self, audience: Audience) -> Difference {
  @check_unspoiled()
  database.state().preview(@edits, audience)
}

// Saves all of the edits as one change, and returns how many there were.
pub fn Batch.commit(self) -> Size {
  @check_unspoiled()
  if @edits.is_empty() { return 0 }
  save(state => state.apply_batch(@edits))
  @edits.size
}
