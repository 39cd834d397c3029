// All of a batch's limits. The store puts none on the size of a change, so these are what bound it.

// ## What an editor sends
//
// An edit that goes past one of these is `invalid`, and spoils its batch (batches.stet).

pub const max_edits = 25_000

// The total size of the edits' lines, without their endings.
pub const max_sent_bytes = 20_000_000

// ## What saving it takes
//
// A short line can cause a great deal of work. A batch that goes past one of these is `too_big` to
// preview or commit (planning.stet and differences.stet).

// The total size of the edited entries' text. Even a WITHDRAW saves all of its entry again.
pub const max_rewritten_bytes = 100_000_000

// What each saved link adds to that if a PUT replaces it, as it's slow to take out of the index.
pub const bytes_per_replaced_link = 50

pub const max_steps_per_feed = 100_000
