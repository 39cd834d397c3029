// The memory budget, which makes sure of room for a withdrawal in 256 MB. room.stet counts what's
// in use against it. The sizes come from measuring and not from a proof, so run the scripts
// test/*_despite_* after you change one.
//
// From three quarters of the memory limit, the runtime stops any task that needs much memory, as a
// large withdrawal does. So the dictionary and the open batches stop growing well short of that:
//
//     256 MB   the least that README.md asks for
//     179 MB   70% of it, which is as far as the runtime lets long-lived data grow
//     -56 MB   `spare`
//     123 MB   for the dictionary, its feeds and open batches, less `spare_per_link` for each link

// ## What's kept spare

pub const spare = for_withdrawals + for_large_batches + for_small_batches + for_long_lines
expect spare == 56 << 20  // README.md gives this figure.

// Nothing is lent from this. It's for working out the largest withdrawal, and for the connections
// themselves. Those take about 20 MB if every slot is taken and every app has stalled.
const for_withdrawals = 35 << 20

// For the edits that batches of withdrawals hold once memory is full, which is about 20,000.
pub const for_large_batches = 12 << 20

// For twelve short batches of withdrawals, so that large ones can't shut them out.
pub const for_small_batches = 3 << 20

// For long steps that are waiting for slow apps. Each counts twice, since sending it makes a copy.
pub const for_long_lines = 6 << 20

// A withdrawal may copy much of each feed's table of links, so there's this much more for each row.
pub const spare_per_link = 14

// ## Batches

// The runtime counts a held edit itself as long-lived memory, but not what its connection uses to
// keep track of it, which is up to this many bytes.
pub const overhead_per_edit = 128

// About the most memory that a step takes once it's saved, with its link's rows.
pub const bytes_per_step = 200

// What an open batch may use once memory is full.
pub type BatchKind =
  | addition          // Nothing.
  | large_withdrawal  // `for_large_batches`.
  | small_withdrawal  // That too, or else a `small_batch_loan` from `for_small_batches`.
  | tiny_withdrawal   // All that it needs, which is less than its connection takes.

pub table batch_kind(only_takes_away: Bool, sent_bytes: Size) -> BatchKind {
  false | _         => :addition
  true  | 0..=200   => :tiny_withdrawal
  true  | 0..=8_000 => :small_withdrawal
  true  | _         => :large_withdrawal
}

// That's enough for the most edits that a small batch could have.
pub const small_batch_loan = 256 << 10

// ## Lines for apps

// Any connection may hold a line of this size while its app reads. A longer one needs a loan from
// `for_long_lines`.
pub const max_short_line_size = 4 << 10

// Without that loan, the line is sent in pieces of up to this size. Each stalled app holds one.
pub const piece_size = 4 << 10

// ## Connections

// The listener has as many slots as fit in half of the memory at this size, which is 819 in 256 MB.
// A connection takes far less. This is chosen to keep them all within `for_withdrawals`.
pub const memory_per_slot = 160 << 10

// Apps may keep only some of the slots. The rest are for editors, and for a flood of apps that are
// being turned away, each of which takes a slot until it has been told.
const app_connections_per_mb = 2

// They also leave this many, for when it's file descriptors that limit the slots.
const slots_kept_from_apps = 32

pub fn max_app_connections(slots: Int, memory_limit: Int?) -> Int {
  by_memory = memory_limit.map(bytes => bytes * app_connections_per_mb / (1 << 20)) else slots
  min(slots, by_memory) - slots_kept_from_apps
}

expect max_app_connections(819, 256 << 20) == 480

// About twice what a connection needs to save the largest batch, where there's that much memory.
pub const max_memory_per_connection = 2 << 30
