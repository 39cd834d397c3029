// Keeps enough memory free for withdrawals, by counting what's in use against budget.stet.
import tasks
import server/config
import ./budget
import ./rejection { Rejection }
import ./saving { Change, save }
import ./state { database }

// ## Loans

// What connections hold that the runtime doesn't count as long-lived memory.
pub type Purpose = edit_overhead | small_batches | long_lines

// The most that all connections may have for a purpose. The overhead of held edits has no limit of
// its own, since it counts toward full memory.
table most_for(purpose: Purpose) -> Size? {
  :edit_overhead => none
  :small_batches => budget.for_small_batches
  :long_lines    => budget.for_long_lines
}

type Ledger { lent: Map<Purpose, Size> = Map() }

shared port Loans = Ledger { total, lend, repay }
default Loans = Ledger {}

fn Ledger.total(self, purpose: Purpose) -> Size { @lent.get(purpose) else 0 }

fn Ledger.lend(edit self, purpose: Purpose, bytes: Size) -> Bool {
  edit lent = @lent.get_or_insert(purpose, 0)
  if most_for(purpose) is some(most) and bytes > most - lent { return false }
  lent += bytes
  true
}

fn Ledger.repay(edit self, purpose: Purpose, bytes: Size) { @lent[purpose] -= bytes }

// It's repaid when it's dropped, however its connection ends.
pub unique type Loan { purpose: Purpose, bytes: Size } cleanup Loans.repay(purpose, bytes)

pub fn borrow(purpose: Purpose, bytes: Size) -> Loan? {
  if Loans.lend(purpose, bytes) { Loan { purpose, bytes } } else { none }
}

// Whether the dictionary and the open batches leave this many bytes.
fn has_spare(bytes: Size) -> Bool {
  for_links = database.state().link_count() * budget.spare_per_link
  config.has_memory_for_growth(bytes + for_links + Loans.total(:edit_overhead))
}

// ## Open batches

// What one open batch has borrowed. The runtime's own record of each loan counts toward full memory
// too, so one loan for all of the edits would let about a third more WITHDRAWs be held.
pub type BatchLoans { per_edit: List<Loan> = [], small_batch: Loan? = none }

pub fn BatchLoans.new() -> BatchLoans { BatchLoans {} }

// Borrows for one more edit, and returns whether there's room for all that the batch now holds.
pub fn BatchLoans.add_edit(edit self, kind: budget.BatchKind) -> Bool {
  @per_edit.push(borrow(:edit_overhead, budget.overhead_per_edit) else panic("it has no limit"))
  match kind {
    :addition => has_spare(budget.spare)
    :large_withdrawal => has_room_for_large_batches()
    :small_withdrawal => has_room_for_large_batches() or @borrow_as_small_batch()
    :tiny_withdrawal => true
  }
}

fn has_room_for_large_batches() -> Bool { has_spare(budget.spare - budget.for_large_batches) }

fn BatchLoans.borrow_as_small_batch(edit self) -> Bool {
  if @small_batch is none {
    @small_batch = borrow(:small_batches, budget.small_batch_loan)
  }

  @small_batch is not none
}

// ## Saving

// Returns how many of this many new steps there's memory to keep, to within an eighth.
pub fn steps_that_fit(most: Size) -> Size {
  var steps = most
  while steps > 0 and not has_spare(budget.spare + steps * budget.bytes_per_step) {
    steps = steps * 7 / 8
  }

  steps
}

// Saves edits that add something, unless memory is full.
pub fn save_addition<T: Copy + Owned>(apply: Change<T>) -> T fails Rejection {
  has_room = has_spare(budget.spare)
  if not has_room { Log.line("memory is full, so only withdrawals are accepted") }
  save((state, now) => {
    // A conflict is reported first, since trying again wouldn't help.
    answer = apply(edit state, now)
    if not has_room { fail Rejection.down }
    answer
  })
}

// An edit may take more memory to work out than there is. Its editor then still gets a reply.
pub fn unless_stopped<T: Copy + Owned>(work: concurrent fn() -> T fails Rejection) -> T {
  tasks.isolated(work) catch tasks.StopReport(report) {
    Log.line("can't work out an edit: {report}")
    fail Rejection.down
  }
}
