// Keeps enough memory free for withdrawals, by counting what's in use against budget.stet.
import tasks
import server/config
import ./budget
import ./rejection { Rejection }
import ./saving { Change, save }
import ./state { database }

// How many edits all of the open batches hold.
type Tally { edits: Size = 0 }

shared port Held = Tally { count, add }
default Held = Tally {}

fn Tally.count(self) -> Size { @edits }

fn Tally.add(edit self, edits: Int) { @edits += edits }

// One edit's part of the tally. It's given back however its batch or its connection ends.
pub unique type Share {} cleanup give_back()

pub fn take_share() -> Share {
  Held.add(1)
  Share {}
}

fn give_back() { Held.add(-1) }

// What else the spare memory is lent for, and the most that all connections may have for that.
pub table Purpose | most: Size {
  long_lines      | budget.for_long_lines
  small_batches   | budget.for_small_batches
}

type Ledger { lent: Map<Purpose, Size> = Map() }

shared port Loans = Ledger { lend, repay }
default Loans = Ledger {}

fn Ledger.lend(edit self, purpose: Purpose, bytes: Size) -> Bool {
  edit lent = @lent.get_or_insert(purpose, 0)
  if bytes > purpose.most - lent { return false }
  lent += bytes
  true
}

fn Ledger.repay(edit self, purpose: Purpose, bytes: Size) { @lent[purpose] -= bytes }

// It's repaid however its connection ends.
pub unique type Loan { purpose: Purpose, bytes: Size } cleanup Loans.repay(purpose, bytes)

pub fn borrow(purpose: Purpose, bytes: Size) -> Loan? {
  if Loans.lend(purpose, bytes) { Loan { purpose, bytes } } else { none }
}

fn has_spare(bytes: Size) -> Bool {
  for_links = database.state().link_count() * budget.spare_per_link
  config.has_memory_for_growth(bytes + for_links + Held.count() * budget.overhead_per_edit)
}

pub fn can_hold_edits(only_take_away: Bool) -> Bool {
  has_spare(if only_take_away { budget.spare - budget.for_large_batches } else { budget.spare })
}

// Returns how many of this many new steps there's memory to keep, to within an eighth.
pub fn steps_that_fit(most: Size) -> Size {
  var steps = most
  while steps > 0 and not has_spare(budget.spare + steps * budget.bytes_per_step) {
    steps = steps * 7 / 8
  }

  steps
}

// Saves edits that add something, unless memory is full.
pub fn save_addition<T: Copy + Owned>(apply: Change<T>) -> T fails Rejection {
  has_room = has_spare(budget.spare)
  if not has_room { Log.line("memory is full, so only withdrawals are accepted") }
  save((state, now) => {
    // A conflict is reported first, since trying again wouldn't help.
    answer = apply(edit state, now)
    if not has_room { fail Rejection.down }
    answer
  })
}

// An edit may take more memory to work out than there is. Its editor then still gets a reply.
pub fn unless_stopped<T: Copy + Owned>(work: concurrent fn() -> T fails Rejection) -> T {
  tasks.isolated(work) catch tasks.StopReport(report) {
    Log.line("can't work out an edit: {report}")
    fail Rejection.down
  }
}
