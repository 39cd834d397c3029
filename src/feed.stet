// One audience's feed, as it's stored. It holds numbers and no text. An entry's text is looked up
// as its step is sent, so a replay has no old text to give away.
import server/store
import ./entries { EntryId }

// Steps count from 1, and an empty copy is at position 0.
pub type Position = Size

pub type Step =
  | entry(id: EntryId)  // Adds the entry, or replaces its text.
  | remove(id: EntryId)
  | superseded(by: Position)  // A later step has undone or repeated what this one did.

// The `entry` steps that an entry still has. Any between these two are superseded.
data Showing { first: Position, last: Position }

pub type Feed {
  pub readonly latest: Position = 0,
  pub readonly steps: store.Table<Position, Step> = store.Table(),
  shown: store.Table<EntryId, Showing> = store.Table(),
}

pub Feed is store.Tables

pub fn Feed.new() -> Feed { Feed {} }

pub fn Feed.shows(self, id: EntryId) -> Bool { @shown.has(id) }

pub fn Feed.step_at(self, position: Position) -> Step {
  require 1 <= position <= @latest

  @steps.get(position) else panic("a feed has no gaps")
}

// Adds an entry, or announces that its text has changed.
pub fn Feed.show(edit self, id: EntryId) {
  position = @append(:entry(id))
  earlier = @shown.get(id) else return @shown.put(id, Showing { first: position, last: position })

  // The first step stays, since the steps after it count on the entry being there.
  if earlier.last != earlier.first { @steps.put(earlier.last, :superseded(position)) }
  @shown.put(id, Showing { first: earlier.first, last: position })
}

// Removes an entry, if it's shown.
pub fn Feed.hide(edit self, id: EntryId) {
  showing = @shown.get(id) else return
  position = @append(:remove(id))
  @steps.put(showing.first, :superseded(position))
  @steps.put(showing.last, :superseded(position))
  @shown.remove(id)
}

fn Feed.append(edit self, step: Step) -> Position {
  @latest += 1
  @steps.insert(@latest, step)
  @latest
}
