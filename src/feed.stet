// One audience's feed, as it's stored. It holds numbers and no text. An entry's text is looked up
// as its step is sent, so a replay has no old text to give away.
part no_dangling

import server/store
import ./entries { Article, EntryId }
import ./publishing { Message }
import ./rejection { Rejection }

// Steps count from 1, and an empty copy is at position 0.
pub type Position = Size

// A step as it's saved. To find out whether one has been undone, use `Feed.effect_at`.
pub type Step =
  | entry(id: EntryId)  // Adds the entry, or replaces its text.
  | remove(id: EntryId)
  | link(from: EntryId, to: EntryId)
  | unlink(link: Position)  // Names a link by its step, which doesn't tell a replay what it joined.
  | superseded(by: Position)

// What a step does now. It's `undone` once a later step has undone or repeated it.
pub type Effect = entry(EntryId) | remove(EntryId) | link(Ends) | unlink(Position) | undone

// The `entry` steps that an entry still has. Any between these two are superseded.
data Showing {
  first: Position,
  last: Position,
  updated: Moment? = none,  // When the last was added, unless that was before times were kept.
}

// The entries that a link is from and to.
pub type Ends = (EntryId, EntryId)

// The table's own order finds the links from an entry.
data LinkIndexes { target: store.Index<EntryId> }

LinkIndexes is store.Indexes<Ends, Position> {
  fn add_keys(edit self, ends: Ends, _step: Position) { @target.add(ends.1) }
}

// `shown` and `links` are what an app has once it has read to the end.
pub type Feed {
  pub readonly latest: Position = 0,
  pub readonly steps: store.Table<Position, Step> = store.Table(),
  shown: store.Table<EntryId, Showing> = store.Table(),
  links: store.Table<Ends, Position, store.InMemory, LinkIndexes> = store.Table(),
}

pub Feed is store.Tables

pub fn Feed.new() -> Feed { Feed {} }

// Whether an app has this entry, or this link, once it has read to the end.
pub spec fn Feed.has_entry(self, id: EntryId) -> Bool { @shown.row(id) is not none }

pub spec fn Feed.has_link(self, from: EntryId, to: EntryId) -> Bool {
  @links.row((from, to)) is not none
}

pub spec fn Feed.time_of(self, id: EntryId) -> Moment? { (try @shown.row(id)).updated }

pub spec fn Feed.keeps_times_of(self, before: Feed) -> Bool {
  every id: EntryId { @time_of(id) == before.time_of(id) }
}

// The entries `ids` have the time `now`. Any other that's still shown has the time that it had.
pub spec fn Feed.has_dated(self, before: Feed, ids: [EntryId], now: Moment) -> Bool {
  every id: EntryId {
    if ids.has(id) {
      @time_of(id) == now
    } else {
      not @has_entry(id) or @time_of(id) == before.time_of(id)
    }
  }
}

pub fn Feed.shows(self, id: EntryId) -> Bool { @shown.has(id) }

// Returns the step that last gave an entry new text, if it's shown.
pub fn Feed.last_step_of(self, id: EntryId) -> Position? { @shown.get(id)?.last }

// Returns when an entry was last added to this feed or given new text, if that's known.
pub fn Feed.last_updated(self, id: EntryId) -> Moment? {
  claim succeeds == @has_entry(id)
  claim if succeeds { result == @time_of(id) }

  (@shown.get(id) else fail Rejection.missing).updated
}

pub fn Feed.targets_of(self, id: EntryId) -> List<EntryId> {
  claim every to: EntryId { result.has(to) == @has_link(id, to) }

  @links.all().under(id).keys().map(ends => ends.1)
}

// Returns the links to and from an entry, in rising order.
fn Feed.links_touching(self, id: EntryId) -> List<Ends> {
  claim every ends: Ends {
    result.has(ends) == (@links.row(ends) is not none and (ends.0 == id or ends.1 == id))
  }

  (@links.all_with_key(it => it.target, id).keys() + @links.all().under(id).keys()).sorted()
}

// Whether the link that this step added has yet to be removed.
pub fn Feed.is_in_force(self, link: Position, ends: Ends) -> Bool { @links.get(ends) == link }

pub fn Feed.link_count(self) -> Size { @links.size() }

// A step that's been undone is saved in one of two shapes, and this is where they become one:
// - An `entry` step is rewritten as `superseded`.
// - A `link` step is left as it is, and only loses its row in `links`. The store copies the rows
//   around each one that's changed, and a withdrawal may end 10,000 links from all over the feed.
//
// Builds from before stamps rewrote a link's step as `superseded` too. So saved data has removed
// links in both shapes, and a `superseded` step needn't have been an entry's.
pub fn Feed.effect_at(self, position: Position) -> Effect {
  require 1 <= position <= @latest

  step = @steps.get(position) else panic("a feed has no gaps")
  match step {
    :entry(id) => :entry(id)
    :remove(id) => :remove(id)
    :link(from, to) if @is_in_force(position, (from, to)) => :link((from, to))
    :unlink(link) => :unlink(link)
    :link(_, _) | :superseded(_) => :undone
  }
}

// Adds an entry, or announces that its text has changed.
pub fn Feed.show(edit self, id: EntryId, now: Moment) {
  claim @safely_follows(old self)
  claim if (old self).is_valid() { @keeps_updates_of(old self) }
  claim if (old self).is_valid() { @will_update(id, old @latest) }
  claim @has_entry(id) and @shown.differs_only_at(old @shown, id) and identical(@links, old @links)
  claim @time_of(id) == now

  position = @append(:entry(id))
  showing = Showing { first: position, last: position, updated: now }
  earlier = @shown.get(id) else return @shown.put(id, showing)

  // The first step stays, since the steps after it count on the entry being there.
  if earlier.last != earlier.first { @steps.put(earlier.last, :superseded(position)) }
  @shown.put(id, Showing { ..showing, first: earlier.first })
}

// Removes the links to and from an entry, and then the entry, if it's shown.
pub fn Feed.hide(edit self, id: EntryId) {
  claim @safely_follows(old self)
  claim if (old self).is_valid() { @keeps_updates_of(old self) }
  claim if (old self).is_valid() and (old self).has_entry(id) { @will_update(id, old @latest) }
  claim not @has_entry(id) and @shown.differs_only_at(old @shown, id)
  claim if (old self).is_valid() {
    every from: EntryId {
      every to: EntryId {
        @has_link(from, to) == ((old self).has_link(from, to) and from != id and to != id)
      }
    }
  }

  showing = @shown.get(id) else return
  touching = @links_touching(id)
  for done, ends in touching {
    invariant @safely_follows(old self) and identical(@shown, old @shown)
    invariant if (old self).is_valid() { @keeps_updates_of(old self) }
    invariant every left: Ends {
      if @links.row(left) is not none and (left.0 == id or left.1 == id) {
        touching[done..].has(left)
      }
    }

    invariant every other: Ends {
      if other.0 != id and other.1 != id { @links.row(other) == (old @links).row(other) }
    }

    @unlink(ends.0, ends.1)
  }

  position = @append(:remove(id))
  @steps.put(showing.first, :superseded(position))
  @steps.put(showing.last, :superseded(position))
  @shown.remove(id)
}

// Adds a link, if it's new and both of its ends are shown.
pub fn Feed.link(edit self, from: EntryId, to: EntryId) {
  claim @safely_follows(old self)
  claim if (old self).is_valid() { @keeps_updates_of(old self) }
  claim @has_link(from, to)
    == ((old self).has_link(from, to) or (@has_entry(from) and @has_entry(to)))
  claim @links.differs_only_at(old @links, (from, to)) and identical(@shown, old @shown)

  if not @shows(from) or not @shows(to) or @links.has((from, to)) { return }
  position = @append(:link(from, to))
  @links.put((from, to), position)
}

// Removes a link, if it's there. Its step is left as it is, for the reason at `effect_at`.
pub fn Feed.unlink(edit self, from: EntryId, to: EntryId) {
  claim @safely_follows(old self)
  claim if (old self).is_valid() { @keeps_updates_of(old self) }
  claim @links.row((from, to)) is none and @links.differs_only_at(old @links, (from, to))
  claim identical(@shown, old @shown)

  link = @links.get((from, to)) else return
  _ = @append(:unlink(link))
  @links.remove((from, to))
}

// Removes these links, in the order of their numbers.
pub fn Feed.unlink_all(edit self, links: [Ends]) {
  claim @safely_follows(old self)
  claim if (old self).is_valid() { @keeps_updates_of(old self) }
  claim every id: EntryId { @has_entry(id) == (old self).has_entry(id) }
  claim @keeps_times_of(old self)
  claim every from: EntryId {
    every to: EntryId {
      @has_link(from, to) == ((old self).has_link(from, to) and not links.has((from, to)))
    }
  }

  in_order = links.sorted_by(ends => @links.get(ends) else panic("a feed has each approved link"))
  for done, ends in in_order {
    invariant every other: Ends {
      (@links.row(other) is not none)
        == ((old @links).row(other) is not none and not in_order[..done].has(other))
    }

    @unlink(ends.0, ends.1)
  }
}

fn Feed.append(edit self, step: Step) -> Position {
  @latest += 1
  @steps.insert(@latest, step)
  @latest
}
