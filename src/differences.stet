// What a batch changes for one audience. It's worked out from what that audience may see before and
// after, so neither the order of the edits nor anything hidden shows in it.
import json { Json }
import ./dictionary { Dictionary }
import ./entries { Audience, EntryId }
import ./feed { Ends, Feed }
import ./rejection { Rejection }

// The most steps that one batch may add to a feed.
const max_steps = 100_000

// PREVIEW replies with this, and COMMIT adds a step for each item. Each list is in rising order.
pub data Difference is Json {
  added: List<EntryId>,
  changed: List<EntryId>,
  removed: List<EntryId>,
  linked: List<Ends>,
  unlinked: List<Ends>,
}

pub fn Difference.step_count(self) -> Int {
  @added.size + @changed.size + @removed.size + @linked.size + @unlinked.size
}

// Compares two dictionaries that differ only in the entries `edited`.
pub fn between(
  before: Dictionary,
  after: Dictionary,
  edited: [EntryId],
  audience: Audience,
) -> Difference {
  var ids = edited.sorted()
  ids.dedup()
  ids.retain(id => before.article(id, audience) != after.article(id, audience))
  difference = Difference {
    added: ids.filter(id => not before.shows(id, audience)),
    changed: ids.filter(id => before.shows(id, audience) and after.shows(id, audience)),
    removed: ids.filter(id => not after.shows(id, audience)),
    linked: links_gained(before, after, edited, audience),
    unlinked: links_gained(after, before, edited, audience),
  }

  if difference.step_count() > max_steps { fail Rejection.too_big }
  difference
}

// Returns the links that an audience may see in `after` and not in `before`, in rising order.
fn links_gained(
  before: Dictionary,
  after: Dictionary,
  edited: [EntryId],
  audience: Audience,
) -> List<Ends> {
  var links = Set<Ends>()
  for id in edited {
    links.extend(links_gained_at(before, after, id, audience))

    // A short batch can touch millions of links, so this stops before they fill memory.
    if links.size > max_steps { fail Rejection.too_big }
  }

  links.keys().sorted()
}

// Returns an entry's new links. If it has just appeared, so have other entries' links to it.
fn links_gained_at(
  before: Dictionary,
  after: Dictionary,
  id: EntryId,
  audience: Audience,
) -> List<Ends> {
  if not after.shows(id, audience) { return [] }
  earlier = before.targets(id, audience)
  own = after.targets(id, audience).filter(to => not earlier.has(to)).map(to => (id, to))
  if before.shows(id, audience) { return own }
  own + after.referrers(id, audience).map(from => (from, id))
}

// Adds the steps for a difference. This isn't given the dictionary or the edits.
pub fn Difference.publish(self, edit feed: Feed) {
  feed.unlink_all(@unlinked)
  for id in @removed { feed.hide(id) }
  for id in (@added + @changed).sorted() { feed.show(id) }
  for (from, to) in @linked { feed.link(from, to) }
}
