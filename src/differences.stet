// What a batch changes for one audience. It's worked out from what that audience may see before and
// after, so neither the order of the edits nor anything hidden shows in it.
import json { Json }
import ./dictionary { Dictionary }
import ./entries { Audience, EntryId }
import ./feed { Ends, Feed }
import ./rejection { Rejection }

// The most steps that one batch may add to a feed.
const max_steps = 100_000

// PREVIEW replies with this, and COMMIT adds a step for each item. Each list is in rising order.
pub data Difference is Json {
  added: List<EntryId>,
  changed: List<EntryId>,
  removed: List<EntryId>,
  linked: List<Ends>,
  unlinked: List<Ends>,
}

pub fn Difference.step_count(self) -> Int {
  @added.size + @changed.size + @removed.size + @linked.size + @unlinked.size
}

// Compares two dictionaries that differ only in the entries `edited`.
pub fn between(
  before: Dictionary,
  after: Dictionary,
  edited: [EntryId],
  audience: Audience,
) -> Difference {
  var ids = edited.sorted()
  ids.dedup()
  ids.retain(id => before.article(id, audience) != after.article(id, audience))
  difference = Difference {
    added: ids.filter(id => not before.shows(id, audience)),
    changed: ids.filter(id => before.shows(id, audience) and after.shows(id, audience)),
    removed: ids.filter(id => not after.shows(id, audience)),
    linked: links_gained(before, after, edited, audience),
    unlinked: links_gained(after, before, edited, audience),
  }

  if difference.step_count() > max_steps { fail Rejection.too_big }
  difference
}

// Returns the links that an audience may see in `after` and not in `before`, in rising order.
fn links_gained(
  before: Dictionary,
  after: Dictionary,
  edited: [EntryId],
  audience: Audience,
) -> List<Ends> {
  sources = sources_of_new_links(before, after, edited, audience)

  // Reading an entry unpacks all of it, so this reads each target once, and not once for each link.
  var targets = Set<EntryId>()
  for from in sources { targets.extend(after.marked_targets(from, audience)) }
  was_shown = Set.of(targets.keys().filter(to => before.shows(to, audience)))
  is_shown = Set.of(targets.keys().filter(to => after.shows(to, audience)))

  var links = Set<Ends>()
  for from in sources {
    had = Set.of(before.marked_targets(from, audience).filter(to => was_shown.has(to)))
    gained = after.marked_targets(from, audience).filter(to => is_shown.has(to) and not had.has(to))
    links.extend(gained.map(to => (from, to)))

    // A short batch can touch millions of links, so this stops before they fill memory.
    if links.size > max_steps { fail Rejection.too_big }
  }

  links.keys().sorted()
}

// A new link is from an edited entry, or else to one that has just appeared.
fn sources_of_new_links(
  before: Dictionary,
  after: Dictionary,
  edited: [EntryId],
  audience: Audience,
) -> List<EntryId> {
  var sources = Set.of(edited)
  for id in edited {
    if after.shows(id, audience) and not before.shows(id, audience) {
      sources.extend(after.all_referrers(id))
    }
  }

  sources.keys()
}

// Adds the steps for a difference. This isn't given the dictionary or the edits.
pub fn Difference.publish(self, edit feed: Feed) {
  feed.unlink_all(@unlinked)
  for id in @removed { feed.hide(id) }
  for id in (@added + @changed).sorted() { feed.show(id) }
  for (from, to) in @linked { feed.link(from, to) }
}
