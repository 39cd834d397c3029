// What a batch changes for one audience. It's worked out from what that audience may see before and
// after, so neither the order of the edits nor anything hidden shows in it.
import json { Json }
import ./batch_limits { max_steps_per_feed }
import ./dictionary { Dictionary }
import ./entries { Audience, EntryId }
import ./feed { Ends, Feed, Replica }
import ./publishing { leads_to, link_all, mirrors }
import ./rejection { Rejection }

// PREVIEW replies with this, and COMMIT adds a step for each item. Each list is in rising order.
pub data Difference is Json {
  added: List<EntryId>,
  changed: List<EntryId>,
  removed: List<EntryId>,
  linked: List<Ends>,
  unlinked: List<Ends>,
}

pub fn Difference.step_count(self) -> Int {
  @added.size + @changed.size + @removed.size + @linked.size + @unlinked.size
}

// The lists have just what the audience sees differently in `after`, each once and in rising order.
pub spec fn Difference.is_between(
  self,
  before: Dictionary,
  after: Dictionary,
  audience: Audience,
) -> Bool {
  are_entries_gained(@added, before, after, audience)
    and are_entries_changed(@changed, before, after, audience)
    and are_entries_gained(@removed, after, before, audience)
    and are_links_gained(@linked, before, after, audience)
    and are_links_gained(@unlinked, after, before, audience)
}

spec fn are_entries_gained(
  ids: [EntryId],
  before: Dictionary,
  after: Dictionary,
  audience: Audience,
) -> Bool {
  ids.strictly_sorted((a, b) => a < b) and every id: EntryId {
    ids.has(id) == (after.allows_entry(id, audience) and not before.allows_entry(id, audience))
  }
}

spec fn are_entries_changed(
  ids: [EntryId],
  before: Dictionary,
  after: Dictionary,
  audience: Audience,
) -> Bool {
  ids.strictly_sorted((a, b) => a < b) and every id: EntryId {
    ids.has(id)
      == (before.allows_entry(id, audience)
        and after.allows_entry(id, audience)
        and before.approved_article(id, audience) != after.approved_article(id, audience))
  }
}

spec fn are_links_gained(
  links: [Ends],
  before: Dictionary,
  after: Dictionary,
  audience: Audience,
) -> Bool {
  links.strictly_sorted((a, b) => a < b) and every from: EntryId {
    every to: EntryId {
      links.has((from, to))
        == (after.allows_link(from, to, audience) and not before.allows_link(from, to, audience))
    }
  }
}

// Compares two dictionaries that differ only in the entries `edited`.
pub fn between(
  before: Dictionary,
  after: Dictionary,
  edited: [EntryId],
  audience: Audience,
) -> Difference {
  claim if succeeds and after.differs_only_in(before, edited) {
    result.is_between(before, after, audience)
  }

  ids = in_rising_order(edited)
    .filter(id => before.article(id, audience) != after.article(id, audience))
  prove ids.strictly_sorted((a, b) => a < b)
  prove if after.differs_only_in(before, edited) {
    every id: EntryId {
      ids.has(id) == (before.approved_article(id, audience) != after.approved_article(id, audience))
    }
  }

  difference = Difference {
    added: ids.filter(id => not before.shows(id, audience)),
    changed: ids.filter(id => before.shows(id, audience) and after.shows(id, audience)),
    removed: ids.filter(id => not after.shows(id, audience)),
    linked: links_gained(before, after, edited, audience),
    unlinked: links_gained(after, before, edited, audience),
  }

  prove if after.differs_only_in(before, edited) {
    are_entries_gained(difference.added, before, after, audience)
  }

  prove if after.differs_only_in(before, edited) {
    are_entries_changed(difference.changed, before, after, audience)
  }

  if difference.step_count() > max_steps_per_feed { fail Rejection.too_big }
  difference
}

fn in_rising_order(ids: [EntryId]) -> List<EntryId> {
  claim result.strictly_sorted((a, b) => a < b)
  claim every id: EntryId { result.has(id) == ids.has(id) }

  var rising = ids.sorted()
  rising.dedup()
  rising
}

// Returns the links that an audience may see in `after` and not in `before`, in rising order.
fn links_gained(
  before: Dictionary,
  after: Dictionary,
  edited: [EntryId],
  audience: Audience,
) -> List<Ends> {
  claim if succeeds and after.differs_only_in(before, edited) {
    are_links_gained(result, before, after, audience)
  }

  sources = sources_of_new_links(before, after, edited, audience)

  // Reading an entry unpacks all of it, so this reads each target once, and not once for each link.
  targets = all_targets(after, sources, audience)
  was_shown = shown_among(before, targets, audience)
  is_shown = shown_among(after, targets, audience)

  var links = Set<Ends>()
  for done, from in sources {
    invariant every source: EntryId {
      every to: EntryId {
        links.has((source, to))
          == (sources[..done].has(source)
            and after.allows_link(source, to, audience)
            and not before.allows_link(source, to, audience))
      }
    }

    had = Set.of(before.marked_targets(from, audience).filter(to => was_shown.has(to)))
    gained = after.marked_targets(from, audience).filter(to => is_shown.has(to) and not had.has(to))
    prove every to: EntryId {
      gained.has(to)
        == (after.allows_link(from, to, audience) and not before.allows_link(from, to, audience))
    }

    add_links(edit links, from, gained)

    // A short batch can touch millions of links, so this stops before they fill memory.
    if links.size > max_steps_per_feed { fail Rejection.too_big }
  }

  sorted_links(links)
}

fn add_links(edit links: Set<Ends>, from: EntryId, targets: [EntryId]) {
  claim every source: EntryId {
    every to: EntryId {
      links.has((source, to))
        == ((old links).has((source, to)) or (source == from and targets.has(to)))
    }
  }

  for to in targets { links.add((from, to)) }
}

fn sorted_links(links: Set<Ends>) -> List<Ends> {
  claim result.strictly_sorted((a, b) => a < b)
  claim every ends: Ends { result.has(ends) == links.has(ends) }

  links.keys().sorted()
}

// Returns what these entries have links to for an audience, even if it's hidden from them.
fn all_targets(dictionary: Dictionary, sources: [EntryId], audience: Audience) -> List<EntryId> {
  claim every from in sources {
    every to: EntryId {
      if dictionary.allows_link(from, to, audience) { result.has(to) }
    }
  }

  var targets = Set<EntryId>()
  for done, from in sources {
    invariant every i in 0..done {
      every to: EntryId {
        if dictionary.allows_link(sources[i], to, audience) { targets.has(to) }
      }
    }

    targets.extend(dictionary.marked_targets(from, audience))
  }

  targets.keys()
}

fn shown_among(dictionary: Dictionary, ids: [EntryId], audience: Audience) -> Set<EntryId> {
  claim every id: EntryId {
    result.has(id) == (ids.has(id) and dictionary.allows_entry(id, audience))
  }

  Set.of(ids.filter(id => dictionary.shows(id, audience)))
}

// A new link is from an edited entry, or else to one that has just appeared.
fn sources_of_new_links(
  before: Dictionary,
  after: Dictionary,
  edited: [EntryId],
  audience: Audience,
) -> List<EntryId> {
  claim if after.differs_only_in(before, edited) {
    every from: EntryId {
      every to: EntryId {
        if after.allows_link(from, to, audience) and not before.allows_link(from, to, audience) {
          result.has(from)
        }
      }
    }
  }

  var sources = Set.of(edited)
  for done, id in edited {
    invariant every from in edited { sources.has(from) }
    invariant every i in 0..done {
      every from: EntryId {
        if after.allows_link(from, edited[i], audience)
            and not before.allows_entry(edited[i], audience) {
          sources.has(from)
        }
      }
    }

    if after.shows(id, audience) and not before.shows(id, audience) {
      sources.extend(after.all_referrers(id))
    }
  }

  sources.keys()
}

// Adds the steps for a difference. This isn't given the dictionary or the edits.
pub fn Difference.publish(self, edit feed: Feed, now: Moment) {
  claim feed.safely_follows(old feed)
  claim if (old feed).is_valid() { @was_published(old feed, feed) }
  claim if (old feed).is_valid() { feed.has_dated(old feed, @added + @changed, now) }

  feed.unlink_all(@unlinked)
  hide_all(edit feed, @removed)

  spec emptied = feed
  show_all(edit feed, (@added + @changed).sorted(), now)
  prove feed.has_dated(emptied, @added + @changed, now)
  link_all(edit feed, @linked)
}

// Returns the feed that `publish` would leave, for claims to compare with.
pub fn Difference.published_to(self, feed: Feed, now: Moment) -> Feed {
  var next = copy feed
  @publish(edit next, now)
  next
}

fn hide_all(edit feed: Feed, ids: [EntryId]) {
  claim feed.safely_follows(old feed)
  claim if (old feed).is_valid() { has_hidden(old feed, feed, ids) }
  claim every id: EntryId {
    if feed.has_entry(id) { feed.time_of(id) == (old feed).time_of(id) }
  }

  for done, id in ids {
    invariant feed.safely_follows(old feed)
    invariant if (old feed).is_valid() { has_hidden(old feed, feed, ids[..done]) }

    feed.hide(id)
  }
}

spec fn has_hidden(was: Feed, now: Feed, ids: [EntryId]) -> Bool {
  now.keeps_updates_of(was)
    and (every id: EntryId {
      if ids.has(id) and was.has_entry(id) { now.will_update(id, was.latest) }
    })
    and (every id: EntryId { now.has_entry(id) == (was.has_entry(id) and not ids.has(id)) })
    and every from: EntryId {
      every to: EntryId {
        now.has_link(from, to) == (was.has_link(from, to) and not ids.has(from) and not ids.has(to))
      }
    }
}

fn show_all(edit feed: Feed, ids: [EntryId], now: Moment) {
  claim feed.safely_follows(old feed)
  claim if (old feed).is_valid() { has_shown(old feed, feed, ids) }
  claim feed.has_dated(old feed, ids, now)

  for done, id in ids {
    invariant feed.safely_follows(old feed)
    invariant if (old feed).is_valid() { has_shown(old feed, feed, ids[..done]) }

    feed.show(id, now)
  }
}

spec fn has_shown(was: Feed, now: Feed, ids: [EntryId]) -> Bool {
  now.keeps_updates_of(was)
    and (every id: EntryId {
      if ids.has(id) { now.will_update(id, was.latest) }
    })
    and (every id: EntryId { now.has_entry(id) == (was.has_entry(id) or ids.has(id)) })
    and every from: EntryId {
      every to: EntryId { now.has_link(from, to) == was.has_link(from, to) }
    }
}

// The feed has gained and lost just what's listed, and has a new step for each listed entry.
spec fn Difference.was_published(self, was: Feed, now: Feed) -> Bool {
  now.keeps_updates_of(was)
    and (every id: EntryId {
      if @added.has(id) or @changed.has(id) or (@removed.has(id) and was.has_entry(id)) {
        now.will_update(id, was.latest)
      }
    })
    and (every id: EntryId {
      now.has_entry(id)
        == (@added.has(id) or @changed.has(id) or (was.has_entry(id) and not @removed.has(id)))
    })
    and every from: EntryId {
      every to: EntryId {
        now.has_link(from, to)
          == ((@linked.has((from, to)) and now.has_entry(from) and now.has_entry(to))
            or (was.has_link(from, to)
              and not @unlinked.has((from, to))
              and not @removed.has(from)
              and not @removed.has(to)))
      }
    }
}

// Publishing the difference between two dictionaries takes a feed, and every app, from one to the
// other.
pub proof fn publishing_catches_up(
  difference: Difference,
  was: Feed,
  now: Feed,
  before: Dictionary,
  after: Dictionary,
  audience: Audience,
) {
  require difference.is_between(before, after, audience), now.safely_follows(was)
  require if was.is_valid() { difference.was_published(was, now) }
  claim if mirrors(was, before, audience) { mirrors(now, after, audience) }
  claim if mirrors(was, before, audience) {
    every replica: Replica {
      if leads_to(was, replica, before, audience) { leads_to(now, replica, after, audience) }
    }
  }
}
