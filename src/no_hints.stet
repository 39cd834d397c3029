// The proof that a feed gives no hint of what's hidden from its audience. It compares two worlds
// that differ only in hidden entries, senses and links, and in other audiences' feeds. Nothing
// calls this code.
import ./as_previewed { preview_and_apply }
import ./dictionary { Dictionary }
import ./differences { Difference }
import ./entries { Audience, Edit, Edits, EntryId }
import ./feed { Ends, Feed, Position }
import ./publishing { News, news_for, publish }
import ./state { State }

// The audience may see the same of both. A hidden entry may even be missing from one of them.
spec fn look_alike(a: Dictionary, b: Dictionary, audience: Audience) -> Bool {
  every id: EntryId {
    a.approved_article(id, audience) == b.approved_article(id, audience)
      and a.approved_targets(id, audience) == b.approved_targets(id, audience)
  }
}

spec fn match_for(a: State, b: State, audience: Audience) -> Bool {
  look_alike(a.dictionary, b.dictionary, audience) and identical(a.feed(audience), b.feed(audience))
}

// At any position, both worlds send the same step.
pub fn both_worlds_send_the_same(
  a: State,
  b: State,
  audience: Audience,
  position: Position,
) -> Bool {
  proved require match_for(a, b, audience)
  require 1 <= position <= a.feed(audience).latest
  claim result

  a.message_at(audience, position) == b.message_at(audience, position)
}

fn published(feed: Feed, id: EntryId, news: News, now: Moment) -> Feed {
  var next = copy feed
  publish(edit next, id, news, now)
  next
}

// Returns whether the edit was accepted. The audience's feed then depends on nothing but its news.
fn make(change: Edit, edit state: State, audience: Audience, now: Moment) -> Bool {
  claim if result {
    identical(
      state.feed(audience),
      published(
        (old state).feed(audience),
        change.id(),
        news_for(audience, (old state).dictionary, state.dictionary, change.id()),
        now,
      ),
    )
  }

  _ = match change {
    :put(entry, stamp) => state.put(entry, stamp, now)
    :withdraw(id, audiences) => state.withdraw(id, audiences, now)
  } catch _ {
    return false
  }

  true
}

// Each world's editors change an entry in their own way. If the audience may still see the same of
// both, then it has the same feed in both, position for position.
pub fn both_worlds_get_the_same_steps(
  edit a: State,
  edit b: State,
  audience: Audience,
  edit_of_a: Edit,
  edit_of_b: Edit,
  now: Moment,
) -> ProofOnly<Bool> fails nothing {
  claim result

  if not make(edit_of_a, edit a, audience, now) or not make(edit_of_b, edit b, audience, now) {
    return proof_only(true)
  }

  proof same_news(
    audience,
    (old a).dictionary,
    a.dictionary,
    (old b).dictionary,
    b.dictionary,
    edit_of_a.id(),
  )
  proof_only(
    if match_for(old a, old b, audience)
        and edit_of_a.id() == edit_of_b.id()
        and look_alike(a.dictionary, b.dictionary, audience) {
      match_for(a, b, audience)
    } else {
      true
    }
  )
}

proof fn same_links(a: Dictionary, b: Dictionary, audience: Audience) {
  require look_alike(a, b, audience)
  claim every from: EntryId {
    every to: EntryId {
      a.allows_link(from, to, audience) == b.allows_link(from, to, audience)
    }
  }
}

proof fn same_news(
  audience: Audience,
  before: Dictionary,
  after: Dictionary,
  other_before: Dictionary,
  other_after: Dictionary,
  id: EntryId,
) {
  claim if look_alike(before, other_before, audience) and look_alike(after, other_after, audience) {
    identical(
      news_for(audience, before, after, id),
      news_for(audience, other_before, other_after, id),
    )
  }

  if look_alike(after, other_after, audience) {
    same_links(after, other_after, audience)
    same_members_sorted(
      after.referrers(id, audience),
      other_after.referrers(id, audience),
      (x, y) => x < y,
    )
  }
}

// ## Batches

// Each world saves a batch of its own, with any edits in any order. If the audience may still see
// the same of both, then it has the same feed in both, position for position.
pub fn both_worlds_get_the_same_batch(
  edit a: State,
  edit b: State,
  audience: Audience,
  edits_of_a: Edits,
  edits_of_b: Edits,
  now: Moment,
) -> ProofOnly<Bool> fails nothing {
  claim result

  in_a = preview_and_apply(edit a, edits_of_a, audience, now) else return proof_only(true)
  in_b = preview_and_apply(edit b, edits_of_b, audience, now) else return proof_only(true)
  proof same_difference(
    audience,
    in_a,
    (old a).dictionary,
    a.dictionary,
    in_b,
    (old b).dictionary,
    b.dictionary,
  )
  proof_only(
    if match_for(old a, old b, audience) and look_alike(a.dictionary, b.dictionary, audience) {
      match_for(a, b, audience)
    } else {
      true
    }
  )
}

proof fn same_difference(
  audience: Audience,
  one: Difference,
  before: Dictionary,
  after: Dictionary,
  other: Difference,
  other_before: Dictionary,
  other_after: Dictionary,
) {
  require one.is_between(before, after, audience),
    other.is_between(other_before, other_after, audience)
  claim if look_alike(before, other_before, audience) and look_alike(after, other_after, audience) {
    identical(one, other)
  }

  if look_alike(before, other_before, audience) and look_alike(after, other_after, audience) {
    same_members_sorted(one.added, other.added, (x, y) => x < y)
    same_members_sorted(one.changed, other.changed, (x, y) => x < y)
    same_members_sorted(one.removed, other.removed, (x, y) => x < y)
    same_sorted_links(one.linked, other.linked)
    same_sorted_links(one.unlinked, other.unlinked)
  }
}

proof fn same_sorted_links(a: [Ends], b: [Ends]) {
  require a.strictly_sorted((x, y) => x < y), b.strictly_sorted((x, y) => x < y)
  require every from: EntryId {
    every to: EntryId { a.has((from, to)) == b.has((from, to)) }
  }

  claim identical(a, b)

  prove every ends in a { a.has((ends.0, ends.1)) and b.has((ends.0, ends.1)) }
  prove every ends in b { b.has((ends.0, ends.1)) and a.has((ends.0, ends.1)) }

  // The same members have only one rising order.
  same_members_sorted(a, b, (x, y) => x < y)
}
