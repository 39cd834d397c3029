// Between the dictionary and a feed: the steps that an edit adds, and what an app is told of each.
import format
import json { Json }
import ./dictionary { Dictionary }
import ./entries { Article, Audience, EntryId }
import ./feed { Ends, Feed, Position, Replica }

pub data Removal is Json { id: EntryId }

// A link's number is the position of the step that added it.
pub data NewLink is Json { link: Position, from: EntryId, to: EntryId }
pub data EndedLink is Json { link: Position }

// A step, as an app receives it.
pub type Message = entry(Article) | remove(Removal) | link(NewLink) | unlink(EndedLink) | skip
pub Message is Json { tag = :member("type") }

// A step, as an app that uses marks receives it.
pub data MarkedMessage is Json { message: format.Flat<Message>, mark: Text }

pub fn Message.with_mark(take self, take mark: Text) -> MarkedMessage {
  MarkedMessage { message: format.Flat(self), mark }
}

// Any text at all, macrons included, reads back from a step's JSON as it was.
pub proof fn spelling_survives_json(message: Message) {
  claim json.try_decode<Message>(json.encode(message)) == message
}

// This is only tested, since what json proves of a round trip leaves out a `Flat` field.
pub proof fn spelling_survives_json_with_a_mark(message: Message, mark: Text) {
  tested claim json.try_decode<MarkedMessage>(json.encode(message.with_mark(mark)))
      is some(received)
    and received.message.value == message
    and received.mark == mark
}

// All that an audience's feed is told of an edit to one entry. `referrers` are the entries whose
// links to it have been held back while it was hidden.
pub type News =
  | hidden
  | visible(has_new_text: Bool, targets: List<EntryId>, referrers: List<EntryId>)

pub fn news_for(audience: Audience, before: Dictionary, after: Dictionary, id: EntryId) -> News {
  article = after.article(id, audience) else return :hidden
  earlier = before.article(id, audience)
  referrers = if earlier is none { after.referrers(id, audience) } else { List<EntryId>() }
  :visible(earlier != article, after.targets(id, audience), referrers)
}

spec fn News.is_known_to(self, feed: Feed, id: EntryId) -> Bool {
  :visible(has_new_text, targets, referrers) = self else return not feed.has_entry(id)
  not has_new_text
    and referrers.is_empty()
    and every to: EntryId { feed.has_link(id, to) == targets.has(to) }
}

// Adds the steps for some news. This isn't given the dictionary, so the steps and their positions
// can't depend on what's hidden.
pub fn publish(edit feed: Feed, id: EntryId, news: News, now: Moment) {
  claim feed.safely_follows(old feed)
  claim if (old feed).is_valid() { feed.keeps_updates_of(old feed) }
  claim feed.latest > (old feed).latest or identical(feed, old feed)
  claim if news.is_known_to(old feed, id) { identical(feed, old feed) }
  claim if news is :visible(true, _, _) {
    feed.has_dated(old feed, [id], now)
  } else {
    feed.has_dated(old feed, [], now)
  }

  :visible(has_new_text, targets, referrers) = news else return feed.hide(id)
  unlink_all_but(edit feed, id, targets)
  if has_new_text { feed.show(id, now) }
  link_all(edit feed, targets.map(to => (id, to)))
  link_all(edit feed, referrers.map(from => (from, id)))
}

// Removes an entry's links to anything but these targets.
fn unlink_all_but(edit feed: Feed, id: EntryId, targets: [EntryId]) {
  claim feed.keeps_times_of(old feed)
  claim feed.safely_follows(old feed)
  claim if (old feed).is_valid() { feed.keeps_updates_of(old feed) }
  claim every other: EntryId { feed.has_entry(other) == (old feed).has_entry(other) }
  claim every from: EntryId {
    every to: EntryId {
      feed.has_link(from, to) == ((old feed).has_link(from, to) and (from != id or targets.has(to)))
    }
  }

  claim feed.latest > (old feed).latest or identical(feed, old feed)
  claim if every to: EntryId {
    if (old feed).has_link(id, to) { targets.has(to) }
  } {
    identical(feed, old feed)
  }

  linked = feed.targets_of(id)
  for done, target in linked {
    invariant every from: EntryId {
      every to: EntryId {
        feed.has_link(from, to)
          == ((old feed).has_link(from, to)
            and (from != id or targets.has(to) or not linked[..done].has(to)))
      }
    }

    if not targets.has(target) { feed.unlink(id, target) }
  }
}

pub fn link_all(edit feed: Feed, links: [Ends]) {
  claim feed.keeps_times_of(old feed)
  claim feed.safely_follows(old feed)
  claim if (old feed).is_valid() { feed.keeps_updates_of(old feed) }
  claim every other: EntryId { feed.has_entry(other) == (old feed).has_entry(other) }
  claim every from: EntryId {
    every to: EntryId {
      feed.has_link(from, to)
        == ((old feed).has_link(from, to)
          or (links.has((from, to)) and feed.has_entry(from) and feed.has_entry(to)))
    }
  }

  claim feed.latest > (old feed).latest or identical(feed, old feed)
  claim if every (from, to) in links { (old feed).has_link(from, to) } { identical(feed, old feed) }

  for (from, to) in links { feed.link(from, to) }
}

// An app that has read all of the feed has just the entries and links that the audience may see.
pub spec fn mirrors(feed: Feed, dictionary: Dictionary, audience: Audience) -> Bool {
  feed.is_valid()
    and (every id: EntryId { feed.has_entry(id) == dictionary.allows_entry(id, audience) })
    and every from: EntryId {
      every to: EntryId {
        feed.has_link(from, to) == dictionary.allows_link(from, to, audience)
      }
    }
}

// The rest of the feed will bring this copy to what's approved: each of its entries is right
// already, or has a step to come.
pub spec fn leads_to(
  feed: Feed,
  replica: Replica,
  dictionary: Dictionary,
  audience: Audience,
) -> Bool {
  feed.suits(replica) and every id: EntryId {
    feed.will_update(id, replica.position)
      or replica.articles.get(id) == dictionary.approved_article(id, audience)
  }
}

// Each entry that the audience may see `after` has the time `now` if it's new to them or its text
// is, and otherwise has the time that it had.
pub spec fn dates_changes(
  was: Feed,
  feed: Feed,
  before: Dictionary,
  after: Dictionary,
  audience: Audience,
  now: Moment,
) -> Bool {
  every id: EntryId {
    if after.allows_entry(id, audience) {
      if before.approved_article(id, audience) == after.approved_article(id, audience) {
        feed.time_of(id) == was.time_of(id)
      } else {
        feed.time_of(id) == now
      }
    }
  }
}

spec fn has_same_links(
  before: Dictionary,
  after: Dictionary,
  id: EntryId,
  audience: Audience,
) -> Bool {
  every to: EntryId {
    before.allows_link(id, to, audience) == after.allows_link(id, to, audience)
  }
}

// Brings an audience's feed up to date with an edit to one entry.
pub fn update(
  edit feed: Feed,
  audience: Audience,
  before: Dictionary,
  after: Dictionary,
  id: EntryId,
  now: Moment,
) {
  claim feed.safely_follows(old feed)
  claim if (old feed).is_valid() { feed.keeps_updates_of(old feed) }
  claim if mirrors(old feed, before, audience)
      and after.entries.differs_only_at(before.entries, id) {
    mirrors(feed, after, audience) and every replica: Replica {
      if leads_to(old feed, replica, before, audience) { leads_to(feed, replica, after, audience) }
    }
  }

  // Any change to the text that the audience may read gets a step, and so does any to the links.
  claim if mirrors(old feed, before, audience)
      and before.approved_article(id, audience) != after.approved_article(id, audience) {
    feed.will_update(id, (old feed).latest)
  }

  claim if mirrors(old feed, before, audience)
      and after.entries.differs_only_at(before.entries, id)
      and not has_same_links(before, after, id, audience) {
    feed.latest > (old feed).latest
  }

  // An edit that makes no difference to the audience leaves no trace in its feed.
  claim if mirrors(old feed, before, audience)
      and before.approved_article(id, audience) == after.approved_article(id, audience)
      and has_same_links(before, after, id, audience) {
    identical(feed, old feed)
  }

  claim if mirrors(old feed, before, audience)
      and after.entries.differs_only_at(before.entries, id) {
    dates_changes(old feed, feed, before, after, audience, now)
  }

  publish(edit feed, id, news_for(audience, before, after, id), now)
}

// Returns what to send for a step. Its text is what's approved now, however old the step is.
pub fn message_at(
  feed: Feed,
  audience: Audience,
  dictionary: Dictionary,
  position: Position,
) -> Message {
  // The app is told to do just what the stored step says.
  claim match feed.steps.row(position) {
    some(:entry(id)) => result is :entry(sent) and dictionary.entries.row(id)?.id == sent.id
    some(:remove(id)) => result is :remove(sent) and sent.id == id
    some(:link(from, to)) if feed.is_in_force(position, (from, to)) =>
      result == :link(NewLink { link: position, from, to })
    some(:unlink(link)) => result is :unlink(sent) and sent.link == link
    some(:link(_, _)) | some(:superseded(_)) => result is :skip
    none => false
  }

  // `every_step_can_be_sent` rules these panics out. They're kept in case saved data is wrong.
  match feed.effect_at(position) {
    :entry(id) => :entry(
      dictionary.article(id, audience) else panic("a withdrawn entry's steps are superseded")
    )
    :remove(id) => :remove(Removal { id })
    :link((from, to)) => {
      if not dictionary.shows_link(from, to, audience) { panic("a withdrawn link isn't in force") }
      :link(NewLink { link: position, from, to })
    }
    :unlink(link) => :unlink(EndedLink { link })
    :undone => :skip
  }
}
