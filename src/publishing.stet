// Between the dictionary and a feed: the steps that an edit adds, and what an app is told of each.
import json { Json }
import ./dictionary { Dictionary }
import ./entries { Article, Audience, EntryId }
import ./feed { Feed, Position }

pub data Removal is Json { id: EntryId }

// A step, as an app receives it.
pub type Message = entry(Article) | remove(Removal) | skip
pub Message is Json { tag = :member("type") }

// Brings an audience's feed up to date with a change to one entry. An audience that can't see any
// difference gets no step, so it doesn't learn when hidden material is being worked on.
pub fn publish(
  edit feed: Feed,
  audience: Audience,
  before: Dictionary,
  after: Dictionary,
  id: EntryId,
) {
  article = after.article(id, audience) else return feed.hide(id)
  if before.article(id, audience) != article { feed.show(id) }
}

// Returns what to send for a step. Its text is what's approved now, however old the step is.
pub fn message_at(
  feed: Feed,
  audience: Audience,
  dictionary: Dictionary,
  position: Position,
) -> Message {
  match feed.step_at(position) {
    :entry(id) => :entry(
      dictionary.article(id, audience) else panic("a withdrawn entry's steps are superseded")
    )
    :remove(id) => :remove(Removal { id })
    :superseded(_) => :skip
  }
}
