// The proof that an app's copy never has a link without both of its ends.
//
// An app may be anywhere in its feed while editors go on changing it, so `Feed.suits` says how a
// copy and a feed have to relate. That holds of an empty copy, it still holds after the app applies
// its next step, and it still holds after any change to the feed, which is `safely_follows`.
part of feed

// What an app has built from the steps that it has been sent.
pub spec data Replica {
  position: Int,
  articles: SpecMap<EntryId, Article>,
  links: SpecMap<Position, Ends>,
}

pub spec fn empty_replica() -> Replica {
  Replica { position: 0, articles: SpecMap<EntryId, Article>(), links: SpecMap<Position, Ends>() }
}

// What README.md tells an app to do with each step.
pub spec fn Replica.after(self, message: Message) -> Replica {
  next = Replica { ..self, position: @position + 1 }
  match message {
    :entry(article) => Replica { ..next, articles: @articles.with_entry(article.id, article) }
    :remove(removal) => Replica { ..next, articles: @articles.without(removal.id) }
    :link(added) => Replica { ..next, links: @links.with_entry(added.link, (added.from, added.to)) }
    :unlink(ended) => Replica { ..next, links: @links.without(ended.link) }
    :skip => next
  }
}

// The message tells an app to do just what the step at this position says.
pub spec fn Feed.is_told_by(self, position: Position, message: Message) -> Bool {
  match @steps.row(position) {
    some(:entry(id)) => message is :entry(sent) and sent.id == id
    some(:remove(id)) => message is :remove(sent) and sent.id == id
    some(:link(from, to)) if @is_in_force(position, (from, to)) =>
      message is :link(sent) and sent.link == position and sent.from == from and sent.to == to
    some(:unlink(link)) => message is :unlink(sent) and sent.link == link
    some(:link(_, _)) | some(:superseded(_)) => message is :skip
    none => false
  }
}

pub spec fn Replica.is_whole(self) -> Bool {
  every link: Position {
    if @links.get(link) is some(ends) { @articles.has(ends.0) and @articles.has(ends.1) }
  }
}

spec fn Feed.is_shown_before(self, id: EntryId, position: Int) -> Bool {
  @shown.row(id) is some(showing) and showing.first < position
}

// The feed's tables agree with its steps.
pub spec fn Feed.is_valid(self) -> Bool {
  (every position: Position {
    (@steps.row(position) is not none) == (1 <= position <= @latest)
  })
    and (every id: EntryId {
      if @shown.row(id) is some(showing) {
        @steps.row(showing.first) == Step.entry(id)
          and @steps.row(showing.last) == Step.entry(id)
          and showing.first <= showing.last
      }
    })
    and (every position: Position {
      if @steps.row(position) is some(:entry(id)) {
        @shown.row(id) is some(showing) and (position == showing.first or position == showing.last)
      }
    })
    and (every ends: Ends {
      if @links.row(ends) is some(position) {
        @steps.row(position) == Step.link(ends.0, ends.1)
          and @is_shown_before(ends.0, position)
          and @is_shown_before(ends.1, position)
      }
    })
    and (every position: Position {
      if @steps.row(position) is some(:remove(id)) { not @is_shown_before(id, position) }
    })
    and (every position: Position {
      if @steps.row(position) is some(:unlink(link)) {
        link < position and every ends: Ends { @links.row(ends) != link }
      }
    })
}

// A link that an app holds is still in force, or else its `unlink` is ahead of the app, and comes
// before the removal of either end.
spec fn Feed.accounts_for(self, link: Position, ends: Ends, reached: Int) -> Bool {
  @links.row(ends) == link or any by: Position {
    reached < by and @steps.row(by) == Step.unlink(link) and every position: Position {
      if reached < position < by and @steps.row(position) is some(:remove(id)) {
        id != ends.0 and id != ends.1
      }
    }
  }
}

// The copy is whole, it has each entry and link that's still in force from the steps that it has
// read, and any other link that it has will be removed in time.
pub spec fn Feed.suits(self, replica: Replica) -> Bool {
  0 <= replica.position <= @latest
    and replica.is_whole()
    and (every id: EntryId {
      if @is_shown_before(id, replica.position + 1) { replica.articles.has(id) }
    })
    and (every link: Position {
      if replica.links.get(link) is some(ends) {
        link <= replica.position and @accounts_for(link, ends, replica.position)
      }
    })
    and (every ends: Ends {
      if @links.row(ends) is some(link) and link <= replica.position {
        replica.links.get(link) == ends
      }
    })
}

// A step after this position will replace an entry's text, or remove the entry.
pub spec fn Feed.will_update(self, id: EntryId, reached: Int) -> Bool {
  any position: Position {
    reached < position
      and (@steps.row(position) == Step.entry(id) or @steps.row(position) == Step.remove(id))
  }
}

// No change from `before` to this can lead an app to a broken link, wherever that app has read to.
pub spec fn Feed.safely_follows(self, before: Feed) -> Bool {
  if before.is_valid() {
    @is_valid() and every replica: Replica {
      if before.suits(replica) { @suits(replica) }
    }
  } else {
    true
  }
}

// An entry that was going to be updated still is, even if that step has been superseded.
pub spec fn Feed.keeps_updates_of(self, before: Feed) -> Bool {
  before.latest <= @latest and every id: EntryId {
    every reached: Position {
      if before.will_update(id, reached) { @will_update(id, reached) }
    }
  }
}

pub proof fn new_feed_is_valid() { claim Feed().is_valid() }

pub proof fn an_app_can_start_at_any_time(feed: Feed) {
  require feed.is_valid()
  claim feed.suits(empty_replica())
}

pub proof fn each_step_leaves_the_app_whole(
  feed: Feed,
  replica: Replica,
  next: Position,
  message: Message,
) {
  require feed.is_valid(), feed.suits(replica)
  require next == replica.position + 1, feed.is_told_by(next, message)
  claim replica.after(message).is_whole()
  claim feed.suits(replica.after(message))
}
