// The proof that an app's copy never has a link without both of its ends.
//
// An app may be anywhere in its feed while editors go on changing it, so `Feed.suits` says how a
// copy and a feed have to relate. That holds of an empty copy, it still holds after the app applies
// its next step, and it still holds after any change to the feed, which is `safely_follows`.
part of feed

// What an app has built from the steps that it has been sent.
pub spec data Replica { position: Int, entries: SpecSet<EntryId>, links: SpecMap<Position, Ends> }

pub spec fn Replica.is_whole(self) -> Bool {
  every link: Position {
    if @links.get(link) is some(ends) { @entries.has(ends.0) and @entries.has(ends.1) }
  }
}

// What README.md tells an app to do with each step.
pub spec fn Replica.after(self, position: Position, step: Step) -> Replica {
  match step {
    :entry(id) => Replica { ..self, position, entries: @entries.with_key(id) }
    :remove(id) => Replica { ..self, position, entries: @entries.without(id) }
    :link(from, to) => Replica { ..self, position, links: @links.with_entry(position, (from, to)) }
    :unlink(link) => Replica { ..self, position, links: @links.without(link) }
    :superseded(_) => Replica { ..self, position }
  }
}

spec fn Feed.is_shown_before(self, id: EntryId, position: Int) -> Bool {
  @shown.row(id) is some(showing) and showing.first < position
}

// The feed's tables agree with its steps.
pub spec fn Feed.is_valid(self) -> Bool {
  (every position: Position {
    (@steps.row(position) is not none) == (1 <= position <= @latest)
  })
    and (every id: EntryId {
      if @shown.row(id) is some(showing) {
        @steps.row(showing.first) == Step.entry(id) and @steps.row(showing.last) == Step.entry(id)
      }
    })
    and (every position: Position {
      if @steps.row(position) is some(:entry(id)) {
        @shown.row(id) is some(showing) and (position == showing.first or position == showing.last)
      }
    })
    and (every ends: Ends {
      if @links.row(ends) is some(position) { @steps.row(position) == Step.link(ends.0, ends.1) }
    })
    and (every position: Position {
      if @steps.row(position) is some(:link(from, to)) {
        @links.row((from, to)) == position
          and @is_shown_before(from, position)
          and @is_shown_before(to, position)
      }
    })
    and (every position: Position {
      if @steps.row(position) is some(:remove(id)) { not @is_shown_before(id, position) }
    })
}

// A link that an app holds is still in force, or else its `unlink` is ahead of the app, and comes
// before the removal of either end.
spec fn Feed.accounts_for(self, link: Position, ends: Ends, reached: Int) -> Bool {
  match @steps.row(link) {
    some(:link(from, to)) => from == ends.0 and to == ends.1
    some(:superseded(by)) => reached < by
      and @steps.row(by) == Step.unlink(link)
      and every position: Position {
        if reached < position < by and @steps.row(position) is some(:remove(id)) {
          id != ends.0 and id != ends.1
        }
      }
    else => false
  }
}

pub spec fn Feed.suits(self, replica: Replica) -> Bool {
  0 <= replica.position <= @latest
    and replica.is_whole()
    and (every id: EntryId {
      if @is_shown_before(id, replica.position + 1) { replica.entries.has(id) }
    })
    and (every link: Position {
      if replica.links.get(link) is some(ends) {
        link <= replica.position and @accounts_for(link, ends, replica.position)
      }
    })
}

// No change from `before` to this can lead an app to a broken link, wherever that app has read to.
pub spec fn Feed.safely_follows(self, before: Feed) -> Bool {
  if before.is_valid() {
    @is_valid() and every replica: Replica {
      if before.suits(replica) { @suits(replica) }
    }
  } else {
    true
  }
}

pub proof fn new_feed_is_valid() { claim Feed().is_valid() }

pub proof fn an_app_can_start_at_any_time(feed: Feed) {
  require feed.is_valid()
  claim feed.suits(Replica {
    position: 0,
    entries: SpecSet<EntryId>(),
    links: SpecMap<Position, Ends>(),
  })
}

pub proof fn each_step_leaves_the_app_whole(
  feed: Feed,
  replica: Replica,
  next: Position,
  step: Step,
) {
  require feed.is_valid(), feed.suits(replica)
  require next == replica.position + 1, feed.steps.row(next) == step
  claim replica.after(next, step).is_whole()
  claim feed.suits(replica.after(next, step))
}
