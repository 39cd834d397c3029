// The proof that an app which reads to the end of its feed has just what's approved. Nothing calls
// this code.
//
// `State.leads` says that the rest of a feed will bring a copy up to date. That holds of an empty
// copy, it still holds after the app applies its next step, and it still holds after any change,
// which is `leads_on_from`. At the end of the feed there's no step to come, so the copy is right.
part of state

// Each feed ends with just what's approved for its audience. `State.rules` has the proof that every
// change keeps this true.
pub spec fn State.is_valid(self) -> Bool {
  @dictionary.is_valid()
    and mirrors(@school, @dictionary, :school)
    and mirrors(@public, @dictionary, :public)
    and mirrors(@archive, @dictionary, :archive)
}

pub proof fn new_state_is_valid() { claim State().is_valid() }

// A step that named something withdrawn would panic, and stop every app at that position.
pub fn every_step_can_be_sent(state: State, audience: Audience, position: Position) -> Message {
  proved require state.is_valid()
  require 1 <= position <= state.feed(audience).latest
  claim never panics

  state.message_at(audience, position)
}

// `State.rules` has the proof that every change leaves each feed a key at its end.
pub fn every_step_can_be_marked(state: State, audience: Audience, position: Position) -> Text {
  proved require state.can_mark(audience)
  require 1 <= position <= state.feed(audience).latest
  claim never panics

  state.mark_at(audience, position)
}

spec fn State.leads(self, replica: Replica, audience: Audience) -> Bool {
  leads_to(@feed(audience), replica, @dictionary, audience)
}

// `State.rules` has the proof of this for every change.
spec fn State.leads_on_from(self, before: State) -> Bool {
  every audience: Audience {
    every replica: Replica {
      if before.leads(replica, audience) { @leads(replica, audience) }
    }
  }
}

pub proof fn an_empty_copy_can_catch_up(state: State, audience: Audience) {
  require state.is_valid()
  claim state.leads(empty_replica(), audience)
}

pub fn each_step_keeps_a_copy_on_course(
  state: State,
  audience: Audience,
  replica: ProofOnly<Replica>,
  next: Position,
) -> ProofOnly<Bool> {
  proved require state.is_valid(), state.leads(replica, audience), next == replica.position + 1
  claim result

  message = state.message_at(audience, next)
  proof feed.each_step_leaves_the_app_whole(state.feed(audience), replica, next, message)
  proof_only(state.leads(replica.after(message), audience) and replica.after(message).is_whole())
}

pub proof fn a_caught_up_app_has_just_what_is_approved(
  state: State,
  audience: Audience,
  replica: Replica,
) {
  require state.is_valid(), state.leads(replica, audience)
  require replica.position == state.feed(audience).latest

  claim every id: EntryId {
    replica.articles.get(id) == state.dictionary.approved_article(id, audience)
  }

  claim every from: EntryId {
    every to: EntryId {
      state.dictionary.allows_link(from, to, audience)
        == any link: Position { replica.links.get(link) == (from, to) }
    }
  }

  // No link is held twice.
  claim every link: Position {
    every other: Position {
      if replica.links.has(link) and replica.links.get(link) == replica.links.get(other) {
        link == other
      }
    }
  }
}
