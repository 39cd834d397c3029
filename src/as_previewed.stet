// The proof that COMMIT does just what PREVIEW said, if nothing changes in between. Nothing calls
// this code.
import ./differences { Difference }
import ./entries { Audience, Edits }
import ./state { State }

// Either both are accepted, or both are refused for the same reason.
pub fn both_end_the_same_way(
  edit state: State,
  edits: Edits,
  audience: Audience,
  now: Moment,
) -> ProofOnly<Bool> fails nothing {
  claim result

  _ = state.preview(edits, audience) catch expected {
    state.apply_batch(edits, now) catch rejection {
      return proof_only(identical(rejection, expected))
    }

    return proof_only(false)
  }

  state.apply_batch(edits, now) catch _ { return proof_only(false) }
  proof_only(true)
}

// Returns the preview, if the batch was accepted. It lists just what has changed for the audience,
// and the audience's new steps come from nothing else.
pub fn preview_and_apply(
  edit state: State,
  edits: Edits,
  audience: Audience,
  now: Moment,
) -> Difference? {
  claim if result is some(said) {
    said.is_between((old state).dictionary, state.dictionary, audience)
      and identical(state.feed(audience), said.published_to((old state).feed(audience), now))
  }

  said = state.preview(edits, audience) catch _ { return none }
  state.apply_batch(edits, now) catch _ { return none }
  said
}
