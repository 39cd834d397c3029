// The proof that each feed keeps up with the dictionary. Nothing calls this code.
part of state

// Each feed ends with just what's approved for its audience. `State.rules` has the proof that every
// change keeps this true.
pub spec fn State.is_valid(self) -> Bool {
  @dictionary.is_valid()
    and mirrors(@school, @dictionary, :school)
    and mirrors(@public, @dictionary, :public)
    and mirrors(@archive, @dictionary, :archive)
}

pub proof fn new_state_is_valid() { claim State().is_valid() }

// A step that named something withdrawn would panic, and stop every app at that position.
pub fn every_step_can_be_sent(state: State, audience: Audience, position: Position) -> Message {
  proved require state.is_valid()
  require 1 <= position <= state.feed(audience).latest
  claim never panics

  state.message_at(audience, position)
}
