// Turns a step into its line for an app, and sends that. A long one goes in pieces if there's no
// room to hold it while the app reads, so that slow apps can't take the memory that withdrawals
// need. The app gets the same bytes either way.
import json
import server/listener
import ./budget
import ./entries { Article, Audience, EntryId }
import ./feed { Position }
import ./publishing { Message }
import ./room
import ./state { database, State }
import ./wire

// A line of a feed that's ready to send.
pub type Line = short(Text) | long(Text, room.Loan) | outlined(Outline)

// An `entry` step without its senses.
pub type Outline {
  id: EntryId,
  last_step: Position?,  // This changes whenever the audience's text for the entry does.
  opening: Text,         // The line up to the first sense.
  closing: Text,         // The line after the last.
  sense_count: Size,
}

pub fn step_line(state: State, audience: Audience, position: Position, wants_marks: Bool) -> Line {
  mark = if wants_marks { state.mark_at(audience, position) } else { none }
  text = text_of(position, state.message_at(audience, position), mark)
  if text.size <= budget.max_short_line_size { return :short(text) }
  if room.borrow(:long_lines, 2 * text.size) is some(loan) { return :long(text, loan) }

  :entry(article) = state.message_at(audience, position) else panic("only text is long")
  (opening, closing) = around_senses(position, article, mark)
  :outlined(Outline {
    id: article.id,
    last_step: state.feed(audience).last_step_of(article.id),
    opening,
    closing,
    sense_count: article.senses.size,
  })
}

fn text_of(position: Position, take message: Message, mark: Text?) -> Text {
  match mark {
    none => "STEP {position} {json.encode(message)}"
    some(given) => "STEP {position} {json.encode(message.with_mark(given))}"
  }
}

// Returns an `entry` step's line before its senses, and after them, wherever that field comes. No
// headword can be mistaken for the field, since JSON escapes the quotes in a text.
fn around_senses(position: Position, article: Article, mark: Text?) -> (Text, Text) {
  field = `"senses":[`
  bare = text_of(position, :entry(Article { ..article, senses: [] }), mark)
  (before, after) = bare.cut_text(field)
  (before + field, after else panic("an entry's step has senses"))
}

pub fn Line.send(self, edit connection: listener.Connection, audience: Audience) {
  match self {
    :short(text) | :long(text, _) => wire.send_line(edit connection, text)
    :outlined(outline) => outline.send_in_pieces(edit connection, audience)
  }
}

// Each piece is looked up when the app is ready for it. If the app's text for the entry changes
// meanwhile, the line can't be finished, and it has to reconnect.
fn Outline.send_in_pieces(self, edit connection: listener.Connection, audience: Audience) {
  wire.send_now(edit connection, @opening)
  for index in 0..@sense_count {
    var sent = 0
    loop {
      piece = @piece(audience, index, sent) else fail listener.EndReason.aborted
      wire.send_now(edit connection, piece)
      if piece.size < budget.piece_size { break }
      sent += piece.size
    }
  }

  wire.send_line(edit connection, @closing)
}

// Returns the next part of what a sense adds to the line, or none if the entry's text has changed.
fn Outline.piece(self, audience: Audience, index: Size, sent: Size) -> List<u8>? {
  state = database.state()
  if state.feed(audience).last_step_of(@id) != @last_step { return none }
  sense = state.dictionary.sense(@id, audience, index) else panic("new text gets a new step")
  text = if index == 0 { json.encode(sense) } else { ",{json.encode(sense)}" }
  copy text.bytes[sent..].first_items(budget.piece_size)
}
