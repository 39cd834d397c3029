// An app's side of the protocol: it follows its feed, and confirms its position as it reads.
import json
import time
import server/listener
import ./access { App }
import ./budget
import ./dictionary { Dictionary }
import ./entries { Article, EntryId }
import ./feed { Position }
import ./marks { Marks }
import ./positions { Round, Start }
import ./publishing { Message }
import ./rejection { Rejection }
import ./room
import ./state { database, State }
import ./wire

const max_line_size = 256

// The feed stops this many steps after the last one that was confirmed. So an app's confirmations
// can't pile up unread, and leave both sides waiting to write.
const window = 1_000

const after_senses = "]}"

type Request =
  | follow(Position?)
  | follow_marked(Position, mark: Text)
  | confirm(Position)
  | updated(EntryId)

// How far one connection has got through its feed.
type Cursor {
  round: Round,
  confirmed: Position,
  sent: Position,
  wants_marks: Bool,
  has_paused: Bool = false,
}

fn Cursor.can_send(self, latest: Position) -> Bool {
  @sent < latest and @sent - @confirmed < window
}

// The next line of a feed. A long step is only outlined if there's no room to hold it.
type Line = short(Text) | long(Text, room.Loan) | outlined(Outline)

// An `entry` step without its senses. `opening` is its line up to the first of them.
data Outline { id: EntryId, last_step: Position?, opening: Text, sense_count: Size }

pub fn serve(edit connection: listener.Connection, app: App) {
  // An app's steps and times only ever come from the audience that it signed in as.
  claim before State.message_at(_, audience, _) { audience == app.audience }
  claim before Dictionary.sense(_, _, audience, _) { audience == app.audience }
  claim before State.mark_at(_, audience, _) { audience == app.audience }
  claim before State.last_updated(_, audience, _) { audience == app.audience }

  // The dictionary's text isn't looked up for it in any other way.
  claim never uses Dictionary.article except [State.message_at]
  claim never uses Dictionary.entry

  // With `every_step_can_be_sent`, this shows that preparing one never panics.
  claim before State.message_at(state, audience, position) {
    1 <= position <= state.feed(audience).latest
  }

  var cursor: Cursor? = none
  loop {
    line = if edit cursor is some(following) {
      send_steps(edit connection, app, edit following)
      read_line_or_news(edit connection, app, following) else continue
    } else {
      connection.mark_idle()
      connection.read_line(max_line_size)
    }

    reply = respond(app, edit cursor, parse(line)) catch rejection {
      if rejection is :unknown { return wire.send_line(edit connection, rejection.reply()) }
      rejection.reply()
    }

    wire.send_line(edit connection, reply)
  }
}

fn send_steps(edit connection: listener.Connection, app: App, edit cursor: Cursor) {
  while next_line(app, edit cursor) is some(line) {
    match line {
      :short(text) | :long(text, _) => wire.send_line(edit connection, text)
      :outlined(outline) => send_by_senses(edit connection, app, outline)
    }
  }
}

// Each line comes from the latest saved state, and none is prepared ahead. A slow app can hold up a
// send for a long time, and what editors withdraw meanwhile mustn't be waiting behind it.
fn next_line(app: App, edit cursor: Cursor) -> Line? {
  state = database.state()
  latest = state.feed(app.audience).latest
  if cursor.can_send(latest) {
    cursor.sent += 1
    cursor.has_paused = false
    text = step_line(state, app, cursor, state.message_at(app.audience, cursor.sent))
    if text.size <= budget.max_short_line_size { return :short(text) }

    // Sending a line makes a copy of it.
    loan =
      room.borrow(:long_lines, 2 * text.size) else return :outlined(outline_of(state, app, cursor))
    return :long(text, loan)
  }

  if cursor.has_paused { return none }
  cursor.has_paused = true
  :short("PAUSE {cursor.sent} {latest}")
}

fn step_line(state: State, app: App, cursor: Cursor, take message: Message) -> Text {
  if not cursor.wants_marks { return "STEP {cursor.sent} {json.encode(message)}" }
  mark = state.mark_at(app.audience, cursor.sent)
  "STEP {cursor.sent} {json.encode(message.with_mark(mark))}"
}

fn outline_of(state: State, app: App, cursor: Cursor) -> Outline {
  :entry(article) = state.message_at(app.audience, cursor.sent) else panic("only text is long")
  bare = step_line(state, app, cursor, :entry(Article { ..article, senses: [] }))
  Outline {
    id: article.id,
    last_step: state.feed(app.audience).last_step_of(article.id),
    opening: bare.strip_suffix(after_senses) else panic("a step's senses come last"),
    sense_count: article.senses.size,
  }
}

// Sends a long step in short pieces, each of which is looked up when the app is ready for it. If
// the app's text for the entry changes meanwhile, the line can't be finished, and it has to
// reconnect.
fn send_by_senses(edit connection: listener.Connection, app: App, outline: Outline) {
  wire.send_now(edit connection, outline.opening)
  for index in 0..outline.sense_count {
    var sent = 0
    loop {
      piece = outline.piece(app, index, sent) else fail listener.EndReason.aborted
      wire.send_now(edit connection, piece)
      if piece.size < budget.piece_size { break }
      sent += piece.size
    }
  }

  wire.send_line(edit connection, after_senses)
}

// Returns the next part of what a sense adds to the line, or none if the entry's text has changed.
fn Outline.piece(self, app: App, index: Size, sent: Size) -> List<u8>? {
  state = database.state()
  if state.feed(app.audience).last_step_of(@id) != @last_step { return none }
  sense = state.dictionary.sense(@id, app.audience, index) else panic("new text gets a new step")
  text = if index == 0 { json.encode(sense) } else { ",{json.encode(sense)}" }
  copy text.bytes[sent..].first_items(budget.piece_size)
}

// Returns none if there may be a step to send before a line has come.
fn read_line_or_news(edit connection: listener.Connection, app: App, cursor: Cursor) -> List<u8>? {
  news = database.watch(state => cursor.can_send(state.feed(app.audience).latest)) catch _ {
    fail listener.EndReason.aborted
  }

  connection.idle_timeout = forever  // A feed may be quiet for days. Keepalive drops a dead app.
  connection.mark_idle()
  connection.read_line_or(max_line_size, news.key, () => news.is_due())
}

fn respond(app: App, edit cursor: Cursor?, request: Request) -> Text {
  // A FOLLOW with a mark gets nowhere unless the app's own feed accepts that mark at that position.
  claim before positions.start_at(_, from) {
    if request is :follow_marked(position, mark) {
      from == position and Marks.accepts(_, app.audience, position, mark) returned true
    }
  }

  match request {
    :follow(none) => follow(edit cursor, positions.resume(app))
    :follow(some(position)) => follow(edit cursor, positions.start_at(app, position))
    :follow_marked(position, mark) => {
      if not database.state().marks.accepts(app.audience, position, mark) { fail Rejection.stale }
      follow(edit cursor, positions.start_at(app, position), wants_marks: true)
    }
    :confirm(position) => {
      edit following = cursor else fail Rejection.position
      if not (following.confirmed <= position <= following.sent) { fail Rejection.position }

      // The feed moves on even if the save fails or is refused, so that neither a bad disk nor the
      // app's other connection can hold up a withdrawal.
      following.confirmed = position
      positions.confirm(app, following.round, position)
      "OK {position}"
    }
    :updated(id) => {
      updated = database.state().last_updated(app.audience, id) else return "OK unknown"
      "OK {time.Timestamp.of(updated.round_down(1s))}"
    }
  }
}

fn follow(edit cursor: Cursor?, start: Start, wants_marks: Bool = false) -> Text {
  Start { round, position } = start
  cursor = Cursor { round, confirmed: position, sent: position, wants_marks }
  "OK {position}"
}

fn parse(line: [u8]) -> Request {
  match wire.words(line) {
    ["FOLLOW"] => :follow(none)
    ["FOLLOW", position] => :follow(parse_position(position))
    ["FOLLOW", position, mark] => {
      :follow_marked(Position.of(wire.parse_number(position)) else fail Rejection.stale, mark)
    }
    ["CONFIRM", position] => :confirm(parse_position(position))
    ["UPDATED", id] => :updated(wire.parse_id(id))
    else => fail Rejection.unknown
  }
}

fn parse_position(word: Str) -> Position {
  Position.of(wire.parse_number(word)) else fail Rejection.position
}
