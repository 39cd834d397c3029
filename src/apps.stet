// An app's side of the protocol: it follows its feed, and confirms its position as it reads.
import time
import server/listener
import ./access { App }
import ./dictionary { Dictionary }
import ./entries { EntryId }
import ./feed { Position }
import ./feed_lines { Line }
import ./marks { Marks }
import ./positions { Round, Start }
import ./rejection { Rejection }
import ./state { database, State }
import ./wire

const max_line_size = 256

// The feed stops this many steps after the last one that was confirmed. So an app's confirmations
// can't pile up unread, and leave both sides waiting to write.
const window = 1_000

type Request =
  | follow(Position?)
  | follow_marked(Position, mark: Text)
  | confirm(Position)
  | updated(EntryId)

// How far one connection has got through its feed.
type Cursor {
  round: Round,
  confirmed: Position,
  sent: Position,
  wants_marks: Bool,
  has_paused: Bool = false,
}

fn Cursor.can_send(self, latest: Position) -> Bool {
  @sent < latest and @sent - @confirmed < window
}

pub fn serve(edit connection: listener.Connection, app: App) {
  // An app's steps and times only ever come from the audience that it signed in as.
  claim before State.message_at(_, audience, _) { audience == app.audience }
  claim before Dictionary.sense(_, _, audience, _) { audience == app.audience }
  claim before State.mark_at(_, audience, _) { audience == app.audience }
  claim before State.last_updated(_, audience, _) { audience == app.audience }

  // The dictionary's text isn't looked up for it in any other way.
  claim never uses Dictionary.article except [State.message_at]
  claim never uses Dictionary.entry

  // With `every_step_can_be_sent`, this shows that preparing one never panics.
  claim before State.message_at(state, audience, position) {
    1 <= position <= state.feed(audience).latest
  }

  var cursor: Cursor? = none
  loop {
    line = if edit cursor is some(following) {
      send_steps(edit connection, app, edit following)
      read_line_or_news(edit connection, app, following) else continue
    } else {
      connection.mark_idle()
      connection.read_line(max_line_size)
    }

    reply = respond(app, edit cursor, parse(line)) catch rejection {
      if rejection is :unknown { return wire.send_line(edit connection, rejection.reply()) }
      rejection.reply()
    }

    wire.send_line(edit connection, reply)
  }
}

// Sends steps until the app has caught up or has to confirm, and then says so.
fn send_steps(edit connection: listener.Connection, app: App, edit cursor: Cursor) {
  while next_line(app, edit cursor) is some(line) { line.send(edit connection, app.audience) }
}

// Each line comes from the latest saved state, and none is prepared ahead. A slow app can hold up a
// send for a long time, and what editors withdraw meanwhile mustn't be waiting behind it.
fn next_line(app: App, edit cursor: Cursor) -> Line? {
  state = database.state()
  latest = state.feed(app.audience).latest
  if cursor.can_send(latest) {
    cursor.sent += 1
    cursor.has_paused = false
    return feed_lines.step_line(state, app.audience, cursor.sent, cursor.wants_marks)
  }

  if cursor.has_paused { return none }
  cursor.has_paused = true
  :short("PAUSE {cursor.sent} {latest}")
}

// Returns none if there may be a step to send before a line has come.
fn read_line_or_news(edit connection: listener.Connection, app: App, cursor: Cursor) -> List<u8>? {
  news = database.watch(state => cursor.can_send(state.feed(app.audience).latest)) catch _ {
    fail listener.EndReason.aborted
  }

  connection.idle_timeout = forever  // A feed may be quiet for days. Keepalive drops a dead app.
  connection.mark_idle()
  connection.read_line_or(max_line_size, news.key, () => news.is_due())
}

fn respond(app: App, edit cursor: Cursor?, request: Request) -> Text {
  // A FOLLOW with a mark gets nowhere unless the app's own feed accepts that mark at that position.
  claim before positions.start_at(_, from) {
    if request is :follow_marked(position, mark) {
      from == position and Marks.accepts(_, app.audience, position, mark) returned true
    }
  }

  match request {
    :follow(none) => follow(edit cursor, positions.resume(app))
    :follow(some(position)) => follow(edit cursor, positions.start_at(app, position))
    :follow_marked(position, mark) => {
      if not database.state().marks.accepts(app.audience, position, mark) { fail Rejection.stale }
      follow(edit cursor, positions.start_at(app, position), wants_marks: true)
    }
    :confirm(position) => {
      edit following = cursor else fail Rejection.position
      if not (following.confirmed <= position <= following.sent) { fail Rejection.position }

      // The feed moves on even if the save fails or is refused, so that neither a bad disk nor the
      // app's other connection can hold up a withdrawal.
      following.confirmed = position
      positions.confirm(app, following.round, position)
      "OK {position}"
    }
    :updated(id) => {
      updated = database.state().last_updated(app.audience, id) else return "OK unknown"
      "OK {time.Timestamp.of(updated.round_down(1s))}"
    }
  }
}

fn follow(edit cursor: Cursor?, start: Start, wants_marks: Bool = false) -> Text {
  Start { round, position } = start
  cursor = Cursor { round, confirmed: position, sent: position, wants_marks }
  "OK {position}"
}

fn parse(line: [u8]) -> Request {
  match wire.words(line) {
    ["FOLLOW"] => :follow(none)
    ["FOLLOW", position] => :follow(parse_position(position))
    ["FOLLOW", position, mark] => {
      :follow_marked(Position.of(wire.parse_number(position)) else fail Rejection.stale, mark)
    }
    ["CONFIRM", position] => :confirm(parse_position(position))
    ["UPDATED", id] => :updated(wire.parse_id(id))
    else => fail Rejection.unknown
  }
}

fn parse_position(word: Str) -> Position {
  Position.of(wire.parse_number(word)) else fail Rejection.position
}
