// An editor's side of the protocol. A write gets its reply only once it's on disk.
import json { Json }
import server/listener
import ./access { Editor, Keyring }
import ./batches { Batch }
import ./entries { Audience, Edit, EntryId }
import ./feed { Position }
import ./rejection { Rejection }
import ./room
import ./saving { save_urgently }
import ./stamps { stamped, StampedEntry }
import ./state { database, State }
import ./wire { parse_id }

// The largest entry fits in this, even if all of its text is written as `\u` escapes.
const max_line_size = 4 << 20

const page_size = 1_000

// Any request but an edit.
type Request =
  | get(EntryId)
  | list(after: EntryId?)
  | status
  | begin
  | preview(audience: Text)
  | commit
  | abort

data Listing is Json { id: EntryId, headword: Text, audiences: List<Audience> }
data Progress is Json { audience: Audience, app: Text, confirmed: Position, latest: Position }

pub fn serve(edit connection: listener.Connection, _editor: Editor, keyring: Keyring) {
  var batch: Batch? = none
  loop {
    connection.mark_idle()  // A shutdown doesn't wait for a connection that is between requests.
    line = connection.read_line(max_line_size)
    reply = respond(edit batch, line, keyring) catch rejection {
      // The client may be speaking another protocol, so its later lines mustn't run as commands.
      if rejection is :unknown { return wire.send_line(edit connection, rejection.reply()) }
      rejection.reply()
    }

    wire.send_line(edit connection, reply)
  }
}

fn respond(edit batch: Batch?, line: [u8], keyring: Keyring) -> Text {
  if is_edit(line) {
    edit open = batch else return "OK {room.unless_stopped(() => save_edit(parse_edit(line)))}"
    return "HELD {open.hold(line, parse_held_edit)}"
  }

  match parse(line) {
    :get(id) => "OK {json.encode(stamped(database.state().dictionary.entry(id)))}"
    :list(after) => "OK {json.encode(list_entries(database.state(), after))}"
    :status => "OK {json.encode(progress_of_apps(database.state(), keyring))}"
    :begin => {
      if batch is not none { fail Rejection.batch }
      batch = Batch()
      "OK"
    }
    :preview(audience) => {
      open = batch else fail Rejection.batch
      open.check_unspoiled()  // This is reported ahead of an unknown audience.
      "OK {json.encode(open.preview(parse_audience(audience)))}"
    }
    :commit => "OK {(batch.take() else fail Rejection.batch).commit()}"
    :abort => if batch.take() is none { fail Rejection.batch } else { "OK" }
  }
}

// Saves an edit by itself, and returns the entry's new revision.
fn save_edit(change: Edit) -> Size {
  match change {
    // A PUT that only takes something away is a withdrawal, and is as urgent as any other. If the
    // entry changes before it's saved, it gets a conflict.
    :put(entry, stamp) if database.state().dictionary.only_loses_by(change) => {
      save_urgently((state, now) => state.put(entry, stamp, now))
    }
    :put(entry, stamp) => room.save_addition((state, now) => state.put(entry, stamp, now))
    :withdraw(id, audiences) => save_urgently((state, now) => state.withdraw(id, audiences, now))
  }
}

fn list_entries(state: State, after: EntryId?) -> List<Listing> {
  state.dictionary.entries.all().after(after).limit(page_size).map(row => {
    entry = row.value()
    Listing { id: entry.id, headword: entry.headword, audiences: entry.audiences }
  })
}

// An app has acted on every withdrawal so far once `confirmed` reaches `latest`.
fn progress_of_apps(state: State, keyring: Keyring) -> List<Progress> {
  Audience.all.flat_map(audience => keyring.apps(audience).map(app => Progress {
    audience,
    app,
    confirmed: state.confirmed_position(audience, app),
    latest: state.feed(audience).latest,
  }))
}

fn is_edit(line: [u8]) -> Bool {
  line.words().first() is some(command) and (command == "PUT" or command == "WITHDRAW")
}

fn parse_edit(line: [u8]) -> Edit {
  if line.strip_prefix("PUT ") is some(body) { return parse_put(body) }

  words = wire.words(line)
  match words {
    ["WITHDRAW", id, _, ..] => :withdraw(parse_id(id), words[2..].map(parse_audience))
    else => fail Rejection.unknown
  }
}

// In a batch, any malformed edit is invalid, and leaves the connection open.
fn parse_held_edit(line: [u8]) -> Edit {
  parse_edit(line) catch :unknown {
    fail Rejection.invalid("expected PUT entry, or WITHDRAW id audience")
  }
}

fn parse(line: [u8]) -> Request {
  match wire.words(line) {
    ["GET", id] => :get(parse_id(id))
    ["LIST"] => :list(none)
    ["LIST", after] => :list(parse_id(after))
    ["STATUS"] => :status
    ["BEGIN"] => :begin
    ["PREVIEW", audience] => :preview(audience)
    ["COMMIT"] => :commit
    ["ABORT"] => :abort
    else => fail Rejection.unknown
  }
}

// An unknown field is refused, since it may be a misspelled restriction.
fn parse_put(body: [u8]) -> Edit {
  // allow(mass-assignment): an editor sets every field, and the revision is only compared.
  given = json.decode_strict<StampedEntry>(body) catch e {
    fail Rejection.invalid(e.public_message())
  }

  :put(given.entry.value, given.stamp)
}

fn parse_audience(word: Str) -> Audience {
  Audience.from_name(word) else fail Rejection.invalid("expected school, public or archive")
}
