// An editor's side of the protocol. A write gets its reply only once it's on disk.
import json { Json }
import server/config
import server/listener
import ./access { Editor, Keyring }
import ./entries { Audience, Entry, EntryId }
import ./feed { Position }
import ./rejection { Rejection }
import ./state { database, save, save_urgently, State }
import ./wire

// The largest entry fits in this, even if all of its text is written as `\u` escapes.
pub const max_line_size = 4 << 20

const page_size = 1_000

// Once memory is nearly full, the runtime stops any task that needs much of it. So the dictionary
// stops growing this far short, which leaves room for the largest withdrawal and the longest lines.
const spare_memory = 48 << 20

type Request =
  | put(Entry)
  | withdraw(EntryId, List<Audience>)
  | get(EntryId)
  | list(after: EntryId?)
  | status

data Listing is Json { id: EntryId, headword: Text, audiences: List<Audience> }
data Progress is Json { audience: Audience, app: Text, confirmed: Position, latest: Position }

pub fn serve(edit connection: listener.Connection, _editor: Editor, keyring: Keyring) {
  loop {
    connection.mark_idle()  // A shutdown doesn't wait for a connection that is between requests.
    line = connection.read_line(max_line_size)
    reply = respond(parse(line), keyring) catch rejection {
      // The client may be speaking another protocol, so its later lines mustn't run as commands.
      if rejection is :unknown { return wire.send_line(edit connection, rejection.reply()) }
      rejection.reply()
    }

    wire.send_line(edit connection, reply)
  }
}

fn respond(request: Request, keyring: Keyring) -> Text {
  match request {
    :put(entry) => "OK {put(entry)}"
    :withdraw(id, audiences) => "OK {save_urgently(state => state.withdraw(id, audiences))}"
    :get(id) => "OK {json.encode(database.state().dictionary.entry(id))}"
    :list(after) => "OK {json.encode(list_entries(database.state(), after))}"
    :status => "OK {json.encode(progress_of_apps(database.state(), keyring))}"
  }
}

// A PUT that only takes something away is a withdrawal, and is as urgent as any other. If the entry
// changes before it's saved, it gets a conflict.
fn put(entry: Entry) -> Size {
  is_withdrawal =
    database.state().dictionary.entries.read(entry.id, stored => { entry.only_takes_from(stored) })

  if is_withdrawal == true { return save_urgently(state => state.put(entry)) }

  has_room = config.has_memory_for_growth(spare_memory)
  if not has_room { Log.line("memory is full, so only withdrawals are accepted") }
  save(state => {
    revision = state.put(entry)  // A conflict is reported first, since trying again wouldn't help.
    if not has_room { fail Rejection.down }
    revision
  })
}

fn list_entries(state: State, after: EntryId?) -> List<Listing> {
  state.dictionary.entries.all().after(after).limit(page_size).map(row => {
    entry = row.value()
    Listing { id: entry.id, headword: entry.headword, audiences: entry.audiences }
  })
}

// An app has acted on every withdrawal so far once `confirmed` reaches `latest`.
fn progress_of_apps(state: State, keyring: Keyring) -> List<Progress> {
  Audience.all.flat_map(audience => keyring.apps(audience).map(app => Progress {
    audience,
    app,
    confirmed: state.confirmed_position(audience, app),
    latest: state.feed(audience).latest,
  }))
}

fn parse(line: [u8]) -> Request {
  if line.strip_prefix("PUT ") is some(body) { return :put(parse_entry(body)) }

  words = wire.words(line)
  match words {
    ["WITHDRAW", id, _, ..] => :withdraw(parse_id(id), words[2..].map(parse_audience))
    ["GET", id] => :get(parse_id(id))
    ["LIST"] => :list(none)
    ["LIST", after] => :list(parse_id(after))
    ["STATUS"] => :status
    else => fail Rejection.unknown
  }
}

// An unknown field is refused, since it may be a misspelled restriction.
fn parse_entry(body: [u8]) -> Entry {
  // allow(mass-assignment): an editor sets every field, and the revision is only compared.
  json.decode_strict<Entry>(body) catch e { fail Rejection.invalid(e.public_message()) }
}

fn parse_id(word: Str) -> EntryId {
  EntryId.of(wire.parse_number(word)) else fail Rejection.invalid("the id is out of range")
}

fn parse_audience(word: Str) -> Audience {
  Audience.from_name(word) else fail Rejection.invalid("expected school, public or archive")
}
