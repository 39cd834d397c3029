// What an editor does. That's on the connection "editor", unless another is named.
import json
import server/scenarios { write_bytes_until }
import /src/entries { Entry, EntryId }
import /src/model
import /src/samples { word }
import ./connection { send, sign_in }

pub fn sign_in_editor(connection: Str) { sign_in(connection, "editor", "hine") }

pub fn put_line(entry: Entry) -> Text { "PUT {json.encode(entry)}" }

pub fn put(entry: Entry, connection: Str = "editor") -> Text { send(connection, put_line(entry)) }

// Saves the entries 1 to `count` in one burst.
pub fn put_many(count: Int, senses: entries.Senses = []) {
  lines = List.filled_by(count, i => {
    "{put_line(Entry { ..word(i + 1, "kupu-{i + 1}"), senses })}\n"
  })

  expected = "OK 1\n".repeat(count)
  reply = write_bytes_until("editor", lines.join(""), 60s, got => got.bytes().size >= expected.size)
  expect reply.bytes() == expected
}

// Saves the entries 1 and 2, and a link from 2 to 1.
pub fn put_linked_pair() {
  expect put(word(1, "tapu")) == "OK 1"
  expect put(word(2, "noa", links: [1])) == "OK 1"
}

// Returns the reply to GET, which has to end with a stamp, without that field.
pub fn get_without_stamp(id: EntryId) -> Text {
  (reply, stamp) = send("editor", "GET {id}").cut_text(`,"stamp":"`)
  expect stamp is some(rest) and rest.count(`"`) == 1 and rest.ends_with(`"}`)
  reply + "}"
}

// Makes an edit to both the server and the model, and returns the entry's id.
pub fn send_random_edit(edit records: Map<Int, Entry>) -> EntryId {
  change = model.random_edit(edit records)
  reply = match change {
    :put(entry, _) => put(entry)
    :withdraw(id, []) => put(Entry { ..records[id], revision: records[id].revision - 1 })
    :withdraw(id, audiences) => {
      send("editor", "WITHDRAW {id} {audiences.map(each => each.name).join(" ")}")
    }
  }

  expect reply == "OK {records[change.id()].revision}"
  change.id()
}

// Opens a batch, and holds these edits in it.
pub fn begin(edits: [Text], connection: Str = "editor") {
  expect send(connection, "BEGIN") == "OK"
  for i, line in edits { expect send(connection, line) == "HELD {i + 1}" }
}

// The reply to a PREVIEW that lists nothing.
pub const no_difference = `OK {"added":[],"changed":[],"removed":[],"linked":[],"unlinked":[]}`
