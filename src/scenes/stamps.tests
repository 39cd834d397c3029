// A PUT that's made from a reply to GET is saved only if that reply still shows what's saved.
import sim
import server/scenarios { kill }
import /src/entries { Entry, EntryId }
import /src/main { with_server }
import /src/samples { word }
import ./helpers/as_app { Device }
import ./helpers/as_editor { begin, no_difference, put, send_random_edit }
import ./helpers/connection { send }
import ./helpers/machine { Backup, restart, restore, take_backup }

with scenarios

// Returns the PUT that sends back the reply to GET, stamp and all.
fn keep_reply(id: EntryId) -> Text {
  "PUT " + (send("editor", "GET {id}").strip_prefix("OK ") else panic("the entry is there"))
}

test "a stamp is always the same for one entry, and a null one counts as left out" {
  with_server(() => {
    wai = `PUT {"id":1,"revision":0,"headword":"wai","audiences":["school","public","archive"],"senses":[]}`
    expect send("editor", wai) == "OK 1"
    (kept, stamp) = (keep_reply(1), `"1x1xf4a0b2d39763985098808ac3ecc8a23c"`)
    expect kept.ends_with(`,"stamp":` + stamp + "}")
    expect send("editor", kept) == "OK 2"

    unstamped = kept.replace(stamp, "null")
    expect send("editor", unstamped) == "ERR conflict 2"
    expect send("editor", unstamped.replace(`"revision":1`, `"revision":2`)) == "OK 3"
  })
}

test "after a restore, an edit from before a withdrawal doesn't undo it" {
  with_server(() => {
    expect put(word(1, "tapu", senses: ["sacred"])) == "OK 1"
    backup = take_backup()
    expect put(word(1, "tapu", revision: 1, senses: ["restricted"])) == "OK 2"
    kept = keep_reply(1)
    expect send("editor", "WITHDRAW 1 school public") == "OK 3"

    restore(backup)
    expect send("editor", "WITHDRAW 1 school public") == "OK 2"
    expect send("editor", kept) == "ERR conflict 2"
    begin([kept])
    for request in ["PREVIEW school", "COMMIT"] {
      expect send("editor", request) == "ERR entry 1 conflict 2"
    }

    var device = Device {}
    _ = device.read()
    expect device.stored.texts.is_empty()
    approved = keep_reply(1).replace(`["archive"]`, `["school","archive"]`)
    expect send("editor", approved) == "OK 3"
  })
}

test "a reply to GET outlasts a crash, and with another id or revision it's like any other PUT" {
  with_server(() => {
    expect put(word(1, "wai", senses: ["water"])) == "OK 1"
    kept = keep_reply(1)
    kill()
    restart()
    expect send("editor", kept.replace("water", "river")) == "OK 2"
    expect send("editor", kept) == "ERR conflict 2"

    expect send("editor", kept.replace("water", "juice").replace(`"revision":1`, `"revision":2`))
      == "OK 3"
    expect send("editor", kept.replace(`"id":1,"revision":1`, `"id":2,"revision":0`)) == "OK 1"
    expect send("editor", kept.replace(`"id":1`, `"id":2`)) == "OK 2"
    expect put(word(1, "wai", revision: 3)) == "OK 4"
  })
}

// Sends back a reply to GET, alone or in a batch. It has to be saved just if `records` has the
// entry as that reply showed it.
fn put_back_reply(kept: Str, shown: Entry, edit records: Map<Int, Entry>) {
  is_current = records.get(shown.id) == shown
  conflict = "conflict {records.get(shown.id)?.revision else 0}"
  if Sim.below(2) == 0 {
    expect send("editor", kept)
      == if is_current { "OK {shown.revision + 1}" } else { "ERR {conflict}" }
  } else {
    begin([kept])
    refusal = "ERR entry {shown.id} {conflict}"
    expect send("editor", "PREVIEW school") == if is_current { no_difference } else { refusal }
    expect send("editor", "COMMIT") == if is_current { "OK 1" } else { refusal }
  }

  if is_current { records[shown.id].revision += 1 }
}

test "whatever is restored, a reply to GET is taken back just if it still shows what's saved" (
  _draw: u8,
) {
  set_time_limit(120s)
  with_server(() => {
    var records = Map<Int, Entry>(), replies = List<(Text, Entry)>()
    var backups: List<(Backup, Map<Int, Entry>)> = [(take_backup(), records)]
    for _ in 0..40 {
      match Sim.below(10) {
        0..=4 => {
          id = send_random_edit(edit records)
          replies.push((keep_reply(id), records[id]))
        }
        5 => backups.push((take_backup(), records))
        6 => {
          (files, earlier) = backups[Sim.below(backups.size)]
          restore(files)
          records = earlier
        }
        7..=8 if not replies.is_empty() => {
          (kept, shown) = replies[Sim.below(replies.size)]
          put_back_reply(kept, shown, edit records)
        }
        else => restart()
      }
    }
  })
}
