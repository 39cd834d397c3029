// What's sent to an app that isn't reading, and what's sent to the others meanwhile.
import server/scenarios { close, wait, write_bytes }
import /src/entries { Entry, Sense }
import /src/main { with_server }
import /src/samples { everyone, word }
import ./helpers/as_editor { put, put_many }
import ./helpers/connection { receive, send, sign_in }

with scenarios

test "text that's withdrawn while a slow app is behind isn't sent" {
  with_server(() => {
    sign_in("app", "school", "kura")
    _ = send("app", "FOLLOW")

    // The app isn't reading, so the server's send has to wait long before the last of these.
    put_many(40, [Sense { text: "a".repeat(4000), audiences: everyone }])
    expect put(word(40, "kupu-40", [], revision: 1)) == "OK 2"

    feed = receive("app")
    expect feed.contains("kupu-39") and not feed.contains("kupu-40")
    expect feed.contains(`STEP 41 {"type":"remove","id":40}`)
  })
}

// About the longest that an entry's JSON can be. Every other sense is for the archive alone.
fn long_entry() -> Entry {
  senses = List.filled_by(100, i => Sense {
    text: "{i} ā\"]}" + "\u{1}".repeat(3_990),
    audiences: if i % 2 == 0 { [:archive] } else { everyone },
  })

  Entry { ..word(1, "tapu"), senses }
}

// Has an app that isn't reading hold most of the memory that's lent for long steps.
fn use_up_long_lines() {
  sign_in("vault", "archive", "vault")
  _ = send("vault", "FOLLOW")
  expect put(Entry { ..long_entry(), id: 2, audiences: [:archive] }) == "OK 1"
}

test "a long step is the same when slow apps have left no room to hold it" {
  set_time_limit(120s)
  with_server(() => {
    use_up_long_lines()
    expect put(long_entry()) == "OK 1"
    request = each("FOLLOW 0", "FOLLOW 0 -")
    sign_in("app", "school", "kura")
    in_pieces = send("app", request)
    close("vault")
    wait(1s)
    expect send("app", request) == in_pieces and in_pieces.ends_with("]}\nPAUSE 1 1")
  })
}

test "a long step that's sent in pieces is cut off just if its audience's text changes" {
  set_time_limit(120s)
  with_server(() => {
    use_up_long_lines()
    sign_in("app", "school", "kura")
    _ = send("app", "FOLLOW")
    expect put(long_entry()) == "OK 1"

    var entry = Entry { ..long_entry(), revision: 1 }
    is_seen = each(true, false)
    match each(0..3) {
      0 => entry.audiences = if is_seen { [:archive] } else { [:school] }
      1 => _ = entry.senses.remove(if is_seen { 99 } else { 0 })
      else => entry.senses[if is_seen { 1 } else { 98 }].text = "hou"
    }

    expect put(entry) == "OK 2"
    rest = write_bytes("app", "", 5s)
    feed = rest.bytes()
    expect rest.is_closed() == is_seen and feed.contains("99 ā") != is_seen

    sign_in("again", "school", "kura")
    replay = send("again", "FOLLOW 0")
    expect replay.ends_with(if is_seen { "PAUSE 2 2" } else { "PAUSE 1 1" })
    if not is_seen { expect concat(["OK 0\n", feed]) == "{replay}\n" }
  })
}
