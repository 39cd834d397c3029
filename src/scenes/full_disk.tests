// On a full disk, withdrawals and confirmations use a reserve, and nothing else may use it up.
import json
import sim
import server/scenarios { close, power_loss, start, write_bytes_until }
import /src/entries { Audience, Entry, Link, Sense }
import /src/main { with_app, with_follower, with_server }
import /src/samples { word }
import ./helpers/as_editor {
  begin, get_without_stamp, put, put_line, put_linked_pair, put_many, sign_in_editor,
}
import ./helpers/connection { receive, send, sign_in }
import ./helpers/machine { fill_disk }

with scenarios

// ## Edits

test "while the disk is full, a withdrawal and its confirmation are saved, though a PUT isn't" {
  with_server(() => {
    put_linked_pair()
    sign_in("before", "school", "kura")
    _ = send("before", "FOLLOW")

    fill_disk()
    expect put(word(3, "wai")) == "ERR down"
    expect send("editor", "WITHDRAW 1 school") == "OK 2"
    expect receive("before").ends_with(`STEP 5 {"type":"remove","id":1}` + "\nPAUSE 5 5")
    expect send("before", "CONFIRM 5") == "OK 5"

    // The store lets any change that removes rows use its reserve. This one removes none.
    expect send("editor", "WITHDRAW 1 school") == "OK 3"
    expect put(word(3, "wai")) == "ERR down"

    power_loss()
    start([])
    sign_in("after", "school", "kura")
    expect send("after", "FOLLOW") == "OK 5\nPAUSE 5 5"
    feed = send("after", "FOLLOW 0")
    expect feed.ends_with("PAUSE 5 5") and not feed.contains("tapu")
  })
}

test "while the disk is full, a PUT can withdraw a link, an entry or a sense" {
  with_server(() => {
    put_linked_pair()
    expect put(word(3, "wai", senses: ["ritual"])) == "OK 1"

    fill_disk()
    expect put(word(2, "noa", revision: 1)) == "OK 2"
    expect put(word(1, "tapu", [], revision: 1)) == "OK 2"
    expect put(word(3, "wai", revision: 1)) == "OK 2"
    sign_in("app", "school", "kura")
    feed = send("app", "FOLLOW")
    expect feed.contains("wai") and not feed.contains("ritual")
  })
}

// Takes an audience off an entry, off one of its senses or off one of its links, or drops a sense
// or a link.
fn take_something(edit entry: Entry) {
  audience = Audience.all[Sim.below(3)]
  (sense, link) = (Sim.below(entry.senses.size), Sim.below(entry.links.size))
  match Sim.below(5) {
    0 => entry.audiences.retain(kept => kept != audience)
    1 => entry.senses[sense].audiences.retain(kept => kept != audience)
    2 => entry.links[link].audiences.retain(kept => kept != audience)
    3 => _ = entry.senses.remove(sense)
    else => _ = entry.links.remove(link)
  }
}

test "while the disk is full, any PUT that only takes something away is saved" (steps: u8) {
  with_server(() => {
    expect put(word(1, "tapu")) == "OK 1"
    for id in 2..=3 { expect put(word(id, "huna", [])) == "OK 1" }

    var entry = word(4, "rā", senses: ["sun", "day", "sun", "sail"], links: [1, 2, 3])
    expect put(entry) == "OK 1"
    entry.revision = 1

    fill_disk()
    for _ in 0..=Int(steps) % 3 { take_something(edit entry) }
    expect put(entry) == "OK 2"
    expect get_without_stamp(4) == "OK {json.encode(Entry { ..entry, revision: 2 })}"
  })
}

test "while the disk is full, a PUT that adds anything, or takes nothing, leaves the reserve alone" {
  with_server(() => {
    (sun, day) = (Sense { text: "sun", audiences: [:school] }, Sense { text: "day", audiences: [] })
    expect put(word(1, "tapu")) == "OK 1"
    saved = Entry { ..word(2, "rā"), revision: 1, audiences: [:school], senses: [sun, day] }
    expect put(Entry { ..saved, revision: 0 }) == "OK 1"

    fill_disk()
    shorter = Entry { ..saved, senses: [sun] }
    for entry in [
      saved,
      Entry { ..saved, senses: [sun, sun] },
      Entry { ..saved, senses: [Sense { ..sun, text: "sunlight" }] },
      Entry { ..saved, senses: [Sense { ..sun, audiences: [:public] }] },
      Entry { ..shorter, headword: "Rā" },
      Entry { ..shorter, audiences: [:school, :public] },
      Entry { ..shorter, links: [Link { to: 1, audiences: [] }] },
    ] {
      expect put(entry) == "ERR down"
    }

    expect put(Entry { ..shorter, revision: 0 }) == "ERR conflict 1"
  })
}

// ## Batches

test "while the disk is full, a batch that only takes things away is saved" {
  with_follower(() => {
    expect put(word(1, "tapu", [:school])) == "OK 1"
    expect put(word(2, "wai", [:school], senses: ["ritual"])) == "OK 1"
    fill_disk()
    begin([
      put_line(word(2, "wai", [:school], revision: 1)),
      "WITHDRAW 1 {each("school", "public")}",
    ])
    expect send("editor", "PREVIEW school").contains(`"changed":[2]`)
    expect send("editor", "COMMIT") == "OK 2"
    _ = receive("app")
    expect not send("app", "FOLLOW 0").contains("ritual")
  })
}

test "while the disk is full, a batch that adds anything leaves the reserve alone" {
  with_server(() => {
    expect put(word(1, "tapu", [:school])) == "OK 1"
    fill_disk()
    begin(["WITHDRAW 1 {each("public", "school")}", put_line(word(2, "wai", [:archive]))])
    expect send("editor", "PREVIEW archive").contains(`"added":[2]`)
    expect send("editor", "COMMIT\nGET 2\nWITHDRAW 1 school") == "ERR down\nERR missing\nOK 2"
  })
}

// ## Apps

// Saves two of the largest entries and fills the disk, with a public app following on the
// connection "site". Its name is as long as can be, so that it takes fewer requests to fill the
// reserve.
fn follow_on_full_disk() {
  start(["PUBLIC_TOKENS={"a".repeat(255)}:secret-token-of-site"])
  close("editor")
  sign_in_editor("editor")
  put_many(2, List.filled(100, Sense { text: "a".repeat(4000), audiences: [:archive] }))
  sign_in("site", "public", "site")
  _ = send("site", "FOLLOW")
  fill_disk()
}

// Sends an app's requests in one burst, and waits until each has been answered.
fn send_burst(connection: Str, requests: Str) {
  last = "ERR invalid expected a number\n"
  reply = write_bytes_until(connection, "{requests}CONFIRM ?\n", 60s, got => {
    got.bytes().ends_with(last)
  })

  expect reply.bytes().ends_with(last)
}

test "while the disk is full, an app can save its position 100 times, and its feed then goes on" {
  with_app(() => {
    put_many(101)
    expect send("app", "FOLLOW").ends_with("PAUSE 101 101")
    fill_disk()
    for position in 1..=100 { expect send("app", "CONFIRM {position}") == "OK {position}" }
    expect send("app", "CONFIRM 101") == "ERR down"

    expect send("editor", "WITHDRAW 1 school") == "OK 2"
    expect receive("app") == `STEP 102 {"type":"remove","id":1}` + "\nPAUSE 102 102"
  })
}

test "an app that keeps confirming while the disk is full doesn't stop a withdrawal" {
  with_server(() => {
    follow_on_full_disk()
    send_burst("site", "CONFIRM 1\n".repeat(1000))
    for id in 1..=2 { expect send("editor", "WITHDRAW {id} school") == "OK 2" }
  })
}

test "whatever an app asks for while the disk is full, editors and other apps keep their room" {
  set_time_limit(120s)
  with_server(() => {
    follow_on_full_disk()
    requests =
      each("CONFIRM 2\n", "FOLLOW 0\nCONFIRM 1\nCONFIRM 2\n", "FOLLOW 2\nCONFIRM 2\nFOLLOW 1\n")
    for _ in 0..20 {
      close("site")
      sign_in("site", "public", "site")
      send_burst("site", "FOLLOW\n" + requests.repeat(50))
    }

    sign_in("kura", "school", "kura")
    _ = send("kura", "FOLLOW")
    expect send("kura", "CONFIRM 2") == "OK 2"
    for id in 1..=2 { expect send("editor", "WITHDRAW {id} school") == "OK 2" }
  })
}
