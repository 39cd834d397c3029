// These tests run the real main on a simulated network, disk and clock.
import json
import tasks
import server/scenarios {
  checkpoint, close, power_loss, send_sigterm, set_disk_fault, start, write_bytes,
}
import ./entries { Audience, Entry, Sense }

with scenarios

const everyone: List<Audience> = [:school, :public, :archive]

const server_settings: List<Text> = [
  "--listen",
  "127.0.0.1:8090",
  "EDITOR_TOKENS=hine:secret-token-of-hine",
  "SCHOOL_TOKENS=kura:secret-token-of-kura,akonga:secret-token-of-akonga",
  "PUBLIC_TOKENS=site:secret-token-of-site",
  "ARCHIVE_TOKENS=vault:secret-token-of-vault",
]

// Starts the server, with an editor signed in on the connection "editor".
fn with_server(scenario: fn()) {
  scenarios.run(main, settings: server_settings, () => {
    sign_in_editor("editor")
    scenario()
  })
}

fn sign_in(connection: Str, role: Str, name: Str) {
  expect send(connection, "HELLO {role} secret-token-of-{name}") == "OK"
}

fn sign_in_editor(connection: Str) { sign_in(connection, "editor", "hine") }

// Sends a line on the named connection, which stays open, and returns the lines that come back.
fn send(connection: Str, line: Str) -> Text {
  write_bytes(connection, "{line}\n", 5s).bytes().utf8_lossy().trim_end()
}

// A new entry that every audience may see.
fn word(id: entries.EntryId, headword: entries.Headword) -> Entry {
  Entry { id, revision: 0, headword, audiences: everyone, senses: [] }
}

fn put(entry: Entry, connection: Str = "editor") -> Text {
  send(connection, "PUT {json.encode(entry)}")
}

// ## Editing

test "an entry reads back as it was written, even after a power failure" {
  with_server(() => {
    senses: entries.Senses = [Sense { text: "family", audiences: [:school] }]
    entry = Entry { ..word(1, "whānau"), senses }
    expect send("editor", "GET 1") == "ERR missing"
    expect put(entry) == "OK 1"

    power_loss()
    start([])
    close("editor")
    sign_in_editor("editor")
    expect send("editor", "GET 1") == "OK {json.encode(Entry { ..entry, revision: 1 })}"
  })
}

test "when two editors change an entry at once, one is told of the conflict" {
  with_server(() => {
    expect put(word(1, "keke")) == "OK 1"
    for i in 0..2 { sign_in_editor("editor-{i}") }
    replies = simulate(only: [], () => {
      tasks.map_index(2, i => put(Entry { ..word(1, "kēkē"), revision: 1 }, "editor-{i}"))
    })

    expect replies.sorted() == ["ERR conflict 2", "OK 2"]
  })
}

test "a malformed entry is refused in one line, and the connection stays open" {
  with_server(() => {
    good = json.encode(word(1, "wai"))
    for bad in [
      good.replace(`"audiences":["school","public","archive"],`, ""),
      good.replace("school", "schools"),
      good.replace(`"senses"`, `"hidden\nOK":true,"senses"`),
      good.replace(`"senses"`, `"audiences":[],"senses"`),
      good.replace("wai", " "),
      good.replace("wai", "a".repeat(501)),
      good.replace("wai", `\ud800`),
      good.replace(`"id":1`, `"id":0`),
      good.replace(`"id":1`, `"id":9007199254740992`),
    ] {
      reply = send("editor", "PUT {bad}")
      expect reply.starts_with("ERR invalid ") and reply.lines().size == 1
    }

    // A macron in a legacy encoding isn't turned into some other character.
    (before, after) = good.cut_text("wai")
    latin4 = concat(["PUT {before}w", [0xe0], "{after else panic("it has wai")}\n"])
    expect write_bytes("editor", latin4, 1s).bytes().starts_with("ERR invalid ")
    expect send("editor", "GET 1") == "ERR missing"
  })
}

test "an edit that can't be saved isn't acknowledged or shown" {
  with_server(() => {
    set_disk_fault(:full)
    expect put(word(1, "wai")) == "ERR down"
    expect send("editor", "GET 1") == "ERR missing"

    set_disk_fault(:ok)
    expect put(word(1, "wai")) == "OK 1"
  })
}

// ## Signing in

test "a token works only for its own role, and nothing runs without one" {
  with_server(() => {
    for first_line in [
      "GET 1",
      "HELLO editor",
      "HELLO editor secret-token-of-nobody",
      "HELLO editor secret-token-of-vault",
      "HELLO archive secret-token-of-kura",
      "HELLO school secret-token-of-site",
      "HELLO public secret-token-of-hine",
      "HELLO everyone secret-token-of-site",
    ] {
      reply = write_bytes(first_line, "{first_line}\nPUT {json.encode(word(1, "wai"))}\n", 1s)
      expect reply.bytes() == "ERR denied\n" and reply.is_closed()
    }

    expect send("editor", "GET 1") == "ERR missing"
  })
}

test "an app can't use an editor's commands" {
  with_server(() => {
    expect put(word(1, "wai")) == "OK 1"
    for command in ["GET 1", "PUT {json.encode(word(2, "ahi"))}"] {
      sign_in(command, "archive", "vault")
      expect send(command, command) == "ERR unknown"
    }
  })
}

test "the server doesn't start if two roles share a token" {
  with_server(() => {
    send_sigterm()
    since = checkpoint()
    start(["PUBLIC_TOKENS=site:secret-token-of-vault"])
    expect since.exit_codes() == [2]
  })
}

test "a client that never signs in is dropped" {
  with_server(() => { expect write_bytes("stranger", "", 11s).is_closed() })
}

// ## Connections

test "a line that isn't a command closes the connection, and the lines after it aren't run" {
  with_server(() => {
    reply = write_bytes("editor", "DANCE\nPUT {json.encode(word(1, "haka"))}\n", 1s)
    expect reply.bytes() == "ERR unknown\n" and reply.is_closed()
    sign_in_editor("other")
    expect send("other", "GET 1") == "ERR missing"
  })
}

test "a shutdown doesn't wait for an idle client" {
  with_server(() => {
    expect put(word(1, "wai")) == "OK 1"
    since = checkpoint()
    send_sigterm()
    expect since.exit_codes() == [0]
    expect checkpoint().at - since.at < 1000
  })
}
