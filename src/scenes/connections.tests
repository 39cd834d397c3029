// Who may sign in, and what closes a connection.
import sim
import tasks
import server/scenarios { close, wait, write_bytes, write_bytes_until }
import /src/entries { Sense }
import /src/main { with_server }
import /src/samples { everyone, word }
import ./helpers/as_editor { begin, put, put_line, put_many, sign_in_editor }
import ./helpers/connection { receive, send, sign_in }
import ./helpers/machine { next_minute }

with scenarios

// ## Signing in

test "a token works only for its own role, and nothing runs without one" {
  with_server(() => {
    for first_line in [
      "GET 1",
      "HELLO editor",
      "HELLO editor secret-token-of-nobody",
      "HELLO editor secret-token-of-vault",
      "HELLO archive secret-token-of-kura",
      "HELLO school secret-token-of-site",
      "HELLO public secret-token-of-hine",
      "HELLO everyone secret-token-of-site",
    ] {
      reply = write_bytes(first_line, "{first_line}\n{put_line(word(1, "wai"))}\n", 1s)
      expect reply.bytes() == "ERR denied\n" and reply.is_closed()
    }

    expect send("editor", "GET 1") == "ERR missing"
  })
}

test "each role takes its own token, and no other role's" {
  with_server(() => {
    roles = ["editor", "school", "public", "archive"]
    for i, name in ["hine", "kura", "site", "vault"] {
      for j, role in roles {
        expect send("{name} as {role}", "HELLO {role} secret-token-of-{name}")
          == if i == j { "OK" } else { "ERR denied" }
      }
    }
  })
}

test "an app can't use an editor's commands" {
  with_server(() => {
    expect put(word(1, "wai")) == "OK 1"
    for command in [
      "GET 1",
      "LIST",
      "STATUS",
      "BEGIN",
      "PREVIEW archive",
      "COMMIT",
      "ABORT",
      "WITHDRAW 1 school",
      put_line(word(2, "ahi")),
    ] {
      sign_in(command, "archive", "vault")
      expect send(command, command) == "ERR unknown"
    }
  })
}

// ## Lines

// Sends a line that has to get just this reply, and close its connection.
fn expect_closed_by(connection: Str, line: [u8], reply: Str) {
  got = write_bytes(connection, concat([line, "\n"]), 1s)
  expect got.bytes() == "{reply}\n" and got.is_closed()
}

test "a line that isn't a command closes the connection, and the lines after it aren't run" {
  with_server(() => {
    reply = write_bytes("editor", "DANCE\n{put_line(word(1, "haka"))}\n", 1s)
    expect reply.bytes() == "ERR unknown\n" and reply.is_closed()
    sign_in_editor("other")
    expect send("other", "GET 1") == "ERR missing"
  })
}

test "a line may end with CR LF or be padded, but not be too long or other than UTF-8" {
  with_server(() => {
    added = next_minute()
    lines: List<Text> = [
      "HELLO editor secret-token-of-hine",
      "BEGIN",
      put_line(word(1, "wai")),
      "COMMIT",
      "WITHDRAW 1 school",
    ]
    expect lines.map(line => send("expert", "{line}\r")) == ["OK", "OK", "HELD 1", "OK 1", "OK 2"]

    for connection in ["padded", "garbled"] { sign_in(connection, "public", "site") }
    expect send("padded", "UPDATED 1".pad_end(200)) == added
    expect_closed_by("padded", "UPDATED 1".pad_end(300), "ERR too_long")
    expect_closed_by("garbled", concat(["UPDATED ", [0xff]]), "ERR unknown")
    expect_closed_by("stranger", lines[0].pad_end(2_000), "ERR too_long")
  })
}

// ## Silence

test "a client that never signs in is dropped" {
  with_server(() => { expect write_bytes("stranger", "", 11s).is_closed() })
}

test "an editor may be silent for 30 minutes, even in a batch, and a line has 60 seconds to arrive" {
  with_server(() => {
    begin([put_line(word(1, "wai"))])
    wait(29m)
    expect put(word(2, "awa")) == "HELD 2"
    wait(31m)
    expect write_bytes("editor", "", 1s).is_closed()

    sign_in_editor("other")
    expect send("other", "LIST") == "OK []"
    expect not write_bytes("other", "LI", 40s).is_closed()
    expect not write_bytes("other", "S", 1s).is_closed()
    expect write_bytes("other", "", 24s).is_closed()
  })
}

// ## An app's four connections

test "an app keeps just its four newest connections, whatever they're doing" (extra: u8) {
  with_server(() => {
    // This is more than can be sent to a connection that isn't read.
    put_many(1, List.filled(40, Sense { text: "a".repeat(4000), audiences: everyone }))
    sign_in("other", "school", "akonga")

    var open = List<Text>(), replaced = List<Text>()
    for i in 0..5 + Int(extra) % 6 {
      name = "app-{i}"
      sign_in(name, "school", "kura")
      open.push(name)
      if open.size > 4 { replaced.push(open.remove(0)) }
      match Sim.below(5) {
        0 => _ = send(name, "FOLLOW 1")
        1 => _ = write_bytes_until(name, "FOLLOW 0\n", 1s, _ => true)
        2 => _ = write_bytes(name, "CONF", 10ms)
        3 => close(open.pop() else panic("it was just added"))
        else => {}
      }
    }

    for name in replaced { expect write_bytes(name, "", 1s).is_closed() }
    for name in open + ["other", "editor"] { expect not write_bytes(name, "", 1s).is_closed() }
  })
}

test "an app's connections that arrive at once leave it four" {
  with_server(() => {
    _ = simulate(only: [], () => {
      tasks.map_index(6, i => send("app-{i}", "HELLO school secret-token-of-kura\nFOLLOW"))
    })

    expect put(word(1, "wai")) == "OK 1"
    expect List.filled_by(6, i => receive("app-{i}")).count(feed => feed.contains("wai")) == 4
  })
}
