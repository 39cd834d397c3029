// These tests run the real main on a simulated network, disk and clock.
import sim
import tasks
import server/scenarios {
  checkpoint, close, main_host, power_loss, send_sigterm, set_disk_fault, start, write_bytes,
  write_bytes_until,
}
import ./entries { Entry, Sense }
import ./samples { everyone, word }
import ./scenes/helpers/as_app {
  Device, entry_step, follow_and_strip_marks, marks_from, reconnect_app, updated,
}
import ./scenes/helpers/as_editor { put, put_line, put_many, sign_in_editor }
import ./scenes/helpers/connection { receive, send, sign_in }
import ./scenes/helpers/machine { Backup, next_minute, put_back, restart, restore }

with scenarios

const server_settings: List<Text> = [
  "--listen",
  "127.0.0.1:8090",
  "EDITOR_TOKENS=hine:secret-token-of-hine",
  "SCHOOL_TOKENS=kura:secret-token-of-kura,akonga:secret-token-of-akonga",
  "PUBLIC_TOKENS=site:secret-token-of-site",
  "ARCHIVE_TOKENS=vault:secret-token-of-vault",
]

// Starts the server, with an editor signed in on the connection "editor".
pub fn with_server(scenario: fn()) {
  scenarios.run(main, settings: server_settings, () => {
    sign_in_editor("editor")
    scenario()
  })
}

// Like `with_server`, with the app "kura" also signed in on the connection "app".
pub fn with_app(scenario: fn()) {
  with_server(() => {
    sign_in("app", "school", "kura")
    scenario()
  })
}

// Like `with_app`, with the app following its feed.
pub fn with_follower(scenario: fn()) {
  with_app(() => {
    expect send("app", "FOLLOW") == "OK 0\nPAUSE 0 0"
    scenario()
  })
}

// ## Data from before there were marks

// That build saved 1 "wai" and 2 "awa" for schools. The zeros at the end of its log are left out.
const old_files = embed "../test/before_marks/"

fn old_backup() -> Backup { Map.of(old_files, file => ("data/{file.0}", copy file.1)) }

fn old_feed() -> Text {
  "OK 0\n{entry_step(1, 1, "wai")}\n{entry_step(2, 2, "awa")}\nPAUSE 2 2"
}

test "old data is served as it was, and gets marks that outlast a restart" {
  with_app(() => {
    restore(old_backup())
    reconnect_app()
    expect send("app", "FOLLOW 0") == old_feed()
    expect follow_and_strip_marks("FOLLOW 0 -") == old_feed()
    mark = marks_from("FOLLOW 0 -")[1]

    if each(true, false) { power_loss() }
    restart()
    reconnect_app()
    expect send("app", "FOLLOW 2 {mark}") == "OK 2\nPAUSE 2 2"
    expect put(word(3, "moana", [:school])) == "OK 1"
    expect marks_from("FOLLOW 2 {mark}").size == 1
  })
}

// A mark that could be worked out from the data would let an app check a guess at that data.
test "two servers that start from the same old data don't share marks" {
  with_app(() => {
    restore(old_backup())
    mark = marks_from("FOLLOW 0 -")[1]
    restore(old_backup())
    reconnect_app()
    expect send("app", "FOLLOW 2 {mark}") == "ERR stale"
  })
}

test "old data gets its marks at startup, so a disk that goes bad later doesn't hold them up" {
  with_app(() => {
    restore(old_backup())
    set_disk_fault(:error)
    expect send("editor", "WITHDRAW 1 public") == "ERR down"
    expect marks_from("FOLLOW 0 -").size == 2
  })
}

test "old data that can't be written to isn't served, and opens once there's room" {
  with_app(() => {
    put_back(old_backup())
    set_disk_fault(:full)
    since = checkpoint()
    start([])
    expect since.exit_codes() == [1]

    set_disk_fault(:ok)
    restart()
    reconnect_app()
    expect follow_and_strip_marks("FOLLOW 0 -") == old_feed()
  })
}

test "whatever fails as old data is first opened, it gets marks that last" {
  set_time_limit(120s)
  with_app(() => {
    put_back(old_backup())
    simulate(() => start([]))
    mark = marks_from("FOLLOW 0 -")[1]

    power_loss()
    restart()
    reconnect_app()
    expect send("app", "FOLLOW 2 {mark}") == "OK 2\nPAUSE 2 2"
  })
}

// ## Data from before there were times

// That build saved 1 "wai" and 2 "awa" for every audience, and sent a school this mark for step 2.
// The zeros at the end of its log are left out.
const undated_files = embed "../test/before_times/"
const undated_log_size = 69_632  // With those zeros.
const undated_mark = "2x1baa5252d1f9f48400e7700bbf56391d"

fn undated_backup() -> Backup {
  Map.of(undated_files, file => ("data/{file.0}", copy file.1))
}

fn resume_undated() {
  reconnect_app()
  expect send("app", "FOLLOW 2 {undated_mark}") == "OK 2\nPAUSE 2 2"
  expect updated(1) == "OK unknown" and updated(2) == "OK unknown"
}

test "old data keeps its marks, and an entry's time is unknown until it's next updated" {
  with_app(() => {
    restore(undated_backup())
    resume_undated()
    extended = next_minute()
    expect put(word(1, "wai", revision: 1, senses: ["water"])) == "OK 2"
    expect put(word(2, "awa", revision: 1, links: [1])) == "OK 2"
    expect receive("app").ends_with("PAUSE 4 4")
    expect updated(1) == extended and updated(2) == "OK unknown"

    power_loss()
    restart()
    reconnect_app()
    expect updated(1) == extended and updated(2) == "OK unknown" and updated(3) == "ERR missing"
    expect marks_from("FOLLOW 2 {undated_mark}").size == 2
  })
}

test "an old entry's time stays unknown to an audience that can't see its update" {
  with_app(() => {
    restore(undated_backup())
    extended = next_minute()
    senses: entries.Senses = [Sense { text: "ritual", audiences: [:archive] }]
    expect put(Entry { ..word(1, "wai"), revision: 1, senses }) == "OK 2"
    resume_undated()
    sign_in("vault", "archive", "vault")
    expect updated(1, "vault") == extended
  })
}

test "data from before there were marks has unknown times too" {
  with_app(() => {
    restore(old_backup())
    reconnect_app()
    expect updated(1) == "OK unknown"
  })
}

test "data from before there were times opens on a full disk, if its log has room" {
  with_app(() => {
    var files = undated_backup()
    files["data/state.1"].grow_to(undated_log_size, 0)
    put_back(files)
    main_host().edit_disk(disk => { disk.free_bytes = 0 })
    start([])
    resume_undated()
  })
}

// The store has to record that its rows have a new field.
test "data from before there were times isn't served until it can be written to" {
  with_app(() => {
    put_back(undated_backup())
    set_disk_fault(:full)
    since = checkpoint()
    start([])
    expect since.exit_codes() == [1]

    set_disk_fault(:ok)
    start([])
    resume_undated()
  })
}

test "whatever fails as data from before times is first opened, it keeps its entries and marks" {
  set_time_limit(120s)
  with_app(() => {
    put_back(undated_backup())
    simulate(() => start([]))
    power_loss()
    restart()
    resume_undated()
  })
}

// ## Data from before there were stamps

// That build saved 1 "tapu", 2 "noa" and 3 "wai" for every audience, with links from 2 and 3 to 1,
// and one from 3 to 2 that it then removed. It sent a school this mark for step 7, the last.
// The zeros at the end of its log are left out.
const unstamped_files = embed "../test/before_stamps/"
const unstamped_mark = "7xbe1066723107aded292411e154b81c73"

fn unstamped_backup() -> Backup {
  Map.of(unstamped_files, file => ("data/{file.0}", copy file.1))
}

test "old data keeps its marks, and its links are removed and repaired like any others" {
  with_app(() => {
    restore(unstamped_backup())
    var device = Device {}
    _ = device.read()
    expect device.stored.links.values() == [(2, 1), (3, 1)] and device.mark == unstamped_mark

    expect send("editor", "WITHDRAW 1 school") == "OK 2"
    expect put(word(3, "wai", revision: 2, links: [1, 2])) == "OK 3"
    var readers = [device, Device {}]
    for edit reader in readers {
      expect not reader.read()
      expect reader.stored.texts.keys().sorted() == [2, 3]
        and reader.stored.links.values() == [(3, 2)]
    }
  })
}

test "data from before there were stamps opens on a full disk" {
  with_app(() => {
    put_back(unstamped_backup())
    set_disk_fault(:full)
    start([])
    reconnect_app()
    expect send("app", "FOLLOW 7 {unstamped_mark}") == "OK 7\nPAUSE 7 7"
  })
}

// ## Signing in

test "a token works only for its own role, and nothing runs without one" {
  with_server(() => {
    for first_line in [
      "GET 1",
      "HELLO editor",
      "HELLO editor secret-token-of-nobody",
      "HELLO editor secret-token-of-vault",
      "HELLO archive secret-token-of-kura",
      "HELLO school secret-token-of-site",
      "HELLO public secret-token-of-hine",
      "HELLO everyone secret-token-of-site",
    ] {
      reply = write_bytes(first_line, "{first_line}\n{put_line(word(1, "wai"))}\n", 1s)
      expect reply.bytes() == "ERR denied\n" and reply.is_closed()
    }

    expect send("editor", "GET 1") == "ERR missing"
  })
}

test "each role takes its own token, and no other role's" {
  with_server(() => {
    roles = ["editor", "school", "public", "archive"]
    for i, name in ["hine", "kura", "site", "vault"] {
      for j, role in roles {
        expect send("{name} as {role}", "HELLO {role} secret-token-of-{name}")
          == if i == j { "OK" } else { "ERR denied" }
      }
    }
  })
}

test "an app can't use an editor's commands" {
  with_server(() => {
    expect put(word(1, "wai")) == "OK 1"
    for command in [
      "GET 1",
      "LIST",
      "STATUS",
      "BEGIN",
      "PREVIEW archive",
      "COMMIT",
      "ABORT",
      "WITHDRAW 1 school",
      put_line(word(2, "ahi")),
    ] {
      sign_in(command, "archive", "vault")
      expect send(command, command) == "ERR unknown"
    }
  })
}

test "the server doesn't start if two roles share a token" {
  with_server(() => {
    (role, name) = each(("EDITOR", "hine"), ("SCHOOL", "kura"), ("PUBLIC", "site"))
    owner = each("hine", "kura", "site", "vault")
    if owner == name { return }

    send_sigterm()
    since = checkpoint()
    start(["{role}_TOKENS={name}:secret-token-of-{owner}"])
    expect since.exit_codes() == [2]
  })
}

test "a client that never signs in is dropped" {
  with_server(() => { expect write_bytes("stranger", "", 11s).is_closed() })
}

// ## Connections

test "a line that isn't a command closes the connection, and the lines after it aren't run" {
  with_server(() => {
    reply = write_bytes("editor", "DANCE\n{put_line(word(1, "haka"))}\n", 1s)
    expect reply.bytes() == "ERR unknown\n" and reply.is_closed()
    sign_in_editor("other")
    expect send("other", "GET 1") == "ERR missing"
  })
}

test "an app keeps just its four newest connections, whatever they're doing" (extra: u8) {
  with_server(() => {
    // This is more than can be sent to a connection that isn't read.
    put_many(1, List.filled(40, Sense { text: "a".repeat(4000), audiences: everyone }))
    sign_in("other", "school", "akonga")

    var open = List<Text>(), replaced = List<Text>()
    for i in 0..5 + Int(extra) % 6 {
      name = "app-{i}"
      sign_in(name, "school", "kura")
      open.push(name)
      if open.size > 4 { replaced.push(open.remove(0)) }
      match Sim.below(5) {
        0 => _ = send(name, "FOLLOW 1")
        1 => _ = write_bytes_until(name, "FOLLOW 0\n", 1s, _ => true)
        2 => _ = write_bytes(name, "CONF", 10ms)
        3 => close(open.pop() else panic("it was just added"))
        else => {}
      }
    }

    for name in replaced { expect write_bytes(name, "", 1s).is_closed() }
    for name in open + ["other", "editor"] { expect not write_bytes(name, "", 1s).is_closed() }
  })
}

test "an app's connections that arrive at once leave it four" {
  with_server(() => {
    _ = simulate(only: [], () => {
      tasks.map_index(6, i => send("app-{i}", "HELLO school secret-token-of-kura\nFOLLOW"))
    })

    expect put(word(1, "wai")) == "OK 1"
    expect List.filled_by(6, i => receive("app-{i}")).count(feed => feed.contains("wai")) == 4
  })
}

test "a shutdown doesn't wait for an idle client" {
  with_server(() => {
    sign_in("app", "school", "kura")
    expect send("app", "FOLLOW") == "OK 0\nPAUSE 0 0"
    since = checkpoint()
    send_sigterm()
    expect since.exit_codes() == [0]
    expect checkpoint().at - since.at < 1000
  })
}
