// These tests run the real main on a simulated network, disk and clock.
import sim
import server/scenarios { checkpoint, main_host, power_loss, send_sigterm, set_disk_fault, start }
import ./entries { Entry, Sense }
import ./samples { word }
import ./scenes/helpers/as_app {
  Device, entry_step, follow_and_strip_marks, marks_from, reconnect_app, updated,
}
import ./scenes/helpers/as_editor { put, sign_in_editor }
import ./scenes/helpers/connection { receive, send, sign_in }
import ./scenes/helpers/machine { Backup, next_minute, put_back, restart, restore }

with scenarios

const server_settings: List<Text> = [
  "--listen",
  "127.0.0.1:8090",
  "EDITOR_TOKENS=hine:secret-token-of-hine",
  "SCHOOL_TOKENS=kura:secret-token-of-kura,akonga:secret-token-of-akonga",
  "PUBLIC_TOKENS=site:secret-token-of-site",
  "ARCHIVE_TOKENS=vault:secret-token-of-vault",
]

// Starts the server, with an editor signed in on the connection "editor".
pub fn with_server(scenario: fn()) {
  scenarios.run(main, settings: server_settings, () => {
    sign_in_editor("editor")
    scenario()
  })
}

// Like `with_server`, with the app "kura" also signed in on the connection "app".
pub fn with_app(scenario: fn()) {
  with_server(() => {
    sign_in("app", "school", "kura")
    scenario()
  })
}

// Like `with_app`, with the app following its feed.
pub fn with_follower(scenario: fn()) {
  with_app(() => {
    expect send("app", "FOLLOW") == "OK 0\nPAUSE 0 0"
    scenario()
  })
}

// ## Starting and stopping

test "the server doesn't start if two roles share a token" {
  with_server(() => {
    (role, name) = each(("EDITOR", "hine"), ("SCHOOL", "kura"), ("PUBLIC", "site"))
    owner = each("hine", "kura", "site", "vault")
    if owner == name { return }

    send_sigterm()
    since = checkpoint()
    start(["{role}_TOKENS={name}:secret-token-of-{owner}"])
    expect since.exit_codes() == [2]
  })
}

test "a shutdown doesn't wait for an idle client" {
  with_server(() => {
    sign_in("app", "school", "kura")
    expect send("app", "FOLLOW") == "OK 0\nPAUSE 0 0"
    since = checkpoint()
    send_sigterm()
    expect since.exit_codes() == [0]
    expect checkpoint().at - since.at < 1000
  })
}

// ## Data from before there were marks

// That build saved 1 "wai" and 2 "awa" for schools. The zeros at the end of its log are left out.
const old_files = embed "../test/before_marks/"

fn old_backup() -> Backup { Map.of(old_files, file => ("data/{file.0}", copy file.1)) }

fn old_feed() -> Text {
  "OK 0\n{entry_step(1, 1, "wai")}\n{entry_step(2, 2, "awa")}\nPAUSE 2 2"
}

test "old data is served as it was, and gets marks that outlast a restart" {
  with_app(() => {
    restore(old_backup())
    reconnect_app()
    expect send("app", "FOLLOW 0") == old_feed()
    expect follow_and_strip_marks("FOLLOW 0 -") == old_feed()
    mark = marks_from("FOLLOW 0 -")[1]

    if each(true, false) { power_loss() }
    restart()
    reconnect_app()
    expect send("app", "FOLLOW 2 {mark}") == "OK 2\nPAUSE 2 2"
    expect put(word(3, "moana", [:school])) == "OK 1"
    expect marks_from("FOLLOW 2 {mark}").size == 1
  })
}

// A mark that could be worked out from the data would let an app check a guess at that data.
test "two servers that start from the same old data don't share marks" {
  with_app(() => {
    restore(old_backup())
    mark = marks_from("FOLLOW 0 -")[1]
    restore(old_backup())
    reconnect_app()
    expect send("app", "FOLLOW 2 {mark}") == "ERR stale"
  })
}

test "old data gets its marks at startup, so a disk that goes bad later doesn't hold them up" {
  with_app(() => {
    restore(old_backup())
    set_disk_fault(:error)
    expect send("editor", "WITHDRAW 1 public") == "ERR down"
    expect marks_from("FOLLOW 0 -").size == 2
  })
}

test "old data that can't be written to isn't served, and opens once there's room" {
  with_app(() => {
    put_back(old_backup())
    set_disk_fault(:full)
    since = checkpoint()
    start([])
    expect since.exit_codes() == [1]

    set_disk_fault(:ok)
    restart()
    reconnect_app()
    expect follow_and_strip_marks("FOLLOW 0 -") == old_feed()
  })
}

test "whatever fails as old data is first opened, it gets marks that last" {
  set_time_limit(120s)
  with_app(() => {
    put_back(old_backup())
    simulate(() => start([]))
    mark = marks_from("FOLLOW 0 -")[1]

    power_loss()
    restart()
    reconnect_app()
    expect send("app", "FOLLOW 2 {mark}") == "OK 2\nPAUSE 2 2"
  })
}

// ## Data from before there were times

// That build saved 1 "wai" and 2 "awa" for every audience, and sent a school this mark for step 2.
// The zeros at the end of its log are left out.
const undated_files = embed "../test/before_times/"
const undated_log_size = 69_632  // With those zeros.
const undated_mark = "2x1baa5252d1f9f48400e7700bbf56391d"

fn undated_backup() -> Backup {
  Map.of(undated_files, file => ("data/{file.0}", copy file.1))
}

fn resume_undated() {
  reconnect_app()
  expect send("app", "FOLLOW 2 {undated_mark}") == "OK 2\nPAUSE 2 2"
  expect updated(1) == "OK unknown" and updated(2) == "OK unknown"
}

test "old data keeps its marks, and an entry's time is unknown until it's next updated" {
  with_app(() => {
    restore(undated_backup())
    resume_undated()
    extended = next_minute()
    expect put(word(1, "wai", revision: 1, senses: ["water"])) == "OK 2"
    expect put(word(2, "awa", revision: 1, links: [1])) == "OK 2"
    expect receive("app").ends_with("PAUSE 4 4")
    expect updated(1) == extended and updated(2) == "OK unknown"

    power_loss()
    restart()
    reconnect_app()
    expect updated(1) == extended and updated(2) == "OK unknown" and updated(3) == "ERR missing"
    expect marks_from("FOLLOW 2 {undated_mark}").size == 2
  })
}

test "an old entry's time stays unknown to an audience that can't see its update" {
  with_app(() => {
    restore(undated_backup())
    extended = next_minute()
    senses: entries.Senses = [Sense { text: "ritual", audiences: [:archive] }]
    expect put(Entry { ..word(1, "wai"), revision: 1, senses }) == "OK 2"
    resume_undated()
    sign_in("vault", "archive", "vault")
    expect updated(1, "vault") == extended
  })
}

test "data from before there were marks has unknown times too" {
  with_app(() => {
    restore(old_backup())
    reconnect_app()
    expect updated(1) == "OK unknown"
  })
}

test "data from before there were times opens on a full disk, if its log has room" {
  with_app(() => {
    var files = undated_backup()
    files["data/state.1"].grow_to(undated_log_size, 0)
    put_back(files)
    main_host().edit_disk(disk => { disk.free_bytes = 0 })
    start([])
    resume_undated()
  })
}

// The store has to record that its rows have a new field.
test "data from before there were times isn't served until it can be written to" {
  with_app(() => {
    put_back(undated_backup())
    set_disk_fault(:full)
    since = checkpoint()
    start([])
    expect since.exit_codes() == [1]

    set_disk_fault(:ok)
    start([])
    resume_undated()
  })
}

test "whatever fails as data from before times is first opened, it keeps its entries and marks" {
  set_time_limit(120s)
  with_app(() => {
    put_back(undated_backup())
    simulate(() => start([]))
    power_loss()
    restart()
    resume_undated()
  })
}

// ## Data from before there were stamps

// That build saved 1 "tapu", 2 "noa" and 3 "wai" for every audience, with links from 2 and 3 to 1,
// and one from 3 to 2 that it then removed. It sent a school this mark for step 7, the last.
// The zeros at the end of its log are left out.
const unstamped_files = embed "../test/before_stamps/"
const unstamped_mark = "7xbe1066723107aded292411e154b81c73"

fn unstamped_backup() -> Backup {
  Map.of(unstamped_files, file => ("data/{file.0}", copy file.1))
}

test "old data keeps its marks, and its links are removed and repaired like any others" {
  with_app(() => {
    restore(unstamped_backup())
    var device = Device {}
    _ = device.read()
    expect device.stored.links.values() == [(2, 1), (3, 1)] and device.mark == unstamped_mark

    expect send("editor", "WITHDRAW 1 school") == "OK 2"
    expect put(word(3, "wai", revision: 2, links: [1, 2])) == "OK 3"
    var readers = [device, Device {}]
    for edit reader in readers {
      expect not reader.read()
      expect reader.stored.texts.keys().sorted() == [2, 3]
        and reader.stored.links.values() == [(3, 2)]
    }
  })
}

test "data from before there were stamps opens on a full disk" {
  with_app(() => {
    put_back(unstamped_backup())
    set_disk_fault(:full)
    start([])
    reconnect_app()
    expect send("app", "FOLLOW 7 {unstamped_mark}") == "OK 7\nPAUSE 7 7"
  })
}
