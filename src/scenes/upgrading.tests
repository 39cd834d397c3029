// Data that an earlier build saved still opens.
import sim
import server/scenarios { checkpoint, main_host, power_loss, set_disk_fault, start }
import /src/entries { Entry, Sense }
import /src/main { with_app }
import /src/samples { word }
import ./helpers/as_app {
  Device, entry_step, follow_and_strip_marks, link_step, marks_from, reconnect_app, updated,
}
import ./helpers/as_editor { put, put_line }
import ./helpers/connection { receive, send, sign_in }
import ./helpers/machine { Backup, next_minute, put_back, restart, restore }

with scenarios

// Each folder is what an earlier build saved, less the zeros at the end of its log.
fn data_from(folder: [(Str, [u8])]) -> Backup {
  Map.of(folder, file => ("data/{file.0}", copy file.1))
}

// ## Data from before marks

// That build saved 1 "wai" and 2 "awa" for schools.
const before_marks = embed "../../test/before_marks/"

fn feed_before_marks() -> Text {
  "OK 0\n{entry_step(1, 1, "wai")}\n{entry_step(2, 2, "awa")}\nPAUSE 2 2"
}

test "data from before marks is served as it was, and gets marks that outlast a restart" {
  with_app(() => {
    restore(data_from(before_marks))
    reconnect_app()
    expect send("app", "FOLLOW 0") == feed_before_marks()
    expect follow_and_strip_marks("FOLLOW 0 -") == feed_before_marks()
    mark = marks_from("FOLLOW 0 -")[1]

    if each(true, false) { power_loss() }
    restart()
    reconnect_app()
    expect send("app", "FOLLOW 2 {mark}") == "OK 2\nPAUSE 2 2"
    expect put(word(3, "moana", [:school])) == "OK 1"
    expect marks_from("FOLLOW 2 {mark}").size == 1
  })
}

// A mark that could be worked out from the data would let an app check a guess at that data.
test "two servers that start from the same data from before marks don't share any" {
  with_app(() => {
    restore(data_from(before_marks))
    mark = marks_from("FOLLOW 0 -")[1]
    restore(data_from(before_marks))
    reconnect_app()
    expect send("app", "FOLLOW 2 {mark}") == "ERR stale"
  })
}

test "data from before marks gets them at startup, so a disk that goes bad can't hold them up" {
  with_app(() => {
    restore(data_from(before_marks))
    set_disk_fault(:error)
    expect send("editor", "WITHDRAW 1 public") == "ERR down"
    expect marks_from("FOLLOW 0 -").size == 2
  })
}

test "data from before marks isn't served until it can be written to" {
  with_app(() => {
    put_back(data_from(before_marks))
    set_disk_fault(:full)
    since = checkpoint()
    start([])
    expect since.exit_codes() == [1]

    set_disk_fault(:ok)
    restart()
    reconnect_app()
    expect follow_and_strip_marks("FOLLOW 0 -") == feed_before_marks()
  })
}

test "whatever fails as data from before marks is first opened, it gets marks that last" {
  set_time_limit(120s)
  with_app(() => {
    put_back(data_from(before_marks))
    simulate(() => start([]))
    mark = marks_from("FOLLOW 0 -")[1]

    power_loss()
    restart()
    reconnect_app()
    expect send("app", "FOLLOW 2 {mark}") == "OK 2\nPAUSE 2 2"
  })
}

test "data from before marks has unknown times too" {
  with_app(() => {
    restore(data_from(before_marks))
    reconnect_app()
    expect updated(1) == "OK unknown"
  })
}

// ## Data from before times

// That build saved 1 "wai" and 2 "awa" for every audience, and sent a school this mark for step 2.
const before_times = embed "../../test/before_times/"
const mark_before_times = "2x1baa5252d1f9f48400e7700bbf56391d"
const log_size_before_times = 69_632  // With its zeros.

fn resume_from_before_times() {
  reconnect_app()
  expect send("app", "FOLLOW 2 {mark_before_times}") == "OK 2\nPAUSE 2 2"
  expect updated(1) == "OK unknown" and updated(2) == "OK unknown"
}

test "data from before times keeps its marks, and an entry's time is unknown until it's updated" {
  with_app(() => {
    restore(data_from(before_times))
    resume_from_before_times()
    extended = next_minute()
    expect put(word(1, "wai", revision: 1, senses: ["water"])) == "OK 2"
    expect put(word(2, "awa", revision: 1, links: [1])) == "OK 2"
    expect receive("app").ends_with("PAUSE 4 4")
    expect updated(1) == extended and updated(2) == "OK unknown"

    power_loss()
    restart()
    reconnect_app()
    expect updated(1) == extended and updated(2) == "OK unknown" and updated(3) == "ERR missing"
    expect marks_from("FOLLOW 2 {mark_before_times}").size == 2
  })
}

test "an entry from before times stays undated for an audience that can't see its update" {
  with_app(() => {
    restore(data_from(before_times))
    extended = next_minute()
    senses: entries.Senses = [Sense { text: "ritual", audiences: [:archive] }]
    expect put(Entry { ..word(1, "wai"), revision: 1, senses }) == "OK 2"
    resume_from_before_times()
    sign_in("vault", "archive", "vault")
    expect updated(1, "vault") == extended
  })
}

test "data from before times opens on a full disk, if its log has room" {
  with_app(() => {
    var files = data_from(before_times)
    files["data/state.1"].grow_to(log_size_before_times, 0)
    put_back(files)
    main_host().edit_disk(disk => { disk.free_bytes = 0 })
    start([])
    resume_from_before_times()
  })
}

// The store has to record that its rows have a new field.
test "data from before times isn't served until it can be written to" {
  with_app(() => {
    put_back(data_from(before_times))
    set_disk_fault(:full)
    since = checkpoint()
    start([])
    expect since.exit_codes() == [1]

    set_disk_fault(:ok)
    start([])
    resume_from_before_times()
  })
}

test "whatever fails as data from before times is first opened, it keeps its entries and marks" {
  set_time_limit(120s)
  with_app(() => {
    put_back(data_from(before_times))
    simulate(() => start([]))
    power_loss()
    restart()
    resume_from_before_times()
  })
}

// ## Data from before stamps

// That build saved 1 "tapu", 2 "noa" and 3 "wai" for every audience, with links from 2 and 3 to 1,
// and one from 3 to 2 that it then removed. It sent a school this mark for step 7, the last.
const before_stamps = embed "../../test/before_stamps/"
const mark_before_stamps = "7xbe1066723107aded292411e154b81c73"

test "data from before stamps keeps its marks, and its links are removed and repaired as usual" {
  with_app(() => {
    restore(data_from(before_stamps))
    var device = Device {}
    _ = device.read()
    expect device.stored.links.values() == [(2, 1), (3, 1)] and device.mark == mark_before_stamps

    expect send("editor", "WITHDRAW 1 school") == "OK 2"
    expect put(word(3, "wai", revision: 2, links: [1, 2])) == "OK 3"
    var readers = [device, Device {}]
    for edit reader in readers {
      expect not reader.read()
      expect reader.stored.texts.keys().sorted() == [2, 3]
        and reader.stored.links.values() == [(3, 2)]
    }
  })
}

test "data from before stamps opens on a full disk" {
  with_app(() => {
    put_back(data_from(before_stamps))
    set_disk_fault(:full)
    start([])
    reconnect_app()
    expect send("app", "FOLLOW 7 {mark_before_stamps}") == "OK 7\nPAUSE 7 7"
  })
}

// ## Data with stamps

// That build opened the data above, and removed the link from 2 to 1. So a removed link is there in
// each of its two shapes. It sent a school this mark for step 8, the last, and gave this stamp
// for the entry 3.
const with_stamps = embed "../../test/with_stamps/"
const mark_with_stamps = "8x48493e5debcc2d910f89914bf184d178"
const stamp_of_wai = "3x2x22a99d5267b80e075624dd31a592ef31"

test "data with stamps keeps them and its marks, and a replay skips each link that was removed" {
  with_app(() => {
    restore(data_from(with_stamps))
    expect marks_from("FOLLOW 0 -").last() == Text(mark_with_stamps)
    expect send("app", "FOLLOW 8 {mark_with_stamps}") == "OK 8\nPAUSE 8 8"
    expect follow_and_strip_marks("FOLLOW 0 -").lines()[3..] == [
      `STEP 3 {"type":"skip"}`,
      entry_step(4, 3, "wai"),
      link_step(5, 3, 1),
      `STEP 6 {"type":"skip"}`,
      `STEP 7 {"type":"unlink","link":6}`,
      `STEP 8 {"type":"unlink","link":3}`,
      "PAUSE 8 8",
    ]

    line = put_line(word(3, "wai", revision: 2))
    expect send("editor", line.replace(`"senses"`, "\"stamp\":\"{stamp_of_wai}\",\"senses\""))
      == "OK 3"
  })
}
