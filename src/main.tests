// These tests run the real main on a simulated network, disk and clock.
import json
import sim
import tasks
import time
import server/scenarios {
  checkpoint, close, kill, main_host, power_loss, send_sigterm, set_disk_fault, start, write_bytes,
  write_bytes_until,
}
import ./entries { Entry, EntryId, Sense }
import ./model { AppCopy }
import ./samples { everyone, word }
import ./scenes/helpers/as_app {
  apply_steps, Device, entry_step, follow_and_strip_marks, link_step, marks_from, marks_in,
  reconnect_app, updated,
}
import ./scenes/helpers/as_editor {
  begin, get_without_stamp, no_difference, put, put_line, put_linked_pair, put_many, sign_in_editor,
}
import ./scenes/helpers/connection { receive, send, sign_in }
import ./scenes/helpers/machine { Backup, fill_disk, next_minute, put_back, restart, restore }

with scenarios

const server_settings: List<Text> = [
  "--listen",
  "127.0.0.1:8090",
  "EDITOR_TOKENS=hine:secret-token-of-hine",
  "SCHOOL_TOKENS=kura:secret-token-of-kura,akonga:secret-token-of-akonga",
  "PUBLIC_TOKENS=site:secret-token-of-site",
  "ARCHIVE_TOKENS=vault:secret-token-of-vault",
]

// Starts the server, with an editor signed in on the connection "editor".
pub fn with_server(scenario: fn()) {
  scenarios.run(main, settings: server_settings, () => {
    sign_in_editor("editor")
    scenario()
  })
}

// Like `with_server`, with the app "kura" also signed in on the connection "app".
pub fn with_app(scenario: fn()) {
  with_server(() => {
    sign_in("app", "school", "kura")
    scenario()
  })
}

// Like `with_app`, with the app following its feed.
pub fn with_follower(scenario: fn()) {
  with_app(() => {
    expect send("app", "FOLLOW") == "OK 0\nPAUSE 0 0"
    scenario()
  })
}

// ## Data from before there were marks

// That build saved 1 "wai" and 2 "awa" for schools. The zeros at the end of its log are left out.
const old_files = embed "../test/before_marks/"

fn old_backup() -> Backup { Map.of(old_files, file => ("data/{file.0}", copy file.1)) }

fn old_feed() -> Text {
  "OK 0\n{entry_step(1, 1, "wai")}\n{entry_step(2, 2, "awa")}\nPAUSE 2 2"
}

test "old data is served as it was, and gets marks that outlast a restart" {
  with_app(() => {
    restore(old_backup())
    reconnect_app()
    expect send("app", "FOLLOW 0") == old_feed()
    expect follow_and_strip_marks("FOLLOW 0 -") == old_feed()
    mark = marks_from("FOLLOW 0 -")[1]

    if each(true, false) { power_loss() }
    restart()
    reconnect_app()
    expect send("app", "FOLLOW 2 {mark}") == "OK 2\nPAUSE 2 2"
    expect put(word(3, "moana", [:school])) == "OK 1"
    expect marks_from("FOLLOW 2 {mark}").size == 1
  })
}

// A mark that could be worked out from the data would let an app check a guess at that data.
test "two servers that start from the same old data don't share marks" {
  with_app(() => {
    restore(old_backup())
    mark = marks_from("FOLLOW 0 -")[1]
    restore(old_backup())
    reconnect_app()
    expect send("app", "FOLLOW 2 {mark}") == "ERR stale"
  })
}

test "old data gets its marks at startup, so a disk that goes bad later doesn't hold them up" {
  with_app(() => {
    restore(old_backup())
    set_disk_fault(:error)
    expect send("editor", "WITHDRAW 1 public") == "ERR down"
    expect marks_from("FOLLOW 0 -").size == 2
  })
}

test "old data that can't be written to isn't served, and opens once there's room" {
  with_app(() => {
    put_back(old_backup())
    set_disk_fault(:full)
    since = checkpoint()
    start([])
    expect since.exit_codes() == [1]

    set_disk_fault(:ok)
    restart()
    reconnect_app()
    expect follow_and_strip_marks("FOLLOW 0 -") == old_feed()
  })
}

test "whatever fails as old data is first opened, it gets marks that last" {
  set_time_limit(120s)
  with_app(() => {
    put_back(old_backup())
    simulate(() => start([]))
    mark = marks_from("FOLLOW 0 -")[1]

    power_loss()
    restart()
    reconnect_app()
    expect send("app", "FOLLOW 2 {mark}") == "OK 2\nPAUSE 2 2"
  })
}

// ## Batches

test "a batch's entries may link to each other, and nobody sees them until it's saved" {
  with_follower(() => {
    status = send("editor", "STATUS")
    begin([
      put_line(word(2, "whānau", [:school], links: [1])),
      put_line(word(1, "hapū", [:school], links: [2])),
    ])
    expect send("editor", "PREVIEW schools").starts_with("ERR invalid ")
    expect send("editor", "PREVIEW school")
      == `OK {"added":[1,2],"changed":[],"removed":[],"linked":[[1,2],[2,1]],"unlinked":[]}`
    expect send("editor", "PREVIEW public") == no_difference
    expect send("editor", "GET 1\nLIST\nSTATUS") == "ERR missing\nOK []\n{status}"
    expect send("editor", "GET 0").starts_with("ERR invalid ")
    expect receive("app") == ""

    expect send("editor", "COMMIT") == "OK 2"
    expect receive("app")
      == [
        entry_step(1, 1, "hapū"),
        entry_step(2, 2, "whānau"),
        link_step(3, 1, 2),
        link_step(4, 2, 1),
        "PAUSE 4 4",
      ].join("\n")
    expect get_without_stamp(1)
      == "OK {json.encode(word(1, "hapū", [:school], revision: 1, links: [2]))}"
    expect get_without_stamp(2)
      == "OK {json.encode(word(2, "whānau", [:school], revision: 1, links: [1]))}"
  })
}

test "a batch's steps unlink, remove, give entries and then link" {
  with_follower(() => {
    expect put(word(1, "keke", [:school])) == "OK 1"
    expect put(word(2, "ringa", [:school], links: [1])) == "OK 1"
    expect receive("app").ends_with("PAUSE 3 3")
    begin([
      put_line(word(3, "kēkē", [:school])),
      put_line(word(2, "ringa", [:school], revision: 1, senses: ["arm"], links: [3])),
      "WITHDRAW 1 school",
    ])
    expect send("editor", "PREVIEW school")
      == `OK {"added":[3],"changed":[2],"removed":[1],"linked":[[2,3]],"unlinked":[[2,1]]}`
    expect send("editor", "COMMIT") == "OK 3"
    expect receive("app")
      == [
        Text(`STEP 4 {"type":"unlink","link":3}`),
        `STEP 5 {"type":"remove","id":1}`,
        `STEP 6 {"type":"entry","id":2,"headword":"ringa","senses":["arm"]}`,
        entry_step(7, 3, "kēkē"),
        link_step(8, 2, 3),
        "PAUSE 8 8",
      ].join("\n")
  })
}

test "a batch's steps don't depend on the order of its edits, or on hidden ones" {
  with_follower(() => {
    expect put(word(1, "tapu", [:school])) == "OK 1"
    _ = receive("app")
    var edits: List<Text> = [put_line(word(2, "noa", [:school], links: [1])), "WITHDRAW 1 school"]
    if each(true, false) { edits.push(put_line(word(3, "huna", [:archive]))) }
    if each(true, false) { edits.reverse() }
    begin(edits)
    expect send("editor", "COMMIT") == "OK {edits.size}"
    expect receive("app")
      == `STEP 2 {"type":"remove","id":1}` + "\n{entry_step(3, 2, "noa")}\nPAUSE 3 3"

    begin([put_line(word(1, "tapu", [:school], revision: 2))])
    expect send("editor", "PREVIEW school")
      == `OK {"added":[1],"changed":[],"removed":[],"linked":[[2,1]],"unlinked":[]}`
  })
}

test "a batch doesn't hold up a withdrawal, and is refused whole for its first failure" {
  with_follower(() => {
    expect put(word(1, "karakia", [:school])) == "OK 1"
    _ = receive("app")
    begin([
      put_line(word(2, "wai", [:school], links: [9])),
      put_line(word(1, "karakia", [:school], revision: 1, senses: ["chant"])),
    ])
    sign_in_editor("expert")
    expect send("expert", "WITHDRAW 1 school") == "OK 2"
    expect receive("app") == `STEP 2 {"type":"remove","id":1}` + "\nPAUSE 2 2"
    for request in ["PREVIEW school", "COMMIT"] {
      expect send("editor", request) == "ERR entry 1 conflict 2"
    }

    expect send("editor", "GET 2\nCOMMIT") == "ERR missing\nERR batch"
    begin([put_line(word(2, "wai", [:school], links: [9]))])
    expect send("editor", "COMMIT") == "ERR entry 2 bad_link 9"
    begin(["WITHDRAW 9 school"])
    expect send("editor", "COMMIT") == "ERR entry 9 missing"
    expect receive("app") == ""
  })
}

test "an edit that's malformed or repeats an id spoils its batch" {
  with_server(() => {
    no_headword = put_line(word(2, "ahi", [:school])).replace("ahi", "")
    bad = each(no_headword, "WITHDRAW 1 school", "WITHDRAW 2", "PUT")
    (first, last) = (put_line(word(1, "wai", [:school])), put_line(word(3, "awa", [:school])))
    replies = send("editor", "BEGIN\n{first}\n{bad}\n{last}\nCOMMIT\nLIST")
    expect replies.lines() is ["OK", "HELD 1", refusal, "ERR spoiled", "ERR spoiled", "OK []"]
      and refusal.starts_with("ERR invalid ")
  })
}

test "a spoiled batch stays open until it's ended, and doesn't spoil the next" {
  with_server(() => {
    begin([])
    expect send("editor", "WITHDRAW 1 everyone").starts_with("ERR invalid ")
    expect send("editor", "BEGIN\nLIST") == "ERR batch\nOK []"
    for request in ["WITHDRAW 1 everyone", "PREVIEW school", "PREVIEW everyone"] {
      expect send("editor", request) == "ERR spoiled"
    }

    (request, reply) = each(("ABORT", "OK"), ("COMMIT", "ERR spoiled"))
    expect send("editor", request) == reply
    begin([put_line(word(1, "wai", [:school]))])
    expect send("editor", "COMMIT") == "OK 1"
  })
}

test "a batch is discarded by ABORT, a lost connection or a restart" {
  with_follower(() => {
    begin([put_line(word(1, "wai", [:school]))])
    expect send("editor", "BEGIN\n{put_line(word(2, "awa", [:school]))}") == "ERR batch\nHELD 2"
    match each(0..3) {
      0 => expect send("editor", "ABORT") == "OK"
      1 => {
        close("editor")
        sign_in_editor("editor")
      }
      else => restart()
    }

    for request in ["PREVIEW school", "PREVIEW everyone", "COMMIT", "ABORT"] {
      expect send("editor", request) == "ERR batch"
    }

    expect send("editor", "BEGIN\nPREVIEW school\nCOMMIT\nLIST")
      == "OK\n{no_difference}\nOK 0\nOK []"
    reconnect_app()
    expect send("app", "FOLLOW") == "OK 0\nPAUSE 0 0"
  })
}

test "whatever fails, a batch is saved whole or not at all, and isn't sent unless it's saved" {
  set_time_limit(120s)
  with_app(() => {
    put_linked_pair()
    mark = marks_from("FOLLOW 0 -")[2]
    begin([put_line(word(3, "wai")), "WITHDRAW 1 school public archive"])
    (reply, pushed) = simulate(() => (send("editor", "COMMIT"), receive("app")))

    power_loss()
    restart()
    reconnect_app()
    is_saved = send("editor", "GET 3") != "ERR missing"
    expect is_saved or (reply != "OK 2" and pushed == "")
    expect send("editor", "GET 1").contains(`"revision":2`) == is_saved
    expect send("editor", "STATUS").count(if is_saved { `"latest":6` } else { `"latest":3` }) == 4
    expect marks_from("FOLLOW 3 {mark}").size == if is_saved { 3 } else { 0 }
    expect send("app", "FOLLOW 0").contains("tapu") != is_saved
  })
}

test "when editors commit at once, one of two that clash is refused whole, and no steps are mixed" {
  with_follower(() => {
    batches: List<List<EntryId>> = [[1, 5], [2, 5], [3, 6]]
    for i, ids in batches {
      sign_in_editor("editor-{i}")
      begin(ids.map(id => put_line(word(id, "kupu", [:school]))), "editor-{i}")
    }

    (replies, lone) = simulate(
      only: [],
      () => tasks.all(
        () => tasks.map_index(3, i => send("editor-{i}", "COMMIT")),
        () => put(word(4, "wai", [:school])),
      ),
    )
    winner = if replies[0] == "OK 2" { 0 } else { 1 }
    expect replies[winner] == "OK 2" and replies[2] == "OK 2" and lone == "OK 1"
    expect replies[1 - winner] == "ERR entry 5 conflict 1"

    var app = AppCopy {}
    apply_steps(edit app, receive("app"))
    order = app.texts.keys().map(id => "{id}").join("")
    expect app.position == 5 and order.contains("{winner + 1}5") and order.contains("36")
  })
}

// ## When an entry was last updated

test "an entry's time is the server's clock in UTC, rounded down to the second" {
  with_app(() => {
    late = time.Timestamp.parse("2027-01-07T09:05:00.900Z").moment()
    scenarios.move_clock(late - Moment.from_ms(checkpoint().at))
    expect put(word(1, "wai")) == "OK 1"
    expect updated(1) == "OK 2027-01-07T09:05:00Z"
  })
}

test "an entry is updated when it's added or respelled, and keeps that time through a restart" {
  with_app(() => {
    expect updated(1) == "ERR missing"
    added = next_minute()
    expect put(word(1, "keke")) == "OK 1"
    _ = next_minute()
    sign_in("site", "public", "site")
    expect updated(1) == added and updated(1, "site") == added

    respelled = next_minute()
    expect put(word(1, "kēkē", revision: 1)) == "OK 2"
    expect updated(1) == respelled

    _ = next_minute()
    match each(0..3) {
      0 => kill()
      1 => power_loss()
      else => send_sigterm()
    }

    restart()
    reconnect_app()
    expect updated(1) == respelled
  })
}

test "a change to an entry's senses updates it, but not one to its links, or saving it as it was" {
  with_app(() => {
    added = next_minute()
    expect put(word(1, "hapū")) == "OK 1" and put(word(2, "whānau")) == "OK 1"
    _ = next_minute()
    expect put(word(2, "whānau", revision: 1, links: [1])) == "OK 2"
      and put(word(1, "hapū", revision: 1)) == "OK 2"
    expect updated(1) == added and updated(2) == added

    extended = next_minute()
    expect put(word(2, "whānau", revision: 2, senses: ["family"], links: [1])) == "OK 3"
    expect updated(2) == extended and updated(1) == added
    shortened = next_minute()
    expect put(word(2, "whānau", revision: 3, links: [1])) == "OK 4"
    expect updated(2) == shortened
  })
}

test "an edit that's refused, or a batch that isn't saved, changes no time" {
  with_app(() => {
    added = next_minute()
    expect put(word(1, "wai")) == "OK 1"
    _ = next_minute()
    expect put(word(1, "wai", senses: ["water"])) == "ERR conflict 1" and updated(1) == added
    expect put(word(1, "wai", revision: 1, senses: ["water"], links: [9])) == "ERR bad_link 9"
      and updated(1) == added

    held = put_line(word(1, "wai", revision: 1, senses: ["water"]))
    begin([held])
    expect send("editor", "PREVIEW school").contains(`"changed":[1]`) and updated(1) == added
    expect send("editor", "ABORT") == "OK" and updated(1) == added
    begin([held, "WITHDRAW 9 school"])
    expect send("editor", "COMMIT") == "ERR entry 9 missing" and updated(1) == added
  })
}

test "a batch's changes all have the time of its COMMIT" {
  with_app(() => {
    added = next_minute()
    expect put(word(1, "wai")) == "OK 1" and put(word(2, "awa")) == "OK 1"
    _ = next_minute()
    held = [
      word(1, "wai", revision: 1, senses: ["water"]),
      word(2, "awa", revision: 1, links: [3]),
      word(3, "moana"),
    ]
    begin(held.map(put_line))
    expect updated(1) == added and updated(3) == "ERR missing"

    committed = next_minute()
    expect send("editor", "COMMIT") == "OK 3"
    expect updated(1) == committed and updated(3) == committed and updated(2) == added
  })
}

test "a withdrawn entry is missing, and is newly added when it's approved again" {
  with_app(() => {
    added = next_minute()
    put_linked_pair()
    _ = next_minute()
    expect send("editor", "WITHDRAW 1 school public archive") == "OK 2"
    expect updated(1) == "ERR missing"

    approved = next_minute()
    expect put(word(1, "tapu", revision: 2)) == "OK 3"
    expect updated(1) == approved and updated(2) == added
  })
}

test "UPDATED moves no position, and a feed goes on even after a bad id" {
  with_app(() => {
    added = next_minute()
    expect put(word(1, "wai")) == "OK 1"
    expect follow_and_strip_marks("FOLLOW 0 -") == "OK 0\n{entry_step(1, 1, "wai")}\nPAUSE 1 1"
    for id in ["0", "wai", "9007199254740992", "-1", "1.0", "9".repeat(30)] {
      reply = send("app", "UPDATED {id}")
      expect reply.starts_with("ERR invalid ") and reply.lines().size == 1
    }

    expect updated(9007199254740991) == "ERR missing" and updated(1) == added
    expect send("editor", "STATUS").contains(`"app":"kura","confirmed":0,`)
    expect put(word(2, "awa")) == "OK 1"
    pushed = receive("app")
    expect pushed.replace(",\"mark\":\"{marks_in(pushed)[0]}\"", "")
      == "{entry_step(2, 2, "awa")}\nPAUSE 2 2"
  })
}

test "UPDATED is a request only from an app, and with one id" {
  with_app(() => {
    expect put(word(1, "wai", [:school])) == "OK 1"
    (connection, line) = each(("editor", "UPDATED 1"), ("app", "UPDATED"), ("app", "UPDATED 1 1"))
    reply = write_bytes(connection, "{line}\n", 1s)
    expect reply.bytes() == "ERR unknown\n" and reply.is_closed()
  })
}

test "an app gets the same times whatever is hidden from it" {
  with_app(() => {
    entry = word(1, "wai", [:school, :archive])
    added = next_minute()
    expect put(entry) == "OK 1"
    hidden = next_minute()
    senses: entries.Senses = [Sense { text: "ritual", audiences: [:archive] }]
    expect put(Entry { ..entry, revision: 1, senses }) == "OK 2"
    expect put(word(2, "tapu", [:archive])) == "OK 1"
    expect updated(1) == added and updated(2) == "ERR missing" and updated(3) == "ERR missing"
    sign_in("vault", "archive", "vault")
    expect updated(1, "vault") == hidden and updated(2, "vault") == hidden

    approved = next_minute()
    expect send("editor", "WITHDRAW 1 archive") == "OK 3"
    expect put(Entry { ..entry, revision: 3, senses }) == "OK 4"
    expect put(word(2, "tapu", revision: 1)) == "OK 2"
    expect updated(1) == added and updated(2) == approved
    expect updated(1, "vault") == approved and updated(2, "vault") == hidden
  })
}

test "after the clock is set back, an entry doesn't get the time of a hidden edit" {
  with_app(() => {
    start_of_minute = next_minute()
    scenarios.move_clock(30s)
    expect put(word(1, "tapu", [:archive])) == "OK 1"
    scenarios.move_clock(-30s)
    expect put(word(2, "wai", [:school])) == "OK 1"
    expect updated(2) == start_of_minute
  })
}

test "times are given while the disk is full, and a sense that's withdrawn then is dated" {
  with_app(() => {
    added = next_minute()
    expect put(word(1, "wai", senses: ["ritual"])) == "OK 1"
    fill_disk()
    _ = next_minute()
    expect put(word(1, "wai", revision: 1, senses: ["ritual", "water"])) == "ERR down"
      and updated(1) == added
    begin([put_line(word(1, "wai", revision: 1, senses: ["water"]))])
    expect send("editor", "COMMIT") == "ERR down" and updated(1) == added

    withdrawn = next_minute()
    expect put(word(1, "wai", revision: 1)) == "OK 2" and updated(1) == withdrawn
    power_loss()
    restart()
    reconnect_app()
    expect updated(1) == withdrawn

    set_disk_fault(each(:full, :error))
    expect send("editor", "WITHDRAW 1 school") == "ERR down" and updated(1) == withdrawn
  })
}

test "whatever fails, an entry has a new time just if its change was saved" {
  set_time_limit(120s)
  with_app(() => {
    added = next_minute()
    expect put(word(1, "keke")) == "OK 1"
    change = put_line(word(1, "kēkē", revision: 1))
    is_batch = each(true, false)
    if is_batch { begin([change, put_line(word(2, "ringa"))]) }
    _ = next_minute()
    (reply, seen) = simulate(() => {
      (send("editor", if is_batch { "COMMIT" } else { change }), updated(1))
    })

    power_loss()
    restart()
    reconnect_app()
    is_saved = send("editor", "GET 1").contains("kēkē")
    kept = updated(1)
    expect is_saved or reply != "OK 2"
    expect kept.starts_with("OK 2") and if is_saved { kept > added } else { kept == added }
    expect updated(2) == if is_batch and is_saved { kept } else { "ERR missing" }
    if seen.starts_with("OK ") and seen != added { expect seen == kept }
  })
}

test "apps that ask while editors work get the old time or the new, and a batch's all at once" {
  with_app(() => {
    added = next_minute()
    put_many(3)
    begin([1, 2].map(id => put_line(word(id, "wai", revision: 1))))
    sign_in_editor("expert")
    sign_in("site", "public", "site")
    changed = next_minute()
    (_, _, pair, third) = simulate(
      only: [],
      () => tasks.all(
        () => send("editor", "COMMIT"),
        () => send("expert", "WITHDRAW 3 public"),
        () => send("app", "UPDATED 1\nUPDATED 2"),
        () => updated(3, "site"),
      ),
    )

    expect ["{added}\n{added}", "{added}\n{changed}", "{changed}\n{changed}"].has(pair)
    expect third == added or third == "ERR missing"
    expect [1, 2, 3].map(id => updated(id)) == [changed, changed, added]
    expect updated(3, "site") == "ERR missing"
  })
}

// ## Data from before there were times

// That build saved 1 "wai" and 2 "awa" for every audience, and sent a school this mark for step 2.
// The zeros at the end of its log are left out.
const undated_files = embed "../test/before_times/"
const undated_log_size = 69_632  // With those zeros.
const undated_mark = "2x1baa5252d1f9f48400e7700bbf56391d"

fn undated_backup() -> Backup {
  Map.of(undated_files, file => ("data/{file.0}", copy file.1))
}

fn resume_undated() {
  reconnect_app()
  expect send("app", "FOLLOW 2 {undated_mark}") == "OK 2\nPAUSE 2 2"
  expect updated(1) == "OK unknown" and updated(2) == "OK unknown"
}

test "old data keeps its marks, and an entry's time is unknown until it's next updated" {
  with_app(() => {
    restore(undated_backup())
    resume_undated()
    extended = next_minute()
    expect put(word(1, "wai", revision: 1, senses: ["water"])) == "OK 2"
    expect put(word(2, "awa", revision: 1, links: [1])) == "OK 2"
    expect receive("app").ends_with("PAUSE 4 4")
    expect updated(1) == extended and updated(2) == "OK unknown"

    power_loss()
    restart()
    reconnect_app()
    expect updated(1) == extended and updated(2) == "OK unknown" and updated(3) == "ERR missing"
    expect marks_from("FOLLOW 2 {undated_mark}").size == 2
  })
}

test "an old entry's time stays unknown to an audience that can't see its update" {
  with_app(() => {
    restore(undated_backup())
    extended = next_minute()
    senses: entries.Senses = [Sense { text: "ritual", audiences: [:archive] }]
    expect put(Entry { ..word(1, "wai"), revision: 1, senses }) == "OK 2"
    resume_undated()
    sign_in("vault", "archive", "vault")
    expect updated(1, "vault") == extended
  })
}

test "data from before there were marks has unknown times too" {
  with_app(() => {
    restore(old_backup())
    reconnect_app()
    expect updated(1) == "OK unknown"
  })
}

test "data from before there were times opens on a full disk, if its log has room" {
  with_app(() => {
    var files = undated_backup()
    files["data/state.1"].grow_to(undated_log_size, 0)
    put_back(files)
    main_host().edit_disk(disk => { disk.free_bytes = 0 })
    start([])
    resume_undated()
  })
}

// The store has to record that its rows have a new field.
test "data from before there were times isn't served until it can be written to" {
  with_app(() => {
    put_back(undated_backup())
    set_disk_fault(:full)
    since = checkpoint()
    start([])
    expect since.exit_codes() == [1]

    set_disk_fault(:ok)
    start([])
    resume_undated()
  })
}

test "whatever fails as data from before times is first opened, it keeps its entries and marks" {
  set_time_limit(120s)
  with_app(() => {
    put_back(undated_backup())
    simulate(() => start([]))
    power_loss()
    restart()
    resume_undated()
  })
}

// ## Data from before there were stamps

// That build saved 1 "tapu", 2 "noa" and 3 "wai" for every audience, with links from 2 and 3 to 1,
// and one from 3 to 2 that it then removed. It sent a school this mark for step 7, the last.
// The zeros at the end of its log are left out.
const unstamped_files = embed "../test/before_stamps/"
const unstamped_mark = "7xbe1066723107aded292411e154b81c73"

fn unstamped_backup() -> Backup {
  Map.of(unstamped_files, file => ("data/{file.0}", copy file.1))
}

test "old data keeps its marks, and its links are removed and repaired like any others" {
  with_app(() => {
    restore(unstamped_backup())
    var device = Device {}
    _ = device.read()
    expect device.stored.links.values() == [(2, 1), (3, 1)] and device.mark == unstamped_mark

    expect send("editor", "WITHDRAW 1 school") == "OK 2"
    expect put(word(3, "wai", revision: 2, links: [1, 2])) == "OK 3"
    var readers = [device, Device {}]
    for edit reader in readers {
      expect not reader.read()
      expect reader.stored.texts.keys().sorted() == [2, 3]
        and reader.stored.links.values() == [(3, 2)]
    }
  })
}

test "data from before there were stamps opens on a full disk" {
  with_app(() => {
    put_back(unstamped_backup())
    set_disk_fault(:full)
    start([])
    reconnect_app()
    expect send("app", "FOLLOW 7 {unstamped_mark}") == "OK 7\nPAUSE 7 7"
  })
}

// ## Signing in

test "a token works only for its own role, and nothing runs without one" {
  with_server(() => {
    for first_line in [
      "GET 1",
      "HELLO editor",
      "HELLO editor secret-token-of-nobody",
      "HELLO editor secret-token-of-vault",
      "HELLO archive secret-token-of-kura",
      "HELLO school secret-token-of-site",
      "HELLO public secret-token-of-hine",
      "HELLO everyone secret-token-of-site",
    ] {
      reply = write_bytes(first_line, "{first_line}\n{put_line(word(1, "wai"))}\n", 1s)
      expect reply.bytes() == "ERR denied\n" and reply.is_closed()
    }

    expect send("editor", "GET 1") == "ERR missing"
  })
}

test "each role takes its own token, and no other role's" {
  with_server(() => {
    roles = ["editor", "school", "public", "archive"]
    for i, name in ["hine", "kura", "site", "vault"] {
      for j, role in roles {
        expect send("{name} as {role}", "HELLO {role} secret-token-of-{name}")
          == if i == j { "OK" } else { "ERR denied" }
      }
    }
  })
}

test "an app can't use an editor's commands" {
  with_server(() => {
    expect put(word(1, "wai")) == "OK 1"
    for command in [
      "GET 1",
      "LIST",
      "STATUS",
      "BEGIN",
      "PREVIEW archive",
      "COMMIT",
      "ABORT",
      "WITHDRAW 1 school",
      put_line(word(2, "ahi")),
    ] {
      sign_in(command, "archive", "vault")
      expect send(command, command) == "ERR unknown"
    }
  })
}

test "the server doesn't start if two roles share a token" {
  with_server(() => {
    (role, name) = each(("EDITOR", "hine"), ("SCHOOL", "kura"), ("PUBLIC", "site"))
    owner = each("hine", "kura", "site", "vault")
    if owner == name { return }

    send_sigterm()
    since = checkpoint()
    start(["{role}_TOKENS={name}:secret-token-of-{owner}"])
    expect since.exit_codes() == [2]
  })
}

test "a client that never signs in is dropped" {
  with_server(() => { expect write_bytes("stranger", "", 11s).is_closed() })
}

// ## Connections

test "a line that isn't a command closes the connection, and the lines after it aren't run" {
  with_server(() => {
    reply = write_bytes("editor", "DANCE\n{put_line(word(1, "haka"))}\n", 1s)
    expect reply.bytes() == "ERR unknown\n" and reply.is_closed()
    sign_in_editor("other")
    expect send("other", "GET 1") == "ERR missing"
  })
}

test "an app keeps just its four newest connections, whatever they're doing" (extra: u8) {
  with_server(() => {
    // This is more than can be sent to a connection that isn't read.
    put_many(1, List.filled(40, Sense { text: "a".repeat(4000), audiences: everyone }))
    sign_in("other", "school", "akonga")

    var open = List<Text>(), replaced = List<Text>()
    for i in 0..5 + Int(extra) % 6 {
      name = "app-{i}"
      sign_in(name, "school", "kura")
      open.push(name)
      if open.size > 4 { replaced.push(open.remove(0)) }
      match Sim.below(5) {
        0 => _ = send(name, "FOLLOW 1")
        1 => _ = write_bytes_until(name, "FOLLOW 0\n", 1s, _ => true)
        2 => _ = write_bytes(name, "CONF", 10ms)
        3 => close(open.pop() else panic("it was just added"))
        else => {}
      }
    }

    for name in replaced { expect write_bytes(name, "", 1s).is_closed() }
    for name in open + ["other", "editor"] { expect not write_bytes(name, "", 1s).is_closed() }
  })
}

test "an app's connections that arrive at once leave it four" {
  with_server(() => {
    _ = simulate(only: [], () => {
      tasks.map_index(6, i => send("app-{i}", "HELLO school secret-token-of-kura\nFOLLOW"))
    })

    expect put(word(1, "wai")) == "OK 1"
    expect List.filled_by(6, i => receive("app-{i}")).count(feed => feed.contains("wai")) == 4
  })
}

test "a shutdown doesn't wait for an idle client" {
  with_server(() => {
    sign_in("app", "school", "kura")
    expect send("app", "FOLLOW") == "OK 0\nPAUSE 0 0"
    since = checkpoint()
    send_sigterm()
    expect since.exit_codes() == [0]
    expect checkpoint().at - since.at < 1000
  })
}
