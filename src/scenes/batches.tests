// A batch is previewed, and then saved whole or not at all.
import json
import sim
import tasks
import server/scenarios { close, power_loss }
import /src/entries { EntryId }
import /src/main { with_app, with_follower, with_server }
import /src/model { AppCopy }
import /src/samples { everyone, word }
import ./helpers/as_app { apply_steps, entry_step, link_step, marks_from, reconnect_app }
import ./helpers/as_editor {
  begin, get_without_stamp, no_difference, put, put_line, put_linked_pair, sign_in_editor,
}
import ./helpers/connection { receive, send }
import ./helpers/machine { restart }

with scenarios

test "a batch's entries may link to each other, and nobody sees them until it's saved" {
  with_follower(() => {
    status = send("editor", "STATUS")
    begin([
      put_line(word(2, "whānau", [:school], links: [1])),
      put_line(word(1, "hapū", [:school], links: [2])),
    ])
    expect send("editor", "PREVIEW schools").starts_with("ERR invalid ")
    expect send("editor", "PREVIEW school")
      == `OK {"added":[1,2],"changed":[],"removed":[],"linked":[[1,2],[2,1]],"unlinked":[]}`
    expect send("editor", "PREVIEW public") == no_difference
    expect send("editor", "GET 1\nLIST\nSTATUS") == "ERR missing\nOK []\n{status}"
    expect send("editor", "GET 0").starts_with("ERR invalid ")
    expect receive("app") == ""

    expect send("editor", "COMMIT") == "OK 2"
    expect receive("app")
      == [
        entry_step(1, 1, "hapū"),
        entry_step(2, 2, "whānau"),
        link_step(3, 1, 2),
        link_step(4, 2, 1),
        "PAUSE 4 4",
      ].join("\n")
    expect get_without_stamp(1)
      == "OK {json.encode(word(1, "hapū", [:school], revision: 1, links: [2]))}"
    expect get_without_stamp(2)
      == "OK {json.encode(word(2, "whānau", [:school], revision: 1, links: [1]))}"
  })
}

test "a batch's steps unlink, remove, give entries and then link" {
  with_follower(() => {
    expect put(word(1, "keke", [:school])) == "OK 1"
    expect put(word(2, "ringa", [:school], links: [1])) == "OK 1"
    expect receive("app").ends_with("PAUSE 3 3")
    begin([
      put_line(word(3, "kēkē", [:school])),
      put_line(word(2, "ringa", [:school], revision: 1, senses: ["arm"], links: [3])),
      "WITHDRAW 1 school",
    ])
    expect send("editor", "PREVIEW school")
      == `OK {"added":[3],"changed":[2],"removed":[1],"linked":[[2,3]],"unlinked":[[2,1]]}`
    expect send("editor", "COMMIT") == "OK 3"
    expect receive("app")
      == [
        Text(`STEP 4 {"type":"unlink","link":3}`),
        `STEP 5 {"type":"remove","id":1}`,
        `STEP 6 {"type":"entry","id":2,"headword":"ringa","senses":["arm"]}`,
        entry_step(7, 3, "kēkē"),
        link_step(8, 2, 3),
        "PAUSE 8 8",
      ].join("\n")
  })
}

test "a batch's steps don't depend on the order of its edits, or on hidden ones" {
  with_follower(() => {
    expect put(word(1, "tapu", [:school])) == "OK 1"
    _ = receive("app")
    var edits: List<Text> = [put_line(word(2, "noa", [:school], links: [1])), "WITHDRAW 1 school"]
    if each(true, false) { edits.push(put_line(word(3, "huna", [:archive]))) }
    if each(true, false) { edits.reverse() }
    begin(edits)
    expect send("editor", "COMMIT") == "OK {edits.size}"
    expect receive("app")
      == `STEP 2 {"type":"remove","id":1}` + "\n{entry_step(3, 2, "noa")}\nPAUSE 3 3"

    begin([put_line(word(1, "tapu", [:school], revision: 2))])
    expect send("editor", "PREVIEW school")
      == `OK {"added":[1],"changed":[],"removed":[],"linked":[[2,1]],"unlinked":[]}`
  })
}

test "a batch doesn't hold up a withdrawal, and is refused whole for its first failure" {
  with_follower(() => {
    expect put(word(1, "karakia", [:school])) == "OK 1"
    _ = receive("app")
    begin([
      put_line(word(2, "wai", [:school], links: [9])),
      put_line(word(1, "karakia", [:school], revision: 1, senses: ["chant"])),
    ])
    sign_in_editor("expert")
    expect send("expert", "WITHDRAW 1 school") == "OK 2"
    expect receive("app") == `STEP 2 {"type":"remove","id":1}` + "\nPAUSE 2 2"
    for request in ["PREVIEW school", "COMMIT"] {
      expect send("editor", request) == "ERR entry 1 conflict 2"
    }

    expect send("editor", "GET 2\nCOMMIT") == "ERR missing\nERR batch"
    begin([put_line(word(2, "wai", [:school], links: [9]))])
    expect send("editor", "COMMIT") == "ERR entry 2 bad_link 9"
    begin(["WITHDRAW 9 school"])
    expect send("editor", "COMMIT") == "ERR entry 9 missing"
    expect receive("app") == ""
  })
}

test "an edit that's malformed or repeats an id spoils its batch" {
  with_server(() => {
    no_headword = put_line(word(2, "ahi", [:school])).replace("ahi", "")
    bad = each(no_headword, "WITHDRAW 1 school", "WITHDRAW 2", "PUT")
    (first, last) = (put_line(word(1, "wai", [:school])), put_line(word(3, "awa", [:school])))
    replies = send("editor", "BEGIN\n{first}\n{bad}\n{last}\nCOMMIT\nLIST")
    expect replies.lines() is ["OK", "HELD 1", refusal, "ERR spoiled", "ERR spoiled", "OK []"]
      and refusal.starts_with("ERR invalid ")
  })
}

test "a spoiled batch stays open until it's ended, and doesn't spoil the next" {
  with_server(() => {
    begin([])
    expect send("editor", "WITHDRAW 1 everyone").starts_with("ERR invalid ")
    expect send("editor", "BEGIN\nLIST") == "ERR batch\nOK []"
    for request in ["WITHDRAW 1 everyone", "PREVIEW school", "PREVIEW everyone"] {
      expect send("editor", request) == "ERR spoiled"
    }

    (request, reply) = each(("ABORT", "OK"), ("COMMIT", "ERR spoiled"))
    expect send("editor", request) == reply
    begin([put_line(word(1, "wai", [:school]))])
    expect send("editor", "COMMIT") == "OK 1"
  })
}

test "a batch is discarded by ABORT, a lost connection or a restart" {
  with_follower(() => {
    begin([put_line(word(1, "wai", [:school]))])
    expect send("editor", "BEGIN\n{put_line(word(2, "awa", [:school]))}") == "ERR batch\nHELD 2"
    match each(0..3) {
      0 => expect send("editor", "ABORT") == "OK"
      1 => {
        close("editor")
        sign_in_editor("editor")
      }
      else => restart()
    }

    for request in ["PREVIEW school", "PREVIEW everyone", "COMMIT", "ABORT"] {
      expect send("editor", request) == "ERR batch"
    }

    expect send("editor", "BEGIN\nPREVIEW school\nCOMMIT\nLIST")
      == "OK\n{no_difference}\nOK 0\nOK []"
    reconnect_app()
    expect send("app", "FOLLOW") == "OK 0\nPAUSE 0 0"
  })
}

test "whatever fails, a batch is saved whole or not at all, and isn't sent unless it's saved" {
  set_time_limit(120s)
  with_app(() => {
    put_linked_pair()
    mark = marks_from("FOLLOW 0 -")[2]
    begin([put_line(word(3, "wai")), "WITHDRAW 1 school public archive"])
    (reply, pushed) = simulate(() => (send("editor", "COMMIT"), receive("app")))

    power_loss()
    restart()
    reconnect_app()
    is_saved = send("editor", "GET 3") != "ERR missing"
    expect is_saved or (reply != "OK 2" and pushed == "")
    expect send("editor", "GET 1").contains(`"revision":2`) == is_saved
    expect send("editor", "STATUS").count(if is_saved { `"latest":6` } else { `"latest":3` }) == 4
    expect marks_from("FOLLOW 3 {mark}").size == if is_saved { 3 } else { 0 }
    expect send("app", "FOLLOW 0").contains("tapu") != is_saved
  })
}

test "when editors commit at once, one of two that clash is refused whole, and no steps are mixed" {
  with_follower(() => {
    batches: List<List<EntryId>> = [[1, 5], [2, 5], [3, 6]]
    for i, ids in batches {
      sign_in_editor("editor-{i}")
      begin(ids.map(id => put_line(word(id, "kupu", [:school]))), "editor-{i}")
    }

    (replies, lone) = simulate(
      only: [],
      () => tasks.all(
        () => tasks.map_index(3, i => send("editor-{i}", "COMMIT")),
        () => put(word(4, "wai", [:school])),
      ),
    )
    winner = if replies[0] == "OK 2" { 0 } else { 1 }
    expect replies[winner] == "OK 2" and replies[2] == "OK 2" and lone == "OK 1"
    expect replies[1 - winner] == "ERR entry 5 conflict 1"

    var app = AppCopy {}
    apply_steps(edit app, receive("app"))
    order = app.texts.keys().map(id => "{id}").join("")
    expect app.position == 5 and order.contains("{winner + 1}5") and order.contains("36")
  })
}
