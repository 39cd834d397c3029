// An editor saves entries one at a time, and reads what's saved.
import json
import sim
import tasks
import server/scenarios { close, power_loss, set_disk_fault, start, write_bytes }
import /src/entries { Entry, Link, Sense }
import /src/main { with_app, with_server }
import /src/samples { word }
import ./helpers/as_editor { get_without_stamp, put, put_line, put_linked_pair, sign_in_editor }
import ./helpers/connection { receive, send, sign_in }

with scenarios

// ## PUT and GET

test "an entry reads back as it was written, even after a power failure" {
  with_server(() => {
    senses: entries.Senses = [Sense { text: "family", audiences: [:school] }]
    entry = Entry { ..word(1, "whānau"), senses }
    expect send("editor", "GET 1") == "ERR missing"
    expect put(entry) == "OK 1"

    power_loss()
    start([])
    close("editor")
    sign_in_editor("editor")
    expect get_without_stamp(1) == "OK {json.encode(Entry { ..entry, revision: 1 })}"
  })
}

test "when two editors change an entry at once, one is told of the conflict" {
  with_server(() => {
    expect put(word(1, "keke")) == "OK 1"
    for i in 0..2 { sign_in_editor("editor-{i}") }
    replies = simulate(only: [], () => {
      tasks.map_index(2, i => put(word(1, "kēkē", revision: 1), "editor-{i}"))
    })

    expect replies.sorted() == ["ERR conflict 2", "OK 2"]
  })
}

test "a malformed entry is refused in one line, and the connection stays open" {
  with_server(() => {
    good = put_line(word(1, "wai"))
    for bad in [
      good.replace(`"audiences":["school","public","archive"],`, ""),
      good.replace("school", "schools"),
      good.replace(`"school"`, `"school","school"`),
      good.replace(`"senses"`, `"hidden\nOK":true,"senses"`),
      good.replace(`"senses"`, `"audiences":[],"senses"`),
      good.replace(`"senses"`, `"stamp":"1x0x00","senses"`),
      good.replace(`"senses"`, `"stamp":1,"senses"`),
      good.replace("wai", " "),
      good.replace("wai", "a".repeat(501)),
      good.replace("wai", `\ud800`),
      good.replace(`"id":1`, `"id":0`),
      good.replace(`"id":1`, `"id":9007199254740992`),
    ] {
      reply = send("editor", bad)
      expect reply.starts_with("ERR invalid ") and reply.lines().size == 1
    }

    // A macron in a legacy encoding isn't turned into some other character.
    (before, after) = good.cut_text("wai")
    latin4 = concat(["{before}w", [0xe0], "{after else panic("it has wai")}\n"])
    expect write_bytes("editor", latin4, 1s).bytes().starts_with("ERR invalid ")
    expect send("editor", "GET 1") == "ERR missing"
  })
}

test "an entry with a bad link isn't saved" {
  with_server(() => {
    expect put(Entry { ..word(1, "wai"), links: [Link { to: 2, audiences: [] }] })
      == "ERR bad_link 2"
    expect send("editor", "GET 1") == "ERR missing"
  })
}

test "a PUT that leaves out its links removes them, and one whose links are null is refused" {
  with_app(() => {
    expect put(word(1, "hapū")) == "OK 1" and put(word(2, "whānau", links: [1])) == "OK 1"
    expect send("app", "FOLLOW 3") == "OK 3\nPAUSE 3 3"

    line = put_line(word(2, "whānau", revision: 1))
    expect line.contains(`,"links":[]`)
    expect send("editor", line.replace(`"links":[]`, `"links":null`)).starts_with("ERR invalid ")
    expect send("editor", line.replace(`,"links":[]`, "")) == "OK 2"
    expect receive("app") == `STEP 4 {"type":"unlink","link":3}` + "\nPAUSE 4 4"
  })
}

test "an edit that can't be saved isn't acknowledged or shown" {
  with_server(() => {
    set_disk_fault(:full)
    expect put(word(1, "wai")) == "ERR down"
    expect send("editor", "GET 1") == "ERR missing"

    set_disk_fault(:ok)
    expect put(word(1, "wai")) == "OK 1"
  })
}

// ## LIST and STATUS

test "an editor can list the entries, even those that no audience sees" {
  with_server(() => {
    put_linked_pair()
    expect send("editor", "WITHDRAW 1 school public archive") == "OK 2"
    second = `{"id":2,"headword":"noa","audiences":["school","public","archive"]}`
    expect send("editor", "LIST") == `OK [{"id":1,"headword":"tapu","audiences":[]},` + "{second}]"
    expect send("editor", "LIST 1") == "OK [{second}]"
    expect send("editor", "LIST 2") == "OK []"
  })
}

test "an editor can see which apps have yet to confirm a withdrawal" {
  with_server(() => {
    put_linked_pair()
    expect send("editor", "WITHDRAW 1 school") == "OK 2"
    sign_in("app", "school", "kura")
    _ = send("app", "FOLLOW")
    expect send("app", "CONFIRM 5") == "OK 5"
    expect send("editor", "STATUS")
      == [
        `OK [{"audience":"school","app":"akonga","confirmed":0,"latest":5}`,
        `{"audience":"school","app":"kura","confirmed":5,"latest":5}`,
        `{"audience":"public","app":"site","confirmed":0,"latest":3}`,
        `{"audience":"archive","app":"vault","confirmed":0,"latest":3}]`,
      ].join(",")
  })
}
