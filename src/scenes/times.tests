// UPDATED says when an entry was last updated, as far as the app's audience can tell.
import sim
import tasks
import time
import server/scenarios { checkpoint, kill, power_loss, send_sigterm, set_disk_fault, write_bytes }
import /src/entries { Entry, Sense }
import /src/main { with_app }
import /src/samples { word }
import ./helpers/as_app { entry_step, follow_and_strip_marks, marks_in, reconnect_app, updated }
import ./helpers/as_editor { begin, put, put_line, put_linked_pair, put_many, sign_in_editor }
import ./helpers/connection { receive, send, sign_in }
import ./helpers/machine { fill_disk, next_minute, restart }

with scenarios

test "an entry's time is the server's clock in UTC, rounded down to the second" {
  with_app(() => {
    late = time.Timestamp.parse("2027-01-07T09:05:00.900Z").moment()
    scenarios.move_clock(late - Moment.from_ms(checkpoint().at))
    expect put(word(1, "wai")) == "OK 1"
    expect updated(1) == "OK 2027-01-07T09:05:00Z"
  })
}

test "an entry is updated when it's added or respelled, and keeps that time through a restart" {
  with_app(() => {
    expect updated(1) == "ERR missing"
    added = next_minute()
    expect put(word(1, "keke")) == "OK 1"
    _ = next_minute()
    sign_in("site", "public", "site")
    expect updated(1) == added and updated(1, "site") == added

    respelled = next_minute()
    expect put(word(1, "kēkē", revision: 1)) == "OK 2"
    expect updated(1) == respelled

    _ = next_minute()
    match each(0..3) {
      0 => kill()
      1 => power_loss()
      else => send_sigterm()
    }

    restart()
    reconnect_app()
    expect updated(1) == respelled
  })
}

test "a change to an entry's senses updates it, but not one to its links, or saving it as it was" {
  with_app(() => {
    added = next_minute()
    expect put(word(1, "hapū")) == "OK 1" and put(word(2, "whānau")) == "OK 1"
    _ = next_minute()
    expect put(word(2, "whānau", revision: 1, links: [1])) == "OK 2"
      and put(word(1, "hapū", revision: 1)) == "OK 2"
    expect updated(1) == added and updated(2) == added

    extended = next_minute()
    expect put(word(2, "whānau", revision: 2, senses: ["family"], links: [1])) == "OK 3"
    expect updated(2) == extended and updated(1) == added
    shortened = next_minute()
    expect put(word(2, "whānau", revision: 3, links: [1])) == "OK 4"
    expect updated(2) == shortened
  })
}

test "an edit that's refused, or a batch that isn't saved, changes no time" {
  with_app(() => {
    added = next_minute()
    expect put(word(1, "wai")) == "OK 1"
    _ = next_minute()
    expect put(word(1, "wai", senses: ["water"])) == "ERR conflict 1" and updated(1) == added
    expect put(word(1, "wai", revision: 1, senses: ["water"], links: [9])) == "ERR bad_link 9"
      and updated(1) == added

    held = put_line(word(1, "wai", revision: 1, senses: ["water"]))
    begin([held])
    expect send("editor", "PREVIEW school").contains(`"changed":[1]`) and updated(1) == added
    expect send("editor", "ABORT") == "OK" and updated(1) == added
    begin([held, "WITHDRAW 9 school"])
    expect send("editor", "COMMIT") == "ERR entry 9 missing" and updated(1) == added
  })
}

test "a batch's changes all have the time of its COMMIT" {
  with_app(() => {
    added = next_minute()
    expect put(word(1, "wai")) == "OK 1" and put(word(2, "awa")) == "OK 1"
    _ = next_minute()
    held = [
      word(1, "wai", revision: 1, senses: ["water"]),
      word(2, "awa", revision: 1, links: [3]),
      word(3, "moana"),
    ]
    begin(held.map(put_line))
    expect updated(1) == added and updated(3) == "ERR missing"

    committed = next_minute()
    expect send("editor", "COMMIT") == "OK 3"
    expect updated(1) == committed and updated(3) == committed and updated(2) == added
  })
}

test "a withdrawn entry is missing, and is newly added when it's approved again" {
  with_app(() => {
    added = next_minute()
    put_linked_pair()
    _ = next_minute()
    expect send("editor", "WITHDRAW 1 school public archive") == "OK 2"
    expect updated(1) == "ERR missing"

    approved = next_minute()
    expect put(word(1, "tapu", revision: 2)) == "OK 3"
    expect updated(1) == approved and updated(2) == added
  })
}

test "UPDATED moves no position, and a feed goes on even after a bad id" {
  with_app(() => {
    added = next_minute()
    expect put(word(1, "wai")) == "OK 1"
    expect follow_and_strip_marks("FOLLOW 0 -") == "OK 0\n{entry_step(1, 1, "wai")}\nPAUSE 1 1"
    for id in ["0", "wai", "9007199254740992", "-1", "1.0", "9".repeat(30)] {
      reply = send("app", "UPDATED {id}")
      expect reply.starts_with("ERR invalid ") and reply.lines().size == 1
    }

    expect updated(9007199254740991) == "ERR missing" and updated(1) == added
    expect send("editor", "STATUS").contains(`"app":"kura","confirmed":0,`)
    expect put(word(2, "awa")) == "OK 1"
    pushed = receive("app")
    expect pushed.replace(",\"mark\":\"{marks_in(pushed)[0]}\"", "")
      == "{entry_step(2, 2, "awa")}\nPAUSE 2 2"
  })
}

test "UPDATED is a request only from an app, and with one id" {
  with_app(() => {
    expect put(word(1, "wai", [:school])) == "OK 1"
    (connection, line) = each(("editor", "UPDATED 1"), ("app", "UPDATED"), ("app", "UPDATED 1 1"))
    reply = write_bytes(connection, "{line}\n", 1s)
    expect reply.bytes() == "ERR unknown\n" and reply.is_closed()
  })
}

test "an app gets the same times whatever is hidden from it" {
  with_app(() => {
    entry = word(1, "wai", [:school, :archive])
    added = next_minute()
    expect put(entry) == "OK 1"
    hidden = next_minute()
    senses: entries.Senses = [Sense { text: "ritual", audiences: [:archive] }]
    expect put(Entry { ..entry, revision: 1, senses }) == "OK 2"
    expect put(word(2, "tapu", [:archive])) == "OK 1"
    expect updated(1) == added and updated(2) == "ERR missing" and updated(3) == "ERR missing"
    sign_in("vault", "archive", "vault")
    expect updated(1, "vault") == hidden and updated(2, "vault") == hidden

    approved = next_minute()
    expect send("editor", "WITHDRAW 1 archive") == "OK 3"
    expect put(Entry { ..entry, revision: 3, senses }) == "OK 4"
    expect put(word(2, "tapu", revision: 1)) == "OK 2"
    expect updated(1) == added and updated(2) == approved
    expect updated(1, "vault") == approved and updated(2, "vault") == hidden
  })
}

test "after the clock is set back, an entry doesn't get the time of a hidden edit" {
  with_app(() => {
    start_of_minute = next_minute()
    scenarios.move_clock(30s)
    expect put(word(1, "tapu", [:archive])) == "OK 1"
    scenarios.move_clock(-30s)
    expect put(word(2, "wai", [:school])) == "OK 1"
    expect updated(2) == start_of_minute
  })
}

test "times are given while the disk is full, and a sense that's withdrawn then is dated" {
  with_app(() => {
    added = next_minute()
    expect put(word(1, "wai", senses: ["ritual"])) == "OK 1"
    fill_disk()
    _ = next_minute()
    expect put(word(1, "wai", revision: 1, senses: ["ritual", "water"])) == "ERR down"
      and updated(1) == added
    begin([put_line(word(1, "wai", revision: 1, senses: ["water"]))])
    expect send("editor", "COMMIT") == "ERR down" and updated(1) == added

    withdrawn = next_minute()
    expect put(word(1, "wai", revision: 1)) == "OK 2" and updated(1) == withdrawn
    power_loss()
    restart()
    reconnect_app()
    expect updated(1) == withdrawn

    set_disk_fault(each(:full, :error))
    expect send("editor", "WITHDRAW 1 school") == "ERR down" and updated(1) == withdrawn
  })
}

test "whatever fails, an entry has a new time just if its change was saved" {
  set_time_limit(120s)
  with_app(() => {
    added = next_minute()
    expect put(word(1, "keke")) == "OK 1"
    change = put_line(word(1, "kēkē", revision: 1))
    is_batch = each(true, false)
    if is_batch { begin([change, put_line(word(2, "ringa"))]) }
    _ = next_minute()
    (reply, seen) = simulate(() => {
      (send("editor", if is_batch { "COMMIT" } else { change }), updated(1))
    })

    power_loss()
    restart()
    reconnect_app()
    is_saved = send("editor", "GET 1").contains("kēkē")
    kept = updated(1)
    expect is_saved or reply != "OK 2"
    expect kept.starts_with("OK 2") and if is_saved { kept > added } else { kept == added }
    expect updated(2) == if is_batch and is_saved { kept } else { "ERR missing" }
    if seen.starts_with("OK ") and seen != added { expect seen == kept }
  })
}

test "apps that ask while editors work get the old time or the new, and a batch's all at once" {
  with_app(() => {
    added = next_minute()
    put_many(3)
    begin([1, 2].map(id => put_line(word(id, "wai", revision: 1))))
    sign_in_editor("expert")
    sign_in("site", "public", "site")
    changed = next_minute()
    (_, _, pair, third) = simulate(
      only: [],
      () => tasks.all(
        () => send("editor", "COMMIT"),
        () => send("expert", "WITHDRAW 3 public"),
        () => send("app", "UPDATED 1\nUPDATED 2"),
        () => updated(3, "site"),
      ),
    )

    expect ["{added}\n{added}", "{added}\n{changed}", "{changed}\n{changed}"].has(pair)
    expect third == added or third == "ERR missing"
    expect [1, 2, 3].map(id => updated(id)) == [changed, changed, added]
    expect updated(3, "site") == "ERR missing"
  })
}
