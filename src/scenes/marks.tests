// Which marks a feed accepts, and which are stale.
import sim
import tasks
import server/scenarios { close, kill, power_loss, send_sigterm, set_disk_fault }
import /src/entries { Entry, Sense }
import /src/main { with_app }
import /src/samples { everyone, word }
import ./helpers/as_app {
  Device, entry_step, follow_and_strip_marks, follow_twice, mark_of, marks_from, marks_in,
  reconnect_app, resume,
}
import ./helpers/as_editor { put, put_many, sign_in_editor }
import ./helpers/connection { receive, send, sign_in }
import ./helpers/machine { fill_disk, restart, restore, take_backup }

with scenarios

test "a restore makes a mark stale if it was sent after a lost step, and not if before the backup" {
  with_app(() => {
    expect put(word(1, "wai", [:school])) == "OK 1"
    early = marks_from("FOLLOW 0 -")[0]
    is_stopped = each(true, false)
    if is_stopped { send_sigterm() }
    backup = take_backup()
    if is_stopped { restart() }
    expect put(word(2, "karakia", [:school])) == "OK 1"
    late = marks_from("FOLLOW 0 -")[1]

    restore(backup)
    reconnect_app()
    expect send("app", "FOLLOW 2 {late}") == "ERR stale"
    expect send("app", "FOLLOW 1 {early}") == "OK 1\nPAUSE 1 1"

    expect put(word(3, "awa", [:school])) == "OK 1"
    expect put(word(4, "moana", [:school], links: [3])) == "OK 1"
    reconnect_app()
    expect send("app", "FOLLOW 2 {late}") == "ERR stale"
    link = `STEP 4 {"type":"link","link":4,"from":4,"to":3}`
    rest = [entry_step(2, 3, "awa"), entry_step(3, 4, "moana"), link, "PAUSE 4 4"].join("\n")
    expect follow_and_strip_marks("FOLLOW 0 -") == "OK 0\n{entry_step(1, 1, "wai")}\n{rest}"
    expect follow_and_strip_marks("FOLLOW 1 {early}") == "OK 1\n{rest}"
  })
}

test "the mark of a step that was skipped for a withdrawal is stale once that withdrawal is lost" {
  with_app(() => {
    expect put(word(1, "wai", [:school])) == "OK 1"
    expect put(word(2, "awa", [:school])) == "OK 1"
    backup = take_backup()
    expect send("editor", "WITHDRAW 1 school") == "OK 2"
    skipped = marks_from("FOLLOW 0 -")[0]
    expect follow_and_strip_marks("FOLLOW 0 -").lines()[1] == `STEP 1 {"type":"skip"}`

    restore(backup)
    reconnect_app()
    expect send("app", "FOLLOW 1 {skipped}") == "ERR stale"

    // The same edit, made again, is another step.
    expect send("editor", "WITHDRAW 1 school") == "OK 2"
    expect send("app", "FOLLOW 1 {skipped}") == "ERR stale"
  })
}

test "a mark from another audience's feed or another dictionary's is stale" {
  with_app(() => {
    empty = take_backup()
    expect put(word(1, "maunga", [:school])) == "OK 1"
    foreign = marks_from("FOLLOW 0 -")[0]

    restore(empty)
    expect put(word(1, "tapu", each([:archive], everyone))) == "OK 1"
    expect put(word(2, "awa", [:school])) == "OK 1"
    expect put(word(3, "moana", [:school])) == "OK 1"
    var archive = Device { audience: :archive }
    _ = archive.read()

    reconnect_app()
    for mark in [archive.mark, foreign] { expect send("app", "FOLLOW 1 {mark}") == "ERR stale" }
  })
}

test "a mark is good for any app of its audience, and for no other" {
  with_app(() => {
    expect put(word(1, "wai")) == "OK 1" and put(word(2, "awa")) == "OK 1"
    request = "FOLLOW 1 {marks_from("FOLLOW 0 -")[0]}"

    close("app")
    sign_in("app", "school", "akonga")
    expect follow_and_strip_marks(request) == "OK 1\n{entry_step(2, 2, "awa")}\nPAUSE 2 2"
    sign_in("site", "public", "site")
    expect send("site", request) == "ERR stale"
  })
}

test "a mark outlasts a crash, a withdrawal, a restart and a long absence" {
  with_app(() => {
    expect put(word(1, "wai", [:school])) == "OK 1"
    expect put(word(2, "awa", [:school])) == "OK 1"
    mark = marks_from("FOLLOW 0 -")[1]

    if each(true, false) { kill() } else { power_loss() }
    restart()
    expect send("editor", "WITHDRAW 1 school") == "OK 2"
    scenarios.move_clock(scenarios.day * 4000)
    restart()
    reconnect_app()
    expect follow_and_strip_marks("FOLLOW 2 {mark}")
      == "OK 2\n" + `STEP 3 {"type":"remove","id":1}` + "\nPAUSE 3 3"
  })
}

test "whatever fails, a mark that has been sent is still good after a power failure" {
  set_time_limit(120s)
  with_app(() => {
    expect put(word(1, "wai", [:school])) == "OK 1"
    early = marks_from("FOLLOW 0 -")[0]
    (_, pushed) = simulate(() => (send("editor", "WITHDRAW 1 school"), receive("app")))

    power_loss()
    restart()
    reconnect_app()
    expect send("app", "FOLLOW 1 {early}").starts_with("OK 1\n")
    if pushed.contains("\n") {
      expect send("app", "FOLLOW 2 {mark_of(pushed.lines()[0])}") == "OK 2\nPAUSE 2 2"
    }
  })
}

test "marks are sent and accepted while the disk is full, or bad" {
  with_app(() => {
    expect put(word(1, "wai", [:school])) == "OK 1"
    early = marks_from("FOLLOW 0 -")[0]
    fill_disk()
    expect send("editor", "WITHDRAW 1 school") == "OK 2"

    if each(true, false) {
      restart()
    } else {
      set_disk_fault(:error)
      expect send("editor", "WITHDRAW 1 public") == "ERR down"
    }

    late = marks_from("FOLLOW 1 {early}")[0]
    expect send("app", "FOLLOW 2 {late}") == "OK 2\nPAUSE 2 2"
    expect marks_from("FOLLOW 0 -").size == 2
  })
}

test "an app that follows while editors work can resume from each step that it was sent" {
  with_app(() => {
    expect put(word(1, "wai", [:school])) == "OK 1"
    sign_in_editor("expert")
    (_, _, lines) = simulate(
      only: [],
      () => tasks.all(
        () => put(word(2, "awa")),
        () => send("expert", "WITHDRAW 1 school"),
        () => send("app", "FOLLOW 0 -"),
      ),
    )

    steps = marks_in(lines) + marks_in(receive("app"))
    expect steps.size == 3
    for i, mark in steps {
      expect send("app", "FOLLOW {i + 1} {mark}").starts_with("OK {i + 1}\n")
    }
  })
}

test "hidden edits make no difference to marks" {
  with_app(() => {
    expect put(word(1, "wai", [:school])) == "OK 1"
    before = send("app", "FOLLOW 0 -")

    senses: entries.Senses = [Sense { text: "ritual", audiences: [:archive] }]
    expect put(Entry { ..word(1, "wai"), revision: 1, audiences: [:school], senses }) == "OK 2"
    expect put(word(2, "tapu", [:archive])) == "OK 1"
    expect send("app", "FOLLOW 0 -") == before
  })
}

test "a stale mark changes nothing" {
  with_app(() => {
    expect put(word(1, "wai", [:school])) == "OK 1"
    expect put(word(2, "awa", [:school])) == "OK 1"
    _ = marks_from("FOLLOW 0 -")
    expect send("app", "CONFIRM 2") == "OK 2"
    sign_in("again", "school", "kura")
    for connection in ["app", "again"] {
      for mark in ["nonsense", "-"] { expect send(connection, "FOLLOW 1 {mark}") == "ERR stale" }
    }

    expect send("editor", "STATUS").contains(`"app":"kura","confirmed":2,`)
    expect send("again", "FOLLOW") == "OK 2\nPAUSE 2 2"

    // Each connection's feed goes on as it asked, and may still be confirmed.
    expect put(word(3, "moana", [:school])) == "OK 1"
    expect receive("again") == "{entry_step(3, 3, "moana")}\nPAUSE 3 3"
    expect marks_in(receive("app")).size == 1
    expect send("app", "CONFIRM 3") == "OK 3"
  })
}

test "a mark is stale if any of it is changed, or if it's given with another position" {
  with_app(() => {
    put_many(3)
    mark = marks_from("FOLLOW 0 -")[1]
    var fakes: List<Text> = ["0{mark}", "{mark}0", mark.upper_ascii(), "9".repeat(30) + mark, "ā"]
    for i in 0..mark.size {
      fakes.push(mark[..i] + mark[i + 1..])
      fakes.push(mark[..i] + (if mark[i] == '2' { "3" } else { "2" }) + mark[i + 1..])
    }

    for fake in fakes { expect send("app", "FOLLOW 2 {fake}") == "ERR stale" }
    for position in [1, 3, 4, Int.max_value()] {
      expect send("app", "FOLLOW {position} {mark}") == "ERR stale"
    }

    expect send("app", "FOLLOW -1 {mark}") == "ERR invalid expected a number"
    for any_word in fakes {
      expect send("app", "FOLLOW 0 {any_word}").starts_with("OK 0\nSTEP 1 ")
    }
  })
}

test "a FOLLOW with a mark moves the app's position back, and overrules its other connections" {
  with_app(() => {
    follow_twice()
    mark = marks_from("FOLLOW 0 -")[1]
    expect send("app", "CONFIRM 4") == "OK 4"
    expect send("new", "FOLLOW 2 {mark}").starts_with("OK 2\n")
    expect send("app", "CONFIRM 5") == "ERR position"
    expect resume() == "OK 2"
    expect send("new", "FOLLOW 4") == "OK 4\n{entry_step(5, 5, "kupu-5")}\nPAUSE 5 5"
  })
}
