// An app confirms its position and resumes from it, on one connection or on several.
import sim
import tasks
import server/scenarios { close, kill, power_loss, set_disk_fault, start }
import /src/main { with_server }
import /src/samples { word }
import ./helpers/as_app { entry_step, follow_twice, resume }
import ./helpers/as_editor { put, put_many, sign_in_editor }
import ./helpers/connection { send, sign_in }

with scenarios

// ## Resuming

test "each app resumes from the position that it confirmed, even after a power failure" {
  with_server(() => {
    put_many(2)
    sign_in("before", "school", "kura")
    _ = send("before", "FOLLOW")
    expect send("before", "CONFIRM 1") == "OK 1"

    power_loss()
    start([])
    sign_in("after", "school", "kura")
    expect send("after", "FOLLOW") == "OK 1\n{entry_step(2, 2, "kupu-2")}\nPAUSE 2 2"
    sign_in("other", "school", "akonga")
    expect send("other", "FOLLOW").starts_with("OK 0\n")
  })
}

test "an app that starts over doesn't later resume from its old position" {
  with_server(() => {
    put_many(2)
    sign_in("app", "school", "kura")
    _ = send("app", "FOLLOW")
    expect send("app", "CONFIRM 2") == "OK 2"
    expect send("app", "FOLLOW 0").starts_with("OK 0\nSTEP 1 ")

    sign_in("again", "school", "kura")
    expect send("again", "FOLLOW").starts_with("OK 0\nSTEP 1 ")
  })
}

test "an app can't confirm or follow from a position that it can't have reached" {
  with_server(() => {
    put_many(2)
    sign_in("app", "school", "kura")
    for line in ["CONFIRM 0", "FOLLOW 3", "FOLLOW 9223372036854775807"] {
      expect send("app", line) == "ERR position"
    }

    expect send("app", "FOLLOW -1") == "ERR invalid expected a number"
    expect send("app", "FOLLOW 2") == "OK 2\nPAUSE 2 2"
    for line in ["CONFIRM 1", "CONFIRM 3"] { expect send("app", line) == "ERR position" }
    expect send("app", "CONFIRM 2") == "OK 2"
  })
}

test "a feed waits for a confirmation after 1,000 steps, and goes on even if that can't be saved" {
  set_time_limit(120s)
  with_server(() => {
    put_many(1002)
    sign_in("app", "school", "kura")
    expect send("app", "FOLLOW").ends_with("{entry_step(1000, 1000, "kupu-1000")}\nPAUSE 1000 1002")
    expect send("app", "CONFIRM 1")
      == "OK 1\n{entry_step(1001, 1001, "kupu-1001")}\nPAUSE 1001 1002"

    set_disk_fault(:error)
    expect send("app", "CONFIRM 1001")
      == "ERR down\n{entry_step(1002, 1002, "kupu-1002")}\nPAUSE 1002 1002"
  })
}

// ## Several connections

test "a confirmation doesn't go back behind one from the app's other connection" {
  with_server(() => {
    follow_twice()
    (first, second) = each(("old", "new"), ("new", "old"))
    expect send(first, "CONFIRM 5") == "OK 5"
    expect send(second, "CONFIRM 2") == "ERR position"
    expect resume() == "OK 5"
    expect send(second, "CONFIRM 5") == "OK 5"
  })
}

test "once an app has said where its copy is, its older connections can't confirm" {
  with_server(() => {
    follow_twice()
    confirmed = each(0, 2, 4)
    expect send("old", "CONFIRM {confirmed}") == "OK {confirmed}"
    expect send("new", "FOLLOW 2").starts_with("OK 2\n")
    expect send("old", "CONFIRM 5") == "ERR position"
    expect resume() == "OK {min(confirmed, 2)}"

    expect send("new", "CONFIRM 3") == "OK 3"
    expect send("old", "FOLLOW").starts_with("OK 3\n")
    expect send("old", "CONFIRM 5") == "OK 5"
  })
}

test "one app's starting over makes no difference to another" {
  with_server(() => {
    follow_twice()
    sign_in("other", "school", "akonga")
    expect send("other", "FOLLOW 0").starts_with("OK 0\n")
    expect send("old", "CONFIRM 5") == "OK 5"
  })
}

test "apps of two audiences may have the same name, and each keeps its own position" {
  with_server(() => {
    start(["PUBLIC_TOKENS=kura:secret-token-of-namesake"])
    close("editor")
    sign_in_editor("editor")
    follow_twice()
    sign_in("namesake", "public", "namesake")
    expect send("namesake", "FOLLOW 0").starts_with("OK 0\n")
    expect send("old", "CONFIRM 5") == "OK 5"
    expect send("namesake", "CONFIRM 2") == "OK 2"
    expect resume() == "OK 5"
  })
}

test "when an app's connections confirm at once, the later position is kept" {
  with_server(() => {
    follow_twice()
    (later, earlier) = simulate(
      only: [],
      () => tasks.all(() => send("old", "CONFIRM 5"), () => send("new", "CONFIRM 2")),
    )
    expect later == "OK 5" and (earlier == "OK 2" or earlier == "ERR position")
    expect resume() == "OK 5"
  })
}

test "starting over wins over a confirmation that's sent at the same time" {
  with_server(() => {
    follow_twice()
    (confirmation, feed) = simulate(
      only: [],
      () => tasks.all(() => send("old", "CONFIRM 5"), () => send("new", "FOLLOW 0")),
    )
    expect confirmation == "OK 5" or confirmation == "ERR position"
    expect feed.starts_with("OK 0\n")
    expect resume() == "OK 0"
  })
}

test "starting over wins over a confirmation whose connection is closed to make room" {
  with_server(() => {
    follow_twice()
    for spare in ["third", "fourth"] { sign_in(spare, "school", "kura") }
    (_, feed) = simulate(
      only: [],
      () => tasks.all(
        () => send("old", "CONFIRM 5"),
        () => send("fifth", "HELLO school secret-token-of-kura\nFOLLOW 0"),
      ),
    )
    expect feed.starts_with("OK\nOK 0\n")
    expect resume() == "OK 0"
  })
}

test "a feed goes on after a confirmation that the app's other connection has overruled" {
  set_time_limit(120s)
  with_server(() => {
    put_many(1001)
    for connection in ["old", "new"] {
      sign_in(connection, "school", "kura")
      expect send(connection, "FOLLOW 0").ends_with("PAUSE 1000 1001")
    }

    expect send("old", "CONFIRM 1000")
      == "ERR position\n{entry_step(1001, 1001, "kupu-1001")}\nPAUSE 1001 1001"
  })
}

// ## Failures

test "an app can follow from its own position while the disk is bad" {
  with_server(() => {
    follow_twice()
    expect send("old", "CONFIRM 2") == "OK 2"
    set_disk_fault(each(:error, :full))
    expect put(word(6, "wai")) == "ERR down"
    expect send("new", "FOLLOW 4") == "OK 4\n{entry_step(5, 5, "kupu-5")}\nPAUSE 5 5"
    expect send("old", "CONFIRM 5") == "ERR position"
  })
}

test "a confirmation that failed to save doesn't come back after an app has started over" {
  with_server(() => {
    follow_twice()
    set_disk_fault(:error)
    expect send("old", "CONFIRM 5") == "ERR down"
    expect send("new", "FOLLOW 0").starts_with("OK 0\n")
    if each(true, false) { kill() } else { power_loss() }
    set_disk_fault(:ok)
    start([])
    expect resume() == "OK 0"
  })
}

test "whatever fails, an app resumes from the last position that it was answered for" {
  with_server(() => {
    follow_twice()
    (confirmation, feed) = simulate(() => (send("old", "CONFIRM 5"), send("new", "FOLLOW 2")))
    resumed = resume()
    expect ["OK 0", "OK 2", "OK 5"].has(resumed)
    if confirmation == "OK 5" { expect resumed != "OK 0" }
    if feed.starts_with("OK 2\n") { expect resumed != "OK 5" }
  })
}

test "whatever fails, a crash doesn't bring back a position that an app has gone back from" {
  set_time_limit(120s)
  with_server(() => {
    follow_twice()
    (_, feed) = simulate(() => (send("old", "CONFIRM 5"), send("new", "FOLLOW 2")))
    if each(true, false) { kill() } else { power_loss() }
    start([])
    expect ["OK 0", "OK 2"].has(resume()) or not feed.starts_with("OK 2\n")
  })
}
