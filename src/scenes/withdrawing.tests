// A withdrawal removes an entry's links and then the entry, whatever else is going on.
import json
import sim
import tasks
import server/scenarios
import /src/main { with_server }
import /src/model { AppCopy }
import /src/samples { everyone, word }
import ./helpers/as_app { apply_steps, entry_step }
import ./helpers/as_editor { get_without_stamp, put, put_linked_pair, put_many, sign_in_editor }
import ./helpers/connection { receive, send, sign_in }

with scenarios

test "a withdrawal removes the links and then the entry, for just the audiences that it names" {
  with_server(() => {
    put_linked_pair()
    sign_in("site", "public", "site")
    sign_in("vault", "archive", "vault")
    for app in ["site", "vault"] {
      expect send(app, "FOLLOW").contains(`STEP 3 {"type":"link","link":3,"from":2,"to":1}`)
    }

    expect send("editor", "WITHDRAW 1 school public") == "OK 2"
    expect receive("vault") == ""
    expect receive("site").lines()
      == [`STEP 4 {"type":"unlink","link":3}`, `STEP 5 {"type":"remove","id":1}`, "PAUSE 5 5"]
    expect send("site", "FOLLOW 0").lines()[1..4]
      == [`STEP 1 {"type":"skip"}`, entry_step(2, 2, "noa"), `STEP 3 {"type":"skip"}`]
  })
}

test "a mistaken withdrawal is refused whole" {
  with_server(() => {
    expect put(word(1, "tapu")) == "OK 1"
    expect send("editor", "WITHDRAW 2 school") == "ERR missing"
    expect send("editor", "WITHDRAW 1 school everyone").starts_with("ERR invalid ")
    expect get_without_stamp(1) == "OK {json.encode(word(1, "tapu", revision: 1))}"
  })
}

test "a withdrawal wins over an edit that's made at the same time" {
  with_server(() => {
    expect put(word(1, "tapu", each(everyone, []))) == "OK 1"
    sign_in_editor("expert")
    (_, reply) = simulate(
      only: [],
      () => tasks.all(
        () => put(word(1, "tapu", revision: 1)),
        () => send("expert", "WITHDRAW 1 public"),
      ),
    )
    expect reply.starts_with("OK ")

    sign_in("site", "public", "site")
    expect not send("site", "FOLLOW").contains("tapu")
  })
}

test "a link that's added while its target is withdrawn never dangles" {
  with_server(() => {
    put_many(2)
    sign_in_editor("expert")
    sign_in("site", "public", "site")
    linked = word(2, "noa", revision: 1, links: [1])
    (put_reply, withdraw_reply, lines) = simulate(
      only: [],
      () => tasks.all(
        () => put(linked),
        () => send("expert", "WITHDRAW 1 public"),
        () => send("site", "FOLLOW"),
      ),
    )
    expect put_reply == "OK 2" and withdraw_reply == "OK 2"

    var app = AppCopy {}
    apply_steps(edit app, lines)
    apply_steps(edit app, receive("site"))
    expect app.texts.keys() == [2] and app.texts.get(2) == ["noa"] and app.links.is_empty()
  })
}

// This runs many times, with a crash, a power loss, a full disk or a failed sync at each write.
test "whatever fails, a withdrawal happens whole or not at all, and an acknowledged one is kept" {
  with_server(() => {
    put_linked_pair()
    sign_in("watcher", "public", "site")
    _ = send("watcher", "FOLLOW")
    (reply, pushed) = simulate(() => {
      (send("editor", "WITHDRAW 1 school public"), receive("watcher"))
    })

    sign_in("site", "public", "site")
    sign_in("kura", "school", "kura")
    feed = send("site", "FOLLOW")
    expect send("kura", "FOLLOW") == feed

    was_saved = feed.ends_with("PAUSE 5 5") and not feed.contains("tapu")
    was_dropped = feed.ends_with("PAUSE 3 3") and feed.contains("tapu")
    expect was_saved or (was_dropped and reply != "OK 2" and pushed == "")
  })
}
