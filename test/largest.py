#!/usr/bin/env python3
# Runs the built server at its limits, over real sockets: the largest entry, the most links to one
# entry, many apps and connections, a kill, and full memory.
import json

from harness import (
    HUB, LARGEST, LEAST_MEMORY, MAX_REFERRERS, SCHOOL_APPS, App, Server, entry, fill_memory,
    in_parallel, leak_connections, new_editor, timed,
)


def put_referrers(first):
    editor = new_editor()
    for id in range(first, MAX_REFERRERS + 2, 16):
        assert editor.put(entry(id, f"kōrero {id}", [HUB])) == "OK 1"


def list_ids(editor):
    ids = []
    while page := json.loads(editor.ask(f"LIST {ids[-1]}" if ids else "LIST")[3:]):
        assert len(page) <= 1000
        ids += [row["id"] for row in page]
    return ids


with Server(LEAST_MEMORY) as server:
    # That's more connections than fit in this much memory.
    leaked = timed("leaking connections", lambda: leak_connections(600))
    assert new_editor().ask("LIST") == "OK []"
    App("school", SCHOOL_APPS[0]).catch_up()
    leaked.clear()
    server.shut_down()

with Server() as server:
    editor = new_editor()
    assert editor.put(entry(HUB, "tapu")) == "OK 1"
    timed("saving the most links to one entry", lambda: in_parallel(put_referrers, range(2, 18)))
    assert editor.put(entry(20_000, "kotahi atu", [HUB])) == f"ERR crowded {HUB}"

    # A control character takes six bytes in JSON, so no entry has a longer line than this one.
    largest = entry(LARGEST, "ā" * 250, range(2, 202), ["\x01" * 4000] * 100)
    assert timed("saving the largest entry", lambda: editor.put(largest)) == "OK 1"
    stored = json.loads(editor.ask(f"GET {LARGEST}")[3:])
    assert stored == {**largest, "revision": 1, "stamp": stored["stamp"]}
    for field in ["senses", "links"]:
        too_many = {**largest, "revision": 1, field: largest[field] + largest[field][:1]}
        assert editor.put(too_many).startswith("ERR invalid ")
    assert new_editor().ask("PUT " + " " * (4 << 20)) == "ERR too_long"
    assert list_ids(editor) == [*range(1, MAX_REFERRERS + 2), LARGEST]

    apps = [App("school", name) for name in SCHOOL_APPS[1:]] + [App("school", "tohu", "-")]
    timed("reading the feed in eight apps", lambda: in_parallel(App.catch_up, apps))
    for app in apps:
        assert app.entries[LARGEST] == ("ā" * 250, ["\x01" * 4000] * 100)
        assert len(app.links) == MAX_REFERRERS + 200

    withdrawal = f"WITHDRAW {HUB} school public archive"
    assert timed("withdrawing the most linked entry", lambda: editor.ask(withdrawal)) == "OK 2"
    timed("restarting", server.restart)

    apps.append(App("school", SCHOOL_APPS[0]))
    in_parallel(lambda app: app.catch_up(forbidden="tapu"), apps)
    for app in apps:
        assert app.entries.keys() == {*range(2, MAX_REFERRERS + 2), LARGEST}
        assert len(app.links) == 200

    editor = new_editor()
    approved_again = {**entry(HUB, "tapu"), "revision": 2}
    assert timed("approving it again", lambda: editor.put(approved_again)) == "OK 3"
    for app in [apps[0], App("archive", "vault")]:
        app.catch_up()
        assert len(app.links) == MAX_REFERRERS + 200

    server.shut_down()

    server.restart(LEAST_MEMORY)
    editor, site = new_editor(), App("public", "site")
    timed("filling memory", lambda: fill_memory(editor))
    site.catch_up()  # This app has never confirmed, so it needs a new row.
    assert HUB in site.entries
    assert timed("withdrawing with memory full", lambda: editor.ask(withdrawal)) == "OK 4"
    site.catch_up(forbidden="tapu")
    assert HUB not in site.entries and len(site.links) == 200

    server.restart()
    site.catch_up()
    assert json.loads(new_editor().ask(f"GET {HUB}")[3:])["audiences"] == []
