#!/usr/bin/env python3
# An entry at each of README.md's limits is saved, sent and withdrawn, and one past them is refused.
import json

from harness import (
    LARGEST, LEAST_MEMORY, LONGEST_SENSES, MAX_REFERRERS, SCHOOL_APPS, App, Server, entry,
    fill_memory, in_parallel, new_editor, put_all, timed,
)

HUB = 1
LARGEST_ENTRY = entry(LARGEST, "ā" * 250, range(2, 202), LONGEST_SENSES)
IDS = [*range(1, MAX_REFERRERS + 2), LARGEST]
WITHDRAW_HUB = f"WITHDRAW {HUB} school public archive"


def save_the_largest(editor):
    """Saves the hub, with the most links to it, and the largest entry."""
    assert editor.put(entry(HUB, "tapu")) == "OK 1"
    referrers = [entry(id, f"kōrero {id}", [HUB]) for id in range(2, MAX_REFERRERS + 2)]
    timed("saving the most links to one entry", lambda: put_all(referrers))
    assert timed("saving the largest entry", lambda: editor.put(LARGEST_ENTRY)) == "OK 1"


def list_ids(editor):
    ids = []
    while page := json.loads(editor.ask(f"LIST {ids[-1]}" if ids else "LIST")[3:]):
        assert len(page) <= 1000
        ids += [row["id"] for row in page]
    return ids


def check_nothing_larger_is_saved():
    with Server():
        editor = new_editor()
        save_the_largest(editor)
        stored = json.loads(editor.ask(f"GET {LARGEST}")[3:])
        assert stored == {**LARGEST_ENTRY, "revision": 1, "stamp": stored["stamp"]}

        assert editor.put(entry(20_000, "kotahi atu", [HUB])) == f"ERR crowded {HUB}"
        for field in ["senses", "links"]:
            too_many = LARGEST_ENTRY[field] + LARGEST_ENTRY[field][:1]
            reply = editor.put({**LARGEST_ENTRY, "revision": 1, field: too_many})
            assert reply.startswith("ERR invalid ")
        assert new_editor().ask("PUT " + " " * (4 << 20)) == "ERR too_long"
        assert list_ids(editor) == IDS


def check_apps_follow_a_withdrawal_through_a_kill():
    with Server() as server:
        editor = new_editor()
        save_the_largest(editor)
        apps = [App("school", name) for name in SCHOOL_APPS[1:]] + [App("school", "tohu", "-")]
        timed("reading the feed in eight apps", lambda: in_parallel(App.catch_up, apps))
        for app in apps:
            assert app.entries[LARGEST] == ("ā" * 250, LONGEST_SENSES)
            assert len(app.links) == MAX_REFERRERS + 200

        assert timed("withdrawing the hub", lambda: editor.ask(WITHDRAW_HUB)) == "OK 2"
        timed("restarting", server.restart)
        apps.append(App("school", SCHOOL_APPS[0]))
        in_parallel(lambda app: app.catch_up(forbidden="tapu"), apps)
        for app in apps:
            assert app.entries.keys() == set(IDS) - {HUB} and len(app.links) == 200

        approved = {**entry(HUB, "tapu"), "revision": 2}
        assert timed("approving it again", lambda: new_editor().put(approved)) == "OK 3"
        for app in [apps[0], App("archive", "vault")]:
            app.catch_up()
            assert len(app.links) == MAX_REFERRERS + 200


def check_it_all_fits_in_the_least_memory():
    """The feeds are as long as above, and are then opened in less memory, which is filled."""
    with Server() as server:
        editor = new_editor()
        save_the_largest(editor)
        assert editor.ask(WITHDRAW_HUB) == "OK 2"
        assert editor.put({**entry(HUB, "tapu"), "revision": 2}) == "OK 3"
        server.shut_down()

        server.restart(LEAST_MEMORY)
        editor, site = new_editor(), App("public", "site")
        timed("filling memory", lambda: fill_memory(editor))
        site.catch_up()  # This app has never confirmed, so it needs a new row.
        assert HUB in site.entries
        assert timed("withdrawing with memory full", lambda: editor.ask(WITHDRAW_HUB)) == "OK 4"
        site.catch_up(forbidden="tapu")
        assert HUB not in site.entries and len(site.links) == 200

        server.restart()
        site.catch_up()
        assert json.loads(new_editor().ask(f"GET {HUB}")[3:])["audiences"] == []


check_nothing_larger_is_saved()
check_apps_follow_a_withdrawal_through_a_kill()
check_it_all_fits_in_the_least_memory()
