#!/usr/bin/env python3
# The largest withdrawals are saved and sent when the dictionary fills the least memory allowed.
import json

from harness import (
    LARGEST, LEAST_MEMORY, LONGEST_SENSES, MAX_REFERRERS, App, Server, clock_reply, entry,
    fill_memory, in_parallel, leak_connections, linked_entries, load, new_editor, put_all, timed,
    updated,
)

# Every id has 16 digits.
HUBS = [LARGEST, LARGEST - 1]
TARGETS = range(LARGEST - 300, LARGEST - 100)
REFERRERS = range(LARGEST - 1000 - MAX_REFERRERS, LARGEST - 1000)


def catch_up(apps):
    timed("reading the feeds", lambda: in_parallel(App.catch_up, apps))


def withdraw_sense(id):
    stored = json.loads(new_editor().ask(f"GET {id}")[3:])
    stored["senses"][0]["audiences"] = ["archive"]
    assert new_editor().put(stored) == "OK 2"
    assert new_editor().put(stored) == "ERR conflict 2"


def check_the_largest_entries():
    """An editor reads and withdraws, and every app reads on to the end of its feed. Each request is
    on a new connection, and all of it is done again after a restart."""
    with Server(LEAST_MEMORY) as server:
        put_all([entry(id, "kupu") for id in TARGETS])
        put_all([entry(id, "tapu", TARGETS, LONGEST_SENSES) for id in HUBS])
        put_all([entry(id, "kōrero", HUBS) for id in REFERRERS])
        apps = [App("school", "kura0"), App("school", "tohu", "-"), App("archive", "vault")]
        school, marked, archive = apps

        for hub in HUBS:
            timed("filling memory", lambda: fill_memory(new_editor()))
            stalled = leak_connections(20)
            assert len(json.loads(new_editor().ask("LIST")[3:])) == 1000

            earliest = clock_reply()
            withdraw_sense(hub)
            assert earliest <= updated([hub])[0] <= clock_reply()
            catch_up(apps)
            assert school.entries[hub] == marked.entries[hub] == ("tapu", LONGEST_SENSES[1:])
            assert archive.entries[hub] == ("tapu", LONGEST_SENSES)

            withdrawal = f"WITHDRAW {hub} school public archive"
            assert timed("withdrawing", lambda: new_editor().ask(withdrawal)) == "OK 3"
            catch_up(apps)
            assert all(hub not in app.entries for app in apps) and updated([hub]) == ["ERR missing"]

            timed("restarting", server.restart)

        for app in apps:
            app.catch_up()
            assert app.entries.keys() == {*TARGETS, *REFERRERS} and not app.links


def check_a_well_linked_dictionary(connections):
    """Memory is full of linked entries, and about 10,000 of them link to each that's withdrawn."""
    with Server(LEAST_MEMORY):
        editors = [new_editor() for _ in range(connections)]
        assert load(editors[0], linked_entries(), 1_000) > 160_000
        for hub in [1, 2, 3, 4]:
            assert editors[hub % connections].ask(f"WITHDRAW {hub} school public archive") == "OK 2"
        assert updated([1, 2, 3, 4]) == ["ERR missing"] * 4


check_the_largest_entries()
for connections in [1, 4]:
    check_a_well_linked_dictionary(connections)
