#!/usr/bin/env python3
# Batches that fill the least memory allowed can't stop other editors' largest withdrawals, whether
# they're open, being previewed or being committed.
import itertools
import json
import socket

from harness import (
    LARGEST, LEAST_MEMORY, LONGEST_SENSES, MAX_REFERRERS, Server, at_once, entry, fill_memory,
    hold_until_full, linked_entries, load, new_editor, put_line, ring, updated,
)

HUBS = [LARGEST, LARGEST - 1, LARGEST - 2]
REFERRERS = range(LARGEST - 1000 - MAX_REFERRERS, LARGEST - 1000)
SHORT_SENSES = [{"text": "a", "audiences": []}] * 24
BATCHES = {
    "steps": ring(20_000),
    "senses": [put_line({**entry(id, "a"), "senses": SHORT_SENSES}) for id in range(1, 25_001)],
    "withdrawals": [f"WITHDRAW {id} school" for id in range(1, 25_001)],
}


def save_hubs(editor):
    for hub in HUBS:
        assert editor.put(entry(hub, "tapu", senses=LONGEST_SENSES)) == "OK 1"
    editor.begin([put_line(entry(id, "kōrero", HUBS)) for id in REFERRERS])
    assert editor.ask("COMMIT") == "OK 10000"


def withdraw(hub, senses=1):
    for n in range(senses):
        stored = json.loads(new_editor().ask(f"GET {hub}")[3:])
        stored["senses"][n]["audiences"] = []
        assert new_editor().put(stored) == f"OK {n + 2}"
    assert new_editor().ask(f"WITHDRAW {hub} school public archive") == f"OK {senses + 2}"


def withdraw_referrers(editor):
    editor.begin([f"WITHDRAW {id} public" for id in REFERRERS[:1_000]])
    assert editor.ask("COMMIT") == "OK 1000"


def finish(holder):
    for reply in holder.ask_all(["PREVIEW school"] * 10 + ["COMMIT"]):
        assert reply in ["ERR down", "ERR entry 1 missing"] or reply.startswith("OK {"), reply


def check_batches_of(kind):
    edits = BATCHES[kind]
    with Server(LEAST_MEMORY):
        editor = new_editor()
        save_hubs(editor)
        holders = hold_until_full(edits, [len(edits), 5_000, 1_000])
        fill_memory(editor)
        if kind != "withdrawals":
            withdraw_referrers(editor)

        holders += hold_until_full(BATCHES["withdrawals"], [25_000, 5_000, 1_000])
        withdraw(HUBS[0])
        editor.begin([f"WITHDRAW {HUBS[1]} school public archive"])
        assert editor.ask("COMMIT") == "OK 1"

        fill_memory(editor)
        at_once(lambda: finish(holders[0]), lambda: withdraw(HUBS[2], 10))
        assert editor.ask("GET 1") == "ERR missing"

        # Their memory comes back when their connections end.
        for holder in holders:
            holder.socket.shutdown(socket.SHUT_WR)
            assert holder.lines.read() == b""
        editor.begin(ring(3_000))
        assert editor.ask("COMMIT") == "OK 3000"


def check_steps_that_do_not_fit():
    """There's room to hold this batch, but its 60,000 steps would take the withdrawals' room."""
    with Server(LEAST_MEMORY):
        editor = new_editor()
        save_hubs(editor)
        holder, other = new_editor(), new_editor()
        holder.begin([put_line(entry(id, "a", REFERRERS[id:id + 200])) for id in range(1, 101)])
        other.begin(ring(1_000))
        fill_memory(editor)
        assert other.ask("ABORT") == "OK"
        assert holder.ask("COMMIT") == "ERR down"
        assert editor.put(entry(1, "wai")) == "OK 1"
        withdraw_referrers(editor)


def check_a_well_linked_dictionary():
    with Server(LEAST_MEMORY):
        editor = new_editor()
        assert load(editor, itertools.islice(linked_entries(), 130_000), 1_000) == 130_000
        puts = list(itertools.islice(linked_entries(130_001), 20_000))
        holders = hold_until_full(puts, [20_000, 5_000, 1_000]) + [new_editor()]
        holders[-1].begin([f"WITHDRAW {id} public" for id in range(1_001, 16_001)])
        for hub in [1, 2, 3, 4]:
            assert editor.ask(f"WITHDRAW {hub} school public archive") == "OK 2"
        assert updated([1, 2, 3, 4]) == ["ERR missing"] * 4


for kind in BATCHES:
    check_batches_of(kind)
check_steps_that_do_not_fit()
check_a_well_linked_dictionary()
