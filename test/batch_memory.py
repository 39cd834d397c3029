#!/usr/bin/env python3
# Fills the least memory that README.md allows with batches of each kind, and has other editors make
# the largest withdrawals while those are open, previewed and committed.
import json
import socket

from harness import (
    LARGEST, LEAST_MEMORY, MAX_REFERRERS, Server, at_once, editor, entry, fill_memory, put_line,
    ring, timed,
)

HUBS = [LARGEST, LARGEST - 1, LARGEST - 2]
REFERRERS = range(LARGEST - 1000 - MAX_REFERRERS, LARGEST - 1000)
SHORT_SENSES = [{"text": "a", "audiences": []}] * 24
BATCHES = {
    "steps": ring(20_000),
    "senses": [put_line({**entry(id, "a"), "senses": SHORT_SENSES}) for id in range(1, 25_001)],
    "withdrawals": [f"WITHDRAW {id} school" for id in range(1, 25_001)],
}


def open_until_full(edits):
    """Opens smaller and smaller batches, until there's no room for 1,000 of these edits."""
    holders = []
    for count in [len(edits), 5_000, 1_000]:
        for _ in range(100):
            holder = editor()
            replies = holder.ask_all(["BEGIN", *edits[:count]])
            if replies[-1] != f"HELD {count}":
                break
            holders.append(holder)
        assert set(replies[replies.index("ERR down") + 1:]) <= {"ERR spoiled"}
        assert holder.ask("COMMIT") == "ERR spoiled"
    return holders


def save_hubs(loader):
    for hub in HUBS:
        assert loader.put(entry(hub, "tapu", senses=["\x01" * 4000] * 100)) == "OK 1"
    loader.begin([put_line(entry(id, "kōrero", HUBS)) for id in REFERRERS])
    assert loader.ask("COMMIT") == "OK 10000"


def withdraw(hub, senses=1):
    for n in range(senses):
        stored = json.loads(editor().ask(f"GET {hub}")[3:])
        stored["senses"][n]["audiences"] = []
        assert editor().put(stored) == f"OK {n + 2}"
    assert editor().ask(f"WITHDRAW {hub} school public archive") == f"OK {senses + 2}"


def withdraw_referrers(loader):
    loader.begin([f"WITHDRAW {id} public" for id in REFERRERS[:1_000]])
    assert loader.ask("COMMIT") == "OK 1000"


def finish(holder):
    for reply in holder.ask_all(["PREVIEW school"] * 10 + ["COMMIT"]):
        assert reply in ["ERR down", "ERR entry 1 missing"] or reply.startswith("OK {"), reply


def check_open_batches(kind):
    with Server(LEAST_MEMORY):
        loader = editor()
        save_hubs(loader)
        holders = timed(f"filling memory with {kind}", lambda: open_until_full(BATCHES[kind]))
        fill_memory(loader)
        if kind != "withdrawals":
            withdraw_referrers(loader)

        holders += open_until_full(BATCHES["withdrawals"])
        withdraw(HUBS[0])
        loader.begin([f"WITHDRAW {HUBS[1]} school public archive"])
        assert loader.ask("COMMIT") == "OK 1"

        fill_memory(loader)
        at_once(lambda: finish(holders[0]), lambda: withdraw(HUBS[2], 10))
        assert loader.ask("GET 1") == "ERR missing"

        # Their memory comes back when their connections end.
        for holder in holders:
            holder.socket.shutdown(socket.SHUT_WR)
            assert holder.lines.read() == b""
        loader.begin(ring(3_000))
        assert loader.ask("COMMIT") == "OK 3000"


def check_steps_that_do_not_fit():
    """There's room to hold this batch, but its 60,000 steps would take the withdrawals' room."""
    with Server(LEAST_MEMORY):
        loader = editor()
        save_hubs(loader)
        holder, other = editor(), editor()
        holder.begin([put_line(entry(id, "a", REFERRERS[id:id + 200])) for id in range(1, 101)])
        other.begin(ring(1_000))
        fill_memory(loader)
        assert other.ask("ABORT") == "OK"
        assert holder.ask("COMMIT") == "ERR down"
        assert loader.put(entry(1, "wai")) == "OK 1"
        withdraw_referrers(loader)


for kind in BATCHES:
    check_open_batches(kind)
check_steps_that_do_not_fit()
