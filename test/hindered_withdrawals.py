#!/usr/bin/env python3
# Withdraws entries that about 10,000 others link to, while batches or slow apps hold memory, and
# where there's less of it than README.md asks for.
import itertools
import json
import time

from harness import (
    LEAST_MEMORY, App, Server, entry, hold_until_full, linked_entries, load, long_entries,
    new_editor, put_line, slow_apps, updated,
)


def check_open_batches():
    with Server(LEAST_MEMORY):
        editor = new_editor()
        assert load(editor, itertools.islice(linked_entries(), 130_000), 1_000) == 130_000
        puts = list(itertools.islice(linked_entries(130_001), 20_000))
        holders = hold_until_full(puts, [20_000, 5_000, 1_000]) + [new_editor()]
        holders[-1].begin([f"WITHDRAW {id} public" for id in range(1_001, 16_001)])
        for hub in [1, 2, 3, 4]:
            assert editor.ask(f"WITHDRAW {hub} school public archive") == "OK 2"
        assert updated([1, 2, 3, 4]) == ["ERR missing"] * 4


def check_slow_apps():
    with Server(LEAST_MEMORY):
        editor = new_editor()
        load(editor, long_entries(range(1, 31)), 5)
        load(editor, (put_line(entry(id, "kupu", [1])) for id in range(100, 10_100)), 2_000)
        with slow_apps(150) as received:
            time.sleep(10)
            assert editor.ask("WITHDRAW 1 school public archive") == "OK 2"

            # One of them resumes from its last whole line, while the rest are still slow.
            app, lines = App("public", "app0", "-"), bytes(next(iter(received.values())))
            for line in lines.split(b"\n")[1:-1]:
                app.position += 1
                app.apply(json.loads(line.split(b" ", 2)[2]))
            app.catch_up()
            assert len(app.entries) == 10_029 and not app.links
            assert all(app.entries[id] == ("tapu", ["a" * 4000] * 100) for id in range(2, 31))


def check_too_little_memory():
    """The data only just opens, so an edit that touches 10,000 links can't be worked out."""
    with Server() as server:
        editor = new_editor()
        hubs = [entry(1, "tapu"), {**entry(2, "huna"), "audiences": []}]
        load(editor, map(put_line, hubs), 2)
        load(editor, (put_line(entry(id, "kupu", [1, 2])) for id in range(100, 10_100)), 2_000)
        load(editor, long_entries(range(3, 100)), 10)

        server.restart("64M")
        editor = new_editor()
        for edit in [
            "WITHDRAW 1 school public archive",
            put_line({**entry(1, "tapu"), "revision": 1, "audiences": []}),
            put_line({**entry(2, "huna"), "revision": 1}),
        ]:
            assert editor.ask(edit) == "ERR down"
        assert editor.ask("WITHDRAW 100 school public archive") == "OK 2"


check_open_batches()
check_slow_apps()
check_too_little_memory()
