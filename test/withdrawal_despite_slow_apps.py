#!/usr/bin/env python3
# Apps that read long steps slowly can't stop the withdrawal of an entry with 10,000 links to it.
import json
import time

from harness import (
    LEAST_MEMORY, App, Server, entry, load, long_entries, new_editor, put_line, slow_apps,
)

with Server(LEAST_MEMORY):
    editor = new_editor()
    load(editor, long_entries(range(1, 31)), 5)
    load(editor, (put_line(entry(id, "kupu", [1])) for id in range(100, 10_100)), 2_000)
    with slow_apps(150) as received:
        time.sleep(10)
        assert editor.ask("WITHDRAW 1 school public archive") == "OK 2"

        # One of them resumes from its last whole line, while the rest are still slow.
        app, lines = App("public", "app0", "-"), bytes(next(iter(received.values())))
        for line in lines.split(b"\n")[1:-1]:
            app.position += 1
            app.apply(json.loads(line.split(b" ", 2)[2]))
        app.catch_up()
        assert len(app.entries) == 10_029 and not app.links
        assert all(app.entries[id] == ("tapu", ["a" * 4000] * 100) for id in range(2, 31))
