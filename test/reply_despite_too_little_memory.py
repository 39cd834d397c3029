#!/usr/bin/env python3
# An edit that runs out of memory gets `ERR down`, and its connection stays open. Here the data only
# just opens, so an edit that touches 10,000 links can't be worked out.
from harness import Server, entry, load, long_entries, new_editor, put_line

with Server() as server:
    editor = new_editor()
    hubs = [entry(1, "tapu"), {**entry(2, "huna"), "audiences": []}]
    load(editor, map(put_line, hubs), 2)
    load(editor, (put_line(entry(id, "kupu", [1, 2])) for id in range(100, 10_100)), 2_000)
    load(editor, long_entries(range(3, 100)), 10)

    server.restart("64M")
    editor = new_editor()
    for edit in [
        "WITHDRAW 1 school public archive",
        put_line({**entry(1, "tapu"), "revision": 1, "audiences": []}),
        put_line({**entry(2, "huna"), "revision": 1}),
    ]:
        assert editor.ask(edit) == "ERR down"
    assert editor.ask("WITHDRAW 100 school public archive") == "OK 2"
