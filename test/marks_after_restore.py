#!/usr/bin/env python3
# A restore makes just the marks of lost steps stale. Here the keys behind marks come from the
# system, and not from a simulation, and the backup is copied as the server runs.
import shutil

from harness import App, Client, Server, entry, new_editor

with Server() as server:
    editor = new_editor()
    early, late = App("school", "kura0", "-"), App("school", "kura1", "-")
    assert editor.put(entry(1, "wai")) == "OK 1"
    early.catch_up()
    shutil.copytree("data", "backup")
    assert editor.put(entry(2, "karakia")) == "OK 1"
    late.catch_up()

    server.kill()
    shutil.rmtree("data")
    shutil.copytree("backup", "data")
    server.start()
    editor = new_editor()
    for each in [entry(3, "awa"), entry(4, "moana", [3])]:
        assert Client("school", "kura1").ask(f"FOLLOW 2 {late.mark}") == "ERR stale"
        assert editor.put(each) == "OK 1"

    early.catch_up()
    assert early.entries.keys() == {1, 3, 4} and list(early.links.values()) == [(4, 3)]
