#!/usr/bin/env python3
# Commits the batches within README.md's limits that take the most memory and the most time. It
# takes minutes, so run it by hand, in an empty folder, with PROGRAM and PORT set as for test/.
import random
import sys
from pathlib import Path

sys.path.append(str(Path(__file__).parent.parent / "test"))
from harness import Server, entry, load, new_editor, put_line, timed, updated

IDS = range(2**52, 2**52 + 25_000)


def linked(id, revision, link_count, audiences=(), senses=()):
    targets = [to for to in random.sample(IDS, link_count + 1) if to != id][:link_count]
    links = [{"to": to, "audiences": audiences} for to in targets]
    return {**entry(id, "a", senses=senses), "revision": revision, "links": links}


def patient_editor():
    editor = new_editor()
    editor.socket.settimeout(600)
    return editor


def check_most_memory():
    """Each entry has the most senses and links, and the text is almost at the limit."""
    with Server("8G") as server:
        editor = patient_editor()
        load(editor, (put_line(linked(id, 0, 0)) for id in IDS), 5_000)
        full = (
            {**linked(id, 1, 200, ["public", "archive"], ["a" * 39] * 100), "audiences": ["school"]}
            for id in IDS
        )
        assert load(editor, map(put_line, full), 500) == 25_000
        editor.begin([f"WITHDRAW {id} school" for id in IDS])
        assert timed("rewriting the most", lambda: editor.ask("COMMIT")) == "OK 25000"

        # Dropping all of those links is refused before any of the work is done.
        editor.begin([put_line(linked(id, 3, 0)) for id in IDS])
        replies = timed("refusing", lambda: editor.ask_all(["PREVIEW school", "COMMIT"]))
        assert replies == ["ERR too_big"] * 2

        server.restart()
        assert set(updated(IDS)) == {"ERR missing"}


def check_most_links_replaced():
    with Server("8G"):
        editor = patient_editor()
        for revision, link_count in enumerate([0, 79]):
            load(editor, (put_line(linked(id, revision, link_count)) for id in IDS), 2_500)
        editor.begin([put_line(linked(id, 2, 16)) for id in IDS])
        assert timed("replacing the most links", lambda: editor.ask("COMMIT")) == "OK 25000"


check_most_memory()
check_most_links_replaced()
