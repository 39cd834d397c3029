#!/usr/bin/env python3
# A batch of 20,000 entries is saved as it was previewed, and whole or not at all through a kill.
import json
import time

from harness import App, Server, clock_reply, new_editor, ring, timed, updated


def check_loading():
    """Returns how long its COMMIT took."""
    with Server() as server:
        editor = new_editor()
        lines = ring(20_000)
        timed("holding 20,000 entries", lambda: editor.begin(lines))
        preview = json.loads(timed("previewing them", lambda: editor.ask("PREVIEW school"))[3:])
        earliest, began = clock_reply(), time.monotonic()
        assert timed("saving them", lambda: editor.ask("COMMIT")) == "OK 20000"
        took = time.monotonic() - began
        assert took < 10 and editor.feed_ends() == [80_000] * 3
        [committed] = updated([1])
        assert earliest <= committed <= clock_reply()

        app = App("school", "tohu", "-")
        app.catch_up(stop_at=500)
        server.restart()
        app.catch_up()
        assert len(app.entries) == 20_000 and list(app.entries) == preview["added"]
        assert len(app.links) == 60_000 and list(map(list, app.links.values())) == preview["linked"]
        assert timed("asking for their times", lambda: updated(app.entries)) == [committed] * 20_000

        editor = new_editor()
        editor.begin([f"WITHDRAW {id} school public archive" for id in app.entries])
        assert timed("withdrawing them", lambda: editor.ask("COMMIT")) == "OK 20000"
        assert editor.feed_ends() == [160_000] * 3
        return took


def check_kill_while_saving(delay):
    with Server() as server:
        editor = new_editor()
        editor.begin(ring(20_000))
        editor.send("COMMIT")
        time.sleep(delay)
        server.restart()
        editor = new_editor()
        assert editor.feed_ends() == [0 if editor.ask("LIST") == "OK []" else 80_000] * 3
        [reply] = set(updated([1, 20_000]))
        assert (reply == "ERR missing") == (editor.feed_ends()[0] == 0)


took = check_loading()
for part in [0.5, 0.9, 1]:
    check_kill_while_saving(took * part)
