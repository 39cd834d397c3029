#!/usr/bin/env python3
# A batch is saved at README.md's limits on edits, bytes, steps and links, and refused past them.
from harness import MAX_REFERRERS, Server, entry, new_editor, put_line, timed


def check_crowding():
    with Server():
        editor = new_editor()
        referrers = [entry(id, "kupu", [1]) for id in range(2, MAX_REFERRERS + 2)]
        editor.begin([put_line(each) for each in [entry(1, "wai"), *referrers]])
        assert editor.ask("COMMIT") == "OK 10001"
        one_more = put_line(entry(20_000, "kupu", [1]))
        editor.begin([one_more])
        assert editor.ask_all(["PREVIEW school", "COMMIT"]) == ["ERR entry 20000 crowded 1"] * 2
        editor.begin([one_more, put_line({**entry(2, "kupu"), "revision": 1})])
        assert editor.ask("COMMIT") == "OK 2"


def check_most_edits_and_bytes():
    # Short senses take the most memory for the size of their line.
    senses = [{"text": "a", "audiences": []}] * 24
    lines = [put_line({**entry(id, "a"), "senses": senses}).ljust(800) for id in range(1, 25_001)]
    withdrawals = [f"WITHDRAW {id} school" for id in range(1, 25_002)]
    with Server():
        editor = new_editor()
        for *held, refused in [[*lines[:-1], lines[-1] + " "], withdrawals]:
            editor.begin(held)
            assert editor.ask(refused).startswith("ERR invalid ")
            assert editor.ask("COMMIT") == "ERR spoiled"

        for edits in [lines, withdrawals[:-1]]:
            editor.begin(edits)
            assert timed("saving the most edits", lambda: editor.ask("COMMIT")) == "OK 25000"


def check_most_steps():
    def for_archive(id, targets):
        return put_line({**entry(id, "kupu", targets), "audiences": ["archive"]})

    # That's 500 entries and 99,500 links.
    lines = [for_archive(id, [(id + n) % 500 + 1 for n in range(199)]) for id in range(1, 501)]
    with Server():
        editor = new_editor()
        editor.begin([*lines, for_archive(501, [])])
        replies = editor.ask_all(["PREVIEW school", "COMMIT", "LIST"])
        assert replies == ["ERR too_big", "ERR too_big", "OK []"]
        editor.begin([*lines, for_archive(501, [502])])
        assert editor.ask("COMMIT") == "ERR entry 501 bad_link 502"
        editor.begin(lines)
        assert editor.ask("COMMIT") == "OK 500" and editor.feed_ends() == [0, 0, 100_000]

        # Links from outside the batch count too.
        assert editor.ask(for_archive(501, [1])) == "OK 1"
        editor.begin([f"WITHDRAW {id} archive" for id in range(1, 501)])
        assert editor.ask("COMMIT") == "ERR too_big"


def check_most_links():
    def linked(id, audiences):
        targets = [(id + n) % 999 + 1 for n in range(200)]
        return {**entry(id, "a"), "links": [{"to": to, "audiences": audiences} for to in targets]}

    with Server():
        editor = new_editor()
        editor.begin([put_line(linked(id, ["archive"])) for id in range(1, 2_701)])
        assert editor.ask("COMMIT") == "ERR too_big"

        # Links that nobody sees add no steps, so only their bytes limit them.
        ids = range(1, 3_701)
        puts = [put_line(linked(id, [])) for id in ids]
        for edits in [puts, [f"WITHDRAW {id} school public archive" for id in ids]]:
            editor.begin(edits)
            assert editor.ask("PREVIEW school").endswith('"linked":[],"unlinked":[]}')
            assert timed("saving the most links", lambda: editor.ask("COMMIT")) == "OK 3700"


check_crowding()
check_most_edits_and_bytes()
check_most_steps()
check_most_links()
