#!/usr/bin/env python3
# With plenty of memory, a batch may rewrite 100,000,000 bytes and no more, however short it is.
import json
import random

from harness import Server, entry, load, long_entries, new_editor, put_line, timed, updated

MAX_SIZE, BYTES_PER_LINK = 100_000_000, 50


def check_long_withdrawals():
    ids, long_ids = range(1, 20_001), range(20_001, 20_201)
    with Server("8G") as server:
        editor = new_editor()
        load(editor, (put_line(entry(id, "kupu", senses=["a" * 900] * 4)) for id in ids), 2_000)
        editor.begin([f"WITHDRAW {id} school" for id in ids])
        assert timed("withdrawing 72 MB", lambda: editor.ask("COMMIT")) == "OK 20000"

        server.restart()
        editor = new_editor()
        assert set(updated(ids)) == {"ERR missing"}
        load(editor, long_entries(long_ids), 20)
        editor.begin([f"WITHDRAW {id} school public archive" for id in long_ids])
        assert json.loads(editor.ask("PREVIEW school")[3:])["removed"] == list(long_ids)
        assert editor.ask("COMMIT") == "OK 200"


def check_at_the_limit(seed):
    """A batch of any make is saved at README.md's limit, and is too big one byte over."""
    draw = random.Random(seed)
    letter, sense_count = draw.choice(["a", "ā", "\n", "\0"]), draw.choice([2, 20, 100])
    text = "a" + letter * (draw.randrange(3_000, 3_900) // len(letter.encode()))
    entry_size, link_count = len("kupu") + sense_count * len(text.encode()), draw.randrange(201)
    print(f"seed {seed}:", repr(letter), sense_count, link_count, flush=True)

    # The PUT replaces an entry that has links, and its text makes up what the withdrawals lack.
    count, rest = divmod(MAX_SIZE - len("kupu") - link_count * BYTES_PER_LINK, entry_size)
    ids, last = range(1, count + 1), count + 1
    senses = ["a" * min(4_000, rest - at) for at in range(0, rest, 4_000)]
    withdrawals = [f"WITHDRAW {id} school" for id in ids]

    with Server("8G") as server:
        editor = new_editor()
        lines = (put_line(entry(id, "kupu", senses=[text] * sense_count)) for id in ids)
        assert load(editor, lines, 500 // sense_count) == count
        assert editor.put(entry(last, "kupu", ids[:link_count])) == "OK 1"

        ends = editor.feed_ends()
        editor.begin([*withdrawals, put_line({**entry(last, "kupua", [], senses), "revision": 1})])
        assert editor.ask_all(["PREVIEW public", "COMMIT"]) == ["ERR too_big"] * 2
        assert editor.feed_ends() == ends

        editor.begin([*withdrawals, put_line({**entry(last, "kupu", [], senses), "revision": 1})])
        assert json.loads(editor.ask("PREVIEW school")[3:])["removed"] == list(ids)
        assert timed("saving the most text", lambda: editor.ask("COMMIT")) == f"OK {last}"

        server.restart()
        assert set(updated(ids)) == {"ERR missing"}


check_long_withdrawals()
for seed in range(3):
    check_at_the_limit(seed)
