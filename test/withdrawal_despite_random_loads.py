#!/usr/bin/env python3
# Nothing that apps or open batches do may stop a withdrawal in 256 MB. So this draws a dictionary
# that fills that much, and a crowd of slow apps and open batches. Several editors then make the
# largest withdrawals at once. To draw other cases, give their seeds as arguments.
import itertools
import random
import sys
import time

from harness import (
    LEAST_MEMORY, MAX_REFERRERS, App, Server, entry, hold_until_full, in_parallel, load, new_editor,
    put_line, slow_apps, updated,
)

HUB_COUNT, LONG_COUNT, CONNECTIONS = 8, 12, 750


def check(seed):
    draw = random.Random(seed)
    first = draw.choice([1, 2**52])
    link_count, sense_size = draw.choice([(2, 10), (10, 10), (30, 10), (1, 1000), (0, 4000)])
    letter = draw.choice(["a", "\x01"])  # A control character takes six bytes in JSON.
    app_count = draw.choice([50, 250, 478])
    print(f"seed {seed}:", first, link_count, sense_size, repr(letter), app_count, flush=True)

    hubs = range(first, first + HUB_COUNT)
    spacing = max(1, 12 // (link_count + 1 + sense_size // 300))

    def ordinary_entries(after):
        for n, id in enumerate(itertools.count(after + 1)):
            earlier = range(hubs.stop, id)
            targets = draw.sample(earlier, min(link_count, len(earlier)))
            if n < spacing * MAX_REFERRERS and after < first + 100:
                targets += [hub for hub in hubs if hub % spacing == n % spacing]
            yield put_line(entry(id, "kupu", targets, ["a" * sense_size]))

    with Server(LEAST_MEMORY):
        editor, last = new_editor(), hubs.stop + LONG_COUNT - 1
        long_ones = (entry(id, "tapu", [], [letter * 4000] * 100) for id in range(first, last + 1))
        load(editor, map(put_line, long_ones), 1)
        last += load(editor, ordinary_entries(last), 250)

        withdrawals = [f"WITHDRAW {id} public" for id in range(hubs.stop, hubs.stop + 10_000)]
        puts = list(itertools.islice(ordinary_entries(last), 100))
        holders = hold_until_full(puts, [100]) + hold_until_full(withdrawals, [10_000, 2_000])
        while len(holders) + app_count < CONNECTIONS:
            holders.append(new_editor())
            holders[-1].ask_all(["BEGIN", *(f"WITHDRAW {id} school" for id in range(1, 400))])

        def withdraw(hub):
            line = f"WITHDRAW {hub} school public archive"
            if hub % 4:
                assert new_editor().ask(line) == "OK 2"
            else:
                assert new_editor().ask_all(["BEGIN", line, "COMMIT"]) == ["OK", "HELD 1", "OK 1"]

        with slow_apps(app_count):
            time.sleep(3)
            for group in [hubs[:4], hubs[4:]]:
                in_parallel(withdraw, group)
            assert updated(hubs) == ["ERR missing"] * HUB_COUNT

            # An app that isn't slow still gets the long entries.
            app = App("school", "tohu", "-")
            app.catch_up(stop_at=HUB_COUNT + LONG_COUNT)
            assert list(app.entries.values()) == [("tapu", [letter * 4000] * 100)] * LONG_COUNT


for seed in map(int, sys.argv[1:] or [1, 2, 11]):
    check(seed)
