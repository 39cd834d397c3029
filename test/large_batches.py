#!/usr/bin/env python3
# Commits short batches that rewrite a great deal, with plenty of memory.
import json

from harness import editor, entry, fresh_server, load, long_entries, put_line, running, timed, updated


def check_long_withdrawals():
    ids, long_ids = range(1, 20_001), range(20_001, 20_201)
    with fresh_server(STET_MEMORY="8G"):
        expert = editor()
        load(expert, (put_line(entry(id, "kupu", senses=["a" * 900] * 4)) for id in ids), 2_000)
        expert.begin([f"WITHDRAW {id} school" for id in ids])
        assert timed("withdrawing 72 MB", lambda: expert.ask("COMMIT")) == "OK 20000"

    with running(STET_MEMORY="8G"):
        expert = editor()
        assert set(updated(ids)) == {"ERR missing"}
        load(expert, long_entries(long_ids), 20)
        expert.begin([f"WITHDRAW {id} school public archive" for id in long_ids])
        assert json.loads(expert.ask("PREVIEW school")[3:])["removed"] == list(long_ids)
        assert expert.ask("COMMIT") == "OK 200"


check_long_withdrawals()
