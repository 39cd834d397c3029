#!/usr/bin/env python3
# Fills the least memory that README.md allows, and then withdraws what's costliest to withdraw.
from harness import (
    LARGEST, MAX_REFERRERS, Client, entry, fill_memory, in_parallel, start_server, timed,
)

# Every id has 16 digits, and a control character takes six bytes in JSON.
HUBS = [LARGEST]
TARGETS = range(LARGEST - 300, LARGEST - 100)
REFERRERS = range(LARGEST - 1000 - MAX_REFERRERS, LARGEST - 1000)
SENSES = ["\x01" * 4000] * 100


def put_all(entries):
    def put_share(first):
        editor = Client("editor", "hine")
        for each in entries[first::16]:
            assert editor.put(each) == "OK 1"

    in_parallel(put_share, range(16))


server = start_server(STET_MEMORY="256M")
try:
    editor = Client("editor", "hine")
    put_all([entry(id, "kupu") for id in TARGETS])
    for id in HUBS:
        assert editor.put(entry(id, "tapu", TARGETS, SENSES)) == "OK 1"
    put_all([entry(id, "kōrero", HUBS) for id in REFERRERS])
    timed("filling memory", lambda: fill_memory(editor))

    assert Client("editor", "hine").ask(f"WITHDRAW {HUBS[0]} school public archive") == "OK 2"
finally:
    server.kill()
