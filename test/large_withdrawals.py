#!/usr/bin/env python3
# Fills the least memory that README.md allows with linked entries, and then withdraws four that
# about 10,000 others link to, on one connection or on four.
from harness import LEAST_MEMORY, Server, linked_entries, load, new_editor, updated

for connections in [1, 4]:
    with Server(LEAST_MEMORY):
        editors = [new_editor() for _ in range(connections)]
        assert load(editors[0], linked_entries(), 1_000) > 160_000
        for hub in [1, 2, 3, 4]:
            assert editors[hub % connections].ask(f"WITHDRAW {hub} school public archive") == "OK 2"
        assert updated([1, 2, 3, 4]) == ["ERR missing"] * 4
