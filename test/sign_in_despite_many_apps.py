#!/usr/bin/env python3
# Editors can sign in when more apps want to than there's room for, all from the editors' address.
import json
import random
import socket
import threading
import time
from contextlib import suppress
from functools import partial

from harness import (
    LEAST_MEMORY, PORT, PUBLIC_APPS, App, Server, at_once, entry, leak_connections, new_editor,
    timed,
)

APPS_THAT_FIT = 480


def sign_in(name):
    """Returns the app's connection, or none if it was told that the server is busy."""
    connection = socket.create_connection(("127.0.0.1", PORT), timeout=60).makefile("rwb")
    connection.write(f"HELLO public secret-token-of-{name}\nFOLLOW\n".encode())
    connection.flush()
    reply = connection.readline()
    if reply == b"ERR busy\n":
        return None
    assert reply == b"OK\n" and connection.readline() == b"OK 0\n", reply
    assert b"tapu" in connection.readline() and connection.readline() == b"PAUSE 1 1\n"
    return connection


def check_editors_get_in():
    with Server(LEAST_MEMORY):
        assert new_editor().put(entry(1, "tapu")) == "OK 1"
        apps = list(filter(None, map(sign_in, PUBLIC_APPS)))
        assert len(apps) >= 480

        editors = [new_editor() for _ in range(8)]
        assert editors[0].ask("WITHDRAW 1 public") == "OK 2"
        for app in apps:
            assert app.readline() == b'STEP 2 {"type":"remove","id":1}\n'
        for each in editors:
            assert json.loads(each.ask("GET 1")[3:])["revision"] == 2


def check_one_app_cannot_leak_them_all():
    with Server(LEAST_MEMORY) as server:
        # That's more connections than fit in this much memory.
        leaked = timed("leaking connections", lambda: leak_connections(600))
        assert new_editor().ask("LIST") == "OK []"
        App("school", "kura0").catch_up()
        leaked.clear()
        server.shut_down()


def check_whatever_apps_do(seed):
    """Apps come, go and reconnect at random, and those that were refused keep trying."""
    draw, held = random.Random(seed), {name: [] for name in PUBLIC_APPS[:150]}
    with Server(LEAST_MEMORY):
        assert new_editor().put(entry(1, "tapu")) == "OK 1"
        for _ in range(3_000):
            name = draw.choice(list(held))
            own, total = held[name], sum(map(len, held.values()))
            if own and draw.random() < 0.01:
                own.pop().close()
                time.sleep(0.05)  # The server has to notice.
                continue

            connection = sign_in(name)
            assert (connection is not None) == (total < APPS_THAT_FIT or len(own) == 4)
            own += [connection] if connection else []
            if len(own) > 4:
                assert own.pop(0).read() == b""

        is_over = threading.Event()

        def keep_trying(name):
            while not is_over.is_set():
                with suppress(ConnectionError):  # In a flood, some are refused with no reply.
                    held.setdefault(name, []).append(sign_in(name))

        def edit():
            try:
                for revision in range(2, 22):
                    time.sleep(0.05)
                    editors = [new_editor() for _ in range(8)]
                    assert editors[-1].ask("WITHDRAW 1 school") == f"OK {revision}"
            finally:
                is_over.set()

        retries = [partial(keep_trying, name) for name in PUBLIC_APPS[500:]]
        at_once(edit, *retries)


check_editors_get_in()
check_one_app_cannot_leak_them_all()
check_whatever_apps_do(seed=1)
