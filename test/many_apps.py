#!/usr/bin/env python3
# Has more apps sign in than there's room for, all from the editors' own address.
import json
import socket

from harness import PORT, PUBLIC_APPS, editor, entry, fresh_server


def sign_in(name):
    """Returns the app's connection, or none if it was told that the server is busy."""
    connection = socket.create_connection(("127.0.0.1", PORT), timeout=60).makefile("rwb")
    connection.write(f"HELLO public secret-token-of-{name}\nFOLLOW\n".encode())
    connection.flush()
    reply = connection.readline()
    if reply == b"ERR busy\n":
        return None
    assert reply == b"OK\n" and connection.readline() == b"OK 0\n", reply
    assert b"tapu" in connection.readline() and connection.readline() == b"PAUSE 1 1\n"
    return connection


def check_editors_get_in():
    with fresh_server(STET_MEMORY="256M"):
        assert editor().put(entry(1, "tapu")) == "OK 1"
        apps = list(filter(None, map(sign_in, PUBLIC_APPS)))
        assert len(apps) >= 480

        editors = [editor() for _ in range(8)]
        assert editors[0].ask("WITHDRAW 1 public") == "OK 2"
        for app in apps:
            assert app.readline() == b'STEP 2 {"type":"remove","id":1}\n'
        for each in editors:
            assert json.loads(each.ask("GET 1")[3:])["revision"] == 2


check_editors_get_in()
