#!/usr/bin/env python3
# Runs the built server at its limits, over real sockets: the largest entry, the most links to one
# entry, many apps and connections, a kill, and full memory. The test runner sets PROGRAM and PORT.
import json
import os
import socket
import subprocess
import time
from concurrent.futures import ThreadPoolExecutor

PORT = int(os.environ["PORT"])
EVERYONE = ["school", "public", "archive"]
MAX_REFERRERS = 10_000
HUB, LARGEST = 1, 2**53 - 1
SCHOOL_APPS = [f"kura{n}" for n in range(8)]


def tokens(names):
    return ",".join(f"{name}:secret-token-of-{name}" for name in names)


def start_server(**settings):
    server = subprocess.Popen(
        [os.environ["PROGRAM"], "--listen", f"127.0.0.1:{PORT}"],
        env={
            **os.environ,
            "EDITOR_TOKENS": tokens(["hine"]),
            "SCHOOL_TOKENS": tokens(SCHOOL_APPS),
            "PUBLIC_TOKENS": tokens(["site"]),
            "ARCHIVE_TOKENS": tokens(["vault"]),
            **settings,
        },
        stdout=subprocess.PIPE,
    )
    assert server.stdout.readline().startswith(b"listening on ")
    return server


class Client:
    def __init__(self, role, name):
        self.socket = socket.create_connection(("127.0.0.1", PORT), timeout=60)
        self.lines = self.socket.makefile("rb")
        reply = self.ask(f"HELLO {role} secret-token-of-{name}")
        assert reply == "OK", reply

    def send(self, line):
        self.socket.sendall(line.encode() + b"\n")

    def read(self):
        line = self.lines.readline()
        assert line.endswith(b"\n"), "the connection ended"
        return line[:-1].decode()

    def ask(self, line):
        self.send(line)
        return self.read()

    def put(self, entry):
        return self.ask("PUT " + json.dumps(entry))


class App:
    """An app's copy of the dictionary, which it checks after every step."""

    def __init__(self, audience, name):
        self.audience, self.name = audience, name
        self.position, self.entries, self.links, self.link_counts = 0, {}, {}, {}

    def catch_up(self, forbidden=None):
        client = Client(self.audience, self.name)
        assert client.ask("FOLLOW") == f"OK {self.position}"
        while True:
            line = client.read()
            assert forbidden is None or forbidden not in line
            word, position, rest = line.split(" ", 2)
            if word == "STEP":
                self.position += 1
                assert int(position) == self.position
                self.apply(json.loads(rest))
                continue
            assert word == "PAUSE" and client.ask(f"CONFIRM {position}") == f"OK {position}"
            if position == rest:
                return

    def apply(self, step):
        if step["type"] == "entry":
            self.entries[step["id"]] = (step["headword"], step["senses"])
        elif step["type"] == "remove":
            assert self.link_counts.get(step["id"], 0) == 0
            self.entries.pop(step["id"], None)
        elif step["type"] == "link":
            self.links[step["link"]] = (step["from"], step["to"])
            for end in self.links[step["link"]]:
                assert end in self.entries
                self.link_counts[end] = self.link_counts.get(end, 0) + 1
        elif step["type"] == "unlink":
            for end in self.links.pop(step["link"], ()):
                self.link_counts[end] -= 1


def entry(id, headword, targets=(), senses=("he tikanga",)):
    return {
        "id": id,
        "revision": 0,
        "headword": headword,
        "audiences": EVERYONE,
        "senses": [{"text": text, "audiences": EVERYONE} for text in senses],
        "links": [{"to": to, "audiences": EVERYONE} for to in targets],
    }


def in_parallel(work, items):
    with ThreadPoolExecutor(len(items)) as pool:
        list(pool.map(work, items))


def timed(name, work):
    began = time.monotonic()
    result = work()
    print(f"{name}: {time.monotonic() - began:.2f} s")
    return result


def put_referrers(first):
    editor = Client("editor", "hine")
    for id in range(first, MAX_REFERRERS + 2, 16):
        assert editor.put(entry(id, f"kōrero {id}", [HUB])) == "OK 1"


def list_ids(editor):
    ids = []
    while page := json.loads(editor.ask(f"LIST {ids[-1]}" if ids else "LIST")[3:]):
        assert len(page) <= 1000
        ids += [row["id"] for row in page]
    return ids


def fill_memory(editor):
    """Saves entries that no audience sees, until there's no room for even a small one."""
    ids = iter(range(30_000, 60_000))
    for senses in [["a" * 4000] * 20, ["a" * 4000], []]:
        reply = "OK 1"
        while reply == "OK 1":
            reply = editor.put({**entry(next(ids), "kupu", senses=senses), "audiences": []})
        assert reply == "ERR down"


def leak_connections(count):
    """Follows as the public site on many connections, and neither reads nor closes them."""
    leaked = []
    for _ in range(count):
        leaked.append(Client("public", "site"))
        leaked[-1].send("FOLLOW")
    return leaked


server = start_server(STET_MEMORY="256M")
try:
    # That's more connections than fit in this much memory.
    leaked = timed("leaking connections", lambda: leak_connections(600))
    assert Client("editor", "hine").ask("LIST") == "OK []"
    App("school", SCHOOL_APPS[0]).catch_up()
    leaked.clear()
    server.terminate()
    assert server.wait(timeout=20) == 0

    server = start_server()
    editor = Client("editor", "hine")
    assert editor.put(entry(HUB, "tapu")) == "OK 1"
    timed("saving the most links to one entry", lambda: in_parallel(put_referrers, range(2, 18)))
    assert editor.put(entry(20_000, "kotahi atu", [HUB])) == f"ERR crowded {HUB}"

    # A control character takes six bytes in JSON, so no entry has a longer line than this one.
    largest = entry(LARGEST, "ā" * 250, range(2, 202), ["\x01" * 4000] * 100)
    assert timed("saving the largest entry", lambda: editor.put(largest)) == "OK 1"
    assert json.loads(editor.ask(f"GET {LARGEST}")[3:]) == {**largest, "revision": 1}
    for field in ["senses", "links"]:
        too_many = {**largest, "revision": 1, field: largest[field] + largest[field][:1]}
        assert editor.put(too_many).startswith("ERR invalid ")
    assert Client("editor", "hine").ask("PUT " + " " * (4 << 20)) == "ERR too_long"
    assert list_ids(editor) == [*range(1, MAX_REFERRERS + 2), LARGEST]

    apps = [App("school", name) for name in SCHOOL_APPS[1:]]
    timed("reading the feed in seven apps", lambda: in_parallel(App.catch_up, apps))
    assert apps[0].entries[LARGEST] == ("ā" * 250, ["\x01" * 4000] * 100)
    assert len(apps[0].links) == MAX_REFERRERS + 200

    withdrawal = f"WITHDRAW {HUB} school public archive"
    assert timed("withdrawing the most linked entry", lambda: editor.ask(withdrawal)) == "OK 2"
    server.kill()
    server.wait()
    server = timed("restarting", start_server)

    apps.append(App("school", SCHOOL_APPS[0]))
    in_parallel(lambda app: app.catch_up(forbidden="tapu"), apps)
    for app in apps:
        assert app.entries.keys() == {*range(2, MAX_REFERRERS + 2), LARGEST}
        assert len(app.links) == 200

    editor = Client("editor", "hine")
    approved_again = {**entry(HUB, "tapu"), "revision": 2}
    assert timed("approving it again", lambda: editor.put(approved_again)) == "OK 3"
    for app in [apps[0], App("archive", "vault")]:
        app.catch_up()
        assert len(app.links) == MAX_REFERRERS + 200

    server.terminate()
    assert server.wait(timeout=20) == 0

    # README.md gives this as the least memory to run in.
    server = start_server(STET_MEMORY="256M")
    editor, site = Client("editor", "hine"), App("public", "site")
    timed("filling memory", lambda: fill_memory(editor))
    site.catch_up()  # This app has never confirmed, so it needs a new row.
    assert HUB in site.entries
    assert timed("withdrawing with memory full", lambda: editor.ask(withdrawal)) == "OK 4"
    site.catch_up(forbidden="tapu")
    assert HUB not in site.entries and len(site.links) == 200

    server.kill()
    server.wait()
    server = start_server(STET_MEMORY="256M")
    site.catch_up()
    assert json.loads(Client("editor", "hine").ask(f"GET {HUB}")[3:])["audiences"] == []
finally:
    server.kill()
