# What the scripts share: the built server, and its clients. The test runner sets PROGRAM and PORT.
import itertools
import json
import os
import re
import shutil
import socket
import subprocess
import threading
import time
from concurrent.futures import ThreadPoolExecutor
from contextlib import contextmanager, suppress
from pathlib import Path

PORT = int(os.environ["PORT"])
EVERYONE = ["school", "public", "archive"]
MAX_REFERRERS = 10_000
LEAST_MEMORY = "256M"  # What README.md asks for.
LARGEST = 2**53 - 1
LONGEST_SENSES = ["\x01" * 4000] * 100  # A control character takes six bytes in JSON.
SCHOOL_APPS = [f"kura{n}" for n in range(8)]
PUBLIC_APPS = [f"app{n}" for n in range(600)]
FILLER_IDS = iter(range(30_000, 60_000))


# The server and its clients


def tokens(names):
    return ",".join(f"{name}:secret-token-of-{name}" for name in names)


TOKENS = {
    "EDITOR_TOKENS": tokens(["hine"]),
    "SCHOOL_TOKENS": tokens([*SCHOOL_APPS, "tohu"]),
    "PUBLIC_TOKENS": tokens(["site", *PUBLIC_APPS]),
    "ARCHIVE_TOKENS": tokens(["vault"]),
}


class Server:
    """Use it in a `with`, which starts the built server on empty data, and kills it at the end."""

    def __init__(self, memory=None):
        self.memory = memory

    def __enter__(self):
        shutil.rmtree("data", ignore_errors=True)
        self.start()
        return self

    def __exit__(self, *_):
        self.kill()

    def start(self):
        limit = {"STET_MEMORY": self.memory} if self.memory else {}
        self.process = subprocess.Popen(
            [os.environ["PROGRAM"], "--listen", f"127.0.0.1:{PORT}"],
            env={**os.environ, **TOKENS, **limit},
            stdout=subprocess.PIPE,
        )
        assert self.process.stdout.readline().startswith(b"listening on ")

    def kill(self):
        self.process.kill()
        self.process.wait()

    def shut_down(self):
        self.process.terminate()
        assert self.process.wait(timeout=20) == 0

    def restart(self, memory=None):
        """Kills it if it's running, and starts it on the same data. `memory` is a new limit."""
        self.kill()
        self.memory = memory or self.memory
        self.start()


class Client:
    def __init__(self, role, name):
        self.socket = socket.create_connection(("127.0.0.1", PORT), timeout=60)
        self.lines = self.socket.makefile("rb")
        reply = self.ask(f"HELLO {role} secret-token-of-{name}")
        assert reply == "OK", reply

    def send(self, line):
        self.socket.sendall(line.encode() + b"\n")

    def read(self):
        line = self.lines.readline()
        assert line.endswith(b"\n"), "the connection ended"
        return line[:-1].decode()

    def ask(self, line):
        self.send(line)
        return self.read()

    def put(self, entry):
        return self.ask("PUT " + json.dumps(entry))

    def ask_all(self, lines):
        """Sends the lines without waiting for their replies."""
        with ThreadPoolExecutor(1) as pool:
            pool.submit(self.send, "\n".join(lines))
            return [self.read() for _ in lines]

    def begin(self, edits):
        replies = self.ask_all(["BEGIN", *edits])
        assert replies == ["OK", *(f"HELD {n + 1}" for n in range(len(edits)))], replies[-1]

    def feed_ends(self):
        latest = {row["audience"]: row["latest"] for row in json.loads(self.ask("STATUS")[3:])}
        return [latest[audience] for audience in EVERYONE]


def new_editor():
    return Client("editor", "hine")


class App:
    """An app's copy of the dictionary, which it checks after every step. To use marks, give "-"."""

    def __init__(self, audience, name, mark=None):
        self.audience, self.name, self.mark = audience, name, mark
        self.position, self.entries, self.links, self.link_counts = 0, {}, {}, {}

    def catch_up(self, forbidden=None, stop_at=None):
        client = Client(self.audience, self.name)
        request = f"FOLLOW {self.position} {self.mark}" if self.mark else "FOLLOW"
        assert client.ask(request) == f"OK {self.position}"
        while True:
            line = client.read()
            assert forbidden is None or forbidden not in line
            word, position, rest = line.split(" ", 2)
            if word == "STEP":
                self.position += 1
                assert int(position) == self.position
                self.apply(json.loads(rest))
                if self.position == stop_at:
                    return
                continue
            assert word == "PAUSE" and client.ask(f"CONFIRM {position}") == f"OK {position}"
            if position == rest:
                return

    def apply(self, step):
        assert ("mark" in step) == (self.mark is not None)
        self.mark = step.get("mark")
        if step["type"] == "entry":
            self.entries[step["id"]] = (step["headword"], step["senses"])
        elif step["type"] == "remove":
            assert self.link_counts.get(step["id"], 0) == 0
            self.entries.pop(step["id"], None)
        elif step["type"] == "link":
            self.links[step["link"]] = (step["from"], step["to"])
            for end in self.links[step["link"]]:
                assert end in self.entries
                self.link_counts[end] = self.link_counts.get(end, 0) + 1
        elif step["type"] == "unlink":
            for end in self.links.pop(step["link"], ()):
                self.link_counts[end] -= 1


def updated(ids):
    """A school app's replies to UPDATED."""
    return Client("school", "kura7").ask_all([f"UPDATED {id}" for id in ids])


def clock_reply():
    """What UPDATED gives for a change that's made now. These replies sort in order of time."""
    return time.strftime("OK %Y-%m-%dT%H:%M:%SZ", time.gmtime(time.time()))


# Entries, and saving many of them


def entry(id, headword, targets=(), senses=("he tikanga",)):
    return {
        "id": id,
        "revision": 0,
        "headword": headword,
        "audiences": EVERYONE,
        "senses": [{"text": text, "audiences": EVERYONE} for text in senses],
        "links": [{"to": to, "audiences": EVERYONE} for to in targets],
    }


def put_line(entry):
    return "PUT " + json.dumps(entry, separators=(",", ":"))


def ring(count):
    """PUTs of the entries from 1, with three senses of 100 bytes and links to the next three."""
    senses = [letter * 100 for letter in "abc"]
    return [
        put_line(entry(id, f"kupu {id}", [(id + n) % count + 1 for n in range(3)], senses))
        for id in range(1, count + 1)
    ]


def long_entries(ids):
    return (put_line(entry(id, "tapu", senses=["a" * 4000] * 100)) for id in ids)


def linked_entries(first=1):
    """PUTs without end. The entries 1 to 4 each get just under 10,000 links, from all over."""
    for id in itertools.count(first):
        hub = [id % 16] if 1 <= id % 16 <= 4 and id <= 160_000 else []
        yield put_line(entry(id, "kupu", [id - 1, id // 2 + 3, *hub] if id > 10 else []))


def put_all(entries):
    """Saves new entries one at a time, on 16 connections."""

    def put_share(first):
        editor = new_editor()
        for each in entries[first::16]:
            assert editor.put(each) == "OK 1"

    in_parallel(put_share, range(16))


def load(editor, lines, size):
    """Saves PUTs in batches of this size until memory is full, and returns how many were saved."""
    lines, saved = iter(lines), 0
    while batch := list(itertools.islice(lines, size)):
        replies = editor.ask_all(["BEGIN", *batch, "COMMIT"])
        if replies[-1] != f"OK {len(batch)}":
            assert "ERR down" in replies, replies[-1]
            break
        saved += len(batch)
    return saved


# Using up memory and connections


def fill_memory(editor):
    """Saves entries that no audience sees, until there's no room for even a small one."""
    for senses in [["a" * 4000] * 20, ["a" * 4000], []]:
        reply = "OK 1"
        while reply == "OK 1":
            reply = editor.put({**entry(next(FILLER_IDS), "kupu", senses=senses), "audiences": []})
        assert reply == "ERR down"


def leak_connections(count):
    """Follows as the public site on many connections, and neither reads nor closes them."""
    leaked = []
    for _ in range(count):
        leaked.append(Client("public", "site"))
        leaked[-1].send("FOLLOW")
    return leaked


def hold_until_full(edits, counts):
    """Opens batches of each size in turn, until one is refused. Returns their connections."""
    holders = []
    for count in counts:
        for _ in range(100):
            holder = new_editor()
            replies = holder.ask_all(["BEGIN", *edits[:count]])
            if replies[-1] != f"HELD {count}":
                break
            holders.append(holder)
        assert "ERR down" in replies, replies[-1]
        assert set(replies[replies.index("ERR down") + 1:]) <= {"ERR spoiled"}
        assert holder.ask("COMMIT") == "ERR spoiled"
    return holders


@contextmanager
def slow_apps(count):
    """Has public apps follow from the start, and read 30 KB a second. Gives what each has read."""
    clients = [Client("public", name) for name in PUBLIC_APPS[:count]]
    received, is_over = {client: bytearray() for client in clients}, threading.Event()

    def read_slowly():
        while not is_over.wait(1):
            for client in clients:
                with suppress(BlockingIOError, ConnectionError):
                    received[client] += client.socket.recv(30_000)

    for client in clients:
        client.send("FOLLOW 0 -")
        client.socket.setblocking(False)
    reader = threading.Thread(target=read_slowly)
    reader.start()
    try:
        yield received
    finally:
        is_over.set()
        reader.join()


# Running checks


def in_parallel(work, items):
    with ThreadPoolExecutor(len(items)) as pool:
        list(pool.map(work, items))


def at_once(*jobs):
    in_parallel(lambda job: job(), jobs)


def timed(name, work):
    began = time.monotonic()
    result = work()
    print(f"{name}: {time.monotonic() - began:.2f} s")
    return result


def readme_blocks(heading):
    """The fenced blocks in a section of README.md."""
    readme = (Path(__file__).parent.parent / "README.md").read_text()
    section = readme.split(f"# {heading}\n")[1].split("\n##")[0]
    return re.findall(r"```\w+\n(.*?) *```", section, re.DOTALL)
