# Reviews

## 2027-01-07, at c607368

Two bugs, both in withdrawing an entry with many links to it while memory is full or nearly so. This
script shows both. Run it in an empty folder, with `PROGRAM` set to the built server, `PORT` to a
free port and `PYTHONPATH` to test/.

```python
import sys
from harness import Client, entry, put_line, start_server

def puts(after, count):
    """Each entry links to two earlier ones, and every 16th to each of entries 1 to 4."""
    def targets(id):
        hub = [id % 16] if 1 <= id % 16 <= 4 and id <= 160_000 else []
        return [id - 1, id // 2 + 3, *hub] if id > 10 else []
    return [put_line(entry(id, "kupu", targets(id))) for id in range(after + 1, after + count + 1)]

def last_reply(lines):
    held.append(Client("editor", "hine"))
    try:
        return held[-1].ask_all(lines)[-1]
    except OSError as error:
        return error

most, has_batches, saved, held = int(sys.argv[1]), len(sys.argv) > 2, 0, []
server = start_server(STET_MEMORY="256M")
try:
    loader = Client("editor", "hine")
    while saved < most and loader.ask_all(["BEGIN", *puts(saved, 1000), "COMMIT"])[-1] == "OK 1000":
        saved += 1000
    if has_batches:
        for count in [20_000, 5_000, 1_000]:
            while last_reply(["BEGIN", *puts(saved, count)]) == f"HELD {count}":
                pass
        last_reply(["BEGIN", *(f"WITHDRAW {id} public" for id in range(1001, 16_001))])
    for id in [1, 2, 3, 4, 4]:
        print(saved, id, last_reply([f"WITHDRAW {id} school public archive"]))
finally:
    server.kill()
```

### Bug 1: with memory full, a `WITHDRAW` gets no reply and isn't saved
- **Input:** the script with `200000`. In 256 MB, it loads entries until a batch gets `ERR down`,
  at 168,000. Entries 1 to 4 each have just under 10,000 links to them, from all over the
  dictionary. It then sends `WITHDRAW id school public archive` for each.
- **Right answer:** `OK 2` each time. README.md says that a `WITHDRAW` uses a reserve when memory is
  full, and gives a size only for the disk's. It also says that each request gets one line in reply,
  so even a withdrawal that can't be saved should get `ERR down`.
- **What it did:** entry 1 got `OK 2`. For 2, 3 and 4, the connection was reset with no reply, and
  again on each retry. The log said `task stopped: Memory`. **Apps were still sent those entries.**
  Sent as a batch, the withdrawal got `ERR down`. After a restart, it could still happen.
- **How far it goes:** it also happened at 155,000 entries, before any addition had been refused,
  and in 512 MB at 447,000. It didn't with 4,000 links to each. Withdrawing from one audience at a
  time worked, but nothing tells the editor to try that.

### Bug 2: open batches can stop another editor's withdrawal
- **Input:** the script with `130000 batches`. On 130,000 entries, other connections hold as many
  `PUT`s in open batches as the server takes, and 15,000 `WITHDRAW`s. Then come the same withdrawals.
- **Right answer:** `OK 2` for each entry, as with `130000` alone. NOTES.md's rule 13 is "Open
  batches never leave too little memory for another editor's withdrawal."
- **What it did:** 1, 2 and 3 got `OK 2`. For 4, the connection was reset on every try, and apps
  were still sent the entry. Once the batches were aborted, it got `OK 2`.

### For the owner to decide
README.md or NOTES.md names each of these gaps, and each could hurt a user.
- **A stalled app is still given withdrawn text.** An app sent `FOLLOW` and read nothing. An entry
  600 steps in was withdrawn, and 20 seconds later its step was still in the send buffer on the
  server's machine. The app then got it, and the removal after it. SPEC.md says "never sent".
- **A restore publishes withdrawn entries again.** After one, a new school app was sent an entry
  that had been withdrawn since the backup. The server keeps no list of the withdrawals to repeat.
- **After a restore, an app without marks can get a broken link, with no warning.** `FOLLOW 3` got
  `OK 3`, and then a link to an entry that this copy never had.
- **A withdrawal can wait longer behind a batch than NOTES.md's "about two seconds".** Relinking
  20,000 entries took 5 s to commit. Replacing 25 hidden links in each of 25,000 took 10 s to
  preview, and 11 s to commit.
- **The disk's reserve may be too small for the largest withdrawal.** I couldn't try this one, as I
  had no disk to fill.

### What else I tried, with no bug found
- 3,000 random edits and batches against a model of my own, with kills and restores. It checked
  previews, step counts, each audience's copy and its replies to `UPDATED`.
- Odd JSON and text, ids at their limits, CRLF, lines that were cut off or split around a new step,
  the 60 seconds for a line, odd token lists, and both of README.md's examples.
- Batches at their limits, with random links, and restarts as memory filled.
- 20,000 entries saved by the build from before times, which kept their marks and got `OK unknown`.
- Data files that were cut short or missing, a linked data folder, a second server on it, and one
  that was replaced while in use. The server kept every edit, gave `ERR down` or wouldn't start.
  Copying a backup over a running server's files got `OK`s for later edits, and then it wouldn't
  start.

## 2027-01-07, at 1d38c7e

Five more bugs, numbered on from the review above, whose two are still open. This script shows bugs
4 to 6, and is run in the same way as that review's.

```python
import random, sys, time
from contextlib import suppress
from harness import Client, entry, put_line, start_server, tokens

def ask(*lines):
    editor = Client("editor", "hine")
    editor.socket.settimeout(300)
    try:
        return editor.ask_all(lines)[-1]
    except OSError as error:
        return error

def load(entries, size):
    for at in range(0, len(entries), size):
        assert ask("BEGIN", *map(put_line, entries[at:at + size]), "COMMIT").startswith("OK")

def slow_apps():
    load([entry(id, "tapu", senses=["a" * 4000] * 100) for id in range(1, 31)], 5)
    load([entry(id, "kupu", [1]) for id in range(100, 10_100)], 2000)
    apps = [Client("public", f"app{n}") for n in range(150)]
    for app in apps:
        app.send("FOLLOW 0 -")
    for second in range(1, 151):
        time.sleep(1)
        for app in apps:
            with suppress(OSError):
                app.socket.recv(30_000)
        if second % 10 == 0:
            print(ask("WITHDRAW 1 school public archive"))

def long_entries():
    load([entry(id, "kupu", senses=["a" * 900] * 4) for id in range(1, 20_001)], 2000)
    edits = ["BEGIN", *(f"WITHDRAW {id} school" for id in range(1, 20_001))]
    print(ask(*edits, "PREVIEW school")[:60], [ask(*edits, "COMMIT") for _ in range(3)])

def many_links():
    def draft(id, revision, count):
        links = [{"to": to, "audiences": []} for to in random.sample(ids, count) if to != id]
        return {**entry(id, "kupu"), "revision": revision, "audiences": [], "links": links}
    ids = range(1, 25_001)
    load([entry(30_000, "tapu"), *(draft(id, 0, 0) for id in ids)], 2500)
    load([draft(id, 1, 200) for id in ids], 2500)
    editor = Client("editor", "hine")
    editor.begin([put_line(draft(id, 2, 0)) for id in ids])
    editor.send("COMMIT")
    time.sleep(0.5)
    began = time.monotonic()
    print(ask("WITHDRAW 30000 school"), time.monotonic() - began, editor.read())

server = start_server(STET_MEMORY=sys.argv[2], PUBLIC_TOKENS=tokens(f"app{n}" for n in range(150)))
try:
    globals()[sys.argv[1]]()
finally:
    server.kill()
```

### Bug 3: after a restore, an edit from before a withdrawal undoes it, with no warning
- **Input:**
  1. Save 1 `tapu` for everyone (`OK 1`), and take a backup.
  2. An editor corrects its sense (`OK 2`), and keeps the reply to `GET 1`, which has revision 2.
  3. Another sends `WITHDRAW 1 school public` (`OK 3`).
  4. Restore the backup, and repeat the withdrawal as README.md says to (`OK 2`).
  5. The first editor `PUT`s the version that they kept.
- **Right answer:** a refusal, like the `ERR conflict 3` that the same `PUT` gets before the restore.
  NOTES.md's rule 6 is that an editor "who is working from an old version can't undo a withdrawal by
  accident". README.md's advice on restores has no warning about what editors still hold.
- **What it did:** `OK 3`. **A new school app was then sent `tapu`.**

### Bug 4: slow apps can stop a withdrawal, though the dictionary is small
- **Input:** the script with `slow_apps 256M`. There are 30 of the largest entries, and 10,000 links
  to the first, in about 24 MB. 150 public apps each read their feed at 30 KB a second.
- **Right answer:** `OK 2`, as with no apps. Every request should get a reply, and apps shouldn't be
  able to keep an entry published.
- **What it did:** as in bug 1, the connection was reset with no reply and nothing was saved. That
  went on for as long as the apps kept reading, which I tried for 150 s. If they read nothing, it
  lasted a minute. Unlike bugs 1 and 2, it needs no full dictionary and no open batch.
- **How far it goes:** it didn't happen with 100 stalled apps, with 4,000 links, or with 400 stalled
  apps in 512 MB. Withdrawing from one audience worked.

### Bug 5: a batch of withdrawals that's within every limit can never be saved
- **Input:** the script with `long_entries 8G`. One batch withdraws 20,000 entries of 3.6 KB each
  from schools. That's 20,000 edits, under 500 KB of lines and 20,000 steps.
- **Right answer:** `OK 20000`. It's within README.md's three limits, memory and disk are nearly
  empty, and `PREVIEW` lists the removals (rule 12).
- **What it did:** `ERR down` every time, which README.md says to answer by sending it again. **All
  of the entries stayed published.** The log said that a change can write at most 67108864 bytes.
- **How far it goes:** 18,000 such entries worked. A batch of just 200 `WITHDRAW`s failed, when they
  were of the largest entries.

### Bug 6: a batch that drops links holds up withdrawals for a minute, and then fails
- **Input:** the script with `many_links 8G`. 25,000 hidden entries have 200 links each, and one
  batch takes those links away. It's within the limits, and adds no steps.
- **Right answer:** `OK 25000`. NOTES.md says that other writes wait "about two seconds for the
  largest", and README.md that the largest take about 200 MB.
- **What it did:** another editor's `WITHDRAW` waited about a minute, and the `COMMIT` then got
  `ERR down`. With 20 links left in each entry, `PREVIEW` and `COMMIT` each took 50 s to get
  `ERR down`, and the log said that the work ran out of memory at 512 MB.

### Bug 7: README.md's script for loading a file can print `OK` when nothing was saved
- **Input:** run it on 20,000 entries, and kill the server just after its reply to `PREVIEW`.
- **Right answer:** an error. README.md says that it prints `OK count`, or the first error.
- **What it did:** it printed the preview, `OK {"added":[1,2,3,…`, and exited with 0. After a
  restart, the dictionary was empty.

### For the owner to decide
- **The disk's reserve is too small for the largest withdrawal,** as NOTES.md says and the last
  review couldn't try. With 16-digit ids and 10,000 links, `WITHDRAW id school public archive` got
  `ERR down`. One at a time, two audiences worked, and the third kept the entry until there was
  space. With ids of up to six digits it fitted, but an app's `CONFIRM` then got `ERR down`. The
  reserve also ran out after about 1,600 ordinary withdrawals.
- **Apps can take every connection, and then no editor can withdraw anything.** In 256 MB, with 512
  apps following, an editor at the same address kept getting `ERR busy`. Everyone has the same
  address behind the tunnel that README.md advises, and it doesn't mention this limit.
- **Feeds only grow.** After 2,000 linked entries were withdrawn and approved again 153 times, each
  feed had 2.4 million steps for a new app to read, and the next batch got `ERR down` in 256 MB.

### What else I tried, with no bug found
- A full disk, by failing the built server's writes with `ENOSPC` past a quota: kills and restarts
  while it was full, batches too large for the reserve or for the space left, and freeing space.
- Four minutes of batches, edits, `CONFIRM`s and stalled apps all at once in 256 MB, with eight
  kills. No acknowledged edit was lost, and `LIST` and `STATUS` were the same after each restart.
- With memory full: withdrawing all of 125,000 linked entries, and restarting after batches of
  withdrawals of up to 60 MB.
- `SIGTERM` during a large `COMMIT`, `UPDATED` during a long one, and 98,000 links to the largest
  entries.
