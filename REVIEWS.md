# Reviews

## 2027-01-07, at c607368

Two bugs, both in withdrawing an entry with many links to it while memory is full or nearly so. This
script shows both. Run it in an empty folder, with `PROGRAM` set to the built server, `PORT` to a
free port and `PYTHONPATH` to test/.

```python
import sys
from harness import Client, entry, put_line, start_server

def puts(after, count):
    """Each entry links to two earlier ones, and every 16th to each of entries 1 to 4."""
    def targets(id):
        hub = [id % 16] if 1 <= id % 16 <= 4 and id <= 160_000 else []
        return [id - 1, id // 2 + 3, *hub] if id > 10 else []
    return [put_line(entry(id, "kupu", targets(id))) for id in range(after + 1, after + count + 1)]

def last_reply(lines):
    held.append(Client("editor", "hine"))
    try:
        return held[-1].ask_all(lines)[-1]
    except OSError as error:
        return error

most, has_batches, saved, held = int(sys.argv[1]), len(sys.argv) > 2, 0, []
server = start_server(STET_MEMORY="256M")
try:
    loader = Client("editor", "hine")
    while saved < most and loader.ask_all(["BEGIN", *puts(saved, 1000), "COMMIT"])[-1] == "OK 1000":
        saved += 1000
    if has_batches:
        for count in [20_000, 5_000, 1_000]:
            while last_reply(["BEGIN", *puts(saved, count)]) == f"HELD {count}":
                pass
        last_reply(["BEGIN", *(f"WITHDRAW {id} public" for id in range(1001, 16_001))])
    for id in [1, 2, 3, 4, 4]:
        print(saved, id, last_reply([f"WITHDRAW {id} school public archive"]))
finally:
    server.kill()
```

### Bug 1: with memory full, a `WITHDRAW` gets no reply and isn't saved
- **Input:** the script with `200000`. In 256 MB, it loads entries until a batch gets `ERR down`,
  at 168,000. Entries 1 to 4 each have just under 10,000 links to them, from all over the
  dictionary. It then sends `WITHDRAW id school public archive` for each.
- **Right answer:** `OK 2` each time. README.md says that a `WITHDRAW` uses a reserve when memory is
  full, and gives a size only for the disk's. It also says that each request gets one line in reply,
  so even a withdrawal that can't be saved should get `ERR down`.
- **What it did:** entry 1 got `OK 2`. For 2, 3 and 4, the connection was reset with no reply, and
  again on each retry. The log said `task stopped: Memory`. **Apps were still sent those entries.**
  Sent as a batch, the withdrawal got `ERR down`. After a restart, it could still happen.
- **How far it goes:** it also happened at 155,000 entries, before any addition had been refused,
  and in 512 MB at 447,000. It didn't with 4,000 links to each. Withdrawing from one audience at a
  time worked, but nothing tells the editor to try that.

### Bug 2: open batches can stop another editor's withdrawal
- **Input:** the script with `130000 batches`. On 130,000 entries, other connections hold as many
  `PUT`s in open batches as the server takes, and 15,000 `WITHDRAW`s. Then come the same withdrawals.
- **Right answer:** `OK 2` for each entry, as with `130000` alone. NOTES.md's rule 13 is "Open
  batches never leave too little memory for another editor's withdrawal."
- **What it did:** 1, 2 and 3 got `OK 2`. For 4, the connection was reset on every try, and apps
  were still sent the entry. Once the batches were aborted, it got `OK 2`.

### For the owner to decide
README.md or NOTES.md names each of these gaps, and each could hurt a user.
- **A stalled app is still given withdrawn text.** An app sent `FOLLOW` and read nothing. An entry
  600 steps in was withdrawn, and 20 seconds later its step was still in the send buffer on the
  server's machine. The app then got it, and the removal after it. SPEC.md says "never sent".
- **A restore publishes withdrawn entries again.** After one, a new school app was sent an entry
  that had been withdrawn since the backup. The server keeps no list of the withdrawals to repeat.
- **After a restore, an app without marks can get a broken link, with no warning.** `FOLLOW 3` got
  `OK 3`, and then a link to an entry that this copy never had.
- **A withdrawal can wait longer behind a batch than NOTES.md's "about two seconds".** Relinking
  20,000 entries took 5 s to commit. Replacing 25 hidden links in each of 25,000 took 10 s to
  preview, and 11 s to commit.
- **The disk's reserve may be too small for the largest withdrawal.** I couldn't try this one, as I
  had no disk to fill.

### What else I tried, with no bug found
- 3,000 random edits and batches against a model of my own, with kills and restores. It checked
  previews, step counts, each audience's copy and its replies to `UPDATED`.
- Odd JSON and text, ids at their limits, CRLF, lines that were cut off or split around a new step,
  the 60 seconds for a line, odd token lists, and both of README.md's examples.
- Batches at their limits, with random links, and restarts as memory filled.
- 20,000 entries saved by the build from before times, which kept their marks and got `OK unknown`.
- Data files that were cut short or missing, a linked data folder, a second server on it, and one
  that was replaced while in use. The server kept every edit, gave `ERR down` or wouldn't start.
  Copying a backup over a running server's files got `OK`s for later edits, and then it wouldn't
  start.
