# Dictionary feeds by audience

This is a TCP server that gives each app of a Māori dictionary only the material that's approved
for its readers. Editors save entries, senses and cross-references (links), and mark each for any of
three audiences: `school`, `public` and `archive`. No audience includes another.

Each audience has a stored feed of what it may see. An app follows that feed to keep its own copy of
the dictionary, and confirms its position as it reads. When editors withdraw an entry, the feed
removes its links and then the entry, and its text isn't sent again, even on a replay. If they
approve it again, the entry and its links come back.

## Trying it

Build the server, and start it with one editor and one school app:

```bash
stet build
export EDITOR_TOKENS=hine:example-editor-token SCHOOL_TOKENS=kura:example-school-token
tmp/main --listen 127.0.0.1:7070 --data data
```

Then run this in bash, in another terminal. The editor saves two entries, the school app follows its
feed, and the editor withdraws one of them:

```bash
exec 3<> /dev/tcp/127.0.0.1/7070 4<> /dev/tcp/127.0.0.1/7070
editor() { echo "$1" >&3; head -n 1 <&3 | sed 's/^/editor: /'; }
app() { echo "$1" >&4; timeout 1 cat <&4 | sed 's/^/app: /'; }

editor 'HELLO editor example-editor-token'
editor 'PUT {"id":1,"revision":0,"headword":"hapū","audiences":["school","archive"],"senses":[]}'
editor 'PUT {"id":2,"revision":0,"headword":"whānau","audiences":["school","archive"],"senses":[{"text":"family","audiences":["school"]},{"text":"a note","audiences":["archive"]}],"links":[{"to":1,"audiences":["school"]}]}'
app 'HELLO school example-school-token'
app 'FOLLOW'
editor 'WITHDRAW 1 school'
app 'CONFIRM 5'
```

Starting from empty data, it prints what each of them is sent. The school app never sees the
archive's note, and it loses the link before it loses the entry.

```text
editor: OK
editor: OK 1
editor: OK 1
app: OK
app: OK 0
app: STEP 1 {"type":"entry","id":1,"headword":"hapū","senses":[]}
app: STEP 2 {"type":"entry","id":2,"headword":"whānau","senses":["family"]}
app: STEP 3 {"type":"link","link":3,"from":2,"to":1}
app: PAUSE 3 3
editor: OK 2
app: STEP 4 {"type":"unlink","link":3}
app: STEP 5 {"type":"remove","id":1}
app: PAUSE 5 5
app: OK 5
```

## Running it

The server listens at `--listen`, and keeps everything in the folder `--data`. Ctrl-C or SIGTERM
stops it. It reads these settings as it starts:
- `EDITOR_TOKENS`, `SCHOOL_TOKENS`, `PUBLIC_TOKENS` and `ARCHIVE_TOKENS` each hold `name:token`
  pairs, with commas between them. Only the first is required, and no two roles may share a token.
  Make real tokens from 16 random bytes, and give each copy of the dictionary its own name.
- `STET_MEMORY` is the most memory that it may use. Allow at least `256M`, and see
  [Limits](#limits) for when you need more.
- `DATA_THERE=1` stops it from starting new feeds if the data folder is missing. Set it after the
  first start.

There's no TLS, so use a tunnel between machines. If the server can't start, it exits with 2 for a
bad setting, 3 if another server is using the data, 4 if the data is damaged, and 1 for anything
else.

### Taking a backup

Stop the server, copy its data folder to a new name, and start it again. The copy has every
audience's material in it, so keep it as private as the original.

```bash
cp -a data backup
```

**Take a backup before you upgrade the server.** Once a newer build has run on the data, an older
one may refuse it or misread it. To go back, restore that backup and run the older build on it.

### Restoring a backup

**A restore undoes every edit since the backup, withdrawals included,** and the server has no list
of them. So editors must make those withdrawals again before any app connects.

1. Stop the server. Never copy a backup over the files of one that's running.
2. Move the data aside, and put a copy of the backup in its place:
   ```bash
   mv data data-before-restore && cp -a backup data
   ```
3. Start the server on a port that apps don't use, and have editors repeat the withdrawals. They
   should also `GET` any entry again that they hold without its `stamp`.
4. Start it on its usual port. Apps that use [marks](#apps) are told to start over if they need to.
   Any other app's copy has to be emptied by hand.

### Loading a file of entries

Put one entry's JSON on each line of `entries.jsonl`, in any order. This bash script sends them as
one batch:

```bash
[ -r entries.jsonl ] || { echo "Can't read entries.jsonl." >&2; exit 1; }
expected=$(($(awk NF entries.jsonl | wc -l) + 4))
exec 3<> /dev/tcp/127.0.0.1/7070
{
  printf 'HELLO editor example-editor-token\nBEGIN\n'
  awk 'NF { print "PUT " $0 }' entries.jsonl
  printf 'PREVIEW school\nCOMMIT\n'
} >&3 &
head -n "$expected" > replies.txt <&3

# The last reply counts only if every reply arrived whole.
last=$([ "$(wc -l < replies.txt)" -eq "$expected" ] && tail -n 1 replies.txt)
if [[ $last == 'OK '* ]]; then echo "$last"; exit 0; fi
if grep -m 1 '^ERR' replies.txt; then exit 1; fi
if [[ $last == OK ]]; then echo OK; exit 0; fi  # That's the reply to ABORT.
echo 'The connection ended, so the batch may not be saved.'
exit 1
```

If the batch was saved, that prints `OK count` and exits with 0. Otherwise it prints the first
error, or that the connection ended, and exits with 1. In `replies.txt`, a `HELD n` before the error
says how many entries were taken.

To check the file without saving it, send `ABORT` in place of `COMMIT`. A good file then prints just
`OK`, and its preview is in `replies.txt`. The `&` lets replies be read while the file is sent, or
both sides would end up waiting to write.

## The protocol

Lines are UTF-8, and a request may end with LF or CR LF. The first is `HELLO role token`, where the
role is `editor` or an audience. Each request gets one line in reply, `OK …`, `HELD n` or `ERR …`,
and a write is on disk before its `OK`.

### Editors

| Request | Reply |
|-|-|
| `PUT entry` | `OK revision`. It adds or replaces the whole entry, which is JSON as in [Trying it](#trying-it). |
| `WITHDRAW id audience…` | `OK revision`. It takes the entry from those audiences, whatever its revision. |
| `GET id` | `OK entry`, ready to edit and `PUT` back. |
| `LIST [after-id]` | `OK […]`, with the ids, headwords and audiences of the next 1,000 entries. |
| `STATUS` | `OK […]`, with each app's confirmed position and its feed's latest one. |

Editors choose ids, from 1 to 2^53 − 1. `revision` is the one that the edit started from, or 0 for a
new entry, so sending a `PUT` twice is safe. To withdraw a sense or a link, `PUT` the entry with
that audience taken off it. An audience sees a sense only if it sees the entry too, and a link only
if it sees both ends too.

`GET` adds one field, `stamp`, which says just what it showed. **Leave it in when you `PUT` the
entry back.** You then get `conflict` if the saved entry is no longer that one, even where a restore
has led to the same revision again. A restart makes no difference to it. A `PUT` without a stamp, or
whose `id` or `revision` you've changed, lacks this protection. It's judged by its revision alone,
so after a restore it can undo a withdrawal.

### Batches

A batch is saved whole or not at all. Until then its edits change nothing, and lock nothing.

| Request | Reply |
|-|-|
| `BEGIN` | `OK`. It opens a batch on this connection. |
| `PUT` or `WITHDRAW` | `HELD n`, counting from 1. |
| `PREVIEW audience` | `OK {…}`, with what `COMMIT` would now do for that audience. The batch stays open. |
| `COMMIT` | `OK count`. It saves every edit, and raises each entry's revision by one. It ends the batch, whatever the reply. |
| `ABORT` | `OK`. It discards the batch, as losing the connection does. |

    OK {"added":[3],"changed":[2],"removed":[1],"linked":[[2,3]],"unlinked":[[2,1]]}

`changed` has the entries that stay visible with a different headword or senses. Links are
`[from,to]`, and include those from entries outside the batch. Each list is in rising order. The
audience's feed gets one step for each item, with no other edit's between them: `unlink` by link
number, `remove` by id, `entry` by id, and then `link` by `from` and `to`.

An edit that's malformed, repeats an id or goes over the batch's [limits](#sizes) on edits and lines
gets `ERR invalid`, and one that there's no memory to hold gets `ERR down`. Either spoils the batch,
so it's safe to send `COMMIT` without waiting for the replies.

`COMMIT` and `PREVIEW` first give `ERR too_big` if the batch would rewrite too much. Next they check
each edit in order for `conflict` or `missing`, against what's saved. Then they check each `PUT` for
`bad_link` or `crowded`, against what the whole batch would leave. Last, they give `ERR too_big` if
it would add too many steps to a feed. Split a batch that's too big. If `COMMIT` gets `ERR down`,
`GET` one of its entries to see whether the batch was saved.

### Apps

| Request | Reply |
|-|-|
| `FOLLOW position mark` | `OK position`, and then the steps after it, each with a mark. An empty copy sends `FOLLOW 0 -`. |
| `FOLLOW position` | The same, without marks. |
| `FOLLOW` | The same, without marks, from the position that this app last confirmed. |
| `CONFIRM position` | `OK position`. It says that the app has stored every step up to there. |
| `UPDATED id` | `OK time`, as in `OK 2027-01-07T09:05:00Z`, or `OK unknown`. It says when the entry was last updated. |

Steps come as `STEP position json`, numbered without gaps, and new ones are pushed as they're saved.
They may arrive before the reply to a request. `PAUSE position latest` says that the server has
stopped, because the app has caught up or has 1,000 steps unconfirmed. Answer it with `CONFIRM`.

| `type` | What the app does |
|-|-|
| `entry` | Adds entry `id`, or replaces its `headword` and all of its `senses`. Its links stay. |
| `link` | Adds a link `from` one entry `to` another, under the number `link`. |
| `unlink` | Removes the link with that number, if it has it. |
| `remove` | Removes entry `id`, if it has it. |
| `skip` | Nothing. A later step has undone or repeated this one. |

Store the position together with the copy, and never apply a step to a copy that's already past it.
A replay isn't a history: an old step has the text that's approved now, or has become a `skip`.

**If a connection ends partway through a line, drop that part and resume.** While slow apps are
holding many long steps, the server sends others in pieces. If the app's text for that entry changes
before the line is finished, the server resets the connection.

**Use marks.** An app without them isn't protected: after a restore or a change of audience, it may
get broken links, miss entries and keep text that it shouldn't have. A mark is one more field of a
step, and has 1 to 64 ASCII letters and digits:

    STEP 5 {"type":"remove","mark":"5x0c9d4be1f27a86355e10d7c2a4b8f963","id":1}

Store the mark of the last step that you applied, even a `skip`, together with the position, and
send both when you reconnect. What's said of `FOLLOW position` holds with a mark too.

If the reply is `ERR stale`, empty the copy and send `FOLLOW 0 -`. A copy that was built without
marks has to start over once too. Edits, withdrawals, restarts, crashes, a full disk and long
absences never make a mark stale. Nor does a restore, if the mark was sent before the backup was
taken. At position 0, any word will do as the mark.

An app's connections share its confirmed position, as after a reconnect. A `CONFIRM` is refused if
it's behind that position, or if the app has sent `FOLLOW position` on another connection since this
one's `FOLLOW`. The feed goes on either way, as it does after `ERR down`, and a new `FOLLOW` lets
that connection confirm again. An app may have four connections, and signing in on a fifth closes
the oldest.

`UPDATED` gives the server's clock, in UTC and rounded down to the second, when the entry was added
or its headword or senses last changed. It goes by what the app's audience may see:
- An entry that's hidden from the audience, or withdrawn, gets `ERR missing`, as an unused id does.
- An entry counts as added each time that it becomes approved for the audience. Approving or
  withdrawing one of its senses for the audience counts as a change.
- Changing only links or hidden senses doesn't count, and nor does saving an entry as it was.
- A batch's changes all have the time of its `COMMIT`.
- An entry that was last updated before the server kept times gets `OK unknown`.

It works before or after `FOLLOW`, and on a full disk, and moves no position. The time is for what's
saved now, so an app that's behind its feed may have older text. Ask again after an `entry` step.

### Errors

| `ERR …` | Meaning |
|-|-|
| `invalid why` | An argument is malformed or over a limit, or the entry has an unknown field. |
| `missing` | There's no such entry, or the app may not see it. |
| `conflict revision` | The entry has changed since. `GET` it again. |
| `bad_link id` | A link is to its own entry, to no entry, or is listed twice. |
| `crowded id` | Too many entries link to that one. |
| `entry id reason` | The batch's edit of that entry has one of the four errors above. Nothing is saved. |
| `too_big` | The batch would rewrite too much, or add too many steps to one of the feeds. Nothing is saved. |
| `batch` | `BEGIN` came inside a batch, or `PREVIEW`, `COMMIT` or `ABORT` outside one. Nothing changes. |
| `spoiled` | One of the batch's edits was refused. End it, and start again. |
| `position` | The feed hasn't got that far, or a `CONFIRM` goes back, is past what was sent, or is from before the app's latest `FOLLOW position`. |
| `stale` | The mark is made up, is from another audience's feed or another dictionary's, or was sent when the feed had a step that a restore has since lost. Nothing changes, and the connection stays open. |
| `down` | The write may or may not have been saved. Send it again. |
| `denied`, `busy`, `unknown`, `too_long` | A bad `HELLO`, no room or too many wrong tokens, no such request, or an oversized line. The connection closes. |

## Limits

### When a withdrawal is late

- **An entry isn't withdrawn until you get `OK`.** After `ERR down`, apps may still be sent its
  text, so send the withdrawal again.
- **A stalled app gets what was already on its way.** A withdrawal can't call back steps that have
  been written to an app's connection, or the one that's being written. If the app has stopped
  reading, that may be hundreds of steps. It gets those, and then the removal.
- **A withdrawal waits behind a large batch,** as every write does while a `PREVIEW` or a `COMMIT`
  is worked out. That's about two seconds for 20,000 new entries, and over half a minute for a batch
  that replaces two million links. Apps are sent their steps meanwhile.

### Memory and disk

When memory or the disk is full, a `PUT` or a batch that adds data gets `ERR down`. A `WITHDRAW`, a
`PUT` that only takes audiences, senses or links away, a batch of just those, and a `CONFIRM` use a
reserve.

- **Feeds only grow, until memory is full.** No position is ever dropped, so that an app can resume
  after any absence. Even a withdrawal adds steps, and a new app has to read them all. Nothing
  shortens a feed, so the only cure is to allow more memory.
- **Memory counts as full** at 70% of `STET_MEMORY`, less 56 MB and 14 bytes for each link in each
  feed. The edits in open batches count toward that, so they can make another editor's addition get
  `ERR down`.
- **Large batches need at least 512 MB.** 20,000 short entries take about 200 MB while they're
  saved. Withdrawing 20,000 of 3.6 KB needs 640 MB in all, and the very largest batch takes over
  1 GB. One gets `ERR down` if that isn't free, so split it or allow more.
- **While memory is full,** batches that only take things away may hold 12 MB more between them,
  which is about 20,000 `WITHDRAW`s. Beyond that, twelve batches of up to 8,000 bytes are held at
  once, and any number of up to 200 bytes. If one is too large to save in the reserve, it gets
  `ERR down`, and you can send its edits in smaller batches or alone.
- **The reserve of memory has no room** for editors who leave many long lines unfinished or long
  replies unread, or for feeds that have grown past what memory holds.
- **The disk's reserve runs out,** and withdrawals then get `ERR down` too, so free some space soon.
  It's about 1 MB in all, which is two of the largest entries. Withdrawing an entry with 10,000
  links to it takes up to 900 KB, and may not fit. Withdrawing senses can use only about 600 KB.
- **While the disk is full,** each app may save its position 100 times a day, and then gets
  `ERR down`.

### Sizes

- An entry may have a headword of 500 bytes, 100 senses of 4,000 bytes and 200 links, and 10,000
  entries may link to it.
- A batch may have 25,000 edits, whose lines total 20,000,000 bytes without their endings.
- A batch may rewrite 100,000,000 bytes. Each entry that it edits, even by `WITHDRAW`, counts as the
  bytes of its headword and senses, as the batch would leave them. A `PUT` adds 50 for each link
  that its entry has now.
- A batch may add 100,000 steps to each feed.
- A `HELLO` may be 1,024 bytes long, an app's other lines 256 bytes, and an editor's 4 MiB.

### Connections

- **In 256 MB, 480 apps fit,** or fewer if some have several connections. The limit is two
  connections for each MB, less 32. If the process may open few files, it's about three quarters of
  those, less 32. Past that, an app gets `ERR busy` at `HELLO`, unless it has four connections and
  so replaces its oldest. That always leaves room for at least eight editors' connections.
- Every address shares the same room for connections, which is about 800 in 256 MB. So over 300
  clients that have yet to be answered can make an editor try again.
- Steps of over 4 KB that are waiting for apps to read them may total 3 MB. Beyond that, a step is
  sent in pieces, so that no app waits for another.
- A connection is closed after 10 seconds of silence before `HELLO`, or 30 minutes after it, even if
  it has a batch open. One that's following a feed may be silent for ever. Any line has 60 seconds
  to arrive, from its first byte.

## What's proved, and what's only tested

### Proved

The proofs cover every change that the server can make, starting from empty data. They assume that:
- the store works, and saved data came about that way, which nothing checks at startup
- an app's copy was built from the feed that it's reading, which may be untrue after a restore or a
  change of audience unless the app uses marks
- there's memory and disk for each change. So they say what a withdrawal does once it's saved, and
  not that it can always be saved.

Each of these has a line of the same name under [Only tested](#only-tested), for what it leaves out.

- **Nothing leaks.** A step that's prepared for an app has only text and links that are approved for
  its audience at that moment, however old the position is. Where a long step is sent in pieces,
  each sense is the approved one for its place. Preparing a step never panics.
- **Spelling.** A step has the entry's exact headword and its approved senses in order, and they
  read back from the step's JSON unchanged.
- **An app's copy.** An app that starts empty and applies its steps in order never has a link
  without both of its ends, whatever editors do meanwhile (src/no_dangling.stet). Once it has read
  to the end, it has just the entries, senses and links that are approved for it now
  (src/up_to_date.stet).
- **No hints.** A lone `PUT` or `WITHDRAW` adds a step just if the audience can see a difference.
  The steps, their positions and the entries' stored times are the same whatever the hidden entries,
  senses and links are (src/no_hints.stet). That's about edits that were accepted at the same time
  by the clock, and says nothing of how long they take.
- **Marks.** Every step can be given a mark, which its feed accepts at that position, and no change
  that the server can make stops that. Past position 0, a `FOLLOW` with a mark starts only if one of
  the keys for the app's audience gives that mark for that very position (src/marks.stet).
- **Edits.** A `PUT` is accepted just if it's from the latest revision, its links are good, and any
  stamp for that id and revision is the saved entry's. It's then stored exactly as it was parsed. A
  `WITHDRAW` takes away just the audiences that it names, and leaves the rest of the entry alone.
  Neither touches another entry. Each change to an entry raises its revision. Only the code that
  serves a signed-in editor can make these changes.
- **Batches.** The rules about feeds and marks hold through batches too. An audience's steps depend
  only on its feed and on what it sees before and after, and not on the order of the edits or on
  anything hidden. A batch touches no other entry, and no app's position. If it edits no entry
  twice, then each edit is stored as it would be alone, one revision on, and the batch is accepted
  only if each `PUT` passes those checks of its revision and stamp, and has good links at the end.
- **Previews.** A preview's lists have just what the audience would see differently, in rising
  order. If nothing changes in between, `COMMIT` is refused just as `PREVIEW` was, or else makes its
  steps from those very lists (src/as_previewed.stet).
- **Times.** A `PUT`, a `WITHDRAW` or a batch gives its one time to each entry that it adds for an
  audience, or whose headword or senses it changes for them. No change that the server can make
  moves the time of an entry that the audience sees as before. An app's time is looked up for its
  own audience, and is missing just if that audience may not see the entry.
- **Positions.** Saving a `CONFIRM` never moves an app's position back, and only the code for
  `FOLLOW position` can rewind it. Neither moves another app's, and no `PUT` or `WITHDRAW` moves
  any.

The server also checks three things as it runs: that an entry or a link is approved when it's sent,
that an edited entry is in the feeds of just its audiences, and that each change to an entry raises
its revision.

### Only tested

- **Nothing leaks.** A step is prepared from the latest data, and written as it is. Nothing waits
  behind a slow app to be sent after its withdrawal. A long step's pieces add up to its line, and
  the line is cut off if its text changes.
- **Spelling.** A step's JSON still reads back with a mark in it.
- **An app's copy.** The steps are sent in order, and an app can resume.
- **No hints.** Marks and the other lines on the connection give no hint of what's hidden.
- **Marks.** Each step is sent with its own mark, and data from before marks is given keys. A
  restore or another feed makes a mark stale, which rests on random keys and HMAC-SHA-256.
- **Edits.** `GET` gives the right stamp. Different entries have different stamps, which rests on
  SHA-256.
- **Batches.** A batch that edits an entry twice or is past a limit is refused, a good one is
  accepted, and errors come in the order given. A batch is saved whole through a crash, and isn't
  sent before then.
- **Previews.** A preview's JSON is right, and each item gets one step, in the order given.
- **Times.** The clock is read and the reply is written correctly, and data from before times gets
  `OK unknown`. A refused edit or an unsaved batch changes no time, and times survive a crash.
- **Positions.** A `CONFIRM` from before the latest `FOLLOW position` is refused, and one app can be
  on several connections at once.

No part of these is proved:
- **Sign-in and requests.** A token works only for its role, and each request is parsed and passed
  on correctly.
- **Crashes.** Acknowledged writes survive crashes, power failures and a bad disk.
- **Room.** Withdrawals and `CONFIRM` get through a full disk or memory, within the
  [limits](#limits). Open batches and slow apps can't stop a withdrawal in 256 MB, and apps can't
  take all of the connections. Nor can one app take the disk's reserve.
- **This page's scripts.** The first example, the backup, the restore and the script for loading a
  file work as they're shown.

## Working on it

`stet prove --thorough` proves the claims, and `stet test --thorough --scripts` runs every test.

| Where in src/ | What's there |
|-|-|
| talk, editors, apps | The protocol, for a new connection and then for each role |
| state, saving | The stored data and its rules, and the ways to save a change |
| entries, dictionary, stamps | What editors write, and which edits are accepted |
| feed, publishing, feed_lines | The stored steps, those that an edit adds, and how each is sent |
| positions, marks | Where an app resumes |
| batches, planning, differences, batch_limits | An open batch, what it would do, and its limits |
| budget, room, connections | The memory budget with its reasons, and what's counted against it |
| scenes/ | Tests of the whole server on a simulated machine, with a file for each subject |
| model.tests, bare_world.tests | Random edits against a plain model, and a world with nothing hidden |

The scripts in test/ run the built server at its limits, fill its memory and kill it, and each is
named for the rule that it guards. slow/ has the batches that take minutes, to be run by hand.
NOTES.md has the rules that must always hold, and the finer points that this page leaves out.
