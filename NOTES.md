# Notes

## Open questions about the spec
None.

## Rules that must always hold
1. An app is only sent what's approved for its audience now. Withdrawn text is never sent again, even on replay from an old position.
2. An app's copy never has a link without both of its ends, so links to an entry are removed before the entry is. Once the app has read to the end, it has just what's approved for its audience. If it uses marks, and starts over when it's told to, that holds even after a restore or a change of audience. Without marks, it holds only for a copy that was built from that feed.
3. An app that gives its true position and mark is never made to start over, unless data was restored or it has moved to another feed.
4. Spelling, including macrons, arrives unchanged.
5. What an app is sent, with its positions, marks and times, doesn't depend on what's hidden from its audience, or on the order of a batch's edits. So an edit that makes no difference to an audience adds no step to its feed, and a mark can't be used to check a guess at withdrawn text.
6. An edit or a withdrawal that the server has acknowledged is never lost, and nor is a position that an app has confirmed. Once `FOLLOW position` has had its `OK`, the app never resumes past there, unless it has confirmed that since.
7. An edit or a batch is saved whole, together with its entries' times, or not at all, even through a crash. Until it's saved, none of it reaches an app or changes a time, and a feed's latest position is never inside it.
8. If nothing changes in between, `COMMIT` does just what `PREVIEW` said.
9. Only editors change the dictionary, and one who is working from an old version can't undo a withdrawal by accident. One who sends back an old reply to `GET` can't, even after a restore.
10. Given 256 MB and a working disk with room, apps can't keep editors from signing in, and neither apps nor open batches can stop a withdrawal.

## Other rules

### Entries
- Entries are never deleted. One that's withdrawn from every audience stays in the editors' records.
- Spellings aren't normalized, so `ā` and `a` with a combining macron stay distinct. Two entries may share a headword.
- `WITHDRAW` raises the revision even if those audiences couldn't see the entry.
- A stamp goes by what the entry holds. So a reply from before a restore is still good if the entry has come to be exactly the same again, revision included.
- A `stamp` that's null counts as left out, and one that isn't in the form that `GET` gives gets `ERR invalid`.

### Feeds
- A complete feed step is one line of the feed. An app may stop after any line.
- An entry with no senses for an audience is still sent to it, as a headword alone.
- An app can tell that something was withdrawn, and a withdrawn entry's id, but not its text or what a withdrawn link joined.
- `FOLLOW` from before the confirmed position moves that position back, and nothing else does. If that can't be saved, it gets `ERR down` and doesn't start. Any other `FOLLOW` works even while the disk is bad.
- A mark is good only at the position that it was sent for, and for any app of that audience. One step may come with different marks as its feed grows, and each stays good.
- An entry's time is read from the clock when its change gets its turn to be saved. If the clock has been set back, a later change may have an earlier time.
- Putting an entry's senses in another order counts as updating it.

### Errors
- After `HELLO`, a request with the wrong number of arguments is no request at all, and nor is a line that isn't UTF-8, so both get `ERR unknown`. The exceptions get `ERR invalid`: a `PUT` whose entry can't be read, and any malformed `PUT` or `WITHDRAW` in a batch.
- `PREVIEW` of an unknown audience gets `ERR batch` outside a batch, and `ERR spoiled` in a spoiled one.
- A `PREVIEW` gets `ERR down` if there's no memory to work it out. No error from a `PREVIEW` spoils its batch.
- `PREVIEW` doesn't say whether there's room to save the batch, so `COMMIT` may still get `ERR down`.

### The reserve
- A `PUT` counts as only taking something away if the senses that it keeps have the same text and order. One that changes nothing doesn't count.
- When the disk is full, the store also lets through a `PUT` that takes a link or an entry out of a feed, even if it adds something else.
- A batch that both removes and adds something gets `ERR down` if the disk is already full. If it's the write that fills the disk, the store may let it use the reserve.

### Data from earlier builds
- The first start on data from before there were marks has to write to it, and exits with 1 if it can't, as on a full disk. Restoring a backup from before then makes every mark stale.
- The first start on data from before there were times has to write a small record to its log. On a full disk that works if the log has room left, and otherwise the server exits with 1 and loses nothing.
