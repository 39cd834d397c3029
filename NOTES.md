# Notes

## Open questions about the spec
None.

## Rules that must always hold
1. An app is only sent what's approved for its audience now. Withdrawn text is never sent again, even on replay from an old position.
2. After each step of its feed, every cross-reference in an app's copy has a visible target. So links to an entry are removed before the entry is.
3. An app that has read to the end of its feed has all that's approved for its audience, and nothing else. Without marks, this and rule 2 hold only for a copy that was built from that feed.
4. Spelling, including macrons, arrives unchanged.
5. An edit or a withdrawal that the server has acknowledged is never lost, and nor is a position that an app has confirmed. Once `FOLLOW position` has had its `OK`, the app never resumes past there, unless it has confirmed that since.
6. Only editors change the dictionary, and one who is working from an old version can't undo a withdrawal by accident. One who sends back an old reply to `GET` can't, even after a restore.
7. What an app is sent, positions included, doesn't depend on what's hidden from its audience. So an edit that makes no difference to an audience adds no step to its feed, and changes none of its replies to `UPDATED`. A mark gives no hint of hidden edits either, and can't be used to check a guess at withdrawn text.
8. An app that uses marks, and starts over when it's told to, never has a broken link. Once it has read to the end, it has just what's approved for it, even after a restore or a change of audience.
9. An app that gives its true position and mark is never made to start over, unless data was restored or it has moved to another feed.
10. A batch is saved whole or not at all, even through a crash. Until it's saved, none of it reaches an app, and a feed's latest position is never inside it.
11. A saved batch's steps for an audience don't depend on the order of its edits, or on anything hidden from that audience.
12. If nothing changes in between, `COMMIT` does just what `PREVIEW` said.
13. Given 256 MB and a working disk with room, apps can't keep editors from signing in, and neither apps nor open batches can stop a withdrawal.
14. An entry's time is saved together with its change, and is the same after a restart or a crash.
15. An edit that's refused, or a batch that isn't saved, changes no time.

## Other rules
- No audience includes another. The archive gets only what's marked `archive`, and a school doesn't get what's only marked `public`.
- Steps of over 4 KB that are waiting for apps to read them may total 3 MB. Beyond that, a step is sent in pieces. No app waits for another.
- A complete feed step is one line of the feed. An app may stop after any line.
- A withdrawn entry's cross-references come back if it's approved again, since their own approval was never taken away.
- An app may be on up to four connections, which are all for one copy. So the latest `FOLLOW position` says where that copy is.
- Every address shares the same room for connections, as behind a tunnel. In 256 MB that's about 800 in all, so over 300 clients that have yet to be answered can make an editor try again.
- A feed goes on when a withdrawal gets `ERR down`. The text is still sent until the editor tries again and gets `OK`.
- The very largest withdrawal needn't fit on a full disk. With 10,000 links to an entry and 16-digit ids, it takes nearly all of the reserve.
- The apps of one audience share its feed, and each has its own confirmed position.
- An entry with no senses for an audience is still sent to it, as a headword alone.
- An app can tell that something was withdrawn, and a withdrawn entry's id, but not its text or what a withdrawn link joined.
- Spellings aren't normalized, so `ā` and `a` with a combining macron stay distinct. Two entries may share a headword.
- Entries are never deleted. One that's withdrawn from every audience stays in the editors' records.
- `WITHDRAW` raises the revision even if those audiences couldn't see the entry.
- A stamp goes by what the entry holds. So a reply from before a restore is still good if the entry has come to be exactly the same again, revision included.
- A `stamp` that's null counts as left out, and one that isn't in the form that `GET` gives gets `ERR invalid`.
- A feed never drops a position, so an app can resume after any absence, and feeds only grow.
- `FOLLOW` from before the confirmed position moves that position back, and nothing else does. If that can't be saved, it gets `ERR down` and doesn't start. Any other `FOLLOW` works even while the disk is bad.
- A mark is good only at the position that it was sent for, and for any app of that audience. One step may come with different marks as its feed grows, and each stays good.
- A feed that's running on a connection goes on as it was after `ERR stale`.
- A feed goes on after a `CONFIRM` that couldn't be saved.
- While the disk is full, each app may save its position 100 times a day, and then gets `ERR down`.
- A `PUT` counts as only taking something away if the senses that it keeps have the same text and order. One that changes nothing doesn't count.
- When the disk is full, the store also lets through a `PUT` that takes a link or an entry out of a feed, even if it adds something else.
- A connection is closed after 10 seconds of silence before `HELLO`, or 30 minutes after it, even if it has a batch open. One that's following a feed may be silent for ever. Any line has 60 seconds to arrive, from its first byte.
- A batch's 20,000,000 bytes don't include line endings.
- In a batch, a `PUT` or a `WITHDRAW` with too few arguments gets `ERR invalid` and spoils the batch. A line that's no request at all, or is over 4 MiB, still closes the connection, which discards the batch.
- `PREVIEW` of an unknown audience gets `ERR batch` outside a batch, and `ERR spoiled` in a spoiled one.
- A `PREVIEW` that gets an error leaves its batch as it was. That includes `ERR down`, when there's no memory to work it out.
- `PREVIEW` doesn't say whether there's room to save the batch, so `COMMIT` may still get `ERR down`.
- Other writes, withdrawals included, wait while a `PREVIEW` or a `COMMIT` is worked out. That's about two seconds for 20,000 new entries, and over half a minute for a batch that replaces two million links. Apps are sent their steps meanwhile.
- Held edits count toward full memory, so open batches can make another editor's addition get `ERR down`.
- While memory is full, batches that only take things away may hold 12 MB more between them, which is about 20,000 `WITHDRAW`s. Beyond that, twelve of up to 8,000 bytes are held at once, and any number of up to 200 bytes. One that's too large to save in the reserve gets `ERR down`, and its edits can be sent in smaller batches or alone.
- A batch that both removes and adds something gets `ERR down` if the disk is already full. If it's the write that fills the disk, the store may let it use the reserve.
- `UPDATED` goes by what the app's audience may see, so two audiences may have different times for one entry.
- `UPDATED` with no id, or with two, is no request at all, as for `GET` and `CONFIRM`. It gets `ERR unknown` and closes the connection, and so does a line that isn't UTF-8.
- An entry's time is read from the clock when its change gets its turn to be saved. If the clock has been set back, a later change may have an earlier time.
- Putting an entry's senses in another order counts as updating it.
- Tokens are read at startup, and the server won't start if two roles share one.
- The first start on data from before there were marks has to write to it, and exits with 1 if it can't, as on a full disk. Builds from before marks then refuse that data. Restoring a backup from before then makes every mark stale.
- The first start on data from before there were times has to write a small record to its log. On a full disk that works if the log has room left, and otherwise the server exits with 1 and loses nothing. Builds from before times refuse the data once it has a time in it.
- Don't go back to a build from before there were stamps once a link has been removed. It opens the data, but can't replay that link's step.
