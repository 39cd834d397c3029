# Notes

## Open questions about the spec
- **Does one audience include another?** It's taken that none does. The archive gets only what's marked `archive`, and a school doesn't get what's only marked `public`.
- **What is a "complete feed step"?** It's taken in the strictest way, as one line of the feed. An app may stop after any line.
- **Do a withdrawn entry's cross-references come back if it's approved again?** It's taken that they do, since their own approval was never taken away.

## Rules that must always hold
1. An app is only sent what's approved for its audience now. Withdrawn text is never sent again, even on replay from an old position.
2. After each step of its feed, every cross-reference in an app's copy has a visible target. So links to an entry are removed before the entry is.
3. An app that has read to the end of its feed has all that's approved for its audience, and nothing else.
4. Spelling, including macrons, arrives unchanged.
5. An edit or a withdrawal that the server has acknowledged is never lost, and nor is a position that an app has confirmed.
6. Only editors change the dictionary, and one who is working from an old version can't undo a withdrawal by accident.
