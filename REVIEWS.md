# Reviews

## 2027-01-07, at commit 1780953
**No bug found.**

### What was tried, on the built program
- 8,000 random scripts of up to nine clerks, with every kind of step and keys up to the largest,
  against a new model that runs transactions one at a time. Every answer and `list` matched, those
  of aborted transactions too, and each step got one result in its clerk's order.
- 150 kills among commits, reverts and compactions, each followed by a kill of `list` or `compact`.
  Other signals, a limit on file size, and 200 processes on one database at once.
- The log and the seal cut, and flipped, at every byte. The log replaced, overwritten or added to
  during a run, and its folder moved. Links, one database inside another, closed or full outputs,
  and the program piped into itself.
- A byte-order mark, CR LF, control characters, titles that look like results, and a 200 MB title.
- A million cases on runs of many widths, a million queued steps, and 4,000 open transactions in 13
  patterns of waiting. None of these took over 5 s.

### For the owner to decide
Each of these was seen, and could hurt a user. None is clearly against the spec. Worst first:

1. **Should a log that's swapped for an older one be reported?** Commit case 1, copy `cases.log`,
   `compact`, commit cases 2 and 3, and put the copy back. `list` shows only case 1, with exit code
   0 and no warning, though the seal names another log. That suits restoring a backup, but hides a
   mistake. A copy from since the last compaction is refused as damaged.
2. **Should whole commits that are cut off the log be noticed after a kill?** Commit case 1 and
   exit. In a second run commit cases 2 and 3, kill it, and cut the log back to its earlier size.
   `list` shows only case 1, with no warning. It's the same with a missing seal, as NOTES.md says.
   A crash alone doesn't cut the log like this, but a bad copy could.
3. **Should `revert` ever be refused for a clash?** This is NOTES.md's open question, and the ticket
   says that it answers `ok`. With case 17 committed as `100..120 exclusive open`, run `delete 17`,
   `add 20 parcel 110 open`, `revert 17`, `commit`. The revert is refused, so the commit deletes 17
   for good, and the run exits 0. A clerk who queued that commit has no chance to react.
4. **Should a kept file be as private as the log?** With `cases.log` at mode 600 and a torn end,
   `list` saves that end, which can hold titles, in `cases.dropped.1` at mode 644.
5. **Should an idle transaction time out?** While the input stays open, a clerk who ran `read 2` and
   left keeps an `add 2` waiting, and the waiting clerk's own `abort` only queues.
6. **Is the cost of searching over one's own deletions acceptable?** It's in README.md's limits, but
   doesn't need a million cases. Deleting 20,000 cases on parcels 100..120, and then running 20,000
   `search parcels 105` in that transaction, takes 47 s, though each finds nothing.
