# Notes

## Open questions about the spec
None.

## Rules that must always hold
1. What I saw and what I saved are what they'd have been if the committed transactions had run one
   at a time.
2. Until I'm finished, nobody adds, moves, changes or deletes a case that touches a range that I
   searched, even if I found nothing there, and what I was refused stays true unless I change it.
3. Work that has nothing to do with my ranges doesn't wait for me.
4. Once I'm told that my transaction committed, it's there after any crash, even one during
   recovery.
5. Nobody else ever sees work that I didn't commit, or only a part of what I did commit.
6. We never wait for each other forever.
7. Recovery never discards the end of my log without telling me and keeping it, even if it's killed
   partway.
8. A run saves at most one commit whose acknowledgment it couldn't write.
9. Damage to a newly written seal alone never costs me a case, or keeps me from reading one.
10. An open exclusive case never shares a parcel with another open case, however the clerks' steps
    interleave, and after any crash.
11. Transactions that each only add one case and then end never deadlock with each other.
12. A revert never alters any other case, or anyone else's work.
13. Nothing that I've reverted is ever saved, or seen by another clerk.
14. A command never alters any database but the one that it opened, whatever happens to the folder's
    name meanwhile.
15. Recovery never lets anyone read my cases who couldn't read them before.

## Other rules
- A case is a number, a run of parcels, a status (open or closed) and a title, and is plain or
  exclusive. Case numbers and parcels are whole numbers.
- Two different cases clash if both are open, they share a parcel, and at least one is exclusive. A
  step that would leave its case in a clash is refused. Plain cases may overlap each other.
- An idle transaction isn't timed out.
- A search also waits for uncommitted writes in its range. It never reads an older version.
- A change that's refused keeps its locks, and its transaction stays open. If that's because the
  case exists, or doesn't, it has only locked the case number.
- Requests that conflict are served in the order they came, so searches can't starve a writer. A
  request only passes those who are waiting for its transaction anyway.
- The transaction whose request would close a cycle of waits loses the deadlock. Waiting in line
  behind an earlier request counts as a wait.
- A change locks the case number, the old run and the new run in turn, so it may be reported as
  waiting more than once. For an exclusive case, even a closed one, it shares them with nobody.
- A `revert` drops all of my transaction's changes to one case, or if it's refused, none. A change
  counts even if it left the case as it was, but not if it was refused or has been reverted.
- A `revert` takes no lock and gives none up, so those who waited for the case go on waiting.
- If two cases have swapped land and each is in the way of the other's revert, one has to be closed,
  moved or deleted first. It can still be reverted afterward.
- An `abort` from a waiting clerk queues like any other step.
- At the end of a script, the oldest transaction that isn't waiting is aborted first. Steps that
  were queued then run, commits included. After a bad line, nothing more runs.
- A case keeps its number, and stays plain or exclusive. To alter either, delete it and add it in
  one transaction.
- `exclusive` after `open` or `closed` is part of the title.
- Only the run, status or title that a `change` names is changed, and a title may be empty.
- Control characters in a title are stored, but replaced when they're printed.
- A commit that was cut off before it was acknowledged may be found afterward. Once a run has opened
  the database, whether it's there is settled, even through another crash.
- If any output has been lost, the run stops at its next commit, even one that wrote nothing. A
  closed pipe stops it too, but quietly, with exit code 141.
- The log is compacted by itself once the commits since its snapshot outgrow both that snapshot and
  1 MiB. If that fails, the run stops as it does for any disk failure.
- Damage stops the database from opening if it's in the snapshot, before a good commit, or in what
  the log held when it was last closed. So does a seal with no log, even an unreadable seal.
- If the warning about dropped bytes can't be written, the command exits 3 and leaves the log
  untouched. Each attempt that gets that far keeps another copy of the bytes.
- `cases.log` or `cases.seal` may be a link to another file in the folder. If it leads anywhere
  else, or to nothing, or the folder's name changes just as it's followed, the command exits 3.
- A kept file belongs to whoever ran the command that recovered the log.
- If standard input is closed, or can't be read for any reason but being a folder, the run only
  exits 2 after it has created or recovered the database.
- If the seal is missing, damaged or on a bad sector, the log is recovered as after a crash, so
  nothing shows whether whole commits were cut off its end. A seal that the user may not read
  still stops the command, with exit code 3.
- A seal from an earlier build has no checksum until it's next written, so damage to it can be
  reported as damage to the log. Removing it lets the log be recovered.
