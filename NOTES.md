# Notes

## Rules that must always hold
1. What I saw and what I saved are what they'd have been if the committed transactions had run one
   at a time.
2. Until I'm finished, nobody adds, moves, changes or deletes a case that touches a range that I
   searched, even if I found nothing there, and what I was refused stays true unless I change it.
3. Work that has nothing to do with my ranges doesn't wait for me.
4. We never wait for each other forever, and transactions that each only add one case and then end
   never deadlock with each other.
5. An open exclusive case never shares a parcel with another open case, however the clerks' steps
   interleave, and after any crash.
6. Nobody else ever sees work that I didn't commit, or only a part of what I did commit. A revert
   alters no other case and nobody else's work, and what it took back is never saved or seen.
7. Once I'm told that my transaction committed, it's there after any crash, even one during
   recovery. Damage to a newly written seal alone never costs me a case, or keeps me from reading
   one.
8. A run saves at most one commit whose acknowledgment it couldn't write.
9. Recovery never discards the end of my log without telling me and keeping it, even if it's killed
   partway, and never lets anyone read my cases who couldn't read them before.
10. A command never alters any database but the one that it opened, whatever happens to the folder's
    name meanwhile.

## Other rules
**Cases**
- A case keeps its number, and stays plain or exclusive. To alter either, delete it and add it in
  one transaction.
- A title may be empty, or start with `exclusive`. Its control characters are stored, but replaced
  when they're printed.
- A change can be reverted even if it left the case as it was, but not if it was refused or has been
  reverted already.
- If two cases have swapped land and each is in the way of the other's revert, one has to be closed,
  moved or deleted first. It can still be reverted afterward.

**Waits**
- A search also waits for uncommitted writes in its range. It never reads an older version.
- A change locks the case number, the old run and the new run in turn, so it may be reported as
  waiting more than once. If it's refused because the case exists, or doesn't, it has only locked
  the number. Writers of plain cases don't wait for each other's parcels. The lock for an exclusive
  case, even a closed one, shares its parcels with nobody.
- Waiting in line behind an earlier request counts as a wait in a deadlock's cycle.
- An idle transaction isn't timed out, and a waiting clerk's `abort` only queues.
- At the end of a script, the oldest transaction that isn't waiting is aborted first. Steps that
  were queued then run, commits included. After a bad line, nothing more runs.

**Input and output**
- If any output has been lost, the run stops at its next commit, even one that wrote nothing. A
  closed pipe stops it too, with no message.
- If standard input is closed, or can't be read for any reason but being a folder, the run only
  exits 2 after it has created or recovered the database.

**Files**
- Once a run has opened the database, whether an unacknowledged commit is there is settled, even
  through another crash.
- The log is compacted by itself once the commits since its snapshot outgrow both that snapshot and
  1 MiB. If that fails, the run stops as it does for any disk failure.
- Damage stops the database from opening if it's in the snapshot, before a good commit, or in what
  the log held when it was last closed. So does a seal with no log, even an unreadable seal.
- If the seal is missing, damaged or on a bad sector, the log is recovered as after a crash, so
  nothing shows whether whole commits were cut off its end. A seal that the user may not read stops
  the command, with exit code 3.
- A seal from an earlier build has no checksum until it's next written, so damage to it can be
  reported as damage to the log. Removing it lets the log be recovered.
- A kept file belongs to whoever ran the command that recovered the log. Each attempt that fails to
  write the warning keeps another copy.
- `cases.log` or `cases.seal` may be a link to another file in the folder. If it leads anywhere
  else, or to nothing, or the folder's name changes just as it's followed, the command exits 3.
