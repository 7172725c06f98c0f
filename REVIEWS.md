# Reviews

## 2027-01-07, at commit 1780953
**No bug found.**

### What was tried, on the built program
- 8,000 random scripts of up to nine clerks, with every kind of step and keys up to the largest,
  against a new model that runs transactions one at a time. Every answer and `list` matched, those
  of aborted transactions too, and each step got one result in its clerk's order.
- 150 kills among commits, reverts and compactions, each followed by a kill of `list` or `compact`.
  Other signals, a limit on file size, and 200 processes on one database at once.
- The log and the seal cut, and flipped, at every byte. The log replaced, overwritten or added to
  during a run, and its folder moved. Links, one database inside another, closed or full outputs,
  and the program piped into itself.
- A byte-order mark, CR LF, control characters, titles that look like results, and a 200 MB title.
- A million cases on runs of many widths, a million queued steps, and 4,000 open transactions in 13
  patterns of waiting. None of these took over 5 s.

### For the owner to decide
Each of these was seen, and could hurt a user. None is clearly against the spec. Worst first:

1. **Should a log that's swapped for an older one be reported?** Commit case 1, copy `cases.log`,
   `compact`, commit cases 2 and 3, and put the copy back. `list` shows only case 1, with exit code
   0 and no warning, though the seal names another log. That suits restoring a backup, but hides a
   mistake. A copy from since the last compaction is refused as damaged.
2. **Should whole commits that are cut off the log be noticed after a kill?** Commit case 1 and
   exit. In a second run commit cases 2 and 3, kill it, and cut the log back to its earlier size.
   `list` shows only case 1, with no warning. It's the same with a missing seal, as NOTES.md says.
   A crash alone doesn't cut the log like this, but a bad copy could.
3. **Should `revert` ever be refused for a clash?** This is NOTES.md's open question, and the ticket
   says that it answers `ok`. With case 17 committed as `100..120 exclusive open`, run `delete 17`,
   `add 20 parcel 110 open`, `revert 17`, `commit`. The revert is refused, so the commit deletes 17
   for good, and the run exits 0. A clerk who queued that commit has no chance to react.
4. **Should a kept file be as private as the log?** With `cases.log` at mode 600 and a torn end,
   `list` saves that end, which can hold titles, in `cases.dropped.1` at mode 644.
5. **Should an idle transaction time out?** While the input stays open, a clerk who ran `read 2` and
   left keeps an `add 2` waiting, and the waiting clerk's own `abort` only queues.
6. **Is the cost of searching over one's own deletions acceptable?** It's in README.md's limits, but
   doesn't need a million cases. Deleting 20,000 cases on parcels 100..120, and then running 20,000
   `search parcels 105` in that transaction, takes 47 s, though each finds nothing.

## 2027-01-07, second review, at commit 41341b1
**Two bugs found.** Both need another database to take the folder's name while a command is running.
The last review's six questions still stand.

### Bugs, worst first
1. **A command overwrites another database, and its acknowledged commits are lost in silence.**

       { echo 'a begin'; seq 1000000 | sed 's/.*/a add & parcel & open/'; echo 'a commit'; } |
         tmp/main run db >/dev/null
       tmp/main compact db & sleep 0.1; mv db archive
       printf 'b begin\nb add 0 parcel 0 open Mine\nb commit\n' | tmp/main run db
       wait; tmp/main list db

   - **Right answer:** just case 0, since `b commit -> committed` was printed (SPEC.md, and rule 4).
     It would also be right to refuse b's run, or for `compact` to fail, but not to lose the commit.
   - **What it did,** five times of five: `list` printed the archive's million cases, and no case 0.
     Every command exited 0, with no warning and no kept file.
   - **Through a link:** with `current` leading to A, which has a million cases, start
     `compact current`, and 0.1 s later point the link at B. All of B's cases are replaced by A's.
     A mere `list current` does the same if A's last run was killed.
   - **With no race:** a adds 1,100 cases with 1,000-byte titles, b waits on `search cases 0..9999`,
     and a commits. Stop reading the output after `-> committed`, as a pager would. Move the folder,
     commit a case to a new `db`, and read on. That case is gone too, and the run exits 0.
2. **A sound backup that's restored beside an idle run is then called damaged.**

       printf 'a begin\na add 1 parcel 1 open\na commit\n' | tmp/main run db; cp -R db backup
       { printf 'a begin\na add 2 parcel 2 open\na commit\n'; sleep 2; } | tmp/main run db &
       sleep 1; mv db old; cp -R backup db; tmp/main list db; wait; tmp/main list db

   - **Right answer:** case 1 both times. The restored folder is whole, it opened, and nobody has
     committed to it. NOTES.md only has damage stop a database from opening, and there's none.
   - **What it did:** the first `list` printed case 1, and the idle run exited 0. The second exited 3
     with `cases.log is damaged at byte 86`, though the log is identical to the backup's. `run` and
     `compact` say the same, until `cases.seal` is removed by hand.
   - If the name is instead a link that's pointed at an empty folder, no database can be started
     there afterward: `run` says `cases.log is missing from the database`.

### What else was tried, on the built program
- 7,197 runs with a kill or an error injected at one system call of `run`, `list` or `compact`, on
  new, sealed and torn databases. No acknowledged commit was lost, none was partial, and the torn
  end was always kept and reported. It only panicked when the system refused it random bytes.
- 1,000 random databases made by two earlier builds, sealed or not, and then added to by this one.
  The answers all matched. Those builds refuse a newer log as damaged, and no case is lost by that.
- 3,000 random scripts, checking that each clerk named in a wait or a deadlock had asked for a
  conflicting lock.
- Conversations over a pipe and a terminal, a named pipe with a late writer, non-blocking input and
  output, odd folder names, a linked log, and titles with joiners and direction marks.
- One commit of 2.2 GB, a million clerks in turn, and searches after a million committed deletions.

### For the owner to decide
1. **Is it acceptable for commits to take minutes beside one queue, with no deadlock?** For each i
   below N, clerk g*i* runs `search parcels i`. Then N clerks h*i* run `search parcels 0..N`, and N
   more each add a case on parcel i, and wait. If the h clerks commit first, the script takes 25 s
   for N = 1,000, and 179 s for 2,000. If the g clerks do, it takes 0.5 s and 2 s. README.md's limit
   on "separate crowds" may be meant to cover this, but a reader wouldn't expect it from those words.
