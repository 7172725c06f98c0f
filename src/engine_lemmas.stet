// The engine's lemmas. The first is a rule in itself, and the rest show that a commit disturbs no
// other transaction.
part of engine

// It never happens that all the open transactions are waiting.
pub proof fn someone_is_running(engine: Engine, id: TransactionId) {
  require engine.is_open(id)
  claim any other: TransactionId { engine.is_open(other) and not engine.is_waiting(other) }

  if engine.is_waiting(id) {
    someone_can_proceed(engine.locks)
    spec wanted = engine.locks.queue[0].lock
    prove every holder: TransactionId {
      if engine.locks.grants.holds_conflicting(holder, wanted) { engine.is_open(holder) }
    } by {
      conflict_means_holding_key(engine.locks.grants, holder, wanted)
    }
  }
}

proof fn written_case_is_unsearched(
  engine: Engine,
  writer: TransactionId,
  reader: TransactionId,
  range: Range,
  stored: Case?,
) {
  require writer != reader and engine.has_searched(reader, range)
  require has_locked_run(engine.locks.grants, writer, stored)
  require if stored is some(case) {
    engine.locks.grants.holds(writer, :write_numbers, case.number)
  }

  claim not is_in(range, stored)

  if stored is some(case) and range.covers(case) {
    spec shared_key = max(case.key(range.index), range.low)
    prove engine.locks.grants.holds(reader, Lock.to_read(range).kind, shared_key)
  }
}

proof fn commit_spares_search(
  engine: Engine,
  writer: TransactionId,
  after: Cases,
  reader: TransactionId,
  range: Range,
) {
  require engine.commits_to(writer, after)
  require writer != reader and engine.has_searched(reader, range)
  claim are_same_in(range, engine.committed, after)

  spec draft = engine.drafts[writer]
  prove every number in draft.touched {
    not is_in(range, engine.committed.get(number)) and not is_in(range, draft.cases.get(number))
  } by {
    written_case_is_unsearched(engine, writer, reader, range, engine.committed.get(number))
    written_case_is_unsearched(engine, writer, reader, range, draft.cases.get(number))
  }
}

// Two transactions can't both have the locks for cases that clash.
proof fn locked_cases_dont_clash(
  grants: Grants,
  asker: TransactionId,
  wanted: Case,
  writer: TransactionId,
  stored: Case?,
) {
  require asker != writer
  require has_locked_run(grants, asker, wanted) and has_locked_run(grants, writer, stored)
  claim not is_in_way(wanted, stored)

  // They'd both hold the first parcel that the cases share, and one would hold it exclusively.
  if stored is some(case) and wanted.clashes_with(case) {
    spec parcel = max(wanted.run.first, case.run.first)
    prove grants.holds(asker, Lock.on_run(wanted).kind, parcel)
    prove grants.holds(writer, Lock.on_run(case).kind, parcel)
  }
}

proof fn commit_spares_run(
  engine: Engine,
  writer: TransactionId,
  after: Cases,
  asker: TransactionId,
  wanted: Case,
) {
  require engine.commits_to(writer, after)
  require writer != asker and has_locked_run(engine.locks.grants, asker, wanted)
  claim are_same_in_way_of(wanted, engine.committed, after)

  spec draft = engine.drafts[writer]
  prove every number in draft.touched {
    not is_in_way(wanted, engine.committed.get(number))
      and not is_in_way(wanted, draft.cases.get(number))
  } by {
    locked_cases_dont_clash(
      engine.locks.grants,
      asker,
      wanted,
      writer,
      engine.committed.get(number),
    )
    locked_cases_dont_clash(engine.locks.grants, asker, wanted, writer, draft.cases.get(number))
  }
}

// A commit leaves another transaction with the locks for its writes, as it wrote none of its cases.
proof fn commit_spares_writes(
  engine: Engine,
  writer: TransactionId,
  after: Cases,
  kept: Grants,
  other: TransactionId,
) {
  require engine.commits_to(writer, after) and engine.is_open(other) and other != writer
  require every kind: Kind, key: Int {
    if engine.locks.grants.holds(other, kind, key) { kept.holds(other, kind, key) }
  }

  claim has_locked_writes(kept, other, engine.drafts[other], after)

  prove every number in engine.drafts[other].touched {
    not engine.has_written(writer, number) and after.get(number) == engine.committed.get(number)
  }
}

proof fn commit_leaves_clear(
  engine: Engine,
  writer: TransactionId,
  after: Cases,
  other: TransactionId,
) {
  require engine.commits_to(writer, after) and engine.is_open(other) and other != writer
  claim is_clear(engine.drafts[other], after)

  spec draft = engine.drafts[other]
  prove every own: Id {
    if draft.cases.get(own) is some(case) { are_same_in_way_of(case, engine.committed, after) }
  } by {
    if draft.cases.get(own) is some(case) { commit_spares_run(engine, writer, after, other, case) }
  }
}

proof fn commit_keeps_land_exclusive(engine: Engine, writer: TransactionId, after: Cases) {
  require engine.commits_to(writer, after)
  claim if engine.committed.keeps_land_exclusive() { after.keeps_land_exclusive() }

  prove is_clear(engine.drafts[writer], engine.committed)
}
