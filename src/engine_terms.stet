// The terms that the engine's claims are written in. None of this is built into the program.
part of engine

pub spec fn Engine.is_open(self, id: TransactionId) -> Bool { @drafts.has(id) }

pub spec fn Engine.is_waiting(self, id: TransactionId) -> Bool { @locks.is_waiting(id) }

pub spec fn Engine.has_written(self, id: TransactionId, number: Id) -> Bool {
  @drafts.get(id) is some(draft) and draft.touched.has(number)
}

// A transaction sees its own last write to a case, or else what's committed.
pub spec fn Engine.view(self, id: TransactionId, number: Id) -> Case? {
  if @has_written(id, number) { @drafts[id].cases.get(number) } else { @committed.get(number) }
}

// These are the transaction's last writes to each case: all of them, and nobody else's.
pub spec fn Engine.has_writes(self, id: TransactionId, writes: [Write]) -> Bool {
  (every write in writes {
    @has_written(id, write.number()) and write.leaves() == @view(id, write.number())
  })
    and every number: Id {
      if @has_written(id, number) {
        any write in writes { write.number() == number }
      }
    }
}

// No other transaction has begun or ended, or had its writes changed.
pub spec fn leaves_others_alone(before: Engine, after: Engine, id: TransactionId) -> Bool {
  every other: TransactionId {
    other == id or identical(after.drafts.get(other), before.drafts.get(other))
  }
}

// The transaction sees every case but this one as it did, and has written the same ones.
spec fn leaves_other_cases_alone(
  before: Engine,
  after: Engine,
  id: TransactionId,
  number: Id,
) -> Bool {
  every other: Id {
    if other != number {
      after.has_written(id, other) == before.has_written(id, other)
        and after.view(id, other) == before.view(id, other)
    }
  }
}

// `woken` lists the other transactions that have stopped waiting, once each, and none has started.
pub spec fn wakes(
  before: Engine,
  after: Engine,
  id: TransactionId,
  woken: [TransactionId],
) -> Bool {
  has_no_repeats(woken) and not woken.has(id) and every other: TransactionId {
    if woken.has(other) {
      before.is_waiting(other) and not after.is_waiting(other)
    } else {
      other == id or after.is_waiting(other) == before.is_waiting(other)
    }
  }
}

// An operation that got its locks isn't waiting, and has woken nobody.
spec fn goes_on(before: Engine, after: Engine, id: TransactionId) -> Bool {
  not after.is_waiting(id) and wakes(before, after, id, [])
}

// One that has to wait has written nothing and woken nobody. One that lost a deadlock has ended its
// transaction, and woken just those whom it lists.
spec fn is_blocked(before: Engine, after: Engine, id: TransactionId, why: Blocked) -> Bool {
  match why {
    :waits(_) => after.is_waiting(id)
      and identical(after.drafts, before.drafts)
      and wakes(before, after, id, [])
    :deadlock(_, woken) =>
      not after.is_open(id) and not after.is_waiting(id) and wakes(before, after, id, woken)
  }
}

spec fn has_gained(before: Engine, after: Engine, id: TransactionId, kind: Kind, key: Int) -> Bool {
  after.locks.grants.holds(id, kind, key) and not before.locks.grants.holds(id, kind, key)
}

spec fn has_locked_run(grants: Grants, id: TransactionId, stored: Case?) -> Bool {
  if stored is some(case) { grants.holds_all(id, Lock.on_run(case)) }
}

spec fn has_locked_writes(
  grants: Grants,
  id: TransactionId,
  draft: Draft,
  committed: Cases,
) -> Bool {
  every number in draft.touched {
    grants.holds(id, :write_numbers, number)
      and has_locked_run(grants, id, committed.get(number))
      and has_locked_run(grants, id, draft.cases.get(number))
  }
}

// These are the cases once the transaction has committed.
spec fn Engine.commits_to(self, id: TransactionId, after: Cases) -> Bool {
  @is_open(id) and every number: Id { after.get(number) == @view(id, number) }
}

spec fn Engine.has_searched(self, id: TransactionId, range: Range) -> Bool {
  every key: Int {
    if range.low <= key <= range.high { @locks.grants.holds(id, Lock.to_read(range).kind, key) }
  }
}

spec fn is_in(range: Range, stored: Case?) -> Bool { stored is some(case) and range.covers(case) }

spec fn are_same_in(range: Range, before: Cases, after: Cases) -> Bool {
  every number: Int {
    if is_in(range, before.get(number)) or is_in(range, after.get(number)) {
      before.get(number) == after.get(number)
    }
  }
}

spec fn is_in_way(wanted: Case, stored: Case?) -> Bool {
  stored is some(case) and wanted.clashes_with(case)
}

spec fn are_same_in_way_of(wanted: Case, before: Cases, after: Cases) -> Bool {
  every number: Id {
    if is_in_way(wanted, before.get(number)) or is_in_way(wanted, after.get(number)) {
      before.get(number) == after.get(number)
    }
  }
}

spec fn is_clear(draft: Draft, committed: Cases) -> Bool {
  opaque
  every own: Id, other: Id {
    if draft.cases.get(own) is some(case) {
      not is_in_way(case, draft.cases.get(other))
        and (draft.touched.has(other) or not is_in_way(case, committed.get(other)))
    }
  }
}

// These are just the cases that the transaction sees in the way of this one.
spec fn Engine.sees_in_way(self, id: TransactionId, wanted: Case, found: [Case]) -> Bool {
  (every case in found { wanted.clashes_with(case) and @view(id, case.number) == case })
    and every number: Id {
      if is_in_way(wanted, @view(id, number)) {
        any it in found { @view(id, number) == it }
      }
    }
}

// A step is refused if it would leave its case in a clash, and lists just the cases in its way.
// Either way it has locked that case's run. `wanted` is none if the step would leave no case.
spec fn refuses_just_a_clash(
  before: Engine,
  after: Engine,
  id: TransactionId,
  wanted: Case?,
  outcome: Outcome,
) -> Bool {
  if wanted is some(case) {
    has_locked_run(after.locks.grants, id, case)
      and if outcome is :in_the_way(found) {
        not found.is_empty() and before.sees_in_way(id, case, found)
      } else {
        before.sees_in_way(id, case, [])
      }
  } else {
    outcome is not :in_the_way(_)
  }
}
