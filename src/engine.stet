// Transactions, by strict two-phase locking: an operation locks what it reads or writes first, and
// the locks last until the transaction ends. Nothing here touches the disk.
part engine_terms, engine_lemmas

import ./cases { Case, Cases, Id, Range, Write }
import ./change { Change, Outcome }
import ./draft { Draft }
import ./grants { Grants, Kind, Lock, TransactionId, conflict_means_holding_key }
import ./locks { Locks, has_no_repeats, someone_can_proceed }

// Why an operation didn't run. `woken` lists the waiters who can now repeat their operations.
pub type Blocked =
  | waits(List<TransactionId>)
  | deadlock(rival: TransactionId, woken: List<TransactionId>)  // The asker has been aborted.

pub type Engine {
  pub readonly committed: Cases,
  drafts: Map<TransactionId, Draft>,
  locks: Locks,
  next_id: TransactionId,
}
  // Each uncommitted write has locked its case's number, its old run and its new one.
  claim every id, draft in @drafts { has_locked_writes(@locks.grants, id, draft, @committed) }

  // No uncommitted case clashes with one that its transaction sees.
  claim every _, draft in @drafts { is_clear(draft, @committed) }

  claim every id, _ in @drafts { id < @next_id }

  // A transaction that has ended has no lock and no request, so nobody can be waiting for it.
  claim every id: TransactionId, kind: Kind, key: Int {
    if @locks.grants.holds(id, kind, key) { @drafts.has(id) }
  }

  claim every waiter in @locks.queue { @drafts.has(waiter.owner) }

  // No phantoms: while a transaction is open, no committed case enters, leaves or changes in a
  // range that it has searched.
  claim every pub method {
    every id: TransactionId, range: Range {
      if (old self).has_searched(id, range) and @drafts.has(id) {
        @has_searched(id, range) and are_same_in(range, old @committed, @committed)
      }
    }
  }

  // Nor does a case that it has tried to change, so a refusal stays true and no update is lost.
  claim every pub method {
    every id: TransactionId, number: Id {
      if (old @locks).grants.holds(id, :write_numbers, number) and @is_open(id) {
        @locks.grants.holds(id, :write_numbers, number)
          and @committed.get(number) == (old @committed).get(number)
      }
    }
  }

  // Nor does a case get in the way of one whose run it has locked, or get out of the way.
  claim every pub method {
    every id: TransactionId, wanted: Case {
      if has_locked_run((old @locks).grants, id, wanted) and @is_open(id) {
        has_locked_run(@locks.grants, id, wanted)
          and are_same_in_way_of(wanted, old @committed, @committed)
      }
    }
  }

  // An open exclusive case never comes to share a parcel with another open case.
  claim every pub method {
    if (old @committed).keeps_land_exclusive() { @committed.keeps_land_exclusive() }
  }

  // Only a commit changes what's committed.
  claim every pub method except [commit] { identical(@committed, old @committed) }

pub fn Engine.new(take committed: Cases) -> Engine {
  Engine { committed, drafts: Map(), locks: Locks.new(), next_id: 1 }
}

// Returns true if the transaction is open and isn't waiting.
pub fn Engine.is_running(self, id: TransactionId) -> Bool {
  @drafts.has(id) and not @locks.is_waiting(id)
}

pub fn Engine.begin(edit self) -> TransactionId {
  claim not (old self).is_open(result) and @is_open(result)
  claim every number: Id { not @has_written(result, number) }
  claim leaves_others_alone(old self, self, result) and identical(@locks, old @locks)

  id = @next_id
  @next_id += 1
  @drafts[id] = Draft.new()
  id
}

pub fn Engine.search(edit self, id: TransactionId, range: Range) -> List<Case> {
  require @is_running(id)
  claim if succeeds { @has_searched(id, range) }

  // It finds just the cases in the range that this transaction sees.
  claim if succeeds {
    every case in result { range.covers(case) and @view(id, case.number) == case }
  }

  claim if succeeds {
    every number: Id {
      if @view(id, number) is some(case) and range.covers(case) {
        any it in result { it == case }
      }
    }
  }

  claim leaves_others_alone(old self, self, id)
  claim if succeeds { identical(@drafts, old @drafts) }
  claim if fails Blocked(why) {
    is_blocked(old self, self, id, why)
  } else {
    goes_on(old self, self, id)
  }

  // Work in other ranges doesn't hold it up, and it locks nothing there.
  claim if fails { (old @locks).is_contested(id, Lock.to_read(range)) }
  claim if fails Blocked.deadlock(_, _) { Engine.acquire failed Blocked.deadlock(_, _) }
  claim every kind: Kind, key: Int {
    if has_gained(old self, self, id, kind, key) { Lock.to_read(range).covers(kind, key) }
  }

  @acquire(id, Lock.to_read(range))
  @drafts[id].search(@committed, range)
}

// A change takes up to three locks, so it may wait more than once. It keeps those that it has.
pub fn Engine.change(edit self, id: TransactionId, change: Change) -> Outcome {
  require @is_running(id)

  // It does just what was asked, to the case as this transaction saw it.
  spec seen = (old self).view(id, change.number())
  claim if succeeds {
    change.outcome_over(seen) == (if result is :in_the_way(_) { :done } else { result })
  }

  claim if succeeds {
    refuses_just_a_clash(old self, self, id, change.write_over(seen)?.leaves(), result)
  }

  claim if succeeds { @locks.grants.holds(id, :write_numbers, change.number()) }
  claim if succeeds and result is :done {
    @has_written(id, change.number()) and change.turns(seen, @view(id, change.number()))
  } else if succeeds {
    identical(@drafts, old @drafts)
  }

  claim if succeeds {
    leaves_other_cases_alone(old self, self, id, change.number())
  }

  claim leaves_others_alone(old self, self, id)
  claim if fails Blocked(why) {
    is_blocked(old self, self, id, why)
  } else {
    goes_on(old self, self, id)
  }

  // Work on other keys doesn't hold it up, and it locks none of them.
  claim if fails Blocked.deadlock(_, _) { Engine.acquire failed Blocked.deadlock(_, _) }
  claim if fails {
    any lock: Lock {
      change.needs(seen, lock) and (old @locks).is_contested(id, lock)
    }
  }

  claim every kind: Kind, key: Int {
    if has_gained(old self, self, id, kind, key) {
      any lock: Lock { change.needs(seen, lock) and lock.covers(kind, key) }
    }
  }

  // Even a change that's refused has seen whether the case exists, so it needs this lock.
  number = change.number()
  @acquire(id, Lock.on_number(number))

  before = @drafts[id].get(@committed, number)
  write = change.write_over(before) else {
    return if before is none { :no_such_case } else { :already_exists }
  }

  // A search by parcel would notice the case leave one run, or arrive at another.
  if before is some(case) { @acquire(id, Lock.on_run(case)) }
  if write is :put(case) {
    // This lock already keeps others from writing any case that could clash. Taking a search's lock
    // as well would let two clerks who only add a case deadlock.
    @acquire(id, Lock.on_run(case))
    if @refusal_for_clash(id, case) is some(refusal) { return refusal }
  }

  @record(id, write)
  :done
}

// Returns none if the transaction sees no case in this one's way.
fn Engine.refusal_for_clash(self, id: TransactionId, wanted: Case) -> Outcome? {
  found = @drafts[id].in_way_of(@committed, wanted)
  if found.is_empty() { none } else { :in_the_way(found) }
}

// Puts a write in a transaction's draft, once it has all the locks for it.
fn Engine.record(edit self, id: TransactionId, take write: Write) {
  proved require @is_open(id) and @locks.grants.holds(id, :write_numbers, write.number())
  proved require has_locked_run(@locks.grants, id, @view(id, write.number()))
  proved require has_locked_run(@locks.grants, id, write.leaves())
  proved require if write is :put(case) { @sees_in_way(id, case, []) }
  claim identical(@committed, old @committed) and identical(@locks, old @locks)
  claim @is_open(id) and leaves_others_alone(old self, self, id)
  claim @has_written(id, write.number()) and @view(id, write.number()) == write.leaves()
  claim leaves_other_cases_alone(old self, self, id, write.number())

  @drafts[id].apply(write)
}

// Drops a transaction's writes to one case. It needs no lock, since those writes have already
// locked the case's number and its committed run.
pub fn Engine.revert(edit self, id: TransactionId, number: Id) -> Outcome {
  require @is_running(id)

  // The case is again as it was committed, with no write left to save. A refusal changes nothing.
  claim result is :done | :nothing_to_revert | :in_the_way(_)
  claim (result is :nothing_to_revert) == not (old self).has_written(id, number)
  claim if result is :done {
    not @has_written(id, number) and @view(id, number) == @committed.get(number)
  } else {
    identical(@drafts, old @drafts)
  }

  spec restored = if (old self).has_written(id, number) {
    (old @committed).get(number)
  } else {
    none
  }

  claim refuses_just_a_clash(old self, self, id, restored, result)

  // It alters no other case, nobody else's work and no lock.
  claim leaves_other_cases_alone(old self, self, id, number)
  claim @is_open(id) and leaves_others_alone(old self, self, id) and identical(@locks, old @locks)

  if not @drafts[id].touched.has(number) { return :nothing_to_revert }

  // The transaction may have put other cases on this one's land since it changed it.
  if @committed.get(number) is some(case) {
    prove has_locked_run(@locks.grants, id, case)
    if @refusal_for_clash(id, case) is some(refusal) { return refusal }
  }

  @drafts[id].revert(number)
  :done
}

// Passes the transaction's writes to `save`, and only then lets others see them. Returns the
// waiters who can now repeat their operations.
pub fn Engine.commit<E>(
  edit self,
  id: TransactionId,
  save: fn([Write]) fails E,
) -> List<TransactionId> {
  require @is_running(id)

  // All of its writes take effect, or none, and nothing else changes.
  claim if fails { identical(self, old self) } else { not @is_open(id) }
  claim if succeeds {
    every number: Id { @committed.get(number) == (old self).view(id, number) }
  }

  claim leaves_others_alone(old self, self, id)
  claim if succeeds { wakes(old self, self, id, result) }

  // It saves just this transaction's writes, in one call, and only succeeds if that does.
  claim before call_save(saved, _) { (old self).has_writes(id, saved) }
  claim call_save.calls.size <= 1
  claim if succeeds {
    (old self).has_writes(id, []) or call_save returned _
  } else {
    call_save failed
  }

  claim before publish(_, published) { (old self).has_writes(id, published) }
  claim if succeeds { publish returned _ }

  writes = @drafts[id].writes()
  if not writes.is_empty() { call_save(writes, save) }
  publish(edit @committed, writes)
  prove (old self).commits_to(id, @committed)
  prove every other: TransactionId, range: Range {
    if other != id and (old self).has_searched(other, range) {
      are_same_in(range, old @committed, @committed)
    }
  } by {
    commit_spares_search(old self, id, @committed, other, range)
  }

  prove every other: TransactionId, wanted: Case {
    if other != id and has_locked_run(@locks.grants, other, wanted) {
      are_same_in_way_of(wanted, old @committed, @committed)
    }
  } by {
    commit_spares_run(old self, id, @committed, other, wanted)
  }

  proof commit_keeps_land_exclusive(old self, id, @committed)

  _ = @drafts.swap_remove(id)
  woken = @locks.release(id)
  prove every other, theirs in @drafts {
    has_locked_writes(@locks.grants, other, theirs, @committed) and is_clear(theirs, @committed)
  } by {
    commit_leaves_clear(old self, id, @committed, other)
    commit_spares_writes(old self, id, @committed, @locks.grants, other)
  }

  woken
}

// Claims can name the calls of a function, but not those of a parameter.
fn call_save<E>(writes: [Write], save: fn([Write]) fails E) { save(writes) }

// The moment that a commit takes effect. A rule in main.stet says what has to come before it.
fn publish(edit committed: Cases, take writes: List<Write>) { committed.apply_all(writes) }

// Ends a transaction, even one that's waiting, and drops whatever it hasn't committed. Returns the
// waiters who can now repeat their operations.
pub fn Engine.end(edit self, id: TransactionId) -> List<TransactionId> {
  claim not @is_open(id) and leaves_others_alone(old self, self, id)
  claim wakes(old self, self, id, result)
  claim every owner: TransactionId, kind: Kind, key: Int {
    if owner != id and (old @locks).grants.holds(owner, kind, key) {
      @locks.grants.holds(owner, kind, key)
    }
  }

  _ = @drafts.swap_remove(id)
  @locks.release(id)
}

fn Engine.acquire(edit self, id: TransactionId, lock: Lock) {
  require @is_running(id)
  claim identical(@committed, old @committed)
  claim if succeeds { @is_running(id) and @locks.grants.holds_all(id, lock) }
  claim leaves_others_alone(old self, self, id)
  claim if succeeds { identical(@drafts, old @drafts) }
  claim every owner: TransactionId, kind: Kind, key: Int {
    if (old @locks).grants.holds(owner, kind, key) and @drafts.has(owner) {
      @locks.grants.holds(owner, kind, key)
    }
  }

  claim if fails Blocked(why) {
    is_blocked(old self, self, id, why)
  } else {
    goes_on(old self, self, id)
  }

  claim if fails {
    (old @locks).is_contested(id, lock)
  } else {
    every wanted: Lock {
      @locks.is_contested(id, wanted) == (old @locks).is_contested(id, wanted)
    }
  }

  claim if fails Blocked.deadlock(rival, _) { (old @locks).closes_cycle(id, lock, rival) }
  claim every kind: Kind, key: Int {
    if has_gained(old self, self, id, kind, key) { lock.covers(kind, key) }
  }

  answer = @locks.request(id, lock)
  prove every other: TransactionId {
    @is_waiting(other) == ((old self).is_waiting(other) or (other == id and answer is :waits(_)))
  }

  match answer {
    :granted => {}
    :waits(others) => fail Blocked.waits(others)
    :deadlock(rival) => fail Blocked.deadlock(rival, @end(id))
  }
}
