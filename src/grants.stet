// The kinds of lock, when two of them conflict, and who holds which.
//
// A lock covers keys and not stored cases, so an empty gap is locked like any other range.
//
// Two locks "conflict", and a transaction "blocks" a request if it holds a lock that conflicts with
// it. The words "clash" and "in the way" are only for cases.
import ./cases { Case, Id, Range }
import ./key_set { KeySet }
import ./outward { find_outward }

pub type TransactionId = Int

pub type Kind = read_numbers | write_numbers | read_parcels | write_parcels | exclusive_parcels

// Two transactions may write plain cases to the same parcel, as long as nobody else has searched
// it. If they're writing the same case, their locks on its number keep them apart.
pub table kinds_conflict(a: Kind, b: Kind) -> Bool {
  :write_numbers     | :read_numbers or :write_numbers      => true
  :read_numbers      | :write_numbers                       => true
  :write_parcels     | :read_parcels or :exclusive_parcels  => true
  :read_parcels      | :write_parcels or :exclusive_parcels => true
  :exclusive_parcels | :read_parcels or :write_parcels or :exclusive_parcels => true
  _                  | _                                    => false
}

claim every a: Kind, b: Kind { kinds_conflict(a, b) == kinds_conflict(b, a) }

// Searches never hold each other up, and a case number has nothing to do with a parcel's.
claim every a: Kind, b: Kind {
  if kinds_conflict(a, b) {
    (a is not :read_numbers | :read_parcels or b is not :read_numbers | :read_parcels)
      and (a is :read_numbers | :write_numbers) == (b is :read_numbers | :write_numbers)
  }
}

pub data Lock { kind: Kind, low: Id, high: Id } where low <= high

pub fn Lock.to_read(range: Range) -> Lock {
  // The engine's claims say which keys a step may lock in terms of this and the next two functions.
  claim every key: Int {
    result.covers(result.kind, key) == (range.low <= key <= range.high)
  }

  kind: Kind = match range.index {
    :number => :read_numbers
    :parcel => :read_parcels
  }

  Lock { kind, low: range.low, high: range.high }
}

pub fn Lock.on_number(number: Id) -> Lock {
  claim every key: Int { result.covers(:write_numbers, key) == (key == number) }

  Lock { kind: :write_numbers, low: number, high: number }
}

pub fn Lock.on_run(case: Case) -> Lock {
  claim every key: Int {
    result.covers(:write_parcels, key) == (case.run.has(key) and not case.is_exclusive)
      and result.covers(:exclusive_parcels, key) == (case.run.has(key) and case.is_exclusive)
  }

  kind: Kind = if case.is_exclusive { :exclusive_parcels } else { :write_parcels }
  Lock { kind, low: case.run.first, high: case.run.last }
}

pub spec fn Lock.covers(self, kind: Kind, key: Int) -> Bool {
  kind == @kind and @low <= key <= @high
}

pub fn Lock.conflicts_with(self, other: Lock) -> Bool {
  kinds_conflict(@kind, other.kind) and @low <= other.high and other.low <= @high
}

pub type Grants { keys: Map<(TransactionId, Kind), KeySet> }
  // No two transactions ever hold conflicting locks on a key.
  claim every a: TransactionId, b: TransactionId, first: Kind, second: Kind, key: Int {
    if @holds(a, first, key) and @holds(b, second, key) and kinds_conflict(first, second) { a == b }
  }

pub spec fn Grants.holds(self, owner: TransactionId, kind: Kind, key: Int) -> Bool {
  opaque
  @keys.get((owner, kind)) is some(keys) and keys.has(key)
}

pub spec fn Grants.holds_all(self, owner: TransactionId, lock: Lock) -> Bool {
  every key: Int {
    if lock.low <= key <= lock.high { @holds(owner, lock.kind, key) }
  }
}

pub spec fn Grants.holds_conflicting(self, owner: TransactionId, lock: Lock) -> Bool {
  opaque
  any kind: Kind {
    @keys.get((owner, kind)) is some(keys) and has_conflicting_key(kind, keys, lock)
  }
}

// Holding a conflicting lock means holding a key of its range, with a kind that conflicts.
pub proof fn conflict_means_holding_key(grants: Grants, owner: TransactionId, lock: Lock) {
  claim grants.holds_conflicting(owner, lock) == any kind: Kind, key: Int {
    grants.holds(owner, kind, key)
      and kinds_conflict(kind, lock.kind)
      and lock.low <= key <= lock.high
  }
}

spec fn has_conflicting_key(kind: Kind, keys: KeySet, lock: Lock) -> Bool {
  kinds_conflict(kind, lock.kind)
    and any key: Int { lock.low <= key <= lock.high and keys.has(key) }
}

fn finds_conflicting_key(kind: Kind, keys: KeySet, lock: Lock) -> Bool {
  claim result == has_conflicting_key(kind, keys, lock)

  kinds_conflict(kind, lock.kind) and keys.has_any_between(lock.low, lock.high)
}

pub fn Grants.new() -> Grants {
  claim every owner: TransactionId, kind: Kind, key: Int { not result.holds(owner, kind, key) }

  Grants { keys: Map() }
}

// Returns true if `owner` holds a lock that conflicts with this one.
pub fn Grants.blocks(self, owner: TransactionId, lock: Lock) -> Bool {
  claim result == @holds_conflicting(owner, lock)

  Kind.all.any(
    kind => @keys.get((owner, kind)) is some(keys) and finds_conflicting_key(kind, keys, lock)
  )
}

// Where a lock was found, so that a later search can start there. It's only a hint.
pub type Bookmark { at: Size }

// Looks for another transaction's lock that conflicts with this one, outward from a bookmark.
pub fn Grants.find_conflicting(
  self,
  asker: TransactionId,
  lock: Lock,
  near: Bookmark?,
) -> Bookmark? {
  claim (result is not none)
    == any owner: TransactionId { owner != asker and @holds_conflicting(owner, lock) }

  found = find_outward(@keys.size, near?.at else 0, at => {
    (owner, kind) = @keys.key_at(at)
    owner != asker and finds_conflicting_key(kind, @keys.value_at(at), lock)
  })

  // Each entry has a position, so a search of every position has missed none.
  prove if found is none {
    every at in 0..@keys.size {
      @keys.key_at(at).0 == asker
        or not has_conflicting_key(@keys.key_at(at).1, @keys.value_at(at), lock)
    }
  }

  Bookmark { at: try found }
}

// Returns the other transactions that hold a conflicting lock. One may be listed twice.
pub fn Grants.blockers(self, asker: TransactionId, lock: Lock) -> List<TransactionId> {
  claim every owner: TransactionId {
    result.has(owner) == (owner != asker and @holds_conflicting(owner, lock))
  }

  var found = List<TransactionId>()
  for (owner, kind), keys in @keys {
    invariant every other: TransactionId {
      found.has(other)
        == (other != asker and any done: Kind {
          not _rest.has((other, done))
            and @keys.get((other, done)) is some(held)
            and has_conflicting_key(done, held, lock)
        })
    }

    if owner != asker and finds_conflicting_key(kind, keys, lock) { found.push(owner) }
  }

  found
}

pub fn Grants.grant(edit self, asker: TransactionId, lock: Lock) {
  proved require every owner: TransactionId {
    owner == asker or not @holds_conflicting(owner, lock)
  }

  claim every owner: TransactionId, kind: Kind, key: Int {
    @holds(owner, kind, key)
      == ((old self).holds(owner, kind, key)
        or (owner == asker and kind == lock.kind and lock.low <= key <= lock.high))
  }

  claim every owner: TransactionId, wanted: Lock {
    @holds_conflicting(owner, wanted)
      == ((old self).holds_conflicting(owner, wanted)
        or (owner == asker and lock.conflicts_with(wanted)))
  }

  @keys.get_or_insert((asker, lock.kind), KeySet.new()).add(lock.low, lock.high)
  prove every wanted: Lock {
    if lock.conflicts_with(wanted) { @holds_conflicting(asker, wanted) }
  } by {
    prove @keys[(asker, lock.kind)].has(max(lock.low, wanted.low))
    prove has_conflicting_key(lock.kind, @keys[(asker, lock.kind)], wanted)
  }
}

pub fn Grants.release_all(edit self, ended: TransactionId) {
  claim every owner: TransactionId, kind: Kind, key: Int {
    @holds(owner, kind, key) == (owner != ended and (old self).holds(owner, kind, key))
  }

  claim every owner: TransactionId, wanted: Lock {
    @holds_conflicting(owner, wanted)
      == (owner != ended and (old self).holds_conflicting(owner, wanted))
  }

  for at, kind in Kind.all {
    invariant every owner: TransactionId, held: Kind {
      if owner == ended and Int(held) < at {
        @keys.get((owner, held)) is none
      } else {
        identical(@keys.get((owner, held)), (old @keys).get((owner, held)))
      }
    }

    _ = @keys.swap_remove((ended, kind))
  }
}
