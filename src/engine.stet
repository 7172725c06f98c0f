// Transactions, by strict two-phase locking: an operation locks what it reads or writes first, and
// the locks last until the transaction ends. Nothing here touches the disk.
import ./cases { Case, Cases, Id, Range, Status, Write }
import ./draft { Draft }
import ./grants { Lock, TransactionId }
import ./locks { Locks }

pub type Field = parcel(Id) | status(Status) | title(Text)

pub type Change = add(Case) | amend(Id, Field) | delete(Id)

// What became of a change. The transaction stays open whichever it is.
pub type Outcome = done | already_exists | no_such_case

// Why an operation didn't run. `woken` lists the waiters who can now repeat their operations.
pub type Blocked =
  | waits(List<TransactionId>)
  | deadlock(rival: TransactionId, woken: List<TransactionId>)  // The asker has been aborted.

pub type Engine {
  pub readonly committed: Cases,
  drafts: Map<TransactionId, Draft>,
  locks: Locks,
  next_id: TransactionId,
}

pub fn Engine.new(take committed: Cases) -> Engine {
  Engine { committed, drafts: Map(), locks: Locks.new(), next_id: 1 }
}

// Returns true if the transaction is open and isn't waiting.
pub fn Engine.is_running(self, id: TransactionId) -> Bool {
  @drafts.has(id) and not @locks.is_waiting(id)
}

pub fn Engine.begin(edit self) -> TransactionId {
  id = @next_id
  @next_id += 1
  @drafts[id] = Draft.new()
  id
}

pub fn Engine.search(edit self, id: TransactionId, range: Range) -> List<Case> {
  require @is_running(id)

  @acquire(id, Lock.to_read(range))
  @drafts[id].search(@committed, range)
}

// A change takes up to three locks, so it may wait more than once. It keeps those that it has.
pub fn Engine.change(edit self, id: TransactionId, change: Change) -> Outcome {
  require @is_running(id)

  // Even a change that's refused has seen whether the case exists, so it needs this lock.
  number = change.number()
  @acquire(id, Lock.on_number(number))

  before = @drafts[id].get(@committed, number)
  write = change.write_over(before) else {
    return if before is none { :no_such_case } else { :already_exists }
  }

  // A search by parcel would notice the case leave one parcel, or arrive at another.
  if before is some(case) { @acquire(id, Lock.on_parcel(case.parcel)) }
  if write is :put(case) { @acquire(id, Lock.on_parcel(case.parcel)) }
  @drafts[id].apply(write)
  :done
}

// Passes the transaction's writes to `save`, and only then lets others see them. Returns the
// waiters who can now repeat their operations.
pub fn Engine.commit<E>(
  edit self,
  id: TransactionId,
  save: fn([Write]) fails E,
) -> List<TransactionId> {
  require @is_running(id)

  writes = @drafts[id].writes()
  if not writes.is_empty() { save(writes) }
  for write in take writes { @committed.apply(write) }
  @end(id)
}

// Ends a transaction, even one that's waiting, and drops whatever it hasn't committed. Returns the
// waiters who can now repeat their operations.
pub fn Engine.end(edit self, id: TransactionId) -> List<TransactionId> {
  _ = @drafts.swap_remove(id)
  @locks.release(id)
}

fn Engine.acquire(edit self, id: TransactionId, lock: Lock) {
  require @is_running(id)

  match @locks.request(id, lock) {
    :granted => {}
    :waits(others) => fail Blocked.waits(others)
    :deadlock(rival) => fail Blocked.deadlock(rival, @end(id))
  }
}

pub fn Change.number(self) -> Id {
  match self {
    :add(case) => case.number
    :amend(number, _) | :delete(number) => number
  }
}

// Returns none if the change needs the case to exist and it doesn't, or the other way around.
fn Change.write_over(self, before: Case?) -> Write? {
  match self {
    :add(case) => if before is none { :put(case) } else { none }
    :delete(number) => if before is none { none } else { :remove(number) }
    :amend(_, field) => {
      case = try before
      :put(match field {
        :parcel(parcel) => Case { ..case, parcel }
        :status(status) => Case { ..case, status }
        :title(title) => Case { ..case, title }
      })
    }
  }
}
