// A plain model of who proceeds, waits or loses a deadlock, written from README.md and NOTES.md. It
// keeps a graph of who waits for whom, and shares no code with the lock manager.
import ./cases { Case, Id, Range }
import ./grants { Kind, Lock }
import ./script { Action }
import ./serial_model { change_alone }

data Request { owner: Text, lock: Lock, in_line_behind: List<Text> }

pub type Verdict = proceeds | waits(Set<Text>) | deadlock(rivals: Set<Text>)

pub type LockModel { held: List<(Text, Lock)>, waiting: List<Request> }

pub fn LockModel.new() -> LockModel { LockModel { held: [], waiting: [] } }

fn is_on_numbers(kind: Kind) -> Bool { kind is :read_numbers | :write_numbers }

fn are_in_conflict(a: Lock, b: Lock) -> Bool {
  max(a.low, b.low) <= min(a.high, b.high)
    and is_on_numbers(a.kind) == is_on_numbers(b.kind)
    and (a.kind != b.kind or a.kind is :write_numbers | :exclusive_parcels)
}

fn LockModel.holders(self, asker: Str, lock: Lock) -> List<Text> {
  @held.filter(((owner, held)) => owner != asker and are_in_conflict(held, lock)).map(it => it.0)
}

// Follows the waits from `waiter`, to see whether they lead to `target`.
fn LockModel.leads_to(self, waiter: Str, target: Str) -> Bool {
  request = @waiting.first_where(it => it.owner == waiter) else return false
  awaited = @holders(waiter, request.lock) + request.in_line_behind
  awaited.any(next => next == target or @leads_to(next, target))
}

pub fn LockModel.is_waiting(self, owner: Str) -> Bool { @waiting.any(it => it.owner == owner) }

pub fn LockModel.request(edit self, asker: Str, lock: Lock) -> Verdict {
  holders = @holders(asker, lock)
  rivals = holders.filter(holder => @leads_to(holder, asker))
  if not rivals.is_empty() { return :deadlock(Set.of(rivals)) }

  earlier = @waiting.filter(it => are_in_conflict(it.lock, lock)).map(it => it.owner)
  ahead = earlier.filter(owner => not @leads_to(owner, asker))
  if holders.is_empty() and ahead.is_empty() {
    @held.push((asker, lock))
    return :proceeds
  }

  for edit other in @waiting {
    if earlier.has(other.owner) and not ahead.has(other.owner) { other.in_line_behind.push(asker) }
  }

  @waiting.push(Request { owner: asker, lock, in_line_behind: ahead })
  :waits(Set.of(if holders.is_empty() { ahead } else { holders }))
}

// Ends a transaction, and returns those who get their locks as a result.
pub fn LockModel.release(edit self, ended: Str) -> List<Text> {
  @held.retain(((owner, _)) => owner != ended)
  @leave_line(ended)

  var woken = List<Text>()
  while @first_unblocked() is some(request) {
    @held.push((request.owner, request.lock))
    @leave_line(request.owner)
    woken.push(request.owner)
  }

  woken
}

fn LockModel.first_unblocked(self) -> Request? {
  copy @waiting.first_where(
    it => it.in_line_behind.is_empty() and @holders(it.owner, it.lock).is_empty()
  )
}

fn LockModel.leave_line(edit self, owner: Str) {
  @waiting.retain(it => it.owner != owner)
  for edit other in @waiting { other.in_line_behind.retain(it => it != owner) }
}

fn one_key(kind: Kind, key: Id) -> Lock { Lock { kind, low: key, high: key } }

// The locks that NOTES.md gives an action, in turn, if its transaction sees these cases.
pub fn locks_for(action: Action, view: [Case]) -> List<Lock> {
  match action {
    :begin | :revert(_) | :commit | :abort => []
    :search(Range { index: :number, low, high }) => [Lock { kind: :read_numbers, low, high }]
    :search(Range { index: :parcel, low, high }) => [Lock { kind: :read_parcels, low, high }]
    :change(change) => {
      // Other cases are left out, since a step takes its locks whether or not any is in its way.
      before = view.filter(it => it.number == change.number())
      var after = copy before, locks: List<Lock> = [one_key(:write_numbers, change.number())]
      if change_alone(edit after, change) != :changed(:done) { return locks }
      for case in before + after {
        kind: Kind = if case.is_exclusive { :exclusive_parcels } else { :write_parcels }
        locks.push(Lock { kind, low: case.run.first, high: case.run.last })
      }

      locks
    }
  }
}
