// The lock manager, which decides who proceeds, who waits and who is in a deadlock.
//
// There's one queue for all waiters, in an order in which nobody waits for anyone behind them. So
// waits can't form a cycle, and a request that has no place in that order is a deadlock.
import ./grants { Grants, Lock, TransactionId }

pub data Waiter { owner: TransactionId, lock: Lock }

pub type Answer =
  | granted
  | waits(List<TransactionId>)  // For the lock's holders, or if it has none, for earlier waiters.
  | deadlock(TransactionId)     // This holder is waiting for the asker, perhaps through others.

pub type Locks { pub readonly grants: Grants, pub readonly queue: List<Waiter> }

pub fn Locks.new() -> Locks { Locks { grants: Grants.new(), queue: [] } }

pub fn Locks.is_waiting(self, id: TransactionId) -> Bool { @queue.any(it => it.owner == id) }

// Grants the lock, or queues the request. After a deadlock the asker has to `release` its locks.
pub fn Locks.request(edit self, asker: TransactionId, lock: Lock) -> Answer {
  require not @is_waiting(asker)

  waiter = Waiter { owner: asker, lock }
  if is_free(@grants, @queue, waiter) {
    @grants.grant(asker, lock)
    return :granted
  }

  (ahead, behind) = split_around(@grants, @queue, asker)
  if behind.first_where(it => @grants.blocks(it.owner, lock)) is some(holder) {
    return :deadlock(holder.owner)
  }

  // Waiting behind earlier requests keeps a stream of searches from starving a writer. It would be
  // pointless behind one that can't proceed until the asker ends.
  if is_free(@grants, ahead, waiter) {
    @grants.grant(asker, lock)
    return :granted
  }

  @queue = ahead + [waiter] + behind
  holders = @grants.blockers(asker, lock)
  if not holders.is_empty() { return :waits(holders) }
  :waits(ahead.filter(it => it.lock.conflicts_with(lock)).map(it => it.owner))
}

// Splits the queue into those who could proceed before `asker` ends, and those who can't.
fn split_around(
  grants: Grants,
  queue: [Waiter],
  asker: TransactionId,
) -> (List<Waiter>, List<Waiter>) {
  var ahead = List<Waiter>(), behind = List<Waiter>()
  for waiter in queue {
    // In a chain of waits, the link is the latest waiter, so look from the end.
    if grants.blocks(asker, waiter.lock)
        or behind.find_last_where(it => holds_up(grants, it, waiter)) is not none {
      behind.push(waiter)
    } else {
      ahead.push(waiter)
    }
  }

  (ahead, behind)
}

fn holds_up(grants: Grants, earlier: Waiter, later: Waiter) -> Bool {
  earlier.lock.conflicts_with(later.lock) or grants.blocks(earlier.owner, later.lock)
}

// Drops a transaction's locks and its request. Returns the waiters who got their locks as a result.
pub fn Locks.release(edit self, ended: TransactionId) -> List<TransactionId> {
  // Looking at a waiter again is costly, and only one that `ended` was holding up can be free now.
  was_waiting = @is_waiting(ended)
  may_be_free = @queue.map(it => was_waiting or @grants.blocks(ended, it.lock))
  waiters = replace(edit @queue, [])
  @grants.release_all(ended)

  var woken = List<TransactionId>()
  for at, waiter in waiters {
    if waiter.owner == ended { continue }
    if may_be_free[at] and is_free(@grants, @queue, waiter) {
      @grants.grant(waiter.owner, waiter.lock)
      woken.push(waiter.owner)
    } else {
      @queue.push(waiter)
    }
  }

  woken
}

fn is_free(grants: Grants, ahead: [Waiter], waiter: Waiter) -> Bool {
  not ahead.any(it => it.lock.conflicts_with(waiter.lock))
    and grants.blockers(waiter.owner, waiter.lock).is_empty()
}
