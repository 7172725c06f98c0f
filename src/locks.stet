// The lock manager, which decides who proceeds, who waits and who is in a deadlock.
//
// There's one queue for all waiters, in an order in which nobody waits for anyone behind them. So
// waits can't form a cycle, and a request that has no place in that order is a deadlock.
import ./grants { Grants, Lock, TransactionId }

pub data Waiter { owner: TransactionId, lock: Lock }

pub type Answer =
  | granted
  | waits(List<TransactionId>)  // For the lock's holders, or if it has none, for earlier waiters.
  | deadlock(TransactionId)     // This holder is waiting for the asker, perhaps through others.

pub type Locks { pub readonly grants: Grants, pub readonly queue: List<Waiter> }

pub fn Locks.new() -> Locks { Locks { grants: Grants.new(), queue: [] } }

pub fn Locks.is_waiting(self, id: TransactionId) -> Bool { @queue.any(it => it.owner == id) }

// Grants the lock, or queues the request. After a deadlock the asker has to `release` its locks.
pub fn Locks.request(edit self, asker: TransactionId, lock: Lock) -> Answer {
  require not @is_waiting(asker)

  holders = @grants.blockers(asker, lock)
  if holders.is_empty() and not @queue.any(it => it.lock.conflicts_with(lock)) {
    @grants.grant(asker, lock)
    return :granted
  }

  (ahead, behind) = split_around(@grants, @queue, asker)
  if behind.first_where(it => @grants.blocks(it.owner, lock)) is some(holder) {
    return :deadlock(holder.owner)
  }

  // Waiting behind earlier requests keeps a stream of searches from starving a writer. It would be
  // pointless behind one that can't proceed until the asker ends.
  rivals = ahead.filter(it => it.lock.conflicts_with(lock))
  if holders.is_empty() and rivals.is_empty() {
    @grants.grant(asker, lock)
    return :granted
  }

  @queue = ahead + [Waiter { owner: asker, lock }] + behind
  :waits(if holders.is_empty() { rivals.map(it => it.owner) } else { holders })
}

// Splits the queue into those who could proceed before `asker` ends, and those who can't.
fn split_around(
  grants: Grants,
  queue: [Waiter],
  asker: TransactionId,
) -> (List<Waiter>, List<Waiter>) {
  var ahead = List<Waiter>(), behind = List<Waiter>()
  for waiter in queue {
    if grants.blocks(asker, waiter.lock) or behind.any(it => holds_up(grants, it, waiter)) {
      behind.push(waiter)
    } else {
      ahead.push(waiter)
    }
  }

  (ahead, behind)
}

fn holds_up(grants: Grants, earlier: Waiter, later: Waiter) -> Bool {
  earlier.lock.conflicts_with(later.lock) or grants.blocks(earlier.owner, later.lock)
}

// Drops a transaction's locks and its request. Returns the waiters who got their locks as a result.
pub fn Locks.release(edit self, ended: TransactionId) -> List<TransactionId> {
  waiters = replace(edit @queue, [])
  @grants.release_all(ended)

  var woken = List<TransactionId>()
  for waiter in waiters {
    if waiter.owner == ended { continue }
    if @queue.any(it => it.lock.conflicts_with(waiter.lock))
        or not @grants.blockers(waiter.owner, waiter.lock).is_empty() {
      @queue.push(waiter)
    } else {
      @grants.grant(waiter.owner, waiter.lock)
      woken.push(waiter.owner)
    }
  }

  woken
}
