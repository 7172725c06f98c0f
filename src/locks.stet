// The lock manager, which decides who proceeds, who waits and who is in a deadlock.
//
// There's one queue for all waiters, in an order in which nobody waits for anyone behind them. So
// waits can't form a cycle, and a request that has no place in that order is a deadlock.
import ./grants { Bookmark, Grants, Kind, Lock, TransactionId }
import ./outward { find_outward }

pub data Waiter { owner: TransactionId, lock: Lock }

pub type Answer =
  | granted
  | waits(List<TransactionId>)  // For the lock's holders, or if it has none, for earlier waiters.
  | deadlock(TransactionId)     // This holder is waiting for the asker, perhaps through others.

// Where a waiter found something that it conflicts with: an earlier request, or a lock that's held.
type Conflict = in_queue(Size) | in_grants(Bookmark)

pub type Locks {
  pub readonly grants: Grants,
  pub readonly queue: List<Waiter>,
  last_conflicts: Map<TransactionId, Conflict>,  // Only hints, so no rule depends on them.
}
  // Nobody waits for a transaction that's behind them.
  claim is_in_order(@grants, @queue)
  // Nobody is left waiting for a lock that they could have.
  claim all_held_up(@grants, @queue)

spec fn may_precede(grants: Grants, first: Waiter, second: Waiter) -> Bool {
  first.owner != second.owner and not grants.holds_conflicting(second.owner, first.lock)
}

spec fn is_in_order(grants: Grants, queue: [Waiter]) -> Bool {
  every j in 0..queue.size {
    every i in 0..j { may_precede(grants, queue[i], queue[j]) }
  }
}

spec fn is_held_up(grants: Grants, ahead: [Waiter], waiter: Waiter) -> Bool {
  (any earlier in ahead { earlier.lock.conflicts_with(waiter.lock) })
    or (any owner: TransactionId {
      owner != waiter.owner and grants.holds_conflicting(owner, waiter.lock)
    })
}

// Someone else holds a conflicting lock, or is waiting for one.
pub spec fn Locks.is_contested(self, asker: TransactionId, lock: Lock) -> Bool {
  is_held_up(@grants, @queue, Waiter { owner: asker, lock })
}

spec fn all_held_up(grants: Grants, queue: [Waiter]) -> Bool {
  every at in 0..queue.size { is_held_up(grants, queue[..at], queue[at]) }
}

// The waiter at this place can't proceed until `holder` ends. It needs a lock of the holder's, or
// it waits for someone else who can't, either for a lock of theirs or in line behind them.
spec fn depends_on(grants: Grants, queue: [Waiter], at: Int, holder: TransactionId) -> Bool {
  decreases max(at, 0)

  0 <= at < queue.size
    and (grants.holds_conflicting(holder, queue[at].lock) or any earlier in 0..at {
      (grants.holds_conflicting(queue[earlier].owner, queue[at].lock)
          or queue[earlier].lock.conflicts_with(queue[at].lock))
        and depends_on(grants, queue, earlier, holder)
    })
}

// The asker would wait for a lock of someone who can't proceed until the asker ends.
pub spec fn Locks.closes_cycle(
  self,
  asker: TransactionId,
  lock: Lock,
  rival: TransactionId,
) -> Bool {
  @grants.holds_conflicting(rival, lock) and any at in 0..@queue.size {
    @queue[at].owner == rival and depends_on(@grants, @queue, at, asker)
  }
}

spec fn comes_before(queue: [Waiter], first: Waiter, second: Waiter) -> Bool {
  any at in 0..queue.size { queue[at] == second and queue[..at].has(first) }
}

// Of two conflicting requests that are in both queues, the same one comes first.
spec fn keeps_turns(before: [Waiter], after: [Waiter]) -> Bool {
  every j in 0..before.size {
    every i in 0..j {
      if before[i].lock.conflicts_with(before[j].lock) {
        not comes_before(after, before[j], before[i])
      }
    }
  }
}

// A new request has to let the waiter at this place go first.
spec fn Locks.has_priority(self, at: Int, asker: TransactionId, lock: Lock) -> Bool {
  0 <= at < @queue.size
    and @queue[at].lock.conflicts_with(lock)
    and not depends_on(@grants, @queue, at, asker)
}

pub spec fn has_no_repeats(ids: [TransactionId]) -> Bool {
  every j in 0..ids.size {
    every i in 0..j { ids[i] != ids[j] }
  }
}

// There's no deadlock: if anyone waits, the first of them waits only for transactions that can
// still run, and for at least one.
pub proof fn someone_can_proceed(locks: Locks) {
  require locks.queue.size > 0

  spec first = locks.queue[0]
  claim any holder: TransactionId {
    holder != first.owner and locks.grants.holds_conflicting(holder, first.lock)
  }

  claim every holder: TransactionId {
    if holder != first.owner and locks.grants.holds_conflicting(holder, first.lock) {
      not locks.is_waiting(holder)
    }
  }
}

proof fn held_lock_is_uncontested(held: Grants, owner: TransactionId, lock: Lock) {
  require held.holds_all(owner, lock)
  claim every other: TransactionId { other == owner or not held.holds_conflicting(other, lock) }

  claim every wanted: Lock {
    if wanted.conflicts_with(lock) { held.holds_conflicting(owner, wanted) }
  } by {
    prove held.holds(owner, lock.kind, max(lock.low, wanted.low))
  }
}

pub fn Locks.new() -> Locks {
  Locks { grants: Grants.new(), queue: [], last_conflicts: Map() }
}

pub fn Locks.is_waiting(self, id: TransactionId) -> Bool { @queue.any(it => it.owner == id) }

// Grants the lock, or queues the request. After a deadlock the asker has to `release` its locks.
pub fn Locks.request(edit self, asker: TransactionId, lock: Lock) -> Answer {
  require not @is_waiting(asker)
  claim every owner: TransactionId, kind: Kind, key: Int {
    @grants.holds(owner, kind, key)
      == ((old @grants).holds(owner, kind, key)
        or (result is :granted and owner == asker and lock.covers(kind, key)))
  }

  claim if result is :granted {
    identical(@queue, old @queue) and @grants.holds_all(asker, lock)
  }

  // Work in other ranges carries on.
  claim if not (old self).is_contested(asker, lock) { result is :granted }
  claim if result is :granted {
    every wanted: Lock {
      @is_contested(asker, wanted) == (old self).is_contested(asker, wanted)
    }
  }

  // A waiter who is woken asks again, and doesn't go back in the queue.
  claim if (old @grants).holds_all(asker, lock) { result is :granted } by {
    held_lock_is_uncontested(old @grants, asker, lock)
  }

  // It's a deadlock just when waiting would close a cycle, and the rival is in that cycle.
  claim if result is :deadlock(rival) {
    (old self).closes_cycle(asker, lock, rival) and identical(self, old self)
  } else {
    every rival: TransactionId { not (old self).closes_cycle(asker, lock, rival) }
  }

  // A request only passes those who are waiting for its transaction anyway.
  claim (result is :granted)
    == ((every holder: TransactionId {
      holder == asker or not (old @grants).holds_conflicting(holder, lock)
    }) and every at in 0..(old @queue).size { not (old self).has_priority(at, asker, lock) })

  claim keeps_turns(old @queue, @queue)
  claim every at, earlier in old @queue {
    if (old self).has_priority(at, asker, lock) {
      not comes_before(@queue, Waiter { owner: asker, lock }, earlier)
    }
  }

  // Only the asker joins the queue, and nobody leaves it.
  claim every w: Waiter {
    @queue.has(w)
      == ((old @queue).has(w) or (result is :waits(_) and w == Waiter { owner: asker, lock }))
  }

  holders = @grants.blockers(asker, lock)
  prove holders.is_empty() or (holders[0] != asker and @grants.holds_conflicting(holders[0], lock))

  // Splitting a long queue is costly, and isn't needed to pass those who wait for the asker itself.
  if holders.is_empty()
      and @queue.all(it => not it.lock.conflicts_with(lock) or @grants.blocks(asker, it.lock)) {
    @grants.grant(asker, lock)
    return :granted
  }

  (ahead, behind) = split_around(@grants, @queue, asker)
  if behind.first_where(it => @grants.blocks(it.owner, lock)) is some(holder) {
    return :deadlock(holder.owner)
  }

  // Waiting behind earlier requests keeps a stream of searches from starving a writer. It would be
  // pointless behind one that can't proceed until the asker ends.
  if holders.is_empty() and not ahead.any(it => it.lock.conflicts_with(lock)) {
    @grants.grant(asker, lock)
    return :granted
  }

  @queue = ahead + [Waiter { owner: asker, lock }] + behind
  if not holders.is_empty() { return :waits(holders) }
  :waits(ahead.filter(it => it.lock.conflicts_with(lock)).map(it => it.owner))
}

// Splits the queue into those who could proceed before `asker` ends, and those who can't.
fn split_around(
  grants: Grants,
  queue: [Waiter],
  asker: TransactionId,
) -> (List<Waiter>, List<Waiter>) {
  proved require is_in_order(grants, queue) and all_held_up(grants, queue)
  claim all_held_up(grants, result.0)
  claim every j in 0..result.1.size { is_held_up(grants, result.0 + result.1[..j], result.1[j]) }
  claim is_in_order(grants, result.0) and is_in_order(grants, result.1)
  claim every a in result.0 { not grants.holds_conflicting(asker, a.lock) }
  claim every a in result.0 {
    every b in result.1 { may_precede(grants, a, b) }
  }

  claim every a in result.0 { queue.has(a) }
  claim every b in result.1 { queue.has(b) }
  claim every w in queue { result.0.has(w) or result.1.has(w) }
  claim keeps_turns(queue, result.0) and keeps_turns(queue, result.1)
  claim every at in 0..queue.size {
    result.1.has(queue[at]) == depends_on(grants, queue, at, asker)
  }

  var ahead = List<Waiter>(), behind = List<Waiter>()
  for at, waiter in queue {
    invariant all_held_up(grants, ahead)
    invariant every j in 0..behind.size { is_held_up(grants, ahead + behind[..j], behind[j]) }

    invariant every a in ahead { queue[..at].has(a) }
    invariant every b in behind { queue[..at].has(b) }
    invariant every w in queue[..at] { ahead.has(w) or behind.has(w) }
    invariant keeps_turns(queue, ahead) and keeps_turns(queue, behind)
    invariant every i in 0..at { behind.has(queue[i]) == depends_on(grants, queue, i, asker) }

    // In a chain of waits, the link is the latest waiter, so look from the end.
    if grants.blocks(asker, waiter.lock)
        or behind.find_last_where(it => waiter.waits_for(it, grants)) is not none {
      behind.push(waiter)
    } else {
      ahead.push(waiter)
    }
  }

  (ahead, behind)
}

// It's either in line behind the earlier waiter, or needs a lock of theirs.
fn Waiter.waits_for(self, earlier: Waiter, grants: Grants) -> Bool {
  earlier.lock.conflicts_with(@lock) or grants.blocks(earlier.owner, @lock)
}

// Drops a transaction's locks and its request. Returns the waiters who got their locks as a result.
pub fn Locks.release(edit self, ended: TransactionId) -> List<TransactionId> {
  claim every owner: TransactionId, kind: Kind, key: Int {
    if owner != ended and (old @grants).holds(owner, kind, key) { @grants.holds(owner, kind, key) }
  }

  claim every kind: Kind, key: Int { not @grants.holds(ended, kind, key) }
  claim not @is_waiting(ended)

  // The result lists just those who have stopped waiting, once each, and they have their locks.
  claim every id: TransactionId {
    result.has(id) == (id != ended and (old self).is_waiting(id) and not @is_waiting(id))
  }

  claim has_no_repeats(result)
  claim every w in old @queue {
    if result.has(w.owner) { @grants.holds_all(w.owner, w.lock) }
  }

  // Conflicting requests are served in order.
  claim keeps_turns(old @queue, @queue)
  claim every at, later in old @queue {
    every earlier in (old @queue)[..at] {
      if earlier.owner != ended and earlier.lock.conflicts_with(later.lock) {
        not result.has(later.owner)
      }
    }
  }

  // Nobody gets a lock, or a place in the queue, that they didn't ask for.
  claim every w in @queue { (old @queue).has(w) }
  claim every owner: TransactionId, kind: Kind, key: Int {
    if @grants.holds(owner, kind, key) and not (old @grants).holds(owner, kind, key) {
      any w in old @queue { w.owner == owner and w.lock.covers(kind, key) }
    }
  }

  waiters = replace(edit @queue, [])
  @grants.release_all(ended)
  _ = @last_conflicts.swap_remove(ended)

  var woken = List<TransactionId>()
  for at, waiter in waiters {
    invariant is_in_order(@grants, @queue) and all_held_up(@grants, @queue)

    invariant every w in waiters[..at] {
      w.owner == ended or @queue.has(w) or every wanted: Lock {
        if w.lock.conflicts_with(wanted) { @grants.holds_conflicting(w.owner, wanted) }
      }
    }

    invariant every w in @queue { waiters[..at].has(w) }
    invariant every j in at..waiters.size {
      every i in 0..j { may_precede(@grants, waiters[i], waiters[j]) }
    }

    // Those who go on waiting keep their turns.
    invariant keeps_turns(waiters, @queue)

    invariant every id in woken {
      id != ended and any w in waiters[..at] { w.owner == id }
    }

    invariant every w in @queue { not woken.has(w.owner) }
    invariant every w in waiters[..at] {
      w.owner == ended
        or @queue.has(w)
        or (woken.has(w.owner) and @grants.holds_all(w.owner, w.lock))
    }

    if waiter.owner == ended { continue }
    edit last_conflict = @last_conflicts.get_or_insert(waiter.owner, :in_queue(0))
    if find_conflict(@grants, @queue, waiter, last_conflict) is some(conflict) {
      last_conflict = conflict
      @queue.push(waiter)
    } else {
      @grants.grant(waiter.owner, waiter.lock)
      woken.push(waiter.owner)
    }
  }

  woken
}

// Searches outward from the waiter's last conflict, which is usually still there. So over its whole
// wait, a waiter goes past each lock and request just a few times, in whatever order they end.
fn find_conflict(grants: Grants, ahead: [Waiter], waiter: Waiter, last: Conflict) -> Conflict? {
  claim (result is not none) == is_held_up(grants, ahead, waiter)

  match last {
    :in_queue(at) => find_in_queue(ahead, waiter, at) else find_in_grants(grants, waiter, none)
    :in_grants(near) => find_in_grants(grants, waiter, near) else find_in_queue(ahead, waiter, 0)
  }
}

fn find_in_queue(ahead: [Waiter], waiter: Waiter, near: Size) -> Conflict? {
  :in_queue(try find_outward(ahead.size, near, at => ahead[at].lock.conflicts_with(waiter.lock)))
}

fn find_in_grants(grants: Grants, waiter: Waiter, near: Bookmark?) -> Conflict? {
  :in_grants(try grants.find_conflicting(waiter.owner, waiter.lock, near))
}
