import random
import ./cases { Id }
import ./grants { Kind }
import ./lock_model { LockModel }

fn reading(low: Id, high: Id) -> Lock { Lock { kind: :read_numbers, low, high } }

test "a writer waits for every search of its key, and gets it when the last one ends" {
  var locks = Locks.new()
  expect locks.request(1, reading(1, 9)) == :granted
  expect locks.request(2, reading(5, 20)) == :granted
  expect locks.request(3, Lock.on_number(7)) == :waits([1, 2])
  expect locks.request(4, Lock.on_number(21)) == :granted
  expect locks.release(1).is_empty()
  expect locks.release(2) == [3]
}

test "later searches don't starve a waiting writer" {
  var locks = Locks.new()
  _ = locks.request(1, reading(1, 9))
  _ = locks.request(2, Lock.on_number(7))
  expect locks.request(3, reading(1, 9)) == :waits([2])
  expect locks.release(1) == [2]
  expect locks.release(2) == [3]
}

test "a holder goes ahead of those who wait for it, even through others" {
  var locks = Locks.new()
  _ = locks.request(1, reading(7, 7))
  _ = locks.request(2, Lock.on_number(7))
  expect locks.request(3, reading(7, 8)) == :waits([2])
  expect locks.request(1, Lock.on_number(7)) == :granted
  expect locks.request(1, Lock.on_number(8)) == :granted
}

test "a chain of waits is allowed, and the request that closes it is a deadlock" {
  var locks = Locks.new()
  for id in 1..=3 { _ = locks.request(id, Lock.on_number(id)) }
  expect locks.request(1, Lock.on_number(2)) == :waits([2])
  expect locks.request(2, Lock.on_number(3)) == :waits([3])
  expect locks.request(3, Lock.on_number(1)) == :deadlock(1)
  expect locks.release(3) == [2]
  expect locks.release(2) == [1]
}

test "a waiter that gives up lets those behind it through" {
  var locks = Locks.new()
  _ = locks.request(1, reading(7, 7))
  _ = locks.request(2, Lock.on_number(7))
  _ = locks.request(3, reading(7, 7))
  expect locks.release(2) == [3]
}

type Small = Int where 0 <= it <= 4
data Move { id: Small, kind: Kind?, low: Small, width: Small }

test "once those who aren't waiting end, everyone gets through" (moves: List<Move>) {
  var locks = Locks.new()
  for move in moves {
    kind = move.kind else {
      _ = locks.release(move.id)
      continue
    }

    if locks.is_waiting(move.id) { continue }
    lock = Lock { kind, low: move.low, high: move.low + move.width / 2 }
    if locks.request(move.id, lock) is :deadlock(_) { _ = locks.release(move.id) }
  }

  for _ in 0..5 {
    for id in 0..5 {
      if not locks.is_waiting(id) { _ = locks.release(id) }
    }
  }

  expect locks.queue.is_empty()
}

type Transactions = Int where 2 <= it <= 9

test "every answer and wake-up matches a graph of waits" (seed: Int, transactions: Transactions) {
  var rng = random.new(seed), locks = Locks.new(), model = LockModel.new()
  for _ in 0..200 {
    id = rng.below(transactions)
    var ends = rng.below(6) == 0
    if not ends and not locks.is_waiting(id) {
      low = rng.below(5)
      lock = Lock { kind: Kind.all[rng.below(Kind.all.size)], low, high: low + rng.below(3) }
      verdict = model.request("{id}", lock)
      match locks.request(id, lock) {
        :granted => expect verdict == :proceeds
        :waits(others) => expect verdict == :waits(Set.of(others.map(other => "{other}")))
        :deadlock(rival) => {
          expect verdict is :deadlock(rivals) and rivals.has("{rival}")
          ends = true
        }
      }
    }

    if ends {
      expect locks.release(id).map(woken => "{woken}").sorted() == model.release("{id}").sorted()
    }
  }
}
