import ./cases { ParcelRun }
import ./change { Field }
import ./sample_cases { open_case }

type DiskDown {}

fn move_to(first: Id, last: Id) -> Field { :run(ParcelRun { first, last }) }

fn parcels(low: Id, high: Id) -> Range { Range { index: :parcel, low, high } }

fn numbers(low: Id, high: Id) -> Range { Range { index: :number, low, high } }

// Transactions 1 and 2 are open, and case 1 is on parcel 50.
fn two_clerks() -> Engine {
  var committed = Cases.new()
  committed.apply(:put(open_case(1, 50)))
  var engine = Engine.new(committed)
  for _ in 0..2 { _ = engine.begin() }
  engine
}

test "two clerks who both saw an empty run of parcels can't both file a case" {
  var engine = two_clerks()
  for id in 1..=2 { expect engine.search(id, parcels(10, 20)).is_empty() }
  expect engine.change(1, :add(open_case(7, 12))) fails Blocked.waits([2])
  expect engine.change(2, :add(open_case(8, 18))) fails Blocked.deadlock(1, [1])
  expect engine.change(1, :add(open_case(7, 12))) == :done
  _ = engine.commit(1, _ => {})
  expect engine.committed.search(parcels(10, 20)) == [open_case(7, 12)]
}

test "a change waits for a search that would notice it" {
  (range, change) = each(
    (parcels(10, 20), Change.add(open_case(7, 10))),
    (parcels(10, 20), Change.amend(1, move_to(20, 20))),
    (parcels(10, 20), Change.amend(1, move_to(5, 25))),
    (parcels(50, 50), Change.amend(1, move_to(20, 20))),
    (parcels(50, 50), Change.amend(1, :status(:closed))),
    (parcels(50, 50), Change.delete(1)),
    (numbers(5, 9), Change.add(open_case(7, 99))),
    (numbers(1, 1), Change.amend(1, :title("Mill"))),
  )

  var engine = two_clerks()
  _ = engine.search(1, range)
  expect engine.change(2, change) fails Blocked.waits([1])
  expect engine.end(1) == [2]
  expect engine.change(2, change) == :done

  // It works the other way around too.
  third = engine.begin()
  expect engine.search(third, range) fails Blocked.waits([2])
}

test "work just outside a searched range carries on" {
  var engine = two_clerks()
  _ = engine.search(1, parcels(10, 20))
  expect engine.change(2, :add(open_case(10, 9))) == :done
  expect engine.change(2, :amend(1, move_to(21, 21))) == :done
}

test "a refused change keeps what it saw from changing" {
  var engine = two_clerks()
  expect engine.change(1, :add(open_case(1, 5))) == :already_exists
  expect engine.change(1, :delete(7)) == :no_such_case
  expect engine.change(2, each(Change.delete(1), :add(open_case(7, 5)))) fails Blocked.waits([1])
}

test "a transaction sees its own writes, and an abort drops them" {
  var engine = two_clerks()
  _ = engine.change(1, :add(open_case(2, 60)))
  _ = engine.change(1, :amend(1, move_to(70, 70)))
  expect engine.search(1, parcels(0, 99)) == [open_case(2, 60), open_case(1, 70)]
  _ = engine.change(1, :delete(2))
  expect engine.search(1, numbers(0, 99)) == [open_case(1, 70)]
  _ = engine.end(1)
  expect engine.search(2, parcels(0, 99)) == [open_case(1, 50)]
}

test "a commit that can't be saved changes nothing" {
  var engine = two_clerks()
  _ = engine.change(1, :delete(1))
  expect engine.commit(1, _ => fail DiskDown {}) fails DiskDown {}
  expect engine.committed.get(1) == open_case(1, 50)
}

test "a revert keeps its locks, and only the other writes are saved" {
  var engine = two_clerks(), saved = List<Write>()
  _ = engine.change(1, each(Change.delete(1), :amend(1, move_to(70, 70))))
  _ = engine.change(1, :add(open_case(2, 60)))
  expect engine.revert(2, 1) == :nothing_to_revert
  expect engine.revert(1, 1) == :done
  expect engine.revert(1, 1) == :nothing_to_revert
  expect engine.search(2, each(numbers(1, 1), parcels(50, 50))) fails Blocked.waits([1])
  expect engine.search(1, parcels(0, 99)) == [open_case(1, 50), open_case(2, 60)]
  expect engine.commit(1, writes => saved.extend(writes)) == [2]
  expect saved == [Write.put(open_case(2, 60))]
}

test "a transaction that has reverted all of its writes saves nothing" {
  var engine = two_clerks()
  _ = engine.change(1, :add(open_case(2, 60)))
  _ = engine.change(1, :delete(2))
  expect engine.revert(1, 2) == :done
  expect engine.commit(1, _ => fail DiskDown {}).is_empty()
}

test "a case isn't reverted onto land that has since become exclusive" {
  var engine = two_clerks()
  successor = Case { ..open_case(2, 50), is_exclusive: true }
  vacate = each(Change.delete(1), :amend(1, move_to(70, 70)), :amend(1, :status(:closed)))
  _ = engine.change(1, vacate)
  _ = engine.change(1, :add(successor))
  seen = engine.search(1, numbers(0, 99))
  expect engine.revert(1, 1) == :in_the_way([successor])
  expect engine.search(1, numbers(0, 99)) == seen

  expect engine.revert(1, 2) == :done
  expect engine.revert(1, 1) == :done
  expect engine.search(1, numbers(0, 99)) == [open_case(1, 50)]
}
