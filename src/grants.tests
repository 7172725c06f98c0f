import ./cases { Status }
import ./sample_cases { open_case }

fn parcels(low: Id, high: Id) -> Lock { Lock.to_read(Range { index: :parcel, low, high }) }

fn on_parcel(parcel: Id) -> Lock { Lock.on_run(open_case(7, parcel)) }

test "a search keeps writers out of its range, ends included, and nowhere else" {
  var grants = Grants.new()
  grants.grant(1, parcels(10, 20))
  for parcel in [Id(10), 15, 20] { expect grants.blockers(2, on_parcel(parcel)) == [1] }
  for parcel in [Id(9), 21] { expect grants.blockers(2, on_parcel(parcel)).is_empty() }

  expect not grants.blocks(1, Lock.on_number(15)) and not grants.blocks(1, parcels(10, 20))
  expect grants.blockers(1, on_parcel(15)).is_empty()

  grants.release_all(1)
  expect grants.blockers(2, on_parcel(15)).is_empty()
}

test "writers share a parcel, but not a case number" {
  var grants = Grants.new()
  grants.grant(1, Lock.on_number(7))
  grants.grant(1, on_parcel(15))
  expect grants.blocks(1, Lock.on_number(7)) and grants.blocks(1, parcels(0, 15))
  expect not grants.blocks(1, on_parcel(15))
}

test "the lock for an exclusive case shares its parcels with no other lock" {
  lock = Lock.on_run(Case { ..open_case(7, 10, 20), is_exclusive: true, status: each(Status.all) })
  var grants = Grants.new()
  grants.grant(1, lock)
  expect [lock, on_parcel(10), parcels(20, 30)].all(it => grants.blocks(1, it))
  expect not [Lock.on_number(15), on_parcel(9), parcels(21, 30)].any(it => grants.blocks(1, it))
}
