import ./sample_cases { open_case }

fn ParcelIndex.on(self, run: ParcelRun) -> List<Int> { @find(run, Standing.all) }

test "a run of any width is found on its own parcels, and not on those beside it" {
  span = (1 << each(0..63)) + each(-1, 0, 1)
  first = each(0, 100, Int.max_value() - span)
  last = first + span
  var index = ParcelIndex.new()
  index.add(open_case(7, first, last))

  for parcel in [first, first + span / 2, last - span / 2, last] {
    expect index.on(ParcelRun.single(parcel)).has(7)
  }

  if first > 0 {
    expect index.on(ParcelRun { first: 0, last: first - 1 }).is_empty()
  }

  if last < Int.max_value() {
    expect index.on(ParcelRun { first: last + 1, last: Int.max_value() }).is_empty()
  }

  index.remove(open_case(7, first, last))
  expect index.on(ParcelRun { first, last }).is_empty()
}

test "the widest run is found on either side of its middle" {
  var index = ParcelIndex.new()
  index.add(open_case(7, 0, Int.max_value()))
  expect index.on(ParcelRun.single(each(0, (1 << 62) - 1, 1 << 62, Int.max_value()))) == [7]
}
