import ./sample_cases { open_case }

type Small = Int where 0 <= it <= 5
type Parcel = Int where 0 <= it <= 20
type Step = put(number: Small, a: Parcel, b: Parcel) | remove(Small)

test "searches agree with a plain list" (steps: List<Step>, index: Index, a: Parcel, b: Parcel) {
  var cases = Cases.new(), model = List<Case>()
  for step in steps {
    match step {
      :put(number, one_end, other_end) => {
        added = open_case(number, min(one_end, other_end), max(one_end, other_end))
        cases.apply(:put(added))
        model.retain(case => case.number != number)
        model.push(added)
      }
      :remove(number) => {
        cases.apply(:remove(number))
        model.retain(case => case.number != number)
      }
    }
  }

  (low, high) = (min(a, b), max(a, b))
  expected = match index {
    :number => model.filter(it => low <= it.number <= high).sorted_by(it => it.number)
    :parcel => {
      touching = model.filter(it => max(low, it.run.first) <= min(high, it.run.last))
      touching.sorted_by(it => (it.run.first, it.number))
    }
  }

  expect cases.search(Range { index, low, high }) == expected
  expect cases.size() == model.size
}

test "the least and the greatest keys are found" {
  var cases = Cases.new()
  for key in [Id(0), Int.max_value()] {
    cases.apply(:put(open_case(key, key)))
    for index in Index.all {
      expect cases.search(Range { index, low: key, high: key }) == [open_case(key, key)]
    }
  }
}
