type Small = Int where 0 <= it <= 5
type Step = put(number: Small, parcel: Small) | remove(Small)

fn open_case(number: Id, parcel: Id) -> Case { Case { number, parcel, status: :open, title: "" } }

test "searches agree with a plain list" (steps: List<Step>, index: Index, a: Small, b: Small) {
  var cases = Cases.new(), model = List<Case>()
  for step in steps {
    match step {
      :put(number, parcel) => {
        cases.apply(:put(open_case(number, parcel)))
        model.retain(case => case.number != number)
        model.push(open_case(number, parcel))
      }
      :remove(number) => {
        cases.apply(:remove(number))
        model.retain(case => case.number != number)
      }
    }
  }

  (low, high) = (min(a, b), max(a, b))
  expected = match index {
    :number => model.filter(it => low <= it.number <= high).sorted_by(it => it.number)
    :parcel => model.filter(it => low <= it.parcel <= high).sorted_by(it => (it.parcel, it.number))
  }

  expect cases.search(Range { index, low, high }) == expected
  expect cases.size() == model.size
}

test "the least and the greatest keys are found" {
  var cases = Cases.new()
  for key in [Id(0), Int.max_value()] {
    cases.apply(:put(open_case(key, key)))
    for index in Index.all {
      expect cases.search(Range { index, low: key, high: key }) == [open_case(key, key)]
    }
  }
}
