// Zoning cases, and a table that finds them by case number or by parcel.
import sorted

// A case number or a parcel number.
pub type Id = Int where it >= 0

pub type Status = open | closed

pub data Case { number: Id, parcel: Id, status: Status, title: Text }

pub type Index = number | parcel

pub fn Case.key(self, index: Index) -> Id {
  match index {
    :number => @number
    :parcel => @parcel
  }
}

// The keys of one index from `low` to `high`, with both ends included.
pub data Range { index: Index, low: Id, high: Id } where low <= high

pub fn Range.covers(self, case: Case) -> Bool { @low <= case.key(@index) <= @high }

// What a transaction does to one case.
pub type Write = put(Case) | remove(Id)

pub fn Write.number(self) -> Id {
  match self {
    :put(case) => case.number
    :remove(number) => number
  }
}

pub spec fn Write.leaves(self) -> Case? {
  match self {
    :put(case) => case
    :remove(_) => none
  }
}

pub type Cases {
  by_number: sorted.SortedMap<Int, Case>,
  by_parcel: sorted.SortedMap<(Int, Int), ()>,  // The keys are (parcel, case number).
}
  claim @by_number.is_valid() and @by_parcel.is_valid()
  claim every number: Int {
    if @by_number.get(number) is some(case) {
      case.number == number and @by_parcel.has((case.parcel, number))
    }
  }
  claim every parcel: Int, number: Int {
    if @by_parcel.has((parcel, number)) {
      @by_number.get(number) is some(case) and case.parcel == parcel
    }
  }

pub fn Cases.new() -> Cases {
  claim every number: Int { result.get(number) is none }

  Cases { by_number: sorted.SortedMap.new(), by_parcel: sorted.SortedMap.new() }
}

pub fn Cases.size(self) -> Size { @by_number.size }

pub fn Cases.get(self, number: Int) -> read Case? {
  claim if result is some(case) { case.number == number }

  @by_number.get(number)
}

pub fn Cases.apply(edit self, take write: Write) {
  claim @get((old write).number()) == (old write).leaves()
  claim every other: Int {
    other == (old write).number() or @get(other) == (old self).get(other)
  }

  if @by_number.remove(write.number()) is some(earlier) {
    _ = @by_parcel.remove((earlier.parcel, earlier.number))
  }

  if take write is :put(case) {
    _ = @by_parcel.put((case.parcel, case.number), ())
    _ = @by_number.put(case.number, case)
  }
}

pub fn Cases.apply_all(edit self, take writes: List<Write>) {
  claim every number: Int {
    if (old writes).any(it => it.number() == number) {
      any write in old writes { write.number() == number and @get(number) == write.leaves() }
    } else {
      @get(number) == (old self).get(number)
    }
  }

  for write in take writes { @apply(write) }
}

// Returns the cases in the range, in the order of its index, and then by case number.
pub fn Cases.search(self, range: Range) -> List<Case> {
  claim every case in result { range.covers(case) and @get(case.number) == case }
  claim every number: Int {
    if @get(number) is some(case) and range.covers(case) {
      any it in result { it == case }
    }
  }

  match range.index {
    :number => {
      entries = @by_number.iter().at_least(range.low).at_most(range.high)
      prove every entry in entries.entries() {
        range.low <= entry.key <= range.high and @get(entry.key) == entry.value
      }

      entries.map((_, case) => copy case)
    }
    :parcel => {
      entries = @by_parcel.iter().at_least((range.low, 0)).at_most((range.high, Int.max_value()))
      prove every entry in entries.entries() {
        range.low <= entry.key.0 <= range.high and @by_parcel.has(entry.key)
      }

      found =
        entries.map((key, _) => copy @get(key.1) else panic("the index only lists stored cases"))
      prove found.size == entries.entries().size
        and every at in 0..found.size { @get(entries.entries()[at].key.1) == found[at] }
      found
    }
  }
}

// Visits every case by number, without copying the table.
pub fn Cases.each<E>(self, visit: fn(Case) fails E) {
  for (_, case) in @by_number.pairs() { visit(case) }
}
