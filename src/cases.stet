// Zoning cases, and a table that finds them by case number or by parcel.
import bytes { Bytes }
import sorted
import ./parcel_index { ParcelIndex, Shelf, is_window_of, windows_cover_run }

// A case number or a parcel number.
pub type Id = Int where it >= 0

pub type Status = open | closed

// The parcels from `first` to `last`, with both ends included.
pub data ParcelRun { first: Id, last: Id } where first <= last

pub fn ParcelRun.single(parcel: Id) -> ParcelRun { ParcelRun { first: parcel, last: parcel } }

pub fn ParcelRun.is_single(self) -> Bool { @first == @last }

pub spec fn ParcelRun.has(self, parcel: Int) -> Bool { @first <= parcel <= @last }

pub fn ParcelRun.overlaps(self, other: ParcelRun) -> Bool {
  claim result == any parcel: Int { @has(parcel) and other.has(parcel) }

  spec later = max(@first, other.first)
  prove if @first <= other.last and other.first <= @last { @has(later) and other.has(later) }
  @first <= other.last and other.first <= @last
}

pub data Case {
  number: Id,
  run: ParcelRun,
  is_exclusive: Bool = false,
  status: Status,
  title: Text,
}

pub Case is Bytes {
  version = 2
  fn upgrade(take old: CaseV1) -> Case {
    run = ParcelRun.single(old.parcel)
    Case { number: old.number, run, status: old.status, title: take old.title }
  }
}

// A case as it was saved before there were runs.
data CaseV1 { number: Id, parcel: Id, status: Status, title: Text }

pub CaseV1 is Bytes

// What a case asks of its parcels.
pub type Standing = closed | open_plain | open_exclusive

pub fn Case.standing(self) -> Standing {
  if @status is :closed { :closed } else if @is_exclusive { :open_exclusive } else { :open_plain }
}

pub table may_share_parcel(a: Standing, b: Standing) -> Bool {
  :open_exclusive | :open_plain or :open_exclusive => false
  :open_plain     | :open_exclusive                => false
  _               | _                              => true
}

pub spec fn Case.clashes_with(self, other: Case) -> Bool {
  @number != other.number
    and @status is :open
    and other.status is :open
    and @run.overlaps(other.run)
    and (@is_exclusive or other.is_exclusive)
}

pub type Index = number | parcel

// What a search orders its cases by, before their numbers.
pub fn Case.key(self, index: Index) -> Id {
  match index {
    :number => @number
    :parcel => @run.first
  }
}

// The keys of one index from `low` to `high`, with both ends included.
pub data Range { index: Index, low: Id, high: Id } where low <= high

pub fn Range.covers(self, case: Case) -> Bool {
  match @index {
    :number => @low <= case.number <= @high
    :parcel => case.run.overlaps(ParcelRun { first: @low, last: @high })
  }
}

// What a transaction does to one case.
pub type Write = put(Case) | remove(Id)

pub fn Write.number(self) -> Id {
  match self {
    :put(case) => case.number
    :remove(number) => number
  }
}

pub spec fn Write.leaves(self) -> Case? {
  match self {
    :put(case) => case
    :remove(_) => none
  }
}

pub type Cases { by_number: sorted.SortedMap<Int, Case>, by_parcel: ParcelIndex }
  claim @by_number.is_valid()
  claim every number: Int {
    if @by_number.get(number) is some(case) { case.number == number }
  }
  claim every shelf: Shelf, start: Int, number: Int {
    @by_parcel.has(shelf, start, number)
      == (@by_number.get(number) is some(case) and is_window_of(case, shelf, start))
  }

// No open exclusive case shares a parcel with another open case.
pub spec fn Cases.keeps_land_exclusive(self) -> Bool {
  opaque
  every a: Id, b: Id, parcel: Int {
    if @get(a) is some(owner) and owner.is_exclusive and owner.is_open_on(parcel) {
      if @get(b) is some(other) and other.is_open_on(parcel) { a == b }
    }
  }
}

spec fn Case.is_open_on(self, parcel: Int) -> Bool { @status is :open and @run.has(parcel) }

pub fn Cases.new() -> Cases {
  claim every number: Int { result.get(number) is none }

  Cases { by_number: sorted.SortedMap.new(), by_parcel: ParcelIndex.new() }
}

pub fn Cases.size(self) -> Size { @by_number.size }

pub fn Cases.get(self, number: Int) -> read Case? {
  claim if result is some(case) { case.number == number }

  @by_number.get(number)
}

pub fn Cases.apply(edit self, take write: Write) {
  claim @get((old write).number()) == (old write).leaves()
  claim every other: Int {
    other == (old write).number() or @get(other) == (old self).get(other)
  }

  if @by_number.remove(write.number()) is some(earlier) { @by_parcel.remove(earlier) }

  if take write is :put(case) {
    @by_parcel.add(case)
    _ = @by_number.put(case.number, case)
  }
}

pub fn Cases.apply_all(edit self, take writes: List<Write>) {
  claim every number: Int {
    if (old writes).any(it => it.number() == number) {
      any write in old writes { write.number() == number and @get(number) == write.leaves() }
    } else {
      @get(number) == (old self).get(number)
    }
  }

  for write in take writes { @apply(write) }
}

// Returns the cases that touch the range, in the order of its index, and then by case number.
pub fn Cases.search(self, range: Range) -> List<Case> {
  claim every case in result { range.covers(case) and @get(case.number) == case }
  claim every number: Int {
    if @get(number) is some(case) and range.covers(case) {
      any it in result { it == case }
    }
  }

  match range.index {
    :number => {
      entries = @by_number.iter().at_least(range.low).at_most(range.high)
      prove every entry in entries.entries() {
        range.low <= entry.key <= range.high and @get(entry.key) == entry.value
      }

      entries.map((_, case) => copy case)
    }
    :parcel => @on_parcels(ParcelRun { first: range.low, last: range.high }, Standing.all)
  }
}

// Returns the cases that this one would clash with, in the order of a search by parcel.
pub fn Cases.in_way_of(self, wanted: Case) -> List<Case> {
  claim every case in result { wanted.clashes_with(case) and @get(case.number) == case }
  claim every number: Int {
    if @get(number) is some(case) and wanted.clashes_with(case) {
      any it in result { it == case }
    }
  }

  rivals = Standing.all.filter(it => not may_share_parcel(wanted.standing(), it))
  var found = @on_parcels(wanted.run, rivals)
  found.retain(case => case.number != wanted.number)
  found
}

fn Cases.on_parcels(self, run: ParcelRun, standings: [Standing]) -> List<Case> {
  claim every case in result {
    case.run.overlaps(run) and standings.has(case.standing()) and @get(case.number) == case
  }

  claim every number: Int {
    if @get(number) is some(case) and case.run.overlaps(run) and standings.has(case.standing()) {
      any it in result { it == case }
    }
  }

  numbers = @by_parcel.find(run, standings)
  prove every number: Int {
    numbers.has(number)
      == (@get(number) is some(case) and case.run.overlaps(run) and standings.has(case.standing()))
  } by {
    if @get(number) is some(case) { windows_cover_run(case, run) }
  }

  var found = numbers.map(it => copy @get(it) else panic("the index only lists stored cases"))
  prove found.size == numbers.size and every at in 0..found.size { @get(numbers[at]) == found[at] }
  found.sort_by(case => (case.run.first, case.number))
  found.dedup()
  found
}

// Visits every case by number, without copying the table.
pub fn Cases.each<E>(self, visit: fn(Case) fails E) {
  for (_, case) in @by_number.pairs() { visit(case) }
}
