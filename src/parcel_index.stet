// Finds the cases that touch some parcels, without going through any that don't.
//
// Each case's run is covered by two windows of the same length, a power of two. One starts where
// the run starts, and the other ends where it ends, so 100..120 is 100..115 and 105..120. Windows
// of one length share a shelf, in order, and there those that touch a range are all side by side.
import sorted
import ./cases { Case, Id, ParcelRun, Standing }

// Each window on a shelf covers the parcels from its start to `start + reach`. Each standing has
// its own shelves, so that looking for a clash doesn't go through the cases that may share a
// parcel.
pub data Shelf { standing: Standing, reach: Id }

// The keys are (start, case number).
type Windows = sorted.SortedMap<(Int, Int), ()>

pub type ParcelIndex { shelves: Map<Shelf, Windows> }
  claim every _, windows in @shelves { windows.is_valid() }

fn reach_for(run: ParcelRun) -> Id {
  // The two windows stay inside the run, and leave no gap between them.
  claim result <= run.last - run.first <= 2 * result + 1

  (1 << ((run.last - run.first) / 2).bit_width()) - 1
}

fn shelf_for(case: Case) -> Shelf {
  Shelf { standing: case.standing(), reach: reach_for(case.run) }
}

pub spec fn is_window_of(case: Case, shelf: Shelf, start: Int) -> Bool {
  opaque
  shelf == shelf_for(case) and (start == case.run.first or start == case.run.last - shelf.reach)
}

// A case shares a parcel with a run just when one of its windows does.
pub proof fn windows_cover_run(case: Case, run: ParcelRun) {
  claim case.run.overlaps(run) == any shelf: Shelf, start: Int {
    is_window_of(case, shelf, start) and run.first - shelf.reach <= start <= run.last
  }

  spec own = shelf_for(case)
  prove is_window_of(case, own, case.run.first)
    and is_window_of(case, own, case.run.last - own.reach)
}

pub spec fn ParcelIndex.has(self, shelf: Shelf, start: Int, number: Int) -> Bool {
  opaque
  @shelves.get(shelf) is some(windows) and windows.has((start, number))
}

pub fn ParcelIndex.new() -> ParcelIndex {
  claim every shelf: Shelf, start: Int, number: Int { not result.has(shelf, start, number) }

  ParcelIndex { shelves: Map() }
}

pub fn ParcelIndex.add(edit self, case: Case) {
  claim every shelf: Shelf, start: Int, number: Int {
    @has(shelf, start, number)
      == ((old self).has(shelf, start, number)
        or (number == case.number and is_window_of(case, shelf, start)))
  }

  shelf = shelf_for(case)
  edit windows = @shelves.get_or_insert(shelf, sorted.SortedMap.new())
  _ = windows.put((case.run.first, case.number), ())
  if not case.run.is_single() {
    _ = windows.put((case.run.last - shelf.reach, case.number), ())
  }
}

pub fn ParcelIndex.remove(edit self, case: Case) {
  claim every shelf: Shelf, start: Int, number: Int {
    @has(shelf, start, number)
      == ((old self).has(shelf, start, number)
        and not (number == case.number and is_window_of(case, shelf, start)))
  }

  shelf = shelf_for(case)
  edit windows = @shelves.get(shelf) else panic("only a case that was added is removed")
  _ = windows.remove((case.run.first, case.number))
  if not case.run.is_single() {
    _ = windows.remove((case.run.last - shelf.reach, case.number))
  }
}

// Returns the numbers of the cases with these standings that share a parcel with the run. One may
// be listed twice.
pub fn ParcelIndex.find(self, run: ParcelRun, standings: [Standing]) -> List<Int> {
  claim every number: Int {
    result.has(number) == any shelf: Shelf, start: Int {
      @has(shelf, start, number)
        and standings.has(shelf.standing)
        and run.first - shelf.reach <= start <= run.last
    }
  }

  var numbers = List<Int>()
  for shelf, windows in @shelves {
    invariant every number: Int {
      numbers.has(number) == any done: Shelf, start: Int {
        not _rest.has(done)
          and @has(done, start, number)
          and standings.has(done.standing)
          and run.first - done.reach <= start <= run.last
      }
    }

    if not standings.has(shelf.standing) { continue }
    numbers.append(starting_between(windows, run.first - shelf.reach, run.last))
  }

  numbers
}

// Returns the case number of each window that starts from `low` to `high`.
fn starting_between(windows: Windows, low: Int, high: Int) -> List<Int> {
  proved require windows.is_valid()
  claim every number in result {
    any start: Int { low <= start <= high and windows.has((start, number)) }
  }

  claim every start: Int, number: Int {
    if low <= start <= high and windows.has((start, number)) { result.has(number) }
  }

  between = windows.iter().at_least((low, Int.min_value())).at_most((high, Int.max_value()))
  prove every entry in between.entries() { low <= entry.key.0 <= high and windows.has(entry.key) }
  numbers = between.map((key, _) => key.1)
  prove numbers.size == between.entries().size
    and every at in 0..numbers.size { between.entries()[at].key.1 == numbers[at] }
  numbers
}
