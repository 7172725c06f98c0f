// A transaction's uncommitted writes. They stay here, out of the committed table and off the disk,
// so there's never anything to undo.
import ./cases { Case, Cases, Id, Index, Range, Write }

pub type Draft {
  pub readonly touched: Set<Id>,  // Those that aren't in `cases` were deleted.
  pub readonly cases: Cases,
}
  claim every number: Id {
    if @cases.get(number) is not none { @touched.has(number) }
  }

pub fn Draft.new() -> Draft { Draft { touched: Set(), cases: Cases.new() } }

pub fn Draft.apply(edit self, take write: Write) {
  claim every number: Id {
    if number == (old write).number() {
      @touched.has(number) and @cases.get(number) == (old write).leaves()
    } else {
      @touched.has(number) == (old @touched).has(number)
        and @cases.get(number) == (old @cases).get(number)
    }
  }

  @touched.add(write.number())
  @cases.apply(write)
}

// Drops every write to one case.
pub fn Draft.revert(edit self, number: Id) {
  claim not @touched.has(number) and @cases.get(number) is none
  claim every other: Id {
    if other != number {
      @touched.has(other) == (old @touched).has(other)
        and @cases.get(other) == (old @cases).get(other)
    }
  }

  @cases.apply(:remove(number))
  @touched.swap_remove(number)
}

// Returns a case as this transaction sees it.
pub fn Draft.get(self, committed: Cases, number: Id) -> Case? {
  if @touched.has(number) { copy @cases.get(number) } else { copy committed.get(number) }
}

// Like `Cases.search`, as this transaction sees it.
pub fn Draft.search(self, committed: Cases, range: Range) -> List<Case> {
  claim every case in result { range.covers(case) and @get(committed, case.number) == case }
  claim every number: Id {
    if @get(committed, number) is some(case) and range.covers(case) {
      any it in result { it == case }
    }
  }

  found = committed.search(range)
  if @touched.is_empty() { return found }
  @overlay(found, @cases.search(range), range.index)
}

// Like `Cases.in_way_of`, as this transaction sees it.
pub fn Draft.in_way_of(self, committed: Cases, wanted: Case) -> List<Case> {
  claim every case in result {
    wanted.clashes_with(case) and @get(committed, case.number) == case
  }

  claim every number: Id {
    if @get(committed, number) is some(case) and wanted.clashes_with(case) {
      any it in result { it == case }
    }
  }

  @overlay(committed.in_way_of(wanted), @cases.in_way_of(wanted), :parcel)
}

// Drops the committed cases that this transaction has written over, and sorts its own in.
fn Draft.overlay(self, take found: List<Case>, take own: List<Case>, index: Index) -> List<Case> {
  found.retain(case => not @touched.has(case.number))
  found.append(own)
  found.sort_by(case => (case.key(index), case.number))
  found
}

// Returns the last write to each case.
pub fn Draft.writes(self) -> List<Write> {
  claim every write in result {
    @touched.has(write.number()) and write.leaves() == @cases.get(write.number())
  }

  claim every number in @touched {
    any write in result { write.number() == number }
  }

  @touched.map(number => {
    if @cases.get(number) is some(case) { Write.put(case) } else { Write.remove(number) }
  })
}
