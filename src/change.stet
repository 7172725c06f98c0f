// What a clerk may ask to do to one case, and what that makes of it.
import ./cases { Case, Id, ParcelRun, Status, Write }
import ./grants { Lock }

pub type Field = run(ParcelRun) | status(Status) | title(Text)

pub type Change = add(Case) | amend(Id, Field) | delete(Id)

// What became of a change or a revert. The transaction stays open whichever it is.
pub type Outcome = done | already_exists | no_such_case | nothing_to_revert | in_the_way(List<Case>)

pub fn Change.number(self) -> Id {
  match self {
    :add(case) => case.number
    :amend(number, _) | :delete(number) => number
  }
}

// Returns none if the change needs the case to exist and it doesn't, or the other way around.
pub fn Change.write_over(self, before: Case?) -> Write? {
  claim if result is some(write) and (before is none or before?.number == @number()) {
    write.number() == @number()
  }

  claim (result is not none) == (@outcome_over(before) is :done)
  claim if result is some(write) { @turns(before, write.leaves()) }

  match self {
    :add(case) => if before is none { :put(case) } else { none }
    :delete(number) => if before is none { none } else { :remove(number) }
    :amend(_, field) => {
      case = try before
      :put(match field {
        :run(run) => Case { ..case, run }
        :status(status) => Case { ..case, status }
        :title(title) => Case { ..case, title }
      })
    }
  }
}

// What becomes of a change if no case is in its way.
pub spec fn Change.outcome_over(self, before: Case?) -> Outcome {
  match self {
    :add(_) => if before is none { :done } else { :already_exists }
    :amend(_, _) | :delete(_) => if before is none { :no_such_case } else { :done }
  }
}

// What a change that isn't refused makes of its case.
pub spec fn Change.turns(self, before: Case?, after: Case?) -> Bool {
  match self {
    :add(case) => after == case
    :delete(_) => after is none
    :amend(_, field) => before is some(was)
      and after is some(now)
      and now.number == was.number
      and now.is_exclusive == was.is_exclusive
      and now.run == (if field is :run(run) { run } else { was.run })
      and now.status == (if field is :status(status) { status } else { was.status })
      and now.title == (if field is :title(title) { title } else { was.title })
  }
}

// The lock is on just the case's number, its old run or its new one. A change that's refused
// because the case exists, or doesn't, needs only the number.
pub spec fn Change.needs(self, before: Case?, lock: Lock) -> Bool {
  lock == Lock.on_number(@number())
    or (@outcome_over(before) is :done and before is some(was) and lock == Lock.on_run(was))
    or (@write_over(before) is some(:put(now)) and lock == Lock.on_run(now))
}
