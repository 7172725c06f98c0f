// A plain model of what each step answers. It runs one transaction at a time, on a list, with no
// locks, and shares no logic with the engine.
import ./cases { Case, Id, Range }
import ./change { Change }
import ./script { Action }
import ./sessions { Event }

// One transaction, with the cases as it found them and as it sees them now.
pub data Alone { committed: List<Case>, view: List<Case>, changed: List<Id> }

pub fn Alone.new(committed: List<Case>) -> Alone {
  Alone { committed, view: committed, changed: [] }
}

pub fn Alone.run(edit self, action: Action) -> Event {
  match action {
    :begin => :began
    :commit => :committed
    :abort => :aborted
    :search(Range { index: :number, low, high }) =>
      :found(@view.filter(it => low <= it.number <= high).sorted_by(it => it.number))
    :search(Range { index: :parcel, low, high }) => :found(touching(@view, low, high))
    :change(change) => {
      event = change_alone(edit @view, change)
      if event is :changed(:done) { @changed.push(change.number()) }
      event
    }
    :revert(number) => {
      if not @changed.has(number) { return :changed(:nothing_to_revert) }
      event = match @committed.first_where(it => it.number == number) {
        some(case) => put_alone(edit @view, case)
        none => {
          @view.retain(it => it.number != number)
          Event.changed(:done)
        }
      }

      if event is :changed(:done) { @changed.retain(it => it != number) }
      event
    }
  }
}

pub fn change_alone(edit stored: List<Case>, change: Change) -> Event {
  match change {
    :add(case) => {
      if stored.any(it => it.number == case.number) { return :changed(:already_exists) }
      put_alone(edit stored, case)
    }
    :delete(number) => {
      at = stored.find_where(it => it.number == number) else return :changed(:no_such_case)
      _ = stored.remove(at)
      :changed(:done)
    }
    :amend(number, field) => {
      at = stored.find_where(it => it.number == number) else return :changed(:no_such_case)
      var case = copy stored[at]
      match field {
        :run(run) => case.run = run
        :status(status) => case.status = status
        :title(title) => case.title = title
      }

      put_alone(edit stored, case)
    }
  }
}

// Stores a case in place of any with its number, unless it would be in a clash.
fn put_alone(edit stored: List<Case>, case: Case) -> Event {
  others = stored.filter(it => it.number != case.number)
  clashes = touching(others, case.run.first, case.run.last).filter(it => {
    it.status is :open and case.status is :open and (it.is_exclusive or case.is_exclusive)
  })

  if not clashes.is_empty() { return :changed(:in_the_way(clashes)) }
  stored = others + [case]
  :changed(:done)
}

fn touching(stored: [Case], low: Id, high: Id) -> List<Case> {
  found = stored.filter(it => max(low, it.run.first) <= min(high, it.run.last))
  found.sorted_by(it => (it.run.first, it.number))
}
