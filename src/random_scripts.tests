// Generates scripts, and checks that they reach the situations that they're meant to.
import random
import ./cases { Case, Id, ParcelRun, Range, Status }
import ./change { Change }
import ./script { Action, Step }
import ./sessions { Event, play }

// Short transactions that take turns often give the most waits and deadlocks. A revert is only
// refused for a clash once its transaction has vacated land and filled it again, so for that a
// clerk keeps the turn for longer, makes more changes, and starts with cases to move.
//
// The numbers are percentages: of steps that draw a clerk afresh, of steps in a transaction that
// are reverts, and of its other steps that are changes.
pub table Mix | new_turns: Int | reverts: Int | changes: Int | has_first_filings: Bool {
  short       | 100            | 0            | 43           | false
  reverting   | 12             | 20           | 81           | true
}

// Returns 120 random steps, after any first filings. Clerk n works on the eight case numbers and
// parcels from `n * spacing` on.
pub fn random_steps(mix: Mix, seed: Int, clerks: Int, spacing: Id) -> List<Step> {
  var rng = random.new(seed), steps = List<Step>(), n = 0
  if mix.has_first_filings {
    for clerk in 0..clerks { steps.append(first_filings("clerk{clerk}", clerk * spacing)) }
  }

  // For each clerk who has begun, the cases that the transaction has tried to change.
  var named = Map<Int, List<Id>>()
  for line in 0..120 {
    if rng.below(100) < mix.new_turns { n = rng.below(clerks) }
    base = n * spacing
    action: Action = if not named.has(n) {
      :begin
    } else if rng.below(100) < mix.reverts {
      :revert(rng.choice(named[n]) else base + rng.below(8))
    } else if rng.below(100) < mix.changes {
      :change(random_change(edit rng, base))
    } else {
      random_search_or_end(edit rng, base)
    }

    if action is :begin { named[n] = [] }
    if action is :change(change) { named[n].push(change.number()) }
    if action is :commit | :abort { _ = named.swap_remove(n) }
    steps.push(Step { clerk: "clerk{n}", action, text: "{line}" })
  }

  steps
}

// Commits five exclusive cases side by side, so that there's land to vacate and fill.
fn first_filings(clerk: Str, base: Id) -> List<Step> {
  adds = List.filled_by(5, at => {
    run = ParcelRun.single(base + at)
    case = Case { number: base + at, run, is_exclusive: true, status: :open, title: "First" }
    Action.change(:add(case))
  })

  ([Action.begin] + adds + [Action.commit]).map(action => Step { clerk, action, text: "0" })
}

fn random_change(edit rng: random.Rng, base: Id) -> Change {
  (number, first) = (base + rng.below(8), base + rng.below(8))
  last = if rng.below(2) == 0 { first } else { first + rng.below(base + 8 - first) }
  run = ParcelRun { first, last }
  match rng.below(6) {
    0 | 1 => {
      status: Status = if rng.below(4) == 0 { :closed } else { :open }
      :add(Case { number, run, is_exclusive: rng.below(3) == 0, status, title: "" })
    }
    2 => :amend(number, :run(run))
    3 => :amend(number, :status(Status.all[rng.below(2)]))
    4 => :amend(number, :title("{rng.below(1000)}"))
    else => :delete(number)
  }
}

fn random_search_or_end(edit rng: random.Rng, base: Id) -> Action {
  (a, b) = (base + rng.below(8), base + rng.below(8))
  match rng.below(8) {
    0 | 1 | 2 => :commit
    3 => :abort
    4 => :search(Range { index: :number, low: min(a, b), high: max(a, b) })
    5 | 6 => :search(Range { index: :parcel, low: min(a, b), high: max(a, b) })
    else => :search(Range { index: :number, low: a, high: a })
  }
}

// Eight clerks each add one case per transaction, all on the parcels below 40.
pub fn filing_script(seed: Int) -> Text {
  var rng = random.new(seed), lines = List<Text>(), steps_taken = [0; 8]
  for line in 0..150 {
    (n, first) = (rng.below(8), rng.below(30))
    words = ["open", "closed", "exclusive open", "exclusive closed"][rng.below(4)]
    lines.push(match steps_taken[n] % 3 {
      0 => "c{n} begin"
      1 => "c{n} add {line / 3 + rng.below(4)} parcel {first}..{first + rng.below(9)} {words}"
      else => if rng.below(3) == 0 { "c{n} abort" } else { "c{n} commit" }
    })

    steps_taken[n] += 1
  }

  lines.join("\n")
}

test "the short scripts do have waits, deadlocks, clashes and commits" {
  var events = List<Event>()
  for seed in 1..=10 {
    events.append(play(random_steps(:short, seed, 4, spacing: 0)).events.map(it => it.1))
  }

  expect events.count(it => it is :waits(_)) >= 50 and events.count(it => it is :committed) >= 50
  expect events.count(it => it is :deadlock(_)) >= 10
  expect events.count(it => it is :changed(:in_the_way(_))) >= 5
}

test "the reverting scripts do have reverts with every answer" {
  var answers = List<Event>()
  for seed in 1..=100 {
    for (step, event) in play(random_steps(:reverting, seed, 2, spacing: 0)).events {
      if step.action is :revert(_) { answers.push(event) }
    }
  }

  expect answers.count(it => it is :changed(:done)) >= 500
  expect answers.count(it => it is :changed(:nothing_to_revert)) >= 500
  expect answers.count(it => it is :changed(:in_the_way(_))) >= 10
  expect answers.count(it => it is :queued) >= 100 and answers.count(it => it is :skipped) >= 100
}
