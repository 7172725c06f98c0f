// Plays random scripts, and compares what happens with the two models and with the rules.
import ./cases { Case, Id, Range }
import ./lock_model { LockModel, Verdict, locks_for }
import ./random_scripts { Mix, filing_script, random_steps }
import ./script { Action }
import ./serial_model { Alone }
import ./sessions { Event, Run, play, play_script }

type Clerks = Int where 2 <= it <= 6

fn play_each_mix(seed: Int, clerks: Clerks, spacing: Id) -> Run {
  play(random_steps(each(Mix.all), seed, clerks, spacing))
}

test "every result matches running the transactions alone, in commit order" (
  seed: Int,
  clerks: Clerks,
) {
  run = play_each_mix(seed, clerks, spacing: 0)
  var stored = List<Case>(), seen = Map<Text, List<(Action, Event)>>()
  for (step, event) in run.events {
    if event is :waits(_) | :queued | :skipped | :deadlock(_) { continue }
    if event is :began { seen[step.clerk] = [] }
    seen[step.clerk].push((step.action, event))

    // All that the transaction has seen so far still has to be true, even if it goes on to abort.
    var alone = Alone(stored)
    for (action, result) in seen[step.clerk] { expect alone.run(action) == result }
    if event is :committed { stored = alone.view }
  }

  everything = Range { index: :number, low: 0, high: 99 }
  expect run.saved.search(everything) == stored.sorted_by(it => it.number)
  expect run.in_memory.search(everything) == run.saved.search(everything)
}

test "clerks wait and lose deadlocks just when a graph of waits says so" (
  seed: Int,
  clerks: Clerks,
) {
  var model = LockModel.new(), stored = List<Case>(), done = Map<Text, List<Action>>()
  for (step, event) in play_each_mix(seed, clerks, spacing: 0).events {
    expect (event is :queued) == model.is_waiting(step.clerk)
    if event is :queued { continue }
    if step.action is :begin { done[step.clerk] = [] }
    expect (event is :skipped) == not done.has(step.clerk)
    if event is :skipped { continue }

    var alone = Alone(stored), verdict = Verdict.proceeds
    for action in done[step.clerk] { _ = alone.run(action) }
    for lock in locks_for(step.action, alone.view) {
      if verdict is :proceeds { verdict = model.request(step.clerk, lock) }
    }

    match event {
      :waits(others) => expect verdict == :waits(Set.of(others))
      :deadlock(rival) => expect verdict is :deadlock(rivals) and rivals.has(rival)
      else => {
        expect verdict == :proceeds
        done[step.clerk].push(step.action)
      }
    }

    if event is :committed { stored = alone.view }
    if event is :committed | :aborted | :deadlock(_) {
      _ = model.release(step.clerk)
      _ = done.swap_remove(step.clerk)
    }
  }
}

test "every step gets one final result, in its clerk's order" (seed: Int, clerks: Clerks) {
  run = play_each_mix(seed, clerks, spacing: 0)
  finished = run.events.filter(((_, event)) => event is not :waits(_) | :queued).map(it => it.0)
  for n in 0..clerks {
    given = run.steps.filter(step => step.clerk == "clerk{n}")
    expect finished.filter(step => step.clerk == "clerk{n}" and step.text.to_int() is not none)
      == given
  }
}

test "clerks in neighboring ranges never wait or abort each other" (seed: Int, clerks: Clerks) {
  run = play_each_mix(seed, clerks, spacing: 8)
  expect run.events.all(((_, event)) => event is not :waits(_) | :queued | :deadlock(_) | :skipped)
}

test "clerks who each only add one case never deadlock, or share exclusive land" (seed: Int) {
  run = play_script(filing_script(seed))
  expect run.events.all(((_, event)) => event is not :deadlock(_))
  for parcel in 0..40 {
    found = run.saved.search(Range { index: :parcel, low: parcel, high: parcel })
    open = found.filter(it => it.status is :open)
    expect open.size == 1 or not open.any(it => it.is_exclusive)
  }
}
