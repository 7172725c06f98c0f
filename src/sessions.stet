// Plays a script's steps against the engine. Each clerk's steps run in order, so while one waits,
// that clerk's later steps queue behind it and other clerks carry on.
import sorted
import ./cases { Case, Cases, Write }
import ./change { Outcome }
import ./engine { Blocked, Engine }
import ./grants { TransactionId }
import ./script { Step }

// What happened to a step. One that waits or is queued is reported again when it runs.
pub type Event =
  | began
  | found(List<Case>)
  | changed(Outcome)
  | committed
  | aborted
  | waits(List<Text>)
  | queued
  | deadlock(Text)
  | skipped  // Its transaction lost a deadlock earlier.

pub table OrderError | message: Str {
  already_begun      | "this clerk's last transaction has no commit or abort"
  not_begun          | "this clerk hasn't begun a transaction"
}

type Session {
  id: TransactionId? = none,
  pending: Deque<Step> = Deque(),  // The first of these is waiting for a lock.
}

pub type Sessions {
  pub readonly engine: Engine,
  sessions: Map<Text, Session>,
  clerks: sorted.SortedMap<TransactionId, Text>,  // Whose each open transaction is.
  // Those who are between a begin and its end in the script's text, whatever has run so far.
  begun: Set<Text>,
}
  // Each open transaction belongs to just one clerk.
  claim @clerks.is_valid()
  claim every id: TransactionId { @clerks.has(id) == @engine.is_open(id) }
  claim are_inverse(@clerks, @sessions)
  claim queue_own_steps(@sessions)

spec fn are_inverse(
  clerks: sorted.SortedMap<TransactionId, Text>,
  sessions: Map<Text, Session>,
) -> Bool {
  every id: TransactionId, clerk: Text {
    (clerks.get(id) == clerk) == (sessions.get(clerk)?.id == id)
  }
}

spec fn queue_own_steps(sessions: Map<Text, Session>) -> Bool {
  every clerk, session in sessions {
    every step in session.pending { step.clerk == clerk }
  }
}

spec fn Sessions.has_tried_next_step(self, clerk: Text) -> Bool {
  if @sessions.get(clerk)?.pending.first() is some(next) { Sessions.attempt(step: next) returned _ }
}

spec fn Sessions.has_steps(self, clerk: Text) -> Bool {
  @sessions.get(clerk) is some(session) and not session.pending.is_empty()
}

spec fn Sessions.is_waiting(self, clerk: Text) -> Bool {
  @sessions.get(clerk)?.id is some(id) and @engine.is_waiting(id)
}

// No wake-up has been lost: a clerk has steps left to run just while waiting for a lock.
pub spec fn Sessions.is_settled(self) -> Bool {
  every clerk: Text { @has_steps(clerk) == @is_waiting(clerk) }
}

pub fn Sessions.new(take committed: Cases) -> Sessions {
  claim result.is_settled()

  Sessions {
    engine: Engine.new(committed),
    sessions: Map(),
    clerks: sorted.SortedMap.new(),
    begun: Set(),
  }
}

// Runs or queues the step, and then runs whatever it has unblocked.
pub fn Sessions.submit<E>(
  edit self,
  take step: Step,
  save: fn([Write]) fails E,
  report: fn(Step, Event) fails E,
) {
  proved require @is_settled()
  claim if succeeds { @is_settled() }

  // The step isn't dropped: it's tried, or it goes to the back of its clerk's queue.
  claim if succeeds {
    if (old self).has_steps((old step).clerk) {
      @sessions.get((old step).clerk) is some(session) and session.pending.last() == old step
    } else {
      Sessions.attempt(step: old step) returned _
    }
  }

  @check_order(step)
  clerk = copy step.clerk
  edit session = @sessions.get_or_insert(clerk, Session {})
  is_waiting = not session.pending.is_empty()
  if is_waiting { report(step, :queued) }
  session.pending.push_back(step)
  if not is_waiting { @run_ready(clerk, save, report) }
}

// Ends the script, as if the idle clerks went home one by one, oldest transaction first. Those who
// waited for them carry on, and commit if the script says so.
pub fn Sessions.finish<E>(edit self, save: fn([Write]) fails E, report: fn(Step, Event) fails E) {
  proved require @is_settled()
  claim if succeeds {
    every clerk: Text { not @has_steps(clerk) }
  }

  claim if succeeds {
    every id: TransactionId { not @engine.is_open(id) }
  }

  while not @clerks.is_empty() {
    invariant @is_settled()

    idle = @clerks.pairs().first_where(((_, clerk)) => @sessions[clerk].pending.is_empty())
    clerk = copy (idle else panic("someone isn't waiting, since waits have no cycle")).1
    text = "{clerk} (still open at the end of the script)"
    @sessions[clerk].pending.push_back(Step { clerk, action: :abort, text })
    @run_ready(clerk, save, report)
  }
}

fn Sessions.check_order(edit self, step: Step) {
  if step.action is :begin {
    if not @begun.add(step.clerk) { fail OrderError.already_begun }
  } else if not @begun.has(step.clerk) {
    fail OrderError.not_begun
  }

  if step.action is :commit | :abort { _ = @begun.swap_remove(step.clerk) }
}

// Runs this clerk's pending steps, and then those of each clerk who is woken as a result.
fn Sessions.run_ready<E>(
  edit self,
  first: Str,
  save: fn([Write]) fails E,
  report: fn(Step, Event) fails E,
) {
  proved require not @is_waiting(first)
  proved require every clerk: Text { clerk == first or @has_steps(clerk) == @is_waiting(clerk) }
  claim if succeeds { @is_settled() }
  claim if succeeds { (old self).has_tried_next_step(first) }

  var ready = Deque<Text>()
  ready.push_back(first)
  while ready.pop_front() is some(clerk) {
    invariant are_inverse(@clerks, @sessions) and queue_own_steps(@sessions)
    invariant (old self).has_tried_next_step(first)
      or (ready.items().first() == first and identical(self, old self))
    invariant every other: Text {
      if @is_waiting(other) {
        @has_steps(other)
      } else {
        not @has_steps(other) or ready.items().has(other)
      }
    }

    while @sessions[clerk].pending.pop_front() is some(step) {
      invariant are_inverse(@clerks, @sessions) and queue_own_steps(@sessions)
      invariant (old self).has_tried_next_step(first)
        or (clerk == first and identical(self, old self))
      invariant every other: Text {
        if @is_waiting(other) {
          @has_steps(other)
        } else {
          not @has_steps(other) or other == clerk or ready.items().has(other)
        }
      }

      prove step.clerk == clerk
      (event, woken) = @attempt(step, save)
      report(step, event)
      @add_woken(edit ready, woken)
      if event is :waits(_) {
        @sessions[clerk].pending.push_front(step)
        prove queue_own_steps(@sessions)
        break
      }
    }

    if @sessions[clerk].id is none { _ = @sessions.swap_remove(clerk) }
  }
}

fn Sessions.add_woken(self, edit ready: Deque<Text>, woken: [TransactionId]) {
  claim every clerk in old ready { ready.items().has(clerk) }
  claim every id in woken { @clerks.get(id) is some(clerk) and ready.items().has(clerk) }

  for id in woken { ready.push_back(clerk_of(@clerks, id)) }
}

// Also returns the transactions that the step has woken.
fn Sessions.attempt<E>(
  edit self,
  step: Step,
  save: fn([Write]) fails E,
) -> (Event, List<TransactionId>) {
  claim every clerk: Text { @has_steps(clerk) == (old self).has_steps(clerk) }
  claim if succeeds { @is_waiting(step.clerk) == (result.0 is :waits(_)) }
  claim if succeeds {
    every clerk: Text {
      if clerk != step.clerk and @is_waiting(clerk) != (old self).is_waiting(clerk) {
        not @is_waiting(clerk) and any freed in result.1 { @clerks.get(freed) == clerk }
      }
    }
  }

  // A step only counts as committed if the engine has committed that clerk's own transaction.
  claim if succeeds and result.0 is :committed {
    (old @sessions).get(step.clerk)?.id is some(own) and Engine.commit(id: own) returned _
  }

  claim before Engine.commit(_, saved, _) {
    step.action is :commit and (old @sessions).get(step.clerk)?.id == saved
  }

  id = @sessions[step.clerk].id else {
    if step.action is not :begin { return (:skipped, []) }
    new_id = @engine.begin()
    @sessions[step.clerk].id = new_id
    _ = @clerks.put(new_id, step.clerk)
    return (:began, [])
  }

  (event, woken): (Event, List<TransactionId>) = {
    match step.action {
      :begin => panic("a begin only follows a commit or an abort")
      // allow(slow-guard): a lock request goes through the same queue anyway.
      :search(range) => (:found(@engine.search(id, range)), [])
      // allow(slow-guard): likewise.
      :change(change) => (:changed(@engine.change(id, change)), [])
      // allow(slow-guard): it's one pass through the queue, as for the other steps.
      :revert(number) => (:changed(@engine.revert(id, number)), [])
      // allow(slow-guard): releasing the locks goes through that queue too.
      :commit => (:committed, @engine.commit(id, save))
      :abort => (:aborted, @engine.end(id))
    }
  } catch Blocked(blocked) {
    match blocked {
      :waits(others) => (:waits(Set.of(others.sorted()).map(other => clerk_of(@clerks, other))), [])
      :deadlock(rival, freed) => (:deadlock(clerk_of(@clerks, rival)), freed)
    }
  }

  // Whichever step it was, the others only stopped waiting if it woke them.
  prove every other: TransactionId {
    if other != id and @engine.is_waiting(other) != (old @engine).is_waiting(other) {
      not @engine.is_waiting(other) and woken.has(other)
    }
  }

  if event is :committed | :aborted | :deadlock(_) {
    @sessions[step.clerk].id = none
    _ = @clerks.remove(id)
  }

  prove every clerk: Text {
    if clerk != step.clerk {
      @sessions.get(clerk)?.id == (old @sessions).get(clerk)?.id
        and if @sessions.get(clerk)?.id is some(theirs) {
          theirs != id and @clerks.get(theirs) == clerk
        }
    }
  }

  (event, woken)
}

fn clerk_of(clerks: sorted.SortedMap<TransactionId, Text>, id: TransactionId) -> Text {
  copy clerks.get(id) else panic("every open transaction has a clerk")
}
