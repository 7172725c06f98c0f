import ./script
import ./transcript

// Runs a script on an empty database, and returns what the command would print.
fn play(steps: Str) -> Text {
  var sessions = Sessions.new(Cases.new()), out = List<Text>()
  for line in steps.lines() {
    step = script.parse(line) else continue
    sessions.submit(step, _ => {}, (done, event) => out.append(transcript.lines(done, event)))
  }

  sessions.finish(_ => {}, (done, event) => out.append(transcript.lines(done, event)))
  out.join("\n")
}

test "a waiting clerk's steps queue, and run when the lock is free" {
  output = play("""
    ann begin
    bob begin
    ann search parcels 10..20
    bob add 7 parcel 12 open Bakery
    bob commit
    bob begin
    bob read 7
    ann commit
    bob abort
    """)

  expect output == """
    ann begin -> ok
    bob begin -> ok
    ann search parcels 10..20 -> found 0
    bob add 7 parcel 12 open Bakery -> waits for ann
    bob commit -> queued
    bob begin -> queued
    bob read 7 -> queued
    ann commit -> committed
    bob add 7 parcel 12 open Bakery -> ok
    bob commit -> committed
    bob begin -> ok
    bob read 7 -> found 1
      case 7 parcel 12 open Bakery
    bob abort -> aborted
    """
}

test "a deadlock's loser skips the rest of its transaction, and can begin again" {
  output = play("""
    ann begin
    bob begin
    ann add 1 parcel 1 open
    bob add 2 parcel 2 open
    ann read 2
    bob read 1
    bob delete 1
    bob commit
    bob begin
    bob delete 2
    ann commit
    bob commit
    """)

  expect output == """
    ann begin -> ok
    bob begin -> ok
    ann add 1 parcel 1 open -> ok
    bob add 2 parcel 2 open -> ok
    ann read 2 -> waits for bob
    bob read 1 -> aborted: deadlock with ann
    ann read 2 -> found 0
    bob delete 1 -> skipped: the transaction was aborted
    bob commit -> skipped: the transaction was aborted
    bob begin -> ok
    bob delete 2 -> waits for ann
    ann commit -> committed
    bob delete 2 -> refused: no such case
    bob commit -> committed
    """
}

test "at the end of the script, idle transactions abort and waiting ones go on" {
  output = play("""
    ann begin
    bob begin
    bob add 1 parcel 1 open Draft
    ann add 1 parcel 2 open
    ann commit
    """)

  expect output.lines()[3..].join("\n") == """
    ann add 1 parcel 2 open -> waits for bob
    ann commit -> queued
    bob (still open at the end of the script) -> aborted
    ann add 1 parcel 2 open -> ok
    ann commit -> committed
    """
}

test "a clerk's steps have to be between a begin and its end" {
  expect play("ann read 1") fails OrderError.not_begun
  expect play("ann begin\nann abort\nann commit") fails OrderError.not_begun
  expect play("ann begin\nann begin") fails OrderError.already_begun
}
