import ./transcript

// What came of some steps: every report, and the cases as they were saved and as they're held.
pub data Run { steps: List<Step>, events: List<(Step, Event)>, saved: Cases, in_memory: Cases }

// Plays the steps on an empty database, and then ends the script.
pub fn play(take steps: List<Step>) -> Run {
  var sessions = Sessions.new(Cases.new()), saved = Cases.new(), events = List<(Step, Event)>()
  for step in steps {
    sessions.submit(
      step,
      writes => for write in writes { saved.apply(write) },
      (done, event) => events.push((done, event)),
    )
  }

  sessions.finish(
    writes => for write in writes { saved.apply(write) },
    (done, event) => events.push((done, event)),
  )

  Run { steps, events, saved, in_memory: sessions.engine.committed }
}

pub fn play_script(text: Str) -> Run { play(text.lines().filter_map(line => script.parse(line))) }

// Plays the steps in a transcript, and expects just that transcript.
fn expect_transcript(expected: Str) {
  run = play_script(transcript.script_of(expected))
  expect run.events.flat_map(((step, event)) => transcript.lines(step, event)).join("\n")
    == expected
}

test "a waiting clerk's steps queue, and run when the lock is free" {
  expect_transcript("""
    ann begin -> ok
    bob begin -> ok
    ann search parcels 10..20 -> found 0
    bob add 7 parcel 12 open Bakery -> waits for ann
    bob commit -> queued
    bob begin -> queued
    bob read 7 -> queued
    ann commit -> committed
    bob add 7 parcel 12 open Bakery -> ok
    bob commit -> committed
    bob begin -> ok
    bob read 7 -> found 1
      case 7 parcel 12 open Bakery
    bob abort -> aborted
    """)
}

test "a deadlock's loser skips the rest of its transaction, and can begin again" {
  expect_transcript("""
    ann begin -> ok
    bob begin -> ok
    ann add 1 parcel 1 open -> ok
    bob add 2 parcel 2 open -> ok
    ann read 2 -> waits for bob
    bob read 1 -> aborted: deadlock with ann
    ann read 2 -> found 0
    bob delete 1 -> skipped: the transaction was aborted
    bob commit -> skipped: the transaction was aborted
    bob begin -> ok
    bob delete 2 -> waits for ann
    ann commit -> committed
    bob delete 2 -> refused: no such case
    bob commit -> committed
    """)
}

test "a search waits in line behind a writer, unless that writer is waiting for it" {
  expect_transcript("""
    ann begin -> ok
    ann search parcels 10..20 -> found 0
    bob begin -> ok
    bob add 1 parcel 15 open Barn -> waits for ann
    cyd begin -> ok
    cyd search parcels 15..30 -> waits for bob
    cyd abort -> queued
    ann search parcels 12..40 -> found 0
    ann commit -> committed
    bob add 1 parcel 15 open Barn -> ok
    bob commit -> committed
    cyd search parcels 15..30 -> found 1
      case 1 parcel 15 open Barn
    cyd abort -> aborted
    """)
}

test "of three clerks in a ring of waits, the one who closes it loses" {
  expect_transcript("""
    ann begin -> ok
    bob begin -> ok
    cyd begin -> ok
    ann add 1 parcel 10 open Mall -> ok
    bob add 2 parcel 20 open Barn -> ok
    cyd add 3 parcel 30 open Mill -> ok
    ann read 2 -> waits for bob
    bob read 3 -> waits for cyd
    cyd read 1 -> aborted: deadlock with ann
    bob read 3 -> found 0
    cyd commit -> skipped: the transaction was aborted
    bob commit -> committed
    ann read 2 -> found 1
      case 2 parcel 20 open Barn
    ann commit -> committed
    """)
}

test "at the end of the script, idle transactions abort and waiting ones go on" {
  expect_transcript("""
    ann begin -> ok
    bob begin -> ok
    bob add 1 parcel 1 open Draft -> ok
    ann add 1 parcel 2 open -> waits for bob
    ann commit -> queued
    bob (still open at the end of the script) -> aborted
    ann add 1 parcel 2 open -> ok
    ann commit -> committed
    """)
}

test "at the end of the script, the oldest idle transaction aborts first" {
  expect_transcript("""
    bob begin -> ok
    cyd begin -> ok
    ann begin -> ok
    bob (still open at the end of the script) -> aborted
    cyd (still open at the end of the script) -> aborted
    ann (still open at the end of the script) -> aborted
    """)
}

test "a clerk's steps have to be between a begin and its end" {
  expect play_script("ann read 1") fails OrderError.not_begun
  expect play_script("ann begin\nann abort\nann commit") fails OrderError.not_begun
  expect play_script("ann begin\nann begin") fails OrderError.already_begun
}

test "a move locks the old run and then the new one, and not the parcels between" {
  expect_transcript("""
    ann begin -> ok
    ann add 1 parcel 100..120 open Mall -> ok
    ann commit -> committed
    bob begin -> ok
    bob search parcels 120..130 -> found 1
      case 1 parcel 100..120 open Mall
    cyd begin -> ok
    cyd search parcels 910 -> found 0
    dee begin -> ok
    dee search parcels 121..899 -> found 0
    ann begin -> ok
    ann add 2 parcel 100..119 open Kiosk -> ok
    ann change 1 parcel 900..910 -> waits for bob
    bob commit -> committed
    ann change 1 parcel 900..910 -> waits for cyd
    cyd commit -> committed
    ann change 1 parcel 900..910 -> ok
    ann commit -> committed
    dee search parcels 120..900 -> found 1
      case 1 parcel 900..910 open Mall
    dee commit -> committed
    """)
}

test "plain writers share parcels, but an exclusive case waits for them, even a closed one" {
  expect_transcript("""
    ann begin -> ok
    bob begin -> ok
    ann add 1 parcel 10..20 open Orchard -> ok
    bob add 2 parcel 15..30 open Barn -> ok
    ann add 3 parcel 25..40 exclusive open Quarry -> waits for bob
    bob add 4 parcel 0..10 exclusive closed Well -> aborted: deadlock with ann
    ann add 3 parcel 25..40 exclusive open Quarry -> ok
    bob commit -> skipped: the transaction was aborted
    ann commit -> committed
    """)
}

test "a search finds each run that it touches, and the widest case can't reopen over others" {
  expect_transcript("""
    ann begin -> ok
    ann add 5 parcel 100..120 open Mall -> ok
    ann add 2 parcel 105..105 open exclusive Bakery -> ok
    ann add 9 parcel 0..9223372036854775807 exclusive closed Survey -> ok
    ann commit -> committed
    bob begin -> ok
    bob add 3 parcel 100..110 closed Mill -> ok
    bob search parcels 105..130 -> found 4
      case 9 parcel 0..9223372036854775807 exclusive closed Survey
      case 3 parcel 100..110 closed Mill
      case 5 parcel 100..120 open Mall
      case 2 parcel 105 open exclusive Bakery
    bob search parcels 120 -> found 2
      case 9 parcel 0..9223372036854775807 exclusive closed Survey
      case 5 parcel 100..120 open Mall
    bob search parcels 121..9223372036854775807 -> found 1
      case 9 parcel 0..9223372036854775807 exclusive closed Survey
    bob change 9 status open -> refused: open cases are in the way
      case 5 parcel 100..120 open Mall
      case 2 parcel 105 open exclusive Bakery
    bob commit -> committed
    """)
}

test "adds, moves and reopenings are refused once they have their locks, and keep them" {
  expect_transcript("""
    ann begin -> ok
    bob begin -> ok
    cyd begin -> ok
    dee begin -> ok
    ann add 1 parcel 100..120 exclusive open Mall -> ok
    bob add 2 parcel 120..130 exclusive open Foundry -> waits for ann
    cyd add 3 parcel 131..140 exclusive open Boathouse -> ok
    ann commit -> committed
    bob add 2 parcel 120..130 exclusive open Foundry -> refused: open cases are in the way
      case 1 parcel 100..120 exclusive open Mall
    dee add 4 parcel 125 open Kiosk -> waits for bob
    bob add 2 parcel 126..135 exclusive open Foundry -> waits for cyd
    cyd abort -> aborted
    bob add 2 parcel 126..135 exclusive open Foundry -> ok
    bob commit -> committed
    dee add 4 parcel 125 open Kiosk -> ok
    dee commit -> committed
    ann begin -> ok
    ann add 5 parcel 120..126 open Road -> refused: open cases are in the way
      case 1 parcel 100..120 exclusive open Mall
      case 2 parcel 126..135 exclusive open Foundry
    ann add 4 parcel 110 open Stall -> refused: the case already exists
    ann add 5 parcel 110 closed Road -> ok
    ann change 5 status open -> refused: open cases are in the way
      case 1 parcel 100..120 exclusive open Mall
    ann change 4 parcel 125..126 -> refused: open cases are in the way
      case 2 parcel 126..135 exclusive open Foundry
    ann change 1 parcel 100..125 -> refused: open cases are in the way
      case 4 parcel 125 open Kiosk
    ann change 1 parcel 101..124 -> ok
    ann change 1 title Old mall -> ok
    ann change 1 status closed -> ok
    ann add 6 parcel 100..110 exclusive open Library -> ok
    ann change 1 status open -> refused: open cases are in the way
      case 6 parcel 100..110 exclusive open Library
    ann commit -> committed
    bob begin -> ok
    bob search cases 1..9 -> found 5
      case 1 parcel 101..124 exclusive closed Old mall
      case 2 parcel 126..135 exclusive open Foundry
      case 4 parcel 125 open Kiosk
      case 5 parcel 110 closed Road
      case 6 parcel 100..110 exclusive open Library
    bob commit -> committed
    ann begin -> ok
    ann change 6 status closed -> ok
    bob begin -> ok
    bob add 7 parcel 105..106 open Bakery -> waits for ann
    ann abort -> aborted
    bob add 7 parcel 105..106 open Bakery -> refused: open cases are in the way
      case 6 parcel 100..110 exclusive open Library
    cyd begin -> ok
    cyd add 8 parcel 106 closed Stall -> ok
    ann begin -> ok
    ann delete 6 -> waits for bob, cyd
    bob commit -> committed
    cyd commit -> committed
    ann delete 6 -> ok
    ann commit -> committed
    bob begin -> ok
    bob add 7 parcel 105..106 open Bakery -> ok
    bob commit -> committed
    """)
}

test "a revert waits for nobody, and frees nobody" {
  expect_transcript("""
    ann begin -> ok
    ann add 1 parcel 10..20 open Orchard -> ok
    ann commit -> committed
    ann begin -> ok
    ann change 1 parcel 50..60 -> ok
    bob begin -> ok
    bob revert 1 -> refused: nothing to revert
    bob revert 2 -> refused: nothing to revert
    ann add 2 parcel 90 open Barn -> ok
    ann revert 1 -> ok
    bob search parcels 55..90 -> waits for ann
    ann commit -> committed
    bob search parcels 55..90 -> found 1
      case 2 parcel 90 open Barn
    bob change 1 title Grove -> ok
    bob revert 1 -> ok
    ann begin -> ok
    ann read 1 -> waits for bob
    bob commit -> committed
    ann read 1 -> found 1
      case 1 parcel 10..20 open Orchard
    ann commit -> committed
    """)
}

test "a revert is queued behind a wait, and skipped after a lost deadlock" {
  expect_transcript("""
    ann begin -> ok
    bob begin -> ok
    ann add 1 parcel 10 open Bakery -> ok
    bob add 2 parcel 20 open Foundry -> ok
    ann search parcels 20 -> waits for bob
    ann revert 1 -> queued
    bob search parcels 10 -> aborted: deadlock with ann
    ann search parcels 20 -> found 0
    ann revert 1 -> ok
    bob revert 2 -> skipped: the transaction was aborted
    bob commit -> skipped: the transaction was aborted
    ann search cases 1..2 -> found 0
    ann commit -> committed
    """)
}

test "a revert that would clash is refused, keeps the changes, and works once the land is free" {
  expect_transcript("""
    ann begin -> ok
    ann add 1 parcel 10..20 exclusive open Mall -> ok
    ann add 2 parcel 30 open Barn -> ok
    ann commit -> committed
    ann begin -> ok
    ann delete 1 -> ok
    ann change 2 parcel 20 -> ok
    ann add 3 parcel 5..10 open Kiosk -> ok
    ann add 4 parcel 15 exclusive closed Well -> ok
    ann add 1 parcel 30 exclusive open Mill -> ok
    bob begin -> ok
    bob add 5 parcel 12 open Stall -> waits for ann
    ann revert 1 -> refused: open cases are in the way
      case 3 parcel 5..10 open Kiosk
      case 2 parcel 20 open Barn
    ann revert 2 -> refused: open cases are in the way
      case 1 parcel 30 exclusive open Mill
    ann change 1 status closed -> ok
    ann revert 2 -> ok
    ann revert 1 -> refused: open cases are in the way
      case 3 parcel 5..10 open Kiosk
    ann change 3 parcel 5..9 -> ok
    ann revert 1 -> ok
    ann commit -> committed
    bob add 5 parcel 12 open Stall -> refused: open cases are in the way
      case 1 parcel 10..20 exclusive open Mall
    bob search cases 1..9 -> found 4
      case 1 parcel 10..20 exclusive open Mall
      case 2 parcel 30 open Barn
      case 3 parcel 5..9 open Kiosk
      case 4 parcel 15 exclusive closed Well
    bob commit -> committed
    """)
}
