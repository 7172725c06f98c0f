// What scripts print, and what later runs find of their work.
import server/scenarios { CommandResult, power_loss, remove_file, run_command, write_file }
import /src/main { with_tool }
import /src/transcript
import ./helpers { add_bakery, bakery, expect_run, failure, listed, read_log }

const two_clerks: [u8] = embed "../../examples/two-clerks.txt"
const exclusive_filings: [u8] = embed "../../examples/exclusive.txt"

test "of two clerks who saw no case, only one files" with scenarios {
  with_tool(() => {
    write_file("script", two_clerks)
    stdout = """
      ann begin -> ok
      bob begin -> ok
      ann search parcels 100..120 -> found 0
      bob search parcels 100..120 -> found 0
      ann add 1 parcel 105 open Bakery -> waits for bob
      cyd begin -> ok
      cyd add 3 parcel 900 open Boathouse -> ok
      cyd commit -> committed
      bob add 2 parcel 110 open Foundry -> aborted: deadlock with ann
      ann add 1 parcel 105 open Bakery -> ok
      bob commit -> skipped: the transaction was aborted
      ann commit -> committed
      bob begin -> ok
      bob search parcels 100..120 -> found 1
        case 1 parcel 105 open Bakery
      bob abort -> aborted

      """

    expect run_command("run db script") == CommandResult { stdout }
    expect listed() == "{bakery}case 3 parcel 900 open Boathouse\n"
  })
}

test "of two clerks who file on the same land, the second waits and is refused" with scenarios {
  with_tool(() => {
    write_file("script", exclusive_filings)
    stdout = """
      ann begin -> ok
      bob begin -> ok
      ann add 1 parcel 100..120 exclusive open Mall -> ok
      bob add 2 parcel 110..130 exclusive open Foundry -> waits for ann
      ann commit -> committed
      bob add 2 parcel 110..130 exclusive open Foundry -> refused: open cases are in the way
        case 1 parcel 100..120 exclusive open Mall
      bob add 2 parcel 121..130 exclusive open Foundry -> ok
      bob commit -> committed

      """

    expect run_command("run db script") == CommandResult { stdout }
  })
}

test "a search of case numbers locks its gaps too, and a script may have comments" with scenarios {
  stdout = """
    ann begin -> ok
    bob begin -> ok
    ann search cases 1..9 -> found 0
    bob search cases 5..20 -> found 0
    ann add 7 parcel 105 open Bakery -> waits for bob
    cyd begin -> ok
    cyd add 21 parcel 105 open Boathouse -> ok
    cyd commit -> committed
    bob add 8 parcel 110 open Foundry -> aborted: deadlock with ann
    ann add 7 parcel 105 open Bakery -> ok
    bob commit -> skipped: the transaction was aborted
    ann commit -> committed
    bob begin -> ok
    bob search cases 1..21 -> found 2
      case 7 parcel 105 open Bakery
      case 21 parcel 105 open Boathouse
    bob commit -> committed

    """

  with_tool(() => {
    write_file(
      "monday.txt",
      "# Both clerks look for a free number first.\n\n{transcript.script_of(stdout)}\n",
    )
    expect run_command("run db monday.txt") == CommandResult { stdout }
  })
}

test "a filer goes on when the last search of its parcel ends, in either order" with scenarios {
  crowd = """
    g0 begin -> ok
    g0 search parcels 0 -> found 0
    g1 begin -> ok
    g1 search parcels 1 -> found 0
    h0 begin -> ok
    h0 search parcels 0..2 -> found 0
    h1 begin -> ok
    h1 search parcels 0..2 -> found 0
    w0 begin -> ok
    w0 add 0 parcel 0 open -> waits for g0, h0, h1
    w1 begin -> ok
    w1 add 1 parcel 1 open -> waits for g1, h0, h1
    """

  wide_first = """
    h0 commit -> committed
    h1 commit -> committed
    g0 commit -> committed
    w0 add 0 parcel 0 open -> ok
    g1 commit -> committed
    w1 add 1 parcel 1 open -> ok
    """

  narrow_first = """
    g0 commit -> committed
    g1 commit -> committed
    h0 commit -> committed
    h1 commit -> committed
    w0 add 0 parcel 0 open -> ok
    w1 add 1 parcel 1 open -> ok
    """

  commits = each(wide_first, narrow_first)
  with_tool(() => expect_run("{crowd}\n{commits}\nw0 commit -> committed\nw1 commit -> committed"))
}

test "a revert takes back just one case's changes, if it has any" with scenarios {
  with_tool(() => {
    expect_run("""
      ann begin -> ok
      ann add 17 parcel 100..120 open Mall -> ok
      ann add 71 parcel 300 open Shed -> ok
      ann add 8 parcel 500..510 exclusive closed Quarry -> ok
      ann commit -> committed
      ann begin -> ok
      ann add 20 parcel 110 open Kiosk -> ok
      ann delete 17 -> ok
      ann read 17 -> found 0
      ann revert 17 -> ok
      ann delete 71 -> ok
      ann search parcels 100..300 -> found 2
        case 17 parcel 100..120 open Mall
        case 20 parcel 110 open Kiosk
      ann commit -> committed
      """)

    expect_run("""
      bob begin -> ok
      bob change 17 parcel 700..720 -> ok
      bob change 17 title Arcade -> ok
      bob change 17 status closed -> ok
      bob delete 8 -> ok
      bob add 8 parcel 705 open Pond -> ok
      bob add 30 parcel 710 open Barn -> ok
      bob revert 17 -> ok
      bob revert 8 -> ok
      bob revert 30 -> ok
      bob search parcels 700..720 -> found 0
      bob search parcels 120..500 -> found 2
        case 17 parcel 100..120 open Mall
        case 8 parcel 500..510 exclusive closed Quarry
      bob change 30 title Stable -> refused: no such case
      bob change 17 title Old mall -> ok
      bob commit -> committed
      """)

    expect listed() == """
      case 8 parcel 500..510 exclusive closed Quarry
      case 17 parcel 100..120 open Old mall
      case 20 parcel 110 open Kiosk

      """

    expect_run("""
      cyd begin -> ok
      cyd revert 17 -> refused: nothing to revert
      cyd revert 99 -> refused: nothing to revert
      cyd add 17 parcel 1 open Twin -> refused: the case already exists
      cyd revert 17 -> refused: nothing to revert
      cyd change 20 status open -> ok
      cyd revert 20 -> ok
      cyd revert 20 -> refused: nothing to revert
      cyd add 99 parcel 2 open Hut -> ok
      cyd delete 99 -> ok
      cyd revert 99 -> ok
      cyd add 99 parcel 3 open Lodge -> ok
      cyd commit -> committed
      cyd begin -> ok
      cyd revert 99 -> refused: nothing to revert
      cyd read 99 -> found 1
        case 99 parcel 3 open Lodge
      cyd commit -> committed
      """)
  })
}

test "reverted work never reaches the log" with scenarios {
  steps = "a begin\na delete 1\na add 2 parcel 2 open\na revert 1\na revert 2\na commit"
  with_tool(() => {
    _ = run_command("run db", input: add_bakery)
    log = read_log()
    expect run_command("run db", input: steps).stdout.ends_with("a commit -> committed\n")
    expect read_log() == log
  })
}

test "runs and exclusiveness outlast reopening, compaction and recovery" with scenarios {
  filings = """
    ann begin
    ann add 5 parcel 100..120 open Mall
    ann add 2 parcel 105..105 open exclusive Bakery
    ann add 9 parcel 0..9223372036854775807 exclusive closed Survey
    ann add 3 parcel 100..110 closed Mill
    ann commit
    """

  expected = """
    case 2 parcel 105 open exclusive Bakery
    case 3 parcel 100..110 closed Mill
    case 5 parcel 100..120 open Mall
    case 9 parcel 0..9223372036854775807 exclusive closed Survey

    """

  (compacts, loses_seal) = (each(false, true), each(false, true))
  with_tool(() => {
    _ = run_command("run db", input: filings)
    if compacts { expect run_command("compact db") == CommandResult {} }
    if loses_seal { remove_file("db/cases.seal") }
    expect listed() == expected

    result = run_command("run db", input: "bob begin\nbob change 9 status open\nbob commit")
    expect result.stdout == """
      bob begin -> ok
      bob change 9 status open -> refused: open cases are in the way
        case 5 parcel 100..120 open Mall
        case 2 parcel 105 open exclusive Bakery
      bob commit -> committed

      """
  })
}

test "a commit that only runs when the script has ended is saved" with scenarios {
  with_tool(() => {
    result = run_command("run db", input: "bob begin\nbob read 1\n{add_bakery}")
    expect result.stdout.contains("ann commit -> queued\n")
    expect result.stdout.ends_with("ann commit -> committed\n")
    power_loss()
    expect listed() == bakery
  })
}

test "later runs find what the end of a script, a bad line and refused reverts left"
    with scenarios {
  before_bad_line = """
    dee begin -> ok
    dee search parcels 0..99 -> found 1
      case 1 parcel 10 open Bakery
    eve begin -> ok
    eve delete 1 -> waits for dee
    eve commit -> queued

    """

  with_tool(() => {
    expect_run("""
      bob begin -> ok
      bob read 1 -> found 0
      cyd begin -> ok
      cyd add 2 parcel 20 open Draft -> ok
      ann begin -> ok
      ann add 1 parcel 10 open Bakery -> waits for bob
      ann commit -> queued
      bob (still open at the end of the script) -> aborted
      ann add 1 parcel 10 open Bakery -> ok
      ann commit -> committed
      cyd (still open at the end of the script) -> aborted
      """)

    expect run_command("compact db") == CommandResult {}

    input = "{transcript.script_of(before_bad_line)}\ndee begin\ndee commit\n"
    bad_line = failure(1, "line 6: this clerk's last transaction has no commit or abort")
    expect run_command("run db", input: input)
      == CommandResult { ..bad_line, stdout: before_bad_line }

    expect_run("""
      ann begin -> ok
      ann add 3 parcel 30 exclusive open Mall -> ok
      ann add 4 parcel 40 exclusive open Barn -> ok
      ann commit -> committed
      ann begin -> ok
      ann change 3 parcel 50 -> ok
      ann change 4 parcel 30 -> ok
      ann change 3 parcel 40 -> ok
      ann revert 3 -> refused: open cases are in the way
        case 4 parcel 30 exclusive open Barn
      ann revert 4 -> refused: open cases are in the way
        case 3 parcel 40 exclusive open Mall
      ann change 4 status closed -> ok
      ann revert 3 -> ok
      ann revert 4 -> ok
      ann change 4 title -> ok
      ann commit -> committed
      """)

    expect listed() == """
      case 1 parcel 10 open Bakery
      case 3 parcel 30 exclusive open Mall
      case 4 parcel 40 exclusive open

      """
  })
}
