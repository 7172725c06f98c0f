// Kills, power cuts and disk faults, at each file operation of a command.
import server/scenarios { CommandResult, check_all_or_nothing, power_loss, run_command }
import /src/log_format
import /src/main { with_tool }
import ./helpers {
  add_bakery, bakery, kept_file, listed, move_and_add, read_log, tear_log, warning,
}

// Their bytes differ from run to run, since each log has a random id.
const files: List<Text> = ["db/cases.log", "db/cases.seal"]

// The next run recovers and commits, and what it leaves has to outlast a power cut too.
fn expect_recovery_to(allowed: [Text]) {
  expect run_command("run db", input: "c begin\nc add 5 parcel 5 open\nc commit").exit_code == 0
  seen = listed()
  expect allowed.any(it => seen == "{it}case 5 parcel 5 open\n")
  power_loss()
  expect listed() == seen
}

test "whatever fails, a commit is kept whole or not at all" with scenarios {
  with_tool(() => {
    _ = run_command("run db", input: add_bakery)
    check_all_or_nothing("run db", input: move_and_add, reads: ["list db"], ignored_files: files)
  })
}

test "whatever fails, compaction loses nothing" with scenarios {
  with_tool(() => {
    _ = run_command("run db", input: "{add_bakery}{move_and_add}")
    check_all_or_nothing("compact db", reads: ["list db"], ignored_files: files)
  })
}

test "whatever fails, recovery from a torn commit loses nothing" with scenarios {
  with_tool(() => {
    _ = run_command("run db", input: add_bakery)
    tear_log("half of a frame")
    torn = read_log()
    simulate(() => { _ = run_command("list db") })

    // If that recovery was interrupted, the next one finishes the job.
    number = if kept_file(1) is none { 1 } else { 2 }
    stderr = if read_log() == torn { warning(15, number) } else { "" }
    expect run_command("list db") == CommandResult { stdout: bakery, stderr }
    power_loss()
    expect listed() == bakery
  })
}

test "whatever fails, the log's end is still there, or was kept and reported" with scenarios {
  tail = "half of a frame".repeat(50)
  with_tool(() => {
    _ = run_command("run db", input: add_bakery)
    tear_log(tail)
    torn = read_log()
    result = simulate(() => run_command("list db"))
    for is_after_power_cut in [false, true] {
      if is_after_power_cut { power_loss() }
      expect kept_file(1) is none or kept_file(1) == tail.bytes
      if read_log() != torn { expect result.stderr.starts_with(warning(tail.size, 1)) }
      if result.stderr.contains("warning") { expect kept_file(1) == tail.bytes }
    }
  })
}

test "whatever fails, even in a new database, what was acknowledged is kept" with scenarios {
  states: List<Text> = [
    "",
    bakery,
    "case 1 parcel 106..110 open Bakery\ncase 2 parcel 100..105 exclusive open Mill\n",
  ]
  with_tool(() => {
    result = simulate(() => run_command("run db", input: "{add_bakery}{move_and_add}"))
    acknowledged = result.stdout.count("-> committed")
    if result.exit_code == 0 { expect acknowledged == 2 }
    expect_recovery_to(states[acknowledged..].first_items(2))
  })
}

test "whatever stops the run that makes the folder, the next run's commit lasts" with scenarios {
  folder = each("db", "town/db")
  with_tool(() => {
    simulate(() => { _ = run_command("run {folder}") })
    expect run_command("run {folder}", input: add_bakery).exit_code == 0
    power_loss()
    expect run_command("list {folder}") == CommandResult { stdout: bakery }
  })
}

test "whatever fails as a run compacts by itself, what was acknowledged is kept" with scenarios {
  // The first title leaves the log just short of a compaction, and the second makes one due.
  (first_title, second_title) = ("x".repeat((1 << 20) - 500), "y".repeat(1000))

  // When Ann commits, Bob has written, Cyd is waiting for him, and Dee will never commit.
  steps = """
    bob begin
    bob add 2 parcel 6..7 exclusive open Mill
    cyd begin
    cyd change 2 parcel 7..8
    cyd commit
    dee begin
    dee add 9 parcel 9 open Uncommitted
    ann begin
    ann add 3 parcel 3 open {second_title}
    ann delete 1
    ann commit
    bob commit
    """

  anns_case = "case 3 parcel 3 open {second_title}\n"
  states: List<Text> = [
    "case 1 parcel 1 open {first_title}\n",
    anns_case,
    "case 2 parcel 6..7 exclusive open Mill\n{anns_case}",
    "case 2 parcel 7..8 exclusive open Mill\n{anns_case}",
  ]

  loses_power_afterward = each(false, true)
  with_tool(() => {
    _ = run_command("run db", input: "a begin\na add 1 parcel 1 open {first_title}\na commit")
    first_size = read_log().size
    expect first_size > first_title.size
    result = simulate(() => run_command("run db", input: steps))
    acknowledged = result.stdout.count("-> committed")
    if result.exit_code == 0 {
      // It did compact, and there were commits after that. If a fault made the seal unreadable,
      // recovery took the snapshot at the start instead.
      extent = log_format.replay(read_log()).extent
      expect acknowledged == 3 and extent.snapshot_end < extent.end
      expect extent.end < 2000
        or (Fs.read returned :failed(:other) and extent.snapshot_end == first_size)
    }

    if loses_power_afterward { power_loss() }
    expect_recovery_to(states[acknowledged..].first_items(2))
  })
}
