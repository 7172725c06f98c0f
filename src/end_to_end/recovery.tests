// Damaged and torn files: what is refused, what is recovered, and what is kept and reported.
import file_details
import io
import sim
import server/scenarios {
  CommandResult, becomes_true, main_host, power_loss, read_file_bytes, remove_file, run_command,
  start_command, write_file,
}
import /src/log_format
import /src/main { with_tool }
import ./helpers {
  Opener, add_bakery, add_cases, bakery, bakery_added, empty_log, failure, first_cases, kept_file,
  listed, make_database, on_disk, plant_leftover, read_log, tear_empty_log, tear_log, warning,
}

test "a damaged log is refused" with scenarios {
  with_tool(() => {
    _ = run_command("run db", input: add_bakery)
    var log = read_log()
    log[log.size - 1] ^= 1
    write_file("db/cases.log", log)
    expect run_command("list db") == failure(3, "cases.log is damaged at byte 36")

    write_file("db/cases.log", "something else")
    expect run_command("run db") == failure(3, "cases.log isn't a caselock log")
  })
}

test "a flipped bit in the seal doesn't make a sound log damaged" with scenarios {
  with_tool(() => {
    _ = run_command("run db", input: add_cases(3))
    log = read_log()
    seal = read_file_bytes("db/cases.seal") else panic("there's no seal")
    for bit in 0..8 * seal.size {
      var flipped = copy seal
      flipped[bit / 8] ^= u8(1) << (bit % 8)
      write_file("db/cases.log", log)
      write_file("db/cases.seal", flipped)
      expect run_command("list db") == CommandResult { stdout: first_cases(3) }
    }
  })
}

test "commits that are zeroed after a kill are reported, and their bytes kept" with scenarios {
  with_tool(() => {
    process = start_command("run db")
    process.type_text(add_cases(100))
    expect becomes_true(10s, () => process.stdout().count("-> committed") == 100)
    process.signal(:kill)
    _ = process.wait_for_exit(1s)

    var log = read_log()
    for at in log.size - 512..log.size { log[at] = 0 }
    write_file("db/cases.log", log)
    dropped = log[log_format.replay(log).extent.end..]

    expect run_command("list db")
      == CommandResult { stdout: first_cases(90), stderr: warning(dropped.size, 1) }
    power_loss()
    expect listed() == first_cases(90)
    expect read_file_bytes("db/cases.dropped.1") == dropped
  })
}

test "each recovery keeps a file of its own, and a refused log keeps none" with scenarios {
  with_tool(() => {
    write_file("db/cases.log", empty_log[..30])
    expect run_command("list db") == failure(3, "cases.log is damaged at byte 0")

    tear_empty_log("torn")
    expect run_command("list db") == CommandResult { stderr: warning(4, 1) }

    tear_empty_log("torn again")
    expect run_command("run db", input: add_bakery)
      == CommandResult { stdout: bakery_added, stderr: warning(10, 2) }
    write_file("db/cases.seal", "not a seal")
    expect listed() == bakery

    tear_empty_log("\0".repeat(20))
    write_file("db/cases.dropped.4", "d")
    expect run_command("compact db") == CommandResult { stderr: warning(20, 3) }

    remove_file("db/cases.log")
    write_file("db/cases.seal", "not a seal")
    expect run_command("run db", input: add_bakery)
      == failure(3, "cases.log is missing from the database")
  })
}

type KeptNumber = Int where 1 <= it <= 4

test "any command keeps and reports just what it drops, under the lowest unused number" (
  opener: Opener,
  tail: List<u8>,
  taken: List<KeptNumber>,
  has_seal: Bool,
) with scenarios {
  with_tool(() => {
    _ = run_command("run db", input: add_bakery)
    tear_log(tail)
    if not has_seal { remove_file("db/cases.seal") }

    var expected = Map<Int, List<u8>>(), free = 1, stderr = ""
    for number in taken { expected[number] = copy "kept {number}".bytes }
    for number, contents in expected { write_file("db/cases.dropped.{number}", contents) }
    while expected.has(free) { free += 1 }
    if not tail.is_empty() {
      expected[free] = tail
      stderr = warning(tail.size, free)
    }

    stdout = if opener is :list { bakery } else { "" }
    expect run_command("{opener.name} db") == CommandResult { stdout, stderr }
    power_loss()
    expect listed() == bakery
    for number in 0..=6 { expect kept_file(number) == expected.get(number) }
  })
}

// What the group and everyone else may do with each file in the database, hidden ones included.
fn access_of_others() -> List<(Text, Int)> {
  main_host().run_function(() => {
    io.list_names("db").map(name => {
      found = file_details.metadata("db/{name}", follow: false) else panic("it was just listed")
      (name, found.mode & 0o077)
    }) catch e {
      panic("the test's disk failed: {e}")
    }
  })
}

test "at no moment does recovery let in anyone whom the log keeps out" with scenarios {
  (opener, log_mode) = (each(Opener.all), each(0o600, 0o640, 0o604, 0o666))
  (umask, operation) = (each(0, 0o022), each(1..=120))
  with_tool(() => {
    make_database("db", :torn, 7)
    plant_leftover("db")
    write_file("db/cases.dropped.1", "kept earlier")
    on_disk(() => {
      file_details.chmod("db/cases.log", log_mode)
      file_details.chmod("db/cases.dropped.1", 0o644)
    })

    main_host().edit_disk(disk => { disk.default_umask = umask })
    before = access_of_others()
    (result, meanwhile) = sim.pause_at_file_operation(
      operation,
      1m,
      () => run_command("{opener.name} db"),
      _ => access_of_others(),
    )

    if operation == 120 { expect meanwhile is none }
    expect result.exit_code == 0 and result.stderr == warning(4, 2)
    after = access_of_others()
    expect before.all(it => after.has(it) or it.0.starts_with("."))

    // The seal holds no cases.
    for (name, access) in (meanwhile else []) + after {
      if before.has((name, access)) or name.contains("cases.seal") { continue }
      expect access == 0 or (name.contains("cases.log") and access == log_mode & 0o077)
    }
  })
}
