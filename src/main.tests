// These tests run the real main on a simulated machine.
import file_details
import sim
import server/scenarios {
  CommandResult, becomes_true, check_concurrent, main_host, power_loss, read_file_bytes,
  remove_file, run_command, start_command, write_file,
}
import ./end_to_end/helpers {
  Condition, Opener, add_bakery, bakery, bakery_added, failure, files_in, listed, make_database,
  move_and_add, on_disk, plant_leftover, tear_empty_log, warning,
}

pub fn with_tool(scene: fn()) { scenarios.run(main, autostart: false, scene) }

// For a test that provides the ports itself.
pub fn call_main() -> u8 { main() }

test "a bad line stops the script, and only earlier commits are kept" with scenarios {
  (line, message) = each(
    ("bob search cases 2..1", "the range ends before it starts"),
    ("bob change 1 parcel 120..100", "the range ends before it starts"),
    ("bob revert 1..3", "expected a whole number from 0 to 9223372036854775807"),
    (
      "bob undo 1",
      "expected a name, and then begin, read, search, add, change, delete, revert, commit or abort",
    ),
    ("cyd commit", "this clerk hasn't begun a transaction"),
    ("cyd revert 1", "this clerk hasn't begun a transaction"),
  )

  // Bob has uncommitted work when the bad line comes, and Ann may have committed before that.
  (stdout, line_number, kept) = each(
    ("bob begin -> ok\nbob add 1 parcel 100..120 exclusive open -> ok\n", 3, ""),
    (bakery_added + "bob begin -> ok\nbob delete 1 -> ok\n", 6, bakery),
  )

  with_tool(() => {
    result = run_command("run db", input: "{transcript.script_of(stdout)}\n{line}\nbob commit")
    expect result == CommandResult { ..failure(1, "line {line_number}: {message}"), stdout }
    expect listed() == kept
  })
}

test "a missing script or database is reported, and nothing is created" with scenarios {
  with_tool(() => {
    expect run_command("run db x") == failure(2, "\"x\": no such file or folder")
    expect run_command("list db") == failure(3, "there's no database in that folder")
    expect run_command("").exit_code == 2
  })
}

test "a script that's a folder is refused before a database is made or recovered" with scenarios {
  with_tool(() => {
    write_file("scripts/monday.txt", add_bakery)
    expect run_command("run new scripts") == failure(2, "\"scripts\": it's a folder")
    expect run_command("list new") == failure(3, "there's no database in that folder")
    expect run_command("run new") == CommandResult {}
      and run_command("list new") == CommandResult {}

    tear_empty_log("torn")
    expect run_command("run db scripts") == failure(2, "\"scripts\": it's a folder")
    expect run_command("run db scripts/monday.txt")
      == CommandResult { stdout: bakery_added, stderr: warning(4, 1) }
  })
}

test "a run that's waiting for its first line holds the database" with scenarios {
  with_tool(() => {
    process = start_command("run db")
    expect process.wait_for_exit(1s) is none
    expect run_command("list db") == failure(3, "another process is using the database")
    process.close_input()
    expect process.wait_for_exit(1s) == 0 and listed() == ""
  })
}

test "a running script keeps others out, and a kill leaves only its commits" with scenarios {
  with_tool(() => {
    process = start_command("run db")
    process.type_text("bob begin\nbob add 2 parcel 7 open\n{add_bakery}")
    expect becomes_true(1s, () => process.stdout().ends_with("ann commit -> committed\n"))
    expect run_command("list db") == failure(3, "another process is using the database")

    process.signal(:kill)
    _ = process.wait_for_exit(1s)
    expect listed() == bakery
  })
}

test "a title can't send control characters to the terminal" with scenarios {
  with_tool(() => {
    result = run_command("run db", input: add_bakery.replace("Bakery", "a\u{1b}[2J\rb"))
    printed = result.stdout + listed()
    expect printed.contains("case 1") and not printed.has(0x1b) and not printed.has('\r')
  })
}

test "two processes at once act as if one ran after the other, or one is refused" with scenarios {
  second = each("run db", "list db", "compact db")
  with_tool(() => {
    _ = run_command("run db", input: add_bakery)
    check_concurrent(
      "run db",
      second,
      reads: ["list db"],
      busy: ["another process is using the database"],
      first_input: move_and_add,
      second_input: "cyd begin\ncyd delete 1\ncyd commit",
    )
  })
}

fn is_locked(folder: Path) -> Bool {
  _ = io.lock(folder, 0s) catch e { return e.reason is :busy }
  false
}

test "a script that can't be read at all changes nothing, whatever the reason" with scenarios {
  script = each("missing", "scripts", "scripts/", "link", "broken", "locked", "locked/x", "db", ".")
  condition = each(none, some(Condition.empty), some(Condition.sealed), some(Condition.torn))
  with_tool(() => {
    if condition is some(it) {
      make_database("db", it, 7)
      plant_leftover("db")
    }

    write_file("scripts/monday.txt", add_bakery)
    write_file("locked", add_bakery)
    on_disk(() => {
      file_details.chmod("locked", 0)
      file_details.make_symlink("scripts", "link")
      file_details.make_symlink("missing", "broken")
    })

    before = files_in("db")
    result = run_command("run db {script}")
    expect result.exit_code == 2 and result.stdout == "" and result.stderr.lines().size == 1
    expect files_in("db") == before
    expect main_host().edit_disk(disk => disk.is_folder("db")) == (condition is not none)
  })
}

test "whenever a folder's name passes to another, a command keeps to just one" with scenarios {
  (opener, condition) = each(
    (Opener.run, Condition.empty),
    (Opener.run, Condition.sealed),
    (Opener.list, Condition.torn),
    (Opener.compact, Condition.sealed),
  )

  (other_condition, is_link, operation) = (each(Condition.all), each(false, true), each(1..=120))
  with_tool(() => {
    first_folder = if is_link { "first" } else { "db" }
    make_database(first_folder, condition, 7)
    make_database("second", other_condition, 8)
    for folder in [first_folder, "second"] { plant_leftover(folder) }
    if is_link { on_disk(() => file_details.make_symlink("first", "db")) }
    (first, second) = (files_in("db"), files_in("second"))

    (result, was_in_use) = sim.pause_at_file_operation(
      operation,
      1m,
      () => run_command("{opener.name} db", input: add_bakery),
      _ => {
        is_in_use = main_host().run_function(() => is_locked("db/"))
        on_disk(() => {
          if is_link { io.remove("db") } else { io.rename("db", "first") }
          io.rename("second", "db")
        })

        is_in_use
      },
    )

    // This is past its last file operation, so none was left out.
    if operation == 120 { expect was_in_use is none }
    if was_in_use is none { return }

    // It may use the second folder if it hadn't yet opened the first, but never both.
    uses_first = files_in("db") == second
    if not uses_first { expect was_in_use == false and files_in("first") == first }
    if result.exit_code != 0 {
      expect result.exit_code == 3 and result.stderr != "" and result.stdout == ""
      expect uses_first and files_in("first") == first
      return
    }

    (used, used_condition, number) = if uses_first {
      ("first", condition, 7)
    } else {
      ("db", other_condition, 8)
    }

    added = if opener is :run { bakery } else { "" }
    had = if used_condition is :empty { "" } else { "case {number} parcel 0 open\n" }
    if opener is :list { expect result.stdout == had }
    power_loss()
    expect run_command("list {used}") == CommandResult { stdout: added + had }
  })
}

test "a linked log isn't looked up in the folder that has taken the name" with scenarios {
  operation = each(1..=30)
  with_tool(() => {
    for folder in ["db", "second"] {
      _ = run_command("run {folder}", input: add_bakery)
      remove_file("{folder}/cases.seal")
    }

    on_disk(() => {
      io.rename("db/cases.log", "db/mine")
      file_details.make_symlink("mine", "db/cases.log")
      io.rename("second/cases.log", "second/theirs")
      file_details.make_symlink("theirs", "second/cases.log")
    })

    (result, _) = sim.pause_at_file_operation(
      operation,
      1m,
      () => run_command("run db", input: "a begin\na read 1"),
      _ => on_disk(() => {
        io.rename("db", "first")
        io.rename("second", "db")
      }),
    )

    expect result.stdout.contains(bakery)
      or result == failure(3, "\"db/cases.log\": it has changed since it was read")
    expect read_file_bytes("first/theirs") is none and read_file_bytes("db/mine") is none
  })
}
