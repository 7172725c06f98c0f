// Other processes that want the database, or that give its folder's name to another.
import file_details
import io
import sim
import server/scenarios {
  CommandResult, becomes_true, check_concurrent, main_host, power_loss, read_file_bytes,
  remove_file, run_command, start_command,
}
import /src/main { with_tool }
import ./helpers {
  Condition, Opener, add_bakery, bakery, failure, files_in, listed, make_database, move_and_add,
  on_disk, plant_leftover,
}

test "a run that's waiting for its first line holds the database" with scenarios {
  with_tool(() => {
    process = start_command("run db")
    expect process.wait_for_exit(1s) is none
    expect run_command("list db") == failure(3, "another process is using the database")
    process.close_input()
    expect process.wait_for_exit(1s) == 0 and listed() == ""
  })
}

test "a running script keeps others out, and a kill leaves only its commits" with scenarios {
  with_tool(() => {
    process = start_command("run db")
    process.type_text("bob begin\nbob add 2 parcel 7 open\n{add_bakery}")
    expect becomes_true(1s, () => process.stdout().ends_with("ann commit -> committed\n"))
    expect run_command("list db") == failure(3, "another process is using the database")

    process.signal(:kill)
    _ = process.wait_for_exit(1s)
    expect listed() == bakery
  })
}

test "two processes at once act as if one ran after the other, or one is refused" with scenarios {
  second = each("run db", "list db", "compact db")
  with_tool(() => {
    _ = run_command("run db", input: add_bakery)
    check_concurrent(
      "run db",
      second,
      reads: ["list db"],
      busy: ["another process is using the database"],
      first_input: move_and_add,
      second_input: "cyd begin\ncyd delete 1\ncyd commit",
    )
  })
}

fn is_locked(folder: Path) -> Bool {
  _ = io.lock(folder, 0s) catch e { return e.reason is :busy }
  false
}

test "whenever a folder's name passes to another, a command keeps to just one" with scenarios {
  (opener, condition) = each(
    (Opener.run, Condition.empty),
    (Opener.run, Condition.sealed),
    (Opener.list, Condition.torn),
    (Opener.compact, Condition.sealed),
  )

  (other_condition, is_link, operation) = (each(Condition.all), each(false, true), each(1..=120))
  with_tool(() => {
    first_folder = if is_link { "first" } else { "db" }
    make_database(first_folder, condition, 7)
    make_database("second", other_condition, 8)
    for folder in [first_folder, "second"] { plant_leftover(folder) }
    if is_link { on_disk(() => file_details.make_symlink("first", "db")) }
    (first, second) = (files_in("db"), files_in("second"))

    (result, was_in_use) = sim.pause_at_file_operation(
      operation,
      1m,
      () => run_command("{opener.name} db", input: add_bakery),
      _ => {
        is_in_use = main_host().run_function(() => is_locked("db/"))
        on_disk(() => {
          if is_link { io.remove("db") } else { io.rename("db", "first") }
          io.rename("second", "db")
        })

        is_in_use
      },
    )

    // This is past its last file operation, so none was left out.
    if operation == 120 { expect was_in_use is none }
    if was_in_use is none { return }

    // It may use the second folder if it hadn't yet opened the first, but never both.
    uses_first = files_in("db") == second
    if not uses_first { expect was_in_use == false and files_in("first") == first }
    if result.exit_code != 0 {
      expect result.exit_code == 3 and result.stderr != "" and result.stdout == ""
      expect uses_first and files_in("first") == first
      return
    }

    (used, used_condition, number) = if uses_first {
      ("first", condition, 7)
    } else {
      ("db", other_condition, 8)
    }

    added = if opener is :run { bakery } else { "" }
    had = if used_condition is :empty { "" } else { "case {number} parcel 0 open\n" }
    if opener is :list { expect result.stdout == had }
    power_loss()
    expect run_command("list {used}") == CommandResult { stdout: added + had }
  })
}

test "a linked log isn't looked up in the folder that has taken the name" with scenarios {
  operation = each(1..=30)
  with_tool(() => {
    for folder in ["db", "second"] {
      _ = run_command("run {folder}", input: add_bakery)
      remove_file("{folder}/cases.seal")
    }

    on_disk(() => {
      io.rename("db/cases.log", "db/mine")
      file_details.make_symlink("mine", "db/cases.log")
      io.rename("second/cases.log", "second/theirs")
      file_details.make_symlink("theirs", "second/cases.log")
    })

    (result, _) = sim.pause_at_file_operation(
      operation,
      1m,
      () => run_command("run db", input: "a begin\na read 1"),
      _ => on_disk(() => {
        io.rename("db", "first")
        io.rename("second", "db")
      }),
    )

    expect result.stdout.contains(bakery)
      or result == failure(3, "\"db/cases.log\": it has changed since it was read")
    expect read_file_bytes("first/theirs") is none and read_file_bytes("db/mine") is none
  })
}
