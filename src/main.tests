// The command line, and scripts that are bad or unreadable. These tests, and those on the other
// subjects in end_to_end/, run the real main on a simulated machine.
import file_details
import server/scenarios { CommandResult, main_host, run_command, write_file }
import ./end_to_end/helpers {
  Condition, add_bakery, bakery, bakery_added, failure, files_in, listed, make_database, on_disk,
  plant_leftover, tear_empty_log, warning,
}

pub fn with_tool(scene: fn()) { scenarios.run(main, autostart: false, scene) }

// For a test that provides the ports itself.
pub fn call_main() -> u8 { main() }

test "a bad line stops the script, and only earlier commits are kept" with scenarios {
  (line, message) = each(
    ("bob search cases 2..1", "the range ends before it starts"),
    ("bob change 1 parcel 120..100", "the range ends before it starts"),
    ("bob revert 1..3", "expected a whole number from 0 to 9223372036854775807"),
    (
      "bob undo 1",
      "expected a name, and then begin, read, search, add, change, delete, revert, commit or abort",
    ),
    ("cyd commit", "this clerk hasn't begun a transaction"),
    ("cyd revert 1", "this clerk hasn't begun a transaction"),
  )

  // Bob has uncommitted work when the bad line comes, and Ann may have committed before that.
  (stdout, line_number, kept) = each(
    ("bob begin -> ok\nbob add 1 parcel 100..120 exclusive open -> ok\n", 3, ""),
    (bakery_added + "bob begin -> ok\nbob delete 1 -> ok\n", 6, bakery),
  )

  with_tool(() => {
    result = run_command("run db", input: "{transcript.script_of(stdout)}\n{line}\nbob commit")
    expect result == CommandResult { ..failure(1, "line {line_number}: {message}"), stdout }
    expect listed() == kept
  })
}

test "a missing script or database is reported, and nothing is created" with scenarios {
  with_tool(() => {
    expect run_command("run db x") == failure(2, "\"x\": no such file or folder")
    expect run_command("list db") == failure(3, "there's no database in that folder")
    expect run_command("").exit_code == 2
  })
}

test "a script that's a folder is refused before a database is made or recovered" with scenarios {
  with_tool(() => {
    write_file("scripts/monday.txt", add_bakery)
    expect run_command("run new scripts") == failure(2, "\"scripts\": it's a folder")
    expect run_command("list new") == failure(3, "there's no database in that folder")
    expect run_command("run new") == CommandResult {}
      and run_command("list new") == CommandResult {}

    tear_empty_log("torn")
    expect run_command("run db scripts") == failure(2, "\"scripts\": it's a folder")
    expect run_command("run db scripts/monday.txt")
      == CommandResult { stdout: bakery_added, stderr: warning(4, 1) }
  })
}

test "a title can't send control characters to the terminal" with scenarios {
  with_tool(() => {
    result = run_command("run db", input: add_bakery.replace("Bakery", "a\u{1b}[2J\rb"))
    printed = result.stdout + listed()
    expect printed.contains("case 1") and not printed.has(0x1b) and not printed.has('\r')
  })
}

test "a script that can't be read at all changes nothing, whatever the reason" with scenarios {
  script = each("missing", "scripts", "scripts/", "link", "broken", "locked", "locked/x", "db", ".")
  condition = each(none, some(Condition.empty), some(Condition.sealed), some(Condition.torn))
  with_tool(() => {
    if condition is some(it) {
      make_database("db", it, 7)
      plant_leftover("db")
    }

    write_file("scripts/monday.txt", add_bakery)
    write_file("locked", add_bakery)
    on_disk(() => {
      file_details.chmod("locked", 0)
      file_details.make_symlink("scripts", "link")
      file_details.make_symlink("missing", "broken")
    })

    before = files_in("db")
    result = run_command("run db {script}")
    expect result.exit_code == 2 and result.stdout == "" and result.stderr.lines().size == 1
    expect files_in("db") == before
    expect main_host().edit_disk(disk => disk.is_folder("db")) == (condition is not none)
  })
}
