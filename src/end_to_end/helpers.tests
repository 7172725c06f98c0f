// What the end-to-end tests share. Their database is the folder db, unless they name another.
import io
import server/scenarios { CommandResult, main_host, read_file_bytes, run_command, write_file }
import /src/cases { Cases }
import /src/log_format
import /src/transcript

pub const add_bakery = "ann begin\nann add 1 parcel 105 open Bakery\nann commit\n"

pub const bakery_added =
  "ann begin -> ok\nann add 1 parcel 105 open Bakery -> ok\nann commit -> committed\n"

pub const bakery = "case 1 parcel 105 open Bakery\n"

// Moves a case and adds one. Two changes are reverted, and another clerk's is never committed.
pub const move_and_add = """
  bob begin
  bob add 9 parcel 9 open Uncommitted
  ann begin
  ann change 1 title Reverted
  ann add 8 parcel 8 open Reverted
  ann revert 1
  ann change 1 parcel 106..110
  ann add 2 parcel 100..105 exclusive open Mill
  ann revert 8
  ann commit
  """

// The commands, all of which open a database.
pub type Opener = run | list | compact

pub fn listed() -> Text {
  result = run_command("list db")
  expect result.exit_code == 0 and result.stderr == ""
  result.stdout
}

pub fn read_log(folder: Str = "db") -> List<u8> {
  read_file_bytes("{folder}/cases.log") else panic("there's no log")
}

pub fn failure(exit_code: Int, message: Str) -> CommandResult {
  CommandResult { exit_code, stderr: "caselock: {message}\n" }
}

// Runs the steps in a transcript, and expects just that transcript.
pub fn expect_run(expected: Str) {
  result = run_command("run db", input: transcript.script_of(expected))
  expect result == CommandResult { stdout: "{expected}\n" }
}

// Adds cases 1 to `count`, one in each transaction.
pub fn add_cases(count: Int) -> Text {
  var steps = ""
  for n in 1..=count { steps.add("a begin\na add {n} parcel {n} open\na commit\n") }
  steps
}

pub fn first_cases(count: Int) -> Text {
  var lines = ""
  for n in 1..=count { lines.add("case {n} parcel {n} open\n") }
  lines
}

pub fn warning(size: Int, number: Int) -> Text {
  "caselock: warning: dropped {size} bytes from the end of cases.log and kept them in "
    + "cases.dropped.{number}; recent commits may be missing\n"
}

pub fn kept_file(number: Int) -> List<u8>? { read_file_bytes("db/cases.dropped.{number}") }

pub fn on_disk(change: fn() fails io.Error) {
  main_host().run_function(() => change() catch e { panic("the test's disk failed: {e}") })
}

// Each file's name and contents.
pub fn files_in(folder: Str) -> List<(Text, List<u8>)> {
  main_host().run_function(() => {
    io.list_names("./{folder}").map(name => (name, io.read("./{folder}/{name}"))) catch _ { [] }
  })
}

// A log with no cases, which is just a header. Its id is one that makes the checksum printable.
pub const empty_log = "caselock log v1\n"  // The magic.
  + "log00513"         // The id.
  + "$\0\0\0\0\0\0\0"  // Where the snapshot ends, which is byte 36.
  + "QTEb"             // The checksum.

expect log_format.snapshot("log00513".le64(0) else 0, Cases.new()) == empty_log.bytes

// Adds bytes to the log that aren't a whole commit, as a crash during one would.
pub fn tear_log(tail: [u8], folder: Str = "db") {
  write_file("{folder}/cases.log", concat([read_log(folder), tail]))
}

// Replaces the log with one whose first commit was torn.
pub fn tear_empty_log(tail: [u8]) {
  write_file("db/cases.log", empty_log)
  tear_log(tail)
}

pub type Condition = empty | sealed | torn

// Makes a database that holds this one case, or else just an empty folder.
pub fn make_database(folder: Str, condition: Condition, number: Int) {
  if condition is :empty {
    on_disk(() => io.make_folders("./{folder}"))
  } else {
    _ = run_command("run {folder}", input: "a begin\na add {number} parcel 0 open\na commit")
  }

  if condition is :torn { tear_log("torn", folder) }
}

// Adds the file that a killed save leaves behind, which opening the database would remove.
pub fn plant_leftover(folder: Str) {
  write_file("{folder}/.cases.log.d87df7a3de5a79ea.saving~", "left over")
}
