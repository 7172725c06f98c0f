// Compaction when nothing fails. crashes.tests interrupts it.
import server/scenarios { CommandResult, run_command }
import /src/main { with_tool }
import ./helpers { add_bakery, bakery, listed, read_log }

test "compact drops what was deleted, and keeps the rest" with scenarios {
  with_tool(() => {
    _ = run_command("run db", input: add_bakery)
    size = read_log().size
    _ = run_command("run db", input: "a begin\na add 2 parcel 2 open\na commit")
    _ = run_command("run db", input: "a begin\na delete 2\na commit")
    expect run_command("compact db") == CommandResult {}
    expect read_log().size == size and listed() == bakery
  })
}

test "a growing log is compacted by itself, without uncommitted work" with scenarios {
  var steps = "{add_bakery}bob begin\nbob add 2 parcel 7 open\n"
  for _ in 0..4 {
    steps.add("ann begin\nann change 1 title {"x".repeat(300_000)}\nann commit\n")
  }

  steps.add("ann begin\nann change 1 title Bakery\nann commit\n")
  with_tool(() => {
    expect run_command("run db", input: steps).exit_code == 0
    expect read_log().size < 400_000 and listed() == bakery
  })
}
