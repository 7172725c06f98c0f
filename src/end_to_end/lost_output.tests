// A run whose standard output fails. These tests call main on fakes, to choose where that happens.
import io
import system { FakeDisk, FakeEnv, FakeLog, FakeStdin }
import unix { FakeStderr, Stderr }
import /src/journal
import /src/main { call_main }
import /src/transcript
import ./helpers { add_cases, first_cases }

// A buffered standard output, on a disk that has room for this many lines.
shared type SmallOutput { room: Size, printed: List<Text> = [], written: List<Text> = [] }

SmallOutput is Console {
  fn print(edit self, line: Str) { @printed.push(line) }
  fn line(edit self, _line: LogLine) { panic("only Console.print is used") }
}

SmallOutput is Stdout {
  fn flush(edit self) -> Stdout.flush {
    @written = copy @printed.first_items(@room)
    if @printed.size <= @room { :done } else { :failed(:full) }
  }

  fn write(edit self, _data: [u8]) { panic("only Console.print is used") }
  fn write_unbuffered(edit self, _data: [u8], _more_ms: Int) -> Stdout.write_unbuffered {
    panic("only Console.print is used")
  }
}

with Console, Stdout = SmallOutput { room: 0 },
  Log = FakeLog.new(),
  Stderr = FakeStderr.new(),
  Fs, Disk, FileInfo, FileControl = FakeDisk.new(),
  Stdin = FakeStdin.new(""),
  Env = FakeEnv { arguments: ["run", "db", "script"], trusts_arguments: true }

test "wherever output fails, a run stops at the first commit that it can't acknowledge" {
  // The commits run at once, or are queued until Bob aborts, or until the script ends.
  steps = each(
    add_cases(3),
    "bob begin\nbob read 1\n{add_cases(3)}bob abort",
    "bob begin\nbob read 1\n{add_cases(3)}",
  )

  io.save("script", steps)
  Stdout.room = each(0..=20)
  exit_code = call_main()

  acknowledged = Stdout.written.count(line => line == "a commit -> committed")
  if acknowledged == 3 {
    expect exit_code == 0 and Log.lines.is_empty()
  } else {
    expect exit_code == 101 and Stdout.printed.last() == "a commit -> committed"
    expect Log.lines
      == ["caselock: stopped because output was lost: standard output: the disk is full"]
  }

  var saved = ""
  (_, committed) = journal.open("db", may_create: false)
  committed.each(case => saved.add("{transcript.case_line(case)}\n"))
  expect saved == first_cases(min(acknowledged + 1, 3))
}

test "lost output is still reported if the log can't be sealed afterward" {
  io.save("script", add_cases(3))
  Fs.free_bytes = 90  // That holds a log with one commit.
  expect call_main() == 101
  expect io.list_names("db") == ["cases.log"]
}
