// The caselock command, which drives the engine with a script, or lists what a database holds.
import cli
import io
import system
import ./engine { Engine }
import ./journal { Journal, OpenError }
import ./script { Step, SyntaxError }
import ./sessions { Event, OrderError, Sessions }
import ./transcript

// Keeps zoning cases in a folder, and runs interleaved transactions on them.
type Command =
  | run(folder: cli.File, script: cli.File?)  // run a script, or standard input if there's none
  | list(folder: cli.File)                    // print every committed case
  | compact(folder: cli.File)                 // shrink the log now, which also happens by itself

Command is cli.Cli

type Failure =
  | bad_line(number: Int, message: Text)
  | unreadable_script(io.Error)
  | lost_output(io.Error)

// A step is only acknowledged straight after its own commit.
claim before show(step, event) {
  if event is :committed {
    last Sessions.attempt(_, attempted, _) returned (:committed, _) and attempted == step
  }
}

// A commit only takes effect once it has appended its own writes to the log.
claim before engine.publish(_, writes) inside Engine.commit {
  writes.is_empty() or Journal.append(writes: writes) returned _
}

// Only a commit appends to the log, and just once.
claim before Journal.append(_, _) inside Engine.commit { Journal.append never called }

// Who may change files: only the journal. This allows whatever those four functions do, so the
// next list limits that.
claim never uses files except [
  files.read,
  journal.open,
  Journal.append,
  Journal.compact,
  Journal.close,
]

// How they may be changed: once the folder is made, only through a handle to it, since its name
// may come to mean another.
claim never uses files except [
  files.read,
  io.make_folders,
  io.sync_parent,
  io.Folder.open_to_edit,
  io.Folder.lock,
  io.Folder.open_appender,
  io.Folder.remove,
  io.Folder.save,
  io.Folder.save_new,
  io.Appender.add,
  io.Appender.sync,
]

// There's only one such handle, so a command never alters any database but the one that it opened.
claim before io.Folder.open_to_edit(_) { io.Folder.open_to_edit never called }
claim before io.make_folders(_, _) { io.Folder.open_to_edit never called }

// Cases that are copied out of the log go to a file that only its owner can use. The one other way
// to save them is to replace the log, which keeps its permissions.
claim before io.Folder.save_new(_, _, _, mode, _) { mode is some(bits) and (bits & 0o077) == 0 }

fn show(step: Step, event: Event) {
  // It doesn't return while an acknowledgment is in a buffer, or has been lost.
  claim if succeeds and event is :committed {
    after Console.print(_) returned _ { Stdout.flush returned :done }
  }

  for line in transcript.lines(step, event) { Console.print(line) }
  if event is :committed and Stdout.flush() is :failed(reason) {
    fail Failure.lost_output(io.Error { path: "standard output", reason })
  }
}

// Each line runs as soon as it's read, so another program can hold a conversation over a pipe.
fn play(edit input: io.Reader, edit sessions: Sessions, edit log: Journal) {
  proved require sessions.is_settled()

  var line_number = 0
  while (input.read_line() catch e { fail Failure.unreadable_script(e) }) is some(line) {
    // Between lines, everyone who could run has run.
    invariant sessions.is_settled()

    line_number += 1
    step =
      (script.parse(line) catch e { fail Failure.bad_line(line_number, e.message) }) else continue
    sessions.submit(step, writes => log.append(writes), show) catch OrderError(e) {
      fail Failure.bad_line(line_number, e.message)
    }

    log.compact_if_due(sessions.engine.committed)
  }

  sessions.finish(writes => log.append(writes), show)
  log.compact_if_due(sessions.engine.committed)
}

// A folder opens like a file, and only fails when it's read. But reading could wait, and a run has
// to hold the database meanwhile. If the system won't say what the script is, reading it will tell.
fn open_script(path: Path?) -> io.Reader {
  input = io.reader_or_stdin(path)
  found = io.stat(path else "/dev/stdin") catch _ { none }
  if found?.kind is :folder { fail io.Error { path: input.name, reason: :is_folder } }
  input
}

fn run(folder: Path, script_path: Path?) {
  var input = open_script(script_path) catch e { fail Failure.unreadable_script(e) }
  var (log, committed) = journal.open(folder, may_create: true)
  var sessions = Sessions.new(committed)
  play(edit input, edit sessions, edit log) catch Failure(failure) {
    // The log is sound, so it's sealed. But the disk that lost the output may have no room for a
    // seal either, and that mustn't hide the loss.
    log.close() catch e {
      if failure is not :lost_output(_) { fail e }
    }

    fail failure
  }

  log.close()
}

fn list(folder: Path) {
  (log, committed) = journal.open(folder, may_create: false)
  log.close()
  committed.each(case => Console.print(transcript.case_line(case)))
}

fn compact(folder: Path) {
  var (log, committed) = journal.open(folder, may_create: false)
  log.compact(committed)
  log.close()
}

fn explain(problem: OpenError) -> Text {
  match problem {
    :in_use => "another process is using the database"
    :no_database => "there's no database in that folder"
    :log_missing => "cases.log is missing from the database"
    :damaged(:not_a_log) => "cases.log isn't a caselock log"
    :damaged(:at_byte(at)) => "cases.log is damaged at byte {at}"
  }
}

fn report(exit_code: u8, message: Str) -> u8 {
  io.report(exit_code, "caselock: {system.unquoted_line(message)}")
}

fn main() -> u8 {
  command = cli.read<Command>("caselock") catch e { return cli.report(e) }
  {
    match command {
      :run(folder, script_file) => run(folder.path(), script_file?.path())
      :list(folder) => list(folder.path())
      :compact(folder) => compact(folder.path())
    }
  } catch e {
    return match e {
      Failure(:bad_line(number, message)) => report(1, "line {number}: {message}")
      Failure(:unreadable_script(reason)) => report(2, "{reason}")
      Failure(:lost_output(reason)) =>
        report(101, "stopped because output was lost: {reason.unquoted()}")
      OpenError(problem) => report(3, explain(problem))
      io.Error(reason) => report(3, "{reason}")
    }
  }

  0
}
