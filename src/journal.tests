import file_details
import system { FakeDisk }
import unix { FakeStderr }
import ./cases { Case, Id, Range }
import ./sample_cases { open_case, put }

with Fs, Disk, FileInfo, FileControl = FakeDisk.new(), Stderr = FakeStderr.new()

// Opens the database, makes these commits, and closes it.
fn commit_all(commits: List<List<Write>>) {
  var (journal, _) = open("db", may_create: true)
  for writes in commits { journal.append(writes) }
  journal.close()
}

fn stored_numbers() -> List<Int> {
  (journal, cases) = open("db", may_create: true)
  journal.close()
  cases.search(Range { index: :number, low: 0, high: 99 }).map(case => Int(case.number))
}

test "commits are there in the next run, which adds to the same log" {
  commit_all([[put(1), put(2)]])
  first = io.read("db/cases.log")
  commit_all([[:remove(1)], [put(3)]])
  expect stored_numbers() == [2, 3]
  expect io.read("db/cases.log").starts_with(first)
}

test "a database is only created when that's asked for" {
  expect open("db", may_create: false) fails OpenError.no_database
  io.make_folders("db")
  expect open("db", may_create: false) fails OpenError.no_database
  expect io.list_names("db").is_empty()
}

test "only one journal is open at a time" {
  (journal, _) = open("db", may_create: true)
  expect open("db", may_create: true) fails OpenError.in_use
  journal.close()
}

test "the log or the seal may be a link to another file in the folder" {
  commit_all([[put(1)]])
  name = each("cases.log", "cases.seal")
  targets: List<Path> = ["below/real", "../db/below/real", "/here/db/below/real"]
  io.make_folders("db/below")
  io.rename("db/{name}", "db/below/real")
  file_details.make_symlink(each(targets), "db/{name}")

  var (journal, cases) = open("db", may_create: false)
  journal.compact(cases)
  journal.append([put(2)])
  journal.close()
  expect stored_numbers() == [1, 2]
  expect io.stat_no_follow("db/{name}")?.kind == :link
}

test "a link that leads out of the folder is refused" {
  commit_all([[put(1)]])
  io.rename("db/cases.log", "db.log")
  file_details.make_symlink("../db.log", "db/cases.log")
  expect open("db", may_create: true) fails io.Error { reason: :denied, .. }
}

test "only the database's own unfinished saves are cleared away" {
  commit_all([[put(1)]])
  others: List<Text> = [".cases.log.bak", ".notes.d87df7a3de5a79ea.saving~"]
  for name in others + [".cases.log.d87df7a3de5a79ea.saving~"] { io.save("db/{name}", "") }
  expect stored_numbers() == [1]
  expect io.list_names("db") == others + ["cases.log", "cases.seal"]
}

test "a sealed log that has lost its end, or is gone, is refused and left alone" {
  commit_all([[put(1)]])
  _ = Fs.files["db/cases.log"].pop()
  cut = io.read("db/cases.log")
  expect open("db", may_create: true) fails OpenError.damaged(_)
  expect io.read("db/cases.log") == cut

  io.remove("db/cases.log")
  expect open("db", may_create: true) fails OpenError.log_missing
}

test "a lost log isn't replaced by an empty one just because the seal is unreadable" {
  commit_all([[put(1)]])
  io.remove("db/cases.log")
  io.save("db/cases.seal", "junk")
  expect open("db", may_create: true) fails OpenError.log_missing
}

test "whatever is left of a database's files, a new one never takes its place" (
  log: List<u8>?,
  seal: List<u8>?,
) {
  io.make_folders("db")
  if log is some(left) { io.save("db/cases.log", left) }
  if seal is some(left) { io.save("db/cases.seal", left) }
  if log is none and seal is none {
    expect stored_numbers().is_empty()
  } else {
    expect stored_numbers() fails OpenError.log_missing | OpenError.damaged(_)
    expect Fs.files.get("db/cases.log") == log and Fs.files.get("db/cases.seal") == seal
  }
}

// Positions wrap around the seal's size.
type Harm = overwrite(at: u8, byte: u8) | insert(at: u8, byte: u8) | remove(at: u8) | cut(at: u8)

fn harmed(take seal: List<u8>, harms: [Harm]) -> List<u8> {
  for harm in harms {
    if seal.is_empty() { break }
    size = seal.size
    match harm {
      :overwrite(at, byte) => seal[Int(at) % size] = byte
      :insert(at, byte) => seal.insert(Int(at) % (size + 1), byte)
      :remove(at) => _ = seal.remove(Int(at) % size)
      :cut(at) => seal.truncate(Int(at) % size)
    }
  }

  seal
}

test "however a seal is damaged, it isn't believed, and every case is recovered" (
  harms: List<Harm>,
  was_closed: Bool,
) {
  commit_all([[put(1)]])
  {
    var (journal, _) = open("db", may_create: false)
    journal.append([put(2)])
    if was_closed { journal.close() }
  }

  (log, seal) = (io.read("db/cases.log"), io.read("db/cases.seal"))
  damaged = harmed(seal, harms)
  io.save("db/cases.seal", damaged)
  expect stored_numbers() == [1, 2] and Stderr.bytes.is_empty()
  expect (io.read("db/cases.log") == log) == (was_closed and damaged == seal)
}

test "a bad sector under the seal doesn't hide any case" {
  commit_all([[put(1)]])
  Fs.read.answer_next(:failed(:other))
  expect stored_numbers() == [1]
}

test "power cuts during commits, and again during recovery, lose no acknowledged commit" {
  commit_all([[put(1)]])
  Disk.garbles_torn_writes = true
  Disk.power_loss_after = each(0..20)
  var acknowledged = 0
  {
    var (journal, _) = open("db", may_create: false)
    journal.append([put(2), put(3)])
    acknowledged = 1
    journal.append([:remove(1), put(4)])
    acknowledged = 2
    journal.close()
  } catch _ {}

  seed = each(0..6)
  Disk.restart(seed)
  Disk.power_loss_after = each(0..12)
  _ = stored_numbers() catch _ { [] }
  Disk.restart(seed + 1)

  states: List<List<Int>> = [[1], [1, 2, 3], [2, 3, 4]]
  expect states[acknowledged..].first_items(2).has(stored_numbers())
}

test "the log is left alone if its end can't be kept, or the warning can't be written" {
  commit_all([[put(1)]])
  torn = io.read("db/cases.log") + List.filled(9000, u8(7))
  io.save("db/cases.log", torn)

  // That's room for a new log, but not for what it would drop.
  if each(false, true) { Fs.free_bytes = 5000 } else { Stderr.fails = true }
  expect open("db", may_create: false) fails io.Error(_)
  expect io.read("db/cases.log") == torn and Stderr.bytes.is_empty()
}

test "a kept file is never read as cases" {
  commit_all([[put(1)]])
  extent = log_format.replay(io.read("db/cases.log")).extent
  io.save("db/cases.dropped.1", log_format.frame(extent.id, extent.end, [put(2)]))
  io.remove("db/cases.seal")
  expect stored_numbers() == [1]
}

test "nothing is built on a commit whose sync failed" {
  commit_all([[put(1)]])
  {
    var (journal, _) = open("db", may_create: false)
    journal.break_seal()
    Disk.failing_syncs = 1

    // Cutting the commit off may fail too, and then it still reads back.
    if each(false, true) { Disk.resize.answer_next(:failed(:other)) }
    expect journal.append([put(2)]) fails io.Error { path: "db/cases.log", .. }
  }

  commit_all([[put(3)]])
  seen = stored_numbers()
  Disk.restart(each(0..6))
  expect stored_numbers() == seen and (seen == [1, 3] or seen == [1, 2, 3])
}

test "a failed commit that the next run didn't find can't come back" {
  commit_all([[put(1)]])
  {
    var (journal, _) = open("db", may_create: false)
    journal.break_seal()

    // The frame reaches the disk before a sync fails. It's cut off again, but the cut isn't synced.
    Disk.failing_changes = [2, 1]
    expect journal.append([put(2)]) fails io.Error { path: "db/cases.log", .. }
  }

  expect stored_numbers() == [1]
  Disk.restart(each(0..6))
  expect stored_numbers() == [1]
}

test "whichever two changes to the disk fail, what the next run finds is settled" {
  commit_all([[put(1)]])

  // A sync may save what it says it didn't, and no later sync makes up for a cut that it lost.
  Disk.false_sync_failures = each(0, 1)
  Disk.truncate_always_writes = false
  Disk.failing_changes = [each(0..24), each(0..4)]
  was_acknowledged = {
    commit_all([[put(2)]])
    true
  } catch io.Error(_) {
    false
  }

  Disk.failing_changes = []
  seen = stored_numbers()
  expect seen == [1, 2] or (seen == [1] and not was_acknowledged)
  Disk.restart(each(0..4))
  expect stored_numbers() == seen
}

test "a commit that a killed run never synced can't be lost once it has been seen" {
  commit_all([[put(1)]])
  extent = log_format.replay(io.read("db/cases.log")).extent
  io.open_to_write("db/cases.log").add(log_format.frame(extent.id, extent.end, [put(2)]))
  expect stored_numbers() == [1, 2]
  Disk.restart(each(0..6))
  expect stored_numbers() == [1, 2]
}

test "a commit lasts in a folder that a killed run made and never synced" {
  io.make_folders("db", durable: false)
  commit_all([[put(1)]])
  Disk.restart(each(0..6))
  expect stored_numbers() == [1]
}

test "the next run removes what an interrupted compaction left behind" {
  commit_all([[put(1)]])
  {
    var (journal, cases) = open("db", may_create: false)
    Disk.power_loss_after = each(0..8)
    journal.compact(cases)
  } catch io.Error(_) {}

  Disk.restart(each(0..6))
  expect stored_numbers() == [1]
  expect io.list_names("db") == ["cases.log", "cases.seal"]
}

test "a large log isn't compacted again until its commits outgrow its snapshot" {
  var (journal, cases) = open("db", may_create: true)
  var compacted_after = List<Int>()
  title = "x".repeat(min_bytes_to_compact * 3 / 5)
  for number in 1..=6 {
    writes: List<Write> = [put(number, title)]
    cases.apply_all(writes)
    journal.append(writes)
    journal.compact_if_due(cases)
    if journal.extent.end == journal.extent.snapshot_end { compacted_after.push(number) }
  }

  expect compacted_after == [2, 5]
}

type Small = Int where 0 <= it <= 3
type Changes = Int where 0 <= it <= 32
type Work = commit(added: Small, removed: Small) | compact
type Trouble = power_cut(after: Changes) | failing_disk(after: Changes)
type Ending = closed | killed | powered_off(seed: Int)

// One run of the program, which stops at its first failure.
data Run { work: List<Work>, trouble: Trouble?, ending: Ending }

type Runs = List<Run> where it.size <= 6

// Each case's parcel is the commit that wrote it, so a stale case can't pass for a later one.
fn parcels_of(cases: Cases) -> Map<Int, Int> {
  var parcels = Map<Int, Int>()
  cases.each(case => parcels[case.number] = case.run.first)
  parcels
}

test "any mix of commits, compactions and crashes keeps just what it should" (runs: Runs) {
  Disk.garbles_torn_writes = true

  // A commit that failed may or may not be found, but once a run has opened the log, that's
  // settled.
  var possible: List<Map<Int, Int>> = [Map()], serial: Id = 0
  for run in runs {
    if run.trouble is :power_cut(after) { Disk.power_loss_after = after }
    if run.trouble is :failing_disk(after) { Disk.failing_changes = [after] }
    {
      var (journal, cases) = open("db", may_create: true)
      expect possible.has(parcels_of(cases))
      possible = [parcels_of(cases)]
      for work in run.work {
        :commit(added, removed) = work else {
          journal.compact(cases)
          continue
        }

        serial += 1
        case = Case { ..open_case(added, serial), title: "x".repeat(700) }
        writes: List<Write> = [:remove(removed), :put(case)]
        cases.apply_all(writes)
        possible.push(parcels_of(cases))
        journal.append(writes)
        possible = [parcels_of(cases)]
      }

      if run.ending is :closed { journal.close() }
    } catch io.Error(_) {
      expect run.trouble is not none
    }

    Disk.failing_changes = []
    if run.ending is :powered_off(seed) {
      Disk.restart(seed)
    } else if run.trouble is :power_cut(seed) {
      Disk.restart(seed)
    }
  }

  (_, cases) = open("db", may_create: true)
  expect possible.has(parcels_of(cases))
}
