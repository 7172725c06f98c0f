// The files in a database's folder: the log, a seal that says where it ended when it was last
// closed, and the bytes that recoveries have dropped from its end.
//
// A run breaks the seal before it adds to the log. So a log that matches an unbroken seal is on the
// disk just as it reads, and is safe to add to. Any other log may end in a commit that's torn, that
// reads back but isn't on the disk, or that was cut off but is still there. Recovery replaces such
// a log with a snapshot, atomically, so a crash during recovery leaves the same job to do again.
import bytes { Bytes }
import crc
import file_changes
import io
import unix { Stderr }
import ./cases { Cases, Write }
import ./log_format { Damage, Extent }

const min_bytes_to_compact = 1 << 20
const seal_magic = "caselock seal v2\n"

// Even a broken seal says how much the log has to hold.
data Seal { log_id: u64, end: Size, is_broken: Bool = false }

Seal is Bytes { is_saved = true }

// The seal's file is its magic, the body's CRC-32C, and the body.
fn Seal.encode(self) -> List<u8> {
  body = bytes.encode(self)
  concat([seal_magic, crc.crc32c(0, body).le_bytes(), body])
}

// Earlier builds wrote just the body. The magic keeps a damaged seal from passing for one of those.
fn Seal.decode(saved: [u8]) -> Seal? {
  rest = saved.strip_prefix(seal_magic) else return bytes.try_decode<Seal>(saved)
  body = try rest.slice(4, rest.size)
  if rest.le32(0) == crc.crc32c(0, body) { bytes.try_decode<Seal>(body) } else { none }
}

pub type OpenError = in_use | no_database | log_missing | damaged(Damage)

// After any failure, drop the journal and open it again, since its files may be ahead of it.
pub program_only unique type Journal {
  folder: Path,
  lock: io.Lock,
  log: io.Appender,
  extent: Extent,
  seal: Seal?,
}

fn log_path(folder: Path) -> Path { "{folder}/cases.log" }

fn seal_path(folder: Path) -> Path { "{folder}/cases.seal" }

fn dropped_path(folder: Path, number: Int) -> Path { "{folder}/cases.dropped.{number}" }

fn read_if_present(path: Path) -> List<u8>? {
  some(io.read(path)) catch io.Error { reason: :missing, .. } { none }
}

// These bytes have been saved in a new file, and standard error has taken a warning.
spec fn is_kept_and_reported(dropped: [u8]) -> Bool {
  (any io.save_new(_, kept, _) returned _ { kept == dropped }) and Stderr.write returned :done
}

// Locks the folder against other processes, recovers if need be, and returns the committed cases.
pub fn open(folder: Path, may_create: Bool) -> (Journal, Cases) {
  // A new log is only started once its folder will survive a power cut. No test can show this call
  // to be missing, as long as io.make_folders syncs the folder too.
  claim before io.save(_, _, _) {
    log_format.replay returned _ or io.sync_parent(folder) returned _
  }

  // No file is replaced until each byte of the log has been replayed, or kept and reported.
  claim before io.save(_, _, _) {
    every log_format.replay(log) returned replayed {
      replayed.extent.end >= log.size or is_kept_and_reported(log[replayed.extent.end..])
    }
  }

  // Only the log is ever replaced, and there's no other way to change it or a kept file.
  claim before io.save(path, _, _) { path == log_path(folder) }
  claim never uses files except [
    files.read,
    io.make_folders,
    io.sync_parent,
    io.lock,
    io.save,
    io.save_new,
    io.open_appender,
    file_changes.remove_temps,
  ]

  if may_create { io.make_folders(folder) }
  lock = io.lock("{folder}/", 0s) catch e {
    if e.reason is :busy { fail OpenError.in_use }
    if e.reason is :missing { fail OpenError.no_database }
    fail e
  }

  // A seal that's damaged, or on a bad sector, only shows that there was a log, which is recovered
  // as if it had no seal.
  saved_seal = read_if_present(seal_path(folder)) catch io.Error { reason: :other, .. } { some([]) }
  seal = if saved_seal is some(saved) { Seal.decode(saved) } else { none }

  (cases, extent) = if read_if_present(log_path(folder)) is some(saved) {
    recover(folder, saved, seal)
  } else {
    if saved_seal is not none { fail OpenError.log_missing }
    if not may_create { fail OpenError.no_database }

    // An earlier run may have made the folder and died before it was synced.
    io.sync_parent(folder)
    (Cases.new(), start_log(folder, Cases.new()))
  }

  (Journal { folder, lock, log: io.open_appender(log_path(folder)), extent, seal }, cases)
}

fn recover(folder: Path, saved: [u8], seal: Seal?) -> (Cases, Extent) {
  log_format.Replayed { cases, extent } = log_format.replay(saved) catch e {
    fail OpenError.damaged(e)
  }

  if seal is some(last) and last.log_id == extent.id {
    if extent.end < last.end { fail OpenError.damaged(:at_byte(extent.end)) }
    if saved.size == last.end and not last.is_broken {
      // A killed compaction leaves a file, which would stay until the log is next replaced.
      _ = file_changes.remove_temps(folder)
      return (cases, extent)
    }
  }

  if extent.end < saved.size { keep_and_report(folder, saved[extent.end..]) }
  fresh = start_log(folder, cases)
  (cases, fresh)
}

// A torn commit can't be told from damage to acknowledged ones, so neither is dropped in silence.
// The warning can't wait until the log is replaced, since a kill just then would lose it for good.
fn keep_and_report(folder: Path, dropped: [u8]) {
  var number = 1
  while io.exists(dropped_path(folder, number)) { number += 1 }
  io.save_new(dropped_path(folder, number), dropped)

  warning = "caselock: warning: dropped {dropped.size} bytes from the end of cases.log and kept "
    + "them in cases.dropped.{number}; recent commits may be missing\n"
  if Stderr.write(warning) is :failed(reason) { fail io.Error { path: "standard error", reason } }
}

// Replaces the log with one that holds just these cases.
fn start_log(folder: Path, cases: Cases) -> Extent {
  id = Random.bytes(8).le64(0) else panic("8 bytes make a u64")
  log = log_format.snapshot(id, cases)
  io.save(log_path(folder), log)
  Extent { id, snapshot_end: log.size, end: log.size }
}

// Returns once the writes will survive a power cut. If it fails, all or none of them were saved.
pub fn Journal.append(edit self, writes: [Write]) {
  // It adds one frame, which holds just these writes, and then syncs it.
  claim if succeeds {
    @log.added == (old @log).added + log_format.frame((old @extent).id, (old @extent).end, writes)
      and @log.synced_size == @log.size
      and @extent == Extent { ..old @extent, end: @log.size }
  }

  claim if succeeds { io.Appender.add returned _ }
  claim if succeeds {
    after io.Appender.add(_, _) returned _ { io.Appender.sync returned _ }
  }

  @break_seal()
  @log.add(log_format.frame(@extent.id, @extent.end, copy writes))
  @log.sync()
  @extent.end = @log.size
}

fn Journal.break_seal(edit self) {
  if @seal is some(seal) and not seal.is_broken {
    broken = Seal { ..seal, is_broken: true }
    io.save(seal_path(@folder), broken.encode())
    @seal = broken
  }
}

// Replaces the log with a snapshot. `committed` has to be the result of every commit so far.
pub fn Journal.compact(edit self, committed: Cases) {
  @extent = start_log(@folder, committed)
  @log = io.open_appender(log_path(@folder))
}

// Waiting for the commits to outgrow the snapshot keeps the cost of compaction in proportion to
// what was written.
pub fn Journal.compact_if_due(edit self, committed: Cases) {
  added = @extent.end - @extent.snapshot_end
  if added > max(@extent.snapshot_end, min_bytes_to_compact) { @compact(committed) }
}

// Seals the log, which saves the next run from recovering it.
pub fn Journal.close(take self) {
  seal = Seal { log_id: @extent.id, end: @extent.end }
  if @seal != seal { io.save(seal_path(@folder), seal.encode()) }
}
