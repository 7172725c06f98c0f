// The files in a database's folder: the log, a seal that says where it ended when it was last
// closed, and the bytes that recoveries have dropped from its end.
//
// A run breaks the seal before it adds to the log. So a log that matches an unbroken seal is on the
// disk just as it reads, and is safe to add to. Any other log may end in a commit that's torn, that
// reads back but isn't on the disk, or that was cut off but is still there. Recovery replaces such
// a log with a snapshot, atomically, so a crash during recovery leaves the same job to do again.
import bytes { Bytes }
import crc
import file_trees
import io
import unix { Stderr }
import ./cases { Cases, Write }
import ./log_format { Damage, Extent, Replayed }

const min_bytes_to_compact = 1 << 20
const seal_magic = "caselock seal v2\n"

// Even a broken seal says how much the log has to hold.
data Seal { log_id: u64, end: Size, is_broken: Bool = false }

Seal is Bytes { is_saved = true }

// The seal's file is its magic, the body's CRC-32C, and the body.
fn Seal.encode(self) -> List<u8> {
  body = bytes.encode(self)
  concat([seal_magic, crc.crc32c(0, body).le_bytes(), body])
}

// Earlier builds wrote just the body. The magic keeps a damaged seal from passing for one of those.
fn Seal.decode(saved: [u8]) -> Seal? {
  rest = saved.strip_prefix(seal_magic) else return bytes.try_decode<Seal>(saved)
  body = try rest.slice(4, rest.size)
  if rest.le32(0) == crc.crc32c(0, body) { bytes.try_decode<Seal>(body) } else { none }
}

// A seal that's damaged, or on a bad sector, only shows that there was a log, which is recovered as
// if it had no seal.
type SealState = missing | unreadable | readable(Seal)

pub type OpenError = in_use | no_database | log_missing | damaged(Damage)

table DatabaseFile | file_name: Str {
  log              | "cases.log"
  seal             | "cases.seal"
}

// The names are written out, since a path that's filled in from `file_name` would count as data,
// and refuse a link that leads back into the folder by way of `..`.
fn DatabaseFile.path_in(self, folder: Path) -> Path {
  match self {
    :log => "{folder}/cases.log"
    :seal => "{folder}/cases.seal"
  }
}

// The folder is held open, since its name may come to mean another. The other two are paths in it.
program_only type Files { folder: io.Folder, log_name: Text, seal_name: Text }

// After any failure, drop the journal and open it again, since its files may be ahead of it.
pub program_only unique type Journal {
  files: Files,
  lock: io.Lock,
  log: io.Appender,
  extent: Extent,
  seal: SealState,
}

// These bytes have been saved in a new file, and standard error has taken a warning.
spec fn is_kept_and_reported(dropped: [u8]) -> Bool {
  (any io.Folder.save_new(_, _, kept, _, _) returned _ { kept == dropped })
    and Stderr.write returned :done
}

// Locks the folder against other processes, recovers if need be, and returns the committed cases.
pub fn open(path: Path, may_create: Bool) -> (Journal, Cases) {
  // A new log is only started once its folder will survive a power cut. No test can show this call
  // to be missing, as long as io.make_folders syncs the folder too.
  claim before io.Folder.save(_, _, _, _, _) {
    log_format.replay returned _ or io.sync_parent(path) returned _
  }

  // No file is replaced until each byte of the log has been replayed, or kept and reported.
  claim before io.Folder.save(_, _, _, _, _) {
    every log_format.replay(log) returned replayed {
      replayed.extent.end >= log.size or is_kept_and_reported(log[replayed.extent.end..])
    }
  }

  // Only the log is ever replaced, only leftovers are removed, and nothing is appended. The list of
  // file operations in main.stet leaves no other way to change the log or a kept file.
  claim before io.Folder.save(_, name, _, _, _) {
    any follow_link(_, _, given) returned log { given.file_name == "cases.log" and name == log }
  }

  claim before io.Folder.remove(_, name, _) { name.starts_with(".cases.") }
  claim never uses io.Appender.add
  claim never uses io.Appender.sync

  (folder, lock) = lock_folder(path, may_create)
  files = find_files(folder, path)
  seal = read_seal(files)
  (cases, extent) = if read_if_present(files.folder, files.log_name) is some(saved) {
    load(files, saved, seal)
  } else {
    if seal is not :missing { fail OpenError.log_missing }
    if not may_create { fail OpenError.no_database }
    create(files, path)
  }

  log = files.folder.open_appender(files.log_name)
  (Journal { files, lock, log, extent, seal }, cases)
}

fn lock_folder(path: Path, may_create: Bool) -> (io.Folder, io.Lock) {
  if may_create { io.make_folders(path) }
  folder = io.Folder.open_to_edit(path) catch io.Error { reason: :missing, .. } {
    fail OpenError.no_database
  }

  lock = folder.lock(0s) catch io.Error { reason: :busy, .. } { fail OpenError.in_use }
  (folder, lock)
}

fn find_files(take folder: io.Folder, path: Path) -> Files {
  log_name = follow_link(folder, path, :log)
  seal_name = follow_link(folder, path, :seal)
  Files { folder, log_name, seal_name }
}

// A Folder follows no link, but the log or the seal may be a link to another file in the folder.
fn follow_link(folder: io.Folder, folder_path: Path, file: DatabaseFile) -> Text {
  claim if succeeds and result != file.file_name {
    any io.Folder.stat(_, asked) returned found { asked == file.file_name and found?.kind is :link }
  }

  name = file.file_name
  if folder.stat(name)?.kind is not :link { return name }
  (top, target) = (io.real_path(folder_path), io.real_path(file.path_in(folder_path)))

  // Those were looked up by the folder's name, so they only count if it still has that name.
  has_name =
    io.stat(folder_path) is some(named) and folder.stat() is some(held) and named.is_same_file(held)
  if not has_name { fail folder.error(name, :changed) }
  target.strip_prefix("{top}/") else fail folder.error(name, :denied)
}

fn read_if_present(folder: io.Folder, name: Str) -> List<u8>? {
  some(folder.read(name)) catch io.Error { reason: :missing, .. } { none }
}

fn read_seal(files: Files) -> SealState {
  found = read_if_present(files.folder, files.seal_name) catch io.Error { reason: :other, .. } {
    return :unreadable
  }

  saved = found else return :missing
  if Seal.decode(saved) is some(seal) { :readable(seal) } else { :unreadable }
}

fn create(files: Files, path: Path) -> (Cases, Extent) {
  // An earlier run may have made the folder and died before it was synced.
  io.sync_parent(path)
  (Cases.new(), start_log(files, Cases.new()))
}

// Replays the log, and recovers it unless its seal shows that it's safe to add to.
fn load(files: Files, saved: [u8], seal: SealState) -> (Cases, Extent) {
  Replayed { cases, extent } = log_format.replay(saved) catch e { fail OpenError.damaged(e) }
  if seal is :readable(last) and last.log_id == extent.id {
    if extent.end < last.end { fail OpenError.damaged(:at_byte(extent.end)) }
    if saved.size == last.end and not last.is_broken {
      remove_leftovers(files.folder)
      return (cases, extent)
    }
  }

  fresh = recover(files, cases, dropped: saved[extent.end..])
  (cases, fresh)
}

// Replaces a log that isn't safe to add to. `dropped` is whatever followed its last whole commit.
fn recover(files: Files, cases: Cases, dropped: [u8]) -> Extent {
  if not dropped.is_empty() { keep_and_report(files.folder, dropped) }
  start_log(files, cases)
}

// A killed compaction leaves a file, which would stay until the log is next replaced. The lock
// shows that none of the database's own saves is under way, but another program's may be.
fn remove_leftovers(folder: io.Folder) {
  for name in folder.list_names() {
    is_leftover = name.starts_with(".cases.") and file_trees.is_unfinished(name)
    if is_leftover and folder.stat(name)?.kind is :file {
      folder.remove(name, durable: false) catch io.Error { reason: :denied, .. } {}
    }
  }
}

// A torn commit can't be told from damage to acknowledged ones, so neither is dropped in silence.
// The warning can't wait until the log is replaced, since a kill just then would lose it for good.
fn keep_and_report(folder: io.Folder, dropped: [u8]) {
  var number = 1
  while folder.exists("cases.dropped.{number}") { number += 1 }
  folder.save_new("cases.dropped.{number}", dropped, mode: 0o600)

  warning = "caselock: warning: dropped {dropped.size} bytes from the end of cases.log and kept "
    + "them in cases.dropped.{number}; recent commits may be missing\n"
  if Stderr.write(warning) is :failed(reason) { fail io.Error { path: "standard error", reason } }
}

// Replaces the log with one that holds just these cases.
fn start_log(files: Files, cases: Cases) -> Extent {
  id = Random.bytes(8).le64(0) else panic("8 bytes make a u64")
  log = log_format.snapshot(id, cases)
  files.folder.save(files.log_name, log)
  Extent { id, snapshot_end: log.size, end: log.size }
}

// Returns once the writes will survive a power cut. If it fails, all or none of them were saved.
pub fn Journal.append(edit self, writes: [Write]) {
  // It adds one frame, which holds just these writes, and then syncs it.
  claim if succeeds {
    @log.added == (old @log).added + log_format.frame((old @extent).id, (old @extent).end, writes)
      and @log.synced_size == @log.size
      and @extent == Extent { ..old @extent, end: @log.size }
  }

  claim if succeeds { io.Appender.add returned _ }
  claim if succeeds {
    after io.Appender.add(_, _) returned _ { io.Appender.sync returned _ }
  }

  @break_seal()
  @log.add(log_format.frame(@extent.id, @extent.end, copy writes))
  @log.sync()
  @extent.end = @log.size
}

fn Journal.break_seal(edit self) {
  if @seal is :readable(seal) and not seal.is_broken {
    broken = Seal { ..seal, is_broken: true }
    @files.folder.save(@files.seal_name, broken.encode())
    @seal = :readable(broken)
  }
}

// Replaces the log with a snapshot. `committed` has to be the result of every commit so far.
pub fn Journal.compact(edit self, committed: Cases) {
  @extent = start_log(@files, committed)
  @log = @files.folder.open_appender(@files.log_name)
}

// Waiting for the commits to outgrow the snapshot keeps the cost of compaction in proportion to
// what was written.
pub fn Journal.compact_if_due(edit self, committed: Cases) {
  added = @extent.end - @extent.snapshot_end
  if added > max(@extent.snapshot_end, min_bytes_to_compact) { @compact(committed) }
}

// Seals the log, which saves the next run from recovering it.
pub fn Journal.close(take self) {
  seal = Seal { log_id: @extent.id, end: @extent.end }
  if @seal != :readable(seal) { @files.folder.save(@files.seal_name, seal.encode()) }
}
