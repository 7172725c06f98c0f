// The bytes of the log. Numbers are little-endian, and checksums are CRC-32C.
//
//   log     header, the frames of a snapshot, and then a frame for each later commit
//   header  magic (16), log id (8), where the snapshot ends (8), checksum of those (4)
//   frame   body size (8), body checksum (4), head checksum (4), body (never empty)
//
// A head's checksum also covers the log's id and the frame's position, so that leftovers of an
// older file can't pass for a frame.
import bytes { Bytes }
import crc
import ./cases { Cases, Write }

const magic = "caselock log v1\n"
const header_size = 36
const head_size = 16
const cases_per_frame = 1024

// A frame's body. It's replayed whole or not at all.
data Batch { writes: List<Write> }

Batch is Bytes { is_saved = true }

// Identifies one log file, and says how far it goes. Each snapshot starts a log with a new id.
pub data Extent { id: u64, snapshot_end: Size, end: Size }

pub data Replayed { cases: Cases, extent: Extent }

pub type Damage = not_a_log | at_byte(Size)

// Returns a new log that holds just these cases.
pub fn snapshot(id: u64, cases: Cases) -> List<u8> {
  var log = List.filled(header_size, u8(0)), writes = List<Write>()
  cases.each(case => {
    writes.push(:put(case))
    if writes.size == cases_per_frame { log.extend(frame(id, log.size, replace(edit writes, []))) }
  })

  if not writes.is_empty() { log.extend(frame(id, log.size, writes)) }

  var header = copy magic.bytes
  header.put_le64(id)
  header.put_le64(u64(log.size))
  header.put_le32(crc.crc32c(0, header))
  log[..header_size].copy_from(header)
  log
}

// Returns the frame that records these writes at position `at` of the log.
pub fn frame(id: u64, at: Size, take writes: List<Write>) -> List<u8> {
  body = bytes.encode(Batch { writes })
  var out = List<u8>()
  out.put_le64(u64(body.size))
  out.put_le32(crc.crc32c(0, body))
  out.put_le32(head_checksum(id, at, out))
  out.extend(body)
  out
}

fn head_checksum(id: u64, at: Size, head: [u8]) -> u32 {
  crc.crc32c(crc.crc32c(crc.crc32c(0, id.le_bytes()), u64(at).le_bytes()), head)
}

// Returns the body of the frame at this position, if a whole one is there.
fn body_at(log: [u8], id: u64, at: Size) -> [u8]? {
  // The zeros that a power cut leaves never pass for a frame, whatever the id and the position.
  claim if result is not none {
    any place in at..at + head_size { log[place] != 0 }
  }

  head = try log.slice(at, at + head_size)
  size = try head.le64(0)
  start = at + head_size
  if size == 0 or size > u64(log.size - start) { return none }
  if head.le32(12) != head_checksum(id, at, head[..12]) { return none }

  body = log[start..start + Int(size)]
  if head.le32(8) == crc.crc32c(0, body) { body } else { none }
}

// A frame that's whole and in its place reads back as its writes, whatever is around it.
pub proof fn frame_reads_back(log: [u8], id: u64, at: Size, writes: List<Write>) {
  claim if appears_at(log, frame(id, at, writes), at) {
    body_at(log, id, at) is some(body) and bytes.try_decode<Batch>(body) == Batch { writes }
  }
}

fn read_header(log: [u8]) -> (u64, Size)? {
  header = try log.slice(0, header_size)
  if header.le32(32) != crc.crc32c(0, header[..32]) { return none }
  (try header.le64(16), try Size.of(try header.le64(24)))
}

// Rebuilds the cases, leaving out a last frame that a crash has torn.
pub fn replay(log: [u8]) -> Replayed {
  if not log.starts_with(magic) { fail Damage.not_a_log }
  (id, snapshot_end) = read_header(log) else fail Damage.at_byte(0)

  var cases = Cases.new(), end: Size = header_size
  while body_at(log, id, end) is some(body) {
    batch = bytes.try_decode<Batch>(body) else fail Damage.at_byte(end)
    cases.apply_all(take batch.writes)
    end += head_size + body.size
  }

  // A snapshot is saved whole, and a frame is synced before the next one is written. So a crash
  // can't explain a bad frame in the snapshot, or one that has a good frame after it.
  if end < snapshot_end { fail Damage.at_byte(end) }
  for at in end..log.size {
    if body_at(log, id, at) is not none { fail Damage.at_byte(end) }
  }

  Replayed { cases, extent: Extent { id, snapshot_end, end } }
}
