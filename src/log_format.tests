import ./cases { Case, Range }
import ./sample_cases { put }

fn all_of(cases: Cases) -> List<Case> {
  cases.search(Range { index: :number, low: 0, high: Int.max_value() })
}

fn numbers_in(log: [u8]) -> List<Int> { all_of(replay(log).cases).map(case => Int(case.number)) }

// Case 1 is in the snapshot. One commit adds 2 and 3, and the next removes 1 and adds 4.
// `ends` has the log's size after each of those three.
data Sample { log: List<u8>, ends: List<Int> }

fn sample() -> Sample {
  var cases = Cases.new()
  cases.apply(put(1))
  var log = snapshot(77, cases)
  var ends: List<Int> = [log.size]
  commits: List<List<Write>> = [[put(2), put(3)], [:remove(1), put(4)]]
  for writes in commits {
    log.extend(frame(77, log.size, writes))
    ends.push(log.size)
  }

  Sample { log, ends }
}

test "a snapshot and later commits read back" (id: u64, first: List<Write>, later: List<Write>) {
  var cases = Cases.new()
  for write in first { cases.apply(write) }
  var log = snapshot(id, cases)
  snapshot_end = log.size
  log.extend(frame(id, log.size, later))
  for write in later { cases.apply(write) }

  replayed = replay(log)
  expect all_of(replayed.cases) == all_of(cases)
  expect replayed.extent == Extent { id, snapshot_end, end: log.size }
}

test "a snapshot can fill several frames" {
  count = each(cases_per_frame, 2 * cases_per_frame + 1)
  var cases = Cases.new()
  for number in 0..count { cases.apply(put(number)) }
  expect all_of(replay(snapshot(1, cases)).cases) == all_of(cases)
}

test "a log that's cut anywhere keeps its whole commits, unless the snapshot is cut" {
  Sample { log, ends } = sample()
  for size in 0..ends[0] { expect replay(log[..size]) fails _ }
  for size in ends[0]..ends[1] { expect numbers_in(log[..size]) == [1] }
  for size in ends[1]..ends[2] { expect numbers_in(log[..size]) == [1, 2, 3] }
  expect numbers_in(log) == [2, 3, 4]
}

test "a wrong byte is a torn write in the last frame, and damage anywhere else" {
  Sample { log, ends } = sample()
  for at in 0..log.size {
    var changed = copy log
    changed[at] ^= 0x10
    if at >= ends[1] {
      expect numbers_in(changed) == [1, 2, 3]
    } else {
      expect replay(changed) fails _
    }
  }
}

test "zeros, and frames from another log or position, aren't replayed" {
  Sample { log, ends } = sample()
  tail = each(List.filled(64, u8(0)), frame(78, log.size, [put(5)]), frame(77, ends[1], [put(5)]))
  expect numbers_in(log + tail) == [2, 3, 4]
}

test "a commit that was torn into zeros isn't damage, even where their checksum is zero too" {
  (id, at) = each((u64(3921425954), 36), (u64(3471593210), 1000))
  zeros = List.filled(4096, u8(0))
  expect head_checksum(id, at, zeros[..12]) == 0
  expect replay(snapshot(id, Cases.new()) + zeros).extent.end == header_size
}
