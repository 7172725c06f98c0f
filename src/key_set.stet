// A set of keys, held as runs, so that a wide range costs no more than a single key.
import sorted

pub type KeySet {
  runs: sorted.SortedMap<Int, Int>,  // Each run's last key, and then its first.
}
  claim @runs.is_valid()
  claim every run in @runs.entries() { run.value <= run.key }
  claim every a in @runs.entries() {
    every b in @runs.entries() {
      if a.key < b.key { a.key < b.value }
    }
  }

pub spec fn KeySet.has(self, key: Int) -> Bool {
  any run in @runs.entries() { run.value <= key <= run.key }
}

pub fn KeySet.new() -> KeySet {
  claim every key: Int { not result.has(key) }

  KeySet { runs: sorted.SortedMap.new() }
}

// Returns true if the set has a key from `low` to `high`.
pub fn KeySet.has_any_between(self, low: Int, high: Int) -> Bool {
  require low <= high
  claim result == any key: Int { low <= key <= high and @has(key) }

  var later = @runs.iter().at_least(low)
  run = later.next() else return false
  prove if run.value <= high { @has(max(run.value, low)) }
  run.value <= high
}

// Adds the keys from `low` to `high`.
pub fn KeySet.add(edit self, low: Int, high: Int) {
  require low <= high
  claim every key: Int { @has(key) == ((old self).has(key) or low <= key <= high) }

  var first = low, last = high
  while @take_run_touching(first, last) is some((run_first, run_last)) {
    invariant every key: Int {
      (@has(key) or first <= key <= last) == ((old self).has(key) or low <= key <= high)
    }

    (first, last) = (min(first, run_first), max(last, run_last))
  }

  _ = @runs.put(last, first)
}

// Removes a run that has a key from `low` to `high`, and returns its first and last keys.
fn KeySet.take_run_touching(edit self, low: Int, high: Int) -> (Int, Int)? {
  require low <= high
  claim if result is some((first, last)) {
    first <= last
      and first <= high
      and low <= last
      and every key: Int { (old self).has(key) == (@has(key) or first <= key <= last) }
  }

  claim if result is none {
    identical(self, old self) and every run in @runs.entries() { run.key < low or high < run.value }
  }

  var later = @runs.iter().at_least(low)
  run = try later.next()
  (first, last) = (run.value, run.key)
  if first > high { return none }
  _ = @runs.remove(last)
  (first, last)
}
