type Small = Int where 0 <= it <= 12

test "a key set agrees with a plain set" (added: List<(Small, Small)>, a: Small, b: Small) {
  var keys = KeySet.new(), model = Set<Int>()
  for (low, width) in added {
    keys.add(low, low + width / 4)
    for key in low..=low + width / 4 { model.add(key) }
  }

  (low, high) = (min(a, b), max(a, b))
  expect keys.has_any_between(low, high) == model.any(key => low <= key <= high)
  for key in low..=high { expect keys.has_any_between(key, key) == model.has(key) }
}

test "a wide range swallows the runs inside it" {
  var keys = KeySet.new()
  for key in 0..10 { keys.add(key * 3, key * 3 + 1) }
  expect not keys.has_any_between(5, 5)

  keys.add(1, Int.max_value())
  expect keys.runs.size == 1
  expect keys.has_any_between(0, 0) and keys.has_any_between(5, 5)
}
