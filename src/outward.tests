type Small = Int where 0 <= it <= 12

test "the nearest wanted position is found, whatever the hint" (wanted: List<Bool>, hint: Small) {
  var distances = List<Int>()
  for at, is_wanted in wanted {
    if is_wanted { distances.push((at - hint).abs()) }
  }

  found = find_outward(wanted.size, hint, at => wanted[at])
  expect found.map(at => (at - hint).abs()) == distances.min()
  if found is some(at) { expect wanted[at] }
}
