// A search for something that's likely to be at or near the position where it last was.

// Returns the wanted position below `size` that's nearest to `hint`. The hint may be out of range.
pub fn find_outward(size: Size, hint: Size, is_wanted: fn(Size) -> Bool) -> Size? {
  start = min(hint, size)
  reach = min(start, size - start)
  for distance in 0..reach {
    invariant every at in start - distance..start + distance { not is_wanted(at) }

    if is_wanted(start + distance) { return start + distance }
    if is_wanted(start - distance - 1) { return start - distance - 1 }
  }

  // At most one side has any positions left.
  for at in start + reach..size {
    if is_wanted(at) { return at }
  }

  for at in reverse 0..start - reach {
    if is_wanted(at) { return at }
  }

  none
}
