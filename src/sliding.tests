test "of equal keys the first is found, until the window passes it" {
  keys: List<i128> = [5, 2, 2, 7, 1]
  var minimum = Minimum(keys)
  expect minimum.slide_to(0, 1) == 0
  expect minimum.slide_to(0, 4) == 1
  expect minimum.slide_to(2, 4) == 2
  expect minimum.slide_to(3, 4) == 3
  expect minimum.slide_to(3, 5) == 4
}

// Small keys make ties, and a move may leave either end in place or skip some keys altogether.
type Small = Int where 0 <= it <= 4

test "each window's answer is the one that a scan finds" (
  values: [Small; 40],
  moves: List<(Small, Small)>,
) {
  keys = values.map(value => i128(value))
  var minimum = Minimum(keys), start = 0, end = 1
  for (start_move, end_move) in moves {
    end = min(end + end_move, keys.size)
    start = min(start + start_move, end - 1)
    expect minimum.slide_to(start, end) - start == keys[start..end].find_min_by(key => key)
  }
}
