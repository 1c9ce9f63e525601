import ./chain { Centimetres }

fn span(least: Centimetres, greatest: Centimetres) -> Span { Span { least, greatest } }

test "nothing is blocked if a single plan fits" {
  expect first_blocked([span(0, 0)], []) is none
  expect first_blocked([span(0, 5), span(10, 20)], [span(1, 5)]) is none
}

test "an empty window blocks its station, and an empty link the one behind it" {
  expect first_blocked([span(1, 0), span(1, 0)], [span(0, 0)]) == 0
  expect first_blocked([span(0, 9), span(1, 0)], [span(0, 0)]) == 1
  expect first_blocked([span(0, 9), span(0, 9)], [span(1, 0)]) == 1
}

test "a station can be blocked by one far in front of it" {
  expect first_blocked([span(0, 0), span(0, 99), span(11, 99)], [span(0, 5), span(0, 5)]) == 2
}

test "a range is narrowed from the front and from the back" {
  windows = [span(0, 2), span(-99, 99), span(9, 20)]
  expect ranges(windows, [span(0, 5), span(0, 5)]) == [span(0, 2), span(4, 7), span(9, 12)]
}

test "an infeasible site has no ranges" {
  expect ranges([span(0, 0), span(6, 9)], [span(0, 5)]) is none
}
