test "a window reaches 50 m each way, unless a bound is nearer" {
  expect window(1234, none, none) == Span { least: -4876, greatest: 5123 }
  expect window(1000, 1004, 1509) == Span { least: 101, greatest: 150 }
  expect window(0, -19, -11) == Span { least: -1, greatest: -2 }
  expect window(0, -500_000, 9_000_000) == Span { least: -5000, greatest: 5000 }
}

test "a wall's heights are rounded inward" {
  expect wall_rises(501, 1009) == Span { least: 51, greatest: 100 }
  expect wall_rises(5, 5) == Span { least: 1, greatest: 0 }
}

test "a grade's rises are rounded inward, uphill or down" {
  expect grade_rises(3330, 150, 200) == Span { least: 5, greatest: 6 }
  expect grade_rises(3330, -200, -150) == Span { least: -6, greatest: -5 }
  expect grade_rises(300, 100, 200) == Span { least: 1, greatest: 0 }
  expect grade_rises(1_000_000, -10_000, 10_000) == Span { least: -100_000, greatest: 100_000 }
}
