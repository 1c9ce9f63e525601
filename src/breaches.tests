test "a plan on the ends of its limits has no breach" {
  window = Span { least: 0, greatest: 10 }
  expect list([window, window], [window], [0, 10]).is_empty()
}

test "breaches come in chain order, and an empty span can be broken on both sides" {
  empty = Span { least: 1, greatest: -1 }
  expect list([empty, Span { least: 5, greatest: 9 }], [empty], [0, 0]) == [
    Breach { kind: :low, station: 0 },
    Breach { kind: :high, station: 0 },
    Breach { kind: :below, station: 0 },
    Breach { kind: :above, station: 0 },
    Breach { kind: :low, station: 1 },
  ]
}

test "each link is judged by its own limits and its own rise" {
  window = Span { least: 0, greatest: 50 }
  links = [
    Span { least: 10, greatest: 10 },
    Span { least: 20, greatest: 25 },
    Span { least: -5, greatest: 0 },
  ]

  expect list([window; 4], links, [0, 10, 29, 51]) == [
    Breach { kind: :below, station: 1 },
    Breach { kind: :above, station: 2 },
    Breach { kind: :high, station: 3 },
  ]
}
