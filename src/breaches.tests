test "a plan on the ends of its limits has no breach" {
  window = Span { least: 0, greatest: 10 }
  expect list([window, window], [window], [0, 10]).is_empty()
}

test "breaches come in chain order, and an empty span can be broken on both sides" {
  empty = Span { least: 1, greatest: -1 }
  expect list([empty, Span { least: 5, greatest: 9 }], [empty], [0, 0]) == [
    Breach { kind: :low, station: 0 },
    Breach { kind: :high, station: 0 },
    Breach { kind: :below, station: 0 },
    Breach { kind: :above, station: 0 },
    Breach { kind: :low, station: 1 },
  ]
}
