const window = Span { least: -5000, greatest: 5000 }

test "cut and fill are summed apart, and each has its own weight" {
  station = Station { ground: 4, area: 100, cut_weight: 200, fill_weight: 50, window }
  expect totals([station, station], [0, 1]) == Totals { cut: 400, fill: 600, cost: 110_000 }
}

test "the dearest plan that check accepts is costed exactly" {
  station = Station {
    ground: -500_000,
    area: 1_000_000,
    cut_weight: 0,
    fill_weight: 100_000,
    window,
  }

  sums = totals(List.filled(500, station), List.filled(500, Centimetres(1_000_000)))
  expect "{sums.cost}" == "525000000000000000000"
}
