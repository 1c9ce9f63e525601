import ./chain { Span }
import ./earthwork { Station }
import ./site { site_of, wall }
import ./walls { Band, Price }

const window = Span { least: -5000, greatest: 5000 }
const rises = Span { least: 0, greatest: 5000 }

test "cut and fill are summed apart, and each has its own weight" {
  station = Station { ground: 4, area: 100, cut_weight: 200, fill_weight: 50, window }
  expect totals(site_of([station, station], [wall(rises)]), [0, 1])
    == Totals { cut: 400, fill: 600, walls: 0, setup: 0, cost: 110_000 }
}

test "each wall is priced by its own rise, and the cost includes them all" {
  station = Station { ground: 0, area: 1, cut_weight: 1, fill_weight: 1, window }
  prices = [2, 3].map(rate => Price { length: 100, bands: [Band { over: 0, rate, fee: 0 }] })
  expect totals(site_of([station; 3], prices.map(price => wall(rises, price))), [0, 1, 5])
    == Totals { cut: 0, fill: 60, walls: 1400, setup: 0, cost: 1460 }
}

const weightless = Station { ground: 0, area: 0, cut_weight: 0, fill_weight: 0, window }

test "two walls bring one setup fee, which is in the cost and not in the walls" {
  price = Price { length: 0, bands: [Band { over: 0, rate: 0, fee: 1 }] }
  expect totals(site_of([weightless; 3], List.filled(2, wall(rises, price)), 7), [0, 1, 2])
    == Totals { cut: 0, fill: 0, walls: 20_000, setup: 70_000, cost: 90_000 }
}

test "the setup fee is due just when a priced wall rises, even one that costs nothing" {
  free = Price { length: 0, bands: [Band { over: 500, rate: 0, fee: 0 }] }
  (plan, setup) = each(
    ([0, 1, 1, 1], 70_000),
    ([0, -5, -5, -4], 70_000),
    ([0, 0, 0, 0], 0),
    ([0, 0, 9, 9], 0),
    ([0, -1, 9, 8], 0),
  )
  elevations = plan.map(elevation => Centimetres(elevation))
  expect totals(
    site_of([weightless; 4], [wall(rises, free), wall(rises), wall(rises, free)], 7),
    elevations,
  ) == Totals { cut: 0, fill: 0, walls: 0, setup, cost: setup }
}

test "the dearest plan that check accepts is costed exactly" {
  station = Station {
    ground: -500_000,
    area: 1_000_000,
    cut_weight: 0,
    fill_weight: 100_000,
    window,
  }

  plan = List.filled(500, Centimetres(1_000_000))
  sums = totals(site_of(List.filled(500, station), List.filled(499, wall(rises))), plan)
  expect "{sums.cost}" == "525000000000000000000"
}
