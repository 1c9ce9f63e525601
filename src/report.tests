import ./earthwork { Station }
import ./site { Draft, wall }
import ./walls { Band, Price }

test "a number has all its places, a digit before the point, and a sign only below zero" {
  expect fixed(0, 2) == "0.00"
  expect fixed(-4, 3) == "-0.004"
  expect fixed(100, 2) == "1.00"
  expect fixed(-123_456, 4) == "-12.3456"
  expect fixed(525_000_000_000_000_000_001, 6) == "525000000000000.000001"
}

test "only a priced wall shows its cost, and one is enough to add the walls to the totals" {
  span = Span { least: 0, greatest: 100 }
  station = Station { ground: 0, area: 0, cut_weight: 0, fill_weight: 0, window: span }
  price = Price { length: 100, bands: [Band { over: 0, rate: 500, fee: 0 }] }
  site = Draft {
    names: ["a", "b", "c"],
    stations: List.filled(3, station),
    links: [wall(span), wall(span, price)],
    setup_fee: none,
  }

  expect solution(site, [0, 10, 60])
    == "station a 0.00 0.000\nwall 0.10\nstation b 0.10 0.100\nwall 0.50 2.500000\n"
      + "station c 0.60 0.600\ncut 0.0000\nfill 0.0000\nnet 0.0000\nwalls 2.500000\ncost 2.500000\n"
}

test "a site with a setup fee has a setup line, even if nothing is due" {
  window = Span { least: 0, greatest: 0 }
  site = Draft {
    names: ["a"],
    stations: [Station { ground: 0, area: 0, cut_weight: 0, fill_weight: 0, window }],
    links: [],
    setup_fee: each(0, 85_000),
  }

  expect solution(site, [0])
    == "station a 0.00 0.000\ncut 0.0000\nfill 0.0000\nnet 0.0000\nsetup 0.000000\ncost 0.000000\n"
}
