fn band(over: Height, rate: Rate, fee: Fee) -> Band { Band { over, rate, fee } }

test "a wall is priced whole, by the last band that it's strictly over" {
  price = Price { length: 1200, bands: [band(0, 30_000, 0), band(1000, 42_000, 150_000)] }
  expect price.cost_at(1) == 36_000_000
  expect price.cost_at(100) == 3_600_000_000
  expect price.cost_at(105) == 6_792_000_000
}

test "an OVER between two centimetres isn't rounded" {
  price = Price { length: 0, bands: [band(each(1000, 1001, 1009), 0, 1)] }
  expect price.cost_at(100) == 0
  expect price.cost_at(101) == 10_000
}

test "a wall with no band costs nothing, not even a fee" {
  expect Price { length: 100, bands: [band(0, 5, 5)] }.cost_at(each(0, -1, -1_100_000)) == 0
  expect no_price.cost_at(100) == 0
}

test "the dearest wall that check accepts is costed exactly" {
  price = Price { length: 100_000, bands: [band(50_000, 1_000_000, 100_000_000)] }
  expect price.cost_at(1_100_000) == 110_001_000_000_000_000
}

test "a stretch ends at the last centimetre that isn't over the next band" {
  price = Price { length: 2, bands: [band(0, 3, 0), band(1005, 7, 0), band(1009, 1, 0)] }
  (least, greatest, step_cost) = each((-9, 0, 0), (0, 0, 0), (1, 100, 6), (101, 200, 2))
  expect price.first_stretch(Span { least, greatest: 200 })
    == Stretch { rises: Span { least, greatest }, step_cost }
}
