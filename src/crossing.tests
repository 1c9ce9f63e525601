import ./walls { Band }

// The choices from elevations 0 to 2, across rises of 0 to 3, to elevations 0 to 5.
fn choices(price: Price, costs: [Cost]) -> List<Centimetres> {
  Crossing {
    front: Span { least: 0, greatest: 2 },
    link: Span { least: 0, greatest: 3 },
    price,
    back: Span { least: 0, greatest: 5 },
    costs,
  }.best_choices()
}

test "with no price, the cheapest elevation in reach is chosen, and the lowest of equals" {
  expect choices(walls.no_price, [3, 9, 4, 4, 4, 1]) == [0, 2, 5]
}

test "a fee is paid only where it saves more behind" {
  price = Price { length: 0, bands: [Band { over: 15, rate: 0, fee: 1 }] }
  expect choices(price, [10_001, 10_000, 10_000, 0, 0, 0]) == [1, 1, 3]
  expect choices(price, [10_001, 10_001, 10_001, 0, 0, 0]) == [3, 3, 3]
}

test "a higher wall is chosen if its band is cheaper" {
  bands: List<Band> = [Band { over: 0, rate: 9, fee: 0 }, Band { over: 20, rate: 1, fee: 0 }]
  expect choices(Price { length: 1, bands }, [4, 3, 4, 0, 0, 0]) == [3, 1, 5]
}
