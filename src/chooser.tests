import ./site { site_of, wall }
import ./units { Area, Fee, Level }
import ./walls { Band, Price, no_price }

fn station(ground: Level, area: Area) -> Station {
  Station { ground, area, cut_weight: 1, fill_weight: 1, window: Span { least: -99, greatest: 99 } }
}

const any_height = Span { least: 0, greatest: 99 }

// A priced wall that costs nothing but the setup fee.
fn free_wall(rises: Span = any_height) -> Link {
  wall(rises, Price { length: 0, bands: [Band { over: 0, rate: 0, fee: 0 }] })
}

test "the smaller station is the one that moves" {
  link = wall(Span { least: 5, greatest: 6 })
  expect choose(site_of([station(0, 1), station(0, 2)], [link])) == [-5, 0]
  expect choose(site_of([station(0, 2), station(0, 1)], [link])) == [0, 5]
}

test "ties go to the lowest plan" {
  expect choose(site_of([station(5, 1)], [])) == [0]
  expect choose(site_of([station(0, 0)], [])) == [-99]
  link = wall(Span { least: 10, greatest: 10 })
  expect choose(site_of([station(0, 1), station(0, 1)], [link])) == [-10, 0]
}

test "earth is moved to avoid a fee, but only if that costs less" {
  stations = [station(0, 1000), station(500, 1001)]
  (fee, plan) = each((9, [0, 50]), (10, [0, 50]), (11, [10, 50]))
  price = Price { length: 0, bands: [Band { over: 400, rate: 0, fee }] }
  expect choose(site_of(stations, [wall(any_height, price)])) == copy plan[..]
}

test "the walls all go if that costs less than the setup fee, and otherwise all stay" {
  stations = [station(0, 1000), station(100, 100), station(200, 100)]
  (fee, plan) = each((0, [0, 10, 20]), (2, [0, 10, 20]), (4, [0, 0, 0]))
  expect choose(site_of(stations, [free_wall(), free_wall()], Fee(fee))) == copy plan[..]
}

test "if saving the setup fee costs just as much, the lower plan wins, with a wall or without" {
  expect choose(site_of([station(0, 200), station(100, 100)], [free_wall()], 1)) == [0, 0]
  expect choose(site_of([station(0, 100), station(100, 200)], [free_wall()], 1)) == [0, 10]
}

test "an unpriced wall can take up the height, to save the setup fee" {
  stations = [station(0, 9), station(100, 1), station(200, 9)]
  expect choose(site_of(stations, [free_wall(), wall(any_height)], 1)) == [0, 0, 20]
}

test "if one priced wall has to be built, the setup fee moves nothing" {
  stations = [station(0, 1), station(100, 1), station(200, 1)]
  links = [free_wall(), free_wall(Span { least: 1, greatest: 99 })]
  expect choose(site_of(stations, links, 100_000_000)) == [0, 10, 20]
}

// A station and the link behind it, small enough that every plan can be tried.
data SmallStation { ground: Ground, area: Small, cut: Small, fill: Small, window: Ends, link: Ends }
data Ends { below: Small, width: Small }
type Ground = Int where -40 <= it <= 40
type Small = Int where 0 <= it <= 4

fn Ends.span(self) -> Span { Span { least: 1 - @below, greatest: 1 - @below + @width } }

// Up to three bands, in any order. Their fees and rates are of a size with the earthwork's cost.
data SmallPrice { length: Small, bands: [(Ground, Small, Small); 3], count: Small }

fn SmallPrice.price(self) -> Price {
  bands = @bands.first_items(@count)
    .map(((over, rate, fee)) => { Band { over: over.abs(), rate: 1000 * rate, fee } })

  Price { length: @length, bands }
}

// Every feasible plan with its cost, lowest from the front first.
fn all_plans(
  stations: [Station],
  links: [Link],
  setup_fee: Fee?,
) -> List<(List<Centimetres>, Int)> {
  var plans: List<(List<Centimetres>, Int)> = [([], 0)]
  for at, next in stations {
    var longer = List<(List<Centimetres>, Int)>()
    for (plan, cost) in plans {
      for z in next.window.least..=next.window.greatest {
        var total = cost
        if at > 0 {
          link = links[at - 1]
          rise = z - plan[at - 1]
          if not (link.rises.least <= rise <= link.rises.greatest) { continue }
          total += link.price.cost_at(rise)
        }

        cut = next.area * max(0, next.ground - 10 * z)
        fill = next.area * max(0, 10 * z - next.ground)
        total += next.cut_weight * cut + next.fill_weight * fill
        longer.push((plan + [Centimetres(z)], total))
      }
    }

    plans = longer
  }

  for edit (plan, cost) in plans {
    has_wall =
      List.filled_by(plan.size - 1, at => links[at].price.is_given() and plan[at] < plan[at + 1])
    if has_wall.has(true) { cost += 10_000 * (setup_fee else 0) }
  }

  plans
}

test "the choice is the first of the cheapest, when every plan is tried" (
  small_stations: [SmallStation; 5],
  small_prices: [SmallPrice; 4],
  fee: Small,
) {
  stations = small_stations.map(small => Station {
    ground: small.ground,
    area: 100 * small.area,
    cut_weight: small.cut,
    fill_weight: small.fill,
    window: small.window.span(),
  })

  for prices in [List.filled(4, no_price), small_prices.map(small => small.price())] {
    links = List.filled_by(4, at => wall(small_stations[at].link.span(), prices[at]))
    for count in 1..=small_stations.size {
      for setup_fee in [none, Fee.of(fee)] {
        plans = all_plans(stations[..count], links, setup_fee)
        expect choose(site_of(stations[..count], links[..count - 1], setup_fee))
          == plans.min_by(plan => plan.1).map(plan => copy plan.0)
      }
    }
  }
}
