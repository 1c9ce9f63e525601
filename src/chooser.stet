// Chooses the least-cost plan (R7), by backward dynamic programming.
//
// A station's tail is that station and everything behind it. Working from the back, we find what
// each tail costs at least from each elevation in its range, and where the next station then goes.
// Walls make that cost rise and fall anywhere, so no elevation can be skipped.
import ./bill { plan_cost }
import ./chain { Centimetres, Span, is_feasible }
import ./crossing { Cost, Crossing }
import ./earthwork { Station }
import ./reach { ends_are_feasible }
import ./walls { Price }

pub fn choose(stations: [Station], links: [Span], prices: [Price]) -> List<Centimetres>? {
  require stations.size == links.size + 1, prices.size == links.size

  // P1
  claim (result is not none)
    == any plan: List<Int> { is_feasible(windows_of(stations), links, plan) }
  claim if result is some(chosen) { is_feasible(windows_of(stations), links, chosen) }

  // P2
  claim if result is some(chosen) {
    every other: List<Int> {
      if is_feasible(windows_of(stations), links, other) {
        not beats(stations, prices, other, chosen)
      }
    }
  }

  claim never panics
  claim terminates

  ranges = try reach.ranges(stations.map(station => station.window), links)
  problem = Problem { stations, links, prices, ranges }
  problem.follow(problem.tables())
}

pub spec fn windows_of(stations: [Station]) -> [Span] { stations.map(station => station.window) }

// Whether `plan` costs less than `other`, or costs the same and is lower where they first differ.
pub spec fn beats(stations: [Station], prices: [Price], plan: [Int], other: [Int]) -> Bool {
  require plan.size == stations.size, other.size == stations.size, stations.size == prices.size + 1

  saving = plan_cost(stations, prices, other) - plan_cost(stations, prices, plan)
  saving > 0 or (saving == 0 and any at in 0..plan.size { is_first_lower_at(at, plan, other) })
}

spec fn is_first_lower_at(at: Int, plan: [Int], other: [Int]) -> Bool {
  require 0 <= at < plan.size, plan.size == other.size

  plan[at] < other[at] and every i in 0..at { plan[i] == other[i] }
}

// A feasible site, with the range of each station (R10).
type Problem { stations: [Station], links: [Span], prices: [Price], ranges: [Span] }
  claim ends_are_feasible(windows_of(@stations), @links, @ranges), @prices.size == @links.size

// The inner lists have an item for each elevation in a station's range, lowest first.
type Tables {
  start: Centimetres,                // Where the first station goes.
  choices: List<List<Centimetres>>,  // Where the station behind each link goes.
}

fn Problem.tables(self) -> Tables {
  last = @links.size
  var costs = List.filled_by(@ranges[last].size(), at => {
    Cost(@stations[last].cost_at(@ranges[last].least + at))
  })

  var choices = List.filled(last, List<Centimetres>())
  for front in reverse 0..last {
    crossing = @crossing(front, costs)
    choices[front] = crossing.best_choices()
    costs = tail_costs(@stations[front], crossing, choices[front])
  }

  cheapest = costs.find_min_by(cost => cost) else panic("no range is empty")
  Tables { start: @ranges[0].least + cheapest, choices }
}

// The link behind station `front`, given the `costs` of the tail behind it.
fn Problem.crossing(self, front: Int, costs: [Cost]) -> Crossing {
  require 0 <= front < @links.size, costs.size == @ranges[front + 1].size()

  Crossing {
    front: @ranges[front],
    link: @links[front],
    price: @prices[front],
    back: @ranges[front + 1],
    costs,
  }
}

// What the tail from `station` costs from each of its elevations, if it crosses by `choices`.
fn tail_costs(station: Station, crossing: Crossing, choices: [Centimetres]) -> List<Cost> {
  List.filled_by(choices.size, at => {
    from = crossing.front.least + at
    Cost(crossing.cost(from, choices[at]) + station.cost_at(from))
  })
}

fn Problem.follow(self, tables: Tables) -> List<Centimetres> {
  var plan: List<Centimetres> = [tables.start]
  for front, choices in tables.choices { plan.push(choices[plan[front] - @ranges[front].least]) }
  plan
}
