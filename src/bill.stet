// Adds up a plan's earthwork and its walls (R6, R13).
import ./chain { Centimetres }
import ./earthwork { Station, plan_cut, plan_earthwork, plan_fill }
import ./walls { Price, wall_cost }

// Volumes are in ten-thousandths of a cubic metre, and costs are in millionths. `cost` includes
// `walls`. A plan that's far outside its windows can cost more than 64 bits hold.
pub data Totals { cut: i128, fill: i128, walls: i128, cost: i128 }

pub fn totals(stations: [Station], prices: [Price], plan: [Centimetres]) -> Totals {
  require plan.size == stations.size, stations.size == prices.size + 1
  claim result.cut == plan_cut(stations, plan)
  claim result.fill == plan_fill(stations, plan)
  claim result.walls == plan_walls(prices, plan)
  claim result.cost == plan_cost(stations, prices, plan)
  claim result.cut >= 0, result.fill >= 0, result.cost >= result.walls >= 0
  claim never panics

  var sums = Totals { cut: 0, fill: 0, walls: 0, cost: 0 }
  for at, station in stations {
    volume = station.area * station.move_to(plan[at])
    if volume < 0 { sums.cut -= volume } else { sums.fill += volume }
    sums.cost += station.cost_at(plan[at])
  }

  for front, price in prices { sums.walls += price.cost_at(plan[front + 1] - plan[front]) }
  sums.cost += sums.walls
  sums
}

pub spec fn plan_walls(prices: [Price], plan: [Int]) -> Int {
  require plan.size == prices.size + 1

  range_list(0, prices.size).sum(i => wall_cost(prices[i], plan[i + 1] - plan[i]))
}

pub spec fn plan_cost(stations: [Station], prices: [Price], plan: [Int]) -> Int {
  require plan.size == stations.size, stations.size == prices.size + 1

  plan_earthwork(stations, plan) + plan_walls(prices, plan)
}
