// Adds up a plan's earthwork, its walls and the wall crew's setup fee (R6, R13, R14).
import ./chain { Centimetres }
import ./earthwork { plan_cut, plan_earthwork, plan_fill }
import ./site { Link, Site }
import ./walls { wall_cost }

// Volumes are in ten-thousandths of a cubic metre, and costs are in millionths. `cost` includes
// `walls` and `setup`. A plan that's far outside its windows can cost more than 64 bits hold.
pub data Totals { cut: i128, fill: i128, walls: i128, setup: i128, cost: i128 }

pub fn totals(site: Site, plan: [Centimetres]) -> Totals {
  require plan.size == site.stations.size
  claim result.cut == plan_cut(site.stations, plan)
  claim result.fill == plan_fill(site.stations, plan)
  claim result.walls == plan_walls(site.links, plan)
  claim result.setup == plan_setup(site, plan)
  claim result.cost == plan_cost(site, plan)
  claim result.cut >= 0, result.fill >= 0, result.cost >= result.walls >= 0

  // Nobody pays the fee twice, and no bill that charges for a wall leaves it out.
  spec surcharge = result.cost - plan_earthwork(site.stations, plan) - result.walls
  spec one_fee = 10_000 * (site.setup_fee else 0)
  claim surcharge == 0 or surcharge == one_fee
  claim if result.walls > 0 { surcharge == one_fee }
  claim never panics

  var sums = Totals { cut: 0, fill: 0, walls: 0, setup: 0, cost: 0 }
  for at, station in site.stations {
    volume = station.area * station.move_to(plan[at])
    if volume < 0 { sums.cut -= volume } else { sums.fill += volume }
    sums.cost += station.cost_at(plan[at])
  }

  prove sums.cost == plan_earthwork(site.stations, plan)
  for front, link in site.links {
    invariant if sums.walls > 0 { is_setup_due(site.links, plan) }

    sums.walls += link.price.cost_at(plan[front + 1] - plan[front])
  }

  if site.setup_fee is some(fee) and needs_crew(site.links, plan) { sums.setup = 10_000 * fee }
  sums.cost += sums.walls + sums.setup
  sums
}

fn needs_crew(links: [Link], plan: [Centimetres]) -> Bool {
  require plan.size == links.size + 1
  claim result == is_setup_due(links, plan)

  for front, link in links {
    if link.price.is_given() and plan[front + 1] > plan[front] { return true }
  }

  false
}

pub spec fn plan_walls(links: [Link], plan: [Int]) -> Int {
  require plan.size == links.size + 1

  range_list(0, links.size).sum(i => wall_cost(links[i].price, plan[i + 1] - plan[i]))
}

// R14
pub spec fn is_setup_due(links: [Link], plan: [Int]) -> Bool {
  require plan.size == links.size + 1

  any i in 0..links.size { links[i].price.bands.size > 0 and plan[i + 1] - plan[i] > 0 }
}

pub spec fn plan_setup(site: Site, plan: [Int]) -> Int {
  require plan.size == site.stations.size

  fee = site.setup_fee else return 0
  if is_setup_due(site.links, plan) { fee * 10_000 } else { 0 }
}

pub spec fn plan_cost(site: Site, plan: [Int]) -> Int {
  require plan.size == site.stations.size

  plan_earthwork(site.stations, plan) + plan_walls(site.links, plan) + plan_setup(site, plan)
}
