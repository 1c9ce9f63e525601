// Chooses the least-cost plan (R7), by backward dynamic programming.
//
// A station's tail is that station and everything behind it. Working from the back, we find what
// each tail costs at least from each elevation in its range, and where the next station then goes.
// Walls can make that cost jump or fall anywhere, so no elevation can be skipped.
//
// The setup fee belongs to no one link, so the tables leave it out, and `choose` weighs it after.
part proofs/chooser

import ./answers {
  beats, can_be_built, is_best, is_first_lower_at, meets_limits, rises_of, windows_of,
}
import ./bill { is_setup_due, plan_walls }
import ./chain { Centimetres, Span, is_feasible }
import ./crossing { Cost, Crossing, are_best_below, cost_across }
import ./earthwork { Station, plan_earthwork, station_cost }
import ./reach { ends_are_feasible }
import ./site { Draft, Link, Site }
import ./sliding
import ./walls { wall_cost }

pub fn choose(site: Site) -> List<Centimetres>? {
  claim (result is not none) == can_be_built(site)           // P1
  claim if result is some(chosen) { is_best(site, chosen) }  // P1, P2
  claim never panics
  claim terminates

  best = try choose_without_setup(site)
  best_totals = bill.totals(site, best)
  if best_totals.setup == 0 { return best }

  // Every plan that needs the crew pays the same fee, so only one that doesn't can do better.
  crewless = choose_without_setup(without_crew(site)) else return best
  crewless_cost = bill.totals(site, crewless).cost
  proof better_of_two_is_best(site, best, crewless)

  // R7: the cheaper plan wins, and in a tie, the one that's lower where they first differ.
  if (crewless_cost, crewless) < (best_totals.cost, best) { crewless } else { best }
}

// The same site, if no priced wall may have any height.
fn without_crew(site: Site) -> Site {
  claim every plan: List<Int> {
    meets_limits(result, plan) == (meets_limits(site, plan) and not is_setup_due(site.links, plan))
  }

  claim every plan: List<Int> {
    if plan.size == site.stations.size {
      plan_walls(result.links, plan) == plan_walls(site.links, plan)
    }
  }

  links = site.links.map(link => {
    greatest = if link.price.is_given() { min(link.rises.greatest, 0) } else { link.rises.greatest }
    Link { ..link, rises: Span { ..link.rises, greatest } }
  })

  Draft { ..site, links }
}

spec fn without_setup(site: Site) -> Site { Draft { ..site, setup_fee: none } }

fn choose_without_setup(site: Site) -> List<Centimetres>? {
  claim (result is not none) == can_be_built(site)
  claim if result is some(chosen) { is_best(without_setup(site), chosen) }
  claim never panics
  claim terminates

  ranges = try reach.ranges(site.windows(), site.rises())
  problem = Problem { stations: site.stations, links: site.links, ranges }
  tables = problem.tables()
  chosen = problem.follow(tables)
  prove every other: List<Int> {
    if meets_limits(site, other) { not beats(without_setup(site), other, chosen) }
  } by {
    nothing_beats_following(without_setup(site), problem, tables, chosen, other)
  }

  chosen
}

// A feasible site, with the range of each station (R10).
type Problem { stations: [Station], links: [Link], ranges: [Span] }
  claim ends_are_feasible(windows_of(@stations), rises_of(@links), @ranges)

// The inner lists have an item for each elevation in a station's range, lowest first.
type Tables {
  start: Centimetres,                  // Where the first station goes.
  choices: List<List<Centimetres>>,    // Where the station behind each link goes.
  costs: ProofOnly<List<List<Cost>>>,  // What each tail costs. The code keeps only the latest.
}

fn Problem.tables(self) -> Tables {
  claim are_solved(self, result)
  claim never panics

  last = @links.size
  var costs = own_costs(@stations[last], @ranges[last])
  var choices = List.filled(last, List<Centimetres>())
  spec var all_costs = range_list(0, last + 1).map(_ => costs)
  for front in reverse 0..last {
    invariant are_solved_from(front, self, choices, all_costs), all_costs[front] == costs
    invariant every cost in costs { cost <= (last + 1 - front) * most_per_station }

    crossing = @crossing(front, costs)
    choices[front] = crossing.best_choices()
    costs = tail_costs(@stations[front], crossing, choices[front])
    spec all_costs = all_costs.with_item_at(front, costs)
  }

  cheapest = costs.find_min_by(cost => cost) else panic("no range is empty")
  Tables { start: @ranges[0].least + cheapest, choices, costs: proof_only(all_costs) }
}

// The link behind station `front`, given the `costs` of the tail behind it.
fn Problem.crossing(self, front: Int, costs: [Cost]) -> Crossing {
  require 0 <= front < @links.size, costs.size == @ranges[front + 1].size()

  Crossing {
    front: @ranges[front],
    link: @links[front].rises,
    price: @links[front].price,
    back: @ranges[front + 1],
    costs,
  }
}

// What `station` alone costs at each elevation in `range`.
fn own_costs(station: Station, range: Span) -> List<Cost> {
  claim result.size == range.size()
  claim every at, cost in result { cost == station_cost(station, range.least + at) }

  List.filled_by(range.size(), at => Cost(station.cost_at(range.least + at)))
}

// What the tail from `station` costs from each of its elevations, if it crosses by `choices`.
fn tail_costs(station: Station, crossing: Crossing, choices: [Centimetres]) -> List<Cost> {
  proved require are_best_below(crossing.link.greatest + 1, crossing, choices)
  proved require every cost in crossing.costs { cost <= 1 << 119 }
  claim are_tail_costs(station, crossing, choices, result)

  List.filled_by(choices.size, at => {
    from = crossing.front.least + at
    Cost(crossing.cost(from, choices[at]) + station.cost_at(from))
  })
}

fn Problem.follow(self, tables: Tables) -> List<Centimetres> {
  proved require are_solved(self, tables)
  claim follows(self, tables, result)

  var plan: List<Centimetres> = [tables.start]
  for front, choices in tables.choices {
    invariant plan.size == front + 1, plan[0] == tables.start
    invariant every i in 0..=front { @ranges[i].has(plan[i]) }

    plan.push(choices[plan[front] - @ranges[front].least])
  }

  plan
}
