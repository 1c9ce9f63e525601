// Why following the tables gives the best plan. By induction from the back, no plan's tail costs
// less than the tables say, and the tail of the plan that follows them costs just that.
part of chooser

// More than a station and the wall behind it can cost together.
const most_per_station = 1 << 62

spec fn are_tail_costs(
  station: Station,
  crossing: Crossing,
  choices: [Int],
  costs: [Cost],
) -> Bool {
  require are_best_below(crossing.link.greatest + 1, crossing, choices)

  costs.size == choices.size and every at in 0..costs.size {
    from = crossing.front.least + at
    costs[at] == station_cost(station, from) + cost_across(crossing, from, choices[at])
  }
}

// Whether the `choices` and `costs` of station `at` are right, given the costs `behind` it.
spec fn is_solved_at(
  at: Int,
  problem: Problem,
  choices: [Int],
  costs: [Cost],
  behind: [Cost],
) -> Bool {
  require 0 <= at < problem.links.size

  if behind.size != problem.ranges[at + 1].size() { return false }
  crossing = problem.crossing(at, behind)
  are_best_below(crossing.link.greatest + 1, crossing, choices)
    and are_tail_costs(problem.stations[at], crossing, choices, costs)
}

spec fn are_solved_from(
  first: Int,
  problem: Problem,
  choices: [List<Centimetres>],
  costs: [List<Cost>],
) -> Bool {
  last = problem.links.size
  0 <= first <= last
    and choices.size == last
    and costs.size == last + 1
    and (every at in first..=last { costs[at].size == problem.ranges[at].size() })
    and (every i, cost in costs[last] {
      cost == station_cost(problem.stations[last], problem.ranges[last].least + i)
    })
    and every at in first..last {
      is_solved_at(at, problem, choices[at], costs[at], costs[at + 1])
    }
}

spec fn are_solved(problem: Problem, tables: Tables) -> Bool {
  are_solved_from(0, problem, tables.choices, tables.costs)
    and sliding.is_first_least(
      tables.costs[0],
      0,
      tables.costs[0].size,
      tables.start - problem.ranges[0].least,
    )
}

spec fn follows(problem: Problem, tables: Tables, plan: [Int]) -> Bool {
  require are_solved(problem, tables)

  is_feasible(problem.ranges, rises_of(problem.links), plan)
    and plan[0] == tables.start
    and every i in 0..problem.links.size {
      plan[i + 1] == tables.choices[i][plan[i] - problem.ranges[i].least]
    }
}

// What the stations from `first` up to `end` cost in `plan`.
spec fn earthwork_between(problem: Problem, plan: [Int], first: Int, end: Int) -> Int {
  require plan.size == problem.stations.size, 0 <= first <= end <= plan.size

  range_list(first, end).sum(i => station_cost(problem.stations[i], plan[i]))
}

// What the links from `first` up to `end` cost in `plan`.
spec fn walls_between(problem: Problem, plan: [Int], first: Int, end: Int) -> Int {
  require plan.size == problem.stations.size, 0 <= first <= end < plan.size

  range_list(first, end).sum(i => wall_cost(problem.links[i].price, plan[i + 1] - plan[i]))
}

// What the tail from station `at` costs in `plan`, beyond what the tables say.
spec fn waste(problem: Problem, tables: Tables, plan: [Int], at: Int) -> Int {
  require are_solved(problem, tables), is_feasible(problem.ranges, rises_of(problem.links), plan)
  require 0 <= at < plan.size

  earthwork_between(problem, plan, at, plan.size)
    + walls_between(problem, plan, at, plan.size - 1)
    - tables.costs[at][plan[at] - problem.ranges[at].least]
}

// Each link can only add to the waste. It adds none by its choice, and some by going lower.
proof fn waste_of_a_link(problem: Problem, tables: Tables, plan: [Int], at: Int) {
  require are_solved(problem, tables), is_feasible(problem.ranges, rises_of(problem.links), plan)
  require 0 <= at < problem.links.size

  spec choice = tables.choices[at][plan[at] - problem.ranges[at].least]
  spec added = waste(problem, tables, plan, at) - waste(problem, tables, plan, at + 1)
  claim added >= 0
  claim if plan[at + 1] == choice { added == 0 }
  claim if plan[at + 1] < choice { added > 0 }

  prove is_solved_at(at, problem, tables.choices[at], tables.costs[at], tables.costs[at + 1])
}

proof fn waste_adds_up(problem: Problem, tables: Tables, plan: [Int], first: Int, last: Int) {
  require are_solved(problem, tables), is_feasible(problem.ranges, rises_of(problem.links), plan)
  require 0 <= first <= last < plan.size
  decreases last - first
  claim waste(problem, tables, plan, first) >= waste(problem, tables, plan, last)
  claim if follows(problem, tables, plan) {
    waste(problem, tables, plan, first) == waste(problem, tables, plan, last)
  }

  if first < last {
    waste_of_a_link(problem, tables, plan, first)
    waste_adds_up(problem, tables, plan, first + 1, last)
  }
}

proof fn cost_is_table_and_waste(problem: Problem, tables: Tables, plan: [Int]) {
  require are_solved(problem, tables), is_feasible(problem.ranges, rises_of(problem.links), plan)
  claim plan_earthwork(problem.stations, plan) + plan_walls(problem.links, plan)
    == tables.costs[0][plan[0] - problem.ranges[0].least] + waste(problem, tables, plan, 0)
  claim waste(problem, tables, plan, plan.size - 1) == 0
}

proof fn going_lower_wastes(
  problem: Problem,
  tables: Tables,
  chosen: [Int],
  other: [Int],
  at: Int,
) {
  require are_solved(problem, tables), follows(problem, tables, chosen)
  require is_feasible(problem.ranges, rises_of(problem.links), other)
  require 0 < at < other.size, is_first_lower_at(at, other, chosen)
  claim waste(problem, tables, other, 0) > waste(problem, tables, other, other.size - 1)

  waste_adds_up(problem, tables, other, 0, at - 1)
  waste_of_a_link(problem, tables, other, at - 1)
  waste_adds_up(problem, tables, other, at, other.size - 1)
}

proof fn nothing_beats_following(
  site: Site,
  problem: Problem,
  tables: Tables,
  chosen: [Int],
  other: [Int],
) {
  require problem.stations == site.stations, problem.links == site.links, site.setup_fee is none
  require are_solved(problem, tables), follows(problem, tables, chosen)
  require is_feasible(problem.ranges, rises_of(problem.links), other)
  claim not beats(site, other, chosen)

  // The chosen plan starts where the table is least, and wastes nothing.
  cost_is_table_and_waste(problem, tables, chosen)
  waste_adds_up(problem, tables, chosen, 0, chosen.size - 1)

  // Any other costs what the table says and its waste, and it wastes some if it goes lower.
  cost_is_table_and_waste(problem, tables, other)
  waste_adds_up(problem, tables, other, 0, other.size - 1)
  prove every at in 1..other.size {
    if is_first_lower_at(at, other, chosen) { waste(problem, tables, other, 0) > 0 }
  } by {
    going_lower_wastes(problem, tables, chosen, other, at)
  }
}

// R7: the best plan is the best but for the setup fee, or else the best that needs no crew.
proof fn better_of_two_is_best(site: Site, best: [Int], crewless: [Int]) {
  require is_best(without_setup(site), best), is_best(without_setup(without_crew(site)), crewless)
  claim meets_limits(site, crewless)
  claim if beats(site, crewless, best) { is_best(site, crewless) } else { is_best(site, best) }

  // Only a plan that needs no crew can beat `best`, and none of those beats `crewless`.
  prove every other: List<Int> {
    if meets_limits(site, other) and beats(site, other, best) { not beats(site, other, crewless) }
  } by {
    prove not is_setup_due(site.links, other)
  }

  prove every other: List<Int> {
    if meets_limits(site, other) {
      not beats(site, other, if beats(site, crewless, best) { crewless } else { best })
    }
  } by {
    beating_is_transitive(site, other, crewless, best)
    beating_is_transitive(site, crewless, other, best)
    one_beats_the_other(site, crewless, other)
  }
}

proof fn one_beats_the_other(site: Site, plan: [Int], other: [Int]) {
  require plan.size == site.stations.size, other.size == plan.size
  claim plan == other or beats(site, plan, other) or beats(site, other, plan)
}

proof fn beating_is_transitive(site: Site, first: [Int], second: [Int], third: [Int]) {
  require first.size == site.stations.size, second.size == first.size, third.size == first.size
  claim if beats(site, first, second) and beats(site, second, third) { beats(site, first, third) }
}
