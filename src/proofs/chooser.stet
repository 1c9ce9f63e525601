// Why following the targets gives the best plan. The cost of following is convex, so the point at
// which it stops falling is its least. By induction from the back, no plan's tail then costs less
// than following does.
part of chooser

spec fn nearest(link: Span, front: Int, target: Int) -> Int {
  min(max(target, front + link.least), front + link.greatest)
}

// What the tail from station `at` costs if it starts at `z` and follows the targets.
spec fn cost_of_following(problem: Problem, targets: [Int], at: Int, z: Int) -> Int {
  require targets.size == problem.stations.size, 0 <= at < targets.size
  decreases targets.size - at

  own = station_cost(problem.stations[at], z)
  if at == problem.links.size { return own }
  own + cost_of_following(problem, targets, at + 1, nearest(problem.links[at], z, targets[at + 1]))
}

// What it adds to start the tail one centimetre above `z`.
spec fn step_cost(problem: Problem, targets: [Int], at: Int, z: Int) -> Int {
  require targets.size == problem.stations.size, 0 <= at < targets.size

  cost_of_following(problem, targets, at, z + 1) - cost_of_following(problem, targets, at, z)
}

// Whether, within the station's range, a step down from `z` costs more and a step up no less.
spec fn is_target(problem: Problem, targets: [Int], at: Int, z: Int) -> Bool {
  require targets.size == problem.stations.size, 0 <= at < targets.size

  range = problem.ranges[at]
  range.has(z)
    and (z == range.least or step_cost(problem, targets, at, z - 1) < 0)
    and (z == range.greatest or step_cost(problem, targets, at, z) >= 0)
}

spec fn are_targets_from(first: Int, problem: Problem, targets: [Int]) -> Bool {
  first >= 0
    and targets.size == problem.stations.size
    and every at in first..targets.size { is_target(problem, targets, at, targets[at]) }
}

spec fn follows(problem: Problem, targets: [Int], plan: [Int]) -> Bool {
  targets.size == problem.stations.size
    and plan.size == targets.size
    and plan[0] == targets[0]
    and every i in 0..problem.links.size {
      plan[i + 1] == nearest(problem.links[i], plan[i], targets[i + 1])
    }
}

// What the stations from `first` up to `end` cost in `plan`.
spec fn cost_between(stations: [Station], plan: [Int], first: Int, end: Int) -> Int {
  require plan.size == stations.size, 0 <= first <= end <= plan.size

  range_list(first, end).sum(i => station_cost(stations[i], plan[i]))
}

proof fn only_targets_behind_matter(problem: Problem, a: [Int], b: [Int], at: Int, z: Int) {
  require a.size == problem.stations.size, b.size == a.size, 0 <= at < a.size
  require every i in at + 1..a.size { a[i] == b[i] }
  decreases a.size - at
  claim cost_of_following(problem, a, at, z) == cost_of_following(problem, b, at, z)

  if at < problem.links.size {
    only_targets_behind_matter(problem, a, b, at + 1, nearest(problem.links[at], z, a[at + 1]))
  }
}

proof fn storing_a_target_keeps_the_rest(problem: Problem, before: [Int], after: [Int], at: Int) {
  require 0 <= at < before.size,
    after.size == before.size,
    are_targets_from(at + 1, problem, before)
  require is_target(problem, before, at, after[at])
  require every i in at + 1..before.size { before[i] == after[i] }
  claim are_targets_from(at, problem, after)

  prove every i in at..after.size { is_target(problem, after, i, after[i]) } by {
    only_targets_behind_matter(problem, before, after, i, after[i] - 1)
  }
}

proof fn station_cost_is_convex(station: Station, low: Int, high: Int) {
  require low <= high
  claim station_cost(station, low + 1) - station_cost(station, low)
    <= station_cost(station, high + 1) - station_cost(station, high)
}

proof fn following_is_convex(problem: Problem, targets: [Int], at: Int, low: Int, high: Int) {
  require are_targets_from(0, problem, targets), 0 <= at < targets.size
  require problem.ranges[at].least <= low <= high < problem.ranges[at].greatest
  decreases targets.size - at
  claim step_cost(problem, targets, at, low) <= step_cost(problem, targets, at, high)

  station_cost_is_convex(problem.stations[at], low, high)
  if at < problem.links.size {
    // A step either moves the station behind by a step too, or leaves it on its target.
    link = problem.links[at]
    target = targets[at + 1]
    low_back = nearest(link, low, target)
    high_back = nearest(link, high, target)
    low_moves = nearest(link, low + 1, target) != low_back
    high_moves = nearest(link, high + 1, target) != high_back
    if low_moves and high_moves {
      following_is_convex(problem, targets, at + 1, low_back, high_back)
    } else if low_moves {
      following_is_convex(problem, targets, at + 1, low_back, target - 1)
    } else if high_moves {
      following_is_convex(problem, targets, at + 1, target, high_back)
    }
  }
}

proof fn cost_falls_to_target(problem: Problem, targets: [Int], at: Int, low: Int, high: Int) {
  require are_targets_from(0, problem, targets), 0 <= at < targets.size
  require problem.ranges[at].least <= low < high <= targets[at]
  decreases high - low
  claim cost_of_following(problem, targets, at, low) > cost_of_following(problem, targets, at, high)

  following_is_convex(problem, targets, at, low, targets[at] - 1)
  if low + 1 < high { cost_falls_to_target(problem, targets, at, low + 1, high) }
}

proof fn cost_rises_from_target(problem: Problem, targets: [Int], at: Int, low: Int, high: Int) {
  require are_targets_from(0, problem, targets), 0 <= at < targets.size
  require targets[at] <= low < high <= problem.ranges[at].greatest
  decreases high - low
  claim cost_of_following(problem, targets, at, low)
    <= cost_of_following(problem, targets, at, high)

  following_is_convex(problem, targets, at, targets[at], low)
  if low + 1 < high { cost_rises_from_target(problem, targets, at, low + 1, high) }
}

proof fn no_tail_is_cheaper(problem: Problem, targets: [Int], plan: [Int], at: Int) {
  require are_targets_from(0, problem, targets), 0 <= at < targets.size
  require is_feasible(problem.ranges, problem.links, plan)
  decreases targets.size - at
  claim cost_of_following(problem, targets, at, plan[at])
    <= cost_between(problem.stations, plan, at, plan.size)

  if at < problem.links.size {
    no_tail_is_cheaper(problem, targets, plan, at + 1)
    best = nearest(problem.links[at], plan[at], targets[at + 1])
    if plan[at + 1] < best {
      cost_falls_to_target(problem, targets, at + 1, plan[at + 1], best)
    }

    if plan[at + 1] > best {
      cost_rises_from_target(problem, targets, at + 1, best, plan[at + 1])
    }
  }
}

proof fn followed_tail_cost(problem: Problem, targets: [Int], plan: [Int], at: Int) {
  require follows(problem, targets, plan), 0 <= at < targets.size
  decreases targets.size - at
  claim cost_of_following(problem, targets, at, plan[at])
    == cost_between(problem.stations, plan, at, plan.size)

  if at < problem.links.size { followed_tail_cost(problem, targets, plan, at + 1) }
}

proof fn going_lower_costs_more(
  problem: Problem,
  targets: [Int],
  chosen: [Int],
  other: [Int],
  at: Int,
) {
  require are_targets_from(0, problem, targets), follows(problem, targets, chosen)
  require is_feasible(problem.ranges, problem.links, other)
  require 0 <= at < other.size, is_first_lower_at(at, other, chosen)
  claim plan_earthwork(problem.stations, other) > plan_earthwork(problem.stations, chosen)

  cost_falls_to_target(problem, targets, at, other[at], chosen[at])
  no_tail_is_cheaper(problem, targets, other, at)
  followed_tail_cost(problem, targets, chosen, at)
  prove cost_between(problem.stations, other, 0, at)
    == cost_between(problem.stations, chosen, 0, at)
}

proof fn nothing_beats_following(problem: Problem, targets: [Int], chosen: [Int], other: [Int]) {
  require are_targets_from(0, problem, targets), follows(problem, targets, chosen)
  require is_feasible(problem.ranges, problem.links, other)
  claim not beats(problem.stations, other, chosen)

  // Starting on either side of the first target saves nothing.
  if other[0] < chosen[0] {
    cost_falls_to_target(problem, targets, 0, other[0], chosen[0])
  }

  if other[0] > chosen[0] {
    cost_rises_from_target(problem, targets, 0, chosen[0], other[0])
  }

  no_tail_is_cheaper(problem, targets, other, 0)
  followed_tail_cost(problem, targets, chosen, 0)
  prove every at in 0..other.size {
    if is_first_lower_at(at, other, chosen) {
      plan_earthwork(problem.stations, other) > plan_earthwork(problem.stations, chosen)
    }
  } by {
    going_lower_costs_more(problem, targets, chosen, other, at)
  }
}
