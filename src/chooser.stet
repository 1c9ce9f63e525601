// Chooses the least-cost plan (R7).
//
// This is backward dynamic programming without the tables. A station's tail is that station and all
// those behind it. The least cost of a tail is convex in its first elevation, so the minimum over
// any interval lies at the point nearest to the overall minimum, which we call the station's
// target. One target for each station therefore says how best to continue from any elevation.
part proofs/chooser

import ./chain { Centimetres, Span, is_feasible }
import ./earthwork { Station, plan_earthwork, station_cost }
import ./reach { ends_are_feasible, stays_within }

pub fn choose(stations: [Station], links: [Span]) -> List<Centimetres>? {
  require stations.size == links.size + 1

  // P1
  claim (result is not none)
    == any plan: List<Int> { is_feasible(windows_of(stations), links, plan) }
  claim if result is some(chosen) { is_feasible(windows_of(stations), links, chosen) }

  // P2
  claim if result is some(chosen) {
    every other: List<Int> {
      if is_feasible(windows_of(stations), links, other) { not beats(stations, other, chosen) }
    }
  }

  claim never panics
  claim terminates

  ranges = try reach.ranges(stations.map(station => station.window), links)
  problem = Problem { stations, links, ranges }
  targets = problem.targets()
  chosen = problem.follow(targets)
  prove every other: List<Int> {
    if is_feasible(windows_of(stations), links, other) { not beats(stations, other, chosen) }
  } by {
    nothing_beats_following(problem, targets, chosen, other)
  }

  chosen
}

pub spec fn windows_of(stations: [Station]) -> [Span] { stations.map(station => station.window) }

// Whether `plan` costs less than `other`, or costs the same and is lower where they first differ.
pub spec fn beats(stations: [Station], plan: [Int], other: [Int]) -> Bool {
  require plan.size == stations.size, other.size == stations.size

  saving = plan_earthwork(stations, other) - plan_earthwork(stations, plan)
  saving > 0 or (saving == 0 and any at in 0..plan.size { is_first_lower_at(at, plan, other) })
}

spec fn is_first_lower_at(at: Int, plan: [Int], other: [Int]) -> Bool {
  require 0 <= at < plan.size, plan.size == other.size

  plan[at] < other[at] and every i in 0..at { plan[i] == other[i] }
}

// A feasible site, with the range of each station (R10).
type Problem { stations: [Station], links: [Span], ranges: [Span] }
  claim ends_are_feasible(windows_of(@stations), @links, @ranges)

// For each station, the lowest elevation in its range at which its tail costs least.
fn Problem.targets(self) -> List<Centimetres> {
  claim are_targets_from(0, self, result)

  var targets = @ranges.map(range => range.least)
  for station in reverse 0..@stations.size {
    // The targets behind are final, and the others are placeholders within their ranges.
    invariant stays_within(@ranges, targets), are_targets_from(station, self, targets)

    spec before = targets
    targets[station] = @find_target(targets, station)
    proof storing_a_target_keeps_the_rest(self, before, targets, station)
  }

  targets
}

// Bisects for the point at which the tail's cost stops falling. Only the targets behind `station`
// are read.
fn Problem.find_target(self, targets: [Centimetres], station: Int) -> Centimetres {
  require targets.size == @stations.size, 0 <= station < targets.size
  proved require stays_within(@ranges, targets)
  claim is_target(self, targets, station, result)

  range = @ranges[station]
  var low = range.least, high = range.greatest
  while low < high {
    invariant range.least <= low <= high <= range.greatest

    // The cost is still falling just below `low`, and has stopped falling at `high`.
    invariant low == range.least or step_cost(self, targets, station, low - 1) < 0
    invariant high == range.greatest or step_cost(self, targets, station, high) >= 0

    middle = low + (high - low) / 2
    if @tail_cost(targets, station, middle + 1) < @tail_cost(targets, station, middle) {
      low = middle + 1
    } else {
      high = middle
    }
  }

  low
}

// What the tail from `first` costs if it starts at `start`, and each station behind gets as near to
// its target as its link allows.
fn Problem.tail_cost(self, targets: [Centimetres], first: Int, start: Centimetres) -> i128 {
  require targets.size == @stations.size, 0 <= first < targets.size
  proved require stays_within(@ranges, targets), @ranges[first].has(start)
  claim result == cost_of_following(self, targets, first, start)

  var elevation = start, total = i128(@stations[first].cost_at(start))
  for front in first..@links.size {
    invariant @ranges[front].has(elevation)
    invariant cost_of_following(self, targets, first, start) - total
      == cost_of_following(self, targets, front, elevation)
        - station_cost(@stations[front], elevation)

    elevation = nearest_across(@links[front], elevation, targets[front + 1])
    total += @stations[front + 1].cost_at(elevation)
  }

  total
}

// The plan that starts at the first target, and gets as near to each later one as its link allows.
fn Problem.follow(self, targets: [Centimetres]) -> List<Centimetres> {
  proved require targets.size == @stations.size and stays_within(@ranges, targets)
  claim follows(self, targets, result), is_feasible(@ranges, @links, result)

  var plan: List<Centimetres> = [targets[0]]
  for front, link in @links {
    invariant plan.size == front + 1, plan[0] == targets[0]
    invariant every i in 0..=front { @ranges[i].has(plan[i]) }

    plan.push(nearest_across(link, plan[front], targets[front + 1]))
  }

  plan
}

// The elevation nearest to `target` that `link` allows behind a station at `front`.
fn nearest_across(link: Span, front: Centimetres, target: Centimetres) -> Int {
  claim result == nearest(link, front, target)

  min(max(target, front + link.least), front + link.greatest)
}
