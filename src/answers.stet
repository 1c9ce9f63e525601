// What makes a command's answer right for a site. Only claims use this.
import ./bill { plan_cost }
import ./breaches { Breach, is_in_chain_order, is_made_by }
import ./chain { Span, is_feasible }
import ./earthwork { Station }
import ./reach { can_meet_first, ends_are_feasible, stays_within }
import ./site { Link, Site }

pub spec fn windows_of(stations: [Station]) -> [Span] { stations.map(station => station.window) }

pub spec fn rises_of(links: [Link]) -> [Span] { links.map(link => link.rises) }

// R5
pub spec fn meets_limits(site: Site, plan: [Int]) -> Bool {
  is_feasible(windows_of(site.stations), rises_of(site.links), plan)
}

pub spec fn can_be_built(site: Site) -> Bool {
  any plan: List<Int> { meets_limits(site, plan) }
}

// R7
pub spec fn is_best(site: Site, plan: [Int]) -> Bool {
  meets_limits(site, plan) and every other: List<Int> {
    if meets_limits(site, other) { not beats(site, other, plan) }
  }
}

// Whether `plan` costs less than `other`, or costs the same and is lower where they first differ.
pub spec fn beats(site: Site, plan: [Int], other: [Int]) -> Bool {
  require plan.size == site.stations.size, other.size == site.stations.size

  saving = plan_cost(site, other) - plan_cost(site, plan)
  saving > 0 or (saving == 0 and any at in 0..plan.size { is_first_lower_at(at, plan, other) })
}

pub spec fn is_first_lower_at(at: Int, plan: [Int], other: [Int]) -> Bool {
  require 0 <= at < plan.size, plan.size == other.size

  plan[at] < other[at] and every i in 0..at { plan[i] == other[i] }
}

// R8
pub spec fn is_first_blocked(site: Site, name: Str) -> Bool {
  windows = windows_of(site.stations)
  any at in 0..site.names.size {
    site.names[at] == name
      and not can_meet_first(at + 1, windows, rises_of(site.links))
      and every count in 1..=at { can_meet_first(count, windows, rises_of(site.links)) }
  }
}

// R9
pub spec fn are_breaches(site: Site, plan: [Int], found: [Breach]) -> Bool {
  require plan.size == site.stations.size

  is_in_chain_order(found) and every breach: Breach {
    found.has(breach) == is_made_by(breach, windows_of(site.stations), rises_of(site.links), plan)
  }
}

// R10
pub spec fn are_ranges(site: Site, spans: [Span]) -> Bool {
  ends_are_feasible(windows_of(site.stations), rises_of(site.links), spans)
    and every plan: List<Int> {
      if meets_limits(site, plan) { stays_within(spans, plan) }
    }
}
