// What makes a command's answer right for a site. Only claims use this.
import ./breaches { Breach, is_in_chain_order, is_made_by }
import ./chain { Span, is_feasible }
import ./chooser { beats, rises_of, windows_of }
import ./reach { can_meet_first, ends_are_feasible, stays_within }
import ./site { Site }

// R5
pub spec fn meets_limits(site: Site, plan: [Int]) -> Bool {
  is_feasible(windows_of(site.stations), rises_of(site.links), plan)
}

pub spec fn can_be_built(site: Site) -> Bool {
  any plan: List<Int> { meets_limits(site, plan) }
}

// R7
pub spec fn is_best(site: Site, plan: [Int]) -> Bool {
  meets_limits(site, plan) and every other: List<Int> {
    if meets_limits(site, other) { not beats(site, other, plan) }
  }
}

// R8
pub spec fn is_first_blocked(site: Site, name: Str) -> Bool {
  windows = windows_of(site.stations)
  any at in 0..site.names.size {
    site.names[at] == name
      and not can_meet_first(at + 1, windows, rises_of(site.links))
      and every count in 1..=at { can_meet_first(count, windows, rises_of(site.links)) }
  }
}

// R9
pub spec fn are_breaches(site: Site, plan: [Int], found: [Breach]) -> Bool {
  require plan.size == site.stations.size

  is_in_chain_order(found) and every breach: Breach {
    found.has(breach) == is_made_by(breach, windows_of(site.stations), rises_of(site.links), plan)
  }
}

// R10
pub spec fn are_ranges(site: Site, spans: [Span]) -> Bool {
  ends_are_feasible(windows_of(site.stations), rises_of(site.links), spans)
    and every plan: List<Int> {
      if meets_limits(site, plan) { stays_within(spans, plan) }
    }
}
