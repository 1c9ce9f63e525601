// Finds where a plan breaks its limits (R9).
import ./chain { Centimetres, Span, is_feasible }

pub type Kind = low | high | below | above

// For `below` and `above`, `station` is the one in front of the link.
pub data Breach { kind: Kind, station: Size }

pub fn list(windows: [Span], links: [Span], plan: [Centimetres]) -> List<Breach> {
  require windows.size == links.size + 1, plan.size == windows.size
  claim result.is_empty() == is_feasible(windows, links, plan)  // P5

  // R9: every breach is listed, once and in order, and nothing else is.
  claim every breach: Breach {
    result.has(breach) == is_made_by(breach, windows, links, plan)
  }

  claim is_in_chain_order(result)
  claim never panics

  var found = List<Breach>()
  for station, elevation in plan {
    invariant found.is_empty()
      == ((every i in 0..station { windows[i].has(plan[i]) })
        and (every i in 0..min(station, links.size) { links[i].has(plan[i + 1] - plan[i]) }))
    invariant every breach: Breach {
      found.has(breach) == (breach.station < station and is_made_by(breach, windows, links, plan))
    }

    window = windows[station]
    if elevation < window.least { found.push(Breach { kind: :low, station }) }
    if elevation > window.greatest { found.push(Breach { kind: :high, station }) }
    if links.get(station) is some(link) {
      rise = plan[station + 1] - elevation
      if rise < link.least { found.push(Breach { kind: :below, station }) }
      if rise > link.greatest { found.push(Breach { kind: :above, station }) }
    }
  }

  found
}

// Whether `plan` really breaks the limit that `breach` names.
pub spec fn is_made_by(breach: Breach, windows: [Span], links: [Span], plan: [Int]) -> Bool {
  require windows.size == links.size + 1, plan.size == windows.size

  at = breach.station
  match breach.kind {
    :low => at < windows.size and plan[at] < windows[at].least
    :high => at < windows.size and plan[at] > windows[at].greatest
    :below => at < links.size and plan[at + 1] - plan[at] < links[at].least
    :above => at < links.size and plan[at + 1] - plan[at] > links[at].greatest
  }
}

// Whether the breaches run from the front to the back, with no repeats.
pub spec fn is_in_chain_order(found: [Breach]) -> Bool {
  every i in 1..found.size { place_in_chain(found[i - 1]) < place_in_chain(found[i]) }
}

spec fn place_in_chain(breach: Breach) -> Int {
  4 * breach.station + match breach.kind {
    :low => 0
    :high => 1
    :below => 2
    :above => 3
  }
}
