// Finds where a plan breaks its limits (R9).
import ./chain { Centimetres, Span, is_feasible }

pub type Kind = low | high | below | above

// For `below` and `above`, `station` is the one in front of the link.
pub data Breach { kind: Kind, station: Size }

pub fn list(windows: [Span], links: [Span], plan: [Centimetres]) -> List<Breach> {
  require windows.size == links.size + 1, plan.size == windows.size
  claim result.is_empty() == is_feasible(windows, links, plan)  // P5
  claim never panics

  var found = List<Breach>()
  for station, elevation in plan {
    invariant found.is_empty()
      == ((every i in 0..station { windows[i].has(plan[i]) })
        and (every i in 0..min(station, links.size) { links[i].has(plan[i + 1] - plan[i]) }))

    window = windows[station]
    if elevation < window.least { found.push(Breach { kind: :low, station }) }
    if elevation > window.greatest { found.push(Breach { kind: :high, station }) }
    if links.get(station) is some(link) {
      rise = plan[station + 1] - elevation
      if rise < link.least { found.push(Breach { kind: :below, station }) }
      if rise > link.greatest { found.push(Breach { kind: :above, station }) }
    }
  }

  found
}
