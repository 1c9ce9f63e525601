// Works out which elevations can be built, whatever they cost (R8, R10).
part proofs/reach

import ./chain { Span, is_feasible, meets_first }

// The index, from 0, of the first station that can't be met along with those in front of it.
pub fn first_blocked(windows: [Span], links: [Span]) -> Size? {
  require windows.size == links.size + 1

  // P4
  claim (result is none) == any plan: List<Int> { is_feasible(windows, links, plan) }
  claim if result is some(blocked) {
    blocked < windows.size
      and not can_meet_first(blocked + 1, windows, links)
      and every count in 1..=blocked { can_meet_first(count, windows, links) }
  }

  claim never panics

  sets = reachable_sets(windows, links)
  prove every count in 1..=sets.size { can_meet_first(count, windows, links) } by {
    reached_stations_can_be_met(count, windows, links, sets)
  }

  if sets.size < windows.size { sets.size } else { none }
}

pub spec fn can_meet_first(count: Int, windows: [Span], links: [Span]) -> Bool {
  any plan: List<Int> {
    plan.size == count and meets_first(count, windows, links, plan)
  }
}

// The lowest and highest elevation of each station in any feasible plan, or none if there's no
// such plan.
pub fn ranges(windows: [Span], links: [Span]) -> List<Span>? {
  require windows.size == links.size + 1
  claim (result is not none) == any plan: List<Int> { is_feasible(windows, links, plan) }
  claim if result is some(spans) { ends_are_feasible(windows, links, spans) }
  claim if result is some(spans) {
    every plan: List<Int> {
      if is_feasible(windows, links, plan) { stays_within(spans, plan) }
    }
  }

  claim never panics

  var spans = reachable_sets(windows, links)
  if spans.size < windows.size { return none }
  spec reachable = spans
  proof reached_stations_can_be_met(windows.size, windows, links, spans)

  // Keep only the elevations from which the station behind can be reached too.
  for station in reverse 0..links.size {
    invariant every i in station..spans.size {
      reachable[i].least <= spans[i].least <= spans[i].greatest <= reachable[i].greatest
    }

    invariant every i in station..links.size { joins_ends(links[i], spans[i], spans[i + 1]) }

    link = links[station]
    back = spans[station + 1]
    spans[station] = spans[station].overlap(back.least - link.greatest, back.greatest - link.least)
      else panic("the station behind was reached from this one")
  }

  spans
}

// Whether the low ends of `spans` make one feasible plan, and the high ends another.
pub spec fn ends_are_feasible(windows: [Span], links: [Span], spans: [Span]) -> Bool {
  spans.size == windows.size
    and windows.size == links.size + 1
    and (every i in 0..spans.size {
      windows[i].least <= spans[i].least <= spans[i].greatest <= windows[i].greatest
    })
    and (every i in 0..links.size { joins_ends(links[i], spans[i], spans[i + 1]) })
}

spec fn joins_ends(link: Span, front: Span, back: Span) -> Bool {
  link.has(back.least - front.least) and link.has(back.greatest - front.greatest)
}

// The reachable sets of R8, stopping before the first that's empty.
fn reachable_sets(windows: [Span], links: [Span]) -> List<Span> {
  require windows.size == links.size + 1
  claim are_reachable(windows, links, result)
  claim every plan: List<Int> {
    if meets_first(result.size, windows, links, plan) { stays_within(result, plan) }
  }

  claim every plan: List<Int> { not meets_first(result.size + 1, windows, links, plan) }

  var sets = List<Span>()
  for station, window in windows {
    invariant sets.size == station, are_reachable(windows, links, sets)

    if sets.last() is some(front) {
      link = links[station - 1]
      if link.is_empty() { break }
      set = window.overlap(front.least + link.least, front.greatest + link.greatest) else break
      sets.push(set)
    } else {
      if window.is_empty() { break }
      sets.push(window)
    }
  }

  sets
}

// Whether no set is empty, and each elevation in one can be reached from the set in front of it.
spec fn are_reachable(windows: [Span], links: [Span], sets: [Span]) -> Bool {
  sets.size <= windows.size
    and windows.size == links.size + 1
    and (every i in 0..sets.size {
      windows[i].least <= sets[i].least <= sets[i].greatest <= windows[i].greatest
    })
    and (every i in 0..sets.size - 1 {
      links[i].least <= links[i].greatest
        and sets[i].least + links[i].least <= sets[i + 1].least
        and sets[i + 1].greatest <= sets[i].greatest + links[i].greatest
    })
}

pub spec fn stays_within(spans: [Span], plan: [Int]) -> Bool {
  spans.size <= plan.size and every i in 0..spans.size { spans[i].has(plan[i]) }
}
