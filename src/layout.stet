// What each command has to print, as the spec's Output section gives it. Only claims use this.
import ./bill { plan_cost, plan_setup, plan_walls }
import ./breaches { Breach }
import ./chain { Span }
import ./earthwork { plan_cut, plan_fill }
import ./numerals { numeral }
import ./site { Site }
import ./walls { wall_cost }

pub spec fn solution_text(site: Site, plan: [Int]) -> [u8] {
  require plan.size == site.stations.size

  chain_lines(site, plan, plan.size) + totals_text(site, plan)
}

// The lines of the first `count` stations, and of the links among them.
pub spec fn chain_lines(site: Site, plan: [Int], count: Int) -> [u8] {
  require plan.size == site.stations.size, 0 <= count <= plan.size

  if count == 0 { return [] }
  at = count - 1
  chain_lines(site, plan, at) + link_before(site, plan, at) + station_at(site, plan, at)
}

pub spec fn link_before(site: Site, plan: [Int], at: Int) -> [u8] {
  require plan.size == site.stations.size, 0 <= at < plan.size

  if at == 0 { return [] }
  link = site.links[at - 1]
  keyword = match link.kind {
    :grade => "grade"
    :wall => "wall"
  }

  rise = plan[at] - plan[at - 1]
  if link.price.bands.size == 0 { return line(keyword, numeral(rise, 2)) }
  line(keyword, numeral(rise, 2) + " ".bytes + numeral(wall_cost(link.price, rise), 6))
}

pub spec fn station_at(site: Site, plan: [Int], at: Int) -> [u8] {
  require plan.size == site.stations.size, 0 <= at < plan.size

  move = 10 * plan[at] - site.stations[at].ground
  station_line(site.names[at], numeral(plan[at], 2), numeral(move, 3))
}

pub spec fn ranges_text(site: Site, spans: [Span]) -> [u8] {
  require spans.size <= site.names.size

  span = spans.last() else return []
  at = spans.size - 1
  ranges_text(site, spans[..at])
    + station_line(site.names[at], numeral(span.least, 2), numeral(span.greatest, 2))
}

pub spec fn breaches_text(site: Site, found: [Breach]) -> [u8] {
  breach = found.last() else return []
  name = name_at(site, breach.station)
  both_names = name + " ".bytes + name_at(site, breach.station + 1)
  breaches_text(site, found[..found.size - 1]) + match breach.kind {
    :low => line("low", name)
    :high => line("high", name)
    :below => line("below", both_names)
    :above => line("above", both_names)
  }
}

spec fn name_at(site: Site, at: Int) -> [u8] {
  if 0 <= at < site.names.size { site.names[at].bytes } else { [] }
}

pub spec fn totals_text(site: Site, plan: [Int]) -> [u8] {
  require plan.size == site.stations.size

  sums_text(
    site,
    plan_cut(site.stations, plan),
    plan_fill(site.stations, plan),
    plan_walls(site.links, plan),
    plan_setup(site, plan),
    plan_cost(site, plan),
  )
}

pub spec fn sums_text(site: Site, cut: Int, fill: Int, walls: Int, setup: Int, cost: Int) -> [u8] {
  is_priced = any link in site.links { link.price.bands.size > 0 }
  line("cut", numeral(cut, 4))
    + line("fill", numeral(fill, 4))
    + line("net", numeral(fill - cut, 4))
    + (if is_priced { line("walls", numeral(walls, 6)) } else { [] })
    + (if site.setup_fee is none { [] } else { line("setup", numeral(setup, 6)) })
    + line("cost", numeral(cost, 6))
}

pub spec fn excess_text(excess: Int) -> [u8] { line("excess", numeral(excess, 6)) }

spec fn station_line(name: Str, first: [u8], second: [u8]) -> [u8] {
  line("station", name.bytes + " ".bytes + first + " ".bytes + second)
}

spec fn line(keyword: Str, rest: [u8]) -> [u8] { keyword.bytes + " ".bytes + rest + "\n".bytes }
