// Writes what the commands print.
import ./bill { Totals }
import ./breaches { Breach }
import ./chain { Centimetres, Span }
import ./layout
import ./numerals { digits_are_one_byte_each, numeral, point_splits_digits }
import ./site { Site }

pub fn solution(site: Site, plan: [Centimetres]) -> Text {
  require plan.size == site.stations.size
  claim result.bytes == layout.solution_text(site, plan)

  var text = ""
  for at, elevation in plan {
    invariant text.bytes == layout.chain_lines(site, plan, at)

    if at > 0 { text.add(link_line(site, plan, at)) }

    // Taking the two lines one at a time keeps the proof's search short.
    prove text.bytes == layout.chain_lines(site, plan, at) + layout.link_before(site, plan, at)
    move = site.stations[at].move_to(elevation)
    text.add("station {site.names[at]} {fixed(elevation, 2)} {fixed(move, 3)}\n")
  }

  text + total_lines(site, bill.totals(site, plan))
}

// The line of the link in front of station `at`.
fn link_line(site: Site, plan: [Centimetres], at: Int) -> Text {
  require plan.size == site.stations.size, 0 < at < plan.size
  claim result.bytes == layout.link_before(site, plan, at)

  rise = plan[at] - plan[at - 1]
  link = site.links[at - 1]
  cost = if link.price.is_given() { " {fixed(link.price.cost_at(rise), 6)}" } else { "" }
  "{link.kind.name} {fixed(rise, 2)}{cost}\n"
}

pub fn ranges(site: Site, spans: [Span]) -> Text {
  require spans.size == site.stations.size
  claim result.bytes == layout.ranges_text(site, spans)

  var text = ""
  for at, span in spans {
    invariant text.bytes == layout.ranges_text(site, spans[..at])

    text.add("station {site.names[at]} {fixed(span.least, 2)} {fixed(span.greatest, 2)}\n")
  }

  text
}

pub fn passed_check(site: Site, totals: Totals, least_cost: i128) -> Text {
  claim result.bytes
    == layout.sums_text(site, totals.cut, totals.fill, totals.walls, totals.setup, totals.cost)
      + layout.excess_text(totals.cost - least_cost)

  total_lines(site, totals) + "excess {fixed(totals.cost - least_cost, 6)}\n"
}

pub fn failed_check(site: Site, found: [Breach], totals: Totals) -> Text {
  claim result.bytes
    == layout.breaches_text(site, found)
      + layout.sums_text(site, totals.cut, totals.fill, totals.walls, totals.setup, totals.cost)

  var text = ""
  for at, breach in found {
    invariant text.bytes == layout.breaches_text(site, found[..at])

    name = site.names[breach.station]
    text.add(match breach.kind {
      :low | :high => "{breach.kind.name} {name}\n"
      :below | :above => "{breach.kind.name} {name} {site.names[breach.station + 1]}\n"
    })
  }

  text + total_lines(site, totals)
}

fn total_lines(site: Site, totals: Totals) -> Text {
  claim result.bytes
    == layout.sums_text(site, totals.cut, totals.fill, totals.walls, totals.setup, totals.cost)

  "cut {fixed(totals.cut, 4)}\n"
    + "fill {fixed(totals.fill, 4)}\n"
    + "net {fixed(totals.fill - totals.cut, 4)}\n"
    + (if site.has_prices() { "walls {fixed(totals.walls, 6)}\n" } else { "" })
    + (if site.setup_fee is not none { "setup {fixed(totals.setup, 6)}\n" } else { "" })
    + "cost {fixed(totals.cost, 6)}\n"
}

// Writes a number that's given in units of its last place. A Decimal is too narrow for a cost.
fn fixed(units: i128, places: Size) -> Text {
  require places >= 1
  claim result.bytes == numeral(units, places)

  sign = if units < 0 { "-" } else { "" }
  digits = units.abs().text().pad_start(places + 1, '0')
  point = digits.size - places
  proof digits_are_one_byte_each(decimal(units.abs()))
  prove digits.bytes == zero_padded(units.abs(), places + 1)
  proof point_splits_digits(units.abs(), places)
  "{sign}{digits[..point]}.{digits[point..]}"
}
