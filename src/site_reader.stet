// Reads a site file. The checks on a line are in the order that R12 gives.
import ./chain { Span }
import ./earthwork { Station }
import ./fields { Fault, out_of_range, read_name, read_number }
import ./line_rules
import ./lines { Field, LineReader }
import ./rounding
import ./site { Draft, Link, LinkKind, Site }
import ./units { Area, Fee, Height, Length, Level, Rate, Run, Slope, Weight }
import ./walls { Band, Price, no_price }

const max_stations = 500
const max_bands = 4
const band_size = 3  // OVER RATE FEE

// NAME AREA GROUND CUT FILL, and then perhaps LOW HIGH.
const station_value_counts = [5, 7]

// MIN MAX, or else MIN MAX LENGTH and at least one band.
const wall_value_counts: List<Int> = [2] + List.filled_by(max_bands, at => 3 + (at + 1) * band_size)

// The splitter keeps more fields than the longest valid line has, so one too many is always seen.
claim every count in wall_value_counts { 1 + count < lines.kept_fields }

pub type SiteReader { draft: Draft = Draft {} }
  claim @draft.names.size == @draft.stations.size
  claim @draft.links.size <= @draft.stations.size <= @draft.links.size + 1
  claim @draft.stations.size <= 500
  claim every i in 0..@draft.names.size {
    every j in 0..i { @draft.names[j] != @draft.names[i] }
  }

pub SiteReader is LineReader {
  fn add_line(edit self, keyword: [u8], values: [Field]) {
    spec first_fault = line_rules.site_line_fault(old @draft, keyword, values)
    claim succeeds == (first_fault is none)
    claim if fails Fault(fault) { fault.kind == first_fault }

    // A line adds just what it says, and leaves the earlier ones alone.
    claim if succeeds and keyword == "station" {
      @draft.names.last() is some(name)
        and @draft.stations.last() is some(station)
        and name.bytes == values[0]
        and line_rules.describes_station(values, station)
        and @draft.names == old @draft.names + [name]
        and @draft.stations == old @draft.stations + [station]
        and @draft == Draft { ..old @draft, names: @draft.names, stations: @draft.stations }
    }

    claim if succeeds and (keyword == "grade" or keyword == "wall") {
      @draft.links.last() is some(link)
        and line_rules.describes_link(keyword, values, link)
        and @draft.links == old @draft.links + [link]
        and @draft == Draft { ..old @draft, links: @draft.links }
    }

    claim if succeeds and keyword == "setup" {
      @draft.setup_fee is some(fee)
        and line_rules.describes_setup(values, fee)
        and @draft == Draft { ..old @draft, setup_fee: fee }
    }

    claim never panics

    if keyword == "station" {
      @add_station(values)
    } else if keyword == "grade" {
      @add_link(:grade, values)
    } else if keyword == "wall" {
      @add_link(:wall, values)
    } else if keyword == "setup" {
      @add_setup(values)
    } else {
      fail Fault(:malformed, "expected setup, station, grade or wall")
    }
  }

  fn finish(take self) -> Site {
    claim succeeds == (@draft.stations.size == @draft.links.size + 1)
    claim if fails Fault(fault) { fault.kind == :missing }
    claim if succeeds { result == @draft }

    if @draft.stations.is_empty() { fail Fault(:missing, "the site has no station") }
    if @needs_station() { fail Fault(:missing, "the site ends in a link") }
    @draft
  }
}

pub fn SiteReader.new() -> SiteReader {
  claim result.draft.setup_fee is none

  SiteReader {}
}

fn SiteReader.needs_station(self) -> Bool { @draft.stations.size == @draft.links.size }

fn SiteReader.add_setup(edit self, values: [Field]) {
  if not @draft.stations.is_empty() {
    fail Fault(:malformed, "setup must come before the first station")
  }

  if @draft.setup_fee is not none { fail Fault(:malformed, "setup is repeated") }
  check_count(values, [1])
  @draft.setup_fee = read_fee(values[0])
}

fn SiteReader.add_station(edit self, values: [Field]) {
  if not @needs_station() { fail Fault(:malformed, "expected a grade or a wall") }
  check_count(values, station_value_counts)
  name = read_name(values[0])
  area = Area.of(read_number(values[1], "AREA", 1)) else fail out_of_range("AREA")
  ground = read_level(values[2], "GROUND")
  cut_weight = read_weight(values[3], "CUT")
  fill_weight = read_weight(values[4], "FILL")
  window = read_window(ground, values[5..])
  if @draft.names.has(name) { fail Fault(:malformed, "station {name} is repeated") }
  if @draft.stations.size == max_stations {
    fail Fault(:limit, "more than {max_stations} stations")
  }

  @draft.names.push(name)
  @draft.stations.push(Station { ground, area, cut_weight, fill_weight, window })
}

fn SiteReader.add_link(edit self, kind: LinkKind, values: [Field]) {
  if @needs_station() { fail Fault(:malformed, "expected a station") }
  (rises, price) = match kind {
    :grade => (read_grade(values), no_price)
    :wall => read_wall(values)
  }

  @draft.links.push(Link { kind, rises, price })
}

// `bounds` is LOW and HIGH, or is empty.
fn read_window(ground: Level, bounds: [Field]) -> Span {
  if bounds.is_empty() { return rounding.window(ground, none, none) }
  low = read_bound(bounds[0], "LOW")
  high = read_bound(bounds[1], "HIGH")
  if low is some(least) and high is some(greatest) and least > greatest {
    fail Fault(:malformed, "LOW is above HIGH")
  }

  rounding.window(ground, low, high)
}

fn read_grade(values: [Field]) -> Span {
  check_count(values, [3])
  run = Run.of(read_number(values[0], "RUN", 3)) else fail out_of_range("RUN")
  least = read_slope(values[1], "MIN")
  greatest = read_slope(values[2], "MAX")
  check_order(least, greatest)
  rounding.grade_rises(run, least, greatest)
}

fn read_wall(values: [Field]) -> (Span, Price) {
  claim succeeds == (line_rules.wall_fault(values) is none)
  claim if fails Fault(fault) { fault.kind == line_rules.wall_fault(values) }
  claim if succeeds { line_rules.describes_wall(values, result.0, result.1) }

  check_count(values, wall_value_counts)
  least = read_height(values[0], "MIN")
  greatest = read_height(values[1], "MAX")
  price = read_price(values[2..])
  check_order(least, greatest)
  for at in 1..price.bands.size {
    if price.bands[at].over <= price.bands[at - 1].over {
      fail Fault(:malformed, "OVER isn't above the one before")
    }
  }

  (rounding.wall_rises(least, greatest), price)
}

// `quote` is LENGTH and the bands, or is empty.
fn read_price(quote: [Field]) -> Price {
  require quote.is_empty() or (quote.size - 1) % band_size == 0
  claim succeeds == (line_rules.price_fault(quote) is none)
  claim if fails Fault(fault) { fault.kind == line_rules.price_fault(quote) }
  claim if succeeds { line_rules.describes_price(quote, result) }

  if quote.is_empty() { return no_price }
  length = Length.of(read_number(quote[0], "LENGTH", 2)) else fail out_of_range("LENGTH")
  band_values = quote[1..]
  band_count = band_values.size / band_size
  var bands = List<Band>()
  for at in 0..band_count {
    invariant bands.size == at, line_rules.describes_bands(quote, bands)
    invariant line_rules.bands_fault(quote, at) is none

    proof line_rules.first_fault_stays(quote, at + 1, band_count)
    bands.push(read_band(band_values[at * band_size..(at + 1) * band_size]))
  }

  Price { length, bands }
}

fn read_band(values: [Field]) -> Band {
  require values.size == band_size
  claim succeeds == (line_rules.band_fault(values) is none)
  claim if fails Fault(fault) { fault.kind == line_rules.band_fault(values) }
  claim if succeeds { line_rules.describes_band(values, result) }

  over = read_height(values[0], "OVER")
  rate = Rate.of(read_number(values[1], "RATE", 2)) else fail out_of_range("RATE")
  fee = read_fee(values[2])
  Band { over, rate, fee }
}

// R12: a count that lies between two allowed ones is too few.
fn check_count(values: [Field], allowed: [Int]) {
  if allowed.has(values.size) { return }
  if allowed.any(count => values.size < count) { fail Fault(:missing, "too few fields") }
  fail Fault(:malformed, "too many fields")
}

fn check_order(least: Int, greatest: Int) {
  if least > greatest { fail Fault(:malformed, "MIN is above MAX") }
}

fn read_bound(field: [u8], label: Str) -> Level? {
  if field == "-" { none } else { read_level(field, label) }
}

fn read_level(field: [u8], label: Str) -> Level {
  Level.of(read_number(field, label, 3)) else fail out_of_range(label)
}

fn read_weight(field: [u8], label: Str) -> Weight {
  Weight.of(read_number(field, label, 2)) else fail out_of_range(label)
}

fn read_slope(field: [u8], label: Str) -> Slope {
  Slope.of(read_number(field, label, 2)) else fail out_of_range(label)
}

fn read_height(field: [u8], label: Str) -> Height {
  Height.of(read_number(field, label, 3)) else fail out_of_range(label)
}

fn read_fee(field: [u8]) -> Fee {
  Fee.of(read_number(field, "FEE", 2)) else fail out_of_range("FEE")
}
