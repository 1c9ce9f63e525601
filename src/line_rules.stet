// Which lines the two files may have, and what they say (R11, R12). Only claims use this, so the
// places and ranges are taken from the spec's table again, and not from the code's types.
import ./chain { Centimetres, Span }
import ./earthwork { Station }
import ./fields { FaultKind, is_name }
import ./lines { Field }
import ./numerals { number_in }
import ./site { Draft, Link }
import ./walls { Band, Price }

// The first fault of a site's line, after the lines that made `draft`.
pub spec fn site_line_fault(draft: Draft, keyword: [u8], values: [Field]) -> FaultKind? {
  follows_station = draft.names.size != draft.links.size
  is_first = draft.names.size == 0 and draft.setup_fee is none
  if keyword == "station" and not follows_station { return station_fault(draft.names, values) }
  if keyword == "grade" and follows_station { return grade_fault(values) }
  if keyword == "wall" and follows_station { return wall_fault(values) }
  if keyword == "setup" and is_first { return setup_fault(values) }
  :malformed
}

spec fn setup_fault(values: [Field]) -> FaultKind? {
  if values.size == 0 { return :missing }
  if values.size > 1 { return :malformed }
  number_fault(values[0], 2, 0, 100_000_000)
}

spec fn station_fault(names: [Text], values: [Field]) -> FaultKind? {
  if values.size < 5 or values.size == 6 { return :missing }
  if values.size > 7 or not is_name(values[0]) { return :malformed }
  number_fault(values[1], 1, 0, 1_000_000)
    else level_fault(values[2])
    else number_fault(values[3], 2, 0, 100_000)
    else number_fault(values[4], 2, 0, 100_000)
    else bounds_fault(values[5..])
    else fault_if(any name in names { name.bytes == values[0] }, :malformed)
    else fault_if(names.size == 500, :limit)
}

spec fn bounds_fault(bounds: [Field]) -> FaultKind? {
  [low, high] = bounds else return none
  (if low == "-" { none } else { level_fault(low) })
    else (if high == "-" { none } else { level_fault(high) })
    else order_fault(low, high, 3)
}

spec fn grade_fault(values: [Field]) -> FaultKind? {
  if values.size < 3 { return :missing }
  if values.size > 3 { return :malformed }
  number_fault(values[0], 3, 1, 1_000_000)
    else number_fault(values[1], 2, -10_000, 10_000)
    else number_fault(values[2], 2, -10_000, 10_000)
    else order_fault(values[1], values[2], 2)
}

pub spec fn wall_fault(values: [Field]) -> FaultKind? {
  if values.size > 15 { return :malformed }
  if values.size is not 2 | 6 | 9 | 12 | 15 { return :missing }
  number_fault(values[0], 3, 0, 50_000)
    else number_fault(values[1], 3, 0, 50_000)
    else price_fault(values[2..])
    else order_fault(values[0], values[1], 3)
    else overs_fault(values[2..])
}

// Here and below, `quote` is LENGTH and the bands, or is empty.
pub spec fn price_fault(quote: [Field]) -> FaultKind? {
  if quote.size == 0 { return none }
  number_fault(quote[0], 2, 0, 100_000) else bands_fault(quote, band_count(quote))
}

spec fn band_count(quote: [Field]) -> Int { quote.size / 3 }

// The first fault in the first `count` bands.
pub spec fn bands_fault(quote: [Field], count: Int) -> FaultKind? {
  if count <= 0 or 3 * count >= quote.size { return none }
  bands_fault(quote, count - 1) else band_fault(quote[3 * count - 2..3 * count + 1])
}

pub proof fn first_fault_stays(quote: [Field], count: Int, more: Int) {
  require count <= more, 3 * more < quote.size
  claim if bands_fault(quote, count) is some(kind) { bands_fault(quote, more) == kind }
}

pub spec fn band_fault(values: [Field]) -> FaultKind? {
  require values.size == 3

  number_fault(values[0], 3, 0, 50_000)
    else number_fault(values[1], 2, 0, 1_000_000)
    else number_fault(values[2], 2, 0, 100_000_000)
}

spec fn overs_fault(quote: [Field]) -> FaultKind? {
  is_out_of_order = any i in 1..band_count(quote) {
    number_in(quote[3 * i - 2], 3) is some(before)
      and number_in(quote[3 * i + 1], 3) is some(over)
      and over <= before
  }

  fault_if(is_out_of_order, :malformed)
}

// The first fault of a plan's line. `elevations` has those read so far, beside the site's `names`.
pub spec fn plan_line_fault(
  names: [Text],
  elevations: [Centimetres?],
  keyword: [u8],
  values: [Field],
) -> FaultKind? {
  require elevations.size == names.size

  if keyword == "grade"
      or keyword == "wall"
      or keyword == "cut"
      or keyword == "fill"
      or keyword == "net"
      or keyword == "walls"
      or keyword == "setup"
      or keyword == "cost" {
    return none
  }

  if keyword != "station" { return :malformed }
  if values.size < 2 { return :missing }
  if not is_name(values[0]) { return :malformed }
  if number_fault(values[1], 2, -100_000, 1_000_000) is some(kind) { return kind }
  at = names.find_where(name => name.bytes == values[0]) else return :unknown
  fault_if(elevations[at] is not none, :malformed)
}

spec fn level_fault(field: [u8]) -> FaultKind? { number_fault(field, 3, -500_000, 9_000_000) }

spec fn number_fault(field: [u8], places: Int, least: Int, greatest: Int) -> FaultKind? {
  number = number_in(field, places) else return :malformed
  fault_if(number < least or number > greatest, :limit)
}

spec fn order_fault(first: [u8], second: [u8], places: Int) -> FaultKind? {
  fault_if((try number_in(first, places)) > (try number_in(second, places)), :malformed)
}

spec fn fault_if(is_wrong: Bool, kind: FaultKind) -> FaultKind? {
  if is_wrong { kind } else { none }
}

pub spec fn describes_setup(values: [Field], fee: Int) -> Bool {
  values is [field] and number_in(field, 2) == fee
}

// Whether `station` is the one that a line's values describe.
pub spec fn describes_station(values: [Field], station: Station) -> Bool {
  values.size >= 5
    and number_in(values[1], 1) == station.area
    and number_in(values[2], 3) == station.ground
    and number_in(values[3], 2) == station.cut_weight
    and number_in(values[4], 2) == station.fill_weight
    and describes_window(station.ground, values[5..], station.window)
}

// R2. `bounds` is LOW and HIGH, or is empty.
spec fn describes_window(ground: Int, bounds: [Field], window: Span) -> Bool {
  low = if bounds is [field, _] { number_in(field, 3) } else { none }
  high = if bounds is [_, field] { number_in(field, 3) } else { none }
  lowest = ground - 50_000
  highest = ground + 50_000
  window.least == max(lowest, low else lowest).ceil_div(10)
    and window.greatest == min(highest, high else highest).floor_div(10)
}

pub spec fn describes_link(keyword: [u8], values: [Field], link: Link) -> Bool {
  match link.kind {
    :grade => keyword == "grade" and describes_grade(values, link.rises, link.price)
    :wall => keyword == "wall" and describes_wall(values, link.rises, link.price)
  }
}

// R3
pub spec fn describes_wall(values: [Field], rises: Span, price: Price) -> Bool {
  values.size >= 2
    and number_in(values[0], 3) is some(least)
    and number_in(values[1], 3) is some(greatest)
    and rises.least == least.ceil_div(10)
    and rises.greatest == greatest.floor_div(10)
    and describes_price(values[2..], price)
}

pub spec fn describes_price(quote: [Field], price: Price) -> Bool {
  if quote.size == 0 { return price.bands.size == 0 }
  quote.size == 1 + 3 * price.bands.size
    and number_in(quote[0], 2) == price.length
    and describes_bands(quote, price.bands)
}

// Whether `bands` are the first ones that `quote` describes.
pub spec fn describes_bands(quote: [Field], bands: [Band]) -> Bool {
  3 * bands.size < quote.size
    and every i, band in bands { describes_band(quote[3 * i + 1..3 * i + 4], band) }
}

pub spec fn describes_band(values: [Field], band: Band) -> Bool {
  values is [over, rate, fee]
    and number_in(over, 3) == band.over
    and number_in(rate, 2) == band.rate
    and number_in(fee, 2) == band.fee
}

// R4
spec fn describes_grade(values: [Field], rises: Span, price: Price) -> Bool {
  values.size == 3
    and price.bands.size == 0
    and number_in(values[0], 3) is some(run)
    and number_in(values[1], 2) is some(least)
    and number_in(values[2], 2) is some(greatest)
    and rises.least == (run * least).ceil_div(100_000)
    and rises.greatest == (run * greatest).floor_div(100_000)
}
