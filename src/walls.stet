// What a wall costs (R13). Costs are in millionths, as those of earthwork are.
import ./chain { Span }
import ./units { Fee, Height, Length, Rate }

// The difference between any two elevations, in centimetres.
pub type Rise = Int where -2_000_000 <= it <= 2_000_000

pub data Band { over: Height, rate: Rate, fee: Fee }

pub data Price { length: Length, bands: List<Band> }

// Some rises that are all in one band, or in none, and what each centimetre more costs there.
pub data Stretch { rises: Span, step_cost: StepCost }
type StepCost = Int where 0 <= it <= 100_000_000_000

// What a grade or an unpriced wall has.
pub const no_price = Price { length: 0, bands: [] }

pub fn Price.is_given(self) -> Bool { not @bands.is_empty() }

pub fn Price.cost_at(self, rise: Rise) -> Int {
  claim result == wall_cost(self, rise)

  // No wall earns money, and nobody pays for one that has no height.
  claim result >= 0
  claim if rise <= 0 { result == 0 }

  band = @band_at(rise) else return 0
  10_000 * band.fee + band.rate * @length * rise
}

// The front of `rises`, up to where another band begins.
pub fn Price.first_stretch(self, rises: Span) -> Stretch {
  require not rises.is_empty()
  claim rises.least == result.rises.least <= result.rises.greatest <= rises.greatest
  claim is_even(self, result)

  var greatest = rises.greatest
  for band in @bands {
    if band.over >= 10 * rises.least { greatest = min(greatest, band.over / 10) }
  }

  step_cost = if @band_at(rises.least) is some(band) { band.rate * @length } else { 0 }
  prove every rise in rises.least..=greatest {
    wall_cost(self, rise) == wall_cost(self, rises.least) + step_cost * (rise - rises.least)
  } by {
    one_band_is_even(@bands, @length, rises.least, rise)
  }

  Stretch { rises: Span { ..rises, greatest }, step_cost }
}

// Whether the cost grows by the same step all through `stretch`.
pub spec fn is_even(price: Price, stretch: Stretch) -> Bool {
  least = stretch.rises.least
  every rise in least..=stretch.rises.greatest {
    wall_cost(price, rise) == wall_cost(price, least) + stretch.step_cost * (rise - least)
  }
}

fn Price.band_at(self, rise: Rise) -> Band? { @bands.last_where(band => band.over < 10 * rise) }

pub spec fn wall_cost(price: Price, rise: Int) -> Int { cost_by(price.bands, price.length, rise) }

spec fn cost_by(bands: [Band], length: Int, rise: Int) -> Int {
  band = bands.last() else return 0
  if 10 * rise <= band.over { return cost_by(bands[..bands.size - 1], length, rise) }
  face = length * rise  // ten-thousandths of a square metre
  band.fee * 10_000 + band.rate * face
}

// Whether the rises from `least` to `greatest` are all over the same bands.
spec fn are_decided(bands: [Band], least: Int, greatest: Int) -> Bool {
  every band in bands { band.over < 10 * least or 10 * greatest <= band.over }
}

proof fn one_band_is_even(bands: [Band], length: Int, least: Int, rise: Int) {
  require least <= rise, are_decided(bands, least, rise)

  spec rate = bands.last_where(band => band.over < 10 * least)?.rate else 0
  claim cost_by(bands, length, rise)
    == cost_by(bands, length, least) + rate * length * (rise - least)

  if bands.size > 0 {
    one_band_is_even(bands[..bands.size - 1], length, least, rise)
  }
}
