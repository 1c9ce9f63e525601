// What a wall costs (R13). Costs are in millionths, as those of earthwork are.
import ./units { Fee, Height, Length, Rate }

// The difference between any two elevations, in centimetres.
pub type Rise = Int where -2_000_000 <= it <= 2_000_000

pub data Band { over: Height, rate: Rate, fee: Fee }

pub data Price { length: Length, bands: List<Band> }

// What a grade or an unpriced wall has.
pub const no_price = Price { length: 0, bands: [] }

pub fn Price.cost_at(self, rise: Rise) -> Int {
  claim result == wall_cost(self, rise)

  // No wall earns money, and nobody pays for one that has no height.
  claim result >= 0
  claim if rise <= 0 { result == 0 }

  band = @band_at(rise) else return 0
  10_000 * band.fee + band.rate * @length * rise
}

fn Price.band_at(self, rise: Rise) -> Band? { @bands.last_where(band => band.over < 10 * rise) }

pub spec fn wall_cost(price: Price, rise: Int) -> Int { cost_by(price.bands, price.length, rise) }

spec fn cost_by(bands: [Band], length: Int, rise: Int) -> Int {
  band = bands.last() else return 0
  if 10 * rise <= band.over { return cost_by(bands[..bands.size - 1], length, rise) }
  face = length * rise  // ten-thousandths of a square metre
  band.fee * 10_000 + band.rate * face
}
