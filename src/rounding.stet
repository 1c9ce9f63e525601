// Rounds the limits as written inward, to whole centimetres (R2 to R4).
//
// Each end has a claim of its own, because `check` says which end a plan breaks even when the span
// is empty (R9). A claim about `has` alone would let one empty span stand for any other.
import ./chain { Span }
import ./units { Height, Level, Run, Slope }

const max_move_millimetres = 50_000

// The elevations that a station may take, whatever its neighbours do.
pub fn window(ground: Level, low: Level?, high: Level?) -> Span {
  claim every z: Int {
    result.has(z)
      == (-50_000 <= 10 * z - ground <= 50_000
        and (if low is some(bound) { bound <= 10 * z })
        and (if high is some(bound) { 10 * z <= bound }))
  }

  claim every z: Int {
    (z < result.least) == (10 * z < ground - 50_000 or (low is some(bound) and 10 * z < bound))
  }

  claim every z: Int {
    (z > result.greatest) == (10 * z > ground + 50_000 or (high is some(bound) and 10 * z > bound))
  }

  claim never panics

  var lowest = ground - max_move_millimetres, highest = ground + max_move_millimetres
  if low is some(bound) { lowest = max(lowest, bound) }
  if high is some(bound) { highest = min(highest, bound) }
  Span { least: lowest.ceil_div(10), greatest: highest.floor_div(10) }
}

pub fn wall_rises(least: Height, greatest: Height) -> Span {
  claim every rise: Int { result.has(rise) == (least <= 10 * rise <= greatest) }
  claim every rise: Int { (rise < result.least) == (10 * rise < least) }
  claim every rise: Int { (rise > result.greatest) == (10 * rise > greatest) }
  claim never panics

  Span { least: least.ceil_div(10), greatest: greatest.floor_div(10) }
}

pub fn grade_rises(run: Run, least: Slope, greatest: Slope) -> Span {
  // P3
  claim every rise: Int {
    result.has(rise) == (run * least <= 100_000 * rise <= run * greatest)
  }

  claim every rise: Int { (rise < result.least) == (100_000 * rise < run * least) }
  claim every rise: Int {
    (rise > result.greatest) == (100_000 * rise > run * greatest)
  }

  claim never panics

  Span { least: (run * least).ceil_div(100_000), greatest: (run * greatest).floor_div(100_000) }
}
