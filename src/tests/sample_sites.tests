// Builds feasible sites from generated values, by putting limits around a hidden plan.
import ../units { Area, Fee, Length, Rate, Weight }

pub type Metres = Decimal(3)
type Tenths = Decimal(1)
type Hundredths = Decimal(2)

pub type Move = Int where -50_000 <= it <= 50_000  // millimetres
pub type Rise = Int where -1000 <= it <= 1000  // centimetres
pub type Room = Int where 0 <= it <= 30_000  // millimetres between the hidden plan and a limit

// A wall's price. Each band begins a step above the one before.
pub data Quote { length: Length, bands: Bands }
pub type Bands = List<(Step, Rate, Fee)> where 1 <= it.size <= 4
pub type Step = Int where 1 <= it <= 12_500  // millimetres

// A station, and the link in front of it.
pub data Piece {
  is_wall: Bool,
  quote: Quote?,
  rise: Rise,
  rise_room: (Room, Room),
  move: Move,
  area: Area,
  weights: (Weight, Weight),
  room_below: Room?,
  room_above: Room?,
}

pub type Pieces = List<Piece> where 1 <= it.size <= 12

// Sets LOW and HIGH of one station both to `level`, in millimetres, or to `-` if that's none.
pub data Pin { station: Int, level: Int? }

pub fn site_text(pieces: [Piece], pin: Pin? = none) -> Text {
  var text = "", level = 0
  for at, piece in pieces {
    if at > 0 {
      rise = 10 * if piece.is_wall { piece.rise.abs() } else { piece.rise }
      level += rise
      text.add(link_line(piece, rise - piece.rise_room.0, rise + piece.rise_room.1))
    }

    bounds = if pin is some(pinned) and pinned.station == at {
      "{bound(pinned.level)} {bound(pinned.level)}"
    } else {
      low = bound(piece.room_below.map(room => level - room))
      "{low} {bound(piece.room_above.map(room => level + room))}"
    }

    ground = Metres.units(level - piece.move)
    weights = "{Hundredths.units(piece.weights.0)} {Hundredths.units(piece.weights.1)}"
    text.add("station s{at} {Tenths.units(piece.area)} {ground} {weights} {bounds}\n")
  }

  text
}

fn link_line(piece: Piece, least: Int, greatest: Int) -> Text {
  if piece.is_wall {
    price = piece.quote.map(quote => quote.text()) else ""
    return "wall {Metres.units(max(least, 0))} {Metres.units(greatest)} {price}\n"
  }

  // Over 70 m, a hundredth of a percent is 7 mm.
  "grade 70 {Hundredths.units(least.floor_div(7))} {Hundredths.units(greatest.ceil_div(7))}\n"
}

fn Quote.text(self) -> Text {
  var text = Hundredths.units(@length).text(), over = -1
  for (step, rate, fee) in @bands {
    over += step
    text.add(" {Metres.units(over)} {Hundredths.units(rate)} {Hundredths.units(fee)}")
  }

  text
}

fn bound(level: Int?) -> Text {
  if level is some(millimetres) { Metres.units(millimetres).text() } else { "-" }
}
