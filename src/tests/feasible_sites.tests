// Builds sites that are always feasible, by putting limits around a hidden plan. Their ranges may
// be 100 m wide, which is too many plans for the model to try, so use them to test a property of an
// answer, such as P6 or P7. To compare with the model, use model_sites.tests.
import ../units { Area, Fee, Length, Rate, Weight }

pub type Metres = Decimal(3)
type Tenths = Decimal(1)
type Hundredths = Decimal(2)

pub type Move = Int where -50_000 <= it <= 50_000  // millimetres
pub type Rise = Int where -1000 <= it <= 1000  // centimetres
pub type Room = Int where 0 <= it <= 30_000  // millimetres between the hidden plan and a limit

// A wall's price. Each band begins a step above the one before.
pub data WallPrice { length: Length, bands: Bands }
pub type Bands = List<(Step, Rate, Fee)> where 1 <= it.size <= 4
pub type Step = Int where 1 <= it <= 12_500  // millimetres

// A station, and the link in front of it.
pub data Section {
  is_wall: Bool,
  price: WallPrice?,
  rise: Rise,
  rise_room: (Room, Room),
  move: Move,
  area: Area,
  weights: (Weight, Weight),
  room_below: Room?,
  room_above: Room?,
}

pub type Sections = List<Section> where 1 <= it.size <= 12

// Sets LOW and HIGH of one station both to `level`, in millimetres, or to `-` if that's none.
pub data Pin { station: Int, level: Int? }

pub fn site_text(sections: [Section], pin: Pin? = none, setup_fee: Fee? = none) -> Text {
  var text = "", level = 0
  if setup_fee is some(fee) { text.add("setup {Hundredths.units(fee)}\n") }
  for at, section in sections {
    if at > 0 {
      rise = 10 * if section.is_wall { section.rise.abs() } else { section.rise }
      level += rise
      text.add(link_line(section, rise - section.rise_room.0, rise + section.rise_room.1))
    }

    bounds = if pin is some(pinned) and pinned.station == at {
      "{bound(pinned.level)} {bound(pinned.level)}"
    } else {
      low = bound(section.room_below.map(room => level - room))
      "{low} {bound(section.room_above.map(room => level + room))}"
    }

    ground = Metres.units(level - section.move)
    weights = "{Hundredths.units(section.weights.0)} {Hundredths.units(section.weights.1)}"
    text.add("station s{at} {Tenths.units(section.area)} {ground} {weights} {bounds}\n")
  }

  text
}

fn link_line(section: Section, least: Int, greatest: Int) -> Text {
  if section.is_wall {
    price_fields = section.price.map(price => price.text()) else ""
    return "wall {Metres.units(max(least, 0))} {Metres.units(greatest)} {price_fields}\n"
  }

  // Over 70 m, a hundredth of a percent is 7 mm.
  "grade 70 {Hundredths.units(least.floor_div(7))} {Hundredths.units(greatest.ceil_div(7))}\n"
}

fn WallPrice.text(self) -> Text {
  var text = Hundredths.units(@length).text(), over = -1
  for (step, rate, fee) in @bands {
    over += step
    text.add(" {Metres.units(over)} {Hundredths.units(rate)} {Hundredths.units(fee)}")
  }

  text
}

fn bound(level: Int?) -> Text {
  if level is some(millimetres) { Metres.units(millimetres).text() } else { "-" }
}
