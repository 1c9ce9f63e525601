// Reads a plan file. The checks on a line are in the order that R12 gives.
import ./chain { Centimetres }
import ./fields { Fault, out_of_range, read_name, read_number }
import ./lines { Field }

type Elevation = Int where -100_000 <= it <= 1_000_000  // centimetres

// The other lines that `solve` prints.
const ignored_keywords: List<Text> = ["grade", "wall", "cut", "fill", "net", "cost"]

pub type PlanReader { names: [Text], elevations: List<Centimetres?> }

// `names` are the site's stations, in order.
pub fn PlanReader.new(names: [Text]) -> PlanReader {
  PlanReader { names, elevations: List.filled(names.size, none) }
}

pub fn PlanReader.add_line(edit self, keyword: [u8], values: [Field]) {
  if ignored_keywords.any(ignored => keyword == ignored.bytes) { return }
  if keyword != "station" { fail Fault(:malformed, "expected station") }
  if values.size < 2 { fail Fault(:missing, "too few fields") }
  name = read_name(values[0])
  elevation = Elevation.of(read_number(values[1], "ELEV", 2)) else fail out_of_range("ELEV")
  at = @names.find(name) else fail Fault(:unknown, "the site has no station {name}")
  if @elevations[at] is not none { fail Fault(:malformed, "station {name} is repeated") }
  @elevations[at] = elevation
}

// The elevations, in the site's order.
pub fn PlanReader.finish(self) -> List<Centimetres> {
  List.filled_by(@names.size, at => {
    @elevations[at] else fail Fault(:missing, "station {@names[at]} has no elevation")
  })
}
