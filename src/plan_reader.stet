// Reads a plan file. The checks on a line are in the order that R12 gives.
import ./chain { Centimetres }
import ./fields { Fault, out_of_range, read_name, read_number }
import ./line_rules
import ./lines { Field, LineReader }
import ./numerals { number_in }

type Elevation = Int where -100_000 <= it <= 1_000_000  // centimetres

// The other lines that `solve` prints.
const ignored_keywords: List<Text> = [
  "grade", "wall", "cut", "fill", "net", "walls", "setup", "cost",
]

pub type PlanReader { names: [Text], elevations: List<Centimetres?> }
  claim @elevations.size == @names.size

pub PlanReader is LineReader {
  fn add_line(edit self, keyword: [u8], values: [Field]) {
    spec first_fault = line_rules.plan_line_fault(old @names, old @elevations, keyword, values)
    claim succeeds == (first_fault is none)
    claim if fails Fault(fault) { fault.kind == first_fault }

    // A station's line sets that station's elevation, and no line changes anything else.
    claim @names == old @names
    claim if succeeds and keyword == "station" {
      any at in 0..@names.size {
        @names[at].bytes == values[0]
          and @elevations[at] is some(elevation)
          and number_in(values[1], 2) == elevation
          and @elevations == (old @elevations).with_item_at(at, elevation)
      }
    }

    claim if keyword != "station" { @elevations == old @elevations }
    claim never panics

    if ignored_keywords.any(ignored => keyword == ignored.bytes) { return }
    if keyword != "station" { fail Fault(:malformed, "expected station") }
    if values.size < 2 { fail Fault(:missing, "too few fields") }
    name = read_name(values[0])
    elevation = Elevation.of(read_number(values[1], "ELEV", 2)) else fail out_of_range("ELEV")
    at = @names.find(name) else fail Fault(:unknown, "the site has no station {name}")
    if @elevations[at] is not none { fail Fault(:malformed, "station {name} is repeated") }
    @elevations[at] = elevation
  }

  // The elevations, in the site's order.
  fn finish(take self) -> List<Centimetres> {
    claim succeeds == every elevation in @elevations { elevation is not none }
    claim if fails Fault(fault) { fault.kind == :missing }
    claim if succeeds {
      result.size == @names.size and every at in 0..result.size { @elevations[at] == result[at] }
    }

    List.filled_by(@names.size, at => {
      @elevations[at] else fail Fault(:missing, "station {@names[at]} has no elevation")
    })
  }
}

// `names` are the site's stations, in order.
pub fn PlanReader.new(names: [Text]) -> PlanReader {
  claim result.names == names, every elevation in result.elevations { elevation is none }

  PlanReader { names, elevations: List.filled(names.size, none) }
}
