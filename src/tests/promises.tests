// The promises that SPEC.md leaves to tests, P6 and P7.
import decimal
import server/scenarios { run_command }
import ../main { with_tool }
import ../units { Fee }
import ./commands { printed, run_on }
import ./model
import ./feasible_sites { Metres, Sections, Pin, site_text }

test "P6: check passes what solve prints, with no excess" (sections: Sections, setup_fee: Fee?)
    with scenarios {
  with_tool(() => {
    solved = run_on("solve", site_text(sections, setup_fee: setup_fee))
    expect solved.exit_code == 0
    is_priced = sections[1..].any(section => section.is_wall and section.price is not none)
    line_count = (if is_priced { 5 } else { 4 }) + (if setup_fee is none { 0 } else { 1 })
    totals = solved.stdout.lines().last_items(line_count).join("\n")
    expect run_command("check s.txt -", input: solved.stdout)
      == printed("{totals}\nexcess 0.000000\n")
  })
}

// The last two fields of a station's line, in millimetres: LOW and HIGH, or LOWEST and HIGHEST.
fn ends_in(text: Str, station: Int) -> List<Int?> {
  lines = text.lines()
  line =
    lines.first_where(line => line.starts_with("station s{station} ")) else panic("it has a line")
  line.words().list().last_items(2).map(word => Metres.read(word).map(level => level.units))
}

// Pins a station at `level`, in millimetres, and expects a plan that puts it there.
fn expect_built_at(level: Int, station: Int, sections: Sections) {
  site = site_text(sections, Pin { station, level })
  solved = run_on("solve", site)
  expect model.refusal(site) is none
  expect solved.exit_code == 0
  expect solved.stdout.contains("station s{station} {decimal.text(level / 10, 2)} ")
}

test "P7: both ends of a range can be built, and nothing beyond them" (sections: Sections, pick: u8)
    with scenarios {
  station = Int(pick) % sections.size
  site = site_text(sections)
  with_tool(() => {
    range = ends_in(run_on("ranges", site).stdout, station)
    unbounded =
      ends_in(run_on("ranges", site_text(sections, Pin { station, level: none })).stdout, station)
    for side, outward in [-10, 10] {
      end = range[side] else panic("a range has two ends")
      expect_built_at(end, station, sections)

      // Pinning replaces the station's own bound, so it frees an end that only that bound held.
      is_at_own_bound = ends_in(site, station)[side] is some(bound) and (bound - end).abs() < 10
      is_freed = is_at_own_bound and unbounded[side] != end
      if is_freed {
        expect_built_at(end + outward, station, sections)
      } else {
        beyond = site_text(sections, Pin { station, level: end + outward })
        expect model.refusal(beyond) == run_on("solve", beyond)
      }
    }
  })
}

test "a station's own bound ends its range, though pinning the station past it is feasible"
    with scenarios {
  with_tool(() => {
    expect run_on("ranges", "station a 0 0 0 0 - 0") == printed("station a -50.00 0.00\n")
    expect run_on("solve", "station a 0 0 0 0 0.01 0.01").exit_code == 0
  })
}
