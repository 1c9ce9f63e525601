import ./fields { FaultKind }

// Reads lines that are separated by semicolons.
fn read_site(text: Str) -> Site {
  var reader = SiteReader.new()
  for line in text.split(';') {
    words = line.words().map(word => copy word.bytes)
    reader.add_line(words[0], words[1..])
  }

  reader.finish()
}

fn fault_of(text: Str) -> FaultKind? {
  _ = read_site(text) catch fault { return fault.kind }
  none
}

fn link_fault(link: Str) -> FaultKind? { fault_of("station a 1 0 1 1; {link}; station b 1 0 1 1") }

test "a site is read in the spec's units, with its limits rounded" {
  site = read_site("station a 1.5 2 3 4 1.004 -; grade 3.33 1.5 2; station A 0 0 0 0")
  expect site.names == ["a", "A"] and site.link_kinds == [:grade]
  expect site.links == [Span { least: 5, greatest: 6 }]
  window = Span { least: 101, greatest: 5200 }
  expect site.stations[0]
    == Station { ground: 2000, area: 15, cut_weight: 300, fill_weight: 400, window }
}

test "stations and links alternate, and a line's place is checked before its fields" {
  expect fault_of(each("Station a 1 0 1 1", "wall", "station a 1 0 1 1; station")) == :malformed
  expect link_fault("wall 0 1; grade") == :malformed
  expect fault_of("station a 1 0 1 1; wall 0 1") == :missing
  expect SiteReader.new().finish() fails Fault { kind: :missing, .. }
}

test "fields are counted before they're read" {
  expect fault_of(each("station", "station ! 1 0 1", "station ! 1 0 1 1 0")) == :missing
  expect fault_of("station a -1 0 1 1 0 0 0") == :malformed
  expect link_fault(each("wall x", "grade x 1")) == :missing
  expect link_fault(each("wall -1 1 1", "grade 0 1 1 1")) == :malformed
}

test "the ends of each range are allowed" {
  expect fault_of(
    each("station a 0 -500 0 0 -500 -500", "station a 100000 9000 1000 1000 9000 9000")
  ) is none
  expect link_fault(each("wall 0 50", "grade 0.001 -100 100", "grade 1000 1 1")) is none
}

test "one step past an end is a limit failure" {
  values = each(
    "-0.1 0 1 1",
    "100000.1 0 1 1",
    "1 -500.001 1 1",
    "1 9000.001 1 1",
    "1 0 -0.01 1",
    "1 0 1 1000.01",
    "1 0 1 1 -500.001 -",
    "1 0 1 1 - 9000.001",
  )
  expect fault_of("station a {values}") == :limit
  expect link_fault(
    each(
      "wall -0.001 1",
      "wall 0 50.001",
      "grade 0 1 1",
      "grade 1000.001 1 1",
      "grade 1 -100.01 1",
      "grade 1 1 100.01",
    )
  ) == :limit
}

test "limits in the wrong order are malformed, even if they round to the same centimetre" {
  expect fault_of("station a 1 0 1 1 0.002 0.001") == :malformed
  expect link_fault(each("wall 0.002 0.001", "grade 1 0.02 0.01")) == :malformed
}

test "fields are checked from the left, and before R11 and repeated names" {
  expect fault_of("station a -1 x 1 1") == :limit
  expect fault_of("station a x 9999 1 1") == :malformed
  expect link_fault("wall 1 -1") == :limit
  expect fault_of("station a 1 0 1 1; wall 0 1; station a 1 0 1 -1") == :limit
  expect fault_of("station a 1 0 1 1; wall 0 1; station a 1 0 1 1") == :malformed
}

test "the 501st station is one too many, if nothing else is wrong with it" {
  full = List.filled_by(500, i => "station s{i} 1 0 1 1").join("; wall 0 1; ")
  expect fault_of(full) is none
  expect fault_of("{full}; wall 0 1; station last 1 0 1 1") == :limit
  expect fault_of("{full}; wall 0 1; station s0 1 0 1 1") == :malformed
}
