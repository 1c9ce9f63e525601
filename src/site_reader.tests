import ./fields { FaultKind }

// Reads lines that are separated by semicolons.
fn read_site(text: Str) -> Site {
  var reader = SiteReader.new()
  for line in text.split(';') {
    words = line.words().map(word => copy word.bytes)
    reader.add_line(words[0], words[1..])
  }

  reader.finish()
}

fn fault_of(text: Str) -> FaultKind? {
  _ = read_site(text) catch fault { return fault.kind }
  none
}

fn link_fault(link: Str) -> FaultKind? { fault_of("station a 1 0 1 1; {link}; station b 1 0 1 1") }

test "a site is read in the spec's units, with its limits rounded" {
  site = read_site("station a 1.5 2 3 4 1.004 -; grade 3.33 1.5 2; station A 0 0 0 0")
  expect site.names == ["a", "A"]
  expect site.links
    == [Link { kind: :grade, rises: Span { least: 5, greatest: 6 }, price: no_price }]
  window = Span { least: 101, greatest: 5200 }
  expect site.stations[0]
    == Station { ground: 2000, area: 15, cut_weight: 300, fill_weight: 400, window }
}

test "stations and links alternate, and a line's place is checked before its fields" {
  expect fault_of(each("Station a 1 0 1 1", "wall", "station a 1 0 1 1; station")) == :malformed
  expect link_fault("wall 0 1; grade") == :malformed
  expect fault_of("station a 1 0 1 1; wall 0 1") == :missing
  expect SiteReader.new().finish() fails Fault { kind: :missing, .. }
}

test "fields are counted before they're read" {
  expect fault_of(each("station", "station ! 1 0 1", "station ! 1 0 1 1 0")) == :missing
  expect fault_of("station a -1 0 1 1 0 0 0") == :malformed
  expect link_fault(each("wall x", "wall -1 1 1", "grade x 1")) == :missing
  expect link_fault("grade 0 1 1 1") == :malformed
}

test "the ends of each range are allowed" {
  expect fault_of(
    each("station a 0 -500 0 0 -500 -500", "station a 100000 9000 1000 1000 9000 9000")
  ) is none
  expect link_fault(each("wall 0 50", "grade 0.001 -100 100", "grade 1000 1 1")) is none
}

test "one step past an end is a limit failure" {
  values = each(
    "-0.1 0 1 1",
    "100000.1 0 1 1",
    "1 -500.001 1 1",
    "1 9000.001 1 1",
    "1 0 -0.01 1",
    "1 0 1 1000.01",
    "1 0 1 1 -500.001 -",
    "1 0 1 1 - 9000.001",
  )
  expect fault_of("station a {values}") == :limit
  expect link_fault(
    each(
      "wall -0.001 1",
      "wall 0 50.001",
      "grade 0 1 1",
      "grade 1000.001 1 1",
      "grade 1 -100.01 1",
      "grade 1 1 100.01",
    )
  ) == :limit
}

test "limits in the wrong order are malformed, even if they round to the same centimetre" {
  expect fault_of("station a 1 0 1 1 0.002 0.001") == :malformed
  expect link_fault(each("wall 0.002 0.001", "grade 1 0.02 0.01")) == :malformed
}

test "fields are checked from the left, and before R11 and repeated names" {
  expect fault_of("station a -1 x 1 1") == :limit
  expect fault_of("station a x 9999 1 1") == :malformed
  expect link_fault("wall 1 -1") == :limit
  expect fault_of("station a 1 0 1 1; wall 0 1; station a 1 0 1 -1") == :limit
  expect fault_of("station a 1 0 1 1; wall 0 1; station a 1 0 1 1") == :malformed
}

test "the 501st station is one too many, if nothing else is wrong with it" {
  full = List.filled_by(500, i => "station s{i} 1 0 1 1").join("; wall 0 1; ")
  expect fault_of(full) is none
  expect fault_of("{full}; wall 0 1; station last 1 0 1 1") == :limit
  expect fault_of("{full}; wall 0 1; station s0 1 0 1 1") == :malformed
}

test "a wall's price is read in the spec's units, and other links have none" {
  site = read_site(
    "station a 1 0 1 1; wall 0.3 1.2 12.5 0 300 0 1.005 4.2 15.01; station b 1 0 1 1; wall 0 1;"
      + "station c 1 0 1 1; grade 1 0 1; station d 1 0 1 1"
  )

  bands: List<Band> = [
    Band { over: 0, rate: 30_000, fee: 0 },
    Band { over: 1005, rate: 420, fee: 1501 },
  ]
  expect site.links.map(link => copy link.price)
    == [Price { length: 1250, bands }, no_price, no_price]
  expect site.links[0].rises == Span { least: 30, greatest: 120 }
}

test "a wall has 2, 6, 9, 12 or 15 values, and they're counted before they're read" {
  count = each(0..=20)
  values = List.filled_by(count, i => "{i}").join(" ")
  if count is 2 | 6 | 9 | 12 | 15 {
    expect link_fault("wall {values}") is none
  } else {
    expect link_fault("wall {values}") == if count > 15 { :malformed } else { :missing }
    expect link_fault("wall" + " -1".repeat(count)) == link_fault("wall {values}")
  }
}

test "each field of a price has its own places and range" {
  expect link_fault(each("wall 1 2 0 0 0 0", "wall 1 2 1000 50 10000 1000000")) is none
  expect link_fault("wall 1 2 {each("-0.01", "1000.01")} 0 0 0") == :limit
  expect link_fault("wall 1 2 1.000 0 0 0") == :malformed
}

test "every band's places and ranges are checked" {
  earlier = each("", "0 0 0", "0 0 0 0.001 0 0", "0 0 0 0.001 0 0 0.002 0 0")
  for band in [
    "-0.001 0 0", "50.001 0 0", "1 -0.01 0", "1 10000.01 0", "1 0 -0.01", "1 0 1000000.01",
  ] {
    expect link_fault("wall 1 2 1 {earlier} {band}") == :limit
  }

  for band in ["1.0000 0 0", "1 0.000 0", "1 0 0.000", "- 0 0"] {
    expect link_fault("wall 1 2 1 {earlier} {band}") == :malformed
  }
}

test "each OVER must exceed the one before, which is checked after every field" {
  (a, b, c, d) = each((1, 1, 2, 3), (1, 2, 2, 3), (1, 2, 3, 3), (2, 1, 3, 4), (1, 2, 4, 3))
  expect link_fault("wall 0 1 1 {a} 0 0 {b} 0 0 {c} 0 0 {d} 0 0") == :malformed
  expect link_fault("wall 0 1 1 {a} 0 0 {b} 0 0 {c} 0 0 {d} 0 -1") == :limit
}

test "a price's fields are checked from the left, and before MIN is compared with MAX" {
  expect link_fault(each("wall 2 1 1 0 0 -1", "wall 0 1 -1 x 0 0", "wall 0 1 1 0 0 -1 x 0 0"))
    == :limit
  expect link_fault(each("wall 2 1 1 0 0 0", "wall 0 x -1 0 0 0", "wall 0 1 1 0 x -1"))
    == :malformed
}

test "a setup fee is read in hundredths, and a fee of zero is still a fee" {
  (written, fee) = each(("0", 0), ("-0", 0), ("99.95", 9995), ("1000000", 100_000_000))
  expect read_site("setup {written}; station a 1 0 1 1").setup_fee == Fee(fee)
  expect read_site("station setup 1 0 1 1").setup_fee is none
}

test "a setup line has one value, whose form is checked before its range" {
  expect fault_of("setup; station a 1 0 1 1") == :missing
  for values in ["1 1", "-1 1", "-1.000", "-", "+1"] {
    expect fault_of("setup {values}; station a 1 0 1 1") == :malformed
  }

  expect fault_of("setup {each("-0.01", "1000000.01")}; station a 1 0 1 1") == :limit
}

test "setup comes once, before the first station, and its place is checked first" {
  before = each("setup 0", "station a 1 0 1 1", "station a 1 0 1 1; wall 0 1")
  expect fault_of("{before}; {each("setup 1", "setup", "setup -1")}") == :malformed
}

test "a station still has to follow a setup line" {
  expect fault_of("setup 1") == :missing
  expect fault_of("setup 1; wall 0 1; station a 1 0 1 1") == :malformed
}
