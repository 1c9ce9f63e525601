test "a name is 1 to 20 letters, digits, hyphens and underscores" {
  expect read_name("Az09-_Az09-_Az09-_Az") == "Az09-_Az09-_Az09-_Az"
  expect read_name(each("a.b", "é", "a\r", "Az09-_Az09-_Az09-_Az0")) fails Fault {
    kind: :malformed,
    ..,
  }
}

test "a number is scaled to its field's places" {
  expect read_number("12", "X", 1) == 120
  expect read_number("1.5", "X", 3) == 1500
  expect read_number("-0.004", "X", 3) == -4
  expect read_number("-0", "X", 2) == 0
  expect read_number("0".repeat(100) + "7.10", "X", 2) == 710
}

test "any other spelling is malformed" {
  text = each("+1", ".5", "5.", "-", "--1", "-.5", "1.000", "1.2.3", "1e2", "1_0", "1.-2")
  expect read_number(text, "X", 2) fails Fault { kind: :malformed, .. }
}

test "a number too long for 64 bits is out of range, unless its form is wrong too" {
  expect read_number("9".repeat(30), "X", 2) fails Fault { kind: :limit, .. }
  expect read_number("9".repeat(30) + ".000", "X", 2) fails Fault { kind: :malformed, .. }
}
