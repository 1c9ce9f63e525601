test "a number has all its places, a digit before the point, and a sign only below zero" {
  expect fixed(0, 2) == "0.00"
  expect fixed(-4, 3) == "-0.004"
  expect fixed(100, 2) == "1.00"
  expect fixed(-123_456, 4) == "-12.3456"
  expect fixed(525_000_000_000_000_000_001, 6) == "525000000000000.000001"
}
