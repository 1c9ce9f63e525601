// What a written number means, as the spec defines it. Only claims use this, so it shares nothing
// with the code that reads and prints numbers.
part proofs/numerals

// The number that `text` spells, in units of its last allowed place, or none if it's malformed.
pub spec fn number_in(text: [u8], places: Int) -> Int? {
  if text.size > 0 and text[0] == '-' { return -(try unsigned_in(text[1..], places)) }
  unsigned_in(text, places)
}

pub spec fn unsigned_in(text: [u8], places: Int) -> Int? {
  point = text.find('.') else return (try digits_in(text)) * 10.power(places)
  whole = try digits_in(text[..point])
  fraction = try digits_in(text[point + 1..])
  given_places = text.size - point - 1
  if given_places > places { return none }
  whole * 10.power(places) + fraction * 10.power(places - given_places)
}

spec fn digits_in(text: [u8]) -> Int? {
  if text.size == 0 or any c in text { c < '0' or c > '9' } { return none }
  value_of_digits(text, 10)
}

// How a number is printed, given in units of its last place.
pub spec fn numeral(units: Int, places: Int) -> [u8] {
  sign: [u8] = if units < 0 { ['-'] } else { [] }
  scale = 10.power(places)
  sign + decimal(units.abs() / scale) + ['.'] + zero_padded(units.abs() % scale, places)
}

// A printed number reads back as exactly the same number.
pub proof fn numeral_reads_back(units: Int, places: Int) {
  require places >= 1
  claim number_in(numeral(units, places), places) == units

  number = units.abs()
  scale = 10.power(places)
  point_splits_digits(number, places)
  whole = decimal(number / scale)
  fraction = zero_padded(number % scale, places)
  prove unsigned_in(whole + ['.'] + fraction, places) == number
}
