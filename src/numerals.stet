// What a written number means, as the spec defines it. Only claims use this, so it shares nothing
// with the code that reads and prints numbers.

// The number that `text` spells, in units of its last allowed place, or none if it's malformed.
pub spec fn number_in(text: [u8], places: Int) -> Int? {
  if text.size > 0 and text[0] == '-' { return -(try unsigned_in(text[1..], places)) }
  unsigned_in(text, places)
}

pub spec fn unsigned_in(text: [u8], places: Int) -> Int? {
  point = text.find('.') else return (try digits_in(text)) * 10.power(places)
  whole = try digits_in(text[..point])
  fraction = try digits_in(text[point + 1..])
  given_places = text.size - point - 1
  if given_places > places { return none }
  whole * 10.power(places) + fraction * 10.power(places - given_places)
}

spec fn digits_in(text: [u8]) -> Int? {
  if text.size == 0 or any c in text { c < '0' or c > '9' } { return none }
  value_of_digits(text, 10)
}

pub proof fn value_of_joined_digits(front: [u8], back: [u8]) {
  claim value_of_digits(front + back, 10)
    == value_of_digits(front, 10) * 10.power(back.size) + value_of_digits(back, 10)

  if back.size > 0 { value_of_joined_digits(front, back[..back.size - 1]) }
}

pub proof fn value_of_zeros(zeros: [u8]) {
  require every c in zeros { c == '0' }
  claim value_of_digits(zeros, 10) == 0
}

// Dropping the point and filling the places with zeros gives the number in units of the last place.
pub proof fn value_without_point(whole: [u8], fraction: [u8], zeros: [u8]) {
  require every c in zeros { c == '0' }
  claim value_of_digits(whole + fraction + zeros, 10)
    == value_of_digits(whole, 10) * 10.power(fraction.size + zeros.size)
      + value_of_digits(fraction, 10) * 10.power(zeros.size)

  value_of_joined_digits(whole, fraction)
  value_of_joined_digits(whole + fraction, zeros)
  value_of_zeros(zeros)
  power_of_sum(10, fraction.size, zeros.size)
}
