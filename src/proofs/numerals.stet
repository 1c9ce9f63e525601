// Facts about digits, which link the code that reads and prints numbers to their meaning.
part of numerals

proof fn value_of_joined_digits(front: [u8], back: [u8]) {
  claim value_of_digits(front + back, 10)
    == value_of_digits(front, 10) * 10.power(back.size) + value_of_digits(back, 10)

  if back.size > 0 { value_of_joined_digits(front, back[..back.size - 1]) }
}

proof fn value_of_zeros(zeros: [u8]) {
  require every c in zeros { c == '0' }
  claim value_of_digits(zeros, 10) == 0
}

// Dropping the point and filling the places with zeros gives the number in units of the last place.
pub proof fn value_without_point(whole: [u8], fraction: [u8], zeros: [u8]) {
  require every c in zeros { c == '0' }
  claim value_of_digits(whole + fraction + zeros, 10)
    == value_of_digits(whole, 10) * 10.power(fraction.size + zeros.size)
      + value_of_digits(fraction, 10) * 10.power(zeros.size)

  value_of_joined_digits(whole, fraction)
  value_of_joined_digits(whole + fraction, zeros)
  power_of_sum(10, fraction.size, zeros.size)
}

proof fn digits_are_below_power(digits: [u8]) {
  require every c in digits { '0' <= c <= '9' }
  claim value_of_digits(digits, 10) < 10.power(digits.size)
}

// Digits are their own value, padded to their own width.
proof fn digits_are_padded_value(digits: [u8]) {
  require digits.size > 0, every c in digits { '0' <= c <= '9' }
  claim digits == zero_padded(value_of_digits(digits, 10), digits.size)

  if digits.size > 1 and digits[0] == '0' {
    digits_are_padded_value(digits[1..])
    value_of_joined_digits(digits[..1], digits[1..])
  }
}

proof fn padded_value(number: Int, width: Int) {
  require number >= 0
  claim value_of_digits(zero_padded(number, width), 10) == number
  claim every c in zero_padded(number, width) { '0' <= c <= '9' }
}

// Putting a point among a number's padded digits splits it into a quotient and a remainder.
pub proof fn point_splits_digits(number: Int, places: Int) {
  require number >= 0, places >= 1

  spec digits = zero_padded(number, places + 1)
  spec point = digits.size - places
  claim digits[..point] == decimal(number / 10.power(places))
  claim digits[point..] == zero_padded(number % 10.power(places), places)

  padded_value(number, places + 1)
  value_of_joined_digits(digits[..point], digits[point..])
  digits_are_below_power(digits[point..])

  // The digits after the point are worth less than one unit of those before it.
  prove value_of_digits(digits[point..], 10) == number % 10.power(places)
  digits_are_padded_value(digits[point..])
  one_decimal(digits[..point])
}

pub proof fn digits_are_one_byte_each(digits: [u8]) {
  require every c in digits { '0' <= c <= '9' }
  claim digits.char_count() == digits.size
}

// The digits that a text starts with don't decide whether it's a number, and only add to its value.
pub proof fn unsigned_after_digits(digits: [u8], rest: [u8], places: Int) {
  require places >= 0, digits.size > 0, every c in digits { '0' <= c <= '9' }

  spec written = unsigned_in(digits + rest, places)
  spec after_zero = unsigned_in(['0'] + rest, places)
  claim (written is none) == (after_zero is none)
  claim if every c in digits { c == '0' } { written == after_zero }
  claim if written is some(number) { number >= value_of_digits(digits, 10) }

  more = rest[..rest.find('.') else rest.size]
  value_of_joined_digits(digits, more)
  value_of_joined_digits(['0'], more)
  if every c in digits { c == '0' } { value_of_zeros(digits) }
}

// A digit other than 0 makes a number large, if at least `count` more follow it.
pub proof fn value_from_digit(digits: [u8], count: Int) {
  require count >= 0, any i in 0..digits.size - count { digits[i] != '0' }
  claim value_of_digits(digits, 10) >= 10.power(count)

  if count > 0 or digits[digits.size - 1] == '0' {
    value_from_digit(digits[..digits.size - 1], max(count - 1, 0))
  }
}
