// Shortens a field as it arrives, without changing how it's read. A field can't simply be cut
// short, since a number may have any count of leading zeros, and its form is checked before its
// range (R12).
part proofs/long_fields

import ./numerals { number_in, unsigned_after_digits, value_from_digit }

// More bytes than a keyword or a name has, and more digits than 64 bits hold.
const plenty = 21

// Whether to keep `byte`, after the bytes of its field that have been kept so far.
pub fn should_keep(front: [u8], byte: u8) -> Bool {
  if front.size < plenty { return true }
  unsigned = front.strip_prefix("-") else front

  // More leading zeros change nothing.
  if front.size == plenty and byte == '0' { return not unsigned.all(c => c == '0') }

  // Nor do more digits, in a number that's already too large.
  if front.size == 2 * plenty and byte.is_digit() { return not unsigned.all(c => c.is_digit()) }

  // A field that still grows this long is malformed, whatever follows.
  front.size < 3 * plenty
}

// What's left of a whole field.
spec fn shortened(field: [u8]) -> [u8] {
  claim could_be_kept(result)

  byte = field.last() else return []
  front = shortened(field[..field.size - 1])
  if should_keep(front, byte) { front + [byte] } else { front }
}

pub proof fn shortening_keeps_the_meaning(field: [u8], places: Int) {
  require 0 <= places <= 18

  // No keyword or name is changed, and none is made out of a longer field.
  claim shortened(field) == field or (field.size > 20 and shortened(field).size > 20)
  claim are_read_alike(shortened(field), field, places)

  shortening_a_start_keeps_the_number(field, [], places)
}

// Whether both are malformed, or both are too large for 64 bits, or both are the same number.
spec fn are_read_alike(first: [u8], second: [u8], places: Int) -> Bool {
  number_in(first, places) == number_in(second, places)
    or (is_too_large(first, places) and is_too_large(second, places))
}

spec fn is_too_large(field: [u8], places: Int) -> Bool {
  number_in(field, places) is some(number) and number.abs() >= 1 << 63
}
