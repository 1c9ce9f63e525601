// Why the bytes that are dropped from a field can't change the number that it spells.
part of long_fields

spec fn sign_size(field: [u8]) -> Int {
  if field.size > 0 and field[0] == '-' { 1 } else { 0 }
}

// What's known of a field that has got past each of the sizes at which bytes are dropped.
spec fn could_be_kept(front: [u8]) -> Bool {
  start = sign_size(front)
  front.size <= 3 * plenty
    and (if front.size > plenty {
      any i in start..=plenty { front[i] != '0' }
    })
    and (if front.size > 2 * plenty {
      any i in start..=2 * plenty { not front[i].is_digit() }
    })
}

proof fn shortening_a_start_keeps_the_number(start: [u8], rest: [u8], places: Int) {
  require 0 <= places <= 18
  claim are_read_alike(shortened(start) + rest, start + rest, places)

  if start.last() is some(byte) {
    before = start[..start.size - 1]
    front = shortened(before)
    shortening_a_start_keeps_the_number(before, [byte] + rest, places)
    if not should_keep(front, byte) { dropping_keeps_the_number(front, byte, rest, places) }
  }
}

proof fn dropping_keeps_the_number(front: [u8], byte: u8, rest: [u8], places: Int) {
  require 0 <= places <= 18, could_be_kept(front), not should_keep(front, byte)
  claim are_read_alike(front + rest, front + [byte] + rest, places)

  start = sign_size(front)
  unsigned = front[start..]
  prove (front + rest)[start..] == unsigned + rest
  prove (front + [byte] + rest)[start..] == unsigned + [byte] + rest

  // At the last size both are malformed. At the other two, a digit is dropped after digits.
  if front.size < 3 * plenty {
    unsigned_after_digits(unsigned, rest, places)
    unsigned_after_digits(unsigned + [byte], rest, places)
    if front.size == 2 * plenty { value_from_digit(unsigned, 19) }
  }
}
