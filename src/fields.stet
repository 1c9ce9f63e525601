// Reads the names and numbers that both files have.
import ./numerals { number_in, unsigned_in, value_without_point }

pub type FaultKind = missing | malformed | limit | unknown

// What's wrong with a line, or with a file as a whole.
pub data Fault { kind: FaultKind, detail: Text }

pub fn Fault.new(kind: FaultKind, detail: Str) -> Fault { Fault { kind, detail } }

pub fn out_of_range(label: Str) -> Fault { Fault(:limit, "{label} is out of range") }

const max_name_size = 20

pub fn read_name(field: [u8]) -> Text {
  claim if is_name(field) { succeeds and result.bytes == field }
  claim if not is_name(field) { fails Fault { kind: :malformed, .. } }
  claim never panics

  if not (1 <= field.size <= max_name_size and field.all(is_name_byte)) {
    fail Fault(:malformed, "NAME must be 1 to {max_name_size} letters, digits, - or _")
  }

  field.utf8() else panic("a name is ASCII")
}

pub spec fn is_name(field: [u8]) -> Bool {
  1 <= field.size <= 20 and every c in field {
    'A' <= c <= 'Z' or 'a' <= c <= 'z' or '0' <= c <= '9' or c == '-' or c == '_'
  }
}

fn is_name_byte(byte: u8) -> Bool { byte is 'A'..='Z' | 'a'..='z' | '0'..='9' | '-' | '_' }

// Returns the number in units of its last allowed place, so "1.5" with 3 places is 1500. The caller
// checks the field's range.
pub fn read_number(field: [u8], label: Str, places: Size) -> Int {
  spec written = number_in(field, places)
  claim if written is none { fails Fault { kind: :malformed, .. } }
  claim if written is some(number) and number.abs() < 1 << 63 { succeeds and result == number }
  claim if written is some(number) and number.abs() >= 1 << 63 { fails Fault { kind: :limit, .. } }

  unsigned = field.strip_prefix("-") else field
  (whole, after_point) = unsigned.cut('.')
  fraction = after_point else []
  if not is_digits(whole) or (after_point is not none and not is_digits(fraction)) {
    fail Fault(:malformed, "{label} isn't a number")
  }

  if fraction.size > places {
    fail Fault(:malformed, "{label} has more than {places.with_noun("place", "places")}")
  }

  zeros = "0".repeat(places - fraction.size)
  proof value_without_point(whole, fraction, zeros.bytes)
  prove unsigned_in(unsigned, places) == value_of_digits(whole + fraction + zeros.bytes, 10)
  units = concat([whole, fraction, zeros]).parse_digits(10) else fail out_of_range(label)
  if field.starts_with("-") { -units } else { units }
}

fn is_digits(bytes: [u8]) -> Bool { not bytes.is_empty() and bytes.all(byte => byte.is_digit()) }
