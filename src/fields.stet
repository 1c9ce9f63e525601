// Reads the names and numbers that both files have.

pub type FaultKind = missing | malformed | limit | unknown

// What's wrong with a line, or with a file as a whole.
pub data Fault { kind: FaultKind, detail: Text }

pub fn Fault.new(kind: FaultKind, detail: Str) -> Fault { Fault { kind, detail } }

pub fn out_of_range(label: Str) -> Fault { Fault(:limit, "{label} is out of range") }

const max_name_size = 20

pub fn read_name(field: [u8]) -> Text {
  if not (1 <= field.size <= max_name_size and field.all(is_name_byte)) {
    fail Fault(:malformed, "NAME must be 1 to {max_name_size} letters, digits, - or _")
  }

  field.utf8() else panic("a name is ASCII")
}

fn is_name_byte(byte: u8) -> Bool { byte is 'A'..='Z' | 'a'..='z' | '0'..='9' | '-' | '_' }

// Returns the number in units of its last allowed place, so "1.5" with 3 places is 1500. The caller
// checks the field's range.
pub fn read_number(field: [u8], label: Str, places: Size) -> Int {
  unsigned = field.strip_prefix("-") else field
  (whole, after_point) = unsigned.cut('.')
  fraction = after_point else []
  if not is_digits(whole) or (after_point is not none and not is_digits(fraction)) {
    fail Fault(:malformed, "{label} isn't a number")
  }

  if fraction.size > places {
    fail Fault(:malformed, "{label} has more than {places.with_noun("place", "places")}")
  }

  units = concat([whole, fraction, "0".repeat(places - fraction.size)]).parse_digits(10)
    else fail out_of_range(label)
  if field.starts_with("-") { -units } else { units }
}

fn is_digits(bytes: [u8]) -> Bool { not bytes.is_empty() and bytes.all(byte => byte.is_digit()) }
