// Splits either file into lines of fields. Lines may be of any length, so comments, blanks,
// surplus fields and the bulk of a long field are dropped as they arrive.
import ./fields { Fault }
import ./long_fields

pub type Field = List<u8>

// One more than the longest valid line has, which is a wall with four bands. A claim in
// site_reader.stet keeps this large enough.
pub const kept_fields = 17

pub data Line { number: Int, fields: List<Field> } where fields.size >= 1

// Builds a site or a plan from a file's lines. It's given each line's first field, and the rest.
pub trait LineReader {
  type Output
  add_line(edit self, keyword: [u8], values: [Field]) fails Fault
  finish(take self) -> Self.Output fails Fault
}

type Place = between_fields | in_field | skipping

pub type Splitter {
  number: Int = 1,
  fields: List<Field> = [],
  place: Place = :between_fields,
  holds_return: Bool = false,  // The last byte was a CR, which is dropped if an LF comes next.
}
  // However long a line is, little of it is held in memory.
  claim @fields.size <= 17, every field in @fields { field.size <= 100 }

pub fn Splitter.new() -> Splitter { Splitter {} }

// Passes on each line that has fields and ends in `chunk`.
pub fn Splitter.feed<E>(edit self, chunk: [u8], on_line: fn(Line) fails E) {
  for byte in chunk {
    if byte == '\n' {
      @end_line(on_line)
      continue
    }

    if @holds_return { @add('\r') }
    @holds_return = byte == '\r'
    if not @holds_return { @add(byte) }
  }
}

// Passes on a last line that lacks its LF.
pub fn Splitter.finish<E>(edit self, on_line: fn(Line) fails E) {
  if @holds_return { @add('\r') }
  @end_line(on_line)
}

fn Splitter.add(edit self, byte: u8) {
  if @place is :skipping { return }
  match byte {
    '#' => @place = :skipping
    ' ' | '\t' => @place = :between_fields
    _ if @place is :in_field => {
      edit field = @fields[@fields.size - 1]
      if long_fields.should_keep(field, byte) { field.push(byte) }
    }
    _ if @fields.size == kept_fields => @place = :skipping
    else => {
      @fields.push([byte])
      @place = :in_field
    }
  }
}

fn Splitter.end_line<E>(edit self, on_line: fn(Line) fails E) {
  ended = replace(edit self, Splitter { number: @number + 1 })
  if not ended.fields.is_empty() { on_line(Line { number: ended.number, fields: ended.fields }) }
}
