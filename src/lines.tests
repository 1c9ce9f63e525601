import ./fields { read_name, read_number }

// Shows each line as its number and its fields. The text is fed in two chunks, cut at `cut`.
fn split(text: [u8], cut: Int = 0) -> List<Text> {
  var splitter = Splitter.new(), lines = List<Line>()
  splitter.feed(text[..cut], line => lines.push(line))
  splitter.feed(text[cut..], line => lines.push(line))
  splitter.finish(line => lines.push(line))
  lines.map(line => "{line.number}:{line.fields.map(field => field.utf8_lossy()).join("|")}")
}

test "blanks and comments are dropped and empty lines counted, wherever a chunk ends" {
  text = " ab \t c\t\r\n\r\n# note\nd#e f\ng"
  expect split(text, each(0..=text.size)) == ["1:ab|c", "4:d", "5:g"]
}

test "only the one CR just before an LF is dropped" {
  expect split("a\r\r\nb\r c\r#\nd\r") == ["1:a\r", "2:b\r|c\r", "3:d\r"]
}

test "a comment may hold any bytes" {
  expect split(['a', '#', 0, 0xff, '\r', 'x', '\n', 'b']) == ["1:a", "2:b"]
}

test "only a space, a tab, a # or an LF ends a field, and only an LF ends a comment" {
  byte = u8(each(0..=255))
  field: List<u8> = ['a', byte, 'b']
  expect (split(field) != ["1:{field.utf8_lossy()}"]) == (byte is ' ' | '\t' | '#' | '\n')
  expect (split(concat(["#", field])) != []) == (byte == '\n')
}

test "fields after the 17th are dropped" {
  expect split("1 2 3 4 5 6 7 8 9 10 11 12 13 14 15 16 177 18 19\na")
    == ["1:1|2|3|4|5|6|7|8|9|10|11|12|13|14|15|16|177", "2:a"]
}

// The spec's text form, on the whole text at once. Like the splitter, it keeps 17 fields, and 63
// bytes of a field that isn't a number.
fn split_plainly(text: Str) -> List<Text> {
  var lines = List<Text>()
  for at, line in text.replace("\r\n", "\n").split('\n').list() {
    fields = line.cut('#').0.replace("\t", " ").split(' ').filter(field => not field.is_empty())
    kept = fields.first_items(17).map(field => field.first_bytes(63))
    if not kept.is_empty() { lines.push("{at + 1}:{kept.join("|")}") }
  }

  lines
}

table Fragment    | text: Str {
  letter          | "a"
  eight_fields    | "1 2 3 4 5 6 7 8"
  space           | " "
  tab             | "\t"
  form_feed       | "\u{c}"
  hash            | "#"
  carriage_return | "\r"
  line_feed       | "\n"
}

test "any text is split as a plain version splits it" (fragments: List<Fragment>, pick: Size) {
  text = fragments.map(fragment => fragment.text).join("")
  expect split(text, pick % (text.size + 1)) == split_plainly(text)
}

test "a long field isn't held in memory" {
  (start, filler) = each(("station a 2 ", "x"), ("station a ", "0"), ("", "\u{0}"))
  var splitter = Splitter.new()
  splitter.feed(start + filler.repeat(10_000), _ => {})
  expect splitter.fields.sum(field => field.size) < 1000
}

// What the readers make of a field, as a name and as a number with each count of places.
fn readings_of(field: [u8]) -> List<Text> {
  as_name = read_name(field) catch fault { "{fault.kind}" }
  [as_name] + [1, 2, 3].map(places => {
    read_number(field, "X", places).text() catch fault { "{fault.kind}" }
  })
}

// A number with parts of any length, which may have a stray byte anywhere.
data Spelling {
  is_negative: Bool,
  leading_zeros: RunSize,
  whole: u16?,
  trailing_zeros: RunSize,
  places: RunSize?,
  stray: (Size, Size)?,  // Where it goes, and which it is.
}

type RunSize = Int where 0 <= it <= 150

fn Spelling.text(self) -> Text {
  var text = if @is_negative { "-" } else { "" }
  text.add("0".repeat(@leading_zeros))
  if @whole is some(number) { text.add("{number}") }
  text.add("0".repeat(@trailing_zeros))
  if @places is some(count) { text.add("." + "5".repeat(count)) }
  if @stray is some((at, pick)) { text.insert(at % (text.size + 1), ["x", ".", "-"][pick % 3]) }
  text
}

test "a field of any length is read as it was written" (spelling: Spelling) {
  written = spelling.text()
  var splitter = Splitter.new(), passed_on = List<u8>()
  splitter.feed("{written}\n", line => passed_on.extend(line.fields[0]))
  expect readings_of(passed_on) == readings_of(written)
}
