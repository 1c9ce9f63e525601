// Loads the files that the command line names.
import io
import system { Setting }
import ./chain { Centimetres }
import ./failure { Failure }
import ./fields { Fault }
import ./lines { Field, Line, Splitter }
import ./plan { PlanReader }
import ./site { Site, SiteReader }

pub fn is_standard_input(file: Str) -> Bool { file == "-" }

pub fn load_site(file: Setting) -> Site {
  claim if succeeds { was_read_to_the_end() }

  var reader = SiteReader.new()
  each_line(file, (keyword, values) => reader.add_line(keyword, values))
  reader.finish() catch fault { fail Failure.bad_file(file.exact_bytes(), fault) }
}

pub fn load_plan(file: Setting, site: Site) -> List<Centimetres> {
  claim if succeeds { was_read_to_the_end() }

  var reader = PlanReader.new(site.names)
  each_line(file, (keyword, values) => reader.add_line(keyword, values))
  reader.finish() catch fault { fail Failure.bad_file(file.exact_bytes(), fault) }
}

// The front of a site is a valid site too, so a read that stopped early would give a wrong answer
// that looks right.
spec fn was_read_to_the_end() -> Bool {
  last io.Reader.next returned none and io.Reader.next never failed
}

// Passes `handle` the first field of each line, and the rest.
fn each_line(file: Setting, handle: fn([u8], [Field]) fails Fault) {
  split_file(file, line => {
    handle(line.fields[0], line.fields[1..]) catch fault {
      fail Failure.bad_line(file.exact_bytes(), line.number, fault)
    }
  }) catch io.Error(e) {
    fail Failure.unreadable(file.exact_bytes(), "{e.reason}")
  }
}

fn split_file(file: Setting, handle: fn(Line) fails Failure) {
  var source = if is_standard_input(file) { io.stdin() } else { io.reader("{file}") }
  var splitter = Splitter.new()
  while source.next() is some(chunk) { splitter.feed(chunk, handle) }
  splitter.finish(handle)
}
