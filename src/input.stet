// Loads the files that the command line names.
import io
import system { Setting }
import ./chain { Centimetres }
import ./failure { Failure }
import ./fields { Fault }
import ./lines { Field, Line, Splitter }
import ./plan { PlanReader }
import ./site { Site, SiteReader }

pub fn is_standard_input(file: Str) -> Bool { file == "-" }

pub fn load_site(file: Setting) -> Site {
  claim before io.Reader.next(_) { is_input_stream() or io.File.stat returned _ }
  claim if succeeds {
    was_read_to_the_end() and (is_input_stream() or stayed_the_same())
  }

  var reader = SiteReader.new()
  each_line(file, (keyword, values) => reader.add_line(keyword, values))
  reader.finish() catch fault { fail Failure.bad_file(file.exact_bytes(), fault) }
}

pub fn load_plan(file: Setting, site: Site) -> List<Centimetres> {
  claim before io.Reader.next(_) { is_input_stream() or io.File.stat returned _ }
  claim if succeeds {
    was_read_to_the_end() and (is_input_stream() or stayed_the_same())
  }

  var reader = PlanReader.new(site.names)
  each_line(file, (keyword, values) => reader.add_line(keyword, values))
  reader.finish() catch fault { fail Failure.bad_file(file.exact_bytes(), fault) }
}

// The front of a site is a valid site too, so a read that stopped early would give a wrong answer
// that looks right.
spec fn was_read_to_the_end() -> Bool {
  last io.Reader.next returned none and io.Reader.next never failed
}

// Standard input has no size or time to compare unless it can be opened as a file.
spec fn is_input_stream() -> Bool { io.open_stdin returned none }

// The file was looked at again after its last read, and if it's an ordinary one, every look found
// the same size and time. The callers' `before` claims put one look ahead of the first read.
spec fn stayed_the_same() -> Bool {
  (after io.Reader.next(_) returned _ { io.File.stat returned _ })
    and every io.File.stat(_) returned one {
      every io.File.stat(_) returned other {
        one.kind != :file or (one.size == other.size and one.modified == other.modified)
      }
    }
}

// Passes `handle` the first field of each line, and the rest.
fn each_line(file: Setting, handle: fn([u8], [Field]) fails Fault) {
  split_file(file, line => {
    handle(line.fields[0], line.fields[1..]) catch fault {
      fail Failure.bad_line(file.exact_bytes(), line.number, fault)
    }
  }) catch io.Error(e) {
    fail Failure.unreadable(file.exact_bytes(), "{e.reason}")
  }
}

fn split_file(file: Setting, handle: fn(Line) fails Failure) {
  var source = if is_standard_input(file) { io.stdin() } else { io.reader("{file}") }
  var splitter = Splitter.new()
  while source.next() is some(chunk) { splitter.feed(chunk, handle) }
  splitter.finish(handle)
}
