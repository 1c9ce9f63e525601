// Loads the files that the command line names.
import io
import system { Setting }
import ./chain { Centimetres }
import ./failure { Failure }
import ./fields { Fault }
import ./lines { Line, LineReader, Splitter }
import ./plan_reader { PlanReader }
import ./site { Site }
import ./site_reader { SiteReader }

pub fn is_standard_input(file: Str) -> Bool { file == "-" }

pub fn load_site(file: Setting) -> Site {
  claim if succeeds { was_read_whole_and_unchanged() }

  load(file, SiteReader.new())
}

pub fn load_plan(file: Setting, site: Site) -> List<Centimetres> {
  claim if succeeds { was_read_whole_and_unchanged() }

  load(file, PlanReader.new(site.names))
}

fn load<R: LineReader>(file: Setting, take reader: R) -> R.Output {
  claim before io.Reader.next(_) { was_looked_at_if_possible() }

  // A pipe, or a file that stays as it is, is unreadable only if the system refuses a call.
  claim if fails :unreadable(_, _) {
    io.open failed
      or io.open_stdin failed
      or io.File.stat failed
      or io.Reader.next failed
      or (is_ordinary_file() and was_seen_to_change())
  }

  var splitter = Splitter.new()
  read_chunks(file, chunk => {
    splitter.feed(chunk, line => add_line(edit reader, file, line))
  }) catch io.Error(e) {
    fail Failure.unreadable(file.exact_bytes(), "{e.reason}")
  }

  // This comes after the test for a change, which may be why the last line lacks its LF.
  splitter.finish(line => add_line(edit reader, file, line))
  reader.finish() catch fault { fail Failure.bad_file(file.exact_bytes(), fault) }
}

fn add_line<R: LineReader>(edit reader: R, file: Setting, line: Line) {
  reader.add_line(line.fields[0], line.fields[1..]) catch fault {
    fail Failure.bad_line(file.exact_bytes(), line.number, fault)
  }
}

// Passes on all of a file's bytes, and refuses the file if it changed meanwhile (R15).
fn read_chunks(file: Setting, on_chunk: fn([u8]) fails Failure) {
  opened = if is_standard_input(file) { io.open_stdin() } else { io.open("{file}") }
  source = opened else {
    // Standard input can't be opened as a file if it's a pipe or a terminal, was partly read
    // already, or is open for writing too. Then there's no size or time to test for a change.
    for chunk in io.stdin() { on_chunk(chunk) }
    return
  }

  at_start = source.stat()
  {
    for chunk in source.reader() { on_chunk(chunk) }
  } catch io.Error(e) {
    // A file that shrinks makes the read fail as busy, but has to be reported as changed. That's
    // why std's `File.fail_if_changed` isn't used.
    check_unchanged(file, source, at_start)
    fail e
  }

  check_unchanged(file, source, at_start)
}

// Only an ordinary file can count as changed, since a pipe's or a terminal's time moves as it's
// written.
fn check_unchanged(file: Setting, source: io.File, at_start: io.Stat) {
  if at_start.kind != :file { return }
  now = source.stat()
  if now.size != at_start.size or now.modified != at_start.modified {
    fail Failure.unreadable(file.exact_bytes(), "the file changed while it was being read")
  }
}

// R15
spec fn was_read_whole_and_unchanged() -> Bool {
  was_read_to_the_end() and if is_ordinary_file() { stayed_the_same() }
}

// The front of a site is a valid site too, so a read that stopped early would give a wrong answer
// that looks right.
spec fn was_read_to_the_end() -> Bool {
  last io.Reader.next returned none and io.Reader.next never failed
}

// Standard input has no kind, size or time to look at unless it can be opened as a file.
spec fn was_looked_at_if_possible() -> Bool {
  io.File.stat returned _ or io.open_stdin returned none
}

spec fn is_ordinary_file() -> Bool {
  any io.File.stat(_) returned look { look.kind == :file }
}

// The file was looked at again after its last read, and every look found the same size and time.
spec fn stayed_the_same() -> Bool {
  (after io.Reader.next(_) returned _ { io.File.stat returned _ }) and not was_seen_to_change()
}

spec fn was_seen_to_change() -> Bool {
  any io.File.stat(_) returned one {
    any io.File.stat(_) returned other { one.size != other.size or one.modified != other.modified }
  }
}
