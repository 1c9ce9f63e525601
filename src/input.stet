// Loads the files that the command line names.
import io
import system { Setting }
import ./chain { Centimetres }
import ./failure { Failure }
import ./fields { Fault }
import ./lines { Field, Line, Splitter }
import ./plan_reader { PlanReader }
import ./site { Site }
import ./site_reader { SiteReader }

pub fn is_standard_input(file: Str) -> Bool { file == "-" }

pub fn load_site(file: Setting) -> Site {
  claim before io.Reader.next(_) { was_looked_at() }
  claim if succeeds { was_read_to_the_end() }
  claim if succeeds and is_ordinary_file() { stayed_the_same() }

  var reader = SiteReader.new()
  each_line(file, (keyword, values) => reader.add_line(keyword, values))
  reader.finish() catch fault { fail Failure.bad_file(file.exact_bytes(), fault) }
}

pub fn load_plan(file: Setting, site: Site) -> List<Centimetres> {
  claim before io.Reader.next(_) { was_looked_at() }
  claim if succeeds { was_read_to_the_end() }
  claim if succeeds and is_ordinary_file() { stayed_the_same() }

  var reader = PlanReader.new(site.names)
  each_line(file, (keyword, values) => reader.add_line(keyword, values))
  reader.finish() catch fault { fail Failure.bad_file(file.exact_bytes(), fault) }
}

// The front of a site is a valid site too, so a read that stopped early would give a wrong answer
// that looks right.
spec fn was_read_to_the_end() -> Bool {
  last io.Reader.next returned none and io.Reader.next never failed
}

// Standard input has no kind, size or time to look at unless it can be opened as a file.
spec fn was_looked_at() -> Bool { io.File.stat returned _ or io.open_stdin returned none }

spec fn is_ordinary_file() -> Bool {
  any io.File.stat(_) returned look { look.kind == :file }
}

// The file was looked at again after its last read, and every look found the same size and time.
spec fn stayed_the_same() -> Bool {
  (after io.Reader.next(_) returned _ { io.File.stat returned _ }) and not was_seen_to_change()
}

spec fn was_seen_to_change() -> Bool {
  any io.File.stat(_) returned one {
    any io.File.stat(_) returned other { one.size != other.size or one.modified != other.modified }
  }
}

// Passes `handle` the first field of each line, and the rest.
fn each_line(file: Setting, handle: fn([u8], [Field]) fails Fault) {
  // A pipe, or a file that stays as it is, is unreadable only if the system refuses a call.
  claim if fails :unreadable(_, _) {
    io.open failed
      or io.open_stdin failed
      or io.File.stat failed
      or io.Reader.next failed
      or (is_ordinary_file() and was_seen_to_change())
  }

  split_file(file, line => {
    handle(line.fields[0], line.fields[1..]) catch fault {
      fail Failure.bad_line(file.exact_bytes(), line.number, fault)
    }
  }) catch io.Error(e) {
    reason = if e.reason is :changed {
      "the file changed while it was being read"
    } else {
      "{e.reason}"
    }

    fail Failure.unreadable(file.exact_bytes(), reason)
  }
}

fn split_file(file: Setting, handle: fn(Line) fails Failure) {
  var splitter = Splitter.new()
  opened = if is_standard_input(file) { io.open_stdin() } else { io.open("{file}") }
  if opened is some(source) {
    read_unchanged(source, chunk => splitter.feed(chunk, handle))
  } else {
    for chunk in io.stdin() { splitter.feed(chunk, handle) }
  }

  // This comes after the test for a change, which may be why the last line lacks its LF.
  splitter.finish(handle)
}

// `File.fail_if_changed` won't do here, since it reports a file that shrinks as busy.
fn read_unchanged(file: io.File, handle: fn([u8]) fails Failure) {
  at_start = file.stat()
  {
    for chunk in file.reader() { handle(chunk) }
  } catch io.Error(e) {
    fail_if_changed(file, at_start)  // The change may be why the read failed.
    fail e
  }

  fail_if_changed(file, at_start)
}

// Only an ordinary file can count as changed, since a pipe's or a terminal's time moves as it's
// written.
fn fail_if_changed(file: io.File, at_start: io.Stat) {
  if at_start.kind != :file { return }
  now = file.stat()
  if now.size != at_start.size or now.modified != at_start.modified { fail file.error(:changed) }
}
