// Helpers for the tests that run whole commands, inside `with_tool` from main.tests.
import server/scenarios { CommandResult, run_command, write_file }

// Runs a command word on a site that's in s.txt.
pub fn run_on(word: Str, site: Str) -> CommandResult {
  write_file("s.txt", site)
  run_command("{word} s.txt")
}

pub fn run_check(site: Str, plan: Str) -> CommandResult {
  write_file("s.txt", site)
  write_file("p.txt", plan)
  run_command("check s.txt p.txt")
}

pub fn printed(stdout: Str) -> CommandResult { CommandResult { stdout } }

pub fn breached(stdout: Str) -> CommandResult { CommandResult { exit_code: 1, stdout } }

pub fn refused(exit_code: u8, message: Str) -> CommandResult {
  CommandResult { exit_code, stderr: "error: {message}\n" }
}

// The lines of `text` whose first word is one of `words`.
pub fn lines_starting(words: [Str], text: Str) -> List<Text> {
  text.lines().filter(line => words.has(line.cut(' ').0)).map(line => "{line}")
}

// Examples 2 and 3 in SPEC.md.
pub const wall_site = "station a 10 0.000 2 1\nwall 0.5 1.0\nstation b 10 2.000 2 1\n"
pub const blocked_site = "station a 1 10 1 1\ngrade 0.300 1 2\nstation b 1 10 1 1\n"
