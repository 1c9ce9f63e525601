// The ways that a command can fail, each with its exit code and its message.
import ./fields { Fault }

// A file's name as it was given, which needn't be UTF-8.
pub type FileName = List<u8>

pub type Failure =
  | usage
  | unreadable(file: FileName, reason: Text)
  | unwritable(reason: Text)
  | bad_line(file: FileName, line: Int, fault: Fault)
  | bad_file(file: FileName, fault: Fault)
  | infeasible(station: Text)

pub fn Failure.exit_code(self) -> u8 {
  match self {
    :usage => 2
    :unreadable(_, _) | :unwritable(_) => 3
    :bad_line(_, _, _) | :bad_file(_, _) => 4
    :infeasible(_) => 5
  }
}

// The whole line for standard error.
pub fn Failure.message(self) -> List<u8> {
  match self {
    :usage => error_line("usage", "solve SITE | ranges SITE | check SITE PLAN (one file may be -)")
    :unreadable(file, reason) => file_error_line("unreadable", file, reason)
    :unwritable(reason) => error_line("unwritable", "standard output: {reason}")
    :bad_line(file, line, fault) =>
      file_error_line(fault.kind.name, file, "line {line}: {fault.detail}")
    :bad_file(file, fault) => file_error_line(fault.kind.name, file, fault.detail)
    :infeasible(station) => error_line("infeasible", "station {station}")
  }
}

fn file_error_line(kind: Str, file: [u8], detail: Str) -> List<u8> {
  error_line(kind, concat([file.replace("\n", `\n`), ": {detail}"]))
}

fn error_line(kind: Str, detail: [u8]) -> List<u8> { concat(["error: {kind}: ", detail, "\n"]) }
