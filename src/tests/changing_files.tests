// Changes a file while a command is reading it (R15). test/changing.sh does that to real files.
import file_details
import io
import sim
import system { FileTime }
import server/scenarios { CommandResult, main_host, run_command }
import ./commands { blocked_site, refused, wall_site }
import ../main { with_tool }
import ./model
import ./model_sites

// What a file holds, and when it was last modified, in seconds.
data Version { bytes: List<u8>, modified: Int = 0 }

// Writes f.txt in place, so a command that has it open sees the change.
fn put_version(version: Version) {
  main_host().run_function(() => {
    file = io.open_to_write("f.txt")
    file.write_at(0, version.bytes)
    file.resize(version.bytes.size)
    file_details.set_metadata(file, modified: FileTime.from_seconds(version.modified))
  })
}

// Calls `change` just before each of a command's file operations in turn, with f.txt as `original`
// at each start. Returns the command's result for each.
fn results_of_change(
  arguments: Str,
  input: Str,
  original: Version,
  change: concurrent fn(),
) -> List<CommandResult> {
  var results = List<CommandResult>()
  loop {
    put_version(original)
    (outcome, changed) = sim.pause_at_file_operation(
      results.size + 1,
      1m,
      () => run_command(arguments, input),
      _ => change(),
    )
    if changed is none { return results }
    results.push(outcome)
  }
}

// A command's first two file operations open its file, and see how it stands then.
const opening_operations = 2

// These take several reads.
fn long_comments() -> Text { "# notes\n".repeat(1000) }

fn refused_as_changed() -> CommandResult {
  refused(3, "unreadable: f.txt: the file changed while it was being read")
}

test "no answer comes from a file whose size or time changes as it's read" (seed: u64, lost: u8)
    with scenarios {
  drawn = model_sites.draw(seed, :priced)
  (arguments, text, input) = each(
    ("solve f.txt", drawn.site, ""),
    ("ranges f.txt", drawn.site, ""),
    ("check f.txt -", drawn.site, drawn.plan),
    ("check - f.txt", drawn.plan, drawn.site),
  )

  // The short one may end in the middle of a line, as a file that's still being written does.
  whole = Version { bytes: concat([long_comments(), text]) }
  short = Version { bytes: whole.bytes[..whole.bytes.size - 1 - Int(lost)] }
  (original, changed) = each(
    (short, whole),
    (whole, short),
    (whole, Version { ..whole, modified: 1 }),
    (whole, Version { ..whole, modified: -1 }),
  )
  with_tool(() => {
    put_version(changed)
    undisturbed = run_command(arguments, input)
    expect undisturbed.exit_code != 3

    results = results_of_change(arguments, input, original, () => put_version(changed))
    expect results.size > opening_operations + 1
    for at, outcome in results {
      expect outcome == if at < opening_operations { undisturbed } else { refused_as_changed() }
    }
  })
}

test "a change comes after a bad line that's met first, and before any other fault" with scenarios {
  bad_line = refused(4, "limit: f.txt: line 1: AREA is out of range")
  (arguments, text, input, expected) = each(
    ("solve f.txt", "station a -1 0 1 1\n", "", bad_line),
    ("solve f.txt", "station a -1 0 1 1", "", refused_as_changed()),
    ("solve f.txt", "", "", refused_as_changed()),
    ("solve f.txt", "station a 1 0 1 1\nwall 0 1\n", "", refused_as_changed()),
    ("ranges f.txt", blocked_site, "", refused_as_changed()),
    ("check f.txt none.txt", wall_site, "", refused_as_changed()),
    ("check - f.txt", "station a 1\n", wall_site, refused_as_changed()),
  )
  original = Version { bytes: text.bytes }
  with_tool(() => {
    results = results_of_change(arguments, input, original, () => {
      put_version(Version { ..original, modified: 1 })
    })

    expect results[opening_operations] == expected
  })
}

test "a file that's renamed over or removed as it's read gives its old answer" with scenarios {
  is_replaced = each(false, true)
  original = Version { bytes: concat([long_comments(), wall_site]) }
  with_tool(() => {
    results = results_of_change("solve f.txt", "", original, () => {
      main_host().run_function(() => {
        if is_replaced { io.save("f.txt", blocked_site) } else { io.remove("f.txt") }
      })
    })

    expect results.size > opening_operations + 1
    for outcome in results[1..] { expect outcome == model.solve(wall_site) }
  })
}
