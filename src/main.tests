// Tests what main itself does: the command line, the order of the files, and writing the output.
// The other tests of whole commands are in src/tests/.
import server/scenarios { run_command, start_command, write_file }
import ./tests/commands { refused, wall_site }

// Runs `scene` on a simulated machine, where each command runs the real main.
pub fn with_tool(scene: fn()) { scenarios.run(main, autostart: false, scene) }

test "the whole site is validated before the plan is opened" with scenarios {
  with_tool(() => {
    expect run_command("check - none.txt", input: "station a 1 0 1 1\nwall 0 1")
      == refused(4, "missing: -: the site ends in a link")
    write_file("s.txt", "station a 1 0 1 1\nwall 0 1\n")
    expect run_command("check s.txt none.txt")
      == refused(4, "missing: s.txt: the site ends in a link")
  })
}

test "a wrong command line is a usage error" with scenarios {
  arguments = each("", "--help", "Solve s", "solve", "solve s s", "ranges", "check s", "check - -")
  with_tool(() => {
    expect run_command(arguments)
      == refused(2, "usage: solve SITE | ranges SITE | check SITE PLAN (one file may be -)")
  })
}

test "each command takes just its own count of files" with scenarios {
  (word, wanted) = each(("solve", 1), ("ranges", 1), ("check", 2))
  given = each(0..=4)
  with_tool(() => {
    exit_code = run_command(word + " none.txt".repeat(given)).exit_code
    expect exit_code == if given == wanted { 3 } else { 2 }
  })
}

test "output that can't be written is a failure" with scenarios {
  with_tool(() => {
    write_file("s.txt", wall_site)
    process = start_command("solve s.txt")
    process.close_output()
    expect process.wait_for_exit(1m) == 3
  })
}
