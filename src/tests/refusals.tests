// The exit code and the exact message for a bad site, a bad plan and an infeasible site.
import server/scenarios { run_command }
import ../main { with_tool }
import ./commands { refused, run_check, run_on, wall_site }

test "a bad site is reported with its file, and its line if it has one" with scenarios {
  with_tool(() => {
    expect run_on("solve", "# one\nstation a 10 1.2345 1 1\n")
      == refused(4, "malformed: s.txt: line 2: GROUND has more than 3 places")
    expect run_command("solve -", input: "station a -1 0 1 1")
      == refused(4, "limit: -: line 1: AREA is out of range")
    expect run_on("solve", "# nothing\n") == refused(4, "missing: s.txt: the site has no station")
    expect run_command("solve none.txt")
      == refused(3, "unreadable: none.txt: no such file or folder")
    expect run_command("solve 'a\nb'") == refused(3, `unreadable: a\nb: no such file or folder`)
  })
}

test "a byte-order mark is part of the first field" with scenarios {
  with_tool(() => {
    expect run_on("solve", "\u{feff}station a 1 0 1 1\n")
      == refused(4, "malformed: s.txt: line 1: expected setup, station, grade or wall")
  })
}

test "a band that's cut short or out of order is refused at its line" with scenarios {
  with_tool(() => {
    short = "station a 1 0 1 1\nwall 0 1.2 12 0 300 0 1 420\nstation b 1 1 1 1\n"
    expect run_on("solve", short) == refused(4, "missing: s.txt: line 2: too few fields")
    unordered = "station a 1 0 1 1\nwall 0 1.2 12 0 300 0 1 420 1500\nstation b 1 1 1 1\n"
      + "wall 0 1.2 12 1 300 0 1.000 420 1500\nstation c 1 2 1 1\n"
    expect run_on("ranges", unordered)
      == refused(4, "malformed: s.txt: line 4: OVER isn't above the one before")
  })
}

test "a wall's 16th value is seen, however many follow" with scenarios {
  wall = "wall 0 1 1 0 0 0 1 0 0 2 0 0 3 0 0" + " 4".repeat(each(1, 2, 3, 30))
  with_tool(() => {
    expect run_on("solve", "station a 1 0 1 1\n{wall}\nstation b 1 0 1 1\n")
      == refused(4, "malformed: s.txt: line 2: too many fields")
  })
}

test "a setup line that's late or out of range is refused at its line" with scenarios {
  with_tool(() => {
    expect run_on("solve", "station a 1 0 1 1\nsetup 850\nwall 0.5 1\nstation b 1 1 1 1\n")
      == refused(4, "malformed: s.txt: line 2: setup must come before the first station")
    expect run_on("ranges", "\nsetup 1000000.01\nstation a 1 0 1 1\n")
      == refused(4, "limit: s.txt: line 2: FEE is out of range")
  })
}

test "a plan's lines are checked in the order of R12" with scenarios {
  (plan, message) = each(
    ("excess 0", "malformed: p.txt: line 1: expected station"),
    ("cost\nstation !", "missing: p.txt: line 2: too few fields"),
    ("station ! 99999", "malformed: p.txt: line 1: NAME must be 1 to 20 letters, digits, - or _"),
    ("station c 1.000", "malformed: p.txt: line 1: ELEV has more than 2 places"),
    ("station c 10000.01", "limit: p.txt: line 1: ELEV is out of range"),
    ("station c -1000.01", "limit: p.txt: line 1: ELEV is out of range"),
    ("station A 10000", "unknown: p.txt: line 1: the site has no station A"),
    ("station a -1000 é\nstation a 1", "malformed: p.txt: line 2: station a is repeated"),
    ("walls é", "missing: p.txt: station a has no elevation"),
    ("setup\nsetup é 1", "missing: p.txt: station a has no elevation"),
    ("wall é", "missing: p.txt: station a has no elevation"),
  )
  with_tool(() => { expect run_check(wall_site, plan) == refused(4, message) })
}

test "a station that the site lacks is refused at the plan's line" with scenarios {
  with_tool(() => {
    expect run_check("station a 10 0 2 1\n", "station a 0\n# notes\nstation zz 1\n")
      == refused(4, "unknown: p.txt: line 3: the site has no station zz")
  })
}

test "of the stations that a plan lacks, the first in the site's order is named" with scenarios {
  with_tool(() => {
    site = "station z 1 0 1 1\nwall 0 1\nstation y 1 0 1 1\nwall 0 1\nstation x 1 0 1 1\n"
    expect run_check(site, "station z 0")
      == refused(4, "missing: p.txt: station y has no elevation")
  })
}

test "the station named is the first that can't be met" with scenarios {
  // b's bound and the walls hold d to 3 m at most. e's window is empty too.
  site = "station a 1 0 1 1\nwall 0 1\nstation b 1 0 1 1 - 1\nwall 0 1\nstation c 1 0 1 1\n"
    + "wall 0 1\nstation d 1 0 1 1 3.001 -\nwall 0 1\nstation e 1 0 1 1 3.001 3.009\n"
  word = each("solve", "ranges")
  with_tool(() => {
    expect run_on(word, site) == refused(5, "infeasible: station d")
  })
}

test "a site is infeasible if its walls fall a millimetre short of a bound" with scenarios {
  site = "station a 1 0 1 1 0 0\nwall 0 1\nstation b 1 1 1 1\nwall 0 1\nstation c 1 2 1 1 2.001 -\n"
  with_tool(() => {
    expect run_on("ranges", site) == refused(5, "infeasible: station c")
  })
}
