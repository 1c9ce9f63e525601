// Worked examples of each command: plain sites, then prices, the setup fee, and the files' form.
import server/scenarios { run_command, write_file }
import ../main { with_tool }
import ./commands { blocked_site, breached, printed, refused, run_check, run_on, wall_site }

const garden_wall = "wall 0.3 1.2 12 0 300 0 1 420 1500\n"

const priced_garden = "station street 0 100.000 0 0 100 100\n{garden_wall}"
  + "station t1f 30 100.600 18 25\ngrade 5 1 3\nstation t1b 30 101.900 18 25\n{garden_wall}"
  + "station t2f 30 102.100 18 25\ngrade 5 1 3\nstation t2b 30 103.300 18 25\n{garden_wall}"
  + "station t3f 30 103.500 18 25\ngrade 5 1 3\nstation t3b 30 104.400 18 25\n"
  + "wall 0 1.2 12 0 300 0 1 420 1500\nstation house 0 104.600 0 0 104.5 104.5\n"

const setup_site = "# two walls, one fee\nsetup 850\nstation a 10 0 20 25 0 0\n"
  + "wall 0.5 1 2 0 30 0\nstation b 10 0.8 20 25\nwall 0.5 1 2 0 30 5\n"
  + "station c 10 1.5 20 25 1.5 1.5\n"

test "the examples of solve" with scenarios {
  with_tool(() => {
    expect run_on("solve", "station a 10 1.234 1 1\n")
      == printed("station a 1.23 -0.004\ncut 0.0400\nfill 0.0000\nnet -0.0400\ncost 0.040000\n")
    expect run_command("solve -", input: "station a 5 0 1 1\nwall 0.1 0.1\nstation b 5 0 1 1")
      == printed(
        "station a -0.10 -0.100\nwall 0.10\nstation b 0.00 0.000\n"
          + "cut 0.5000\nfill 0.0000\nnet -0.5000\ncost 0.500000\n"
      )
    expect run_on("solve", wall_site) == printed(
      "station a 1.00 1.000\nwall 1.00\nstation b 2.00 0.000\n"
        + "cut 0.0000\nfill 10.0000\nnet 10.0000\ncost 10.000000\n"
    )
    expect run_on("solve", "station a 1 10.000 1 1\ngrade 3.330 1.5 2\nstation b 2 10.000 1 1\n")
      == printed(
        "station a 9.95 -0.050\ngrade 0.05\nstation b 10.00 0.000\n"
          + "cut 0.0500\nfill 0.0000\nnet -0.0500\ncost 0.050000\n"
      )
    garden = "# back garden\r\nstation a 10 0 1 1\r\nwall 0 0.5 # low wall\r\n\r\n"
      + "station b 10 1 1 1\r\nwall 0 0.5\r\nstation c 10 2 1 1 2 2\r\n"
    expect run_on("solve", garden) == printed(
      "station a 1.00 1.000\nwall 0.50\nstation b 1.50 0.500\nwall 0.50\n"
        + "station c 2.00 0.000\ncut 0.0000\nfill 15.0000\nnet 15.0000\ncost 15.000000\n"
    )
    expect run_on("solve", blocked_site) == refused(5, "infeasible: station b")
  })
}

test "a grade may fall toward the back, on ground below zero" with scenarios {
  with_tool(() => {
    expect run_on("solve", "station a 1 -2 1 1\ngrade 3.330 -2 -1.5\nstation b 2 -2 1 1\n")
      == printed(
        "station a -1.95 0.050\ngrade -0.05\nstation b -2.00 0.000\n"
          + "cut 0.0000\nfill 0.0500\nnet 0.0500\ncost 0.050000\n"
      )
  })
}

test "a station that's free to cut sinks as far as it may" with scenarios {
  with_tool(() => {
    site = "station a 10 10 0 1\nwall 0 1\nstation b 10 10 0 1 9.5 -\n"
    expect run_command("solve -", input: site) == printed(
      "station a 8.50 -1.500\nwall 1.00\nstation b 9.50 -0.500\n"
        + "cut 20.0000\nfill 0.0000\nnet -20.0000\ncost 0.000000\n"
    )
  })
}

test "the examples of ranges" with scenarios {
  with_tool(() => {
    site = "station a 1 1 1 1 1.004 1.5\nwall 0.2 0.5\nstation b 1 1 1 1 - 1.4\n"
    expect run_on("ranges", site) == printed("station a 1.01 1.20\nstation b 1.21 1.40\n")
    expect run_on("ranges", blocked_site) == refused(5, "infeasible: station b")
  })
}

test "with no bounds, a range ends at the 50 m that a station may move" with scenarios {
  with_tool(() => {
    expect run_on("ranges", "station a 1 1.234 1 1\nwall 0.501 1\nstation b 1 1.234 1 1\n")
      == printed("station a -48.76 50.72\nstation b -48.25 51.23\n")
  })
}

test "the examples of check" with scenarios {
  with_tool(() => {
    expect run_check(wall_site, "station b 2.00\nstation a 1.2\n")
      == printed("cut 0.0000\nfill 12.0000\nnet 12.0000\ncost 12.000000\nexcess 2.000000\n")
    expect run_command("check s.txt -", input: "station a 0.00\nstation b 2.00\n")
      == breached("above a b\ncut 0.0000\nfill 0.0000\nnet 0.0000\ncost 0.000000\n")
    expect run_check("station a 1 0 1 1\nwall 0 1\nstation b 1 0 1 1\n", "station a 0\n")
      == refused(4, "missing: p.txt: station b has no elevation")
  })
}

test "checking against an infeasible site lists breaches" with scenarios {
  with_tool(() => {
    site = "station a 1 0 1 1 60 -\nwall 0 1\nstation b 0 0 1 1\n"
    expect run_check(site, "station a 55\nstation b -51\n") == breached(
      "low a\nhigh a\nbelow a b\nlow b\n"
        + "cut 0.0000\nfill 55.0000\nnet 55.0000\ncost 55.000000\n"
    )
    write_file("s.txt", "station a 1 0 1 1 60 -\nwall 0 1\nstation b 1 0 1 1\n")
    expect run_command("check s.txt -", input: "station a 55\nstation b 51\n") == breached(
      "low a\nhigh a\nbelow a b\nhigh b\n"
        + "cut 0.0000\nfill 106.0000\nnet 106.0000\ncost 106.000000\n"
    )
  })
}

test "solve lowers a wall if that saves more than the earth costs" with scenarios {
  with_tool(() => {
    site = "station a 10 0.000 2 1\nwall 0.5 1.0 10 0 5 0\nstation b 10 2.000 2 1\n"
    expect run_on("solve", site) == printed(
      "station a 1.50 1.500\nwall 0.50 25.000000\nstation b 2.00 0.000\ncut 0.0000\n"
        + "fill 15.0000\nnet 15.0000\nwalls 25.000000\ncost 40.000000\n"
    )
    expect run_on("solve", priced_garden) == printed(
      "station street 100.00 0.000\nwall 1.00 3600.000000\nstation t1f 101.00 0.400\n"
        + "grade 0.15\nstation t1b 101.15 -0.750\nwall 1.00 3600.000000\n"
        + "station t2f 102.15 0.050\ngrade 0.15\nstation t2b 102.30 -1.000\n"
        + "wall 1.05 6792.000000\nstation t3f 103.35 -0.150\ngrade 0.15\n"
        + "station t3b 103.50 -0.900\nwall 1.00 3600.000000\nstation house 104.50 -0.100\n"
        + "cut 84.0000\nfill 13.5000\nnet -70.5000\nwalls 17592.000000\ncost 19441.500000\n"
    )
  })
}

test "solve stops short of a fee, and may leave a wall out" with scenarios {
  with_tool(() => {
    site = "station a 0 0 0 0 0 0\nwall 0 2 2 0 10 0 1.005 10 100\nstation b 10 1.3 10 10\n"
      + "wall 0 1\nstation c 1 1.5 1 1\nwall 0 1 5 0 1 50\nstation d 1 1.6 1 1\n"
    expect run_on("solve", site) == printed(
      "station a 0.00 0.000\nwall 1.00 20.000000\nstation b 1.00 -0.300\nwall 0.50\n"
        + "station c 1.50 0.000\nwall 0.00 0.000000\nstation d 1.50 -0.100\ncut 3.1000\n"
        + "fill 0.0000\nnet -3.1000\nwalls 20.000000\ncost 50.100000\n"
    )
  })
}

test "solve raises a wall into a cheaper band" with scenarios {
  with_tool(() => {
    site =
      "station a 1 0 1 1\nwall 0.1 1 1 0 0 0.21 0.5 0 0 0.7 1 0 2 0 0\n" + "station b 1 0.3 1 1\n"
    expect run_command("solve -", input: site) == printed(
      "station a -0.21 -0.210\nwall 0.51 0.000000\nstation b 0.30 0.000\ncut 0.2100\n"
        + "fill 0.0000\nnet -0.2100\nwalls 0.000000\ncost 0.210000\n"
    )
  })
}

test "check prices the walls itself, and measures the excess with them" with scenarios {
  with_tool(() => {
    plan = "station street 100.00\nwall 0.80 1.000000\nstation t1f 100.80\n"
      + "station t1b 100.95\nstation t2f 102.15\nstation t2b 102.30\nstation t3f 103.50\n"
      + "station t3b 103.65\nstation house 104.50\nwalls 1.000000\n"
    expect run_check(priced_garden, plan) == printed(
      "cut 81.0000\nfill 7.5000\nnet -73.5000\nwalls 21036.000000\ncost 22681.500000\n"
        + "excess 3240.000000\n"
    )
  })
}

test "check prices walls that breach their limits too" with scenarios {
  with_tool(() => {
    write_file(
      "s.txt",
      "station a 1 0 1 1\nwall 0.5 1 2.25 0 10.01 5\nstation b 1 1 1 1\nwall 0.5 1 2 0 10 5\n"
        + "station c 1 2 1 1\n",
    )
    plan = "station a 0\nstation b 1.51\nstation c 1.2\n"
    expect run_command("check s.txt -", input: plan) == breached(
      "above a b\nbelow b c\ncut 0.8000\nfill 0.5100\nnet -0.2900\nwalls 39.008975\n"
        + "cost 40.318975\n"
    )
  })
}

test "solve charges the setup fee once, and only for a priced wall" with scenarios {
  with_tool(() => {
    expect run_on("solve", setup_site) == printed(
      "station a 0.00 0.000\nwall 0.80 48.000000\nstation b 0.80 0.000\nwall 0.70 47.000000\n"
        + "station c 1.50 0.000\ncut 0.0000\nfill 0.0000\nnet 0.0000\nwalls 95.000000\n"
        + "setup 850.000000\ncost 945.000000\n"
    )
    expect run_on("solve", "setup 850\n{wall_site}") == printed(
      "station a 1.00 1.000\nwall 1.00\nstation b 2.00 0.000\n"
        + "cut 0.0000\nfill 10.0000\nnet 10.0000\nsetup 0.000000\ncost 10.000000\n"
    )
    low_wall = "setup 99.95\nstation a 1 0 1 1\nwall 0.1 1 4 0.5 300 0\nstation b 1 0.3 1 1\n"
    expect run_on("solve", low_wall) == printed(
      "station a 0.00 0.000\nwall 0.30 0.000000\nstation b 0.30 0.000\ncut 0.0000\n"
        + "fill 0.0000\nnet 0.0000\nwalls 0.000000\nsetup 99.950000\ncost 99.950000\n"
    )
  })
}

test "check works out the setup fee itself, with breaches or without" with scenarios {
  with_tool(() => {
    expect run_check(setup_site, "station a 0\nstation b 0.9\nstation c 1.5\nsetup 1.000000\n")
      == printed(
        "cut 0.0000\nfill 1.0000\nnet 1.0000\nwalls 95.000000\nsetup 850.000000\n"
          + "cost 970.000000\nexcess 25.000000\n"
      )
    expect run_check(setup_site, "station a 0\nstation b 1.5\nstation c 1.5\n") == breached(
      "above a b\nbelow b c\ncut 0.0000\nfill 7.0000\nnet 7.0000\nwalls 90.000000\n"
        + "setup 850.000000\ncost 1115.000000\n"
    )
    expect run_check(setup_site, "station a 0\nstation b 0\nstation c -0.1\n") == breached(
      "below a b\nbelow b c\nlow c\ncut 24.0000\nfill 0.0000\nnet -24.0000\nwalls 0.000000\n"
        + "setup 0.000000\ncost 480.000000\n"
    )
  })
}

test "solve leaves a wall out to save the setup fee, and check measures by that" with scenarios {
  site = "station a 1 0 1 1\nwall 0 1 4 0.5 300 0\nstation b 1 0.3 1 1\n"
  with_tool(() => {
    expect run_on("solve", "setup 0.29\n{site}") == printed(
      "station a 0.00 0.000\nwall 0.30 0.000000\nstation b 0.30 0.000\ncut 0.0000\n"
        + "fill 0.0000\nnet 0.0000\nwalls 0.000000\nsetup 0.290000\ncost 0.290000\n"
    )
    expect run_on("solve", "setup 850\n{site}") == printed(
      "station a 0.00 0.000\nwall 0.00 0.000000\nstation b 0.00 -0.300\ncut 0.3000\n"
        + "fill 0.0000\nnet -0.3000\nwalls 0.000000\nsetup 0.000000\ncost 0.300000\n"
    )
    expect run_check("setup 850\n{site}", "station a 0\nstation b 0.3\n") == printed(
      "cut 0.0000\nfill 0.0000\nnet 0.0000\nwalls 0.000000\nsetup 850.000000\n"
        + "cost 850.000000\nexcess 849.700000\n"
    )
  })
}

test "fill can save both a wall's cost and the setup fee" with scenarios {
  site = "setup 100\nstation a 10 0 2 3\nwall 0 1 4 0 10 0\nstation b 10 0.4 4 5\n"
  with_tool(() => {
    expect run_on("solve", site) == printed(
      "station a 0.40 0.400\nwall 0.00 0.000000\nstation b 0.40 0.000\ncut 0.0000\n"
        + "fill 4.0000\nnet 4.0000\nwalls 0.000000\nsetup 0.000000\ncost 12.000000\n"
    )
    write_file("p.txt", "station a 0\nstation b 0.4\n")
    expect run_command("check - p.txt", input: site) == printed(
      "cut 0.0000\nfill 0.0000\nnet 0.0000\nwalls 16.000000\nsetup 100.000000\n"
        + "cost 116.000000\nexcess 104.000000\n"
    )
  })
}

test "comments may come between any lines, and the last LF may be missing" with scenarios {
  with_tool(() => {
    expect run_on(
      "solve",
      "station a 10 0 2 1\n# notes\n# more notes\nwall 0 1\nstation b 10 2 2 1\n",
    )
      == printed(
        "station a 1.00 1.000\nwall 1.00\nstation b 2.00 0.000\n"
          + "cut 0.0000\nfill 10.0000\nnet 10.0000\ncost 10.000000\n"
      )
    write_file("jobs/hill/site.txt", "station a 10 5 2 1\nwall 0 1\n# notes\nstation b 10 5 2 1")
    expect run_command("solve jobs/hill/site.txt") == printed(
      "station a 5.00 0.000\nwall 0.00\nstation b 5.00 0.000\n"
        + "cut 0.0000\nfill 0.0000\nnet 0.0000\ncost 0.000000\n"
    )
  })
}

test "a lone CR ends neither a line nor a comment" with scenarios {
  with_tool(() => {
    expect run_on("solve", "station a 1 0 1 1 # front\rwall 0 1\rstation b 1 1 1 1\r")
      == printed("station a 0.00 0.000\ncut 0.0000\nfill 0.0000\nnet 0.0000\ncost 0.000000\n")
  })
}

test "a site that's given as a plan has its areas read as elevations" with scenarios {
  with_tool(() => {
    write_file("s.txt", "station a 10 10 1 1\nwall 0 1\nstation b 10 10.5 1 1\n")
    expect run_command("check s.txt s.txt")
      == printed("cut 5.0000\nfill 0.0000\nnet -5.0000\ncost 5.000000\nexcess 5.000000\n")
  })
}
