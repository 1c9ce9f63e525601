// Runs each command on drawn sites, and compares its whole result with the model's.
import server/scenarios
import ../main { with_tool }
import ./commands { lines_starting, run_check, run_on }
import ./model
import ./model_sites

test "solve and ranges print what the model does, or name the same station" (seed: u64)
    with scenarios {
  site = model_sites.draw(seed, is_priced: each(false, true)).site
  with_tool(() => {
    expect run_on("solve", site) == model.solve(site)
    expect run_on("ranges", site) == model.ranges(site)
  })
}

test "check prints what the model does" (seed: u64) with scenarios {
  sample = model_sites.draw(seed, is_priced: each(false, true))
  with_tool(() => {
    expect run_check(sample.site, sample.plan) == model.check_plan(sample.site, sample.plan)
  })
}

test "with a setup fee, each command prints what the model does" (seed: u64) with scenarios {
  sample = each(
    model_sites.draw(seed, is_priced: false),
    model_sites.draw(seed, is_priced: true),
    model_sites.draw_gentle(seed),
  )
  site = model_sites.setup_line(seed) + sample.site
  with_tool(() => {
    expect run_on("solve", site) == model.solve(site)
    expect run_on("ranges", site) == model.ranges(sample.site)
    expect run_check(site, sample.plan) == model.check_plan(site, sample.plan)
  })
}

test "prices change no range, no breach and no refusal" (seed: u64) with scenarios {
  free = model_sites.draw(seed, is_priced: false)
  priced = model_sites.draw(seed, is_priced: true).site
  kinds: List<Str> = ["low", "high", "below", "above"]
  with_tool(() => {
    expect run_on("ranges", priced) == run_on("ranges", free.site)
    expect run_on("solve", priced).stderr == run_on("solve", free.site).stderr
    expect lines_starting(kinds, run_check(priced, free.plan).stdout)
      == lines_starting(kinds, run_check(free.site, free.plan).stdout)
  })
}
