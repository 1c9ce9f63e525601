// Runs each command on drawn sites, and compares its whole result with the model's.
import server/scenarios
import ../main { with_tool }
import ./commands { lines_starting, run_check, run_on }
import ./model
import ./model_sites { Kind, draw }

test "each command gives just what the model does" (seed: u64) with scenarios {
  drawn = draw(seed, each(Kind.all), has_setup_fee: each(false, true))
  with_tool(() => {
    expect run_on("solve", drawn.site) == model.solve(drawn.site)
    expect run_on("ranges", drawn.site) == model.ranges(drawn.site)
    expect run_check(drawn.site, drawn.plan) == model.check_plan(drawn.site, drawn.plan)
  })
}

// Expects two sites to have the same ranges or the same refusal, and `plan` the same breaches.
fn expect_same_limits(site: Str, other: Str, plan: Str) {
  breaches: List<Str> = ["low", "high", "below", "above"]
  expect run_on("ranges", site) == run_on("ranges", other)
  expect run_on("solve", site).stderr == run_on("solve", other).stderr
  expect lines_starting(breaches, run_check(site, plan).stdout)
    == lines_starting(breaches, run_check(other, plan).stdout)
}

test "prices change no range, no breach and no refusal" (seed: u64) with scenarios {
  free = draw(seed, :unpriced)
  with_tool(() => expect_same_limits(draw(seed, :priced).site, free.site, free.plan))
}

test "a setup fee changes no range, no breach and no refusal" (seed: u64) with scenarios {
  kind = each(Kind.all)
  without = draw(seed, kind)
  with_fee = draw(seed, kind, has_setup_fee: true)
  with_tool(() => expect_same_limits(with_fee.site, without.site, without.plan))
}
