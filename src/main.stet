// Sets finished elevations on a terraced slope, at the least cost of cut, fill and walls.
import io
import system { Setting }
import unix { Stderr }
import ./answers { are_breaches, are_ranges, can_be_built, is_best, is_first_blocked, meets_limits }
import ./bill { plan_cost }
import ./breaches { Breach }
import ./chain { Centimetres, Span }
import ./chooser
import ./failure { Failure }
import ./input
import ./layout
import ./reach
import ./report
import ./site { Site }

fn main() -> u8 {
  run(Env.args()) catch e {
    _ = Stderr.write(e.message())  // If this fails too, there's nowhere left to say so.
    e.exit_code()
  }
}

fn run(arguments: [Setting]) -> u8 {
  // No other failure comes after part of an answer.
  claim succeeds or fails :unwritable(_) or io.printed() == []

  match arguments {
    [word, file] if word == "solve" => solve(input.load_site(file))
    [word, file] if word == "ranges" => ranges(input.load_site(file))
    [word, site_file, plan_file] if word == "check" => {
      if input.is_standard_input(site_file) and input.is_standard_input(plan_file) {
        fail Failure.usage
      }

      site = input.load_site(site_file)
      return check_plan(site, input.load_plan(plan_file, site))
    }
    else => fail Failure.usage
  }

  0
}

fn solve(site: Site) {
  claim if succeeds {
    any plan: List<Centimetres> {
      is_best(site, plan) and io.printed() == layout.solution_text(site, plan)
    }
  }

  claim if can_be_built(site) {
    succeeds or (fails :unwritable(_) and io.write_stdout failed)
  }

  claim if not can_be_built(site) {
    fails :infeasible(name) and is_first_blocked(site, name) and io.printed() == []
  }

  claim never panics

  plan = chooser.choose(site) else fail infeasible(site)
  print(report.solution(site, plan))
}

fn ranges(site: Site) {
  claim if succeeds {
    any spans: List<Span> {
      are_ranges(site, spans) and io.printed() == layout.ranges_text(site, spans)
    }
  }

  claim if can_be_built(site) {
    succeeds or (fails :unwritable(_) and io.write_stdout failed)
  }

  claim if not can_be_built(site) {
    fails :infeasible(name) and is_first_blocked(site, name) and io.printed() == []
  }

  claim never panics

  spans = reach.ranges(site.windows(), site.rises()) else fail infeasible(site)
  print(report.ranges(site, spans))
}

// Returns the exit code, which is 1 if the plan has a breach.
fn check_plan(site: Site, plan: [Centimetres]) -> u8 {
  require plan.size == site.stations.size
  claim succeeds or (fails :unwritable(_) and io.write_stdout failed)
  claim if succeeds {
    result == if meets_limits(site, plan) { 0 } else { 1 }
  }

  claim if succeeds and meets_limits(site, plan) {
    any best: List<Centimetres> {
      is_best(site, best)
        and io.printed()
          == layout.totals_text(site, plan)
            + layout.excess_text(plan_cost(site, plan) - plan_cost(site, best))
    }
  }

  claim if succeeds and not meets_limits(site, plan) {
    any found: List<Breach> {
      are_breaches(site, plan, found)
        and io.printed() == layout.breaches_text(site, found) + layout.totals_text(site, plan)
    }
  }

  claim never panics

  found = breaches.list(site.windows(), site.rises(), plan)
  totals = bill.totals(site, plan)
  if not found.is_empty() {
    print(report.failed_check(site, found, totals))
    return 1
  }

  best = chooser.choose(site) else panic("a plan with no breach is feasible")
  print(report.passed_check(site, totals, bill.totals(site, best).cost))
  0
}

fn infeasible(site: Site) -> Failure {
  proved require not can_be_built(site)
  claim result is :infeasible(name) and is_first_blocked(site, name)
  claim never panics

  blocked = reach.first_blocked(site.windows(), site.rises())
    else panic("an infeasible site has a blocked station")
  :infeasible(site.names[blocked])
}

fn print(text: Str) {
  io.write_stdout(text) catch e { fail Failure.unwritable("{e.reason}") }
}
