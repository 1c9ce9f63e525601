// Sets finished elevations on a terraced slope, at the least cost of cut and fill.
import io
import system { Setting }
import unix { Stderr }
import ./breaches
import ./chain { Centimetres }
import ./chooser
import ./earthwork
import ./failure { Failure }
import ./input
import ./reach
import ./report
import ./site { Site }

fn main() -> u8 {
  run(Env.args()) catch e {
    _ = Stderr.write(e.message())  // If this fails too, there's nowhere left to say so.
    e.exit_code()
  }
}

fn run(arguments: [Setting]) -> u8 {
  match arguments {
    [word, file] if word == "solve" => solve(input.load_site(file))
    [word, file] if word == "ranges" => ranges(input.load_site(file))
    [word, site_file, plan_file] if word == "check" => {
      if input.is_standard_input(site_file) and input.is_standard_input(plan_file) {
        fail Failure.usage
      }

      site = input.load_site(site_file)
      return check_plan(site, input.load_plan(plan_file, site))
    }
    else => fail Failure.usage
  }

  0
}

fn solve(site: Site) {
  plan = chooser.choose(site.stations, site.links) else fail infeasible(site)
  print(report.solution(site, plan))
}

fn ranges(site: Site) {
  spans = reach.ranges(site.windows(), site.links) else fail infeasible(site)
  print(report.ranges(site, spans))
}

// Returns the exit code, which is 1 if the plan has a breach.
fn check_plan(site: Site, plan: [Centimetres]) -> u8 {
  found = breaches.list(site.windows(), site.links, plan)
  totals = earthwork.totals(site.stations, plan)
  if not found.is_empty() {
    print(report.failed_check(site, found, totals))
    return 1
  }

  best = chooser.choose(site.stations, site.links) else panic("a plan with no breach is feasible")
  print(report.passed_check(totals, earthwork.totals(site.stations, best).cost))
  0
}

fn infeasible(site: Site) -> Failure {
  blocked = reach.first_blocked(site.windows(), site.links)
    else panic("an infeasible site has a blocked station")
  :infeasible(site.names[blocked])
}

fn print(text: Str) {
  io.write_stdout(text) catch e { fail Failure.unwritable("{e.reason}") }
}
