// Sets finished elevations on a terraced slope, at the least cost of cut and fill.
import io
import system { Setting }
import unix { Stderr }
import ./chooser
import ./failure { Failure }
import ./input
import ./reach
import ./report
import ./site { Site }

fn main() -> u8 {
  run(Env.args()) catch e {
    _ = Stderr.write(e.message())  // If this fails too, there's nowhere left to say so.
    e.exit_code()
  }
}

fn run(arguments: [Setting]) -> u8 {
  match arguments {
    [word, file] if word == "solve" => solve(input.load_site(file))
    [word, file] if word == "ranges" => ranges(input.load_site(file))
    else => fail Failure.usage
  }

  0
}

fn solve(site: Site) {
  plan = chooser.choose(site.stations, site.links) else fail infeasible(site)
  print(report.solution(site, plan))
}

fn ranges(site: Site) {
  spans = reach.ranges(site.windows(), site.links) else fail infeasible(site)
  print(report.ranges(site, spans))
}

fn infeasible(site: Site) -> Failure {
  blocked = reach.first_blocked(site.windows(), site.links)
    else panic("an infeasible site has a blocked station")
  :infeasible(site.names[blocked])
}

fn print(text: Str) {
  io.write_stdout(text) catch e { fail Failure.unwritable("{e.reason}") }
}
