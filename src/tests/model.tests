// A slow, plain version of the commands, from the text of valid files to what's printed. It tries
// every plan. It's written from SPEC.md, and must use none of the program's own code.
import decimal
import server/scenarios { CommandResult }

data Limits { least: Int, greatest: Int }  // centimetres
data Station { name: Text, area: Int, ground: Int, cut: Int, fill: Int, window: Limits }
data Band { over: Int, rate: Int, fee: Int }
data Link { keyword: Text, rises: Limits, length: Int = 0, bands: List<Band> = [] }
data Site { stations: List<Station> = [], links: List<Link> = [], setup_fee: Int? = none }

pub fn solve(site_text: Str) -> CommandResult {
  site = read_site(site_text)
  if site.refusal() is some(refused) { return refused }
  plan = site.best_plan()
  var stdout = ""
  for at, station in site.stations {
    move = 10 * plan[at] - station.ground
    stdout.add("station {station.name} {decimal.text(plan[at], 2)} {decimal.text(move, 3)}\n")
    if site.links.get(at) is some(link) {
      rise = plan[at + 1] - plan[at]
      stdout.add("{link.keyword} {decimal.text(rise, 2)}")
      if not link.bands.is_empty() { stdout.add(" {decimal.text(link.cost(rise), 6)}") }
      stdout.add("\n")
    }
  }

  CommandResult { stdout: stdout + site.totals(plan) }
}

pub fn ranges(site_text: Str) -> CommandResult {
  site = read_site(site_text)
  if site.refusal() is some(refused) { return refused }
  plans = site.feasible_plans()
  var stdout = ""
  for at, station in site.stations {
    taken = plans.map(plan => plan[at]).sorted()
    lowest = decimal.text(taken[0], 2)
    stdout.add("station {station.name} {lowest} {decimal.text(taken[taken.size - 1], 2)}\n")
  }

  CommandResult { stdout }
}

// What `solve` and `ranges` give if the site is infeasible. This tries no plans, so it suits any
// site.
pub fn refusal(site_text: Str) -> CommandResult? { read_site(site_text).refusal() }

// R9. The plan has a line for each station.
pub fn check_plan(site_text: Str, plan_text: Str) -> CommandResult {
  site = read_site(site_text)
  plan = site.stations.map(station => elevation_of(station.name, plan_text))
  var breaches = ""
  for at, station in site.stations {
    if plan[at] < station.window.least { breaches.add("low {station.name}\n") }
    if plan[at] > station.window.greatest { breaches.add("high {station.name}\n") }
    link = site.links.get(at) else continue
    names = "{station.name} {site.stations[at + 1].name}"
    if plan[at + 1] - plan[at] < link.rises.least { breaches.add("below {names}\n") }
    if plan[at + 1] - plan[at] > link.rises.greatest { breaches.add("above {names}\n") }
  }

  if breaches != "" {
    return CommandResult { exit_code: 1, stdout: breaches + site.totals(plan) }
  }

  excess = site.cost(plan) - site.cost(site.best_plan())
  CommandResult { stdout: site.totals(plan) + "excess {decimal.text(excess, 6)}\n" }
}

fn elevation_of(name: Str, plan_text: Str) -> Int {
  for words in lines_of(plan_text) {
    if words[0] == "station" and words[1] == name { return number(words[2], 2) }
  }

  panic("the plan lacks a station")
}

fn lines_of(text: Str) -> List<List<Str>> {
  text.lines().map(line => line.cut('#').0.words().list()).filter(words => not words.is_empty())
}

fn number(word: Str, places: Int) -> Int { decimal.read(word, places) else panic("not a number") }

// R1 to R4
fn read_site(text: Str) -> Site {
  var site = Site {}
  for words in lines_of(text) {
    match words {
      ["setup", fee] => site.setup_fee = number(fee, 2)
      ["wall", least, greatest, ..] => {
        rises = rounded(number(least, 3), number(greatest, 3), 10)
        var wall = Link { keyword: "wall", rises }
        if words.size > 3 { wall.length = number(words[3], 2) }
        for at in 4..words.size by 3 {
          wall.bands.push(Band {
            over: number(words[at], 3),
            rate: number(words[at + 1], 2),
            fee: number(words[at + 2], 2),
          })
        }

        site.links.push(wall)
      }
      ["grade", length, least, greatest] => {
        run = number(length, 3)
        rises = rounded(run * number(least, 2), run * number(greatest, 2), 100_000)
        site.links.push(Link { keyword: "grade", rises })
      }
      else => site.stations.push(read_station(words))
    }
  }

  site
}

fn read_station(words: [Str]) -> Station {
  ground = number(words[3], 3)
  var low = ground - 50_000, high = ground + 50_000
  if words.size == 8 and words[6] != "-" { low = max(low, number(words[6], 3)) }
  if words.size == 8 and words[7] != "-" { high = min(high, number(words[7], 3)) }
  Station {
    name: words[1],
    area: number(words[2], 1),
    ground,
    cut: number(words[4], 2),
    fill: number(words[5], 2),
    window: rounded(low, high, 10),
  }
}

fn rounded(least: Int, greatest: Int, centimetre: Int) -> Limits {
  Limits { least: least.ceil_div(centimetre), greatest: greatest.floor_div(centimetre) }
}

// R8
fn Site.refusal(self) -> CommandResult? {
  var reached = @stations[0].window
  for at, station in @stations {
    if at > 0 { reached = @behind(at - 1, reached) }
    if reached.is_empty() or (at > 0 and @links[at - 1].rises.is_empty()) {
      return CommandResult { exit_code: 5, stderr: "error: infeasible: station {station.name}\n" }
    }
  }

  none
}

fn Limits.is_empty(self) -> Bool { @least > @greatest }

// Where the station behind station `at` can be, if that one is anywhere in `front`.
fn Site.behind(self, at: Int, front: Limits) -> Limits {
  window = @stations[at + 1].window
  Limits {
    least: max(window.least, front.least + @links[at].rises.least),
    greatest: min(window.greatest, front.greatest + @links[at].rises.greatest),
  }
}

// R5
fn Site.feasible_plans(self) -> List<List<Int>> {
  var plans: List<List<Int>> = []
  for z in @stations[0].window.least..=@stations[0].window.greatest { plans.push([z]) }
  for at in 0..@links.size {
    var longer: List<List<Int>> = []
    for plan in plans {
      next = @behind(at, Limits { least: plan[at], greatest: plan[at] })
      for z in next.least..=next.greatest { longer.push(plan + [z]) }
    }

    plans = longer
  }

  plans
}

// R7
fn Site.best_plan(self) -> List<Int> {
  costed = @feasible_plans().map(plan => (@cost(plan), copy plan))
  (costed.min() else panic("no plan is feasible")).1
}

data Earthwork { cut: i128 = 0, fill: i128 = 0, cost: i128 = 0 }

// R6
fn Site.earthwork(self, plan: [Int]) -> Earthwork {
  var sums = Earthwork {}
  for at, station in @stations {
    cut = station.area * max(0, station.ground - 10 * plan[at])
    fill = station.area * max(0, 10 * plan[at] - station.ground)
    sums.cut += cut
    sums.fill += fill
    sums.cost += station.cut * cut + station.fill * fill
  }

  sums
}

// R13. This works in ten-millionths, from the height in millimetres.
fn Link.cost(self, rise: Int) -> i128 {
  height = i128(10 * rise)
  var cost: i128 = 0
  for band in @bands {
    if band.over < height { cost = height * band.rate * @length + 100_000 * band.fee }
  }

  cost / 10
}

fn Site.walls(self, plan: [Int]) -> i128 {
  var sum: i128 = 0
  for at, link in @links { sum += link.cost(plan[at + 1] - plan[at]) }
  sum
}

// R14
fn Site.setup(self, plan: [Int]) -> i128 {
  var highest = 0
  for at, link in @links {
    if not link.bands.is_empty() { highest = max(highest, plan[at + 1] - plan[at]) }
  }

  if highest > 0 { 10_000 * (@setup_fee else 0) } else { 0 }
}

fn Site.cost(self, plan: [Int]) -> i128 { @earthwork(plan).cost + @walls(plan) + @setup(plan) }

fn Site.totals(self, plan: [Int]) -> Text {
  sums = @earthwork(plan)
  is_priced = @links.any(link => not link.bands.is_empty())
  walls = if is_priced { "walls {decimal.text(@walls(plan), 6)}\n" } else { "" }
  setup = if @setup_fee is none { "" } else { "setup {decimal.text(@setup(plan), 6)}\n" }
  "cut {decimal.text(sums.cut, 4)}\nfill {decimal.text(sums.fill, 4)}\n"
    + "net {decimal.text(sums.fill - sums.cut, 4)}\n{walls}{setup}"
    + "cost {decimal.text(@cost(plan), 6)}\n"
}
