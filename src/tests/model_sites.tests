// Draws sites for comparing with the model. Their limits lie within a few centimetres of a hidden
// plan, so the model can try every plan. Some limits shut that plan out, so a site may be blocked
// at any station. For wide sites that are always feasible, use feasible_sites.tests.
import decimal
import random { Rng }
import ./commands { lines_starting }
import ./model

// The texts of a site and of a plan for it, which is the hidden plan or has a few stations moved.
pub data SiteAndPlan { site: Text, plan: Text }

const names: List<Text> = ["a", "A", "b2", "-", "7", "wall", "Top_terrace-20-bytes"]

const ignored_keywords: List<Text> = [
  "grade", "wall", "cut", "fill", "net", "walls", "setup", "cost",
]

pub type Kind =
  | unpriced  // Limits of every sort, with numbers and blanks in every spelling.
  | priced    // The same, with a price on most walls.
  | gentle    // Cheap walls that may have no height, so that a setup fee often changes the plan.

// A seed gives the same limits and the same plan, priced or unpriced, and with a fee or without.
pub fn draw(seed: u64, kind: Kind, has_setup_fee: Bool = false) -> SiteAndPlan {
  drawn = match kind {
    :unpriced => draw_varied(seed, is_priced: false)
    :priced => draw_varied(seed, is_priced: true)
    :gentle => draw_gentle(seed)
  }

  if not has_setup_fee { return drawn }
  var rng = rng_for_setup_fee(seed)
  SiteAndPlan { ..drawn, site: "setup {amount(edit rng, 100_000_000, 2)}\n{drawn.site}" }
}

// Prices and the setup fee have random numbers of their own, so that drawing them doesn't shift
// those of the limits. All that matters about these seeds is that they differ from `seed`.
fn rng_for_prices(seed: u64) -> Rng { random.new(~seed) }

fn rng_for_setup_fee(seed: u64) -> Rng { random.new(seed +% 1) }

fn draw_varied(seed: u64, is_priced: Bool) -> SiteAndPlan {
  var price_rng = rng_for_prices(seed)
  var rng = random.new(seed), lines = List<List<Text>>(), plan = List<List<Text>>()

  // Half of the sites start near zero, where signs change.
  var elevation = if rng.chance(0.5) { rng.between(-9, 9) } else { rng.between(-38_000, 888_000) }
  strays = rng.chance(0.5)
  for at, name in rng.sample(names, rng.between(1, names.size)) {
    if at > 0 {
      reach = one_of(edit rng, [3, 1000])
      rise = rng.between(-reach, reach)
      is_wall = rise >= 0 and rng.chance(0.7)
      link = if is_wall { wall(edit rng, 10 * rise) } else { grade(edit rng, 10 * rise) }
      has_price = is_wall and is_priced and price_rng.chance(0.8)
      lines.push(if has_price { link + price(edit price_rng, 10 * rise) } else { link })
      elevation += rise
    }

    lines.push(station(edit rng, name, 10 * elevation, is_tight: at == 0 or rng.chance(0.5)))
    plan.push(
      plan_line(edit rng, name, if strays { moved(edit rng, elevation) } else { elevation })
    )
    if rng.chance(0.3) { plan.push([one_of(edit rng, ignored_keywords), name, "1"]) }
  }

  rng.shuffle(edit plan)
  SiteAndPlan { site: file_text(edit rng, lines), plan: file_text(edit rng, plan) }
}

fn draw_gentle(seed: u64) -> SiteAndPlan {
  var rng = random.new(seed), site = "", plan = "", elevation = 0
  for at in 0..rng.between(2, 5) {
    if at > 0 {
      band = "{decimal.text(rng.below(25), 3)} {rng.below(2)} {decimal.text(rng.below(2), 2)}"
      priced = "wall {one_of<Str>(edit rng, ["0", "0", "0", "0.01"])} 0.03 1 {band}"
      site.add(one_of<Str>(edit rng, [priced, priced, "wall 0 0.02", "grade 1 -1 1"]) + "\n")
      elevation += rng.below(3)
    }

    ground = decimal.text(elevation, 2)
    bounds = "{decimal.text(elevation - 3, 2)} {decimal.text(elevation + 3, 2)}"
    site.add("station s{at} 1 {ground} {rng.between(1, 3)} {rng.between(1, 3)} {bounds}\n")
    plan.add("station s{at} {ground}\n")
  }

  SiteAndPlan { site, plan }
}

fn moved(edit rng: Rng, elevation: Int) -> Int {
  match rng.below(10) {
    0 => rng.between(-100_000, 1_000_000)
    1..=4 => elevation + rng.between(-4, 4)
    else => elevation
  }
}

fn plan_line(edit rng: Rng, name: Str, elevation: Int) -> List<Text> {
  line: List<Text> = ["station", "{name}", spelled(edit rng, elevation, 2)]
  line + List.filled(one_of(edit rng, [0, 1, 9]), "9")
}

fn one_of<T: Copy>(edit rng: Rng, choices: [T]) -> T { choices[rng.below(choices.size)] }

// Two limits in order, in millimetres, which mostly have `level` between them.
fn limits_near(edit rng: Rng, level: Int) -> (Int, Int) {
  if rng.chance(0.8) { return (level - rng.below(25), level + rng.below(25)) }
  least = level + rng.between(-50, 50)
  (least, least + rng.below(25))
}

// A tight station is held on both sides, by its bounds or by the 50 m that it may move.
fn station(edit rng: Rng, name: Str, level: Int, is_tight: Bool) -> List<Text> {
  (low, high) = limits_near(edit rng, level)
  var bounds: List<Text> = [spelled(edit rng, low, 3), spelled(edit rng, high, 3)]
  var ground = level + one_of(edit rng, [rng.between(-30, 30), rng.between(-49_000, 49_000)])
  match rng.below(6) {
    0 => {
      ground = low + 50_000
      bounds[0] = "-"
    }
    1 => {
      ground = high - 50_000
      bounds[1] = "-"
    }
    else => {}
  }

  if not is_tight {
    bounds = one_of<List<Text>>(edit rng, [[], ["-", "-"], [bounds[0], "-"], ["-", bounds[1]]])
  }

  area = amount(edit rng, 1_000_000, 1)
  cut = amount(edit rng, 100_000, 2)
  fill = amount(edit rng, 100_000, 2)
  ["station", "{name}", area, spelled(edit rng, ground, 3), cut, fill] + bounds
}

// Zero and small amounts are common, since they make ties.
fn amount(edit rng: Rng, greatest: Int, places: decimal.Places) -> Text {
  units = one_of(edit rng, [rng.below(3), rng.below(300), rng.below(greatest), greatest])
  spelled(edit rng, units, places)
}

fn wall(edit rng: Rng, rise: Int) -> List<Text> {
  (least, greatest) = limits_near(edit rng, rise)
  ["wall", spelled(edit rng, max(least, 0), 3), spelled(edit rng, max(greatest, 0), 3)]
}

// LENGTH and some bands, most of which begin among the heights that the wall may have.
fn price(edit rng: Rng, rise: Int) -> List<Text> {
  var fields: List<Text> = [amount(edit rng, 100_000, 2)]
  var over = one_of(edit rng, [0, max(rise - 20, 0), max(rise - rng.below(30), 0)])
  for _ in 0..rng.between(1, 4) {
    fields.push(spelled(edit rng, over, 3))
    fields.push(amount(edit rng, 1_000_000, 2))
    fields.push(amount(edit rng, 100_000_000, 2))
    over = max(over, rise - 20) + one_of(edit rng, [10, rng.between(1, 25)])
  }

  fields
}

fn grade(edit rng: Rng, rise: Int) -> List<Text> {
  (least, greatest) = limits_near(edit rng, rise)

  // No slope is steeper than 100 percent.
  run = max(least.abs(), greatest.abs()) + rng.between(1, one_of(edit rng, [500, 100_000]))
  [
    "grade",
    spelled(edit rng, run, 3),
    spelled(edit rng, (10_000 * least).floor_div(run), 2),
    spelled(edit rng, (10_000 * greatest).ceil_div(run), 2),
  ]
}

// One of the ways that a number may be written.
fn spelled(edit rng: Rng, units: Int, places: decimal.Places) -> Text {
  sign = if units < 0 or (units == 0 and rng.chance(0.3)) { "-" } else { "" }
  zeros = one_of<Str>(edit rng, ["", "", "", "00"])
  digits = decimal.text(units.abs(), places)
  "{sign}{zeros}{if rng.chance(0.5) { digits.without_trailing_zeros() } else { digits }}"
}

// Joins fields and lines with any of the blanks, comments and line ends that are allowed.
fn file_text(edit rng: Rng, lines: [List<Text>]) -> Text {
  var text = ""
  for fields in lines {
    text.add(one_of<Str>(edit rng, ["", "", " \t", "\n", "# wall 0 1 é\r\n"]))
    text.add(fields.join(one_of<Str>(edit rng, [" ", "\t", "  "])))
    text.add(one_of<Str>(edit rng, ["\n", "\r\n", " \n", "#1\n"]))
  }

  if rng.chance(0.5) { text.trim_end() } else { text }
}

// The model agrees trivially if the sites drift into one kind, such as blocked at the front.
test "the drawn sites are often feasible, and are blocked at every position" {
  var feasible = 0, blocked_at = Set<Int>()
  for seed in 0..300 {
    site = draw(u64(seed), :unpriced).site
    answer = model.ranges(site)
    if answer.stdout.lines().size >= 3 { feasible += 1 }
    if answer.stderr.words().last() is some(name) {
      stations = site.lines().map(line => line.words().list()).filter(words => words.has("station"))
      blocked_at.add(stations.find_where(words => words[1] == name) else panic("it has a line"))
    }
  }

  expect feasible >= 50
  expect blocked_at.keys().sorted() == [0, 1, 2, 3, 4, 5, 6]
}

test "the drawn prices often change the best plan" {
  var changed = 0
  for seed in 0..300 {
    plans = [Kind.unpriced, :priced].map(kind => {
      lines_starting(["station"], model.solve(draw(u64(seed), kind).site).stdout)
    })

    if plans[0] != plans[1] { changed += 1 }
  }

  expect changed >= 20
}

test "the drawn setup fees often change the best plan, and are often paid" {
  var changed = 0, paid = 0
  for seed in 0..300 {
    without = model.solve(draw(u64(seed), :gentle).site).stdout
    with_fee = model.solve(draw(u64(seed), :gentle, has_setup_fee: true).site).stdout
    if lines_starting(["station"], with_fee) != lines_starting(["station"], without) {
      changed += 1
    } else if lines_starting(["cost"], with_fee) != lines_starting(["cost"], without) {
      paid += 1
    }
  }

  expect changed >= 30
  expect paid >= 30
}

test "the drawn plans often have an excess, and make every kind of breach" {
  var with_excess = 0, later_breaches = Set<Text>()
  for seed in 0..300 {
    sample = draw(u64(seed), :unpriced)
    answer = model.check_plan(sample.site, sample.plan)
    if answer.exit_code == 0 and not answer.stdout.contains("excess 0.000000") { with_excess += 1 }
    for line in answer.stdout.lines()[2..] { later_breaches.add(line.cut(' ').0) }
  }

  expect with_excess >= 30
  expect ["low", "high", "below", "above"].all(kind => later_breaches.has(kind))
}
