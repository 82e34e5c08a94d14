import ./scenario_file
import ./testing/models { all_routes, lone_suspects, read_along }
import ./testing/networks {
  close_run, loose_run, play, random_run, with_pairs, with_preferences, worsening_run,
}

// The estimate from A to B, in the scenario's last round.
fn estimate_in(text: Str) -> Estimate {
  scenario = scenario_file.parse("station A reference\nstation B offset=5ms\n{text}")
  played = play(scenario, 1)
  Survey.new(scenario, played[played.size - 1]).estimate(0, 1)
}

test "a witness's margin has its allowance, and its distance from the chain" {
  expect estimate_in("link x A B delay=1ms\nlink y A B delay=1ms out=1.002ms tolerance=10us")
    == Estimate { offset: 5_000_000, bound: 5001 + 1000 }
}

test "a link in the same cable is no witness" {
  fibers = "link x A B delay=1ms cable=sea\nlink y A B delay=1ms cable=sea\n"
  expect estimate_in(fibers) fails Obstacle.no_witness("sea")
  expect estimate_in(fibers + "link z A B delay=1ms tolerance=1us").bound == 501
}

test "a witness with no suspect beats a tighter one, and then the fewest hops win" {
  detour = """
    station C
    link x A B delay=1ms
    link ac A C delay=1ms tolerance=98ns
    link cb C B delay=1ms tolerance=98ns

    """
  expect estimate_in(detour + "link y A B delay=1ms tolerance=1us").bound == 100
  expect estimate_in(detour + "link y A B delay=1ms out=1000020ns tolerance=196ns").bound == 109
  expect estimate_in(detour + "link y A B delay=1ms out=1000020ns tolerance=198ns").bound == 100
  expect estimate_in(detour + "link y A B delay=1ms tolerance=1us\nreroute ac at=0s out=2ms").bound
    == 501
}

test "a link that both ends prefer is crossed both ways, and counts twice" {
  scenario = scenario_file.parse("""
    station Grid reference
    station A
    station B offset=5ms
    link a Grid A delay=1ms
    link b Grid B delay=1ms
    link sea A B out=1000200ns back=1ms tolerance=998ns
    prefer A sea
    prefer B sea
    """)
  expect Survey.new(scenario, play(scenario, 1)[0]).estimate(1, 2)
    == Estimate { offset: 5_000_000 + 2 * 100, bound: 2 * 500 + 1 + 1 }
}

test "the obstacle is the first that fits" {
  expect estimate_in("outage A\noutage B") fails Obstacle.down(0)
  expect estimate_in("outage B") fails Obstacle.down(1)
  expect estimate_in("") fails Obstacle.no_path(1)

  row = "station C\n" + each(
    "link x A C delay=1ms\nlink y C B delay=1ms",
    "link y C B delay=1ms\nlink x A C delay=1ms",
  )
  expect estimate_in(row) fails Obstacle.unverifiable(0)
}

// Each link of a station's timing path, with the station that it's crossed from.
fn steps_from(start: Size, scenario: Scenario, round: Round) -> List<(Size, Size)> {
  path = round.decisions[start]?.path else fail Obstacle.no_path(start)
  var steps = List<(Size, Size)>(), station = start
  for link in path.links {
    steps.push((link, station))
    station = scenario.fibers[link].ends.0 + scenario.fibers[link].ends.1 - station
  }

  steps
}

// The total and the allowance of each route that ties for the cable's witness.
fn best_witnesses(
  a: Size,
  b: Size,
  link: Size,
  scenario: Scenario,
  round: Round,
) -> List<(Int, Int)> {
  named = scenario.fibers[link].named_cable
  banned = lone_suspects(round.findings)
    + round.decisions.flat_map(each => each?.memory.caught.keys() else [])
  routes = all_routes(scenario.fibers.map(fiber => fiber.ends), a, b).filter(route => {
    route.all(other => {
      other != link
        and (named is none or scenario.fibers[other].named_cable != named)
        and round.findings.verdict(other) != :unverifiable
        and not banned.has(other)
    })
  })

  best = routes.map(route => rank(route, scenario, round)).min()
  routes
    .filter(route => rank(route, scenario, round) == best)
    .filter_map(route => read_along(route, a, round.findings))
}

// The width is in half nanoseconds.
fn rank(route: [Size], scenario: Scenario, round: Round) -> List<Int> {
  hops = round.findings.loops.flat_map(each => each.hops)
  crossed = route.filter_map(link => hops.first_where(hop => hop.link == link))
  [
    route.count(link => round.findings.verdict(link) == :suspect),
    route.sum(link => scenario.fibers[link].jitter + scenario.fibers[link].tolerance)
      + 2 * crossed.sum(hop => hop.reading.drift_allowance),
    route.size,
  ]
}

// The rules in NOTES.md, by trying every route. If witnesses tie, there may be several answers.
fn model_estimates(a: Size, b: Size, scenario: Scenario, round: Round) -> List<Estimate> {
  for end in [a, b] {
    if round.decisions[end] is none { fail Obstacle.down(end) }
  }

  from_a = steps_from(a, scenario, round)
  from_b = steps_from(b, scenario, round)
  steps = (from_a + from_b).filter(step => from_a.has(step) != from_b.has(step)).sorted()
  var offset = 0, allowance = 0
  for (link, station) in steps {
    (ahead, allowed) =
      read_along([link], station, round.findings) else fail Obstacle.unverifiable(link)
    offset += if from_a.has((link, station)) { ahead } else { -ahead }
    allowance += allowed
  }

  var bounds: List<Int> = [allowance]
  for (link, _) in steps {
    fiber = scenario.fibers[link]
    margins = best_witnesses(a, b, link, scenario, round)
      .map(((total, allowed)) => allowed + (total - offset).abs())
    if margins.is_empty() { fail Obstacle.no_witness(fiber.named_cable else fiber.name) }
    bounds = Set.of(bounds.flat_map(bound => margins.map(each => max(bound, each)))).keys()
  }

  bounds.map(bound => Estimate { offset, bound })
}

test "an estimate, or its obstacle, is what trying every route gives" (seed: u64) {
  plain = each(random_run(seed, 3).0, loose_run(seed), worsening_run(seed).0, close_run(seed))
  paired = with_pairs(plain, seed)
  scenario = each(paired, with_preferences(paired, seed))
  for round in play(scenario, seed) {
    surveyed = Survey.new(scenario, round)
    for pair in scenario.pairs {
      (a, b) = pair.ends
      expected = model_estimates(a, b, scenario, round) catch obstacle {
        expect obstacle_to(surveyed, a, b) == obstacle
        continue
      }

      expect expected.has(surveyed.estimate(a, b))
    }
  }
}

fn obstacle_to(surveyed: Survey, a: Size, b: Size) -> Obstacle? {
  _ = surveyed.estimate(a, b) catch obstacle { return obstacle }
  none
}
