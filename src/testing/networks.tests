// Random scenarios, for the tests that run the stations.
import random
import ../scenario { Fiber, Outage, Outages, Pair, Reroute, Scenario, Site, Way }
import ../simulation { Round, Simulation }
import ./models { Ends }

pub const second = 1_000_000_000
pub const round_count = 8

// A quarter of this is enough for a probe to cross twelve of the slowest links.
pub const ample_period = 2 * second

// Each clock drifts as fast as its bound allows, and each link uses up all of its tolerance.
pub fn healthy_scenario(station_count: Size, ends: Ends, edit rng: random.Rng) -> Scenario {
  sites = List.filled_by(station_count, id => {
    drift_bound = [0, 50, 20_000, 10_000_000][rng.below(4)]
    drift = if rng.chance(0.5) { drift_bound } else { -drift_bound }
    Site { name: "s{id}", offset: rng.between(-9 * second, 9 * second), drift, drift_bound }
  })

  fibers = ends.map(stations => {
    delay = rng.between(1000, 10_000_000)
    tolerance = [0, 1, 999][rng.below(3)]
    Fiber {
      name: "fiber",
      ends: stations,
      out: Way.new(delay),
      back: Way.new(if rng.chance(0.5) { delay + tolerance } else { delay - tolerance }),
      jitter: [0, 1, 5000][rng.below(3)],
      tolerance,
    }
  })

  Scenario { sites, fibers, reference: rng.below(station_count), period: second, round_count: 1 }
}

// Makes one direction slower by anything up to 16ms, from the given time on.
pub fn slow_down(edit fiber: Fiber, at: Int, edit rng: random.Rng) {
  edit way = if rng.chance(0.5) { fiber.out } else { fiber.back }
  reroute(edit way, at, way.delay + (1 << rng.below(25)))
}

pub fn reroute(edit way: Way, at: Int, delay: Int) {
  way = Way.new(way.delay, way.reroutes + [Reroute { at, delay }])
}

pub fn add_outage(edit outages: Outages, outage: Outage) {
  outages = Outages.new(outages.by_start + [outage])
}

// Adds three pairs, and puts about half of the links in two cables.
pub fn with_pairs(take scenario: Scenario, seed: u64) -> Scenario {
  var rng = random.stream(seed, 2)
  for edit fiber in scenario.fibers {
    if rng.chance(0.5) { fiber.named_cable = "cable{rng.below(2)}" }
  }

  count = scenario.sites.size
  for index in 0..3 {
    first = rng.below(count)
    last = (first + rng.between(1, count - 1)) % count

    // The limit leaves room for a few rounds of drift, so that holdovers begin and run out.
    rate = scenario.sites[first].drift_bound + scenario.sites[last].drift_bound
    limit = (1 << rng.between(8, 26)) + rng.between(2, 6) * (rate * scenario.period / second)
    scenario.pairs.push(Pair { name: "pair{index}", ends: (first, last), limit })
  }

  scenario
}

// Has about half of the stations prefer one of their links.
pub fn with_preferences(take scenario: Scenario, seed: u64) -> Scenario {
  var rng = random.stream(seed, 4)
  for station in 0..scenario.sites.size {
    if station == scenario.reference or rng.chance(0.5) { continue }
    var own = List<Size>()
    for link, fiber in scenario.fibers {
      if fiber.ends.0 == station or fiber.ends.1 == station { own.push(link) }
    }

    scenario.sites[station].preferred_link = rng.choice(own)
  }

  scenario
}

// Most stations are linked to an earlier one, and the other links make loops.
pub fn random_ends(station_count: Size, edit rng: random.Rng) -> Ends {
  var ends = Ends()
  for station in 1..station_count {
    if rng.chance(0.95) {
      ends.push((station, rng.between(max(station - 3, 0), station - 1)))
    }
  }

  for _ in 0..rng.between(1, 7) {
    first = rng.below(station_count)
    ends.push((first, (first + rng.between(1, station_count - 1)) % station_count))
  }

  rng.shuffle(edit ends)
  ends
}

// Half of these are as a round starts. The others are mostly just after one of its steps, when
// messages are on their way.
fn random_time(period: Int, edit rng: random.Rng) -> Int {
  start = rng.below(round_count) * period
  if rng.chance(0.5) { start } else { start + rng.below(4) * period / 4 + rng.below(60_000_000) }
}

// Returns a network, and the links that are faulty in it at some time.
pub fn random_run(seed: u64, max_faults: Size, max_stations: Size = 12) -> (Scenario, List<Size>) {
  var rng = random.new(seed)
  station_count = Size(rng.between(2, max_stations))
  var scenario = healthy_scenario(station_count, random_ends(station_count, edit rng), edit rng)
  scenario.period = if rng.chance(0.5) { ample_period } else { rng.between(1, 300) * 1_000_000 }
  scenario.round_count = round_count
  for link in 0..scenario.fibers.size { scenario.fibers[link].name = "link{link}" }

  faulty = List.filled_by(max_faults, _ => Size(rng.below(scenario.fibers.size)))
  for link in faulty {
    at = random_time(scenario.period, edit rng) / 2
    edit fiber = scenario.fibers[link]
    slow_down(edit fiber, at, edit rng)
    mended_at = at + random_time(scenario.period, edit rng)
    reroute(edit fiber.out, mended_at, fiber.out.delay)
    reroute(edit fiber.back, mended_at, fiber.back.delay)
  }

  for _ in 0..rng.below(6) {
    from = random_time(scenario.period, edit rng)
    length = if rng.chance(0.7) { rng.between(1, 3) * scenario.period } else { 1 << rng.below(25) }
    outage = Outage { from, until: from + length }
    if rng.chance(0.6) {
      add_outage(edit scenario.fibers[rng.below(scenario.fibers.size)].outages, outage)
    } else {
      add_outage(edit scenario.sites[rng.below(station_count)].outages, outage)
    }
  }

  (scenario, faulty)
}

// Jitter, tolerance and the drift during a trip are each a few nanoseconds, so many routes tie or
// nearly do, and any rounding would change their order.
pub fn close_run(seed: u64) -> Scenario {
  var rng = random.new(seed)
  station_count = Size(rng.between(3, 6))
  ends = random_ends(station_count, edit rng) + random_ends(station_count, edit rng)
  sites =
    List.filled_by(station_count, id => Site { name: "s{id}", drift_bound: 500 * rng.below(3) })
  fibers = List.filled_by(ends.size, link => Fiber {
    name: "link{link}",
    ends: ends[link],
    out: Way.new(1_000_000),
    back: Way.new(1_000_000),
    jitter: rng.below(4),
    tolerance: rng.below(8),
  })

  Scenario { sites, fibers, reference: 0, period: second, round_count: 2 }
}

// Faults come and mend. Some healthy links have tolerances as large, and the others go out a while.
pub fn loose_run(seed: u64) -> Scenario {
  var (scenario, faulty) = random_run(seed, 2, max_stations: 3)
  var rng = random.stream(seed, 1)
  for link in 0..scenario.fibers.size {
    if faulty.has(link) { continue }
    edit fiber = scenario.fibers[link]
    if rng.chance(0.3) {
      fiber.tolerance += 1 << rng.between(18, 26)
    } else {
      from = rng.between(2, 5) * scenario.period
      add_outage(edit fiber.outages, Outage { from, until: from + 3 * scenario.period })
    }
  }

  scenario
}

// Two links are faulty from the start, and the tight ones go out one by one. That leaves the links
// that were caught on loops that check them, but can't clear them.
pub fn loosening_run(seed: u64) -> Scenario {
  var rng = random.new(seed)
  station_count = Size(rng.between(2, 4))
  ends = random_ends(station_count, edit rng) + random_ends(station_count, edit rng)
  var scenario = healthy_scenario(station_count, ends, edit rng)
  scenario.round_count = round_count
  for link in 0..ends.size {
    edit fiber = scenario.fibers[link]
    if link < 2 {
      reroute(edit fiber.out, 0, fiber.out.delay + (2_000_000 << link))
    } else if rng.chance(0.3) {
      fiber.tolerance = 20_000_000
    } else {
      from = rng.between(1, round_count - 1) * scenario.period
      add_outage(edit fiber.outages, Outage { from, until: none })
    }
  }

  scenario
}

// Returns a small network with many loops, and its faulty links. The faults come as rounds start,
// and never mend or cancel. Each link is either far too loose to show them, or tight enough.
pub fn worsening_run(seed: u64) -> (Scenario, List<Size>) {
  var rng = random.new(seed)
  station_count = Size(rng.between(2, 4))
  var scenario = healthy_scenario(station_count, random_ends(station_count, edit rng), edit rng)
  scenario.round_count = round_count
  for edit site in scenario.sites { site = Site { name: site.name, offset: site.offset } }

  var faulty = List<Size>()
  for link in 0..scenario.fibers.size {
    edit fiber = scenario.fibers[link]
    fiber.name = "link{link}"
    at = rng.below(round_count) * scenario.period
    if faulty.size < 3 and rng.chance(0.4) {
      reroute(edit fiber.out, at, fiber.out.delay + (100_000 << (2 * faulty.size)))
      faulty.push(link)
    } else if rng.chance(0.3) {
      fiber.tolerance = 20_000_000
    } else if rng.chance(0.7) {
      add_outage(edit fiber.outages, Outage { from: at, until: none })
    }
  }

  (scenario, faulty)
}

// A test that calls this runs once for each of four kinds of run.
pub fn preferring_run(seed: u64) -> Scenario {
  scenario = each(random_run(seed, 3).0, loose_run(seed), loosening_run(seed), close_run(seed))
  with_preferences(scenario, seed)
}

// Only the links of one cable are rerouted, at any time and often alike, so that their faults
// cancel on their own loops and the blame falls elsewhere.
pub fn bad_cable_run(seed: u64) -> Scenario {
  var scenario = with_pairs(random_run(seed, 0, max_stations: 5).0, seed)
  var rng = random.stream(seed, 3)
  extra = 1 << rng.between(8, 24)
  at = rng.below(scenario.round_count * scenario.period)
  for edit fiber in scenario.fibers {
    if rng.chance(0.2) { fiber.tolerance += 1 << rng.between(8, 24) }
    if rng.chance(0.3) { fiber.named_cable = "cable0" }  // It often outvotes the healthy links.
    if fiber.named_cable != "cable0" { continue }
    edit way = if fiber.ends.0 < fiber.ends.1 { fiber.out } else { fiber.back }
    reroute(edit way, at, way.delay + if rng.chance(0.7) { extra } else { rng.below(extra) })
  }

  scenario
}

pub fn play(scenario: Scenario, seed: u64) -> List<Round> {
  var simulated = Simulation.new(scenario, seed)
  List.filled_by(scenario.round_count, index => simulated.run_round(index))
}
