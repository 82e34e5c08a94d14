// Random scenarios, for the tests that run the stations.
import random
import ./helpers { Ends }
import ./scenario { Fiber, Outage, Outages, Pair, Reroute, Scenario, Site, Way }

pub const second = 1_000_000_000

// Each clock drifts as fast as its bound allows, and each link uses up all of its tolerance.
pub fn healthy_network(station_count: Size, ends: Ends, edit rng: random.Rng) -> Scenario {
  sites = List.filled_by(station_count, id => {
    drift_bound = [0, 50, 20_000, 10_000_000][rng.below(4)]
    drift = if rng.chance(0.5) { drift_bound } else { -drift_bound }
    Site { name: "s{id}", offset: rng.between(-9 * second, 9 * second), drift, drift_bound }
  })

  fibers = ends.map(pair => {
    delay = rng.between(1000, 10_000_000)
    tolerance = [0, 1, 999][rng.below(3)]
    Fiber {
      name: "fiber",
      ends: pair,
      out: Way.new(delay),
      back: Way.new(if rng.chance(0.5) { delay + tolerance } else { delay - tolerance }),
      jitter: [0, 1, 5000][rng.below(3)],
      tolerance,
    }
  })

  Scenario { sites, fibers, reference: rng.below(station_count), period: second, round_count: 1 }
}

// Makes one direction slower by anything up to 16ms, from the given time on.
pub fn slow_down(edit fiber: Fiber, at: Int, edit rng: random.Rng) {
  edit way = if rng.chance(0.5) { fiber.out } else { fiber.back }
  reroute(edit way, at, way.delay + (1 << rng.below(25)))
}

pub fn reroute(edit way: Way, at: Int, delay: Int) {
  way = Way.new(way.delay, way.reroutes + [Reroute { at, delay }])
}

pub fn add_outage(edit outages: Outages, outage: Outage) {
  outages = Outages.new(outages.by_start + [outage])
}

// Adds three pairs, and puts about half of the links in two cables.
pub fn with_pairs(take network: Scenario, seed: u64) -> Scenario {
  var rng = random.stream(seed, 2)
  for edit fiber in network.fibers {
    if rng.chance(0.5) { fiber.named_cable = "cable{rng.below(2)}" }
  }

  count = network.sites.size
  for index in 0..3 {
    first = rng.below(count)
    last = (first + rng.between(1, count - 1)) % count

    // The limit leaves room for a few rounds of drift, so that holdovers begin and run out.
    rate = network.sites[first].drift_bound + network.sites[last].drift_bound
    limit = (1 << rng.between(8, 26)) + rng.between(2, 6) * (rate * network.period / second)
    network.pairs.push(Pair { name: "pair{index}", ends: (first, last), limit })
  }

  network
}

// Has about half of the stations prefer one of their links.
pub fn with_preferences(take network: Scenario, seed: u64) -> Scenario {
  var rng = random.stream(seed, 4)
  for station in 0..network.sites.size {
    if station == network.reference or rng.chance(0.5) { continue }
    var own = List<Size>()
    for link, fiber in network.fibers {
      if fiber.ends.0 == station or fiber.ends.1 == station { own.push(link) }
    }

    network.sites[station].preferred_link = rng.choice(own)
  }

  network
}
