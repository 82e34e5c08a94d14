// How far apart two stations' clocks are in a round, and how wrong that may be if one cable is
// faulty. If that cable is off their chain, the chain's allowance covers the error. Otherwise a
// witness avoids it, and the error is at most the witness's allowance plus its distance from the
// chain.
import ./chain
import ./exchange { Reading, is_close }
import ./layout { connects, has_link }
import ./probe { LinkId, StationId, is_true_to }
import ./readings { Readings }
import ./route { Crossing, lie_on, spans, true_offset, true_total }
import ./scenario { Scenario }
import ./simulation { Round }
import ./topology { Cost, Link, Topology, is_route, rank_of }

part proofs/survey

// How far the second clock is ahead of the first, give or take the bound.
pub data Estimate { offset: Int, bound: Int }

// Why there's no estimate.
pub type Obstacle =
  | down(StationId)
  | no_path(StationId)
  | unverifiable(LinkId)
  | no_witness(cable: Text)

// A round's paths and pooled readings. Of the scenario, it only uses the links' ends, cables,
// jitter and tolerance.
pub type Survey {
  pub readonly scenario: read Scenario,
  pub readonly round: read Round,
  readings: Readings,
  witness_map: Topology,      // the links that a witness may cross
  widths: Map<LinkId, Size>,  // of those links, in half nanoseconds so that nothing is rounded
}
  claim @readings.come_from(@round.findings.loops)
  claim is_witness_map(@witness_map.links, @round)
  claim every link in @witness_map.links {
    @widths.get(link.id) == width_of(link.id, @scenario, @readings)
  }
  claim if @round.is_real(@scenario) {
    every link in @witness_map.links { has_link(@scenario.layout(), link) }
  }

// Whether the round is one of this scenario's, and every pooled reading outside the cable is within
// its allowance. `leads` has how far each clock was ahead of true time, as its station joined.
pub spec fn is_healthy_outside(cable: Str, scenario: Scenario, round: Round, leads: [Int]) -> Bool {
  round.is_real(scenario) and every each in round.findings.loops {
    every hop in each.hops {
      scenario.is_in_cable(hop.link, cable) or is_true_to(hop, leads)
    }
  }
}

pub fn Survey.new(scenario: read Scenario, round: read Round) -> Survey {
  claim identical(result.scenario, scenario) and identical(result.round, round)

  caught_earlier = Set.of(round.caught_earlier())
  readings = Readings.new(round.findings.loops)
  prove every id: LinkId {
    is_usable(id, round)
      == (readings.hops.has(id)
        and not round.findings.singles_out(id)
        and not caught_earlier.has(id))
  }

  var links = List<Link>(), widths = Map<LinkId, Size>()
  for id, hop in readings.hops {
    invariant every link in links {
      is_usable(link.id, round)
        and widths.get(link.id) == width_of(link.id, scenario, readings)
        and if round.is_real(scenario) { has_link(scenario.layout(), link) }
    }

    invariant every done: LinkId {
      if is_usable(done, round) and not _rest.has(done) { links.any(link => link.id == done) }
    }

    if round.findings.is_lone_suspect(id) or caught_earlier.has(id) { continue }
    links.push(Link { id, ends: (hop.from, hop.to) })
    widths[id] = scenario.fibers[id].max_skew() + 2 * hop.reading.drift_allowance
  }

  Survey {
    scenario,
    round,
    readings,
    witness_map: Topology.new(scenario.sites.size, links),
    widths,
  }
}

// The estimate is for the moments when the two stations joined the round. Fails with an Obstacle.
pub fn Survey.estimate(self, first: StationId, second: StationId) -> Estimate {
  claim every faulty: Text, leads: List<Int> {
    if succeeds and is_healthy_outside(faulty, @scenario, @round, leads) {
      (result.offset - true_offset(first, second, leads)).abs() <= result.bound
    }
  }

  claim (fails Obstacle.down(_)) == (@round.is_down(first) or @round.is_down(second))

  if @round.decisions[first] is none { fail Obstacle.down(first) }
  if @round.decisions[second] is none { fail Obstacle.down(second) }
  crossed = chain.between(@timing_path(first), @timing_path(second))
  links = crossed.map(crossing => crossing.link).sorted()
  if links.first_where(link => @round.findings.verdict(link) == :unverifiable) is some(link) {
    fail Obstacle.unverifiable(link)
  }

  reading = @read_along(crossed)
  var bound = reading.allowance()
  for at, link in links {
    invariant bound >= reading.allowance()
    invariant every faulty: Text, leads: List<Int> {
      if is_healthy_outside(faulty, @scenario, @round, leads)
          and any done in links[..at] { @scenario.is_in_cable(done, faulty) } {
        (reading.offset - true_offset(first, second, leads)).abs() <= bound
      }
    }

    cable = @scenario.fibers[link].cable()
    witness = @witness(first, second, cable) else fail Obstacle.no_witness(cable)
    bound = max(bound, margin(witness, reading.offset))
  }

  Estimate { offset: reading.offset, bound }
}

fn Survey.timing_path(self, station: StationId) -> List<Crossing> {
  claim if succeeds and @round.is_real(@scenario) {
    spans(result, @scenario.layout(), station, @scenario.reference)
  }

  path = @round.decisions[station]?.path else fail Obstacle.no_path(station)
  @scenario.crossings(station, path.links)
}

fn Survey.read_along(self, crossed: [Crossing]) -> Reading {
  claim every faulty: Text, leads: List<Int> {
    if is_healthy_outside(faulty, @scenario, @round, leads)
        and lie_on(crossed, @scenario.layout())
        and every crossing in crossed { not @scenario.is_in_cable(crossing.link, faulty) } {
      is_close(result, true_total(crossed, leads))
    }
  }

  @readings.along(crossed)
}

// The reading along the cable's witness, if there is one.
fn Survey.witness(self, from: StationId, to: StationId, cable: Str) -> Reading? {
  claim every leads: List<Int> {
    if result is some(reading) and is_healthy_outside(cable, @scenario, @round, leads) {
      is_close(reading, true_offset(from, to, leads))
    }
  }

  @read_along(@scenario.crossings(from, try @witness_route(from, to, cable)))
}

// Whether the link is on a loop, and is neither a lone suspect nor caught earlier.
spec fn is_usable(link: LinkId, round: Round) -> Bool {
  round.findings.verdict(link) != :unverifiable
    and not round.findings.singles_out(link)
    and not simulation.is_held(round.decisions, link)
}

spec fn Survey.could_witness(
  self,
  route: [LinkId],
  from: StationId,
  to: StationId,
  cable: Str,
) -> Bool {
  connects(@scenario.layout(), route, from, to) and every link in route {
    is_usable(link, @round) and not @scenario.is_in_cable(link, cable)
  }
}

// What a link adds to a route's width, in half nanoseconds.
spec fn width_of(link: LinkId, scenario: Scenario, readings: Readings) -> Int {
  (some(fiber), some(hop)) = (scenario.fibers.get(link), readings.hops.get(link)) else return 0
  fiber.jitter + fiber.tolerance + 2 * hop.reading.drift_allowance
}

// A route's suspects, width and hops, which witnesses are ranked by in that order.
spec fn Survey.rank(self, route: [LinkId]) -> (Int, Int, Int) {
  (
    route.count(link => @round.findings.verdict(link) == :suspect),
    route.sum(link => width_of(link, @scenario, @readings)),
    route.size,
  )
}

fn Survey.witness_route(self, from: StationId, to: StationId, cable: Str) -> List<LinkId>? {
  claim if result is some(route) and @round.is_real(@scenario) {
    @could_witness(route, from, to, cable)
  }

  claim every other: List<LinkId> {
    if @round.is_real(@scenario) and @could_witness(other, from, to, cable) {
      result is some(route) and @rank(route) <= @rank(other)
    }
  }

  prove every route: List<LinkId> {
    if @round.is_real(@scenario) {
      @could_witness(route, from, to, cable)
        == (is_route(@witness_map.links, route, from, to)
          and route.count(link => @scenario.is_in_cable(link, cable)) == 0)
    }
  } by {
    // The search sees the map, while the claims are about the scenario.
    map_has_just_the_usable_routes(self, route, from, to)
  }

  best = try @witness_map.best_route(from, to, link => @cost(link, cable))
  prove every other: List<LinkId> {
    if @round.is_real(@scenario) and is_route(@witness_map.links, other, from, to) {
      @search_rank(best, cable) <= @search_rank(other, cable)
    }
  } by {
    map_has_just_the_usable_routes(self, other, from, to)
    cost_is_rank(self, best, cable)
    cost_is_rank(self, other, cable)
  }

  if best.any(link => @scenario.is_in_cable(link, cable)) { none } else { best }
}

fn Survey.cost(self, link: LinkId, cable: Str) -> Cost<3>? {
  is_suspect = @round.findings.verdict(link) == :suspect
  [Int(@scenario.is_in_cable(link, cable)), Int(is_suspect), try @widths.get(link)]
}

// The most by which an offset can be wrong, if the witness is healthy.
fn margin(witness: Reading, offset: Int) -> Int {
  witness.allowance() + (witness.offset - offset).abs()
}
