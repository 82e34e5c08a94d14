// How far apart two stations' clocks are in a round, and how wrong that may be if one cable is
// faulty. If that cable is off their chain, the chain's allowance covers the error. Otherwise a
// witness avoids it, and the error is at most the witness's allowance plus its distance from the
// chain.
import ./chain { Crossing, Readings, crossings }
import ./exchange { Reading }
import ./probe { LinkId, StationId }
import ./scenario { Scenario }
import ./simulation { Round }
import ./topology { Link, Penalty, Topology, no_penalty }

// How far the second clock is ahead of the first, give or take the bound.
pub data Estimate { offset: Int, bound: Int }

// Why there's no estimate.
pub type Obstacle =
  | down(StationId)
  | no_path(StationId)
  | unverifiable(LinkId)
  | no_witness(cable: Text)

// A round's paths and pooled readings. Of the scenario, it only uses the links' ends and cables.
pub type Survey {
  pub readonly network: read Scenario,
  pub readonly round: read Round,
  readings: Readings,
  witness_map: Topology,  // the links that a witness may cross
}

pub fn Survey.new(network: read Scenario, round: read Round) -> Survey {
  var shunned = Set.of(round.caught_earlier())
  shunned.extend(round.findings.fault_sizes().keys())

  readings = Readings.new(round.findings.loops)
  var links = List<Link>()
  for id, hop in readings.hops {
    if shunned.has(id) { continue }
    links.push(Link {
      id,
      ends: (hop.from, hop.to),
      measurement_allowance: hop.reading.measurement_allowance,
    })
  }

  Survey { network, round, readings, witness_map: Topology.new(network.sites.size, links) }
}

// The estimate is for the moments when the two stations joined the round. Fails with an Obstacle.
pub fn Survey.estimate(self, first: StationId, second: StationId) -> Estimate {
  if @round.decisions[first] is none { fail Obstacle.down(first) }
  if @round.decisions[second] is none { fail Obstacle.down(second) }
  crossed = chain.between(@timing_path(first), @timing_path(second))
  links = crossed.map(crossing => crossing.link).sorted()
  if links.first_where(link => @round.findings.verdict(link) == :unverifiable) is some(link) {
    fail Obstacle.unverifiable(link)
  }

  reading = @readings.along(crossed)
  var bound = reading.allowance()
  for link in links {
    cable = @network.fibers[link].cable()
    route = @witness(first, second, cable) else fail Obstacle.no_witness(cable)
    bound = max(bound, margin(@readings.along(crossings(@network, first, route)), reading.offset))
  }

  Estimate { offset: reading.offset, bound }
}

fn Survey.timing_path(self, station: StationId) -> List<Crossing> {
  path = @round.decisions[station]?.path else fail Obstacle.no_path(station)
  crossings(@network, station, path.links)
}

// The route around the cable with the fewest suspects, if there is one.
fn Survey.witness(self, from: StationId, to: StationId, cable: Str) -> List<LinkId>? {
  route = try @witness_map.best_route(from, to, link => @penalty(link, cable))
  if route.any(link => @network.fibers[link].cable() == cable) { none } else { route }
}

fn Survey.penalty(self, link: LinkId, cable: Str) -> Penalty {
  if @network.fibers[link].cable() == cable { return (1, 0, 0, 0, 0) }
  if @round.findings.verdict(link) == :suspect { (0, 1, 0, 0, 0) } else { no_penalty }
}

// The most by which an offset can be wrong, if the witness is healthy.
fn margin(witness: Reading, offset: Int) -> Int {
  witness.allowance() + (witness.offset - offset).abs()
}
