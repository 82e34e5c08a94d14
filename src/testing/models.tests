// Small networks, and slow, obvious ways to answer questions about them.
import ../exchange { Reading }
import ../findings { Findings }
import ../probe { Loop, Probe }

// With only five stations, random links often form loops.
pub type SmallStation = Size where it < 5
pub type SmallEnds = List<(SmallStation, SmallStation)> where it.size <= 9

// The two ends of each link, in the order of their ids.
pub type Ends = List<(Size, Size)>

// A scenario can't link a station to itself.
pub fn ends_of(drawn: SmallEnds) -> Ends {
  drawn.filter(link => link.0 != link.1).map(link => (link.0, link.1))
}

// Every route from one station to another that visits no station twice.
pub fn all_routes(ends: Ends, from: Size, to: Size, visited: [Size] = []) -> List<List<Size>> {
  if from == to { return [[]] }
  var routes = List<List<Size>>(), seen = copy visited
  seen.push(from)
  for link, (a, b) in ends {
    next = if a == from { b } else if b == from { a } else { continue }
    if seen.has(next) { continue }
    for rest in all_routes(ends, next, to, seen) { routes.push([link] + rest) }
  }

  routes
}

pub fn all_loops_through(ends: Ends, link: Size) -> List<List<Size>> {
  all_routes(ends, ends[link].1, ends[link].0)
    .filter(route => not route.has(link))
    .map(route => [link] + route)
}

// Sends a probe over a route that starts at its first link's first end. Each link has an allowance
// of 10, and reads as its error from its first end to its second.
pub fn probe_around(ends: Ends, errors: [Int], route: [Size]) -> Frozen<Loop> {
  var probe = Probe.new(ends[route[0]].0)
  for link in route {
    reading = Reading { offset: errors[link], measurement_allowance: 10, drift_allowance: 0 }
    (first, second) = ends[link]
    if probe.position == first {
      probe.cross(link, second, reading)
    } else {
      probe.cross(link, first, reading.reversed())
    }
  }

  Frozen.of(probe.close())
}

// The result of every loop in the network, once each.
pub fn probe_everything(ends: Ends, errors: [Int]) -> List<Frozen<Loop>> {
  var loops = List<Frozen<Loop>>()
  for link in 0..ends.size {
    for route in all_loops_through(ends, link) {
      if route.min() == link { loops.push(probe_around(ends, errors, route)) }
    }
  }

  loops
}

// Every set of links that's on all of the loops whose totals exceed their allowances.
pub fn all_explanations(ends: Ends, errors: [Int]) -> List<List<Size>> {
  flagged = probe_everything(ends, errors).filter(each => each.total.abs() > each.allowance)
  links = List.filled_by(ends.size, link => Size(link))
  sets = List.filled_by(1 << ends.size, bits => links.filter(link => ((bits >> link) & 1) == 1))
  sets.filter(faults => flagged.all(each => each.hops.any(hop => faults.has(hop.link))))
}

// A square with a diagonal from 0 to 2, a spur from 2 to 4, and a station 5 that's on its own.
pub const square: Ends = [(0, 1), (1, 2), (2, 3), (3, 0), (0, 2), (2, 4)]

pub fn square_findings(errors: [Int]) -> Findings { Findings.new(probe_everything(square, errors)) }

// The findings for parallel fibers, if each is probed only together with the first.
pub fn beside_the_first(errors: [Int]) -> Findings {
  fibers: Ends = List.filled(errors.size, (Size(0), Size(1)))
  Findings.new(List.filled_by(errors.size - 1, at => probe_around(fibers, errors, [0, at + 1])))
}

// The loops of parallel fibers that all disagree. The search takes 1,957 trials to explain 44 of
// them, and 2,047 to explain 45.
pub fn discordant_fibers(count: Size) -> List<Frozen<Loop>> {
  ends: Ends = List.filled(count, (Size(0), Size(1)))
  probe_everything(ends, List.filled_by(count, link => 500 * link))
}

// Errors near 0 are honest, those near 40 only show on short loops, and equal ones often cancel.
pub table LinkError | nanos: Int {
  exact             | 0
  high              | 10
  low               | -10
  slight            | 35
  large             | 1000
  large_reversed    | -1000
  huge              | 5000
}

pub type Wiring = List<(SmallStation, SmallStation, LinkError)> where it.size <= 8

pub fn ends_and_errors(wiring: Wiring) -> (Ends, List<Int>) {
  links = wiring.filter(link => link.0 != link.1)
  (links.map(link => (link.0, link.1)), links.map(link => link.2.nanos))
}

pub fn lone_suspects(view: Findings) -> List<Size> {
  view.groups.filter(group => group.links.size == 1).map(group => group.links[0])
}

// The total and the allowance of a route's readings, or none if a link of it is on no loop.
pub fn read_along(route: [Size], start: Size, view: Findings) -> (Int, Int)? {
  hops = view.loops.flat_map(each => each.hops)
  var total = 0, allowance = 0, station = start
  for link in route {
    hop = try hops.first_where(hop => hop.link == link)
    total += if hop.from == station { hop.reading.offset } else { -hop.reading.offset }
    allowance += hop.reading.measurement_allowance + hop.reading.drift_allowance
    station = hop.from + hop.to - station
  }

  (total, allowance)
}
