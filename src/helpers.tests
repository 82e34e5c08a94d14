// Small networks, and slow, obvious ways to answer questions about them.

// With only five stations, random links often form loops.
pub type SmallStation = Size where it < 5
pub type Pairs = List<(SmallStation, SmallStation)> where it.size <= 9

// The two ends of each link, in the order of their ids.
pub type Ends = List<(Size, Size)>

// A scenario can't link a station to itself.
pub fn ends_of(pairs: Pairs) -> Ends { pairs.filter(pair => pair.0 != pair.1).map(p => (p.0, p.1)) }

// Every route from one station to another that visits no station twice.
pub fn all_routes(ends: Ends, from: Size, to: Size, visited: [Size] = []) -> List<List<Size>> {
  if from == to { return [[]] }
  var routes = List<List<Size>>(), seen = copy visited
  seen.push(from)
  for link, (a, b) in ends {
    next = if a == from { b } else if b == from { a } else { continue }
    if seen.has(next) { continue }
    for rest in all_routes(ends, next, to, seen) { routes.push([link] + rest) }
  }

  routes
}

pub fn all_loops_through(ends: Ends, link: Size) -> List<List<Size>> {
  all_routes(ends, ends[link].1, ends[link].0)
    .filter(route => not route.has(link))
    .map(route => [link] + route)
}
