// Following a route from station to station.
import ./layout { Layout, connects, joins }
import ./probe { LinkId, StationId }

// A link in one direction. Unlike a Hop, it may have no reading.
pub data Crossing { link: LinkId, from: StationId, to: StationId }

pub spec fn lie_on(crossed: [Crossing], layout: Layout) -> Bool {
  every crossing in crossed { joins(layout, crossing.link, crossing.from, crossing.to) }
}

// How far `to` is really ahead of `from`, if `leads` has how far each clock is ahead of true time.
pub spec fn true_offset(from: StationId, to: StationId, leads: [Int]) -> Int {
  (leads.get(to) else 0) - (leads.get(from) else 0)
}

pub spec fn true_total(crossed: [Crossing], leads: [Int]) -> Int {
  crossed.sum(crossing => true_offset(crossing.from, crossing.to, leads))
}

// Whether these are real links, whose true offsets add up to that between the two stations.
pub spec fn spans(crossed: [Crossing], layout: Layout, from: StationId, to: StationId) -> Bool {
  lie_on(crossed, layout)
    and every leads: List<Int> { true_total(crossed, leads) == true_offset(from, to, leads) }
}

pub fn follow(
  route: [LinkId],
  start: StationId,
  ends_of: fn(LinkId) -> (StationId, StationId)?,
) -> List<Crossing> {
  claim every crossing in result { route.has(crossing.link) }
  claim every layout: Layout, end: StationId {
    if route.all(id => ends_of(id) == layout.get(id)) and connects(layout, route, start, end) {
      spans(result, layout, start, end)
    }
  }

  var crossed = List<Crossing>(), station = start
  for at, link in route {
    invariant every leads: List<Int> {
      true_total(crossed, leads) == true_offset(start, station, leads)
    }

    invariant every layout: Layout, end: StationId {
      if route.all(id => ends_of(id) == layout.get(id))
          and connects(layout, route[..at], start, end) {
        station == end and lie_on(crossed, layout)
      }
    }

    (first, second) = ends_of(link) else panic("a route is made of known links")
    to = if station == first { second } else { first }
    crossed.push(Crossing { link, from: station, to })
    station = to
  }

  crossed
}
