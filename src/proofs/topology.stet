// Why Dijkstra's search finds a real route with the least cost, whenever there is one.
part of topology

// A cost with no limit on its numbers. The prover compares tuples far better than it does arrays,
// so this has room for the longest Cost in use. A longer one fails the proofs until this grows.
pub type Counts = (Int, Int, Int, Int, Int, Int)

pub spec fn as_counts(numbers: [Int]) -> Counts {
  (
    numbers.get(0) else 0,
    numbers.get(1) else 0,
    numbers.get(2) else 0,
    numbers.get(3) else 0,
    numbers.get(4) else 0,
    numbers.get(5) else 0,
  )
}

spec fn counts_in<n>(cost: Cost<n>?) -> Counts {
  if cost is some(numbers) { as_counts(numbers) } else { as_counts([]) }
}

spec fn added(a: Counts, b: Counts) -> Counts {
  (a.0 + b.0, a.1 + b.1, a.2 + b.2, a.3 + b.3, a.4 + b.4, a.5 + b.5)
}

// A route's total cost, and its hops.
pub type Rank = (Counts, Int)

const no_cost: Rank = ((0, 0, 0, 0, 0, 0), 0)

spec fn Distance.rank<n>(self) -> Rank { (as_counts(@total), @hops) }

spec fn joined(a: Rank, b: Rank) -> Rank { (added(a.0, b.0), a.1 + b.1) }

pub proof fn route_is_on_the_map(links: [Link], route: [LinkId], from: StationId, to: StationId) {
  require is_route(links, route, from, to)
  claim every id in route { links.any(link => link.id == id) }

  if route.last() is some(last) {
    rest = route[..route.size - 1]
    crossed = links.first_where(
      link => link.id == last and link.ends_at(to) and is_route(links, rest, from, link.far_end(to))
    )
    if crossed is some(link) { route_is_on_the_map(links, rest, from, link.far_end(to)) }
  }
}

// Whether each station lists just the links that end at it.
spec fn is_indexed(links: [Link], links_at: [List<Link>]) -> Bool {
  lists_all = every link in links {
    link.ends.0 < links_at.size
      and links_at[link.ends.0].has(link)
      and link.ends.1 < links_at.size
      and links_at[link.ends.1].has(link)
  }

  lists_all and every station, listed in links_at {
    every link in listed { links.has(link) and link.ends_at(station) }
  }
}

// Whether an arrival is the root's, or is one link on from a station that has been reached.
spec fn is_linked<n>(
  arrival: Arrival<n>,
  arrivals: [Arrival<n>?],
  links: [Link],
  root: StationId,
  cost: fn(LinkId) -> Cost<n>?,
) -> Bool {
  link =
    arrival.last_link else return arrival.station == root and arrival.distance.rank() == no_cost
  near = link.far_end(arrival.station)
  links.has(link)
    and link.ends_at(arrival.station)
    and near < arrivals.size
    and arrivals[near] is some(before)
    and arrival.distance.rank() == joined(before.distance.rank(), (counts_in(cost(link.id)), 1))
}

spec fn is_tree<n>(
  arrivals: [Arrival<n>?],
  links: [Link],
  root: StationId,
  cost: fn(LinkId) -> Cost<n>?,
) -> Bool {
  every station, found in arrivals {
    if found is some(arrival) {
      arrival.station == station and is_linked(arrival, arrivals, links, root, cost)
    }
  }
}

// Whether no arrival that's waiting has a smaller cost than one that's done.
spec fn is_in_order<n>(arrivals: [Arrival<n>?], waiting: [Arrival<n>]) -> Bool {
  every found in arrivals {
    every later in waiting {
      if found is some(done) { done.distance.rank() <= later.distance.rank() }
    }
  }
}

// Whether a station has been reached at a cost of at most `most`, or is waiting to be.
spec fn is_within<n>(
  station: StationId,
  most: Rank,
  arrivals: [Arrival<n>?],
  waiting: [Arrival<n>],
) -> Bool {
  station < arrivals.size and match arrivals[station] {
    some(arrival) => arrival.distance.rank() <= most
    none => any arrival in waiting {
      arrival.station == station and arrival.distance.rank() <= most
    }
  }
}

// Whether each of these links has been tried from the station, if it has been reached.
spec fn is_explored<n>(
  station: StationId,
  links: [Link],
  arrivals: [Arrival<n>?],
  waiting: [Arrival<n>],
  cost: fn(LinkId) -> Cost<n>?,
) -> Bool {
  if arrivals.get(station) is some(some(arrival)) {
    every link in links {
      is_within(
        link.far_end(station),
        joined(arrival.distance.rank(), (counts_in(cost(link.id)), 1)),
        arrivals,
        waiting,
      )
    }
  }
}

// Whether each station's last link leads back to one that has been reached.
spec fn has_no_dead_end<n>(arrivals: [Arrival<n>?]) -> Bool {
  every station, found in arrivals {
    if found is some(arrival) and arrival.last_link is some(link) {
      arrivals.get(link.far_end(station)) is some(some(_))
    }
  }
}

spec fn steps_to<n>(arrivals: [Arrival<n>?], station: Int, id: LinkId, next: Int) -> Bool {
  0 <= station < arrivals.size
    and arrivals[station] is some(arrival)
    and arrival.last_link is some(link)
    and link.id == id
    and link.far_end(station) == next
}

// Whether following each station's last link gives this route.
spec fn climbs<n>(arrivals: [Arrival<n>?], route: [LinkId], start: StationId, end: Int) -> Bool {
  last = route.last() else return start == end
  any station in 0..arrivals.size {
    steps_to(arrivals, station, last, end)
      and climbs(arrivals, route[..route.size - 1], start, station)
  }
}

spec fn rank_at<n>(arrivals: [Arrival<n>?], station: StationId) -> Rank {
  if arrivals.get(station) is some(some(arrival)) { arrival.distance.rank() } else { no_cost }
}

proof fn climb_is_route<n>(
  arrivals: [Arrival<n>?],
  links: [Link],
  root: StationId,
  cost: fn(LinkId) -> Cost<n>?,
  route: [LinkId],
  start: StationId,
  end: StationId,
) {
  require is_tree(arrivals, links, root, cost), climbs(arrivals, route, start, end)
  claim is_route(links, route, start, end)
  claim rank_at(arrivals, start) == joined(rank_at(arrivals, end), rank_of(route, cost))

  if route.last() is some(last) {
    rest = route[..route.size - 1]
    before = range_list(0, arrivals.size).first_where(
      station => steps_to(arrivals, station, last, end) and climbs(arrivals, rest, start, station)
    )
    if before is some(station) {
      climb_is_route(arrivals, links, root, cost, rest, start, station)
    }
  }
}

spec fn hops_to<n>(arrivals: [Arrival<n>?], station: StationId) -> Int {
  rank_at(arrivals, station).1
}

// Each step of a climb is one hop nearer to the root, so it can't come back to a station.
proof fn climb_is_path<n>(
  arrivals: [Arrival<n>?],
  links: [Link],
  root: StationId,
  cost: fn(LinkId) -> Cost<n>?,
  route: [LinkId],
  start: StationId,
  end: StationId,
  later: [StationId],
) {
  require is_tree(arrivals, links, root, cost), climbs(arrivals, route, start, end)
  require every station in later { hops_to(arrivals, station) < hops_to(arrivals, end) }
  claim is_path(links, route, start, end, later)

  if route.last() is some(last) {
    rest = route[..route.size - 1]
    before = range_list(0, arrivals.size).first_where(
      station => steps_to(arrivals, station, last, end) and climbs(arrivals, rest, start, station)
    )
    if before is some(station) {
      climb_is_path(arrivals, links, root, cost, rest, start, station, later + [end])
    }
  }
}

// Once every link has been tried, no route can beat the tree.
proof fn no_route_is_better<n>(
  arrivals: [Arrival<n>?],
  topology: Topology,
  cost: fn(LinkId) -> Cost<n>?,
  route: [LinkId],
  start: StationId,
  end: StationId,
) {
  require every station, listed in topology.links_at {
    is_explored(station, listed, arrivals, [], cost)
  }

  require is_route(topology.links, route, start, end), arrivals.get(end) is some(some(_))
  claim arrivals.get(start) is some(some(_))
  claim rank_at(arrivals, start) <= joined(rank_at(arrivals, end), rank_of(route, cost))

  if route.last() is some(last) {
    rest = route[..route.size - 1]
    crossed = topology.links.first_where(
      link => link.id == last
        and link.ends_at(end)
        and is_route(topology.links, rest, start, link.far_end(end))
    )
    if crossed is some(link) {
      no_route_is_better(arrivals, topology, cost, rest, start, link.far_end(end))
    }
  }
}

// Whether `kept` has just those of the links that are `first`, or that don't end at `from`.
spec fn is_narrowed(links: [Link], kept: [Link], first: LinkId, from: StationId) -> Bool {
  every link: Link {
    kept.has(link) == (links.has(link) and (link.id == first or not link.ends_at(from)))
  }
}

proof fn narrowed_route_is_real(
  links: [Link],
  kept: [Link],
  first: LinkId,
  route: [LinkId],
  from: StationId,
  to: StationId,
) {
  require is_narrowed(links, kept, first, from), is_route(kept, route, from, to)
  claim is_route(links, route, from, to) and (route.is_empty() or begins_with(route, first))

  if route.last() is some(last) {
    rest = route[..route.size - 1]
    crossed = kept.first_where(
      link => link.id == last and link.ends_at(to) and is_route(kept, rest, from, link.far_end(to))
    )
    if crossed is some(link) {
      narrowed_route_is_real(links, kept, first, rest, from, link.far_end(to))
    }
  }
}

proof fn more_links_keep_a_path(
  links: [Link],
  kept: [Link],
  route: [LinkId],
  from: StationId,
  to: StationId,
  later: [StationId],
) {
  require every link in kept { links.has(link) }
  require is_path(kept, route, from, to, later)
  claim is_path(links, route, from, to, later)

  if route.last() is some(last) {
    rest = route[..route.size - 1]
    crossed = kept.first_where(
      link => link.id == last
        and link.ends_at(to)
        and is_path(kept, rest, from, link.far_end(to), later + [to])
    )
    if crossed is some(link) {
      more_links_keep_a_path(links, kept, rest, from, link.far_end(to), later + [to])
    }
  }
}

// A path never comes back to its start, so it needs no link there but its first.
proof fn narrowing_keeps_a_path(
  links: [Link],
  kept: [Link],
  first: LinkId,
  route: [LinkId],
  from: StationId,
  to: StationId,
  later: [StationId],
) {
  require is_narrowed(links, kept, first, from), is_path(links, route, from, to, later)
  require route.is_empty() or begins_with(route, first)
  claim is_route(kept, route, from, to)
  claim not later.has(from) and (route.is_empty() or from != to)

  if route.last() is some(last) {
    rest = route[..route.size - 1]
    crossed = links.first_where(
      link => link.id == last
        and link.ends_at(to)
        and is_path(links, rest, from, link.far_end(to), later + [to])
    )
    if crossed is some(link) {
      narrowing_keeps_a_path(links, kept, first, rest, from, link.far_end(to), later + [to])
    }
  }
}
