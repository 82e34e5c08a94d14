// A map of links, and the best routes over them. Each caller says what crossing a link costs.
import ./probe { LinkId, StationId }

part proofs/topology

pub data Link { id: LinkId, ends: (StationId, StationId) }

fn Link.far_end(self, near: StationId) -> StationId {
  if @ends.0 == near { @ends.1 } else { @ends.0 }
}

spec fn Link.ends_at(self, station: Int) -> Bool { @ends.0 == station or @ends.1 == station }

// Whether the route leads from one station to the other over these links, with no gap.
pub spec fn is_route(links: [Link], route: [LinkId], from: StationId, to: StationId) -> Bool {
  last = route.last() else return from == to
  any link in links {
    link.id == last
      and link.ends_at(to)
      and is_route(links, route[..route.size - 1], from, link.far_end(to))
  }
}

// Whether it's a route that visits no station twice, and none of those in `later`.
pub spec fn is_path(
  links: [Link],
  route: [LinkId],
  from: StationId,
  to: StationId,
  later: [StationId],
) -> Bool {
  claim if result { is_route(links, route, from, to) }

  if later.has(to) { return false }
  last = route.last() else return from == to
  any link in links {
    link.id == last
      and link.ends_at(to)
      and is_path(links, route[..route.size - 1], from, link.far_end(to), later + [to])
  }
}

pub spec fn begins_with(route: [LinkId], link: LinkId?) -> Bool {
  route.first() is some(first) and link == first
}

pub type Topology { pub readonly links: List<Link>, links_at: List<List<Link>> }
  claim is_indexed(@links, @links_at)

pub fn Topology.new(station_count: Size, take links: List<Link>) -> Topology {
  claim is_permutation(result.links, old links)

  // Ties between routes mustn't depend on the order in which news of the links arrived.
  links.sort_by(link => link.id)
  var links_at = List.filled(station_count, List<Link>())
  for at, link in links {
    invariant links_at.size == station_count and is_indexed(links[..at], links_at)

    links_at[link.ends.0].push(link)
    links_at[link.ends.1].push(link)
  }

  Topology { links, links_at }
}

// What it costs to cross a link: a number for each thing that routes are compared by, with the most
// important first. No amount of a later one outweighs any of an earlier one. A function that looks
// up costs may give none for a link that isn't on the map, and mustn't panic, since claims call it.
pub type Cost<n> = [Size; n]

pub spec fn total_cost<n>(route: [LinkId], cost: fn(LinkId) -> Cost<n>?) -> Counts {
  last = route.last() else return as_counts([])
  added(total_cost(route[..route.size - 1], cost), counts_in(cost(last)))
}

pub spec fn rank_of<n>(route: [LinkId], cost: fn(LinkId) -> Cost<n>?) -> Rank {
  (total_cost(route, cost), route.size)
}

// Routes are compared by these fields, in order.
data Distance<n> { total: [Int; n], hops: Int }
Distance is Ordered

fn Distance.plus<n>(self, step: Cost<n>) -> Distance<n> {
  claim result.rank() == joined(@rank(), (counts_in<n>(step), 1))

  var total = @total
  for at in 0..n { total[at] += step[at] }
  Distance { total, hops: @hops + 1 }
}

// The best way found from a root to a station. `last_link` is none at the root itself.
data Arrival<n> { distance: Distance<n>, station: StationId, last_link: Link? }

fn is_before<n>(a: Arrival<n>, b: Arrival<n>) -> Bool {
  claim result == ((a.distance.rank(), a.station) < (b.distance.rank(), b.station))

  (a.distance, a.station) < (b.distance, b.station)
}

// The best route from one station to each that it can reach.
type Tree<n> { arrivals: List<Arrival<n>?> }

// This is Dijkstra's search. The graph library's takes one u32 for a cost, which can't hold a Cost.
fn Topology.tree_from<n>(self, root: StationId, cost: fn(LinkId) -> Cost<n>?) -> Tree<n> {
  claim result.arrivals.size == @links_at.size and is_tree(result.arrivals, @links, root, cost)
  claim is_within(root, no_cost, result.arrivals, [])
  claim every station, listed in @links_at {
    is_explored(station, listed, result.arrivals, [], cost)
  }

  var arrivals = List<Arrival<n>?>(), frontier = Heap<Arrival<n>>()
  arrivals.grow_to(@links_at.size, none)
  frontier.push(
    Arrival { distance: Distance { total: [0; n], hops: 0 }, station: root, last_link: none },
    is_before,
  )
  while frontier.pop(is_before) is some(arrival) {
    invariant arrivals.size == @links_at.size and is_heap(frontier.items(), is_before)
    invariant is_tree(arrivals, @links, root, cost)
    invariant every waiting in frontier.items() { is_linked(waiting, arrivals, @links, root, cost) }

    invariant is_in_order(arrivals, frontier.items())
    invariant root < arrivals.size or (frontier.items() is [only] and only.station == root)
    invariant root >= arrivals.size or is_within(root, no_cost, arrivals, frontier.items())
    invariant every station, listed in @links_at {
      is_explored(station, listed, arrivals, frontier.items(), cost)
    }

    if arrivals[arrival.station] is not none { continue }
    arrivals[arrival.station] = arrival
    for at, link in @links_at[arrival.station] {
      invariant is_heap(frontier.items(), is_before)
      invariant every waiting in frontier.items() {
        is_linked(waiting, arrivals, @links, root, cost)
          and arrival.distance.rank() <= waiting.distance.rank()
      }

      invariant root >= arrivals.size or is_within(root, no_cost, arrivals, frontier.items())
      invariant every other, listed in @links_at {
        is_explored(
          other,
          if other == arrival.station { listed[..at] } else { listed },
          arrivals,
          frontier.items(),
          cost,
        )
      }

      station = link.far_end(arrival.station)
      if arrivals[station] is not none { continue }
      step = cost(link.id) else panic("each link of the map has a cost")
      distance = arrival.distance.plus(step)
      frontier.push(Arrival { distance, station, last_link: link }, is_before)
    }
  }

  Tree { arrivals }
}

// The links that lead from `start` back to the root, or none if the root can't reach it.
fn Tree.route_to_root(self, start: StationId) -> List<LinkId>? {
  claim if has_no_dead_end(@arrivals) { (result is none) == (@arrivals[start] is none) }
  claim if result is some(route) {
    any top, found in @arrivals {
      found is some(arrival) and arrival.last_link is none and climbs(@arrivals, route, start, top)
    }
  }

  var route = List<LinkId>(), station = start
  while (try @arrivals[station]).last_link is some(link) {
    invariant climbs(@arrivals, route, start, station)
    invariant if has_no_dead_end(@arrivals) and station != start {
      @arrivals.get(station) is some(some(_)) and @arrivals.get(start) is some(some(_))
    }

    route.push(link.id)
    station = link.far_end(station)
  }

  route
}

// The links from `from` to `to` with the least total cost, and then the fewest hops.
pub fn Topology.best_route<n>(
  self,
  from: StationId,
  to: StationId,
  cost: fn(LinkId) -> Cost<n>?,
) -> List<LinkId>? {
  claim if result is some(route) { is_route(@links, route, from, to) }
  claim if result is some(route) { is_path(@links, route, from, to, []) }
  claim every other: List<LinkId> {
    if is_route(@links, other, from, to) {
      result is some(route) and rank_of(route, cost) <= rank_of(other, cost)
    }
  }

  tree = @tree_from(to, cost)
  spec least = rank_at(tree.arrivals, from)
  prove every other: List<LinkId> {
    if is_route(@links, other, from, to) {
      tree.arrivals.get(from) is some(some(_)) and least <= rank_of(other, cost)
    }
  } by {
    no_route_is_better(tree.arrivals, self, cost, other, from, to)
  }

  best = try tree.route_to_root(from)
  prove every top in 0..tree.arrivals.size {
    if climbs(tree.arrivals, best, from, top) {
      is_route(@links, best, from, top)
        and is_path(@links, best, from, top, [])
        and least == joined(rank_at(tree.arrivals, top), rank_of(best, cost))
    }
  } by {
    climb_is_route(tree.arrivals, @links, to, cost, best, from, top)
    climb_is_path(tree.arrivals, @links, to, cost, best, from, top, [])
  }

  best
}

// The best of the routes that begin with the link `first`, and don't come back through `from`.
pub fn Topology.best_route_over<n>(
  self,
  first: LinkId,
  from: StationId,
  to: StationId,
  cost: fn(LinkId) -> Cost<n>?,
) -> List<LinkId>? {
  claim if result is some(route) {
    is_route(@links, route, from, to) and (route.is_empty() or begins_with(route, first))
  }

  claim if result is some(route) { is_path(@links, route, from, to, []) }
  claim every other: List<LinkId> {
    if is_path(@links, other, from, to, []) and begins_with(other, first) {
      result is some(route)
        and begins_with(route, first)
        and total_cost(route, cost) <= total_cost(other, cost)
    }
  }

  kept = @links.filter(link => link.id == first or (link.ends.0 != from and link.ends.1 != from))
  narrowed = Topology.new(@links_at.size, kept)
  prove every other: List<LinkId> {
    if is_path(@links, other, from, to, []) and begins_with(other, first) {
      is_route(narrowed.links, other, from, to) and from != to
    }
  } by {
    narrowing_keeps_a_path(@links, narrowed.links, first, other, from, to, [])
  }

  best = try narrowed.best_route(from, to, cost)
  proof narrowed_route_is_real(@links, narrowed.links, first, best, from, to)
  proof more_links_keep_a_path(@links, narrowed.links, best, from, to, [])
  best
}

pub fn Topology.has_loop_through(self, id: LinkId) -> Bool {
  link = @links.first_where(link => link.id == id) else return false
  detour = @best_route(link.ends.0, link.ends.1, other => [Size(Int(other == id))])
  detour is some(route) and not route.has(id)
}

// The loops that `origin` should probe: out by a best route, over one more link, and home by
// another. Taken over all stations, these are Horton's cycles. Any other loop is a sum of them, and
// they include the most sensitive loop through each link.
pub fn Topology.loops_from(
  self,
  origin: StationId,
  allowance: fn(LinkId) -> Size?,
) -> List<List<LinkId>> {
  tree = @tree_from(origin, link => [try allowance(link)])
  routes_home = List.filled_by(@links_at.size, station => tree.route_to_root(station))
  @links.filter_map(link => {
    out = try routes_home[link.ends.0]
    home = try routes_home[link.ends.1]
    is_in_tree = out.first() == link.id or home.first() == link.id
    if is_in_tree or out.last() == home.last() { return none }
    out.reversed() + [link.id] + home
  })
}
