// A station's map of the links that are working, and the routes that it plans over them.
import ./probe { LinkId, StationId }

// A link that has been measured in this round, with the allowances of its reading.
pub data Link {
  id: LinkId,
  ends: (StationId, StationId),
  measurement_allowance: Int = 0,
  drift_allowance: Int = 0,
}

fn Link.far_end(self, near: StationId) -> StationId {
  if @ends.0 == near { @ends.1 } else { @ends.0 }
}

pub type Topology { links: List<Link>, links_at: List<List<Link>> }

pub fn Topology.new(station_count: Size, take links: List<Link>) -> Topology {
  // Ties between routes mustn't depend on the order in which news of the links arrived.
  links.sort_by(link => link.id)
  var links_at = List.filled(station_count, List<Link>())
  for link in links {
    links_at[link.ends.0].push(link)
    links_at[link.ends.1].push(link)
  }

  Topology { links, links_at }
}

pub fn Topology.station_count(self) -> Size { @links_at.size }

// Routes are compared by these fields, in order.
data Cost { penalty: Int = 0, allowance: Int = 0, hops: Int = 0 }
Cost is Ordered

fn Cost.plus(self, other: Cost) -> Cost {
  Cost {
    penalty: @penalty + other.penalty,
    allowance: @allowance + other.allowance,
    hops: @hops + other.hops,
  }
}

// The best way found from a root to a station. `last_link` is none at the root itself.
data Arrival { cost: Cost, station: StationId, last_link: Link? }

fn is_before(a: Arrival, b: Arrival) -> Bool { (a.cost, a.station) < (b.cost, b.station) }

// The best route from one station to each that it can reach.
type Tree { arrivals: List<Arrival?> }

// This is Dijkstra's search. The graph library's takes one u32 for a cost, which can't hold a Cost.
fn Topology.tree_from(self, root: StationId, cost_of: fn(Link) -> Cost) -> Tree {
  var arrivals = List<Arrival?>(), frontier = Heap<Arrival>()
  arrivals.grow_to(@links_at.size, none)
  frontier.push(Arrival { cost: Cost {}, station: root, last_link: none }, is_before)
  while frontier.pop(is_before) is some(arrival) {
    if arrivals[arrival.station] is not none { continue }
    arrivals[arrival.station] = arrival
    for link in @links_at[arrival.station] {
      station = link.far_end(arrival.station)
      if arrivals[station] is not none { continue }
      cost = arrival.cost.plus(cost_of(link))

      frontier.push(Arrival { cost, station, last_link: link }, is_before)
    }
  }

  Tree { arrivals }
}

// The links that lead from `start` back to the root, or none if the root can't reach it.
fn Tree.route_to_root(self, start: StationId) -> List<LinkId>? {
  var route = List<LinkId>(), station = start
  while (try @arrivals[station]).last_link is some(link) {
    route.push(link.id)
    station = link.far_end(station)
  }

  route
}

// The links from `from` to `to` with the least total penalty, and then the least measurement
// allowance. The drift allowance varies from round to round, so counting it would make paths flap.
pub fn Topology.best_route(
  self,
  from: StationId,
  to: StationId,
  penalty: fn(LinkId) -> Size,
) -> List<LinkId>? {
  tree = @tree_from(to, link => {
    Cost { penalty: penalty(link.id), allowance: link.measurement_allowance, hops: 1 }
  })

  tree.route_to_root(from)
}

pub fn Topology.has_loop_through(self, id: LinkId) -> Bool {
  link = @links.first_where(link => link.id == id) else return false
  detour = @best_route(link.ends.0, link.ends.1, other => if other == id { 1 } else { 0 })
  detour is some(route) and not route.has(id)
}

// The loops that `origin` should probe: out by a best route, over one more link, and home by
// another. Taken over all stations, these are Horton's cycles. Any other loop is a sum of them, and
// they include the most sensitive loop through each link.
pub fn Topology.loops_from(self, origin: StationId) -> List<List<LinkId>> {
  tree = @tree_from(origin, link => {
    Cost { allowance: link.measurement_allowance + link.drift_allowance, hops: 1 }
  })

  routes_home = List.filled_by(@links_at.size, station => tree.route_to_root(station))
  @links.filter_map(link => {
    out = try routes_home[link.ends.0]
    home = try routes_home[link.ends.1]
    is_in_tree = out.first() == link.id or home.first() == link.id
    if is_in_tree or out.last() == home.last() { return none }
    out.reversed() + [link.id] + home
  })
}
