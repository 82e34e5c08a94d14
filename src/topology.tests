import random
import ./testing/models { Ends, SmallEnds, SmallStation, all_loops_through, all_routes, ends_of }

// These vary, so that the best route isn't always the shortest, and often tie.
fn weight_of(link: Size) -> Size { 1 + link * 5 % 4 }
fn allowance_of(link: Size) -> Size { weight_of(link) + link % 3 }

fn topology_of(ends: Ends) -> Topology {
  links = List.filled_by(ends.size, id => Link { id, ends: ends[id] })
  Topology.new(5, links.reversed())
}

test "a ring has one loop, and the spur that hangs from it has none" {
  topology = topology_of([(0, 1), (1, 2), (0, 2), (2, 3)])
  expect topology.loops_from(0, id => allowance_of(id)) == [[2, 1, 0]]
  expect topology.loops_from(each(3, 4), id => allowance_of(id)).is_empty()
}

test "two fibers between the same stations make a loop" {
  expect topology_of([(0, 1), (0, 1)]).loops_from(0, id => allowance_of(id)) == [[1, 0]]
}

test "the planned loops are real, and include the most sensitive through each link" (
  drawn: SmallEnds,
) {
  ends = ends_of(drawn)
  planned = List
    .filled_by(5, origin => topology_of(ends).loops_from(origin, id => allowance_of(id)))
    .flat_map(all => all)
  for link in 0..ends.size {
    real = all_loops_through(ends, link).map(route => route.sorted())
    through = planned.filter(route => route.has(link))
    expect topology_of(ends).has_loop_through(link) == not real.is_empty()
    expect through.all(route => real.has(route.sorted()))
    expect through.map(route => route.sum(id => allowance_of(id))).min()
      == real.map(route => route.sum(id => allowance_of(id))).min()
  }
}

// As on a timing path, each link is of at most one of five kinds, and has a weight.
fn random_costs(ends: Ends, seed: u64) -> List<Cost<6>> {
  var rng = random.new(seed)
  List.filled_by(ends.size, link => {
    var cost: Cost<6> = [0, 0, 0, 0, 0, weight_of(link)]
    if rng.chance(0.5) { cost[rng.below(5)] = 1 }
    cost
  })
}

test "the best route is the best of them all" (
  drawn: SmallEnds,
  from: SmallStation,
  to: SmallStation,
  seed: u64,
) {
  ends = ends_of(drawn)
  costs = random_costs(ends, seed)
  routes = all_routes(ends, from, to)
  best = topology_of(ends).best_route(from, to, id => costs[id])
  expect (best is none) == routes.is_empty()
  if best is some(route) {
    expect routes.has(route)
    expect routes.all(other => cost_of(route, costs) <= cost_of(other, costs))
  }
}

test "no route begins with a link that only leads back, or that isn't on the map" {
  // A ring hangs from station 1.
  topology = topology_of([(0, 1), (1, 2), (2, 3), (3, 1)])
  expect topology.best_route_over(0, 1, 0, id => [weight_of(id)]) == [0]
  expect topology.best_route_over(each(1, 3, 4), 1, 0, id => [weight_of(id)]) is none
  expect topology.best_route_over(2, 2, 0, id => [weight_of(id)]) == [2, 3, 0]
}

test "the best route over a link is the best of those that begin with it" (
  drawn: SmallEnds,
  seed: u64,
) {
  ends = ends_of(drawn)
  costs = random_costs(ends, seed)
  for from in 1..5 {
    for first in 0..ends.size {
      routes = all_routes(ends, from, 0).filter(route => route[0] == first)
      best = topology_of(ends).best_route_over(first, from, 0, id => costs[id])
      expect (best is none) == routes.is_empty()
      route = best else continue
      expect routes.has(route)
      expect routes.all(other => cost_of(route, costs) <= cost_of(other, costs))
    }
  }
}

test "ties don't depend on the order in which news of the links arrived" (
  drawn: SmallEnds,
  seed: u64,
) {
  ends = ends_of(drawn)
  var links = List.filled_by(ends.size, id => Link { id, ends: ends[id] }), rng = random.new(seed)
  in_order = Topology.new(5, links)
  rng.shuffle(edit links)
  shuffled = Topology.new(5, links)
  for station in 0..5 {
    expect shuffled.loops_from(station, _ => 0) == in_order.loops_from(station, _ => 0)
    expect shuffled.best_route(station, 0, _ => [0]) == in_order.best_route(station, 0, _ => [0])
  }
}

fn cost_of(route: [Size], costs: [Cost<6>]) -> List<Int> {
  List.filled_by(6, at => route.sum(id => Int(costs[id][at]))) + [route.size]
}
