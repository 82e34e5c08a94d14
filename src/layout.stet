// The network as it's built, for claims about what the stations make of it. No station knows it.
import ./probe { Hop, LinkId, Loop, StationId, is_walk }
import ./topology { Link, is_path, is_route }

// The two ends of each link, in the order of their ids.
pub type Layout = List<(StationId, StationId)>

pub spec fn joins(layout: Layout, link: LinkId, near: StationId, far: StationId) -> Bool {
  layout.get(link) is some(ends) and (ends == (near, far) or ends == (far, near))
}

pub spec fn follows(hops: [Hop], layout: Layout) -> Bool {
  every hop in hops { joins(layout, hop.link, hop.from, hop.to) }
}

pub spec fn are_real(loops: [Frozen<Loop>], layout: Layout) -> Bool {
  every each in loops { follows(each.hops, layout) }
}

pub spec fn has_link(layout: Layout, link: Link) -> Bool {
  joins(layout, link.id, link.ends.0, link.ends.1)
}

// Whether the route leads from one station to the other, with no gap.
pub spec fn connects(layout: Layout, route: [LinkId], from: Int, to: Int) -> Bool {
  last = route.last() else return from == to
  (first, second) = layout.get(last) else return false
  rest = route[..route.size - 1]
  if to == first {
    connects(layout, rest, from, second)
  } else {
    to == second and connects(layout, rest, from, first)
  }
}

// A route on a station's map is a real one, if the map has only real links.
pub proof fn route_is_real(
  layout: Layout,
  links: [Link],
  route: [LinkId],
  from: StationId,
  to: StationId,
) {
  require every link in links { has_link(layout, link) }
  require is_route(links, route, from, to)
  claim connects(layout, route, from, to)
}

// The stations that a route visits on its way to `to`, in order and with both of its ends.
spec fn stations_on(layout: Layout, route: [LinkId], to: StationId) -> [StationId] {
  last = route.last() else return [to]
  (first, second) = layout.get(last) else return [to]
  stations_on(layout, route[..route.size - 1], if to == first { second } else { first }) + [to]
}

pub spec fn visits_none_twice(layout: Layout, route: [LinkId], to: StationId) -> Bool {
  stations_on(layout, route, to).all_distinct(station => station)
}

pub proof fn path_visits_none_twice(
  layout: Layout,
  links: [Link],
  route: [LinkId],
  from: StationId,
  to: StationId,
  later: [StationId],
) {
  require every link in links { has_link(layout, link) }
  require is_path(links, route, from, to, later)
  claim visits_none_twice(layout, route, to)
  claim every station in stations_on(layout, route, to) { not later.has(station) }

  if route.last() is some(last) {
    rest = route[..route.size - 1]
    if layout.get(last) is some((first, second)) {
      path_visits_none_twice(
        layout,
        links,
        rest,
        from,
        if to == first { second } else { first },
        later + [to],
      )
    }
  }
}

// Whether the stations fall into two sides that no other link joins. That's what it means for a
// link to be on no loop, since nothing that crosses it can come back another way.
pub spec fn is_bridge(layout: Layout, link: LinkId) -> Bool {
  any side: Set<StationId> { is_only_way_out(layout, link, side) }
}

spec fn is_only_way_out(layout: Layout, link: LinkId, side: Set<StationId>) -> Bool {
  every id, ends in layout { (side.has(ends.0) != side.has(ends.1)) == (id == link) }
}

pub proof fn no_loop_crosses_a_bridge(layout: Layout, link: LinkId, each: Loop) {
  require is_bridge(layout, link), follows(each.hops, layout)
  claim not each.crosses(link)

  prove every side: Set<StationId> {
    if is_only_way_out(layout, link, side) { not each.crosses(link) }
  } by {
    crossing_changes_sides(layout, link, side, each.hops, each.origin, each.origin)
  }
}

proof fn crossing_changes_sides(
  layout: Layout,
  link: LinkId,
  side: Set<StationId>,
  hops: [Hop],
  start: StationId,
  end: StationId,
) {
  require is_only_way_out(layout, link, side), follows(hops, layout)
  require is_walk(hops, start, end), hops.all_distinct(hop => hop.link)
  claim (side.has(start) != side.has(end)) == hops.any(hop => hop.link == link)

  if hops.last() is some(last) {
    crossing_changes_sides(layout, link, side, hops[..hops.size - 1], start, last.from)
  }
}
