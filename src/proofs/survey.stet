// Why the best route on the map of usable links is the witness that the rules ask for.
part of survey

// Whether these are just the usable links.
spec fn is_witness_map(links: [Link], round: Round) -> Bool {
  (every link in links { is_usable(link.id, round) }) and every id: LinkId {
    if is_usable(id, round) {
      any link in links { link.id == id }
    }
  }
}

proof fn map_has_just_the_usable_routes(
  surveyed: Survey,
  route: [LinkId],
  from: StationId,
  to: StationId,
) {
  require surveyed.round.is_real(surveyed.scenario)
  claim is_route(surveyed.witness_map.links, route, from, to)
    == (connects(surveyed.scenario.layout(), route, from, to)
      and every link in route { is_usable(link, surveyed.round) })

  if route.last() is some(last) and surveyed.scenario.layout().get(last) is some((first, second)) {
    map_has_just_the_usable_routes(
      surveyed,
      route[..route.size - 1],
      from,
      if to == first { second } else { first },
    )
  }
}

// The search counts a route's links in the cable first, and then goes by its rank.
spec fn Survey.search_rank(self, route: [LinkId], cable: Str) -> topology.Rank {
  (suspects, width, hops) = @rank(route)
  in_cable = route.count(link => @scenario.is_in_cable(link, cable))
  (topology.as_counts([in_cable, suspects, width]), hops)
}

proof fn cost_is_rank(surveyed: Survey, route: [LinkId], cable: Str) {
  require every link in route { is_usable(link, surveyed.round) }
  claim rank_of(route, link => surveyed.cost(link, cable)) == surveyed.search_rank(route, cable)

  if route.size > 0 { cost_is_rank(surveyed, route[..route.size - 1], cable) }
}
