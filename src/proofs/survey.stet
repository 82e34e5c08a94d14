// Why the best route on the map of usable links is the witness that the rules ask for.
part of survey

// Whether these are just the usable links, and each one's weight is its width.
spec fn is_witness_map(
  links: [Link],
  scenario: Scenario,
  round: Round,
  readings: Readings,
) -> Bool {
  (every link in links {
    is_usable(link.id, round) and link.weight == width_of(link.id, scenario, readings)
  })
    and every id: LinkId {
      if is_usable(id, round) {
        any link in links { link.id == id }
      }
    }
}

proof fn map_has_just_the_usable_routes(
  surveyed: Survey,
  route: [LinkId],
  from: StationId,
  to: StationId,
) {
  require surveyed.round.is_real(surveyed.scenario)
  claim is_route(surveyed.witness_map.links, route, from, to)
    == (connects(surveyed.scenario.layout(), route, from, to)
      and every link in route { is_usable(link, surveyed.round) })

  if route.last() is some(last) and surveyed.scenario.layout().get(last) is some((first, second)) {
    map_has_just_the_usable_routes(
      surveyed,
      route[..route.size - 1],
      from,
      if to == first { second } else { first },
    )
  }
}

// The search counts a route's links in the cable first, and then goes by its rank.
spec fn Survey.cost(self, route: [LinkId], cable: Str) -> topology.Rank {
  (suspects, width, hops) = @rank(route)
  ((route.count(link => @scenario.is_in_cable(link, cable)), suspects, 0, 0, 0), width, hops)
}

proof fn cost_is_rank(surveyed: Survey, route: [LinkId], cable: Str) {
  require every link in route { is_usable(link, surveyed.round) }
  claim rank_of(route, link => surveyed.penalty(link, cable), surveyed.witness_map.links)
    == surveyed.cost(route, cable)

  if route.size > 0 { cost_is_rank(surveyed, route[..route.size - 1], cable) }
}
