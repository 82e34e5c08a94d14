// The simulated network keeps every station and message true to the scenario's links.
part of simulation

spec fn configs_fit(configs: [Config], network: Layout) -> Bool {
  every id, config in configs { config.id == id and config.fits(network) }
}

spec fn stations_fit(stations: [Station?], network: Layout) -> Bool {
  every id, each in stations {
    if each is some(node) { node.fits(network, id) }
  }
}

spec fn Event.fits(self, network: Layout) -> Bool {
  if @happening is :arrival(_, message) { message.fits(network, @station) }
}

spec fn Network.fits(self) -> Bool {
  network = @simulation.scenario.layout()
  stations_fit(@stations, network) and every event in @events.items() { event.fits(network) }
}
