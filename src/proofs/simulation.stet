// The simulated network keeps every station and message true to the scenario's links.
part of simulation

spec fn configs_fit(configs: [Config], truth: Scenario) -> Bool {
  every id, config in configs {
    config.id == id and config.reference == truth.reference and config.fits(truth.layout())
  }
}

spec fn stations_fit(stations: [Station?], configs: [Config], network: Layout) -> Bool {
  every id, each in stations {
    if each is some(node) { id < configs.size and node.fits(network, configs[id]) }
  }
}

spec fn Event.fits(self, network: Layout) -> Bool {
  if @happening is :arrival(_, message) { message.fits(network, @station) }
}

spec fn Network.fits(self) -> Bool {
  network = @simulation.scenario.layout()
  stations_fit(@stations, @simulation.configs, network)
    and every event in @events.items() { event.fits(network) }
}
