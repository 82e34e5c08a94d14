// The simulated network keeps every station and message true to the scenario's links.
part of simulation

spec fn configs_fit(configs: [Config], scenario: Scenario) -> Bool {
  every id, config in configs {
    config.id == id and config.reference == scenario.reference and config.fits(scenario.layout())
  }
}

spec fn stations_fit(stations: [Station?], configs: [Config], layout: Layout) -> Bool {
  every id, each in stations {
    if each is some(node) { id < configs.size and node.fits(layout, configs[id]) }
  }
}

spec fn Event.fits(self, layout: Layout) -> Bool {
  if @happening is :arrival(_, message) { message.fits(layout, @station) }
}

spec fn RoundInProgress.fits(self) -> Bool {
  layout = @simulation.scenario.layout()
  stations_fit(@stations, @simulation.configs, layout)
    and every event in @events.items() { event.fits(layout) }
}
