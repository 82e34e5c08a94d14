// What it means for a station and its messages to be true to the network. If they all start out so,
// they stay so, and every loop and path that's reported is a real one.
part of station

pub spec fn Config.fits(self, network: Layout) -> Bool {
  every port in @ports { joins(network, port.link, @id, port.neighbor) }
}

pub spec fn Station.fits(self, network: Layout, config: Config) -> Bool {
  knows_real_links = every _, link in @working_links { has_link(network, link) }
  knows_real_loops = every _, shared in @results { are_real(shared.value, network) }
  @config == config
    and config.fits(network)
    and knows_real_links
    and knows_real_loops
    and are_real(@own_loops, network)
    and if @decision is some(decision) { decision.is_real(network, config.id, config.reference) }
}

// Whether a message is true to the network, as it reaches `receiver`.
pub spec fn Message.fits(self, network: Layout, receiver: Int) -> Bool {
  match self {
    :probe(sent, _) => follows(sent.hops, network) and sent.position == receiver
    :results(_, shared) => are_real(shared.value, network)
    :working(link) => has_link(network, link)
    :wake | :ping | :pong(_) | :measured(_) => true
  }
}

// Whether each message that `sender` is sending will fit at the other end of its link.
pub spec fn all_fit(actions: [Action], network: Layout, sender: Int) -> Bool {
  every action in actions {
    if action is :send(link, message) and network.get(link) is some(ends) {
      message.fits(network, if sender == ends.0 { ends.1 } else { ends.0 })
    }
  }
}
