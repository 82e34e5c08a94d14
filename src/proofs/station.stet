// What it means for a station and its messages to be true to the network. If they all start out so,
// they stay so, and every loop and path that's reported is a real one.
part of station

pub spec fn Config.fits(self, layout: Layout) -> Bool {
  every port in @ports { joins(layout, port.link, @id, port.neighbor) }
}

pub spec fn Station.fits(self, layout: Layout, config: Config) -> Bool {
  knows_real_links = every _, working in @working_links { has_link(layout, working.link) }
  knows_real_loops = every _, shared in @results { are_real(shared.value, layout) }
  @config == config
    and config.fits(layout)
    and knows_real_links
    and knows_real_loops
    and are_real(@own_loops, layout)
    and if @decision is some(decision) { decision.is_real(layout, config.id, config.reference) }
}

// Whether a message is true to the network, as it reaches `receiver`.
pub spec fn Message.fits(self, layout: Layout, receiver: Int) -> Bool {
  match self {
    :probe(sent, _) => follows(sent.hops, layout) and sent.position == receiver
    :results(_, shared) => are_real(shared.value, layout)
    :working(working) => has_link(layout, working.link)
    :wake | :ping | :pong(_) | :measured(_) => true
  }
}

// Whether each message that `sender` is sending will fit at the other end of its link.
pub spec fn all_fit(actions: [Action], layout: Layout, sender: Int) -> Bool {
  every action in actions {
    if action is :send(link, message) and layout.get(link) is some(ends) {
      message.fits(layout, if sender == ends.0 { ends.1 } else { ends.0 })
    }
  }
}
