// The links through which two stations compare their clocks, and what their readings add up to.
import ./exchange { Reading }
import ./probe { Hop, LinkId, Loop, StationId }
import ./scenario { Scenario }

// A link in one direction. Unlike a Hop, it may have no reading.
pub data Crossing { link: LinkId, from: StationId, to: StationId }

pub fn crossings(network: Scenario, start: StationId, route: [LinkId]) -> List<Crossing> {
  var crossed = List<Crossing>(), station = start
  for link in route {
    to = network.fibers[link].far_end(station)
    crossed.push(Crossing { link, from: station, to })
    station = to
  }

  crossed
}

// Goes out along the first timing path, and back along the second. A link that both cross in the
// same direction puts both clocks out alike, so it's left out. The paths may meet and part again,
// since each station chooses by its own memory, and then what's left isn't one unbroken route.
pub fn between(first: [Crossing], second: [Crossing]) -> List<Crossing> {
  var chain = copy first
  for crossing in second {
    if chain.find(crossing) is some(shared) {
      _ = chain.remove(shared)
    } else {
      chain.push(Crossing { link: crossing.link, from: crossing.to, to: crossing.from })
    }
  }

  chain
}

// One hop for each link that's on a loop, since every probe in a round gets the same reading of it.
pub type Readings { pub readonly hops: Map<LinkId, Hop> }

pub fn Readings.new(loops: [Frozen<Loop>]) -> Readings {
  var hops = Map<LinkId, Hop>()
  for each in loops {
    for hop in each.hops { hops[hop.link] = hop }
  }

  Readings { hops }
}

// The sum of the links' readings, each in the direction in which it's crossed.
pub fn Readings.along(self, crossed: [Crossing]) -> Reading {
  // The clocks' own offsets may only cancel at the end, if the chain has gaps.
  var offset: i128 = 0, measurement_allowance = 0, drift_allowance = 0
  for crossing in crossed {
    hop = @hops.get(crossing.link) else panic("only an unverifiable link has no reading")
    offset += if hop.from == crossing.from { hop.reading.offset } else { -hop.reading.offset }
    measurement_allowance += hop.reading.measurement_allowance
    drift_allowance += hop.reading.drift_allowance
  }

  Reading { offset: Int(offset), measurement_allowance, drift_allowance }
}
