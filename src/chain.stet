// The links through which two stations compare their clocks, and what their readings add up to.
import ./exchange { Reading, is_close }
import ./layout { Layout }
import ./probe { Hop, LinkId, Loop, is_true_to }
import ./route { Crossing, lie_on, true_total }

// Goes out along the first timing path, and back along the second. A link that both cross in the
// same direction puts both clocks out alike, so it's left out. The paths may meet and part again,
// since each station chooses by its own memory, and then what's left isn't one unbroken route.
pub fn between(first: [Crossing], second: [Crossing]) -> List<Crossing> {
  claim every layout: Layout {
    if lie_on(first, layout) and lie_on(second, layout) { lie_on(result, layout) }
  }

  claim every leads: List<Int> {
    true_total(result, leads) == true_total(first, leads) - true_total(second, leads)
  }

  var chain = copy first
  for at, crossing in second {
    invariant every leads: List<Int> {
      true_total(chain, leads) == true_total(first, leads) - true_total(second[..at], leads)
    }

    if chain.find(crossing) is some(shared) {
      _ = chain.remove(shared)
    } else {
      chain.push(Crossing { link: crossing.link, from: crossing.to, to: crossing.from })
    }
  }

  chain
}

// One hop for each link that's on a loop, since every probe in a round gets the same reading of it.
pub type Readings { pub readonly hops: Map<LinkId, Hop> }

pub spec fn Readings.come_from(self, loops: [Frozen<Loop>]) -> Bool {
  every link, hop in @hops {
    hop.link == link and any each in loops { each.hops.has(hop) }
  }
}

// Whether each link's reading is between the right two stations, and within its allowance.
pub spec fn Readings.are_healthy(self, crossed: [Crossing], leads: [Int]) -> Bool {
  every crossing in crossed {
    if @hops.get(crossing.link) is some(hop) {
      is_true_to(hop, leads)
        and ((hop.from, hop.to) == (crossing.from, crossing.to)
          or (hop.to, hop.from) == (crossing.from, crossing.to))
    }
  }
}

pub fn Readings.new(loops: [Frozen<Loop>]) -> Readings {
  claim result.come_from(loops)
  claim every link: LinkId {
    result.hops.has(link) == loops.any(each => each.crosses(link))
  }

  var hops = Map<LinkId, Hop>()
  for each in loops {
    for hop in each.hops { hops[hop.link] = hop }
  }

  Readings { hops }
}

// The sum of the links' readings, each in the direction in which it's crossed.
pub fn Readings.along(self, crossed: [Crossing]) -> Reading {
  claim every leads: List<Int> {
    if @are_healthy(crossed, leads) { is_close(result, true_total(crossed, leads)) }
  }

  // The clocks' own offsets may only cancel at the end, if the chain has gaps.
  var offset: i128 = 0, measurement_allowance = 0, drift_allowance = 0
  for crossing in crossed {
    hop = @hops.get(crossing.link) else panic("only an unverifiable link has no reading")
    offset += if hop.from == crossing.from { hop.reading.offset } else { -hop.reading.offset }
    measurement_allowance += hop.reading.measurement_allowance
    drift_allowance += hop.reading.drift_allowance
  }

  Reading { offset: Int(offset), measurement_allowance, drift_allowance }
}
