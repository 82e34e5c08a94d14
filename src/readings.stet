// A round's readings of its links, and what they add up to.
import ./exchange { Reading, is_close }
import ./probe { Hop, LinkId, Loop, StationId, is_true_to }
import ./route { Crossing, true_total }

// One hop for each link that's on a loop, since every probe in a round gets the same reading of it.
pub type Readings { pub readonly hops: Map<LinkId, Hop> }

pub spec fn Readings.come_from(self, loops: [Frozen<Loop>]) -> Bool {
  every link, hop in @hops {
    hop.link == link and any each in loops { each.hops.has(hop) }
  }
}

// Whether each link's reading is between the right two stations, and within its allowance.
pub spec fn Readings.are_healthy(self, crossed: [Crossing], leads: [Int]) -> Bool {
  every crossing in crossed {
    if @hops.get(crossing.link) is some(hop) {
      is_true_to(hop, leads)
        and ((hop.from, hop.to) == (crossing.from, crossing.to)
          or (hop.to, hop.from) == (crossing.from, crossing.to))
    }
  }
}

pub fn Readings.new(loops: [Frozen<Loop>]) -> Readings {
  claim result.come_from(loops)
  claim every link: LinkId {
    result.hops.has(link) == loops.any(each => each.crosses(link))
  }

  var hops = Map<LinkId, Hop>()
  for each in loops {
    for hop in each.hops {
      if not hops.has(hop.link) { hops[hop.link] = hop }
    }
  }

  Readings { hops }
}

pub fn Readings.hop_over(self, link: LinkId) -> Hop {
  @hops.get(link) else panic("only an unverifiable link has no reading")
}

pub fn Readings.hops_where(self, is_wanted: fn(LinkId) -> Bool) -> List<Hop> {
  // The search asks this in most of its trials, and filter_map would grow its list by steps.
  var hops = @hops.values()
  hops.retain(hop => is_wanted(hop.link))
  hops
}

pub fn Readings.ends_of(self, link: LinkId) -> (StationId, StationId)? {
  @hops.get(link).map(hop => (hop.from, hop.to))
}

// The sum of the links' readings, each in the direction in which it's crossed.
pub fn Readings.along(self, crossed: [Crossing]) -> Reading {
  claim every leads: List<Int> {
    if @are_healthy(crossed, leads) { is_close(result, true_total(crossed, leads)) }
  }

  // The clocks' own offsets may only cancel at the end, if the chain has gaps.
  var offset: i128 = 0, measurement_allowance = 0, drift_allowance = 0
  for crossing in crossed {
    hop = @hop_over(crossing.link)
    offset += if hop.from == crossing.from { hop.reading.offset } else { -hop.reading.offset }
    measurement_allowance += hop.reading.measurement_allowance
    drift_allowance += hop.reading.drift_allowance
  }

  Reading { offset: Int(offset), measurement_allowance, drift_allowance }
}
