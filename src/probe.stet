// A probe totals the readings on its way around a loop. The true offsets cancel, so what's left
// when it comes home is the error of the links that it crossed.
import ./exchange { Reading, is_close }

// Stations and links are numbered from 0.
pub type StationId = Size
pub type LinkId = Size

// One crossing of a link. The reading says how far the clock at `to` is ahead of that at `from`.
pub data Hop { link: LinkId, from: StationId, to: StationId, reading: Reading }

pub type Probe {
  pub readonly origin: StationId,
  pub readonly position: StationId,
  pub readonly hops: List<Hop>,
  pub readonly total: Int,
  pub readonly allowance: Int,
}
  claim is_walk(@hops, @origin, @position)
  claim @total == total_of(@hops) and @allowance == allowance_of(@hops)

pub fn Probe.new(origin: StationId) -> Probe {
  Probe { origin, position: origin, hops: [], total: 0, allowance: 0 }
}

pub fn Probe.cross(edit self, link: LinkId, to: StationId, reading: Reading) {
  claim @hops == old @hops + [Hop { link, from: old @position, to, reading }]

  @hops.push(Hop { link, from: @position, to, reading })
  @position = to
  @total += reading.offset
  @allowance += reading.allowance()
}

// What a probe found when it came home.
pub type Loop {
  pub readonly origin: StationId,
  pub readonly hops: List<Hop>,
  pub readonly total: Int,
  pub readonly allowance: Int,
}
  claim is_walk(@hops, @origin, @origin) and @hops.all_distinct(hop => hop.link)
  claim @total == total_of(@hops) and @allowance == allowance_of(@hops)

pub fn Probe.close(take self) -> Loop {
  require @position == @origin

  // Going out and back over one link would cancel its error, and check nothing.
  require Set.of(@hops.map(hop => hop.link)).size == @hops.size
  claim result.hops == old @hops

  Loop { origin: @origin, hops: @hops, total: @total, allowance: @allowance }
}

pub fn Loop.is_flagged(self) -> Bool {
  claim result == (total_of(@hops).abs() > allowance_of(@hops))

  @total > @allowance or @total < -@allowance
}

pub fn Loop.crosses(self, link: LinkId) -> Bool { @hops.any(hop => hop.link == link) }

// The links in rising order, which is the same wherever a probe started and whichever way it went.
pub fn Loop.links(self) -> List<LinkId> {
  claim every link: LinkId { result.has(link) == @crosses(link) }

  @hops.map(hop => hop.link).sorted()
}

// Whether two links lie on exactly the same loops, so that no total can tell them apart.
pub spec fn are_twins(loops: [Frozen<Loop>], first: LinkId, second: LinkId) -> Bool {
  every each in loops { each.crosses(first) == each.crosses(second) }
}

// Whether these links are all on some loop, and include every twin of each.
pub spec fn keeps_twins(links: [LinkId], loops: [Frozen<Loop>]) -> Bool {
  every link in links {
    loops.any(each => each.crosses(link)) and every other: LinkId {
      if are_twins(loops, link, other) { links.has(other) }
    }
  }
}

spec fn total_of(hops: [Hop]) -> Int { hops.sum(hop => hop.reading.offset) }

spec fn allowance_of(hops: [Hop]) -> Int {
  hops.sum(hop => hop.reading.measurement_allowance + hop.reading.drift_allowance)
}

pub spec fn is_walk(hops: [Hop], start: Int, end: Int) -> Bool {
  last = hops.last() else return start == end
  last.to == end and is_walk(hops[..hops.size - 1], start, last.from)
}

// How far a hop's reading should be from 0, if `leads` has how far each clock is ahead of true
// time.
spec fn true_offset(hop: Hop, leads: [Int]) -> Int {
  (leads.get(hop.to) else 0) - (leads.get(hop.from) else 0)
}

pub spec fn is_true_to(hop: Hop, leads: [Int]) -> Bool {
  is_close(hop.reading, true_offset(hop, leads))
}

// Whether some loop is flagged, though every reading apart from those of `faulty` is healthy.
pub spec fn is_lone_fault(loops: [Frozen<Loop>], leads: [Int], faulty: LinkId) -> Bool {
  (any each in loops { each.total.abs() > each.allowance }) and every each in loops {
    every hop in each.hops { hop.link == faulty or is_true_to(hop, leads) }
  }
}

// Whether each reading is within its allowance, apart from a bias on the hop at `faulty`.
spec fn has_one_bias(hops: [Hop], leads: [Int], faulty: Int, bias: Int) -> Bool {
  every at, hop in hops {
    is_close(hop.reading, true_offset(hop, leads) + if at == faulty { bias } else { 0 })
  }
}

// However far apart the clocks are, a loop of healthy readings isn't flagged.
pub proof fn healthy_loop_is_not_flagged(checked: Loop, leads: [Int]) {
  require every hop in checked.hops { is_true_to(hop, leads) }
  claim not checked.is_flagged()

  walk_total(checked.hops, checked.origin, checked.origin, leads, 0, 0)
}

pub proof fn lone_fault_is_on_flagged_loops(loops: [Frozen<Loop>], leads: [Int], faulty: LinkId) {
  require is_lone_fault(loops, leads, faulty)
  claim every each in loops { each.crosses(faulty) or each.total.abs() <= each.allowance }

  prove every each in loops {
    if not each.crosses(faulty) { each.total.abs() <= each.allowance }
  } by {
    walk_total(each.hops, each.origin, each.origin, leads, 0, 0)
  }
}

// If one link of a loop is biased, the total is that bias, to within the allowance. So a bias of
// more than twice the allowance can't be missed.
pub proof fn total_shows_the_bias(checked: Loop, leads: [Int], faulty: Size, bias: Int) {
  require faulty < checked.hops.size, has_one_bias(checked.hops, leads, faulty, bias)
  claim (checked.total - bias).abs() <= checked.allowance
  claim if bias.abs() > 2 * checked.allowance { checked.is_flagged() }

  walk_total(checked.hops, checked.origin, checked.origin, leads, faulty, bias)
}

// Along a walk, the leads of the stations in between cancel.
proof fn walk_total(hops: [Hop], start: Int, end: Int, leads: [Int], faulty: Size, bias: Int) {
  require is_walk(hops, start, end), has_one_bias(hops, leads, faulty, bias)

  spec expected = (leads.get(end) else 0)
    - (leads.get(start) else 0)
    + if faulty < hops.size { bias } else { 0 }
  claim (total_of(hops) - expected).abs() <= allowance_of(hops)

  if hops.last() is some(last) {
    walk_total(hops[..hops.size - 1], start, last.from, leads, faulty, bias)
  }
}
