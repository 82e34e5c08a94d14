// The truth about a simulated network, most of which its stations never see. Times are in
// nanoseconds, from the start of the simulation.
import ./exchange { DriftBound }
import ./layout { Layout, connects }
import ./probe { LinkId, StationId }
import ./route { Crossing, follow, spans }

// The limits keep clocks and totals far from overflow. They're a year and an hour.
pub const max_time = 31_536_000_000_000_000
pub const max_delay = 3_600_000_000_000

pub type Time = Int where 0 <= it <= max_time
pub type Delay = Int where 0 <= it <= max_delay

pub data Scenario {
  sites: List<Site>,
  fibers: List<Fiber>,
  reference: StationId,
  period: Time,
  round_count: Size,
  pairs: List<Pair> = [],
}

pub spec fn Scenario.layout(self) -> Layout { @fibers.map(fiber => fiber.ends) }

pub fn Scenario.is_in_cable(self, link: LinkId, cable: Str) -> Bool {
  @fibers.get(link) is some(fiber) and fiber.cable() == cable
}

pub fn Scenario.crossings(self, start: StationId, route: [LinkId]) -> List<Crossing> {
  claim every crossing in result { route.has(crossing.link) }
  claim every end: StationId {
    if connects(@layout(), route, start, end) { spans(result, @layout(), start, end) }
  }

  follow(route, start, link => @fibers.get(link)?.ends)
}

// How far ahead a station's clock would be if it took its time over these links, leaving out
// jitter.
pub fn Scenario.bias_along(self, start: StationId, links: [LinkId], time: Int) -> Int {
  var skew = 0
  for crossing in @crossings(start, links) {
    Crossing { link, from, to } = crossing
    fiber = @fibers[link]
    skew += fiber.way_from(from).delay_at(time) - fiber.way_from(to).delay_at(time)
  }

  skew / 2
}

// The two ends of a power link, whose protection needs their clocks to agree to within `limit`.
pub data Pair { name: Text, ends: (StationId, StationId), limit: Time }

// A station and its clock. With no `drift`, the simulation picks one within the bound.
pub data Site {
  name: Text,
  offset: Int = 0,
  drift: Int? = none,
  drift_bound: DriftBound = 0,
  outages: Outages = Outages.new([]),
  preferred_link: LinkId? = none,
}

// A link. `out` is the way from its first end to its second. Each trip takes up to `jitter` longer,
// and the two ways may differ by `tolerance` and still count as healthy.
pub data Fiber {
  name: Text,
  ends: (StationId, StationId),
  out: Way,
  back: Way,
  jitter: Delay = 0,
  tolerance: Delay = 0,
  outages: Outages = Outages.new([]),
  named_cable: Text? = none,
}

// The links in one cable may fail together. A link that names none is a cable by itself.
pub fn Fiber.cable(self) -> Str { @named_cable else @name }

// The most by which the link's two trips differ while it's healthy.
pub fn Fiber.max_skew(self) -> Size { @jitter + @tolerance }

pub fn Fiber.far_end(self, near: StationId) -> StationId {
  if near == @ends.0 { @ends.1 } else { @ends.0 }
}

pub fn Fiber.way_from(self, near: StationId) -> read Way {
  if near == @ends.0 { @out } else { @back }
}

// One direction of a link. `delay` is what it starts with, and the reroutes are in order of time.
pub type Way { pub readonly delay: Delay, pub readonly reroutes: List<Reroute> }
pub data Reroute { at: Time, delay: Delay }

// Of two reroutes at the same time, the one that's listed later wins.
pub fn Way.new(delay: Delay, reroutes: [Reroute] = []) -> Way {
  Way { delay, reroutes: reroutes.sorted_by(reroute => reroute.at) }
}

// Every message asks this and `Outages.touch`, so neither may go through the whole history.
pub fn Way.delay_at(self, time: Int) -> Delay {
  made = @reroutes.partition_point(reroute => reroute.at <= time)
  if made == 0 { @delay } else { @reroutes[made - 1].delay }
}

// It includes `from` but not `until`, and never ends if that's none.
pub data Outage { from: Time, until: Time? }

// The outages of one link or station, which may overlap.
pub type Outages {
  pub readonly by_start: List<Outage>,
  all_over_at: List<Int>,  // when each of them, and all of those before it, have ended
}

pub fn Outages.new(outages: [Outage]) -> Outages {
  by_start = outages.sorted_by(outage => outage.from)
  var all_over_at = List<Int>(), latest = 0
  for outage in by_start {
    latest = max(latest, outage.until else Int.max_value())
    all_over_at.push(latest)
  }

  Outages { by_start, all_over_at }
}

// Whether any of them covers any moment from `first` to `last`.
pub fn Outages.touch(self, first: Int, last: Int) -> Bool {
  begun = @by_start.partition_point(outage => outage.from <= last)
  begun > 0 and first < @all_over_at[begun - 1]
}

test "an outage includes its start but not its end" {
  outages = Outages.new([Outage { from: 10, until: 20 }, Outage { from: 50, until: none }])
  expect outages.touch(5, 10) and outages.touch(19, 19) and outages.touch(5, 25)
  expect not outages.touch(5, 9) and not outages.touch(20, 49)
  expect outages.touch(max_time, max_time)
}

test "the latest reroute applies, in whatever order they're listed" {
  way = Way.new(1, [
    Reroute { at: 20, delay: 4 },
    Reroute { at: 10, delay: 2 },
    Reroute { at: 10, delay: 3 },
  ])

  expect [9, 10, 19, 20].map(time => Int(way.delay_at(time))) == [1, 3, 3, 4]
}
