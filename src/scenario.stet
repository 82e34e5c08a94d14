// The truth about a simulated network, most of which its stations never see. Times are in
// nanoseconds, from the start of the simulation.
import cost
import ./exchange { DriftBound }
import ./layout { Layout }
import ./probe { LinkId, StationId }

// The limits keep clocks and totals far from overflow. They're a year and an hour.
pub const max_time = 31_536_000_000_000_000
pub const max_delay = 3_600_000_000_000

pub type Time = Int where 0 <= it <= max_time
pub type Delay = Int where 0 <= it <= max_delay

pub data Scenario {
  sites: List<Site>,
  fibers: List<Fiber>,
  reference: StationId,
  period: Time,
  round_count: Size,
}

pub spec fn Scenario.layout(self) -> Layout { @fibers.map(fiber => fiber.ends) }

// How far ahead a station's clock would be if it took its time over these links, leaving out
// jitter.
pub fn Scenario.bias_along(self, start: StationId, links: [LinkId], time: Int) -> Int {
  var skew = 0, near = start
  for link in links {
    fiber = @fibers[link]
    far = fiber.far_end(near)
    skew += fiber.way_from(near).delay_at(time) - fiber.way_from(far).delay_at(time)
    near = far
  }

  skew / 2
}

// Each message looks up a delay and some outages, so that mustn't slow down as their history grows.
const max_lookup_steps = 1000

// A station and its clock. With no `drift`, the simulation picks one within the bound.
pub data Site {
  name: Text,
  offset: Int = 0,
  drift: Int? = none,
  drift_bound: DriftBound = 0,
  outages: List<Outage> = [],
}

// A link. `out` is the way from its first end to its second. Each trip takes up to `jitter` longer,
// and the two ways may differ by `tolerance` and still count as healthy.
pub data Fiber {
  name: Text,
  ends: (StationId, StationId),
  out: Way,
  back: Way,
  jitter: Delay = 0,
  tolerance: Delay = 0,
  outages: List<Outage> = [],
}

pub fn Fiber.far_end(self, near: StationId) -> StationId {
  if near == @ends.0 { @ends.1 } else { @ends.0 }
}

pub fn Fiber.way_from(self, near: StationId) -> read Way {
  if near == @ends.0 { @out } else { @back }
}

// One direction of a link.
pub data Way { delay: Delay, reroutes: List<Reroute> = [] }
pub data Reroute { at: Time, delay: Delay }

// Of two reroutes at the same time, the one that's listed later wins.
pub fn Way.delay_at(self, time: Int) -> Delay {
  claim cost.steps() <= max_lookup_steps

  var latest = Reroute { at: 0, delay: @delay }
  for reroute in @reroutes {
    if latest.at <= reroute.at <= time { latest = reroute }
  }

  latest.delay
}

// It includes `from` but not `until`, and never ends if that's none.
pub data Outage { from: Time, until: Time? }

// Whether any of the outages covers any moment from `first` to `last`.
pub fn is_out(outages: [Outage], first: Int, last: Int) -> Bool {
  claim cost.steps() <= max_lookup_steps

  outages.any(outage => outage.from <= last and not (outage.until is some(end) and end <= first))
}

test "an outage includes its start but not its end" {
  outages = [Outage { from: 10, until: 20 }, Outage { from: 50, until: none }]
  expect is_out(outages, 5, 10) and is_out(outages, 19, 19) and is_out(outages, 5, 25)
  expect not is_out(outages, 5, 9) and not is_out(outages, 20, 49)
  expect is_out(outages, max_time, max_time)
}

test "the latest reroute applies, in whatever order they're listed" {
  way = Way {
    delay: 1,
    reroutes: [
      Reroute { at: 20, delay: 4 },
      Reroute { at: 10, delay: 2 },
      Reroute { at: 10, delay: 3 },
    ],
  }

  expect [9, 10, 19, 20].map(time => Int(way.delay_at(time))) == [1, 3, 3, 4]
}
