// What two neighbors learn from one exchange of timestamps, and how wrong it may be while the link
// and both clocks are healthy. All times are in nanoseconds.
//
// Clocks drift, so an offset only makes sense for given moments. Each station uses the moment when
// it joined the round, for all of its links. The true offsets around a loop then cancel exactly.

pub const billion = 1_000_000_000
pub const max_drift = 10_000_000  // 1%, which is far worse than any crystal

// The most that a clock may gain or lose, in parts per billion.
pub type DriftBound = Int where 0 <= it <= max_drift

// How far one clock is ahead of another. The two allowances add up to its greatest honest error.
pub data Reading { offset: Int, measurement_allowance: Int, drift_allowance: Int }

pub fn Reading.allowance(self) -> Int { @measurement_allowance + @drift_allowance }

// The same reading, as the other end of the link sees it.
pub fn Reading.reversed(self) -> Reading { Reading { ..self, offset: -@offset } }

// A station's clock, as far as the station itself knows it.
pub data LocalClock { joined_at: Int, drift_bound: DriftBound }

// A clock's time, and the most that the clock can have drifted since its station joined the round.
pub data Stamp { time: Int, drift_allowance: Int }

pub fn LocalClock.stamp(self, now: Int) -> Stamp {
  Stamp { time: now, drift_allowance: greatest_drift(now - @joined_at, @drift_bound) }
}

// The most that a clock can gain or lose while it counts `elapsed`. A slow clock undercounts the
// time that it had to drift in, which the divisor makes up for.
fn greatest_drift(elapsed: Int, bound: DriftBound) -> Int {
  require elapsed >= 0
  claim every gain: Int {
    if keeps_bound(elapsed, gain, bound) { -result <= gain <= result }
  }

  Int((i128(elapsed) * bound + billion - 1) / (billion - bound))
}

// Works out how far the neighbor's clock is ahead, from a ping and its immediate reply. `max_skew`
// is the most by which the two trips differ on a healthy link. Half of any difference ends up in
// the offset, and nothing in these three stamps can show it.
pub fn measure(sent: Stamp, replied: Stamp, returned: Stamp, max_skew: Size) -> Reading {
  Reading {
    offset: replied.time - (sent.time + returned.time).floor_div(2),
    measurement_allowance: max_skew / 2 + 1,  // The 1 covers the rounding of both halves.
    drift_allowance: replied.drift_allowance
      + (sent.drift_allowance + returned.drift_allowance).ceil_div(2),
  }
}

// Whether a clock that counted `elapsed`, and gained `gain` on true time as it did, kept within its
// bound. It may be off by less than one more nanosecond, since it only shows whole ones.
pub spec fn keeps_bound(elapsed: Int, gain: Int, bound: Int) -> Bool {
  true_elapsed = elapsed - gain
  -(true_elapsed * bound + billion) < gain * billion < true_elapsed * bound + billion
}

// A moment that no station can see whole: what a clock showed, and the true time.
pub data Instant { shown: Int, actual: Int }

spec fn lead(instant: Instant) -> Int { instant.shown - instant.actual }

spec fn is_healthy(clock: LocalClock, joined: Instant, later: Instant) -> Bool {
  clock.joined_at == joined.shown
    and joined.shown <= later.shown
    and keeps_bound(later.shown - joined.shown, lead(later) - lead(joined), clock.drift_bound)
}

// However the two clocks wander within their bounds, and however long the trips take, a reading of
// a healthy link is within its allowance of the true offset.
pub fn healthy_reading_is_within_allowance(
  near: LocalClock,
  far: LocalClock,
  near_joined: Instant,
  far_joined: Instant,
  sent: Instant,
  replied: Instant,
  returned: Instant,
  max_skew: Size,
) -> Reading {
  proved require is_healthy(near, near_joined, sent), is_healthy(near, near_joined, returned)
  proved require is_healthy(far, far_joined, replied)
  proved require -max_skew <= 2 * replied.actual - sent.actual - returned.actual <= max_skew

  claim is_close(result, lead(far_joined) - lead(near_joined))

  measure(near.stamp(sent.shown), far.stamp(replied.shown), near.stamp(returned.shown), max_skew)
}

// Whether a reading is within its allowance of `offset`.
pub spec fn is_close(reading: Reading, offset: Int) -> Bool {
  allowance = reading.measurement_allowance + reading.drift_allowance
  -allowance <= reading.offset - offset <= allowance
}
