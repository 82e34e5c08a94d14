// Whether each pair's protection may run. This only reads a finished round, so nothing that it
// decides can reach the stations.
import ./exchange { billion, keeps_bound }
import ./probe { StationId }
import ./route { true_offset }
import ./scenario { Pair, Scenario, Site, Time }
import ./simulation { Round }
import ./survey { Estimate, Obstacle, Survey, is_healthy_outside }

// Why a pair can't adopt this round's offset.
pub type Reason = no_bound(Obstacle) | over_limit(bound: Int)

pub type Status = run(Estimate) | holdover(Estimate, Reason) | blocked(Reason)

// The offset that the pair is working with, and its bound until the next round ends.
pub fn Status.held(self) -> Estimate? {
  match self {
    :run(estimate) | :holdover(estimate, _) => estimate
    :blocked(_) => none
  }
}

// Whether the bound has room for the offset's error when the clocks had these leads, and for all
// that they can drift in the `span` after that.
pub spec fn lasts(held: Estimate, span: Int, pair: Pair, scenario: Scenario, leads: [Int]) -> Bool {
  (some(first), some(second)) =
    (scenario.sites.get(pair.ends.0), scenario.sites.get(pair.ends.1)) else return false
  (held.offset - true_offset(pair.ends.0, pair.ends.1, leads)).abs()
      + (span * first.drift_bound).ceil_div(billion)
      + (span * second.drift_bound).ceil_div(billion)
    <= held.bound
}

// Whether a clock that keeps its drift bound can gain this much within the span.
pub spec fn can_gain(gain: Int, span: Int, station: StationId, scenario: Scenario) -> Bool {
  scenario.sites.get(station) is some(site) and keeps_bound(span + gain, gain, site.drift_bound)
}

// While a bound lasts, the real error is within it, however the clocks wander.
pub proof fn real_error_is_within_bound(
  held: Estimate,
  span: Int,
  pair: Pair,
  scenario: Scenario,
  leads: [Int],
  gains: (Int, Int),
) {
  require lasts(held, span, pair, scenario, leads)
  require can_gain(gains.0, span, pair.ends.0, scenario),
    can_gain(gains.1, span, pair.ends.1, scenario)

  spec real_offset = true_offset(pair.ends.0, pair.ends.1, leads) + gains.1 - gains.0
  claim (real_offset - held.offset).abs() <= held.bound
}

// Whether a new bound lasts until the next round ends, if only one cable is faulty, and each
// holdover makes it last for one more round.
spec fn is_sound(
  status: Status,
  before: Estimate?,
  pair: Pair,
  scenario: Scenario,
  round: Round,
) -> Bool {
  match status {
    :run(held) => every faulty: Text, leads: List<Int> {
      if is_healthy_outside(faulty, scenario, round, leads) {
        lasts(held, 2 * scenario.period, pair, scenario, leads)
      }
    }
    :holdover(held, _) => before is some(earlier)
      and held.offset == earlier.offset
      and every span: Int, leads: List<Int> {
        if lasts(earlier, span, pair, scenario, leads) {
          lasts(held, span + scenario.period, pair, scenario, leads)
        }
      }
    :blocked(_) => true
  }
}

// The status of each pair. `before` is what the previous round gave, and is empty for the first.
pub fn decide_all(scenario: Scenario, round: Round, before: [Status]) -> List<Status> {
  claim result.size == scenario.pairs.size
  claim every at, pair in scenario.pairs {
    if result[at].held() is some(held) {
      held.bound <= pair.limit and not round.is_down(pair.ends.0) and not round.is_down(pair.ends.1)
    }
  }

  claim every at, pair in scenario.pairs {
    is_sound(result[at], before.get(at)?.held(), pair, scenario, round)
  }

  if scenario.pairs.is_empty() { return [] }  // This saves the time that a survey takes.
  surveyed = Survey.new(scenario, round)
  List.filled_by(
    scenario.pairs.size,
    at => decide(scenario.pairs[at], surveyed, before.get(at)?.held()),
  )
}

fn decide(pair: Pair, surveyed: Survey, before: Estimate?) -> Status {
  claim is_sound(result, before, pair, surveyed.scenario, surveyed.round)

  // A pair isn't kept from running, or from holding over, while its limit allows it.
  claim if growth_of(pair, surveyed.scenario) returns step
      and surveyed.estimate(pair.ends.0, pair.ends.1) returns fresh {
    (result is :run(_)) == (fresh.bound + 2 * step <= pair.limit)
  }

  claim if growth_of(pair, surveyed.scenario) returns step
      and result is :blocked(reason)
      and before is some(held) {
    reason is :no_bound(:down(_)) or held.bound + step > pair.limit
  }

  growth = growth_of(pair, surveyed.scenario)
  found = surveyed.estimate(pair.ends.0, pair.ends.1) catch obstacle {
    return fall_back(before, growth, pair.limit, :no_bound(obstacle))
  }

  // The readings are from the start of this round, and the decision stands through the next.
  bound = found.bound + 2 * growth
  if bound > pair.limit {
    return fall_back(before, growth, pair.limit, :over_limit(bound))
  }

  :run(Estimate { offset: found.offset, bound })
}

fn fall_back(before: Estimate?, growth: Int, limit: Time, take reason: Reason) -> Status {
  if reason is :no_bound(:down(_)) { return :blocked(reason) }
  held = before else return :blocked(reason)
  bound = held.bound + growth
  if bound > limit { return :blocked(reason) }
  :holdover(Estimate { offset: held.offset, bound }, reason)
}

// The most that the pair's clocks can drift apart in one round.
fn growth_of(pair: Pair, scenario: Scenario) -> Int {
  drift_in(scenario.period, scenario.sites[pair.ends.0])
    + drift_in(scenario.period, scenario.sites[pair.ends.1])
}

fn drift_in(period: Time, site: Site) -> Int {
  Int((i128(period) * site.drift_bound + billion - 1) / billion)
}
