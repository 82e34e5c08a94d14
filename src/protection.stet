// Whether each pair's protection may run. This only reads a finished round, so nothing that it
// decides can reach the stations.
import ./exchange { billion }
import ./scenario { Pair, Scenario, Site, Time }
import ./simulation { Round }
import ./survey { Estimate, Obstacle, Survey }

// Why a pair can't adopt this round's offset.
pub type Reason = no_bound(Obstacle) | over_limit(bound: Int)

pub type Status = run(Estimate) | holdover(Estimate, Reason) | blocked(Reason)

// The offset that the pair is working with, and its bound until the next round ends.
pub fn Status.held(self) -> Estimate? {
  match self {
    :run(estimate) | :holdover(estimate, _) => estimate
    :blocked(_) => none
  }
}

// The status of each pair. `before` is what the previous round gave, and is empty for the first.
pub fn decide_all(network: Scenario, round: Round, before: [Status]) -> List<Status> {
  if network.pairs.is_empty() { return [] }  // This saves the time that a survey takes.
  surveyed = Survey.new(network, round)
  List.filled_by(
    network.pairs.size,
    at => decide(network.pairs[at], surveyed, before.get(at)?.held()),
  )
}

fn decide(pair: Pair, surveyed: Survey, before: Estimate?) -> Status {
  growth = growth_of(pair, surveyed.network)
  found = surveyed.estimate(pair.ends.0, pair.ends.1) catch obstacle {
    return fall_back(before, growth, pair.limit, :no_bound(obstacle))
  }

  // The readings are from the start of this round, and the decision stands through the next.
  bound = found.bound + 2 * growth
  if bound > pair.limit {
    return fall_back(before, growth, pair.limit, :over_limit(bound))
  }

  :run(Estimate { offset: found.offset, bound })
}

fn fall_back(before: Estimate?, growth: Int, limit: Time, take reason: Reason) -> Status {
  if reason is :no_bound(:down(_)) { return :blocked(reason) }
  held = before else return :blocked(reason)
  bound = held.bound + growth
  if bound > limit { return :blocked(reason) }
  :holdover(Estimate { offset: held.offset, bound }, reason)
}

// The most that the pair's clocks can drift apart in one round.
fn growth_of(pair: Pair, network: Scenario) -> Int {
  drift_in(network.period, network.sites[pair.ends.0])
    + drift_in(network.period, network.sites[pair.ends.1])
}

fn drift_in(period: Time, site: Site) -> Int {
  Int((i128(period) * site.drift_bound + billion - 1) / billion)
}
