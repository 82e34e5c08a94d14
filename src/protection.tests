import ./scenario_file
import ./testing/networks { bad_cable_run, loose_run, play, random_run, with_pairs }

// The witness's margin is 501ns, and the growth is 1ns for A and 100ns for B.
const drifting_ends = """
  run period=500ms
  station A reference drift-bound=1ppb drift=0ppb
  station B offset=7us drift-bound=199ppb drift=0ppb
  link x A B delay=1ms
  link y A B delay=1ms tolerance=996ns
  """

// The pair's status in each round.
fn statuses(limit: Str, changes: Str) -> List<Status> {
  parsed = scenario_file.parse("{drifting_ends}\nprotect p A B limit={limit}\n{changes}")
  var before = List<Status>(), history = List<Status>()
  for round in play(parsed, 1) {
    before = decide_all(parsed, round, before)
    history.append(before)
  }

  history
}

fn within(bound: Int) -> Estimate { Estimate { offset: 7000, bound } }

const unverifiable: Reason = :no_bound(:unverifiable(0))

test "a pair runs if its bound is at most its limit, with each end's growth rounded up" {
  expect statuses("703ns", "") == [:run(within(703))]
  expect statuses("702ns", "") == [:blocked(:over_limit(703))]
}

test "a holdover keeps its offset, and lasts while its bound is at most the limit" {
  changes = "outage y from=0.5s until=2s\nreroute x at=0.5s out=2ms\nreroute x at=2s out=1ms"
  expect statuses("905ns", changes) == [
    :run(within(703)),
    :holdover(within(804), unverifiable),
    :holdover(within(905), unverifiable),
    :blocked(unverifiable),
    :run(within(703)),
  ]
  expect statuses("904ns", changes)[2] == :blocked(unverifiable)
}

test "a pair holds over if the new bound is too large, but not just because it's larger" {
  changes = "reroute y at=0.5s out=1000600ns"
  expect statuses("1002ns", changes)[1] == :holdover(within(804), :over_limit(1003))
  expect statuses("1003ns", changes)[1] == :run(within(1003))
}

test "an end that's down blocks the pair, which can't hold over until it has run again" {
  (name, id) = each(("A", 0), ("B", 1))
  expect statuses("1s", "outage {name} from=0.9s until=1s\noutage y from=1s")
    == [:run(within(703)), :blocked(:no_bound(:down(id))), :blocked(unverifiable)]
}

// How far B is really ahead of A. Clocks count whole nanoseconds.
fn real_offset(pair: Pair, scenario: Scenario, time: Int) -> Int {
  leads = scenario.sites.map(site => {
    site.offset + (time * (site.drift else panic("each drift is given"))).floor_div(billion)
  })

  leads[pair.ends.1] - leads[pair.ends.0]
}

test "one faulty cable never takes a pair beyond its bound, or its bound beyond its limit" (
  seed: u64,
) {
  scenario = bad_cable_run(seed)
  var decided = List<Status>()
  for round in play(scenario, seed) {
    decided = decide_all(scenario, round, decided)
    for at, pair in scenario.pairs {
      held = decided[at].held() else continue
      expect held.bound <= pair.limit
      for periods in 0..=2 {
        time = round.start + periods * scenario.period
        expect (real_offset(pair, scenario, time) - held.offset).abs() <= held.bound
      }
    }
  }
}

test "the runs with a bad cable have every decision, while some link is suspect" {
  var runs = 0, holdovers = 0, unwitnessed = 0, over_limit = 0
  for seed in 0..200 {
    scenario = bad_cable_run(u64(seed))
    var decided = List<Status>()
    for round in play(scenario, u64(seed)) {
      decided = decide_all(scenario, round, decided)
      if round.findings.groups.is_empty() { continue }
      runs += decided.count(status => status is :run(_))
      holdovers += decided.count(status => status is :holdover(_, _))
      unwitnessed += decided.count(status => status is :blocked(:no_bound(:no_witness(_))))
      over_limit += decided.count(status => status is :blocked(:over_limit(_)))
    }
  }

  expect runs >= 10 and holdovers >= 10 and unwitnessed >= 10 and over_limit >= 10
}

test "two faulty cables can break a bound" {
  alike = "reroute x at=0s out=1.4ms\nreroute y at=0s out=1.4ms"
  expect statuses("1us", alike) == [:run(Estimate { offset: 7000 + 200_000, bound: 703 })]
}

test "pairs and cables change nothing that the stations find, remember or choose" (seed: u64) {
  plain = each(random_run(seed, 3).0, loose_run(seed))
  expect play(with_pairs(plain, seed), seed) == play(plain, seed)
}
