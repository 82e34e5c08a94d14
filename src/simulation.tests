import ./findings { Verdict }
import ./scenario { Outage, Way }
import ./scenario_file
import ./suspects { Group }
import ./testing/models { SmallEnds, all_loops_through, all_routes, ends_of }
import ./testing/networks { add_outage, healthy_scenario, second, slow_down }
import ./timing { TimingPath }

// A square with a diagonal, which is link 4.
const square = """
  station A reference
  station B offset=40ms drift-bound=2ppm
  station C offset=-7s drift-bound=2ppm
  station D drift=2ppm drift-bound=2ppm
  link ab A B delay=1ms jitter=200ns
  link bc B C delay=1ms jitter=200ns
  link cd C D delay=2ms jitter=900ns
  link da D A delay=2ms jitter=900ns
  link ac A C delay=3ms jitter=100ns
  """

fn round_of(changes: Str, index: Size) -> Round {
  Simulation.new(scenario_file.parse("{square}\n{changes}"), 1).run_round(index)
}

fn Round.path_of(self, station: StationId) -> TimingPath? { (try @decisions[station]).path }

fn Round.verdicts(self) -> List<Verdict> {
  List.filled_by(@is_measured.size, link => @findings.verdict(link))
}

// Each group's links and number of faults. A fault's size varies with the jitter.
fn Round.blame(self) -> List<(List<LinkId>, Size?)> {
  @findings.groups.map(group => (group.links, group.faults))
}

test "a reroute is caught in the next round, and the path moves off it" {
  before = round_of("reroute ac at=1s out=3.4ms", 0)
  expect before.findings.loops.size == 3 and before.findings.groups.is_empty()
  expect before.path_of(2) == TimingPath { links: [4], verdict: :checked }

  after = round_of("reroute ac at=1s out=3.4ms", 1)
  expect after.blame() == [([4], 1)]
  expect after.path_of(2) == TimingPath { links: [1, 0], verdict: :checked }
  for each in after.findings.loops {
    expect (each.total.abs() - if each.crosses(4) { 200_000 } else { 0 }).abs() <= each.allowance
  }
}

test "each station's clock has its offset, and drifts within its bound" {
  clocks = Simulation.new(scenario_file.parse(square), each(u64(1), 2, 3)).clocks
  expect clocks.map(clock => clock.shown_at(0)) == [0, 40_000_000, -7 * second, 0]
  expect clocks[0].shown_at(second) == second and clocks[3].shown_at(second) == second + 2000
  expect clocks[1].drift != clocks[2].drift and clocks.all(clock => clock.drift.abs() <= 2000)
}

test "a timer counts on its station's own clock" {
  text = "station A reference drift=-10000ppm drift-bound=10000ppm\nrun period=3.96s"
  simulation = Simulation.new(scenario_file.parse(text), 1)
  var round = RoundInProgress {
    simulation,
    start: 0,
    end: 3 * second,
    rng: random.new(1),
    stations: [none],
  }

  round.deliver(Event { time: 0, order: 0, station: 0, happening: :start })
  expect round.events.peek()?.time == second
}

test "a reroute that slows both ways alike does no harm" {
  expect round_of("reroute ac at=1s delay=9ms", 1).verdicts() == [Verdict.checked; 5]
}

test "even that biases an exchange that it comes in the middle of, for one round" {
  changes = "link slow A C delay=40ms\nreroute slow at=30ms delay=50ms"
  expect round_of(changes, 0).blame() == [([5], 1)]
  expect round_of(changes, 1).verdicts() == [Verdict.checked; 6]
}

test "an outage leaves the rest of its chain unverifiable, until it ends" {
  during = round_of("outage ab until=1s", 0)
  expect during.is_measured == [false, true, true, true, true]
  expect during.verdicts() == [:unverifiable, :unverifiable, :checked, :checked, :checked]
  expect during.path_of(1) == TimingPath { links: [1, 4], verdict: :unverifiable }
  expect round_of("outage ab until=1s", 1).verdicts() == [Verdict.checked; 5]
}

test "a link that goes out while the probes circulate loses them" {
  round = round_of("outage ab from=200ms until=400ms", 0)
  expect round.is_measured[0] and not round.was_rushed
  expect round.verdicts() == [:unverifiable, :unverifiable, :checked, :checked, :checked]
}

test "with the reference down, nobody has a path, but loops are still checked" {
  round = round_of("outage A\nlink bd B D out=1ms back=2ms", 0)
  expect round.decisions[0] is none and round.path_of(each(1..4)) is none
  expect round.findings.groups == [Group { links: [1, 2, 5], faults: 1 }]
}

test "a period that's too short for the delays checks nothing, and says so" {
  round = round_of("run period=8ms", 0)
  expect round.was_rushed and round.findings.loops.is_empty()
}

test "a message that outlasts its round is late, even if its link goes out in the next one" {
  round = round_of("link slow A C delay=600ms\noutage slow from=1s", 0)
  expect round.was_rushed and not round.is_measured[5]
  expect not round_of("link slow A C delay=600ms\noutage slow from=0.999999999s", 0).was_rushed
}

test "a station keeps off a link that it caught, when an outage blurs the evidence" {
  changes = "link twin A C delay=3ms jitter=300ns\nreroute ac at=0s out=4ms\noutage B from=1s\noutage D from=1s"
  var simulated = Simulation.new(scenario_file.parse("{square}\n{changes}"), 1)
  expect simulated.run_round(0).blame() == [([4], 1)]
  blurred = simulated.run_round(1)
  expect blurred.findings.groups == [Group { links: [4, 5], faults: 1 }]
  expect blurred.path_of(2) == TimingPath { links: [5], verdict: :suspect }
}

test "a station that was down, however briefly, forgets the link that it caught" {
  changes = """
    link twin A C delay=3ms jitter=300ns
    reroute ac at=0s out=4ms
    outage B from=2s
    outage D from=2s
    outage C from={each(1_000_000_000, 1_999_999_999)}ns until=2s
    """
  var simulated = Simulation.new(scenario_file.parse("{square}\n{changes}"), 1)
  expect simulated.run_round(0).decisions[2]?.memory.distrusted == Set.of([4])
  expect simulated.run_round(1).decisions[2] is none
  back = simulated.run_round(2)
  expect back.decisions[0]?.memory.distrusted == Set.of([4])
  expect back.decisions[2]?.memory.distrusted == Set.of([4, 5])
  expect back.path_of(2) == TimingPath { links: [4], verdict: :suspect }
}

// When a message that's sent at 1s, over a link that takes 1ms, arrives despite this outage.
fn arrival_despite(outage: Str) -> Int? {
  text = "station A reference\nstation B\nlink x A B delay=1ms\noutage x {outage}"
  simulation = Simulation.new(scenario_file.parse(text), 1)
  var round = RoundInProgress {
    simulation,
    start: second,
    end: 2 * second,
    rng: random.new(1),
    stations: [],
  }

  round.transmit(second, 0, 0, :ping)
  round.events.peek()?.time
}

test arrival_despite {
  "until=1s"                   => 1_001_000_000
  "until=1.000000001s"         => none
  "from=1.0004s until=1.0005s" => none
  "from=1.001s"                => none
  "from=1.001000001s"          => 1_001_000_000
}

test "results that come after a station has decided make the round a rushed one" {
  // The spur slows down once it has been measured. Every message still arrives within the round.
  round = round_of("station E\nlink de D E delay=1ms\nreroute de at=400ms out=300ms", 0)
  expect round.was_rushed
  expect round.decisions[4]?.findings.loops.size == 0 and round.findings.loops.size == 3
}

// The rest of the tests try the rules in NOTES.md on one round of five stations. rounds.tests has
// larger networks, and longer runs.

// Cuts a few links and stations, often briefly, at any point of the first round.
fn add_outages(edit scenario: Scenario, edit rng: random.Rng) {
  for _ in 0..rng.below(4) {
    from = rng.below(4) * second / 4 + rng.below(50_000_000)
    outage = Outage { from, until: from + (1 << rng.between(15, 30)) }
    target = rng.below(scenario.fibers.size + 2)
    if target < scenario.fibers.size {
      add_outage(edit scenario.fibers[target].outages, outage)
    } else {
      add_outage(edit scenario.sites[rng.below(5)].outages, outage)
    }
  }
}

test "a healthy network raises no alarm, and every link on a loop is checked" (
  drawn: SmallEnds,
  seed: u64,
  index: u16,
) {
  var rng = random.new(seed)
  ends = ends_of(drawn)
  round = Simulation.new(healthy_scenario(5, ends, edit rng), seed).run_round(index)
  expect not round.was_rushed and not round.findings.loops.any(each => each.is_flagged())
  for link, verdict in round.verdicts() {
    expect verdict
      == if all_loops_through(ends, link).is_empty() { :unverifiable } else { :checked }
  }
}

test "whatever goes out and when, no station blames others for a lone faulty link" (
  drawn: SmallEnds,
  seed: u64,
) {
  ends = ends_of(drawn)
  if ends.is_empty() { return }
  var rng = random.new(seed), scenario = healthy_scenario(5, ends, edit rng)
  faulty = rng.below(ends.size)

  // The reroute may come before, during or after the measurements.
  slow_down(edit scenario.fibers[faulty], max(rng.between(-60_000_000, 60_000_000), 0), edit rng)
  add_outages(edit scenario, edit rng)
  round = Simulation.new(scenario, seed).run_round(0)

  views = round.decisions.filter_map(each => each?.findings.value) + [round.findings]
  for view in views {
    flagged = view.loops.filter(each => each.is_flagged())
    expect flagged.all(each => each.crosses(faulty))
    expect view.groups.size == min(flagged.size, 1)
    expect view.groups.all(group => group.links.has(faulty))
    for link in 0..ends.size {
      if all_loops_through(ends, link).is_empty() { expect view.verdict(link) == :unverifiable }
    }
  }
}

test "a large lone fault is narrowed to just the links that share all of its loops" (
  drawn: SmallEnds,
  seed: u64,
) {
  ends = ends_of(drawn)
  if ends.is_empty() { return }
  var rng = random.new(seed), scenario = healthy_scenario(5, ends, edit rng)
  faulty = rng.below(ends.size)
  scenario.fibers[faulty].out = Way.new(scenario.fibers[faulty].out.delay + 30_000_000)
  round = Simulation.new(scenario, seed).run_round(0)

  loops_of = List.filled_by(ends.size, link => {
    all_loops_through(ends, link).map(route => route.sorted()).sorted()
  })

  twins =
    List.filled_by(ends.size, link => Size(link)).filter(link => loops_of[link] == loops_of[faulty])
  expect round.blame() == if loops_of[faulty].is_empty() { [] } else { [(twins, 1)] }
}

test "stations that are connected agree, and each avoids the suspects if it can" (
  drawn: SmallEnds,
  seed: u64,
) {
  ends = ends_of(drawn)
  var rng = random.new(seed), scenario = healthy_scenario(5, ends, edit rng)
  for edit fiber in scenario.fibers {
    if rng.chance(0.25) { slow_down(edit fiber, 0, edit rng) }
  }

  round = Simulation.new(scenario, seed).run_round(0)
  verdicts = round.verdicts()
  for id, decided in round.decisions {
    decision = decided else panic("no station is down")
    for link, (end, _) in ends {
      if not all_routes(ends, id, end).is_empty() {
        expect decision.findings.verdict(link) == verdicts[link]
      }
    }

    routes = all_routes(ends, id, scenario.reference)
    expect (decision.path is none) == routes.is_empty()
    path = decision.path else continue
    expect routes.has(path.links)
    expect path.links.count(link => verdicts[link] == :suspect)
      == routes.map(route => route.count(link => verdicts[link] == :suspect)).min()
  }
}
