import ./findings { TimingPath, Verdict }
import ./scenario_file
import ./suspects { Group }

// A square with a diagonal, which is link 4.
const square = """
  station A reference
  station B offset=40ms drift-bound=2ppm
  station C offset=-7s drift-bound=2ppm
  station D drift=2ppm drift-bound=2ppm
  link ab A B delay=1ms jitter=200ns
  link bc B C delay=1ms jitter=200ns
  link cd C D delay=2ms jitter=900ns
  link da D A delay=2ms jitter=900ns
  link ac A C delay=3ms jitter=100ns
  """

fn round_of(changes: Str, index: Size) -> Round {
  Simulation.new(scenario_file.parse("{square}\n{changes}"), 1).run_round(index)
}

fn Round.path_of(self, station: StationId) -> TimingPath? { (try @decisions[station]).path }

fn Round.verdicts(self) -> List<Verdict> {
  List.filled_by(@is_measured.size, link => @findings.verdict(link))
}

test "a reroute is caught in the next round, and the path moves off it" {
  before = round_of("reroute ac at=1s out=3.4ms", 0)
  expect before.findings.loops.size == 3 and before.findings.groups.is_empty()
  expect before.path_of(2) == TimingPath { links: [4], verdict: :checked }

  after = round_of("reroute ac at=1s out=3.4ms", 1)
  expect after.findings.groups == [Group { links: [4], faults: 1 }]
  expect after.path_of(2) == TimingPath { links: [1, 0], verdict: :checked }
  for each in after.findings.loops {
    expect (each.total.abs() - if each.crosses(4) { 200_000 } else { 0 }).abs() <= each.allowance
  }
}

test "a reroute that slows both ways alike does no harm" {
  expect round_of("reroute ac at=1s delay=9ms", 1).verdicts() == [Verdict.checked; 5]
}

test "an outage leaves the rest of its chain unverifiable, until it ends" {
  during = round_of("outage ab until=1s", 0)
  expect during.is_measured == [false, true, true, true, true]
  expect during.verdicts() == [:unverifiable, :unverifiable, :checked, :checked, :checked]
  expect during.path_of(1) == TimingPath { links: [1, 4], verdict: :unverifiable }
  expect round_of("outage ab until=1s", 1).verdicts() == [Verdict.checked; 5]
}

test "a link that goes out while the probes circulate loses them" {
  round = round_of("outage ab from=200ms until=400ms", 0)
  expect round.is_measured[0] and not round.was_rushed
  expect round.verdicts() == [:unverifiable, :unverifiable, :checked, :checked, :checked]
}

test "with the reference down, nobody has a path, but loops are still checked" {
  round = round_of("outage A\nlink bd B D out=1ms back=2ms", 0)
  expect round.decisions[0] is none and round.path_of(each(1..4)) is none
  expect round.findings.groups == [Group { links: [1, 2, 5], faults: 1 }]
}

test "a period that's too short for the delays checks nothing, and says so" {
  round = round_of("run period=8ms", 0)
  expect round.was_rushed and round.findings.loops.is_empty()
}
