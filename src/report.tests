import ./scenario_file
import ./simulation { Simulation }

// Three fibers from A to B, and a spur to C.
const network = """
  station A reference
  station B
  station C
  link x A B delay=1ms
  link y A B delay=1ms tolerance=10ns
  link z A B delay=1ms tolerance=20ns
  link spur B C out=1.2ms back=1ms
  """

fn report_of(changes: Str) -> Text {
  parsed = scenario_file.parse("{network}\n{changes}")
  round = Simulation.new(parsed, 1).run_round(0)
  reporter = Reporter.new(parsed)
  reporter.evidence(round.findings, false) + reporter.conclusions(round)
}

test "a fault is shown with a loop that exposed it, and the spur's bias goes unseen" {
  expect report_of("reroute x at=0s back=1.5ms") == """
      Loops: 2 probed, 2 flagged, including
        flagged  total 250us  allowance 7ns  A -y- B -x- A
      Suspect links:
        x
      Unverifiable links:
        spur  on no loop
      Timing paths to A:
        B  checked       true bias 0s      B -y- A
        C  unverifiable  true bias -100us  C -spur- B -y- A

    """
}

test "outages are told from missing loops" {
  expect report_of("outage x\noutage y\noutage C") == """
      Loops: 0 probed, 0 flagged
      Suspect links: none
      Unverifiable links:
        x     didn't answer
        y     didn't answer
        z     no probe got around any of its loops
        spur  on no loop, and didn't answer
      Timing paths to A:
        B  unverifiable  true bias 0s  B -z- A
        C  down

    """
}

test "links that can't be told apart share a line" {
  expect report_of("outage z\nreroute y at=0s out=2ms")
    .contains("\n    at least 1 of x, y (can't be told apart)\n")
}

test "a station that missed the results doesn't hide them from the report" {
  expect report_of("outage z\nreroute y at=0s out=2ms\noutage spur from=400ms")
    .contains("C  suspect (it believes unverifiable)")
}

test "a cut-off station and a rushed round are mentioned" {
  expect report_of("outage spur").contains("C  no path\n")
  expect report_of("run period=8ms").contains("Try a longer period")
}

test "a path's true bias is as of the round's start" {
  parsed =
    scenario_file.parse("{network}\nreroute spur at=1s out=1.6ms\nreroute spur at=1.5s delay=1ms")
  round = Simulation.new(parsed, 1).run_round(1)
  expect Reporter.new(parsed).conclusions(round).contains("C  unverifiable  true bias -300us")
}

test "a group that couldn't be narrowed says so" {
  parsed = scenario_file.parse(network)
  expect Reporter.new(parsed).group_text(Group { links: [0, 2], faults: none })
    == "any of x, z (too many faults to narrow down)"
}

test "a faulty link isn't called checked because the search gave up" {
  // Two fibers are rerouted alike, so their own loop passes, and no other probe crosses the second.
  var changes = "link first A B out=1.4ms back=1ms\nlink second A B out=1.4ms back=1ms\n"
  for extra in 1..=20 {
    changes.add("link f{extra} A B out={1 + extra}ms back=1ms jitter=1us\n")
  }

  report = report_of(changes + "outage x")
  expect report.contains("too many faults") and report.contains(" first, second, ")
  expect report.contains("B  suspect")
}
