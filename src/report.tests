import ./scenario_file
import ./simulation { Simulation }
import ./survey { Estimate }

// Three fibers from A to B, and a spur to C.
const fibers_and_spur = """
  station A reference
  station B
  station C
  link x A B delay=1ms
  link y A B delay=1ms tolerance=10ns
  link z A B delay=1ms tolerance=20ns
  link spur B C out=1.2ms back=1ms
  """

fn report_of(changes: Str) -> Text {
  parsed = scenario_file.parse("{fibers_and_spur}\n{changes}")
  round = Simulation.new(parsed, 1).run_round(0)
  reporter = Reporter.new(parsed)
  statuses = protection.decide_all(parsed, round, [])
  reporter.evidence(round.findings, false) + reporter.conclusions(round, statuses).text
}

test "a fault is shown with a loop that exposed it, and the spur's bias goes unseen" {
  expect report_of("reroute x at=0s back=1.5ms") == """
      Loops: 2 probed, 2 flagged, including
        flagged  total 250us  allowance 7ns  A -y- B -x- A
      Suspect links:
        x
      Unverifiable links:
        spur  on no loop
      Timing paths to A:
        B  checked       true bias 0s      B -y- A
        C  unverifiable  true bias -100us  C -spur- B -y- A

    """
}

test "outages are told from missing loops" {
  expect report_of("outage x\noutage y\noutage C") == """
      Loops: 0 probed, 0 flagged
      Suspect links: none
      Unverifiable links:
        x     didn't answer
        y     didn't answer
        z     no probe got around any of its loops
        spur  on no loop, and didn't answer
      Timing paths to A:
        B  unverifiable  true bias 0s  B -z- A
        C  down

    """
}

test "links that can't be told apart share a line" {
  expect report_of("outage z\nreroute y at=0s out=2ms")
    .contains("\n    at least 1 of x, y (can't be told apart)\n")
}

test "a station that missed the results doesn't hide them from the report" {
  expect report_of("outage z\nreroute y at=0s out=2ms\noutage spur from=400ms")
    .contains("C  suspect (it believes unverifiable)")
}

test "a cut-off station and a rushed round are mentioned" {
  expect report_of("outage spur").contains("C  no path\n")
  expect report_of("run period=8ms").contains("Try a longer period")
}

test "a path's true bias is as of the round's start" {
  parsed = scenario_file.parse(
    "{fibers_and_spur}\nreroute spur at=1s out=1.6ms\nreroute spur at=1.5s delay=1ms"
  )
  round = Simulation.new(parsed, 1).run_round(1)
  expect Reporter.new(parsed)
    .conclusions(round, []).text
    .contains("C  unverifiable  true bias -300us")
}

test "a group that couldn't be narrowed says so" {
  parsed = scenario_file.parse(fibers_and_spur)
  expect Reporter.new(parsed).group_text(Group { links: [0, 2], faults: none })
    == "any of x, z (too many faults to narrow down)"
}

test "a faulty link isn't called checked because the search gave up" {
  // Two fibers are rerouted alike, so their own loop passes, and no other probe crosses the second.
  var changes = "link first A B out=1.4ms back=1ms\nlink second A B out=1.4ms back=1ms\n"
  for extra in 1..=20 {
    changes.add("link f{extra} A B out={1 + extra}ms back=1ms jitter=1us\n")
  }

  report = report_of(changes + "outage x")
  expect report.contains("too many faults") and report.contains(" first, second, ")
  expect report.contains("B  suspect")
}

test "a link that's caught on no flagged loop outlasts a loose loop, but not its mending" {
  changes = """
    link v A B delay=1ms tolerance=30ns
    link w A B delay=1ms tolerance=40ns
    link radio A B delay=1ms tolerance=1ms
    reroute x at=0s out=1.4ms
    reroute y at=0s out=1.4ms
    outage x from=1s
    outage z from=1s
    outage v from=1s
    outage w from=1s until=2s
    reroute y at=2s out=1ms
    """
  parsed = scenario_file.parse("{fibers_and_spur}\n{changes}")
  reporter = Reporter.new(parsed)
  var simulated = Simulation.new(parsed, 1)
  first = simulated.run_round(0)
  expect not first.findings.loops.any(each => each.is_flagged() and each.crosses(1))
  expect first.decisions[1]?.memory.caught == Map.of_pairs([(0, 200_000), (1, 200_000)])

  loose = reporter.conclusions(simulated.run_round(1), []).text
  expect loose.contains("Caught earlier: x, y\n") and loose.contains("B -radio- A")
  mended = reporter.conclusions(simulated.run_round(2), []).text
  expect mended.contains("Caught earlier: x\n") and mended.contains("B -y- A")
}

test "the pairs come after the paths and before a warning, in the order that they were declared" {
  expect report_of("run period=1ms\nprotect west C B limit=1s\nprotect east A B limit=1s")
    .ends_with("""
          C  no path
        Protection west: blocked (C has no path)
        Protection east: blocked (B has no path)
        Some messages came too late. Try a longer period.

      """)
}

test "each decision and reason has its own gist, whatever the times" {
  parsed = scenario_file.parse("{fibers_and_spur}\nprotect p A B limit=1us")
  round = Simulation.new(parsed, 1).run_round(0)
  reporter = Reporter.new(parsed)
  var statuses = List<Status>()
  for time in [1, 2] {
    held = Estimate { offset: time, bound: time }
    reasons: List<Reason> = [
      :no_bound(:no_witness("x")),
      :no_bound(:no_witness("y")),
      :over_limit(time),
    ]
    statuses.push(:run(held))
    for reason in reasons { statuses.append([:holdover(held, reason), :blocked(reason)]) }
  }

  worded = statuses.map(status => reporter.conclusions(round, [status]))
  expect Set.of(worded.map(each => each.text)).size == 12  // Two of the lines have no time.
  gists = worded.map(each => each.gist)
  expect Set.of(gists).size == 7 and gists[..7] == gists[7..]
}
