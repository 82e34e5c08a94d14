// Which loops are flagged, and how the suspects are grouped.
import server/scenarios
import ../testing/command { expect_report, run_on }

with scenarios

test "a total that equals the allowance passes, and one that's 1ns over is flagged" {
  input = """
    station A reference
    station B offset=5ms
    link x A B delay=1ms tolerance=100ns
    link y A B delay=1ms tolerance=200ns
    reroute y at=1s out=1000304ns
    reroute y at=2s out=1000306ns
    """
  report = expect_report("total_at_allowance", run_on(input, "--loops"))
  expect report.round(2).has("passed  total 152ns  allowance 152ns  A -y- B -x- A")
  expect report.round(3).has("flagged  total 153ns  allowance 152ns  A -y- B -x- A")
}

test "a fault stays caught when the rounds are a minute apart" {
  input = """
    run period=60s until=600s
    station A reference drift-bound=20ppm
    station B drift-bound=20ppm
    link x A B out=1.04ms back=1ms
    link y A B delay=1ms
    link z A B delay=1ms
    """
  report = run_on(input).stdout
  expect report.contains("Suspect links:\n    x\n") and report.count("Round") == 1
}

test "suspects that aren't independent share one group" {
  input = """
    station R reference
    station A
    station B
    link ra1 R A out=1.4ms back=1ms tolerance=10ns
    link ra2 R A delay=1ms tolerance=80ns
    link ab1 A B out=1.4ms back=1ms tolerance=20ns
    link ab2 A B delay=1ms tolerance=320ns
    link rb1 R B out=1.4ms back=1ms tolerance=40ns
    link rb2 R B delay=1ms tolerance=160ns
    """
  report = expect_report("dependent_suspects", run_on(input))
  expect report.round(1).has("at least 3 of ra1, ra2, ab1, ab2, rb1, rb2 (can't be told apart)")
}

test "that group is the same when the reference isn't declared first, and so are the paths" {
  input = """
    station A
    station R reference
    station B
    link ra1 R A out=1.4ms back=1ms tolerance=10ns
    link ra2 R A delay=1ms tolerance=80ns
    link ab1 A B out=1.4ms back=1ms tolerance=20ns
    link ab2 A B delay=1ms tolerance=320ns
    link rb1 R B out=1.4ms back=1ms tolerance=40ns
    link rb2 R B delay=1ms tolerance=160ns
    outage ra2 until=1s
    """
  report = expect_report("dependent_suspects_reordered", run_on(input))
  expect report.round(2).has("at least 3 of ra1, ra2, ab1, ab2, rb1, rb2 (can't be told apart)")
  expect report.round(2).has("A  suspect  true bias -200us  A -ra1- R")
}

test "independent choices are separate groups, even if no swap joins their links" {
  input = """
    station R reference
    station A
    station B
    link ra1 R A out=1.4ms back=1ms tolerance=10ns
    link ra2 R A delay=1ms tolerance=80ns
    link ra3 R A out=1.4ms back=1ms tolerance=90ns
    link ra4 R A delay=1ms tolerance=100ns
    link ab1 A B out=1.6ms back=1ms tolerance=20ns
    link ab2 A B delay=1ms tolerance=320ns
    link ab3 A B out=1.6ms back=1ms tolerance=340ns
    link ab4 A B delay=1ms tolerance=360ns
    link radio R B delay=1ms tolerance=800us
    link backup R B delay=1ms tolerance=2ms
    outage ra3 until=1s
    outage ra4 until=1s
    outage ab3 until=1s
    outage ab4 until=1s
    outage radio from=1s
    """
  report = expect_report("independent_suspects", run_on(input))
  expect report.round(2).has("at least 2 of ra1, ra2, ra3, ra4 (can't be told apart)")
  expect report.round(2).has("at least 2 of ab1, ab2, ab3, ab4 (can't be told apart)")
}

test "fifty fibers that all disagree are too many faults to narrow down" {
  var input = "station A reference\nstation B\n"
  for at in 1..=50 {
    input.add("link f{at} A B out={900 + 100 * at}us back=1ms tolerance={100 * at}ns\n")
  }

  report = expect_report("too_many_faults", run_on(input))
  expect report.round(1).any(line => line.ends_with("f50 (too many faults to narrow down)"))
}
