// Which loops are flagged, and how the suspects are grouped.
import server/scenarios
import ../testing/command { expect_report, run_on }

with scenarios

test "a total that equals the allowance passes, and one that's 1ns over is flagged" {
  input = """
    station A reference
    station B offset=5ms
    link x A B delay=1ms tolerance=100ns
    link y A B delay=1ms tolerance=200ns
    reroute y at=1s out=1000304ns
    reroute y at=2s out=1000306ns
    """
  report = expect_report("total_at_allowance", run_on(input, "--loops"))
  expect report.round(2).has("passed  total 152ns  allowance 152ns  A -y- B -x- A")
  expect report.round(3).has("flagged  total 153ns  allowance 152ns  A -y- B -x- A")
}

test "fifty fibers that all disagree are too many faults to narrow down" {
  var input = "station A reference\nstation B\n"
  for at in 1..=50 {
    input.add("link f{at} A B out={900 + 100 * at}us back=1ms tolerance={100 * at}ns\n")
  }

  report = expect_report("too_many_faults", run_on(input))
  expect report.round(1).any(line => line.ends_with("f50 (too many faults to narrow down)"))
}
