// What a station remembers of a link that it caught, and what clears it.
import server/scenarios
import ../testing/command { expect_report, run_on }

with scenarios

// A station holds its latest catch first, so this fails if the report goes by that order.
test "links caught in turn are named in the order in which they were declared" {
  input = """
    station Shore reference
    station Island
    link west Shore Island delay=3ms tolerance=100ns
    link east Shore Island delay=3ms tolerance=200ns
    link sea3 Shore Island delay=3ms tolerance=300ns
    link sea4 Shore Island delay=3ms tolerance=400ns
    reroute west at=0s out=3.4ms
    outage west from=1s
    reroute east at=1s out=3.1ms
    outage east from=2s
    """
  report = expect_report("caught_in_turn", run_on(input))
  expect report.round(3).has("Caught earlier: west, east")
}
