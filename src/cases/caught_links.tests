// What a station remembers of a link that it caught, and what clears it.
import server/scenarios
import ../testing/command { expect_report, run_on, three_fibers }

with scenarios

test "a second fault doesn't send a station back to the link that it caught" {
  input = three_fibers + """
    reroute sea1 at=1s out=3.4ms
    reroute sea3 at=2s out=3.1ms
    run until=5s
    """
  report = expect_report("second_fault", run_on(input))
  expect report.round(3).has("Caught earlier: sea1")
  expect report.round(3).has("Island  suspect  true bias 0s  Island -sea2- Shore")
}

test "a checked path over a caught link beats a suspect one" {
  input = """
    station Shore reference
    station Island
    station Coast
    link sea1 Shore Island delay=3ms tolerance=100ns
    link sea2 Shore Island delay=3ms tolerance=200ns
    link sea3 Shore Island delay=3ms tolerance=300ns
    link radio Coast Island delay=2ms tolerance=1ms
    link land1 Shore Coast delay=1ms tolerance=100ns
    link land2 Shore Coast delay=1ms tolerance=200ns
    reroute sea1 at=1s out=3.4ms
    outage sea2 from=2s
    outage sea3 from=2s
    reroute land2 at=2s out=1.1ms
    run until=3s
    """
  report = expect_report("checked_though_caught", run_on(input))
  expect report.round(3).has("Caught earlier: sea1")
  expect report.round(3).has("Island  checked  true bias -200us  Island -sea1- Shore")
}

test "a loose loop doesn't clear a caught link, and a tight one does" {
  input = three_fibers + """
    link radio Shore Island delay=2ms tolerance=1ms
    reroute sea1 at=1s out=3.4ms
    outage sea2 from=2s until=4s
    outage sea3 from=2s
    reroute sea1 at=3s out=3ms
    run until=5s
    """
  report = expect_report("loose_loop", run_on(input))
  expect report.round(3).has("Caught earlier: sea1")
  expect not report.round(5).has("Caught earlier: sea1")
}

// sea1 is caught with a fault of 200us. Then it's mended, and only the radio link can check it.
fn mended_beside_radio(tolerance: Str) -> Text {
  three_fibers + """
    link radio Shore Island delay=2ms tolerance={tolerance}
    reroute sea1 at=1s out=3.4ms
    reroute sea1 at=2s out=3ms
    outage sea2 from=2s
    outage sea3 from=2s
    run until=3s
    """
}

test "an allowance that equals the fault's size doesn't clear the link" {
  report = expect_report("allowance_at_size", run_on(mended_beside_radio("399896ns")))
  expect report.round(3).has("Caught earlier: sea1")
}

test "an allowance just under the fault's size clears the link" {
  report = expect_report("allowance_under_size", run_on(mended_beside_radio("399894ns")))
  expect not report.round(3).has("Caught earlier: sea1")
}

test "another link's fault doesn't add to a size, and let a loose loop clear it" {
  input = three_fibers + """
    link sea4 Shore Island delay=3ms tolerance=400ns
    link radio Shore Island delay=1ms tolerance=200us
    reroute sea1 at=0s out=3.4ms
    reroute sea2 at=0s back=3.1ms
    outage radio until=1s
    outage sea1 from=1s
    outage sea3 from=1s
    outage sea4 from=1s
    """
  report = expect_report("two_fault_sizes", run_on(input))
  expect report.round(2).has("Caught earlier: sea1, sea2")
}

test "a station that was down forgets, and a link is named while any other holds it" {
  input = three_fibers + """
    link radio Shore Island delay=2ms tolerance=1ms
    reroute sea1 at=1s out=3.4ms
    outage sea2 from=2s
    outage sea3 from=2s
    outage Island from=2s until=3s
    outage Shore from=4s
    run until=5s
    """
  report = expect_report("restart", run_on(input))
  expect report.round(4).has("Island  checked  true bias -200us  Island -sea1- Shore")
  expect report.round(4).has("Caught earlier: sea1")
  expect not report.round(5).has("Caught earlier: sea1")
}

test "caught links are named in the order in which they were declared" {
  input = """
    station Shore reference
    station Island
    link west Shore Island delay=3ms tolerance=100ns
    link east Shore Island delay=3ms tolerance=200ns
    link sea3 Shore Island delay=3ms tolerance=300ns
    link sea4 Shore Island delay=3ms tolerance=400ns
    reroute east at=0s back=3.1ms
    reroute west at=1s out=3.4ms
    outage east from=2s
    outage sea3 from=2s
    outage sea4 from=2s
    run until=3s
    """
  report = expect_report("caught_together", run_on(input))
  expect report.round(3).has("Caught earlier: west, east")
}

// A station holds its latest catch first, so this fails if the report goes by that order.
test "links caught in turn are named in the order in which they were declared" {
  input = """
    station Shore reference
    station Island
    link west Shore Island delay=3ms tolerance=100ns
    link east Shore Island delay=3ms tolerance=200ns
    link sea3 Shore Island delay=3ms tolerance=300ns
    link sea4 Shore Island delay=3ms tolerance=400ns
    reroute west at=0s out=3.4ms
    outage west from=1s
    reroute east at=1s out=3.1ms
    outage east from=2s
    """
  report = expect_report("caught_in_turn", run_on(input))
  expect report.round(3).has("Caught earlier: west, east")
}
