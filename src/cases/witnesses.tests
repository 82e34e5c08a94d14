// Which route is a cable's witness. The report only shows that through the pair's bound.
import server/scenarios
import ../testing/command { expect_report, run_on, three_fibers, tied_routes }

with scenarios

test "a suspect link can be in a chain, or be a witness" {
  input = """
    station Shore reference
    station Coast
    station Island
    link sea1 Shore Island delay=3ms tolerance=100ns
    link sea2 Shore Island delay=3ms tolerance=2us
    link beach Shore Coast delay=1ms tolerance=100ns
    link ferry Coast Island delay=4ms tolerance=200ns
    protect hvdc Shore Island limit=50us
    reroute ferry at=1s out=4.4ms
    outage ferry from=2s
    reroute sea1 at=2s out=3.01ms
    run until=3s
    """
  report = expect_report("suspect_witness", run_on(input))
  expect report.round(3).has("Protection hvdc: run, bound 6.001us, true error -5us")
}

test "a link that was caught earlier is no witness" {
  input = three_fibers + """
    protect hvdc Shore Island limit=50us
    reroute sea1 at=0s out=3.4ms
    outage sea3 from=1s
    reroute sea2 at=1s out=3.38ms
    run until=4s
    """
  report = expect_report("caught_witness", run_on(input))
  expect report.round(2).any(line => line.ends_with("(no witness for sea2)"))
}

test "healthy links past a poor clock don't block a pair" {
  input = """
    station X drift-bound=1000ppm drift=0ppm
    station R reference
    station S
    link a R S delay=1ms
    link b R S delay=1ms tolerance=100ns
    link c X R delay=10ms
    link d X S delay=10ms
    protect p R S limit=10us
    """
  report = expect_report("poor_clock", run_on(input))
  expect report.round(1).has("Protection p: run, bound 51ns, true error 0s")
}

test "a witness's width has half of its tolerance, and all of its drift" {
  input = """
    station X drift-bound=10ppm drift=0ppm
    station R reference
    station S
    link a R S delay=1ms
    link b R S delay=1ms tolerance=380ns
    link e R S delay=1ms tolerance=440ns
    link c X R delay=10ms
    link d X S delay=10ms
    outage b from=1s
    protect p R S limit=210ns
    """
  report = expect_report("witness_width", run_on(input))
  expect report.round(1).has("Protection p: run, bound 191ns, true error 0s")
  expect report.round(2).has("Protection p: run, bound 204ns, true error 0s")
}

test "of two routes with equal totals, the witness has fewer hops" {
  input = tied_routes + "link d S R delay=1ms\nprotect p S R limit=200ns"
  report = expect_report("tied_witnesses", run_on(input))
  expect report.round(1).has("Protection p: run, bound 153ns, true error 0s")
}
