// When a pair runs, holds over or is blocked.
import server/scenarios
import ../testing/command { expect_report, refusal, run_on, two_fibers }

with scenarios

test "a link that both ends take their time over doesn't block a pair" {
  input = """
    station Grid reference
    station Shore offset=3ms
    station Island offset=-1.2s
    link feeder Grid Shore out=1ms back=400us
    link sea1 Shore Island delay=3ms tolerance=100ns
    link sea2 Shore Island out=3000200ns back=3ms tolerance=200ns
    link sea3 Shore Island delay=3ms tolerance=300ns
    protect hvdc Shore Island limit=50us
    protect overhead Grid Shore limit=50us
    reroute sea1 at=1s out=3.4ms
    run until=3s
    """
  report = expect_report("shared_feeder", run_on(input))
  expect report.round(1).has("Protection hvdc: run, bound 201ns, true error 0s")
  expect report.round(1).has("Protection overhead: blocked (feeder is unverifiable)")
}

test "a bias that a loose loop hides is within the bound" {
  input = """
    station Shore reference
    station Island
    link sea1 Shore Island out=3.4ms back=3ms tolerance=100ns
    link radio Shore Island delay=2ms tolerance=1ms
    protect main Shore Island limit=700us
    protect backup Island Shore limit=700.001us
    """
  report = expect_report("hidden_bias", run_on(input))
  expect report.round(1).has("Protection main: blocked (bound would be 700.001us)")
  expect report.round(1).has("Protection backup: run, bound 700.001us, true error 200us")
}

test "a pair holds over and is then blocked, when a whole cable is rerouted" {
  input = """
    station Island offset=1.2s drift-bound=2ppm drift=10ppb
    station Shore reference
    link sea1 Shore Island delay=3ms tolerance=100ns cable=sea
    link sea2 Shore Island delay=3ms tolerance=200ns cable=sea
    link ferry Shore Island delay=4ms tolerance=1us
    protect hvdc Shore Island limit=10.51us
    reroute sea1 at=1s out=3.4ms
    reroute sea2 at=1s out=3.4ms
    reroute sea1 at=6s out=3ms
    reroute sea2 at=6s out=3ms
    run until=8s
    """
  report = expect_report("rerouted_cable", run_on(input))
  expect report.round(2).any(line => line.starts_with("Protection hvdc: holdover"))
  expect report.round(5).has("Protection hvdc: blocked (no witness for sea)")
}

test "a pair holds over without a path, but not with an end down" {
  input = """
    station Shore drift-bound=1001ppb drift=0ppb
    station Island drift-bound=2001ppb drift=0ppb
    station Grid reference
    link feeder Grid Shore delay=1ms tolerance=2us
    link ferry Grid Island delay=4ms tolerance=2us
    link sea1 Shore Island delay=3ms tolerance=100ns
    protect hvdc Shore Island limit=50us
    outage Grid from=500ms until=2s
    outage Island from=1s until=1.5s
    run period=500ms until=2.5s
    """
  report = expect_report("end_down", run_on(input))
  expect report.round(2).any(line => line.starts_with("Protection hvdc: holdover"))
  expect report.round(3).has("Protection hvdc: blocked (Island is down)")
}

test "a change of decision prints the round, and a change of times doesn't" {
  input = two_fibers + "protect loose A B limit=1s\nprotect strict A B limit=1ns\nrun until=4s\n"
  listed = run_on(input, "--loops").stdout.lines()
  expect Set.of(listed.filter(line => line.contains("Protection"))).size == 8
  expect run_on(input).stdout.count("Round") == 1

  // Nothing changes in the second round but the pair's decision.
  nudged = two_fibers + "protect p A B limit=500ns\nlink z A B delay=1ms tolerance=990ns\n"
  report = run_on(nudged + "reroute z at=1s out=1000100ns").stdout
  expect report.count("Round") == 2 and report.count("Suspect links: none") == 2
  expect report.ends_with("holdover, bound 496ns, true error 0s (bound would be 546ns)\n")
}

test "a pair can't take a cable's name" {
  input = """
    station Shore reference
    station Island
    link sea1 Shore Island delay=3ms cable=north
    link sea2 Shore Island delay=3ms cable=north
    protect north Shore Island limit=50us
    """
  expect run_on(input) == refusal("line 5: the name north is taken")
}
