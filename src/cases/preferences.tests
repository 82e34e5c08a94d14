// When a station takes its preferred link, and when it doesn't.
import server/scenarios
import ../testing/command { expect_report, refusal, run_on, three_fibers }

with scenarios

test "a station takes its preferred link, and one behind it chooses as before" {
  input = """
    station Shore reference
    station Island offset=1.2s
    station Wind offset=-650us
    link leased Shore Island delay=3ms tolerance=100ns
    link owned Shore Island out=3000400ns back=3ms tolerance=400ns
    link spur Island Wind delay=150us
    prefer Island owned
    """
  report = expect_report("preferred_link", run_on(input))
  expect report.round(1).has("Island  checked       true bias -200ns  Island -owned- Shore")
  expect report.round(1).any(line => line.ends_with("Wind -spur- Island -leased- Shore"))
}

test "a station leaves its preferred link while that's suspect" {
  input = three_fibers + """
    prefer Island sea3
    reroute sea3 at=1s out=3.4ms
    reroute sea3 at=3s out=3ms
    """
  report = expect_report("preferred_suspect", run_on(input))
  expect report.round(2).has("Island  checked  true bias 0s  Island -sea1- Shore")
  expect report.round(4).has("Island  checked  true bias 0s  Island -sea3- Shore")
}

test "a preference doesn't take a station back to a caught link until that's cleared" {
  input = """
    station Shore reference
    station Island
    link owned Shore Island delay=3ms tolerance=100ns
    link spare1 Shore Island delay=3ms tolerance=200ns
    link spare2 Shore Island delay=3ms tolerance=300ns
    link leased Shore Island delay=3ms tolerance=1ms
    prefer Island owned
    reroute owned at=0s out=3.4ms
    outage spare1 from=1s until=2s
    outage spare2 from=1s until=2s
    reroute owned at=2s out=3ms
    """
  report = run_on(input).stdout
  expect report.count("Suspect links: none") == 2 and report.count("Caught earlier: owned") == 1
  expect report.lines().filter(line => line.contains("true bias")) == [
    "    Island  checked  true bias 0s  Island -spare1- Shore",
    "    Island  checked  true bias 0s  Island -leased- Shore",
    "    Island  checked  true bias 0s  Island -owned- Shore",
  ]
}

test "a preferred link wins a tie between unverifiable paths, but no more" {
  input = """
    station Grid reference
    station Shore
    station Island
    link feeder Grid Shore delay=400us
    link sea1 Shore Island delay=3ms tolerance=100ns
    link sea2 Shore Island delay=3ms tolerance=200ns
    link sea3 Shore Island delay=3ms tolerance=300ns
    prefer Island sea2
    reroute sea2 at=1s back=3.4ms
    """
  report = expect_report("preferred_unverifiable", run_on(input))
  expect report.round(1).any(line => line.ends_with("Island -sea2- Shore -feeder- Grid"))
  expect report.round(2).any(line => line.ends_with("Island -sea1- Shore -feeder- Grid"))
}

test "a preferred dead end has no effect, and a preferred suspect wins a tie" {
  input = """
    station Shore reference
    station Island
    station Wind
    link sea1 Shore Island delay=3ms tolerance=100ns
    link sea2 Shore Island delay=3ms tolerance=200ns
    link spur1 Island Wind delay=150us tolerance=100ns
    link spur2 Island Wind delay=150us tolerance=200ns
    prefer Island spur1
    prefer Wind spur2
    reroute spur1 at=1s out=250us
    """
  report = expect_report("preferred_dead_end", run_on(input))
  expect report.round(1).has("Island  checked  true bias 0s  Island -sea1- Shore")
  expect report.round(2).has("Wind    suspect  true bias 0s  Wind -spur2- Island -sea1- Shore")
}

test "preferring the link that a station takes anyway doesn't break a tie anew" {
  input = """
    station Grid reference
    station Shore
    station Wind
    station Island
    link spur Wind Island delay=1ms
    link feeder1 Grid Shore delay=1ms
    link feeder2 Grid Shore delay=1ms
    link direct Grid Wind delay=1ms tolerance=100ns
    link sea1 Shore Island delay=1ms
    link sea2 Island Shore delay=1ms
    """
  usual = run_on(input)
  expect usual.stdout.contains("Wind -spur- Island")
  expect run_on(input + "\nprefer Wind spur") == usual
}

test "a pair's chain follows a longer, preferred path, whenever that's working" {
  input = """
    station Grid reference
    station Coast offset=-41ms
    station Island offset=1.2s
    link sea Grid Island delay=3ms tolerance=100ns
    link inland1 Grid Coast delay=1ms tolerance=300ns
    link inland2 Grid Coast delay=1ms tolerance=200ns
    link ferry Coast Island out=4000600ns back=4ms tolerance=1us
    prefer Island ferry
    protect hvdc Grid Island limit=50us
    outage ferry from=1s until=2s
    run until=4s
    """
  report = expect_report("preferred_chain", run_on(input))
  expect report.round(1).has("Protection hvdc: run, bound 602ns, true error -300ns")
  expect report.round(2).any(line => line.ends_with("(sea is unverifiable)"))
  expect report.round(3).has("Protection hvdc: run, bound 602ns, true error -300ns")
}

test "a station can only prefer one link, of its own, and the reference none" {
  declared = """
    station Grid reference
    station Shore
    station Island
    link feeder Grid Shore delay=400us
    link sea1 Shore Island delay=3ms
    link sea2 Shore Island delay=3ms

    """
  expect run_on(declared + "prefer Shore sea1\nprefer Island feeder\n")
    == refusal("line 8: feeder doesn't end at Island")
  expect run_on(declared + "prefer Shore feeder\nprefer Grid feeder\n")
    == refusal("line 8: the reference can't prefer a link")

  twice = "prefer Island sea1\nprefer Shore sea1\nprefer Island sea2\n"
  expect run_on(declared + twice) == refusal("line 9: Island already has a preference")
}
