// These tests run the real main on a simulated machine.
import server/scenarios { CommandResult, run_command, start_command }
import ./testing/command { expect_report, refusal, run_on, with_tool }

const undersea: [u8] = embed "../examples/undersea.txt"
const undersea_report: [u8] = embed "../examples/undersea.out"

const pair =
  "station A reference\nstation B\nlink x A B delay=1ms\nlink y A B delay=2ms jitter=1us\n"

test "the example, from a file or from standard input" with scenarios {
  with_tool(() => {
    scenarios.write_file("undersea", undersea)
    expected = CommandResult { stdout: undersea_report.utf8_lossy() }
    expect run_command("undersea") == expected
    expect run_command("", input: undersea.utf8_lossy()) == expected
    expect run_command("-", input: undersea.utf8_lossy()) == expected
  })
}

test "--loops lists every round, and --seed changes the jitter" with scenarios {
  with_tool(() => {
    listed = run_command("--loops", input: pair + "run until=3s").stdout
    expect listed.count("passed  total") == 3 and listed.contains("Round 3, at 2s\n")
    expect run_command("--loops --seed 2", input: pair + "run until=3s").stdout != listed
  })
}

test "a reference on its own has nothing to report" with scenarios {
  with_tool(() => {
    expect run_command("", input: "station A reference").stdout == """
      Round 1, at 0s
        Loops: 0 probed, 0 flagged
        Suspect links: none
        Unverifiable links: none
        Timing paths to A: none

      """
  })
}

test "a run includes the round that it ends in" with scenarios {
  input = "station Grid reference\nrun period=250ms until=1.1s\n"
  outcome = run_on(input, "- --seed 7")
  _ = expect_report("lone_reference", outcome)
  expect outcome.stdout.ends_with("No change through round 5.\n")
}

test "a clock that drifts beyond its own bound is refused" with scenarios {
  input = """
    station A reference
    station B drift=-2001ppb drift-bound=2ppm
    link x A B delay=1ms
    """
  expect run_on(input) == refusal("line 2: drift= is beyond this station's drift-bound=")
}

test "a scenario that can't be read is refused" with scenarios {
  with_tool(() => {
    expect run_command("x") == refusal("\"x\": no such file or folder")
    expect run_command("", input: "") == refusal("no station is the reference")
    expect run_command("", input: pair + "outage z")
      == refusal("line 5: z isn't declared above this line")
    scenarios.write_file("binary", [u8(0xff)])
    expect run_command("binary") == refusal("the scenario isn't UTF-8")
  })
}

test "a reader that goes away ends the tool with 141" with scenarios {
  with_tool(() => {
    scenarios.write_file("undersea", undersea)
    process = start_command("undersea")
    process.close_output()
    expect process.wait_for_exit(1m) == 141
  })
}

test "a tie between paths isn't broken anew in each round" with scenarios {
  input = """
    run until=30s
    station A reference drift-bound=2ppm
    station B drift-bound=2ppm
    station C drift-bound=2ppm
    station D drift-bound=2ppm
    link ab A B delay=1ms jitter=200ns
    link bc B C delay=1ms jitter=200ns
    link cd C D delay=1ms jitter=200ns
    link da D A delay=1ms jitter=200ns
    """
  with_tool(() => {
    expect run_command("", input: input).stdout.count("Round") == 1
  })
}

test "a fault stays caught when the rounds are a minute apart" with scenarios {
  input = """
    run period=60s until=600s
    station A reference drift-bound=20ppm
    station B drift-bound=20ppm
    link x A B out=1.04ms back=1ms
    link y A B delay=1ms
    link z A B delay=1ms
    """
  with_tool(() => {
    report = run_command("", input: input).stdout
    expect report.contains("Suspect links:\n    x\n") and report.count("Round") == 1
  })
}

test "a pair can't take a cable's name" with scenarios {
  input = """
    station Shore reference
    station Island
    link sea1 Shore Island delay=3ms cable=north
    link sea2 Shore Island delay=3ms cable=north
    protect north Shore Island limit=50us
    """
  with_tool(() => {
    expect run_command("", input: input) == refusal("line 5: the name north is taken")
  })
}

test "a link that both ends take their time over doesn't block a pair" with scenarios {
  input = """
    station Grid reference
    station Shore offset=3ms
    station Island offset=-1.2s
    link feeder Grid Shore out=1ms back=400us
    link sea1 Shore Island delay=3ms tolerance=100ns
    link sea2 Shore Island out=3000200ns back=3ms tolerance=200ns
    link sea3 Shore Island delay=3ms tolerance=300ns
    protect hvdc Shore Island limit=50us
    protect overhead Grid Shore limit=50us
    reroute sea1 at=1s out=3.4ms
    run until=3s
    """
  expected = """
    Round 1, at 0s
      Loops: 2 probed, 0 flagged
      Suspect links: none
      Unverifiable links:
        feeder  on no loop
      Timing paths to Grid:
        Shore   unverifiable  true bias -300us  Shore -feeder- Grid
        Island  unverifiable  true bias -300us  Island -sea1- Shore -feeder- Grid
      Protection hvdc: run, bound 201ns, true error 0s
      Protection overhead: blocked (feeder is unverifiable)

    Round 2, at 1s
      Loops: 2 probed, 2 flagged, including
        flagged  total -200us  allowance 202ns  Shore -sea3- Island -sea1- Shore
      Suspect links:
        sea1
      Unverifiable links:
        feeder  on no loop
      Timing paths to Grid:
        Shore   unverifiable  true bias -300us    Shore -feeder- Grid
        Island  unverifiable  true bias -300.1us  Island -sea2- Shore -feeder- Grid
      Protection hvdc: run, bound 251ns, true error -100ns
      Protection overhead: blocked (feeder is unverifiable)

    No change through round 3.

    """
  with_tool(() => {
    expect run_command("", input: input) == CommandResult { stdout: expected }
  })
}

test "a pair holds over and is then blocked, when a whole cable is rerouted" with scenarios {
  input = """
    station Island offset=1.2s drift-bound=2ppm drift=10ppb
    station Shore reference
    link sea1 Shore Island delay=3ms tolerance=100ns cable=sea
    link sea2 Shore Island delay=3ms tolerance=200ns cable=sea
    link ferry Shore Island delay=4ms tolerance=1us
    protect hvdc Shore Island limit=10.51us
    reroute sea1 at=1s out=3.4ms
    reroute sea2 at=1s out=3.4ms
    reroute sea1 at=6s out=3ms
    reroute sea2 at=6s out=3ms
    run until=8s
    """
  expected = """
    Round 1, at 0s
      Loops: 2 probed, 0 flagged
      Suspect links: none
      Unverifiable links: none
      Timing paths to Shore:
        Island  checked  true bias 0s  Island -sea1- Shore
      Protection hvdc: run, bound 4.51us, true error 10ns

    Round 2, at 1s
      Loops: 2 probed, 1 flagged
        flagged  total 200us  allowance 568ns  Island -ferry- Shore -sea1- Island
      Suspect links:
        ferry
      Unverifiable links: none
      Timing paths to Shore:
        Island  checked  true bias -200us  Island -sea1- Shore
      Protection hvdc: holdover, bound 6.51us, true error 20ns (no witness for sea)

    Round 5, at 4s
      Loops: 2 probed, 1 flagged
        flagged  total 200us  allowance 568ns  Island -ferry- Shore -sea1- Island
      Suspect links:
        ferry
      Unverifiable links: none
      Timing paths to Shore:
        Island  checked  true bias -200us  Island -sea1- Shore
      Protection hvdc: blocked (no witness for sea)

    Round 7, at 6s
      Loops: 2 probed, 0 flagged
      Suspect links: none
      Unverifiable links: none
      Timing paths to Shore:
        Island  checked  true bias 0s  Island -sea1- Shore
      Protection hvdc: run, bound 4.51us, true error 10ns

    No change through round 8.

    """
  with_tool(() => {
    expect run_command("", input: input) == CommandResult { stdout: expected }
  })
}

test "a bias that a loose loop hides is within the bound" with scenarios {
  input = """
    station Shore reference
    station Island
    link sea1 Shore Island out=3.4ms back=3ms tolerance=100ns
    link radio Shore Island delay=2ms tolerance=1ms
    protect main Shore Island limit=700us
    protect backup Island Shore limit=700.001us
    """
  expected = """
    Round 1, at 0s
      Loops: 1 probed, 0 flagged
      Suspect links: none
      Unverifiable links: none
      Timing paths to Shore:
        Island  checked  true bias -200us  Island -sea1- Shore
      Protection main: blocked (bound would be 700.001us)
      Protection backup: run, bound 700.001us, true error 200us

    """
  with_tool(() => {
    expect run_command("", input: input) == CommandResult { stdout: expected }
  })
}

test "a suspect link can be in a chain, or be a witness" with scenarios {
  input = """
    station Shore reference
    station Coast
    station Island
    link sea1 Shore Island delay=3ms tolerance=100ns
    link sea2 Shore Island delay=3ms tolerance=2us
    link beach Shore Coast delay=1ms tolerance=100ns
    link ferry Coast Island delay=4ms tolerance=200ns
    protect hvdc Shore Island limit=50us
    reroute ferry at=1s out=4.4ms
    outage ferry from=2s
    reroute sea1 at=2s out=3.01ms
    run until=3s
    """
  expected = """
    Round 1, at 0s
      Loops: 3 probed, 0 flagged
      Suspect links: none
      Unverifiable links: none
      Timing paths to Shore:
        Coast   checked  true bias 0s  Coast -beach- Shore
        Island  checked  true bias 0s  Island -sea1- Shore
      Protection hvdc: run, bound 152ns, true error 0s

    Round 2, at 1s
      Loops: 3 probed, 2 flagged, including
        flagged  total 200us  allowance 203ns  Shore -beach- Coast -ferry- Island -sea1- Shore
      Suspect links:
        at least 1 of beach, ferry (can't be told apart)
      Unverifiable links: none
      Timing paths to Shore:
        Coast   suspect  true bias 0s  Coast -beach- Shore
        Island  checked  true bias 0s  Island -sea1- Shore
      Protection hvdc: run, bound 1.001us, true error 0s

    Round 3, at 2s
      Loops: 1 probed, 1 flagged
        flagged  total -5us  allowance 1.052us  Shore -sea2- Island -sea1- Shore
      Suspect links:
        at least 1 of sea1, sea2 (can't be told apart)
      Unverifiable links:
        beach  no probe got around any of its loops
        ferry  didn't answer
      Timing paths to Shore:
        Coast   unverifiable  true bias 0s    Coast -beach- Shore
        Island  suspect       true bias -5us  Island -sea1- Shore
      Protection hvdc: run, bound 6.001us, true error -5us

    """
  with_tool(() => {
    expect run_command("", input: input) == CommandResult { stdout: expected }
  })
}

test "a pair holds over without a path, but not with an end down" with scenarios {
  input = """
    station Shore drift-bound=1001ppb drift=0ppb
    station Island drift-bound=2001ppb drift=0ppb
    station Grid reference
    link feeder Grid Shore delay=1ms tolerance=2us
    link ferry Grid Island delay=4ms tolerance=2us
    link sea1 Shore Island delay=3ms tolerance=100ns
    protect hvdc Shore Island limit=50us
    outage Grid from=500ms until=2s
    outage Island from=1s until=1.5s
    run period=500ms until=2.5s
    """
  expected = """
    Round 1, at 0s
      Loops: 1 probed, 0 flagged
      Suspect links: none
      Unverifiable links: none
      Timing paths to Grid:
        Shore   checked  true bias 0s  Shore -feeder- Grid
        Island  checked  true bias 0s  Island -ferry- Grid
      Protection hvdc: run, bound 5.017us, true error 0s

    Round 2, at 500ms
      Loops: 0 probed, 0 flagged
      Suspect links: none
      Unverifiable links:
        feeder  didn't answer
        ferry   didn't answer
        sea1    no probe got around any of its loops
      Timing paths to Grid:
        Shore   no path
        Island  no path
        Grid    down
      Protection hvdc: holdover, bound 6.519us, true error 0s (Shore has no path)

    Round 3, at 1s
      Loops: 0 probed, 0 flagged
      Suspect links: none
      Unverifiable links:
        feeder  didn't answer
        ferry   didn't answer
        sea1    didn't answer
      Timing paths to Grid:
        Shore   no path
        Island  down
        Grid    down
      Protection hvdc: blocked (Island is down)

    Round 4, at 1.5s
      Loops: 0 probed, 0 flagged
      Suspect links: none
      Unverifiable links:
        feeder  didn't answer
        ferry   didn't answer
        sea1    no probe got around any of its loops
      Timing paths to Grid:
        Shore   no path
        Island  no path
        Grid    down
      Protection hvdc: blocked (Shore has no path)

    Round 5, at 2s
      Loops: 1 probed, 0 flagged
      Suspect links: none
      Unverifiable links: none
      Timing paths to Grid:
        Shore   checked  true bias 0s  Shore -feeder- Grid
        Island  checked  true bias 0s  Island -ferry- Grid
      Protection hvdc: run, bound 5.017us, true error 0s

    """
  with_tool(() => {
    expect run_command("", input: input) == CommandResult { stdout: expected }
  })
}

test "a link that was caught earlier is no witness" with scenarios {
  input = """
    station Shore reference
    station Island
    link sea1 Shore Island delay=3ms tolerance=100ns
    link sea2 Shore Island delay=3ms tolerance=200ns
    link sea3 Shore Island delay=3ms tolerance=300ns
    protect hvdc Shore Island limit=50us
    reroute sea1 at=0s out=3.4ms
    outage sea3 from=1s
    reroute sea2 at=1s out=3.38ms
    run until=4s
    """
  expected = """
    Round 1, at 0s
      Loops: 2 probed, 2 flagged, including
        flagged  total -200us  allowance 152ns  Shore -sea2- Island -sea1- Shore
      Suspect links:
        sea1
      Unverifiable links: none
      Timing paths to Shore:
        Island  checked  true bias 0s  Island -sea2- Shore
      Protection hvdc: run, bound 151ns, true error 0s

    Round 2, at 1s
      Loops: 1 probed, 1 flagged
        flagged  total -10us  allowance 152ns  Shore -sea2- Island -sea1- Shore
      Suspect links:
        at least 1 of sea1, sea2 (can't be told apart)
      Unverifiable links:
        sea3  didn't answer
      Caught earlier: sea1
      Timing paths to Shore:
        Island  suspect  true bias -190us  Island -sea2- Shore
      Protection hvdc: holdover, bound 151ns, true error 0s (no witness for sea2)

    No change through round 4.

    """
  with_tool(() => {
    expect run_command("", input: input) == CommandResult { stdout: expected }
  })
}

test "a change of decision prints the round, and a change of times doesn't" with scenarios {
  input = pair + "protect loose A B limit=1s\nprotect strict A B limit=1ns\nrun until=4s\n"
  with_tool(() => {
    listed = run_command("--loops", input: input).stdout.lines()
    expect Set.of(listed.filter(line => line.contains("Protection"))).size == 8
    expect run_command("", input: input).stdout.count("Round") == 1

    // Nothing changes in the second round but the pair's decision.
    nudged = pair + "protect p A B limit=500ns\nlink z A B delay=1ms tolerance=990ns\n"
    report = run_command("", input: nudged + "reroute z at=1s out=1000100ns").stdout
    expect report.count("Round") == 2 and report.count("Suspect links: none") == 2
    expect report.ends_with("holdover, bound 496ns, true error 0s (bound would be 546ns)\n")
  })
}

test "a station can only prefer one link, of its own, and the reference none" with scenarios {
  network = """
    station Grid reference
    station Shore
    station Island
    link feeder Grid Shore delay=400us
    link sea1 Shore Island delay=3ms
    link sea2 Shore Island delay=3ms

    """
  with_tool(() => {
    expect run_command("", input: network + "prefer Shore sea1\nprefer Island feeder\n")
      == refusal("line 8: feeder doesn't end at Island")
    expect run_command("", input: network + "prefer Shore feeder\nprefer Grid feeder\n")
      == refusal("line 8: the reference can't prefer a link")

    twice = "prefer Island sea1\nprefer Shore sea1\nprefer Island sea2\n"
    expect run_command("", input: network + twice)
      == refusal("line 9: Island already has a preference")
  })
}

test "a station takes its preferred link, and one behind it chooses as before" with scenarios {
  input = """
    station Shore reference
    station Island offset=1.2s
    station Wind offset=-650us
    link leased Shore Island delay=3ms tolerance=100ns
    link owned Shore Island out=3000400ns back=3ms tolerance=400ns
    link spur Island Wind delay=150us
    prefer Island owned
    """
  expected = """
    Round 1, at 0s
      Loops: 1 probed, 0 flagged
      Suspect links: none
      Unverifiable links:
        spur  on no loop
      Timing paths to Shore:
        Island  checked       true bias -200ns  Island -owned- Shore
        Wind    unverifiable  true bias 0s      Wind -spur- Island -leased- Shore

    """
  with_tool(() => {
    expect run_command("", input: input) == CommandResult { stdout: expected }
  })
}

test "a pair's chain follows a longer, preferred path, whenever that's working" with scenarios {
  input = """
    station Grid reference
    station Coast offset=-41ms
    station Island offset=1.2s
    link sea Grid Island delay=3ms tolerance=100ns
    link inland1 Grid Coast delay=1ms tolerance=300ns
    link inland2 Grid Coast delay=1ms tolerance=200ns
    link ferry Coast Island out=4000600ns back=4ms tolerance=1us
    prefer Island ferry
    protect hvdc Grid Island limit=50us
    outage ferry from=1s until=2s
    run until=4s
    """
  expected = """
    Round 1, at 0s
      Loops: 2 probed, 0 flagged
      Suspect links: none
      Unverifiable links: none
      Timing paths to Grid:
        Coast   checked  true bias 0s      Coast -inland2- Grid
        Island  checked  true bias -300ns  Island -ferry- Coast -inland2- Grid
      Protection hvdc: run, bound 602ns, true error -300ns

    Round 2, at 1s
      Loops: 1 probed, 0 flagged
      Suspect links: none
      Unverifiable links:
        sea    no probe got around any of its loops
        ferry  didn't answer
      Timing paths to Grid:
        Coast   checked       true bias 0s  Coast -inland2- Grid
        Island  unverifiable  true bias 0s  Island -sea- Grid
      Protection hvdc: holdover, bound 602ns, true error -300ns (sea is unverifiable)

    Round 3, at 2s
      Loops: 2 probed, 0 flagged
      Suspect links: none
      Unverifiable links: none
      Timing paths to Grid:
        Coast   checked  true bias 0s      Coast -inland2- Grid
        Island  checked  true bias -300ns  Island -ferry- Coast -inland2- Grid
      Protection hvdc: run, bound 602ns, true error -300ns

    No change through round 4.

    """
  with_tool(() => {
    expect run_command("", input: input) == CommandResult { stdout: expected }
  })
}

test "a station leaves its preferred link while that's suspect" with scenarios {
  input = """
    station Shore reference
    station Island
    link sea1 Shore Island delay=3ms tolerance=100ns
    link sea2 Shore Island delay=3ms tolerance=200ns
    link sea3 Shore Island delay=3ms tolerance=300ns
    prefer Island sea3
    reroute sea3 at=1s out=3.4ms
    reroute sea3 at=3s out=3ms
    """
  expected = """
    Round 1, at 0s
      Loops: 2 probed, 0 flagged
      Suspect links: none
      Unverifiable links: none
      Timing paths to Shore:
        Island  checked  true bias 0s  Island -sea3- Shore

    Round 2, at 1s
      Loops: 2 probed, 1 flagged
        flagged  total 200us  allowance 202ns  Shore -sea3- Island -sea1- Shore
      Suspect links:
        sea3
      Unverifiable links: none
      Timing paths to Shore:
        Island  checked  true bias 0s  Island -sea1- Shore

    Round 4, at 3s
      Loops: 2 probed, 0 flagged
      Suspect links: none
      Unverifiable links: none
      Timing paths to Shore:
        Island  checked  true bias 0s  Island -sea3- Shore

    """
  with_tool(() => {
    expect run_command("", input: input) == CommandResult { stdout: expected }
  })
}

test "a preferred link wins a tie between unverifiable paths, but no more" with scenarios {
  input = """
    station Grid reference
    station Shore
    station Island
    link feeder Grid Shore delay=400us
    link sea1 Shore Island delay=3ms tolerance=100ns
    link sea2 Shore Island delay=3ms tolerance=200ns
    link sea3 Shore Island delay=3ms tolerance=300ns
    prefer Island sea2
    reroute sea2 at=1s back=3.4ms
    """
  expected = """
    Round 1, at 0s
      Loops: 2 probed, 0 flagged
      Suspect links: none
      Unverifiable links:
        feeder  on no loop
      Timing paths to Grid:
        Shore   unverifiable  true bias 0s  Shore -feeder- Grid
        Island  unverifiable  true bias 0s  Island -sea2- Shore -feeder- Grid

    Round 2, at 1s
      Loops: 2 probed, 1 flagged
        flagged  total -200us  allowance 152ns  Shore -sea2- Island -sea1- Shore
      Suspect links:
        sea2
      Unverifiable links:
        feeder  on no loop
      Timing paths to Grid:
        Shore   unverifiable  true bias 0s  Shore -feeder- Grid
        Island  unverifiable  true bias 0s  Island -sea1- Shore -feeder- Grid

    """
  with_tool(() => {
    expect run_command("", input: input) == CommandResult { stdout: expected }
  })
}

test "a preferred dead end has no effect, and a preferred suspect wins a tie" with scenarios {
  input = """
    station Shore reference
    station Island
    station Wind
    link sea1 Shore Island delay=3ms tolerance=100ns
    link sea2 Shore Island delay=3ms tolerance=200ns
    link spur1 Island Wind delay=150us tolerance=100ns
    link spur2 Island Wind delay=150us tolerance=200ns
    prefer Island spur1
    prefer Wind spur2
    reroute spur1 at=1s out=250us
    """
  expected = """
    Round 1, at 0s
      Loops: 2 probed, 0 flagged
      Suspect links: none
      Unverifiable links: none
      Timing paths to Shore:
        Island  checked  true bias 0s  Island -sea1- Shore
        Wind    checked  true bias 0s  Wind -spur2- Island -sea1- Shore

    Round 2, at 1s
      Loops: 2 probed, 1 flagged
        flagged  total -50us  allowance 152ns  Island -spur2- Wind -spur1- Island
      Suspect links:
        at least 1 of spur1, spur2 (can't be told apart)
      Unverifiable links: none
      Timing paths to Shore:
        Island  checked  true bias 0s  Island -sea1- Shore
        Wind    suspect  true bias 0s  Wind -spur2- Island -sea1- Shore

    """
  with_tool(() => {
    expect run_command("", input: input) == CommandResult { stdout: expected }
  })
}

test "a preference doesn't take a station back to a caught link until that's cleared"
    with scenarios {
  input = """
    station Shore reference
    station Island
    link owned Shore Island delay=3ms tolerance=100ns
    link spare1 Shore Island delay=3ms tolerance=200ns
    link spare2 Shore Island delay=3ms tolerance=300ns
    link leased Shore Island delay=3ms tolerance=1ms
    prefer Island owned
    reroute owned at=0s out=3.4ms
    outage spare1 from=1s until=2s
    outage spare2 from=1s until=2s
    reroute owned at=2s out=3ms
    """
  with_tool(() => {
    report = run_command("", input: input).stdout
    expect report.count("Suspect links: none") == 2 and report.count("Caught earlier: owned") == 1
    expect report.lines().filter(line => line.contains("true bias")) == [
      "    Island  checked  true bias 0s  Island -spare1- Shore",
      "    Island  checked  true bias 0s  Island -leased- Shore",
      "    Island  checked  true bias 0s  Island -owned- Shore",
    ]
  })
}

test "preferring the link that a station takes anyway doesn't break a tie anew" with scenarios {
  input = """
    station Grid reference
    station Shore
    station Wind
    station Island
    link spur Wind Island delay=1ms
    link feeder1 Grid Shore delay=1ms
    link feeder2 Grid Shore delay=1ms
    link direct Grid Wind delay=1ms tolerance=100ns
    link sea1 Shore Island delay=1ms
    link sea2 Island Shore delay=1ms
    """
  with_tool(() => {
    usual = run_command("", input: input)
    expect usual.stdout.contains("Wind -spur- Island")
    expect run_command("", input: input + "\nprefer Wind spur") == usual
  })
}

// Both of the ways from S to R total 300ns, but the longer one has the smaller allowances.
const tied_routes = """
  station R reference
  station S
  station A
  station B
  station X
  station Y
  station Z
  link a S A delay=1ms tolerance=100ns
  link b A B delay=1ms tolerance=100ns
  link c B R delay=1ms tolerance=100ns
  link w S X out=1000074ns back=1ms tolerance=75ns
  link x X Y out=1000074ns back=1ms tolerance=75ns
  link y Y Z out=1000074ns back=1ms tolerance=75ns
  link z Z R out=1000074ns back=1ms tolerance=75ns

  """

test "of two paths with equal totals, a station takes the one with fewer hops" with scenarios {
  input = tied_routes
  expected = """
    Round 1, at 0s
      Loops: 1 probed, 0 flagged
      Suspect links: none
      Unverifiable links: none
      Timing paths to R:
        S  checked  true bias 0s     S -a- A -b- B -c- R
        A  checked  true bias 0s     A -b- B -c- R
        B  checked  true bias 0s     B -c- R
        X  checked  true bias 111ns  X -x- Y -y- Z -z- R
        Y  checked  true bias 74ns   Y -y- Z -z- R
        Z  checked  true bias 37ns   Z -z- R

    """
  with_tool(() => {
    expect run_command("", input: input) == CommandResult { stdout: expected }
  })
}

test "a path that totals 300ns beats a shorter one that totals 303ns" with scenarios {
  input = tied_routes + "link d S R delay=1ms tolerance=303ns"
  expected = """
    Round 1, at 0s
      Loops: 3 probed, 0 flagged
      Suspect links: none
      Unverifiable links: none
      Timing paths to R:
        S  checked  true bias 0s     S -a- A -b- B -c- R
        A  checked  true bias 0s     A -b- B -c- R
        B  checked  true bias 0s     B -c- R
        X  checked  true bias 111ns  X -x- Y -y- Z -z- R
        Y  checked  true bias 74ns   Y -y- Z -z- R
        Z  checked  true bias 37ns   Z -z- R

    """
  with_tool(() => {
    expect run_command("", input: input) == CommandResult { stdout: expected }
  })
}

test "of two routes with equal totals, the witness has fewer hops" with scenarios {
  input = tied_routes + "link d S R delay=1ms\nprotect p S R limit=200ns"
  expected = """
    Round 1, at 0s
      Loops: 3 probed, 0 flagged
      Suspect links: none
      Unverifiable links: none
      Timing paths to R:
        S  checked  true bias 0s     S -d- R
        A  checked  true bias 0s     A -a- S -d- R
        B  checked  true bias 0s     B -c- R
        X  checked  true bias -37ns  X -w- S -d- R
        Y  checked  true bias 74ns   Y -y- Z -z- R
        Z  checked  true bias 37ns   Z -z- R
      Protection p: run, bound 153ns, true error 0s

    """
  with_tool(() => {
    expect run_command("", input: input) == CommandResult { stdout: expected }
  })
}

test "healthy links past a poor clock don't block a pair" with scenarios {
  input = """
    station X drift-bound=1000ppm drift=0ppm
    station R reference
    station S
    link a R S delay=1ms
    link b R S delay=1ms tolerance=100ns
    link c X R delay=10ms
    link d X S delay=10ms
    protect p R S limit=10us
    """
  expected = """
    Round 1, at 0s
      Loops: 3 probed, 0 flagged
      Suspect links: none
      Unverifiable links: none
      Timing paths to R:
        X  checked  true bias 0s  X -c- R
        S  checked  true bias 0s  S -a- R
      Protection p: run, bound 51ns, true error 0s

    """
  with_tool(() => {
    expect run_command("", input: input) == CommandResult { stdout: expected }
  })
}

test "a witness's width has half of its tolerance, and all of its drift" with scenarios {
  input = """
    station X drift-bound=10ppm drift=0ppm
    station R reference
    station S
    link a R S delay=1ms
    link b R S delay=1ms tolerance=380ns
    link e R S delay=1ms tolerance=440ns
    link c X R delay=10ms
    link d X S delay=10ms
    outage b from=1s
    protect p R S limit=210ns
    """
  expected = """
    Round 1, at 0s
      Loops: 5 probed, 0 flagged
      Suspect links: none
      Unverifiable links: none
      Timing paths to R:
        X  checked  true bias 0s  X -c- R
        S  checked  true bias 0s  S -a- R
      Protection p: run, bound 191ns, true error 0s

    Round 2, at 1s
      Loops: 3 probed, 0 flagged
      Suspect links: none
      Unverifiable links:
        b  didn't answer
      Timing paths to R:
        X  checked  true bias 0s  X -c- R
        S  checked  true bias 0s  S -a- R
      Protection p: run, bound 204ns, true error 0s

    """
  with_tool(() => {
    expect run_command("", input: input) == CommandResult { stdout: expected }
  })
}

test "suspects that aren't independent share one group" with scenarios {
  input = """
    station R reference
    station A
    station B
    link ra1 R A out=1.4ms back=1ms tolerance=10ns
    link ra2 R A delay=1ms tolerance=80ns
    link ab1 A B out=1.4ms back=1ms tolerance=20ns
    link ab2 A B delay=1ms tolerance=320ns
    link rb1 R B out=1.4ms back=1ms tolerance=40ns
    link rb2 R B delay=1ms tolerance=160ns
    """
  expected = """
    Round 1, at 0s
      Loops: 4 probed, 4 flagged, including
        flagged  total -200us  allowance 47ns  R -ra2- A -ra1- R
      Suspect links:
        at least 3 of ra1, ra2, ab1, ab2, rb1, rb2 (can't be told apart)
      Unverifiable links: none
      Timing paths to R:
        A  suspect  true bias -200us  A -ra1- R
        B  suspect  true bias -200us  B -rb1- R

    """
  with_tool(() => {
    expect run_command("", input: input) == CommandResult { stdout: expected }
  })
}

test "that group is the same when the reference isn't declared first, and so are the paths"
    with scenarios {
  input = """
    station A
    station R reference
    station B
    link ra1 R A out=1.4ms back=1ms tolerance=10ns
    link ra2 R A delay=1ms tolerance=80ns
    link ab1 A B out=1.4ms back=1ms tolerance=20ns
    link ab2 A B delay=1ms tolerance=320ns
    link rb1 R B out=1.4ms back=1ms tolerance=40ns
    link rb2 R B delay=1ms tolerance=160ns
    outage ra2 until=1s
    """
  expected = """
    Round 1, at 0s
      Loops: 3 probed, 3 flagged, including
        flagged  total -200us  allowance 172ns  A -ab2- B -ab1- A
        flagged  total -400us  allowance 98ns   A -ra1- R -rb2- B -ab1- A
      Suspect links:
        ab1
        rb2
      Unverifiable links:
        ra2  didn't answer
      Timing paths to R:
        A  checked  true bias -200us  A -ra1- R
        B  checked  true bias -200us  B -rb1- R

    Round 2, at 1s
      Loops: 4 probed, 4 flagged, including
        flagged  total -200us  allowance 172ns  A -ab2- B -ab1- A
      Suspect links:
        at least 3 of ra1, ra2, ab1, ab2, rb1, rb2 (can't be told apart)
      Unverifiable links: none
      Caught earlier: ab1, rb2
      Timing paths to R:
        A  suspect  true bias -200us  A -ra1- R
        B  suspect  true bias -200us  B -rb1- R

    """
  with_tool(() => {
    expect run_command("", input: input) == CommandResult { stdout: expected }
  })
}

test "independent choices are separate groups, even if no swap joins their links" with scenarios {
  input = """
    station R reference
    station A
    station B
    link ra1 R A out=1.4ms back=1ms tolerance=10ns
    link ra2 R A delay=1ms tolerance=80ns
    link ra3 R A out=1.4ms back=1ms tolerance=90ns
    link ra4 R A delay=1ms tolerance=100ns
    link ab1 A B out=1.6ms back=1ms tolerance=20ns
    link ab2 A B delay=1ms tolerance=320ns
    link ab3 A B out=1.6ms back=1ms tolerance=340ns
    link ab4 A B delay=1ms tolerance=360ns
    link radio R B delay=1ms tolerance=800us
    link backup R B delay=1ms tolerance=2ms
    outage ra3 until=1s
    outage ra4 until=1s
    outage ab3 until=1s
    outage ab4 until=1s
    outage radio from=1s
    """
  expected = """
    Round 1, at 0s
      Loops: 4 probed, 3 flagged, including
        flagged  total -200us  allowance 47ns   R -ra2- A -ra1- R
        flagged  total -300us  allowance 172ns  A -ab2- B -ab1- A
      Suspect links:
        at least 1 of ra1, ra2 (can't be told apart)
        at least 1 of ab1, ab2 (can't be told apart)
      Unverifiable links:
        ra3  didn't answer
        ra4  didn't answer
        ab3  didn't answer
        ab4  didn't answer
      Timing paths to R:
        A  suspect  true bias -200us  A -ra1- R
        B  checked  true bias 0s      B -radio- R

    Round 2, at 1s
      Loops: 7 probed, 4 flagged, including
        flagged  total -200us  allowance 47ns   R -ra2- A -ra1- R
        flagged  total -300us  allowance 172ns  A -ab2- B -ab1- A
      Suspect links:
        at least 2 of ra1, ra2, ra3, ra4 (can't be told apart)
        at least 2 of ab1, ab2, ab3, ab4 (can't be told apart)
      Unverifiable links:
        radio  didn't answer
      Timing paths to R:
        A  suspect  true bias -200us  A -ra3- R
        B  checked  true bias 0s      B -backup- R

    """
  with_tool(() => {
    expect run_command("", input: input) == CommandResult { stdout: expected }
  })
}
