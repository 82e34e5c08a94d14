// These tests run the real main on a simulated machine.
import server/scenarios { CommandResult, run_command, start_command }
import ./testing/command { expect_report, refusal, run_on, with_tool }

const undersea: [u8] = embed "../examples/undersea.txt"
const undersea_report: [u8] = embed "../examples/undersea.out"

const pair =
  "station A reference\nstation B\nlink x A B delay=1ms\nlink y A B delay=2ms jitter=1us\n"

test "the example, from a file or from standard input" with scenarios {
  with_tool(() => {
    scenarios.write_file("undersea", undersea)
    expected = CommandResult { stdout: undersea_report.utf8_lossy() }
    expect run_command("undersea") == expected
    expect run_command("", input: undersea.utf8_lossy()) == expected
    expect run_command("-", input: undersea.utf8_lossy()) == expected
  })
}

test "--loops lists every round, and --seed changes the jitter" with scenarios {
  with_tool(() => {
    listed = run_command("--loops", input: pair + "run until=3s").stdout
    expect listed.count("passed  total") == 3 and listed.contains("Round 3, at 2s\n")
    expect run_command("--loops --seed 2", input: pair + "run until=3s").stdout != listed
  })
}

test "a reference on its own has nothing to report" with scenarios {
  with_tool(() => {
    expect run_command("", input: "station A reference").stdout == """
      Round 1, at 0s
        Loops: 0 probed, 0 flagged
        Suspect links: none
        Unverifiable links: none
        Timing paths to A: none

      """
  })
}

test "a run includes the round that it ends in" with scenarios {
  input = "station Grid reference\nrun period=250ms until=1.1s\n"
  outcome = run_on(input, "- --seed 7")
  _ = expect_report("lone_reference", outcome)
  expect outcome.stdout.ends_with("No change through round 5.\n")
}

test "a clock that drifts beyond its own bound is refused" with scenarios {
  input = """
    station A reference
    station B drift=-2001ppb drift-bound=2ppm
    link x A B delay=1ms
    """
  expect run_on(input) == refusal("line 2: drift= is beyond this station's drift-bound=")
}

test "a scenario that can't be read is refused" with scenarios {
  with_tool(() => {
    expect run_command("x") == refusal("\"x\": no such file or folder")
    expect run_command("", input: "") == refusal("no station is the reference")
    expect run_command("", input: pair + "outage z")
      == refusal("line 5: z isn't declared above this line")
    scenarios.write_file("binary", [u8(0xff)])
    expect run_command("binary") == refusal("the scenario isn't UTF-8")
  })
}

test "a reader that goes away ends the tool with 141" with scenarios {
  with_tool(() => {
    scenarios.write_file("undersea", undersea)
    process = start_command("undersea")
    process.close_output()
    expect process.wait_for_exit(1m) == 141
  })
}

test "a fault stays caught when the rounds are a minute apart" with scenarios {
  input = """
    run period=60s until=600s
    station A reference drift-bound=20ppm
    station B drift-bound=20ppm
    link x A B out=1.04ms back=1ms
    link y A B delay=1ms
    link z A B delay=1ms
    """
  with_tool(() => {
    report = run_command("", input: input).stdout
    expect report.contains("Suspect links:\n    x\n") and report.count("Round") == 1
  })
}

test "a pair can't take a cable's name" with scenarios {
  input = """
    station Shore reference
    station Island
    link sea1 Shore Island delay=3ms cable=north
    link sea2 Shore Island delay=3ms cable=north
    protect north Shore Island limit=50us
    """
  with_tool(() => {
    expect run_command("", input: input) == refusal("line 5: the name north is taken")
  })
}

test "a link that both ends take their time over doesn't block a pair" with scenarios {
  input = """
    station Grid reference
    station Shore offset=3ms
    station Island offset=-1.2s
    link feeder Grid Shore out=1ms back=400us
    link sea1 Shore Island delay=3ms tolerance=100ns
    link sea2 Shore Island out=3000200ns back=3ms tolerance=200ns
    link sea3 Shore Island delay=3ms tolerance=300ns
    protect hvdc Shore Island limit=50us
    protect overhead Grid Shore limit=50us
    reroute sea1 at=1s out=3.4ms
    run until=3s
    """
  expected = """
    Round 1, at 0s
      Loops: 2 probed, 0 flagged
      Suspect links: none
      Unverifiable links:
        feeder  on no loop
      Timing paths to Grid:
        Shore   unverifiable  true bias -300us  Shore -feeder- Grid
        Island  unverifiable  true bias -300us  Island -sea1- Shore -feeder- Grid
      Protection hvdc: run, bound 201ns, true error 0s
      Protection overhead: blocked (feeder is unverifiable)

    Round 2, at 1s
      Loops: 2 probed, 2 flagged, including
        flagged  total -200us  allowance 202ns  Shore -sea3- Island -sea1- Shore
      Suspect links:
        sea1
      Unverifiable links:
        feeder  on no loop
      Timing paths to Grid:
        Shore   unverifiable  true bias -300us    Shore -feeder- Grid
        Island  unverifiable  true bias -300.1us  Island -sea2- Shore -feeder- Grid
      Protection hvdc: run, bound 251ns, true error -100ns
      Protection overhead: blocked (feeder is unverifiable)

    No change through round 3.

    """
  with_tool(() => {
    expect run_command("", input: input) == CommandResult { stdout: expected }
  })
}

test "a pair holds over and is then blocked, when a whole cable is rerouted" with scenarios {
  input = """
    station Island offset=1.2s drift-bound=2ppm drift=10ppb
    station Shore reference
    link sea1 Shore Island delay=3ms tolerance=100ns cable=sea
    link sea2 Shore Island delay=3ms tolerance=200ns cable=sea
    link ferry Shore Island delay=4ms tolerance=1us
    protect hvdc Shore Island limit=10.51us
    reroute sea1 at=1s out=3.4ms
    reroute sea2 at=1s out=3.4ms
    reroute sea1 at=6s out=3ms
    reroute sea2 at=6s out=3ms
    run until=8s
    """
  expected = """
    Round 1, at 0s
      Loops: 2 probed, 0 flagged
      Suspect links: none
      Unverifiable links: none
      Timing paths to Shore:
        Island  checked  true bias 0s  Island -sea1- Shore
      Protection hvdc: run, bound 4.51us, true error 10ns

    Round 2, at 1s
      Loops: 2 probed, 1 flagged
        flagged  total 200us  allowance 568ns  Island -ferry- Shore -sea1- Island
      Suspect links:
        ferry
      Unverifiable links: none
      Timing paths to Shore:
        Island  checked  true bias -200us  Island -sea1- Shore
      Protection hvdc: holdover, bound 6.51us, true error 20ns (no witness for sea)

    Round 5, at 4s
      Loops: 2 probed, 1 flagged
        flagged  total 200us  allowance 568ns  Island -ferry- Shore -sea1- Island
      Suspect links:
        ferry
      Unverifiable links: none
      Timing paths to Shore:
        Island  checked  true bias -200us  Island -sea1- Shore
      Protection hvdc: blocked (no witness for sea)

    Round 7, at 6s
      Loops: 2 probed, 0 flagged
      Suspect links: none
      Unverifiable links: none
      Timing paths to Shore:
        Island  checked  true bias 0s  Island -sea1- Shore
      Protection hvdc: run, bound 4.51us, true error 10ns

    No change through round 8.

    """
  with_tool(() => {
    expect run_command("", input: input) == CommandResult { stdout: expected }
  })
}

test "a bias that a loose loop hides is within the bound" with scenarios {
  input = """
    station Shore reference
    station Island
    link sea1 Shore Island out=3.4ms back=3ms tolerance=100ns
    link radio Shore Island delay=2ms tolerance=1ms
    protect main Shore Island limit=700us
    protect backup Island Shore limit=700.001us
    """
  expected = """
    Round 1, at 0s
      Loops: 1 probed, 0 flagged
      Suspect links: none
      Unverifiable links: none
      Timing paths to Shore:
        Island  checked  true bias -200us  Island -sea1- Shore
      Protection main: blocked (bound would be 700.001us)
      Protection backup: run, bound 700.001us, true error 200us

    """
  with_tool(() => {
    expect run_command("", input: input) == CommandResult { stdout: expected }
  })
}

test "a pair holds over without a path, but not with an end down" with scenarios {
  input = """
    station Shore drift-bound=1001ppb drift=0ppb
    station Island drift-bound=2001ppb drift=0ppb
    station Grid reference
    link feeder Grid Shore delay=1ms tolerance=2us
    link ferry Grid Island delay=4ms tolerance=2us
    link sea1 Shore Island delay=3ms tolerance=100ns
    protect hvdc Shore Island limit=50us
    outage Grid from=500ms until=2s
    outage Island from=1s until=1.5s
    run period=500ms until=2.5s
    """
  expected = """
    Round 1, at 0s
      Loops: 1 probed, 0 flagged
      Suspect links: none
      Unverifiable links: none
      Timing paths to Grid:
        Shore   checked  true bias 0s  Shore -feeder- Grid
        Island  checked  true bias 0s  Island -ferry- Grid
      Protection hvdc: run, bound 5.017us, true error 0s

    Round 2, at 500ms
      Loops: 0 probed, 0 flagged
      Suspect links: none
      Unverifiable links:
        feeder  didn't answer
        ferry   didn't answer
        sea1    no probe got around any of its loops
      Timing paths to Grid:
        Shore   no path
        Island  no path
        Grid    down
      Protection hvdc: holdover, bound 6.519us, true error 0s (Shore has no path)

    Round 3, at 1s
      Loops: 0 probed, 0 flagged
      Suspect links: none
      Unverifiable links:
        feeder  didn't answer
        ferry   didn't answer
        sea1    didn't answer
      Timing paths to Grid:
        Shore   no path
        Island  down
        Grid    down
      Protection hvdc: blocked (Island is down)

    Round 4, at 1.5s
      Loops: 0 probed, 0 flagged
      Suspect links: none
      Unverifiable links:
        feeder  didn't answer
        ferry   didn't answer
        sea1    no probe got around any of its loops
      Timing paths to Grid:
        Shore   no path
        Island  no path
        Grid    down
      Protection hvdc: blocked (Shore has no path)

    Round 5, at 2s
      Loops: 1 probed, 0 flagged
      Suspect links: none
      Unverifiable links: none
      Timing paths to Grid:
        Shore   checked  true bias 0s  Shore -feeder- Grid
        Island  checked  true bias 0s  Island -ferry- Grid
      Protection hvdc: run, bound 5.017us, true error 0s

    """
  with_tool(() => {
    expect run_command("", input: input) == CommandResult { stdout: expected }
  })
}

test "a change of decision prints the round, and a change of times doesn't" with scenarios {
  input = pair + "protect loose A B limit=1s\nprotect strict A B limit=1ns\nrun until=4s\n"
  with_tool(() => {
    listed = run_command("--loops", input: input).stdout.lines()
    expect Set.of(listed.filter(line => line.contains("Protection"))).size == 8
    expect run_command("", input: input).stdout.count("Round") == 1

    // Nothing changes in the second round but the pair's decision.
    nudged = pair + "protect p A B limit=500ns\nlink z A B delay=1ms tolerance=990ns\n"
    report = run_command("", input: nudged + "reroute z at=1s out=1000100ns").stdout
    expect report.count("Round") == 2 and report.count("Suspect links: none") == 2
    expect report.ends_with("holdover, bound 496ns, true error 0s (bound would be 546ns)\n")
  })
}

test "suspects that aren't independent share one group" with scenarios {
  input = """
    station R reference
    station A
    station B
    link ra1 R A out=1.4ms back=1ms tolerance=10ns
    link ra2 R A delay=1ms tolerance=80ns
    link ab1 A B out=1.4ms back=1ms tolerance=20ns
    link ab2 A B delay=1ms tolerance=320ns
    link rb1 R B out=1.4ms back=1ms tolerance=40ns
    link rb2 R B delay=1ms tolerance=160ns
    """
  expected = """
    Round 1, at 0s
      Loops: 4 probed, 4 flagged, including
        flagged  total -200us  allowance 47ns  R -ra2- A -ra1- R
      Suspect links:
        at least 3 of ra1, ra2, ab1, ab2, rb1, rb2 (can't be told apart)
      Unverifiable links: none
      Timing paths to R:
        A  suspect  true bias -200us  A -ra1- R
        B  suspect  true bias -200us  B -rb1- R

    """
  with_tool(() => {
    expect run_command("", input: input) == CommandResult { stdout: expected }
  })
}

test "that group is the same when the reference isn't declared first, and so are the paths"
    with scenarios {
  input = """
    station A
    station R reference
    station B
    link ra1 R A out=1.4ms back=1ms tolerance=10ns
    link ra2 R A delay=1ms tolerance=80ns
    link ab1 A B out=1.4ms back=1ms tolerance=20ns
    link ab2 A B delay=1ms tolerance=320ns
    link rb1 R B out=1.4ms back=1ms tolerance=40ns
    link rb2 R B delay=1ms tolerance=160ns
    outage ra2 until=1s
    """
  expected = """
    Round 1, at 0s
      Loops: 3 probed, 3 flagged, including
        flagged  total -200us  allowance 172ns  A -ab2- B -ab1- A
        flagged  total -400us  allowance 98ns   A -ra1- R -rb2- B -ab1- A
      Suspect links:
        ab1
        rb2
      Unverifiable links:
        ra2  didn't answer
      Timing paths to R:
        A  checked  true bias -200us  A -ra1- R
        B  checked  true bias -200us  B -rb1- R

    Round 2, at 1s
      Loops: 4 probed, 4 flagged, including
        flagged  total -200us  allowance 172ns  A -ab2- B -ab1- A
      Suspect links:
        at least 3 of ra1, ra2, ab1, ab2, rb1, rb2 (can't be told apart)
      Unverifiable links: none
      Caught earlier: ab1, rb2
      Timing paths to R:
        A  suspect  true bias -200us  A -ra1- R
        B  suspect  true bias -200us  B -rb1- R

    """
  with_tool(() => {
    expect run_command("", input: input) == CommandResult { stdout: expected }
  })
}

test "independent choices are separate groups, even if no swap joins their links" with scenarios {
  input = """
    station R reference
    station A
    station B
    link ra1 R A out=1.4ms back=1ms tolerance=10ns
    link ra2 R A delay=1ms tolerance=80ns
    link ra3 R A out=1.4ms back=1ms tolerance=90ns
    link ra4 R A delay=1ms tolerance=100ns
    link ab1 A B out=1.6ms back=1ms tolerance=20ns
    link ab2 A B delay=1ms tolerance=320ns
    link ab3 A B out=1.6ms back=1ms tolerance=340ns
    link ab4 A B delay=1ms tolerance=360ns
    link radio R B delay=1ms tolerance=800us
    link backup R B delay=1ms tolerance=2ms
    outage ra3 until=1s
    outage ra4 until=1s
    outage ab3 until=1s
    outage ab4 until=1s
    outage radio from=1s
    """
  expected = """
    Round 1, at 0s
      Loops: 4 probed, 3 flagged, including
        flagged  total -200us  allowance 47ns   R -ra2- A -ra1- R
        flagged  total -300us  allowance 172ns  A -ab2- B -ab1- A
      Suspect links:
        at least 1 of ra1, ra2 (can't be told apart)
        at least 1 of ab1, ab2 (can't be told apart)
      Unverifiable links:
        ra3  didn't answer
        ra4  didn't answer
        ab3  didn't answer
        ab4  didn't answer
      Timing paths to R:
        A  suspect  true bias -200us  A -ra1- R
        B  checked  true bias 0s      B -radio- R

    Round 2, at 1s
      Loops: 7 probed, 4 flagged, including
        flagged  total -200us  allowance 47ns   R -ra2- A -ra1- R
        flagged  total -300us  allowance 172ns  A -ab2- B -ab1- A
      Suspect links:
        at least 2 of ra1, ra2, ra3, ra4 (can't be told apart)
        at least 2 of ab1, ab2, ab3, ab4 (can't be told apart)
      Unverifiable links:
        radio  didn't answer
      Timing paths to R:
        A  suspect  true bias -200us  A -ra3- R
        B  checked  true bias 0s      B -backup- R

    """
  with_tool(() => {
    expect run_command("", input: input) == CommandResult { stdout: expected }
  })
}
