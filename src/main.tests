// These tests run the real main on a simulated machine.
import server/scenarios { CommandResult, run_command, start_command }
import ./testing/command { expect_report, refusal, run_on, two_fibers, with_tool }

const undersea: [u8] = embed "../examples/undersea.txt"
const undersea_report: [u8] = embed "../examples/undersea.out"

test "the example, from a file or from standard input" with scenarios {
  with_tool(() => {
    scenarios.write_file("undersea", undersea)
    expected = CommandResult { stdout: undersea_report.utf8_lossy() }
    expect run_command("undersea") == expected
    expect run_command("", input: undersea.utf8_lossy()) == expected
    expect run_command("-", input: undersea.utf8_lossy()) == expected
  })
}

test "--loops lists every round, and --seed changes the jitter" with scenarios {
  with_tool(() => {
    listed = run_command("--loops", input: two_fibers + "run until=3s").stdout
    expect listed.count("passed  total") == 3 and listed.contains("Round 3, at 2s\n")
    expect run_command("--loops --seed 2", input: two_fibers + "run until=3s").stdout != listed
  })
}

test "a reference on its own has nothing to report" with scenarios {
  with_tool(() => {
    expect run_command("", input: "station A reference").stdout == """
      Round 1, at 0s
        Loops: 0 probed, 0 flagged
        Suspect links: none
        Unverifiable links: none
        Timing paths to A: none

      """
  })
}

test "a run includes the round that it ends in" with scenarios {
  input = "station Grid reference\nrun period=250ms until=1.1s\n"
  outcome = run_on(input, "- --seed 7")
  _ = expect_report("lone_reference", outcome)
  expect outcome.stdout.ends_with("No change through round 5.\n")
}

test "a clock that drifts beyond its own bound is refused" with scenarios {
  input = """
    station A reference
    station B drift=-2001ppb drift-bound=2ppm
    link x A B delay=1ms
    """
  expect run_on(input) == refusal("line 2: drift= is beyond this station's drift-bound=")
}

test "a scenario that can't be read is refused" with scenarios {
  with_tool(() => {
    expect run_command("x") == refusal("\"x\": no such file or folder")
    expect run_command("", input: "") == refusal("no station is the reference")
    expect run_command("", input: two_fibers + "outage z")
      == refusal("line 5: z isn't declared above this line")
    scenarios.write_file("binary", [u8(0xff)])
    expect run_command("binary") == refusal("the scenario isn't UTF-8")
  })
}

test "a reader that goes away ends the tool with 141" with scenarios {
  with_tool(() => {
    scenarios.write_file("undersea", undersea)
    process = start_command("undersea")
    process.close_output()
    expect process.wait_for_exit(1m) == 141
  })
}

test "a fault stays caught when the rounds are a minute apart" with scenarios {
  input = """
    run period=60s until=600s
    station A reference drift-bound=20ppm
    station B drift-bound=20ppm
    link x A B out=1.04ms back=1ms
    link y A B delay=1ms
    link z A B delay=1ms
    """
  with_tool(() => {
    report = run_command("", input: input).stdout
    expect report.contains("Suspect links:\n    x\n") and report.count("Round") == 1
  })
}

test "suspects that aren't independent share one group" with scenarios {
  input = """
    station R reference
    station A
    station B
    link ra1 R A out=1.4ms back=1ms tolerance=10ns
    link ra2 R A delay=1ms tolerance=80ns
    link ab1 A B out=1.4ms back=1ms tolerance=20ns
    link ab2 A B delay=1ms tolerance=320ns
    link rb1 R B out=1.4ms back=1ms tolerance=40ns
    link rb2 R B delay=1ms tolerance=160ns
    """
  expected = """
    Round 1, at 0s
      Loops: 4 probed, 4 flagged, including
        flagged  total -200us  allowance 47ns  R -ra2- A -ra1- R
      Suspect links:
        at least 3 of ra1, ra2, ab1, ab2, rb1, rb2 (can't be told apart)
      Unverifiable links: none
      Timing paths to R:
        A  suspect  true bias -200us  A -ra1- R
        B  suspect  true bias -200us  B -rb1- R

    """
  with_tool(() => {
    expect run_command("", input: input) == CommandResult { stdout: expected }
  })
}

test "that group is the same when the reference isn't declared first, and so are the paths"
    with scenarios {
  input = """
    station A
    station R reference
    station B
    link ra1 R A out=1.4ms back=1ms tolerance=10ns
    link ra2 R A delay=1ms tolerance=80ns
    link ab1 A B out=1.4ms back=1ms tolerance=20ns
    link ab2 A B delay=1ms tolerance=320ns
    link rb1 R B out=1.4ms back=1ms tolerance=40ns
    link rb2 R B delay=1ms tolerance=160ns
    outage ra2 until=1s
    """
  expected = """
    Round 1, at 0s
      Loops: 3 probed, 3 flagged, including
        flagged  total -200us  allowance 172ns  A -ab2- B -ab1- A
        flagged  total -400us  allowance 98ns   A -ra1- R -rb2- B -ab1- A
      Suspect links:
        ab1
        rb2
      Unverifiable links:
        ra2  didn't answer
      Timing paths to R:
        A  checked  true bias -200us  A -ra1- R
        B  checked  true bias -200us  B -rb1- R

    Round 2, at 1s
      Loops: 4 probed, 4 flagged, including
        flagged  total -200us  allowance 172ns  A -ab2- B -ab1- A
      Suspect links:
        at least 3 of ra1, ra2, ab1, ab2, rb1, rb2 (can't be told apart)
      Unverifiable links: none
      Caught earlier: ab1, rb2
      Timing paths to R:
        A  suspect  true bias -200us  A -ra1- R
        B  suspect  true bias -200us  B -rb1- R

    """
  with_tool(() => {
    expect run_command("", input: input) == CommandResult { stdout: expected }
  })
}

test "independent choices are separate groups, even if no swap joins their links" with scenarios {
  input = """
    station R reference
    station A
    station B
    link ra1 R A out=1.4ms back=1ms tolerance=10ns
    link ra2 R A delay=1ms tolerance=80ns
    link ra3 R A out=1.4ms back=1ms tolerance=90ns
    link ra4 R A delay=1ms tolerance=100ns
    link ab1 A B out=1.6ms back=1ms tolerance=20ns
    link ab2 A B delay=1ms tolerance=320ns
    link ab3 A B out=1.6ms back=1ms tolerance=340ns
    link ab4 A B delay=1ms tolerance=360ns
    link radio R B delay=1ms tolerance=800us
    link backup R B delay=1ms tolerance=2ms
    outage ra3 until=1s
    outage ra4 until=1s
    outage ab3 until=1s
    outage ab4 until=1s
    outage radio from=1s
    """
  expected = """
    Round 1, at 0s
      Loops: 4 probed, 3 flagged, including
        flagged  total -200us  allowance 47ns   R -ra2- A -ra1- R
        flagged  total -300us  allowance 172ns  A -ab2- B -ab1- A
      Suspect links:
        at least 1 of ra1, ra2 (can't be told apart)
        at least 1 of ab1, ab2 (can't be told apart)
      Unverifiable links:
        ra3  didn't answer
        ra4  didn't answer
        ab3  didn't answer
        ab4  didn't answer
      Timing paths to R:
        A  suspect  true bias -200us  A -ra1- R
        B  checked  true bias 0s      B -radio- R

    Round 2, at 1s
      Loops: 7 probed, 4 flagged, including
        flagged  total -200us  allowance 47ns   R -ra2- A -ra1- R
        flagged  total -300us  allowance 172ns  A -ab2- B -ab1- A
      Suspect links:
        at least 2 of ra1, ra2, ra3, ra4 (can't be told apart)
        at least 2 of ab1, ab2, ab3, ab4 (can't be told apart)
      Unverifiable links:
        radio  didn't answer
      Timing paths to R:
        A  suspect  true bias -200us  A -ra3- R
        B  checked  true bias 0s      B -backup- R

    """
  with_tool(() => {
    expect run_command("", input: input) == CommandResult { stdout: expected }
  })
}
