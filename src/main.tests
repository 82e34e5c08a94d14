// These tests run the real main on a simulated machine.
import server/scenarios { CommandResult, run_command, start_command }

const undersea: [u8] = embed "../examples/undersea.txt"
const undersea_report: [u8] = embed "../examples/undersea.out"

const pair =
  "station A reference\nstation B\nlink x A B delay=1ms\nlink y A B delay=2ms jitter=1us\n"

fn with_tool(scene: fn()) {
  scenarios.run(main, autostart: false, files: [("undersea", undersea.utf8_lossy())], scene)
}

fn refusal(message: Str) -> CommandResult {
  CommandResult { exit_code: 2, stderr: "clockloops: {message}\n" }
}

test "the example, from a file or from standard input" with scenarios {
  with_tool(() => {
    expected = CommandResult { stdout: undersea_report.utf8_lossy() }
    expect run_command("undersea") == expected
    expect run_command("", input: undersea.utf8_lossy()) == expected
    expect run_command("-", input: undersea.utf8_lossy()) == expected
  })
}

test "--loops lists every round, and --seed changes the jitter" with scenarios {
  with_tool(() => {
    listed = run_command("--loops", input: pair + "run until=3s").stdout
    expect listed.count("passed  total") == 3 and listed.contains("Round 3, at 2s\n")
    expect run_command("--loops --seed 2", input: pair + "run until=3s").stdout != listed
  })
}

test "a reference on its own has nothing to report" with scenarios {
  with_tool(() => {
    expect run_command("", input: "station A reference").stdout == """
      Round 1, at 0s
        Loops: 0 probed, 0 flagged
        Suspect links: none
        Unverifiable links: none
        Timing paths to A: none

      """
  })
}

test "a scenario that can't be read is refused" with scenarios {
  with_tool(() => {
    expect run_command("x") == refusal("\"x\": no such file or folder")
    expect run_command("", input: "") == refusal("no station is the reference")
    expect run_command("", input: pair + "outage z")
      == refusal("line 5: z isn't declared above this line")
    scenarios.write_file("binary", [u8(0xff)])
    expect run_command("binary") == refusal("the scenario isn't UTF-8")
  })
}

test "a reader that goes away ends the tool with 141" with scenarios {
  with_tool(() => {
    process = start_command("undersea")
    process.close_output()
    expect process.wait_for_exit(1m) == 141
  })
}

test "a tie between paths isn't broken anew in each round" with scenarios {
  input = """
    run until=30s
    station A reference drift-bound=2ppm
    station B drift-bound=2ppm
    station C drift-bound=2ppm
    station D drift-bound=2ppm
    link ab A B delay=1ms jitter=200ns
    link bc B C delay=1ms jitter=200ns
    link cd C D delay=1ms jitter=200ns
    link da D A delay=1ms jitter=200ns
    """
  with_tool(() => {
    expect run_command("", input: input).stdout.count("Round") == 1
  })
}

test "a fault stays caught when the rounds are a minute apart" with scenarios {
  input = """
    run period=60s until=600s
    station A reference drift-bound=20ppm
    station B drift-bound=20ppm
    link x A B out=1.04ms back=1ms
    link y A B delay=1ms
    link z A B delay=1ms
    """
  with_tool(() => {
    report = run_command("", input: input).stdout
    expect report.contains("Suspect links:\n    x\n") and report.count("Round") == 1
  })
}

const three_fibers = """
  station Shore reference
  station Island
  link sea1 Shore Island delay=3ms tolerance=100ns
  link sea2 Shore Island delay=3ms tolerance=200ns
  link sea3 Shore Island delay=3ms tolerance=300ns

  """

test "a second fault doesn't send a station back to the link that it caught" with scenarios {
  input = three_fibers + """
    reroute sea1 at=1s out=3.4ms
    reroute sea3 at=2s out=3.1ms
    run until=5s
    """
  expected = """
    Round 1, at 0s
      Loops: 2 probed, 0 flagged
      Suspect links: none
      Unverifiable links: none
      Timing paths to Shore:
        Island  checked  true bias 0s  Island -sea1- Shore

    Round 2, at 1s
      Loops: 2 probed, 2 flagged, including
        flagged  total -200us  allowance 152ns  Shore -sea2- Island -sea1- Shore
      Suspect links:
        sea1
      Unverifiable links: none
      Timing paths to Shore:
        Island  checked  true bias 0s  Island -sea2- Shore

    Round 3, at 2s
      Loops: 2 probed, 2 flagged, including
        flagged  total -200us  allowance 152ns  Shore -sea2- Island -sea1- Shore
      Suspect links:
        at least 2 of sea1, sea2, sea3 (can't be told apart)
      Unverifiable links: none
      Caught earlier: sea1
      Timing paths to Shore:
        Island  suspect  true bias 0s  Island -sea2- Shore

    No change through round 5.

    """
  with_tool(() => {
    expect run_command("", input: input) == CommandResult { stdout: expected }
  })
}

test "a loose loop doesn't clear a caught link, and a tight one does" with scenarios {
  input = three_fibers + """
    link radio Shore Island delay=2ms tolerance=1ms
    reroute sea1 at=1s out=3.4ms
    outage sea2 from=2s until=4s
    outage sea3 from=2s
    reroute sea1 at=3s out=3ms
    run until=5s
    """
  expected = """
    Round 1, at 0s
      Loops: 3 probed, 0 flagged
      Suspect links: none
      Unverifiable links: none
      Timing paths to Shore:
        Island  checked  true bias 0s  Island -sea1- Shore

    Round 2, at 1s
      Loops: 3 probed, 2 flagged, including
        flagged  total -200us  allowance 152ns  Shore -sea2- Island -sea1- Shore
      Suspect links:
        sea1
      Unverifiable links: none
      Timing paths to Shore:
        Island  checked  true bias 0s  Island -sea2- Shore

    Round 3, at 2s
      Loops: 1 probed, 0 flagged
      Suspect links: none
      Unverifiable links:
        sea2  didn't answer
        sea3  didn't answer
      Caught earlier: sea1
      Timing paths to Shore:
        Island  checked  true bias 0s  Island -radio- Shore

    Round 5, at 4s
      Loops: 2 probed, 0 flagged
      Suspect links: none
      Unverifiable links:
        sea3  didn't answer
      Timing paths to Shore:
        Island  checked  true bias 0s  Island -sea1- Shore

    """
  with_tool(() => {
    expect run_command("", input: input) == CommandResult { stdout: expected }
  })
}

test "an allowance that equals the fault's size doesn't clear the link" with scenarios {
  input = three_fibers + """
    link radio Shore Island delay=2ms tolerance=399896ns
    reroute sea1 at=1s out=3.4ms
    reroute sea1 at=2s out=3ms
    outage sea2 from=2s
    outage sea3 from=2s
    run until=3s
    """
  expected = """
    Round 1, at 0s
      Loops: 3 probed, 0 flagged
      Suspect links: none
      Unverifiable links: none
      Timing paths to Shore:
        Island  checked  true bias 0s  Island -sea1- Shore

    Round 2, at 1s
      Loops: 3 probed, 2 flagged, including
        flagged  total -200us  allowance 152ns  Shore -sea2- Island -sea1- Shore
      Suspect links:
        sea1
      Unverifiable links: none
      Timing paths to Shore:
        Island  checked  true bias 0s  Island -sea2- Shore

    Round 3, at 2s
      Loops: 1 probed, 0 flagged
      Suspect links: none
      Unverifiable links:
        sea2  didn't answer
        sea3  didn't answer
      Caught earlier: sea1
      Timing paths to Shore:
        Island  checked  true bias 0s  Island -radio- Shore

    """
  with_tool(() => {
    expect run_command("", input: input) == CommandResult { stdout: expected }
  })
}

test "an allowance just under the fault's size clears the link" with scenarios {
  input = three_fibers + """
    link radio Shore Island delay=2ms tolerance=399894ns
    reroute sea1 at=1s out=3.4ms
    reroute sea1 at=2s out=3ms
    outage sea2 from=2s
    outage sea3 from=2s
    run until=3s
    """
  expected = """
    Round 1, at 0s
      Loops: 3 probed, 0 flagged
      Suspect links: none
      Unverifiable links: none
      Timing paths to Shore:
        Island  checked  true bias 0s  Island -sea1- Shore

    Round 2, at 1s
      Loops: 3 probed, 3 flagged, including
        flagged  total -200us  allowance 199.999us  Shore -radio- Island -sea1- Shore
      Suspect links:
        sea1
      Unverifiable links: none
      Timing paths to Shore:
        Island  checked  true bias 0s  Island -sea2- Shore

    Round 3, at 2s
      Loops: 1 probed, 0 flagged
      Suspect links: none
      Unverifiable links:
        sea2  didn't answer
        sea3  didn't answer
      Timing paths to Shore:
        Island  checked  true bias 0s  Island -sea1- Shore

    """
  with_tool(() => {
    expect run_command("", input: input) == CommandResult { stdout: expected }
  })
}

test "caught links are named in the order in which they were declared" with scenarios {
  input = """
    station Shore reference
    station Island
    link west Shore Island delay=3ms tolerance=100ns
    link east Shore Island delay=3ms tolerance=200ns
    link sea3 Shore Island delay=3ms tolerance=300ns
    link sea4 Shore Island delay=3ms tolerance=400ns
    reroute east at=0s back=3.1ms
    reroute west at=1s out=3.4ms
    outage east from=2s
    outage sea3 from=2s
    outage sea4 from=2s
    run until=3s
    """
  expected = """
    Round 1, at 0s
      Loops: 3 probed, 1 flagged
        flagged  total -50us  allowance 152ns  Shore -east- Island -west- Shore
      Suspect links:
        east
      Unverifiable links: none
      Timing paths to Shore:
        Island  checked  true bias 0s  Island -west- Shore

    Round 2, at 1s
      Loops: 3 probed, 3 flagged, including
        flagged  total -250us  allowance 152ns  Shore -east- Island -west- Shore
      Suspect links:
        west
        east
      Unverifiable links: none
      Timing paths to Shore:
        Island  checked  true bias 0s  Island -sea3- Shore

    Round 3, at 2s
      Loops: 0 probed, 0 flagged
      Suspect links: none
      Unverifiable links:
        west  no probe got around any of its loops
        east  didn't answer
        sea3  didn't answer
        sea4  didn't answer
      Caught earlier: west, east
      Timing paths to Shore:
        Island  unverifiable  true bias -200us  Island -west- Shore

    """
  with_tool(() => {
    expect run_command("", input: input) == CommandResult { stdout: expected }
  })
}

test "a station that was down forgets, and a link is named while any other holds it"
    with scenarios {
  input = three_fibers + """
    link radio Shore Island delay=2ms tolerance=1ms
    reroute sea1 at=1s out=3.4ms
    outage sea2 from=2s
    outage sea3 from=2s
    outage Island from=2s until=3s
    outage Shore from=4s
    run until=5s
    """
  expected = """
    Round 1, at 0s
      Loops: 3 probed, 0 flagged
      Suspect links: none
      Unverifiable links: none
      Timing paths to Shore:
        Island  checked  true bias 0s  Island -sea1- Shore

    Round 2, at 1s
      Loops: 3 probed, 2 flagged, including
        flagged  total -200us  allowance 152ns  Shore -sea2- Island -sea1- Shore
      Suspect links:
        sea1
      Unverifiable links: none
      Timing paths to Shore:
        Island  checked  true bias 0s  Island -sea2- Shore

    Round 3, at 2s
      Loops: 0 probed, 0 flagged
      Suspect links: none
      Unverifiable links:
        sea1   didn't answer
        sea2   didn't answer
        sea3   didn't answer
        radio  didn't answer
      Caught earlier: sea1
      Timing paths to Shore:
        Island  down

    Round 4, at 3s
      Loops: 1 probed, 0 flagged
      Suspect links: none
      Unverifiable links:
        sea2  didn't answer
        sea3  didn't answer
      Caught earlier: sea1
      Timing paths to Shore:
        Island  checked  true bias -200us  Island -sea1- Shore

    Round 5, at 4s
      Loops: 0 probed, 0 flagged
      Suspect links: none
      Unverifiable links:
        sea1   didn't answer
        sea2   didn't answer
        sea3   didn't answer
        radio  didn't answer
      Timing paths to Shore:
        Shore   down
        Island  no path

    """
  with_tool(() => {
    expect run_command("", input: input) == CommandResult { stdout: expected }
  })
}

test "a checked path over a caught link beats a suspect one" with scenarios {
  input = """
    station Shore reference
    station Island
    station Coast
    link sea1 Shore Island delay=3ms tolerance=100ns
    link sea2 Shore Island delay=3ms tolerance=200ns
    link sea3 Shore Island delay=3ms tolerance=300ns
    link radio Coast Island delay=2ms tolerance=1ms
    link land1 Shore Coast delay=1ms tolerance=100ns
    link land2 Shore Coast delay=1ms tolerance=200ns
    reroute sea1 at=1s out=3.4ms
    outage sea2 from=2s
    outage sea3 from=2s
    reroute land2 at=2s out=1.1ms
    run until=3s
    """
  expected = """
    Round 1, at 0s
      Loops: 4 probed, 0 flagged
      Suspect links: none
      Unverifiable links: none
      Timing paths to Shore:
        Island  checked  true bias 0s  Island -sea1- Shore
        Coast   checked  true bias 0s  Coast -land1- Shore

    Round 2, at 1s
      Loops: 4 probed, 2 flagged, including
        flagged  total -200us  allowance 152ns  Shore -sea2- Island -sea1- Shore
      Suspect links:
        sea1
      Unverifiable links: none
      Timing paths to Shore:
        Island  checked  true bias 0s  Island -sea2- Shore
        Coast   checked  true bias 0s  Coast -land1- Shore

    Round 3, at 2s
      Loops: 2 probed, 1 flagged
        flagged  total 50us  allowance 152ns  Shore -land2- Coast -land1- Shore
      Suspect links:
        at least 1 of land1, land2 (can't be told apart)
      Unverifiable links:
        sea2  didn't answer
        sea3  didn't answer
      Caught earlier: sea1
      Timing paths to Shore:
        Island  checked  true bias -200us  Island -sea1- Shore
        Coast   checked  true bias -200us  Coast -radio- Island -sea1- Shore

    """
  with_tool(() => {
    expect run_command("", input: input) == CommandResult { stdout: expected }
  })
}

test "another link's fault doesn't add to a size, and let a loose loop clear it" with scenarios {
  input = """
    station Shore reference
    station Island
    link sea1 Shore Island delay=3ms tolerance=100ns
    link sea2 Shore Island delay=3ms tolerance=200ns
    link sea3 Shore Island delay=3ms tolerance=300ns
    link sea4 Shore Island delay=3ms tolerance=400ns
    link radio Shore Island delay=1ms tolerance=200us
    reroute sea1 at=0s out=3.4ms
    reroute sea2 at=0s back=3.1ms
    outage radio until=1s
    outage sea1 from=1s
    outage sea3 from=1s
    outage sea4 from=1s
    """
  expected = """
    Round 1, at 0s
      Loops: 3 probed, 3 flagged, including
        flagged  total -250us  allowance 152ns  Shore -sea2- Island -sea1- Shore
      Suspect links:
        sea1
        sea2
      Unverifiable links:
        radio  didn't answer
      Timing paths to Shore:
        Island  checked  true bias 0s  Island -sea3- Shore

    Round 2, at 1s
      Loops: 1 probed, 0 flagged
      Suspect links: none
      Unverifiable links:
        sea1  didn't answer
        sea3  didn't answer
        sea4  didn't answer
      Caught earlier: sea1, sea2
      Timing paths to Shore:
        Island  checked  true bias 0s  Island -radio- Shore

    """
  with_tool(() => {
    expect run_command("", input: input) == CommandResult { stdout: expected }
  })
}

test "a pair can't take a cable's name" with scenarios {
  input = """
    station Shore reference
    station Island
    link sea1 Shore Island delay=3ms cable=north
    link sea2 Shore Island delay=3ms cable=north
    protect north Shore Island limit=50us
    """
  with_tool(() => {
    expect run_command("", input: input) == refusal("line 5: the name north is taken")
  })
}
