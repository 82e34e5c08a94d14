// The command's options, input and exit codes. cases/ has its reports, by the rules that they show.
import server/scenarios { CommandResult, run_command, start_command }
import ./testing/command { expect_report, refusal, run_on, two_fibers, with_tool }

const undersea: [u8] = embed "../examples/undersea.txt"
const undersea_report: [u8] = embed "../examples/undersea.out"

with scenarios

test "the example, from a file or from standard input" {
  with_tool(() => {
    scenarios.write_file("undersea", undersea)
    expected = CommandResult { stdout: undersea_report.utf8_lossy() }
    expect run_command("undersea") == expected
    expect run_command("", input: undersea.utf8_lossy()) == expected
    expect run_command("-", input: undersea.utf8_lossy()) == expected
  })
}

test "--loops lists every round, and --seed changes the jitter" {
  listed = run_on(two_fibers + "run until=3s", "--loops").stdout
  expect listed.count("passed  total") == 3 and listed.contains("Round 3, at 2s\n")
  expect run_on(two_fibers + "run until=3s", "--loops --seed 2").stdout != listed
}

test "a reference on its own has nothing to report" {
  expect run_on("station A reference").stdout == """
    Round 1, at 0s
      Loops: 0 probed, 0 flagged
      Suspect links: none
      Unverifiable links: none
      Timing paths to A: none

    """
}

test "a run includes the round that it ends in" {
  input = "station Grid reference\nrun period=250ms until=1.1s\n"
  outcome = run_on(input, "- --seed 7")
  _ = expect_report("lone_reference", outcome)
  expect outcome.stdout.ends_with("No change through round 5.\n")
}

test "a clock that drifts beyond its own bound is refused" {
  input = """
    station A reference
    station B drift=-2001ppb drift-bound=2ppm
    link x A B delay=1ms
    """
  expect run_on(input) == refusal("line 2: drift= is beyond this station's drift-bound=")
}

test "a scenario that can't be read is refused" {
  with_tool(() => {
    expect run_command("x") == refusal("\"x\": no such file or folder")
    expect run_command("", input: "") == refusal("no station is the reference")
    expect run_command("", input: two_fibers + "outage z")
      == refusal("line 5: z isn't declared above this line")
    scenarios.write_file("binary", [u8(0xff)])
    expect run_command("binary") == refusal("the scenario isn't UTF-8")
  })
}

test "a reader that goes away ends the tool with 141" {
  with_tool(() => {
    scenarios.write_file("undersea", undersea)
    process = start_command("undersea")
    process.close_output()
    expect process.wait_for_exit(1m) == 141
  })
}
