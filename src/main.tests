// These tests run the real main on a simulated machine.
import server/scenarios { CommandResult, run_command, start_command }

const undersea: [u8] = embed "../examples/undersea.txt"
const undersea_report: [u8] = embed "../examples/undersea.out"

const pair =
  "station A reference\nstation B\nlink x A B delay=1ms\nlink y A B delay=2ms jitter=1us\n"

fn with_tool(scene: fn()) {
  scenarios.run(main, autostart: false, files: [("undersea", undersea.utf8_lossy())], scene)
}

fn refusal(message: Str) -> CommandResult {
  CommandResult { exit_code: 2, stderr: "clockloops: {message}\n" }
}

test "the example, from a file or from standard input" with scenarios {
  with_tool(() => {
    expected = CommandResult { stdout: undersea_report.utf8_lossy() }
    expect run_command("undersea") == expected
    expect run_command("", input: undersea.utf8_lossy()) == expected
    expect run_command("-", input: undersea.utf8_lossy()) == expected
  })
}

test "--loops lists every round, and --seed changes the jitter" with scenarios {
  with_tool(() => {
    listed = run_command("--loops", input: pair + "run until=3s").stdout
    expect listed.count("passed  total") == 3 and listed.contains("Round 3, at 2s\n")
    expect run_command("--loops --seed 2", input: pair + "run until=3s").stdout != listed
  })
}

test "a reference on its own has nothing to report" with scenarios {
  with_tool(() => {
    expect run_command("", input: "station A reference").stdout == """
      Round 1, at 0s
        Loops: 0 probed, 0 flagged
        Suspect links: none
        Unverifiable links: none
        Timing paths to A: none

      """
  })
}

test "a scenario that can't be read is refused" with scenarios {
  with_tool(() => {
    expect run_command("x") == refusal("\"x\": no such file or folder")
    expect run_command("", input: "") == refusal("no station is the reference")
    expect run_command("", input: pair + "outage z")
      == refusal("line 5: z isn't declared above this line")
    scenarios.write_file("binary", [u8(0xff)])
    expect run_command("binary") == refusal("the scenario isn't UTF-8")
  })
}

test "a reader that goes away ends the tool with 141" with scenarios {
  with_tool(() => {
    process = start_command("undersea")
    process.close_output()
    expect process.wait_for_exit(1m) == 141
  })
}

test "a tie between paths isn't broken anew in each round" with scenarios {
  input = """
    run until=30s
    station A reference drift-bound=2ppm
    station B drift-bound=2ppm
    station C drift-bound=2ppm
    station D drift-bound=2ppm
    link ab A B delay=1ms jitter=200ns
    link bc B C delay=1ms jitter=200ns
    link cd C D delay=1ms jitter=200ns
    link da D A delay=1ms jitter=200ns
    """
  with_tool(() => {
    expect run_command("", input: input).stdout.count("Round") == 1
  })
}

test "a fault stays caught when the rounds are a minute apart" with scenarios {
  input = """
    run period=60s until=600s
    station A reference drift-bound=20ppm
    station B drift-bound=20ppm
    link x A B out=1.04ms back=1ms
    link y A B delay=1ms
    link z A B delay=1ms
    """
  with_tool(() => {
    report = run_command("", input: input).stdout
    expect report.contains("Suspect links:\n    x\n") and report.count("Round") == 1
  })
}
