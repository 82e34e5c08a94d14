// Runs the real main on a simulated machine, for main.tests and the tests in cases/.
import server/scenarios { CommandResult, run_command }
import ../main

const saved_reports = embed "../cases/reports/"

pub fn with_tool(scene: fn()) { scenarios.run(main.main, autostart: false, scene: scene) }

pub fn run_on(input: Str, arguments: Str = "") -> CommandResult {
  var outcome = CommandResult {}
  with_tool(() => { outcome = run_command(arguments, input: input) })
  outcome
}

pub fn refusal(message: Str) -> CommandResult {
  CommandResult { exit_code: 2, stderr: "clockloops: {message}\n" }
}

// The lines of each round that was printed, without their indentation.
pub type Report { rounds: List<List<Text>> }

// Expects the command to have printed exactly cases/reports/NAME.out. Returns that report, so that
// the test can go on to the lines that it's about.
pub fn expect_report(name: Str, outcome: CommandResult) -> Report {
  (_, saved) =
    saved_reports.first_where(file => file.0 == "{name}.out") else panic("no report has that name")
  expect outcome == CommandResult { stdout: saved.utf8_lossy() }
  rounds = outcome.stdout.split_text("\n\n")
  Report { rounds: rounds.map(round => round.lines().map(line => Text(line.trim()))) }
}

pub fn Report.round(self, number: Int) -> List<Text> {
  @rounds.first_where(lines => lines[0].starts_with("Round {number},"))
    else panic("that round wasn't printed")
}

// The rest of this file is the lines that several cases start with.

pub const two_fibers =
  "station A reference\nstation B\nlink x A B delay=1ms\nlink y A B delay=2ms jitter=1us\n"

pub const three_fibers = """
  station Shore reference
  station Island
  link sea1 Shore Island delay=3ms tolerance=100ns
  link sea2 Shore Island delay=3ms tolerance=200ns
  link sea3 Shore Island delay=3ms tolerance=300ns

  """

// Both of the ways from S to R total 300ns, but the longer one has the smaller allowances.
pub const tied_routes = """
  station R reference
  station S
  station A
  station B
  station X
  station Y
  station Z
  link a S A delay=1ms tolerance=100ns
  link b A B delay=1ms tolerance=100ns
  link c B R delay=1ms tolerance=100ns
  link w S X out=1000074ns back=1ms tolerance=75ns
  link x X Y out=1000074ns back=1ms tolerance=75ns
  link y Y Z out=1000074ns back=1ms tolerance=75ns
  link z Z R out=1000074ns back=1ms tolerance=75ns

  """
