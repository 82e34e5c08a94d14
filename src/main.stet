// clockloops [SCENARIO] [--seed N] [--loops]
import cli
import io
import system
import ./protection { Status }
import ./report { Reporter }
import ./scenario { Scenario }
import ./scenario_file
import ./simulation { Simulation }
import ./units { show_time }

// Simulates substations that total their clock offsets around loops, and reports the suspect links,
// the unverifiable links, each station's timing path and whether each pair's protection may run.
// With no SCENARIO, it reads standard input.
data Options {
  file: cli.FileOrDash?,
  seed: u64 = 1,  // picks the jitter, the start times and any drift that isn't given
  loops: Bool,    // list every loop of every round
}

Options is cli.Cli { file as "SCENARIO" }

fn read_scenario(file: cli.FileOrDash?) -> Scenario {
  bytes = io.reader_or_stdin(file?.path()).read_all()
  text = bytes.utf8()
    else fail scenario_file.Invalid { line: none, reason: "the scenario isn't UTF-8" }
  scenario_file.parse(text)
}

// Prints each round whose conclusions differ from those of the round before.
fn print_rounds(scenario: Scenario, options: Options, print: fn([u8]) fails io.Error) {
  var simulated = Simulation.new(scenario, options.seed)
  reporter = Reporter.new(scenario)
  var previous = "", last_printed = 0, statuses = List<Status>()
  for index in 0..scenario.round_count {
    round = simulated.run_round(index)
    statuses = protection.decide_all(scenario, round, statuses)
    conclusions = reporter.conclusions(round, statuses)
    if conclusions.gist == previous and not options.loops { continue }
    if index > 0 { print("\n") }
    print("Round {index + 1}, at {show_time(round.start)}\n")
    print(reporter.evidence(round.findings, options.loops) + conclusions.text)
    previous = conclusions.gist
    last_printed = index + 1
  }

  if last_printed < scenario.round_count {
    print("\nNo change through round {scenario.round_count}.\n")
  }
}

pub fn main() -> u8 {
  options = cli.read<Options>("clockloops") catch e { return cli.report(e) }
  scenario = read_scenario(options.file) catch e {
    return match e {
      io.Error(error) => io.report(2, "clockloops: {error}")
      scenario_file.Invalid(invalid) => {
        place = if invalid.line is some(line) { "line {line}: " } else { "" }
        io.report(2, "clockloops: {system.unquoted_line(place + invalid.reason)}")
      }
    }
  }

  io.with_stdout(print => print_rounds(scenario, options, print)) catch e {
    return io.report(3, "clockloops: the output is incomplete: {e}")
  }

  0
}
