// cachediv [--explain] [SCENARIO]
import cli
import io
import system
import ./report
import ./scenario { Scenario }
import ./simulation { Simulation }

// Runs a scenario's tasks while a resource manager divides their cache. Prints the masks that it
// chooses, and each task's change in speed.
data Options {
  scenario: cli.File?,  // the scenario to run, or else standard input
  explain: Bool,        // also print the estimates, missed targets, and why a division was kept
}

Options is cli.Cli { scenario as "SCENARIO" }

// This can reach no clock, no random numbers but the seed's, and no input, so the same scenario
// always prints the same report.
fn run(scenario: Scenario, explains: Bool) uses Stdout {
  names = scenario.names
  var simulation = Simulation(scenario)
  io.write_stdout(report.start(simulation.manager.division, names))
  for epoch in 1..=scenario.epochs {
    samples = simulation.run_epoch()
    if explains {
      io.write_stdout(report.estimates(epoch, samples, names, scenario.geometry.ways))
      io.write_stdout(report.missed_targets(epoch, simulation.outcomes, names))
    }

    // A division that was chosen after the last epoch would never be used.
    if epoch == scenario.epochs { break }
    match simulation.redivide(samples) {
      :changed(proposal) => io.write_stdout(report.change(epoch, proposal, names))
      :kept => if explains {
        io.write_stdout(report.no_change(epoch, simulation.manager.unpaid_change()))
      }
    }
  }

  io.write_stdout(report.speeds(simulation.outcomes, names))
  io.write_stdout(report.targets(simulation.outcomes, names))
  io.write_stdout(report.unsampled(simulation.outcomes, names))
}

fn complain(exit_code: u8, message: Str) -> u8 {
  io.report(exit_code, "cachediv: {system.unquoted_line(message)}")
}

fn main() -> u8 {
  options = cli.read<Options>("cachediv") catch e { return cli.report(e) }
  input = io.reader_or_stdin(options.scenario?.path()).read_all() catch e {
    return complain(2, "{e}")
  }

  text = input.utf8() else return complain(1, "the scenario isn't UTF-8")
  scenario = Scenario.parse(text) catch e {
    return complain(1, if e.line is some(line) { "line {line}: {e.message}" } else { e.message })
  }

  run(scenario, options.explain) catch e {
    // A reader that has seen enough, such as `head`, needs no message.
    return if e.reason is :closed { 141 } else { complain(3, "the output is incomplete: {e}") }
  }

  0
}
