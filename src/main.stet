// lessons [OPTIONS] SCENARIO
//
// Simulates the scenario, and reports when each lesson became usable.
import cli
import io
import json
import system
import ./report
import ./scenario
import ./simulation

// Simulates a school that sends its lessons by satellite link and mailed drives.
data Options {
  scenario: cli.FileOrDash,  // a JSON file, or - for standard input
  seed: Int?,                // use this seed for random losses, in place of the scenario's
  events: Bool,              // list what happened each day, before the report
  json: Bool,                // print the results and the events as JSON
}

Options is cli.Cli { scenario as "SCENARIO" }

fn main() -> u8 {
  options = cli.read<Options>("lessons") catch e { return cli.report(e) }
  source = io.reader_or_stdin(options.scenario.path()).read_all() catch e {
    return io.report(2, "lessons: {e}")
  }

  var given = scenario.parse(source) catch e {
    return io.report(1, "lessons: {system.unquoted_line(e.message)}")
  }

  if options.seed is some(seed) { given.seed = seed }

  outcome = simulation.run(given)
  output = if options.json {
    json.encode(outcome) + "\n"
  } else if options.events {
    report.timeline(outcome) + "\n" + report.render(outcome)
  } else {
    report.render(outcome)
  }

  io.with_stdout(add => add(output)) catch e {
    return io.report(3, "lessons: the output is incomplete: {e}")
  }

  0
}
