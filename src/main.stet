// The command line. It exits with 1 if a history breaks a rule, and with 2 if it can't start.
import cli
import io
import ./checker
import ./report { Detail }
import ./script
import ./simulation/scenario { Scenario }
import ./simulation/simulator
import ./workload { Workload }

// Simulates replicas of sample records under the Hermes protocol, and checks what they did.
data Options {
  show: Detail?,  // how much of the history to print
  command: Command,
}

type Command =
  | run(script: cli.File)                   // run a scenario from a file
  | random(seed: Int?, Workload)            // run a random scenario
  | sweep(first: Int, last: Int, Workload)  // run one for each seed in a range

Options is cli.Cli { show as "--show", command as "COMMAND" }

fn run_once(scenario: Scenario, detail: Detail) -> u8 {
  history = simulator.run(scenario)
  violations = checker.check(history)
  Console.print(report.full(history, violations, detail))
  if violations.is_empty() { 0 } else { 1 }
}

fn run_script(path: Path, detail: Detail) -> u8 {
  text = io.read_text(path) catch e { return io.report(2, "hermes: {e}") }
  scenario = script.parse(text) catch bad {
    return io.report(2, "hermes: line {bad.number}: {bad.problem.message}")
  }

  run_once(scenario, detail)
}

fn sweep(workload: Workload, first_seed: Int, last_seed: Int) -> u8 {
  var passed = 0, failed = 0
  for seed in first_seed..=last_seed {
    history = simulator.run(workload.scenario(seed))
    violations = checker.check(history)
    Console.print("seed {seed}: {report.one_line(history, violations)}")
    if violations.is_empty() { passed += 1 } else { failed += 1 }
  }

  Console.print("{passed} passed, {failed} failed")
  if failed == 0 { 0 } else { 1 }
}

pub fn main() -> u8 {
  options = cli.read<Options>("hermes") catch e { return cli.report(e) }
  match options.command {
    :run(file) => run_script(file.path(), options.show else :requests)
    :random(seed, workload) => run_once(workload.scenario(seed else 1), options.show else :faults)
    :sweep(_, _, _) if options.show is not none => {
      cli.report(cli.invalid("hermes", "a sweep prints no history, so it takes no --show"))
    }
    :sweep(first, last, _) if first > last => {
      cli.report(cli.invalid("hermes", "the first seed is above the last"))
    }
    :sweep(first, last, workload) => sweep(workload, first, last)
  }
}
