// The command line. It exits with 1 if a history breaks a rule, and with 2 if it can't start.
import cli
import ./checker
import ./report { Detail }
import ./simulation/scenario { Scenario }
import ./simulation/simulator
import ./workload { Workload }

// Simulates replicas of sample records under the Hermes protocol, and checks what they did.
data Options {
  show: Detail?,  // how much of the history to print
  command: Command,
}

type Command =
  | random(seed: Int?, Workload)  // run one random scenario
  // run one for each seed
  | sweep(first_seed: Int, last_seed: Int, Workload)

Options is cli.Cli { show as "--show", command as "COMMAND" }

fn run_once(scenario: Scenario, detail: Detail) -> u8 {
  history = simulator.run(scenario)
  violations = checker.check(history)
  Console.print(report.full(history, violations, detail))
  if violations.is_empty() { 0 } else { 1 }
}

fn sweep(workload: Workload, first_seed: Int, last_seed: Int) -> u8 {
  var passed = 0, failed = 0
  for seed in first_seed..=last_seed {
    history = simulator.run(workload.scenario(seed))
    violations = checker.check(history)
    Console.print("seed {seed}: {report.one_line(history, violations)}")
    if violations.is_empty() { passed += 1 } else { failed += 1 }
  }

  Console.print("{passed} passed, {failed} failed")
  if failed == 0 { 0 } else { 1 }
}

fn main() -> u8 {
  options = cli.read<Options>("hermes") catch e { return cli.report(e) }
  match options.command {
    :random(seed, workload) => run_once(workload.scenario(seed else 1), options.show else :faults)
    :sweep(_, _, _) if options.show is not none => {
      cli.report(cli.invalid("hermes", "a sweep prints no history, so it takes no --show"))
    }
    :sweep(first, last, _) if first > last => {
      cli.report(cli.invalid("hermes", "the first seed is above the last"))
    }
    :sweep(first, last, workload) => sweep(workload, first, last)
  }
}
