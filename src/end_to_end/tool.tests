// How the tests run the whole program, on a simulated machine.
import server/scenarios { CommandResult, run_command, write_file }
import /src/main as program
import /src/report { Detail }

const examples = embed "../../examples/"

// The machine has the examples, and any `script` as script.txt.
pub fn run_tool(arguments: Str, script: Str? = none) -> CommandResult {
  var result = CommandResult {}
  scenarios.run(program.main, autostart: false, () => {
    for (name, contents) in examples { write_file(name, contents) }
    if script is some(text) { write_file("script.txt", text) }
    result = run_command(arguments)
  })

  result
}

pub fn play(script: Str, show: Detail? = none) -> CommandResult {
  option = if show is some(detail) { " --show {detail.name}" } else { "" }
  run_tool("run script.txt{option}", script)
}

const usual_checks = """
  Checks
    ok      no replica answered from an invalidated copy
    ok      no answer was older than one given before its request began
    ok      at most one conditional update of each version succeeded
    ok      no conditional update overwrote a write that it hadn't seen
    ok      every read returned a real write, and never a lost update
    ok      no node was removed during its lease, or served a client afterwards
    ok      the survivors finished every write, and agree
  """

const newcomer_check = "  ok      no newcomer served a client before it had caught up\n"

// The result of a run that prints these sections, and then passes every check.
pub fn passing(sections: Str, has_newcomer: Bool = false) -> CommandResult {
  last_check = if has_newcomer { newcomer_check } else { "" }
  CommandResult { stdout: "{sections}\n\n{usual_checks}\n{last_check}" }
}
