// The commands, their options and their exit codes. end_to_end/ has the reports, by subject.
import server/scenarios { CommandResult }
import ./end_to_end/tool { passing, play, run_tool }

const no_faults = "--stalls 0 --crashes 0 --partitions 0"

test "a random run lists its faults, its replays and its checks" with scenarios {
  result = run_tool("random 1 --requests 100")
  expect result.exit_code == 0
  for part in [" crashes\n", " is removed", ": replayed by n", "ok      the survivors finished"] {
    expect result.stdout.contains(part)
  }
}

// This notices a change in what the workload draws, such as no draw for a chance of 0%.
test "a seed gives the run that it always has" with scenarios {
  report = """
    History
          0.9ms  n2 stalls for 8.086ms
          8.1ms  n4 is cut off from n3 for 103.961ms
          9.0ms  n2 resumes
         11.1ms  n1 crashes
        113.8ms  n1 is removed, as its lease has expired; epoch 1 begins

    Replayed writes
      sample-0 v2.n4 (rack-3): replayed by n0, n2, n3; finished by its author at 143.8ms

    Totals
      reads: 1 done
      updates: 1 unanswered
      writes: 2 done
      survivors: n0, n2, n3, n4
    """

  expect run_tool("random 1 --requests 4 --writes 0 --stalls 1 --partitions 0 --cuts 1")
    == passing(report)
}

test "a random run may crash more nodes than it starts with, if enough join" with scenarios {
  result = run_tool("random 1 --requests 100 --nodes 3 --joins 5 --crashes 7")
  expect result.exit_code == 0 and result.stdout.contains("ok      no newcomer served")
  expect result.stdout.count(" asks to join\n") == 5 and result.stdout.count(" crashes\n") == 7
}

test "--show chooses how much of the history is printed" with scenarios {
  for level, detail in Detail.all {
    shown = run_tool("random --requests 10 --show {detail.name}").stdout
    expect shown.contains("is asked #0") == (level >= 1)
    expect shown.contains("sends INV") == (level >= 2)
  }
}

test "a sweep prints a line for each seed" with scenarios {
  line = "5 survivors, 0 replayed writes, ok"
  expect run_tool("sweep 7 8 --requests 20 --loss 0 {no_faults}")
    == CommandResult { stdout: "seed 7: {line}\nseed 8: {line}\n2 passed, 0 failed\n" }
}

test "a run that fails a check exits with 1" with scenarios {
  command = each("random 1", "sweep 1 1")
  result = run_tool("{command} --nodes 2 --requests 1 --writes 100 --loss 100 {no_faults}")
  expect result.exit_code == 1 and result.stdout.contains("still unreadable")
}

const silent = "--nodes 3 --loss 100 --requests 0 {no_faults}"

test "a run that gives up says so at the end of its totals" with scenarios {
  report = """
    History
      none

    Replayed writes
      none

    Totals
      survivors: n0, n1, n2
      gave up: at 11055.0ms, before the nodes had settled
    """

  expect run_tool("random {silent}") == passing(report)
}

test "a sweep says which seeds gave up, and counts them by their checks" with scenarios {
  line = "3 survivors, 0 replayed writes, gave up, ok"
  expect run_tool("sweep 1 2 {silent}")
    == CommandResult { stdout: "seed 1: {line}\nseed 2: {line}\n2 passed, 0 failed\n" }

  failed = run_tool("sweep 1 1 --nodes 2 --requests 1 --writes 100 --loss 100 {no_faults}")
  expect failed.exit_code == 1 and failed.stdout.contains(" writes, gave up, FAILED: ")
  expect failed.stdout.ends_with("\n0 passed, 1 failed\n")
}

test "a script that's missing exits with 2" with scenarios {
  expect run_tool("run x")
    == CommandResult { exit_code: 2, stderr: "hermes: \"x\": no such file or folder\n" }
}

test "a wrong script exits with 2, and gives the line and the mistake" with scenarios {
  (script, complaint) = each(
    ("nodes 2\n0s n1 cut n1 1s", "line 2: a node can't be cut off from itself"),
    (
      "nodes 3\n25ms n0 crash\n205ms n3 join\n300ms n0 join\n",
      "line 4: a node that joins must have the next unused number",
    ),
    (
      "nodes 3\n100ms n3 join\n50ms n3 read oat\n",
      "line 3: this names a node that hasn't joined by then",
    ),
    (
      "nodes 2\n0ms n0 read oat within 5ms\n1ms n0 write oat shelf-1 within 5ms\n",
      "line 3: a plain write takes no `within`",
    ),
    (
      "nodes 1000\n0ms n0 read oat\n5ms n1000 join\n",
      "line 3: a run may have at most 1,000 nodes, counting newcomers",
    ),
    (
      "nodes 3\n0ms n0 write oat shelf-1\n167h n1 stall 61m\n",
      "line 3: a step must begin and end within 168h",
    ),
  )

  expect play(script) == CommandResult { exit_code: 2, stderr: "hermes: {complaint}\n" }
}

test "a wrong command line exits with 2" with scenarios {
  (arguments, complaint) = each(
    ("random --nodes 0", "--nodes"),
    ("random --nodes 2 --crashes 2", "must leave at least one node"),
    ("random --nodes 3 --joins 5 --crashes 8", "must leave at least one node"),
    ("random --requests 1", "more faults than requests"),
    ("random --loss 101", "--loss"),
    ("random --lease 0s", "at least 1ms"),
    ("random --deadline 999us", "at least 1ms"),
    ("sweep 1 2 --deadline 0s", "at least 1ms"),
    ("sweep 2 1", "above the last"),
    ("sweep 1 2 --show faults", "no --show"),
  )

  result = run_tool(arguments)
  expect result.exit_code == 2 and result.stdout == "" and result.stderr.contains(complaint)
}

test "an option that's over a limit exits with 2, and gives the limit" with scenarios {
  command = each("random", "sweep 1 2")
  (options, complaint) = each(
    ("--max-gap 61m", "--max-gap: must be at most 1h"),
    ("--lease 3600001ms", "--lease: must be at most 1h"),
    ("--max-delay 61m", "--max-delay: must be at most 1h"),
    ("--max-delay 36000y", "--max-delay: must be at most 1h"),
    ("--nodes 1001", "--nodes must be 1 to 1000"),
    ("--joins 100000000000", "at most 1,000 nodes"),
    ("--nodes 999 --joins 2", "at most 1,000 nodes"),
  )

  result = run_tool("{command} {options} --requests 0 {no_faults}")
  expect result.exit_code == 2 and result.stdout == "" and result.stderr.contains(complaint)
}

test "options may reach their limits, and a deadline has none" with scenarios {
  options = each("--lease 1h", "--max-gap 1h", "--deadline 36000y")
  expect run_tool("sweep 1 1 {options} --requests 0 {no_faults}").exit_code == 0
}
