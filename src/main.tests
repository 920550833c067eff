import server/scenarios { CommandResult, run_command }

fn with_tool(scene: fn()) { scenarios.run(main, autostart: false, scene) }

const calm = "--stalls 0 --crashes 0 --partitions 0"

test "a random run lists its faults, its replays and its checks" with scenarios {
  with_tool(() => {
    result = run_command("random 1 --requests 100")
    expect result.exit_code == 0
    for part in [" crashes\n", " is removed", ": replayed by n", "ok      the survivors finished"] {
      expect result.stdout.contains(part)
    }
  })
}

test "--show chooses how much of the history is printed" with scenarios {
  with_tool(() => {
    for level, detail in Detail.all {
      shown = run_command("random --requests 10 --show {detail.name}").stdout
      expect shown.contains("is asked #0") == (level >= 1)
      expect shown.contains("sends INV") == (level >= 2)
    }
  })
}

test "a sweep prints a line for each seed" with scenarios {
  line = "5 survivors, 0 replayed writes, ok"
  with_tool(() => {
    expect run_command("sweep 7 8 --requests 20 --loss 0 {calm}")
      == CommandResult { stdout: "seed 7: {line}\nseed 8: {line}\n2 passed, 0 failed\n" }
  })
}

test "a run that fails a check exits with 1" with scenarios {
  command = each("random 1", "sweep 1 1")
  with_tool(() => {
    result = run_command("{command} --nodes 2 --requests 1 --writes 100 --loss 100 {calm}")
    expect result.exit_code == 1 and result.stdout.contains("still unreadable")
  })
}

test "a wrong command line exits with 2" with scenarios {
  (arguments, complaint) = each(
    ("random --nodes 0", "--nodes"),
    ("random --nodes 2 --crashes 2", "must leave at least one node"),
    ("random --requests 1", "more faults than requests"),
    ("random --loss 101", "--loss"),
    ("random --lease 0s", "at least 1ms"),
    ("sweep 2 1", "above the last"),
    ("sweep 1 2 --show faults", "no --show"),
  )

  with_tool(() => {
    result = run_command(arguments)
    expect result.exit_code == 2 and result.stdout == "" and result.stderr.contains(complaint)
  })
}
