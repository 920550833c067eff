import server/scenarios { CommandResult, run_command, write_file }

const examples = embed "../examples/"
const crashed_writer_report: [u8] = embed "../test/crashed-writer.out"

fn with_tool(scene: fn()) {
  scenarios.run(main, autostart: false, () => {
    for (name, contents) in examples { write_file(name, contents) }
    scene()
  })
}

test "the survivors finish a crashed author's write" with scenarios {
  with_tool(() => {
    expect run_command("run crashed-writer.txt")
      == CommandResult { stdout: crashed_writer_report.utf8_lossy() }
  })
}

test "each other example shows what its comment says" with scenarios {
  (name, exit_code, line) = each(
    ("competing-updates", 0, "#1: maize-4 v3.n1 lost to a concurrent write"),
    ("competing-updates", 0, "#3: outdated, since maize-4 is at v3.n2"),
    ("competing-updates", 0, "updates: 1 done, 1 lost, 1 outdated"),
    ("stalled-writer", 0, "n0 answers #2: refused"),
    ("stopped-clock", 1, "n0 answered rice-9 v2.n0, though v4.n1 had completed"),
    ("stopped-clock", 1, "at 101ms, n0 was removed with 100ms of its lease left"),
  )

  with_tool(() => {
    result = run_command("run {name}.txt")
    expect result.exit_code == exit_code and result.stdout.contains(line)
  })
}

test "a run shows what its last faults lead to" with scenarios {
  (script, exit_code, line) = each(
    ("0ms n1 freeze 95ms", 1, "at 101ms, n1 was removed with 94ms of its lease left"),
    ("0ms n0 isolate 1005ms\n0ms n1 isolate 1005ms", 0, "survivors: n0\n"),
    ("0ms n1 freeze 300ms\n300ms n1 write oat bench\n300ms n1 read oat", 1, "reads: 1 refused"),
  )

  with_tool(() => {
    write_file("x", "nodes 2\n{script}")
    result = run_command("run x")
    expect result.exit_code == exit_code and result.stdout.contains(line)
  })
}

test "a script that's missing or wrong exits with 2" with scenarios {
  with_tool(() => {
    expect run_command("run x")
      == CommandResult { exit_code: 2, stderr: "hermes: \"x\": no such file or folder\n" }

    write_file("x", "nodes 2\n0s n1 cut n1 1s")
    stderr = "hermes: line 2: a node can't be cut off from itself\n"
    expect run_command("run x") == CommandResult { exit_code: 2, stderr }
  })
}

const calm = "--stalls 0 --crashes 0 --partitions 0"

test "a random run lists its faults, its replays and its checks" with scenarios {
  with_tool(() => {
    result = run_command("random 1 --requests 100")
    expect result.exit_code == 0
    for part in [" crashes\n", " is removed", ": replayed by n", "ok      the survivors finished"] {
      expect result.stdout.contains(part)
    }
  })
}

test "--show chooses how much of the history is printed" with scenarios {
  with_tool(() => {
    for level, detail in Detail.all {
      shown = run_command("random --requests 10 --show {detail.name}").stdout
      expect shown.contains("is asked #0") == (level >= 1)
      expect shown.contains("sends INV") == (level >= 2)
    }
  })
}

test "a sweep prints a line for each seed" with scenarios {
  line = "5 survivors, 0 replayed writes, ok"
  with_tool(() => {
    expect run_command("sweep 7 8 --requests 20 --loss 0 {calm}")
      == CommandResult { stdout: "seed 7: {line}\nseed 8: {line}\n2 passed, 0 failed\n" }
  })
}

test "a run that fails a check exits with 1" with scenarios {
  command = each("random 1", "sweep 1 1")
  with_tool(() => {
    result = run_command("{command} --nodes 2 --requests 1 --writes 100 --loss 100 {calm}")
    expect result.exit_code == 1 and result.stdout.contains("still unreadable")
  })
}

test "a wrong command line exits with 2" with scenarios {
  (arguments, complaint) = each(
    ("random --nodes 0", "--nodes"),
    ("random --nodes 2 --crashes 2", "must leave at least one node"),
    ("random --requests 1", "more faults than requests"),
    ("random --loss 101", "--loss"),
    ("random --lease 0s", "at least 1ms"),
    ("sweep 2 1", "above the last"),
    ("sweep 1 2 --show faults", "no --show"),
  )

  with_tool(() => {
    result = run_command(arguments)
    expect result.exit_code == 2 and result.stdout == "" and result.stderr.contains(complaint)
  })
}
