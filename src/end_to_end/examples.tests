// The scripts in examples/.
import server/scenarios { CommandResult }
import ./tool { run_tool }

const crashed_writer_report: [u8] = embed "../../test/crashed-writer.out"

test "the survivors finish a crashed author's write" with scenarios {
  expect run_tool("run crashed-writer.txt")
    == CommandResult { stdout: crashed_writer_report.utf8_lossy() }
}

test "each other example shows what its comment says" with scenarios {
  (name, exit_code, line) = each(
    ("competing-updates", 0, "#1: maize-4 v3.n1 lost to a concurrent write"),
    ("competing-updates", 0, "#3: outdated, since maize-4 is at v3.n2"),
    ("competing-updates", 0, "updates: 1 done, 1 lost, 1 outdated"),
    ("replaced-nodes", 0, "n2 answers #1: refused, as it hasn't caught up"),
    ("replaced-nodes", 0, "122.0ms  n2 has caught up"),
    ("replaced-nodes", 0, "n3 answers #2: found oat v2.n0 (shelf-1)"),
    ("stalled-writer", 0, "n0 answers #2: refused"),
    ("stopped-clock", 1, "n0 answered rice-9 v2.n0, though v4.n1 had completed"),
    ("stopped-clock", 1, "at 101ms, n0 was removed with 100ms of its lease left"),
  )

  result = run_tool("run {name}.txt")
  expect result.exit_code == exit_code and result.stdout.contains(line)
}
