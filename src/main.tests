import server/scenarios { CommandResult }
import ./end_to_end/tool { no_faults, passing, play, run_tool }

const crashed_writer_report: [u8] = embed "../test/crashed-writer.out"

test "the survivors finish a crashed author's write" with scenarios {
  expect run_tool("run crashed-writer.txt")
    == CommandResult { stdout: crashed_writer_report.utf8_lossy() }
}

test "each other example shows what its comment says" with scenarios {
  (name, exit_code, line) = each(
    ("competing-updates", 0, "#1: maize-4 v3.n1 lost to a concurrent write"),
    ("competing-updates", 0, "#3: outdated, since maize-4 is at v3.n2"),
    ("competing-updates", 0, "updates: 1 done, 1 lost, 1 outdated"),
    ("replaced-nodes", 0, "n2 answers #1: refused, as it hasn't caught up"),
    ("replaced-nodes", 0, "122.0ms  n2 has caught up"),
    ("replaced-nodes", 0, "n3 answers #2: found oat v2.n0 (shelf-1)"),
    ("stalled-writer", 0, "n0 answers #2: refused"),
    ("stopped-clock", 1, "n0 answered rice-9 v2.n0, though v4.n1 had completed"),
    ("stopped-clock", 1, "at 101ms, n0 was removed with 100ms of its lease left"),
  )

  result = run_tool("run {name}.txt")
  expect result.exit_code == exit_code and result.stdout.contains(line)
}

test "a run shows what its last faults lead to" with scenarios {
  (script, exit_code, line) = each(
    ("0ms n1 freeze 95ms", 1, "at 101ms, n1 was removed with 94ms of its lease left"),
    ("0ms n0 isolate 1005ms\n0ms n1 isolate 1005ms", 0, "survivors: n0, n1\n"),
    ("0ms n0 isolate 1005ms\n0ms n1 isolate 1105ms", 0, "survivors: n0\n"),
    ("0ms n1 freeze 300ms\n300ms n1 write oat bench\n300ms n1 read oat", 1, "reads: 1 refused"),
  )

  result = play("nodes 2\n{script}")
  expect result.exit_code == exit_code and result.stdout.contains(line)
}

test "a script that's missing or wrong exits with 2" with scenarios {
  expect run_tool("run x")
    == CommandResult { exit_code: 2, stderr: "hermes: \"x\": no such file or folder\n" }

  stderr = "hermes: line 2: a node can't be cut off from itself\n"
  expect play("nodes 2\n0s n1 cut n1 1s") == CommandResult { exit_code: 2, stderr }
}

test "a random run lists its faults, its replays and its checks" with scenarios {
  result = run_tool("random 1 --requests 100")
  expect result.exit_code == 0
  for part in [" crashes\n", " is removed", ": replayed by n", "ok      the survivors finished"] {
    expect result.stdout.contains(part)
  }
}

test "a random run may crash more nodes than it starts with, if enough join" with scenarios {
  result = run_tool("random 1 --requests 100 --nodes 3 --joins 5 --crashes 7")
  expect result.exit_code == 0 and result.stdout.contains("ok      no newcomer served")
  expect result.stdout.count(" asks to join\n") == 5 and result.stdout.count(" crashes\n") == 7
}

test "--show chooses how much of the history is printed" with scenarios {
  for level, detail in Detail.all {
    shown = run_tool("random --requests 10 --show {detail.name}").stdout
    expect shown.contains("is asked #0") == (level >= 1)
    expect shown.contains("sends INV") == (level >= 2)
  }
}

test "a sweep prints a line for each seed" with scenarios {
  line = "5 survivors, 0 replayed writes, ok"
  expect run_tool("sweep 7 8 --requests 20 --loss 0 {no_faults}")
    == CommandResult { stdout: "seed 7: {line}\nseed 8: {line}\n2 passed, 0 failed\n" }
}

test "a run that fails a check exits with 1" with scenarios {
  command = each("random 1", "sweep 1 1")
  result = run_tool("{command} --nodes 2 --requests 1 --writes 100 --loss 100 {no_faults}")
  expect result.exit_code == 1 and result.stdout.contains("still unreadable")
}

test "a wrong command line exits with 2" with scenarios {
  (arguments, complaint) = each(
    ("random --nodes 0", "--nodes"),
    ("random --nodes 2 --crashes 2", "must leave at least one node"),
    ("random --nodes 3 --joins 5 --crashes 8", "must leave at least one node"),
    ("random --requests 1", "more faults than requests"),
    ("random --loss 101", "--loss"),
    ("random --lease 0s", "at least 1ms"),
    ("random --deadline 999us", "at least 1ms"),
    ("sweep 1 2 --deadline 0s", "at least 1ms"),
    ("sweep 2 1", "above the last"),
    ("sweep 1 2 --show faults", "no --show"),
  )

  result = run_tool(arguments)
  expect result.exit_code == 2 and result.stdout == "" and result.stderr.contains(complaint)
}

test "a newcomer refuses, catches up, and then serves like any member" with scenarios {
  script = """
    nodes 3
    0ms n0 write oat shelf-1
    25ms n0 crash
    205ms n3 join
    205ms n3 read oat
    400ms n3 read oat
    410ms n3 update oat shelf-2 if v2.n0
    500ms n1 update oat shelf-3 if v2.n0
    """

  report = """
    History
         25.0ms  n0 crashes
        121.0ms  n0 is removed, as its lease has expired; epoch 1 begins
        205.0ms  n3 asks to join
        206.0ms  n3 is admitted; epoch 2 begins

    Replayed writes
      none

    Totals
      reads: 1 done, 1 refused
      updates: 1 done, 1 outdated
      writes: 1 done
      survivors: n1, n2, n3
    """

  expect play(script, show: :faults) == passing(report, has_newcomer: true)
}

test "a record outlives every original node" with scenarios {
  script = """
    # Every original node is replaced, and the record is still there.
    nodes 2
    0ms n0 write oat shelf-1
    105ms n2 join
    405ms n0 crash
    605ms n3 join
    905ms n1 crash
    1200ms n3 update oat shelf-2 if v2.n0
    1300ms n2 read oat
    """

  report = """
    History
        105.0ms  n2 asks to join
        106.0ms  n2 is admitted; epoch 1 begins
        405.0ms  n0 crashes
        501.0ms  n0 is removed, as its lease has expired; epoch 2 begins
        605.0ms  n3 asks to join
        606.0ms  n3 is admitted; epoch 3 begins
        905.0ms  n1 crashes
       1001.0ms  n1 is removed, as its lease has expired; epoch 4 begins

    Replayed writes
      none

    Totals
      reads: 1 done
      updates: 1 done
      writes: 1 done
      survivors: n2, n3
    """

  expect play(script, show: :faults) == passing(report, has_newcomer: true)
}

test "a newcomer doesn't push out the only node that has the records" with scenarios {
  script = """
    # The only node with the records is out of reach, and isn't removed.
    nodes 1
    0ms n0 write oat shelf-1
    5ms n0 isolate 500ms
    15ms n1 join
    300ms n1 read oat
    900ms n1 update oat shelf-2 if v2.n0
    950ms n0 read oat
    """

  report = """
    History
          5.0ms  n0 is isolated for 500ms
         15.0ms  n1 asks to join
         16.0ms  n1 is admitted; epoch 1 begins

    Replayed writes
      none

    Totals
      reads: 1 done, 1 refused
      updates: 1 done
      writes: 1 done
      survivors: n0, n1
    """

  expect play(script, show: :faults) == passing(report, has_newcomer: true)
}

test "a newcomer keeps refusing if nobody is left to catch up from" with scenarios {
  script = """
    # Nobody is left to catch up from.
    nodes 2
    0ms n0 write oat shelf-1
    25ms n0 crash
    25ms n1 crash
    305ms n2 join
    600ms n2 read oat
    610ms n2 write oat shelf-2
    """

  report = """
    History
         25.0ms  n0 crashes
         25.0ms  n1 crashes
        305.0ms  n2 asks to join
        306.0ms  n2 is admitted; epoch 1 begins

    Replayed writes
      none

    Totals
      reads: 1 refused
      writes: 1 done, 1 refused
      survivors: nobody
      still catching up: n2
    """

  expect play(script, show: :faults) == passing(report, has_newcomer: true)
}

test "a newcomer that crashes with its request on the way is admitted, and then removed"
    with scenarios {
  script = """
    # The newcomer crashes with its request on the way. Its lease ends at 306ms.
    nodes 2
    0ms n0 write oat shelf-1
    205ms n2 join
    205ms n2 crash
    250ms n1 read oat
    400ms n0 update oat shelf-2 if v2.n0
    """

  report = """
    History
        205.0ms  n2 asks to join
        205.0ms  n2 crashes
        206.0ms  n2 is admitted; epoch 1 begins
        311.0ms  n2 is removed, as its lease has expired; epoch 2 begins

    Replayed writes
      none

    Totals
      reads: 1 done
      updates: 1 done
      writes: 1 done
      survivors: n0, n1
    """

  expect play(script, show: :faults) == passing(report, has_newcomer: true)
}

test "two nodes join at once, from lines that are out of order" with scenarios {
  script = """
    # Two join at once, and the lines are out of order.
    nodes 1
    500ms n2 update oat shelf-2 if v2.n0
    500ms n1 update rye shelf-3 if v0
    105ms n1 join
    105ms n2 join
    0ms n0 write oat shelf-1
    """

  report = """
    History
        105.0ms  n1 asks to join
        105.0ms  n2 asks to join
        106.0ms  n1 is admitted; epoch 1 begins
        106.0ms  n2 is admitted; epoch 2 begins

    Replayed writes
      none

    Totals
      updates: 2 done
      writes: 1 done
      survivors: n0, n1, n2
    """

  expect play(script, show: :faults) == passing(report, has_newcomer: true)
}

test "a wrong join, or a step before a join, exits with 2 and gives the line" with scenarios {
  (script, complaint) = each(
    (
      "nodes 3\n25ms n0 crash\n205ms n3 join\n300ms n0 join\n",
      "line 4: a node that joins must have the next unused number",
    ),
    (
      "nodes 3\n100ms n3 join\n50ms n3 read oat\n",
      "line 3: this names a node that hasn't joined by then",
    ),
  )

  expect play(script, show: :faults)
    == CommandResult { exit_code: 2, stderr: "hermes: {complaint}\n" }
}

test "--show messages has each copied record's version, and whether it's readable" with scenarios {
  script = "nodes 1\n0ms n0 write oat shelf-1\n5ms n1 join\n20ms n0 write rye shelf-2"
  copies = "COPY [oat v2.n0 (shelf-1) readable, rye v2.n0 (shelf-2) unreadable] in epoch 1"
  shown = play(script, show: :messages).stdout
  for line in [
    "n1 sends FETCH to n0",
    "n0 gets FETCH from n1",
    "n0 sends {copies} to n1",
    "n1 gets {copies} from n0",
  ] {
    expect shown.contains(line)
  }

  expect shown.contains("Replayed writes\n  none")
  expect not play(script, show: :requests).stdout.contains("COPY")
}

test "a request that's answered before its node next looks doesn't run out of time" with scenarios {
  script = """
    # All are answered before a node next looks.
    nodes 3
    0ms n0 update oat shelf-1 within 50ms
    1ms n1 read oat within 1ms
    20ms n2 update oat shelf-2 if v0 within 5ms
    """

  report = """
    History
          0.0ms  n0 is asked #0: update oat shelf-1 if v0 within 50ms
          0.0ms  n0 begins #0 as v1.n0
          1.0ms  n1 is asked #1: read oat within 1ms
          2.0ms  n0 answers #0: wrote oat v1.n0
          3.0ms  n1 answers #1: found oat v1.n0 (shelf-1)
         20.0ms  n2 is asked #2: update oat shelf-2 if v0 within 5ms
         20.0ms  n2 answers #2: outdated, since oat is at v1.n0

    Replayed writes
      none

    Totals
      reads: 1 done
      updates: 1 done, 1 outdated
      survivors: n0, n1, n2
    """

  expect play(script) == passing(report)
}

test "a read runs out of time, and those behind it keep waiting" with scenarios {
  script = """
    nodes 2
    5ms n1 crash
    12ms n0 write oat shelf-1
    15ms n0 read oat within 30ms
    16ms n0 read oat
    17ms n0 read oat within 200ms
    """

  report = """
    History
          5.0ms  n1 crashes
         12.0ms  n0 is asked #0: write oat shelf-1
         12.0ms  n0 begins #0 as v2.n0
         15.0ms  n0 is asked #1: read oat within 30ms
         16.0ms  n0 is asked #2: read oat
         17.0ms  n0 is asked #3: read oat within 200ms
         50.0ms  n0 answers #1: refused, as its time ran out
        101.0ms  n1 is removed, as its lease has expired; epoch 1 begins
        102.0ms  n0 answers #0: wrote oat v2.n0
        102.0ms  n0 answers #2: found oat v2.n0 (shelf-1)
        102.0ms  n0 answers #3: found oat v2.n0 (shelf-1)

    Replayed writes
      none

    Totals
      reads: 2 done, 1 refused
      writes: 1 done
      out of time: 1
      survivors: n0
    """

  expect play(script) == passing(report)
}

test "a waiting update runs out of time, and its client can start afresh" with scenarios {
  script = """
    nodes 2
    5ms n1 crash
    12ms n0 write oat shelf-1
    15ms n0 update oat shelf-2 if v2.n0 within 25ms
    200ms n0 read oat
    210ms n0 update oat shelf-2 if v2.n0 within 25ms
    """

  report = """
    History
          5.0ms  n1 crashes
         12.0ms  n0 is asked #0: write oat shelf-1
         12.0ms  n0 begins #0 as v2.n0
         15.0ms  n0 is asked #1: update oat shelf-2 if v2.n0 within 25ms
         40.0ms  n0 answers #1: lost, as its time ran out
        101.0ms  n1 is removed, as its lease has expired; epoch 1 begins
        102.0ms  n0 answers #0: wrote oat v2.n0
        200.0ms  n0 is asked #2: read oat
        200.0ms  n0 answers #2: found oat v2.n0 (shelf-1)
        210.0ms  n0 is asked #3: update oat shelf-2 if v2.n0 within 25ms
        210.0ms  n0 begins #3 as v3.n0
        210.0ms  n0 answers #3: wrote oat v3.n0

    Replayed writes
      none

    Totals
      reads: 1 done
      updates: 1 done, 1 lost
      writes: 1 done
      out of time: 1
      survivors: n0
    """

  expect play(script) == passing(report)
}

test "requests that run out together are answered in the order asked" with scenarios {
  script = """
    # Two records. Those that run out together are answered in the order asked.
    nodes 2
    5ms n1 crash
    12ms n0 write oat shelf-1
    13ms n0 write rye shelf-9
    14ms n0 read oat within 70ms
    15ms n0 read rye within 15ms
    16ms n0 read oat within 6ms
    17ms n0 read rye within 5ms
    """

  report = """
    History
          5.0ms  n1 crashes
         12.0ms  n0 is asked #0: write oat shelf-1
         12.0ms  n0 begins #0 as v2.n0
         13.0ms  n0 is asked #1: write rye shelf-9
         13.0ms  n0 begins #1 as v2.n0
         14.0ms  n0 is asked #2: read oat within 70ms
         15.0ms  n0 is asked #3: read rye within 15ms
         16.0ms  n0 is asked #4: read oat within 6ms
         17.0ms  n0 is asked #5: read rye within 5ms
         30.0ms  n0 answers #3: refused, as its time ran out
         30.0ms  n0 answers #4: refused, as its time ran out
         30.0ms  n0 answers #5: refused, as its time ran out
         90.0ms  n0 answers #2: refused, as its time ran out
        101.0ms  n1 is removed, as its lease has expired; epoch 1 begins
        102.0ms  n0 answers #0: wrote oat v2.n0
        102.0ms  n0 answers #1: wrote rye v2.n0

    Replayed writes
      none

    Totals
      reads: 4 refused
      writes: 2 done
      out of time: 4
      survivors: n0
    """

  expect play(script) == passing(report)
}

test "a stalled node counts a request's time from when it wakes" with scenarios {
  script = """
    # The time counts from when the node wakes, at 33ms.
    nodes 2
    5ms n1 crash
    12ms n0 write oat shelf-1
    13ms n0 stall 20ms
    15ms n0 read oat within 20ms
    """

  report = """
    History
          5.0ms  n1 crashes
         12.0ms  n0 is asked #0: write oat shelf-1
         12.0ms  n0 begins #0 as v2.n0
         13.0ms  n0 stalls for 20ms
         15.0ms  n0 is asked #1: read oat within 20ms
         33.0ms  n0 resumes
         60.0ms  n0 answers #1: refused, as its time ran out
        101.0ms  n1 is removed, as its lease has expired; epoch 1 begins
        102.0ms  n0 answers #0: wrote oat v2.n0

    Replayed writes
      none

    Totals
      reads: 1 refused
      writes: 1 done
      out of time: 1
      survivors: n0
    """

  expect play(script) == passing(report)
}

test "a refusal for want of a lease comes before one for time" with scenarios {
  script = """
    # The lease and the time run out together.
    nodes 2
    0ms n0 write oat shelf-1
    1ms n1 isolate 300ms
    5ms n1 read oat within 95ms
    """

  report = """
    History
          0.0ms  n0 is asked #0: write oat shelf-1
          0.0ms  n0 begins #0 as v2.n0
          1.0ms  n1 is isolated for 300ms
          2.0ms  n0 answers #0: wrote oat v2.n0
          5.0ms  n1 is asked #1: read oat within 95ms
        100.0ms  n1 answers #1: refused, for want of a lease
        101.0ms  n1 is removed, as its lease has expired; epoch 1 begins

    Replayed writes
      oat v2.n0 (shelf-1): replayed by n1; finished by its author at 2.0ms

    Totals
      reads: 1 refused
      writes: 1 done
      survivors: n0
    """

  expect play(script) == passing(report)
}

test "a plain write with a time limit exits with 2 and gives the line" with scenarios {
  script = "nodes 2\n0ms n0 read oat within 5ms\n1ms n0 write oat shelf-1 within 5ms\n"
  expect play(script, show: :requests)
    == CommandResult { exit_code: 2, stderr: "hermes: line 3: a plain write takes no `within`\n" }
}

// Had #0 been reported lost at 10ms, the read would break rule 5.
test "an update that has begun isn't reported lost, since it may still be read" with scenarios {
  (fault, totals) =
    each(("n1 stall 30ms", "updates: 1 done\n"), ("n0 crash", "updates: 1 unanswered\n"))
  script = """
    nodes 3
    0ms n0 cut n2 25ms
    0ms n0 update oat shelf-1 within 5ms
    15ms {fault}
    300ms n2 read oat
    """

  result = play(script, show: :requests)
  expect result.exit_code == 0 and result.stdout.contains("found oat v1.n0 (shelf-1)")
  expect result.stdout.contains("{totals}  survivors:")
}

test "a deadline that nothing reaches leaves a random run as it was" with scenarios {
  report = """
    History
         10.4ms  n4 is isolated for 41.195ms
         19.4ms  n4 stalls for 200.818ms
         24.5ms  n1 stalls for 44.714ms
         41.9ms  n1 crashes
         94.4ms  n0 stalls for 143.755ms
        113.1ms  n4 is removed, as its lease has expired; epoch 1 begins
        123.7ms  n1 is removed, as its lease has expired; epoch 2 begins
        203.0ms  n0 is removed, as its lease has expired; epoch 3 begins
        220.2ms  n4 resumes
        238.2ms  n0 resumes

    Replayed writes
      sample-2 v2.n1 (rack-15): replayed by n0, n2, n3; finished by n3 at 215.6ms
      sample-1 v1.n3 (rack-22): replayed by n0, n2; finished by its author at 214.0ms
      sample-3 v3.n2 (rack-33): replayed by n0, n3; finished by n3 at 218.4ms
      sample-0 v1.n3 (rack-35): replayed by n0, n2; finished by its author at 213.8ms

    Totals
      reads: 28 done, 13 refused, 7 unanswered
      updates: 3 done, 2 refused, 2 unanswered
      writes: 1 done, 1 refused, 3 unanswered
      survivors: n2, n3
    """

  option = each("", " --deadline 1h")
  expect run_tool("random 3 --requests 60{option}") == passing(report)
}

test "a short deadline makes reads and updates run out of time" with scenarios {
  result = run_tool("random 3 --writes 40 --deadline 1ms --show requests")
  refused = result.stdout.count(": refused, as its time ran out\n")
  lost = result.stdout.count(": lost, as its time ran out\n")
  expect result.exit_code == 0 and refused > 0 and lost > 0
  expect result.stdout.contains("  out of time: {refused + lost}\n  survivors:")
}

test "the records survive a short outage of every node, and then a crash" with scenarios {
  script = """
    nodes 3
    0ms n0 write oat shelf-1
    5ms n0 isolate 100ms
    5ms n1 isolate 100ms
    5ms n2 isolate 100ms
    200ms n0 crash
    500ms n1 read oat
    """

  report = """
    History
          0.0ms  n0 is asked #0: write oat shelf-1
          0.0ms  n0 begins #0 as v2.n0
          2.0ms  n0 answers #0: wrote oat v2.n0
          5.0ms  n0 is isolated for 100ms
          5.0ms  n1 is isolated for 100ms
          5.0ms  n2 is isolated for 100ms
        200.0ms  n0 crashes
        301.0ms  n0 is removed, as its lease has expired; epoch 1 begins
        500.0ms  n1 is asked #1: read oat
        500.0ms  n1 answers #1: found oat v2.n0 (shelf-1)

    Replayed writes
      none

    Totals
      reads: 1 done
      writes: 1 done
      survivors: n1, n2
    """

  expect play(script) == passing(report)
}

test "extra time keeps a slower member, but gives it no lease" with scenarios {
  script = """
    nodes 3
    5ms n0 isolate 100ms
    5ms n1 isolate 190ms
    5ms n2 crash
    150ms n0 write oat shelf-1
    160ms n1 read oat
    300ms n1 read oat
    """

  report = """
    History
          5.0ms  n0 is isolated for 100ms
          5.0ms  n1 is isolated for 190ms
          5.0ms  n2 crashes
        150.0ms  n0 is asked #0: write oat shelf-1
        150.0ms  n0 begins #0 as v2.n0
        160.0ms  n1 is asked #1: read oat
        160.0ms  n1 answers #1: refused, for want of a lease
        211.0ms  n2 is removed, as its lease has expired; epoch 1 begins
        214.0ms  n0 answers #0: wrote oat v2.n0
        300.0ms  n1 is asked #2: read oat
        300.0ms  n1 answers #2: found oat v2.n0 (shelf-1)

    Replayed writes
      oat v2.n0 (shelf-1): replayed by n1; finished by its author at 214.0ms

    Totals
      reads: 1 done, 1 refused
      writes: 1 done
      survivors: n0, n1
    """

  expect play(script) == passing(report)
}

test "a crashed member gets extra time only once" with scenarios {
  script = """
    nodes 3
    5ms n0 isolate 100ms
    5ms n1 isolate 100ms
    5ms n2 crash
    155ms n0 stall 300ms
    155ms n1 stall 300ms
    600ms n1 write oat shelf-1
    """

  report = """
    History
          5.0ms  n0 is isolated for 100ms
          5.0ms  n1 is isolated for 100ms
          5.0ms  n2 crashes
        155.0ms  n0 stalls for 300ms
        155.0ms  n1 stalls for 300ms
        455.0ms  n0 resumes
        455.0ms  n1 resumes
        461.0ms  n2 is removed, as its lease has expired; epoch 1 begins
        600.0ms  n1 is asked #0: write oat shelf-1
        600.0ms  n1 begins #0 as v2.n1
        602.0ms  n1 answers #0: wrote oat v2.n1

    Replayed writes
      none

    Totals
      writes: 1 done
      survivors: n0, n1
    """

  expect play(script) == passing(report)
}

test "a donor that wakes answers only the first FETCH that waited for it" with scenarios {
  script = """
    nodes 1
    0ms n0 write oat shelf-1
    15ms n1 join
    25ms n0 stall 40ms
    """

  report = """
    History
          0.0ms  n0 is asked #0: write oat shelf-1
          0.0ms  n0 begins #0 as v2.n0
          0.0ms  n0 sends INV oat v2.n0 (shelf-1) in epoch 0 to nobody
          0.0ms  n0 sends VAL oat v2.n0 in epoch 0 to nobody
          0.0ms  n0 answers #0: wrote oat v2.n0
         15.0ms  n1 asks to join
         16.0ms  n1 is admitted; epoch 1 begins
         20.0ms  n1 sends FETCH to n0
         21.0ms  n0 gets FETCH from n1
         25.0ms  n0 stalls for 40ms
         30.0ms  n1 sends FETCH to n0
         40.0ms  n1 sends FETCH to n0
         50.0ms  n1 sends FETCH to n0
         60.0ms  n1 sends FETCH to n0
         65.0ms  n0 resumes
         65.0ms  n0 gets FETCH from n1
         65.0ms  n0 sends COPY [oat v2.n0 (shelf-1) readable] in epoch 1 to n1
         65.0ms  n0 gets FETCH from n1
         65.0ms  n0 gets FETCH from n1
         65.0ms  n0 gets FETCH from n1
         66.0ms  n1 gets COPY [oat v2.n0 (shelf-1) readable] in epoch 1 from n0
         66.0ms  n1 has caught up

    Replayed writes
      none

    Totals
      writes: 1 done
      survivors: n0, n1
    """

  expect play(script, show: :messages) == passing(report, has_newcomer: true)
}

const silent = "--nodes 3 --loss 100 --requests 0 {no_faults}"

test "a run that gives up says so at the end of its totals" with scenarios {
  report = """
    History
      none

    Replayed writes
      none

    Totals
      survivors: n0, n1, n2
      gave up: at 11055.0ms, before the nodes had settled
    """

  expect run_tool("random {silent}") == passing(report)
}

test "a sweep says which seeds gave up, and counts them by their checks" with scenarios {
  line = "3 survivors, 0 replayed writes, gave up, ok"
  expect run_tool("sweep 1 2 {silent}")
    == CommandResult { stdout: "seed 1: {line}\nseed 2: {line}\n2 passed, 0 failed\n" }

  failed = run_tool("sweep 1 1 --nodes 2 --requests 1 --writes 100 --loss 100 {no_faults}")
  expect failed.exit_code == 1 and failed.stdout.contains(" writes, gave up, FAILED: ")
  expect failed.stdout.ends_with("\n0 passed, 1 failed\n")
}

test "a script that's over a limit exits with 2, and gives the line and the limit" with scenarios {
  too_many = "a run may have at most 1,000 nodes, counting newcomers"
  too_late = "a step must begin and end within 168h"
  (script, complaint) = each(
    ("nodes 1000\n0ms n0 read oat\n5ms n1000 join\n", "line 3: {too_many}"),
    ("nodes 3\n0ms n0 write oat shelf-1\n167h n1 stall 61m\n", "line 3: {too_late}"),
  )

  expect play(script, show: :faults)
    == CommandResult { exit_code: 2, stderr: "hermes: {complaint}\n" }
}

test "an option that's over a limit exits with 2, and gives the limit" with scenarios {
  command = each("random", "sweep 1 2")
  (options, complaint) = each(
    ("--max-gap 61m", "--max-gap: must be at most 1h"),
    ("--lease 3600001ms", "--lease: must be at most 1h"),
    ("--max-delay 61m", "--max-delay: must be at most 1h"),
    ("--max-delay 36000y", "--max-delay: must be at most 1h"),
    ("--nodes 1001", "--nodes must be 1 to 1000"),
    ("--joins 100000000000", "at most 1,000 nodes"),
    ("--nodes 999 --joins 2", "at most 1,000 nodes"),
  )

  result = run_tool("{command} {options} --requests 0 {no_faults}")
  expect result.exit_code == 2 and result.stdout == "" and result.stderr.contains(complaint)
}

test "options may reach their limits, and a deadline has none" with scenarios {
  options = each("--lease 1h", "--max-gap 1h", "--deadline 36000y")
  expect run_tool("sweep 1 1 {options} --requests 0 {no_faults}").exit_code == 0
}
