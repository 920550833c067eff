// Reports of runs in which leases expire: who gets extra time, and who is removed.
import server/scenarios { CommandResult }
import ./tool { passing, play }

test "the records survive a short outage of every node, and then a crash" with scenarios {
  script = """
    nodes 3
    0ms n0 write oat shelf-1
    5ms n0 isolate 100ms
    5ms n1 isolate 100ms
    5ms n2 isolate 100ms
    200ms n0 crash
    500ms n1 read oat
    """

  report = """
    History
          0.0ms  n0 is asked #0: write oat shelf-1
          0.0ms  n0 begins #0 as v2.n0
          2.0ms  n0 answers #0: wrote oat v2.n0
          5.0ms  n0 is isolated for 100ms
          5.0ms  n1 is isolated for 100ms
          5.0ms  n2 is isolated for 100ms
        200.0ms  n0 crashes
        301.0ms  n0 is removed, as its lease has expired; epoch 1 begins
        500.0ms  n1 is asked #1: read oat
        500.0ms  n1 answers #1: found oat v2.n0 (shelf-1)

    Replayed writes
      none

    Totals
      reads: 1 done
      writes: 1 done
      survivors: n1, n2
    """

  expect play(script) == passing(report)
}

test "extra time keeps a slower member, but gives it no lease" with scenarios {
  script = """
    nodes 3
    5ms n0 isolate 100ms
    5ms n1 isolate 190ms
    5ms n2 crash
    150ms n0 write oat shelf-1
    160ms n1 read oat
    300ms n1 read oat
    """

  report = """
    History
          5.0ms  n0 is isolated for 100ms
          5.0ms  n1 is isolated for 190ms
          5.0ms  n2 crashes
        150.0ms  n0 is asked #0: write oat shelf-1
        150.0ms  n0 begins #0 as v2.n0
        160.0ms  n1 is asked #1: read oat
        160.0ms  n1 answers #1: refused, for want of a lease
        211.0ms  n2 is removed, as its lease has expired; epoch 1 begins
        214.0ms  n0 answers #0: wrote oat v2.n0
        300.0ms  n1 is asked #2: read oat
        300.0ms  n1 answers #2: found oat v2.n0 (shelf-1)

    Replayed writes
      oat v2.n0 (shelf-1): replayed by n1; finished by its author at 214.0ms

    Totals
      reads: 1 done, 1 refused
      writes: 1 done
      survivors: n0, n1
    """

  expect play(script) == passing(report)
}

test "a crashed member gets extra time only once" with scenarios {
  script = """
    nodes 3
    5ms n0 isolate 100ms
    5ms n1 isolate 100ms
    5ms n2 crash
    155ms n0 stall 300ms
    155ms n1 stall 300ms
    600ms n1 write oat shelf-1
    """

  report = """
    History
          5.0ms  n0 is isolated for 100ms
          5.0ms  n1 is isolated for 100ms
          5.0ms  n2 crashes
        155.0ms  n0 stalls for 300ms
        155.0ms  n1 stalls for 300ms
        455.0ms  n0 resumes
        455.0ms  n1 resumes
        461.0ms  n2 is removed, as its lease has expired; epoch 1 begins
        600.0ms  n1 is asked #0: write oat shelf-1
        600.0ms  n1 begins #0 as v2.n1
        602.0ms  n1 answers #0: wrote oat v2.n1

    Replayed writes
      none

    Totals
      writes: 1 done
      survivors: n0, n1
    """

  expect play(script) == passing(report)
}

test "extra time counts as used even if it added nothing to the lease" with scenarios {
  script = """
    nodes 2
    5ms n0 isolate 100ms
    5ms n1 isolate 100ms
    115ms n0 isolate 200ms
    115ms n1 isolate 190ms
    """

  report = """
    History
          5.0ms  n0 is isolated for 100ms
          5.0ms  n1 is isolated for 100ms
        115.0ms  n0 is isolated for 200ms
        115.0ms  n1 is isolated for 190ms
        311.0ms  n0 is removed, as its lease has expired; epoch 1 begins

    Replayed writes
      none

    Totals
      survivors: n1
    """

  expect play(script) == passing(report)
}

test "a frozen node is removed during its lease, and gives a stale answer" with scenarios {
  script = """
    nodes 2
    0ms n1 freeze 300ms
    150ms n0 write oat shelf-1
    300ms n1 read oat
    """

  report = """
    History
          0.0ms  n1 freezes for 300ms, with its clock stopped
        101.0ms  n1 is removed, as its lease has expired; epoch 1 begins
        150.0ms  n0 is asked #0: write oat shelf-1
        150.0ms  n0 begins #0 as v2.n0
        150.0ms  n0 answers #0: wrote oat v2.n0
        300.0ms  n1 resumes
        300.0ms  n1 is asked #1: read oat
        300.0ms  n1 answers #1: found oat v0 (no location)

    Replayed writes
      none

    Totals
      reads: 1 done
      writes: 1 done
      survivors: n0

    Checks
      ok      no replica answered from an invalidated copy
      FAILED  no answer was older than one given before its request began
                at 300ms, n1 answered oat v0, though v2.n0 had completed
      ok      at most one conditional update of each version succeeded
      ok      no conditional update overwrote a write that it hadn't seen
      ok      every read returned a real write, and never a lost update
      FAILED  no node was removed during its lease, or served a client afterwards
                at 101ms, n1 was removed with 100ms of its lease left
                at 300ms, n1 answered oat v0
      ok      the survivors finished every write, and agree
    """

  expect play(script) == CommandResult { exit_code: 1, stdout: "{report}\n" }
}

test "a run shows what its last faults lead to" with scenarios {
  (script, exit_code, line) = each(
    ("0ms n1 freeze 95ms", 1, "at 101ms, n1 was removed with 94ms of its lease left"),
    ("0ms n0 isolate 1005ms\n0ms n1 isolate 1005ms", 0, "survivors: n0, n1\n"),
    ("0ms n0 isolate 1005ms\n0ms n1 isolate 1105ms", 0, "survivors: n0\n"),
    ("0ms n1 freeze 300ms\n300ms n1 write oat bench\n300ms n1 read oat", 1, "reads: 1 refused"),
  )

  result = play("nodes 2\n{script}")
  expect result.exit_code == exit_code and result.stdout.contains(line)
}
