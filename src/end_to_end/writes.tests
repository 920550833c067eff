// Reports of runs in which writes compete, or are replayed.
import server/scenarios
import ./tool { passing, play }

test "of two updates of one version, the one on the higher node wins" with scenarios {
  script = """
    nodes 3
    0ms n0 update oat shelf-1 if v0
    0ms n1 update oat shelf-2 if v0
    10ms n2 read oat
    """

  report = """
    History
          0.0ms  n0 is asked #0: update oat shelf-1 if v0
          0.0ms  n0 begins #0 as v1.n0
          0.0ms  n1 is asked #1: update oat shelf-2 if v0
          0.0ms  n1 begins #1 as v1.n1
          2.0ms  n1 answers #1: wrote oat v1.n1
          3.0ms  n0 answers #0: oat v1.n0 lost to a concurrent write
         10.0ms  n2 is asked #2: read oat
         10.0ms  n2 answers #2: found oat v1.n1 (shelf-2)

    Replayed writes
      none

    Totals
      reads: 1 done
      updates: 1 done, 1 lost
      survivors: n0, n1, n2
    """

  expect play(script) == passing(report)
}

test "a lone survivor finishes a crashed author's write" with scenarios {
  script = """
    nodes 2
    0ms n0 write oat shelf-1
    0ms n0 crash
    5ms n1 read oat
    """

  report = """
    History
          0.0ms  n0 is asked #0: write oat shelf-1
          0.0ms  n0 begins #0 as v2.n0
          0.0ms  n0 crashes
          5.0ms  n1 is asked #1: read oat
        101.0ms  n0 is removed, as its lease has expired; epoch 1 begins
        102.0ms  n1 answers #1: found oat v2.n0 (shelf-1)

    Replayed writes
      oat v2.n0 (shelf-1): replayed by n1; finished by n1 at 102.0ms

    Totals
      reads: 1 done
      writes: 1 unanswered
      survivors: n1
    """

  expect play(script) == passing(report)
}

test "a write is never readable if its replayer crashes too" with scenarios {
  script = """
    nodes 2
    0ms n0 write oat shelf-1
    0ms n0 crash
    5ms n1 read oat
    95ms n1 crash
    """

  report = """
    History
          0.0ms  n0 is asked #0: write oat shelf-1
          0.0ms  n0 begins #0 as v2.n0
          0.0ms  n0 crashes
          5.0ms  n1 is asked #1: read oat
         95.0ms  n1 crashes

    Replayed writes
      oat v2.n0 (shelf-1): replayed by n1; never readable

    Totals
      reads: 1 unanswered
      writes: 1 unanswered
      survivors: nobody
    """

  expect play(script) == passing(report)
}
