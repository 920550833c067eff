// Reports of runs with `within` or --deadline.
import server/scenarios
import ./tool { passing, play, run_tool }

test "a request that's answered before its node next looks doesn't run out of time" with scenarios {
  script = """
    # All are answered before a node next looks.
    nodes 3
    0ms n0 update oat shelf-1 within 50ms
    1ms n1 read oat within 1ms
    20ms n2 update oat shelf-2 if v0 within 5ms
    """

  report = """
    History
          0.0ms  n0 is asked #0: update oat shelf-1 if v0 within 50ms
          0.0ms  n0 begins #0 as v1.n0
          1.0ms  n1 is asked #1: read oat within 1ms
          2.0ms  n0 answers #0: wrote oat v1.n0
          3.0ms  n1 answers #1: found oat v1.n0 (shelf-1)
         20.0ms  n2 is asked #2: update oat shelf-2 if v0 within 5ms
         20.0ms  n2 answers #2: outdated, since oat is at v1.n0

    Replayed writes
      none

    Totals
      reads: 1 done
      updates: 1 done, 1 outdated
      survivors: n0, n1, n2
    """

  expect play(script) == passing(report)
}

test "a read runs out of time, and those behind it keep waiting" with scenarios {
  script = """
    nodes 2
    5ms n1 crash
    12ms n0 write oat shelf-1
    15ms n0 read oat within 30ms
    16ms n0 read oat
    17ms n0 read oat within 200ms
    """

  report = """
    History
          5.0ms  n1 crashes
         12.0ms  n0 is asked #0: write oat shelf-1
         12.0ms  n0 begins #0 as v2.n0
         15.0ms  n0 is asked #1: read oat within 30ms
         16.0ms  n0 is asked #2: read oat
         17.0ms  n0 is asked #3: read oat within 200ms
         50.0ms  n0 answers #1: refused, as its time ran out
        101.0ms  n1 is removed, as its lease has expired; epoch 1 begins
        102.0ms  n0 answers #0: wrote oat v2.n0
        102.0ms  n0 answers #2: found oat v2.n0 (shelf-1)
        102.0ms  n0 answers #3: found oat v2.n0 (shelf-1)

    Replayed writes
      none

    Totals
      reads: 2 done, 1 refused
      writes: 1 done
      out of time: 1
      survivors: n0
    """

  expect play(script) == passing(report)
}

test "a waiting update runs out of time, and its client can start afresh" with scenarios {
  script = """
    nodes 2
    5ms n1 crash
    12ms n0 write oat shelf-1
    15ms n0 update oat shelf-2 if v2.n0 within 25ms
    200ms n0 read oat
    210ms n0 update oat shelf-2 if v2.n0 within 25ms
    """

  report = """
    History
          5.0ms  n1 crashes
         12.0ms  n0 is asked #0: write oat shelf-1
         12.0ms  n0 begins #0 as v2.n0
         15.0ms  n0 is asked #1: update oat shelf-2 if v2.n0 within 25ms
         40.0ms  n0 answers #1: lost, as its time ran out
        101.0ms  n1 is removed, as its lease has expired; epoch 1 begins
        102.0ms  n0 answers #0: wrote oat v2.n0
        200.0ms  n0 is asked #2: read oat
        200.0ms  n0 answers #2: found oat v2.n0 (shelf-1)
        210.0ms  n0 is asked #3: update oat shelf-2 if v2.n0 within 25ms
        210.0ms  n0 begins #3 as v3.n0
        210.0ms  n0 answers #3: wrote oat v3.n0

    Replayed writes
      none

    Totals
      reads: 1 done
      updates: 1 done, 1 lost
      writes: 1 done
      out of time: 1
      survivors: n0
    """

  expect play(script) == passing(report)
}

test "requests that run out together are answered in the order asked" with scenarios {
  script = """
    # Two records. Those that run out together are answered in the order asked.
    nodes 2
    5ms n1 crash
    12ms n0 write oat shelf-1
    13ms n0 write rye shelf-9
    14ms n0 read oat within 70ms
    15ms n0 read rye within 15ms
    16ms n0 read oat within 6ms
    17ms n0 read rye within 5ms
    """

  report = """
    History
          5.0ms  n1 crashes
         12.0ms  n0 is asked #0: write oat shelf-1
         12.0ms  n0 begins #0 as v2.n0
         13.0ms  n0 is asked #1: write rye shelf-9
         13.0ms  n0 begins #1 as v2.n0
         14.0ms  n0 is asked #2: read oat within 70ms
         15.0ms  n0 is asked #3: read rye within 15ms
         16.0ms  n0 is asked #4: read oat within 6ms
         17.0ms  n0 is asked #5: read rye within 5ms
         30.0ms  n0 answers #3: refused, as its time ran out
         30.0ms  n0 answers #4: refused, as its time ran out
         30.0ms  n0 answers #5: refused, as its time ran out
         90.0ms  n0 answers #2: refused, as its time ran out
        101.0ms  n1 is removed, as its lease has expired; epoch 1 begins
        102.0ms  n0 answers #0: wrote oat v2.n0
        102.0ms  n0 answers #1: wrote rye v2.n0

    Replayed writes
      none

    Totals
      reads: 4 refused
      writes: 2 done
      out of time: 4
      survivors: n0
    """

  expect play(script) == passing(report)
}

test "a stalled node counts a request's time from when it wakes" with scenarios {
  script = """
    # The time counts from when the node wakes, at 33ms.
    nodes 2
    5ms n1 crash
    12ms n0 write oat shelf-1
    13ms n0 stall 20ms
    15ms n0 read oat within 20ms
    """

  report = """
    History
          5.0ms  n1 crashes
         12.0ms  n0 is asked #0: write oat shelf-1
         12.0ms  n0 begins #0 as v2.n0
         13.0ms  n0 stalls for 20ms
         15.0ms  n0 is asked #1: read oat within 20ms
         33.0ms  n0 resumes
         60.0ms  n0 answers #1: refused, as its time ran out
        101.0ms  n1 is removed, as its lease has expired; epoch 1 begins
        102.0ms  n0 answers #0: wrote oat v2.n0

    Replayed writes
      none

    Totals
      reads: 1 refused
      writes: 1 done
      out of time: 1
      survivors: n0
    """

  expect play(script) == passing(report)
}

test "a refusal for want of a lease comes before one for time" with scenarios {
  script = """
    # The lease and the time run out together.
    nodes 2
    0ms n0 write oat shelf-1
    1ms n1 isolate 300ms
    5ms n1 read oat within 95ms
    """

  report = """
    History
          0.0ms  n0 is asked #0: write oat shelf-1
          0.0ms  n0 begins #0 as v2.n0
          1.0ms  n1 is isolated for 300ms
          2.0ms  n0 answers #0: wrote oat v2.n0
          5.0ms  n1 is asked #1: read oat within 95ms
        100.0ms  n1 answers #1: refused, for want of a lease
        101.0ms  n1 is removed, as its lease has expired; epoch 1 begins

    Replayed writes
      oat v2.n0 (shelf-1): replayed by n1; finished by its author at 2.0ms

    Totals
      reads: 1 refused
      writes: 1 done
      survivors: n0
    """

  expect play(script) == passing(report)
}

// Had #0 been reported lost at 10ms, the read would break rule 5.
test "an update that has begun isn't reported lost, since it may still be read" with scenarios {
  (fault, totals) =
    each(("n1 stall 30ms", "updates: 1 done\n"), ("n0 crash", "updates: 1 unanswered\n"))
  script = """
    nodes 3
    0ms n0 cut n2 25ms
    0ms n0 update oat shelf-1 within 5ms
    15ms {fault}
    300ms n2 read oat
    """

  result = play(script, show: :requests)
  expect result.exit_code == 0 and result.stdout.contains("found oat v1.n0 (shelf-1)")
  expect result.stdout.contains("{totals}  survivors:")
}

test "a deadline that nothing reaches leaves a random run as it was" with scenarios {
  report = """
    History
         10.4ms  n4 is isolated for 41.195ms
         19.4ms  n4 stalls for 200.818ms
         24.5ms  n1 stalls for 44.714ms
         41.9ms  n1 crashes
         94.4ms  n0 stalls for 143.755ms
        113.1ms  n4 is removed, as its lease has expired; epoch 1 begins
        123.7ms  n1 is removed, as its lease has expired; epoch 2 begins
        203.0ms  n0 is removed, as its lease has expired; epoch 3 begins
        220.2ms  n4 resumes
        238.2ms  n0 resumes

    Replayed writes
      sample-2 v2.n1 (rack-15): replayed by n0, n2, n3; finished by n3 at 215.6ms
      sample-1 v1.n3 (rack-22): replayed by n0, n2; finished by its author at 214.0ms
      sample-3 v3.n2 (rack-33): replayed by n0, n3; finished by n3 at 218.4ms
      sample-0 v1.n3 (rack-35): replayed by n0, n2; finished by its author at 213.8ms

    Totals
      reads: 28 done, 13 refused, 7 unanswered
      updates: 3 done, 2 refused, 2 unanswered
      writes: 1 done, 1 refused, 3 unanswered
      survivors: n2, n3
    """

  option = each("", " --deadline 1h")
  expect run_tool("random 3 --requests 60{option}") == passing(report)
}

test "a short deadline makes reads and updates run out of time" with scenarios {
  result = run_tool("random 3 --writes 40 --deadline 1ms --show requests")
  refused = result.stdout.count(": refused, as its time ran out\n")
  lost = result.stdout.count(": lost, as its time ran out\n")
  expect result.exit_code == 0 and refused > 0 and lost > 0
  expect result.stdout.contains("  out of time: {refused + lost}\n  survivors:")
}
