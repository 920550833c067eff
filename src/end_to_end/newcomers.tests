// Reports of runs in which nodes join.
import server/scenarios
import ./tool { passing, play }

test "a newcomer refuses, catches up, and then serves like any member" with scenarios {
  script = """
    nodes 3
    0ms n0 write oat shelf-1
    25ms n0 crash
    205ms n3 join
    205ms n3 read oat
    400ms n3 read oat
    410ms n3 update oat shelf-2 if v2.n0
    500ms n1 update oat shelf-3 if v2.n0
    """

  report = """
    History
         25.0ms  n0 crashes
        121.0ms  n0 is removed, as its lease has expired; epoch 1 begins
        205.0ms  n3 asks to join
        206.0ms  n3 is admitted; epoch 2 begins

    Replayed writes
      none

    Totals
      reads: 1 done, 1 refused
      updates: 1 done, 1 outdated
      writes: 1 done
      survivors: n1, n2, n3
    """

  expect play(script, show: :faults) == passing(report, has_newcomer: true)
}

test "a record outlives every original node" with scenarios {
  script = """
    # Every original node is replaced, and the record is still there.
    nodes 2
    0ms n0 write oat shelf-1
    105ms n2 join
    405ms n0 crash
    605ms n3 join
    905ms n1 crash
    1200ms n3 update oat shelf-2 if v2.n0
    1300ms n2 read oat
    """

  report = """
    History
        105.0ms  n2 asks to join
        106.0ms  n2 is admitted; epoch 1 begins
        405.0ms  n0 crashes
        501.0ms  n0 is removed, as its lease has expired; epoch 2 begins
        605.0ms  n3 asks to join
        606.0ms  n3 is admitted; epoch 3 begins
        905.0ms  n1 crashes
       1001.0ms  n1 is removed, as its lease has expired; epoch 4 begins

    Replayed writes
      none

    Totals
      reads: 1 done
      updates: 1 done
      writes: 1 done
      survivors: n2, n3
    """

  expect play(script, show: :faults) == passing(report, has_newcomer: true)
}

test "a newcomer doesn't push out the only node that has the records" with scenarios {
  script = """
    # The only node with the records is out of reach, and isn't removed.
    nodes 1
    0ms n0 write oat shelf-1
    5ms n0 isolate 500ms
    15ms n1 join
    300ms n1 read oat
    900ms n1 update oat shelf-2 if v2.n0
    950ms n0 read oat
    """

  report = """
    History
          5.0ms  n0 is isolated for 500ms
         15.0ms  n1 asks to join
         16.0ms  n1 is admitted; epoch 1 begins

    Replayed writes
      none

    Totals
      reads: 1 done, 1 refused
      updates: 1 done
      writes: 1 done
      survivors: n0, n1
    """

  expect play(script, show: :faults) == passing(report, has_newcomer: true)
}

test "a newcomer keeps refusing if nobody is left to catch up from" with scenarios {
  script = """
    # Nobody is left to catch up from.
    nodes 2
    0ms n0 write oat shelf-1
    25ms n0 crash
    25ms n1 crash
    305ms n2 join
    600ms n2 read oat
    610ms n2 write oat shelf-2
    """

  report = """
    History
         25.0ms  n0 crashes
         25.0ms  n1 crashes
        305.0ms  n2 asks to join
        306.0ms  n2 is admitted; epoch 1 begins

    Replayed writes
      none

    Totals
      reads: 1 refused
      writes: 1 done, 1 refused
      survivors: nobody
      still catching up: n2
    """

  expect play(script, show: :faults) == passing(report, has_newcomer: true)
}

test "a newcomer that crashes with its request on the way is admitted, and then removed"
    with scenarios {
  script = """
    # The newcomer crashes with its request on the way. Its lease ends at 306ms.
    nodes 2
    0ms n0 write oat shelf-1
    205ms n2 join
    205ms n2 crash
    250ms n1 read oat
    400ms n0 update oat shelf-2 if v2.n0
    """

  report = """
    History
        205.0ms  n2 asks to join
        205.0ms  n2 crashes
        206.0ms  n2 is admitted; epoch 1 begins
        311.0ms  n2 is removed, as its lease has expired; epoch 2 begins

    Replayed writes
      none

    Totals
      reads: 1 done
      updates: 1 done
      writes: 1 done
      survivors: n0, n1
    """

  expect play(script, show: :faults) == passing(report, has_newcomer: true)
}

test "two nodes join at once, from lines that are out of order" with scenarios {
  script = """
    # Two join at once, and the lines are out of order.
    nodes 1
    500ms n2 update oat shelf-2 if v2.n0
    500ms n1 update rye shelf-3 if v0
    105ms n1 join
    105ms n2 join
    0ms n0 write oat shelf-1
    """

  report = """
    History
        105.0ms  n1 asks to join
        105.0ms  n2 asks to join
        106.0ms  n1 is admitted; epoch 1 begins
        106.0ms  n2 is admitted; epoch 2 begins

    Replayed writes
      none

    Totals
      updates: 2 done
      writes: 1 done
      survivors: n0, n1, n2
    """

  expect play(script, show: :faults) == passing(report, has_newcomer: true)
}

test "--show messages has each copied record's version, and whether it's readable" with scenarios {
  script = "nodes 1\n0ms n0 write oat shelf-1\n5ms n1 join\n20ms n0 write rye shelf-2"
  copies = "COPY [oat v2.n0 (shelf-1) readable, rye v2.n0 (shelf-2) unreadable] in epoch 1"
  shown = play(script, show: :messages).stdout
  for line in [
    "n1 sends FETCH to n0",
    "n0 gets FETCH from n1",
    "n0 sends {copies} to n1",
    "n1 gets {copies} from n0",
  ] {
    expect shown.contains(line)
  }

  expect shown.contains("Replayed writes\n  none")
  expect not play(script, show: :requests).stdout.contains("COPY")
}

test "a donor that wakes answers only the first FETCH that waited for it" with scenarios {
  script = """
    nodes 1
    0ms n0 write oat shelf-1
    15ms n1 join
    25ms n0 stall 40ms
    """

  report = """
    History
          0.0ms  n0 is asked #0: write oat shelf-1
          0.0ms  n0 begins #0 as v2.n0
          0.0ms  n0 sends INV oat v2.n0 (shelf-1) in epoch 0 to nobody
          0.0ms  n0 sends VAL oat v2.n0 in epoch 0 to nobody
          0.0ms  n0 answers #0: wrote oat v2.n0
         15.0ms  n1 asks to join
         16.0ms  n1 is admitted; epoch 1 begins
         20.0ms  n1 sends FETCH to n0
         21.0ms  n0 gets FETCH from n1
         25.0ms  n0 stalls for 40ms
         30.0ms  n1 sends FETCH to n0
         40.0ms  n1 sends FETCH to n0
         50.0ms  n1 sends FETCH to n0
         60.0ms  n1 sends FETCH to n0
         65.0ms  n0 resumes
         65.0ms  n0 gets FETCH from n1
         65.0ms  n0 sends COPY [oat v2.n0 (shelf-1) readable] in epoch 1 to n1
         65.0ms  n0 gets FETCH from n1
         65.0ms  n0 gets FETCH from n1
         65.0ms  n0 gets FETCH from n1
         66.0ms  n1 gets COPY [oat v2.n0 (shelf-1) readable] in epoch 1 from n0
         66.0ms  n1 has caught up

    Replayed writes
      none

    Totals
      writes: 1 done
      survivors: n0, n1
    """

  expect play(script, show: :messages) == passing(report, has_newcomer: true)
}

test "a donor that wakes answers each newcomer that waited for it" with scenarios {
  script = """
    nodes 1
    0ms n0 write oat shelf-1
    15ms n1 join
    15ms n2 join
    25ms n0 stall 40ms
    67ms n2 read oat
    """

  report = """
    History
          0.0ms  n0 is asked #0: write oat shelf-1
          0.0ms  n0 begins #0 as v2.n0
          0.0ms  n0 answers #0: wrote oat v2.n0
         15.0ms  n1 asks to join
         15.0ms  n2 asks to join
         16.0ms  n1 is admitted; epoch 1 begins
         16.0ms  n2 is admitted; epoch 2 begins
         25.0ms  n0 stalls for 40ms
         65.0ms  n0 resumes
         66.0ms  n1 has caught up
         66.0ms  n2 has caught up
         67.0ms  n2 is asked #1: read oat
         67.0ms  n2 answers #1: found oat v2.n0 (shelf-1)

    Replayed writes
      none

    Totals
      reads: 1 done
      writes: 1 done
      survivors: n0, n1, n2
    """

  expect play(script) == passing(report, has_newcomer: true)
}
