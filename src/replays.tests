import ./fixtures { by_n0, suffers, writes }
import ./simulation/scenario { Scenario, Step }
import ./simulation/simulator

fn replays_in(steps: [Step]) -> List<Replay> {
  find(simulator.run(Scenario { node_count: 3, steps }).entries)
}

test "an author that repeats itself isn't replaying" {
  expect replays_in([suffers(0ms, 0, :isolate(5ms)), writes(0ms, 0)]).is_empty()
}

test "a crashed author's write is listed once, with the survivor that finished it" {
  finish = Finish { at: 104ms, node: 1 }
  expect replays_in([writes(0ms, 0), suffers(0ms, 0, :crash)])
    == [Replay { sample: "oat", version: by_n0, replayers: [1, 2], finish }]
}

test "a stalled author may still finish its write ahead of the replays" {
  expect replays_in([writes(0ms, 0), suffers(0ms, 0, :stall(80ms))]).map(replay => replay.finish)
    == [Finish { at: 80ms, node: 0 }]
}

test "a replay has no finish if its replayers crash too" {
  crashes = [1, 2].map(node => suffers(90ms, node, :crash))
  expect replays_in([writes(0ms, 0), suffers(0ms, 0, :crash)] + crashes)
      .map(replay => replay.finish)
    == [none]
}
