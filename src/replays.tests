import ./simulation/scenario { Fault, Scenario, Step }
import ./simulation/simulator

const by_n0 = Version { stamp: Stamp { counter: 2, author: 0 }, location: "freezer" }

fn writes(node: NodeId) -> Step {
  Step { at: 0s, node, action: :ask("oat", :write("freezer")) }
}

fn n0_suffers(fault: Fault) -> Step { Step { at: 0s, node: 0, action: :suffer(fault) } }

fn replays_in(steps: [Step]) -> List<Replay> {
  find(simulator.run(Scenario { node_count: 3, steps }).entries)
}

test "an author that repeats itself isn't replaying" {
  expect replays_in([n0_suffers(:isolate(5ms)), writes(0)]).is_empty()
}

test "a crashed author's write is listed once, with the survivor that finished it" {
  finish = Finish { at: 104ms, node: 1 }
  expect replays_in([writes(0), n0_suffers(:crash)])
    == [Replay { sample: "oat", version: by_n0, replayers: [1, 2], finish }]
}

test "a stalled author may still finish its write ahead of the replays" {
  expect replays_in([writes(0), n0_suffers(:stall(80ms))]).map(replay => replay.finish)
    == [Finish { at: 80ms, node: 0 }]
}

test "a replay has no finish if its replayers crash too" {
  crashes = [1, 2].map(node => Step { at: 90ms, node, action: :suffer(:crash) })
  expect replays_in([writes(0), n0_suffers(:crash)] + crashes).map(replay => replay.finish)
    == [none]
}
