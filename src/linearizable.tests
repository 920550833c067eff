// Compares what the clients saw with one plain record. Unlike the checker, this doesn't trust the
// order of the stamps. It tries every order of the calls that respects when they began and ended.
import ./protocol/records { Stamp, Version, blank }
import ./script
import ./simulation/history { Call, History }
import ./simulation/simulator
import ./workload { Workload }

// A call that was never answered has no end.
data Span { call: Call, start: Int, end: Int? = none }

fn spans_of(history: History) -> List<Span> {
  calls = history.calls()
  var spans = List<Span>()
  for position, entry in history.entries {
    if entry.event is :asked(request) {
      spans.push(Span { call: calls[request.id], start: position })
    }

    if entry.event is :answered(id, _) { spans[id].end = position }
  }

  spans
}

// The record after a call, or none if it couldn't have got its answer from this record.
fn apply(record: Version, call: Call) -> Version? {
  if call.answer is some(:refused) | some(:lost(_)) { return record }
  match call.request.operation {
    :read => if call.answer == :found(record) { record } else { none }
    :write(location) => Version { stamp: try call.stamp, location }
    :update(location, expected) if expected == record.stamp => Version {
      stamp: try call.stamp,
      location,
    }
    :update(_, _) => if call.answer == :outdated(record.stamp) { record } else { none }
  }
}

fn is_linearizable(history: History) -> Bool {
  spans = spans_of(history)
  var seen = Set<(List<Int>, Stamp)>()
  var frontier: List<(List<Int>, Version)> = [(List.filled_by(spans.size, id => Int(id)), blank)]
  while frontier.pop() is some((left, record)) {
    // An unanswered call needn't take effect, so only the answered ones have to be placed.
    first_end = left.filter_map(id => spans[id].end).min() else return true
    if not seen.add((left, record.stamp)) { continue }
    for id in left {
      if spans[id].start < first_end and apply(record, spans[id].call) is some(next) {
        frontier.push((left.filter(other => other != id), next))
      }
    }
  }

  false
}

test "the cluster behaves as one record" (seed: Int, is_crowded: Bool) {
  workload = Workload {
    nodes: 4,
    requests: 10,
    samples: 1,
    writes: 50,
    max_gap: if is_crowded { 4ms } else { 60ms },
    stalls: 1,
    loss: 10,
    duplicates: 10,
  }

  expect is_linearizable(simulator.run(workload.scenario(seed)))
}

const stopped_clock: [u8] = embed "../examples/stopped-clock.txt"

expect not is_linearizable(simulator.run(script.parse(stopped_clock.utf8_lossy())))
