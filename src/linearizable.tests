// Compares what the clients saw with plain records. Unlike the checker, this doesn't trust the
// order of the stamps. It searches every order of a record's calls that respects when they began
// and ended. Records are independent, so each gets a search of its own.
import ./protocol/records { Answer, Operation, Request, Stamp, Version, blank }
import ./script
import ./simulation/history { Call, Entry, Event, History }
import ./simulation/simulator
import ./workload { Workload }

// What a call's answer says happened, at one instant between its start and its end.
type Effect =
  | finds(Version)
  | finds_stamp(Stamp)
  | stores(Version, expected: Stamp?)
  | loses(expected: Stamp)  // A rival replaced this version.
  | nothing

// A call that was never answered has no end, and needn't take effect.
data Span { effect: Effect, start: Int, end: Int? }

// Returns none if no record could have given this answer to this request.
fn effect_of(call: Call) -> Effect? {
  match (call.request.operation, call.stamp, call.answer) {
    (_, none, none | some(:refused(_))) => :nothing
    (:read, none, some(:found(version))) => :finds(version)
    (:update(_, expected), none, some(:outdated(stamp))) if stamp != expected => :finds_stamp(stamp)
    (:update(_, expected), some(stamp), some(:lost(lost))) if lost == stamp => :loses(expected)
    (_, some(stamp), some(answer)) if answer != :written(stamp) => none
    (:write(location), some(stamp), _) => :stores(Version { stamp, location }, none)
    (:update(location, expected), some(stamp), _) => :stores(Version { stamp, location }, expected)
    else => none
  }
}

fn is_linearizable(history: History) -> Bool {
  var starts = List<Int>(), ends = Map<Int, Int>()
  for position, entry in history.entries {
    if entry.event is :asked(_) { starts.push(position) }
    if entry.event is :answered(id, _) and ends.put(id, position) is not none { return false }
  }

  var records = Map<Text, List<Span>>()
  for id, call in history.calls() {
    effect = effect_of(call) else return false
    if effect == :nothing { continue }
    span = Span { effect, start: starts[id], end: ends.get(id) }
    records.get_or_insert(call.request.sample, []).push(span)
  }

  records.all((_, spans) => has_an_order(spans))
}

// A point in the search: the record, and the calls that haven't taken effect, in order of starting.
data Progress { record: Version, left: List<Int> }

fn has_an_order(spans: [Span]) -> Bool {
  var seen = Set<Progress>()
  var frontier: List<Progress> = [
    Progress { record: blank, left: List.filled_by(spans.size, id => Int(id)) },
  ]
  while frontier.pop() is some(progress) {
    (record, left) = (progress.record, progress.left)
    first_end = left.filter_map(id => spans[id].end).min() else return true
    if not seen.add(progress) { continue }
    ready = left.filter(id => spans[id].start < first_end)

    // A read changes nothing, so it can't be wrong to place it as soon as it fits.
    reads = ready.filter(
      id => spans[id].effect == :finds(record) or spans[id].effect == :finds_stamp(record.stamp)
    )
    if not reads.is_empty() {
      frontier.push(Progress { record, left: left.filter(id => not reads.has(id)) })
      continue
    }

    // An update loses at the instant that its version is replaced, so it needs a rival in its time.
    losers = ready.filter(id => spans[id].effect == :loses(record.stamp))
    var choices = List<Progress>()
    for id in ready {
      :stores(version, expected) = spans[id].effect else continue
      if expected is some(stamp) and stamp != record.stamp { continue }
      rest = left.filter(other => other != id and not losers.has(other))

      // No version is written twice, so an order that replaces one too soon is a dead end.
      if rest.any(other => spans[other].needs(record.stamp)) { continue }
      choices.push(Progress { record: version, left: rest })
    }

    // The stamps only say which choice to try first.
    frontier.append(choices.sorted_by(choice => choice.record.stamp).reversed())
  }

  false
}

fn Span.needs(self, stamp: Stamp) -> Bool {
  @end is not none and match @effect {
    :finds(version) => version.stamp == stamp
    :finds_stamp(needed) | :loses(needed) | :stores(_, some(needed)) => needed == stamp
    :stores(_, none) | :nothing => false
  }
}

test "the cluster behaves as one record" (seed: Int, is_crowded: Bool) {
  workload = Workload {
    nodes: 4,
    requests: 10,
    samples: 1,
    writes: 50,
    max_gap: if is_crowded { 4ms } else { 60ms },
    stalls: 1,
    loss: 10,
    duplicates: 10,
  }

  expect is_linearizable(simulator.run(workload.scenario(seed)))
}

type FewSamples = Int where 1 <= it <= 4

test "a long history of several records has an order too" (
  seed: Int,
  samples: FewSamples,
  is_crowded: Bool,
  is_impatient: Bool,
) {
  workload = Workload {
    joins: each(0, 3),
    requests: 300,
    samples,
    writes: 40,
    max_gap: if is_crowded { 4ms } else { 30ms },
    deadline: if is_impatient { 8ms } else { none },
    cuts: 2,
    bystanders: 30,
    rivals: 50,
    loss: 10,
    duplicates: 10,
  }

  expect is_linearizable(simulator.run(workload.scenario(seed)))
}

const stopped_clock: [u8] = embed "../examples/stopped-clock.txt"

expect not is_linearizable(simulator.run(script.parse(stopped_clock.utf8_lossy())))

test "the search finds a stale read in a long history" {
  workload = Workload { requests: 500, stalls: 0, crashes: 0, partitions: 0, freezes: 4 }
  expect [1, 2, 3].any(seed => not is_linearizable(simulator.run(workload.scenario(seed))))
}

// The rest are histories made by hand. Request n writes the version `by(n)`.
fn by(id: Size) -> Stamp { Stamp { counter: 1, author: id } }

fn asks(id: Size, operation: Operation, sample: Str = "oat") -> List<Event> {
  [:asked(Request { id, sample, operation })]
}

fn begins(id: Size, operation: Operation, sample: Str = "oat") -> List<Event> {
  asks(id, operation, sample) + [:began(id, by(id))]
}

fn gets(id: Size, answer: Answer) -> List<Event> { [:answered(id, answer)] }

fn wins(id: Size) -> List<Event> { gets(id, :written(by(id))) }

fn loses(id: Size) -> List<Event> { gets(id, :lost(by(id))) }

fn finds(id: Size, stamp: Stamp) -> List<Event> {
  asks(id, :read) + gets(id, :found(Version { stamp, location: "freezer" }))
}

fn is_explained(events: [Event]) -> Bool {
  entries = events.map(event => Entry { at: 0s, node: 0, event })
  is_linearizable(History { entries, survivors: [] })
}

const plain = Operation.write("freezer")
const conditional = Operation.update("freezer", blank.stamp)

test "an update may lose to a rival that overlaps it, even one that's never answered" {
  race = begins(0, conditional) + begins(1, each(plain, conditional))
  expect is_explained(race + each(loses(0) + wins(1), wins(1) + loses(0), loses(0)))
}

test "an update may not lose without a rival" {
  expect not is_explained(
    each(
      begins(0, conditional) + loses(0),
      begins(0, conditional) + begins(1, conditional) + loses(0) + loses(1),
      begins(0, conditional) + begins(1, plain, "rye") + wins(1) + loses(0),
      begins(0, conditional) + loses(0) + begins(1, plain) + wins(1),
      begins(0, plain) + wins(0) + begins(1, conditional) + loses(1),
    )
  )
}

test "the rival that beat an update has taken effect, and the update hasn't" {
  race = begins(0, conditional) + begins(1, plain) + loses(0)
  expect is_explained(race + finds(2, by(1)))
  expect not is_explained(race + finds(2, by(0)))
  expect not is_explained(race + asks(2, :read) + gets(2, :found(blank)))
}

test "overlapping writes may take effect in either order, but in only one" {
  race = begins(0, plain) + begins(1, plain) + wins(0) + wins(1)
  expect is_explained(race + finds(2, by(each(0, 1))))
  expect not is_explained(race + finds(2, by(0)) + finds(3, by(1)))
}

test "two updates of one version can't both win" {
  expect not is_explained(begins(0, conditional) + begins(1, conditional) + wins(0) + wins(1))
}

test "an answer has to suit its request and its record, and comes only once" {
  expect not is_explained(
    each(
      asks(0, :read) + loses(0),
      asks(0, conditional) + gets(0, :outdated(blank.stamp)),
      begins(0, plain) + each(loses(0), gets(0, :refused(:no_lease)), gets(0, :written(by(1)))),
      begins(0, plain) + wins(0) + wins(0),
      begins(0, plain, "rye") + wins(0) + finds(1, by(0)),
    )
  )
}
