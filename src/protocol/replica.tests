fn three_replicas() -> List<Replica> { List.filled_by(3, id => Replica(id, View.first(3))) }

fn stamp(counter: Int, author: NodeId) -> Stamp { Stamp { counter, author } }

fn found(counter: Int, author: NodeId, location: Str) -> Service {
  :answered(:found(Version { stamp: stamp(counter, author), location }))
}

fn Replica.start(edit self, operation: Operation) -> Message {
  :began(invalidation) = @serve(operation) else panic("the write should begin")
  invalidation
}

// Takes a coordinator's invalidation to each follower, and brings back any acknowledgment. Returns
// the validation, if that finished the write.
fn round(edit replicas: [Replica], coordinator: NodeId, followers: [NodeId]) -> Message? {
  invalidation = try replicas[coordinator].replay()
  for follower in followers {
    acknowledgment = replicas[follower].receive(invalidation) else continue
    if replicas[coordinator].receive(acknowledgment) is some(validation) { return validation }
  }

  none
}

fn finish(edit replicas: [Replica], coordinator: NodeId, followers: [NodeId]) {
  validation = round(edit replicas, coordinator, followers) else panic("the write should finish")
  for follower in followers { _ = replicas[follower].receive(validation) }
}

test "a write is readable only after every member has acknowledged it" {
  var replicas = three_replicas()
  _ = replicas[0].start(:write("freezer"))
  expect round(edit replicas, 0, [1, 1]) is none
  expect replicas[0].serve(:read) == :not_ready and replicas[0].take_answer() is none
  expect replicas[1].serve(:read) == :not_ready
  expect replicas[2].serve(:read) == :answered(:found(blank))

  finish(edit replicas, 0, [1, 2])
  expect replicas[0].take_answer() == :written(stamp(2, 0))
  expect replicas[each(0..3)].serve(:read) == found(2, 0, "freezer")
}

test "concurrent plain writes both succeed, and the higher stamp is kept" {
  var replicas = three_replicas()
  _ = replicas[0].start(:write("freezer"))
  _ = replicas[1].start(:write("bench"))
  finish(edit replicas, 1, [0, 2])
  expect replicas[0].take_answer() == :written(stamp(2, 0))
  expect replicas[1].take_answer() == :written(stamp(2, 1))
  expect replicas[each(0..3)].serve(:read) == found(2, 1, "bench")
}

test "a late validation doesn't validate a newer version" {
  var replicas = three_replicas()
  _ = replicas[0].start(:write("freezer"))
  validation = round(edit replicas, 0, [1, 2]) else panic("the write should finish")
  _ = replicas[0].take_answer()
  _ = replicas[1].receive(replicas[0].start(:write("bench")))
  _ = replicas[1].receive(validation)
  expect replicas[1].serve(:read) == :not_ready
}

test "a survivor finishes a write once its author is removed" {
  var replicas = three_replicas()
  operation = each(Operation.write("freezer"), Operation.update("freezer", blank.stamp))
  _ = replicas[1].receive(replicas[0].start(operation))
  expect round(edit replicas, 1, [2]) is none

  for id in [1, 2] {
    replicas[id].install(View { epoch: 1, members: Set.of([1, 2]) })
  }

  finish(edit replicas, 1, [2])
  expect replicas[each(1, 2)].serve(:read) == :answered(:found(replicas[0].held))
}

test "a message from another epoch is ignored" {
  var replicas = three_replicas()
  replicas[1].install(View { epoch: 1, members: Set.of([1, 2]) })
  expect replicas[1].receive(replicas[0].start(:write("freezer"))) is none
  expect replicas[2].receive(replicas[1].start(:write("bench"))) is none
  expect replicas[2].held == blank
}

test "an update of the wrong version changes nothing" {
  var replicas = three_replicas()
  expect replicas[0].serve(:update("bench", stamp(2, 1))) == :answered(:outdated(blank.stamp))
}

test "an update loses to a plain write, or to an update with a higher stamp" {
  var replicas = three_replicas()
  (winner, rival) = each((0, Operation.write("bench")), (2, Operation.update("bench", blank.stamp)))
  _ = replicas[1].start(:update("freezer", blank.stamp))
  _ = replicas[winner].start(rival)
  expect round(edit replicas, 1, [0, 2]) is none

  finish(edit replicas, winner, [1, 2 - winner])
  expect replicas[1].take_answer() == :lost(stamp(1, 1))
  expect replicas[winner].take_answer() is some(:written(_))
}

test "an overtaken update isn't reported lost while a survivor could still finish it" {
  var replicas = three_replicas()
  _ = replicas[2].receive(replicas[0].start(:update("freezer", blank.stamp)))
  _ = replicas[0].receive(replicas[1].start(:write("bench")))
  expect replicas[0].take_answer() is none

  replicas[2].install(View { epoch: 1, members: Set.of([2]) })
  _ = replicas[2].replay()
  _ = replicas[2].validate_if_acknowledged()
  expect replicas[2].serve(:read) == found(1, 0, "freezer")
}

test "an update that succeeded is reported so, however late its answer is taken" {
  var replicas = three_replicas()
  _ = replicas[0].start(:update("freezer", blank.stamp))
  finish(edit replicas, 0, [1, 2])
  _ = replicas[1].start(:write("bench"))
  finish(edit replicas, 1, [0, 2])
  expect replicas[0].take_answer() == :written(stamp(1, 0))
}

test "a replay can finish a member's plain write, but not its conditional update" {
  var replicas = three_replicas()
  operation = each(Operation.write("freezer"), Operation.update("freezer", blank.stamp))
  _ = replicas[1].receive(replicas[0].start(operation))
  expect (round(edit replicas, 1, [0, 2]) is not none) == (operation is :write(_))
}

// If n0's write became readable, an update based on it would get v3 and overwrite n1's unseen v2.
test "an overtaken plain write never becomes readable" {
  var replicas = three_replicas()
  _ = replicas[0].start(:write("freezer"))
  _ = replicas[1].start(:write("bench"))
  expect round(edit replicas, 0, [1, 2]) is none
}

test "an update needs fresh acknowledgments in a new view" {
  var replicas = three_replicas()
  _ = replicas[0].start(:update("freezer", blank.stamp))
  _ = round(edit replicas, 0, [1])
  _ = replicas[1].receive(replicas[2].start(:update("bench", blank.stamp)))

  for id in [0, 1] {
    replicas[id].install(View { epoch: 1, members: Set.of([0, 1]) })
  }

  expect replicas[0].validate_if_acknowledged() is none
  finish(edit replicas, 1, [0])
  expect replicas[0].take_answer() == :lost(stamp(1, 0))
}
