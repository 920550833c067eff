import /src/fixtures { by_n0, view_of }
import ./records { Operation, blank, blank_copy }
import ./replica { Body }

fn node(id: NodeId) -> Node { Node(id, View.first(3), 100ms) }

fn ask(id: RequestId, operation: Operation, sample: Str = "oat", limit: Duration? = none) -> Input {
  :request(Request { id, sample, operation, time_limit: limit })
}

fn from(sender: NodeId, body: Body, epoch: Size = 0) -> Message { Message { sender, epoch, body } }

const validation = Input.message("oat", from(0, :validate(by_n0.stamp)))

fn invalidated_follower() -> Node {
  var follower = node(1)
  _ = follower.handle(:message("oat", from(0, :invalidate(by_n0))), 0ms)
  follower
}

test "a read is answered locally, but only under a lease" {
  var reader = node(0)
  expect reader.handle(ask(1, :read), 99ms) == [:answer(1, :found(blank))]
  expect reader.handle(ask(2, :read), 100ms) == [:answer(2, :refused(:no_lease))]

  // A renewal that was overtaken in the network doesn't shorten the lease.
  for until in [190ms, 105ms] {
    _ = reader.handle(:renewal(:granted(View.first(3), until)), 110ms)
  }

  expect reader.handle(ask(3, :read), 120ms) == [:answer(3, :found(blank))]
}

test "a writer invalidates, repeats that to silent members, and then validates" {
  var writer = node(0)
  invalidation = from(0, :invalidate(by_n0))
  expect writer.handle(ask(1, :write("freezer")), 0ms)
    == [:began(1, by_n0.stamp), :send([1, 2], "oat", invalidation)]
  expect writer.handle(:message("oat", from(1, :acknowledge(by_n0.stamp))), 2ms).is_empty()
  expect writer.handle(:tick, 10ms) == [:renew(10ms, true)]
  expect writer.handle(:tick, 20ms) == [:renew(20ms, true), :send([2], "oat", invalidation)]
  expect writer.handle(:message("oat", from(2, :acknowledge(by_n0.stamp))), 32ms)
    == [:send([1, 2], "oat", from(0, :validate(by_n0.stamp))), :answer(1, :written(by_n0.stamp))]
  expect writer.has_only_valid_copies()
}

test "a read waits for its own record's validation, and for no other's" {
  var follower = invalidated_follower()
  expect follower.handle(ask(1, :read), 1ms).is_empty()
  expect follower.handle(ask(2, :read, "rye"), 1ms) == [:answer(2, :found(blank))]
  expect follower.handle(validation, 2ms) == [:answer(1, :found(by_n0))]
}

test "a waiting read is refused if the lease expires before the validation comes" {
  var follower = invalidated_follower()
  _ = follower.handle(ask(1, :read), 1ms)
  expect follower.handle(validation, 100ms) == [:answer(1, :refused(:no_lease))]
}

test "a follower replays a write that stays unreadable" {
  var follower = invalidated_follower()
  expect follower.handle(:tick, 50ms) == [:renew(50ms, true)]
  expect follower.handle(:tick, 60ms)
    == [:renew(60ms, true), :send([0, 2], "oat", from(1, :invalidate(by_n0)))]
}

test "a new view starts a replay at once" {
  var follower = invalidated_follower()
  view = View { epoch: 1, members: Set.of([1, 2]) }
  expect follower.handle(:renewal(:granted(view, 105ms)), 6ms)
    == [:send([2], "oat", from(1, :invalidate(by_n0), 1))]
}

test "a new view reaches every record, and a late grant doesn't bring back the old one" {
  var writer = node(0)
  _ = writer.handle(ask(1, :read), 0ms)
  for view in [View { epoch: 1, members: Set.of([0, 1]) }, View.first(3)] {
    _ = writer.handle(:renewal(:granted(view, 105ms)), 6ms)
  }

  sample = each("oat", "rye")  // One had a replica before the change, and the other didn't.
  expect writer.handle(ask(2, :write("freezer"), sample), 7ms)
    == [:began(2, by_n0.stamp), :send([1], sample, from(0, :invalidate(by_n0), 1))]
}

test "the last member finishes a write alone" {
  var last = Node(0, View.first(1), 100ms)
  expect last.handle(ask(1, :write("freezer")), 0ms).has(:answer(1, :written(by_n0.stamp)))
}

test "a removed node refuses its clients and falls silent" {
  var follower = invalidated_follower()
  _ = follower.handle(ask(1, :read), 1ms)
  expect follower.handle(:renewal(:removed), 2ms) == [:answer(1, :refused(:no_lease))]
  expect follower.handle(ask(2, :read, "rye"), 3ms) == [:answer(2, :refused(:no_lease))]
  expect follower.handle(:tick, 50ms).is_empty()
}

fn out_of_time(id: RequestId) -> Output { :answer(id, :refused(:out_of_time)) }

test "a waiting request runs out at the first tick once its time is up, and is then forgotten" {
  var follower = invalidated_follower()
  operation = each(Operation.read, Operation.update("bench", by_n0.stamp))
  _ = follower.handle(ask(1, operation, limit: each(5001us, 15ms)), 5ms)
  expect follower.handle(:tick, 10ms) == [:renew(10ms, true)]
  expect follower.handle(:tick, 20ms) == [:renew(20ms, true), out_of_time(1)]
  expect follower.handle(:tick, 30ms) == [:renew(30ms, true)]
  expect follower.handle(validation, 31ms).is_empty()
}

test "a request that's past its time is still served until the next tick" {
  var follower = invalidated_follower()
  _ = follower.handle(ask(1, :read, limit: 1ms), 1ms)
  expect follower.handle(ask(2, :read, "rye"), 8ms) == [:answer(2, :found(blank))]
  expect follower.handle(validation, 9ms) == [:answer(1, :found(by_n0))]
  expect follower.handle(:tick, 10ms) == [:renew(10ms, true)]
}

test "requests run out in the order asked, and the others keep their order" {
  var follower = invalidated_follower()
  _ = follower.handle(:message("rye", from(0, :invalidate(by_n0))), 0ms)
  for input in [
    ask(1, :read, limit: 1h),
    ask(2, :read, "rye", limit: 9ms),
    ask(3, :read, limit: 2ms),
    ask(4, :read, limit: 15ms),
    ask(5, :read, "rye", limit: 1ms),
    ask(6, :read),
  ] {
    _ = follower.handle(input, 1ms)
  }

  expect follower.handle(:tick, 10ms)[1..] == [out_of_time(2), out_of_time(3), out_of_time(5)]
  expect follower.handle(:tick, 20ms)[1..] == [out_of_time(4)]
  expect follower.handle(validation, 21ms) == [:answer(1, :found(by_n0)), :answer(6, :found(by_n0))]
}

test "a request whose time ends with the lease is refused for want of a lease" {
  var follower = invalidated_follower()
  _ = follower.handle(ask(1, :read, limit: 95ms), 5ms)
  expect follower.handle(:tick, 100ms).filter(output => output is :answer(_, _))
    == [:answer(1, :refused(:no_lease))]
}

test "an update that has begun doesn't run out of time, even if it has been overtaken" {
  var author = node(1)
  stamp = Stamp { counter: 1, author: 1 }
  _ = author.handle(ask(1, :update("bench", blank.stamp), limit: 1ms), 0ms)
  _ = author.handle(ask(2, :update("bench", stamp), limit: 1ms), 0ms)
  expect author.handle(:tick, 10ms) == [:renew(10ms, true), out_of_time(2)]

  _ = author.handle(:message("oat", from(0, :invalidate(by_n0))), 11ms)
  expect author.handle(:tick, 20ms) == [:renew(20ms, true)]
  expect author.handle(validation, 21ms) == [:answer(1, :lost(stamp))]
}

fn grant(view: View) -> Input { :renewal(:granted(view, 200ms)) }

const with_n3 = view_of(1, [0, 1, 2, 3])

fn admitted_newcomer() -> Node {
  var newcomer = Node.newcomer(3)
  _ = newcomer.handle(grant(with_n3), 0ms)
  newcomer
}

fn oat_from_n1(held: RecordCopy, epoch: Size = 1, newcomer: NodeId = 3) -> Transfer {
  :snapshot(Snapshot {
    donor: 1,
    newcomer,
    epoch,
    copies: Frozen.of(Map.of_pairs([("oat", held)])),
  })
}

const readable = RecordCopy { version: by_n0, is_valid: true }
const unreadable = RecordCopy { version: by_n0, is_valid: false }

test "a newcomer refuses every request until it has the records, and then serves them" {
  refusal = Answer.refused(:not_caught_up)
  var newcomer = Node.newcomer(3)
  expect newcomer.handle(:tick, 0ms) == [:renew(0ms, false)]
  expect newcomer.handle(ask(1, :read), 1ms) == [:answer(1, refusal)]
  _ = newcomer.handle(grant(with_n3), 2ms)
  expect newcomer.handle(ask(2, each(Operation.read, Operation.write("bench"))), 3ms)
    == [:answer(2, refusal)]

  // Another join may have come between the donor's view and the newcomer's.
  expect newcomer.handle(:transfer(oat_from_n1(readable, each(1, 2))), 4ms).is_empty()
  expect newcomer.handle(ask(3, :read), 5ms) == [:answer(3, :found(by_n0))]
  expect newcomer.handle(ask(4, :read, "rye"), 5ms) == [:answer(4, :found(blank))]
  expect newcomer.handle(:tick, 10ms) == [:renew(10ms, true)]
}

test "a newcomer asks more and more members for the records" {
  var newcomer = admitted_newcomer()
  for count in [1, 2, 3, 3] {
    donors: List<NodeId> = List.filled_by(count, id => id)
    expect newcomer.handle(:tick, 10ms) == [:renew(10ms, false), :transfer(donors, :fetch(3))]
  }
}

test "a donor has caught up and knows of the newcomer, and sends unreadable copies too" {
  var donor = invalidated_follower()
  expect donor.handle(:transfer(:fetch(3)), 1ms).is_empty()
  _ = donor.handle(grant(with_n3), 2ms)
  expect donor.handle(:transfer(:fetch(3)), 3ms) == [:transfer([3], oat_from_n1(unreadable))]

  var newcomer = admitted_newcomer()
  expect newcomer.handle(:transfer(:fetch(2)), 3ms).is_empty()
}

test "a newcomer ignores a snapshot that's for another node, or from one that has been removed" {
  var newcomer = admitted_newcomer()
  _ = newcomer.handle(:transfer(oat_from_n1(readable, newcomer: 2)), 1ms)
  _ = newcomer.handle(grant(view_of(2, [0, 2, 3])), 2ms)
  _ = newcomer.handle(:transfer(oat_from_n1(unreadable)), 3ms)
  expect not newcomer.has_caught_up() and newcomer.replicas.is_empty()
}

test "a newcomer acknowledges writes once it's a member, and an older copy doesn't undo them" {
  var applicant = Node.newcomer(3)
  expect applicant.handle(:message("oat", from(0, :invalidate(by_n0))), 0ms).is_empty()

  var newcomer = admitted_newcomer()
  expect newcomer.handle(:message("oat", from(0, :invalidate(by_n0), 1)), 1ms)
    == [:send([0], "oat", from(3, :acknowledge(by_n0.stamp), 1))]
  _ = newcomer.handle(:transfer(oat_from_n1(each(blank_copy, unreadable))), 2ms)
  expect newcomer.handle(ask(1, :read), 3ms).is_empty()
  expect newcomer.handle(:message("oat", from(0, :validate(by_n0.stamp), 1)), 4ms)
    == [:answer(1, :found(by_n0))]
}

test "a newcomer replays only once it has caught up, and then even a write that it copied" {
  var newcomer = admitted_newcomer()
  _ = newcomer.handle(:message("rye", from(0, :invalidate(by_n0), 1)), 0ms)
  expect newcomer.handle(:tick, 60ms) == [:renew(60ms, false), :transfer([0], :fetch(3))]

  _ = newcomer.handle(:transfer(oat_from_n1(unreadable)), 60ms)
  replay = from(3, :invalidate(by_n0), 1)
  expect newcomer.handle(:tick, 120ms)
    == [:renew(120ms, true), :send([0, 1, 2], "rye", replay), :send([0, 1, 2], "oat", replay)]
}
