// The Hermes rules, for one node's copy of one record. They know nothing of time or the network.
import ./membership { View }
import ./records {
  Answer, Location, NodeId, Operation, RecordCopy, Stamp, Version, WriteKind, blank,
}

pub type Body =
  | invalidate(Version)  // This carries the value, so that any receiver can finish the write.
  | acknowledge(Stamp)
  | validate(Stamp)

pub data Message { sender: NodeId, epoch: Size, body: Body }

pub type State =
  | valid
  | invalid       // Another node is expected to validate the version.
  | coordinating  // This node is collecting acknowledgments, as the author or in a replay.

// A write that this node began, and whose fate it doesn't know yet.
pub data OwnWrite { stamp: Stamp, kind: WriteKind }

pub type Service =
  | not_ready  // Ask again when the copy is valid.
  | answered(Answer)
  | began(Message)  // Send this to the other members. `take_answer` gives the answer later.

pub type Replica {
  pub readonly id: NodeId,
  pub readonly view: View,
  pub readonly held: Version = blank,
  pub readonly state: State = :valid,
  pub readonly acknowledged_by: Set<NodeId> = Set(),  // only meaningful while coordinating
  pub readonly own_write: OwnWrite? = none,
  pub readonly answer: Answer? = none,  // what became of it, until that's taken
}
  claim @answer is none | some(:written(_)) | some(:lost(_))

pub fn Replica.new(id: NodeId, view: View) -> Replica { Replica { id, view } }

pub fn Replica.serve(edit self, operation: Operation) -> Service {
  // An invalidated copy answers nothing, and a valid one answers a read at once, from what it
  // holds.
  claim (result is :not_ready) == (old @state != :valid or old @answer is not none)
  claim if operation is :read and result is not :not_ready { result == :answered(:found(@held)) }
  claim if result is not :began(_) { identical(self, old self) }

  if @state != :valid or @answer is not none { return :not_ready }
  match operation {
    :read => :answered(:found(@held))
    :write(location) => :began(@begin(:plain, location))
    :update(location, expected) if expected == @held.stamp => :began(@begin(:conditional, location))
    :update(_, _) => :answered(:outdated(@held.stamp))
  }
}

// Returns an acknowledgment for the sender, or a validation for all the other members.
pub fn Replica.receive(edit self, message: Message) -> Message? {
  if message.epoch != @view.epoch { return none }
  match message.body {
    :invalidate(version) => @receive_invalidation(version)
    :acknowledge(stamp) => {
      if stamp == @held.stamp { @acknowledged_by.add(message.sender) }
      @validate_if_acknowledged()
    }
    :validate(stamp) => {
      if stamp == @held.stamp { @make_valid() }
      none
    }
  }
}

// Marks the copy readable if every member holds its version, and returns the message that says so.
pub fn Replica.validate_if_acknowledged(edit self) -> Message? {
  if @state != :coordinating or @view.members.any(member => @awaits(member)) { return none }
  @make_valid()
  @message(:validate(@held.stamp))
}

pub fn Replica.awaits(self, member: NodeId) -> Bool {
  member != @id and not @acknowledged_by.has(member)
}

// For a copy that has been unreadable for too long. It takes over the write, under the author's
// stamp, or repeats the invalidation if it's already the coordinator. This is safe at any time.
pub fn Replica.replay(edit self) -> Message? {
  if @state == :valid { return none }
  @state = :coordinating
  @message(:invalidate(@held))
}

// Acknowledgments don't carry over to a new view. Since giving one, a member may have received a
// rival write from a node that has now been removed.
pub fn Replica.install(edit self, view: View) {
  @view = view
  @acknowledged_by.clear()
}

pub fn Replica.record_copy(self) -> RecordCopy {
  RecordCopy { version: @held, is_valid: @state == :valid }
}

// Takes in another node's copy, for a newcomer. It may already hold a newer write, having
// acknowledged that while the copy was on its way.
pub fn Replica.catch_up(edit self, source: RecordCopy) {
  require @own_write is none

  if source.version.stamp > @held.stamp { @adopt(source.version, :invalid) }
  if source.is_valid and source.version.stamp == @held.stamp { @make_valid() }
}

// Returns the answer to this node's own write, once that or a newer version has been readable.
pub fn Replica.take_answer(edit self) -> Answer? { @answer.take() }

fn Replica.begin(edit self, kind: WriteKind, location: Location) -> Message {
  stamp = @held.stamp.next(kind, @id)
  @adopt(Version { stamp, location }, :coordinating)
  @own_write = OwnWrite { stamp, kind }
  @message(:invalidate(@held))
}

fn Replica.receive_invalidation(edit self, version: Version) -> Message? {
  // An overtaken write mustn't become readable. Its sender will hear of the newer one.
  if version.stamp < @held.stamp { return none }

  // While the author of a conditional update is a member, nobody else may finish that update.
  // Otherwise the author couldn't tell one that lost from one that was finished and overwritten.
  if @own_write == OwnWrite { stamp: version.stamp, kind: :conditional } { return none }

  if version.stamp > @held.stamp { @adopt(version, :invalid) }
  @message(:acknowledge(version.stamp))
}

// This also decides the node's own write. A plain one that was overtaken counts as having been
// overwritten at once.
fn Replica.make_valid(edit self) {
  @state = :valid
  own = @own_write.take() else return
  is_lost = own.kind == :conditional and own.stamp != @held.stamp
  @answer = if is_lost { :lost(own.stamp) } else { :written(own.stamp) }
}

fn Replica.adopt(edit self, take version: Version, state: State) {
  @held = version
  @state = state
  @acknowledged_by.clear()
}

fn Replica.message(self, take body: Body) -> Message {
  Message { sender: @id, epoch: @view.epoch, body }
}
