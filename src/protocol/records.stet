// Sample records, their versions, and what a client can ask about them.

pub type NodeId = Size
pub type Sample = Text
pub type Location = Text

// A logical timestamp, which names one version of a record. The author breaks ties.
pub data Stamp { counter: Int, author: NodeId }

pub Stamp is Ordered

pub Stamp is Shown {
  fn text(self) -> Text {
    if self == blank.stamp { "v0" } else { "v{@counter}.n{@author}" }
  }
}

pub data Version { stamp: Stamp, location: Location? }

// Every record starts as this version, on every node.
pub const blank = Version { stamp: Stamp { counter: 0, author: 0 }, location: none }

// What one node holds of a record, and whether that's readable.
pub data RecordCopy { version: Version, is_valid: Bool }

pub const blank_copy = RecordCopy { version: blank, is_valid: true }

// A plain write takes the longer step, so it beats any conditional update of the same version.
pub table WriteKind | step: Int {
  conditional       | 1
  plain             | 2
}

pub fn Stamp.next(self, kind: WriteKind, author: NodeId) -> Stamp {
  claim result > self and result.author == author

  Stamp { counter: @counter + kind.step, author }
}

pub proof fn plain_write_beats_conditional_update(base: Stamp, writer: NodeId, updater: NodeId) {
  claim base.next(:plain, writer) > base.next(:conditional, updater)
}

pub type Operation =
  | read
  | write(Location)
  | update(Location, expected: Stamp)  // a write on condition that the record is at this version

pub type RequestId = Size

pub data Request {
  id: RequestId,  // These rise in the order that clients ask.
  sample: Sample,
  operation: Operation,
  time_limit: Duration? = none,  // how long the client will wait, from when the node gets it
}

pub type Answer =
  | found(Version)
  | written(Stamp)
  | outdated(current: Stamp)  // The record wasn't at the expected version, so nothing was sent.
  | lost(Stamp)               // The update was sent, but a concurrent write beat it.
  | refused(Refusal)          // The node did nothing.

pub type Refusal = no_lease | not_caught_up | out_of_time

// The version that this answer shows the record to have reached.
pub fn Answer.reached(self) -> Stamp? {
  match self {
    :found(version) => version.stamp
    :written(stamp) | :outdated(stamp) => stamp
    :lost(_) | :refused(_) => none
  }
}

expect "{blank.stamp}" == "v0" and "{blank.stamp.next(:plain, 3)}" == "v2.n3"
expect blank.stamp.next(:plain, 0) < blank.stamp.next(:plain, 1)
