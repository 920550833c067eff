// What the simulator records of a run, for the checker and the report.
import /src/protocol/node { Request, RequestId }
import /src/protocol/records { Answer, NodeId, Sample, Stamp, Version }
import /src/protocol/replica { Message }
import ./scenario { Fault }

pub type Event =
  | asked(Request)
  | began(RequestId, Stamp)
  | answered(RequestId, Answer)
  | sent(to: List<NodeId>, Sample, Message)
  | received(Sample, Message)
  | suffered(Fault)
  | resumed
  | removed(epoch: Size)  // The membership service did this. The node may not know yet.

pub data Entry { at: Duration, node: NodeId, event: Event }

pub data FinalCopy { version: Version, is_valid: Bool }

// A node that was still running, and still a member, when the run ended.
pub data Survivor { node: NodeId, copies: Map<Sample, FinalCopy> }

// The entries are in the order in which they happened, even where their times are equal.
pub data History { entries: List<Entry>, survivors: List<Survivor> }
