// What the simulator records of a run, for the checker and the report.
import /src/protocol/node { Transfer }
import /src/protocol/records {
  Answer, NodeId, RecordCopy, Request, RequestId, Sample, Stamp, blank_copy,
}
import /src/protocol/replica { Message }
import ./scenario { Fault }

pub type Event =
  | asked(Request)
  | began(RequestId, Stamp)
  | answered(RequestId, Answer)
  | sent(to: List<NodeId>, Sample, Message)
  | received(Sample, Message)
  | sent_transfer(to: List<NodeId>, Transfer)
  | received_transfer(Transfer)
  | asked_to_join
  | admitted(epoch: Size)
  | caught_up(copies: Map<Sample, RecordCopy>)  // what the newcomer then held
  | suffered(Fault)
  | resumed
  // The membership service did this, and the node may not know yet. `lease_left` is how long the
  // leases that it was granted still had to run, by its own clock.
  | removed(epoch: Size, lease_left: Duration)

pub data Entry { at: Duration, node: NodeId, event: Event }

// A node that was still running, was still a member and had caught up, when the run ended.
pub data Survivor { node: NodeId, copies: Map<Sample, RecordCopy> }

pub fn Survivor.copy_of(self, sample: Str) -> RecordCopy { @copies.get(sample) else blank_copy }

// The entries are in the order in which they happened, even where their times are equal.
pub data History {
  entries: List<Entry>,
  survivors: List<Survivor>,
  still_catching_up: List<NodeId> = [],  // the other live members
  gave_up_at: Duration? = none,          // when the run ended, if the nodes hadn't settled by then
}

// A request, and what became of it.
pub data Call { request: Request, stamp: Stamp? = none, answer: Answer? = none }

// A call's position is its request's id.
pub fn History.calls(self) -> List<Call> {
  var calls = List<Call>()
  for entry in @entries {
    match entry.event {
      :asked(request) => calls.push(Call { request })
      :began(id, stamp) => calls[id].stamp = stamp
      :answered(id, answer) => calls[id].answer = answer
      else => {}
    }
  }

  calls
}
