// All that decides a run: the same scenario always gives the same history.
import /src/protocol/records { Location, NodeId, Operation, Sample }
import ./network { Conditions }

pub const default_lease = 100ms

pub const max_nodes = 1000  // counting newcomers

pub type NodeCount = Int where 1 <= it <= max_nodes

pub type Fault =
  | crash
  | stall(Duration)    // The node does nothing, and then handles all that arrived meanwhile.
  | freeze(Duration)   // A stall that stops the node's clock too, which leases can't tolerate.
  | isolate(Duration)  // The node still serves its clients, but can reach nothing else.
  | cut(peer: NodeId, Duration)

pub type Action =
  | ask(Sample, Operation)
  | update_newest(Sample, Location)  // based on the newest version that a client has been told of
  | suffer(Fault)
  | join  // The step's node is a newcomer, with the next unused number.

pub data Step {
  at: Duration,
  node: NodeId,
  action: Action,
  time_limit: Duration? = none,  // only for a read or an update
}

pub data Scenario {
  node_count: NodeCount,  // not counting newcomers
  steps: List<Step>,
  lease: Duration = default_lease,
  conditions: Conditions = Conditions {},
  network_seed: Int = 0,
}

pub fn Step.ends_at(self) -> Duration {
  :suffer(fault) = @action else return @at
  match fault {
    :crash => @at
    :stall(length) | :freeze(length) | :isolate(length) | :cut(_, length) => @at + length
  }
}
