// Values that the tests of several modules build. Each request is about the sample "oat".
import ./protocol/membership { View }
import ./protocol/records { NodeId, Stamp, Version }
import ./simulation/scenario { Fault, Step }
import ./workload { Workload }

// The version that n0 makes, if it `writes` to the blank record.
pub const by_n0 = Version { stamp: Stamp { counter: 2, author: 0 }, location: "freezer" }

pub fn view_of(epoch: Size, members: [NodeId]) -> View { View { epoch, members: Set.of(members) } }

pub fn writes(at: Duration, node: NodeId) -> Step {
  Step { at, node, action: :ask("oat", :write("freezer")) }
}

pub fn reads(at: Duration, node: NodeId) -> Step { Step { at, node, action: :ask("oat", :read) } }

pub fn suffers(at: Duration, node: NodeId, fault: Fault) -> Step {
  Step { at, node, action: :suffer(fault) }
}

pub fn joins(at: Duration, node: NodeId) -> Step { Step { at, node, action: :join } }

pub const only_reads = Workload { requests: 50, writes: 0, stalls: 0, crashes: 0, partitions: 0 }

pub type Few = Size where it <= 3
pub type SmallCluster = Size where 1 <= it <= 6
