// Why Hermes is safe, for one record. A ledger remembers all that every node has held, acknowledged
// and validated. Its methods are the protocol's moves, each with the condition that makes it safe.
// cluster.stet proves that the real replicas make no other moves. The program doesn't run this.
import /src/protocol/records { NodeId, Stamp, WriteKind, blank }

// A node held this version during this epoch.
pub data Holding { node: NodeId, epoch: Size, stamp: Stamp }

// A write, and the version that its author held when it began.
pub data Proposal { stamp: Stamp, base: Stamp, kind: WriteKind }

pub type Ledger {
  // The last epoch in which each node is a member. Any run's removals can be written this way.
  pub readonly last_epochs: List<Size>,
  pub readonly holdings: Set<Holding>,
  pub readonly validations: Set<Holding>,
  pub readonly acknowledgments: Set<Holding> = Set(),
  pub readonly proposals: Set<Proposal> = Set(),
  pub readonly withheld: Set<Stamp> = Set(),  // updates that their authors haven't validated
  pub readonly lost: Set<Stamp> = Set(),
}
  // Only members hold anything, and a node's version never goes back.
  claim every held in @holdings { @is_member(held.node, held.epoch) }
  claim every early in @holdings {
    every late in @holdings {
      if early.node == late.node and early.epoch < late.epoch { early.stamp <= late.stamp }
    }
  }
  // A version is validated only if every member held it in one epoch.
  claim every held in @acknowledgments { @holdings.has(held) }
  claim every valid in @validations { @holdings.has(valid) }
  claim every valid in @validations {
    every node: NodeId {
      if @is_member(node, valid.epoch) { @holdings.has(Holding { ..valid, node }) }
    }
  }
  // Each version was held by its author, so no stamp is used twice.
  claim every held in @holdings { @was_authored(held.stamp) }
  claim every write in @proposals { @was_authored(write.stamp) }
  claim every first in @proposals {
    every second in @proposals { first == second or first.stamp != second.stamp }
  }
  // In each epoch that a write lives to see, some member blocks its older rivals.
  claim every write in @proposals {
    every held in @holdings {
      every epoch: Size {
        if held.stamp == write.stamp and epoch <= held.epoch {
          any blocker in @holdings { @blocks_rivals(blocker, write, epoch) }
        }
      }
    }
  }
  // Nobody else can validate an update while its author is a member.
  claim every stamp in @withheld { @was_authored(stamp) }
  claim every held in @acknowledgments {
    if @withheld.has(held.stamp) { held.node != held.stamp.author }
  }
  claim every valid in @validations {
    if @withheld.has(valid.stamp) { not @is_member(valid.stamp.author, valid.epoch) }
  }
  claim every stamp in @lost { @withheld.has(stamp) and @was_overtaken(stamp) }

pub spec fn Ledger.is_member(self, node: NodeId, epoch: Size) -> Bool {
  node < @last_epochs.size and epoch <= @last_epochs[node]
}

pub spec fn Ledger.is_current(self, now: Holding) -> Bool {
  @holdings.has(now) and every held in @holdings {
    if held.node == now.node { held.epoch <= now.epoch and held.stamp <= now.stamp }
  }
}

pub spec fn Ledger.was_validated(self, stamp: Stamp) -> Bool {
  any valid in @validations { valid.stamp == stamp }
}

pub spec fn Ledger.was_authored(self, stamp: Stamp) -> Bool {
  any held in @holdings { held.node == stamp.author and held.stamp == stamp }
}

// True if something newer was validated while the stamp's author was a member.
pub spec fn Ledger.was_overtaken(self, stamp: Stamp) -> Bool {
  any valid in @validations {
    valid.stamp > stamp and @is_member(stamp.author, valid.epoch)
  }
}

// True if this holder of the write is a member in the epoch, and in it held nothing between the
// write and its base. It never will, so no such version can be validated in that epoch.
spec fn Ledger.blocks_rivals(self, holder: Holding, write: Proposal, epoch: Size) -> Bool {
  holder.stamp == write.stamp and @is_member(holder.node, epoch) and every held in @holdings {
    if held.node == holder.node and held.epoch == epoch {
      held.stamp <= write.base or held.stamp >= write.stamp
    }
  }
}

// No version becomes readable between a readable write and the version that it was based on.
pub proof fn nothing_is_skipped(ledger: Ledger, write: Proposal, other: Stamp) {
  require ledger.proposals.has(write),
    ledger.was_validated(write.stamp),
    ledger.was_validated(other)
  claim other <= write.base or other >= write.stamp
}

// An update that has lost is never readable, before or after.
pub proof fn lost_is_never_validated(ledger: Ledger, stamp: Stamp) {
  require ledger.lost.has(stamp)
  claim not ledger.was_validated(stamp)
}

pub fn Ledger.new(take last_epochs: List<Size>) -> Ledger {
  require last_epochs.size > 0

  var holdings = Set<Holding>()
  for node in 0..last_epochs.size {
    invariant every held: Holding {
      holdings.has(held) == (held.node < node and held.epoch == 0 and held.stamp == blank.stamp)
    }

    holdings.add(Holding { node, epoch: 0, stamp: blank.stamp })
  }

  validations = Set.of([Holding { node: 0, epoch: 0, stamp: blank.stamp }])
  Ledger { last_epochs, holdings, validations }
}

pub fn Ledger.propose(edit self, now: Holding, stamp: Stamp, kind: WriteKind) {
  proved require @is_current(now), stamp > now.stamp, stamp.author == now.node

  @holdings.add(Holding { ..now, stamp })
  @proposals.add(Proposal { stamp, base: now.stamp, kind })
  if kind == :conditional { @withheld.add(stamp) }
}

pub fn Ledger.adopt(edit self, now: Holding, source: Holding) {
  proved require @is_current(now), @holdings.has(source)
  proved require source.epoch == now.epoch, source.stamp >= now.stamp

  @holdings.add(Holding { ..now, stamp: source.stamp })
}

pub fn Ledger.enter_epoch(edit self, now: Holding, epoch: Size) {
  proved require @is_current(now), epoch > now.epoch, @is_member(now.node, epoch)

  @holdings.add(Holding { ..now, epoch })
}

pub fn Ledger.acknowledge(edit self, now: Holding) {
  proved require @holdings.has(now)
  proved require if @withheld.has(now.stamp) { now.node != now.stamp.author }

  @acknowledgments.add(now)
}

pub fn Ledger.validate(edit self, now: Holding) {
  proved require @is_current(now)
  proved require every node: NodeId {
    if @is_member(node, now.epoch) and node != now.node {
      @acknowledgments.has(Holding { ..now, node })
    }
  }

  @validations.add(now)
  if now.node == now.stamp.author { @withheld.swap_remove(now.stamp) }
}

pub fn Ledger.lose(edit self, stamp: Stamp) {
  proved require @withheld.has(stamp), @was_overtaken(stamp)

  @lost.add(stamp)
}
