// The real replicas of one record, under an adversary. It may deliver any message that was ever
// sent to any replica, any number of times or never, and start replays and new views when it likes.
// A crash or a stall is a replica that it leaves alone. The program doesn't run this: it's here so
// that promises.stet is proved for every such run, with any number of replicas.
part promises

import /src/protocol/membership { View }
import /src/protocol/records { Answer, NodeId, Operation, Stamp, Version, blank }
import /src/protocol/replica { Message, OwnWrite, Replica, Service }
import ./ledger { Holding, Ledger, Proposal, lost_is_never_validated, nothing_is_skipped }

// What a client asked to write, with the stamp that it got. A plain write expects no version.
data Write { version: Version, expected: Stamp? }

pub type Cluster {
  replicas: List<Replica>,
  ledger: Ledger,
  sent: Set<Message> = Set(),
  writes: List<Write> = [],
  answers: Set<Answer> = Set(),  // all that any replica has decided to tell a client
}
  // The ledger accounts for each replica's state, each message and each answer.
  claim @replicas.size == @ledger.last_epochs.size
  claim every id, replica in @replicas { replica.id == id and is_recorded(@ledger, replica) }
  claim every message in @sent { is_justified(@ledger, message) }
  claim every answer in @answers { is_backed(@ledger, answer) }
  claim every replica in @replicas {
    if replica.answer is some(answer) { @answers.has(answer) }
  }
  // Each write has a stamp of its own, and every version anywhere comes from one.
  claim every write in @writes { is_proposed(@ledger, write) }
  claim every i, first in @writes {
    every j, second in @writes { i == j or first.version.stamp != second.version.stamp }
  }
  claim every replica in @replicas { is_real(@writes, replica.held) }
  claim every message in @sent {
    if message.body is :invalidate(version) { is_real(@writes, version) }
  }
  claim every answer in @answers {
    if answer is :found(version) { is_real(@writes, version) }
  }

fn holding(replica: Replica) -> Holding {
  Holding { node: replica.id, epoch: replica.view.epoch, stamp: replica.held.stamp }
}

spec fn is_true_view(ledger: Ledger, view: View) -> Bool {
  every node: NodeId { view.members.has(node) == ledger.is_member(node, view.epoch) }
}

spec fn is_recorded(ledger: Ledger, replica: Replica) -> Bool {
  now = holding(replica)
  ledger.is_current(now)
    and is_true_view(ledger, replica.view)
    and (every node in replica.acknowledged_by {
      ledger.acknowledgments.has(Holding { ..now, node })
    })
    and (replica.state != :valid or (ledger.was_validated(now.stamp) and replica.own_write is none))
    and is_own_write_recorded(ledger, replica)
    and every stamp in ledger.withheld {
      if stamp.author == replica.id {
        replica.own_write == OwnWrite { stamp, kind: :conditional } or stamp < now.stamp
      }
    }
}

spec fn is_own_write_recorded(ledger: Ledger, replica: Replica) -> Bool {
  own = replica.own_write else return true
  own.stamp.author == replica.id
    and own.stamp <= replica.held.stamp
    and (any write in ledger.proposals { write.stamp == own.stamp and write.kind == own.kind })
    and (own.kind == :plain or ledger.withheld.has(own.stamp))
}

spec fn is_justified(ledger: Ledger, message: Message) -> Bool {
  (node, epoch) = (message.sender, message.epoch)
  match message.body {
    :invalidate(version) => ledger.holdings.has(Holding { node, epoch, stamp: version.stamp })
    :acknowledge(stamp) => ledger.acknowledgments.has(Holding { node, epoch, stamp })
    :validate(stamp) => ledger.validations.has(Holding { node, epoch, stamp })
  }
}

spec fn is_backed(ledger: Ledger, answer: Answer) -> Bool {
  match answer {
    :found(version) => ledger.was_validated(version.stamp)
    :outdated(stamp) => ledger.was_validated(stamp)
    :written(stamp) => ledger.was_validated(stamp) or was_overwritten(ledger, stamp)
    :lost(stamp) => ledger.lost.has(stamp)
    :refused => true
  }
}

spec fn was_overwritten(ledger: Ledger, stamp: Stamp) -> Bool {
  (any write in ledger.proposals { write.stamp == stamp and write.kind == :plain })
    and any valid in ledger.validations { valid.stamp > stamp }
}

spec fn is_proposed(ledger: Ledger, write: Write) -> Bool {
  stamp = write.version.stamp
  base = write.expected else return ledger.was_authored(stamp)
  base < stamp and ledger.proposals.has(Proposal { stamp, base, kind: :conditional })
}

spec fn is_real(writes: [Write], version: Version) -> Bool {
  version == blank or any write in writes { write.version == version }
}

// `last_epochs` has the last epoch in which each node is a member.
pub fn Cluster.new(last_epochs: [Size]) -> Cluster {
  require last_epochs.size > 0

  view = View.first(last_epochs.size)
  replicas = List.filled_by(last_epochs.size, id => Replica(id, view))
  Cluster { replicas, ledger: Ledger(last_epochs) }
}

pub fn Cluster.serve(edit self, id: NodeId, operation: Operation) -> Service {
  require id < @replicas.size

  before = holding(@replicas[id])
  service = @replicas[id].serve(operation)
  match service {
    :not_ready => {}
    :answered(answer) => @answers.add(answer)
    :began(invalidation) => {
      stamp = @replicas[id].held.stamp
      write = match operation {
        :write(location) => Write { version: Version { stamp, location }, expected: none }
        :update(location, expected) => Write { version: Version { stamp, location }, expected }
        :read => panic("a read begins no write")
      }

      @writes.push(write)
      @ledger.propose(before, stamp, if write.expected is none { :plain } else { :conditional })
      @sent.add(invalidation)
    }
  }

  service
}

pub fn Cluster.deliver(edit self, id: NodeId, message: Message) {
  require id < @replicas.size, @sent.has(message)

  before = holding(@replicas[id])
  was_writing = @replicas[id].own_write is not none
  if @replicas[id].receive(message) is some(reply) {
    now = holding(@replicas[id])
    if reply.body is :acknowledge(_) {
      @ledger.adopt(before, Holding { ..now, node: message.sender })
      @ledger.acknowledge(now)
    } else {
      @ledger.validate(now)
    }

    @sent.add(reply)
  }

  // An acknowledgment only counts toward the version and the epoch that it was given for.
  prove every node in @replicas[id].acknowledged_by {
    @ledger.acknowledgments.has(Holding { ..holding(@replicas[id]), node })
  }

  if was_writing { record_answer(@replicas[id], edit @ledger, edit @answers) }
}

pub fn Cluster.validate_if_acknowledged(edit self, id: NodeId) {
  require id < @replicas.size

  was_writing = @replicas[id].own_write is not none
  if @replicas[id].validate_if_acknowledged() is some(validation) {
    @ledger.validate(holding(@replicas[id]))
    @sent.add(validation)
  }

  if was_writing { record_answer(@replicas[id], edit @ledger, edit @answers) }
}

inline fn record_answer(writer: Replica, edit ledger: Ledger, edit answers: Set<Answer>) {
  if writer.own_write is none and writer.answer is some(answer) {
    if answer is :lost(stamp) { ledger.lose(stamp) }
    answers.add(answer)
  }
}

pub fn Cluster.take_answer(edit self, id: NodeId) -> Answer? {
  require id < @replicas.size
  claim if result is some(answer) { @answers.has(answer) }

  @replicas[id].take_answer()
}

pub fn Cluster.replay(edit self, id: NodeId) {
  require id < @replicas.size

  if @replicas[id].replay() is some(invalidation) { @sent.add(invalidation) }
}

pub fn Cluster.install(edit self, id: NodeId, view: View) {
  require id < @replicas.size, view.epoch > @replicas[id].view.epoch, view.members.has(id)
  proved require is_true_view(@ledger, view)

  @ledger.enter_epoch(holding(@replicas[id]), view.epoch)
  @replicas[id].install(view)
}
