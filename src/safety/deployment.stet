// The real nodes and the real membership service, under an adversary that takes the simulator's
// place. It may deliver anything that was ever sent, any number of times or never, and make
// requests, ticks and joins when it likes. A crash or a stall is a node that it leaves alone.
// What's proved here holds for every such run, with any number of nodes.
part rules, archiving

import /src/protocol/diary { Diary, Import }
import /src/protocol/membership { Membership, Renewal, View }
import /src/protocol/node {
  Input, Node, Output, Snapshot, diary_of, ends_wait, is_accounted_for, is_answer_to, serves_nobody,
  stamp_of,
}
import /src/protocol/records {
  Answer, NodeId, RecordCopy, Refusal, Request, RequestId, Sample, Stamp, Version, blank,
  blank_copy,
}
import /src/protocol/replica { Message }
import ./archive {
  Archive, Offer, has_true_views, is_current, is_member, is_true_view, lost_updates_are_never_seen,
  lost_updates_have_rivals, members_are_up_to_date, reads_are_real, some_member_has_caught_up,
  starts_blank, stays_a_member, updates_skip_nothing, was_said, writes_above,
}

// A node, and all that it has put on the network or been sent by the service.
data Machine {
  node: Node,
  lead: Duration = 0s,  // how far its clock is ahead of the service's
  outputs: List<Output> = [],
  renewals: List<Renewal> = [],
}

pub type Deployment {
  machines: List<Machine>,
  membership: Membership,
  now: Duration = 0s,            // by the service's clock
  requests: List<Request> = [],  // by id
  // The rules are proved for this record, which may be any, while others are in use.
  sample: Sample,
  archive: ProofOnly<Archive>,
}
  claim @now >= 0s and @membership.lease >= 0s
  claim every id, _ in @membership.expiries { id < @machines.size }
  claim every id, machine in @machines { machine.node.id == id and machine.lead >= 0s }
  claim every machine in @machines {
    every output in machine.outputs {
      if output is :renew(asked_at, has_caught_up) {
        asked_at <= @now + machine.lead and (machine.node.has_caught_up() or not has_caught_up)
      }
    }
  }
  // The service removes a node only after its expiry, and no lease outlasts that, wherever it is.
  claim every id, expiry in @membership.expiries {
    @membership.view.members.has(id) or expiry <= @now
  }
  claim every id, machine in @machines {
    is_covered(@membership, id, machine.node.lease_until, machine.lead)
  }
  claim every id, machine in @machines {
    every renewal in machine.renewals {
      if renewal is :granted(_, until) {
        @membership.expiries.has(id) and is_covered(@membership, id, until, machine.lead)
      }
    }
  }
  claim every id, request in @requests { request.id == id }
  claim every id: Int { occurs_at_most(Int(0 <= id < @requests.size), @machines, id) }
  // The archive has the service's views and the nodes' diaries, and explains all that's been sent.
  claim @archive.views.size == @membership.view.epoch + 1
    and is_true_view(@archive.views, @membership.view)
  claim every view in @archive.views {
    every member in view.members { @membership.expiries.has(member) }
  }
  claim @archive.diaries.size == @machines.size
  claim every machine in @machines { is_archived(@archive, machine.node, @sample) }
  claim every machine in @machines {
    every output in machine.outputs {
      if output is :transfer(_, :snapshot(snapshot)) { was_offered(@archive, snapshot, @sample) }
    }
  }
  claim every id, machine in @machines {
    has_true_views(@archive.views, id, machine.node.given.views)
  }
  claim every id, machine in @machines {
    every renewal in machine.renewals {
      if renewal is :granted(view, _) {
        is_true_view(@archive.views, view) and view.members.has(id)
      }
    }
  }
  claim every machine in @machines {
    every request in machine.node.given.requests { @requests.get(request.id) == request }
  }
  claim every machine in @machines {
    every given in machine.node.given.messages {
      given.0 != @sample or was_said(@archive.diaries, given.1)
    }
  }
  claim every machine in @machines {
    every output in machine.outputs {
      is_explained(output, diary_of(machine.node.replicas, @sample), @requests, @sample)
    }
  }
  claim every machine in @machines { machine.has_announced_writes(@sample) }

spec fn Machine.has_announced_writes(self, sample: Sample) -> Bool {
  opaque
  every stamp, write in diary_of(@node.replicas, sample).writes {
    @outputs.has(:began(write.request.id, stamp))
  }
}

proof fn writes_stay_announced(before: Machine, after: Machine, outputs: [Output], sample: Sample) {
  require before.has_announced_writes(sample), after.node.announces_writes(outputs)
  require identical(after.node.given.start, before.node.replicas)
  require identical(after.outputs, before.outputs + outputs)
  claim after.has_announced_writes(sample)
}

// True if all the nodes together have at most this many waits and answers for the request.
spec fn occurs_at_most(limit: Int, machines: [Machine], id: Int) -> Bool {
  machines.sum(machine => machine.node.waits(machine.outputs, id)) <= limit
    and machines.sum(machine => machine.node.answers(machine.outputs, id)) <= limit
}

// True if the output is about another record, or the diary has it for the request that it names.
spec fn is_explained(output: Output, diary: Diary, requests: [Request], sample: Sample) -> Bool {
  opaque
  match output {
    :send(_, about, message) => about != sample or diary.said.has(message)
    :began(id, stamp) => requests.get(id) is some(request)
      and (request.sample != sample or diary.began(request, stamp))
    :answer(id, answer) => requests.get(id) is some(request)
      and (request.sample != sample or answer is :refused(_) or diary.gave(request, answer))
    :transfer(_, _) | :renew(_, _) => true
  }
}

proof fn outputs_stay_explained(
  outputs: [Output],
  earlier: Diary,
  later: Diary,
  asked: [Request],
  requests: [Request],
  sample: Sample,
) {
  require later.extends(earlier), asked.is_prefix_of(requests)
  require every output in outputs { is_explained(output, earlier, asked, sample) }
  claim every output in outputs { is_explained(output, later, requests, sample) }
}

proof fn outputs_are_explained(outputs: [Output], node: Node, requests: [Request], sample: Sample) {
  require node.accounts_for(outputs)
  require every request in node.given.requests { requests.get(request.id) == request }
  claim every output in outputs {
    is_explained(output, diary_of(node.replicas, sample), requests, sample)
  }

  claim every output in outputs {
    if output is :renew(asked_at, has_caught_up) {
      asked_at == node.given.now and has_caught_up == (node.given.standing is not none)
    }
  }
}

// True if a lease ends before the service gives up on it. A node that it hasn't admitted has none.
spec fn is_covered(service: Membership, id: NodeId, until: Duration, lead: Duration) -> Bool {
  if service.expiries.get(id) is some(expiry) { until <= expiry + lead } else { until <= 0s }
}

pub fn Deployment.new(node_count: Size, lease: Duration, take sample: Sample) -> Deployment {
  require node_count >= 1, lease >= 0s

  membership = Membership(node_count, lease)
  machines = List.filled_by(node_count, id => Machine { node: Node(id, membership.view, lease) })
  Deployment {
    archive: proof_only(Archive.new(membership.view, node_count)),
    machines,
    membership,
    sample,
  }
}

// Starts an empty newcomer, which asks to be admitted at each tick.
pub fn Deployment.join(edit self) {
  @machines.push(Machine { node: Node.newcomer(@machines.size) })
  @archive = proof_only(@archive.with_newcomer())
}

pub fn Deployment.wait(edit self, time: Duration) {
  require time >= 0s

  @now += time
}

// A node's clock may run faster than the service's, but never slower.
pub fn Deployment.hurry(edit self, id: NodeId, time: Duration) {
  require id < @machines.size, time >= 0s

  @machines[id].lead += time
}

pub fn Deployment.renew(edit self, id: NodeId, asked_at: Duration, has_caught_up: Bool) -> Renewal {
  require id < @machines.size, @machines[id].outputs.has(:renew(asked_at, has_caught_up))

  proof some_member_has_caught_up(@archive)
  renewal = @membership.renew(id, asked_at, has_caught_up, @now)
  @machines[id].renewals.push(renewal)
  @archive = proof_only(
    if @membership.view.epoch < @archive.views.size {
      @archive
    } else {
      @archive.with_view(@membership.view)
    }
  )
  renewal
}

// All that's assumed of the network and the clients. A message may even go to the wrong node.
pub spec fn Deployment.may_deliver(self, id: NodeId, input: Input) -> Bool {
  match input {
    :renewal(renewal) => @machines.get(id) is some(machine)
      and any sent in machine.renewals { identical(sent, renewal) }
    :request(request) => request.id == @requests.size
    :message(sample, message) => any machine in @machines {
      any output in machine.outputs {
        output is :send(_, about, sent) and about == sample and sent == message
      }
    }
    :transfer(transfer) => any machine in @machines {
      any output in machine.outputs { output is :transfer(_, sent) and identical(sent, transfer) }
    }
    :tick => true
  }
}

pub fn Deployment.deliver(edit self, id: NodeId, input: Input) -> List<Output> {
  require id < @machines.size
  proved require @may_deliver(id, input)

  // A node that has been removed serves nobody, whether or not it has heard. Nor does a newcomer
  // that hasn't caught up.
  claim (@membership.view.members.has(id) and (old @machines)[id].node.has_caught_up())
    or serves_nobody(result)

  // A read is no older than any answer so far, and a write that begins is newer.
  claim every output in result {
    every machine in old @machines {
      every earlier in machine.outputs { @is_in_order(earlier, output) }
    }
  }

  spec before = self
  proof what_is_delivered_was_archived(self, id, input)

  if input is :request(request) { @requests.push(request) }
  outputs = @machines[id].node.handle(input, @now + @machines[id].lead)

  // The node's new diary of the record can take the place of its old one in the archive.
  spec node = @machines[id].node
  spec diary = diary_of(node.replicas, @sample)
  prove every request in node.given.requests { @requests.get(request.id) == request }
  prove every given in node.given.messages {
    given.0 != @sample or was_said(@archive.diaries, given.1)
  }

  prove has_true_views(@archive.views, id, node.given.views)
  proof outputs_are_explained(outputs, node, @requests, @sample)
  prove every machine in old @machines {
    every output in machine.outputs {
      is_explained(output, diary_of(machine.node.replicas, @sample), @requests, @sample)
    }
  }

  proof outputs_stay_explained(
    @machines[id].outputs,
    @archive.diaries[id],
    diary,
    old @requests,
    @requests,
    @sample,
  )
  @archive = proof_only(after_input(@archive, before.machines[id].node, node, outputs, @sample))
  @machines[id].outputs.extend(outputs)
  proof writes_stay_announced(before.machines[id], @machines[id], outputs, @sample)
  prove every machine in @machines { machine.has_announced_writes(@sample) }
  prove every machine in @machines { is_archived(@archive, machine.node, @sample) }
  prove every output in outputs { is_accounted_for(output, node.replicas, node.given) }
  prove (@membership.view.members.has(id) and before.machines[id].node.has_caught_up())
    or serves_nobody(outputs)
  proof new_outputs_are_in_order(before, self, id, outputs)
  outputs
}
