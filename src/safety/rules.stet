// What clients can rely on, at every point in every run of a Deployment.
part of deployment

// The request with this id, if it's about the record.
spec fn Deployment.request(self, id: RequestId) -> Request? {
  if @requests.get(id) is some(request) and request.sample == @sample { request } else { none }
}

// True if some node has given this answer to this request about the record.
spec fn Deployment.told(self, id: RequestId, answer: Answer) -> Bool {
  @request(id) is not none and any machine in @machines { machine.outputs.has(:answer(id, answer)) }
}

// True if this request began a write with this stamp, whether or not it has been answered.
spec fn Deployment.began(self, id: RequestId, stamp: Stamp) -> Bool {
  @request(id) is some(request)
    and @archive.diaries.get(stamp.author) is some(diary)
    and diary.began(request, stamp)
}

// True if some client has been told that the record reached this version, by a read or a write.
spec fn Deployment.has_shown(self, stamp: Stamp) -> Bool {
  any machine in @machines {
    any output in machine.outputs { @shows(output, stamp) }
  }
}

spec fn Deployment.shows(self, output: Output, stamp: Stamp) -> Bool {
  output is :answer(id, answer) and @request(id) is not none and answer.reached() == stamp
}

spec fn Machine.answers_to(self, id: RequestId) -> Int {
  @outputs.count(output => is_answer_to(output, id))
}

spec fn Machine.waits_ended(self, id: RequestId) -> Int {
  @outputs.count(output => ends_wait(output, id))
}

spec fn Deployment.expects(self, id: RequestId, version: Stamp) -> Bool {
  @request(id) is some(request)
    and request.operation is :update(_, expected)
    and expected == version
}

spec fn Deployment.may_serve(self, id: NodeId) -> Bool {
  @membership.view.members.has(id)
    and @machines.get(id) is some(machine)
    and machine.node.has_caught_up()
}

// Rule 2, which `deliver` claims of each new output and each earlier one.
spec fn Deployment.is_in_order(self, earlier: Output, later: Output) -> Bool {
  :answer(first, answer) = earlier else return true
  reached = answer.reached() else return true
  @request(first) is none or match later {
    :answer(id, :found(version)) => @request(id) is none or version.stamp >= reached
    :answer(id, :outdated(stamp)) => @request(id) is none or stamp >= reached
    :began(id, stamp) => @request(id) is none or stamp > reached
    else => true
  }
}

// Each answer suits its own request, and is about the write that the request began.
pub proof fn answers_suit_their_requests(world: Deployment, id: RequestId, answer: Answer) {
  require world.told(id, answer)
  claim match answer {
    :found(_) => world.requests[id].operation is :read
    :outdated(stamp) => world.requests[id].operation is :update(_, expected) and expected != stamp
    :written(stamp) => world.began(id, stamp) and world.has_shown(stamp)
    :lost(stamp) => world.began(id, stamp) and world.requests[id].operation is :update(_, _)
    :refused(_) => true
  }

  if answer is not :refused(_) {
    prove world.archive.diaries[teller(world, id, answer)].backs(answer)
  }
}

// Rule 3. Of the updates that expect one version, at most one takes effect. That includes an update
// that was replayed and then read, though its own client never heard so.
pub proof fn at_most_one_update_succeeds(
  world: Deployment,
  expected: Stamp,
  first: RequestId,
  one: Stamp,
  second: RequestId,
  other: Stamp,
) {
  require world.expects(first, expected), world.began(first, one), world.has_shown(one)
  require world.expects(second, expected), world.began(second, other), world.has_shown(other)
  claim first == second

  updates_overwrite_nothing_unseen(world, expected, first, one, other)
  updates_overwrite_nothing_unseen(world, expected, second, other, one)
}

// Rule 4. No answer shows a version between an update that took effect and the one that it
// expected.
pub proof fn updates_overwrite_nothing_unseen(
  world: Deployment,
  expected: Stamp,
  update: RequestId,
  stamp: Stamp,
  other: Stamp,
) {
  require world.expects(update, expected), world.began(update, stamp)
  require world.has_shown(stamp), world.has_shown(other)
  claim expected < stamp and not expected < other < stamp

  diary = world.archive.diaries[stamp.author]
  prove diary.is_proper(stamp, diary.writes[stamp])
  (first, success) = answer_showing(world, stamp)
  (second, answer) = answer_showing(world, other)
  updates_skip_nothing(world.archive, stamp, first, success, second, answer)
}

// Rule 5. A read returns the blank record, or what a client asked to write to this record.
pub proof fn reads_return_real_writes(world: Deployment, reader: RequestId, version: Version) {
  require world.told(reader, :found(version))
  claim version == blank or any request in world.requests {
    world.began(request.id, version.stamp)
      and request.operation is :write(location) | :update(location, _)
      and version.location == location
  }

  reads_are_real(world.archive, teller(world, reader, :found(version)), version)
  if version != blank {
    writes_were_requested(world, version.stamp.author, version.stamp)
  }
}

// Rule 5. No answer ever shows an update that was reported lost.
pub proof fn lost_updates_stay_lost(world: Deployment, update: RequestId, stamp: Stamp) {
  require world.told(update, :lost(stamp))
  claim not world.has_shown(stamp)

  if world.has_shown(stamp) {
    (other, answer) = answer_showing(world, stamp)
    lost_updates_are_never_seen(
      world.archive,
      teller(world, update, :lost(stamp)),
      stamp,
      other,
      answer,
    )
  }
}

// Rule 5. A request that's refused never begins a write, before or after, so no read returns it.
// That includes an update whose client is told that it lost, as its time ran out.
pub proof fn refusals_have_no_effect(
  world: Deployment,
  id: RequestId,
  refusal: Refusal,
  stamp: Stamp,
) {
  require world.told(id, :refused(refusal))
  claim not world.began(id, stamp)

  if world.began(id, stamp) {
    nothing_happens_twice(world, id)
    author = stamp.author
    refuser = world.machines.find_where(
      machine => machine.outputs.has(:answer(id, :refused(refusal)))
    ) else never
    prove world.machines[author].outputs.has(:began(id, stamp))
    prove world.machines[author].waits_ended(id) >= 1
    prove world.machines[refuser].waits_ended(id) >= 1
    sum_without(world.machines, author, machine => machine.waits_ended(id))
    if author == refuser {
      outputs = world.machines[author].outputs
      at = outputs.find_where(output => output == :began(id, stamp)) else never
      prove outputs.without(at).has(:answer(id, :refused(refusal)))
      prove outputs.without(at).count(output => ends_wait(output, id)) >= 1
      prove world.machines[author].waits_ended(id) >= 2
    } else {
      prove any machine in world.machines.without(author) { machine.waits_ended(id) >= 1 }
    }
  }
}

// An update that has begun is only reported lost once a newer write of the record has begun.
pub proof fn updates_only_lose_to_rivals(world: Deployment, update: RequestId, stamp: Stamp) {
  require world.told(update, :lost(stamp))
  claim any request in world.requests {
    any rival: Stamp { rival > stamp and world.began(request.id, rival) }
  }

  lost_updates_have_rivals(world.archive, teller(world, update, :lost(stamp)), stamp)
  prove every author, diary in world.archive.diaries {
    every rival, write in diary.writes {
      world.requests.has(write.request) and world.began(write.request.id, rival)
    }
  } by {
    writes_were_requested(world, author, rival)
  }
}

// Rule 6. While a node's lease runs by its own clock, it's a member, and is in every node's view,
// unless that view is from before it joined. An original node is in the first view, so in them all.
pub proof fn leaseholders_are_in_every_view(world: Deployment, id: NodeId) {
  require id < world.machines.size
  require world.now + world.machines[id].lead < world.machines[id].node.lease_until

  claim world.membership.view.members.has(id)
  claim every machine in world.machines {
    every joined in 0..=machine.node.view.epoch {
      if machine.node.stage != :applying and is_member(world.archive.views, id, joined) {
        machine.node.view.members.has(id)
      }
    }
  } by {
    stays_a_member(world.archive, id, joined, machine.node.view.epoch, world.membership.view.epoch)
  }
}

// Rules 8 and 9. A member that has caught up holds at least what any client has been told of,
// whoever told it and wherever that node is now. `deliver` claims that no other node serves
// anybody.
pub proof fn nothing_told_is_lost(world: Deployment, id: NodeId, stamp: Stamp) {
  require world.membership.view.members.has(id), world.machines[id].node.has_caught_up()
  require world.has_shown(stamp)
  claim stamp_of(world.machines[id].node.replicas, world.sample) >= stamp

  (other, answer) = answer_showing(world, stamp)
  held = copy_of(world.machines[id].node, world.sample).version.stamp
  members_are_up_to_date(world.archive, id, held, other, answer)
}

// Newcomers never push out the last node that has the records, though it may have crashed.
pub proof fn some_member_has_the_records(world: Deployment) {
  claim any id in world.membership.view.members { world.machines[id].node.has_caught_up() }
}

pub proof fn removed_nodes_stay_out(world: Deployment, id: NodeId, joined: Size, epoch: Size) {
  require is_member(world.archive.views, id, joined), joined <= epoch <= world.membership.view.epoch
  claim is_member(world.archive.views, id, epoch) or not world.membership.view.members.has(id)

  if world.membership.view.members.has(id) {
    stays_a_member(world.archive, id, joined, epoch, world.membership.view.epoch)
  }
}

// Rule 10. No request is answered twice, or carried out twice. `Node.handle` claims that none runs
// out of time early.
pub proof fn nothing_happens_twice(world: Deployment, id: RequestId) {
  claim world.machines.sum(machine => machine.answers_to(id)) <= 1
  claim world.machines.sum(machine => machine.waits_ended(id)) <= 1

  prove occurs_at_most(Int(id < world.requests.size), world.machines, id)

  sum_le(
    world.machines,
    machine => machine.answers_to(id),
    machine => machine.node.answers(machine.outputs, id),
  )
  sum_le(
    world.machines,
    machine => machine.waits_ended(id),
    machine => machine.node.waits(machine.outputs, id),
  )
}

// The rest are steps toward those.
spec fn teller(world: Deployment, id: RequestId, answer: Answer) -> NodeId {
  require world.told(id, answer), answer is not :refused(_)
  claim world.archive.diaries.get(result) is some(diary) and diary.gave(world.requests[id], answer)

  world.machines.find_where(machine => machine.outputs.has(:answer(id, answer))) else never
}

spec fn answer_showing(world: Deployment, stamp: Stamp) -> (NodeId, Answer) {
  require world.has_shown(stamp)
  claim world.archive.diaries.get(result.0) is some(diary) and diary.answers.has(result.1)
  claim result.1.reached() == stamp

  machine = world.machines.first_where(machine => any output in machine.outputs {
    world.shows(output, stamp)
  }) else never

  some(:answer(id, answer)) =
    machine.outputs.first_where(output => world.shows(output, stamp)) else never
  (teller(world, id, answer), answer)
}

proof fn writes_were_requested(world: Deployment, author: NodeId, stamp: Stamp) {
  require author < world.machines.size, world.archive.diaries[author].writes.has(stamp)

  spec request = world.archive.diaries[author].writes[stamp].request
  claim world.requests.get(request.id) == request and world.began(request.id, stamp)

  prove world.machines[author].node.given.covers(world.sample, world.archive.diaries[author])
}

proof fn new_outputs_are_in_order(
  before: Deployment,
  after: Deployment,
  id: NodeId,
  outputs: [Output],
) {
  require before.sample == after.sample, before.requests.is_prefix_of(after.requests)
  require id < before.machines.size, id < after.machines.size

  spec node = after.machines[id].node

  require node.accounts_for(outputs), identical(node.given.start, before.machines[id].node.replicas)
  require before.may_serve(id) or serves_nobody(outputs)

  claim every output in outputs {
    every machine in before.machines {
      every earlier in machine.outputs { after.is_in_order(earlier, output) }
    }
  } by {
    new_output_is_in_order(before, after, id, machine.node.id, earlier, output)
  }
}

proof fn new_output_is_in_order(
  before: Deployment,
  after: Deployment,
  id: NodeId,
  other: NodeId,
  earlier: Output,
  later: Output,
) {
  require before.sample == after.sample, before.requests.is_prefix_of(after.requests)
  require other < before.machines.size, before.machines[other].outputs.has(earlier)
  require id < before.machines.size, id < after.machines.size

  spec node = after.machines[id].node

  require is_accounted_for(later, node.replicas, node.given)
  require identical(node.given.start, before.machines[id].node.replicas)
  require before.may_serve(id) or serves_nobody([later])

  claim after.is_in_order(earlier, later)

  if before.may_serve(id)
      and earlier is :answer(first, answer)
      and answer is not :refused(_)
      and after.request(first) is not none {
    prove is_explained(earlier, before.archive.diaries[other], before.requests, before.sample)
    prove before.archive.diaries[other].answers.has(answer)
    members_are_up_to_date(
      before.archive,
      id,
      stamp_of(node.given.start, before.sample),
      other,
      answer,
    )
  }
}
