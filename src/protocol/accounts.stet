// The words in which a Node's claims tie its inputs and outputs to its replicas' diaries.
part of node

pub spec data Standing { id: NodeId, view: View }

// When a request's time is up, by the clock of the node that got it.
pub spec data Deadline { id: RequestId, at: Duration }

// All that a node has been given, and each view that it has had.
pub spec data Given {
  requests: List<Request> = [],
  deadlines: List<Deadline> = [],
  messages: List<(Sample, Message)> = [],
  views: SpecMap<Size, View> = SpecMap(),  // by epoch
  now: Duration = 0s,                      // when the latest input came
  start: Map<Sample, Diarist> = Map(),     // the replicas as they were then
  standing: Standing? = none,              // the node as it was then, if it had caught up
  accepted: Snapshot? = none,              // that input, if it was a snapshot to catch up from
}

pub spec fn Given.after(self, input: Input, now: Duration, node: Node) -> Given {
  Given {
    requests: if input is :request(request) { @requests + [request] } else { @requests },
    deadlines: if input is :request(request) and request.time_limit is some(limit) {
      @deadlines + [Deadline { id: request.id, at: now + limit }]
    } else {
      @deadlines
    },
    messages: if input is :message(sample, message) {
      @messages + [(sample, message)]
    } else {
      @messages
    },
    views: @views,
    now,
    start: node.replicas,
    standing: if node.has_caught_up() { Standing { id: node.id, view: node.view } } else { none },
    accepted: if input is :transfer(:snapshot(snapshot)) and node.accepts(snapshot) {
      snapshot
    } else {
      none
    },
  }
}

pub spec fn Given.entering(self, view: View) -> Given {
  Given { ..self, views: @views.with_entry(view.epoch, view) }
}

pub spec fn Given.is_out_of_time(self, id: RequestId) -> Bool {
  any deadline in @deadlines { deadline.id == id and deadline.at <= @now }
}

// True if all that came into the diary from outside was given to the node, for this record.
pub spec fn Given.covers(self, sample: Sample, diary: Diary) -> Bool {
  (every message in diary.heard { @messages.has((sample, message)) })
    and (every _, write in diary.writes {
      write.request.sample == sample and @requests.has(write.request)
    })
    and every epoch, view in diary.views {
      @views.get(epoch) is some(given) and identical(given, view)
    }
}

// True if a diary that's new since the latest input starts blank in this epoch, and if any new
// import is the accepted snapshot's copy of this record.
pub spec fn Given.explains(self, sample: Sample, diary: Diary, epoch: Size) -> Bool {
  (@start.has(sample) or diary.holdings.has(Holding { epoch, stamp: blank.stamp }))
    and every imported in diary.imports {
      diary_of(@start, sample).imports.has(imported)
        or (imported.epoch == epoch
          and @accepted is some(snapshot)
          and snapshot.copies.get(sample) == imported.source)
    }
}

pub spec fn diary_of(replicas: Map<Sample, Diarist>, sample: Sample) -> Diary {
  if replicas.get(sample) is some(diarist) { diarist.diary } else { Diary {} }
}

pub spec fn stamp_of(replicas: Map<Sample, Diarist>, sample: Sample) -> Stamp {
  if replicas.get(sample) is some(diarist) { diarist.replica.held.stamp } else { blank.stamp }
}

pub spec fn is_snapshot_of(
  copies: Map<Sample, RecordCopy>,
  replicas: Map<Sample, Diarist>,
) -> Bool {
  (every sample, _ in copies { replicas.has(sample) }) and every sample, diarist in replicas {
    copies.get(sample) is some(held)
      and held.version == diarist.replica.held
      and held.is_valid == (diarist.replica.state == :valid)
  }
}

pub spec fn follows(later: Map<Sample, Diarist>, earlier: Map<Sample, Diarist>) -> Bool {
  every sample, before in earlier {
    later.get(sample) is some(diarist)
      and diarist.diary.extends(before.diary)
      and diarist.replica.held.stamp >= before.replica.held.stamp
  }
}

// True if the replica of the right record decided on each output, for the right request, and from a
// copy that's no older than it was when the latest input came.
pub spec fn Node.accounts_for(self, outputs: [Output]) -> Bool {
  every output in outputs { is_accounted_for(output, @replicas, @given) }
}

// True if each write that a replica has begun since the latest input came is among the outputs.
pub spec fn Node.announces_writes(self, outputs: [Output]) -> Bool {
  every sample, diarist in @replicas {
    every stamp, write in diarist.diary.writes {
      diary_of(@given.start, sample).writes.has(stamp)
        or outputs.has(:began(write.request.id, stamp))
    }
  }
}

pub spec fn is_accounted_for(output: Output, replicas: Map<Sample, Diarist>, given: Given) -> Bool {
  opaque
  match output {
    :send(_, sample, message) => diary_of(replicas, sample).said.has(message)
    :began(id, stamp) => any request in given.requests {
      request.id == id
        and diary_of(replicas, request.sample).began(request, stamp)
        and stamp > stamp_of(given.start, request.sample)
    }
    :answer(id, answer) => any request in given.requests {
      request.id == id
        and (answer is not :refused(:out_of_time) or given.is_out_of_time(id))
        and (answer is :refused(_)
          or (diary_of(replicas, request.sample).gave(request, answer)
            and is_at_least(answer, stamp_of(given.start, request.sample))))
    }
    :transfer(_, :fetch(_)) => true
    :transfer(_, :snapshot(snapshot)) => given.standing is some(donor)
      and snapshot.donor == donor.id
      and snapshot.epoch == donor.view.epoch
      and donor.view.members.has(snapshot.newcomer)
      and is_snapshot_of(snapshot.copies, given.start)
    :renew(asked_at, has_caught_up) =>
      asked_at == given.now and has_caught_up == (given.standing is not none)
  }
}

pub spec fn is_at_least(answer: Answer, floor: Stamp) -> Bool {
  match answer {
    :found(version) => version.stamp >= floor
    :outdated(stamp) => stamp >= floor
    :written(_) | :lost(_) | :refused(_) => true
  }
}

// A request leaves its queue either with an answer, or to begin a write that's answered later.
pub spec fn ends_wait(output: Output, id: Int) -> Bool {
  match output {
    :answer(_, :written(_) | :lost(_)) => false
    :began(request, _) | :answer(request, _) => request == id
    else => false
  }
}

pub spec fn is_answer_to(output: Output, id: Int) -> Bool {
  output is :answer(request, _) and request == id
}

spec fn times_in(queue: Deque<Waiter>, id: Int) -> Int {
  queue.count(waiter => waiter.request.id == id)
}

spec fn Node.times_queued(self, id: Int) -> Int {
  @waiting.values().sum(queue => times_in(queue, id))
}

// How many waits this request has had, counting those that these outputs ended.
pub spec fn Node.waits(self, outputs: [Output], id: Int) -> Int {
  @times_queued(id) + outputs.count(output => ends_wait(output, id))
}

// How many answers it has among these outputs, or may still get.
pub spec fn Node.answers(self, outputs: [Output], id: Int) -> Int {
  @times_queued(id)
    + @writing.values().count(writer => writer == id)
    + outputs.count(output => is_answer_to(output, id))
}

// True if each request has only moved on, from its queue to its write or its answer.
spec fn Node.repeats_nothing(self, outputs: [Output], before: Node, earlier: [Output]) -> Bool {
  every id: Int {
    @waits(outputs, id) <= before.waits(earlier, id)
      and @answers(outputs, id) <= before.answers(earlier, id)
  }
}

// What every step in handling an input keeps true, as it goes from `before` and `earlier` to this
// node and these outputs. The steps differ only in whom they may serve or refuse.
spec fn Node.keeps_accounts(self, outputs: [Output], before: Node, earlier: [Output]) -> Bool {
  (not before.accounts_for(earlier) or @accounts_for(outputs))
    and (not before.announces_writes(earlier) or @announces_writes(outputs))
    and @repeats_nothing(outputs, before, earlier)
}

proof fn still_accounts_for(
  outputs: [Output],
  earlier: Map<Sample, Diarist>,
  later: Map<Sample, Diarist>,
  given: Given,
) {
  require follows(later, earlier)
  claim every output in outputs {
    if is_accounted_for(output, earlier, given) { is_accounted_for(output, later, given) }
  }
}

proof fn covers_new_view(
  earlier: Given,
  later: Given,
  sample: Sample,
  before: Diary,
  after: Diary,
  view: View,
) {
  require earlier.covers(sample, before)
  require later.requests == earlier.requests, later.messages == earlier.messages
  require identical(later.views, earlier.views.with_entry(view.epoch, view))
  require after.heard == before.heard, identical(after.writes, before.writes)
  require identical(after.views, before.views.with_entry(view.epoch, view))
  claim later.covers(sample, after)
}
