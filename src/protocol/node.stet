// One node: a replica of every record, with the lease, the queues and the timeouts around them. It
// turns each input into outputs, and leaves the clock and the network to its caller.
part accounts

import ./diary { Diarist, Diary, Holding }
import ./membership { Renewal, View }
import ./records { Answer, NodeId, RecordCopy, Refusal, Request, RequestId, Sample, Stamp, blank }
import ./replica { Message, Replica }

// How often a node expects a tick, which README.md calls a look.
pub const tick_interval = 10ms

// A coordinator repeats its invalidation well before a follower replays it, so that one lost packet
// doesn't set off a replay on every node.
const resend_timeout = 20ms
const replay_timeout = 60ms

// All of a donor's copies at one instant, when it had caught up and had the newcomer in its view.
// From then on, the donor acknowledges no write that can finish without the newcomer.
pub data Snapshot {
  donor: NodeId,
  newcomer: NodeId,
  epoch: Size,
  copies: Frozen<Map<Sample, RecordCopy>>,
}

pub type Transfer = fetch(newcomer: NodeId) | snapshot(Snapshot)

pub fn Transfer.sender(self) -> NodeId {
  match self {
    :fetch(newcomer) => newcomer
    :snapshot(snapshot) => snapshot.donor
  }
}

pub type Input =
  | request(Request)
  | message(Sample, Message)
  | transfer(Transfer)
  | renewal(Renewal)
  | tick

pub type Output =
  | began(RequestId, Stamp)  // A write got this stamp. It may take effect without being answered.
  | answer(RequestId, Answer)
  | send(to: List<NodeId>, Sample, Message)
  | transfer(to: List<NodeId>, Transfer)
  | renew(asked_at: Duration, has_caught_up: Bool)  // A newcomer asks to join in the same way.

pub type Stage =
  | applying     // It hasn't heard that it's a member, so it has no view yet.
  | catching_up  // It acknowledges writes, but lacks those from before it joined.
  | caught_up

data Timeout { stamp: Stamp, due: Duration }

// A request in its record's queue, and when its time is up by the node's clock.
data Waiter { request: Request, deadline: Duration? }

pub type Node {
  pub readonly id: NodeId,
  pub readonly view: View,
  pub readonly lease_until: Duration,
  pub readonly stage: Stage,
  pub readonly is_removed: Bool = false,
  pub readonly replicas: Map<Sample, Diarist> = Map(),  // A record that's missing here is blank.
  waiting: Map<Sample, Deque<Waiter>> = Map(),
  next_deadline: Duration? = none,  // Until then, a tick needn't search the queues.
  writing: Map<Sample, RequestId> = Map(),
  timeouts: Map<Sample, Timeout> = Map(),  // one for each copy that isn't valid
  donors_to_ask: Size = 1,
  pub readonly given: ProofOnly<Given>,
}
  // Every replica is this node's, and has its latest view.
  claim every _, diarist in @replicas {
    diarist.replica.id == @id and identical(diarist.replica.view, @view)
  }
  claim if @stage == :applying {
    @replicas.is_empty()
  } else {
    @given.views.get(@view.epoch) is some(view) and identical(view, @view)
  }
  claim every epoch, _ in @given.views { epoch <= @view.epoch }
  // A replica gets only its own record's messages and requests.
  claim every sample, diarist in @replicas { @given.covers(sample, diarist.diary) }
  claim every sample, diarist in @replicas { @given.explains(sample, diarist.diary, @view.epoch) }
  claim every sample, queue in @waiting {
    every waiter in queue {
      waiter.request.sample == sample and @given.requests.has(waiter.request)
    }
  }
  claim every _, queue in @waiting {
    every waiter in queue {
      if waiter.deadline is some(at) {
        @given.deadlines.has(Deadline { id: waiter.request.id, at })
      }
    }
  }
  // The node knows whose write each replica is making.
  claim every sample, diarist in @replicas {
    if diarist.writer() is some(request) { @writing.get(sample) == request.id }
  }
  claim follows(@replicas, @given.start)
  claim every method except [diarist] { @id == old @id }
  claim every method except [handle, enter_view, diarist] {
    identical(@given, old @given)
      and identical(@view, old @view)
      and @lease_until == old @lease_until
      and @stage == old @stage
      and @is_removed == old @is_removed
  }

pub fn Node.new(id: NodeId, view: View, lease_until: Duration) -> Node {
  Node { id, view, lease_until, stage: :caught_up, given: proof_only(Given {}.entering(view)) }
}

pub fn Node.newcomer(id: NodeId) -> Node {
  view = View { epoch: 0, members: Set() }
  Node { id, view, lease_until: 0s, stage: :applying, given: proof_only(Given {}) }
}

pub fn Node.has_caught_up(self) -> Bool { @stage == :caught_up }

pub fn Node.has_only_valid_copies(self) -> Bool { @timeouts.is_empty() }

// True if the node would answer this newcomer's request for the records.
pub fn Node.is_donor_for(self, newcomer: NodeId) -> Bool {
  not @is_removed and @has_caught_up() and @view.members.has(newcomer)
}

// `now` is the time by this node's own clock.
pub fn Node.handle(edit self, take input: Input, now: Duration) -> List<Output> {
  // Without a lease, or before it has caught up, a node neither answers from its copies nor begins
  // a write. Otherwise it refuses nobody, unless their time has run out.
  claim if now >= @lease_until or @is_removed or old @stage != :caught_up {
    serves_nobody(result)
  } else {
    refuses_only_for_time(result)
  }

  // A node counts itself removed only when the service says so.
  claim @is_removed == (old @is_removed or input is :renewal(:removed))

  // Only a grant changes the lease, and extends it just as far as it says.
  claim if input is :renewal(:granted(_, until)) and not @is_removed { @lease_until >= until }
  claim @lease_until >= old @lease_until
  claim @lease_until == old @lease_until
    or (input is :renewal(:granted(_, until)) and @lease_until == until)

  // The view changes exactly when a grant brings a later one.
  claim if input is :renewal(:granted(view, _))
      and view.epoch > old @view.epoch
      and not @is_removed {
    identical(@view, view)
  } else {
    identical(@view, old @view)
  }

  // A newcomer learns that it's a member from its first view, and catches up only by taking in
  // every copy of a snapshot that it accepts.
  claim (@stage == :applying) == (old @stage == :applying and @view.epoch == old @view.epoch)
  claim @has_caught_up()
    == (old @stage == :caught_up or (@given.accepted is not none and not @is_removed))
  claim if @given.accepted is some(snapshot) and not @is_removed {
    every sample, source in snapshot.copies { stamp_of(@replicas, sample) >= source.version.stamp }
  }

  // Each output is one that the right replica decided on, for the right request.
  claim @accounts_for(result)

  // No request runs out of time unless it has a limit, and that long has passed since it came.
  claim every output in result {
    if output is :answer(id, :refused(:out_of_time)) { @given.is_out_of_time(id) }
  }

  // Only being asked earns a request a place in a queue, or an answer.
  claim every id: Int {
    asked = Int(input is :request(request) and request.id == id)
    @waits(result, id) <= (old self).waits([], id) + asked
      and @answers(result, id) <= (old self).answers([], id) + asked
  }

  // No write begins in secret, so what's claimed of `:began` holds of every write.
  claim @announces_writes(result)

  spec noted = (old @given).after(old input, now, old self)
  claim identical(@given, if @view.epoch > old @view.epoch { noted.entering(@view) } else { noted })

  @given = proof_only(noted)
  var outputs = List<Output>()

  // A replica needs a view, so a node that's still applying mustn't make any.
  if @is_removed or (@stage == :applying and input is :request(_) | :message(_, _)) {
    if input is :request(request) { outputs.push(:answer(request.id, :refused(@refusal()))) }
    return outputs
  }

  match input {
    :request(request) => {
      @enqueue(request, now)
      @advance(request.sample, now, edit outputs)
    }
    :message(sample, message) => {
      @receive(sample, message, edit outputs)
      @advance(sample, now, edit outputs)
    }
    :transfer(:fetch(newcomer)) => if @is_donor_for(newcomer) {
      outputs.push(:transfer([newcomer], :snapshot(@snapshot_for(newcomer))))
    }
    :transfer(:snapshot(snapshot)) => if @accepts(snapshot) {
      @take_in(snapshot, now)
      @stage = :caught_up
    }
    :renewal(:granted(view, until)) => {
      @lease_until = max(@lease_until, until)
      if view.epoch > @view.epoch {
        @enter_view(view)
        @replay_each(@timeouts.keys(), now, edit outputs)
      }
    }
    :renewal(:removed) => @is_removed = true
    :tick => @tick(now, edit outputs)
  }

  prove @announces_writes(outputs)
  prove every id: Int {
    asked = Int(old input is :request(request) and request.id == id)
    @waits(outputs, id) <= (old self).waits([], id) + asked
      and @answers(outputs, id) <= (old self).answers([], id) + asked
  }

  if not @may_serve(now) { @refuse_waiting(edit outputs) }
  outputs
}

pub spec fn serves_nobody(outputs: [Output]) -> Bool {
  every output in outputs {
    output is not :began(_, _) | :answer(_, :found(_)) | :answer(_, :outdated(_))
  }
}

spec fn refuses_only_for_time(outputs: [Output]) -> Bool {
  every output in outputs {
    output is not :answer(_, :refused(:no_lease | :not_caught_up))
  }
}

// True if what was added to `earlier` serves clients only while the node may, and leaves it to
// `refuse_waiting` to turn them away.
spec fn Node.obeys_lease(self, outputs: [Output], earlier: [Output], now: Duration) -> Bool {
  (@may_serve(now) or not serves_nobody(earlier) or serves_nobody(outputs))
    and (not refuses_only_for_time(earlier) or refuses_only_for_time(outputs))
}

fn Node.may_serve(self, now: Duration) -> Bool {
  now < @lease_until and not @is_removed and @has_caught_up()
}

fn Node.refusal(self) -> Refusal {
  if @has_caught_up() { :no_lease } else { :not_caught_up }
}

fn Node.diarist(edit self, sample: Str) -> edit Diarist {
  @replicas.get_or_insert_by(sample, () => Diarist(@id, @view))
}

fn Node.enqueue(edit self, request: Request, now: Duration) {
  proved require @given.requests.has(request)
  proved require if request.time_limit is some(limit) {
    @given.deadlines.has(Deadline { id: request.id, at: now + limit })
  }

  claim identical(@replicas, old @replicas) and identical(@writing, old @writing)
  claim every id: Int {
    @times_queued(id) == (old self).times_queued(id) + Int(id == request.id)
  }

  deadline = request.time_limit.map(limit => now + limit)
  @next_deadline = sooner(@next_deadline, deadline)
  @waiting.get_or_insert(request.sample, Deque()).push_back(Waiter { request, deadline })
}

// An acknowledgment goes back to the sender, and a validation goes to all the other members.
fn Node.receive(edit self, sample: Str, message: Message, edit outputs: List<Output>) {
  proved require @stage != :applying and @given.messages.has((sample, message))
  claim @keeps_accounts(outputs, old self, old outputs)
  claim if serves_nobody(old outputs) { serves_nobody(outputs) }
  claim if refuses_only_for_time(old outputs) { refuses_only_for_time(outputs) }

  edit diarist = @diarist(sample)
  if diarist.receive(message) is some(reply) {
    if reply.body is :acknowledge(_) {
      outputs.push(:send([message.sender], sample, reply))
    } else {
      outputs.push(broadcast(diarist.replica, sample, reply))
    }
  }

  proof still_accounts_for(old outputs, old @replicas, @replicas, @given)
}

fn Node.tick(edit self, now: Duration, edit outputs: List<Output>) {
  proved require now == @given.now and @has_caught_up() == (@given.standing is not none)
  claim @keeps_accounts(outputs, old self, old outputs)
  claim @obeys_lease(outputs, old outputs, now)

  outputs.push(:renew(now, @has_caught_up()))
  if @stage == :catching_up {
    donors = @next_donors()
    outputs.push(:transfer(donors, :fetch(@id)))
  }

  @replay_each(@due_replays(now), now, edit outputs)

  // A node that may not serve refuses its requests for that reason, even if their time is up too.
  if @may_serve(now) and has_passed(@next_deadline, now) { @refuse_out_of_time(now, edit outputs) }
}

// Moves the node and its replicas to a later view. A newcomer's first tells it that it's a member.
fn Node.enter_view(edit self, view: View) {
  proved require view.epoch > @view.epoch and identical(@replicas, @given.start)
  claim identical(@view, view) and identical(@given, (old @given).entering(view))
  claim if old @stage == :applying { @stage == :catching_up } else { @stage == old @stage }
  claim @lease_until == old @lease_until and @is_removed == old @is_removed
  claim @keeps_accounts([], old self, [])

  @view = view
  if @stage == :applying { @stage = :catching_up }
  install_everywhere(edit @replicas, view)
  @given = proof_only(@given.entering(view))
  prove every sample, diarist in @replicas { @given.covers(sample, diarist.diary) } by {
    covers_new_view(old @given, @given, sample, (old @replicas)[sample].diary, diarist.diary, view)
  }
}

fn install_everywhere(edit replicas: Map<Sample, Diarist>, view: View) {
  proved require every _, diarist in replicas { diarist.replica.view.epoch < view.epoch }
  claim follows(replicas, old replicas)
  claim every sample, diarist in replicas {
    (old replicas).get(sample) is some(before)
      and diarist.diary.heard == before.diary.heard
      and diarist.diary.imports == before.diary.imports
      and identical(diarist.diary.writes, before.diary.writes)
      and identical(diarist.diary.views, before.diary.views.with_entry(view.epoch, view))
      and diarist.writer() == before.writer()
      and diarist.replica.id == before.replica.id
      and identical(diarist.replica.view, view)
  }

  for _, edit diarist in replicas { diarist.install(view) }
}

// A snapshot is large, so a newcomer starts with the oldest member. It soon asks them all, since
// any of them may have crashed, be out of reach, or be catching up too.
fn Node.next_donors(edit self) -> List<NodeId> {
  var donors = @view.members.keys().filter(member => member != @id)
  donors.truncate(@donors_to_ask)
  @donors_to_ask = max(@donors_to_ask, donors.size * 2)
  donors
}

fn Node.snapshot_for(self, newcomer: NodeId) -> Snapshot {
  claim result.donor == @id and result.newcomer == newcomer and result.epoch == @view.epoch
  claim is_snapshot_of(result.copies, @replicas)

  var copies = Map<Sample, RecordCopy>()
  for sample, diarist in @replicas { copies[sample] = diarist.replica.record_copy() }
  Snapshot { donor: @id, newcomer, epoch: @view.epoch, copies: Frozen.of(copies) }
}

// The epochs needn't match, so other joins hold nobody up. But a donor that has been removed may
// have held an unfinished write that the members have since passed over, which mustn't come back.
fn Node.accepts(self, snapshot: Snapshot) -> Bool {
  @stage == :catching_up and snapshot.newcomer == @id and @view.members.has(snapshot.donor)
}

fn Node.take_in(edit self, snapshot: Snapshot, now: Duration) {
  proved require @stage != :applying
    and @given.accepted is some(accepted)
    and identical(accepted, snapshot)
  claim every sample, source in snapshot.copies {
    stamp_of(@replicas, sample) >= source.version.stamp
  }

  claim @keeps_accounts([], old self, [])

  for sample, source in snapshot.copies {
    @diarist(sample).catch_up(source)
    @update_timeout(sample, now)
  }
}

// Addresses a coordinator's message to the members that need it.
fn broadcast(replica: Replica, sample: Str, take message: Message) -> Output {
  claim result is :send(_, about, sent) and about == sample and sent == message

  members = replica.view.members.keys()
  recipients = if message.body is :invalidate(_) {
    members.filter(member => replica.awaits(member))
  } else {
    members.filter(member => member != replica.id)
  }

  :send(recipients, sample, message)
}

fn Node.due_replays(self, now: Duration) -> List<Sample> {
  @timeouts.filter_map((sample, timeout) => if timeout.due <= now { sample } else { none })
}

fn Node.replay_each(edit self, samples: [Sample], now: Duration, edit outputs: List<Output>) {
  claim @keeps_accounts(outputs, old self, old outputs)
  claim @obeys_lease(outputs, old outputs, now)

  for sample in samples { @replay(sample, now, edit outputs) }
}

fn Node.replay(edit self, sample: Str, now: Duration, edit outputs: List<Output>) {
  claim @keeps_accounts(outputs, old self, old outputs)
  claim @obeys_lease(outputs, old outputs, now)

  if not @has_caught_up() { return }
  edit diarist = @diarist(sample)
  invalidation = diarist.replay() else panic("only a copy that isn't valid has a timeout")
  outputs.push(broadcast(diarist.replica, sample, invalidation))
  _ = @timeouts.swap_remove(sample)
  proof still_accounts_for(old outputs, old @replicas, @replicas, @given)
  @advance(sample, now, edit outputs)
}

// Does all that can be done for a record until another input comes.
fn Node.advance(edit self, sample: Str, now: Duration, edit outputs: List<Output>) {
  proved require @stage != :applying
  claim @keeps_accounts(outputs, old self, old outputs)
  claim @obeys_lease(outputs, old outputs, now)

  loop {
    @finish_write(sample, edit outputs)
    if not @may_serve(now) or not @serve_next(sample, edit outputs) { break }
  }

  @update_timeout(sample, now)
}

fn Node.finish_write(edit self, sample: Str, edit outputs: List<Output>) {
  proved require @stage != :applying
  claim @keeps_accounts(outputs, old self, old outputs)
  claim if serves_nobody(old outputs) { serves_nobody(outputs) }
  claim if refuses_only_for_time(old outputs) { refuses_only_for_time(outputs) }

  edit diarist = @diarist(sample)

  // The last member has nobody to wait for, so no acknowledgment would prompt this.
  if diarist.validate_if_acknowledged() is some(validation) {
    outputs.push(broadcast(diarist.replica, sample, validation))
  }

  if diarist.take_answer() is some(answer) {
    id = @writing.swap_remove(sample) else panic("a replica's own write comes from a request")
    prove is_accounted_for(:answer(id, answer), @replicas, @given)
    outputs.push(:answer(id, answer))
  }

  proof still_accounts_for(old outputs, old @replicas, @replicas, @given)
  prove if (old self).accounts_for(old outputs) { @accounts_for(outputs) }
}

// Serves the record's oldest request. Returns false if there's none, or if it has to keep waiting.
fn Node.serve_next(edit self, sample: Str, edit outputs: List<Output>) -> Bool {
  proved require @stage != :applying
  claim @keeps_accounts(outputs, old self, old outputs)
  claim if refuses_only_for_time(old outputs) { refuses_only_for_time(outputs) }

  request = @waiting.get(sample)?.first()?.request else return false
  prove request.sample == sample and @given.requests.has(request)
  spec floor = stamp_of(@given.start, sample)
  edit diarist = @diarist(sample)
  prove floor <= diarist.replica.held.stamp
  service = diarist.serve(request)
  prove @given.covers(sample, diarist.diary)
  prove follows(@replicas, old @replicas)
  proof still_accounts_for(old outputs, old @replicas, @replicas, @given)
  match service {
    :not_ready => return false
    :answered(answer) => {
      prove is_at_least(answer, floor)
      prove is_accounted_for(:answer(request.id, answer), @replicas, @given)
      outputs.push(:answer(request.id, answer))
    }
    :began(invalidation) => {
      outputs.push(:began(request.id, diarist.replica.held.stamp))
      outputs.push(broadcast(diarist.replica, sample, invalidation))
      @writing[sample] = request.id
      prove diary_of(@replicas, sample).began(request, stamp_of(@replicas, sample))
      prove is_accounted_for(:began(request.id, stamp_of(@replicas, sample)), @replicas, @given)

      // The only new write is the one that has just been announced.
      prove outputs.has(:began(request.id, stamp_of(@replicas, sample)))
      prove every output in old outputs { outputs.has(output) }
      prove every other, held in @replicas {
        every stamp, write in held.diary.writes {
          diary_of(old @replicas, other).writes.get(stamp) == write
            or (stamp == stamp_of(@replicas, sample) and write.request.id == request.id)
        }
      }

      prove if (old self).announces_writes(old outputs) { @announces_writes(outputs) } by {
        prove every other, _ in @replicas {
          every stamp, write in diary_of(old @replicas, other).writes {
            diary_of(@given.start, other).writes.has(stamp)
              or outputs.has(:began(write.request.id, stamp))
          }
        }
      }
    }
  }

  _ = @waiting[sample].pop_front()
  if @waiting[sample].is_empty() { _ = @waiting.swap_remove(sample) }
  prove every id: Int {
    @times_queued(id) + Int(id == request.id) == (old self).times_queued(id)
  }

  prove @repeats_nothing(outputs, old self, old outputs)
  true
}

// Each new version gets a full timeout, so that a busy record isn't replayed needlessly.
fn Node.update_timeout(edit self, sample: Str, now: Duration) {
  replica = @replicas[sample].replica
  if replica.state == :valid {
    _ = @timeouts.swap_remove(sample)
  } else if @timeouts.get(sample)?.stamp != replica.held.stamp {
    wait = if replica.state == :coordinating { resend_timeout } else { replay_timeout }
    @timeouts[sample] = Timeout { stamp: replica.held.stamp, due: now + wait }
  }
}

// A write that has begun isn't refused, since it may still take effect.
fn Node.refuse_waiting(edit self, edit outputs: List<Output>) {
  claim @keeps_accounts(outputs, old self, old outputs)
  claim if serves_nobody(old outputs) { serves_nobody(outputs) }

  for _, queue in @waiting {
    invariant if @accounts_for(old outputs) { @accounts_for(outputs) }
    invariant every id: Int {
      left = _rest.entry_list().sum(entry => times_in(entry.value, id))
      @waits(outputs, id) + left == @waits(old outputs, id) + @times_queued(id)
        and @answers(outputs, id) + left == @answers(old outputs, id) + @times_queued(id)
    }

    outputs.append(queue.map(waiter => Output.answer(waiter.request.id, :refused(@refusal()))))
  }

  @waiting.clear()
}

// Gives up on the waiting requests whose time is up. An update that has begun is no longer waiting,
// and has to be left alone: any survivor may still finish it, so nobody can say yet that it lost.
fn Node.refuse_out_of_time(edit self, now: Duration, edit outputs: List<Output>) {
  proved require now == @given.now
  claim @keeps_accounts(outputs, old self, old outputs)
  claim if serves_nobody(old outputs) { serves_nobody(outputs) }
  claim if refuses_only_for_time(old outputs) { refuses_only_for_time(outputs) }

  var out_of_time = List<RequestId>()
  @next_deadline = none
  for _, edit queue in @waiting {
    invariant every id in out_of_time {
      @given.is_out_of_time(id) and any request in @given.requests { request.id == id }
    }

    invariant every id: Int {
      @times_queued(id) + out_of_time.count(late => late == id) == (old self).times_queued(id)
    }

    out_of_time.append(take_out_of_time(edit queue, now))
    for waiter in queue { @next_deadline = sooner(@next_deadline, waiter.deadline) }
  }

  @waiting.retain((_, queue) => not queue.is_empty())
  out_of_time.sort()
  prove every id: Int {
    @times_queued(id) + out_of_time.count(late => late == id) == (old self).times_queued(id)
  }

  refusals = out_of_time.map(id => Output.answer(id, :refused(:out_of_time)))
  prove every id: Int {
    refusals.count(output => ends_wait(output, id)) == out_of_time.count(late => late == id)
  }

  prove every id: Int {
    refusals.count(output => is_answer_to(output, id)) == out_of_time.count(late => late == id)
  }

  outputs.append(refusals)
}

fn take_out_of_time(edit queue: Deque<Waiter>, now: Duration) -> List<RequestId> {
  claim every id: Int {
    times_in(queue, id) + result.count(late => late == id) == times_in(old queue, id)
  }

  out_of_time = queue.filter(waiter => has_passed(waiter.deadline, now))
  queue.retain(waiter => not has_passed(waiter.deadline, now))
  out_of_time.map(waiter => waiter.request.id)
}

fn has_passed(deadline: Duration?, now: Duration) -> Bool { deadline is some(due) and due <= now }

fn sooner(one: Duration?, other: Duration?) -> Duration? {
  if one is some(a) and other is some(b) { min(a, b) } else { one else other }
}
