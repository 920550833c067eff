// Runs the nodes and the membership service through a scenario, in simulated time.
import /src/protocol/membership { Membership }
import /src/protocol/node { Input, Node, Output, tick_interval }
import /src/protocol/records { NodeId, Operation, RecordCopy, Request, Sample, Stamp, blank }
import ./history { Entry, Event, History, Survivor }
import ./network { Endpoint, Network }
import ./scenario { Fault, Scenario, Step }

// A node, with the things about it that it can't know itself.
type Machine {
  node: Node,
  granted_until: Duration,  // the longest lease that it has been sent, even if that hasn't arrived
  status: Status = :running,
  inbox: List<Input> = [],  // what has arrived during a stall
  clock_lag: Duration = 0s,
  frozen_until: Duration = 0s,
}

type Status = running | stalled(until: Duration) | crashed

type Task =
  | deliver(NodeId, Input)
  | renew(NodeId, asked_at: Duration, has_caught_up: Bool)
  | resume(NodeId)
  | tick

data Scheduled { at: Duration, order: Int, task: Task }

fn is_sooner(a: Scheduled, b: Scheduled) -> Bool { (a.at, a.order) < (b.at, b.order) }

type Simulator {
  machines: List<Machine>,
  membership: Membership,
  network: Network,
  now: Duration = 0s,
  agenda: Heap<Scheduled> = Heap(),
  scheduled_count: Int = 0,
  requested_samples: List<Sample> = [],  // by request id
  newest_told: Map<Sample, Stamp> = Map(),
  last_answer_at: Duration = 0s,
  entries: List<Entry> = [],
}

// Takes every step, and then runs on until the nodes have settled or stop making progress.
pub fn run(scenario: Scenario) -> History {
  var simulator = Simulator(scenario)
  for step in scenario.steps.sorted_by(step => step.at) {
    simulator.run_until(step.at)
    simulator.act(step)
  }

  // By this time every fault is over, and what was sent during one has arrived.
  last_end = scenario.steps.map(step => step.ends_at()).max() else 0s
  quiet_at = last_end + scenario.conditions.max_delay
  gave_up_at = simulator.settle(quiet_at, patience_for(scenario))
  (survivors, still_catching_up) = simulator.live_members()
  History { entries: take simulator.entries, survivors, still_catching_up, gave_up_at }
}

// How long a run may go on without an answer before it gives up. Removing a member and replaying
// its writes takes a few leases and a few packets, so ten of each is ample. The 10s is for lost
// packets, which are sent again at a fixed rate, however short the lease.
fn patience_for(scenario: Scenario) -> Duration {
  10s + (scenario.lease + scenario.conditions.max_delay) * 10
}

fn Simulator.new(scenario: Scenario) -> Simulator {
  membership = Membership(scenario.node_count, scenario.lease)
  machines = List.filled_by(scenario.node_count, id => {
    Machine { node: Node(id, membership.view, scenario.lease), granted_until: scenario.lease }
  })

  network = Network(scenario.conditions, scenario.network_seed)
  var simulator = Simulator { machines, membership, network }
  simulator.schedule(tick_interval, :tick)
  simulator
}

fn Simulator.schedule(edit self, at: Duration, take task: Task) {
  @agenda.push(Scheduled { at, order: @scheduled_count, task }, is_sooner)
  @scheduled_count += 1
}

fn Simulator.send(edit self, from: Endpoint, to: Endpoint, on_arrival: Task) {
  for at in @network.send(from, to, @now) { @schedule(at, on_arrival) }
}

fn Simulator.record(edit self, node: NodeId, take event: Event) {
  @entries.push(Entry { at: @now, node, event })
}

fn Simulator.run_until(edit self, end: Duration) {
  while @agenda.peek() is some(next) and next.at <= end {
    due = @agenda.pop(is_sooner) else panic("the agenda has a first task")
    @now = due.at
    match take due.task {
      :deliver(id, input) => @deliver(id, input)
      :renew(id, asked_at, has_caught_up) => @renew(id, asked_at, has_caught_up)
      :resume(id) => @resume(id)
      :tick => {
        for id in 0..@machines.size {
          if @machines[id].status == :running { @deliver(id, :tick) }
        }

        @schedule(@now + tick_interval, :tick)
      }
    }
  }

  @now = end
}

// Runs on until the nodes have settled, or else returns when it gave up. Each answer to a client is
// progress, and starts the wait afresh.
fn Simulator.settle(edit self, quiet_at: Duration, patience: Duration) -> Duration? {
  @run_until(quiet_at)
  while not @is_settled(quiet_at) {
    if @now >= max(quiet_at, @last_answer_at) + patience { return @now }
    @run_until(@now + tick_interval)
  }

  none
}

fn Simulator.act(edit self, step: Step) {
  id = step.node
  match step.action {
    :ask(sample, operation) => @ask(id, sample, operation, step.time_limit)
    :update_newest(sample, location) => {
      expected = @newest_told.get(sample) else blank.stamp
      @ask(id, sample, :update(location, expected), step.time_limit)
    }
    :suffer(fault) => @inflict(id, fault)
    :join => @join(id)
  }
}

fn Simulator.join(edit self, id: NodeId) {
  require id == @machines.size

  @machines.push(Machine { node: Node.newcomer(id), granted_until: 0s })
  @record(id, :asked_to_join)
  @deliver(id, :tick)
}

fn Simulator.ask(edit self, id: NodeId, sample: Str, operation: Operation, time_limit: Duration?) {
  request = Request { id: @requested_samples.size, sample, operation, time_limit }
  @requested_samples.push(sample)
  @record(id, :asked(request))
  @deliver(id, :request(request))
}

fn Simulator.inflict(edit self, id: NodeId, fault: Fault) {
  if @machines[id].status == :crashed { return }
  @record(id, :suffered(fault))
  match fault {
    :crash => @machines[id].status = :crashed
    :stall(length) => @stall(id, @now + length)
    :freeze(length) => {
      @machines[id].stop_clock(@now, @now + length)
      @stall(id, @now + length)
    }
    :isolate(length) => @network.isolate(id, @now + length)
    :cut(peer, length) => @network.cut(id, peer, @now + length)
  }
}

fn Machine.clock(self, now: Duration) -> Duration { max(now, @frozen_until) - @clock_lag }

// Freezes that overlap count once, so that the clock never runs backward.
fn Machine.stop_clock(edit self, from: Duration, until: Duration) {
  if until <= @frozen_until { return }
  @clock_lag += until - max(from, @frozen_until)
  @frozen_until = until
}

fn Simulator.stall(edit self, id: NodeId, until: Duration) {
  if @machines[id].status is :stalled(end) and end >= until { return }
  @machines[id].status = :stalled(until)
  @schedule(until, :resume(id))
}

fn Simulator.resume(edit self, id: NodeId) {
  if @machines[id].status != :stalled(@now) { return }  // It crashed, or its stall was extended.
  @machines[id].status = :running
  @record(id, :resumed)

  var supplied = Set<NodeId>()
  for input in replace(edit @machines[id].inbox, []) {
    @record_receipt(id, input)
    if not repeats_fetch(@machines[id].node, input, edit supplied) { @feed(id, input) }
  }
}

// A newcomer asks for the records at every tick, so many FETCHes may wait out a stall. One COPY
// answers them all. `supplied` collects the newcomers that the donor is answering.
fn repeats_fetch(donor: Node, input: Input, edit supplied: Set<NodeId>) -> Bool {
  :transfer(:fetch(newcomer)) = input else return false
  donor.is_donor_for(newcomer) and not supplied.add(newcomer)
}

fn Simulator.renew(edit self, id: NodeId, asked_at: Duration, has_caught_up: Bool) {
  before = @membership.view
  renewal = @membership.renew(id, asked_at, has_caught_up, @now)
  if renewal is :granted(_, until) {
    @machines[id].granted_until = max(@machines[id].granted_until, until)
  }

  if @membership.view.epoch != before.epoch {
    if not before.members.has(id) { @record(id, :admitted(@membership.view.epoch)) }
    for removed in before.members.difference(@membership.view.members) {
      lease_left = @machines[removed].granted_until - @machines[removed].clock(@now)
      @record(removed, :removed(@membership.view.epoch, max(lease_left, 0s)))
    }
  }

  @send(:membership_service, :node(id), :deliver(id, :renewal(renewal)))
}

fn Simulator.deliver(edit self, id: NodeId, take input: Input) {
  match @machines[id].status {
    :crashed => {}
    :stalled(_) => @machines[id].inbox.push(input)
    :running => {
      @record_receipt(id, input)
      @feed(id, input)
    }
  }
}

fn Simulator.record_receipt(edit self, id: NodeId, input: Input) {
  if input is :message(sample, message) { @record(id, :received(sample, message)) }
  if input is :transfer(transfer) { @record(id, :received_transfer(transfer)) }
}

// Has a running node handle the input, and does what it asks.
fn Simulator.feed(edit self, id: NodeId, take input: Input) {
  edit machine = @machines[id]
  had_caught_up = machine.node.has_caught_up()
  outputs = machine.node.handle(input, machine.clock(@now))
  if machine.node.has_caught_up() and not had_caught_up {
    @record(id, :caught_up(machine.copies()))
  }

  for output in take outputs { @carry_out(id, output) }
}

fn Simulator.carry_out(edit self, id: NodeId, take output: Output) {
  match take output {
    :began(request, stamp) => @record(id, :began(request, stamp))
    :answer(request, answer) => {
      if answer.reached() is some(stamp) {
        edit newest = @newest_told.get_or_insert(@requested_samples[request], stamp)
        if stamp > newest { newest = stamp }
      }

      @last_answer_at = @now
      @record(id, :answered(request, answer))
    }
    :send(recipients, sample, message) => {
      for to in recipients {
        @send(:node(id), :node(to), :deliver(to, :message(sample, message)))
      }

      @record(id, :sent(recipients, sample, message))
    }
    :transfer(recipients, transfer) => {
      for to in recipients {
        @send(:node(id), :node(to), :deliver(to, :transfer(copy transfer)))
      }

      @record(id, :sent_transfer(recipients, transfer))
    }
    :renew(asked_at, has_caught_up) =>
      @send(:node(id), :membership_service, :renew(id, asked_at, has_caught_up))
  }
}

// True if no more can come of the scenario's steps, which were all over by `quiet_at`.
fn Simulator.is_settled(self, quiet_at: Duration) -> Bool {
  @machines.all(machine => @has_settled(machine, quiet_at))
}

fn Simulator.has_settled(self, machine: Machine, quiet_at: Duration) -> Bool {
  node = machine.node
  view = @membership.view

  // A running node that's no member has yet to be admitted, or to hear that it has been removed.
  if not view.members.has(node.id) { return machine.status == :crashed or node.is_removed }

  // A crashed member is yet to be removed, unless no other is left to prompt that.
  if machine.status == :crashed { return not @has_survivor() }

  // A fault that's over can still cost a member its place, until the service has heard from it.
  is_renewed = @membership.expiries[node.id] >= quiet_at + @membership.lease

  // A newcomer can still catch up while anyone is left to ask.
  is_done = if node.has_caught_up() { node.has_only_valid_copies() } else { not @has_survivor() }

  // In an old view, it would still accept a removed node's last invalidation or snapshot.
  is_renewed and node.view.epoch == view.epoch and is_done
}

fn Simulator.is_live_member(self, id: NodeId) -> Bool {
  @machines[id].status != :crashed and @membership.view.members.has(id)
}

// Returns the live members that have caught up, and those that haven't.
fn Simulator.live_members(self) -> (List<Survivor>, List<NodeId>) {
  var survivors = List<Survivor>(), still_catching_up = List<NodeId>()
  for id, machine in @machines {
    if not @is_live_member(id) { continue }
    if machine.node.has_caught_up() {
      survivors.push(Survivor { node: id, copies: machine.copies() })
    } else {
      still_catching_up.push(id)
    }
  }

  (survivors, still_catching_up)
}

fn Simulator.has_survivor(self) -> Bool {
  @machines.any(machine => @is_live_member(machine.node.id) and machine.node.has_caught_up())
}

// This doesn't use the node's own snapshots, since it's what they're checked against.
fn Machine.copies(self) -> Map<Sample, RecordCopy> {
  var copies = Map<Sample, RecordCopy>()
  for sample, diarist in @node.replicas {
    replica = diarist.replica
    copies[sample] = RecordCopy { version: replica.held, is_valid: replica.state == :valid }
  }

  copies
}
