// Puts a run into words.
import ./checker { Rule, Violation }
import ./protocol/node { Transfer }
import ./protocol/records { Answer, NodeId, Operation, Request, Version }
import ./protocol/replica { Message }
import ./replays { Replay }
import ./simulation/history { Call, Event, History }
import ./simulation/scenario { Fault }

// How much of the history to show. Each level includes those before it.
pub type Detail = faults | requests | messages

pub fn full(history: History, violations: [Violation], detail: Detail) -> Text {
  calls = history.calls()
  [
    section("History", timeline(history, calls, detail)),
    section("Replayed writes", replays.find(history.entries).map(describe_replay)),
    section("Totals", totals(history, calls)),
    section("Checks", checker.rules_for(history).flat_map(rule => verdict(rule, violations))),
  ].join("\n\n")
}

pub fn one_line(history: History, violations: [Violation]) -> Text {
  survivors = history.survivors.size.with_noun("survivor", "survivors")
  replayed = replays.find(history.entries).size.with_noun("replayed write", "replayed writes")
  outcome = if violations.first() is some(first) { "FAILED: {first.detail}" } else { "ok" }
  gave_up = if history.gave_up_at is none { "" } else { "gave up, " }
  "{survivors}, {replayed}, {gave_up}{outcome}"
}

fn section(title: Str, lines: [Text]) -> Text {
  if lines.is_empty() { "{title}\n  none" } else { "{title}\n  {lines.join("\n  ")}" }
}

table detail_of(event: Event) -> Detail {
  :suffered(_) or :resumed or :removed(_, _)    => :faults
  :asked(_) or :began(_, _) or :answered(_, _)  => :requests
  :sent(_, _, _) or :received(_, _)             => :messages
  :asked_to_join or :admitted(_)                => :faults
  :caught_up(_)                                 => :requests
  :sent_transfer(_, _) or :received_transfer(_) => :messages
}

fn timeline(history: History, calls: [Call], detail: Detail) -> List<Text> {
  history.entries.filter_map(entry => {
    if Int(detail_of(entry.event)) > Int(detail) { return none }
    "{milliseconds(entry.at).pad_start(9)}  n{entry.node} {describe_event(entry.event, calls)}"
  })
}

fn describe_event(event: Event, calls: [Call]) -> Text {
  match event {
    :asked(request) => "is asked #{request.id}: {describe_request(request)}"
    :began(id, stamp) => "begins #{id} as {stamp}"
    :answered(id, answer) => "answers #{id}: {describe_answer(calls[id].request, answer)}"
    :sent(to, sample, message) => "sends {describe_message(sample, message)} to {node_names(to)}"
    :received(sample, message) => "gets {describe_message(sample, message)} from n{message.sender}"
    :sent_transfer(to, transfer) => "sends {describe_transfer(transfer)} to {node_names(to)}"
    :received_transfer(transfer) => "gets {describe_transfer(transfer)} from n{transfer.sender()}"
    :asked_to_join => "asks to join"
    :admitted(epoch) => "is admitted; epoch {epoch} begins"
    :caught_up(_) => "has caught up"
    :suffered(fault) => describe_fault(fault)
    :resumed => "resumes"
    :removed(epoch, _) => "is removed, as its lease has expired; epoch {epoch} begins"
  }
}

fn describe_request(request: Request) -> Text {
  action = match request.operation {
    :read => "read {request.sample}"
    :write(location) => "write {request.sample} {location}"
    :update(location, expected) => "update {request.sample} {location} if {expected}"
  }

  if request.time_limit is some(limit) { "{action} within {limit}" } else { action }
}

fn describe_answer(request: Request, answer: Answer) -> Text {
  sample = request.sample
  match answer {
    :found(version) => "found {describe_version(sample, version)}"
    :written(stamp) => "wrote {sample} {stamp}"
    :outdated(current) => "outdated, since {sample} is at {current}"
    :lost(stamp) => "{sample} {stamp} lost to a concurrent write"
    :refused(:no_lease) => "refused, for want of a lease"
    :refused(:not_caught_up) => "refused, as it hasn't caught up"
    :refused(:out_of_time) => "{outcome_of(request.operation, answer)}, as its time ran out"
  }
}

fn describe_version(sample: Str, version: Version) -> Text {
  "{sample} {version.stamp} ({version.location else "no location"})"
}

fn describe_message(sample: Str, message: Message) -> Text {
  body = match message.body {
    :invalidate(version) => "INV {describe_version(sample, version)}"
    :acknowledge(stamp) => "ACK {sample} {stamp}"
    :validate(stamp) => "VAL {sample} {stamp}"
  }

  "{body} in epoch {message.epoch}"
}

fn describe_transfer(transfer: Transfer) -> Text {
  :snapshot(snapshot) = transfer else return "FETCH"
  copies = snapshot.copies.map((sample, held) => {
    "{describe_version(sample, held.version)} {if held.is_valid { "readable" } else { "unreadable" }}"
  })

  "COPY [{copies.join(", ")}] in epoch {snapshot.epoch}"
}

fn describe_fault(fault: Fault) -> Text {
  match fault {
    :crash => "crashes"
    :stall(length) => "stalls for {length}"
    :freeze(length) => "freezes for {length}, with its clock stopped"
    :isolate(length) => "is isolated for {length}"
    :cut(peer, length) => "is cut off from n{peer} for {length}"
  }
}

fn describe_replay(replay: Replay) -> Text {
  ending = match replay.finish {
    some(finish) if finish.node == replay.version.stamp.author => {
      "finished by its author at {milliseconds(finish.at)}"
    }
    some(finish) => "finished by n{finish.node} at {milliseconds(finish.at)}"
    none => "never readable"
  }

  write = describe_version(replay.sample, replay.version)
  "{write}: replayed by {node_names(replay.replayers.sorted())}; {ending}"
}

fn milliseconds(time: Duration) -> Text { "{(time.float_seconds() * 1000.0).to_fixed(1)}ms" }

fn node_names(nodes: [NodeId]) -> Text {
  if nodes.is_empty() { "nobody" } else { nodes.map(node => "n{node}").join(", ") }
}

table kind_of(request: Request) -> Str {
  Request { operation: :read, .. }         => "reads"
  Request { operation: :write(_), .. }     => "writes"
  Request { operation: :update(_, _), .. } => "updates"
}

table outcome_of(operation: Operation, answer: Answer?) -> Str {
  _             | some(:found(_)) or some(:written(_)) => "done"
  _             | some(:lost(_))                       => "lost"
  _             | some(:outdated(_))                   => "outdated"
  :update(_, _) | some(:refused(:out_of_time))         => "lost"
  _             | some(:refused(_))                    => "refused"
  _             | none                                 => "unanswered"
}

fn totals(history: History, calls: [Call]) -> List<Text> {
  var counts = Map<Text, Map<Text, Int>>()
  for call in calls {
    outcome = outcome_of(call.request.operation, call.answer)
    counts.get_or_insert(kind_of(call.request), Map()).increment(outcome)
  }

  var lines = counts.map((kind, outcomes) => {
    parts = outcomes.keys().sorted().map(outcome => "{outcomes[outcome]} {outcome}")
    "{kind}: {parts.join(", ")}"
  })

  lines.sort()
  out_of_time = calls.count(call => call.answer is some(:refused(:out_of_time)))
  if out_of_time > 0 { lines.push("out of time: {out_of_time}") }
  lines.push("survivors: {node_names(history.survivors.map(survivor => survivor.node))}")
  if not history.still_catching_up.is_empty() {
    lines.push("still catching up: {node_names(history.still_catching_up)}")
  }

  if history.gave_up_at is some(at) {
    lines.push("gave up: at {milliseconds(at)}, before the nodes had settled")
  }

  lines
}

fn verdict(rule: Rule, violations: [Violation]) -> List<Text> {
  found = violations.filter(violation => violation.rule == rule)
  if found.is_empty() { return ["ok      {rule.title}"] }
  ["FAILED  {rule.title}"] + found.map(violation => "          {violation.detail}")
}
