// Checks a recorded history against the rules in NOTES.md. It goes by what the nodes said and sent,
// and calls none of their rules.
import ./protocol/records { NodeId, Sample, Stamp, Version, blank }
import ./simulation/history { Call, Entry, History }

pub table Rule   | title: Str {
  valid_copies   | "no replica answered from an invalidated copy"
  fresh_reads    | "no answer was older than one given before its request began"
  one_winner     | "at most one conditional update of each version succeeded"
  nothing_unseen | "no conditional update overwrote a write that it hadn't seen"
  real_values    | "every read returned a real write, and never a lost update"
  leases         | "no node was removed during its lease, or served a client afterwards"
  agreement      | "the survivors finished every write, and agree"
  newcomers      | "no newcomer served a client before it had caught up"
}

pub fn rules_for(history: History) -> List<Rule> {
  has_join = history.entries.any(entry => entry.event is :asked_to_join)
  Rule.all.filter(rule => has_join or rule != :newcomers)
}

pub data Violation { rule: Rule, detail: Text }

pub fn check(history: History) -> List<Violation> {
  calls = history.calls()
  writes = effective_writes(history.entries, calls)
  rules_for(history).flat_map(rule => {
    details = match rule {
      :valid_copies => answers_from_invalid_copies(history.entries, calls)
      :fresh_reads => stale_answers(history.entries, calls)
      :one_winner => extra_winners(writes)
      :nothing_unseen => unseen_overwrites(writes)
      :real_values => phantom_reads(history.entries, calls)
      :leases => early_removals(history.entries) + service_after_removal(history.entries, calls)
      :agreement => unfinished_copies(history, writes) + stuck_newcomers(history)
      :newcomers => early_service(history.entries, calls)
    }

    details.map(detail => Violation { rule, detail })
  })
}

// The version that an entry gave a client from the node's own copy, with the request's id.
fn observation(entry: Entry) -> (Size, Stamp)? {
  match entry.event {
    :answered(id, :found(version)) => (id, version.stamp)
    :answered(id, :outdated(stamp)) => (id, stamp)
    else => none
  }
}

fn describe_answer(entry: Entry, sample: Str, stamp: Stamp) -> Text {
  "at {entry.at}, n{entry.node} answered {sample} {stamp}"
}

// A node's copy is invalid from when it proposes or acknowledges a version, until it sends or
// receives that version's validation. A newcomer may also copy a version, which counts as readable
// only if somebody has validated that much.
fn answers_from_invalid_copies(entries: [Entry], calls: [Call]) -> List<Text> {
  var problems = List<Text>()
  var newest = Map<(NodeId, Sample), Stamp>(), validated = Map<(NodeId, Sample), Stamp>()
  var validated_anywhere = Map<Sample, Stamp>()
  for entry in entries {
    if entry.event is :sent(_, sample, message) {
      match message.body {
        :invalidate(version) => raise(edit newest, (entry.node, sample), version.stamp)
        :acknowledge(stamp) => raise(edit newest, (entry.node, sample), stamp)
        :validate(stamp) => {
          raise(edit validated, (entry.node, sample), stamp)
          raise(edit validated_anywhere, sample, stamp)
        }
      }
    } else if entry.event is :received(sample, message) and message.body is :validate(stamp) {
      raise(edit validated, (entry.node, sample), stamp)
    } else if entry.event is :caught_up(copies) {
      for sample, held in copies {
        stamp = held.version.stamp
        raise(edit newest, (entry.node, sample), stamp)
        if held.is_valid and stamp <= (validated_anywhere.get(sample) else blank.stamp) {
          raise(edit validated, (entry.node, sample), stamp)
        }
      }
    } else if observation(entry) is some((id, stamp)) {
      key = (entry.node, calls[id].request.sample)
      held = newest.get(key) else blank.stamp
      if stamp != held or (validated.get(key) else blank.stamp) != held {
        problems.push("{describe_answer(entry, key.1, stamp)}, while invalidated by {held}")
      }
    }
  }

  problems
}

fn raise<K: Key + Copy + Owned>(edit stamps: Map<K, Stamp>, key: K, stamp: Stamp) {
  from key

  edit highest = stamps.get_or_insert(key, stamp)
  if stamp > highest { highest = stamp }
}

// A read must be at least as new as every answer before it began, and a write must be newer.
fn stale_answers(entries: [Entry], calls: [Call]) -> List<Text> {
  var problems = List<Text>(), reached = Map<Sample, Stamp>(), floors = List<Stamp>()
  for entry in entries {
    if entry.event is :asked(request) { floors.push(reached.get(request.sample) else blank.stamp) }
    :answered(id, answer) = entry.event else continue
    stamp = answer.reached() else continue
    sample = calls[id].request.sample
    if stamp < floors[id] or (answer is :written(_) and stamp == floors[id]) {
      problems.push("{describe_answer(entry, sample, stamp)}, though {floors[id]} had completed")
    }

    raise(edit reached, sample, stamp)
  }

  problems
}

data EffectiveWrite { sample: Sample, stamp: Stamp, expected: Stamp? }

// The writes that succeeded or became readable, in order of sample and stamp. That includes those
// that were finished by a replay, whose clients never got an answer.
fn effective_writes(entries: [Entry], calls: [Call]) -> List<EffectiveWrite> {
  var validated = Set<(Sample, Stamp)>()
  for entry in entries {
    if entry.event is :sent(_, sample, message) and message.body is :validate(stamp) {
      validated.add((sample, stamp))
    }
  }

  var writes = List<EffectiveWrite>()
  for call in calls {
    stamp = call.stamp else continue
    sample = call.request.sample
    if call.answer is some(:written(_)) or validated.has((sample, stamp)) {
      expected: Stamp? = if call.request.operation is :update(_, base) { base } else { none }
      writes.push(EffectiveWrite { sample, stamp, expected })
    }
  }

  writes.sorted_by(write => (write.sample[..], write.stamp))
}

fn extra_winners(writes: [EffectiveWrite]) -> List<Text> {
  var problems = List<Text>(), winners = Map<(Sample, Stamp), Stamp>()
  for write in writes {
    base = write.expected else continue
    if winners.put((write.sample, base), write.stamp) is some(rival) {
      problems.push("{write.sample} {rival} and {write.stamp} were both based on {base}")
    }
  }

  problems
}

fn unseen_overwrites(writes: [EffectiveWrite]) -> List<Text> {
  var problems = List<Text>(), latest = Map<Sample, Stamp>()
  for write in writes {
    replaced = latest.put(write.sample, write.stamp) else blank.stamp
    if write.expected is some(base) and base != replaced {
      problems.push("{write.sample} {write.stamp} was based on {base}, but replaced {replaced}")
    }
  }

  problems
}

fn phantom_reads(entries: [Entry], calls: [Call]) -> List<Text> {
  var problems = List<Text>(), written = Set<(Sample, Version)>()
  for entry in entries {
    if entry.event is :began(id, stamp)
        and calls[id].answer is not some(:lost(_) | :refused(:out_of_time)) {
      if calls[id].request.operation is :write(location) | :update(location, _) {
        written.add((calls[id].request.sample, Version { stamp, location }))
      }
    } else if entry.event is :answered(id, :found(version)) and version != blank {
      sample = calls[id].request.sample
      if not written.has((sample, version)) {
        problems.push("{describe_answer(entry, sample, version.stamp)}, which wasn't written")
      }
    }
  }

  problems
}

fn early_removals(entries: [Entry]) -> List<Text> {
  entries.filter_map(entry => {
    :removed(_, lease_left) = entry.event else return none
    if lease_left <= 0s { return none }
    "at {entry.at}, n{entry.node} was removed with {lease_left} of its lease left"
  })
}

fn service_after_removal(entries: [Entry], calls: [Call]) -> List<Text> {
  var problems = List<Text>(), removed = Set<NodeId>()
  for entry in entries {
    if entry.event is :removed(_, _) { removed.add(entry.node) }
    if not removed.has(entry.node) { continue }
    if observation(entry) is some((id, stamp)) {
      problems.push(describe_answer(entry, calls[id].request.sample, stamp))
    } else if entry.event is :began(id, stamp) {
      problems.push("at {entry.at}, n{entry.node} began {calls[id].request.sample} {stamp}")
    }
  }

  problems
}

// Each survivor must end with a valid copy of each record's newest effective write.
fn unfinished_copies(history: History, writes: [EffectiveWrite]) -> List<Text> {
  var newest = Map<Sample, Stamp>()
  for write in writes { raise(edit newest, write.sample, write.stamp) }
  for survivor in history.survivors {
    for sample, _ in survivor.copies { raise(edit newest, sample, blank.stamp) }
  }

  var problems = List<Text>()
  for survivor in history.survivors {
    for sample, stamp in newest {
      held = survivor.copy_of(sample)
      ending = "n{survivor.node} ended with {sample} {held.version.stamp}"
      if not held.is_valid {
        problems.push("{ending} still unreadable")
      } else if held.version.stamp != stamp {
        problems.push("{ending}, and not {stamp}")
      } else if held.version != history.survivors[0].copy_of(sample).version {
        problems.push("{ending}, and differs from n{history.survivors[0].node}")
      }
    }
  }

  problems
}

fn stuck_newcomers(history: History) -> List<Text> {
  if history.survivors.is_empty() { return [] }
  history.still_catching_up.map(node => "n{node} ended without having caught up")
}

// A newcomer's word isn't enough. It has caught up only if it holds all that clients were told of.
fn early_service(entries: [Entry], calls: [Call]) -> List<Text> {
  var problems = List<Text>(), told = Map<Sample, Stamp>(), lacking = Map<NodeId, Text>()
  for entry in entries {
    if entry.event is :asked_to_join { lacking[entry.node] = "the records" }
    if entry.event is :caught_up(copies) {
      _ = lacking.swap_remove(entry.node)
      for sample, stamp in told {
        held = copies.get(sample)?.version else blank
        if held.stamp < stamp { lacking[entry.node] = "{sample} {stamp}" }
      }
    }

    if entry.event is :answered(id, answer) {
      stamp = answer.reached() else continue
      raise(edit told, calls[id].request.sample, stamp)
    }

    if entry.event is :began(id, _) | :answered(id, _)
        and lacking.get(entry.node) is some(missing) {
      problems.push("at {entry.at}, n{entry.node} served #{id} without having copied {missing}")
    }
  }

  problems
}
