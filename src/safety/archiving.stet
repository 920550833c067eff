// How the archive follows a node through one input.
part of deployment

spec fn copy_of(node: Node, sample: Sample) -> RecordCopy {
  claim is_current(diary_of(node.replicas, sample), node.view.epoch, result)
  claim result.version.stamp == stamp_of(node.replicas, sample)

  diarist = node.replicas.get(sample) else return blank_copy
  RecordCopy { version: diarist.replica.held, is_valid: diarist.replica.state == :valid }
}

spec fn is_archived(archive: Archive, node: Node, sample: Sample) -> Bool {
  node.id < archive.diaries.size
    and identical(archive.diaries[node.id], diary_of(node.replicas, sample))
    and archive.epochs[node.id] == node.view.epoch
    and (archive.floors[node.id] is not none) == node.has_caught_up()
}

spec fn offer_in(snapshot: Snapshot, sample: Sample) -> Offer {
  source = snapshot.copies.get(sample) else blank_copy
  Offer { donor: snapshot.donor, epoch: snapshot.epoch, source }
}

// True if the snapshot has what its donor really held, at a time when the newcomer had joined.
spec fn was_offered(archive: Archive, snapshot: Snapshot, sample: Sample) -> Bool {
  archive.offers.has(offer_in(snapshot, sample))
    and is_member(archive.views, snapshot.newcomer, snapshot.epoch)
}

spec fn have_unique_ids(requests: [Request]) -> Bool {
  every one in requests {
    every other in requests { one.id != other.id or one == other }
  }
}

proof fn what_is_delivered_was_archived(world: Deployment, id: NodeId, input: Input) {
  require world.may_deliver(id, input)
  claim if input is :message(sample, message) and sample == world.sample {
    was_said(world.archive.diaries, message)
  }

  claim if input is :transfer(:snapshot(snapshot)) {
    was_offered(world.archive, snapshot, world.sample)
  }
}

// A node that has caught up offers what it holds before each input, in case that's a fetch.
spec fn after_input(
  archive: Archive,
  before: Node,
  after: Node,
  outputs: [Output],
  sample: Sample,
) -> Archive {
  opaque

  require is_archived(archive, before, sample),
    has_true_views(archive.views, before.id, before.given.views),
    has_true_views(archive.views, after.id, after.given.views)
  require after.id == before.id, after.view.epoch >= before.view.epoch
  require identical(after.given.start, before.replicas)
  require after.accounts_for(outputs),
    after.announces_writes(outputs),
    have_unique_ids(after.given.requests)
  require before.has_caught_up() or serves_nobody(outputs)
  require every given in after.given.messages {
    given.0 != sample or was_said(archive.diaries, given.1)
  }

  require if after.given.standing is some(donor) {
    before.has_caught_up() and donor.id == before.id and identical(donor.view, before.view)
  }

  require if after.given.accepted is some(snapshot) {
    was_offered(archive, snapshot, sample)
      and snapshot.newcomer == after.id
      and after.stage != :applying
      and after.view.members.has(snapshot.donor)
  }

  require after.has_caught_up() == before.has_caught_up()
    or (after.has_caught_up()
      and after.given.accepted is some(snapshot)
      and every name, source in snapshot.copies {
        stamp_of(after.replicas, name) >= source.version.stamp
      })

  claim is_archived(result, after, sample) and identical(result.views, archive.views)
  claim result.diaries.size == archive.diaries.size
  claim every id in 0..archive.diaries.size {
    id == after.id
      or (identical(result.diaries[id], archive.diaries[id])
        and result.epochs[id] == archive.epochs[id]
        and result.floors[id] == archive.floors[id])
  }

  claim every offer in archive.offers { result.offers.has(offer) }
  claim every message: Message {
    if was_said(archive.diaries, message) { was_said(result.diaries, message) }
  }

  claim every output in outputs {
    if output is :transfer(_, :snapshot(snapshot)) { was_offered(result, snapshot, sample) }
  }

  id = after.id
  diary = diary_of(after.replicas, sample)
  offered = if before.has_caught_up() {
    archive.with_offer(id, copy_of(before, sample))
  } else {
    archive
  }

  prove every output in outputs {
    if output is :transfer(_, :snapshot(snapshot)) { was_offered(offered, snapshot, sample) }
  } by {
    prove is_accounted_for(output, after.replicas, after.given)
  }

  prove diary.extends(archive.diaries[id]) and diary.is_sound(id)
  prove after.given.covers(sample, diary)
  prove starts_blank(archive.diaries[id], diary, after.view.epoch)
  proof new_writes_are_above_the_floor(archive, before, after, outputs, sample)
  prove every imported in diary.imports {
    archive.diaries[id].imports.has(imported) or offered.is_offered(imported)
  }

  noted = offered.with_diary(id, diary, after.view.epoch)
  if after.has_caught_up() == before.has_caught_up() { return noted }

  snapshot = after.given.accepted else never
  noted.with_floor(id, copy_of(after, sample), offer_in(snapshot, sample))
}

proof fn new_writes_are_above_the_floor(
  archive: Archive,
  before: Node,
  after: Node,
  outputs: [Output],
  sample: Sample,
) {
  require is_archived(archive, before, sample), identical(after.given.start, before.replicas)
  require after.accounts_for(outputs),
    after.announces_writes(outputs),
    have_unique_ids(after.given.requests)
  require before.has_caught_up() or serves_nobody(outputs)
  claim writes_above(diary_of(after.replicas, sample), archive.floors[before.id])

  diary = diary_of(after.replicas, sample)
  prove after.given.covers(sample, diary)
  prove every stamp, write in diary.writes {
    diary_of(before.replicas, sample).writes.has(stamp)
      or (before.has_caught_up() and stamp > stamp_of(before.replicas, sample))
  } by {
    if outputs.has(:began(write.request.id, stamp)) {
      prove is_accounted_for(:began(write.request.id, stamp), after.replicas, after.given)
    }
  }

  prove copy_of(before, sample).version.stamp == stamp_of(before.replicas, sample)
}
