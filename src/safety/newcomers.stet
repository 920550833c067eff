// Why a newcomer that has caught up is as good as a node that was there all along. An epoch from
// its own time validates nothing without it. An earlier one validates nothing newer than it copied,
// since its donor, or that donor's donor, had already left that epoch holding nothing newer.
part of archive

// What a node that had caught up held during this epoch, and so may have put in a snapshot.
pub data Offer { donor: NodeId, epoch: Size, source: RecordCopy }

// True if the node has left this epoch, and held nothing newer than this when it did. `current` is
// the epoch that it's in, which an empty diary can't show.
spec fn has_passed(diary: Diary, current: Int, epoch: Int, stamp: Stamp) -> Bool {
  if diary.holdings.is_empty() { return current > epoch and stamp >= blank.stamp }
  any held in diary.holdings { held.epoch > epoch and held.stamp <= stamp }
}

// True unless the diary was empty until this epoch, and doesn't say that it was still blank then.
pub spec fn starts_blank(earlier: Diary, diary: Diary, epoch: Size) -> Bool {
  not earlier.holdings.is_empty()
    or diary.holdings.is_empty()
    or diary.holdings.has(Holding { epoch, stamp: blank.stamp })
}

// True if nothing newer than this can ever be validated in this epoch.
spec fn is_closed(
  views: [View],
  diaries: [Diary],
  epochs: [Size],
  epoch: Int,
  stamp: Stamp,
) -> Bool {
  opaque
  any node, diary in diaries {
    is_member(views, node, epoch)
      and epochs.get(node) is some(current)
      and has_passed(diary, current, epoch, stamp)
  }
}

pub spec fn has_held(diary: Diary, held: Holding) -> Bool {
  held.stamp == blank.stamp or diary.holdings.has(held)
}

pub spec fn writes_above(diary: Diary, caught_up: Holding?) -> Bool {
  every stamp, _ in diary.writes { caught_up is some(floor) and stamp > floor.stamp }
}

spec fn is_true_floor(
  views: [View],
  diaries: [Diary],
  epochs: [Size],
  id: Int,
  floor: Holding,
) -> Bool {
  is_member(views, id, floor.epoch)
    and epochs.get(id) is some(current)
    and floor.epoch <= current
    and diaries.get(id) is some(diary)
    and has_held(diary, floor)
    and every epoch in 0..floor.epoch { is_closed(views, diaries, epochs, epoch, floor.stamp) }
}

// True if some member had caught up before this view was made, or is an original node.
spec fn has_veteran(floors: [Holding?], view: View) -> Bool {
  any node in view.members {
    floors.get(node) is some(some(floor)) and floor.epoch < max(view.epoch, 1)
  }
}

spec fn was_validated(diaries: [Diary], stamp: Stamp) -> Bool {
  any diary in diaries {
    any message in diary.said { message.body == :validate(stamp) }
  }
}

spec fn is_true_copy(diaries: [Diary], source: RecordCopy) -> Bool {
  stamp = source.version.stamp
  is_real(diaries, source.version)
    and (not source.is_valid or stamp == blank.stamp or was_validated(diaries, stamp))
}

spec fn is_true_import(
  views: [View],
  diaries: [Diary],
  floors: [Holding?],
  imported: Import,
) -> Bool {
  is_true_copy(diaries, imported.source) and every epoch in 0..=imported.epoch {
    is_carried(views, diaries, floors, imported.source.version.stamp, epoch)
  }
}

spec fn is_true_offer(
  views: [View],
  diaries: [Diary],
  epochs: [Size],
  floors: [Holding?],
  offer: Offer,
) -> Bool {
  stamp = offer.source.version.stamp
  is_member(views, offer.donor, offer.epoch)
    and is_true_copy(diaries, offer.source)
    and floors.get(offer.donor) is some(some(floor))
    and floor.stamp <= stamp
    and epochs.get(offer.donor) is some(current)
    and diaries.get(offer.donor) is some(diary)
    and has_held(diary, Holding { epoch: offer.epoch, stamp })
    and has_passed(diary, current, offer.epoch - 1, stamp)
}

// True if the copy came from a donor that was still a member when it was taken in.
pub spec fn Archive.is_offered(self, imported: Import) -> Bool {
  any offer in @offers {
    offer.source == imported.source and is_member(@views, offer.donor, imported.epoch)
  }
}

// True if this is what the node holds now, as far as its diary shows.
pub spec fn is_current(diary: Diary, epoch: Size, source: RecordCopy) -> Bool {
  stamp = source.version.stamp
  if diary.holdings.is_empty() { return source == blank_copy }
  diary.holdings.has(Holding { epoch, stamp })
    and (every held in diary.holdings { held.stamp <= stamp })
    and diary.knows(source.version)
    and (not source.is_valid or diary.saw_readable(stamp))
}

pub spec fn Archive.with_offer(self, donor: NodeId, source: RecordCopy) -> Archive {
  require donor < @diaries.size,
    @floors[donor] is not none,
    is_member(@views, donor, @epochs[donor])
  require is_current(@diaries[donor], @epochs[donor], source)

  proof what_is_known_is_real(self, donor, source.version)
  proof what_is_readable_was_validated(self, donor, source.version.stamp)

  offer = Offer { donor, epoch: @epochs[donor], source }
  prove is_true_offer(@views, @diaries, @epochs, @floors, offer)
  Archive { ..self, offers: @offers + [offer] }
}

// The node catches up from an offer that was made after it had joined.
pub spec fn Archive.with_floor(self, id: NodeId, source: RecordCopy, offer: Offer) -> Archive {
  require id < @diaries.size, @floors[id] is none, is_member(@views, id, @epochs[id])
  require is_current(@diaries[id], @epochs[id], source)
  require @offers.has(offer),
    is_member(@views, id, offer.epoch),
    offer.source.version.stamp <= source.version.stamp

  floor = Holding { epoch: @epochs[id], stamp: source.version.stamp }
  prove every epoch in 0..floor.epoch {
    is_closed(@views, @diaries, @epochs, epoch, floor.stamp)
  } by {
    prove has_passed(@diaries[id], @epochs[id], epoch, floor.stamp)
    stays_a_member(self, id, offer.epoch, epoch, floor.epoch)
    if epoch < offer.epoch { offers_close_earlier_epochs(self, offer, epoch, floor.stamp) }
  }

  floors = @floors.with_item_at(id, floor)
  proof nothing_is_undone(self, @views, @diaries, @epochs, floors)
  Archive { ..self, floors }
}

proof fn offers_close_earlier_epochs(archive: Archive, offer: Offer, epoch: Int, stamp: Stamp) {
  require archive.offers.has(offer), 0 <= epoch < offer.epoch, stamp >= offer.source.version.stamp
  claim is_closed(archive.views, archive.diaries, archive.epochs, epoch, stamp)

  // The donor either copied all of that epoch's writes in its turn, or was a member then.
  if archive.floors[offer.donor] is some(floor) {
    if epoch < floor.epoch {
      prove is_closed(archive.views, archive.diaries, archive.epochs, epoch, floor.stamp)
    } else {
      stays_a_member(archive, offer.donor, floor.epoch, epoch, offer.epoch)
    }
  }
}

proof fn what_is_readable_was_validated(archive: Archive, id: NodeId, stamp: Stamp) {
  require id < archive.diaries.size
  claim if archive.diaries[id].saw_readable(stamp) {
    stamp == blank.stamp or was_validated(archive.diaries, stamp)
  }
}

// The donor itself carries its copy through the epochs that began while that was on its way.
proof fn what_is_offered_is_true(archive: Archive, imported: Import) {
  require archive.is_offered(imported)
  claim is_true_import(archive.views, archive.diaries, archive.floors, imported)

  offer = archive.offers.first_where(offer => {
    offer.source == imported.source and is_member(archive.views, offer.donor, imported.epoch)
  }) else never

  held = Holding { epoch: offer.epoch, stamp: offer.source.version.stamp }
  prove is_true_offer(archive.views, archive.diaries, archive.epochs, archive.floors, offer)
  prove every epoch in 0..=imported.epoch {
    is_carried(archive.views, archive.diaries, archive.floors, held.stamp, epoch)
  } by {
    stays_a_member(archive, offer.donor, offer.epoch, epoch, imported.epoch)
    if held.stamp != blank.stamp and epoch <= offer.epoch {
      what_is_held_was_carried(archive, offer.donor, held, epoch)
    }
  }
}

// A node that has caught up took part in each validation so far, or else copied at least as much.
proof fn held_or_copied(
  archive: Archive,
  validation: Message,
  stamp: Stamp,
  id: NodeId,
  floor: Holding,
  epoch: Int,
) {
  require is_validation(archive, validation, stamp)
  require archive.floors.get(id) is some(caught_up) and caught_up == floor
  require is_member(archive.views, id, epoch), validation.epoch <= epoch
  claim stamp <= floor.stamp
    or (is_member(archive.views, id, validation.epoch)
      and archive.diaries[id].holdings.has(Holding { epoch: validation.epoch, stamp }))

  every_member_held(archive, validation, stamp)
  stays_a_member(archive, id, floor.epoch, validation.epoch, epoch)
  if validation.epoch < floor.epoch { copied_before(archive, validation, stamp, id, floor) }
}

proof fn copied_before(
  archive: Archive,
  validation: Message,
  stamp: Stamp,
  id: NodeId,
  floor: Holding,
) {
  require is_validation(archive, validation, stamp)
  require archive.floors.get(id) is some(caught_up) and caught_up == floor,
    validation.epoch < floor.epoch
  claim stamp <= floor.stamp

  every_member_held(archive, validation, stamp)
  prove is_closed(archive.views, archive.diaries, archive.epochs, validation.epoch, floor.stamp)
}

// An author had caught up, and based its write on at least what it held then.
spec fn floor_of_author(archive: Archive, id: NodeId, stamp: Stamp) -> Holding {
  require id < archive.diaries.size, archive.diaries[id].writes.has(stamp)
  claim archive.floors[id] == result and result.stamp <= archive.diaries[id].writes[stamp].base

  prove archive.diaries[id].is_proper(stamp, archive.diaries[id].writes[stamp])

  archive.floors[id] else never
}

pub proof fn some_member_has_caught_up(archive: Archive) {
  claim every view in archive.views {
    any node in view.members { archive.floors[node] is not none }
  }
}
