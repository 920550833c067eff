// Why Hermes is safe. These lemmas need only an archive, so they know nothing of leases or queues.
part of archive

spec fn is_validation(archive: Archive, message: Message, stamp: Stamp) -> Bool {
  message.body == :validate(stamp) and was_said(archive.diaries, message)
}

spec fn validation_of(archive: Archive, id: NodeId, stamp: Stamp) -> Message {
  require id < archive.diaries.size, archive.diaries[id].saw_readable(stamp), stamp != blank.stamp
  claim is_validation(archive, result, stamp)

  proof what_is_readable_was_validated(archive, id, stamp)

  validator = archive.diaries.first_where(diary => any message in diary.said {
    message.body == :validate(stamp)
  }) else never

  validator.said.first_where(message => message.body == :validate(stamp)) else never
}

// A version is validated only if every member held it in one epoch.
proof fn every_member_held(archive: Archive, validation: Message, stamp: Stamp) {
  require is_validation(archive, validation, stamp)
  claim is_member(archive.views, validation.sender, validation.epoch)
  claim every node, diary in archive.diaries {
    if is_member(archive.views, node, validation.epoch) {
      diary.holdings.has(Holding { epoch: validation.epoch, stamp })
    }
  }

  held = Holding { epoch: validation.epoch, stamp }
  prove archive.diaries[validation.sender].justifies(validation)
  prove every node, diary in archive.diaries {
    if is_member(archive.views, node, validation.epoch) and node != validation.sender {
      diary.said.has(acknowledgment(node, held))
    }
  }
}

proof fn validations_only_rise(
  archive: Archive,
  early: Message,
  first: Stamp,
  late: Message,
  second: Stamp,
) {
  require is_validation(archive, early, first), is_validation(archive, late, second)
  claim early.epoch >= late.epoch or first <= second

  every_member_held(archive, late, second)

  // Some member of the later epoch had already caught up, and its version never goes back.
  view = archive.views[late.epoch]
  prove has_veteran(archive.floors, view)  // That member is the view's veteran.
  prove every node in view.members {
    if archive.floors[node] is some(floor)
        and floor.epoch < late.epoch
        and early.epoch < late.epoch {
      first <= second
    }
  } by {
    if archive.floors[node] is some(floor) {
      held_or_copied(archive, early, first, node, floor, late.epoch)
    }
  }
}

// No version becomes readable between a readable write and the version that it was based on.
proof fn nothing_is_skipped(
  archive: Archive,
  validation: Message,
  stamp: Stamp,
  rival: Message,
  other: Stamp,
) {
  require is_validation(archive, validation, stamp), is_validation(archive, rival, other)
  require stamp.author < archive.diaries.size, archive.diaries[stamp.author].writes.has(stamp)
  claim other <= archive.diaries[stamp.author].writes[stamp].base or other >= stamp

  validations_only_rise(archive, validation, stamp, rival, other)
  every_member_held(archive, rival, other)

  // The author went straight from the base to its write, so it never held a version between them.
  prove archive.diaries[stamp.author].is_proper(stamp, archive.diaries[stamp.author].writes[stamp])
  floor = floor_of_author(archive, stamp.author, stamp)
  if rival.epoch < floor.epoch {
    copied_before(archive, rival, other, stamp.author, floor)
  } else if rival.epoch <= validation.epoch {
    held = Holding { epoch: validation.epoch, stamp }
    what_is_held_was_carried(archive, validation.sender, held, rival.epoch)
  }
}

// Once an author has seen its write overtaken, a version between the write's base and the write can
// only be validated with its consent.
proof fn overtaken_while_a_member(
  archive: Archive,
  id: NodeId,
  stamp: Stamp,
  validation: Message,
  older: Stamp,
) {
  require id < archive.diaries.size,
    archive.diaries[id].saw_overtaken(stamp),
    archive.diaries[id].writes.has(stamp)
  require is_validation(archive, validation, older),
    archive.diaries[id].writes[stamp].base < older <= stamp
  claim is_member(archive.views, id, validation.epoch)

  diary = archive.diaries[id]
  floor = floor_of_author(archive, id, stamp)
  prove every message in diary.said + diary.heard {
    if diary.overtakes(message, stamp) { is_member(archive.views, id, validation.epoch) }
  } by {
    if message.body is :validate(newer) {
      validations_only_rise(archive, message, newer, validation, older)
      held_or_copied(archive, validation, older, id, floor, message.epoch)
    }
  }
}

// A member that has caught up holds every version that any replica has given as an answer, or a
// newer one.
pub proof fn members_are_up_to_date(
  archive: Archive,
  reader: NodeId,
  held: Stamp,
  id: NodeId,
  answer: Answer,
) {
  require reader < archive.diaries.size, is_member(archive.views, reader, archive.views.size - 1)
  require archive.floors[reader] is not none
  require held >= blank.stamp, every past in archive.diaries[reader].holdings { past.stamp <= held }
  require id < archive.diaries.size, archive.diaries[id].answers.has(answer)
  claim if answer.reached() is some(stamp) { stamp <= held }

  floor = archive.floors[reader] else never
  prove every message: Message {
    if was_said(archive.diaries, message) and message.body is :validate(stamp) { stamp <= held }
  } by {
    if message.body is :validate(stamp) {
      every_member_held(archive, message, stamp)
      held_or_copied(archive, message, stamp, reader, floor, archive.views.size - 1)
    }
  }

  diary = archive.diaries[id]
  prove diary.backs(answer)
  if answer.reached() is some(stamp) and stamp != blank.stamp and diary.saw_readable(stamp) {
    prove is_validation(archive, validation_of(archive, id, stamp), stamp)
  }
}

// A read returns the blank record or what a client wrote.
pub proof fn reads_are_real(archive: Archive, id: NodeId, version: Version) {
  require id < archive.diaries.size, archive.diaries[id].answers.has(:found(version))
  claim is_real(archive.diaries, version)
}

// No answer shows the record to have reached an update that lost, whether before or after.
pub proof fn lost_updates_are_never_seen(
  archive: Archive,
  author: NodeId,
  lost: Stamp,
  id: NodeId,
  answer: Answer,
) {
  require author < archive.diaries.size, archive.diaries[author].answers.has(:lost(lost))
  require id < archive.diaries.size, archive.diaries[id].answers.has(answer)
  claim answer.reached() != lost

  own = archive.diaries[author]
  prove own.backs(:lost(lost)) and archive.diaries[id].backs(answer)
  prove own.is_proper(lost, own.writes[lost]) and lost.author == author
  if archive.diaries[id].saw_readable(lost) {
    message = validation_of(archive, id, lost)
    overtaken_while_a_member(archive, author, lost, message, lost)
    prove archive.diaries[message.sender].justifies(message)
    prove message.sender == author
      or own.said.has(acknowledgment(author, Holding { epoch: message.epoch, stamp: lost }))
  }
}

// No answer shows a version between a successful update and the version that it expected. That
// includes a plain write that succeeded without ever being readable.
pub proof fn updates_skip_nothing(
  archive: Archive,
  update: Stamp,
  first: NodeId,
  success: Answer,
  second: NodeId,
  other: Answer,
) {
  require update.author < archive.diaries.size, archive.diaries[update.author].is_update(update)
  require first < archive.diaries.size,
    archive.diaries[first].answers.has(success),
    success.reached() == update
  require second < archive.diaries.size, archive.diaries[second].answers.has(other)
  claim if other.reached() is some(stamp) {
    stamp <= archive.diaries[update.author].writes[update].base or stamp >= update
  }

  write = archive.diaries[update.author].writes[update]
  prove archive.diaries[update.author].is_proper(update, write)
  prove archive.diaries[first].backs(success) and archive.diaries[second].backs(other)
  if other.reached() is some(stamp) and write.base < stamp < update {
    if archive.diaries[second].saw_readable(stamp) {
      validation = validation_of(archive, first, update)
      nothing_is_skipped(archive, validation, update, validation_of(archive, second, stamp), stamp)
    } else {
      // Its author stepped over the update's base, so that can only have been validated without it.
      prove archive.diaries[second].is_proper(stamp, archive.diaries[second].writes[stamp])
      validation = validation_of(archive, update.author, write.base)
      overtaken_while_a_member(archive, second, stamp, validation, write.base)
      every_member_held(archive, validation, write.base)
    }
  }
}

// An update only loses to a newer write that somebody really began.
pub proof fn lost_updates_have_rivals(archive: Archive, author: NodeId, lost: Stamp) {
  require author < archive.diaries.size, archive.diaries[author].answers.has(:lost(lost))
  claim any diary in archive.diaries {
    any rival, _ in diary.writes { rival > lost }
  }

  own = archive.diaries[author]
  prove own.backs(:lost(lost))
  prove lost > blank.stamp
  if (own.said + own.heard).first_where(message => own.overtakes(message, lost)) is some(message)
      and message.body is :validate(rival) {
    every_member_held(archive, message, rival)
    prove own.has_origin(Holding { epoch: message.epoch, stamp: rival })
    prove archive.diaries[rival.author].writes.has(rival)
  }
}
