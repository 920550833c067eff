// An archive has every replica's diary of one record, and every view that the service has made.
part argument, newcomers

import /src/protocol/diary { Diary, Holding, Import, acknowledgment }
import /src/protocol/membership { View }
import /src/protocol/records { Answer, NodeId, RecordCopy, Stamp, Version, blank, blank_copy }
import /src/protocol/replica { Message }

pub spec type Archive {
  pub readonly views: List<View>,       // by epoch
  pub readonly diaries: List<Diary>,    // by node
  pub readonly epochs: List<Size>,      // the one that each node is in
  pub readonly floors: List<Holding?>,  // what each node held when it caught up, if it has
  pub readonly offers: List<Offer> = [],
}
  claim @epochs.size == @diaries.size and @floors.size == @diaries.size
  claim every epoch, view in @views { view.epoch == epoch }
  claim every view in @views {
    every node in view.members { node < @diaries.size }
  }
  claim nobody_returns(@views)
  // Each replica has kept its own rules, in true views, and has heard only what another has said.
  claim every id, diary in @diaries {
    diary.is_sound(id) and has_true_views(@views, id, diary.views)
  }
  claim every diary in @diaries {
    every message in diary.heard {
      was_said(@diaries, message) and is_traced(@views, @diaries, @floors, message)
    }
  }
  claim every diary in @diaries {
    every imported in diary.imports { is_true_import(@views, @diaries, @floors, imported) }
  }
  // A node writes only once it has caught up, and then it has all that an earlier epoch can
  // validate.
  claim every id, diary in @diaries { writes_above(diary, @floors[id]) }
  claim every id, caught_up in @floors {
    if caught_up is some(floor) { is_true_floor(@views, @diaries, @epochs, id, floor) }
  }
  claim every view in @views { has_veteran(@floors, view) }
  claim every offer in @offers { is_true_offer(@views, @diaries, @epochs, @floors, offer) }

// A node is a member for one unbroken run of epochs.
spec fn nobody_returns(views: [View]) -> Bool {
  opaque
  every late in 0..views.size {
    every middle in 0..late {
      every early in 0..middle {
        every node in views[late].members {
          not views[early].members.has(node) or views[middle].members.has(node)
        }
      }
    }
  }
}

pub proof fn stays_a_member(archive: Archive, node: Int, early: Int, middle: Int, late: Int) {
  require is_member(archive.views, node, early), is_member(archive.views, node, late)
  claim if early <= middle <= late { is_member(archive.views, node, middle) }

  prove nobody_returns(archive.views)
}

pub spec fn is_member(views: [View], node: Int, epoch: Int) -> Bool {
  views.get(epoch) is some(view) and view.members.has(node)
}

pub spec fn is_true_view(views: [View], view: View) -> Bool {
  views.get(view.epoch) is some(made) and identical(made, view)
}

// True if each view that a node has `known`, by epoch, is the service's and has the node in it.
pub spec fn has_true_views(views: [View], id: Int, known: SpecMap<Size, View>) -> Bool {
  every epoch, view in known {
    view.epoch == epoch and is_true_view(views, view) and view.members.has(id)
  }
}

pub spec fn was_said(diaries: [Diary], message: Message) -> Bool {
  diaries.get(message.sender) is some(diary) and diary.said.has(message)
}

pub spec fn is_real(diaries: [Diary], version: Version) -> Bool {
  version == blank or (diaries.get(version.stamp.author) is some(diary) and diary.wrote(version))
}

// An invalidation is of a real write, which some member has carried through each epoch so far.
spec fn is_traced(views: [View], diaries: [Diary], floors: [Holding?], message: Message) -> Bool {
  :invalidate(version) = message.body else return true
  is_real(diaries, version) and every epoch in 0..=message.epoch {
    is_carried(views, diaries, floors, version.stamp, epoch)
  }
}

// True if the write's author is a member in this epoch, or some member held it before the epoch.
// Either way, that member acknowledges nothing between the write and its base in this epoch. It's
// also true if the author caught up in a later epoch, since the base is then as new as all of this
// one's.
spec fn is_carried(
  views: [View],
  diaries: [Diary],
  floors: [Holding?],
  stamp: Stamp,
  epoch: Int,
) -> Bool {
  opaque
  stamp == blank.stamp
    or is_member(views, stamp.author, epoch)
    or (floors.get(stamp.author) is some(some(floor)) and epoch < floor.epoch)
    or any node, diary in diaries {
      is_member(views, node, epoch)
        and any held in diary.holdings { held.stamp == stamp and held.epoch < epoch }
    }
}

pub spec fn Archive.new(first: View, node_count: Size) -> Archive {
  require first.epoch == 0, first.members.has(0), every node in first.members { node < node_count }
  require every node in 0..node_count { first.members.has(node) }
  claim identical(result.views, [first]) and result.diaries.size == node_count
  claim every diary in result.diaries { identical(diary, Diary {}) }
  claim every epoch in result.epochs { epoch == 0 }
  claim every floor in result.floors { floor is not none }

  nodes = range_list(0, node_count)
  Archive {
    views: [first],
    diaries: nodes.map(_ => Diary {}),
    epochs: nodes.map(_ => 0),
    floors: nodes.map(_ => some(Holding { epoch: 0, stamp: blank.stamp })),
  }
}

pub spec fn Archive.with_newcomer(self) -> Archive {
  diaries = @diaries + [Diary {}]
  epochs = @epochs + [0]
  floors = @floors + [none]
  proof nothing_is_undone(self, @views, diaries, epochs, floors)
  Archive { ..self, diaries, epochs, floors }
}

pub spec fn Archive.with_view(self, view: View) -> Archive {
  require view.epoch == @views.size
  require every node in view.members {
    node < @diaries.size
      and (is_member(@views, node, view.epoch - 1)
        or every earlier in @views { not earlier.members.has(node) })
  }

  require any node in view.members { @floors[node] is not none }

  views = @views + [view]
  proof nothing_is_undone(self, views, @diaries, @epochs, @floors)
  Archive { ..self, views }
}

// `epoch` is the one that the node is now in.
pub spec fn Archive.with_diary(self, id: NodeId, diary: Diary, epoch: Size) -> Archive {
  require id < @diaries.size, diary.extends(@diaries[id]), epoch >= @epochs[id]
  require diary.is_sound(id),
    has_true_views(@views, id, diary.views),
    writes_above(diary, @floors[id])
  require starts_blank(@diaries[id], diary, epoch)
  require every message in diary.heard { was_said(@diaries, message) }
  require every imported in diary.imports {
    @diaries[id].imports.has(imported) or @is_offered(imported)
  }

  diaries = @diaries.with_item_at(id, diary)
  epochs = @epochs.with_item_at(id, epoch)
  proof nothing_is_undone(self, @views, diaries, epochs, @floors)
  prove every message in diary.heard { is_traced(@views, @diaries, @floors, message) } by {
    what_is_said_is_traced(self, message)
  }

  prove every imported in diary.imports { is_true_import(@views, @diaries, @floors, imported) } by {
    if @is_offered(imported) { what_is_offered_is_true(self, imported) }
  }

  Archive { ..self, diaries, epochs }
}

// What's known of the past stays true as the archive grows.
proof fn nothing_is_undone(
  past: Archive,
  views: [View],
  diaries: [Diary],
  epochs: [Size],
  floors: [Holding?],
) {
  require views.size >= past.views.size,
    every epoch, view in past.views { identical(views[epoch], view) }
  require diaries.size >= past.diaries.size,
    epochs.size == diaries.size,
    floors.size == diaries.size
  require every id, diary in past.diaries {
    diaries[id].extends(diary)
      and epochs[id] >= past.epochs[id]
      and starts_blank(diary, diaries[id], epochs[id])
  }

  require every id, floor in past.floors { floor is none or floors[id] == floor }

  claim every message: Message {
    if was_said(past.diaries, message)
        and is_traced(past.views, past.diaries, past.floors, message) {
      was_said(diaries, message) and is_traced(views, diaries, floors, message)
    }
  }

  claim every imported: Import {
    if is_true_import(past.views, past.diaries, past.floors, imported) {
      is_true_import(views, diaries, floors, imported)
    }
  }

  claim every id, caught_up in past.floors {
    if caught_up is some(floor) { is_true_floor(views, diaries, epochs, id, floor) }
  }

  claim every view in past.views { has_veteran(floors, view) }
  claim every offer in past.offers { is_true_offer(views, diaries, epochs, floors, offer) }

  prove every stamp: Stamp {
    every epoch: Int {
      if is_carried(past.views, past.diaries, past.floors, stamp, epoch) {
        is_carried(views, diaries, floors, stamp, epoch)
      }
    }
  }

  prove every source: RecordCopy {
    if is_true_copy(past.diaries, source) { is_true_copy(diaries, source) }
  }
}

proof fn what_is_said_is_traced(archive: Archive, message: Message) {
  require was_said(archive.diaries, message)
  claim is_traced(archive.views, archive.diaries, archive.floors, message)

  if message.body is :invalidate(version) {
    held = Holding { epoch: message.epoch, stamp: version.stamp }
    prove every epoch in 0..=message.epoch {
      is_carried(archive.views, archive.diaries, archive.floors, version.stamp, epoch)
    } by {
      what_is_held_was_carried(archive, message.sender, held, epoch)
    }
  }
}

proof fn what_is_known_is_real(archive: Archive, id: NodeId, version: Version) {
  require id < archive.diaries.size, archive.diaries[id].knows(version)
  claim is_real(archive.diaries, version)
}

proof fn what_is_held_was_carried(archive: Archive, id: NodeId, held: Holding, epoch: Int) {
  require id < archive.diaries.size,
    archive.diaries[id].holdings.has(held),
    0 <= epoch <= held.epoch
  claim is_carried(archive.views, archive.diaries, archive.floors, held.stamp, epoch)

  diary = archive.diaries[id]
  prove is_member(archive.views, id, held.epoch) and diary.has_origin(held)

  // If the node was there by that epoch, it's still a member, and can carry the version itself.
  if diary.holdings.first_where(earlier => earlier.epoch <= epoch) is some(earlier) {
    prove is_member(archive.views, id, earlier.epoch)

    // Nobody leaves and comes back.
    stays_a_member(archive, id, earlier.epoch, epoch, held.epoch)
  }

  if diary.writes.has(held.stamp) and archive.floors[id] is some(floor) {
    stays_a_member(archive, id, floor.epoch, epoch, held.epoch)
  }
}
