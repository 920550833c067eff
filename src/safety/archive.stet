// An archive has every replica's diary of one record, and every view that the service has made.
part argument

import /src/protocol/diary { Diary, Holding, acknowledgment }
import /src/protocol/membership { View }
import /src/protocol/records { Answer, NodeId, Stamp, Version, blank }
import /src/protocol/replica { Message }

pub spec type Archive {
  pub readonly views: List<View>,     // by epoch
  pub readonly diaries: List<Diary>,  // by node
}
  // The membership only shrinks.
  claim every epoch, view in @views { view.epoch == epoch }
  claim every view in @views {
    every node in view.members { node < @diaries.size }
  }
  claim every late in 0..@views.size {
    every early in 0..late {
      every node in @views[late].members { @views[early].members.has(node) }
    }
  }
  // Each replica has kept its own rules, in true views, and has heard only what another has said.
  claim every id, diary in @diaries { diary.is_sound(id) and has_true_views(@views, id, diary) }
  claim every diary in @diaries {
    every message in diary.heard {
      was_said(@diaries, message) and is_traced(@views, @diaries, message)
    }
  }

pub spec fn is_member(views: [View], node: Int, epoch: Int) -> Bool {
  views.get(epoch) is some(view) and view.members.has(node)
}

pub spec fn is_true_view(views: [View], view: View) -> Bool {
  views.get(view.epoch) is some(made) and identical(made, view)
}

pub spec fn has_true_views(views: [View], id: Int, diary: Diary) -> Bool {
  every epoch, view in diary.views {
    view.epoch == epoch and is_true_view(views, view) and view.members.has(id)
  }
}

pub spec fn was_said(diaries: [Diary], message: Message) -> Bool {
  diaries.get(message.sender) is some(diary) and diary.said.has(message)
}

pub spec fn is_real(diaries: [Diary], version: Version) -> Bool {
  version == blank or (diaries.get(version.stamp.author) is some(diary) and diary.wrote(version))
}

// An invalidation is of a real write, which some member has carried through each epoch so far.
spec fn is_traced(views: [View], diaries: [Diary], message: Message) -> Bool {
  :invalidate(version) = message.body else return true
  is_real(diaries, version)
    and every epoch in 0..=message.epoch { is_carried(views, diaries, version.stamp, epoch) }
}

// True if the write's author is a member in this epoch, or some member held it before the epoch.
// Either way, that member acknowledges nothing between the write and its base in this epoch.
spec fn is_carried(views: [View], diaries: [Diary], stamp: Stamp, epoch: Int) -> Bool {
  opaque
  stamp == blank.stamp or is_member(views, stamp.author, epoch) or any node, diary in diaries {
    is_member(views, node, epoch)
      and any held in diary.holdings { held.stamp == stamp and held.epoch < epoch }
  }
}

pub spec fn Archive.new(first: View, node_count: Size) -> Archive {
  require first.epoch == 0, every node in first.members { node < node_count }
  claim identical(result.views, [first]) and result.diaries.size == node_count
  claim every diary in result.diaries { identical(diary, Diary {}) }

  Archive { views: [first], diaries: range_list(0, node_count).map(_ => Diary {}) }
}

pub spec fn Archive.with_view(self, view: View) -> Archive {
  require view.epoch == @views.size
  require every node in view.members { is_member(@views, node, view.epoch - 1) }

  Archive { ..self, views: @views + [view] }
}

pub spec fn Archive.with_diary(self, id: NodeId, diary: Diary) -> Archive {
  require id < @diaries.size, diary.extends(@diaries[id])
  require diary.is_sound(id), has_true_views(@views, id, diary)
  require every message in diary.heard { was_said(@diaries, message) }

  diaries = @diaries.with_item_at(id, diary)
  prove every message: Message {
    if was_said(@diaries, message) {
      was_said(diaries, message) and is_traced(@views, diaries, message)
    }
  } by {
    what_is_said_is_traced(self, message)
  }

  Archive { ..self, diaries }
}

proof fn what_is_said_is_traced(archive: Archive, message: Message) {
  require was_said(archive.diaries, message)
  claim is_traced(archive.views, archive.diaries, message)

  if message.body is :invalidate(version) {
    held = Holding { epoch: message.epoch, stamp: version.stamp }
    prove every epoch in 0..=message.epoch {
      is_carried(archive.views, archive.diaries, version.stamp, epoch)
    } by {
      what_is_held_was_carried(archive, message.sender, held, epoch)
    }
  }
}

proof fn what_is_held_was_carried(archive: Archive, id: NodeId, held: Holding, epoch: Int) {
  require id < archive.diaries.size,
    archive.diaries[id].holdings.has(held),
    0 <= epoch <= held.epoch
  claim is_carried(archive.views, archive.diaries, held.stamp, epoch)

  prove is_member(archive.views, id, epoch)
  prove archive.diaries[id].has_origin(held)
}
