// What one replica remembers of its own past, for the proofs alone. A build keeps none of it.
// A Diarist is proved to keep its diary sound whatever it's given, and src/safety works out the
// cluster's rules from the diaries.
import ./membership { View }
import ./records { Answer, NodeId, RecordCopy, Request, Stamp, Version, blank }
import ./replica { Body, Message, Replica, Service }

// The replica held this version during this epoch.
pub data Holding { epoch: Size, stamp: Stamp }

// A write that the replica began, and the version that it held just before.
pub data Write { request: Request, base: Stamp }

// Another node's copy, which the replica took in during this epoch in order to catch up.
pub data Import { epoch: Size, source: RecordCopy }

pub spec data Diary {
  views: SpecMap<Size, View> = SpecMap(),  // by epoch
  holdings: List<Holding> = [],
  heard: List<Message> = [],
  said: List<Message> = [],
  imports: List<Import> = [],
  writes: SpecMap<Stamp, Write> = SpecMap(),
  answers: List<Answer> = [],
}

// The rules that a replica keeps by itself.
pub spec fn Diary.is_sound(self, id: Int) -> Bool {
  opaque
  (every held in @holdings {
    @views.has(held.epoch) and held.stamp >= blank.stamp and @has_origin(held)
  })
    and (every early in @holdings {
      every late in @holdings { early.epoch >= late.epoch or early.stamp <= late.stamp }
    })
    and (every message in @said { message.sender == id and @justifies(message) })
    and (every stamp, write in @writes { stamp.author == id and @is_proper(stamp, write) })
    and every answer in @answers { @backs(answer) }
}

// A version is the replica's own, or else it has held it since it heard of it or copied it.
pub spec fn Diary.has_origin(self, held: Holding) -> Bool {
  held.stamp == blank.stamp
    or @writes.has(held.stamp)
    or (any message in @heard {
      message.body is :invalidate(version) and @has_held_since(held, version, message.epoch)
    })
    or any imported in @imports {
      @has_held_since(held, imported.source.version, imported.epoch)
    }
}

pub spec fn Diary.has_held_since(self, held: Holding, version: Version, epoch: Size) -> Bool {
  version.stamp == held.stamp and epoch <= held.epoch and @holdings.has(Holding { ..held, epoch })
}

// A replica speaks only of what it holds, and validates that only once every member has
// acknowledged it in the same epoch.
pub spec fn Diary.justifies(self, message: Message) -> Bool {
  epoch = message.epoch
  match message.body {
    :invalidate(version) =>
      @holdings.has(Holding { epoch, stamp: version.stamp }) and @knows(version)
    :acknowledge(stamp) => @holdings.has(Holding { epoch, stamp })
    :validate(stamp) => @holdings.has(Holding { epoch, stamp })
      and @views.get(epoch) is some(view)
      and every sender in view.members {
        sender == message.sender or @heard.has(acknowledgment(sender, Holding { epoch, stamp }))
      }
  }
}

// An author goes straight from a readable base to its write, and never holds a version between
// them.
pub spec fn Diary.is_proper(self, stamp: Stamp, write: Write) -> Bool {
  blank.stamp <= write.base
    and @saw_readable(write.base)
    and (every held in @holdings { held.stamp <= write.base or held.stamp >= stamp })
    and match write.request.operation {
      :read => false
      :write(_) => stamp.counter == write.base.counter + 2
      :update(_, expected) => stamp.counter == write.base.counter + 1 and expected == write.base
    }
}

pub spec fn Diary.backs(self, answer: Answer) -> Bool {
  match answer {
    :found(version) => @knows(version) and @saw_readable(version.stamp)
    :outdated(stamp) => @saw_readable(stamp)
    :written(stamp) => @writes.has(stamp)
      and (@saw_readable(stamp) or (not @is_update(stamp) and @saw_overtaken(stamp)))
    :lost(stamp) => @is_update(stamp) and @withheld(stamp) and @saw_overtaken(stamp)
    :refused(_) => false
  }
}

pub spec fn Diary.wrote(self, version: Version) -> Bool {
  @writes.get(version.stamp) is some(write)
    and write.request.operation is :write(location) | :update(location, _)
    and version.location == location
}

pub spec fn Diary.knows(self, version: Version) -> Bool {
  version == blank
    or @wrote(version)
    or (any message in @heard { message.body == :invalidate(version) })
    or any imported in @imports { imported.source.version == version }
}

pub spec fn Diary.is_update(self, stamp: Stamp) -> Bool {
  @writes.get(stamp) is some(write) and write.request.operation is :update(_, _)
}

pub spec fn Diary.withheld(self, stamp: Stamp) -> Bool {
  every message in @said {
    message.body != :acknowledge(stamp) and message.body != :validate(stamp)
  }
}

pub spec fn Diary.saw_readable(self, stamp: Stamp) -> Bool {
  stamp == blank.stamp
    or (any message in @said { message.body == :validate(stamp) })
    or (any message in @heard { message.body == :validate(stamp) })
    or any imported in @imports {
      imported.source.is_valid and imported.source.version.stamp == stamp
    }
}

// True if something newer was validated in one of the replica's own epochs.
pub spec fn Diary.saw_overtaken(self, stamp: Stamp) -> Bool {
  (any message in @said { @overtakes(message, stamp) })
    or any message in @heard { @overtakes(message, stamp) }
}

pub spec fn Diary.overtakes(self, message: Message, stamp: Stamp) -> Bool {
  message.body is :validate(newer) and newer > stamp and @views.has(message.epoch)
}

pub spec fn Diary.extends(self, earlier: Diary) -> Bool {
  (every held in earlier.holdings { @holdings.has(held) })
    and (every message in earlier.said { @said.has(message) })
    and (every answer in earlier.answers { @answers.has(answer) })
    and every stamp, write in earlier.writes { @writes.get(stamp) == write }
}

// True if the replica decided on this answer, and for this request.
pub spec fn Diary.gave(self, request: Request, answer: Answer) -> Bool {
  @answers.has(answer) and match answer {
    :found(_) => request.operation is :read
    :outdated(stamp) => request.operation is :update(_, expected) and expected != stamp
    :written(stamp) | :lost(stamp) => @began(request, stamp)
    :refused(_) => false
  }
}

pub spec fn Diary.began(self, request: Request, stamp: Stamp) -> Bool {
  @writes.get(stamp) is some(write) and write.request == request
}

// A replica that keeps a diary. A node can change its replicas only through these methods.
pub type Diarist { pub readonly replica: Replica, pub readonly diary: ProofOnly<Diary> }
  claim @diary.is_sound(@replica.id)
  // The diary ends with what the replica now holds.
  claim @diary.holdings.has(holding(@replica))
  claim @replica.held.stamp >= blank.stamp and @diary.knows(@replica.held)
  claim @diary.views.get(@replica.view.epoch) is some(view) and identical(view, @replica.view)
  claim every epoch, _ in @diary.views { epoch <= @replica.view.epoch }
  claim every held in @diary.holdings {
    held.epoch <= @replica.view.epoch and held.stamp <= @replica.held.stamp
  }
  claim every stamp, _ in @diary.writes { stamp <= @replica.held.stamp }
  claim every answer in @diary.answers {
    if answer is :lost(stamp) { stamp < @replica.held.stamp }
  }
  // It explains the rest of the replica's state too.
  claim every sender in @replica.acknowledged_by {
    @diary.heard.has(acknowledgment(sender, holding(@replica)))
  }
  claim @replica.state != :valid or @diary.saw_readable(@replica.held.stamp)
  claim if @replica.answer is some(answer) { @diary.answers.has(answer) }
  claim if @replica.own_write is some(own) {
    @replica.state != :valid
      and @replica.answer is none
      and @diary.writes.has(own.stamp)
      and @diary.is_update(own.stamp) == (own.kind == :conditional)
      and (own.kind == :plain or @diary.withheld(own.stamp))
  }
  // Nothing in it is ever forgotten.
  claim every method {
    @diary.extends(old @diary) and @replica.id == old @replica.id
  }
  claim every method { @replica.held.stamp >= old @replica.held.stamp }
  claim every method except [receive] { @diary.heard == old @diary.heard }
  claim every method except [catch_up] { @diary.imports == old @diary.imports }
  claim every method except [serve] { identical(@diary.writes, old @diary.writes) }
  claim every method except [serve, take_answer] { @writer() == (old self).writer() }
  claim every method except [install] { identical(@diary.views, old @diary.views) }
  claim every method except [install] { identical(@replica.view, old @replica.view) }

pub spec fn acknowledgment(sender: NodeId, held: Holding) -> Message {
  Message { sender, epoch: held.epoch, body: :acknowledge(held.stamp) }
}

spec fn holding(replica: Replica) -> Holding {
  Holding { epoch: replica.view.epoch, stamp: replica.held.stamp }
}

// Adds what the replica now holds, what it has just said, and any answer that it has decided on.
spec fn Diary.noting(self, replica: Replica, said: Message?) -> Diary {
  Diary {
    ..self,
    holdings: @holdings + [holding(replica)],
    said: if said is some(message) { @said + [message] } else { @said },
    answers: if replica.answer is some(answer) { @answers + [answer] } else { @answers },
  }
}

spec fn Diary.entering(self, replica: Replica) -> Diary {
  Diary { ..self, views: @views.with_entry(replica.view.epoch, replica.view) }.noting(replica, none)
}

// The request whose write has begun, until its answer is taken.
pub spec fn Diarist.writer(self) -> Request? {
  stamp = match (@replica.own_write, @replica.answer) {
    (some(own), _) => own.stamp
    (none, some(:written(stamp)) | some(:lost(stamp))) => stamp
    else => return none
  }

  @diary.writes.get(stamp)?.request
}

pub fn Diarist.new(id: NodeId, view: View) -> Diarist {
  claim result.replica.id == id and identical(result.replica.view, view) and result.writer() is none
  claim result.diary.heard.is_empty() and result.diary.writes.is_empty()
  claim result.diary.imports.is_empty() and result.replica.held == blank
  claim identical(result.diary.views, SpecMap<Size, View>().with_entry(view.epoch, view))

  replica = Replica(id, view)
  Diarist { diary: proof_only(Diary {}.entering(replica)), replica }
}

pub fn Diarist.serve(edit self, request: Request) -> Service {
  claim if result is not :began(_) {
    identical(@diary.writes, old @diary.writes) and @writer() == (old self).writer()
  }

  claim if result is :answered(answer) {
    @diary.gave(request, answer) and answer.reached() == old @replica.held.stamp
  }

  claim if result is :began(invalidation) {
    write = Write { request, base: old @replica.held.stamp }
    identical(@diary.writes, (old @diary.writes).with_entry(@replica.held.stamp, write))
      and @replica.held.stamp > write.base
      and @writer() == request
      and @diary.said.has(invalidation)
  }

  spec write = Write { request, base: @replica.held.stamp }
  service = @replica.serve(request.operation)
  @diary = proof_only(
    match service {
      :not_ready => @diary
      :answered(answer) => Diary { ..@diary, answers: @diary.answers + [answer] }
      :began(invalidation) => {
        writes = @diary.writes.with_entry(@replica.held.stamp, write)
        Diary { ..@diary, writes }.noting(@replica, invalidation)
      }
    }
  )

  service
}

pub fn Diarist.receive(edit self, message: Message) -> Message? {
  claim @diary.heard == old @diary.heard + [message]
  claim if result is some(reply) { @diary.said.has(reply) }

  reply = @replica.receive(message)
  @diary = proof_only(Diary { ..@diary, heard: @diary.heard + [message] }.noting(@replica, reply))
  reply
}

pub fn Diarist.validate_if_acknowledged(edit self) -> Message? {
  claim if result is some(validation) { @diary.said.has(validation) }

  validation = @replica.validate_if_acknowledged()
  @diary = proof_only(@diary.noting(@replica, validation))
  validation
}

pub fn Diarist.replay(edit self) -> Message? {
  claim if result is some(invalidation) { @diary.said.has(invalidation) }

  invalidation = @replica.replay()
  @diary = proof_only(@diary.noting(@replica, invalidation))
  invalidation
}

pub fn Diarist.install(edit self, view: View) {
  proved require view.epoch > @replica.view.epoch
  claim identical(@replica.view, view)
  claim identical(@diary.views, (old @diary.views).with_entry(view.epoch, view))

  @replica.install(view)
  @diary = proof_only(@diary.entering(@replica))
}

pub fn Diarist.catch_up(edit self, source: RecordCopy) {
  spec imported = Import { epoch: old @replica.view.epoch, source }
  claim @diary.imports == old @diary.imports + [imported]
  claim @replica.held.stamp >= source.version.stamp

  @replica.catch_up(source)
  @diary =
    proof_only(Diary { ..@diary, imports: @diary.imports + [imported] }.noting(@replica, none))
}

pub fn Diarist.take_answer(edit self) -> Answer? {
  claim match result {
    some(answer) => answer is :written(_) | :lost(_)
      and (old self).writer() is some(request)
      and @diary.gave(request, answer)
      and @writer() is none
    none => @writer() == (old self).writer()
  }

  @replica.take_answer()
}
