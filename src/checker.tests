// Histories made by hand, each of which breaks a rule that the real nodes keep.
import ./protocol/records { Answer, Operation, RecordCopy, Request }
import ./protocol/replica { Body, Message }
import ./simulation/history { Event, Survivor }

fn version(counter: Int, author: NodeId) -> Version {
  Version { stamp: Stamp { counter, author }, location: "freezer" }
}

fn on(node: NodeId, events: [Event]) -> List<Entry> {
  events.map(event => Entry { at: 0s, node, event })
}

fn asked(id: Size, operation: Operation) -> Event {
  :asked(Request { id, sample: "oat", operation })
}

fn sends(node: NodeId, bodies: [Body]) -> List<Entry> {
  on(node, bodies.map(body => Event.sent([], "oat", Message { sender: node, epoch: 0, body })))
}

fn validates(node: NodeId, held: Version) -> List<Entry> {
  sends(node, [:invalidate(held), :validate(held.stamp)])
}

fn reads(id: Size, node: NodeId, found: Version) -> List<Entry> {
  on(node, [asked(id, :read), :answered(id, :found(found))])
}

const plain = Operation.write("freezer")
const conditional = Operation.update("freezer", blank.stamp)

fn begins(id: Size, operation: Operation, new: Version) -> List<Entry> {
  on(new.stamp.author, [asked(id, operation), :began(id, new.stamp)])
}

fn completes(id: Size, operation: Operation, new: Version) -> List<Entry> {
  begins(id, operation, new) + on(new.stamp.author, [:answered(id, :written(new.stamp))])
}

fn broken(entries: [Entry], survivors: [Survivor] = []) -> List<Rule> {
  check(History { entries, survivors }).map(violation => violation.rule)
}

const first = version(2, 0)

test "an answer from an invalidated copy is caught, whether it's the old version or the new" {
  invalidated = begins(0, plain, first) + sends(1, [:acknowledge(first.stamp)])
  expect broken(invalidated + reads(1, 1, each(blank, first))) == [:valid_copies]
}

test "a read may miss a write that overlaps it, but not one that had completed" {
  expect broken(completes(0, plain, first) + reads(1, 1, blank)) == [:fresh_reads]

  overlap = on(1, [asked(0, :read)]) + completes(1, plain, first)
  expect broken(overlap + on(1, [:answered(0, :found(blank))])).is_empty()
}

test "a read that's older than an earlier read is caught" {
  seen = begins(0, plain, first) + validates(0, first) + reads(1, 0, first)
  expect broken(seen).is_empty()
  expect broken(seen + reads(2, 1, blank)) == [:fresh_reads]
}

test "a write that's ordered before an earlier write is caught" {
  expect broken(completes(0, plain, version(2, 1)) + completes(1, plain, first)) == [:fresh_reads]
}

test "two winners are caught, even if one was finished by a replay" {
  rival = each(
    completes(1, conditional, version(1, 1)),
    begins(1, conditional, version(1, 1)) + validates(2, version(1, 1)),
  )

  expect broken(completes(0, conditional, version(1, 0)) + rival) == [:one_winner, :nothing_unseen]
}

test "an update that skips a write is caught" {
  expect broken(completes(0, plain, first) + completes(1, conditional, version(3, 1)))
    == [:nothing_unseen]
}

test "a read of a lost update, or of a location that nobody wrote, is caught" {
  update = version(1, 0)
  readable = begins(0, conditional, update) + validates(1, update)
  lost = on(0, [:answered(0, each(Answer.lost(update.stamp), Answer.refused(:out_of_time)))])
  expect broken(readable + reads(1, 1, update) + lost) == [:real_values]
  expect broken(readable + reads(1, 1, Version { ..update, location: "bin" })) == [:real_values]
}

test "a node that's removed during its lease is caught, though no client asks it anything" {
  expect broken(on(0, [:removed(1, 1us)])) == [:leases]
  expect broken(on(0, [:removed(1, 0s)])).is_empty()
}

test "a removed node that reads or writes is caught" {
  expect broken(on(0, [:removed(1, 0s)]) + each(reads(0, 0, blank), begins(0, plain, first)))
    == [:leases]
}

test "a survivor that's behind, unreadable or different is caught" {
  good = RecordCopy { version: first, is_valid: true }
  bad = each(
    RecordCopy { ..good, version: blank },
    RecordCopy { ..good, is_valid: false },
    RecordCopy { ..good, version: Version { ..first, location: "bin" } },
  )

  survivors = [
    Survivor { node: 0, copies: Map.of_pairs([("oat", good)]) },
    Survivor { node: 1, copies: Map.of_pairs([("oat", bad)]) },
  ]

  expect broken(completes(0, plain, first), survivors) == [:agreement]
}

const joins = on(3, [:asked_to_join])

fn catches_up(held: Version, is_valid: Bool = true) -> List<Entry> {
  on(3, [:caught_up(Map.of_pairs([("oat", RecordCopy { version: held, is_valid })]))])
}

test "a newcomer may only refuse until it has caught up, even if there's nothing to copy" {
  expect broken(joins + each(reads(0, 3, blank), begins(0, plain, version(2, 3)))) == [:newcomers]
  expect broken(joins + on(3, [asked(0, :read), :answered(0, :refused(:not_caught_up))])).is_empty()
  expect broken(joins + catches_up(blank) + reads(0, 3, blank)).is_empty()
}

test "a newcomer that serves without a completed write is caught, whichever record it serves" {
  written = completes(0, plain, first) + validates(0, first) + joins
  read_rye =
    on(3, [:asked(Request { id: 1, sample: "rye", operation: :read }), :answered(1, :found(blank))])
  expect broken(written + each(catches_up(blank), on(3, [:caught_up(Map())])) + read_rye)
    == [:newcomers]
  expect broken(written + catches_up(first) + read_rye).is_empty()
}

test "an answer from a copy that was unreadable when it was copied is caught" {
  unfinished = begins(0, plain, first) + joins
  expect broken(unfinished + catches_up(first, each(false, true)) + reads(1, 3, first))
    == [:valid_copies]

  finished = unfinished + validates(0, first)
  expect broken(finished + catches_up(first, false) + reads(1, 3, first)) == [:valid_copies]
  expect broken(finished + catches_up(first, true) + reads(1, 3, first)).is_empty()
}

test "a newcomer that never catches up is caught, unless nobody was left to help it" {
  stranded = History { entries: joins, survivors: [], still_catching_up: [3] }
  expect check(stranded).is_empty()
  expect check(History { ..stranded, survivors: [Survivor { node: 0, copies: Map() }] })
    == [Violation { rule: :agreement, detail: "n3 ended without having caught up" }]
}
