// What clients can rely on, at every point in every run of a Cluster.
part of cluster

// A replica answers only from a valid copy (see Replica.serve). Unless some node has moved to a
// view without it, that copy is at least as new as every write and every read that has been
// answered.
pub proof fn valid_copies_are_fresh(cluster: Cluster, id: NodeId, earlier: Answer) {
  require id < cluster.replicas.size, cluster.replicas[id].state == :valid
  require every replica in cluster.replicas { replica.view.members.has(id) }
  require cluster.answers.has(earlier)

  claim if earlier is :written(stamp) { cluster.replicas[id].held.stamp >= stamp }
  claim if earlier is :found(version) { cluster.replicas[id].held.stamp >= version.stamp }

  // Whoever validated a version had this node in its view, and so waited for it.
  prove every valid in cluster.ledger.validations {
    valid.stamp <= cluster.replicas[id].held.stamp
  } by {
    prove cluster.replicas[valid.node].view.members.has(id)
  }
}

// Of the conditional updates that expected one version, at most one succeeds.
pub proof fn at_most_one_update_succeeds(cluster: Cluster, i: Size, j: Size, expected: Stamp) {
  require i < cluster.writes.size, j < cluster.writes.size, i != j
  require cluster.writes[i].expected == expected, cluster.writes[j].expected == expected

  claim not (took_effect(cluster, cluster.writes[i]) and took_effect(cluster, cluster.writes[j]))

  (first, second) = (cluster.writes[i].version.stamp, cluster.writes[j].version.stamp)
  update_skips_nothing(cluster, cluster.writes[i], second)
  update_skips_nothing(cluster, cluster.writes[j], first)
}

// No read returns a version between a successful update and the version that it expected.
pub proof fn no_read_falls_inside_an_update(cluster: Cluster, update: Write, found: Version) {
  require cluster.writes.has(update), took_effect(cluster, update)
  require cluster.answers.has(:found(found))

  claim if update.expected is some(expected) { not expected < found.stamp < update.version.stamp }

  update_skips_nothing(cluster, update, found.stamp)
}

// A read returns the blank record or what a client wrote, and never an update that lost.
pub proof fn reads_are_real(cluster: Cluster, found: Version) {
  require cluster.answers.has(:found(found))

  claim is_real(cluster.writes, found)
  claim not cluster.answers.has(:lost(found.stamp))

  if cluster.ledger.lost.has(found.stamp) { lost_is_never_validated(cluster.ledger, found.stamp) }
}

// This includes a write that was replayed and then read, though its own client never heard so.
spec fn took_effect(cluster: Cluster, write: Write) -> Bool {
  cluster.answers.has(:written(write.version.stamp)) or cluster.answers.has(:found(write.version))
}

proof fn update_skips_nothing(cluster: Cluster, update: Write, other: Stamp) {
  require cluster.writes.has(update)

  claim if update.expected is some(base) and took_effect(cluster, update) {
    cluster.ledger.was_validated(update.version.stamp)
      and not (cluster.ledger.was_validated(other) and base < other < update.version.stamp)
  }

  stamp = update.version.stamp
  if update.expected is some(base)
      and cluster.ledger.was_validated(stamp)
      and cluster.ledger.was_validated(other) {
    nothing_is_skipped(cluster.ledger, Proposal { stamp, base, kind: :conditional }, other)
  }
}
