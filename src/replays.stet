// Finds the writes that a node other than their author took over.
import ./protocol/records { NodeId, Sample, Stamp, Version }
import ./simulation/history { Entry }

pub data Finish { at: Duration, node: NodeId }

pub data Replay {
  sample: Sample,
  version: Version,
  replayers: List<NodeId> = [],
  finish: Finish? = none,  // who first made the write readable, which may still be its author
}

// Returns each such write once, in the order of their first replays.
pub fn find(entries: [Entry]) -> List<Replay> {
  var replays = Map<(Sample, Stamp), Replay>(), finishes = Map<(Sample, Stamp), Finish>()
  for entry in entries {
    :sent(_, sample, message) = entry.event else continue
    if message.body is :invalidate(version) and version.stamp.author != entry.node {
      edit replay = replays.get_or_insert((sample, version.stamp), Replay { sample, version })
      replay.replayers.push_unique(entry.node)
    } else if message.body is :validate(stamp) and not finishes.has((sample, stamp)) {
      finishes[(sample, stamp)] = Finish { at: entry.at, node: entry.node }
    }
  }

  replays.map((key, replay) => Replay { ..replay, finish: finishes.get(key) })
}
