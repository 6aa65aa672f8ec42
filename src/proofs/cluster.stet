// Proves the rules of NOTES.md for the three offices' real nodes, whatever edits they make, whoever
// crashes, and however messages are delayed, lost or repeated.
part of cluster

// Rule 1. Two offices never settle an edit differently.
pub proof fn offices_agree(cluster: Cluster, a: Office, b: Office, id: EditId) {
  claim if cluster.nodes[Int(a)].outcome(id) is some(ours)
      and cluster.nodes[Int(b)].outcome(id) is some(theirs) {
    ours == theirs
  }

  agreement.offices_agree(council(cluster.nodes, id), a, b)
}

// The rest is the invariant.

type Nodes = [Node; 3]

spec fn council(nodes: Nodes, id: EditId) -> Council {
  [nodes[0].agreement(id), nodes[1].agreement(id), nodes[2].agreement(id)]
}

spec fn agreements_are_sound(nodes: Nodes, sent: [Envelope]) -> Bool {
  opaque
  (every id: EditId { agreement.is_sound(council(nodes, id)) })
    and every envelope in sent { nodes[Int(envelope.from)].stands_by(envelope.message) }
}

spec fn only_one_changed(was: Nodes, now: Nodes, office: Office) -> Bool {
  every other: Office {
    other == office or identical(now[Int(other)], was[Int(other)])
  }
}

spec fn part_for(id: EditId, heard: Envelope?) -> agreement.Sent? {
  if heard is some(envelope) { node.part_for(id, envelope.from, envelope.message) } else { none }
}

proof fn agreements_start_sound(nodes: Nodes) {
  require every office: Office {
    every id: EditId {
      identical(nodes[Int(office)].agreement(id), agreement.Agreement(office, id.author))
    }
  }

  claim agreements_are_sound(nodes, [])

  prove every id: EditId { agreement.is_sound(council(nodes, id)) } by {
    agreement.starts_sound(council(nodes, id), id.author)
  }
}

proof fn agreements_stay_sound(
  was: Nodes,
  now: Nodes,
  sent: [Envelope],
  office: Office,
  heard: Envelope?,
  more: [Envelope],
) {
  require agreements_are_sound(was, sent) and only_one_changed(was, now, office)
  require now[Int(office)].me == office and now[Int(office)].may_send(more)
  require if heard is some(envelope) {
    sent.has(envelope)
      and now[Int(office)].has_heard(was[Int(office)], envelope.from, envelope.message)
  } else {
    now[Int(office)].has_moved_on(was[Int(office)])
  }

  claim agreements_are_sound(now, sent + more)

  prove every id: EditId { agreement.is_sound(council(now, id)) } by {
    agreement.step_is_safe(council(was, id), council(now, id), office, part_for(id, heard))
  }

  prove every envelope in sent { now[Int(envelope.from)].stands_by(envelope.message) } by {
    if envelope.from == office and envelope.message is :agree(id, step) {
      agreement.step_keeps_its_word(
        was[Int(office)].agreement(id),
        now[Int(office)].agreement(id),
        part_for(id, heard),
        step,
      )
    }
  }
}
