// Proves the rules of NOTES.md for the three offices' real nodes, whatever edits they make, whoever
// crashes, and however messages are delayed, lost or repeated.
part of cluster

// Rule 1. Two offices never settle an edit differently.
pub proof fn offices_agree(cluster: Cluster, a: Office, b: Office, id: EditId) {
  claim if cluster.nodes[Int(a)].outcome(id) is some(ours)
      and cluster.nodes[Int(b)].outcome(id) is some(theirs) {
    ours == theirs
  }

  agreement.offices_agree(council(cluster.nodes, id), a, b)
}

// Rules 1 and 2. An edit that's settled as itself is what its author made, with the time that it
// was made at, and it lists only other edits that conflict with it.
pub proof fn nothing_is_made_up(cluster: Cluster, office: Office, id: EditId, proposal: Proposal) {
  require cluster.has_settled(office, id, proposal)

  claim cluster.made.get(id) == proposal.content and cluster.time_of(id) == proposal.time
  claim every other in proposal.dependencies {
    other != id and cluster.made.get(other) is some(rival) and conflict(proposal.content, rival)
  }

  settled_as_gathered(cluster, office, id, proposal)
  if cluster.nodes[Int(id.author)].drafted.get(id) is some(draft) {
    prove every other in proposal.dependencies {
      other != id and cluster.made.get(other) is some(rival) and conflict(proposal.content, rival)
    } by {
      dependencies.only_conflicts_are_ordered(
        panel(cluster.nodes, cluster.made),
        id,
        draft.gathering,
        other,
      )
    }
  }
}

// Rule 2. Of two conflicting edits that are settled as themselves, one depends on the other.
pub proof fn no_conflict_is_missed(
  cluster: Cluster,
  a_office: Office,
  a: EditId,
  a_proposal: Proposal,
  b_office: Office,
  b: EditId,
  b_proposal: Proposal,
) {
  require cluster.has_settled(a_office, a, a_proposal)
    and cluster.has_settled(b_office, b, b_proposal)
  require a != b and conflict(a_proposal.content, b_proposal.content)

  claim a_proposal.dependencies.has(b) or b_proposal.dependencies.has(a)

  settled_as_gathered(cluster, a_office, a, a_proposal)
  settled_as_gathered(cluster, b_office, b, b_proposal)
  if cluster.nodes[Int(a.author)].drafted.get(a) is some(for_a)
      and cluster.nodes[Int(b.author)].drafted.get(b) is some(for_b) {
    dependencies.no_conflict_is_missed(
      panel(cluster.nodes, cluster.made),
      a,
      for_a.gathering,
      b,
      for_b.gathering,
    )
  }
}

// An edit becomes a blank only if a majority joined a takeover before voting for it as itself.
pub proof fn blanks_have_cause(cluster: Cluster, office: Office, id: EditId) {
  require cluster.nodes[Int(office)].agreement(id).outcome is some(:blank)

  claim agreement.was_overtaken(council(cluster.nodes, id))

  agreement.blanks_have_cause(council(cluster.nodes, id), office)
}

// Rule 12. No office ever settles as itself an edit that its author has given up.
pub proof fn given_up_edits_are_blanks(cluster: Cluster, office: Office, id: EditId) {
  require cluster.has_given_up(id)

  claim cluster.nodes[Int(office)].agreement(id).outcome is not some(:itself(_))

  agreement.nothing_is_made_up(council(cluster.nodes, id), office)
}

// Rule 3. Nothing runs until all that it depends on, along a path of any length, is settled there.
pub proof fn nothing_runs_early(office: Node, path: [EditId]) {
  require path.size > 0 and office.schedule.ran.has(path[0])
  require every i in 1..path.size {
    office.agreement(path[i - 1]).outcome is some(agreed) and agreed.dependencies().has(path[i])
  }

  claim every id in path {
    office.agreement(id).outcome is not none and office.schedule.ran.has(id)
  }

  schedule.waits_for_every_dependency(office.schedule, path)
}

// And it runs as soon as that's so: when it's one of some settled edits that need only each other.
pub proof fn nothing_runs_late(office: Node, ready: SpecSet<EditId>, id: EditId) {
  require ready.has(id)
  require every member: EditId {
    if ready.has(member) {
      office.agreement(member).outcome is some(agreed)
        and every need in agreed.dependencies() { ready.has(need) }
    }
  }

  claim office.schedule.ran.has(id)

  schedule.runs_once_ready(office.schedule, ready, id)
}

// Rule 4. If one office ran an edit before one that conflicts with it, and neither is a blank, then
// any office that has run the second ran the first before it.
pub proof fn conflicts_run_in_one_order(
  cluster: Cluster,
  a: Office,
  b: Office,
  first: EditId,
  second: EditId,
) {
  require cluster.made.get(first) is some(one)
    and cluster.made.get(second) is some(other)
    and conflict(one, other)
  require cluster.nodes[Int(a)].agreement(first).outcome is some(:itself(_))
  require cluster.nodes[Int(a)].agreement(second).outcome is some(:itself(_))
  require cluster.nodes[Int(a)].schedule.ran_before(first, second)
  require cluster.nodes[Int(b)].schedule.ran.has(second)

  claim cluster.nodes[Int(b)].schedule.ran_before(first, second)

  ours = cluster.nodes[Int(a)]
  theirs = cluster.nodes[Int(b)]
  if ours.agreement(first).outcome is some(:itself(one))
      and ours.agreement(second).outcome is some(:itself(other)) {
    nothing_is_made_up(cluster, a, first, one.value)
    nothing_is_made_up(cluster, a, second, other.value)
    no_conflict_is_missed(cluster, a, first, one.value, a, second, other.value)
  }

  prove every id, vertex in ours.schedule.committed {
    not theirs.schedule.committed.has(id) or theirs.schedule.committed.get(id) == vertex
  } by {
    offices_agree(cluster, a, b, id)
  }

  schedule.offices_run_in_one_order(ours.schedule, theirs.schedule, first, second)
}

// Rule 5. Offices that have run the same edits have the same text.
pub proof fn texts_agree(cluster: Cluster, a: Office, b: Office) {
  require every id: EditId {
    cluster.nodes[Int(a)].schedule.ran.has(id) == cluster.nodes[Int(b)].schedule.ran.has(id)
  }

  claim cluster.nodes[Int(a)].catalog == cluster.nodes[Int(b)].catalog

  ours = cluster.nodes[Int(a)]
  theirs = cluster.nodes[Int(b)]
  prove every key: Text {
    ours.catalog.texts.has(key) == theirs.catalog.texts.has(key)
      and ours.catalog.text(key) == theirs.catalog.text(key)
  } by {
    ran_the_same(cluster, a, b, key)
    ran_the_same(cluster, b, a, key)
    node.replays_match(
      ours.start,
      key,
      ours.trail(),
      theirs.trail(),
      ours.log.size,
      theirs.log.size,
    )
  }
}

proof fn ran_the_same(cluster: Cluster, a: Office, b: Office, key: Text) {
  require every id: EditId {
    cluster.nodes[Int(a)].schedule.ran.has(id) == cluster.nodes[Int(b)].schedule.ran.has(id)
  }

  spec ours = cluster.nodes[Int(a)].trail()
  spec theirs = cluster.nodes[Int(b)].trail()
  claim ours.is_within(theirs, key, ours.log.size, theirs.log.size)
    and ours.keeps_order(theirs, key)

  prove every i in 0..ours.ids.size {
    theirs.ids.find(ours.ids[i]) is some(j) and theirs.log[j] == ours.log[i]
  } by {
    offices_agree(cluster, a, b, ours.ids[i])
  }

  prove every later in 0..ours.ids.size {
    every earlier in 0..later {
      if touches(ours.log[earlier], key) and touches(ours.log[later], key) {
        theirs.position(ours.ids[earlier]) < theirs.position(ours.ids[later])
      }
    }
  } by {
    if ours.log[earlier] is :itself(one) and ours.log[later] is :itself(other) {
      nothing_is_made_up(cluster, a, ours.ids[earlier], one.value)
      nothing_is_made_up(cluster, a, ours.ids[later], other.value)
      conflicts_run_in_one_order(cluster, a, b, ours.ids[earlier], ours.ids[later])
    }
  }
}

// Rule 7. An edit that any office had committed before a conflicting one was made runs first, if
// the clocks give it the earlier time.
pub proof fn committed_edits_run_first(
  earlier: Cluster,
  cluster: Cluster,
  committer: Office,
  office: Office,
  first: EditId,
  first_proposal: Proposal,
  second: EditId,
  second_proposal: Proposal,
) {
  require earlier.has_settled(committer, first, first_proposal) and not earlier.made.has(second)
  require cluster.follows(earlier) and cluster.has_settled(office, second, second_proposal)
  require conflict(first_proposal.content, second_proposal.content)
  require first_proposal.time < second_proposal.time
  require cluster.nodes[Int(office)].schedule.ran.has(second)

  claim cluster.nodes[Int(office)].schedule.ran_before(first, second)

  // The first can't list an edit that didn't exist, so the second lists the first.
  nothing_is_made_up(earlier, committer, first, first_proposal)
  no_conflict_is_missed(cluster, committer, first, first_proposal, office, second, second_proposal)
  offices_agree(cluster, committer, office, first)
  earlier_dependencies_run_first(cluster.nodes[Int(office)], first, second)
}

// And of two conflicting edits by one office, the first runs first, if its clock didn't go back.
pub proof fn own_edits_run_in_order(
  cluster: Cluster,
  committer: Office,
  office: Office,
  first: EditId,
  first_proposal: Proposal,
  second: EditId,
  second_proposal: Proposal,
) {
  require first.author == second.author and first.number < second.number
  require cluster.has_settled(committer, first, first_proposal)
  require cluster.has_settled(office, second, second_proposal)
  require conflict(first_proposal.content, second_proposal.content)
  require first_proposal.time <= second_proposal.time
  require cluster.nodes[Int(office)].schedule.ran.has(second)

  claim cluster.nodes[Int(office)].schedule.ran_before(first, second)

  settled_as_gathered(cluster, committer, first, first_proposal)
  settled_as_gathered(cluster, office, second, second_proposal)

  // Their author was a witness to both, and saw the first one first.
  prove second_proposal.dependencies.has(first)
  offices_agree(cluster, committer, office, first)
  earlier_dependencies_run_first(cluster.nodes[Int(office)], first, second)
}

proof fn earlier_dependencies_run_first(office: Node, first: EditId, second: EditId) {
  require office.schedule.ran.has(second)
  require office.agreement(second).outcome is some(later)
    and later.dependencies().has(first)
    and if office.agreement(first).outcome is some(earlier) {
      earlier.time() < later.time()
        or (earlier.time() == later.time() and first.rank() < second.rank())
    }

  claim office.schedule.ran_before(first, second)

  schedule.earlier_edits_run_first(office.schedule, first, second)
}

// An office's next id is higher than any that it has used.
pub proof fn numbers_only_rise(cluster: Cluster, office: Office) {
  claim every id, _ in cluster.made {
    id.author != office or id.number <= cluster.nodes[Int(office)].known[Int(office)]
  }
}

// Each method of a Cluster claims to follow the state before it, so it follows every earlier one.
pub proof fn steps_join(first: Cluster, second: Cluster, third: Cluster) {
  require second.follows(first) and third.follows(second)

  claim third.follows(first)
}

// Each edit that had been made keeps its time, and each that had been settled or given up stays so.
pub spec fn Cluster.follows(self, before: Cluster) -> Bool {
  every id: EditId {
    (@has_given_up(id) or not before.has_given_up(id))
      and (before.time_of(id) is none or @time_of(id) == before.time_of(id))
      and every office: Office {
        was = before.nodes[Int(office)].agreement(id).outcome
        was is none or @nodes[Int(office)].agreement(id).outcome == was
      }
  }
}

pub spec fn Cluster.has_given_up(self, id: EditId) -> Bool {
  @nodes[Int(id.author)].given_up.has(id)
}

// When the edit's author made it.
pub spec fn Cluster.time_of(self, id: EditId) -> Int? {
  @nodes[Int(id.author)].drafted.get(id)?.time
}

// The office has settled the edit as itself, with this content and these dependencies.
spec fn Cluster.has_settled(self, office: Office, id: EditId, proposal: Proposal) -> Bool {
  @nodes[Int(office)].agreement(id).outcome is some(:itself(agreed)) and agreed.value == proposal
}

proof fn settled_as_gathered(cluster: Cluster, office: Office, id: EditId, proposal: Proposal) {
  require cluster.has_settled(office, id, proposal)

  claim cluster.nodes[Int(id.author)].has_gathered(id, proposal)
  claim draft_is_sound(cluster.nodes, cluster.made, id)

  agreement.nothing_is_made_up(council(cluster.nodes, id), office)
}

// The rest is the invariant.

type Nodes = [Node; 3]

spec fn council(nodes: Nodes, id: EditId) -> Council {
  [nodes[0].agreement(id), nodes[1].agreement(id), nodes[2].agreement(id)]
}

spec fn agreements_are_sound(nodes: Nodes, sent: [Envelope]) -> Bool {
  opaque
  (every id: EditId { agreement.is_sound(council(nodes, id)) })
    and every envelope in sent { nodes[Int(envelope.from)].stands_by(envelope.message) }
}

spec fn only_one_changed(was: Nodes, now: Nodes, office: Office) -> Bool {
  every other: Office {
    other == office or identical(now[Int(other)], was[Int(other)])
  }
}

spec fn part_for(id: EditId, heard: Envelope?) -> agreement.Sent? {
  if heard is some(envelope) { node.part_for(id, envelope.from, envelope.message) } else { none }
}

proof fn agreements_start_sound(nodes: Nodes) {
  require every office: Office {
    every id: EditId {
      identical(nodes[Int(office)].agreement(id), agreement.Agreement(office, id.author))
    }
  }

  claim agreements_are_sound(nodes, [])
}

proof fn agreements_stay_sound(
  was: Nodes,
  now: Nodes,
  sent: [Envelope],
  office: Office,
  heard: Envelope?,
  more: [Envelope],
) {
  require agreements_are_sound(was, sent) and only_one_changed(was, now, office)
  require now[Int(office)].me == office and now[Int(office)].may_send(more)
  require if heard is some(envelope) {
    sent.has(envelope)
      and now[Int(office)].has_heard(was[Int(office)], envelope.from, envelope.message)
  } else {
    now[Int(office)].has_moved_on(was[Int(office)])
  }

  claim agreements_are_sound(now, sent + more)

  prove every id: EditId { agreement.is_sound(council(now, id)) } by {
    agreement.step_is_safe(council(was, id), council(now, id), office, part_for(id, heard))
  }

  prove every envelope in sent { now[Int(envelope.from)].stands_by(envelope.message) } by {
    if envelope.from == office and envelope.message is :agree(id, step) {
      agreement.step_keeps_its_word(
        was[Int(office)].agreement(id),
        now[Int(office)].agreement(id),
        part_for(id, heard),
        step,
      )
    }
  }
}

type Made = Map<EditId, Edit>

spec fn panel(nodes: Nodes, made: Made) -> Panel {
  Panel { edits: made, witnesses: [nodes[0].witness, nodes[1].witness, nodes[2].witness] }
}

// The edits that were made are those that their authors have drafted.
spec fn draft_is_sound(nodes: Nodes, made: Made, id: EditId) -> Bool {
  if nodes[Int(id.author)].drafted.get(id) is some(draft) {
    made.get(id) == draft.content and panel(nodes, made).backs(id, draft.gathering)
  } else {
    not made.has(id)
  }
}

spec fn is_truthful(view: Panel, envelope: Envelope) -> Bool {
  match envelope.message {
    :gather(id, content) => view.edits.get(id) == content
    :conflicts(id, found) => view.is_answer(envelope.from, id, found)
    :agree(_, _) | :heartbeat(_) => true
  }
}

spec fn findings_are_sound(nodes: Nodes, made: Made, sent: [Envelope]) -> Bool {
  opaque
  panel(nodes, made).is_sound()
    and (every id: EditId { draft_is_sound(nodes, made, id) })
    and every envelope in sent { is_truthful(panel(nodes, made), envelope) }
}

proof fn requests_are_truthful(nodes: Nodes, made: Made, office: Office, requests: [Envelope]) {
  require nodes[Int(office)].me == office and nodes[Int(office)].only_asks(requests)
  require every id: EditId { draft_is_sound(nodes, made, id) }

  claim every envelope in requests { is_truthful(panel(nodes, made), envelope) }
}

proof fn asking_is_safe(
  was: Nodes,
  now: Nodes,
  made: Made,
  sent: [Envelope],
  office: Office,
  more: [Envelope],
) {
  require findings_are_sound(was, made, sent) and only_one_changed(was, now, office)
  require now[Int(office)].me == office
  require now[Int(office)].keeps_findings(was[Int(office)]) and now[Int(office)].only_asks(more)

  claim findings_are_sound(now, made, sent + more)

  prove identical(panel(now, made), panel(was, made))
}

proof fn making_is_safe(
  was: Nodes,
  now: Nodes,
  was_made: Made,
  made: Made,
  sent: [Envelope],
  id: EditId,
  content: Edit,
  time: Int,
  more: [Envelope],
) {
  require findings_are_sound(was, was_made, sent) and only_one_changed(was, now, id.author)
  require now[Int(id.author)].me == id.author and now[Int(id.author)].only_asks(more)
  require now[Int(id.author)].has_drafted(was[Int(id.author)], id, content, time)
  require every other: EditId {
    made.get(other) == if other == id { content } else { was_made.get(other) }
  }

  claim findings_are_sound(now, made, sent + more)

  prove draft_is_sound(was, was_made, id)

  if now[Int(id.author)].drafted.get(id) is some(draft) {
    found = draft.gathering.conflicts.keys()
    dependencies.answering_is_safe(panel(was, was_made), panel(now, made), id.author, id, found)
    dependencies.first_answer_is_backed(panel(now, made), id, draft.gathering, id.author)
  }

  prove every other: EditId { draft_is_sound(now, made, other) }
}

// An author is a witness to each of its edits, and so lists its own earlier ones that conflict.
spec fn lists_its_own_edits(author: Node) -> Bool {
  every id: EditId {
    if author.drafted.get(id) is some(draft) {
      draft.gathering.answered.has(author.me) and every other: EditId {
        if other.number < id.number
            and author.drafted.get(other) is some(earlier)
            and conflict(earlier.content, draft.content) {
          draft.gathering.conflicts.has(other)
        }
      }
    }
  }
}

proof fn own_edits_are_listed(
  was: Nodes,
  now: Nodes,
  was_made: Made,
  made: Made,
  sent: [Envelope],
  id: EditId,
  content: Edit,
  time: Int,
) {
  require findings_are_sound(was, was_made, sent) and lists_its_own_edits(was[Int(id.author)])
  require was[Int(id.author)].me == id.author and now[Int(id.author)].me == id.author
  require now[Int(id.author)].has_drafted(was[Int(id.author)], id, content, time)
  require made.get(id) == content

  claim lists_its_own_edits(now[Int(id.author)])

  prove draft_is_sound(was, was_made, id)

  if now[Int(id.author)].drafted.get(id) is some(draft) {
    prove every other: EditId {
      if was[Int(id.author)].drafted.get(other) is some(earlier)
          and conflict(earlier.content, content) {
        draft.gathering.conflicts.has(other)
      }
    } by {
      if was[Int(id.author)].drafted.get(other) is some(seen) {
        prove draft_is_sound(was, was_made, other)
        dependencies.seen_edits_are_listed(
          panel(was, was_made),
          panel(now, made),
          id.author,
          other,
          seen.gathering,
          id,
          draft.gathering.conflicts.keys(),
        )
      }
    }
  }
}

proof fn hearing_is_safe(
  was: Nodes,
  now: Nodes,
  made: Made,
  sent: [Envelope],
  heard: Envelope,
  more: [Envelope],
) {
  require findings_are_sound(was, made, sent) and only_one_changed(was, now, heard.to)
  require sent.has(heard) and now[Int(heard.to)].me == heard.to
  require every envelope in more { envelope.from == heard.to }
  require now[Int(heard.to)].has_handled(was[Int(heard.to)], heard.from, heard.message, more)

  claim findings_are_sound(now, made, sent + more)

  prove is_truthful(panel(was, made), heard)

  if heard.message is :gather(id, _) and more[0].message is :conflicts(_, found) {
    dependencies.answering_is_safe(panel(was, made), panel(now, made), heard.to, id, found)
  } else if now[Int(heard.to)].keeps_findings(was[Int(heard.to)]) {
    asking_is_safe(was, now, made, sent, heard.to, more)
  } else if heard.message is :conflicts(id, found)
      and was[Int(heard.to)].drafted.get(id) is some(before)
      and now[Int(heard.to)].drafted.get(id) is some(after) {
    prove identical(panel(now, made), panel(was, made))
    dependencies.adding_is_safe(
      panel(now, made),
      id,
      before.gathering,
      after.gathering,
      heard.from,
      found,
    )

    requests_are_truthful(now, made, heard.to, more)
  }
}
