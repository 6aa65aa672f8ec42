// Proves that no conflict is missed, whatever the network does. A Panel holds the three offices'
// real Witnesses and a Gathering for each of some edits, and its methods are all that can happen to
// them. No run uses it.
part of dependencies

// Of two conflicting edits that both have their dependencies, one depends on the other.
pub proof fn no_conflict_is_missed(panel: Panel, a: EditId, b: EditId) {
  require a != b and panel.edits.has(a) and panel.edits.has(b)
  require conflict(panel.edits[a], panel.edits[b])

  claim if panel.dependencies(a) returns some(a_needs)
      and panel.dependencies(b) returns some(b_needs) {
    a_needs.has(b) or b_needs.has(a)
  }

  if panel.gatherings.get(a) is some(for_a) and panel.gatherings.get(b) is some(for_b) {
    prove every office: Office {
      if for_a.answered.has(office) and for_b.answered.has(office) {
        for_a.conflicts.has(b) or for_b.conflicts.has(a)
      }
    } by {
      one_came_first(
        panel.edits,
        panel.witnesses[Int(office)],
        a,
        for_a.conflicts.keys(),
        b,
        for_b.conflicts.keys(),
      )
    }
  }
}

// An edit depends only on other edits that conflict with it.
pub proof fn only_conflicts_are_ordered(panel: Panel, id: EditId, other: EditId) {
  claim if panel.dependencies(id) returns some(needs) and needs.has(other) {
    other != id
      and panel.edits.has(id)
      and panel.edits.has(other)
      and conflict(panel.edits[id], panel.edits[other])
  }
}

data Answer { from: Office, id: EditId, conflicts: List<EditId> }

pub type Panel {
  edits: Map<EditId, Edit>,
  witnesses: [Witness; 3],
  // Nothing is ever taken out, so an answer may arrive late, again or never.
  answers: List<Answer> = [],
  gatherings: Map<EditId, Gathering> = Map(),
}
  claim every witness in @witnesses {
    every key: Text {
      every id: EditId {
        if witness.ids_for(key).has(id) { names(@edits, id, key) }
      }
    }
  }

  claim every answer in @answers {
    covers(@edits, @witnesses[Int(answer.from)], answer.id, answer.conflicts)
      and every other in answer.conflicts { is_rival(@edits, answer.id, other) }
  }

  claim every id, gathering in @gatherings {
    (every office in gathering.answered {
      covers(@edits, @witnesses[Int(office)], id, gathering.conflicts.keys())
    }) and every other in gathering.conflicts { is_rival(@edits, id, other) }
  }

pub fn Panel.new(take edits: Map<EditId, Edit>) -> Panel {
  Panel { edits, witnesses: [Witness(), Witness(), Witness()] }
}

fn Panel.dependencies(self, id: EditId) -> List<EditId>? {
  (try @gatherings.get(id)).dependencies()
}

pub fn Panel.ask(edit self, office: Office, id: EditId) {
  content = @edits.get(id) else return
  spec before = @witnesses[Int(office)]
  conflicts = @witnesses[Int(office)].record(id, content)
  spec after = @witnesses[Int(office)]
  prove covers(@edits, after, id, conflicts)
  prove every earlier: EditId {
    every found: List<EditId> {
      if covers(@edits, before, earlier, found) { covers(@edits, after, earlier, found) }
    }
  }

  @answers.push(Answer { from: office, id, conflicts })
}

pub fn Panel.deliver(edit self, at: Int) {
  answer = @answers.get(at) else return
  var gathering = copy @gatherings.get(answer.id) else Gathering()
  spec before = gathering
  gathering.add(answer.from, answer.conflicts)
  spec found = gathering.conflicts.keys()
  proof covers_more(@edits, @witnesses[Int(answer.from)], answer.id, answer.conflicts, found)
  prove every office in before.answered {
    covers(@edits, @witnesses[Int(office)], answer.id, found)
  } by {
    covers_more(@edits, @witnesses[Int(office)], answer.id, before.conflicts.keys(), found)
  }

  @gatherings[answer.id] = gathering
}

spec fn names(edits: Map<EditId, Edit>, id: EditId, key: Text) -> Bool {
  edits.get(id) is some(content) and content.keys.has(key)
}

spec fn is_rival(edits: Map<EditId, Edit>, id: EditId, other: EditId) -> Bool {
  other != id and any key: Text { names(edits, id, key) and names(edits, other, key) }
}

// The witness has seen this edit, and every conflicting one that it saw first is in `found`.
spec fn covers(edits: Map<EditId, Edit>, witness: Witness, id: EditId, found: [EditId]) -> Bool {
  every key: Text {
    if names(edits, id, key) {
      witness.ids_for(key).has(id) and every other: EditId {
        if witness.saw_first(key, other, id) { found.has(other) }
      }
    }
  }
}

proof fn one_came_first(
  edits: Map<EditId, Edit>,
  witness: Witness,
  a: EditId,
  for_a: [EditId],
  b: EditId,
  for_b: [EditId],
) {
  require a != b and edits.has(a) and edits.has(b) and conflict(edits[a], edits[b])
  require covers(edits, witness, a, for_a) and covers(edits, witness, b, for_b)

  claim for_a.has(b) or for_b.has(a)
}

proof fn covers_more(
  edits: Map<EditId, Edit>,
  witness: Witness,
  id: EditId,
  some_ids: [EditId],
  more_ids: [EditId],
) {
  require covers(edits, witness, id, some_ids), every other in some_ids { more_ids.has(other) }

  claim covers(edits, witness, id, more_ids)
}
