// Proves that no conflict is missed, and none is made up, by gatherings of witnesses' answers.
part of dependencies

// The edits that have been made, and the three offices' witnesses.
pub spec data Panel { edits: Map<EditId, Edit>, witnesses: [Witness; 3] }

// Of two conflicting edits that both have their dependencies, one depends on the other.
pub proof fn no_conflict_is_missed(
  panel: Panel,
  a: EditId,
  for_a: Gathering,
  b: EditId,
  for_b: Gathering,
) {
  require panel.backs(a, for_a) and is_majority(for_a.answered)
  require panel.backs(b, for_b) and is_majority(for_b.answered)
  require a != b and panel.edits.has(a) and panel.edits.has(b)
  require conflict(panel.edits[a], panel.edits[b])

  claim for_a.conflicts.has(b) or for_b.conflicts.has(a)

  prove every office: Office {
    if for_a.answered.has(office) and for_b.answered.has(office) {
      for_a.conflicts.has(b) or for_b.conflicts.has(a)
    }
  } by {
    one_came_first(
      panel.edits,
      panel.witnesses[Int(office)],
      a,
      for_a.conflicts.keys(),
      b,
      for_b.conflicts.keys(),
    )
  }
}

// An edit depends only on other edits that conflict with it.
pub proof fn only_conflicts_are_ordered(
  panel: Panel,
  id: EditId,
  gathering: Gathering,
  other: EditId,
) {
  require panel.backs(id, gathering) and gathering.conflicts.has(other)

  claim other != id
    and panel.edits.has(id)
    and panel.edits.has(other)
    and conflict(panel.edits[id], panel.edits[other])
}

// The rest is the invariant, and why each step keeps it.

// Each edit is noted only under strings that it names.
pub spec fn Panel.is_sound(self) -> Bool {
  opaque
  every office: Office {
    every key: Text {
      every id: EditId {
        if @witnesses[Int(office)].ids_for(key).has(id) { names(@edits, id, key) }
      }
    }
  }
}

// The list is what this office's witness says of the edit, however late it arrives.
pub spec fn Panel.is_answer(self, from: Office, id: EditId, found: [EditId]) -> Bool {
  opaque
  @edits.has(id)
    and covers(@edits, @witnesses[Int(from)], id, found)
    and every other in found { is_rival(@edits, id, other) }
}

// The gathering holds the answers of the offices that it has counted, and nothing but conflicts.
pub spec fn Panel.backs(self, id: EditId, gathering: Gathering) -> Bool {
  opaque
  (every office in gathering.answered { @is_answer(office, id, gathering.conflicts.keys()) })
    and every other in gathering.conflicts { is_rival(@edits, id, other) }
}

// Whatever was an answer still is one.
pub spec fn Panel.extends(self, before: Panel) -> Bool {
  (every from: Office {
    every id: EditId {
      every found: List<EditId> {
        if before.is_answer(from, id, found) { @is_answer(from, id, found) }
      }
    }
  })
    and every id: EditId {
      every gathering: Gathering {
        if before.backs(id, gathering) { @backs(id, gathering) }
      }
    }
}

pub proof fn starts_sound(panel: Panel) {
  require every office: Office { identical(panel.witnesses[Int(office)], Witness()) }

  claim panel.is_sound()
}

// One witness answers about an edit, which may have just been made.
pub proof fn answering_is_safe(
  was: Panel,
  now: Panel,
  office: Office,
  id: EditId,
  found: [EditId],
) {
  require was.is_sound() and now.edits.has(id)
  require every other, content in was.edits { now.edits.get(other) == content }
  require now.witnesses[Int(office)].has_answered(
    was.witnesses[Int(office)],
    id,
    now.edits[id],
    found,
  )
  require every other: Office {
    other == office or identical(now.witnesses[Int(other)], was.witnesses[Int(other)])
  }

  claim now.is_sound() and now.extends(was) and now.is_answer(office, id, found)

  prove every earlier: EditId {
    every other: EditId {
      if is_rival(was.edits, earlier, other) { is_rival(now.edits, earlier, other) }
    }
  }

  prove every from: Office {
    every earlier: EditId {
      every listed: List<EditId> {
        if was.is_answer(from, earlier, listed) { now.is_answer(from, earlier, listed) }
      }
    }
  } by {
    prove covers(now.edits, was.witnesses[Int(from)], earlier, listed)
    prove covers(now.edits, now.witnesses[Int(from)], earlier, listed)
  }

  prove covers(now.edits, now.witnesses[Int(office)], id, found)
}

// A witness that has answered about an edit lists it for each new one that conflicts with it.
pub proof fn seen_edits_are_listed(
  was: Panel,
  now: Panel,
  office: Office,
  seen: EditId,
  for_seen: Gathering,
  id: EditId,
  found: [EditId],
) {
  require was.is_sound() and was.backs(seen, for_seen) and for_seen.answered.has(office)
  require was.edits.has(seen) and not was.edits.has(id) and now.edits.has(id)
  require conflict(was.edits[seen], now.edits[id])
  require now.witnesses[Int(office)].has_answered(
    was.witnesses[Int(office)],
    id,
    now.edits[id],
    found,
  )

  claim found.has(seen)

  prove covers(was.edits, was.witnesses[Int(office)], seen, for_seen.conflicts.keys())
}

pub proof fn first_answer_is_backed(panel: Panel, id: EditId, gathering: Gathering, from: Office) {
  require panel.is_answer(from, id, gathering.conflicts.keys())
  require every office in gathering.answered { office == from }

  claim panel.backs(id, gathering)
}

pub proof fn adding_is_safe(
  panel: Panel,
  id: EditId,
  before: Gathering,
  after: Gathering,
  from: Office,
  found: [EditId],
) {
  require panel.backs(id, before) and panel.is_answer(from, id, found)
  require after.has_added(before, from, found)

  claim panel.backs(id, after)

  prove every office in after.answered {
    covers(panel.edits, panel.witnesses[Int(office)], id, after.conflicts.keys())
  } by {
    earlier = if office == from { found } else { before.conflicts.keys() }
    covers_more(panel.edits, panel.witnesses[Int(office)], id, earlier, after.conflicts.keys())
  }
}

spec fn names(edits: Map<EditId, Edit>, id: EditId, key: Text) -> Bool {
  edits.get(id) is some(content) and content.keys.has(key)
}

spec fn is_rival(edits: Map<EditId, Edit>, id: EditId, other: EditId) -> Bool {
  other != id and any key: Text { names(edits, id, key) and names(edits, other, key) }
}

// The witness has seen this edit, and every conflicting one that it saw first is in `found`.
spec fn covers(edits: Map<EditId, Edit>, witness: Witness, id: EditId, found: [EditId]) -> Bool {
  every key: Text {
    if names(edits, id, key) {
      witness.ids_for(key).has(id) and every other: EditId {
        if witness.saw_first(key, other, id) { found.has(other) }
      }
    }
  }
}

proof fn one_came_first(
  edits: Map<EditId, Edit>,
  witness: Witness,
  a: EditId,
  for_a: [EditId],
  b: EditId,
  for_b: [EditId],
) {
  require a != b and edits.has(a) and edits.has(b) and conflict(edits[a], edits[b])
  require covers(edits, witness, a, for_a) and covers(edits, witness, b, for_b)

  claim for_a.has(b) or for_b.has(a)
}

proof fn covers_more(
  edits: Map<EditId, Edit>,
  witness: Witness,
  id: EditId,
  some_ids: [EditId],
  more_ids: [EditId],
) {
  require covers(edits, witness, id, some_ids), every other in some_ids { more_ids.has(other) }

  claim covers(edits, witness, id, more_ids)
}
