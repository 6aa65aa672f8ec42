// Finds an edit's dependencies. Each office is a witness, which says what conflicting edits it saw
// first, and the edit's author joins the answers of a majority. Two majorities share a witness,
// which saw one edit before the other, so of two conflicting edits one always lists the other.
part proofs/dependencies

import ./edits { Edit, conflict }
import ./offices { EditId, Office, is_majority }

// For each string, the edits that name it, in the order in which this office saw them.
pub type Witness { seen: Map<Text, List<EditId>> = Map() }

pub fn Witness.new() -> Witness { Witness {} }

spec fn Witness.ids_for(self, key: Text) -> [EditId] { @seen.get(key) else [] }

// Whether this witness has seen `a` for this string, and saw it before `b` or hasn't seen `b`.
spec fn Witness.saw_first(self, key: Text, a: EditId, b: EditId) -> Bool {
  ids = @ids_for(key)
  ids.find(a) is some(at) and at < (ids.find(b) else ids.size)
}

spec fn Witness.is_after_noting(self, before: Witness, id: EditId, keys: [Text]) -> Bool {
  every key: Text {
    @ids_for(key)
      == if keys.has(key) and not before.ids_for(key).has(id) {
        before.ids_for(key) + [id]
      } else {
        before.ids_for(key)
      }
  }
}

// It gave `found` as the edits that it saw first, and noted this one under its own strings.
// Whatever was noted before keeps its place.
pub spec fn Witness.has_answered(
  self,
  before: Witness,
  id: EditId,
  asked: Edit,
  found: [EditId],
) -> Bool {
  @is_after_noting(before, id, asked.keys) and every other: EditId {
    found.has(other) == any key in asked.keys { before.saw_first(key, other, id) }
  }
}

// Notes an edit, and returns the conflicting ones that were noted before it. An edit that's seen
// again keeps its place, so a repeated request gets the same answer.
pub fn Witness.record(edit self, id: EditId, new_edit: Edit) -> List<EditId> {
  claim @has_answered(old self, id, new_edit, result)

  // It names each edit once.
  claim every j in 0..result.size {
    every i in 0..j { result[i] != result[j] }
  }

  var conflicts = Set<EditId>()
  for at, key in new_edit.keys {
    invariant @is_after_noting(old self, id, new_edit.keys[..at])
    invariant every other: EditId {
      conflicts.has(other)
        == any done in new_edit.keys[..at] { (old self).saw_first(done, other, id) }
    }

    edit ids = @seen.get_or_insert(key, [])
    conflicts.extend(ids[..ids.find(id) else ids.size])
    ids.push_unique(id)
  }

  conflicts.keys()
}

// The answers that an author has for one of its edits.
pub type Gathering {
  pub readonly answered: List<Office> = [],
  pub readonly conflicts: Set<EditId> = Set(),
}

pub fn Gathering.new() -> Gathering { Gathering {} }

pub spec fn Gathering.has_added(self, before: Gathering, witness: Office, found: [EditId]) -> Bool {
  (every office: Office {
    @answered.has(office) == (office == witness or before.answered.has(office))
  })
    and every id: EditId {
      @conflicts.has(id) == (found.has(id) or before.conflicts.has(id))
    }
}

// A majority has answered, and these are just the edits that they listed.
pub spec fn Gathering.gives(self, ids: [EditId]) -> Bool {
  is_majority(@answered) and every id: EditId { ids.has(id) == @conflicts.has(id) }
}

pub fn Gathering.add(edit self, witness: Office, conflicts: [EditId]) {
  claim @has_added(old self, witness, conflicts)

  @answered.push_unique(witness)
  @conflicts.extend(conflicts)
}

// The edit's dependencies, in order, or none until a majority has answered.
pub fn Gathering.dependencies(self) -> List<EditId>? {
  claim (result is not none) == is_majority(@answered)
  claim if result is some(ids) { @gives(ids) }

  if is_majority(@answered) { @conflicts.keys().sorted_by(id => id.rank()) } else { none }
}
