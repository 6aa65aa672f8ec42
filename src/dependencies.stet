// Finds an edit's dependencies. Each office is a witness, which says what conflicting edits it saw
// first, and the edit's author joins the answers of a majority. Two majorities share a witness,
// which saw one edit before the other, so of two conflicting edits one always lists the other.
import ./edits { Edit }
import ./offices { EditId, Office, is_majority }

// For each string, the edits that name it, in the order in which this office saw them.
pub type Witness { seen: Map<Text, List<EditId>> = Map() }

pub fn Witness.new() -> Witness { Witness {} }

// Notes an edit, and returns the conflicting ones that were noted before it. An edit that's seen
// again keeps its place, so a repeated request gets the same answer.
pub fn Witness.record(edit self, id: EditId, new_edit: Edit) -> List<EditId> {
  var conflicts = List<EditId>()
  for key in new_edit.keys {
    edit ids = @seen.get_or_insert(key, [])
    conflicts.extend(ids[..ids.find(id) else ids.size])
    ids.push_unique(id)
  }

  conflicts
}

// The answers that an author has for one of its edits.
pub type Gathering { answered: List<Office> = [], conflicts: Set<EditId> = Set() }

pub fn Gathering.new() -> Gathering { Gathering {} }

pub fn Gathering.add(edit self, witness: Office, conflicts: [EditId]) {
  @answered.push_unique(witness)
  @conflicts.extend(conflicts)
}

// The edit's dependencies, in order, or none until a majority has answered.
pub fn Gathering.dependencies(self) -> List<EditId>? {
  if is_majority(@answered) { @conflicts.keys().sorted_by(id => id.rank()) } else { none }
}
