// Finds what a committed edit is waiting for. It keeps notes on the edits that haven't run, so that
// one search doesn't repeat the work of another.
import ./offices { EditId }
import ./schedule { Causes, Graph, causes_are_real, reaches }

pub type Search {
  // How far each edit's list of dependencies is known to be committed.
  checked: Map<EditId, Size> = Map(),
}

pub fn Search.new() -> Search { Search {} }

// An edit that `id` depends on, directly or not, and that isn't committed. The search stops at any
// edit whose cause has been found, so a long chain isn't followed again for each of its edits.
pub fn Search.missing_for(
  edit self,
  committed: Graph,
  ran: Map<EditId, Size>,
  id: EditId,
  found: Causes,
) -> EditId? {
  proved require causes_are_real(committed, found)

  claim if result is some(missing) {
    not committed.has(missing) and reaches(committed, id, missing)
  }

  if @first_uncommitted(committed, id) is some(missing) { return missing }
  var reached = Set.of([id]), at: Size = 0
  while at < reached.size {
    invariant every other in reached { reaches(committed, id, other) }

    next = copy reached.key_at(at)
    for need in committed[next].dependencies {
      if ran.has(need) or not reached.add(need) { continue }
      if found.get(need) is some(missing) { return missing }
      if @first_uncommitted(committed, need) is some(missing) { return missing }
    }

    at += 1
  }

  none
}

// The first edit in this one's own list that isn't committed.
fn Search.first_uncommitted(edit self, committed: Graph, id: EditId) -> EditId? {
  claim if result is some(missing) {
    not committed.has(missing) and reaches(committed, id, missing)
  }

  edit at = @checked.get_or_insert(id, 0)
  for need in committed[id].dependencies[at..] {
    if not committed.has(need) { return need }
    at += 1
  }

  none
}

// Drops the notes on edits that have run.
pub fn Search.forget(edit self, ids: [EditId]) {
  for id in ids { _ = @checked.swap_remove(id) }
}
