// Untangles the graph of committed edits into the order in which an office runs them.
//
// An edit waits until all that it depends on, directly or not, is committed. Edits that depend on
// each other form a group, which runs after the groups that it depends on, in the order of its ids.
import graph
import ./offices { EditId }

pub type Schedule {
  // The dependencies of each committed edit.
  pub readonly committed: Map<EditId, List<EditId>> = Map(),
  // The edits that have run, in order, each with the number of its group.
  pub readonly ran: Map<EditId, Size> = Map(),
  // For an edit that isn't committed, the edits that were last found to be waiting for it.
  waiters: Map<EditId, List<EditId>> = Map(),
}

pub fn Schedule.new() -> Schedule { Schedule {} }

// Adds a committed edit, and returns the edits that can now run, in order.
pub fn Schedule.commit(edit self, id: EditId, dependencies: [EditId]) -> List<EditId> {
  require not @committed.has(id)

  @committed[id] = dependencies
  var candidates = @waiters.swap_remove(id) else []
  candidates.push(id)

  // Whatever waited for this edit now waits for what it does, and needs no search of its own.
  if @missing_for(id) is some(missing) {
    @wait_for(missing, candidates)
    return []
  }

  var ready = List<EditId>()
  for candidate in candidates {
    if @ran.has(candidate) { continue }
    if @missing_for(candidate) is some(missing) {
      @wait_for(missing, [candidate])
      continue
    }

    for group in @groups_for(candidate) {
      @run(group)
      ready.extend(group)
    }
  }

  ready
}

fn Schedule.wait_for(edit self, missing: EditId, take ids: List<EditId>) {
  edit waiting = @waiters.get_or_insert(missing, [])
  if waiting.size < ids.size { swap(edit waiting, edit ids) }  // Only the shorter list is copied.
  waiting.append(ids)
}

// The nearest edit that `id` depends on, directly or not, and that isn't committed.
pub fn Schedule.missing_for(self, id: EditId) -> EditId? {
  graph.first_reachable([id], other => not @committed.has(other), other => @still_needed_by(other))
}

// The dependencies of a committed edit that haven't run.
fn Schedule.still_needed_by(self, id: EditId) -> List<EditId> {
  @committed[id].filter(dependency => not @ran.has(dependency))
}

// The groups that have to run for `id` to have run, in order.
fn Schedule.groups_for(self, id: EditId) -> List<List<EditId>> {
  members = graph.reachable([id], member => @still_needed_by(member)).keys()
  edges = members.flat_map(member => @still_needed_by(member).map(needed => (member, needed)))
  graph.strongly_connected_components(members, edges)
    .map(group => group.sorted_by(member => member.rank()))
}

fn Schedule.run(edit self, group: [EditId]) {
  number = @ran.size
  for member in group { @ran[member] = number }
}

// The edits that have run, in order, in their groups.
pub fn Schedule.groups(self) -> List<List<EditId>> {
  @ran.keys().chunks_by(id => @ran[id]).map(group => copy group)
}
