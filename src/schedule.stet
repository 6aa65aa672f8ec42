// Untangles the graph of committed edits into the order in which an office runs them.
//
// An edit waits until all that it depends on, directly or not, is committed. Edits that depend on
// each other form a group, which runs after the groups that it depends on, in the order in which
// its edits were made.
part proofs/schedule

import graph
import ./cycles
import ./edit_graph { EditGraph, Ran, Vertex, depends_on, is_closed, reaches }
import ./offices { EditId }
import ./search { Missing, Search }

// For each missing edit, the edits that are filed as waiting for it.
type Waiters = Map<EditId, List<EditId>>

pub type Schedule {
  pub readonly committed: EditGraph = Map(),
  pub readonly ran: Ran = Map(),
  // These two answer opposite questions. `waiters` says which edits to look at again when one is
  // committed, so it has every waiting edit, and is never out of date. The search's notes say what
  // a given edit is missing. They may be stale, and it mends them only as it comes across them.
  waiters: Waiters = Map(),
  search: Search = Search(),
}
  // Whatever has run is committed, and so is all that it depends on, in its group or an earlier
  // one.
  claim every id, group in @ran {
    @committed.get(id) is some(vertex)
      and every need in vertex.dependencies { @ran.get(need) is some(earlier) and earlier <= group }
  }

  claim groups_are_cycles(@committed, @ran)
  claim is_in_order(@committed, @ran.entry_list())

// Each committed edit has run, or else is filed under an uncommitted one that it depends on. This
// isn't a claim on the type, since it's false while `commit` is calling its helpers.
pub spec fn Schedule.is_prompt(self) -> Bool {
  opaque
  waits_are_real(@committed, @waiters) and @search.notes_are_true(@committed) and every id: EditId {
    if @committed.has(id) { @ran.has(id) or is_filed(@waiters, id) }
  }
}

pub fn Schedule.new() -> Schedule {
  claim result.committed.is_empty() and result.ran.is_empty() and result.is_prompt()

  Schedule {}
}

// Adds a committed edit, and returns the edits that can now run, in order.
pub fn Schedule.commit(edit self, id: EditId, time: Int, dependencies: [EditId]) -> List<EditId> {
  require not @committed.has(id)
  proved require @is_prompt()

  claim @is_prompt()

  // What has run stays as it was, and each edit that's returned runs for the first time.
  claim @ran.keys() == (old @ran).keys() + result
  claim @committed.get(id) is some(added)
    and added.time == time
    and added.dependencies == dependencies
  claim every other: EditId {
    other == id or @committed.get(other) == (old @committed).get(other)
  }

  @committed[id] = Vertex { time, dependencies }
  var candidates = @waiters.swap_remove(id) else []
  candidates.push(id)
  prove waits_are_real(@committed, @waiters)
  prove every candidate in candidates { reaches(@committed, candidate, id) }
  prove every other: EditId {
    if @committed.has(other) {
      @ran.has(other) or is_filed(@waiters, other) or candidates.has(other)
    }
  }

  // Whatever waited for this edit now waits for what it does, and needs no search of its own.
  if @search.missing_for(@committed, @ran, id) is some(missing) {
    wait_for(edit @waiters, missing, candidates)
    return []
  }

  var ready = List<EditId>()
  for at, candidate in candidates {
    invariant @ran.keys() == (old @ran).keys() + ready
    invariant @search.notes_are_true(@committed)
    invariant waits_are_real(@committed, @waiters)
    invariant every other: EditId {
      if @committed.has(other) {
        @ran.has(other) or is_filed(@waiters, other) or candidates[at..].has(other)
      }
    }

    if @ran.has(candidate) { continue }
    if @search.missing_for(@committed, @ran, candidate) is some(missing) {
      wait_for(edit @waiters, missing, [candidate])
      continue
    }

    ready.append(@run_through(candidate))
  }

  @search.forget(ready)
  ready
}

fn wait_for(edit waiters: Waiters, missing: EditId, take ids: List<EditId>) {
  claim every other: EditId {
    every id: EditId {
      waits(waiters, id, other)
        == (waits(old waiters, id, other) or (other == missing and (old ids).has(id)))
    }
  }

  edit waiting = waiters.get_or_insert(missing, [])
  if waiting.size < ids.size { swap(edit waiting, edit ids) }  // Only the shorter list is copied.
  waiting.append(ids)
}

// Runs an edit that has nothing missing, after all that it still needs. Returns them in order.
fn Schedule.run_through(edit self, id: EditId) -> List<EditId> {
  claim @ran.has(id) and @ran.keys() == (old @ran).keys() + result
  claim identical(@committed, old @committed) and identical(@waiters, old @waiters)

  var ready = List<EditId>()
  for group in @groups_for(id) {
    @run(group)
    ready.extend(group)
  }

  if not @ran.has(id) {
    panic("an edit that's ready is in none of the groups that were found")
  }

  ready
}

// The dependencies of a committed edit that haven't run.
fn Schedule.still_needed_by(self, id: EditId) -> List<EditId> {
  @committed[id].dependencies.filter(dependency => not @ran.has(dependency))
}

// The groups that have to run for `id` to have run, in order.
fn Schedule.groups_for(self, id: EditId) -> List<List<EditId>> {
  // A long cycle has millions of edges, so these go by each edit's position in `members`.
  var members = Set.of([id]), needs = graph.Graph()
  while needs.node_count < members.size {
    for need in @still_needed_by(members.key_at(needs.node_count)) {
      needs.add(members.position(need) else members.size)
      members.add(need)
    }

    needs.end_node()
  }

  needs.strongly_connected_components()
    .to_lists()
    .map(group => group.map(at => copy members.key_at(at)).sorted_by(member => @turn(member)))
}

// The edits of a cycle run in this order: by time, and then by number and office.
fn Schedule.turn(self, id: EditId) -> (Int, Int) { (@committed[id].time, id.rank()) }

fn Schedule.run(edit self, group: [EditId]) {
  claim @ran.keys() == (old @ran).keys() + group
  claim identical(@committed, old @committed) and identical(@waiters, old @waiters)

  if not @may_run(group) { panic("a group was found that may not run") }
  number = @ran.size
  for at, member in group {
    invariant @ran.keys() == (old @ran).keys() + group[..at]
    invariant is_in_order(@committed, @ran.entry_list())
    invariant every id: EditId {
      @ran.get(id) == if group[..at].has(id) { number } else { (old @ran).get(id) }
    }

    @ran[member] = number
  }
}

// The search for groups isn't proved, so each group that it finds has to pass this check.
fn Schedule.may_run(self, group: [EditId]) -> Bool {
  claim if result {
    (every j in 0..group.size {
      every i in 0..j { goes_first(@committed, group[i], group[j]) }
    })
      and (every member in group { @waits_only_for(member, group) })
      and is_cycle(@committed, group)
  }

  members = Set.of(group)
  var edges = List<cycles.Edge>()
  for at, member in group {
    invariant every j in 0..at {
      every i in 0..j { goes_first(@committed, group[i], group[j]) }
    }

    invariant every done in group[..at] { @waits_only_for(done, group) }
    invariant every edge in edges { depends_on(@committed, edge.0, edge.1) }

    if @ran.has(member) or not @committed.has(member) { return false }
    if at > 0 and @turn(group[at - 1]) >= @turn(member) { return false }
    needed = @still_needed_by(member)
    if not needed.all(need => members.has(need)) { return false }
    edges.append(needed.map(need => (member, need)))
  }

  cycles.is_strongly_connected(group, edges)
}

// The edits that have run, in order, in their groups.
pub fn Schedule.groups(self) -> List<List<EditId>> {
  @ran.keys().chunks_by(id => @ran[id]).map(group => copy group)
}

// Each committed edit that hasn't run, with an edit that it's missing.
pub fn Schedule.waiting(self) -> Missing {
  proved require @is_prompt()

  claim are_missing(@committed, result)
  claim every id, _ in @committed { @ran.has(id) or result.has(id) }

  var waiting = Missing()
  for missing, ids in @waiters {
    invariant every id: EditId {
      every done: EditId {
        if waits(@waiters, id, done) and not _rest.has(done) { waiting.has(id) }
      }
    }

    spec before = waiting
    for at, id in ids {
      invariant every other: EditId {
        if before.has(other) or ids[..at].has(other) { waiting.has(other) }
      }

      waiting[id] = missing
    }
  }

  waiting
}
