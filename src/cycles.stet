// Confirms that some edits all depend on each other, directly or not.
import ./offices { EditId }

// The first edit depends on the second.
pub type Edge = (EditId, EditId)

// Following an edge never leads out of this set.
pub spec fn is_closed(set: SpecSet<EditId>, edges: [Edge]) -> Bool {
  every edge in edges {
    if set.has(edge.0) { set.has(edge.1) }
  }
}

// Whether each member has a path to each other one.
pub fn is_strongly_connected(members: [EditId], edges: [Edge]) -> Bool {
  claim every set: SpecSet<EditId> {
    if result and is_closed(set, edges) {
      every a in members {
        every b in members {
          if set.has(a) { set.has(b) }
        }
      }
    }
  }

  root = members.first() else return true
  reversed = edges.map(edge => (edge.1, edge.0))
  forward = reached_from(root, edges)
  backward = reached_from(root, reversed)

  // A closed set that lacks the root also lacks whatever leads to the root.
  prove every set: SpecSet<EditId> {
    if is_closed(set, edges) and not set.has(root) {
      every id in backward { not set.has(id) }
    }
  } by {
    // The edits outside the set are closed under the reversed edges.
    spec outside = SpecSet.of([root] + edges.map(edge => edge.0)).difference(set)
    prove is_closed(outside, reversed) and outside.has(root)
  }

  members.all(member => forward.has(member) and backward.has(member))
}

fn reached_from(root: EditId, edges: [Edge]) -> Set<EditId> {
  claim is_forced(root, edges, result)

  var targets = Map<EditId, List<EditId>>()
  for (from, to) in edges {
    invariant every id, ids in targets {
      every target in ids { edges.has((id, target)) }
    }

    targets.get_or_insert(from, []).push(to)
  }

  var reached = Set.of([root]), at: Size = 0
  while at < reached.size {
    invariant is_forced(root, edges, reached)

    id = reached.key_at(at)
    if targets.get(id) is some(ids) { reached.extend(ids) }
    at += 1
  }

  reached
}

// Every closed set that has the root has all of these too.
spec fn is_forced(root: EditId, edges: [Edge], reached: Set<EditId>) -> Bool {
  every set: SpecSet<EditId> {
    if is_closed(set, edges) and set.has(root) {
      every id in reached { set.has(id) }
    }
  }
}
