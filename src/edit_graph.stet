// The graph of an office's committed edits, and what it means for one to depend on another.
import ./offices { EditId }

// A committed edit, with the time at which it was made.
pub data Vertex { time: Int, dependencies: List<EditId> }

// A vertex may list edits that aren't committed, and so aren't in the graph yet.
pub type EditGraph = Map<EditId, Vertex>

// The edits that have run, in order, each with the number of its group.
pub type Ran = Map<EditId, Size>

pub spec fn depends_on(graph: EditGraph, id: EditId, other: EditId) -> Bool {
  graph.get(id) is some(vertex) and vertex.dependencies.has(other)
}

// The set has all the known dependencies of each of its edits.
pub spec fn is_closed(graph: EditGraph, set: SpecSet<EditId>) -> Bool {
  every id: EditId {
    every other: EditId {
      if set.has(id) and depends_on(graph, id, other) { set.has(other) }
    }
  }
}

// There's a path from `id` to `other`, so no closed set has the first without the second.
pub spec fn reaches(graph: EditGraph, id: EditId, other: EditId) -> Bool {
  every set: SpecSet<EditId> {
    if is_closed(graph, set) and set.has(id) { set.has(other) }
  }
}
