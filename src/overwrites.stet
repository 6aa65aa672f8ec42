// Finds the strings in which a late `set` wiped out newer work, in a run with outboxes.
import ./audit
import ./offices { EditId }
import ./outbox { Typed }
import ./simulation { Simulation }

// `last_set` ran after the edits in `newer`, though the script gives each of them a later time.
pub data Overwrite { key: Text, last_set: EditId, newer: List<EditId> }

// They're sorted by key.
pub fn find(done: Simulation) -> List<Overwrite> {
  var longest = Map<Text, List<EditId>>()
  for node in done.cluster.nodes {
    for key, order in audit.histories(node) {
      edit known = longest.get_or_insert(key, [])
      if order.size > known.size { known = order }
    }
  }

  longest.filter_map((key, order) => overwrite_in(done, key, order)).sorted_by(found => found.key)
}

fn overwrite_in(done: Simulation, key: Text, order: [EditId]) -> Overwrite? {
  at = try order.find_last_where(id => typed_as(done, id).content.change is :set(_))
  time = typed_as(done, order[at]).time
  newer = order[..at].filter(id => typed_as(done, id).time > time)
  if newer.is_empty() { none } else { Overwrite { key, last_set: order[at], newer } }
}

// The script's edit that this is a making of.
fn typed_as(done: Simulation, id: EditId) -> read Typed {
  kept = done.outbox(id.author)
  kept.entries[kept.origins[id]].typed
}
