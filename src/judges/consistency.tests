// Judges that the offices end with the same outcomes, orders and texts (rules 1, 2, 4 and 5).
import /src/edits { Catalog, conflict }
import /src/simulation { Simulation }
import ./order { real_edits }

// It's for a story that ends with every office up and every link mended.
pub fn expect_all_agree(done: Simulation) {
  for id, content in done.cluster.made {
    outcome = done.node(:lisbon).outcome(id)
    expect outcome is not none and done.cluster.nodes.all(node => node.outcome(id) == outcome)
    if outcome is some(:itself(proposal)) {
      expect proposal.content == content
      expect proposal.dependencies.all(
        other => other != id and conflict(content, done.cluster.made[other])
      )
    }
  }

  order = real_edits(done.node(:lisbon))
  for at, a in order {
    for b in order[at + 1..] {
      if not conflict(done.cluster.made[a], done.cluster.made[b]) { continue }
      graph = done.node(:lisbon).schedule.committed
      expect graph[a].dependencies.has(b) or graph[b].dependencies.has(a)
      for node in done.cluster.nodes {
        expect real_edits(node).filter(id => id == a or id == b) == [a, b]
      }
    }
  }

  var expected = Catalog {}
  for id in order { expected.apply(done.cluster.made[id]) }
  for node in done.cluster.nodes {
    expect node.schedule.ran.size == done.cluster.made.size and node.catalog == expected
  }
}
