// Judges that the offices which can reach a majority settle and run all they've heard of (rule 6).
import /src/audit
import /src/simulation { Simulation }

// Rule 6 asks nothing of an office that's down or alone. The others have to finish without it.
pub fn expect_the_rest_finished(done: Simulation) {
  up = done.offices_up()
  in_touch = up.filter(a => up.any(b => a != b and done.network.is_linked(a, b)))
  heard_of = done.cluster.made.keys()
    .filter(id => in_touch.any(office => id.number <= done.node(office).known[Int(id.author)]))
  expect done.cluster.made.all((id, _) => heard_of.has(id) or not in_touch.has(id.author))

  for office in in_touch {
    node = done.node(office)
    first = done.node(in_touch[0])
    expect Set.of(node.schedule.ran.keys()) == Set.of(heard_of)
    expect heard_of.all(
      id => node.outcome(id) is not none and node.outcome(id) == first.outcome(id)
    )
    expect node.catalog == first.catalog
  }

  // An office that was left behind is only behind.
  expect audit.faults(done) == []
}
