// Judges that no edit runs early (rule 3) or ahead of one that came before it (rule 7), and that
// each cycle runs by time.
import /src/edits { conflict }
import /src/node { Node }
import /src/offices { EditId }
import /src/simulation { Simulation, Step }

// The edits that an office has run as themselves, in order.
pub fn real_edits(node: Node) -> List<EditId> {
  node.schedule.ran.keys().filter(id => node.outcome(id) != :blank)
}

pub type OrderJudge {
  // For each edit, those that its office had made, or that any had committed, when it was made.
  forerunners: Map<EditId, List<EditId>> = Map(),
  // When each edit was made.
  times: Map<EditId, Int> = Map(),
}

pub fn OrderJudge.new() -> OrderJudge { OrderJudge {} }

pub fn OrderJudge.see(edit self, now: Simulation, step: Step) {
  if step is :delivered(envelope) { expect_nothing_ran_early(now.node(envelope.to)) }
  @note_forerunners(now)
  for id, _ in now.cluster.made { _ = @times.get_or_insert(id, now.now) }
}

pub fn OrderJudge.expect_all_ran_in_turn(self, done: Simulation) {
  for node in done.cluster.nodes {
    @expect_forerunners_ran_first(done, node)
    @expect_cycles_ran_by_time(node)
  }
}

// If all that has run has had its dependencies run too, that covers the indirect ones.
fn expect_nothing_ran_early(node: Node) {
  for id, _ in node.schedule.ran {
    outcome = node.outcome(id) else panic("{id} ran before it was committed")
    expect outcome.dependencies().all(dependency => node.schedule.ran.has(dependency))
  }
}

fn OrderJudge.note_forerunners(edit self, now: Simulation) {
  if @forerunners.size == now.cluster.made.size { return }
  id = now.cluster.made.key_at(@forerunners.size)
  @forerunners[id] = @forerunners.keys().filter(
    other => other.author == id.author
      or now.cluster.nodes.any(node => node.outcome(other) is not none)
  )
}

fn OrderJudge.expect_forerunners_ran_first(self, done: Simulation, node: Node) {
  order = real_edits(node)
  for at, id in order {
    for other in @forerunners[id] {
      if node.outcome(other) != :blank
          and conflict(done.cluster.made[id], done.cluster.made[other]) {
        expect order[..at].has(other)
      }
    }
  }
}

// Each edit is settled with the time at which it was made, and each cycle runs by those.
fn OrderJudge.expect_cycles_ran_by_time(self, node: Node) {
  for id in real_edits(node) { expect node.outcome(id)?.time() == @times[id] }
  for group in node.schedule.groups() {
    expect group.map(id => (@times[id], id.number, Int(id.author))).is_sorted()
  }
}
