// Compares the offices at the end of a run, as none of them could by itself.
import ./node { Node }
import ./offices { EditId, Office }
import ./simulation { Simulation }

// A sentence for each thing that went wrong.
pub fn faults(done: Simulation) -> List<Text> {
  var found = List<Text>()
  for at, a in Office.all {
    for b in Office.all[at + 1..] {
      if disagreement(done.node(a), done.node(b)) is some(what) {
        found.push("{a.name} and {b.name} disagree on {what}")
      }

      // Two offices that can talk are a majority.
      if done.can_talk(a, b) and not done.have_settled([a, b]) {
        found.push("{a.name} and {b.name} are linked, but didn't settle every edit in time")
      }
    }
  }

  found
}

// One office may be behind the other, but they can't differ in what both have done.
fn disagreement(a: Node, b: Node) -> Text? {
  for id, _ in a.schedule.committed {
    if b.outcome(id) is some(outcome) and a.outcome(id) != outcome { return "the outcome of {id}" }
  }

  b_histories = histories(b)
  for key, ours in histories(a) {
    theirs = b_histories.get(key) else continue
    if ours.first_items(theirs.size) != theirs.first_items(ours.size) {
      return "the order of the edits to {key}"
    }

    if ours == theirs and a.catalog.texts.get(key) != b.catalog.texts.get(key) {
      return "the text of {key}"
    }
  }

  none
}

// For each string, the edits that have run on it, in order.
pub fn histories(node: Node) -> Map<Text, List<EditId>> {
  var by_key = Map<Text, List<EditId>>()
  for id, _ in node.schedule.ran {
    if node.outcome(id) is some(:itself(proposal)) {
      for key in proposal.content.keys { by_key.get_or_insert(key, []).push(id) }
    }
  }

  by_key
}
