import ./edits { Catalog }
import ./helpers { append, itself, lisbon, tokyo }

// A node that's told of these commits, in this order. Each appends to the title, and depends on
// nothing, which a real run would never allow.
fn told(commits: [(EditId, Str)], start: Str = "") -> Node {
  var node = Node(:nairobi, Catalog { texts: Map.of_pairs([(copy "title", copy start)]) })
  for (id, ending) in commits {
    _ = node.receive(id.author, :agree(id, :commit(itself(append("title", ending)))))
  }

  node
}

test "an office that's only behind doesn't disagree" {
  ahead = told([(lisbon(1), "a"), (tokyo(1), "b")])
  behind = told([(lisbon(1), "a")])
  expect disagreement(ahead, behind) is none and disagreement(behind, ahead) is none
}

test "each kind of disagreement is found" {
  node = told([(lisbon(1), "a"), (tokyo(1), "b")])
  expect disagreement(node, told([(lisbon(1), "x")])) == "the outcome of L1"
  expect disagreement(node, told([(tokyo(1), "b")])) == "the order of the edits to title"
  expect disagreement(node, told([(lisbon(1), "a"), (tokyo(1), "b")], start: "x"))
    == "the text of title"
}
