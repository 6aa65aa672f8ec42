// The three offices' nodes, and all that can happen to them. A run drives them through this type
// alone, so the theorems in proofs/cluster.stet are about the offices that it prints.
part proofs/cluster

import ./agreement { Council, Proposal }
import ./dependencies { Panel }
import ./edits { Catalog, Edit, conflict }
import ./node { Envelope, Node, touches }
import ./offices { EditId, Office }
import ./schedule

pub type Cluster {
  pub readonly nodes: [Node; 3],
  // Each edit as its author made it, in the order that they were made.
  pub readonly made: Map<EditId, Edit> = Map(),
  // Nothing is ever taken out, so a message may arrive late, again or never.
  pub readonly sent: ProofOnly<List<Envelope>> = proof_only([]),
}
  claim every office: Office {
    @nodes[Int(office)].me == office and identical(@nodes[Int(office)].start, @nodes[0].start)
  }

  claim agreements_are_sound(@nodes, @sent)
  claim findings_are_sound(@nodes, @made, @sent)
  claim every office: Office { lists_its_own_edits(@nodes[Int(office)]) }

pub fn Cluster.new(catalog: Catalog) -> Cluster {
  claim identical(result.nodes[0].start, catalog)

  nodes = [Node(:lisbon, catalog), Node(:nairobi, catalog), Node(:tokyo, catalog)]
  proof agreements_start_sound(nodes)
  proof dependencies.starts_sound(panel(nodes, Map()))
  Cluster { nodes }
}

pub fn Cluster.make(edit self, office: Office, content: Edit, time: Int) -> List<Envelope> {
  claim @sent == old @sent + result and @follows(old self)

  // The edit gets an id of its own, and the earlier ones stay as they were made.
  spec new_id = (old @nodes)[Int(office)].next_id()
  claim not (old @made).has(new_id) and @made.get(new_id) == content
  claim @time_of(new_id) == time
  claim every other: EditId {
    other == new_id or @made.get(other) == (old @made).get(other)
  }

  id = @nodes[Int(office)].next_id()
  @made[id] = content
  requests = @nodes[Int(office)].make(content, time)
  @sent = proof_only(@sent + requests)
  proof agreements_stay_sound(old @nodes, @nodes, old @sent, office, none, requests)
  proof making_is_safe(old @nodes, @nodes, old @made, @made, old @sent, id, content, time, requests)
  proof own_edits_are_listed(old @nodes, @nodes, old @made, @made, old @sent, id, content, time)
  requests
}

pub fn Cluster.deliver(edit self, envelope: Envelope) -> List<Envelope> {
  proved require @sent.has(envelope)

  claim @sent == old @sent + result and @follows(old self)

  answers = @nodes[Int(envelope.to)].receive(envelope.from, envelope.message)
  @sent = proof_only(@sent + answers)
  proof agreements_stay_sound(old @nodes, @nodes, old @sent, envelope.to, envelope, answers)
  proof hearing_is_safe(old @nodes, @nodes, @made, old @sent, envelope, answers)
  answers
}

pub fn Cluster.tick(edit self, office: Office) -> List<Envelope> {
  claim @sent == old @sent + result and @follows(old self)

  requests = @nodes[Int(office)].tick()
  @sent = proof_only(@sent + requests)
  proof agreements_stay_sound(old @nodes, @nodes, old @sent, office, none, requests)
  proof asking_is_safe(old @nodes, @nodes, @made, old @sent, office, requests)
  requests
}

pub fn Cluster.tick_for(edit self, office: Office, ids: [EditId]) -> List<Envelope> {
  claim @sent == old @sent + result and @follows(old self)

  requests = @nodes[Int(office)].tick_for(ids)
  @sent = proof_only(@sent + requests)
  proof agreements_stay_sound(old @nodes, @nodes, old @sent, office, none, requests)
  proof asking_is_safe(old @nodes, @nodes, @made, old @sent, office, requests)
  requests
}

pub fn Cluster.crash(edit self, office: Office) {
  claim @sent == old @sent and @follows(old self)

  @nodes[Int(office)].crash()
  proof agreements_stay_sound(old @nodes, @nodes, @sent, office, none, [])
  proof asking_is_safe(old @nodes, @nodes, @made, @sent, office, [])
}

pub fn Cluster.give_up(edit self, id: EditId) {
  proved require @made.has(id) and not @nodes[Int(id.author)].has_proposed(id)

  claim @sent == old @sent and @follows(old self) and @has_given_up(id)

  @nodes[Int(id.author)].give_up(id)
  proof agreements_stay_sound(old @nodes, @nodes, @sent, id.author, none, [])
  proof asking_is_safe(old @nodes, @nodes, @made, @sent, id.author, [])
}
