// The rules that each office follows. A node has no clock and no network: it's given an edit or a
// message, and returns the messages to send.
import ./agreement { Agreement, Outcome, Proposal }
import ./dependencies { Gathering, Witness }
import ./edits { Catalog, Edit }
import ./offices { EditId, Office }
import ./schedule { Schedule }

pub type Message =
  | gather(EditId, Edit)              // asks which edits conflict with this one
  | conflicts(EditId, List<EditId>)   // answers that
  | agree(EditId, agreement.Message)  // belongs to the agreement on this edit

pub data Envelope { from: Office, to: Office, message: Message }

// One of this office's own edits, while it gathers its dependencies.
data Draft { content: Edit, gathering: Gathering = Gathering() }

pub type Node {
  pub readonly me: Office,
  // How many edits each office is known to have made.
  pub readonly known: [Size; 3] = [0; 3],
  witness: Witness = Witness(),
  drafts: Map<EditId, Draft> = Map(),
  // There's one for each known edit.
  agreements: Map<EditId, Agreement> = Map(),
  pub readonly schedule: Schedule = Schedule(),
  pub readonly catalog: Catalog,
}

pub fn Node.new(me: Office, take catalog: Catalog) -> Node { Node { me, catalog } }

// What the edit has been settled as, if this office knows.
pub fn Node.outcome(self, id: EditId) -> Outcome? { (try @agreements.get(id)).outcome }

pub fn Node.next_id(self) -> EditId { EditId { number: @known[Int(@me)] + 1, author: @me } }

// Makes an edit, whose id is the one that `next_id` gave.
pub fn Node.make(edit self, content: Edit) -> List<Envelope> {
  id = @next_id()
  @hear_of(id)
  var draft = Draft { content }
  draft.gathering.add(@me, @witness.record(id, content))
  @drafts[id] = draft
  @to_others(:gather(id, content))
}

pub fn Node.receive(edit self, from: Office, message: Message) -> List<Envelope> {
  match message {
    :gather(id, content) => {
      @hear_of(id)
      [Envelope { from: @me, to: from, message: :conflicts(id, @witness.record(id, content)) }]
    }
    :conflicts(id, conflicts) => @add_conflicts(from, id, conflicts)
    :agree(id, step) => @agree(from, id, step)
  }
}

// Edits are numbered with no gaps, so hearing of one means that its author's earlier ones exist.
fn Node.hear_of(edit self, id: EditId) {
  edit known = @known[Int(id.author)]
  while known < id.number {
    known += 1
    @agreements[EditId { number: known, author: id.author }] = Agreement(@me, id.author)
  }
}

fn Node.add_conflicts(edit self, from: Office, id: EditId, conflicts: [EditId]) -> List<Envelope> {
  edit draft = @drafts.get(id) else return []
  draft.gathering.add(from, conflicts)
  found = draft.gathering.dependencies() else return []
  send = @agreements[id].open(Proposal { content: draft.content, dependencies: found })
  _ = @drafts.swap_remove(id)
  @address(id, send, @me)
}

fn Node.agree(edit self, from: Office, id: EditId, message: agreement.Message) -> List<Envelope> {
  @hear_of(id)
  send = @agreements[id].receive(from, message)
  if not @schedule.committed.has(id) and @outcome(id) is some(outcome) { @commit(id, outcome) }
  @address(id, send, from)
}

// Adds a settled edit to the graph, and runs whatever that makes ready.
fn Node.commit(edit self, id: EditId, outcome: Outcome) {
  _ = @drafts.swap_remove(id)
  needed = outcome.dependencies()
  for dependency in needed { @hear_of(dependency) }
  for ready in @schedule.commit(id, needed) {
    if @outcome(ready) is some(:itself(proposal)) { @catalog.apply(proposal.content) }
  }
}

fn Node.address(self, id: EditId, send: agreement.Send?, sender: Office) -> List<Envelope> {
  match send {
    none => []
    some(:to_sender(message)) => [Envelope { from: @me, to: sender, message: :agree(id, message) }]
    some(:to_others(message)) => @to_others(:agree(id, message))
  }
}

fn Node.to_others(self, message: Message) -> List<Envelope> {
  Office.all.filter(office => office != @me).map(to => Envelope { from: @me, to, message })
}
