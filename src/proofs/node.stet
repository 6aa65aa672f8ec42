// The terms that the claims on a Node use.
part of node

// An office that hasn't heard of an edit has promised nothing and cast no vote.
pub spec fn Node.agreement(self, id: EditId) -> Agreement {
  @agreements.get(id) else Agreement(@me, id.author)
}

pub spec fn Node.is_same_office(self, before: Node) -> Bool {
  @me == before.me and identical(@start, before.start)
}

pub spec fn Node.keeps_agreements(self, before: Node) -> Bool {
  @is_same_office(before) and every id: EditId { identical(@agreement(id), before.agreement(id)) }
}

// Each agreement has taken only steps that need no message.
pub spec fn Node.has_moved_on(self, before: Node) -> Bool {
  @is_same_office(before)
    and every id: EditId { @agreement(id).is_step_from(before.agreement(id), none) }
}

// The same, except that the agreement which this message belongs to has heard it.
pub spec fn Node.has_heard(self, before: Node, from: Office, message: Message) -> Bool {
  @is_same_office(before) and every id: EditId {
    @agreement(id).is_step_from(before.agreement(id), part_for(id, from, message))
  }
}

pub spec fn part_for(id: EditId, from: Office, message: Message) -> Sent? {
  if message is :agree(which, step) and which == id { Sent { from, message: step } } else { none }
}

pub spec fn Node.stands_by(self, message: Message) -> Bool {
  match message {
    :agree(id, step) => @agreement(id).stands_by(step)
    :gather(_, _) | :conflicts(_, _) | :heartbeat(_) => true
  }
}

pub spec fn Node.may_send(self, envelopes: [Envelope]) -> Bool {
  every sent in envelopes { sent.from == @me and @stands_by(sent.message) }
}

proof fn moves_join(first: Node, second: Node, third: Node, sent: [Envelope]) {
  require second.has_moved_on(first) and third.has_moved_on(second) and second.may_send(sent)

  claim third.has_moved_on(first) and third.may_send(sent)

  prove every id: EditId { third.agreement(id).is_step_from(first.agreement(id), none) } by {
    agreement.steps_join(first.agreement(id), second.agreement(id), third.agreement(id))
  }
}

// The proposal is an edit that this office made, with the list that it gathered for it.
pub spec fn Node.has_gathered(self, id: EditId, proposal: Proposal) -> Bool {
  @drafted.get(id) is some(draft)
    and draft.content == proposal.content
    and draft.time == proposal.time
    and draft.gathering.gives(proposal.dependencies)
}

pub spec fn Node.keeps_findings(self, before: Node) -> Bool {
  identical(@witness, before.witness) and identical(@drafted, before.drafted)
}

// It has begun a draft under its highest id yet, with the answer of its own witness.
pub spec fn Node.has_drafted(self, before: Node, id: EditId, content: Edit, time: Int) -> Bool {
  (every other: EditId { not before.drafted.has(other) or other.number < id.number })
    and @keeps_other_drafts(before, id)
    and @drafted.get(id) is some(draft)
    and draft.content == content
    and draft.time == time
    and (every office: Office { draft.gathering.answered.has(office) == (office == @me) })
    and @witness.has_answered(before.witness, id, content, draft.gathering.conflicts.keys())
}

// It has added an answer to the draft that it's for, unless it's done with that draft.
pub spec fn Node.has_added(self, before: Node, from: Office, id: EditId, found: [EditId]) -> Bool {
  @keeps_findings(before)
    or (identical(@witness, before.witness)
      and @keeps_other_drafts(before, id)
      and before.drafted.get(id) is some(was)
      and @drafted.get(id) is some(now)
      and now.content == was.content
      and now.time == was.time
      and now.gathering.has_added(was.gathering, from, found))
}

pub spec fn Node.keeps_other_drafts(self, before: Node, id: EditId) -> Bool {
  every other: EditId {
    other == id or identical(@drafted.get(other), before.drafted.get(other))
  }
}

// What a message does to the witness and the drafts. A request gets just the witness's answer.
pub spec fn Node.has_handled(
  self,
  before: Node,
  from: Office,
  message: Message,
  sent: [Envelope],
) -> Bool {
  match message {
    :gather(id, content) => identical(@drafted, before.drafted)
      and sent.size == 1
      and sent[0].to == from
      and sent[0].message is :conflicts(answered, found)
      and answered == id
      and @witness.has_answered(before.witness, id, content, found)
    :conflicts(id, found) => @has_added(before, from, id, found) and @only_asks(sent)
    :agree(_, _) | :heartbeat(_) => @keeps_findings(before) and @only_asks(sent)
  }
}

// None of these is a witness's answer, and any request for one is about an edit as it was made.
pub spec fn Node.only_asks(self, envelopes: [Envelope]) -> Bool {
  every sent in envelopes {
    match sent.message {
      :gather(id, content) => @drafted.get(id) is some(draft) and draft.content == content
      :conflicts(_, _) => false
      :agree(_, _) | :heartbeat(_) => true
    }
  }
}
