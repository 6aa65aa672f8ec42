// The terms that the claims on a Node use.
part of node

// The log has the agreed outcome of each of these edits, in the same order.
spec fn is_log_of(log: [Outcome], ran: [EditId], agreements: Map<EditId, Agreement>) -> Bool {
  log.size == ran.size and every i in 0..ran.size {
    agreements.get(ran[i]) is some(state) and state.outcome == log[i]
  }
}

pub spec fn touches(outcome: Outcome, key: Text) -> Bool {
  outcome is :itself(proposal) and proposal.content.keys.has(key)
}

// What a string holds once these outcomes have run, from first to last.
pub spec fn replayed(start: Catalog, log: [Outcome], key: Text) -> [u8] {
  last = log.last() else return start.text(key)
  before = replayed(start, log[..log.size - 1], key)
  if last is :itself(proposal) { proposal.content.effect(key, before) } else { before }
}

pub spec fn is_replay(catalog: Catalog, start: Catalog, log: [Outcome]) -> Bool {
  every key: Text {
    catalog.text(key) == replayed(start, log, key)
      and catalog.texts.has(key)
        == (start.texts.has(key) or any outcome in log { touches(outcome, key) })
  }
}

// An office that hasn't heard of an edit has promised nothing and cast no vote.
pub spec fn Node.agreement(self, id: EditId) -> Agreement {
  @agreements.get(id) else Agreement(@me, id.author)
}

pub spec fn Node.is_same_office(self, before: Node) -> Bool {
  @me == before.me and identical(@start, before.start)
}

pub spec fn Node.keeps_agreements(self, before: Node) -> Bool {
  @is_same_office(before) and every id: EditId { identical(@agreement(id), before.agreement(id)) }
}

// Each agreement has taken only steps that need no message.
pub spec fn Node.has_moved_on(self, before: Node) -> Bool {
  @is_same_office(before)
    and every id: EditId { @agreement(id).is_step_from(before.agreement(id), none) }
}

// The same, except that the agreement which this message belongs to has heard it.
pub spec fn Node.has_heard(self, before: Node, from: Office, message: Message) -> Bool {
  @is_same_office(before) and every id: EditId {
    @agreement(id).is_step_from(before.agreement(id), part_for(id, from, message))
  }
}

pub spec fn part_for(id: EditId, from: Office, message: Message) -> Sent? {
  if message is :agree(which, step) and which == id { Sent { from, message: step } } else { none }
}

pub spec fn Node.stands_by(self, message: Message) -> Bool {
  match message {
    :agree(id, step) => @agreement(id).stands_by(step)
    :gather(_, _) | :conflicts(_, _) | :heartbeat(_) => true
  }
}

pub spec fn Node.may_send(self, envelopes: [Envelope]) -> Bool {
  every sent in envelopes { sent.from == @me and @stands_by(sent.message) }
}

pub proof fn standing_still(node: Node) { claim node.has_moved_on(node) }

proof fn moves_join(first: Node, second: Node, third: Node, sent: [Envelope]) {
  require second.has_moved_on(first) and third.has_moved_on(second) and second.may_send(sent)

  claim third.has_moved_on(first) and third.may_send(sent)

  prove every id: EditId { third.agreement(id).is_step_from(first.agreement(id), none) } by {
    agreement.steps_join(first.agreement(id), second.agreement(id), third.agreement(id))
  }
}
