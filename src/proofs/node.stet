// The terms that the claims on a Node use.
part of node

// The log has the agreed outcome of each of these edits, in the same order.
spec fn is_log_of(log: [Outcome], ran: [EditId], agreements: Map<EditId, Agreement>) -> Bool {
  log.size == ran.size and every i in 0..ran.size {
    agreements.get(ran[i]) is some(state) and state.outcome == log[i]
  }
}

pub spec fn touches(outcome: Outcome, key: Text) -> Bool {
  outcome is :itself(proposal) and proposal.content.keys.has(key)
}

// What a string holds once these outcomes have run, from first to last.
pub spec fn replayed(start: Catalog, log: [Outcome], key: Text) -> [u8] {
  last = log.last() else return start.text(key)
  before = replayed(start, log[..log.size - 1], key)
  if last is :itself(proposal) { proposal.content.effect(key, before) } else { before }
}

pub spec fn is_replay(catalog: Catalog, start: Catalog, log: [Outcome]) -> Bool {
  every key: Text {
    catalog.text(key) == replayed(start, log, key)
      and catalog.texts.has(key)
        == (start.texts.has(key) or any outcome in log { touches(outcome, key) })
  }
}
