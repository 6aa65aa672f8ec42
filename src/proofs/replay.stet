// Says what text a log of outcomes gives, and proves that only the order of conflicts matters.
part of node

// The log has the agreed outcome of each of these edits, in the same order.
spec fn is_log_of(log: [Outcome], ran: [EditId], agreements: Map<EditId, Agreement>) -> Bool {
  log.size == ran.size and every i in 0..ran.size {
    agreements.get(ran[i]) is some(state) and state.outcome == log[i]
  }
}

pub spec fn touches(outcome: Outcome, key: Text) -> Bool {
  outcome is :itself(proposal) and proposal.content.keys.has(key)
}

// What a string holds once these outcomes have run, from first to last.
pub spec fn replayed(start: Catalog, log: [Outcome], key: Text) -> [u8] {
  last = log.last() else return start.text(key)
  before = replayed(start, log[..log.size - 1], key)
  if last is :itself(proposal) { proposal.content.effect(key, before) } else { before }
}

pub spec fn is_replay(catalog: Catalog, start: Catalog, log: [Outcome]) -> Bool {
  every key: Text {
    catalog.text(key) == replayed(start, log, key)
      and catalog.texts.has(key)
        == (start.texts.has(key) or any outcome in log { touches(outcome, key) })
  }
}

// The edits that an office has run, in order, and the outcome of each.
pub spec data Trail { ids: [EditId], log: [Outcome] }

pub spec fn Node.trail(self) -> Trail { Trail { ids: @schedule.ran.keys(), log: @log } }

pub spec fn Trail.position(self, id: EditId) -> Int { @ids.find(id) else -1 }

// Each of its first `count` edits that touches the string is among the first `other_count` of the
// other trail, with the same outcome.
pub spec fn Trail.is_within(self, other: Trail, key: Text, count: Int, other_count: Int) -> Bool {
  0 <= count <= @ids.size == @log.size and other_count <= other.log.size and every i in 0..count {
    if touches(@log[i], key) {
      j = other.position(@ids[i])
      0 <= j < other_count and other.log[j] == @log[i] and @position(@ids[i]) == i
    }
  }
}

// The other trail has its edits to the string in the same order.
pub spec fn Trail.keeps_order(self, other: Trail, key: Text) -> Bool {
  @ids.size == @log.size and every later in 0..@ids.size {
    every earlier in 0..later {
      if touches(@log[earlier], key) and touches(@log[later], key) {
        other.position(@ids[earlier]) < other.position(@ids[later])
      }
    }
  }
}

// Two trails that begin with the same edits to a string, in the same order, give it the same text.
pub proof fn replays_match(start: Catalog, key: Text, ours: Trail, theirs: Trail, i: Int, j: Int) {
  require ours.is_within(theirs, key, i, j) and theirs.is_within(ours, key, j, i)
  require ours.keeps_order(theirs, key) and theirs.keeps_order(ours, key)
  decreases i + j

  claim replayed(start, ours.log[..i], key) == replayed(start, theirs.log[..j], key)

  if i > 0 and not touches(ours.log[i - 1], key) {
    replays_match(start, key, ours, theirs, i - 1, j)
  } else if j > 0 and not touches(theirs.log[j - 1], key) {
    replays_match(start, key, ours, theirs, i, j - 1)
  } else if i > 0 and j > 0 {
    replays_match(start, key, ours, theirs, i - 1, j - 1)
  }
}
