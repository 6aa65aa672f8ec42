// The terms that the claims on an Outbox use.
part of outbox

pub spec fn Entry.conflicts_with(self, other: Entry) -> Bool {
  any key in @typed.content.keys { other.typed.content.keys.has(key) }
}

// No earlier edit that's still in the outbox names one of this entry's strings.
pub spec fn is_free(entries: [Entry], at: Int) -> Bool {
  0 <= at < entries.size and every earlier in 0..at {
    if entries[earlier].conflicts_with(entries[at]) { not entries[earlier].stage.is_in_outbox() }
  }
}

pub spec fn Stage.after_outcome(self, id: EditId, outcome: Outcome) -> Stage {
  match outcome {
    :itself(_) if self == :made(id) or self == :withdrawing(id) => :left(id)
    :blank if self == :made(id) => :blanked(id)
    :blank if self == :withdrawing(id) => :withdrawn(none)
    else => self
  }
}

// Each edit that it had is as it was typed, and in the same place.
pub spec fn Outbox.keeps_edits(self, before: Outbox) -> Bool {
  before.entries.size <= @entries.size
    and every at in 0..before.entries.size { @entries[at].typed == before.entries[at].typed }
}

// No other entry has moved on.
pub spec fn Outbox.keeps_other_stages(self, before: Outbox, changed: Int) -> Bool {
  every at in 0..before.entries.size {
    at == changed or @entries[at].stage == before.entries[at].stage
  }
}

// The entry is still in the outbox, and names this string.
pub spec fn is_queued(entries: [Entry], at: Int, key: Text) -> Bool {
  0 <= at < entries.size
    and entries[at].stage.is_in_outbox()
    and entries[at].typed.content.keys.has(key)
}

// The link is to the last entry before `at` in this string's queue, or is none if there isn't one.
spec fn is_last_before(entries: [Entry], at: Int, key: Text, link: Size?) -> Bool {
  (if link is some(last) { last < at and is_queued(entries, last, key) } else { true })
    and every other in 0..at {
      if is_queued(entries, other, key) { link is some(last) and other <= last }
    }
}

spec fn is_first_after(entries: [Entry], at: Int, key: Text, link: Size?) -> Bool {
  (if link is some(first) { at < first and is_queued(entries, first, key) } else { true })
    and every other in at + 1..entries.size {
      if is_queued(entries, other, key) { link is some(first) and first <= other }
    }
}

spec fn are_linked(entries: [Entry], last_to_name: Links) -> Bool {
  every key: Text {
    is_last_before(entries, entries.size, key, last_to_name.get(key))
      and every at in 0..entries.size {
        if is_queued(entries, at, key) {
          is_last_before(entries, at, key, entries[at].blockers.get(key))
            and is_first_after(entries, at, key, entries[at].followers.get(key))
        } else {
          not entries[at].stage.is_in_outbox() or not entries[at].blockers.has(key)
        }
      }
  }
}
