// The terms that the claims on an Outbox use.
part of outbox

pub spec fn Entry.conflicts_with(self, other: Entry) -> Bool {
  any key in @typed.content.keys { other.typed.content.keys.has(key) }
}

// No earlier edit that's still in the outbox names one of this entry's strings.
pub spec fn is_free(entries: [Entry], at: Int) -> Bool {
  0 <= at < entries.size and every earlier in 0..at {
    if entries[earlier].conflicts_with(entries[at]) { not entries[earlier].stage.is_in_outbox() }
  }
}

pub spec fn Stage.after_outcome(self, id: EditId, outcome: Outcome) -> Stage {
  match outcome {
    :itself(_) if self == :made(id) or self == :withdrawing(id) => :settled(id)
    :blank if self == :made(id) => :blanked(id)
    :blank if self == :withdrawing(id) => :withdrawn(:blank(id))
    else => self
  }
}

spec fn Stage.may_end_as(self, end: Stage) -> Bool {
  match end {
    :settled(id) => self == :made(id) or self == :withdrawing(id)
    :withdrawn(:never_made) => self is :held
    :withdrawn(:given_up(id)) => self == :made(id)
    :withdrawn(:blank(id)) => self == :blanked(id) or self == :withdrawing(id)
    else => false
  }
}

pub spec fn Outbox.can_withdraw(self, at: Size) -> Bool {
  at < @entries.size and @entries[at].stage is :held | :made(_) | :blanked(_)
}

// Each edit that it had is as it was typed, and in the same place.
pub spec fn Outbox.keeps_edits(self, before: Outbox) -> Bool {
  before.entries.size <= @entries.size
    and every at in 0..before.entries.size { @entries[at].typed == before.entries[at].typed }
}

// No other entry has moved on.
pub spec fn Outbox.keeps_other_stages(self, before: Outbox, changed: Int) -> Bool {
  every at in 0..before.entries.size {
    at == changed or @entries[at].stage == before.entries[at].stage
  }
}

// The entry is still in the outbox, and names this string.
pub spec fn is_queued(entries: [Entry], at: Int, key: Text) -> Bool {
  0 <= at < entries.size
    and entries[at].stage.is_in_outbox()
    and entries[at].typed.content.keys.has(key)
}

pub spec fn is_last_to_name(entries: [Entry], at: Int, key: Text) -> Bool {
  is_queued(entries, at, key)
    and every later in at + 1..entries.size { not is_queued(entries, later, key) }
}

// The link is to the last entry before `at` in this string's queue, or is none if there isn't one.
spec fn is_last_before(entries: [Entry], at: Int, key: Text, link: Size?) -> Bool {
  (if link is some(last) { last < at and is_queued(entries, last, key) } else { true })
    and every other in 0..at {
      if is_queued(entries, other, key) { link is some(last) and other <= last }
    }
}

spec fn is_first_after(entries: [Entry], at: Int, key: Text, link: Size?) -> Bool {
  (if link is some(first) { at < first and is_queued(entries, first, key) } else { true })
    and every other in at + 1..entries.size {
      if is_queued(entries, other, key) { link is some(first) and first <= other }
    }
}

spec fn are_linked(entries: [Entry], last_to_name: Links) -> Bool {
  every key: Text {
    is_last_before(entries, entries.size, key, last_to_name.get(key))
      and every at in 0..entries.size {
        if is_queued(entries, at, key) {
          is_last_before(entries, at, key, entries[at].blockers.get(key))
            and is_first_after(entries, at, key, entries[at].followers.get(key))
        } else {
          not entries[at].stage.is_in_outbox()
            or not (entries[at].blockers.has(key) or entries[at].followers.has(key))
        }
      }
  }
}

// The entry at `at` is as it was, except that `newcomer` follows it wherever it blocks that one.
spec fn Entry.is_joined(self, before: Entry, at: Int, newcomer: Size, blockers: Links) -> Bool {
  @typed == before.typed
    and @stage == before.stage
    and identical(@blockers, before.blockers)
    and every key: Text {
      @followers.get(key)
        == if blockers.get(key) is some(blocker) and blocker == at {
          newcomer
        } else {
          before.followers.get(key)
        }
    }
}

// For these keys, each link that led to `gone` now leads where that entry's own link did.
spec fn skips(now: Links, was: Links, gone: Size, beyond: Links, keys: [Text]) -> Bool {
  every key: Text {
    now.get(key)
      == if keys.has(key) and was.get(key) == gone { beyond.get(key) } else { was.get(key) }
  }
}

// The entry is out of these strings' queues, and the others are otherwise as they were.
spec fn is_unlinked(
  was: Outbox,
  now: [Entry],
  last_to_name: Links,
  gone: Size,
  keys: [Text],
) -> Bool {
  now.size == was.entries.size
    and gone < now.size
    and skips(last_to_name, was.last_to_name, gone, was.entries[gone].blockers, keys)
    and every at in 0..now.size {
      now[at].typed == was.entries[at].typed
        and (at == gone or now[at].stage == was.entries[at].stage)
        and if now[at].stage.is_in_outbox() {
          skips(now[at].blockers, was.entries[at].blockers, gone, was.entries[gone].blockers, keys)
            and skips(
              now[at].followers,
              was.entries[at].followers,
              gone,
              was.entries[gone].followers,
              keys,
            )
        }
    }
}

proof fn free_means_unblocked(entries: [Entry], last_to_name: Links) {
  require are_linked(entries, last_to_name)

  claim every at in 0..entries.size {
    if entries[at].stage.is_in_outbox() { is_free(entries, at) == entries[at].blockers.is_empty() }
  }
}

proof fn adding_is_safe(was: Outbox, now: [Entry], last_to_name: Links) {
  spec end = was.entries.size

  require now.size == end + 1 and now[end].followers.is_empty() and now[end].stage is :held
  require every at in 0..end {
    now[at].is_joined(was.entries[at], at, end, now[end].blockers)
  }

  require every key: Text {
    if now[end].typed.content.keys.has(key) {
      now[end].blockers.get(key) == was.last_to_name.get(key) and last_to_name.get(key) == end
    } else {
      not now[end].blockers.has(key) and last_to_name.get(key) == was.last_to_name.get(key)
    }
  }

  claim are_linked(now, last_to_name)
  claim every at in 0..end { is_free(now, at) == is_free(was.entries, at) }
}

proof fn leaving_is_safe(was: Outbox, now: [Entry], last_to_name: Links, gone: Size) {
  require gone < was.entries.size and was.entries[gone].stage.is_in_outbox()
  require is_unlinked(was, now, last_to_name, gone, was.entries[gone].typed.content.keys)
  require not now[gone].stage.is_in_outbox()

  claim are_linked(now, last_to_name)
}
