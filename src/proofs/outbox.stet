// The terms that the claims on an Outbox use.
part of outbox

pub spec fn Entry.conflicts_with(self, other: Entry) -> Bool {
  any key in @typed.content.keys { other.typed.content.keys.has(key) }
}

// No earlier edit that's still in the outbox names one of this entry's strings.
pub spec fn is_free(entries: [Entry], at: Int) -> Bool {
  0 <= at < entries.size and every earlier in 0..at {
    if entries[earlier].conflicts_with(entries[at]) { entries[earlier].stage is :left(_) }
  }
}

// Each edit that it had is as it was typed, and in the same place.
pub spec fn Outbox.keeps_edits(self, before: Outbox) -> Bool {
  before.entries.size <= @entries.size
    and every at in 0..before.entries.size { @entries[at].typed == before.entries[at].typed }
}

// No other entry has moved on.
pub spec fn Outbox.keeps_other_stages(self, before: Outbox, changed: Int) -> Bool {
  every at in 0..before.entries.size {
    at == changed or @entries[at].stage == before.entries[at].stage
  }
}

spec fn knows_last_to_name(entries: [Entry], last_to_name: Map<Text, Size>) -> Bool {
  (every key, last in last_to_name {
    last < entries.size and entries[last].typed.content.keys.has(key)
  })
    and every at in 0..entries.size {
      every key in entries[at].typed.content.keys {
        last_to_name.get(key) is some(last) and at <= last
      }
    }
}

spec fn blockers_are_real(entries: [Entry]) -> Bool {
  every at in 0..entries.size {
    every blocker in entries[at].blockers {
      blocker < at
        and entries[blocker].conflicts_with(entries[at])
        and entries[blocker].stage is not :left(_)
        and entries[blocker].followers.has(at)
    }
  }
}

spec fn followers_are_real(entries: [Entry]) -> Bool {
  every at in 0..entries.size {
    every follower in entries[at].followers {
      follower < entries.size
        and (entries[at].stage is :left(_) or entries[follower].blockers.has(at))
    }
  }
}

// An entry waits for each earlier one that's in its way, or for one that this is in the way of.
spec fn blockers_are_enough(entries: [Entry]) -> Bool {
  every at in 0..entries.size {
    every earlier in 0..at {
      if entries[earlier].conflicts_with(entries[at]) and entries[earlier].stage is not :left(_) {
        any blocker in entries[at].blockers {
          blocker == earlier
            or (earlier < blocker < at and entries[earlier].conflicts_with(entries[blocker]))
        }
      }
    }
  }
}

// These are the edits still in the outbox that were the last to name one of the keys.
spec fn Outbox.is_blocked_by(self, keys: [Text], blockers: Set<Size>) -> Bool {
  every at: Size {
    blockers.has(at)
      == ((any key in keys { @last_to_name.get(key) == at }) and @entries[at].stage is not :left(_))
  }
}

// The two are the same, apart from their followers.
spec fn Entry.is_like(self, other: Entry) -> Bool {
  @typed == other.typed and @stage == other.stage and identical(@blockers, other.blockers)
}

// The entry is as it was, and has gained this follower or not.
spec fn Entry.is_joined(self, before: Entry, follower: Int, has_gained: Bool) -> Bool {
  @is_like(before) and every other: Size {
    @followers.has(other) == (before.followers.has(other) or (has_gained and other == follower))
  }
}

// The entry is as it was, and has lost this blocker or not.
spec fn Entry.is_released(self, before: Entry, blocker: Int, has_lost: Bool) -> Bool {
  @typed == before.typed
    and @stage == before.stage
    and @followers == before.followers
    and every other: Size {
      @blockers.has(other) == (before.blockers.has(other) and not (has_lost and other == blocker))
    }
}

spec fn are_linked(entries: [Entry]) -> Bool {
  blockers_are_real(entries) and followers_are_real(entries) and blockers_are_enough(entries)
}

proof fn free_means_unblocked(entries: [Entry]) {
  require are_linked(entries)

  claim every at in 0..entries.size { is_free(entries, at) == entries[at].blockers.is_empty() }
}

proof fn adding_is_safe(was: Outbox, now: [Entry]) {
  spec end = was.entries.size

  require now.size == end + 1 and now[end].followers.is_empty() and now[end].stage is :held
  require was.is_blocked_by(now[end].typed.content.keys, now[end].blockers)
  require every at in 0..end {
    now[at].is_joined(was.entries[at], end, now[end].blockers.has(at))
  }

  claim are_linked(now)
  claim every at in 0..end { is_free(now, at) == is_free(was.entries, at) }

  prove every earlier in 0..end {
    if now[earlier].conflicts_with(now[end]) and now[earlier].stage is not :left(_) {
      any blocker in now[end].blockers {
        blocker == earlier
          or (earlier < blocker < end and now[earlier].conflicts_with(now[blocker]))
      }
    }
  } by {
    if now[earlier].typed.content.keys.first_where(key => now[end].typed.content.keys.has(key))
          is some(key)
        and was.last_to_name.get(key) is some(last) {
      prove was.entries[earlier].conflicts_with(was.entries[last])
      prove now[end].blockers.has(last)
    }
  }
}

proof fn leaving_is_safe(was: [Entry], now: [Entry], gone: Size) {
  require are_linked(was) and is_free(was, gone) and now.size == was.size
  require was[gone].stage is :made(_) and now[gone].stage is :left(_)
  require every at in 0..was.size {
    now[at].typed == was[at].typed
      and now[at].followers == was[at].followers
      and (at == gone or now[at].stage == was[at].stage)
      and every other: Size {
        now[at].blockers.has(other) == (was[at].blockers.has(other) and other != gone)
      }
  }

  claim are_linked(now)
}
