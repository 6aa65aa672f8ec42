// One office's outbox, which keeps each edit of the script until it's settled as itself or taken
// back. It says which edits are due to be made, and is told of each making and each outcome.
part proofs/outbox

import ./agreement { Outcome }
import ./edits { Edit }
import ./offices { EditId }

// An edit as the script gives it. `place` is its position in script order, across all offices.
pub data Typed { place: Size, time: Size, content: Edit }

// How far an edit has got, with its latest making. The last two are the ways to leave the outbox.
pub type Stage =
  | held
  | made(EditId)
  | blanked(EditId)        // is about to be made again
  | withdrawing(EditId)    // will be taken back if this making becomes a blank
  | settled(EditId)        // was settled as itself
  | withdrawn(LastMaking)  // was taken back

// Why an edit that was taken back can never take effect.
pub type LastMaking = never_made | given_up(EditId) | blank(EditId)

pub fn Stage.is_in_outbox(self) -> Bool { self is not :settled(_) and self is not :withdrawn(_) }

// The edits in the outbox that name a string form a queue, which is linked both ways so that one
// can leave from the middle. An entry's links mean nothing once it has left.
pub data Entry {
  typed: Typed,
  stage: Stage = :held,
  // For each of its strings, the entry just before it in the queue, and the one just after it.
  blockers: Links,
  followers: Links = Map(),
}

pub type Links = Map<Text, Size>

fn set_link(edit links: Links, key: Text, to: Size?) {
  claim every other: Text {
    links.get(other) == if other == key { to } else { (old links).get(other) }
  }

  if to is some(at) { links[key] = at } else { _ = links.swap_remove(key) }
}

// Entries are known by their position, and so stay in the list when they leave the outbox.
pub type Outbox {
  pub readonly entries: List<Entry> = [],
  // The entries to make as soon as the office is up.
  pub readonly due: Set<Size> = Set(),
  // The entry that each making was of.
  pub readonly origins: Map<EditId, Size> = Map(),
  // Each blank that was made again, with the making that replaced it.
  pub readonly remade: Map<EditId, EditId> = Map(),
  // The end of each string's queue.
  last_to_name: Links = Map(),
}
  // An edit is due just when it needs making, and no earlier one in the outbox names its strings.
  claim every at: Size {
    @due.has(at) == (is_free(@entries, at) and @entries[at].stage is :held | :blanked(_))
  }

  // No edit is made before that's so.
  claim every at in 0..@entries.size {
    @entries[at].stage is :held | :withdrawn(:never_made) or is_free(@entries, at)
  }

  // Each making is of one entry, and is numbered after the last making of each that held it and
  // wasn't taken back.
  claim every id, at in @origins {
    at < @entries.size and @entries[at].stage is not :held and every earlier in 0..at {
      if @entries[earlier].conflicts_with(@entries[at]) {
        @entries[earlier].stage is :withdrawn(_)
          or (@entries[earlier].stage is :settled(first) and first.number < id.number)
      }
    }
  }

  claim every at in 0..@entries.size {
    if @entries[at].stage is :made(id) | :blanked(id) | :withdrawing(id) | :settled(id) {
      @origins.get(id) == at
    }
  }

  claim are_linked(@entries, @last_to_name)

pub fn Outbox.new() -> Outbox { Outbox {} }

// Adds an edit that comes after all the others in script order.
pub fn Outbox.add(edit self, typed: Typed) {
  claim @keeps_edits(old self) and @entries.size == (old @entries).size + 1
  claim @entries[@entries.size - 1].typed == typed
  claim @keeps_other_stages(old self, (old @entries).size) and identical(@origins, old @origins)

  at = @entries.size
  keys = typed.content.keys
  var blockers: Links = Map()
  for done, key in keys {
    invariant every other: Text {
      blockers.get(other) == if keys[..done].has(other) { @last_to_name.get(other) } else { none }
    }

    invariant @entries.size == at and every other in 0..at {
      @entries[other].is_joined((old @entries)[other], other, at, blockers)
    }

    last = @last_to_name.get(key) else continue
    blockers[key] = last
    @entries[last].followers[key] = at
  }

  for done, key in keys {
    invariant every other: Text {
      @last_to_name.get(other)
        == if keys[..done].has(other) { at } else { (old @last_to_name).get(other) }
    }

    @last_to_name[key] = at
  }

  if blockers.is_empty() { @due.add(at) }
  @entries.push(Entry { typed, blockers })
  proof adding_is_safe(old self, @entries, @last_to_name)
  proof free_means_unblocked(@entries, @last_to_name)
}

pub fn Outbox.due_in_order(self) -> List<Size> {
  claim every at: Size { result.has(at) == @due.has(at) }
  claim every j in 0..result.size {
    every i in 0..j { result[i] < result[j] }
  }

  @due.keys().sorted()
}

// Notes that the office has made an entry that was due.
pub fn Outbox.note_making(edit self, at: Size, id: EditId) {
  proved require @due.has(at)
  proved require every earlier, _ in @origins { earlier.number < id.number }

  claim @keeps_edits(old self)
  claim @keeps_other_stages(old self, at) and @entries[at].stage == :made(id)
  claim every other: EditId {
    @origins.get(other) == if other == id { at } else { (old @origins).get(other) }
  }

  @due.swap_remove(at)
  if @entries[at].stage is :blanked(blank) { @remade[blank] = id }
  @entries[at].stage = :made(id)
  @origins[id] = at
}

// Notes what the office has settled an edit as. Another office's edit, or old news, does nothing.
pub fn Outbox.note_outcome(edit self, id: EditId, outcome: Outcome) {
  claim @keeps_edits(old self)
  claim identical(@origins, old @origins) and @entries.size == (old @entries).size
  claim every at in 0..@entries.size {
    @entries[at].stage == (old @entries)[at].stage.after_outcome(id, outcome)
  }

  at = copy @origins.get(id) else return
  stage = copy @entries[at].stage
  if stage != :made(id) and stage != :withdrawing(id) { return }
  if outcome is :itself(_) {
    @remove(at, :settled(id))
  } else if stage is :withdrawing(_) {
    @remove(at, :withdrawn(:blank(id)))
  } else {
    @entries[at].stage = :blanked(id)
    @due.add(at)
  }
}

// The entry that withdrawing this key is about: the last in the outbox to name it, unless an
// earlier withdrawal is waiting for that one.
pub fn Outbox.find_to_withdraw(self, key: Text) -> Size? {
  claim every at: Size {
    (result == at)
      == (is_last_to_name(@entries, at, key) and @entries[at].stage is not :withdrawing(_))
  }

  at = try @last_to_name.get(key)
  if @entries[at].stage is :withdrawing(_) { none } else { at }
}

// Takes an entry back, and returns the making that its office has to give up for that, if any. One
// that the office has proposed can't be given up, so the entry then waits for its outcome.
pub fn Outbox.withdraw(edit self, at: Size, has_proposed: fn(EditId) -> Bool) -> EditId? {
  proved require @can_withdraw(at)

  claim @keeps_edits(old self) and @keeps_other_stages(old self, at)
  claim identical(@origins, old @origins) and @entries.size == (old @entries).size
  claim @entries[at].stage == match (old @entries)[at].stage {
    :made(id) => if has_proposed(id) { :withdrawing(id) } else { :withdrawn(:given_up(id)) }
    :blanked(id) => :withdrawn(:blank(id))
    else => :withdrawn(:never_made)
  }

  claim every id: EditId {
    (result == id) == (@entries[at].stage == :withdrawn(:given_up(id)))
  }

  match copy @entries[at].stage {
    :made(id) if has_proposed(id) => @entries[at].stage = :withdrawing(id)
    :made(id) => {
      @remove(at, :withdrawn(:given_up(id)))
      return id
    }
    :blanked(id) => @remove(at, :withdrawn(:blank(id)))
    else => @remove(at, :withdrawn(:never_made))
  }

  none
}

// Takes an entry out of each of its queues, and frees those that nothing else holds.
fn Outbox.remove(edit self, at: Size, stage: Stage) {
  proved require at < @entries.size and @entries[at].stage.may_end_as(stage)

  claim @keeps_edits(old self) and @keeps_other_stages(old self, at) and @entries[at].stage == stage
  claim identical(@origins, old @origins) and @entries.size == (old @entries).size

  proof free_means_unblocked(@entries, @last_to_name)
  @entries[at].stage = stage
  @due.swap_remove(at)
  gone = copy @entries[at]
  keys = gone.typed.content.keys
  for done, key in keys {
    invariant is_unlinked(old self, @entries, @last_to_name, at, keys[..done])
    invariant @entries[at].stage == stage
    invariant every other: Size {
      @due.has(other)
        == (other < @entries.size
          and @entries[other].blockers.is_empty()
          and @entries[other].stage is :held | :blanked(_))
    }

    blocker = gone.blockers.get(key)
    follower = gone.followers.get(key)
    if blocker is some(earlier) { set_link(edit @entries[earlier].followers, key, follower) }
    if follower is some(later) {
      set_link(edit @entries[later].blockers, key, blocker)
      if @entries[later].blockers.is_empty() { @due.add(later) }
    } else {
      set_link(edit @last_to_name, key, blocker)
    }
  }

  proof leaving_is_safe(old self, @entries, @last_to_name, at)
  proof free_means_unblocked(@entries, @last_to_name)
}
