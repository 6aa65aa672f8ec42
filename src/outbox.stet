// One office's outbox, which keeps each edit of the script until it's settled as itself. It says
// which edits are due to be made, and is told of each making and each outcome.
part proofs/outbox

import ./agreement { Outcome }
import ./edits { Edit }
import ./offices { EditId }

// An edit as the script gives it. `place` is its position in script order, across all offices.
pub data Typed { place: Size, time: Size, content: Edit }

// How far an edit has got, with its latest making. A blanked one is about to be made again.
pub type Stage = held | made(EditId) | blanked(EditId) | left(EditId)

// For each of its strings, an entry waits only for the last one before it that names that string,
// which can't leave before those that it waits for in turn.
pub data Entry {
  typed: Typed,
  stage: Stage = :held,
  // The entries that it's still waiting for, and those that have waited for it.
  blockers: Set<Size>,
  followers: List<Size> = [],
}

// Entries are known by their position, and so stay in the list when they leave the outbox.
pub type Outbox {
  pub readonly entries: List<Entry> = [],
  // The entries to make as soon as the office is up.
  pub readonly due: Set<Size> = Set(),
  // The entry that each making was of.
  pub readonly origins: Map<EditId, Size> = Map(),
  // Each blank that was made again, with the making that replaced it.
  pub readonly remade: Map<EditId, EditId> = Map(),
  last_to_name: Map<Text, Size> = Map(),
}
  // An edit is due just when it needs making, and no earlier one in the outbox names its strings.
  claim every at: Size {
    @due.has(at) == (is_free(@entries, at) and @entries[at].stage is :held | :blanked(_))
  }

  // No edit is made before that's so.
  claim every at in 0..@entries.size { @entries[at].stage is :held or is_free(@entries, at) }

  // Each making is of one entry, and is numbered after the last making of each that held it.
  claim every id, at in @origins {
    at < @entries.size and @entries[at].stage is not :held and every earlier in 0..at {
      if @entries[earlier].conflicts_with(@entries[at]) {
        @entries[earlier].stage is :left(first) and first.number < id.number
      }
    }
  }

  claim every at in 0..@entries.size {
    if @entries[at].stage is :made(id) | :blanked(id) | :left(id) { @origins.get(id) == at }
  }

  claim knows_last_to_name(@entries, @last_to_name)
  claim are_linked(@entries)

pub fn Outbox.new() -> Outbox { Outbox {} }

// Adds an edit that comes after all the others in script order.
pub fn Outbox.add(edit self, typed: Typed) {
  claim @keeps_edits(old self) and @entries.size == (old @entries).size + 1
  claim @entries[@entries.size - 1].typed == typed
  claim @keeps_other_stages(old self, (old @entries).size) and identical(@origins, old @origins)

  at = @entries.size
  keys = typed.content.keys
  blockers = @blockers_for(keys)
  for done, key in keys {
    invariant every other: Text {
      @last_to_name.get(other)
        == if keys[..done].has(other) { at } else { (old @last_to_name).get(other) }
    }

    @last_to_name[key] = at
  }

  for blocker in blockers {
    invariant @entries.size == at and every other in 0..at {
      @entries[other].is_joined(
        (old @entries)[other],
        at,
        blockers.has(other) and not _rest.has(other),
      )
    }

    @entries[blocker].followers.push(at)
  }

  if blockers.is_empty() { @due.add(at) }
  @entries.push(Entry { typed, blockers })
  proof adding_is_safe(old self, @entries)
  proof free_means_unblocked(@entries)
}

fn Outbox.blockers_for(self, keys: [Text]) -> Set<Size> {
  claim @is_blocked_by(keys, result)

  var blockers = Set<Size>()
  for key in keys {
    last = @last_to_name.get(key) else continue
    if @entries[last].stage is not :left(_) { blockers.add(last) }
  }

  blockers
}

pub fn Outbox.due_in_order(self) -> List<Size> {
  claim every at: Size { result.has(at) == @due.has(at) }
  claim every j in 0..result.size {
    every i in 0..j { result[i] < result[j] }
  }

  @due.keys().sorted()
}

// Notes that the office has made an entry that was due.
pub fn Outbox.note_making(edit self, at: Size, id: EditId) {
  proved require @due.has(at)
  proved require every earlier, _ in @origins { earlier.number < id.number }

  claim @keeps_edits(old self)
  claim @keeps_other_stages(old self, at) and @entries[at].stage == :made(id)
  claim every other: EditId {
    @origins.get(other) == if other == id { at } else { (old @origins).get(other) }
  }

  @due.swap_remove(at)
  if @entries[at].stage is :blanked(blank) { @remade[blank] = id }
  @entries[at].stage = :made(id)
  @origins[id] = at
}

// Notes what the office has settled an edit as. Another office's edit, or old news, does nothing.
pub fn Outbox.note_outcome(edit self, id: EditId, outcome: Outcome) {
  claim @keeps_edits(old self)
  claim identical(@origins, old @origins) and @entries.size == (old @entries).size
  claim every at in 0..@entries.size {
    was = (old @entries)[at].stage
    @entries[at].stage
      == if was != :made(id) { was } else if outcome is :blank { :blanked(id) } else { :left(id) }
  }

  at = copy @origins.get(id) else return
  if @entries[at].stage != :made(id) { return }
  if outcome is :blank {
    @entries[at].stage = :blanked(id)
    @due.add(at)
    return
  }

  @entries[at].stage = :left(id)
  followers = copy @entries[at].followers
  spec before = @entries
  for done, follower in followers {
    invariant @entries.size == before.size and every other in 0..before.size {
      @entries[other].is_released(before[other], at, followers[..done].has(other))
    }

    invariant every other: Size {
      @due.has(other)
        == ((old @due).has(other)
          or (followers[..done].has(other) and @entries[other].blockers.is_empty()))
    }

    @entries[follower].blockers.swap_remove(at)
    if @entries[follower].blockers.is_empty() { @due.add(follower) }
  }

  proof leaving_is_safe(old @entries, @entries, at)
  proof free_means_unblocked(old @entries)
  proof free_means_unblocked(@entries)
}
