// One office's outbox, which keeps each edit of the script until it's settled as itself. It says
// which edits are due to be made, and is told of each making and each outcome.
import ./agreement { Outcome }
import ./edits { Edit }
import ./offices { EditId }

// An edit as the script gives it. `place` is its position in script order, across all offices.
pub data Typed { place: Size, time: Size, content: Edit }

// How far an edit has got, with its latest making. A blanked one is about to be made again.
pub type Stage = held | made(EditId) | blanked(EditId) | left(EditId)

// For each of its strings, an entry waits only for the last one before it that names that string,
// which can't leave before those that it waits for in turn.
pub data Entry {
  typed: Typed,
  stage: Stage = :held,
  // The entries that it's still waiting for, and those that have waited for it.
  blockers: Set<Size>,
  followers: List<Size> = [],
}

// Entries are known by their position, and so stay in the list when they leave the outbox.
pub type Outbox {
  pub readonly entries: List<Entry> = [],
  // The entries to make as soon as the office is up.
  pub readonly due: Set<Size> = Set(),
  // The entry that each making was of.
  pub readonly origins: Map<EditId, Size> = Map(),
  // Each blank that was made again, with the making that replaced it.
  pub readonly remade: Map<EditId, EditId> = Map(),
  last_to_name: Map<Text, Size> = Map(),
}

pub fn Outbox.new() -> Outbox { Outbox {} }

// Adds an edit that comes after all the others in script order.
pub fn Outbox.add(edit self, typed: Typed) {
  at = @entries.size
  var blockers = Set<Size>()
  for key in typed.content.keys {
    last = @last_to_name.get(key) else continue
    if @entries[last].stage is not :left(_) { blockers.add(last) }
  }

  for key in typed.content.keys { @last_to_name[key] = at }
  for blocker in blockers { @entries[blocker].followers.push(at) }
  if blockers.is_empty() { @due.add(at) }
  @entries.push(Entry { typed, blockers })
}

pub fn Outbox.due_in_order(self) -> List<Size> { @due.keys().sorted() }

// Notes that the office has made an entry that was due.
pub fn Outbox.note_making(edit self, at: Size, id: EditId) {
  require @due.has(at)

  @due.swap_remove(at)
  if @entries[at].stage is :blanked(blank) { @remade[blank] = id }
  @entries[at].stage = :made(id)
  @origins[id] = at
}

// Notes what the office has settled an edit as. Another office's edit, or old news, does nothing.
pub fn Outbox.note_outcome(edit self, id: EditId, outcome: Outcome) {
  at = copy @origins.get(id) else return
  if @entries[at].stage != :made(id) { return }
  if outcome is :blank {
    @entries[at].stage = :blanked(id)
    @due.add(at)
    return
  }

  @entries[at].stage = :left(id)
  for follower in copy @entries[at].followers {
    @entries[follower].blockers.swap_remove(at)
    if @entries[follower].blockers.is_empty() { @due.add(follower) }
  }
}
