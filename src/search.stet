// Finds an edit that a committed one is missing: one that it depends on, directly or not, and that
// isn't committed. It keeps notes on the edits that haven't run, so that one search doesn't repeat
// the work of another.
//
// An edit may be missing several. Which is found shows in a report's `Ran` and `Waiting`.
import ./edit_graph { EditGraph, Ran, reaches }
import ./offices { EditId }

// For each of some edits, one that it was found to be missing.
pub type Missing = Map<EditId, EditId>

pub type Search {
  // How far each edit's list of dependencies is known to be committed.
  checked: Map<EditId, Size> = Map(),
  // What was missing may have been committed since, and have a note of its own. An edit is always
  // committed before the one in its note, so notes never go round in a circle.
  last_missing: Missing = Map(),
}

pub spec fn Search.notes_are_true(self, committed: EditGraph) -> Bool {
  every id, missing in @last_missing { reaches(committed, id, missing) }
}

pub fn Search.new() -> Search { Search {} }

// An edit whose dependencies have yet to be searched.
data Branch { time: Int, id: EditId }

// What's missing is usually recent, and an old edit's list leads there only by many steps.
fn is_newer(a: Branch, b: Branch) -> Bool { a.time > b.time }

// How far one search has got.
data Walk {
  start: EditId,
  // Each other edit that has been reached, with the one in whose list it was found.
  listers: Map<EditId, EditId> = Map(),
  branches: Heap<Branch> = Heap(),
}

spec fn Walk.follows(self, committed: EditGraph) -> Bool {
  (every need, lister in @listers { reaches(committed, lister, need) })
    and every branch in @branches.items() { reaches(committed, @start, branch.id) }
}

// An edit that `id` is missing, or none if it's ready to run.
pub fn Search.missing_for(edit self, committed: EditGraph, ran: Ran, id: EditId) -> EditId? {
  proved require @notes_are_true(committed)

  claim @notes_are_true(committed) and is_missing(committed, id, result)

  if @recall(committed, ran, id) is some(missing) { return missing }
  var walk = Walk { start: id }, next = id
  loop {
    if @search_list(committed, ran, edit walk, next) is some(missing) { return missing }
    next = (try walk.branches.pop(is_newer)).id
  }
}

// Goes through an edit's list as far as the first dependency that's known to be missing something,
// and returns what that is. The dependencies before it become branches of the walk.
fn Search.search_list(
  edit self,
  committed: EditGraph,
  ran: Ran,
  edit walk: Walk,
  lister: EditId,
) -> EditId? {
  proved require @notes_are_true(committed)
  proved require walk.follows(committed) and reaches(committed, walk.start, lister)

  claim @notes_are_true(committed) and is_missing(committed, walk.start, result)
  claim walk.follows(committed)

  for need in committed[lister].dependencies {
    invariant @notes_are_true(committed) and walk.follows(committed)

    if ran.has(need) or need == walk.start or walk.listers.has(need) { continue }
    walk.listers[need] = lister
    if @recall(committed, ran, need) is some(missing) {
      @note_way_back(committed, walk, need, missing)
      return missing
    }

    walk.branches.push(Branch { time: committed[need].time, id: need }, is_newer)
  }

  none
}

// Every edit on the walk's way to `end` is missing what that one is.
fn Search.note_way_back(edit self, committed: EditGraph, walk: Walk, end: EditId, missing: EditId) {
  proved require @notes_are_true(committed)
  proved require walk.follows(committed) and reaches(committed, end, missing)

  claim @notes_are_true(committed)

  var step = end
  while walk.listers.get(step) is some(lister) {
    invariant @notes_are_true(committed) and reaches(committed, step, missing)

    @last_missing[lister] = missing
    step = lister
  }
}

// What an edit is missing, if its own list or the notes say.
fn Search.recall(edit self, committed: EditGraph, ran: Ran, id: EditId) -> EditId? {
  proved require @notes_are_true(committed)

  claim @notes_are_true(committed) and is_missing(committed, id, result)

  missing = try (@first_uncommitted(committed, ran, id) else @follow_notes(committed, id))
  @last_missing[id] = missing
  missing
}

// The first edit in this one's own list that isn't committed.
fn Search.first_uncommitted(edit self, committed: EditGraph, ran: Ran, id: EditId) -> EditId? {
  claim is_missing(committed, id, result)

  edit at = @checked.get_or_insert(id, 0)
  for need in committed[id].dependencies[at..] {
    // Most have run, and the search looks those up anyway, so asking that first is quicker.
    if not ran.has(need) and not committed.has(need) { return need }
    at += 1
  }

  none
}

// Follows `last_missing` from an edit to its end, and returns that if it isn't committed. Each note
// on the way then points straight there.
fn Search.follow_notes(edit self, committed: EditGraph, id: EditId) -> EditId? {
  proved require @notes_are_true(committed)

  claim @notes_are_true(committed) and is_missing(committed, id, result)

  var trail = List<EditId>(), end = id
  while @last_missing.get(end) is some(missing) {
    invariant reaches(committed, id, end) and every step in trail { reaches(committed, step, end) }

    trail.push(end)
    end = missing
  }

  for step in trail { @last_missing[step] = end }

  if committed.has(end) { none } else { end }
}

// Drops the notes on edits that have run.
pub fn Search.forget(edit self, ids: [EditId]) {
  claim every id, missing in @last_missing { (old @last_missing).get(id) == missing }

  for id in ids {
    _ = @checked.swap_remove(id)
    _ = @last_missing.swap_remove(id)
  }
}

// If an edit was found, it isn't committed, and `id` depends on it, directly or not.
pub spec fn is_missing(committed: EditGraph, id: EditId, found: EditId?) -> Bool {
  if found is some(missing) {
    not committed.has(missing) and reaches(committed, id, missing)
  } else {
    true
  }
}
