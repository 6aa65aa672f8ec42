// Proves what follows from the claims on a Schedule, in whatever order its edits were committed.
part of schedule

// Nothing runs until all that it depends on, along a path of any length, is committed.
pub proof fn waits_for_every_dependency(schedule: Schedule, path: [EditId]) {
  require path.size > 0 and schedule.ran.has(path[0])
  require every i in 1..path.size { depends_on(schedule.committed, path[i - 1], path[i]) }

  claim every id in path { schedule.committed.has(id) and schedule.ran.has(id) }

  // Each edit on the path has run, since the one before it has.
  prove every i in 0..path.size { schedule.ran.has(path[i]) }
}

// An edit runs as soon as all that it depends on, directly or not, is committed. That's so if it's
// one of some committed edits that depend on nothing but each other.
pub proof fn runs_once_ready(schedule: Schedule, ready: SpecSet<EditId>, id: EditId) {
  require schedule.is_prompt() and ready.has(id)
  require every member: EditId {
    if ready.has(member) {
      schedule.committed.get(member) is some(vertex)
        and every need in vertex.dependencies { ready.has(need) }
    }
  }

  claim schedule.ran.has(id)
}

// Take two offices that agree on the edits that both have committed, and two edits of which one
// depends on the other. If one office ran `first` before `second`, the other can only do the same.
pub proof fn offices_run_in_one_order(
  ours: Schedule,
  theirs: Schedule,
  first: EditId,
  second: EditId,
) {
  require every id, vertex in ours.committed {
    not theirs.committed.has(id) or theirs.committed.get(id) == vertex
  }

  require depends_on(ours.committed, first, second) or depends_on(ours.committed, second, first)
  require ours.ran_before(first, second) and theirs.ran.has(second)

  claim theirs.ran_before(first, second)

  order_is_by_group_and_time(ours, first, second)
  groups_match(ours, theirs, second, first)
  groups_match(theirs, ours, first, second)
}

// An edit runs after each earlier one that it depends on, directly or not, even in a cycle. So a
// cycle, whose edits all depend on each other, runs by time.
pub proof fn earlier_edits_run_first(schedule: Schedule, first: EditId, second: EditId) {
  require reaches(schedule.committed, second, first) and schedule.ran.has(second)
  require goes_first(schedule.committed, first, second)

  claim schedule.ran_before(first, second)

  order_is_by_group_and_time(schedule, first, second)
  if schedule.ran.get(second) is some(last) {
    up_to_second = SpecSet.of(schedule.ran.keys())
      .filter(id => schedule.ran.get(id) is some(group) and group <= last)
    prove is_closed(schedule.committed, up_to_second) and up_to_second.has(second)
  }
}

pub spec fn Schedule.ran_before(self, first: EditId, second: EditId) -> Bool {
  @ran.keys().find(first) is some(i) and @ran.keys().find(second) is some(j) and i < j
}

// The edit is committed and hasn't run, and all that it depends on has run or is in the group.
spec fn Schedule.waits_only_for(self, id: EditId, group: [EditId]) -> Bool {
  not @ran.has(id)
    and @committed.get(id) is some(vertex)
    and every need in vertex.dependencies { @ran.has(need) or group.has(need) }
}

spec fn waits(waiters: Waiters, id: EditId, missing: EditId) -> Bool {
  waiters.get(missing) is some(ids) and ids.has(id)
}

spec fn is_filed(waiters: Waiters, id: EditId) -> Bool {
  any missing: EditId { waits(waiters, id, missing) }
}

spec fn waits_are_real(graph: EditGraph, waiters: Waiters) -> Bool {
  every id: EditId {
    every missing: EditId {
      if waits(waiters, id, missing) { not graph.has(missing) and reaches(graph, id, missing) }
    }
  }
}

spec fn are_missing(graph: EditGraph, waiting: Missing) -> Bool {
  every id, missing in waiting { not graph.has(missing) and reaches(graph, id, missing) }
}

spec fn is_cycle(graph: EditGraph, group: [EditId]) -> Bool {
  every a in group {
    every b in group { reaches(graph, a, b) }
  }
}

spec fn groups_are_cycles(graph: EditGraph, ran: Ran) -> Bool {
  every a: EditId {
    every b: EditId {
      if ran.has(a) and ran.get(a) == ran.get(b) { reaches(graph, a, b) }
    }
  }
}

// In a cycle, `a` runs before `b`: it was made earlier, or at the same time and has the lower id.
pub spec fn goes_first(graph: EditGraph, a: EditId, b: EditId) -> Bool {
  graph.get(a) is some(first)
    and graph.get(b) is some(second)
    and (first.time < second.time or (first.time == second.time and a.rank() < b.rank()))
}

// The edits are in order of their groups' numbers, and then of their times. A group's number is the
// position of its first edit, so a new group's is higher than any before it.
spec fn is_in_order(graph: EditGraph, ran: [MapEntry<EditId, Size>]) -> Bool {
  every j in 0..ran.size {
    ran[j].value <= j and every i in 0..j {
      ran[i].value < ran[j].value
        or (ran[i].value == ran[j].value and goes_first(graph, ran[i].key, ran[j].key))
    }
  }
}

proof fn order_is_by_group_and_time(schedule: Schedule, a: EditId, b: EditId) {
  claim schedule.ran_before(a, b)
    == (schedule.ran.get(a) is some(a_group)
      and schedule.ran.get(b) is some(b_group)
      and (a_group < b_group or (a_group == b_group and goes_first(schedule.committed, a, b))))
}

// If we ran two edits in one group, they can't have run `a` without `b` in its group or earlier.
proof fn groups_match(ours: Schedule, theirs: Schedule, a: EditId, b: EditId) {
  require every id, vertex in ours.committed {
    not theirs.committed.has(id) or theirs.committed.get(id) == vertex
  }

  claim if ours.ran.has(a)
      and ours.ran.get(a) == ours.ran.get(b)
      and theirs.ran.get(a) is some(a_group) {
    theirs.ran.get(b) is some(b_group) and b_group <= a_group
  }

  if theirs.ran.get(a) is some(last) {
    up_to_a = SpecSet.of(theirs.ran.keys())
      .filter(id => theirs.ran.get(id) is some(group) and group <= last)
    prove is_closed(ours.committed, up_to_a) and up_to_a.has(a)
  }
}
