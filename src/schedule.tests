import random
import ./helpers { lisbon, nairobi, tokyo }

test "an edit waits for what it depends on indirectly, and others don't wait with it" {
  var schedule = Schedule {}
  expect schedule.commit(lisbon(1), 0, [nairobi(1)]) == []
  expect schedule.commit(nairobi(1), 0, [tokyo(1)]) == []
  expect schedule.waiting().get(lisbon(1)) == tokyo(1)
  expect schedule.commit(lisbon(2), 0, []) == [lisbon(2)]
  expect schedule.commit(tokyo(1), 0, []) == [tokyo(1), nairobi(1), lisbon(1)]
}

test "a cycle of one time runs by its ids, between what it needs and what needs it" {
  var schedule = Schedule {}
  expect schedule.commit(lisbon(1), 0, [lisbon(2)]) == []
  expect schedule.commit(lisbon(2), 0, [tokyo(1)]) == []
  expect schedule.commit(tokyo(1), 0, [nairobi(1)]) == []
  expect schedule.commit(nairobi(1), 0, [lisbon(2), tokyo(9)]) == []
  _ = schedule.commit(tokyo(9), 0, [])
  expect schedule.groups() == [[tokyo(9)], [nairobi(1), tokyo(1), lisbon(2)], [lisbon(1)]]
}

test "time orders a cycle, and nothing outside it" {
  var schedule = Schedule {}
  _ = schedule.commit(lisbon(1), 0, [lisbon(2)])
  _ = schedule.commit(lisbon(2), 1 << 56, [tokyo(1)])
  _ = schedule.commit(tokyo(1), 20, [nairobi(5)])
  _ = schedule.commit(nairobi(5), 10, [lisbon(2), tokyo(9)])
  _ = schedule.commit(tokyo(9), 30, [])
  expect schedule.groups() == [[tokyo(9)], [nairobi(5), tokyo(1), lisbon(2)], [lisbon(1)]]
}

test "a cycle of 100,000 edits is found, and runs as one group" {
  var schedule = Schedule {}
  for number in 1..100_000 { _ = schedule.commit(lisbon(number), 0, [lisbon(number + 1)]) }
  expect schedule.ran.is_empty()
  ran = schedule.commit(lisbon(100_000), 0, [lisbon(1)])
  expect ran == List.filled_by(100_000, at => lisbon(at + 1)) and schedule.groups().size == 1
}

test "the check refuses a group that's out of order, too small, too large, or has run" {
  var schedule = Schedule {}
  schedule.committed[lisbon(1)] = Vertex { time: 0, dependencies: [tokyo(1)] }
  schedule.committed[tokyo(1)] = Vertex { time: 0, dependencies: [lisbon(1)] }
  schedule.committed[lisbon(2)] = Vertex { time: 0, dependencies: [lisbon(1)] }
  expect not schedule.may_run([tokyo(1), lisbon(1)])
  expect not schedule.may_run([lisbon(1)])
  expect not schedule.may_run([lisbon(1), tokyo(1), lisbon(2)])
  expect not schedule.may_run([nairobi(1)])
  schedule.run([lisbon(1), tokyo(1)])
  expect not schedule.may_run([lisbon(1), tokyo(1)])
}

test "the check refuses a group whose later edit comes first" {
  var schedule = Schedule {}
  schedule.committed[lisbon(1)] = Vertex { time: 2, dependencies: [tokyo(1)] }
  schedule.committed[tokyo(1)] = Vertex { time: 1, dependencies: [lisbon(1)] }
  expect not schedule.may_run([lisbon(1), tokyo(1)])
  expect schedule.may_run([tokyo(1), lisbon(1)])
}

const edit_count = 6

type Number = Int where 0 <= it < edit_count

// Whether each edit reaches each other one, itself included, by Warshall's algorithm.
fn reach_table(edges: [(Number, Number)]) -> List<List<Bool>> {
  var reaches = List.filled_by(edit_count, a => List.filled_by(edit_count, b => a == b))
  for (a, b) in edges { reaches[a][b] = true }
  for via in 0..edit_count {
    for a in 0..edit_count {
      for b in 0..edit_count {
        if reaches[a][via] and reaches[via][b] { reaches[a][b] = true }
      }
    }
  }

  reaches
}

test "any graph, committed in any order, runs as a plain model says" (
  edges: List<(Number, Number)>,
  arrivals: List<Number>,
  times: [Number; edit_count],
) {
  numbers = List.filled_by(edit_count, number => number)
  reaches = reach_table(edges)
  var schedule = Schedule {}, committed = Set<Int>(), order = List<EditId>()
  for arrival in arrivals.map(number => Int(number)) + numbers {
    if not committed.add(arrival) { continue }
    dependencies = edges.filter(edge => edge.0 == arrival).map(edge => lisbon(edge.1))
    order.extend(schedule.commit(lisbon(arrival), times[arrival], dependencies))

    // An edit runs once, as soon as all that it reaches is committed, and no sooner.
    for a in numbers {
      is_ready = numbers.all(b => not reaches[a][b] or committed.has(b))
      expect order.count(id => id == lisbon(a)) == if is_ready { 1 } else { 0 }

      // Until then it's said to be waiting, for an edit that it really lacks.
      found = schedule.waiting().get(lisbon(a))
      expect (found is not none) == (committed.has(a) and not is_ready)
      if found is some(missing) {
        expect reaches[a][missing.number] and not committed.has(missing.number)
      }
    }
  }

  for first, a in order.map(id => id.number) {
    for b in order[first + 1..].map(id => id.number) {
      is_earlier = times[a] < times[b] or (times[a] == times[b] and a < b)
      expect not reaches[a][b] or (reaches[b][a] and is_earlier)
    }
  }
}

// Six edits are too few for what a search remembers to go far out of date.
test "in a long tangle, each edit runs as soon as it can, and until then names a missing one" {
  var rng = random.new(each(1..=10))
  spread = each(3, 10, 100)
  needs = List
    .filled_by(60, n => List.filled_by(rng.below(4), _ => n + rng.between(-6, 6)))
    .map(near => near.filter(other => 0 <= other < 60))

  var schedule = Schedule {}
  for (_, arrival) in List.filled_by(60, n => (n + rng.below(spread), n)).sorted() {
    _ = schedule.commit(lisbon(arrival), rng.below(60), needs[arrival].map(n => lisbon(n)))
    waiting = schedule.waiting()
    for id, _ in schedule.committed {
      missing = graph
        .reachable([id], other => needs[other.number].map(n => lisbon(n)))
        .filter(other => not schedule.committed.has(other))
      expect schedule.ran.has(id) == missing.is_empty()
      expect schedule.ran.has(id) or missing.has(waiting[id])
    }
  }
}
