// Written stories. Generated ones are in rules.tests, and those of an office alone in pauses.tests.
import ./audit
import ./helpers { append, itself, lisbon, tokyo }

pub fn play(
  events: [(Size, Action)],
  conditions: Conditions = Conditions {},
  uses_outbox: Bool = false,
) -> Simulation {
  story = Story { events: events.map(((time, action)) => Event { time, action }) }
  run(story, conditions, (_, _) => {}, uses_outbox)
}

// Each office's text for the key `title`.
pub fn titles(done: Simulation) -> List<Text> {
  done.cluster.nodes.map(node => copy node.catalog.texts.get("title") else "")
}

test "events happen in order of time, however far apart" {
  done = play([
    (1 << 56, :type_in(:lisbon, append("title", "c"))),
    (0, :type_in(:tokyo, append("title", "a"))),
    (0, :type_in(:tokyo, append("title", "b"))),
  ])

  expect titles(done) == ["abc", "abc", "abc"]
}

test "an office that's down makes no edits, and catches up when it restarts" {
  events: List<(Size, Action)> = [
    (0, :crash(:tokyo)),
    (1, :type_in(:tokyo, append("title", "T"))),
    (2, :type_in(:lisbon, append("title", "L"))),
  ]

  expect titles(play(events)) == ["L", "L", ""]
  expect play(events).refused.size == 1
  expect titles(play(events + [(9000, :restart(:tokyo))])) == ["L", "L", "L"]
}

test "an edit that's held at the latest time that a script may give is made after it" {
  events =
    ["a", "b"].map(ending => (Size(1 << 56), Action.type_in(:tokyo, append("title", ending))))
  done = play(events, uses_outbox: true)
  expect titles(done) == ["ab", "ab", "ab"]
  expect done.node(:lisbon).schedule.committed[tokyo(2)].time > 1 << 56
}

test "an outbox makes an edit again however often it becomes a blank" {
  var events: List<(Size, Action)> = [
    (0, :cut(:tokyo, :lisbon)),
    (0, :crash(:nairobi)),
    (0, :type_in(:tokyo, append("title", "a"))),
    (0, :type_in(:tokyo, append("title", "b"))),
  ]

  // Each time, Tokyo loses its draft, and hears of the blank just before the link is cut again.
  for round in 1..=30 {
    events.extend([(round * 100, :crash(:tokyo)), (round * 100, :restart(:tokyo))])
    events.extend([
      (round * 100, :mend(:tokyo, :lisbon)),
      (round * 100 + 18, :cut(:tokyo, :lisbon)),
    ])
  }

  done = play(events + [(9000, :restart(:nairobi))], Conditions { max_delay: 1 }, uses_outbox: true)
  expect done.outbox(:tokyo).remade.size == 30
  expect titles(done) == ["ab", "ab", "ab"]
}

test "a run ends with no majority, and goes on if one comes back" {
  events: List<(Size, Action)> = [
    (0, :crash(:tokyo)),
    (0, :cut(:lisbon, :nairobi)),
    (0, :type_in(:lisbon, append("title", "L"))),
  ]

  expect play(events).node(:lisbon).unsettled.keys() == [lisbon(1)]
  expect titles(play(events + [(1 << 40, :mend(:lisbon, :nairobi))])) == ["L", "L", ""]
}

// Lisbon is alone with an abandoned edit, and crashes just after each time that it takes it over.
// Then Nairobi comes back, whose ballots are too low for Lisbon to answer.
test "a majority settles an edit, however often it has been taken over" {
  var events: List<(Size, Action)> = [
    (0, :crash(:tokyo)),
    (0, :crash(:nairobi)),
    (0, :type_in(:lisbon, append("title"))),
  ]

  var time: Size = 1
  for takeovers in 0..995 {
    events.extend([(time, :crash(:lisbon)), (time, :restart(:lisbon))])
    time += (6 + takeovers) * 100
  }

  events.extend([(time, :crash(:lisbon)), (time, :restart(:lisbon)), (time, :restart(:nairobi))])
  done = play(events)
  expect done.node(:nairobi).outcome(lisbon(1)) == :blank
  expect audit.faults(done) == []
}

test "a run gives up 1,000 round trips after the last edit was settled, and no sooner" {
  events = List.filled_by(10, n => Event { time: 0, action: :type_in(:tokyo, append("{n}")) })
  var longest_run = 0
  for seed in 0..20 {
    var settled = 0, settled_at = 0
    done = run(Story { events }, Conditions { seed, loss: 97 }, (now, _) => {
      total = now.cluster.nodes.map(node => node.schedule.committed.size).sum()
      if total > settled { settled_at = now.now }
      settled = total
    })

    if done.have_settled(Office.all) { continue }
    round_trip = done.network.longest_round_trip()
    expect 999 * round_trip <= done.now - settled_at <= 1001 * round_trip
    longest_run = max(longest_run, done.now / round_trip)
  }

  expect longest_run > 2000
}

test "on a sound network no edit becomes a blank, whatever the delay" (
  seed: Int,
  max_delay: network.Delay,
) {
  events =
    List.filled_by(12, n => (Size(n * 7), Action.type_in(Office.all[n % 3], append("title"))))
  expect titles(play(events, Conditions { seed, max_delay })).all(title => title.size == 12)
}

// No story makes offices disagree, so this hands them commits that nobody sent, and that depend on
// nothing. It's here because only this module's tests can reach into a run.
test "the audit finds the one office that ran two appends in the opposite order" {
  (odd, pairs) = each(
    (Office.lisbon, ["lisbon and nairobi", "lisbon and tokyo"]),
    (Office.nairobi, ["lisbon and nairobi", "nairobi and tokyo"]),
    (Office.tokyo, ["lisbon and tokyo", "nairobi and tokyo"]),
  )

  var done = play([])
  for to in Office.all {
    for id in if to == odd { [tokyo(1), lisbon(1)] } else { [lisbon(1), tokyo(1)] } {
      message = node.Message.agree(id, :commit(itself(append("title", "{id}"))))
      _ = done.cluster.deliver(Envelope { from: id.author, to, message })
    }
  }

  expect titles(done)[Int(odd)] == "T1L1" and titles(done).count(title => title == "L1T1") == 2
  if each(false, true) { done.down.add(odd) }
  expect audit.faults(done)
    == pairs.map(pair => "{pair} disagree on the order of the edits to title")
}

test "the offices on either side of a cut link hear of each other's edits through the third" {
  done = play([
    (0, :cut(:lisbon, :tokyo)),
    (0, :type_in(:lisbon, append("title", "L"))),
    (1000, :type_in(:tokyo, append("title", "T"))),
  ])

  expect titles(done) == ["LT", "LT", "LT"]
}

// How many of 600 edits become blanks, with no crash and no cut link.
fn blanks_at(loss: network.Percent) -> Int {
  events =
    List.filled_by(600, n => (Size(n * 30), Action.type_in(Office.all[n % 3], append("{n}"))))
  done = play(events, Conditions { loss })
  done.cluster.made.count((id, _) => done.node(:lisbon).outcome(id) == :blank)
}

test "it takes heavy loss to blank even a few of a live author's edits" {
  expect blanks_at(20) == 0
  expect blanks_at(50) <= 12
}
