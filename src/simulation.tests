import random
import ./audit
import ./helpers { append, itself, lisbon, tokyo }
import ./invention
import ./judges/consistency { expect_all_agree }
import ./judges/order { OrderJudge, real_edits }
import ./judges/outbox_rules { OutboxJudge }
import ./judges/progress { expect_the_rest_finished }
import ./judges/takeovers { TakeoverJudge }
import ./verdicts { verdict }

pub fn play(
  events: [(Size, Action)],
  conditions: Conditions = Conditions {},
  uses_outbox: Bool = false,
) -> Simulation {
  story = Story { events: events.map(((time, action)) => Event { time, action }) }
  run(story, conditions, (_, _) => {}, uses_outbox)
}

// Each office's text for the key `title`.
pub fn titles(done: Simulation) -> List<Text> {
  done.cluster.nodes.map(node => copy node.catalog.texts.get("title") else "")
}

test "events happen in order of time, however far apart" {
  done = play([
    (1 << 56, :type_in(:lisbon, append("title", "c"))),
    (0, :type_in(:tokyo, append("title", "a"))),
    (0, :type_in(:tokyo, append("title", "b"))),
  ])

  expect titles(done) == ["abc", "abc", "abc"]
}

test "an office that's down makes no edits, and catches up when it restarts" {
  events: List<(Size, Action)> = [
    (0, :crash(:tokyo)),
    (1, :type_in(:tokyo, append("title", "T"))),
    (2, :type_in(:lisbon, append("title", "L"))),
  ]

  expect titles(play(events)) == ["L", "L", ""]
  expect play(events).refused.size == 1
  expect titles(play(events + [(9000, :restart(:tokyo))])) == ["L", "L", "L"]
}

test "an edit that's held at the latest time that a script may give is made after it" {
  events =
    ["a", "b"].map(ending => (Size(1 << 56), Action.type_in(:tokyo, append("title", ending))))
  done = play(events, uses_outbox: true)
  expect titles(done) == ["ab", "ab", "ab"]
  expect done.node(:lisbon).schedule.committed[tokyo(2)].time > 1 << 56
}

test "an outbox makes an edit again however often it becomes a blank" {
  var events: List<(Size, Action)> = [
    (0, :cut(:tokyo, :lisbon)),
    (0, :crash(:nairobi)),
    (0, :type_in(:tokyo, append("title", "a"))),
    (0, :type_in(:tokyo, append("title", "b"))),
  ]

  // Each time, Tokyo loses its draft, and hears of the blank just before the link is cut again.
  for round in 1..=30 {
    events.extend([(round * 100, :crash(:tokyo)), (round * 100, :restart(:tokyo))])
    events.extend([
      (round * 100, :mend(:tokyo, :lisbon)),
      (round * 100 + 18, :cut(:tokyo, :lisbon)),
    ])
  }

  done = play(events + [(9000, :restart(:nairobi))], Conditions { max_delay: 1 }, uses_outbox: true)
  expect done.outbox(:tokyo).remade.size == 30
  expect titles(done) == ["ab", "ab", "ab"]
}

test "a run ends with no majority, and goes on if one comes back" {
  events: List<(Size, Action)> = [
    (0, :crash(:tokyo)),
    (0, :cut(:lisbon, :nairobi)),
    (0, :type_in(:lisbon, append("title", "L"))),
  ]

  expect play(events).node(:lisbon).unsettled.keys() == [lisbon(1)]
  expect titles(play(events + [(1 << 40, :mend(:lisbon, :nairobi))])) == ["L", "L", ""]
}

// Lisbon is alone with an abandoned edit, and crashes just after each time that it takes it over.
// Then Nairobi comes back, whose ballots are too low for Lisbon to answer.
test "a majority settles an edit, however often it has been taken over" {
  var events: List<(Size, Action)> = [
    (0, :crash(:tokyo)),
    (0, :crash(:nairobi)),
    (0, :type_in(:lisbon, append("title"))),
  ]

  var time: Size = 1
  for takeovers in 0..995 {
    events.extend([(time, :crash(:lisbon)), (time, :restart(:lisbon))])
    time += (6 + takeovers) * 100
  }

  events.extend([(time, :crash(:lisbon)), (time, :restart(:lisbon)), (time, :restart(:nairobi))])
  done = play(events)
  expect done.node(:nairobi).outcome(lisbon(1)) == :blank
  expect audit.faults(done) == []
}

test "a run gives up 1,000 round trips after the last edit was settled, and no sooner" {
  events = List.filled_by(10, n => Event { time: 0, action: :type_in(:tokyo, append("{n}")) })
  var longest_run = 0
  for seed in 0..20 {
    var settled = 0, settled_at = 0
    done = run(Story { events }, Conditions { seed, loss: 97 }, (now, _) => {
      total = now.cluster.nodes.map(node => node.schedule.committed.size).sum()
      if total > settled { settled_at = now.now }
      settled = total
    })

    if done.have_settled(Office.all) { continue }
    round_trip = done.network.longest_round_trip()
    expect 999 * round_trip <= done.now - settled_at <= 1001 * round_trip
    longest_run = max(longest_run, done.now / round_trip)
  }

  expect longest_run > 2000
}

test "on a sound network no edit becomes a blank, whatever the delay" (
  seed: Int,
  max_delay: network.Delay,
) {
  events =
    List.filled_by(12, n => (Size(n * 7), Action.type_in(Office.all[n % 3], append("title"))))
  expect titles(play(events, Conditions { seed, max_delay })).all(title => title.size == 12)
}

// No story makes offices disagree, so this hands them commits that nobody sent, and that depend on
// nothing. It's here because only this module's tests can reach into a run.
test "the audit finds the one office that ran two appends in the opposite order" {
  (odd, pairs) = each(
    (Office.lisbon, ["lisbon and nairobi", "lisbon and tokyo"]),
    (Office.nairobi, ["lisbon and nairobi", "nairobi and tokyo"]),
    (Office.tokyo, ["lisbon and tokyo", "nairobi and tokyo"]),
  )

  var done = play([])
  for to in Office.all {
    for id in if to == odd { [tokyo(1), lisbon(1)] } else { [lisbon(1), tokyo(1)] } {
      message = node.Message.agree(id, :commit(itself(append("title", "{id}"))))
      _ = done.cluster.deliver(Envelope { from: id.author, to, message })
    }
  }

  expect titles(done)[Int(odd)] == "T1L1" and titles(done).count(title => title == "L1T1") == 2
  if each(false, true) { done.down.add(odd) }
  expect audit.faults(done)
    == pairs.map(pair => "{pair} disagree on the order of the edits to title")
}

// The rules of NOTES.md, from their words, on any story. With few strings and short pauses, most
// edits overlap with others.

type Name = title | help | menu

type Move =
  | write(Office, Name)
  | rename(Office, Name, Name)
  | withdraw(Office, Name)
  | crash(Office)
  | restart(Office)
  | cut(Office, Office)
  | mend(Office, Office)

type Moves = List<(u8, Move)> where it.size <= 24
type Loss = Int where 0 <= it <= 60

// Every edit leaves a mark of its own, so the text shows the order in which they ran. With no
// outbox, the command would refuse a withdrawal.
fn story_of(moves: Moves, uses_outbox: Bool = false) -> Story {
  var events = List<Event>(), time: Size = 0
  for at, (pause, move) in moves {
    time += pause
    action: Action = match move {
      :write(office, name) => :type_in(office, append(name.name, "<{at}>"))
      :rename(office, a, b) =>
        :type_in(office, Edit { keys: [a.name, b.name], change: :rename(">", ",{at}>") })
      :withdraw(office, name) if uses_outbox => :withdraw(office, name.name)
      :withdraw(_, _) => continue
      :crash(office) => :crash(office)
      :restart(office) => :restart(office)
      :cut(a, b) => :cut(a, b)
      :mend(a, b) => :mend(a, b)
    }

    events.push(Event { time, action })
  }

  Story { events }
}

// The same story, with everything mended at the end.
fn mended(story: Story) -> Story {
  var events = story.events
  time = events.last()?.time else 0
  for office in Office.all {
    events.push(Event { time: time + 2000, action: :restart(office) })
    for other in Office.all {
      events.push(Event { time: time + 3000, action: :mend(office, other) })
    }
  }

  Story { events }
}

// Plays a story, and checks that nothing runs early or out of turn, or is blanked without cause.
fn watched(
  story: Story,
  seed: Int,
  loss: Loss,
  duplicates: network.Percent,
  uses_outbox: Bool,
) -> Simulation {
  var order_judge = OrderJudge(), takeover_judge = TakeoverJudge(), outbox_judge = OutboxJudge()
  done = run(story, Conditions { seed, loss, duplicates, max_delay: 100 }, (now, step) => {
    order_judge.see(now, step)
    takeover_judge.see(now, step)
    if uses_outbox { outbox_judge.see(now, step) }
  }, uses_outbox)

  if uses_outbox { outbox_judge.expect_no_harm(done) }
  takeover_judge.expect_blanks_had_cause(done)
  order_judge.expect_all_ran_in_turn(done)
  done
}

test "the rules hold in any story, on any network" (
  moves: Moves,
  seed: Int,
  loss: Loss,
  duplicates: network.Percent,
) {
  uses_outbox = each(false, true)
  story = mended(story_of(moves, uses_outbox))
  expect_all_agree(watched(story, seed, loss, duplicates, uses_outbox))
}

// Long cycles need a crowd of edits, and the offices' numbers drift apart as they make them.
test "in a crowd of edits to one string, none overtakes one that came before it" {
  var rng = random.new(each(1..=3))
  events = List.filled_by(150, _ => Event {
    time: rng.between(0, 1500),
    action: :type_in(Office.all[rng.below(3)], append("title")),
  })

  done = watched(Story { events }, seed: 1, loss: each(0, 20), duplicates: 0, uses_outbox: false)
  expect done.node(:lisbon).schedule.groups().any(group => group.size > 20)
}

test "in a crowd of edits and outages, the outboxes lose none and repeat none" {
  recipe = invention.Recipe { seed: each(1..=3), edits: 60, strings: 6, crashes: 4, cuts: 4 }
  done =
    watched(invention.invent(recipe), seed: 1, loss: each(0, 50), duplicates: 10, uses_outbox: true)
  expect done.outboxes.by_office.any(kept => not kept.remade.is_empty())
  expect done.cluster.nodes.all(node => real_edits(node).size == 60)
}

// What goes wrong for good. Each leaves a majority that can talk.
type Outage = office_lost | link_lost | office_isolated

fn Outage.actions(self, office: Office) -> List<Action> {
  others = Office.all.filter(other => other != office)
  match self {
    :office_lost => [:crash(office)]
    :link_lost => [:cut(others[0], others[1])]
    :office_isolated => others.map(other => Action.cut(office, other))
  }
}

test "a majority finishes, though an office never comes back or a link stays cut" (
  moves: Moves,
  start: u8,
  office: Office,
  seed: Int,
  loss: Loss,
  duplicates: network.Percent,
) {
  uses_outbox = each(false, true)
  story = story_of(moves, uses_outbox)

  // The outage begins at one of the story's events, or just after it, and is never undone.
  count = story.events.size
  time = if count == 0 { 0 } else { story.events[start % count].time + start }
  outage = each(Outage.all).actions(office)
  lasting = mended(story).events.filter(event => match event.action {
    :restart(which) => not outage.has(:crash(which))
    :mend(a, b) => not outage.has(:cut(a, b)) and not outage.has(:cut(b, a))
    :type_in(_, _) | :withdraw(_, _) | :crash(_) | :cut(_, _) => true
  })

  events = lasting + outage.map(action => Event { time, action })
  expect_the_rest_finished(watched(Story { events }, seed, loss, duplicates, uses_outbox))
}

test "whoever can reach a majority finishes, however a story ends" (
  moves: Moves,
  seed: Int,
  loss: Loss,
  duplicates: network.Percent,
) {
  uses_outbox = each(false, true)
  story = story_of(moves, uses_outbox)
  expect_the_rest_finished(watched(story, seed, loss, duplicates, uses_outbox))
}

// Each comes soon after an edit, so that they meet edits at every stage.
test "in a crowd of withdrawals, none that's reported takes effect, and no other edit is lost" {
  seed = each(1..=4)
  var story =
    invention.invent(invention.Recipe { seed, edits: 60, strings: 12, crashes: 2, cuts: 4 })
  var rng = random.new(seed)
  for event in copy story.events {
    :type_in(office, content) = event.action else continue
    for _ in 0..rng.below(3) {
      time = event.time + rng.between(0, 400)
      story.events.push(Event { time, action: :withdraw(office, content.keys[0]) })
    }
  }

  done = watched(story, seed, loss: each(0, 50), duplicates: 10, uses_outbox: true)
  expect done.outboxes.withdrawals.any(withdrawal => verdict(done, withdrawal) is :took_back(_))
  expect_the_rest_finished(done)
}

test "the offices on either side of a cut link hear of each other's edits through the third" {
  done = play([
    (0, :cut(:lisbon, :tokyo)),
    (0, :type_in(:lisbon, append("title", "L"))),
    (1000, :type_in(:tokyo, append("title", "T"))),
  ])

  expect titles(done) == ["LT", "LT", "LT"]
}

test "with no loss, an edit stays itself if its author has a partner for two round trips" (
  moves: Moves,
  seed: Int,
  duplicates: network.Percent,
) {
  var made_at = Map<offices.EditId, Int>(), partners = Map<offices.EditId, List<Office>>()
  conditions = Conditions { seed, duplicates, max_delay: 100 }
  done = run(mended(story_of(moves)), conditions, (now, _) => {
    for id, _ in now.cluster.made {
      if now.now > made_at.get_or_insert(id, now.now) + 400 { continue }
      edit offices = partners.get_or_insert(id, copy Office.all)
      offices.retain(other => other != id.author and now.network.is_linked(id.author, other))
      offices.retain(other => not now.down.has(other) and not now.down.has(id.author))
    }
  })

  for id, offices in partners {
    if not offices.is_empty() { expect done.node(:lisbon).outcome(id) is some(:itself(_)) }
  }
}

// How many of 600 edits become blanks, with no crash and no cut link.
fn blanks_at(loss: Loss) -> Int {
  events =
    List.filled_by(600, n => (Size(n * 30), Action.type_in(Office.all[n % 3], append("{n}"))))
  done = play(events, Conditions { loss })
  done.cluster.made.count((id, _) => done.node(:lisbon).outcome(id) == :blank)
}

test "it takes heavy loss to blank even a few of a live author's edits" {
  expect blanks_at(20) == 0
  expect blanks_at(50) <= 12
}
