// Tries the rules of NOTES.md on generated stories. Each judge is written from the rules' words,
// and has to stay apart from the code that it checks.
//
//   Rules                   Their judge, in judges/
//   1, 2, 4 and 5           consistency.tests
//   3, 7, a cycle's order   order.tests
//   6                       progress.tests
//   9 to 13, and 15         outbox_rules.tests
//   takeovers and blanks    takeovers.tests
//
// The other two need no run. Rule 8 is tried in quoting.tests, and rule 14 in script.tests.
import random
import ./generator { Moves, Outage, mended, story_of, with_lasting_outage }
import ./helpers { append }
import ./invention
import ./judges/consistency { expect_all_agree }
import ./judges/order { OrderJudge, real_edits }
import ./judges/outbox_rules { OutboxJudge }
import ./judges/progress { expect_the_rest_finished }
import ./judges/takeovers { TakeoverJudge }
import ./network { Conditions, Percent }
import ./offices { EditId, Office }
import ./simulation { Simulation, run }
import ./story { Event, Story }
import ./verdicts { verdict }

type Loss = Int where 0 <= it <= 60

// Plays a story before the judges that have to see each step.
fn watched(
  story: Story,
  seed: Int,
  loss: Loss,
  duplicates: Percent,
  uses_outbox: Bool,
) -> Simulation {
  var order_judge = OrderJudge(), takeover_judge = TakeoverJudge(), outbox_judge = OutboxJudge()
  done = run(story, Conditions { seed, loss, duplicates, max_delay: 100 }, (now, step) => {
    order_judge.see(now, step)
    takeover_judge.see(now, step)
    if uses_outbox { outbox_judge.see(now, step) }
  }, uses_outbox)

  if uses_outbox { outbox_judge.expect_no_harm(done) }
  takeover_judge.expect_blanks_had_cause(done)
  order_judge.expect_all_ran_in_turn(done)
  done
}

test "the rules hold in any story, on any network" (
  moves: Moves,
  seed: Int,
  loss: Loss,
  duplicates: Percent,
) {
  uses_outbox = each(false, true)
  story = mended(story_of(moves, uses_outbox))
  expect_all_agree(watched(story, seed, loss, duplicates, uses_outbox))
}

// Long cycles need a crowd of edits, and the offices' numbers drift apart as they make them.
test "in a crowd of edits to one string, none overtakes one that came before it" {
  var rng = random.new(each(1..=3))
  events = List.filled_by(150, _ => Event {
    time: rng.between(0, 1500),
    action: :type_in(Office.all[rng.below(3)], append("title")),
  })

  done = watched(Story { events }, seed: 1, loss: each(0, 20), duplicates: 0, uses_outbox: false)
  expect done.node(:lisbon).schedule.groups().any(group => group.size > 20)
}

test "in a crowd of edits and outages, the outboxes lose none and repeat none" {
  recipe = invention.Recipe { seed: each(1..=3), edits: 60, strings: 6, crashes: 4, cuts: 4 }
  done =
    watched(invention.invent(recipe), seed: 1, loss: each(0, 50), duplicates: 10, uses_outbox: true)
  expect done.outboxes.by_office.any(kept => not kept.remade.is_empty())
  expect done.cluster.nodes.all(node => real_edits(node).size == 60)
}

test "a majority finishes, though an office never comes back or a link stays cut" (
  moves: Moves,
  start: u8,
  office: Office,
  seed: Int,
  loss: Loss,
  duplicates: Percent,
) {
  uses_outbox = each(false, true)
  story = with_lasting_outage(story_of(moves, uses_outbox), each(Outage.all), office, start)
  expect_the_rest_finished(watched(story, seed, loss, duplicates, uses_outbox))
}

test "whoever can reach a majority finishes, however a story ends" (
  moves: Moves,
  seed: Int,
  loss: Loss,
  duplicates: Percent,
) {
  uses_outbox = each(false, true)
  story = story_of(moves, uses_outbox)
  expect_the_rest_finished(watched(story, seed, loss, duplicates, uses_outbox))
}

// Each comes soon after an edit, so that they meet edits at every stage.
test "in a crowd of withdrawals, none that's reported takes effect, and no other edit is lost" {
  seed = each(1..=4)
  var story =
    invention.invent(invention.Recipe { seed, edits: 60, strings: 12, crashes: 2, cuts: 4 })
  var rng = random.new(seed)
  for event in copy story.events {
    :type_in(office, content) = event.action else continue
    for _ in 0..rng.below(3) {
      time = event.time + rng.between(0, 400)
      story.events.push(Event { time, action: :withdraw(office, content.keys[0]) })
    }
  }

  done = watched(story, seed, loss: each(0, 50), duplicates: 10, uses_outbox: true)
  expect done.outboxes.withdrawals.any(withdrawal => verdict(done, withdrawal) is :took_back(_))
  expect_the_rest_finished(done)
}

test "with no loss, an edit stays itself if its author has a partner for two round trips" (
  moves: Moves,
  seed: Int,
  duplicates: Percent,
) {
  var made_at = Map<EditId, Int>(), partners = Map<EditId, List<Office>>()
  conditions = Conditions { seed, duplicates, max_delay: 100 }
  done = run(mended(story_of(moves)), conditions, (now, _) => {
    for id, _ in now.cluster.made {
      if now.now > made_at.get_or_insert(id, now.now) + 400 { continue }
      edit offices = partners.get_or_insert(id, copy Office.all)
      offices.retain(other => other != id.author and now.network.is_linked(id.author, other))
      offices.retain(other => not now.down.has(other) and not now.down.has(id.author))
    }
  })

  for id, offices in partners {
    if not offices.is_empty() { expect done.node(:lisbon).outcome(id) is some(:itself(_)) }
  }
}
