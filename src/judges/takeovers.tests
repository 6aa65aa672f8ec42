// Judges from the messages that arrive whether NOTES.md allows each takeover and each blank.
import /src/offices { EditId, Office }
import /src/simulation { Simulation, Step }

// An office takes an edit over at this check in a row with no news of it, at the soonest.
table quiet_checks(office: Office) -> Int {
  :lisbon  => 6
  :nairobi => 8
  :tokyo   => 10
}

// When an office last had news of an edit, and the longest that it has gone with none.
data Silence { since: Int, longest: Int = 0 }

fn Silence.end(edit self, now: Int) {
  @longest = max(@longest, now - @since)
  @since = now
}

pub type TakeoverJudge {
  silences: Map<(Office, EditId), Silence> = Map(),
  // The edits whose author has crashed since making them, or given them up for a withdrawal.
  orphans: Set<EditId> = Set(),
  taken_over: Set<EditId> = Set(),
  // The edits that a second office has voted for as their author proposed them.
  seconded: Set<EditId> = Set(),
}

pub fn TakeoverJudge.new() -> TakeoverJudge { TakeoverJudge {} }

pub fn TakeoverJudge.see(edit self, now: Simulation, step: Step) {
  for id, _ in now.cluster.made {
    if step == :acted(:crash(id.author)) { @orphans.add(id) }
    if step is :acted(:withdraw(office, _))
        and now.outbox(office).entries.any(entry => entry.stage == :withdrawn(:given_up(id))) {
      @orphans.add(id)
    }

    for office in Office.all {
      if id.number <= now.node(office).known[Int(id.author)] {
        _ = @silences.get_or_insert((office, id), Silence { since: now.now })
      }
    }
  }

  :delivered(envelope) = step else return
  match envelope.message {
    :gather(id, _) => @silences[(envelope.to, id)].end(now.now)
    :agree(id, :accept(vote)) if vote.ballot == 0 => @silences[(envelope.to, id)].end(now.now)
    :agree(id, :accepted(0)) => @seconded.add(id)
    :agree(id, :prepare(_)) => if @taken_over.add(id) { @expect_cause(now, envelope.from, id) }
    :agree(_, _) | :conflicts(_, _) | :heartbeat(_) => {}
  }
}

// Judges the first takeover of an edit that arrives anywhere. No other can have led to that one.
fn TakeoverJudge.expect_cause(edit self, now: Simulation, taker: Office, id: EditId) {
  expect taker != id.author or @orphans.has(id)

  // The checks are a round trip apart, but the first may come at once.
  edit silence = @silences[(taker, id)]
  silence.end(now.now)
  expect silence.longest >= (quiet_checks(taker) - 1) * now.network.longest_round_trip()
}

pub fn TakeoverJudge.expect_blanks_had_cause(self, done: Simulation) {
  for id, _ in done.cluster.made {
    if done.cluster.nodes.any(node => node.outcome(id) == :blank) {
      expect @taken_over.has(id) and not @seconded.has(id)
    }
  }
}
