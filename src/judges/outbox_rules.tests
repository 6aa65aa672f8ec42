// Judges a run's outboxes and withdrawals by rules 9 to 13, and 15. It keeps the outboxes by hand,
// from the words of NOTES.md, and so knows when each edit has to be made.
import /src/edits { Edit, conflict }
import /src/offices { EditId, Office }
import /src/report
import /src/script
import /src/simulation { Simulation, Step }

// How far a making has got, going by the messages that have reached its author.
type Progress = gathering | proposed | stopped

// An edit of the script, and each time that it has been made.
data Slip {
  office: Office,
  content: Edit,
  makings: List<EditId> = [],
  progress: Progress = :stopped,
  is_wanted: Bool = true,
}

fn Slip.has_only_blanks(self, now: Simulation) -> Bool {
  @makings.all(id => now.node(@office).outcome(id) == :blank)
}

fn Slip.is_taken_back(self, now: Simulation) -> Bool {
  not @is_wanted and (@progress is not :proposed or @has_only_blanks(now))
}

fn Slip.has_left(self, now: Simulation) -> Bool {
  @is_taken_back(now) or @makings.any(id => now.node(@office).outcome(id) is some(:itself(_)))
}

// How the row of the withdrawal that found this slip ends.
fn Slip.row_ending(self, done: Simulation) -> Text {
  quoted = script.write_edit(@content)
  if @is_taken_back(done) { return "took back {quoted}" }
  went_out =
    @makings.any(id => done.cluster.nodes.any(node => node.outcome(id) is some(:itself(_))))
  if went_out { "too late for {quoted}" } else { "still waiting for {quoted}" }
}

fn Slip.follow(edit self, step: Step) {
  if @progress is not :gathering or not @is_wanted { return }
  if step == :acted(:crash(@office)) { @progress = :stopped }
  if step is :delivered(envelope) and envelope.to == @office {
    if envelope.message is :conflicts(id, _) and @makings.last() == id { @progress = :proposed }
    if envelope.message is :agree(id, _) and @makings.last() == id { @progress = :stopped }
  }
}

fn Slip.is_tied_to(self, other: Slip) -> Bool {
  @office == other.office and conflict(@content, other.content)
}

pub type OutboxJudge {
  slips: List<Slip> = [],
  // The slips that the last event or message freed, which have to be made before any other step.
  owed: List<Size> = [],
  owed_at: Int = 0,
  // The slip that each withdrawal found.
  withdrawals: List<Size?> = [],
}

pub fn OutboxJudge.new() -> OutboxJudge { OutboxJudge {} }

pub fn OutboxJudge.see(edit self, now: Simulation, step: Step) {
  if step is :made(id, content) {
    expect not @owed.is_empty() and now.now == @owed_at
    edit slip = @slips[@owed.remove(0)]
    expect id.author == slip.office and content == slip.content and now.cluster.made[id] == content
    slip.makings.push(id)
    slip.progress = :gathering
    return
  }

  expect @owed.is_empty()
  if step is :acted(:type_in(office, content)) { @slips.push(Slip { office, content }) }
  if step is :acted(:withdraw(office, key)) { @withdraw(now, office, key) }
  for edit slip in @slips { slip.follow(step) }
  @owed_at = now.now
  for at in 0..@slips.size {
    if @is_due(now, at) { @owed.push(at) }
  }
}

fn OutboxJudge.withdraw(edit self, now: Simulation, office: Office, key: Text) {
  last = @slips.find_last_where(
    slip => slip.office == office and slip.content.keys.has(key) and not slip.has_left(now)
  )

  if last is some(at) and @slips[at].is_wanted {
    @slips[at].is_wanted = false
    @withdrawals.push(at)
  } else {
    @withdrawals.push(none)
  }
}

fn OutboxJudge.is_due(self, now: Simulation, at: Size) -> Bool {
  slip = @slips[at]
  not now.down.has(slip.office)
    and slip.is_wanted
    and slip.has_only_blanks(now)
    and @slips[..at].all(earlier => not earlier.is_tied_to(slip) or earlier.has_left(now))
}

// Rules 9 to 13, and 15. An office never unruns an edit, so its last order shows all that it did.
pub fn OutboxJudge.expect_no_harm(self, done: Simulation) {
  expect @owed.is_empty() and @slips.sum(slip => slip.makings.size) == done.cluster.made.size
  for node in done.cluster.nodes {
    order = node.schedule.ran.keys().filter(id => node.outcome(id) != :blank)
    for at, slip in @slips {
      expect order.count(id => slip.makings.has(id)) <= 1
      turn = order.find_where(id => slip.makings.has(id)) else continue
      expect not slip.is_taken_back(done)
      for earlier in @slips[..at] {
        if earlier.is_tied_to(slip) and not earlier.is_taken_back(done) {
          expect order[..turn].any(id => earlier.makings.has(id))
        }
      }
    }
  }

  printed = report.describe(done)
  rows = printed.lines().filter(line => line.contains(" withdraw "))
  expect rows.size == @withdrawals.size
  for row, found in @withdrawals {
    ending = found.map(at => @slips[at].row_ending(done)) else "took back nothing"
    expect rows[row].ends_with("  {ending}")
  }

  for office in Office.all {
    kept = done.outbox(office).entries.filter(entry => entry.stage.is_in_outbox())
    expect kept.map(entry => entry.typed.content)
      == @slips
        .filter(slip => slip.office == office and not slip.has_left(done))
        .map(slip => slip.content)
    if Office.all.any(other => done.can_talk(office, other)) { expect kept.is_empty() }
  }
}
