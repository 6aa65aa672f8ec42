// Keeps the outboxes by hand, from the words of NOTES.md, and judges each making of a run by them.
import ./edits { Edit, conflict }
import ./offices { EditId, Office }
import ./simulation { Simulation, Step }

// An edit of the script, and each time that it has been made.
data Slip { office: Office, content: Edit, makings: List<EditId> = [] }

fn Slip.has_left(self, now: Simulation) -> Bool {
  @makings.any(id => now.node(@office).outcome(id) is some(:itself(_)))
}

fn Slip.is_tied_to(self, other: Slip) -> Bool {
  @office == other.office and conflict(@content, other.content)
}

pub type Clerk {
  slips: List<Slip> = [],
  // The slips that the last event or message freed, which have to be made before any other step.
  owed: List<Size> = [],
  owed_at: Int = 0,
}

pub fn Clerk.new() -> Clerk { Clerk {} }

pub fn Clerk.see(edit self, now: Simulation, step: Step) {
  if step is :made(id, content) {
    expect not @owed.is_empty() and now.now == @owed_at
    edit slip = @slips[@owed.remove(0)]
    expect id.author == slip.office and content == slip.content and now.cluster.made[id] == content
    slip.makings.push(id)
    return
  }

  expect @owed.is_empty()
  if step is :acted(:make(office, content)) { @slips.push(Slip { office, content }) }
  @owed_at = now.now
  for at in 0..@slips.size {
    if @is_due(now, at) { @owed.push(at) }
  }
}

fn Clerk.is_due(self, now: Simulation, at: Size) -> Bool {
  slip = @slips[at]
  not now.down.has(slip.office)
    and slip.makings.all(id => now.node(slip.office).outcome(id) == :blank)
    and @slips[..at].all(earlier => not earlier.is_tied_to(slip) or earlier.has_left(now))
}

// Rules 9 to 11. An office never unruns an edit, so its last order shows all that it did.
pub fn Clerk.expect_no_harm(self, done: Simulation) {
  expect @owed.is_empty() and @slips.sum(slip => slip.makings.size) == done.cluster.made.size
  for node in done.cluster.nodes {
    order = node.schedule.ran.keys().filter(id => node.outcome(id) != :blank)
    for at, slip in @slips {
      expect order.count(id => slip.makings.has(id)) <= 1
      turn = order.find_where(id => slip.makings.has(id)) else continue
      for earlier in @slips[..at] {
        if earlier.is_tied_to(slip) { expect order[..turn].any(id => earlier.makings.has(id)) }
      }
    }
  }

  for office in Office.all {
    kept = done.outbox(office).entries.filter(entry => entry.stage is not :left(_))
    expect kept.map(entry => entry.typed.content)
      == @slips
        .filter(slip => slip.office == office and not slip.has_left(done))
        .map(slip => slip.content)
    if Office.all.any(other => done.can_talk(office, other)) { expect kept.is_empty() }
  }
}
