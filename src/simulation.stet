// Plays a story of edits, crashes and cut links to the three nodes, over the simulated network.
part proofs/simulation

import ./agreement { Outcome }
import ./cluster { Cluster }
import ./edits { Edit }
import ./network { Conditions, Network }
import ./node { Envelope, Node, patience }
import ./offices { EditId, Office }
import ./outbox { Outbox, Typed }
import ./outboxes { Outboxes, is_backed }
import ./pauses { Pauses }
import ./story { Action, Event, Story }

// After this many ticks in which nothing is settled anywhere, the offices are taken to be stuck,
// and the simulation skips to the story's next event or ends.
const max_idle_ticks = 1000

// An office that's only waiting to take over isn't stuck. It has as long again to finish.
claim every office: Office {
  every round: Size { 2 * patience(office, round) < max_idle_ticks }
}

// Only an outbox's makings are steps of their own. With no outbox, an edit is made as it's acted.
pub type Step = acted(Action) | delivered(Envelope) | made(EditId, Edit)

pub type Simulation {
  pub readonly cluster: Cluster,
  pub readonly network: Network,
  pub readonly uses_outbox: Bool,
  pub readonly outboxes: Outboxes = Outboxes(),
  pub readonly down: Set<Office> = Set(),
  // The edits that were never made, because their office was down.
  pub readonly refused: List<Event> = [],
  pub readonly now: Int = 0,
  pub readonly pauses: Pauses = Pauses(),
  next_tick: Int = 0,
  idle_ticks: Size = 0,
}
  // The network holds only what the offices have sent.
  claim every envelope: Envelope {
    if @network.carries(envelope) { @cluster.sent.has(envelope) }
  }

  // Each outbox goes only by what its own office has made and settled, and accounts for every
  // making.
  claim @outboxes.are_backed_by(@cluster)
  claim @uses_outbox or every office: Office { @outboxes.at(office).entries.is_empty() }
  claim every id, _ in @cluster.made { @outboxes.at(id.author).origins.has(id) == @uses_outbox }

// Runs until the offices that are up have nothing left to do, or are stuck. `watch` is shown each
// step just after it's taken.
pub fn run<E>(
  story: Story,
  conditions: Conditions,
  watch: fn(Simulation, Step) fails E,
  uses_outbox: Bool = false,
) -> Simulation {
  var simulation = Simulation {
    cluster: Cluster(story.catalog),
    network: Network(conditions),
    uses_outbox,
  }

  for place, event in story.events.sorted_by(event => event.time) {
    simulation.run_until(event.time, watch)
    simulation.act(place, event)
    watch(simulation, :acted(event.action))
    for office in simulation.offices_up() { simulation.make_due(office, watch) }
  }

  simulation.run_until(Int.max_value(), watch)
  simulation
}

pub fn Simulation.node(self, office: Office) -> read Node { @cluster.nodes[Int(office)] }

pub fn Simulation.outbox(self, office: Office) -> read Outbox { @outboxes.at(office) }

// What the edit has been settled as, if any office knows.
pub fn Simulation.outcome(self, id: EditId) -> Outcome? {
  knower = try @cluster.nodes.first_where(node => node.outcome(id) is not none)
  knower.outcome(id)
}

pub fn Simulation.offices_up(self) -> List<Office> {
  Office.all.filter(office => not @down.has(office))
}

pub fn Simulation.can_talk(self, a: Office, b: Office) -> Bool {
  a != b and not @down.has(a) and not @down.has(b) and @network.is_linked(a, b)
}

fn Simulation.offices_at_work(self) -> List<Office> {
  @offices_up().filter(office => not @pauses.is_paused(office))
}

// Whether these offices have all settled every edit that any of them has heard of.
pub fn Simulation.have_settled(self, offices: [Office]) -> Bool {
  offices.all(
    office => @node(office).unsettled.is_empty() and @node(office).known == @node(offices[0]).known
  )
}

// Takes every step that comes before `end`. Ticks are skipped while they'd do no good, so a long
// pause in a story costs nothing.
fn Simulation.run_until<E>(edit self, end: Int, watch: fn(Simulation, Step) fails E) {
  loop {
    is_resting = @idle_ticks >= max_idle_ticks or @have_settled(@offices_at_work())
    tick_time = if is_resting { end } else { max(@next_tick, @now) }
    arrival = @network.next_arrival() else end
    if min(tick_time, arrival) >= end { return }
    @now = min(tick_time, arrival)
    if tick_time < arrival { @tick() } else { @deliver(watch) }
  }
}

fn Simulation.tick(edit self) {
  @next_tick = @now + @network.longest_round_trip()
  @idle_ticks += 1
  for office in @offices_at_work() {
    is_alone = not Office.all.any(other => @can_talk(office, other))
    @send(@pauses.tick(edit @cluster, office, is_alone))
  }
}

fn Simulation.deliver<E>(edit self, watch: fn(Simulation, Step) fails E) {
  envelope = @network.deliver() else panic("a message was due")
  if @down.has(envelope.to) { return }
  @pauses.note_message(envelope.to)
  settled_before = @node(envelope.to).schedule.committed.size
  answers = @cluster.deliver(envelope)
  if @node(envelope.to).schedule.committed.size > settled_before { @idle_ticks = 0 }
  @send(answers)
  if envelope.message is :agree(id, _) { @outboxes.note_outcome(@cluster, envelope.to, id) }
  watch(self, :delivered(envelope))
  @make_due(envelope.to, watch)
}

// Makes each edit that's due in the outbox of an office that's up.
fn Simulation.make_due<E>(edit self, office: Office, watch: fn(Simulation, Step) fails E) {
  claim if succeeds { @outbox(office).due.is_empty() }

  due = @outbox(office).due_in_order()
  for done, at in due {
    invariant every other: Size { @outbox(office).due.has(other) == due[done..].has(other) }

    (id, requests) = @outboxes.make(edit @cluster, office, at, @now)
    @send(requests)
    watch(self, :made(id, @cluster.made[id]))
  }
}

fn Simulation.act(edit self, place: Size, event: Event) {
  @now = event.time
  @idle_ticks = 0
  @pauses.note_action(event.action)
  match event.action {
    :type_in(office, content) if @uses_outbox =>
      @outboxes.add(office, Typed { place, time: event.time, content })
    :type_in(office, _) if @down.has(office) => @refused.push(event)
    :type_in(office, content) => @send(@cluster.make(office, content, event.time))
    :withdraw(office, key) => @outboxes.withdraw(edit @cluster, event.time, office, key)
    :crash(office) => {
      @down.add(office)
      @cluster.crash(office)
    }
    :restart(office) => @down.swap_remove(office)
    :cut(a, b) => @network.cut(a, b)
    :mend(a, b) => @network.mend(a, b)
  }
}

fn Simulation.send(edit self, envelopes: [Envelope]) {
  proved require every envelope in envelopes { @cluster.sent.has(envelope) }

  for envelope in envelopes { @network.send(@now, envelope) }
}
