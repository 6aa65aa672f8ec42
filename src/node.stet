// The rules that each office follows. A node has no clock and no network: it's given an edit
// and its time, a message or a tick, and returns the messages to send.
part proofs/node, proofs/replay

import ./agreement { Agreement, Outcome, Proposal, Sent }
import ./dependencies { Gathering, Witness }
import ./edits { Catalog, Edit }
import ./offices { EditId, Office }
import ./schedule { Schedule }

// How many ticks pass with no news of an edit before an office repeats its request. The first tick
// may come at once, so it takes two to be sure that the answer is late.
const ticks_to_repeat = 2

// The same, before an office takes the edit for abandoned.
const ticks_to_take_over = 6

// The most ticks that earlier takeovers of an edit add to that.
const max_back_off = 400

pub type Message =
  | gather(EditId, Edit)              // asks which edits conflict with this one
  | conflicts(EditId, List<EditId>)   // answers that
  | agree(EditId, agreement.Message)  // belongs to the agreement on this edit
  | heartbeat([Size; 3])              // says how many edits each office is known to have made

pub data Envelope { from: Office, to: Office, message: Message }

// One of this office's own edits, while it gathers its dependencies.
pub data Draft { content: Edit, time: Int, gathering: Gathering = Gathering() }

// A crash loses the drafts and the ballots under way. The rest is taken to be on disk before any
// message leaves.
pub type Node {
  pub readonly me: Office,
  // How many edits each office is known to have made.
  pub readonly known: [Size; 3] = [0; 3],
  pub readonly witness: Witness = Witness(),
  drafts: Map<EditId, Draft> = Map(),
  // The last state of each draft that there has been.
  pub readonly drafted: ProofOnly<SpecMap<EditId, Draft>> = proof_only(SpecMap()),
  // The drafts that it has given up for a withdrawal, in order.
  pub readonly given_up: List<EditId> = [],
  // There's one for each known edit.
  agreements: Map<EditId, Agreement> = Map(),
  ticks: Size = 0,
  // The known edits that aren't settled here, each with what `ticks` was at the last news of it.
  pub readonly unsettled: Map<EditId, Size> = Map(),
  pub readonly schedule: Schedule = Schedule(),
  pub readonly catalog: Catalog,
  // The text that it started with, and the outcomes that it has run since.
  pub readonly start: ProofOnly<Catalog>,
  pub readonly log: ProofOnly<List<Outcome>> = proof_only([]),
}
  // The graph that an office runs has just the times and dependencies that were agreed.
  claim every id, vertex in @schedule.committed {
    @agreements.get(id) is some(state)
      and state.outcome is some(agreed)
      and agreed.time() == vertex.time
      and agreed.dependencies() == vertex.dependencies
  }

  // Each edit that's settled here is in the graph, and so runs as soon as it can.
  claim every id, state in @agreements { state.outcome is none or @schedule.committed.has(id) }
  claim @schedule.is_prompt()
  claim every id: EditId {
    @unsettled.has(id) == (@agreements.has(id) and not @schedule.committed.has(id))
  }

  // Its text is the starting text, with each edit applied as it was agreed, in the order run.
  claim is_log_of(@log, @schedule.ran.keys(), @agreements)
  claim is_replay(@catalog, @start, @log)

  // It proposes only its own edits, each with just the list that it gathered from a majority.
  claim every id: EditId {
    every offer in @agreement(id).offers { @has_gathered(id, offer) and not @drafts.has(id) }
  }

  // It never proposes one that it has given up.
  claim every id in @given_up {
    @drafted.has(id) and not @drafts.has(id) and @agreement(id).offers.is_empty()
  }

  claim every id, draft in @drafts { identical(@drafted.get(id), draft) }
  claim every id: EditId {
    not @drafted.has(id) or (id.author == @me and @agreements.has(id))
  }

  claim every id, state in @agreements { state.author == id.author }

  // Only known edits have agreements, so hearing of a new one never wipes out a promise or a vote.
  claim every id, _ in @agreements { id.number <= @known[Int(id.author)] }

pub fn Node.new(me: Office, take catalog: Catalog) -> Node {
  claim result.me == me and identical(result.start, catalog)
  claim every id: EditId { identical(result.agreement(id), Agreement(me, id.author)) }
  claim result.drafted.is_empty() and identical(result.witness, Witness())

  Node { me, start: proof_only(catalog), catalog }
}

// What the edit has been settled as, if this office knows.
pub fn Node.outcome(self, id: EditId) -> Outcome? { (try @agreements.get(id)).outcome }

pub fn Node.next_id(self) -> EditId { EditId { number: @known[Int(@me)] + 1, author: @me } }

// Makes an edit, whose id is the one that `next_id` gave.
pub fn Node.make(edit self, content: Edit, time: Int) -> List<Envelope> {
  claim @keeps_agreements(old self) and @may_send(result)
  claim @has_drafted(old self, (old self).next_id(), content, time) and @only_asks(result)

  id = @next_id()
  @hear_of(id)
  var draft = Draft { content, time }
  draft.gathering.add(@me, @witness.record(id, content))
  @drafted = proof_only(@drafted.with_entry(id, draft))
  @drafts[id] = draft
  @to_others(:gather(id, content))
}

// Whether this office has asked for votes on an edit of its own, which may then be settled as
// itself without its knowing.
pub fn Node.has_proposed(self, id: EditId) -> Bool {
  @agreements.get(id) is some(state) and state.has_opened
}

// Drops the draft of an edit that it hasn't proposed, so that a takeover will make it a blank.
pub fn Node.give_up(edit self, id: EditId) {
  proved require @drafted.has(id) and not @has_proposed(id)

  claim identical(self, Node { ..old self, drafts: @drafts, given_up: @given_up })
  claim @given_up == old @given_up + [id] and @has_moved_on(old self)

  _ = @drafts.swap_remove(id)
  @given_up.push(id)
}

pub fn Node.receive(edit self, from: Office, message: Message) -> List<Envelope> {
  claim @has_heard(old self, from, message) and @may_send(result)
  claim @has_handled(old self, from, message, result)

  match message {
    :gather(id, content) => {
      @hear_of(id)
      @note_news(id)
      [Envelope { from: @me, to: from, message: :conflicts(id, @witness.record(id, content)) }]
    }
    :conflicts(id, conflicts) => @add_conflicts(from, id, conflicts)
    :agree(id, step) => @agree(from, id, step)
    :heartbeat(known) => {
      @hear_of_all(Office.all.map(author => EditId { number: known[Int(author)], author }))
      []
    }
  }
}

// Repeats what may have been lost, and takes over the edits that have gone quiet. That's also how
// an office catches up, since one that has settled an edit answers a takeover with the outcome.
// Ticks should be about one round trip apart. If they aren't, more edits become blanks.
pub fn Node.tick(edit self) -> List<Envelope> {
  claim @has_moved_on(old self) and @may_send(result)
  claim @keeps_findings(old self) and @only_asks(result)

  @tick_for(@unsettled.keys())
}

// A tick that checks just these unsettled edits.
pub fn Node.tick_for(edit self, ids: [EditId]) -> List<Envelope> {
  claim @has_moved_on(old self) and @may_send(result)
  claim @keeps_findings(old self) and @only_asks(result)

  @ticks += 1
  var sent = @to_others(:heartbeat(@known))
  for id in ids {
    spec before = self
    requests = @chase(id)
    proof moves_join(old self, before, self, sent)
    sent.append(requests)
  }

  sent
}

pub fn Node.crash(edit self) {
  claim @has_moved_on(old self)

  // What it has seen, promised, voted for and run survives.
  claim every id: EditId { @agreement(id).remembers((old self).agreement(id)) }
  claim identical(self, Node { ..old self, drafts: @drafts, agreements: @agreements })

  @drafts.clear()
  for id, _ in @unsettled {
    invariant every other: EditId {
      @agreements.has(other) == (old @agreements).has(other)
        and @agreement(other).remembers((old self).agreement(other))
        and @agreement(other).is_step_from((old self).agreement(other), none)
        and (not _rest.has(other) or identical(@agreement(other), (old self).agreement(other)))
    }

    @agreements[id].crash()
  }
}

// Whether it's waiting for answers about an unsettled edit. If so, a tick only asks for them again.
pub fn Node.has_request_out(self, id: EditId) -> Bool {
  @drafts.has(id) or @agreements[id].request() is not none
}

fn Node.chase(edit self, id: EditId) -> List<Envelope> {
  claim @has_moved_on(old self) and @may_send(result)
  claim @keeps_findings(old self) and @only_asks(result)

  quiet_ticks = @ticks - @unsettled[id]
  if quiet_ticks < ticks_to_repeat { return [] }
  if @drafts.get(id) is some(draft) { return @to_others(:gather(id, draft.content)) }
  if @agreements[id].request() is some(request) { return @address(id, request, @me) }
  if quiet_ticks < patience(@me, @agreements[id].round()) { return [] }
  @note_news(id)
  send = @agreements[id].take_over()
  @address(id, send, @me)
}

// Each office waits a different time, and longer after each takeover, so that they don't keep
// interrupting each other.
pub fn patience(office: Office, round: Int) -> Int {
  ticks_to_take_over + 2 * Int(office) + min(round, max_back_off)
}

fn Node.note_news(edit self, id: EditId) {
  if edit @unsettled.get(id) is some(heard_at) { heard_at = @ticks }
}

// Edits are numbered with no gaps, so hearing of one means that its author's earlier ones exist.
fn Node.hear_of(edit self, id: EditId) {
  claim @keeps_agreements(old self) and @keeps_findings(old self)
  claim id.number <= (old @known)[Int(id.author)] or @agreements.has(id)

  edit known = @known[Int(id.author)]
  while known < id.number {
    known += 1
    new_id = EditId { number: known, author: id.author }
    @agreements[new_id] = Agreement(@me, id.author)
    @unsettled[new_id] = @ticks
  }
}

fn Node.hear_of_all(edit self, ids: [EditId]) {
  claim @keeps_agreements(old self) and @keeps_findings(old self)

  for id in ids { @hear_of(id) }
}

fn Node.add_conflicts(edit self, from: Office, id: EditId, conflicts: [EditId]) -> List<Envelope> {
  claim @has_moved_on(old self) and @may_send(result)
  claim @has_added(old self, from, id, conflicts) and @only_asks(result)

  edit draft = @drafts.get(id) else return []
  draft.gathering.add(from, conflicts)
  @drafted = proof_only(@drafted.with_entry(id, draft))
  found = draft.gathering.dependencies() else return []
  proposal = Proposal { content: draft.content, time: draft.time, dependencies: found }
  send = @agreements[id].open(proposal)
  _ = @drafts.swap_remove(id)
  @note_news(id)
  @address(id, send, @me)
}

fn Node.agree(edit self, from: Office, id: EditId, message: agreement.Message) -> List<Envelope> {
  claim @has_heard(old self, from, :agree(id, message)) and @may_send(result)
  claim @keeps_findings(old self) and @only_asks(result)

  @hear_of(id)
  send = @advance(from, id, message)
  if send is not none { @note_news(id) }  // A message from a ballot that has lost isn't news.
  @address(id, send, from)
}

// Gives a message to an edit's agreement. If that settles the edit, it joins the graph, and
// whatever that makes ready runs.
fn Node.advance(
  edit self,
  from: Office,
  id: EditId,
  message: agreement.Message,
) -> agreement.Send? {
  claim @has_heard(old self, from, :agree(id, message)) and @agreement(id).may_send(result)
  claim @keeps_findings(old self)

  send = @agreements[id].receive(from, message)
  if not @unsettled.has(id) { return send }
  outcome = copy @agreements[id].outcome else return send
  _ = @drafts.swap_remove(id)
  _ = @unsettled.swap_remove(id)
  needed = outcome.dependencies()
  ready = @schedule.commit(id, outcome.time(), needed)
  for at, next in ready {
    invariant is_log_of(@log, (old @schedule).ran.keys() + ready[..at], @agreements)
    invariant is_replay(@catalog, @start, @log)

    agreed = @agreements[next].outcome else panic("{next} ran before it was settled")
    if agreed is :itself(proposal) { @catalog.apply(proposal.content) }
    @log = proof_only(@log + [agreed])
  }

  @hear_of_all(needed)
  send
}

fn Node.address(self, id: EditId, send: agreement.Send?, sender: Office) -> List<Envelope> {
  claim if @agreement(id).may_send(send) { @may_send(result) }
  claim @only_asks(result)

  match send {
    none => []
    some(:to_sender(message)) => [Envelope { from: @me, to: sender, message: :agree(id, message) }]
    some(:to_others(message)) => @to_others(:agree(id, message))
  }
}

fn Node.to_others(self, message: Message) -> List<Envelope> {
  claim every sent in result { sent.from == @me and sent.message == message }

  Office.all.filter(office => office != @me).map(to => Envelope { from: @me, to, message })
}
