// One office's part in the agreement on one edit, which is single-decree Paxos. Ballot 0 belongs
// to the edit's author, who needs no promises to use it. Any office may take over with a higher
// ballot. It then proposes the latest vote that a majority reports, or a blank if there's none.
part proofs/agreement

import ./edits { Edit }
import ./offices { EditId, Office, is_majority }

// `time` is when the author made the edit, by its own clock.
pub data Proposal { content: Edit, time: Int, dependencies: List<EditId> }

// What an edit is settled as. A blank changes nothing and depends on nothing.
pub type Outcome = itself(Frozen<Proposal>) | blank

pub fn Outcome.dependencies(self) -> [EditId] {
  match self {
    :itself(proposal) => proposal.dependencies
    :blank => []
  }
}

// A blank has no time of its own. It's never in a cycle, so this one is never compared.
pub fn Outcome.time(self) -> Int {
  match self {
    :itself(proposal) => proposal.time
    :blank => 0
  }
}

pub type Ballot = Int where it >= 0

pub data Vote { ballot: Ballot, outcome: Outcome }

pub type Message =
  | prepare(Ballot)         // asks for a promise to vote in no lower ballot
  | promise(Ballot, Vote?)  // gives it, with the sender's latest vote
  | accept(Vote)            // asks for this vote
  | accepted(Ballot)        // gives it
  | commit(Outcome)         // says what a majority voted for

pub type Send = to_sender(Message) | to_others(Message)

// How far this office has got with a ballot of its own, which is always the one it has promised.
type Attempt =
  | idle
  | preparing(promisers: List<Office>, latest: Vote?)
  | proposing(voters: List<Office>, outcome: Outcome)

// Everything but `attempt` survives a crash.
pub type Agreement {
  pub readonly me: Office,
  pub readonly author: Office,
  // Whether this office, as the author, has proposed the edit as itself.
  pub readonly has_opened: Bool = false,
  pub readonly promised: Ballot = 0,
  vote: Vote? = none,
  pub readonly outcome: Outcome? = none,
  attempt: Attempt = :idle,
  // Every vote that this office has cast, and all that it has opened with.
  pub readonly votes: ProofOnly<List<Vote>> = proof_only([]),
  pub readonly offers: ProofOnly<List<Proposal>> = proof_only([]),
}
  // It holds its latest vote, which is in no higher ballot than it has promised.
  claim every cast in @votes { cast.ballot <= ballot_of(@vote) }
  claim if @vote is some(cast) { cast.ballot <= @promised and @votes.has(cast) }

  claim @has_opened or @offers.is_empty()

  // It asks only for votes that it has cast itself.
  claim if @attempt is :proposing(_, outcome) { @votes.has(Vote { ballot: @promised, outcome }) }

pub fn Agreement.new(me: Office, author: Office) -> Agreement { Agreement { me, author } }

// Proposes the edit as itself. Only its author may, just once, and only until it's taken over.
pub fn Agreement.open(edit self, take proposal: Proposal) -> Send? {
  claim @is_step_from(old self, none) and @may_send(result)
  claim @offers == if result is none { old @offers } else { old @offers + [old proposal] }
  claim @outcome == old @outcome

  if @me != @author or @promised > 0 or @vote is not none or @outcome is not none { return none }
  @has_opened = true
  @offers = proof_only(@offers + [proposal])
  @propose(:itself(Frozen.of(proposal)))
}

// Begins a ballot that's higher than any that this office has seen. The offices' ballots are
// interleaved, so no two use the same one.
pub fn Agreement.take_over(edit self) -> Send? {
  claim @is_step_from(old self, none) and @may_send(result)
  claim @offers == old @offers and @outcome == old @outcome

  if @outcome is not none { return none }
  @promised = (@round() + 1) * Office.all.size + Int(@me)
  @attempt = :preparing([@me], @vote)
  @request()
}

// Counts the takeovers that led to the promised ballot.
pub fn Agreement.round(self) -> Int { @promised / Office.all.size }

// What this office is asking the others for, if anything. It's safe to send any number of times.
pub fn Agreement.request(self) -> Send? {
  claim @may_send(result)

  match @attempt {
    :idle => none
    :preparing(_, _) => :to_others(:prepare(@promised))
    :proposing(_, outcome) => :to_others(:accept(Vote { ballot: @promised, outcome }))
  }
}

pub fn Agreement.crash(edit self) {
  claim @is_step_from(old self, none) and @remembers(old self)

  @attempt = :idle
}

pub fn Agreement.receive(edit self, from: Office, message: Message) -> Send? {
  claim @is_step_from(old self, Sent { from, message }) and @may_send(result)
  claim @offers == old @offers

  // A settled edit stays as it was settled.
  claim if old @outcome is not none { @outcome == old @outcome }

  if @outcome is some(outcome) {
    return if message is :prepare(_) | :accept(_) { :to_sender(:commit(outcome)) } else { none }
  }

  match message {
    :prepare(ballot) if ballot >= @promised => {
      @follow(ballot)
      :to_sender(:promise(ballot, @vote))
    }
    :accept(vote) if vote.ballot >= @promised => {
      @follow(vote.ballot)
      @cast(vote)
      proof copying_is_a_step(old self, self, from, vote)
      :to_sender(:accepted(vote.ballot))
    }
    :promise(ballot, vote) if ballot == @promised => @count_promise(from, vote)
    :accepted(ballot) if ballot == @promised => @count_vote(from)
    :commit(outcome) => {
      @settle(outcome)
      none
    }
    // A higher ballot has replaced the one that this message belongs to.
    :prepare(_) | :accept(_) | :promise(_, _) | :accepted(_) => none
  }
}

// Promises a ballot. If it's a new one, that ends this office's own attempt.
fn Agreement.follow(edit self, ballot: Ballot) {
  proved require ballot >= @promised

  if ballot > @promised { @attempt = :idle }
  @promised = ballot
}

fn Agreement.cast(edit self, vote: Vote) {
  proved require vote.ballot == @promised

  @vote = vote
  @votes = proof_only(@votes + [vote])
}

fn Agreement.count_promise(edit self, from: Office, vote: Vote?) -> Send? {
  claim @is_step_from(old self, Sent { from, message: :promise(@promised, vote) })

  :preparing(earlier_promisers, earlier_vote) = @attempt else return none
  promisers = earlier_promisers + [from]
  latest = later(earlier_vote, vote)
  if not is_majority(promisers) {
    @attempt = :preparing(promisers, latest)
    return none
  }

  send = @propose(latest?.outcome else :blank)
  proof proposing_is_a_step(old self, self, from, vote, promisers)
  send
}

fn later(a: Vote?, b: Vote?) -> Vote? {
  if (a?.ballot else -1) >= (b?.ballot else -1) { a } else { b }
}

// The proposer votes first. That vote survives a crash, so a ballot never has a second proposal.
fn Agreement.propose(edit self, outcome: Outcome) -> Send? {
  @cast(Vote { ballot: @promised, outcome })
  @attempt = :proposing([@me], outcome)
  @request()
}

fn Agreement.count_vote(edit self, from: Office) -> Send? {
  proved require @outcome is none

  claim @is_step_from(old self, Sent { from, message: :accepted(@promised) })

  :proposing(earlier_voters, outcome) = copy @attempt else return none
  voters = earlier_voters + [from]
  if not is_majority(voters) {
    @attempt = :proposing(voters, outcome)
    return none
  }

  @settle(outcome)
  proof settling_is_a_step(old self, self, from, voters)
  :to_others(:commit(outcome))
}

fn Agreement.settle(edit self, outcome: Outcome) {
  @outcome = outcome
  @attempt = :idle
}
