// One office's part in the agreement on one edit, which is single-decree Paxos. Ballot 0 belongs
// to the edit's author, who needs no promises to use it. Any office may take over with a higher
// ballot. It then proposes the latest vote that a majority reports, or a blank if there's none.
part proofs/agreement

import ./edits { Edit }
import ./offices { EditId, Office, is_majority }

pub data Proposal { content: Edit, dependencies: List<EditId> }

// What an edit is settled as. A blank changes nothing and depends on nothing.
pub type Outcome = itself(Frozen<Proposal>) | blank

pub fn Outcome.dependencies(self) -> [EditId] {
  match self {
    :itself(proposal) => proposal.dependencies
    :blank => []
  }
}

pub type Ballot = Int where it >= 0

pub data Vote { ballot: Ballot, outcome: Outcome }

pub type Message =
  | prepare(Ballot)         // asks for a promise to vote in no lower ballot
  | promise(Ballot, Vote?)  // gives it, with the sender's latest vote
  | accept(Vote)            // asks for this vote
  | accepted(Ballot)        // gives it
  | commit(Outcome)         // says what a majority voted for

pub type Send = to_sender(Message) | to_others(Message)

// How far this office has got with a ballot of its own, which is always the one it has promised.
type Attempt =
  | idle
  | preparing(promisers: List<Office>, latest: Vote?)
  | proposing(voters: List<Office>, outcome: Outcome)

// Everything but `attempt` survives a crash.
pub type Agreement {
  me: Office,
  author: Office,
  pub readonly promised: Ballot = 0,
  vote: Vote? = none,
  pub readonly outcome: Outcome? = none,
  attempt: Attempt = :idle,
}

pub fn Agreement.new(me: Office, author: Office) -> Agreement { Agreement { me, author } }

// Proposes the edit as itself. Only its author may, just once, and only until it's taken over.
pub fn Agreement.open(edit self, take proposal: Proposal) -> Send? {
  if @me != @author or @promised > 0 or @vote is not none or @outcome is not none { return none }
  @propose(:itself(Frozen.of(proposal)))
}

// Begins a ballot that's higher than any that this office has seen. The offices' ballots are
// interleaved, so no two use the same one.
pub fn Agreement.take_over(edit self) -> Send? {
  if @outcome is not none { return none }
  @promised = (@round() + 1) * Office.all.size + Int(@me)
  @attempt = :preparing([@me], @vote)
  @request()
}

// Counts the takeovers that led to the promised ballot.
pub fn Agreement.round(self) -> Int { @promised / Office.all.size }

// What this office is asking the others for, if anything. It's safe to send any number of times.
pub fn Agreement.request(self) -> Send? {
  match @attempt {
    :idle => none
    :preparing(_, _) => :to_others(:prepare(@promised))
    :proposing(_, outcome) => :to_others(:accept(Vote { ballot: @promised, outcome }))
  }
}

pub fn Agreement.crash(edit self) { @attempt = :idle }

pub fn Agreement.receive(edit self, from: Office, message: Message) -> Send? {
  // A settled edit stays as it was settled.
  claim if old @outcome is not none { @outcome == old @outcome }

  if @outcome is some(outcome) {
    return if message is :prepare(_) | :accept(_) { :to_sender(:commit(outcome)) } else { none }
  }

  match message {
    :prepare(ballot) if ballot >= @promised => {
      @follow(ballot)
      :to_sender(:promise(ballot, @vote))
    }
    :accept(vote) if vote.ballot >= @promised => {
      @follow(vote.ballot)
      @vote = vote
      :to_sender(:accepted(vote.ballot))
    }
    :promise(ballot, vote) if ballot == @promised => @count_promise(from, vote)
    :accepted(ballot) if ballot == @promised => @count_vote(from)
    :commit(outcome) => {
      @settle(outcome)
      none
    }
    // A higher ballot has replaced the one that this message belongs to.
    :prepare(_) | :accept(_) | :promise(_, _) | :accepted(_) => none
  }
}

// Promises a ballot. If it's a new one, that ends this office's own attempt.
fn Agreement.follow(edit self, ballot: Ballot) {
  if ballot > @promised { @attempt = :idle }
  @promised = ballot
}

fn Agreement.count_promise(edit self, from: Office, vote: Vote?) -> Send? {
  :preparing(earlier_promisers, earlier_vote) = @attempt else return none
  promisers = earlier_promisers + [from]
  latest = later(earlier_vote, vote)
  if is_majority(promisers) { return @propose(latest?.outcome else :blank) }
  @attempt = :preparing(promisers, latest)
  none
}

fn later(a: Vote?, b: Vote?) -> Vote? {
  if (a?.ballot else -1) >= (b?.ballot else -1) { a } else { b }
}

// The proposer votes first. That vote survives a crash, so a ballot never has a second proposal.
fn Agreement.propose(edit self, outcome: Outcome) -> Send? {
  @vote = Vote { ballot: @promised, outcome }
  @attempt = :proposing([@me], outcome)
  @request()
}

fn Agreement.count_vote(edit self, from: Office) -> Send? {
  :proposing(earlier_voters, outcome) = copy @attempt else return none
  voters = earlier_voters + [from]
  if not is_majority(voters) {
    @attempt = :proposing(voters, outcome)
    return none
  }

  @settle(outcome)
  :to_others(:commit(outcome))
}

fn Agreement.settle(edit self, outcome: Outcome) {
  @outcome = outcome
  @attempt = :idle
}
