// Proves that the offices settle an edit the same way, whatever the network does and whoever
// crashes. A Council holds the three offices' real Agreements on one edit, and its methods are all
// that can happen to them. No run uses it.
part of agreement

// Two offices never settle an edit differently.
pub proof fn offices_agree(council: Council, a: Office, b: Office) {
  claim if council.outcome(a) is some(ours) and council.outcome(b) is some(theirs) {
    ours == theirs
  }
}

// An edit is settled as a blank, or as something that its author proposed.
pub proof fn nothing_is_made_up(council: Council, office: Office) {
  claim if council.outcome(office) is some(:itself(proposal)) { council.offers.has(proposal.value) }
}

pub type Council {
  members: Members,
  // What the author has asked to propose.
  offers: List<Proposal> = [],
  history: ProofOnly<History>,
  // Nothing is ever taken out, so a message may arrive late, again or never, and at any office.
  sent: ProofOnly<List<Sent>>,
}
  claim is_sound(@members, @history)
  claim every letter in @sent { is_honest(@members, @history, letter.from, letter.message) }
  claim if @history.proposals.get(0) is some(:itself(proposal)) { @offers.has(proposal.value) }

pub fn Council.new(author: Office) -> Council {
  Council {
    members: [Agreement(:lisbon, author), Agreement(:nairobi, author), Agreement(:tokyo, author)],
    history: proof_only(History { proposals: SpecMap(), votes: SpecSet() }),
    sent: proof_only([]),
  }
}

fn Council.outcome(self, office: Office) -> Outcome? { @members[Int(office)].outcome }

pub fn Council.crash(edit self, office: Office) { @members[Int(office)].crash() }

pub fn Council.take_over(edit self, office: Office) {
  send = @members[Int(office)].take_over()
  @sent = proof_only(with_send(@sent, office, send))
}

pub fn Council.repeat(edit self, office: Office) {
  send = @members[Int(office)].request()
  @sent = proof_only(with_send(@sent, office, send))
}

pub fn Council.open(edit self, office: Office, proposal: Proposal) {
  if office == @members[0].author { @offers.push(proposal) }
  send = @members[Int(office)].open(proposal)
  @history = proof_only(with_vote_of(@history, @members[Int(office)]))
  @sent = proof_only(with_send(@sent, office, send))
}

pub fn Council.deliver(edit self, office: Office, from: Office, message: Message) {
  proved require @sent.has(Sent { from, message })

  send = @members[Int(office)].receive(from, message)
  @history = proof_only(with_vote_of(@history, @members[Int(office)]))
  @sent = proof_only(with_send(@sent, office, send))
}

// The rest is the invariant, which is the usual one for Paxos.

data Sent { from: Office, message: Message }

// Every proposal and vote that there has been.
spec data History { proposals: SpecMap<Int, Outcome>, votes: SpecSet<(Office, Int)> }

type Members = [Agreement; 3]

spec fn ballot_of(vote: Vote?) -> Int {
  if vote is some(cast) { cast.ballot } else { -1 }
}

spec fn owns(office: Office, author: Office, ballot: Int) -> Bool {
  if ballot == 0 { office == author } else { ballot % 3 == Int(office) }
}

spec fn two_of(a: Bool, b: Bool, c: Bool) -> Bool { (a and b) or (a and c) or (b and c) }

spec fn was_proposed(history: History, vote: Vote?) -> Bool {
  if vote is some(cast) { history.proposals.get(cast.ballot) == cast.outcome } else { true }
}

spec fn has_won(history: History, ballot: Int) -> Bool {
  two_of(
    history.votes.has((:lisbon, ballot)),
    history.votes.has((:nairobi, ballot)),
    history.votes.has((:tokyo, ballot)),
  )
}

spec fn is_chosen(history: History, outcome: Outcome) -> Bool {
  any ballot: Int {
    has_won(history, ballot) and history.proposals.get(ballot) == outcome
  }
}

// The office hasn't voted in this ballot, and never will.
spec fn has_passed(members: Members, history: History, office: Office, ballot: Int) -> Bool {
  members[Int(office)].promised > ballot and not history.votes.has((office, ballot))
}

spec fn has_lost(members: Members, history: History, ballot: Int) -> Bool {
  two_of(
    has_passed(members, history, :lisbon, ballot),
    has_passed(members, history, :nairobi, ballot),
    has_passed(members, history, :tokyo, ballot),
  )
}

// The office has passed every ballot that's between `latest` and `ballot`.
spec fn has_promised(
  members: Members,
  history: History,
  office: Office,
  ballot: Int,
  latest: Vote?,
) -> Bool {
  members[Int(office)].promised >= ballot and every lower: Int {
    if ballot_of(latest) < lower < ballot { not history.votes.has((office, lower)) }
  }
}

// No lower ballot can choose anything else.
spec fn is_safe(members: Members, history: History, ballot: Int, outcome: Outcome) -> Bool {
  every lower: Int {
    if 0 <= lower < ballot {
      history.proposals.get(lower) == outcome or has_lost(members, history, lower)
    }
  }
}

// Every proposal is safe, and is a blank or the one from ballot 0.
spec fn proposals_are_safe(members: Members, history: History) -> Bool {
  every ballot: Int {
    if history.proposals.get(ballot) is some(outcome) {
      ballot >= 0
        and is_safe(members, history, ballot, outcome)
        and (outcome is :blank or history.proposals.get(0) == outcome)
    }
  }
}

// An office holds its latest vote, and has voted in each ballot in which it has proposed.
spec fn votes_fit(member: Agreement, history: History) -> Bool {
  ballot_of(member.vote) <= member.promised
    and was_proposed(history, member.vote)
    and (member.vote is none or history.votes.has((member.me, ballot_of(member.vote))))
    and (every ballot: Int {
      if history.votes.has((member.me, ballot)) { 0 <= ballot <= ballot_of(member.vote) }
    })
    and every ballot: Int {
      if history.proposals.has(ballot) and owns(member.me, member.author, ballot) {
        ballot <= ballot_of(member.vote)
      }
    }
}

// Each office that an attempt has counted really did promise, or vote.
spec fn attempt_fits(members: Members, history: History, member: Agreement) -> Bool {
  match member.attempt {
    :idle => true
    :preparing(promisers, latest) => member.promised > 0
      and owns(member.me, member.author, member.promised)
      and ballot_of(member.vote) < member.promised
      and ballot_of(latest) < member.promised
      and was_proposed(history, latest)
      and every office: Office {
        if promisers.has(office) {
          has_promised(members, history, office, member.promised, latest)
        }
      }
    :proposing(voters, outcome) => history.proposals.get(member.promised) == outcome
      and every office: Office {
        if voters.has(office) { history.votes.has((office, member.promised)) }
      }
  }
}

spec fn outcome_fits(history: History, member: Agreement) -> Bool {
  if member.outcome is some(outcome) { is_chosen(history, outcome) } else { true }
}

// What a message says is true, and stays true however late it arrives.
spec fn is_honest(members: Members, history: History, from: Office, message: Message) -> Bool {
  match message {
    :prepare(_) => true
    :promise(ballot, vote) => ballot_of(vote) <= ballot
      and was_proposed(history, vote)
      and has_promised(members, history, from, ballot, vote)
    :accept(vote) => was_proposed(history, vote)
    :accepted(ballot) => history.votes.has((from, ballot))
    :commit(outcome) => is_chosen(history, outcome)
  }
}

spec fn is_sound(members: Members, history: History) -> Bool {
  proposals_are_safe(members, history) and every office: Office {
    members[Int(office)].me == office
      and members[Int(office)].author == members[0].author
      and votes_fit(members[Int(office)], history)
      and attempt_fits(members, history, members[Int(office)])
      and outcome_fits(history, members[Int(office)])
  }
}

// Notes an office's current vote. A proposer votes first, so that notes each proposal too.
spec fn with_vote_of(history: History, member: Agreement) -> History {
  vote = member.vote else return history
  History {
    proposals: history.proposals.with_entry(vote.ballot, vote.outcome),
    votes: history.votes.with_key((member.me, vote.ballot)),
  }
}

spec fn with_send(sent: [Sent], from: Office, send: Send?) -> [Sent] {
  match send {
    none => sent
    some(:to_sender(message) | :to_others(message)) => sent + [Sent { from, message }]
  }
}
