// Proves that the offices settle an edit the same way, whatever the network does and whoever
// crashes. Each method of an Agreement claims to be a step, and a step keeps a Council sound.
part of agreement

// The three offices' agreements on one edit.
pub type Council = [Agreement; 3]

pub data Sent { from: Office, message: Message }

// Two offices never settle an edit differently.
pub proof fn offices_agree(council: Council, a: Office, b: Office) {
  require is_sound(council)

  claim if council[Int(a)].outcome is some(ours) and council[Int(b)].outcome is some(theirs) {
    ours == theirs
  }

  prove every ours: Vote {
    every theirs: Vote {
      if has_won(council, ours) and has_won(council, theirs) and ours.ballot <= theirs.ballot {
        ours.outcome == theirs.outcome
      }
    }
  } by {
    winners_agree(council, ours, theirs)
  }
}

// An edit is settled as a blank, or as something that its author proposed.
pub proof fn nothing_is_made_up(council: Council, office: Office) {
  require is_sound(council)

  claim if council[Int(office)].outcome is some(:itself(proposal)) {
    author_of(council).offers.has(proposal.value)
  }
}

// An edit becomes a blank only if a majority joined a takeover before voting for it as itself.
pub proof fn blanks_have_cause(council: Council, office: Office) {
  require is_sound(council)

  claim if council[Int(office)].outcome is some(:blank) { was_overtaken(council) }

  prove every vote: Vote {
    if has_won(council, vote) and vote.outcome is :blank { has_lost(council, 0) }
  } by {
    prove is_safe(council, vote) and member_fits(council, author_of(council))
  }
}

pub spec fn was_overtaken(council: Council) -> Bool { has_lost(council, 0) }

// What it has promised, voted for and settled is as it was.
pub spec fn Agreement.remembers(self, before: Agreement) -> Bool {
  identical(self, Agreement { ..before, attempt: @attempt })
}

// What this office says in the message is true of it, and stays true however late that arrives.
pub spec fn Agreement.stands_by(self, message: Message) -> Bool {
  match message {
    :prepare(_) => true
    :promise(ballot, vote) => ballot_of(vote) <= ballot
      and (vote is none or (vote is some(cast) and @votes.has(cast)))
      and has_promised(self, ballot, vote)
    :accept(vote) => @votes.has(vote)
    :accepted(ballot) => has_voted(self, ballot)
    :commit(outcome) => @outcome == outcome
  }
}

pub spec fn Agreement.may_send(self, send: Send?) -> Bool {
  match send {
    none => true
    some(:to_sender(message) | :to_others(message)) => @stands_by(message)
  }
}

// An office may go from `before` to this, on hearing a message or of its own accord.
pub spec fn Agreement.is_step_from(self, before: Agreement, heard: Sent?) -> Bool {
  opaque
  keeps_its_word(before, self) and every council: Council {
    if identical(council[Int(@me)], before) and is_sound(council) and was_said(council, heard) {
      member_fits(with_member(council, self), self)
    }
  }
}

pub proof fn step_is_safe(was: Council, now: Council, office: Office, heard: Sent?) {
  require is_sound(was) and was_said(was, heard)
  require now[Int(office)].is_step_from(was[Int(office)], heard)
  require every other: Office {
    other == office or identical(now[Int(other)], was[Int(other)])
  }

  claim is_sound(now)

  prove every other: Office {
    if other != office { member_fits(now, now[Int(other)]) }
  } by {
    others_still_fit(was, now, was[Int(other)])
  }
}

pub proof fn step_keeps_its_word(before: Agreement, after: Agreement, heard: Sent?, said: Message) {
  require after.is_step_from(before, heard) and before.stands_by(said)

  claim after.stands_by(said)
}

pub proof fn staying_is_a_step(member: Agreement, heard: Sent?) {
  about member.is_step_from(member, heard)

  claim member.is_step_from(member, heard)
}

pub proof fn steps_join(first: Agreement, second: Agreement, third: Agreement) {
  require second.is_step_from(first, none) and third.is_step_from(second, none)

  claim third.is_step_from(first, none)

  prove every council: Council {
    if identical(council[Int(third.me)], first) and is_sound(council) {
      member_fits(with_member(council, third), third)
    }
  } by {
    step_is_safe(council, with_member(council, second), third.me, none)
  }
}

// The rest is the invariant, which is the usual one for Paxos.

pub spec fn is_sound(council: Council) -> Bool {
  opaque
  every office: Office {
    council[Int(office)].me == office
      and council[Int(office)].author == council[0].author
      and member_fits(council, council[Int(office)])
  }
}

pub spec fn was_said(council: Council, heard: Sent?) -> Bool {
  if heard is some(sent) { council[Int(sent.from)].stands_by(sent.message) } else { true }
}

spec fn with_member(council: Council, member: Agreement) -> Council {
  [
    if member.me == :lisbon { member } else { council[0] },
    if member.me == :nairobi { member } else { council[1] },
    if member.me == :tokyo { member } else { council[2] },
  ]
}

// An office forgets nothing, and casts no new vote below the ballot that it had promised.
spec fn keeps_its_word(before: Agreement, after: Agreement) -> Bool {
  after.me == before.me
    and after.author == before.author
    and after.promised >= before.promised
    and (before.outcome is none or after.outcome == before.outcome)
    and (every offer in before.offers { after.offers.has(offer) })
    and (every cast in before.votes { after.votes.has(cast) })
    and every cast in after.votes { before.votes.has(cast) or cast.ballot >= before.promised }
}

proof fn others_still_fit(was: Council, now: Council, member: Agreement) {
  require every office: Office { keeps_its_word(was[Int(office)], now[Int(office)]) }
  require member_fits(was, member)

  claim member_fits(now, member)
}

proof fn winners_agree(council: Council, low: Vote, high: Vote) {
  require is_sound(council) and has_won(council, low) and has_won(council, high)
  require low.ballot <= high.ballot

  claim low.outcome == high.outcome

  prove is_safe(council, low) and is_safe(council, high) and not has_lost(council, low.ballot)

  // The lower ballot wasn't lost, so the higher one can only have proposed what it did.
  prove was_proposed(council, Vote { ballot: low.ballot, outcome: high.outcome })
}

// An office may cast any vote that another has cast, in the ballot that it has promised.
proof fn copying_is_a_step(before: Agreement, after: Agreement, from: Office, vote: Vote) {
  require keeps_its_word(before, after) and after.votes == before.votes + [vote]
  require after.promised == vote.ballot and after.outcome is none
  require after.attempt is :idle
    or (after.attempt == before.attempt and before.promised == vote.ballot)

  claim after.is_step_from(before, Sent { from, message: :accept(vote) })

  prove every council: Council {
    if identical(council[Int(after.me)], before)
        and is_sound(council)
        and council[Int(from)].votes.has(vote) {
      member_fits(with_member(council, after), after)
    }
  } by {
    now = with_member(council, after)
    prove is_safe(council, vote)
    prove member_fits(council, owner_of(council, vote.ballot))
    others_still_fit(council, now, council[Int(from)])
    others_still_fit(council, now, before)
    prove every cast in before.votes { cast.ballot != vote.ballot or cast == vote }
  }
}

// An office may propose the latest vote that a majority has reported, or a blank if there's none.
proof fn proposing_is_a_step(
  before: Agreement,
  after: Agreement,
  from: Office,
  reported: Vote?,
  promisers: [Office],
) {
  require keeps_its_word(before, after) and after.promised == before.promised
  require after.outcome == before.outcome and is_majority(promisers)
  require before.attempt is :preparing(earlier, earlier_vote)
    and promisers == earlier + [from]
    and after.vote is some(vote)
    and vote.ballot == after.promised
    and vote.outcome == (later(earlier_vote, reported)?.outcome else :blank)
    and after.votes == before.votes + [vote]
    and after.attempt == :proposing([after.me], vote.outcome)

  claim after.is_step_from(before, Sent { from, message: :promise(before.promised, reported) })

  if before.attempt is :preparing(_, earlier_vote) and after.vote is some(vote) {
    latest = later(earlier_vote, reported)
    prove every council: Council {
      if identical(council[Int(after.me)], before)
          and is_sound(council)
          and council[Int(from)].stands_by(:promise(before.promised, reported)) {
        member_fits(with_member(council, after), after)
      }
    } by {
      now = with_member(council, after)
      prove member_fits(council, council[Int(from)]) and member_fits(council, before)
      prove if latest is some(cast) { is_safe(council, cast) }
      prove every office: Office {
        if promisers.has(office) { has_promised(council[Int(office)], vote.ballot, latest) }
      }

      prove every lower: Ballot {
        if ballot_of(latest) < lower < vote.ballot { has_lost(council, lower) }
      }

      prove every lower: Ballot {
        if has_lost(council, lower) { has_lost(now, lower) }
      }

      prove every cast: Vote {
        if was_proposed(council, cast) { was_proposed(now, cast) }
      }

      // So no lower ballot can choose anything else.
      prove is_safe(now, vote)
      others_still_fit(council, now, before)
    }
  }
}

// An office may settle on its proposal once a majority has voted in its ballot.
proof fn settling_is_a_step(before: Agreement, after: Agreement, from: Office, voters: [Office]) {
  require keeps_its_word(before, after) and after.votes == before.votes and after.attempt is :idle
  require is_majority(voters)
  require before.attempt is :proposing(earlier, outcome)
    and voters == earlier + [from]
    and after.outcome == outcome

  claim after.is_step_from(before, Sent { from, message: :accepted(before.promised) })

  if after.outcome is some(outcome) {
    vote = Vote { ballot: before.promised, outcome }
    prove every council: Council {
      if identical(council[Int(after.me)], before)
          and is_sound(council)
          and has_voted(council[Int(from)], vote.ballot) {
        member_fits(with_member(council, after), after)
      }
    } by {
      now = with_member(council, after)
      prove member_fits(council, before) and was_proposed(council, vote)
      prove member_fits(council, owner_of(council, vote.ballot))
      prove every office: Office {
        if voters.has(office) { council[Int(office)].votes.has(vote) }
      } by {
        prove member_fits(council, council[Int(office)])
        prove has_voted(council[Int(office)], vote.ballot)
      }

      prove has_won(now, vote)
      others_still_fit(council, now, before)
    }
  }
}

spec fn ballot_of(vote: Vote?) -> Int {
  if vote is some(cast) { cast.ballot } else { -1 }
}

spec fn author_of(council: Council) -> Agreement { council[Int(council[0].author)] }

spec fn owner_of(council: Council, ballot: Ballot) -> Agreement {
  if ballot == 0 { author_of(council) } else { council[ballot % 3] }
}

spec fn two_of(a: Bool, b: Bool, c: Bool) -> Bool { (a and b) or (a and c) or (b and c) }

spec fn has_voted(member: Agreement, ballot: Int) -> Bool {
  any cast in member.votes { cast.ballot == ballot }
}

// A proposer votes first, so a ballot's proposal is its owner's vote.
spec fn was_proposed(council: Council, vote: Vote) -> Bool {
  owner_of(council, vote.ballot).votes.has(vote)
}

spec fn has_won(council: Council, vote: Vote) -> Bool {
  two_of(council[0].votes.has(vote), council[1].votes.has(vote), council[2].votes.has(vote))
}

spec fn is_chosen(council: Council, outcome: Outcome) -> Bool {
  any vote: Vote { vote.outcome == outcome and has_won(council, vote) }
}

// The office hasn't voted in this ballot, and never will.
spec fn has_passed(member: Agreement, ballot: Int) -> Bool {
  member.promised > ballot and not has_voted(member, ballot)
}

spec fn has_lost(council: Council, ballot: Int) -> Bool {
  two_of(
    has_passed(council[0], ballot),
    has_passed(council[1], ballot),
    has_passed(council[2], ballot),
  )
}

// The office has passed every ballot that's between `latest` and `ballot`.
spec fn has_promised(member: Agreement, ballot: Int, latest: Vote?) -> Bool {
  member.promised >= ballot
    and every cast in member.votes { not (ballot_of(latest) < cast.ballot < ballot) }
}

// The vote is for a blank or for an offer, and no lower ballot can choose anything else.
spec fn is_safe(council: Council, vote: Vote) -> Bool {
  was_proposed(council, vote)
    and (match vote.outcome {
      :itself(proposal) => author_of(council).offers.has(proposal.value)
      :blank => vote.ballot > 0
    })
    and every lower: Ballot {
      if lower < vote.ballot {
        was_proposed(council, Vote { ballot: lower, outcome: vote.outcome })
          or has_lost(council, lower)
      }
    }
}

// Each office that an attempt has counted really did promise, or vote.
spec fn attempt_fits(council: Council, member: Agreement) -> Bool {
  match member.attempt {
    :idle => true
    :preparing(promisers, latest) => member.promised > 0
      and member.promised % 3 == Int(member.me)
      and ballot_of(member.vote) < member.promised
      and ballot_of(latest) < member.promised
      and (latest is none or (latest is some(vote) and was_proposed(council, vote)))
      and every office: Office {
        if promisers.has(office) { has_promised(council[Int(office)], member.promised, latest) }
      }
    :proposing(voters, _) => every office: Office {
      if voters.has(office) { has_voted(council[Int(office)], member.promised) }
    }
  }
}

spec fn member_fits(council: Council, member: Agreement) -> Bool {
  (every cast in member.votes { is_safe(council, cast) })
    and (every a in member.votes {
      every b in member.votes { a.ballot != b.ballot or a == b }
    })
    and attempt_fits(council, member)
    and (member.outcome is none or (member.outcome is some(agreed) and is_chosen(council, agreed)))
}
