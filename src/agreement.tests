import ./helpers { append, itself, tokyo }

fn proposal() -> Proposal {
  Proposal { content: append("title"), time: 0, dependencies: [tokyo(1)] }
}

fn as_itself() -> Outcome { itself(proposal().content, proposal().dependencies) }

// The three offices' agreements on an edit of Lisbon's.
fn agreements() -> (Agreement, Agreement, Agreement) {
  (Agreement(:lisbon, :lisbon), Agreement(:nairobi, :lisbon), Agreement(:tokyo, :lisbon))
}

fn Agreement.hear(edit self, from: Office, send: Send?) -> Send? {
  match try send {
    :to_sender(message) | :to_others(message) => @receive(from, message)
  }
}

// Delivers the leader's current request to one other office, and brings its answer back.
fn ask(edit leader: Agreement, edit other: Agreement) {
  answer = other.hear(leader.me, leader.request())
  _ = leader.hear(other.me, answer)
}

test "the author commits in one round trip, with one other office" {
  var (author, second, _) = agreements()
  _ = author.open(proposal())
  expect author.outcome is none
  ask(edit author, edit second)
  expect author.outcome == as_itself()
}

test "an abandoned edit is a blank if the majority has no vote, and its author learns that" {
  var (author, second, third) = agreements()
  _ = author.open(proposal())
  _ = third.take_over()
  for _ in 0..2 { ask(edit third, edit second) }
  expect third.outcome == :blank

  ask(edit author, edit second)
  expect author.outcome is none
  ask(edit author, edit third)
  expect author.outcome == :blank
}

test "an abandoned edit is itself if the majority has a vote for it" {
  var (author, second, third) = agreements()
  _ = second.hear(:lisbon, author.open(proposal()))
  _ = third.take_over()
  for _ in 0..2 { ask(edit third, edit second) }
  expect third.outcome == as_itself()
}

test "a later vote for a blank beats the author's own vote" {
  var (author, second, third) = agreements()
  _ = author.open(proposal())
  _ = second.take_over()
  for _ in 0..2 { ask(edit second, edit third) }

  for _ in 0..2 { _ = author.take_over() }
  for _ in 0..2 { ask(edit author, edit third) }
  expect author.outcome == :blank and second.outcome == :blank
}

test "only the author opens, just once even after a crash, and not after a takeover" {
  var (author, second, _) = agreements()
  expect second.open(proposal()) is none

  var overtaken = copy author
  _ = overtaken.hear(:nairobi, second.take_over())
  expect overtaken.open(proposal()) is none

  expect author.open(proposal()) is not none
  author.crash()
  expect author.request() is none
  expect author.open(proposal()) is none
}

test "an answer to a ballot from before a crash isn't counted" {
  var (_, second, third) = agreements()
  stale = second.hear(:tokyo, third.take_over())
  third.crash()
  _ = third.take_over()
  expect third.hear(:nairobi, stale) is none
  expect third.request() == :to_others(:prepare(8))
}
