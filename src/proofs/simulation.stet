// Proves the outbox's rules of NOTES.md for every state that a run can be in.
part of simulation

// Rule 9. Of all the makings of one edit of the script, at most one is ever settled as itself. A
// blank changes nothing, and no office runs a making twice, so the edit takes effect at most once.
pub proof fn no_edit_takes_effect_twice(
  now: Simulation,
  a_office: Office,
  a: EditId,
  b_office: Office,
  b: EditId,
) {
  require a.author == b.author
  require now.outbox(a.author).origins.get(a) is some(at)
    and now.outbox(b.author).origins.get(b) == at
  require now.node(a_office).agreement(a).outcome is some(:itself(_))
  require now.node(b_office).agreement(b).outcome is some(:itself(_))

  claim a == b

  prove is_backed(now.outbox(a.author), now.cluster, a.author)

  cluster.offices_agree(now.cluster, a_office, a.author, a)
  cluster.offices_agree(now.cluster, b_office, b.author, b)
}

// Rule 10. An edit that has left its outbox, and wasn't taken back, is settled at its own office,
// just as it was typed.
pub proof fn no_edit_is_dropped(now: Simulation, office: Office, at: Size, id: EditId) {
  require now.outbox(office).entries.get(at) is some(entry) and entry.stage == :settled(id)

  claim now.node(office).agreement(id).outcome is some(:itself(proposal))
    and proposal.content == now.outbox(office).entries[at].typed.content

  prove is_backed(now.outbox(office), now.cluster, office)

  if now.node(office).agreement(id).outcome is some(:itself(proposal)) {
    cluster.nothing_is_made_up(now.cluster, office, id, proposal.value)
  }
}

// Rule 11. If an office has run an edit as itself, each conflicting edit before it in its outbox
// was taken back, or else was settled as itself and ran first there, if the author's clock didn't
// go back.
pub proof fn outbox_edits_run_in_order(
  now: Simulation,
  office: Office,
  earlier: Size,
  at: Size,
  second: EditId,
) {
  spec kept = now.outbox(second.author)

  require kept.origins.get(second) == at and earlier < at
  require kept.entries[earlier].conflicts_with(kept.entries[at])
  require kept.entries[earlier].stage is not :withdrawn(_)
  require now.node(office).agreement(second).outcome is some(:itself(_))
  require now.node(office).schedule.ran.has(second)

  claim kept.entries[earlier].stage is :settled(first)
    and now.cluster.time_of(first) is some(first_time)
    and now.cluster.time_of(second) is some(second_time)
    and if first_time <= second_time {
      now.node(office).schedule.ran_before(first, second)
        and now.node(office).agreement(first).outcome is some(:itself(_))
    }

  prove is_backed(kept, now.cluster, second.author)
  if kept.entries[earlier].stage is :settled(first)
      and now.node(second.author).agreement(first).outcome is some(:itself(one))
      and now.node(office).agreement(second).outcome is some(:itself(other)) {
    cluster.nothing_is_made_up(now.cluster, second.author, first, one.value)
    cluster.nothing_is_made_up(now.cluster, office, second, other.value)
    cluster.offices_agree(now.cluster, second.author, office, first)
    if one.time <= other.time {
      cluster.own_edits_run_in_order(
        now.cluster, second.author, office, first, one.value, second, other.value,
      )
    }
  }
}
