// Proves that a withdrawal's verdict is true, in every state that a run can be in.
part of verdicts

// Rule 12. If a withdrawal has taken an edit back, no office has settled any making of that edit as
// itself. Only those change an office's text.
pub proof fn what_is_taken_back_has_no_effect(
  now: Simulation,
  withdrawal: Withdrawal,
  making: EditId,
  office: Office,
) {
  require withdrawal.entry is some(at) and now.outbox(withdrawal.office).origins.get(making) == at
  require verdict(now, withdrawal) is :took_back(_)

  claim now.node(office).agreement(making).outcome is not some(:itself(_))

  if now.cluster.has_given_up(making) {
    cluster.given_up_edits_are_blanks(now.cluster, office, making)
  } else {
    cluster.offices_agree(now.cluster, office, withdrawal.office, making)
  }
}

// Rule 15. If any office has settled a making of an edit as itself, a withdrawal that found that
// edit is too late.
pub proof fn what_took_effect_is_too_late(
  now: Simulation,
  withdrawal: Withdrawal,
  making: EditId,
  office: Office,
) {
  require now.outboxes.withdrawals.has(withdrawal)
  require withdrawal.entry is some(at) and now.outbox(withdrawal.office).origins.get(making) == at
  require now.node(office).agreement(making).outcome is some(:itself(_))

  claim verdict(now, withdrawal) is :too_late(content) and now.cluster.made.get(making) == content

  if now.cluster.has_given_up(making) {
    cluster.given_up_edits_are_blanks(now.cluster, office, making)
  }

  prove every other: Office {
    now.node(other).agreement(making).outcome is not some(:blank)
  } by {
    cluster.offices_agree(now.cluster, office, other, making)
  }
}

// Rule 15. No other withdrawal is too late.
pub proof fn what_is_too_late_took_effect(now: Simulation, withdrawal: Withdrawal) {
  spec kept = now.outbox(withdrawal.office)

  require verdict(now, withdrawal) is :too_late(_)

  claim withdrawal.entry is some(at)
    and kept.entries[at].stage is :settled(making) | :withdrawing(making)
    and kept.origins.get(making) == at
    and any office: Office {
      now.node(office).agreement(making).outcome is some(:itself(_))
    }
}
