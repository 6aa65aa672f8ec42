// The terms that the claims on the Outboxes use.
part of outboxes

pub spec fn Outboxes.are_backed_by(self, offices: Cluster) -> Bool {
  every office: Office { is_backed(@by_office[Int(office)], offices, office) }
}

// The outbox's makings are ones that its office made, and it has gone only by that office's
// outcomes.
pub spec fn is_backed(kept: Outbox, offices: Cluster, office: Office) -> Bool {
  every id, at in kept.origins {
    stage = kept.entries[at].stage
    outcome = offices.nodes[Int(office)].agreement(id).outcome
    id.author == office
      and offices.made.get(id) == kept.entries[at].typed.content
      and if stage == :settled(id) {
        outcome is some(:itself(_))
      } else if stage == :withdrawn(:given_up(id)) {
        offices.has_given_up(id)
      } else {
        stage == :made(id) or stage == :withdrawing(id) or outcome is some(:blank)
      }
  }
}

spec fn Withdrawal.has_found(self, office: Office, at: Int) -> Bool {
  @office == office and @entry is some(found) and found == at
}

// Each of the office's withdrawals found an edit that names its key, and that won't be made again.
// No other edit has been taken back, or is waiting to be.
spec fn accounts_for(withdrawals: [Withdrawal], kept: Outbox, office: Office) -> Bool {
  (every withdrawal in withdrawals {
    if withdrawal.office == office and withdrawal.entry is some(at) {
      at < kept.entries.size
        and kept.entries[at].typed.content.keys.has(withdrawal.key)
        and not kept.can_withdraw(at)
    }
  })
    and every at in 0..kept.entries.size {
      if kept.entries[at].stage is :withdrawing(_) | :withdrawn(_) {
        any withdrawal in withdrawals { withdrawal.has_found(office, at) }
      }
    }
}
