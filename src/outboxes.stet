// The three offices' outboxes, and what passes between each of them and its office's node: makings,
// outcomes and withdrawals. The simulation says when.
part proofs/outboxes

import ./cluster { Cluster, numbers_only_rise }
import ./node { Envelope }
import ./offices { EditId, Office }
import ./outbox { Outbox, Typed }

// `entry` is the edit that it found in the office's outbox, which it may be too late to take back.
pub data Withdrawal { time: Size, office: Office, key: Text, entry: Size? }

pub type Outboxes {
  pub readonly by_office: [Outbox; 3] = [Outbox(), Outbox(), Outbox()],
  pub readonly withdrawals: List<Withdrawal> = [],
}
  // An edit is taken back only if a withdrawal at its own office found it, and no two find the
  // same.
  claim every office: Office { accounts_for(@withdrawals, @by_office[Int(office)], office) }
  claim every j in 0..@withdrawals.size {
    every i in 0..j {
      if @withdrawals[j].entry is some(at) {
        not @withdrawals[i].has_found(@withdrawals[j].office, at)
      }
    }
  }

pub fn Outboxes.new() -> Outboxes { Outboxes {} }

pub fn Outboxes.at(self, office: Office) -> read Outbox { @by_office[Int(office)] }

pub fn Outboxes.add(edit self, office: Office, typed: Typed) { @by_office[Int(office)].add(typed) }

// Has an office make an entry that's due. Returns the making, and the requests to send.
pub fn Outboxes.make(
  edit self,
  edit cluster: Cluster,
  office: Office,
  entry: Size,
  time: Int,
) -> (EditId, List<Envelope>) {
  proved require @at(office).due.has(entry) and @are_backed_by(cluster)

  claim @are_backed_by(cluster)
  claim every other: Size {
    @at(office).due.has(other) == (other != entry and (old self).at(office).due.has(other))
  }

  proof numbers_only_rise(cluster, office)
  id = cluster.nodes[Int(office)].next_id()
  requests = cluster.make(office, @at(office).entries[entry].typed.content, time)
  @by_office[Int(office)].note_making(entry, id)
  (id, requests)
}

// If an office has settled this edit, tells its outbox.
pub fn Outboxes.note_outcome(edit self, cluster: Cluster, office: Office, id: EditId) {
  proved require @are_backed_by(cluster)

  claim @are_backed_by(cluster)

  outcome = cluster.nodes[Int(office)].outcome(id) else return
  @by_office[Int(office)].note_outcome(id, outcome)
}

pub fn Outboxes.withdraw(edit self, edit cluster: Cluster, time: Size, office: Office, key: Text) {
  proved require @are_backed_by(cluster)

  claim @are_backed_by(cluster)

  edit kept = @by_office[Int(office)]
  entry = kept.find_to_withdraw(key)
  if entry is some(at) {
    making = kept.withdraw(at, id => cluster.nodes[Int(office)].has_proposed(id))
    if making is some(id) { cluster.give_up(id) }
  }

  @withdrawals.push(Withdrawal { time, office, key, entry })
}
