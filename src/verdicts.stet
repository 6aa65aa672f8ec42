// Says what has come of each withdrawal in a run.
part proofs/verdicts

import ./cluster
import ./edits { Edit }
import ./offices { EditId, Office }
import ./outboxes { Withdrawal }
import ./simulation { Simulation }

// Each has the edit that the withdrawal found, if any.
pub type Verdict = found_nothing | took_back(Edit) | too_late(Edit) | waiting(Edit)

pub fn verdict(now: Simulation, withdrawal: Withdrawal) -> Verdict {
  at = withdrawal.entry else return :found_nothing
  entry = now.outbox(withdrawal.office).entries[at]
  content = entry.typed.content
  match entry.stage {
    :withdrawn(_) => :took_back(content)
    :settled(_) => :too_late(content)
    :withdrawing(id) if now.outcome(id) is some(:itself(_)) => :too_late(content)
    :withdrawing(_) => :waiting(content)
    :held | :made(_) | :blanked(_) => panic("a withdrawal left the edit that it found alone")
  }
}
