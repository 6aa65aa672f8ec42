// The simulation's shortcut for an office that can reach nobody. It's no part of an office's rules.
//
// Such an office would repeat every request at every tick, in vain, so a long outage would cost its
// length times its edits. So once the office has a request out for each unsettled edit, it's
// paused, and gets no ticks until something happens that could bring it an answer.
//
// Messages draw on the network's seed, so skipping other ticks would change what a run prints.
import ./cluster { Cluster }
import ./node { Envelope, Node }
import ./offices { EditId, Office }
import ./story { Action }

// Any outage ends an office's pause, and it then repeats every request, in case one that's down
// restarts in time to get it. After this many pauses in a row, that isn't worth the cost, and its
// ticks only check its loose ends.
const max_pauses_to_repeat = 50

pub type Pauses {
  // An office has a streak from its first pause until it has company, gets a message or crashes.
  streaks: [Streak?; 3] = [none, none, none],
}

// An office's pauses in a row. It had every request out when the last of them began, and only a
// message, a crash or giving an edit up can undo that. The first two end the streak, so the edits
// that it has given up since are the only ones that it may have to take over: its loose ends.
data Streak {
  length: Size,
  is_paused: Bool = true,
  // The loose ends that its last tick left, and how many edits it had ever given up by then.
  left_loose: List<EditId> = [],
  given_up_count: Size,
}

fn Streak.loose_ends(self, node: Node) -> List<EditId> {
  @left_loose + node.given_up[@given_up_count..]
}

pub fn Pauses.new() -> Pauses { Pauses {} }

pub fn Pauses.is_paused(self, office: Office) -> Bool {
  @streaks[Int(office)] is some(streak) and streak.is_paused
}

pub fn Pauses.note_message(edit self, to: Office) { @end_streak(to) }

pub fn Pauses.note_action(edit self, action: Action) {
  match action {
    :type_in(_, _) | :withdraw(_, _) => {}
    :restart(_) | :cut(_, _) | :mend(_, _) => @wake_all()
    :crash(office) => {
      @end_streak(office)
      @wake_all()
    }
  }
}

// Ticks an office that's up and isn't paused, and pauses it if more ticks would do no good.
pub fn Pauses.tick(
  edit self,
  edit cluster: Cluster,
  office: Office,
  is_alone: Bool,
) -> List<Envelope> {
  claim cluster.sent == old cluster.sent + result and cluster.follows(old cluster)

  if not is_alone {
    @end_streak(office)
    return cluster.tick(office)
  }

  if edit @streaks[Int(office)] is some(streak) and streak.length >= max_pauses_to_repeat {
    ids = streak.loose_ends(cluster.nodes[Int(office)])
    requests = cluster.tick_for(office, ids)
    node = cluster.nodes[Int(office)]
    streak.left_loose = ids.filter(id => not node.has_request_out(id))
    streak.given_up_count = node.given_up.size
    if streak.left_loose.is_empty() { @pause(node) }
    return requests
  }

  requests = cluster.tick(office)
  node = cluster.nodes[Int(office)]
  if node.unsettled.all((id, _) => node.has_request_out(id)) { @pause(node) }
  requests
}

fn Pauses.pause(edit self, node: Node) {
  edit streak = @streaks[Int(node.me)]
  streak = Streak { length: (streak?.length else 0) + 1, given_up_count: node.given_up.size }
}

fn Pauses.wake_all(edit self) {
  for office in Office.all {
    if edit @streaks[Int(office)] is some(streak) { streak.is_paused = false }
  }
}

fn Pauses.end_streak(edit self, office: Office) { @streaks[Int(office)] = none }
