// Builds a story from a test's generated moves. With few strings and short pauses, most edits
// overlap with others.
import ./edits { Edit }
import ./helpers { append }
import ./offices { Office }
import ./story { Action, Event, Story }

pub type Name = title | help | menu

pub type Move =
  | write(Office, Name)
  | rename(Office, Name, Name)
  | withdraw(Office, Name)
  | crash(Office)
  | restart(Office)
  | cut(Office, Office)
  | mend(Office, Office)

pub type Moves = List<(u8, Move)> where it.size <= 24

// Every edit leaves a mark of its own, so the text shows the order in which they ran. With no
// outbox, the command would refuse a withdrawal.
pub fn story_of(moves: Moves, uses_outbox: Bool = false) -> Story {
  var events = List<Event>(), time: Size = 0
  for at, (pause, move) in moves {
    time += pause
    action: Action = match move {
      :write(office, name) => :type_in(office, append(name.name, "<{at}>"))
      :rename(office, a, b) =>
        :type_in(office, Edit { keys: [a.name, b.name], change: :rename(">", ",{at}>") })
      :withdraw(office, name) if uses_outbox => :withdraw(office, name.name)
      :withdraw(_, _) => continue
      :crash(office) => :crash(office)
      :restart(office) => :restart(office)
      :cut(a, b) => :cut(a, b)
      :mend(a, b) => :mend(a, b)
    }

    events.push(Event { time, action })
  }

  Story { events }
}

// The same story, with everything mended at the end.
pub fn mended(story: Story) -> Story {
  var events = story.events
  time = events.last()?.time else 0
  for office in Office.all {
    events.push(Event { time: time + 2000, action: :restart(office) })
    for other in Office.all {
      events.push(Event { time: time + 3000, action: :mend(office, other) })
    }
  }

  Story { events }
}

// What goes wrong for good. Each leaves a majority that can talk.
pub type Outage = office_lost | link_lost | office_isolated

fn Outage.actions(self, office: Office) -> List<Action> {
  others = Office.all.filter(other => other != office)
  match self {
    :office_lost => [:crash(office)]
    :link_lost => [:cut(others[0], others[1])]
    :office_isolated => others.map(other => Action.cut(office, other))
  }
}

// The same story, with everything mended at the end but one more outage. That begins at one of the
// story's events, or just after it.
pub fn with_lasting_outage(story: Story, kind: Outage, office: Office, start: u8) -> Story {
  count = story.events.size
  time = if count == 0 { 0 } else { story.events[start % count].time + start }
  outage = kind.actions(office)
  lasting = mended(story).events.filter(event => match event.action {
    :restart(which) => not outage.has(:crash(which))
    :mend(a, b) => not outage.has(:cut(a, b)) and not outage.has(:cut(b, a))
    :type_in(_, _) | :withdraw(_, _) | :crash(_) | :cut(_, _) => true
  })

  Story { events: lasting + outage.map(action => Event { time, action }) }
}
