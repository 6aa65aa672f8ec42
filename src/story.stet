// A story is what happens to the offices from outside: edits, withdrawals, crashes and cut links.
import ./edits { Catalog, Edit }
import ./offices { Office }

// An edit that's typed in isn't yet made. Its office may make it at once, later, again or never.
pub type Action =
  | type_in(Office, Edit)
  | withdraw(Office, key: Text)
  | crash(Office)
  | restart(Office)
  | cut(Office, Office)
  | mend(Office, Office)

pub data Event { time: Size, action: Action }

// Every office starts with `catalog`. Events at the same time happen in the order given.
pub data Story { catalog: Catalog = Catalog {}, events: List<Event> = [] }
