import ./edits { conflict }
import ./helpers { append, itself, lisbon, rename_in, tokyo }

fn outbox_of(contents: [Edit]) -> Outbox {
  var outbox = Outbox()
  for place, content in contents { outbox.add(Typed { place, time: 0, content }) }
  outbox
}

test "an edit is held by an earlier one that names its string, even if that's held too" {
  var outbox = outbox_of([
    append("title"),
    rename_in(["help", "title"]),
    append("help"),
    append("title"),
    append("menu"),
  ])

  expect outbox.due_in_order() == [0, 4]
  outbox.note_making(0, tokyo(1))
  outbox.note_outcome(tokyo(1), itself())
  expect outbox.due_in_order() == [1, 4]
  outbox.note_making(1, tokyo(2))
  outbox.note_outcome(tokyo(2), itself())
  expect outbox.due_in_order() == [2, 3, 4]
}

test "a blank keeps its place, and is due again just once" {
  var outbox = outbox_of([append("title"), append("title")])
  outbox.note_making(0, tokyo(1))
  outbox.note_outcome(lisbon(1), :blank)
  expect outbox.due_in_order() == []

  outbox.note_outcome(tokyo(1), :blank)
  expect outbox.due_in_order() == [0]
  outbox.note_making(0, tokyo(2))
  outbox.note_outcome(tokyo(1), :blank)
  expect outbox.due_in_order() == [] and outbox.remade.get(tokyo(1)) == tokyo(2)
}

test "taking an edit from the middle of a queue frees only what nothing else holds" {
  var outbox = outbox_of([
    append("help"),
    rename_in(["title", "help", "menu"]),
    append("help"),
    append("menu"),
  ])

  expect outbox.find_to_withdraw("title") == 1
  expect outbox.withdraw(1, has_proposed: _ => false) is none
  expect outbox.due_in_order() == [0, 3] and outbox.find_to_withdraw("title") is none
  outbox.note_making(0, tokyo(1))
  outbox.note_outcome(tokyo(1), itself())
  expect outbox.due_in_order() == [2, 3]
}

test "a proposed edit holds the next until it's settled, and only a blank is taken back" {
  var outbox = outbox_of([rename_in(["title", "help"]), append("help")])
  outbox.note_making(0, tokyo(1))
  expect outbox.withdraw(0, has_proposed: _ => true) is none
  expect outbox.due_in_order() == [] and outbox.find_to_withdraw("title") is none

  (outcome, stage) =
    each((itself(), Stage.settled(tokyo(1))), (Outcome.blank, Stage.withdrawn(:blank(tokyo(1)))))
  outbox.note_outcome(tokyo(1), outcome)
  expect outbox.entries[0].stage == stage and outbox.due_in_order() == [1]
}

type Name = title | help | menu

type Move =
  | add(List<Name>)
  | make(u8)
  | settle(u8, as_blank: Bool)
  | withdraw(Name, is_proposed: Bool)

// The model is just the edits that are in the outbox, each with the making that it's waiting on.
data Kept { place: Size, content: Edit, pending: EditId? = none, is_wanted: Bool = true }

test "an edit is due when it isn't under way, and no earlier one in the outbox conflicts" (
  moves: List<Move>,
) {
  var outbox = Outbox(), model = List<Kept>(), due = List<Size>(), makings: Size = 0
  for move in moves {
    match move {
      :add(names) => {
        content = rename_in(names.first_items(3).map(name => name.name))
        model.push(Kept { place: outbox.entries.size, content })
        outbox.add(Typed { place: outbox.entries.size, time: 0, content })
      }
      :make(choice) => if not due.is_empty() {
        makings += 1
        place = due[choice % due.size]
        outbox.note_making(place, tokyo(makings))
        for edit kept in model {
          if kept.place == place { kept.pending = tokyo(makings) }
        }
      }
      :settle(choice, as_blank) => {
        id = tokyo(max(makings - choice % 4, 0))
        outbox.note_outcome(id, if as_blank { :blank } else { itself() })
        if model.find_where(kept => kept.pending == id) is some(at) {
          if as_blank and model[at].is_wanted {
            model[at].pending = none
          } else {
            _ = model.remove(at)
          }
        }
      }
      :withdraw(name, is_proposed) => {
        found = outbox.find_to_withdraw(name.name)
        last = model.find_last_where(kept => kept.content.keys.has(name.name))
        if last is some(at) and model[at].is_wanted {
          expect found == model[at].place
          given_up = outbox.withdraw(model[at].place, has_proposed: _ => is_proposed)
          expect given_up == if is_proposed { none } else { model[at].pending }
          model[at].is_wanted = false
          if model[at].pending is none or not is_proposed { _ = model.remove(at) }
        } else {
          expect found is none
        }
      }
    }

    due.clear()
    for at, kept in model {
      is_held = model[..at].any(earlier => conflict(earlier.content, kept.content))
      if kept.pending is none and not is_held { due.push(kept.place) }
    }

    expect outbox.due_in_order() == due
    expect outbox.entries.count(entry => entry.stage.is_in_outbox()) == model.size
  }
}
