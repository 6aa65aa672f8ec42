// Describes the end of a run: the graph, and what each office ran and now holds.
import unicode
import ./node { Node }
import ./offices { EditId, Office, spaced }
import ./outboxes { Withdrawal }
import ./overwrites
import ./quoting { as_key, as_text }
import ./script
import ./simulation { Simulation }
import ./verdicts { verdict }

// A wider cell sticks out of its column, or one long text would pad every line to its length.
const max_column_width = 80

pub fn describe(done: Simulation) -> Text {
  var sections: List<Text> = [
    section("Graph", done.cluster.made.map((id, _) => graph_row(done, id))),
  ]
  withdrawals = done.outboxes.withdrawals.map(withdrawal => withdrawal_row(done, withdrawal))
  if not withdrawals.is_empty() { sections.push(section("Withdrawals", withdrawals)) }
  if not done.refused.is_empty() {
    rows = done.refused.map(event => ["{event.time}", script.write_action(event.action)].list())
    sections.push(section("Never made, as the office was down", rows))
  }

  kept = outbox_rows(done)
  if not kept.is_empty() { sections.push(section("Still in the outbox", kept)) }
  lost = if done.uses_outbox { overwrite_rows(done) } else { [] }
  if not lost.is_empty() { sections.push(section("Overwritten by an older edit", lost)) }
  for node in done.cluster.nodes { sections.push(office_section(node, done.down.has(node.me))) }
  sections.join("\n")
}

// A title, above an indented table.
fn section(title: Str, rows: [List<Text>]) -> Text { "{title}\n{indented(rows)}" }

fn indented(rows: [List<Text>]) -> Text {
  widths = column_widths(rows)
  var text = ""
  for row in rows {
    for at, cell in row {
      width = if at < row.size - 1 { widths[at] } else { 0 }
      text.add("  {unicode.pad_end(cell, width)}")
    }

    text.push('\n')
  }

  text
}

fn column_widths(rows: [List<Text>]) -> List<Int> {
  var widths = List<Int>()
  for row in rows {
    widths.grow_to(row.size, 0)
    for at, cell in row {
      width = unicode.display_width(cell)
      if width <= max_column_width { widths[at] = max(widths[at], width) }
    }
  }

  widths
}

fn graph_row(done: Simulation, id: EditId) -> List<Text> {
  fate = match done.outcome(id) {
    none => "not settled"
    some(:blank) if done.outbox(id.author).remade.get(id) is some(again) =>
      "became a blank, made again as {again}"
    some(:blank) => "became a blank"
    some(:itself(proposal)) if proposal.dependencies.is_empty() => "depends on nothing"
    some(:itself(proposal)) => "depends on {spaced(proposal.dependencies)}"
  }

  ["{id}", script.write_edit(done.cluster.made[id]), fate]
}

fn withdrawal_row(done: Simulation, withdrawal: Withdrawal) -> List<Text> {
  action = script.write_action(:withdraw(withdrawal.office, withdrawal.key))
  ending: Text = match verdict(done, withdrawal) {
    :found_nothing => "took back nothing"
    :took_back(content) => "took back {script.write_edit(content)}"
    :too_late(content) => "too late for {script.write_edit(content)}"
    :waiting(content) => "still waiting for {script.write_edit(content)}"
  }

  ["{withdrawal.time}", action, ending]
}

// The edits that haven't left their outboxes, in script order.
fn outbox_rows(done: Simulation) -> List<List<Text>> {
  var rows = List<(Size, List<Text>)>()
  for office in Office.all {
    for entry in done.outbox(office).entries {
      stage: Text = match entry.stage {
        :held => "held"
        :made(id) | :blanked(id) | :withdrawing(id) => "made as {id}"
        :settled(_) | :withdrawn(_) => continue
      }

      action = script.write_action(:type_in(office, entry.typed.content))
      rows.push((entry.typed.place, ["{entry.typed.time}", action, stage]))
    }
  }

  rows.sorted_by(row => row.0).map(row => row.1)
}

fn overwrite_rows(done: Simulation) -> List<List<Text>> {
  overwrites.find(done)
    .map(found => [as_key(found.key), "{found.last_set} overwrote {spaced(found.newer)}"].list())
}

fn office_section(node: Node, is_down: Bool) -> Text {
  groups = node.schedule.groups()
    .map(group => if group.size > 1 { "({spaced(group)})" } else { spaced(group) })

  missing = node.schedule.waiting()
  waiting = missing.keys().sorted_by(id => id.rank()).map(id => "{id} for {missing[id]}")
  unsettled = node.unsettled.keys().sorted_by(id => id.rank()).map(id => "{id}")
  texts = node.catalog.texts.keys()
    .sorted()
    .map(key => [as_key(key), as_text(node.catalog.texts[key])].list())
  "{node.me.name}{if is_down { " (down)" } else { "" }}\n"
    + listed("Ran", groups, " ")
    + listed("Waiting", waiting, ", ")
    + listed("Not settled", unsettled, " ")
    + indented(texts)
}

// A line with a label, or nothing if there are no items.
fn listed(label: Str, items: [Text], separator: Str) -> Text {
  if items.is_empty() { "" } else { "  {label}: {items.join(separator)}\n" }
}
