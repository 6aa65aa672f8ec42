import ./audit
import ./network { Conditions }
import ./script
import ./simulation

type Few = u32 where it <= 5

test "an invented story has what was asked for, and reads back from its script" (
  seed: Int,
  edit_count: u8,
  more_strings: Few,
  crashes: Few,
  cuts: Few,
) {
  story = invent(Recipe { seed, edits: edit_count, strings: 1 + more_strings, crashes, cuts })
  expect story.catalog.texts.size == 1 + more_strings
  expect story.events.count(event => event.action is :type_in(_, _)) == edit_count
  expect story.events.count(event => event.action is :crash(_)) == crashes
  expect story.events.count(event => event.action is :cut(_, _)) == cuts
  expect script.parse(script.write(story)) == story
}

test "an invented story ends with every edit run, and one text" (seed: Int) {
  story = invent(Recipe { seed, edits: 40, strings: 4, crashes: 2, cuts: 2 })
  done = simulation.run(story, Conditions { seed, loss: 20, duplicates: 10 }, (_, _) => {})
  expect audit.faults(done) == []
  for node in done.cluster.nodes {
    expect node.schedule.ran.size == done.cluster.made.size
      and node.catalog == done.cluster.nodes[0].catalog
  }
}
